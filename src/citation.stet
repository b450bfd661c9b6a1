// How Vi lists a statement, whether she's refusing a remark, rubbing one out or reading them all.
import ./evening { Evening, Quote }

// Whether the line has a statement's number, and that statement's words, with at most a note after
// them.
spec fn is_citation(line: Str, quotes: [Quote], statement: Int) -> Bool {
  0 <= statement < quotes.size and line.starts_with("  {statement + 1}. ") and any note: Text {
    is_note(note) and line.ends_with(": \"{quotes[statement].words}\"{note}")
  }
}

spec fn is_note(text: Str) -> Bool {
  text == "" or (text.starts_with(" (") and text.ends_with(")"))
}

// Whether the reply has a line for each of these statements after its first, and nothing more.
pub spec fn cites(reply: [Text], quotes: [Quote], cited: [Int]) -> Bool {
  reply.size == cited.size + 1
    and every at, statement in cited { is_citation(reply[at + 1], quotes, statement) }
}

// As in `  3. Ann, of Maud: "she is Tom's cousin" (Tom is now Joe)`.
pub fn cite(edit evening: Evening, statement: Int) -> Text {
  claim is_citation(result, evening.quotes, statement)

  quote = copy evening.quotes[statement]
  about = if quote.is_unnamed { ", of {evening.name(quote.subject)}" } else { "" }
  speaker = evening.name(quote.speaker)
  note = note_on(edit evening, quote)
  "  {statement + 1}. {speaker}{about}: \"{quote.words}\"{note}"
}

// Says who is meant by each name in the words that would now lead to somebody else, or to nobody.
fn note_on(edit evening: Evening, quote: Quote) -> Text {
  claim is_note(result)

  outdated = quote.names.filter(((used, id)) => evening.cast.find(used) != id)
  changes = outdated.map(((used, id)) => "{used} is now {evening.name(id)}")
  if changes.is_empty() { "" } else { " ({changes.join(", ")})" }
}
