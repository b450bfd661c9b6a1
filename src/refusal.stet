// What Vi says when she won't have a remark, or can't follow it.
import ./cast { listed }
import ./evening { Evening, Outcome, Quote }
import ./lines { Confusion }
import ./puzzle { Conflict }
import ./sketch { Snag }
import ./tree { Id, youngest_parent }

// Whether the line has a statement's number, and that statement's words, with at most a note after
// them.
spec fn is_citation(line: Str, quotes: [Quote], statement: Int) -> Bool {
  0 <= statement < quotes.size and line.starts_with("  {statement + 1}. ") and any note: Text {
    is_note(note) and line.ends_with(": \"{quotes[statement].words}\"{note}")
  }
}

spec fn is_note(text: Str) -> Bool {
  text == "" or (text.starts_with(" (") and text.ends_with(")"))
}

// Whether the reply has a line for each of these statements after its first, and nothing more.
pub spec fn cites(reply: [Text], quotes: [Quote], cited: [Int]) -> Bool {
  reply.size == cited.size + 1
    and every at, statement in cited { is_citation(reply[at + 1], quotes, statement) }
}

// As in `  3. Ann, of Maud: "she is Tom's cousin" (Tom is now Joe)`.
pub fn cite(edit evening: Evening, statement: Int) -> Text {
  claim is_citation(result, evening.quotes, statement)

  quote = copy evening.quotes[statement]
  about = if quote.is_unnamed { ", of {evening.name(quote.subject)}" } else { "" }
  speaker = evening.name(quote.speaker)
  note = note_on(edit evening, quote)
  "  {statement + 1}. {speaker}{about}: \"{quote.words}\"{note}"
}

// Says who is meant by each name in the words that would now lead to somebody else, or to nobody.
fn note_on(edit evening: Evening, quote: Quote) -> Text {
  claim is_note(result)

  outdated = quote.names.filter(((used, id)) => evening.cast.find(used) != id)
  changes = outdated.map(((used, id)) => "{used} is now {evening.name(id)}")
  if changes.is_empty() { "" } else { " ({changes.join(", ")})" }
}

pub fn refuse(edit evening: Evening, outcome: Outcome, conflict: Conflict) -> List<Text> {
  claim cites(result, evening.quotes, conflict.statements)

  var reasons = List<Text>()
  for snag in conflict.snags { reasons.push_unique(reason(edit evening, outcome, snag)) }
  why = if reasons.size == 1 {
    "Then {reasons[0]}."
  } else {
    "However I turn it, {listed(reasons, ", or ")}."
  }

  if conflict.statements.is_empty() {
    return ["No, dear. {why} That one falls over all by itself."]
  }

  ["No, dear. {why} This stands in the way:"]
    + conflict.statements.map(at => cite(edit evening, at))
}

pub fn give_up(edit evening: Evening, statements: [Int]) -> List<Text> {
  apology = "I can't see how that could be true, nor why it couldn't, so I shan't write it down."
  if statements.is_empty() { return [apology] }
  ["{apology} I keep tripping over this:"] + statements.map(at => cite(edit evening, at))
}

fn reason(edit evening: Evening, outcome: Outcome, snag: Snag) -> Text {
  match snag {
    :own_ancestor => "somebody would be their own ancestor"
    :same_person(a, b) => "{name(edit evening, outcome, a)} and {name(edit evening, outcome, b)} would be the same person"
    :wrong_sex => "somebody would be both a man and a woman"
    :too_close => "there would be a marriage closer than cousins"
    :dates => "the ages wouldn't add up (a parent is {youngest_parent} at the least, and nobody is photographed unborn)"
    :not_apart(:people(_, _)) => "one relative would have to count as two"
    :not_apart(:not_parent(_, _)) => "a stepparent would be the real parent"
    :not_apart(:not_full_siblings(_, _)) => "half siblings would have both parents in common"
  }
}

fn name(edit evening: Evening, outcome: Outcome, id: Id) -> Text {
  if evening.family.tree.has(id) {
    evening.name(id)
  } else {
    outcome.new_names.get(id) else panic("a refusal only tells people apart by their names")
  }
}

pub fn puzzled(confusion: Confusion) -> Text {
  match confusion {
    :lost_at(some(word)) =>
      "I lost you at \"{word}\", dear. Say \"help\" to hear what I can follow."
    :lost_at(none) => "I didn't follow that, dear. Say \"help\" to hear what I can."
    :misuse(:no_such_relative) => "There is no such relative, dear, even in this family."
    :misuse(:numbered_marriage) => "Just say husband or wife, dear. I shall do the counting."
    :denial => "Tell me who they are, dear, and never mind who they aren't."
    :vague => "How far back? Say father, or great-great-grandmother, or whichever it is."
    :too_far => "That is further than the tablecloth goes. Take it a few relatives at a time."
    :several => "One at a time, dear."
    :asked => "Are you asking me or telling me, dear?"
  }
}
