// Understands what a player types.
import unicode
import ./facts { Year }
import ./kin { Term }
import ./lore
import ./names { is_plain_word, read_name, read_object, read_owner, read_someone, sees_named_owner }
import ./remark { Pose, Relative, Remark, Someone, Trait }
import ./tokens { Token, Tokens, ends_in_question_mark }
import ./tree { Sex }
import ./words { Phrase, read_phrase, tokenize }

part lines/commands, lines/descriptions, lines/questions, lines/relatives, lines/remarks

// How many steps from relative to relative one line may take.
const longest_reach = 50

pub table Command | phrases: Str {
  help            | "help"
  tree            | "tree|family tree|show the tree"
  statements      | "statements|notes|notebook"
  caption         | "caption"
  pass            | "pass|skip"
  goodnight       | "goodnight|good night|done|quit|exit|end|goodbye|bye"
}

pub type Line =
  | blank
  | command(Command)
  | remark(Remark)
  | take_back(Size?)  // a statement's number, or none if it's too large to hold
  | undo
  | correction(Someone, name: Text)  // "Hector is called Walter"
  | how_related(Relative, Relative)
  | who_is(Relative)
  | is_it(Someone, Relative)

pub type Confusion =
  | lost_at(Text?)  // none if the line stopped short
  | misuse(words.Misuse)
  | denial
  | vague  // "ancestor"
  | too_far
  | several  // "those are Edna's parents"
  | asked    // "Tom is my uncle?"

const verbs = "must be|has to be|is|was|am|are|were|'s"

// `furthest` is the position of the first word that no reading could use.
type Parser {
  tokens: Tokens,
  awaited: List<Sex>,
  furthest: Size = 0,
  is_about_several: Bool = false,
  has_second_person: Bool = false,  // "my aunt and her daughter"
}

fn Parser.attempt<T>(edit self, read: fn(edit Parser) -> T? fails words.Misuse) -> T? {
  start = @tokens.at
  found = read(edit self)
  @furthest = max(@furthest, @tokens.at)
  if found is none { @tokens.at = start }
  found
}

// Whether the line may change the tree or the statements.
pub fn Line.is_telling(self) -> Bool {
  self is :remark(_) | :take_back(_) | :undo | :correction(_, _)
}

// If Vi is waiting to hear whose somebody was, `awaited` has each sex that they could be.
pub fn parse(text: Str, awaited: [Sex] = []) -> Line {
  claim if succeeds and result.is_telling() { not unicode.trim(text).ends_with("?") }

  var parser = Parser { tokens: tokenize(text), awaited }
  parser.skip_preamble()
  if parser.tokens.is_done() { return :blank }
  if parser.tokens.has("not") or parser.tokens.has("isn't") or parser.tokens.has("never") {
    fail Confusion.denial
  }

  if sees_plural_subject(parser.tokens) { fail Confusion.several }
  line = parser.whole_line() catch misuse {
    if parser.tokens.rejected is none { fail Confusion.misuse(misuse) }
    none
  }

  if line is not none and parser.is_about_several { fail Confusion.several }
  if line is some(found) and parser.tokens.rejected is none {
    if parser.has_second_person { fail Confusion.several }
    if found.reach() > longest_reach { fail Confusion.too_far }
    if found.is_telling() and ends_in_question_mark(text) { fail Confusion.asked }
    return found
  }

  if parser.tokens.has("ancestor") or parser.tokens.has("descendant") { fail Confusion.vague }
  parser.tokens.at = parser.tokens.rejected else parser.furthest
  fail Confusion.lost_at(parser.tokens.peek().map(word => copy word.text))
}

fn Parser.whole_line(edit self) -> Line? {
  start = @tokens.at
  if read_command(edit @tokens) is some(line) {
    @tokens.eat(", vi|vi")
    if @tokens.is_done() { return line }
  }

  @tokens.at = start
  @attempt((edit parser) => {
    line = try if parser.tokens.sees("who|how|what|is|are|am|was") {
      parser.question()
    } else if sees_correction(parser.tokens) {
      parser.correction()
    } else {
      parser.remark()
    }

    if parser.tokens.is_done() { line } else { none }
  })
}

fn skip_lead_in(edit tokens: Tokens) {
  tokens.eat("vi ,|aunt vi ,|great aunt vi ,")
  tokens.eat("i think|and|but|so")
}

// "That's right" only agrees with Vi if a remark comes next. Before anything else, it only names
// somebody if it's spelled as a name is.
fn Parser.skip_preamble(edit self) {
  skip_lead_in(edit @tokens)
  start = @tokens.at
  while @tokens.eat("that 's right|that is right") {
    @tokens.eat(",")
    skip_lead_in(edit @tokens)
  }

  if @tokens.at == start or @sees_remark() { return }
  @tokens.at = start + 2
  if @tokens.sees("right ,") and @tokens.peek()?.text != "Right" { @tokens.reject() }
  @tokens.at = start
}

// Whether a remark begins here, even one that Vi won't be able to follow to its end.
fn Parser.sees_remark(self) -> Bool {
  var ahead = copy self
  {
    sees_plural_subject(@tokens)
      or ahead.attempt((edit parser) => parser.pair()) is not none
      or ahead.opening() is not none
  } catch _ {
    true  // "my half mother is …"
  }
}

// Whether a remark such as "those are …" or "both of them were …" comes next.
fn sees_plural_subject(tokens: Tokens) -> Bool {
  var ahead = copy tokens
  ahead.eat("these|those|both")
    and not ahead.sees("'s")
    and (ahead.sees("married|{verbs}") or ahead.has("are") or ahead.has("were"))
}

fn Line.reach(self) -> Int {
  relatives: List<Relative> = match self {
    :blank | :command(_) | :take_back(_) | :undo | :correction(_, _) => []
    :remark(remark) =>
      remark.traits.filter_map(each => if each is :relative(it) { it } else { none })
    :how_related(a, b) => [a, b]
    :who_is(relative) | :is_it(_, relative) => [relative]
  }

  relatives.sum(relative => relative.chain.sum(term => term.ways * term.kin.distance()))
}
