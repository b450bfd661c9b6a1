// Understands what a player types.
import unicode
import ./facts { Year }
import ./kin { Term }
import ./lore
import ./names { is_plain_word, read_name, read_object, read_owner, read_someone, sees_named_owner }
import ./remark { Pose, Relative, Remark, Someone, Trait }
import ./tokens { Token, Tokens, ends_in_question_mark }
import ./tree { Sex }
import ./words { Phrase, read_phrase, tokenize }

part lines/commands, lines/descriptions, lines/questions, lines/relatives, lines/remarks

// How many steps from relative to relative one line may take.
const longest_reach = 50

pub table Command | phrases: Str {
  help            | "help"
  tree            | "tree|family tree|show the tree"
  statements      | "statements|notes|notebook"
  caption         | "caption"
  pass            | "pass|skip"
  goodnight       | "goodnight|good night|done|quit|exit|end|goodbye|bye"
}

pub type Line =
  | blank
  | command(Command)
  | remark(Remark)
  | take_back(Size?)  // a statement's number, or none if it's too large to hold
  | undo
  | correction(Someone, name: Text)  // "Hector is called Walter"
  | how_related(Relative, Relative)
  | who_is(Relative)
  | is_it(Someone, Relative)

pub type Confusion =
  | lost_at(Text?)  // none if the line stopped short
  | misuse(words.Misuse)
  | denial
  | vague  // "ancestor"
  | too_far
  | several  // "those are Edna's parents"
  | asked    // "Tom is my uncle?"

const verbs = "must be|has to be|is|was|am|are|were|'s"

// `furthest` is the position of the first word that no reading could use.
type Parser {
  tokens: Tokens,
  awaited: List<Sex>,
  furthest: Size = 0,
  has_plural: Bool = false,         // "Edna's sons", of the subject
  has_second_person: Bool = false,  // "my aunt and her daughter"
}

fn Parser.attempt<T>(edit self, read: fn(edit Parser) -> T? fails words.Misuse) -> T? {
  start = @tokens.at
  found = read(edit self)
  @furthest = max(@furthest, @tokens.at)
  if found is none { @tokens.at = start }
  found
}

// Whether the line may change the tree or the statements.
pub fn Line.is_telling(self) -> Bool {
  self is :remark(_) | :take_back(_) | :undo | :correction(_, _)
}

// If Vi is waiting to hear whose somebody was, `awaited` has each sex that they could be.
pub fn parse(text: Str, awaited: [Sex] = []) -> Line {
  claim if succeeds and result.is_telling() { not unicode.trim(text).ends_with("?") }

  var parser = Parser { tokens: tokenize(text), awaited }
  parser.skip_preamble()
  if parser.tokens.is_done() { return :blank }
  if parser.tokens.has("not") or parser.tokens.has("isn't") or parser.tokens.has("never") {
    fail Confusion.denial
  }

  if sees_plural_subject(parser.tokens) { fail Confusion.several }
  line = parser.whole_line() catch misuse {
    if parser.tokens.rejected is none { fail Confusion.misuse(misuse) }
    none
  }

  found = line else fail parser.lost()

  // A plural is sure to mean several people, so it outranks a word that's never a name, as in
  // "everyone is my cousins". A second person is only Vi's guess from the words around "and", so
  // she first says where she was lost, as in "Tom married nobody and my aunt".
  if parser.has_plural { fail Confusion.several }
  if parser.tokens.rejected is not none { fail parser.lost() }
  if parser.has_second_person { fail Confusion.several }

  if found.reach() > longest_reach { fail Confusion.too_far }
  if found.is_telling() and ends_in_question_mark(text) { fail Confusion.asked }
  found
}

// Why the line couldn't be read.
fn Parser.lost(self) -> Confusion {
  if @tokens.has("ancestor") or @tokens.has("descendant") { return :vague }
  var rest = copy @tokens
  rest.at = @tokens.rejected else @furthest
  :lost_at(rest.peek().map(word => copy word.text))
}

fn Parser.whole_line(edit self) -> Line? {
  start = @tokens.at
  if read_command(edit @tokens) is some(line) {
    @tokens.eat(", vi|vi")
    if @tokens.is_done() { return line }
  }

  @tokens.at = start
  @attempt((edit parser) => {
    line = try if parser.tokens.sees("who|how|what|is|are|am|was") {
      parser.question()
    } else if sees_correction(parser.tokens) {
      parser.correction()
    } else {
      parser.remark()
    }

    if parser.tokens.is_done() { line } else { none }
  })
}

fn skip_lead_in(edit tokens: Tokens) {
  tokens.eat("vi ,|aunt vi ,|great aunt vi ,")
  tokens.eat("i think|and|but|so")
}

// Skips "Vi, I think" and the like. "That's right" only agrees with Vi if a remark comes next, and
// otherwise it's left to be read as the start of one.
fn Parser.skip_preamble(edit self) {
  skip_lead_in(edit @tokens)
  start = @tokens.at
  while @tokens.eat("that 's right|that is right") {
    @tokens.eat(",")
    skip_lead_in(edit @tokens)
  }

  if @tokens.at == start or @sees_remark() { return }
  @tokens.at = start
  reject_right_as_name(edit @tokens)
}

// In "that's right, Edna's brother", the comma would make a name of "right". It's only one if it's
// spelled as a name is. This reads nothing.
fn reject_right_as_name(edit tokens: Tokens) {
  start = tokens.at
  tokens.eat("that 's|that is")
  if tokens.sees("right ,") and tokens.peek()?.text != "Right" { tokens.reject() }
  tokens.at = start
}

// Whether a remark begins here, even one that Vi won't be able to follow to its end.
fn Parser.sees_remark(self) -> Bool {
  var ahead = copy self
  {
    sees_plural_subject(@tokens)
      or ahead.attempt((edit parser) => parser.pair()) is not none
      or ahead.opening() is not none
  } catch _ {
    true  // "my half mother is …"
  }
}

// Whether a remark such as "those are …" or "both of them were …" comes next.
fn sees_plural_subject(tokens: Tokens) -> Bool {
  var ahead = copy tokens
  ahead.eat("these|those|both")
    and not ahead.sees("'s")
    and (ahead.sees("married|{verbs}") or ahead.has("are") or ahead.has("were"))
}

fn Line.reach(self) -> Int {
  relatives: List<Relative> = match self {
    :blank | :command(_) | :take_back(_) | :undo | :correction(_, _) => []
    :remark(remark) =>
      remark.traits.filter_map(each => if each is :relative(it) { it } else { none })
    :how_related(a, b) => [a, b]
    :who_is(relative) | :is_it(_, relative) => [relative]
  }

  relatives.sum(relative => relative.chain.sum(term => term.ways * term.kin.distance()))
}
