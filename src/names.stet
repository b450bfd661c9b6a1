// Reads the words that stand for a person: names, and pronouns such as "my" and "her".
import unicode
import ./lore
import ./remark { Someone }
import ./tokens { Tokens }
import ./words { tokenize }

// These are never names.
const reserved = """
  i i'm me my mine myself we you you're your she her he him his they them their it that this there here
  the a an and or of to in is was am are were must has who how what also own than born aged
  married related half step great grand once twice man woman boy girl lady gentleman yes no
  whom whose which where when why had aren't wasn't weren't hasn't hadn't
  """

// Nor are these. They're read as names and then rejected, so that the rest of the line is still
// read, and "everyone is my cousins" is seen to be about several people.
const false_names =
  "these|those|both|none|nobody|somebody|someone|anybody|anyone|everybody|everyone"

pub fn is_capitalized(word: Str) -> Bool {
  word.char_list().first() is some(c) and not unicode.is_lower(c)
}

fn sees_name(tokens: Tokens) -> Bool {
  word = tokens.peek() else return false
  letters = word.text.char_list()
  letters.first() is some(first)
    and unicode.is_letter(first)
    and letters.all(
      c => unicode.is_letter(c) or unicode.category(c).label.starts_with("M") or c is '-' | '\''
    )
    and not reserved.words().has(word.key)
    and not words.is_noun(word.key)
}

fn read_word_of_name(edit tokens: Tokens) -> Text {
  if tokens.sees(false_names) { tokens.reject() }
  (tokens.next() else panic("a name comes next")).text
}

// A name of several words needs its capitals, and a title as in "Aunt Edna" is dropped.
pub fn read_name(edit tokens: Tokens) -> Text? {
  tokens.attempt((edit ahead) => {
    has_title = ahead.eat(
      "great aunt|great uncle|aunt|auntie|uncle|cousin|grand mother|grand ma|grand pa|old|little"
    )
    if not sees_name(ahead) { return none }
    var name = read_word_of_name(edit ahead)
    if has_title and not is_capitalized(name) { return none }
    while is_capitalized(name)
        and sees_name(ahead)
        and ahead.peek() is some(word)
        and is_capitalized(word.text) {
      name.add(" {read_word_of_name(edit ahead)}")
    }

    name
  })
}

// Whether it's an unfamiliar name with no capital, which could as well be a word like "smiling".
pub fn is_plain_word(someone: Someone) -> Bool {
  someone is :named(name) and not is_capitalized(name) and lore.seems(name) is none
}

pub fn read_someone(edit tokens: Tokens) -> Someone? {
  if tokens.eat("i|me|myself") { return :me }
  if tokens.eat("you|yourself") { return :vi }
  if tokens.eat("she") { return :recent(:female) }
  if tokens.eat("he|him") { return :recent(:male) }
  if tokens.eat("they|them") { return :recent(none) }
  if tokens.eat("himself|herself") { return :subject }

  // "Her friend's son" isn't "her, Friend's son".
  if tokens.eat("her") {
    return if sees_name(tokens) { none } else { :recent(:female) }
  }

  :named(try read_name(edit tokens))
}

pub fn read_owner(edit tokens: Tokens) -> Someone? {
  if tokens.eat("my own|my") { return :me }
  if tokens.eat("your own|your") { return :vi }
  if tokens.eat("his own|her own|their own") { return :subject }
  if tokens.eat("her") { return :recent(:female) }
  if tokens.eat("his") { return :recent(:male) }
  if tokens.eat("their") { return :recent(none) }
  name = try read_name(edit tokens)
  if tokens.eat("'s own|'s") { :named(name) } else { none }
}

pub fn sees_named_owner(tokens: Tokens) -> Bool {
  var ahead = copy tokens
  read_name(edit ahead) is not none and ahead.sees("'s")
}

// Reads what follows "a cousin of".
pub fn read_object(edit tokens: Tokens) -> Someone? {
  if tokens.eat("mine") { return :me }
  if tokens.eat("yours") { return :vi }
  if tokens.eat("hers") { return :recent(:female) }
  if tokens.eat("his") { return :recent(:male) }
  someone = try read_someone(edit tokens)
  tokens.eat("'s")
  someone
}

// Reads a list of names such as "Ann, Ben and Cy". Without commas or "and", each word is a name.
pub fn parse_names(text: Str) -> List<Text>? {
  var tokens = tokenize(text), names = List<Text>()
  while not tokens.is_done() {
    names.push(try read_name(edit tokens))
    while tokens.eat(",|and") {}
  }

  if tokens.rejected is not none { return none }
  if names is [only] and not text.has(',') { only.words().map(name => copy name) } else { names }
}
