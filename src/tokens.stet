// Cuts a typed line into words, and reads them in order.
import unicode

// `key` is in lower case. A possessive ending is the word "'s", and a pause is ",".
pub data Token { text: Text, key: Text, is_plural: Bool }

pub fn Token.new(text: Str, is_plural: Bool = false) -> Token {
  Token { text, key: unicode.lower(text), is_plural }
}

// The word as it's written after another.
pub fn Token.spaced(self) -> Text {
  if @key is "," | "'s" { @text } else { " {@text}" }
}

pub type Tokens {
  words: Frozen<List<Token>>,  // so that it costs little to look ahead in a copy
  pub at: Size = 0,
  pub readonly rejected: Size? = none,  // the position of the first word that was rejected
}

const fillers: List<Text> = [
  "oh", "ah", "well", "look", "surely", "clearly", "obviously", "actually", "probably",
  "definitely", "certainly", "really", "please", "maybe", "perhaps", "possibly", "okay", "ok",
  "yes",
]

const abbreviations: List<Text> = ["mr", "mrs", "ms", "dr", "st", "rev"]

fn is_pause(c: Char) -> Bool { c is ',' | '.' | ';' | ':' | '!' | '?' | '(' | ')' | '—' }
fn is_quotation_mark(c: Char) -> Bool { c is '"' | '“' | '”' }

// Other punctuation may come after it, as in "Tom is my uncle?!"
pub fn ends_in_question_mark(line: Str) -> Bool {
  (_, some(rest)) = unicode.trim(line).cut_last('?') else return false
  rest.char_list().all(c => is_pause(c) or is_quotation_mark(c) or c.is_space())
}

// `split` may cut a word up further, as "stepmother" is.
pub fn Tokens.new(line: Str, split: fn(Str) -> List<Token>) -> Tokens {
  var spaced = ""
  for c in line.chars {
    if is_pause(c) {
      spaced.add(" , ")
    } else if c is '’' | '‘' {
      spaced.add("'")
    } else if not is_quotation_mark(c) {
      spaced.push_char(c)
    }
  }

  var words = List<Token>()
  for word in unicode.words(spaced) {
    previous = words.last()?.key else ","
    if word == "," and (previous == "," or abbreviations.has(previous)) { continue }
    if fillers.has(unicode.lower(word)) { continue }
    owner = word.strip_suffix("'s") else word.strip_suffix("'S") else word.strip_suffix("'")
    words.append(split(owner else word))
    if owner is not none { words.push(Token("'s")) }
  }

  if words.last()?.key == "," { words.pop() }
  Tokens { words: Frozen.of(words) }
}

pub fn Tokens.is_done(self) -> Bool { @at >= @words.size }
pub fn Tokens.peek(self) -> Token? { @words.get(@at) }
pub fn Tokens.has(self, key: Str) -> Bool { @words.any(word => word.key == key) }

// Whether the last word that was read is one of these, which are written as in "has|had".
pub fn Tokens.follows(self, keys: Str) -> Bool {
  @words.get(@at - 1) is some(word) and keys.split('|').has(word.key)
}

pub fn Tokens.read_since(self, start: Size) -> [Token] { @words[start..@at] }

pub fn Tokens.next(edit self) -> ignorable Token? {
  word = try @peek()
  @at += 1
  word
}

// Marks the next word as one that spoils the line. Reading can go on, and going back keeps the
// mark.
pub fn Tokens.reject(edit self) { @rejected = @rejected else @at }

// Whether one of the phrases comes next. They're written as in "must be|is".
pub fn Tokens.sees(self, phrases: Str) -> Bool { @length_of(phrases) is not none }

// Reads the first of the phrases that comes next, if one does.
pub fn Tokens.eat(edit self, phrases: Str) -> ignorable Bool {
  @at += @length_of(phrases) else return false
  true
}

fn Tokens.length_of(self, phrases: Str) -> Size? {
  for phrase in phrases.split('|') {
    keys = phrase.words().map(key => copy key)
    ahead = @words.slice(@at, @at + keys.size) else continue
    if ahead.map(word => word.key) == keys { return keys.size }
  }

  none
}

// Goes back to where it was if `read` finds nothing.
pub fn Tokens.attempt<T, E>(edit self, read: fn(edit Tokens) -> T? fails E) -> T? {
  start = @at
  found = read(edit self)
  if found is none { @at = start }
  found
}
