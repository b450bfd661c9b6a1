// English for relatives, written and read.
import unicode
import ./kin { Kin, Term, Tie }
import ./tokens { Token, Tokens }
import ./tree { Sex }

table Noun | kin: Kin       | female: Str         | male: Str         | either: Str {
  spouse   | :spouse        | "wife|widow"        | "husband|widower" | "spouse"
  parent   | :ancestor(1)   | "mother|mum|mom|ma" | "father|dad|pa"   | "parent"
  child    | :descendant(1) | "daughter"          | "son"             | "child|children"
  sibling  | :sibling       | "sister"            | "brother"         | "sibling"
  uncle    | :uncle(1)      | "aunt|auntie|aunty" | "uncle"           | "aunt or uncle"
  nephew   | :nephew(1)     | "niece"             | "nephew"          | "niece or nephew"
  cousin   | :cousin(1, 0)  | "cousin"            | "cousin"          | "cousin"
}

// The first is the one that Vi uses.
fn Noun.spellings(self, sex: Sex?) -> Str {
  match sex {
    some(:female) => @female
    some(:male) => @male
    none => @either
  }
}

const ordinals: List<Text> = [
  "first", "second", "third", "fourth", "fifth", "sixth", "seventh", "eighth", "ninth", "tenth",
]

const numbers: List<Text> = [
  "one", "two", "three", "four", "five", "six", "seven", "eight", "nine", "ten",
]

pub fn number(n: Int) -> Text { numbers.get(n - 1) else "{n}" }

pub fn times(n: Int) -> Text {
  if n == 1 { "once" } else if n == 2 { "twice" } else { "{number(n)} times" }
}

fn ordinal(n: Int) -> Text {
  if ordinals.get(n - 1) is some(word) { return word }
  ending = if n % 100 / 10 == 1 { none } else { ["st", "nd", "rd"].get(n % 10 - 1) }
  "{n}{ending else "th"}"
}

pub fn spell(term: Term) -> Text {
  (noun, before) = match term.kin {
    :spouse => (Noun.spouse, "")
    :ancestor(generations) => (Noun.parent, grand(generations))
    :descendant(generations) => (Noun.child, grand(generations))
    :sibling => (Noun.sibling, "")
    :uncle(generations) => (Noun.uncle, "great-".repeat(generations - 1))
    :nephew(generations) => (Noun.nephew, "great-".repeat(generations - 1))
    :cousin(degree, removed) =>
      (Noun.cousin, if degree + removed == 1 { "" } else { "{ordinal(degree)} " })
  }

  var text = before + noun.spellings(term.sex).cut('|').0
  if term.kin is :cousin(_, removed) and removed > 0 { text.add(" {times(removed)} removed") }
  text = match term.tie {
    :plain => text
    :half => "half {text}"
    :step => if before.is_empty() { "step{text}" } else { "step-{text}" }
    :in_law => if noun is :parent | :child | :sibling {
      "{text}-in-law"
    } else {
      "{text} by marriage"
    }
  }

  if term.ways > 1 { "{text} {times(term.ways)} over" } else { text }
}

// As in "mother's cousin".
pub fn spell_chain(chain: [Term]) -> Text { chain.map(term => spell(term)).join("'s ") }

fn grand(generations: Int) -> Text {
  if generations < 2 { "" } else { "great-".repeat(generations - 2) + "grand" }
}

const prefixes: List<Text> = ["step", "half", "great", "grand"]

pub fn is_noun(key: Str) -> Bool {
  Noun.all.any(noun => [noun.female, noun.male, noun.either].any(all => all.split('|').has(key)))
}

pub fn tokenize(line: Str) -> Tokens { Tokens(line, word => split(word)) }

// Cuts up a word such as "Great-grandmothers" into "great", "grand" and "mother", and marks that
// last as a plural. A word such as "Stephen" or "Mary-Jane" stays whole.
fn split(word: Str) -> List<Token> {
  lower = unicode.lower(word)
  if lower is "granny" | "gran" | "nana" { return [Token("grand"), Token("mother")] }
  if lower == "grandad" { return [Token("grand"), Token("father")] }

  var parts = List<Token>()
  for piece in lower.split('-') {
    var rest: Str = piece
    while prefixes.first_where(prefix => rest.starts_with(prefix)) is some(prefix) {
      parts.push(Token(prefix))
      rest = rest[prefix.size..]
    }

    singular = rest.trim_suffix("s")
    if not rest.is_empty() {
      text = if is_noun(singular) or singular == "law" { singular } else { rest }
      parts.push(Token(text, is_plural: text != rest or text is "children" | "twins"))
    }
  }

  is_for_relatives = parts.any(part => is_noun(part.key) or part.key == "removed")
    or parts.all(part => prefixes.has(part.key))
  if is_for_relatives { parts } else { [Token(word, is_plural: lower is "twins" | "laws")] }
}

// How a relative's age compares with somebody's.
pub type Seniority = elder | younger | twin

pub data Phrase { term: Term, seniority: Seniority?, is_plural: Bool = false }

// A phrase that's made of the right words, but that Vi can't use.
pub type Misuse = no_such_relative | numbered_marriage

fn read_ordinal(edit tokens: Tokens) -> Int? {
  key = (try tokens.next()).key
  if ordinals.find(key) is some(at) { return at + 1 }
  digits = try ["st", "nd", "rd", "th"].filter_map(ending => key.strip_suffix(ending)).first()
  Int(try u16.of(try digits.parse_digits(10)))
}

pub fn read_number(edit tokens: Tokens) -> Int? {
  key = (try tokens.next()).key
  if numbers.find(key) is some(at) { at + 1 } else { Int(try u16.of(try key.parse_digits(10))) }
}

// Reads a phrase such as "twice removed", where `after` is its last word.
fn read_times(edit tokens: Tokens, after: Str) -> Int? {
  tokens.attempt((edit ahead) => {
    ahead.eat(",")
    var count = 1
    if ahead.eat("twice") {
      count = 2
    } else if ahead.eat("thrice") {
      count = 3
    } else if not ahead.eat("once") {
      count = try read_number(edit ahead)
      if not ahead.eat("times") { return none }
    }

    if ahead.eat(after) { count } else { none }
  })
}

fn read_noun(edit tokens: Tokens) -> (Noun, Sex?)? {
  sexes: List<Sex?> = [none, :female, :male]
  for noun in Noun.all {
    for sex in sexes {
      if tokens.eat(noun.spellings(sex)) { return (noun, sex) }
    }
  }

  none
}

// The words around a noun.
type Modifiers {
  ties: List<Tie> = [],
  greats: Int = 0,
  grands: Int = 0,
  degree: Int? = none,
  removed: Int? = none,
  ways: Int = 1,
  seniority: Seniority? = none,
}

fn Modifiers.read_before(edit self, edit tokens: Tokens) {
  loop {
    if tokens.eat("half") {
      @ties.push(:half)
    } else if tokens.eat("step") {
      @ties.push(:step)
    } else if tokens.eat("great") {
      @greats += 1
    } else if tokens.eat("grand") {
      @grands += 1
    } else if tokens.eat("double") {
      @ways = 2
    } else if tokens.eat("elder|older|big") {
      @seniority = :elder
    } else if tokens.eat("younger|little|baby") {
      @seniority = :younger
    } else if tokens.eat("twins|twin") {
      @seniority = :twin
    } else if tokens.attempt((edit ahead) => read_ordinal(edit ahead)) is some(degree) {
      @degree = degree
    } else if not tokens.eat("dear|poor|old|late|former|ex|full|long lost|long-lost") {
      return
    }
  }
}

fn Modifiers.read_after(edit self, edit tokens: Tokens) {
  loop {
    if tokens.eat("in law|in laws|by marriage") {
      @ties.push(:in_law)
    } else if read_times(edit tokens, "removed") is some(count) {
      @removed = count
    } else if read_times(edit tokens, "over") is some(count) {
      @ways = count
    } else {
      return
    }
  }
}

fn Modifiers.kin(self, noun: Noun) -> Kin? {
  more = @greats + @grands
  if @grands > 1 or (noun != :cousin and (@degree is not none or @removed is not none)) {
    return none
  }

  match noun {
    :parent | :child if @greats > 0 and @grands == 0 => none
    :parent => :ancestor(1 + more)
    :child => :descendant(1 + more)
    :uncle => :uncle(1 + more)
    :nephew => :nephew(1 + more)
    _ if more > 0 or @degree == 0 => none
    :cousin => :cousin(@degree else 1, @removed else 0)
    :spouse | :sibling => noun.kin
  }
}

// Reads a phrase such as "elder half brother" or "second cousin twice removed", if one comes next.
pub fn read_phrase(edit tokens: Tokens) -> Phrase? {
  tokens.attempt((edit ahead) => {
    var modifiers = Modifiers {}
    start = ahead.at
    modifiers.read_before(edit ahead)
    noun_at = ahead.at
    twin: (Noun, Sex?)? = if modifiers.seniority == :twin { (:sibling, none) } else { none }
    (noun, sex) = try (read_noun(edit ahead) else twin)

    // The words before the noun only count if there is none, as in "Edna's twins".
    head = if ahead.at > noun_at { noun_at } else { start }
    modifiers.read_after(edit ahead)
    is_plural = ahead.read_since(head).any(word => word.is_plural)

    if noun == :spouse and modifiers.degree is not none { fail Misuse.numbered_marriage }
    kin = modifiers.kin(noun) else fail Misuse.no_such_relative
    term = Term { kin, tie: modifiers.ties.first() else :plain, sex, ways: modifiers.ways }
    if modifiers.ties.size > 1 or term.ways < 1 or not term.exists() {
      fail Misuse.no_such_relative
    }

    Phrase { term, seniority: modifiers.seniority, is_plural }
  })
}
