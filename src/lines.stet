// Understands what a player types.
import unicode
import ./facts { Year }
import ./kin { Term }
import ./lore
import ./names { is_plain_word, read_name, read_object, read_owner, read_someone, sees_named_owner }
import ./remark { Pose, Relative, Remark, Someone, Trait }
import ./tokens { Token, Tokens, ends_in_question_mark }
import ./tree { Sex }
import ./words { Phrase, read_phrase, tokenize }

// How many steps from relative to relative one line may take.
const longest_reach = 50

pub table Command | phrases: Str {
  help            | "help"
  tree            | "tree|family tree|show the tree"
  statements      | "statements|notes|notebook"
  caption         | "caption"
  pass            | "pass|skip"
  goodnight       | "goodnight|good night|done|quit|exit|end|goodbye|bye"
}

pub type Line =
  | blank
  | command(Command)
  | remark(Remark)
  | take_back(Size?)  // a statement's number, or none if it's too large to hold
  | undo
  | correction(Someone, name: Text)  // "Hector is called Walter"
  | how_related(Relative, Relative)
  | who_is(Relative)
  | is_it(Someone, Relative)

pub type Confusion =
  | lost_at(Text?)  // none if the line stopped short
  | misuse(words.Misuse)
  | denial
  | vague  // "ancestor"
  | too_far
  | several  // "those are Edna's parents"
  | asked    // "Tom is my uncle?"

const verbs = "must be|has to be|is|was|am|are|were|'s"

// `furthest` is the position of the first word that no reading could use.
type Parser {
  tokens: Tokens,
  awaited: List<Sex>,
  furthest: Size = 0,
  is_about_several: Bool = false,
  has_second_person: Bool = false,  // "my aunt and her daughter"
  is_in_aside: Bool = false,        // between a description and its verb, as in ", my uncle, is"
}

fn Parser.attempt<T>(edit self, read: fn(edit Parser) -> T? fails words.Misuse) -> T? {
  start = @tokens.at
  found = read(edit self)
  @furthest = max(@furthest, @tokens.at)
  if found is none { @tokens.at = start }
  found
}

// Reads "Edna's mother's elder brother" or "the elder brother of Edna's mother".
fn Parser.phrases(edit self) -> (Someone, List<Phrase>)? {
  @attempt((edit parser) => {
    var outer = List<Phrase>()
    while parser.attempt((edit ahead) => ahead.phrase_of()) is some(phrase) { outer.push(phrase) }
    if parser.attempt((edit ahead) => ahead.possessive()) is some((owner, inner)) {
      return (owner, inner + outer.reversed())
    }

    if outer.is_empty() { none } else { (try read_object(edit parser.tokens), outer.reversed()) }
  })
}

fn Parser.phrase_of(edit self) -> Phrase? {
  @tokens.eat("the|an|a")
  phrase = try read_phrase(edit @tokens)
  if @tokens.eat("of|to") { phrase } else { none }
}

fn Parser.possessive(edit self) -> (Someone, List<Phrase>)? {
  owner = try @tokens.attempt((edit ahead) => read_owner(edit ahead))
  var phrases: List<Phrase> = [try read_phrase(edit @tokens)]
  while @tokens.eat("'s") { phrases.push(try read_phrase(edit @tokens)) }
  (owner, phrases)
}

// "Elder" is only understood in a chain of one word, where both people have names.
fn traits_of(anchor: Someone, phrases: [Phrase]) -> List<Trait>? {
  var traits: List<Trait> = [
    :relative(Relative { anchor, chain: phrases.map(phrase => phrase.term) }),
  ]
  for phrase in phrases {
    seniority = phrase.seniority else continue
    if phrases.size > 1 { return none }

    // An elder daughter is older than some other daughter, and not than her mother.
    if phrase.term.kin.is_mutual() { traits.push(:seniority(seniority, anchor)) }
  }

  traits
}

// In "my grandparents' son", only the last word says how many people the subject is.
fn Parser.traits_of_subject(edit self, anchor: Someone, phrases: [Phrase]) -> List<Trait>? {
  if phrases.last() is some(last) and last.is_plural { @is_about_several = true }
  traits_of(anchor, phrases)
}

fn Parser.relative(edit self) -> Relative? {
  if @phrases() is some((anchor, phrases)) {
    if phrases.any(phrase => phrase.seniority is not none) { return none }
    return Relative { anchor, chain: phrases.map(phrase => phrase.term) }
  }

  Relative { anchor: try read_someone(edit @tokens) }
}

fn Parser.question(edit self) -> Line? {
  if @tokens.eat("who is|who was|who are|who were|who am|who 's") {
    if @tokens.eat("that|this") { return :who_is(Relative { anchor: :recent(none) }) }
    return :who_is(try @relative())
  }

  if @tokens.eat("how are we related") {
    return :how_related(Relative { anchor: :vi }, Relative { anchor: :me })
  }

  is_open = @tokens.eat("how|what")
  if not @tokens.eat(verbs) { return none }
  if not is_open and @attempt((edit parser) => parser.yes_or_no()) is some(line) { return line }
  first = try @relative()
  if not @tokens.eat("related to|to|and") { return none }
  second = try @relative()
  @tokens.eat("related")
  :how_related(first, second)
}

// Reads "Tom Edna's brother", where the last of the capitalized words starts the relationship.
fn Parser.yes_or_no(edit self) -> Line? {
  var subject = try read_someone(edit @tokens)
  if @tokens.sees("'s") and subject is :named(name) {
    (first, some(_)) = name.cut_last(' ') else return none
    subject = :named(first)
    @tokens.at -= 1
  }

  relative = try @relative()
  if relative.chain.is_empty() { none } else { :is_it(subject, relative) }
}

fn read_sex(edit tokens: Tokens) -> Sex? {
  if tokens.eat("woman|lady|girl|female|bride") { return :female }
  if tokens.eat("man|gentleman|boy|male|fellow|chap|lad") { return :male }
  none
}

// Reads "man with the ferret", if that's one of Vi's poses.
fn read_pose(edit tokens: Tokens) -> Pose? {
  sex: Sex? = if tokens.eat("one|person|figure|child|kid|baby") {
    none
  } else if tokens.eat("guy|gent|bloke") {
    :male
  } else if tokens.eat("lass") {
    :female
  } else {
    try read_sex(edit tokens)
  }

  tokens.eat(",")
  poses = lore.poses() + [lore.ednas_pose]
  Pose { words: try poses.first_where(each => tokens.eat(each.replace("'s", " 's"))), sex }
}

// After one of these, a noun is no longer the person who is being described.
pub const placings = "in|with|on|at|by|of|to|behind|beside|next|near|holding"
const determiners = "the|a|an|that|this|my|your|his|her|their"

fn Parser.sees_end_of_description(self) -> Bool {
  var ahead = copy self
  has_comma = ahead.tokens.eat(",")
  ahead.tokens.sees(verbs) or ahead.sees_marriage() or (has_comma and ahead.sees_aside())
}

// Whether "married" and a person come next, as they don't in "the married couple".
fn Parser.sees_marriage(self) -> Bool {
  var ahead = copy self
  if not ahead.tokens.eat("married") { return false }
  if ahead.tokens.sees("to|{determiners}") or ahead.sees_relationship() { return true }
  someone = read_someone(edit ahead.tokens) else return false
  not is_plain_word(someone) or @tokens.follows("who") or ahead.tokens.sees("and|, and")
}

// Whether nothing but names, relationships and ages come before the next comma or verb.
fn Parser.sees_aside(self) -> Bool {
  var ahead = Parser { ..self, is_in_aside: true }, has_detail = false
  {
    while ahead.skip_detail() {
      if ahead.tokens.sees(",|married|{verbs}") or ahead.tokens.follows("'s") { return true }
      has_detail = true
    }

    if not has_detail { return false }

    // "The man between my aunt, my uncle and my son is Tom" has only a list.
    while ahead.tokens.eat("and") and ahead.attempt((edit parser) => parser.traits()) is not none {}
    (ahead.tokens.follows("and") or ahead.tokens.eat(",")) and ahead.tokens.sees(verbs)
  } catch _ {
    true  // ", my half mother,"
  }
}

// Reads a name, a relationship or an age, or as much of a relationship as Vi can follow.
fn Parser.skip_detail(edit self) -> Bool {
  if @tokens.sees("married") { return false }
  if @attempt((edit parser) => parser.traits()) is some(traits) { return traits[0] is not :sex(_) }
  if @identity() is some(someone) { return someone is :named(_) | :me | :vi }
  start_of_chain = @attempt((edit parser) => {
    while parser.attempt((edit ahead) => ahead.phrase_of()) is not none {}
    _ = try read_owner(edit parser.tokens)
    read_phrase(edit parser.tokens)
  })

  start_of_chain is not none
}

// Reads "the man in the bowler hat", from its second word on.
fn Parser.description(edit self, edit remark: Remark) {
  start = @tokens.at - 1
  var text = "the", has_noun = false, past_pose = copy self
  pose = read_pose(edit past_pose.tokens)
  if past_pose.tokens.sees("married|, married") or past_pose.sees_end_of_description() {
    remark.pose = pose
  }

  while @tokens.peek() is some(word) {
    // A pose may have what looks like a verb, as "in somebody else's coat" does.
    is_over = if remark.pose is none {
      @sees_end_of_description()
    } else {
      @tokens.at == past_pose.tokens.at
    }

    if is_over { break }
    if not has_noun and read_sex(edit @tokens) is some(sex) {
      remark.traits.push(:sex(sex))
      has_noun = true
    } else {
      has_noun = has_noun or @tokens.sees(placings) or @tokens.sees(determiners)
      @tokens.next()
    }

    text.add(word.spaced())
  }

  // "That man" only points, and may point at another man next time.
  is_gesture = @tokens.read_since(start) is [first, _] and first.key is "that" | "this"
  if text != "the" and not is_gesture { remark.description = text }
}

// These belong with a "married" that follows, and would leave a description unfinished.
const loose_ends = "the|a|that|and|also|has|had|got|once|then|later"

// Reads as far as the verb, or as far as an aside that comes before it.
fn Parser.opening(edit self) -> Remark? {
  var remark = Remark {}
  if @tokens.eat("i'm") { return Remark { subject: :me } }
  if @tokens.eat("you're") { return Remark { subject: :vi } }
  if @phrases() is some((anchor, phrases)) {
    remark.traits = try @traits_of_subject(anchor, phrases)
  } else if @tokens.eat("that|this|there|here|it|the") {
    remark.is_pointed_at = true
    can_marry = @tokens.follows("that|this|the")  // not "it seems Tom married Rose"
    @description(edit remark)

    // In "the man who is …", the verb is part of the description.
    if @tokens.follows("who") { return none }
    if @tokens.sees("married") and (not can_marry or @tokens.follows(loose_ends)) { return none }
    @is_in_aside = @tokens.eat(",") and not @tokens.sees(verbs)
    if @is_in_aside { return remark }
  } else {
    remark.subject = try read_someone(edit @tokens)
    if remark.subject is some(:recent(some(sex))) { remark.traits.push(:sex(sex)) }
  }

  if @tokens.sees("married") or @tokens.eat(verbs) { remark } else { none }
}

fn Parser.year(edit self) -> Year? {
  @tokens.attempt((edit ahead) => Year.of(try words.read_number(edit ahead)))
}

fn Parser.traits(edit self) -> List<Trait>? {
  if @phrases() is some((anchor, phrases)) { return @traits_of_subject(anchor, phrases) }
  if @tokens.eat("married to|married") {
    start = @tokens.at
    var relative = try @relative()
    is_possessive = @tokens.read_since(start).any(word => word.key is "her" | "hers" | "his")
    if relative.anchor is :recent(some(sex)) and is_possessive and not relative.chain.is_empty() {
      relative.anchor = :subject_or_recent(sex)
    }

    return [:relative(Relative { ..relative, chain: relative.chain + [Term { kin: :spouse }] })]
  }

  if @tokens.eat("older than") { return [:seniority(:elder, try read_someone(edit @tokens))] }
  if @tokens.eat("younger than") {
    return [:seniority(:younger, try read_someone(edit @tokens))]
  }

  if @tokens.eat("born in|born") { return [:born(try @year())] }
  if @tokens.eat("a|an") or @tokens.sees("male|female") {
    return [:sex(try read_sex(edit @tokens))]
  }

  @tokens.eat("aged")
  age = try @year()
  @tokens.eat("years old|year old")
  [:aged(age)]
}

// Reads who a stranger is, as in "that is Edna". Any word would do as a name, so an unfamiliar one
// needs a capital, or a comma after it. In an aside, every word may have a comma.
fn Parser.identity(edit self) -> Someone? {
  is_in_aside = @is_in_aside
  @tokens.attempt((edit ahead) => {
    someone = try read_someone(edit ahead)
    if is_plain_word(someone) and (is_in_aside or not ahead.sees(",")) { none } else { someone }
  })
}

// Reads "Tom and Rose are cousins", for the words that are the same both ways round.
fn Parser.pair(edit self) -> Line? {
  subject = try read_someone(edit @tokens)
  if not @tokens.eat("and") { return none }
  anchor = try read_someone(edit @tokens)
  if not @tokens.eat("are|were") { return none }
  phrase = if @tokens.eat("married") {
    Phrase { term: Term { kin: :spouse }, seniority: none }
  } else {
    try read_phrase(edit @tokens)
  }

  if not phrase.term.kin.is_mutual() { return none }
  var traits = try traits_of(anchor, [phrase])

  // "Sisters" says as much of the second as of the first.
  if phrase.term.sex is some(sex) { traits.push(:sex_of(anchor, sex)) }
  :remark(Remark { subject, traits })
}

fn Parser.remark(edit self) -> Line? {
  if @attempt((edit parser) => parser.pair()) is some(line) { return line }
  var remark = try @opening()
  is_answer = remark.subject is some(:recent(some(sex))) and @awaited.has(sex)
  is_follow_up = @tokens.eat("also") or is_answer
  loop {
    ending = try @part(edit remark)
    if @tokens.is_done() { break }
    if not @goes_on_about_subject(edit remark, ending) { return none }
  }

  // "She is my cousin" points at someone new, unless it answers Vi. An answer goes on about the
  // last person, as "she is also …" and "she was born …" do.
  if remark.subject is some(:recent(_)) and remark.is_related() and not is_follow_up {
    remark = Remark { ..remark, subject: none, is_pointed_at: true }
  }

  if remark.subject is none and not remark.is_pointed_at { none } else { :remark(remark) }
}

// The last thing that a part of a remark mentions.
type Ending =
  | subjects_name
  | subjects_trait
  | spouse         // "married Rose"
  | somebody_else  // "older than Rose"

// Reads one thing that a remark says of its subject, or else who they are.
fn Parser.part(edit self, edit remark: Remark) -> Ending? {
  start = @tokens.at
  if @attempt((edit parser) => parser.traits()) is some(traits) {
    // "My brother Tom's son" isn't "my brother, Tom's son".
    if traits[0] is :relative(_) and sees_named_owner(@tokens) { return none }
    remark.traits.append(traits)
    return ending_of(@tokens.read_since(start))
  }

  // A name is a second person's if it follows "and", or has a verb of its own.
  if not remark.is_nameless() or @tokens.follows("and") { return none }

  // In "they are twins, aged 5", the word would pass for a name.
  if @tokens.sees("twins") { @is_about_several = true }
  remark.is_pointed_at = remark.is_pointed_at or remark.subject is not none
  remark.subject = try @identity()
  remark.subject_at = remark.traits.size
  if remark.subject is some(:recent(some(sex))) { remark.traits.push(:sex(sex)) }
  if @tokens.sees("married|{verbs}") and not @tokens.sees("married to") { return none }
  :subjects_name
}

// "A cousin of Rose" ends with Rose, but "a cousin of Rose's" is still about the cousin.
fn ending_of(said: [Token]) -> Ending {
  if said[0].key == "married" { return :spouse }
  others = said.count(word => word.key is "of" | "to" | "than")
  is_possessive = said[said.size - 1].key is "'s" | "mine" | "yours" | "hers" | "his"
  if others > Int(is_possessive) { :somebody_else } else { :subjects_trait }
}

// Reads the words between two parts. It's false if the next could well be about somebody else.
fn Parser.goes_on_about_subject(edit self, edit remark: Remark, ending: Ending) -> Bool {
  start = @tokens.at
  while @tokens.eat(",|and|who") {}
  joint = @tokens.read_since(start).map(word => copy word.key)
  has_pronoun = @tokens.sees("she|he")
  if has_pronoun {
    sex: Sex = if @tokens.sees("she") { :female } else { :male }
    if not is_meant_by_pronoun(remark, sex, ending) { return false }
    remark.traits.push(:sex(sex))
    @tokens.next()
  }

  has_verb = @tokens.eat(verbs)
  has_also = @tokens.eat("also")
  ends_aside = @is_in_aside and has_verb and joint == [","]
  if has_verb { @is_in_aside = false }
  if has_pronoun or ends_aside { return true }

  is_bare_and = joint.has("and") and not has_verb and not has_also
  if is_bare_and and (ending == :spouse or @tokens.sees("her|his")) and @sees_relationship() {
    @has_second_person = true
  }

  match ending {
    :subjects_trait => true
    :subjects_name => not is_bare_and  // not "Tom and Rose's son"
    :spouse | :somebody_else =>
      joint.has("and") or (not joint.has("who") and (has_also or sees_adjective(@tokens)))
  }
}

fn Parser.sees_relationship(self) -> Bool {
  var ahead = copy self
  (ahead.phrases() is not none) catch _ { true }  // "my half mother"
}

// Whether words such as "aged 40" come next, which can't stand for a person as "my aunt" can.
fn sees_adjective(tokens: Tokens) -> Bool {
  var ahead = copy tokens
  ahead.sees("aged|born|married|older than|younger than")
    or words.read_number(edit ahead) is not none
}

// Whether "she" or "he", partway through the remark, is its subject.
fn is_meant_by_pronoun(remark: Remark, sex: Sex, ending: Ending) -> Bool {
  if remark.subject is some(:me | :vi) { return false }

  // After a relationship between two names, it could as well be the other.
  if remark.is_related() and not remark.is_nameless() { return false }
  if remark.apparent_sex() is some(apparent) { return apparent == sex }
  ending is :subjects_name | :subjects_trait
}

fn Line.reach(self) -> Int {
  relatives: List<Relative> = match self {
    :blank | :command(_) | :take_back(_) | :undo | :correction(_, _) => []
    :remark(remark) =>
      remark.traits.filter_map(each => if each is :relative(it) { it } else { none })
    :how_related(a, b) => [a, b]
    :who_is(relative) | :is_it(_, relative) => [relative]
  }

  relatives.sum(relative => relative.chain.sum(term => term.ways * term.kin.distance()))
}

// Whether a remark such as "those are …" or "both of them were …" comes next.
fn sees_plural_subject(tokens: Tokens) -> Bool {
  var ahead = copy tokens
  ahead.eat("these|those|both")
    and not ahead.sees("'s")
    and (ahead.sees("married|{verbs}") or ahead.has("are") or ahead.has("were"))
}

// Whether a remark begins here, even one that Vi won't be able to follow to its end.
fn Parser.sees_remark(self) -> Bool {
  var ahead = copy self
  {
    sees_plural_subject(@tokens)
      or ahead.attempt((edit parser) => parser.pair()) is not none
      or ahead.opening() is not none
  } catch _ {
    true  // "my half mother is …"
  }
}

fn skip_lead_in(edit tokens: Tokens) {
  tokens.eat("vi ,|aunt vi ,|great aunt vi ,")
  tokens.eat("i think|and|but|so")
}

// "That's right" only agrees with Vi if a remark comes next. Before anything else, it only names
// somebody if it's spelled as a name is.
fn Parser.skip_preamble(edit self) {
  skip_lead_in(edit @tokens)
  start = @tokens.at
  while @tokens.eat("that 's right|that is right") {
    @tokens.eat(",")
    skip_lead_in(edit @tokens)
  }

  if @tokens.at == start or @sees_remark() { return }
  @tokens.at = start + 2
  if @tokens.sees("right ,") and @tokens.peek()?.text != "Right" { @tokens.reject() }
  @tokens.at = start
}

// Whether the line may change the tree or the statements.
pub fn Line.is_telling(self) -> Bool {
  self is :remark(_) | :take_back(_) | :undo | :correction(_, _)
}

// If Vi is waiting to hear whose somebody was, `awaited` has each sex that they could be.
pub fn parse(text: Str, awaited: [Sex] = []) -> Line {
  claim if succeeds and result.is_telling() { not unicode.trim(text).ends_with("?") }

  var parser = Parser { tokens: tokenize(text), awaited }
  parser.skip_preamble()
  if parser.tokens.is_done() { return :blank }
  if parser.tokens.has("not") or parser.tokens.has("isn't") or parser.tokens.has("never") {
    fail Confusion.denial
  }

  if sees_plural_subject(parser.tokens) { fail Confusion.several }
  line = parser.whole_line() catch misuse {
    if parser.tokens.rejected is none { fail Confusion.misuse(misuse) }
    none
  }

  if line is not none and parser.is_about_several { fail Confusion.several }
  if line is some(found) and parser.tokens.rejected is none {
    if parser.has_second_person { fail Confusion.several }
    if found.reach() > longest_reach { fail Confusion.too_far }
    if found.is_telling() and ends_in_question_mark(text) { fail Confusion.asked }
    return found
  }

  if parser.tokens.has("ancestor") or parser.tokens.has("descendant") { fail Confusion.vague }
  parser.tokens.at = parser.tokens.rejected else parser.furthest
  fail Confusion.lost_at(parser.tokens.peek().map(word => copy word.text))
}

fn read_command(edit tokens: Tokens) -> Line? {
  if Command.all.first_where(command => tokens.eat(command.phrases)) is some(command) {
    return :command(command)
  }

  if tokens.eat("undo|i take that back") { return :undo }
  if not tokens.eat("take back") { return none }
  if tokens.peek() is some(word) and word.key.bytes.all(byte => byte.is_digit()) {
    number = word.key.to_int()
    tokens.next()
    return :take_back(if number is some(n) { Size.of(n) } else { none })
  }

  :take_back(try words.read_number(edit tokens))
}

// Reads "Hector is called" or "Hector's name is". It takes no "he" or "she", who may be a stranger.
fn read_miscalled(edit tokens: Tokens) -> Someone? {
  if tokens.eat("i am called|i'm called|my name is") { return :me }
  if tokens.eat("you are called|you're called|your name is") { return :vi }
  name = try read_name(edit tokens)
  is_about_name = if tokens.eat("'s name") {
    tokens.eat(verbs)
  } else {
    tokens.eat(verbs) and tokens.eat("called")
  }

  if is_about_name { :named(name) } else { none }
}

fn Parser.correction(edit self) -> Line? {
  someone = try read_miscalled(edit @tokens)
  :correction(someone, try read_name(edit @tokens))
}

fn sees_correction(tokens: Tokens) -> Bool {
  var ahead = copy tokens
  read_miscalled(edit ahead) is not none
}

fn Parser.whole_line(edit self) -> Line? {
  start = @tokens.at
  if read_command(edit @tokens) is some(line) {
    @tokens.eat(", vi|vi")
    if @tokens.is_done() { return line }
  }

  @tokens.at = start
  @attempt((edit parser) => {
    line = try if parser.tokens.sees("who|how|what|is|are|am|was") {
      parser.question()
    } else if sees_correction(parser.tokens) {
      parser.correction()
    } else {
      parser.remark()
    }

    if parser.tokens.is_done() { line } else { none }
  })
}
