// Reads a remark, which is an opening and then some parts that are all about one person.
part of lines

fn Parser.remark(edit self) -> Line? {
  if @attempt((edit parser) => parser.pair()) is some(line) { return line }
  (opening, sequel) = try @opening()
  var remark = opening
  is_answer = remark.subject is some(:recent(some(sex))) and @awaited.has(sex)
  is_follow_up = @tokens.eat("also") or is_answer
  if not @parts(edit remark, has_aside: sequel == :aside) { return none }

  // "She is my cousin" points at someone new, unless it answers Vi. An answer goes on about the
  // last person, as "she is also …" and "she was born …" do.
  if remark.subject is some(:recent(_)) and remark.is_related() and not is_follow_up {
    remark = Remark { ..remark, subject: none, is_pointed_at: true }
  }

  if remark.subject is none and not remark.is_pointed_at { none } else { :remark(remark) }
}

// Reads "Tom and Rose are cousins", for the words that are the same both ways round.
fn Parser.pair(edit self) -> Line? {
  subject = try read_someone(edit @tokens)
  if not @tokens.eat("and") { return none }
  anchor = try read_someone(edit @tokens)
  if not @tokens.eat("are|were") { return none }
  phrase = if @tokens.eat("married") {
    Phrase { term: Term { kin: :spouse }, seniority: none }
  } else {
    try read_phrase(edit @tokens)
  }

  if not phrase.term.kin.is_mutual() { return none }
  var traits = try traits_of(anchor, [phrase])

  // "Sisters" says as much of the second as of the first.
  if phrase.term.sex is some(sex) { traits.push(:sex_of(anchor, sex)) }
  :remark(Remark { subject, traits })
}

// Reads the subject and its verb, or else stops at an aside that comes between them.
fn Parser.opening(edit self) -> (Remark, Sequel)? {
  var remark = Remark {}
  if @tokens.eat("i'm") { return (Remark { subject: :me }, :verb) }
  if @tokens.eat("you're") { return (Remark { subject: :vi }, :verb) }
  if @phrases() is some((anchor, phrases)) {
    remark.traits = try @traits_of_subject(anchor, phrases)
  } else if @tokens.eat("that|this|there|here|it|the") {
    remark.is_pointed_at = true
    sequel = try @description(edit remark)
    if sequel == :aside { return (remark, sequel) }
  } else {
    remark.subject = try read_someone(edit @tokens)
    if remark.subject is some(:recent(some(sex))) { remark.traits.push(:sex(sex)) }
  }

  if @tokens.sees("married") or @tokens.eat(verbs) { (remark, :verb) } else { none }
}

// Reads the rest of the line. It's false if that isn't all about the subject.
fn Parser.parts(edit self, edit remark: Remark, has_aside: Bool) -> Bool {
  var is_in_aside = has_aside
  loop {
    ending = @part(edit remark, is_in_aside) else return false
    if @tokens.is_done() { return true }
    joint = @joint(edit remark, ending) else return false

    // Any verb ends an aside. After a plain ", is", Vi is sure to be back with the subject.
    is_back = is_in_aside and joint.has_verb and joint.links == [","]
    if joint.has_verb { is_in_aside = false }
    if not is_back and not @goes_on_about_subject(joint, ending) { return false }
  }
}

// The last thing that a part of a remark mentions.
type Ending =
  | subjects_name
  | subjects_trait
  | spouse         // "married Rose"
  | somebody_else  // "older than Rose"

// Reads one thing that a remark says of its subject, or else who they are.
fn Parser.part(edit self, edit remark: Remark, is_in_aside: Bool) -> Ending? {
  start = @tokens.at
  if @attempt((edit parser) => parser.traits()) is some(traits) {
    // "My brother Tom's son" isn't "my brother, Tom's son".
    if traits[0] is :relative(_) and sees_named_owner(@tokens) { return none }
    remark.traits.append(traits)
    return ending_of(@tokens.read_since(start))
  }

  // A name is a second person's if it follows "and", or has a verb of its own.
  if not remark.is_nameless() or @tokens.follows("and") { return none }

  // In "they are twins, aged 5", the word would pass for a name.
  if @tokens.sees("twins") { @has_plural = true }
  remark.is_pointed_at = remark.is_pointed_at or remark.subject is not none
  remark.subject = try @identity(is_in_aside)
  remark.subject_at = remark.traits.size
  if remark.subject is some(:recent(some(sex))) { remark.traits.push(:sex(sex)) }
  if @tokens.sees("married|{verbs}") and not @tokens.sees("married to") { return none }
  :subjects_name
}

// "A cousin of Rose" ends with Rose, but "a cousin of Rose's" is still about the cousin.
fn ending_of(said: [Token]) -> Ending {
  if said[0].key == "married" { return :spouse }
  others = said.count(word => word.key is "of" | "to" | "than")
  is_possessive = said[said.size - 1].key is "'s" | "mine" | "yours" | "hers" | "his"
  if others > Int(is_possessive) { :somebody_else } else { :subjects_trait }
}

// Reads who a stranger is, as in "that is Edna". Any word would do as a name, so an unfamiliar one
// needs a capital, or a comma after it. In an aside, every word may have a comma.
fn Parser.identity(edit self, is_in_aside: Bool) -> Someone? {
  @tokens.attempt((edit ahead) => {
    someone = try read_someone(edit ahead)
    if is_plain_word(someone) and (is_in_aside or not ahead.sees(",")) { none } else { someone }
  })
}

// The words between two parts, as in ", and she is also". `links` has any ",", "and" or "who".
type Joint { links: List<Text>, has_pronoun: Bool, has_verb: Bool, has_also: Bool }

// It's none, and stops there, at a "she" or "he" that may not be the subject.
fn Parser.joint(edit self, edit remark: Remark, ending: Ending) -> Joint? {
  start = @tokens.at
  while @tokens.eat(",|and|who") {}
  links = @tokens.read_since(start).map(word => copy word.key)
  has_pronoun = @tokens.sees("she|he")
  if has_pronoun {
    sex: Sex = if @tokens.sees("she") { :female } else { :male }
    if not is_meant_by_pronoun(remark, sex, ending) { return none }
    remark.traits.push(:sex(sex))
    @tokens.next()
  }

  has_verb = @tokens.eat(verbs)
  has_also = @tokens.eat("also")
  Joint { links, has_pronoun, has_verb, has_also }
}

// It's false if the next part could well be about somebody else.
fn Parser.goes_on_about_subject(edit self, joint: Joint, ending: Ending) -> Bool {
  if joint.has_pronoun { return true }
  is_bare_and = joint.links.has("and") and not joint.has_verb and not joint.has_also
  if is_bare_and and (ending == :spouse or @tokens.sees("her|his")) and @sees_relationship() {
    @has_second_person = true
  }

  match ending {
    :subjects_trait => true
    :subjects_name => not is_bare_and  // not "Tom and Rose's son"
    :spouse | :somebody_else => joint.links.has("and")
      or (not joint.links.has("who") and (joint.has_also or sees_adjective(@tokens)))
  }
}

// Whether words such as "aged 40" come next, which can't stand for a person as "my aunt" can.
fn sees_adjective(tokens: Tokens) -> Bool {
  var ahead = copy tokens
  ahead.sees("aged|born|married|older than|younger than")
    or words.read_number(edit ahead) is not none
}

// Whether "she" or "he", partway through the remark, is its subject.
fn is_meant_by_pronoun(remark: Remark, sex: Sex, ending: Ending) -> Bool {
  if remark.subject is some(:me | :vi) { return false }

  // After a relationship between two names, it could as well be the other.
  if remark.is_related() and not remark.is_nameless() { return false }
  if remark.apparent_sex() is some(apparent) { return apparent == sex }
  ending is :subjects_name | :subjects_trait
}

fn Parser.traits(edit self) -> List<Trait>? {
  if @phrases() is some((anchor, phrases)) { return @traits_of_subject(anchor, phrases) }
  if @tokens.eat("married to|married") {
    start = @tokens.at
    var relative = try @relative()
    is_possessive = @tokens.read_since(start).any(word => word.key is "her" | "hers" | "his")
    if relative.anchor is :recent(some(sex)) and is_possessive and not relative.chain.is_empty() {
      relative.anchor = :subject_or_recent(sex)
    }

    return [:relative(Relative { ..relative, chain: relative.chain + [Term { kin: :spouse }] })]
  }

  if @tokens.eat("older than") { return [:seniority(:elder, try read_someone(edit @tokens))] }
  if @tokens.eat("younger than") {
    return [:seniority(:younger, try read_someone(edit @tokens))]
  }

  if @tokens.eat("born in|born") { return [:born(try @year())] }
  if @tokens.eat("a|an") or @tokens.sees("male|female") {
    return [:sex(try read_sex(edit @tokens))]
  }

  @tokens.eat("aged")
  age = try @year()
  @tokens.eat("years old|year old")
  [:aged(age)]
}

// In "my grandparents' son", only the last word says how many people the subject is.
fn Parser.traits_of_subject(edit self, anchor: Someone, phrases: [Phrase]) -> List<Trait>? {
  if phrases.last() is some(last) and last.is_plural { @has_plural = true }
  traits_of(anchor, phrases)
}

// "Elder" is only understood in a chain of one word, where both people have names.
fn traits_of(anchor: Someone, phrases: [Phrase]) -> List<Trait>? {
  var traits: List<Trait> = [
    :relative(Relative { anchor, chain: phrases.map(phrase => phrase.term) }),
  ]
  for phrase in phrases {
    seniority = phrase.seniority else continue
    if phrases.size > 1 { return none }

    // An elder daughter is older than some other daughter, and not than her mother.
    if phrase.term.kin.is_mutual() { traits.push(:seniority(seniority, anchor)) }
  }

  traits
}

fn Parser.year(edit self) -> Year? {
  @tokens.attempt((edit ahead) => Year.of(try words.read_number(edit ahead)))
}

fn read_sex(edit tokens: Tokens) -> Sex? {
  if tokens.eat("woman|lady|girl|female|bride") { return :female }
  if tokens.eat("man|gentleman|boy|male|fellow|chap|lad") { return :male }
  none
}
