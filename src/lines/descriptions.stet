// Reads a description such as "the man with the tuba", and decides where it ends.
//
// It ends at its verb, at "married" and a person, or at an aside. That's some names, relationships
// or ages between a comma and the verb, as in "the man in the hat, Tom, is my uncle". An aside is
// then read as the first parts of the remark.
part of lines

// After one of these, a noun is no longer the person who is being described.
pub const placings = "in|with|on|at|by|of|to|behind|beside|next|near|holding"
const determiners = "the|a|an|that|this|my|your|his|her|their"

// These belong with a "married" that follows, and would leave a description unfinished.
const loose_ends = "the|a|that|and|also|has|had|got|once|then|later"

// What comes after a description. "Married" counts as a verb.
type Sequel = verb | aside

// Reads "the man in the bowler hat", from its second word on, and any comma after it. It's none if
// Vi can't be sure that the description ends there.
fn Parser.description(edit self, edit remark: Remark) -> Sequel? {
  can_marry = @tokens.follows("that|this|the")  // not "it seems Tom married Rose"
  @words_of_description(edit remark)

  // In "the man who is …", the verb is part of the description.
  if @tokens.follows("who") { return none }
  if @tokens.sees("married") and (not can_marry or @tokens.follows(loose_ends)) { return none }
  if @tokens.eat(",") and not @tokens.sees(verbs) { :aside } else { :verb }
}

fn Parser.words_of_description(edit self, edit remark: Remark) {
  start = @tokens.at - 1
  var text = "the", has_noun = false, past_pose = copy self
  pose = read_pose(edit past_pose.tokens)
  if past_pose.tokens.sees("married|, married") or past_pose.sees_end_of_description() {
    remark.pose = pose
  }

  while @tokens.peek() is some(word) {
    // A pose may have what looks like a verb, as "in somebody else's coat" does.
    is_over = if remark.pose is none {
      @sees_end_of_description()
    } else {
      @tokens.at == past_pose.tokens.at
    }

    if is_over { break }
    if not has_noun and read_sex(edit @tokens) is some(sex) {
      remark.traits.push(:sex(sex))
      has_noun = true
    } else {
      has_noun = has_noun or @tokens.sees(placings) or @tokens.sees(determiners)
      @tokens.next()
    }

    text.add(word.spaced())
  }

  // "That man" only points, and may point at another man next time.
  is_gesture = @tokens.read_since(start) is [first, _] and first.key is "that" | "this"
  if text != "the" and not is_gesture { remark.description = text }
}

fn Parser.sees_end_of_description(self) -> Bool {
  var ahead = copy self
  has_comma = ahead.tokens.eat(",")
  ahead.tokens.sees(verbs) or ahead.sees_marriage() or (has_comma and ahead.sees_aside())
}

// Whether "married" and a person come next, as they don't in "the married couple".
fn Parser.sees_marriage(self) -> Bool {
  var ahead = copy self
  if not ahead.tokens.eat("married") { return false }
  if ahead.tokens.sees("to|{determiners}") or ahead.sees_relationship() { return true }
  someone = read_someone(edit ahead.tokens) else return false
  not is_plain_word(someone) or @tokens.follows("who") or ahead.tokens.sees("and|, and")
}

// Whether nothing but names, relationships and ages come before the next comma or verb.
fn Parser.sees_aside(self) -> Bool {
  var ahead = copy self, has_detail = false
  {
    while ahead.skip_detail() {
      if ahead.tokens.sees(",|married|{verbs}") or ahead.tokens.follows("'s") { return true }
      has_detail = true
    }

    if not has_detail { return false }

    // "The man between my aunt, my uncle and my son is Tom" has only a list.
    while ahead.tokens.eat("and") and ahead.attempt((edit parser) => parser.traits()) is not none {}
    (ahead.tokens.follows("and") or ahead.tokens.eat(",")) and ahead.tokens.sees(verbs)
  } catch _ {
    true  // ", my half mother,"
  }
}

// Reads a name, a relationship or an age, or as much of a relationship as Vi can follow.
fn Parser.skip_detail(edit self) -> Bool {
  if @tokens.sees("married") { return false }
  if @attempt((edit parser) => parser.traits()) is some(traits) { return traits[0] is not :sex(_) }
  if @identity(is_in_aside: true) is some(someone) { return someone is :named(_) | :me | :vi }
  start_of_chain = @attempt((edit parser) => {
    while parser.attempt((edit ahead) => ahead.phrase_of()) is not none {}
    _ = try read_owner(edit parser.tokens)
    read_phrase(edit parser.tokens)
  })

  start_of_chain is not none
}

// Reads "man with the ferret", if that's one of Vi's poses.
fn read_pose(edit tokens: Tokens) -> Pose? {
  sex: Sex? = if tokens.eat("one|person|figure|child|kid|baby") {
    none
  } else if tokens.eat("guy|gent|bloke") {
    :male
  } else if tokens.eat("lass") {
    :female
  } else {
    try read_sex(edit tokens)
  }

  tokens.eat(",")
  poses = lore.poses() + [lore.ednas_pose]
  Pose { words: try poses.first_where(each => tokens.eat(each.replace("'s", " 's"))), sex }
}
