// Reads a chain of relatives, such as "Edna's mother's brother".
part of lines

// Reads "Edna's mother's elder brother" or "the elder brother of Edna's mother".
fn Parser.phrases(edit self) -> (Someone, List<Phrase>)? {
  @attempt((edit parser) => {
    var outer = List<Phrase>()
    while parser.attempt((edit ahead) => ahead.phrase_of()) is some(phrase) { outer.push(phrase) }
    if parser.attempt((edit ahead) => ahead.possessive()) is some((owner, inner)) {
      return (owner, inner + outer.reversed())
    }

    if outer.is_empty() { none } else { (try read_object(edit parser.tokens), outer.reversed()) }
  })
}

fn Parser.phrase_of(edit self) -> Phrase? {
  @tokens.eat("the|an|a")
  phrase = try read_phrase(edit @tokens)
  if @tokens.eat("of|to") { phrase } else { none }
}

fn Parser.possessive(edit self) -> (Someone, List<Phrase>)? {
  owner = try @tokens.attempt((edit ahead) => read_owner(edit ahead))
  var phrases: List<Phrase> = [try read_phrase(edit @tokens)]
  while @tokens.eat("'s") { phrases.push(try read_phrase(edit @tokens)) }
  (owner, phrases)
}

fn Parser.relative(edit self) -> Relative? {
  if @phrases() is some((anchor, phrases)) {
    if phrases.any(phrase => phrase.seniority is not none) { return none }
    return Relative { anchor, chain: phrases.map(phrase => phrase.term) }
  }

  Relative { anchor: try read_someone(edit @tokens) }
}

fn Parser.sees_relationship(self) -> Bool {
  var ahead = copy self
  (ahead.phrases() is not none) catch _ { true }  // "my half mother"
}
