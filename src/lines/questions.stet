// Reads a question, such as "how is Tom related to me?"
part of lines

fn Parser.question(edit self) -> Line? {
  if @tokens.eat("who is|who was|who are|who were|who am|who 's") {
    if @tokens.eat("that|this") { return :who_is(Relative { anchor: :recent(none) }) }
    return :who_is(try @relative())
  }

  if @tokens.eat("how are we related") {
    return :how_related(Relative { anchor: :vi }, Relative { anchor: :me })
  }

  is_open = @tokens.eat("how|what")
  if not @tokens.eat(verbs) { return none }
  if not is_open and @attempt((edit parser) => parser.yes_or_no()) is some(line) { return line }
  first = try @relative()
  if not @tokens.eat("related to|to|and") { return none }
  second = try @relative()
  @tokens.eat("related")
  :how_related(first, second)
}

// Reads "Tom Edna's brother", where the last of the capitalized words starts the relationship.
fn Parser.yes_or_no(edit self) -> Line? {
  var subject = try read_someone(edit @tokens)
  if @tokens.sees("'s") and subject is :named(name) {
    (first, some(_)) = name.cut_last(' ') else return none
    subject = :named(first)
    @tokens.at -= 1
  }

  relative = try @relative()
  if relative.chain.is_empty() { none } else { :is_it(subject, relative) }
}
