// Reads a command, or a line that takes something back or puts a name right.
part of lines

fn read_command(edit tokens: Tokens) -> Line? {
  if Command.all.first_where(command => tokens.eat(command.phrases)) is some(command) {
    return :command(command)
  }

  if tokens.eat("undo|i take that back") { return :undo }
  if not tokens.eat("take back") { return none }
  if tokens.peek() is some(word) and word.key.bytes.all(byte => byte.is_digit()) {
    number = word.key.to_int()
    tokens.next()
    return :take_back(if number is some(n) { Size.of(n) } else { none })
  }

  :take_back(try words.read_number(edit tokens))
}

// Reads "Hector is called" or "Hector's name is". It takes no "he" or "she", who may be a stranger.
fn read_miscalled(edit tokens: Tokens) -> Someone? {
  if tokens.eat("i am called|i'm called|my name is") { return :me }
  if tokens.eat("you are called|you're called|your name is") { return :vi }
  name = try read_name(edit tokens)
  is_about_name = if tokens.eat("'s name") {
    tokens.eat(verbs)
  } else {
    tokens.eat(verbs) and tokens.eat("called")
  }

  if is_about_name { :named(name) } else { none }
}

fn Parser.correction(edit self) -> Line? {
  someone = try read_miscalled(edit @tokens)
  :correction(someone, try read_name(edit @tokens))
}

fn sees_correction(tokens: Tokens) -> Bool {
  var ahead = copy tokens
  read_miscalled(edit ahead) is not none
}
