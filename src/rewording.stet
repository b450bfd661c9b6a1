// Rewrites a player's description once a name in it has been put right.
import unicode
import ./lines { placings }
import ./names { is_capitalized, read_name }
import ./words { tokenize }

// Puts a name right in a description, such as "the man behind Hector". "Holding a rose" has none.
pub fn with_name(description: Str, mistake: Str, name: Str) -> Text {
  var tokens = tokenize(description), text = "", is_placed = false
  while tokens.peek() is some(word) {
    start = tokens.at
    found = if is_placed or is_capitalized(word.text) { read_name(edit tokens) } else { none }
    is_placed = found is none and tokens.sees(placings)
    if found is none { tokens.next() }
    if found is some(used) and unicode.name_key(used) == unicode.name_key(mistake) {
      text.add(" {name}")
    } else {
      for each in tokens.read_since(start) { text.add(each.spaced()) }
    }
  }

  text.trim()
}
