// Capitals and lists, for Vi's sentences.
import unicode

pub fn capitalized(text: Str) -> Text {
  first = text.char_list().first() else return ""
  "{unicode.title_char(first)}{text[first.utf8_size()..]}"
}

// As in "a, b and c".
pub fn listed(items: [Text], joint: Str = ", ", last_joint: Str = " and ") -> Text {
  if items.size < 2 { return items.join("") }
  items[..items.size - 1].join(joint) + last_joint + items[items.size - 1]
}
