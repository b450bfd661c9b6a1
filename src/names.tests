// Words that Vi must never take for a name.
import ./lines
import ./playing { last_reply, lost_at, one_at_a_time, replies, reply_without_change }
import ./rambling { Subject, owners }

test "nobody, someone and everyone get no place in the tree" {
  said = replies(
    "nobody is Edna's brother|that is Someone's mother|Tom is everyone's uncle|statements",
    seed: 7,
  )
  expect said[..3] == [lost_at("nobody"), lost_at("Someone"), lost_at("everyone")]
  expect said[3].ends_with("  2. Vi: \"that is Edna\"")
}

test "asking where somebody is adds nobody called Where" {
  expect reply_without_change("where is Edna's mother?") == lost_at("where")
}

test "'her twin's son' adds nobody called Twin" {
  line =
    each("that is her twin's daughter", "she is her friend's daughter", "that is Edna's twin's son")
  expect reply_without_change(line).contains("Say \"help\"")
}

test "no chain with a link that Vi can't use is taken for a remark" {
  owner = owners.split('|').list()[each(0..owners.split('|').count())].replace("?", "Zed")
  link = each("twin", "elder brother", "friend", "old lodger", "baby")
  expect lines.parse("{each(Subject.all).text} {owner} {link}'s daughter") fails _
}

fn any_word_that_is_no_name() -> Text {
  word = each(
    "these",
    "those",
    "both",
    "none",
    "nobody",
    "somebody",
    "someone",
    "anybody",
    "anyone",
    "everybody",
    "everyone",
  )
  each(copy word, word.upper_ascii(), word[..1].upper_ascii() + word[1..])
}

test "wherever a name can stand, Vi is lost at a word that's never one" {
  word = any_word_that_is_no_name()
  line = each(
    "that is ?",
    "that is ?, Edna's brother",
    "that is ?'s mother",
    "he is the son of ?",
    "Edna's mother is ?",
    "?'s mother is Rose",
    "the mother of ? is Rose",
    "Tom married ?",
    "Tom is older than ?",
    "Tom and ? are cousins",
    "Tom ? is my uncle",
    "Aunt ? is my cousin",
    "who is ?",
    "is ? my uncle",
    "is Tom ?'s uncle",
    "how is Edna related to ?",
    "Joe is called ?",
    "?'s name is Tom",
  )
  expect lines.parse(line.replace("?", "Zed")) succeeds
  expect reply_without_change(line.replace("?", word)) == lost_at(word)
}

test "a word that's never a name is no subject, and several people come first" {
  word = any_word_that_is_no_name()
  is_plural = word.lower_ascii() is "these" | "those" | "both"
  expect reply_without_change("{word} is Edna's brother")
    == if is_plural { one_at_a_time } else { lost_at(word) }
  expect reply_without_change(word) == lost_at(word)
  expect reply_without_change("{word} are Edna's brothers") == one_at_a_time
  expect reply_without_change("they are {word}'s brothers") == one_at_a_time
}

test "a word that's never a name can't be a player, but can be in a description" {
  word = any_word_that_is_no_name()
  expect parse_names(each("?", "Ann ?", "?, Ann", "Ann and ?").replace("?", word)) is none
  expect last_reply("the man behind {word} is my uncle").contains(", the man behind {word}. ")
}

expect parse_names("Ann, Ben Lee and cy") == ["Ann", "Ben Lee", "cy"]
expect parse_names("Ann Ben") == ["Ann", "Ben"]
expect parse_names("that is Edna's brother") is none
