// A remark is about one person, and Vi never takes two for one.
import ./lines
import ./playing { last_reply, lost_at, one_at_a_time, replies, reply_without_change }

test "several people aren't taken for one" {
  line = each(
    "those are Edna's parents",
    "These are my cousins",
    "they are Edna's sons",
    "the twins are Edna's children",
    "both are Edna's brothers",
  )
  said = replies("{line}|statements", seed: 5)
  expect said[0] == one_at_a_time and said[1].ends_with("  2. Vi: \"that is Edna\"")
  expect last_reply("Rose is Edna's mother|Bill is Edna's father|{line}") == one_at_a_time
}

test "pairs, questions and a plural that only leads to the subject are followed" {
  said = replies(
    """
      Tom and Rose are cousins
      who are Tom's cousins?
      Joe is my grandparents' son
      they are my cousin
      the man behind everyone is my uncle
      """,
    seed: 6,
  )
  expect said[0].starts_with("Oh, that's Tom, ") and said[1] == "That would be Rose."
  expect said[2].starts_with("Oh, that's Joe, ") and said[3].starts_with("Oh, that's Basil, ")
  expect said[4].starts_with("Oh, that's Ambrose, the man behind everyone.")
}

const plurals: List<(Text, Text)> = [
  ("parent", "parents"),
  ("mum", "mums"),
  ("son", "sons"),
  ("daughter", "DAUGHTERS"),
  ("child", "children"),
  ("grandchild", "grandchildren"),
  ("stepchild", "Step-Children"),
  ("husband", "husbands"),
  ("sibling", "siblings"),
  ("half-brother", "half-brothers"),
  ("auntie", "aunties"),
  ("great-nephew", "great-nephews"),
  ("cousin twice over", "cousins twice over"),
  ("second cousin once removed", "second cousins once removed"),
  ("sister-in-law", "sisters-in-law"),
  ("sister-in-law", "sister-in-laws"),
  ("son in law", "son in laws"),
  ("uncle by marriage", "uncles by marriage"),
]

test "no plural relationship is given to a subject, however it's put" {
  (one, several) = each(plurals)
  line = each(
    "they are Edna's ?",
    "Tom is my ?",
    "he is Edna's ?",
    "I am also your ?",
    "that is my mother's ?",
    "the people in front are the ? of Edna",
    "that is Tom, aged 40, my ? and Edna's cousin",
    "Edna's ? are Tom",
    "the ? of my cousin are Tom",
  )
  expect reply_without_change(line.replace("?", several)) == one_at_a_time
  expect lines.parse(line.replace("?", one)) is :remark(_)
}

test "a plural that isn't the subject's relationship means what the singular does" {
  (one, several) = each(plurals)
  line = each(
    "Tom is my ?'s cousin",
    "Tom is the cousin of my ?",
    "Tom is the cousin of the ? of Edna",
    "my ?'s cousin is Tom",
    "Tom married Edna's ?",
    "who are Edna's ?",
    "is Tom Edna's ?",
  )
  expect lines.parse(line.replace("?", several)) == lines.parse(line.replace("?", one))
}

// They aren't among the other plurals, since Vi doesn't follow "twin" in a chain of relatives.
test "twins are several people, except in a pair" {
  line = each(
    "they are Edna's twins",
    "they are the twins of Edna",
    "they are my twin sisters",
    "my twins are Tom",
    "they are twins, aged 5",
  )
  expect reply_without_change(line) == one_at_a_time
  expect last_reply("Tom and Rose are twins").starts_with("Oh, that's Tom, ")
  expect last_reply("Tom is my twin").starts_with("Oh, that's Tom, ")
}

test "these, those and both are several people, whatever is said of them" {
  subject = each("these", "Those", "BOTH", "Vi, I think those")
  rest = each(
    "are my cousin",
    "is Edna's mother",
    "must be 40",
    "married Edna",
    "were born in 1890",
    "and Tom are cousins",
    "Tom and Rose are cousins",
    "two are Edna's sons",
  )
  expect reply_without_change("{subject} {rest}") == one_at_a_time
}

test "a second person in a remark isn't taken for its subject" {
  line = each(
    "Tom married Rose, Edna's sister",
    "that is Tom and Rose's son",
    "that is the son of Tom and Rose",
    "that is Edna's brother and Tom is my uncle",
    "he is my cousin and she is 40",
  )
  expect reply_without_change(line).starts_with("I lost you at ")
}

test "my brother Tom's son isn't taken for my brother" {
  line = each(
    "that is my brother Tom's son",
    "that is my uncle Tom's wife",
    "Joe is Ann's brother Tom's son",
    "that is a cousin of mine Tom's son",
    "that is my brother Tom's lodger",
  )
  expect reply_without_change(line) == lost_at("Tom")
}

test "a name on its own, or after a comma, can still follow a relationship" {
  said = replies("that is my brother Tom|that is my sister, Rose's daughter")
  expect said[0].starts_with("Oh, that's Tom, looking at the wrong camera. Ann and Tom were both ")
  expect said[1].starts_with(
    "Oh, that's Hortense, in the borrowed hat. Ben and Hortense were both born to Rose and Basil, "
  )
}

test "a second person after 'and' isn't folded into the first" {
  line = each(
    "Joe married my mother and my aunt",
    "that is my aunt and her daughter",
    "Tom is married to Rose and her sister",
    "that is my cousin and his wife",
    "Tom married Rose, and a cousin of mine",
    "Tom is 40 and his son",
  )
  expect reply_without_change(line + each("", "?")) == one_at_a_time
}

test "after 'and is' or 'and also', or any other 'and', a relationship is still the subject's" {
  line = each(
    "that is my aunt and Edna's daughter",
    "that is my aunt and is her daughter",
    "that is my aunt and also her daughter",
    "that is my aunt and the daughter of her",
    "Tom married Rose and is Edna's brother",
    "Tom married Rose and also Edna's brother",
    "Tom married Rose and is Edna's brother and my uncle",
    "Joe married my mother and married my aunt",
    "Rose is my aunt and married her cousin",
  )
  expect last_reply(line).starts_with("Oh, that's ")
}

test "a line about two people that loses Vi anyway gets no 'One at a time'" {
  (line, word) = each(
    ("that is Tom and his wife", "his"),
    ("Tom married Rose and Mary", "Mary"),
    ("Tom married Rose and her lodger", "lodger"),
    ("Tom married Rose and her sister apparently", "apparently"),
    ("Tom married nobody and my aunt", "nobody"),
    ("that is someone's aunt and her daughter", "someone"),
  )
  expect reply_without_change(line) == lost_at(word)
}
