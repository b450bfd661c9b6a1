// What Vi says when she won't have a remark, and the statements that she cites.
import ./game { Game }
import ./playing { game_after, half_brother, last_reply, replies }

test "a refusal quotes the statements in its way, and no others" {
  reply = last_reply(
    "Tom is Edna's father|Joe is Edna's cousin|Bill is Tom's father|Edna is Bill's mother"
  )
  expect reply == """
    No, dear. Then somebody would be their own ancestor. This stands in the way:
      3. Ann: "Tom is Edna's father"
      5. Ann: "Bill is Tom's father"
    """
}

test "each kind of refusal gives its reason" {
  (first, second, reason) = each(
    ("Rose is Edna's mother", "Mary is Edna's mother", "Rose and Mary would be the same person"),
    ("Tom is Edna's son", "Tom is my aunt", "both a man and a woman"),
    ("Tom is Edna's brother", "Tom married Edna", "closer than cousins"),
    ("Tom is younger than Edna", "Tom is Edna's father", "the ages wouldn't add up"),
    ("Tom is Edna's brother", "Tom is Edna's half brother", "both parents in common"),
    ("Tom is Edna's father", "Tom is Edna's stepfather", "would be the real parent"),
  )
  reply = last_reply("{first}|{second}")
  expect reply.contains(reason) and reply.ends_with("in the way:\n  3. Ann: \"{first}\"")
}

test "when Vi can't decide, she says so, and doesn't say that anything stands in the way" {
  var evening = copy Game(["Ann"], 1).vi.evening
  apology = "I can't see how that could be true, nor why it couldn't, so I shan't write it down."
  expect give_up(edit evening, []) == [apology]
  expect give_up(edit evening, [1])
    == ["{apology} I keep tripping over this:", `  2. Vi: "that is Edna"`]
}

expect last_reply("I am my own grandpa").ends_with("That one falls over all by itself.")
expect last_reply("Edna is a man").ends_with("  2. Vi: \"that is Edna\"")

test "two sisters are both women" {
  name = each("Kim", "Lee")
  expect last_reply("Kim and Lee are sisters|{name} is my uncle")
    .ends_with(`  3. Ann: "Kim and Lee are sisters"`)
}

test "an invention that a player builds on becomes a statement of Vi's" {
  reply = last_reply("{half_brother}|Joe is Araminta's brother|Rose is Edna's mother")
  expect reply.contains("Araminta and Rose would be the same person")
  expect reply.ends_with("in the way:\n  4. Vi: \"Araminta is Edna's mother\"")
}

test "statements keep their numbers and their words among refusals and Vi's own" {
  said = replies("""
    {half_brother}
    Tom married Edna
    Joe is Araminta's brother
    she is my cousin
    statements
    Joe is Edna's father
    """)
  expect said[4].lines() == [
    `  1. Vi: "I am Ann's great-aunt"`,
    `  2. Vi: "that is Edna"`,
    `  3. Ann: "Tom is Edna's half brother"`,
    `  4. Vi: "Araminta is Edna's mother"`,
    `  5. Ann: "Joe is Araminta's brother"`,
    `  6. Ben, of Ursula: "she is my cousin"`,
  ]
  expect said[5].lines()[1..] == said[4].lines()[3..5]
}

test "a refused remark about an invention adds Vi's statement, and leaves the tree alone" {
  var game = game_after(half_brother)
  before = copy game.vi.evening.family.tree
  expect game.reply("Araminta is Edna's daughter")[0].starts_with("No, dear.")
  expect game.vi.evening.family.tree == before
  expect game.reply("statements")[3..] == [`  4. Vi: "Araminta is Edna's mother"`]
}
