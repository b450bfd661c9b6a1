// Whom "he", "she", "his" and "her" mean, and when one answers Vi's "tell me whose Tom was".
import random
import ./game { Game }
import ./playing { game_after, last_reply, name_of, replies }
import ./rambling { interruptions, one_of, relatives, under_way }

test "when Vi asks whose somebody was, 'he is' answers her" {
  said = replies("that is Tom|he is Edna's brother|how is Tom related to Edna?|statements|caption")
  expect said[0].ends_with("Now somebody must tell me whose Tom was.")
  expect said[1].starts_with("Quite right. Edna and Tom were both born to Araminta and Hector, ")
  expect said[2] == "Tom is Edna's brother. Edna and Tom were both born to Araminta and Hector."
  expect said[3].ends_with("  4. Ben, of Tom: \"he is Edna's brother\"")
  expect said[4].contains(
    ": Edna (in the middle), Tom's sister; and Tom (looking at the wrong camera), Edna's brother.\n"
  )
}

test "Vi's question outlasts a question and a pass, and is only answered once" {
  said =
    replies("that is Rose|who is Rose?|pass|she's my aunt|she is Edna's sister|statements", seed: 2)
  expect said[3].starts_with("Quite right.") and said[4].starts_with("Oh, that's Bathsheba, ")
  expect said[5].ends_with(
    "  4. Ann, of Rose: \"she's my aunt\"\n  5. Ben, of Bathsheba: \"she is Edna's sister\""
  )
}

test "a refused answer brings in no stranger, and leaves Vi's question standing" {
  said = replies("Tom is 3|he is Edna's father|he is Edna's nephew|statements", seed: 3)
  expect said[1].starts_with("No, dear. Then the ages wouldn't add up")
  expect said[2].starts_with("Quite right. Edna had a sister, Isadora, ")
  expect said[3].ends_with("  3. Ann: \"Tom is 3\"\n  4. Ann, of Tom: \"he is Edna's nephew\"")
}

test "a stranger of the other sex is no answer, and ends Vi's question" {
  said = replies("that is Tom|she is Edna's sister|he is my uncle|caption", seed: 4)
  expect said[1].starts_with("Oh, that's Ottoline, ")
    and said[2].starts_with("Oh, that's Godfrey, ")
  expect said[3].contains("Tom (with the ferret), whom nobody has claimed")
}

test "only 'he' or 'she' with no name answers Vi, and only if she has asked" {
  line = each(
    "he is Joe, Edna's brother",
    "he is Edna's brother Joe",
    "that is Edna's brother",
    "that is Edna's brother, he is 40",
    "they are my cousin",
  )
  expect last_reply("that is Tom|{line}").starts_with("Oh, that's ")
  expect last_reply("she is my aunt").starts_with("Oh, that's ")
}

const introductions = """
  that is Joe|Mabel is 40|that is Zed|she is Zed|Zed is older than Edna|the boy with the hoop is 3|that is 50
  """

test "an answer that fits the person whom Vi asked about is heard as 'also', and adds nobody" {
  var rng = random.new(each(0..150)), game = under_way(edit rng)
  question = game.reply(one_of(introductions, edit rng))[0]
  pictured = copy game.vi.evening.pictured
  asked_about = pictured[pictured.size - 1]
  expect question.ends_with("tell me whose {name_of(game, asked_about)} was.")
  for _ in 0..rng.below(3) { _ = game.reply(one_of(interruptions, edit rng)) }

  pronoun = match game.vi.evening.family.tree.people[asked_about].sex {
    some(:female) => "she"
    some(:male) => "he"
    none => one_of("she|he", edit rng)
  }

  relative = "{one_of("my|your|Edna's|Tom's|her", edit rng)} {one_of(relatives.words().list().join("|"), edit rng)}"
  (answer, with_also) = match rng.below(6) {
    0 => (" married {relative}", " is also married to {relative}")
    1 => (" is 40 and {relative}", " is also 40 and {relative}")
    2 => (" is {relative} and she is 40", " is also {relative} and she is 40")
    else => ("{one_of(" is|'s| was| must be", edit rng)} {relative}", " is also {relative}")
  }

  var twin = copy game
  reply = game.reply(pronoun + answer)
  expect game.vi.evening.pictured == pictured
  expect reply == twin.reply(pronoun + with_also)
  expect game.vi.evening.family.statements == twin.vi.evening.family.statements
}

test "a remark about a man whom nobody has mentioned changes nothing" {
  line = each("that is his son", "Tom is Araminta's brother and is his son", "he is also my uncle")
  var game = game_after("Rose is Edna's sister")
  before = copy game.vi.evening
  expect before.cast.find("Araminta") is not none
  expect game.reply(line) == ["Who do you mean, dear? Give me a name."]
  expect game.vi.evening.family == before.family and game.vi.evening.speaker() == before.speaker()
}

test "a stranger who is called 'she' late in a remark is a woman" {
  line = each("that is Edna's child, she is 4", "Edna's child is her")
  expect replies("{line}|who is Edna's daughter?", each(0..6))[1].starts_with("That would be ")
}

test "Rose married her own cousin, and Tom his" {
  said = replies(
    "Rose married her cousin|Tom married his second cousin|Joe married her sister",
    seed: 14,
  )
  expect said[0].contains("Yes, Rose and Barnaby were cousins as well as married")
  expect said[1].contains("Yes, Tom and Hepzibah were distant cousins as well as married")
  expect said[2].contains("Rose and Philippa were both born to ")
  expect said[2].contains("Philippa married Joe.")
}

test "after 'married', a pronoun is the subject's unless Vi takes them for the other sex" {
  var game = Game(["Ann"], 1)
  for line in [
    "Ivy is a man",
    "the vicar is Lee, a woman",
    "that is Joe",
    "that is Mary, your niece",
  ] {
    _ = game.reply(line)
  }

  (subject, fitting) = each(
    ("Rose", "her"),
    ("Tom is", "his"),
    ("Kim", "her his"),
    ("Ivy", "his"),
    ("I", "her"),
    ("she", "her"),
    ("he", "his"),
    ("they", "her his"),
    ("that is Tom, who", "his"),
    ("that is Edna's brother, who", "his"),
    ("Rose is a man and", "his"),
    ("the vicar is", "her"),
    ("the one in the middle", "her"),
  )
  (pronoun, form, latest) = each(
    ("her", "her cousin", "Mary"),
    ("her", "a cousin of hers", "Mary"),
    ("his", "his cousin", "Joe"),
    ("his", "a cousin of his", "Joe"),
  )
  whose = if fitting.words().has(pronoun) { "{pronoun} own" } else { "{latest}'s" }
  married = each("married", "married to")
  var plainly = copy game
  expect game.reply("{subject} {married} {form}")
    == plainly.reply("{subject} {married} {whose} cousin")
  expect game.vi.evening.family == plainly.vi.evening.family and game.vi.evening.quotes.size == 7
}

test "any other pronoun still means an earlier subject" {
  (line, plainly) = each(
    ("Rose is her sister", "Rose is Edna's sister"),
    ("Rose married her", "Rose married Edna"),
    ("Tom married the sister of him", "Tom married Joe's sister"),
    ("Tom married their sister", "Tom married Joe's sister"),
    ("Rose married Tom and is her sister", "Rose married Tom and is Edna's sister"),
  )
  expect last_reply("that is Joe|{line}") == last_reply("that is Joe|{plainly}")
}
