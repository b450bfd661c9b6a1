// What Vi says when she's asked something.
import random
import ./game { Game }
import ./playing { game_after, known_names, last_reply }
import ./rambling { any_line }

const cousins = "Rose is Edna's mother|Bill is Rose's brother|Tom is Bill's son"

test "how two people are related, and through whom" {
  expect last_reply("{cousins}|how is Tom related to Edna?").starts_with(
    "Tom is Edna's cousin. Edna's mother was Rose. Rose had a brother, Bill. Bill married "
  )
  expect last_reply("{cousins}|how are Bill and Edna's mother related?")
    .starts_with("Bill is Rose's brother.")
  expect last_reply("{cousins}|how are you related to Ann?").starts_with("Vi is Ann's great-aunt.")
  expect last_reply("{cousins}|how is Tom related to me?")
    == "Tom and Ben are no relation that I know of. Yet."
  expect last_reply("{cousins}|how is Tom related to him?")
    == "That's one and the same person, dear."
  expect last_reply("{cousins}|how is Zed related to me?")
    == "I don't believe we've had any Zed, dear."
}

test "whether someone is" {
  expect last_reply("{cousins}|is Tom Edna's cousin?").starts_with("Yes. Tom is Edna's cousin.")
  expect last_reply("{cousins}|is Bill Edna's father?")
    .starts_with("Not as I have it. Bill is Edna's uncle.")
}

test "whether someone is the son of a person with two names" {
  expect last_reply("Tom is Mary Jane's son|is Tom Mary Jane's son?").starts_with("Yes. ")
}

test "Vi confirms what she was just told, however long the names are" {
  subject = each("Tom", "Tom Lee", "John Henry Lee")
  owner = each("Rose", "Mary Jane", "Mrs Mary Pym")
  expect last_reply("{subject} is {owner}'s son|is {subject} {owner}'s son?")
    .starts_with("Yes. {subject} is {owner}'s son.")
}

test "who someone is" {
  expect last_reply("{cousins}|who is Tom?") == "Tom is Bill's son. Tom is Edna's cousin."
  expect last_reply("{cousins}|who are Edna's cousins?") == "That would be Tom."
  expect last_reply("{cousins}|who is Edna's sister?") == "I've not heard of Edna's sister. Yet."
}

test "a question doesn't take a turn" {
  var game = game_after("who is Edna?|tree|gibberish|that is his son")
  expect game.prompt() == "Who else is pictured, Ann?"
}

test "the tree lists every marriage, and stars Vi's inventions" {
  rows = last_reply("{cousins}|tree").lines()
  expect rows.size == 7
  expect rows.any(row => row.starts_with("  Bill = ") and row.ends_with("*: Tom"))
}

test "in a rambling evening, whatever Vi says of two people is something she'd accept as it is" {
  seed = each(0..25)
  var rng = random.new(seed), game = Game(["Ann", "Sam"], seed)
  for _ in 0..30 {
    line = any_line(edit rng, known_names(game))
    expect not game.reply(line).is_empty()
    expect game.vi.evening.quotes.size == game.vi.evening.family.statements.size
  }

  names = known_names(game)
  expect Set.of(names).size == names.size
  for _ in 0..10 {
    (a, b) = (names[rng.below(names.size)], names[rng.below(names.size)])
    said = game.reply("how is {a} related to {b}")[0].cut('.').0
    if said.contains("no relation") or said.contains("the same person") { continue }
    if said.contains(" and ") or said.contains(" my ") { continue }
    before = copy game.vi.evening.family.tree
    expect game.reply(said)[0].starts_with("Quite right.") and game.vi.evening.family.tree == before
  }

  expect game.reply("goodnight").has("WHO ELSE IS PICTURED") and game.is_over
}
