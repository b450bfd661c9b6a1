// Whole evenings in which something is taken back.
import random
import ./game { Game }
import ./lore
import ./playing {
  all_of, game_after, half_brother, known_names, last_reply, name_of, replies, whose_turns,
}
import ./rambling { any_line, under_way }

fn rubbed_out(rows: [Text]) -> Text { "Very well, dear. I've rubbed out:\n{rows.join("\n")}" }

test "a statement that stood in the way is cleared away, and Tom keeps his place in the picture" {
  lines = "Tom is Edna's brother|Joe is Tom's son|Tom is Edna's husband|take back 3|Tom is Edna's husband|statements|caption"
  said = replies(lines, seed: 22)
  expect said[3] == rubbed_out([`  3. Ann: "Tom is Edna's brother"`, "Forget Dorcas and Godfrey."])
  expect said[4].starts_with(
    "Quite right. When I said Ursula I meant Edna, of course. Edna married Tom. Edna dared Tom "
  )
  expect said[5].lines()[2..] == [
    `  4. Ben: "Joe is Tom's son"`,
    `  5. Vi: "that is Tom"`,
    `  6. Ben: "Tom is Edna's husband"`,
  ]
  expect said[6].contains(
    ": Tom (under the umbrella), Edna's husband; Edna (in the middle), Joe's mother; and Joe (looking at the wrong camera), Tom's son and Edna's son.\n"
  )
  expect whose_turns(lines) == "BABBAAA"
}

test "a scandal that only the statement caused goes, whether or not Bill does" {
  (last, forgotten) = each(("Rose is Joe's wife", "\nForget Bill."), ("Bill is 60", ""))
  said = replies(
    "Tom is Edna's husband|Joe is Edna's son|Bill is Joe's father|{last}|take back 5|who is Joe's father?|caption",
    seed: 23,
  )
  expect said[4] == rubbed_out([`  5. Ann: "Bill is Joe's father"`]) + forgotten
  expect said[5] == "That would be Tom." and said[6].contains("There is no scandal")
}

test "Rose is a woman again, and an invention whose sex has to change is forgotten" {
  said =
    replies("Rose is my uncle|Joe is Rose's son|take back 3|who is Joe's mother?|caption", seed: 28)
  expect said[2] == rubbed_out([`  3. Ann: "Rose is my uncle"`, "Forget Georgiana."])
  expect said[3] == "That would be Rose."
  expect said[4].contains("\nNot pictured: Dorcas, Ann's mother, who wore two hats in winter.\n")
}

test "Rose is a woman again even if Vi had given her a wife for it" {
  expect last_reply(
    "Rose is my uncle|Mary is Rose's wife|Joe is Rose's son|take back 3|who is Joe's mother?"
  ) == "That would be Rose."
}

test "a marriage or an invention goes if only the statement made Vi guess at it" {
  (lines, question, answer) = each(
    ("Tom is Edna's uncle|Rose is Edna's aunt|Tom married Rose|take back 5", "Tom's wife", none),
    ("Tom married Rose|Rose is Edna's aunt|Tom is Edna's uncle|take back 3", "Tom's wife", none),
    ("Tom is Edna's uncle|Tom is Edna's husband|take back 4", "Tom's wife", none),
    (
      "Mary is Edna's mother|Rose is Edna's stepmother|Rose is Mary's wife|take back 5",
      "Mary's wife",
      none,
    ),
    (
      "Tom is Edna's cousin|Jane is Edna's cousin|Tom married Jane|take back 5",
      "Tom's sister",
      some("Jane"),
    ),
  )
  reply = if answer is some(name) {
    "That would be {name}."
  } else {
    "I've not heard of {question}. Yet."
  }

  expect last_reply("{lines}|who is {question}?") == reply
}

test "guesses that had nothing to do with the statement stay as they were" {
  var game = game_after("Tom is Edna's cousin|Bill is Edna's father's brother|tree")
  before = all_of(game)
  for line in [each("Joe is Edna's son", "Joe is Edna's cousin", "Bill is 40"), "pass"] {
    _ = game.reply(line)
  }

  expect game.reply("take back 5")[0].starts_with("Very well") and all_of(game) == before
}

test "what can't be taken back changes nothing" {
  (line, reply) = each(
    ("take back 1", "I know what I know, dear."),
    ("take back 2", "I know what I know, dear."),
    ("take back 0", nothing_there),
    ("take back 4", nothing_there),
    ("take back 5", nothing_there),
    ("take back 99999999999999999999", nothing_there),
    ("take back 3?", "Are you asking me or telling me, dear?"),
    ("undo?", "Are you asking me or telling me, dear?"),
  )
  var game = game_after("Tom is 40|Joe is 9|take back 4")
  before = copy game
  expect game.reply(line) == [reply] and all_of(game) == all_of(before)
}

test "Vi's own statements go once nothing else mentions their subjects" {
  said = replies(
    "{half_brother}|Hector is Edna's son|Joe is Tom's son|take back 3|take back 5|statements"
  )
  expect said[3] == rubbed_out([
    `  3. Ann: "Tom is Edna's half brother"`,
    `  4. Vi: "Hector is Edna's father"`,
    "Forget Araminta, Hector and Basil.",
  ])
  expect said[4].starts_with(rubbed_out([
    `  5. Ann: "Joe is Tom's son"`,
    `  6. Vi: "that is Tom"`,
    "Forget Tom, Joe and ",
  ]))
  expect said[5].lines().size == 2
}

test "a statement of Vi's can be taken back, and then no longer holds anybody in place" {
  said = replies(
    "{half_brother}|Joe is Araminta's brother|take back 4|Rose is Edna's mother|who is Joe's sister?"
  )
  expect said[2] == rubbed_out([`  4. Vi: "Araminta is Edna's mother"`])
  expect said[3].starts_with("Oh, that's Rose, ") and said[4] == "That would be Araminta."
}

test "only the statement that brought somebody in leaves them in the picture" {
  (lines, is_pictured, added) = each(
    ("Tom is 40|Joe is Tom's son|take back 3", true, 1),
    ("Tom is 40|that is Tom|take back 3", true, 0),
    ("Tom is 40|Joe is Tom's son|take back 3|take back 5", false, 0),
    ("Joe is Tom's son|that is Tom|take back 4", false, 0),
    ("Joe is Tom's son|Tom is 40|take back 3", false, 0),
  )
  said = replies("{lines}|statements|caption").reversed()
  expect said[0].contains("Tom (") == is_pictured and said[1].count(`Vi: "that is Tom"`) == added
}

test "somebody whom the rest need stays as an invention, with a name only if Vi chose it" {
  said = replies(
    "{half_brother}|Rose is Edna's mother|that is Edna's father|take back 4|take back 5|caption|Rose is my aunt"
  )
  expect said[3].ends_with("\nForget Rose.") and not said[4].contains("Forget")
  expect said[5].contains(
    "Not pictured: Hortense, Edna's mother, who wore two hats in winter; and Hector, Edna's father, who was mislaid"
  )
  expect said[6].starts_with("Oh, that's Rose, ")
}

test "a player doesn't stay in the tree as an invention, or lose their name" {
  said = replies("Tom is Edna's son|I am Tom's father|take back 4|who is Tom's father?|who is Ben?")
  expect not said[2].contains("Forget") and said[3] != "That would be Ben."
  expect said[4] == "Nobody has told me yet whose Ben was."
}

test "an invention who was taken for two people's mother goes back to being the first one's" {
  said = replies(
    "Tom is Edna's brother|Edna is my sister|Edna is Ann's sister|take back 5|who is Edna's mother?"
  )
  expect said[4] == "That would be Araminta."
}

test "sexes, ages, descriptions, pronouns and Vi's question go by the standing statements" {
  (lines, reply) = each(
    (
      "Kim is my uncle|Kim is 40|take back 3|pass|she is also my cousin|how is Kim related to Ben?",
      "Kim is Ben's cousin.",
    ),
    ("Kim is a man|Kim is Edna's child|take back 3|who is Kim?", "Kim is Edna's child."),
    ("Tom is 40|Joe is Tom's son|take back 3|Tom is 30", "Quite right."),
    (
      "that is Tom|the man with the tuba is Tom|take back 4|the man with the tuba is 9",
      "Oh, that's ",
    ),
    (
      "Tom is 40|Joe is Tom's son|take back 3|take back 5|the man looking at the wrong camera is 9",
      "Oh, that's ",
    ),
    ("Tom is 40|Joe is 9|take back 4|Rose is his wife|who is Rose?", "Rose is Tom's wife."),
    ("Tom is 40|take back 3|Rose is his wife", "Who do you mean"),
    ("that is Tom|Rose is my aunt|take back 4|he is my uncle", "Quite right."),
    ("that is Tom|he is my uncle|Rose is my aunt|take back 4|he is my uncle", "Oh, that's "),
  )
  expect last_reply(lines).starts_with(reply)
}

test "a slip is undone, and whoever made it goes again" {
  lines = "Edan is my aunt|undo|Edna is my aunt|who is Edan?|statements|caption"
  said = replies(lines, seed: 21)
  expect said[1] == rubbed_out([`  3. Ann: "Edan is my aunt"`, "Forget Edan."])
  expect said[2].starts_with(
    "Quite right. Ann's mother was Tabitha. Tabitha had a sister, Edna. Tabitha knitted "
  )
  expect said[3] == "I don't believe we've had any Edan, dear."
  expect said[4].lines()[2..] == [`  4. Ann: "Edna is my aunt"`]
  expect said[5].contains(
    "Ann's aunt.\n\nNot pictured: Tabitha, Edna's sister, who wore two hats in winter.\n"
  )
  expect whose_turns(lines) == "BABBBB"
}

test "undo goes back a remark at a time, until there are none" {
  lines = "that is Edna's half brother|Tom is Philippa's brother|undo|who is Edna's mother?|undo|undo|statements"
  said = replies(lines, seed: 24)
  expect said[2] == rubbed_out([
    `  4. Vi: "Philippa is Edna's mother"`,
    `  5. Ben: "Tom is Philippa's brother"`,
    "Forget Tom, Gertrude and Phineas.",
  ])
  expect said[3] == "That would be Philippa."
  expect said[4] == rubbed_out([
    `  3. Ann, of Mortimer: "that is Edna's half brother"`,
    "Forget Mortimer, Philippa, Montague and Godfrey.",
  ])
  expect said[5] == nothing_there and said[6].lines().size == 2
  expect whose_turns(lines) == "BABBAAA"
}

const never_wrote = "I never wrote that down, dear."

test "undoing a refused remark only gives the turn back" {
  lines =
    "Tom is 40|undo?|Tom is 3|I take that back|take back 2|take back 9|take back 3|take back 3|undo"
  expect replies(lines, seed: 25)[3..] == [
    never_wrote,
    "I know what I know, dear.",
    nothing_there,
    rubbed_out([`  3. Ann: "Tom is 40"`, "Forget Tom."]),
    nothing_there,
    nothing_there,
  ]
  expect whose_turns(lines) == "BBABBBBBB"
  said = replies("{half_brother}|Hector is Edna's son|statements|undo|statements")
  expect said[3] == never_wrote and said[4] == said[2] and said[4].contains("4. Vi: ")
}

test "undo skips a pass, a line that Vi didn't follow, and what has gone by number" {
  lines = "Tom is 40|Joe is 9|pass|gibberish|Rose is her lodger|take back 4|undo"
  expect last_reply(lines) == rubbed_out([`  3. Ann: "Tom is 40"`, "Forget Tom."])
  expect whose_turns(lines) == "BABBBBA"
}

test "undoing the answer to Vi's question lets it be answered again" {
  said = replies("that is Tom|he is Edna's brother|undo|he is Edna's husband|statements", seed: 26)
  expect said[2]
    == rubbed_out([`  4. Ben, of Tom: "he is Edna's brother"`, "Forget Ottoline and Wilberforce."])
  expect said[3].starts_with("Quite right. Edna married Tom. Tom did an impression of Edna ")
  expect said[4].ends_with(`  5. Ben, of Tom: "he is Edna's husband"`)
}

test "the help says how to take something back" {
  expect last_reply("help").contains(each("take back 4", "undo", "I take that back"))
}

test "undo gives an invention her name back, and her place among the names" {
  said = replies(
    "that is Edna's brother|Mray is Edna's mother|undo|who is Edna's mother?|caption|undo",
    seed: 27,
  )
  expect said[2] == rubbed_out([`  4. Ben: "Mray is Edna's mother"`, "Forget Mray."])
  expect said[3] == "That would be Lavinia."
  expect said[4].contains(
    "\nNot pictured: Erasmus, Edna's father, who claimed to have invented the sandwich tin.\n"
  )
  expect said[5].ends_with("Forget Hector, Lavinia and Erasmus.")
}

test "undo doesn't, once something has been taken back by number" {
  (between, mother) = each(("take back 4", "Hortense"), ("take back 9|take back 1", "Araminta"))
  expect last_reply(
    "Tom is Edna's brother|Joe is 9|Rose is Edna's mother|{between}|undo|who is Edna's mother?"
  ) == "That would be {mother}."
}

test "undo restores the guesses and stories that the remark made Vi change" {
  (lines, remark) = each(
    ("Tom is Edna's cousin|Jane is Edna's cousin", "Tom married Jane"),
    (half_brother, "Rose is Edna's mother"),
    (half_brother, "that is Edna's father"),
    ("{half_brother}|Rose is 60", "Rose is Edna's mother"),
    ("Kim is Edna's child|Joe is Kim's son", "Kim is a man"),
    ("Tom is Edna's brother", "Edna is Ann's sister"),
    ("Tom is Edna's brother|Joe is Rose's brother", "Rose is Edna's sister"),
  )
  var game = game_after("{lines}|tree")
  before = all_of(game)
  _ = game.reply(remark)
  expect game.reply("undo")[0].starts_with("Very well") and all_of(game) == before
}

test "undo leaves a stranger the name that Vi gave them, if the rest need somebody there" {
  said = replies("that is my mother|undo|who is my mother?|caption")
  expect said[1] == rubbed_out([`  3. Ann, of Araminta: "that is my mother"`])
  expect said[2] == "That would be Araminta." and said[3].contains("Pictured, all alone: Edna")
}

test "undo doesn't keep what was only there for an older statement of Vi's" {
  said = replies(
    "Tom is Edna's cousin|Hector is Tom's son|Bill is Hortense's husband|Joe is 9|undo|who is Tom's father?"
  )
  expect said[2].contains("Hortense married twice")
  expect said[4] == rubbed_out([
    `  4. Vi: "Hector is Tom's father"`,
    `  7. Ben: "Joe is 9"`,
    "Forget Hector and Joe.",
  ])
  expect said[5] == "That would be Bill."
}

test "a second undo doesn't bring it back" {
  lines = "Tom is Edna's cousin|Hector is Tom's son|Bill is Hortense's husband|Joe is 9|Sue is 8"
  expect last_reply("{lines}|undo|undo|who is Tom's father?") == "That would be Bill."
}

// Takes something back, and holds Vi's reply and what's left to the rules.
pub fn expect_to_take_back(edit game: Game, line: Str) {
  var before = copy game
  (reply, listed_before) = (game.reply(line), before.reply("statements"))
  evening = copy game.vi.evening
  if reply[0] != "Very well, dear. I've rubbed out:" {
    expect evening.family == before.vi.evening.family and known_names(game) == known_names(before)
    return
  }

  // Just the statements that she lists go, and the rest are as they were, about the same people.
  (gone, kept) = (reply.filter(row => row.starts_with("  ")), game.reply("statements"))
  expect gone == listed_before.filter(row => not kept.has(row))
  added = kept.filter(row => not listed_before.has(row))
  expect added.all(row => row.starts_with("  {before.vi.evening.quotes.size + 1}. Vi: \"that is "))
  for at, statement in copy before.vi.evening.family.statements {
    if not evening.stands(at) { continue }
    expect evening.family.statements[at] == statement
    for id in statement.flat_map(fact => fact.people()) {
      expect name_of(game, id) == name_of(before, id)
    }
  }

  // Just the names that she lists go.
  lost = known_names(before).filter(name => evening.cast.find(name) is none)
  forgotten = reply[gone.size + 1..].flat_map(row => {
    row.trim_prefix("Forget ")
      .trim_suffix(".")
      .replace(" and ", ", ")
      .split_text(", ")
      .map(name => copy name)
  })

  expect forgotten.sorted() == lost.sorted()

  // The picture has just those whom a statement puts there, and the rest are only inventions.
  for id in evening.family.tree.everyone() {
    expect evening.pictured.has(id) == evening.family.statements.flatten().has(:pictured(id))
    if evening.is_on_record(id) { continue }
    if evening.is_in_the_room(id) {
      expect not evening.family.tree.has_relatives(id) and evening.cast.has_name(id)
    } else if evening.cast.names.get(id) is some(name) {
      expect evening.family.tree.has_relatives(id) and name.is_vis_choice
      expect lore.seems(name.text) == evening.family.tree.people[id].sex
    }
  }

  expect evening.pictured == before.vi.evening.pictured.filter(id => evening.pictured.has(id))
}

test "in a rambling evening, what's taken back goes, and can all be taken back in the end" {
  // Seed 206 once left Vi a great-aunt by marriage at the end, which takes one person more.
  seed = if each(true, false) { each(0..30) } else { 206 }
  var rng = random.new(seed), game = Game(["Ann", "Sam"], seed)
  for _ in 0..30 {
    match rng.below(8) {
      0 => expect_to_take_back(edit game, "take back {rng.below(game.vi.evening.quotes.size + 2)}")
      1 => expect_to_take_back(edit game, "undo")
      else => {
        reply = game.reply(any_line(edit rng, known_names(game)))
        expect reply[1..].all(
          row => not reply[0].starts_with("No") or game.reply("statements").has(row)
        )
      }
    }
  }

  while game.vi.evening.standing() is [_, _, at, ..] {
    expect_to_take_back(edit game, "take back {at + 1}")
  }

  // That leaves Vi and Ann in the tree, with the six whom it takes to make Vi a great-aunt.
  tree = game.vi.evening.family.tree
  expect tree.everyone().count(id => tree.has_relatives(id)) == 2 + 6
  expect game.vi.evening.pictured == [evening.edna]
}

test "undoing any remarks puts everything back as it was, but for the numbers and the decks" {
  var rng = random.new(each(0..100)), game = under_way(edit rng)

  // This has Vi name everybody first. It also clears away any statement of hers that's left over.
  for line in ["Zed is 9", "undo", "tree", "caption"] { _ = game.reply(line) }
  var before = copy game, remarks = 0
  for _ in 0..4 {
    line = any_line(edit rng, known_names(game))
    var next = copy game
    _ = next.reply(line)

    // A statement that Vi makes for a refused remark goes with any other, and she thinks again.
    quotes = next.vi.evening.quotes[game.vi.evening.quotes.size..]
    if line == "pass" or quotes.last()?.speaker == evening.vi { continue }
    remarks += Int(next.vi.evening.speaker() != game.vi.evening.speaker())
    game = next
  }

  for _ in 0..remarks { expect_to_take_back(edit game, "undo") }
  expect game.vi.evening.family.tree == before.vi.evening.family.tree
  expect game.vi.evening.cast.names == before.vi.evening.cast.names
  expect game.vi.evening.pictured == before.vi.evening.pictured
  expect game.prompt() == before.prompt()
  expect game.vi.evening.asked_about() == before.vi.evening.asked_about()
  for id in game.vi.evening.family.tree.everyone() {
    expect before.vi.reputation(id) is none or game.vi.reputation(id) is not none
  }
}
