// Whole evenings in which a name is put right.
import random
import ./game { Game }
import ./lore
import ./playing {
  all_of, expect_same, game_after, half_brother, known_names, last_reply, misnamed, name_of,
  replies, whose_turns,
}
import ./rambling { any_line, new_names, one_of, sexless_line }
import ./retraction { expect_to_take_back }
import ./tree { Id }

const only_faces = "I only put names to faces, dear."

test "Hector is Walter in Vi's replies, the tree and the caption, and it costs no turn" {
  lines =
    "that is Edna's brother|Hector is called Walter|who is Walter?|tree|caption|who is Hector?"
  said = replies(lines)
  expect said[1] == "Walter, of course. I can't think why I said Hector."
  expect said[2] == "Walter is Edna's brother."
  expect said[3].contains("\n  Araminta* = Basil*: Edna, Walter\n")
  expect said[4].contains(
    ": Edna (in the middle), Walter's sister; and Walter (looking at the wrong camera), Edna's brother.\n"
  )
  expect said[5] == "I don't believe we've had any Hector, dear."
  expect whose_turns(lines) == "BBBBBB"
}

test "it gets no number, and uses up no name, pose or story" {
  said = replies("that is Edna's cousin|Hector's name is Walter|Joe is Walter's son|statements")
  expect said[2].starts_with(
    "Oh, that's Joe, in the borrowed hat. Walter married Ursula, and along came Joe. Walter dared Joe "
  )
  expect said[3].lines()[2..]
    == [`  3. Ann, of Walter: "that is Edna's cousin"`, `  4. Ben: "Joe is Walter's son"`]
}

test "a mistyped name is put right, and its statement keeps its words" {
  said =
    replies("Rsoe is my aunt|rsoe is called rose|Tom is Rose's husband|caption|statements", seed: 2)
  expect said[1] == "Rose, of course. I can't think why I said Rsoe."
  expect said[2].starts_with("Oh, that's Tom, sitting on the hamper. Rose married Tom. ")
  expect said[3].contains("Rose (behind the aspidistra), Ann's aunt;")
  expect not said[3].contains("Rsoe") and said[4].contains(`  3. Ann: "Rsoe is my aunt"`)
}

test "Vi's question stands" {
  expect replies("that is Tom|Tom is called Joe|he is Edna's brother", seed: 4)[2]
    .starts_with("Quite right. Edna and Joe were both born to Ottoline and Erasmus, ")
}

test "undo passes over it, and the name has the old one's place in the order" {
  lines = "that is Edna's brother|Hector is called Walter|undo"
  expect last_reply(lines).lines()[1..]
    == [`  3. Ann, of Walter: "that is Edna's brother"`, "Forget Walter, Araminta and Basil."]
  expect whose_turns(lines) == "BBA"
}

test "the name is a player's, so an invention doesn't keep it" {
  expect last_reply("that is my mother|Araminta is called Maud|take back 3")
    .ends_with("\nForget Maud.")
}

test "what can't be put right changes nothing" {
  (line, reply) = each(
    ("Zed is called Fred", "I don't believe we've had any Zed, dear."),
    ("Araminta is called Mabel", only_faces),
    ("Sue is called Mabel", only_faces),
    ("Ann is called Mabel", only_faces),
    ("Ben is called Ben", only_faces),
    ("I am called Mabel", only_faces),
    ("Vi's name is Mabel", only_faces),
    ("Hector is called Hector", "Quite right."),
    ("Hector is called HECTOR", "Quite right."),
    ("Hector is called edna", "I have somebody else down as Edna, dear."),
    ("Hector is called Basil", "I have somebody else down as Basil, dear."),
    ("Hector is called Ben", "I have somebody else down as Ben, dear."),
    ("Hector is called Vi", "I have somebody else down as Vi, dear."),
    (
      "Hector is called nobody",
      `I lost you at "nobody", dear. Say "help" to hear what I can follow.`,
    ),
    ("Hector is called Walter?", "Are you asking me or telling me, dear?"),
  )
  var game = game_after("that is Edna's brother|Joe is Sue's son|that is Ann|that is Vi")
  before = copy game
  expect game.reply(line) == [reply] and all_of(game) == all_of(before)
}

test "Vi doesn't deal the old name to somebody else, though a player may use it" {
  said = replies("Hector is 40|Hector is called Walter|that is Edna's brother|Hector is 9")
  expect said[2].starts_with("Oh, that's Basil, ") and said[3].starts_with("Oh, that's Hector, ")
}

test "undo doesn't give an invention back a name that was put right" {
  said = replies(
    "{half_brother}|that is Edna's father|Hector is called Walter|undo|who is Edna's father?|caption"
  )
  expect said[3].ends_with("\nForget Walter.") and said[4] == "That would be Cuthbert."
  expect said[5].contains("Cuthbert, Edna's father, who was mislaid")
}

test "undo doesn't take the new name from somebody who stays" {
  (name, father) = each(("Walter", "Hector"), ("Hector", "Cuthbert"))
  said = replies(
    "{half_brother}|Bill is 60|Bill is Edna's father|Bill is called {name}|undo|who is Edna's father?|caption"
  )
  expect not said[4].contains("Forget") and said[5] == "That would be {father}."
  expect said[6].contains("{name} (in the borrowed hat), aged 60") and not said[6].contains("Bill")
}

test "Vi guesses a sex from the new name, unless a statement overrules it" {
  (relative, name, answer) = each(
    ("child", "Gladys", "daughter"),
    ("child", "Walter", "son"),
    ("child", "Kim", "child"),
    ("son", "Gladys", "son"),
    ("son", "Kim", "son"),
  )
  expect last_reply("that is Edna's {relative}|Hector is called {name}|who is {name}?")
    == "{name} is Edna's {answer}."
}

test "the new name's sex decides who answers Vi" {
  (pronoun, reply) = each(("she", "Quite right."), ("he", "Oh, that's "))
  expect last_reply("that is Tom|Tom is called Rose|{pronoun} is Edna's cousin").starts_with(reply)
}

test "an invention whose sex has to change is forgotten, and the others stay" {
  said = replies(
    "Tom is Edna's child|Joe is Tom's son|who is Joe's mother?|Tom is called Rose|who are Joe's parents?|who is Araminta?|who is Rose's father?"
  )
  expect said[2] == "That would be Araminta." and said[4] == "That would be Rose and Basil."
  expect said[5].starts_with("I don't believe") and said[6] == "That would be Hector."
}

test "Vi keeps to the new name at the price of scandal, and drops one that the old name caused" {
  (mistake, name, is_father) =
    each(("Tom", "Rose", false), ("Rose", "Tom", true), ("Rose", "Kim", true), ("Tom", "Kim", true))
  said = replies(
    "{mistake} is Edna's spouse|Joe is Edna's son|{mistake} is called {name}|who is Joe's father?|caption"
  )
  expect (said[3] == "That would be {name}.") == is_father
  expect said[4].contains("There is no scandal") == is_father
}

test "Rose isn't made a father to suit the name of somebody whom Vi only took for one" {
  said = replies(
    "Tom married Rose|Joe is Rose's child|Tom is called Mary|who is Joe's mother?|who is Mary?"
  )
  expect said[3] == "That would be Rose." and said[4] == "Mary is Rose's wife."
}

test "Vi even becomes a great-aunt by marriage, if that's what it takes to suit the name" {
  lines = "Lee is my sibling|Bill is a man|Kim is Bill's child|Kim is Lee's child|Tom married Vi|Kim is Tom's half sibling|Rose is Tom's parent|that is Rose"
  said = replies("{lines}|who is Tom's father?|Rose is called Fred|who is Tom's father?")
  expect said[8] == "That would be Bill." and said[10] == "That would be Fred."
}

test "undoing an earlier remark keeps the sex that the new name suggests" {
  (name, answer) = each(("Gladys", "daughter"), ("Kim", "child"))
  remark = each("Joe is 9", "Hector is a man", "Joe is Hector's son")
  expect last_reply("that is Edna's child|{remark}|Hector is called {name}|undo|who is {name}?")
    == "{name} is Edna's {answer}."
}

test "undo restores the guesses that the new name leaves room for, and keeps Vi's names since" {
  said = replies(
    "Tom is Edna's child|Joe is Tom's son|Bill is Tom's father|Tom is called Rose|who is Joe's father?|undo|who are Joe's parents?|who is Rose's father?"
  )
  expect said[4] == "That would be Basil." and said[5].ends_with("\nForget Bill.")
  expect said[6] == "That would be Rose and Basil." and said[7] == "That would be Hector."
}

test "undo doesn't restore a name to an invention whose sex has had to change" {
  expect last_reply(
    "Tom is Edna's child|Joe is Tom's son|Kim is Joe's parent|Tom is called Rose|undo|who is Joe's father?"
  ) == "That would be Basil."
}

test "undo doesn't make Rose a father again, or take the stranger who has gone for one" {
  said = replies(
    "Tom is Edna's spouse|Joe is Edna's son|that is my brother|Tom is called Rose|undo|who is Joe's father?"
  )
  expect said[2].starts_with("Oh, that's Hector, ") and said[4].ends_with("\nForget Hector.")
  expect said[5].starts_with("That would be ") and not said[5].contains(each("Rose", "Hector"))
}

test "the name is put right in a player's description, which picks out its person either way" {
  name = each("Tmo", "Joe")
  said = replies(
    "Tmo is 40|the man behind Tmo is Bill|Tmo is called Tom|Tom is called Joe|the man behind {name} is 9|caption"
  )
  expect said[4].starts_with("Why, that's Bill, ")
  expect said[5].contains("Bill (the man behind Joe), aged 9") and not said[5].contains("Tmo")
}

test "a description that was taken back is judged afresh" {
  line = "the man behind Tom is Bill"
  expect last_reply("Tom is 40|{line}|Tom is called Joe|undo|{line}")
    == "Oh, that's Bill, the man behind Tom. Now somebody must tell me whose Bill was."
}

test "Edna's name can be put right, even in the help" {
  said = replies("Edna is called Enid|help|caption")
  expect said[1].contains("that is Enid's half brother") and not said[1].contains("Edna")
  expect said[2].contains("Enid (in the middle)")
}

test "the help says how to put a name right" {
  expect last_reply("help").contains(each("Tom is called Walter", "Tom's name is Walter"))
}

test "a quoted statement says who its Tom is now" {
  said = replies(
    "Tom is Edna's brother|Tom is called Joe|Tom is Edna's husband|Joe is Edna's father|statements"
  )
  noted = `  3. Ann: "Tom is Edna's brother" (Tom is now Joe)`
  expect said[3].lines()[1..] == [noted]
  expect said[4].lines()[2..] == [noted, `  4. Ben: "Tom is Edna's husband"`]
}

test "a note has only the latest name, goes if it's put back, and stays on what's rubbed out" {
  said = replies(
    "Tom is Edna's father|Tom is called Sam|Sam is called Joe|Edna is called Mabel|statements|Mabel is called Edna|take back 3"
  )
  expect said[4].lines() == [
    `  1. Vi: "I am Ann's great-aunt"`,
    `  2. Vi: "that is Edna" (Edna is now Mabel)`,
    `  3. Ann: "Tom is Edna's father" (Tom is now Joe, Edna is now Mabel)`,
  ]
  expect said[6].lines()[1..]
    == [`  3. Ann: "Tom is Edna's father" (Tom is now Joe)`, "Forget Joe and Araminta."]
}

test "a note has each name once, in the order of the words, with Vi's capitals" {
  (line, note) = each(
    ("Edna's brother is Tom", " (Edna is now Mabel, Tom is now Joe)"),
    ("that is Edna's brother Tom, older than Edna", " (Edna is now Mabel, Tom is now Joe)"),
    (
      "TOM is Aunt EDNA's brother and tom's cousin's cousin",
      " (Tom is now Joe, Edna is now Mabel)",
    ),
    ("the man behind Edna, Tom, is Edna's brother", " (Tom is now Joe, Edna is now Mabel)"),
    ("the man behind Edna is Tom", " (Tom is now Joe)"),
    ("he is also her brother", ""),
  )
  expect last_reply("tom is 40|{line}|Tom is called joe|Edna is called Mabel|statements")
    .ends_with(": \"{line}\"{note}")
}

test "a name that's put back with other capitals gets no note" {
  expect last_reply("Tom is 40|Tom is called Joe|Joe is called TOM|statements")
    .ends_with(`  3. Ann: "Tom is 40"`)
}

test "Vi's own statements get notes" {
  (lines, listed) = each(
    (
      "{half_brother}|that is Hector|Hector is called Walter|Edna is called Mabel",
      `  4. Vi: "Hector is Edna's father" (Hector is now Walter, Edna is now Mabel)`,
    ),
    (
      "Tom is 40|Joe is Tom's son|take back 3|Tom is called Sam",
      `  5. Vi: "that is Tom" (Tom is now Sam)`,
    ),
  )
  expect last_reply("{lines}|statements").lines().has(listed)
}

// Puts the name of somebody in the picture right, and holds what follows to the rules. Returns who
// it was, unless Vi declined.
fn Game.expect_to_put_right(edit self, name: Str, edit rng: random.Rng) -> Id? {
  var before = copy self
  id = before.vi.evening.pictured[rng.below(before.vi.evening.pictured.size)]
  mistake = name_of(before, id)
  reply = @reply("{mistake} is called {name}")
  (was, now) = (copy before.vi.evening, copy @vi.evening)
  if was.is_in_the_room(id) or known_names(before).has(name) {
    expect_same(now, was)
    expect now.cast.names == was.cast.names
    return none
  }

  expect reply == ["{name}, of course. I can't think why I said {mistake}."]
  expect now.cast.find(name) == id and now.cast.find(mistake) is none
  expect now.pictured == was.pictured
    and now.pictured.all(who => now.poses.told.get(who) == was.poses.told.get(who))
  expect now.family.statements == was.family.statements and now.quotes == was.quotes
  expect now.speaker() == was.speaker() and now.asked_about() == was.asked_about()
  expect before.vi.reputation(id) is none or @vi.reputation(id) is not none
  for other in was.family.tree.everyone().filter(who => who != id and was.is_on_record(who)) {
    expect now.cast.names.get(other) == was.cast.names.get(other)
  }

  // A name of the same sex changes nothing else.
  if lore.seems(name) is some(sex) and sex == was.family.tree.people[id].sex {
    var tree = copy was.family.tree
    tree.people[id].seems = sex
    expect now.family.tree == tree
  }

  // She only goes against the name if being told their sex would get it refused, or do no better.
  if lore.seems(name) is some(sex) and now.family.tree.people[id].sex != sex {
    var told = copy self
    answer = told.reply("{name} is a {if sex == :female { "woman" } else { "man" }}")[0]
    expect answer.starts_with("No, dear.") or misnamed(told) >= misnamed(self)
  }

  id
}

test "in a rambling evening, a name that's put right stays so, and Vi never goes back to the old one" {
  // In seed 1970 alone of 2,000, what goes against a new name is a guess that's far away in the
  // tree.
  seed = if each(true, false) { each(0..40) } else { 1970 }
  var rng = random.new(seed), game = Game(["Ann", "Sam"], seed)
  var mistakes = Set<Text>(), given = Map<Id, Text>()
  for _ in 0..30 {
    before = copy game.vi.evening.cast
    match rng.below(13) {
      0 => expect_to_take_back(edit game, "take back {rng.below(game.vi.evening.quotes.size + 2)}")
      1 | 2 => expect_to_take_back(edit game, "undo")
      3 | 4 | 5 => {
        name = one_of(new_names, edit rng)
        id = game.expect_to_put_right(name, edit rng) else continue
        mistakes.add(before.names[id].text)
        given[id] = name
      }
      6 | 7 => _ = game.reply(any_line(edit rng, known_names(game)))
      else => _ = game.reply(sexless_line(edit rng, known_names(game)))
    }

    evening = game.vi.evening
    given.retain((id, _) => evening.is_on_record(id))
    for id, name in given {
      expect evening.cast.names.get(id)?.text == name
      expect evening.family.tree.people[id].seems == lore.seems(name)
    }

    for id, name in evening.cast.names {
      expect evening.cast.find(name.text) == id
      expect not (name.is_vis_choice and mistakes.has(name.text))
      if name.is_vis_choice and not evening.is_on_record(id) {
        expect lore.seems(name.text) == evening.family.tree.people[id].sex
      }
    }
  }
}

// The names in some words, in order, each with the person who has it now.
fn Game.people_named(self, words: Str) -> List<(Text, Id)> {
  var named = List<(Text, Id)>()
  for word in words.words() {
    name = word.trim_suffix(",").trim_suffix("'s")
    if @vi.evening.cast.find(name) is some(id) { named.push_unique((name, id)) }
  }

  named
}

// Reads each statement in a reply as a player would. Its names have to lead to the people who had
// them when it was made, and its note may say no more than it takes for that.
fn Game.expect_clear(self, reply: [Text], meant: [List<(Text, Id)>]) {
  for row in reply.filter(each => each.starts_with("  ") and each.has('"')) {
    number = row.trim().cut('.').0.to_int() else panic("a statement has a number")
    changes = meant[number - 1].filter_map(((name, id)) => {
      if @vi.evening.cast.find(name) == id { return none }
      "{name} is now {@vi.evening.cast.names[id].text}"
    })

    expect row.cut_last('"').1 == if changes.is_empty() { "" } else { " ({changes.join(", ")})" }
  }
}

test "in a rambling evening, a name in a listed statement always leads to the person it meant" {
  var rng = random.new(each(0..30)), game = Game(["Ann", "Sam"], rng.below(1000))
  var meant = game.vi.evening.quotes.map(quote => game.people_named(quote.words))
  for _ in 0..30 {
    (before, known) = (copy game, known_names(game))
    face = name_of(game, game.vi.evening.pictured[rng.below(game.vi.evening.pictured.size)])
    line = match rng.below(12) {
      0 => one_of("undo|take back {rng.below(meant.size + 1)}", edit rng)
      1..=4 => "{face} is called {one_of("Edna|{new_names}", edit rng)}"
      5 | 6 => any_line(edit rng, known)
      7 => "{face}'s cousin is {one_of(new_names, edit rng)}"
      else => sexless_line(edit rng, known)
    }

    reply = game.reply(line)
    meant.append(game.vi.evening.quotes[meant.size..].map(quote => game.people_named(quote.words)))
    if reply[0].starts_with("Very well") {
      before.expect_clear(reply, meant)
    } else {
      game.expect_clear(reply, meant)
    }

    listed = game.reply("statements")
    game.expect_clear(listed, meant)
  }
}
