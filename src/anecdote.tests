// What Vi says when she accepts a remark.
import random
import ./game { Game }
import ./hidden { Word }
import ./playing { half_brother, known_names, last_reply }
import ./rambling { any_line }
import ./tree { Sex }

test "an anecdote goes through the relatives in between, and owns up to a second marriage" {
  expect last_reply("Tom is Edna's half brother") == """
    Oh, that's Tom, looking at the wrong camera. Edna's mother was Araminta, who wore two hats in winter. Araminta had Edna with Hector, and Tom with Basil. Tom once rowed Edna across the estuary to avoid a christening.
    Yes, Araminta married twice, but it was perfectly proper, as Hector was mislaid on a walking tour.
    """
}

test "an anecdote reuses known relatives, and says what follows" {
  reply = last_reply("Rose is Edna's mother|Bill is Rose's brother|Tom is Edna's cousin")
  expect reply.contains("Edna's mother was Rose. Rose had a brother, Bill. Bill married ")
  expect reply.ends_with("That makes Tom Bill's son.")
}

test "a scandal is only owned up to once" {
  reply = last_reply("Tom is Edna's half brother|Joe is Edna's half brother")
  expect not reply.contains("married twice") and reply.ends_with("That makes Joe Tom's brother.")
}

test "a name that Vi made up gives way to the real one" {
  reply = last_reply("{half_brother}|Rose is Edna's mother")
  expect reply.contains("When I said Araminta I meant Rose, of course.")
  expect not reply.contains("married twice")
}

test "Vi says when she changes a guess" {
  reply = last_reply("Tom is Edna's cousin|Jane is Edna's cousin|Tom married Jane")
  expect reply.contains("I guessed wrong before: Jane's parents were really ")
}

test "an unmarried relative in the middle of a chain can be named" {
  expect last_reply("Tom is Edna's second cousin's cousin").starts_with("Oh, that's Tom")
}

// What a sentence makes the person after these words to the one before them.
table Link  | words: Str         | word: Word | sex: Sex? {
  mother    | "'s mother was "   | :parent    | :female
  father    | "'s father was "   | :parent    | :male
  born      | " was born to "    | :parent    | none
  sister    | " had a sister, "  | :sibling   | :female
  brother   | " had a brother, " | :sibling   | :male
  married   | " married "        | :spouse    | none
  remarried | " also married "   | :spouse    | none
  had       | " had "            | :child     | none
}

// The two people whom the sentence links in this way, if it does.
fn Game.linked(self, sentence: Str, link: Link) -> (Id, Id)? {
  (first, rest) = sentence.cut_text(link.words)
  second = (try rest).cut(',').0.cut_text(" and ").0.cut_text(" with ").0
  (try @vi.evening.cast.find(first), try @vi.evening.cast.find(second))
}

test "each step of an anecdote is true in the tree" {
  var seen = Set<Link>()
  for seed in 0..15 {
    var rng = random.new(seed), game = Game(["Ann", "Sam"], seed)
    for _ in 0..20 {
      reply = game.reply(any_line(edit rng, known_names(game)))[0]
      tree = game.vi.evening.family.tree
      for sentence in reply.split('.') {
        for link in Link.all {
          (a, b) = game.linked(sentence.trim(), link) else continue
          expect link.word.is_true(tree, b, a)
          expect link.sex is none or tree.people[b].sex == link.sex
          seen.add(link)
        }
      }
    }
  }

  expect seen.size == Link.all.size
}
