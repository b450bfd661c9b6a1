import random
import ./facts
import ./playing {
  expect_same, game_after, known_names, last_reply, lost_at, name_of, one_at_a_time, replies,
  reply_without_change,
}
import ./rambling { Subject, any_line, interruptions, one_of, owners, relatives, under_way }
import ./scandal
import ./tree { Id }

test "an elder daughter needn't be older than her mother" {
  relative = each("elder daughter", "twin son", "little old grandmother")
  expect last_reply("that is Edna's {relative}").starts_with("Oh, that's ")
}

test "no word for an age makes a relative impossible" {
  word = each("elder", "older", "big", "younger", "little", "baby", "twin")
  relative = relatives.words().list()[each(0..relatives.words().count())]
  expect last_reply("Kim is Edna's {word} {relative}").starts_with("Oh, that's Kim, ")
}

test "within a generation, 'elder' compares the two people" {
  relative = each("sister", "half brother", "cousin", "husband", "sister-in-law")
  expect last_reply("Kim is Edna's elder {relative}|Edna is older than Kim")
    .starts_with("No, dear.")
}

test "two sisters are both women" {
  name = each("Kim", "Lee")
  expect last_reply("Kim and Lee are sisters|{name} is my uncle")
    .ends_with(`  3. Ann: "Kim and Lee are sisters"`)
}

test "a stepmother is taken for the father's wife, until Vi hears otherwise" {
  stepmother = "Rose is Edna's stepmother"
  expect last_reply("Mary is Edna's mother|{stepmother}").contains("Edna's father was ")
  expect last_reply("Mary is Edna's mother|{stepmother}|Rose is Mary's wife|who is Rose's spouse?")
    == "That would be Mary."
}

test "nobody, someone and everyone get no place in the tree" {
  said = replies(
    "nobody is Edna's brother|that is Someone's mother|Tom is everyone's uncle|statements",
    seed: 7,
  )
  expect said[..3] == [lost_at("nobody"), lost_at("Someone"), lost_at("everyone")]
  expect said[3].ends_with("  2. Vi: \"that is Edna\"")
}

test "Vi says why she can't follow a line, and it changes nothing" {
  (line, reply) = each(
    ("Tom is my half mother", "There is no such relative"),
    ("Tom is Edna's second husband", "Just say husband or wife"),
    ("Tom is my ancestor", "How far back?"),
    ("Tom is my 25th cousin", "That is further than the tablecloth goes"),
    ("Tom is not my uncle", "Tell me who they are"),
  )
  expect reply_without_change(line).starts_with(reply)
}

test "asking where somebody is adds nobody called Where" {
  expect reply_without_change("where is Edna's mother?") == lost_at("where")
}

test "no question changes anything, however it begins" {
  opening = if each(true, false) {
    each("who", "Whom", "whose", "What", "which", "Where", "when", "Why", "how")
      + each(" is", "'s", " was Joe")
  } else {
    each("Is", "Was", "Were", "Has", "Had", "Are") + each(" Joe", "n't Joe")
  }

  rest = each("Edna's brother", "married to Edna", "older than Edna")
  expect not reply_without_change("{opening} {rest}?").is_empty()
}

test "'her twin's son' adds nobody called Twin" {
  line =
    each("that is her twin's daughter", "she is her friend's daughter", "that is Edna's twin's son")
  expect reply_without_change(line).contains("Say \"help\"")
}

test "no chain with a link that Vi can't use is taken for a remark" {
  owner = owners.split('|').list()[each(0..owners.split('|').count())].replace("?", "Zed")
  link = each("twin", "elder brother", "friend", "old lodger", "baby")
  expect lines.parse("{each(Subject.all).text} {owner} {link}'s daughter") fails _
}

fn any_word_that_is_no_name() -> Text {
  word = each(
    "these",
    "those",
    "both",
    "none",
    "nobody",
    "somebody",
    "someone",
    "anybody",
    "anyone",
    "everybody",
    "everyone",
  )
  each(copy word, word.upper_ascii(), word[..1].upper_ascii() + word[1..])
}

test "wherever a name can stand, Vi is lost at a word that's never one" {
  word = any_word_that_is_no_name()
  line = each(
    "that is ?",
    "that is ?, Edna's brother",
    "that is ?'s mother",
    "he is the son of ?",
    "Edna's mother is ?",
    "?'s mother is Rose",
    "the mother of ? is Rose",
    "Tom married ?",
    "Tom is older than ?",
    "Tom and ? are cousins",
    "Tom ? is my uncle",
    "Aunt ? is my cousin",
    "who is ?",
    "is ? my uncle",
    "is Tom ?'s uncle",
    "how is Edna related to ?",
    "Joe is called ?",
    "?'s name is Tom",
  )
  expect lines.parse(line.replace("?", "Zed")) succeeds
  expect reply_without_change(line.replace("?", word)) == lost_at(word)
}

test "a word that's never a name is no subject, and several people come first" {
  word = any_word_that_is_no_name()
  is_plural = word.lower_ascii() is "these" | "those" | "both"
  expect reply_without_change("{word} is Edna's brother")
    == if is_plural { one_at_a_time } else { lost_at(word) }
  expect reply_without_change(word) == lost_at(word)
  expect reply_without_change("{word} are Edna's brothers") == one_at_a_time
  expect reply_without_change("they are {word}'s brothers") == one_at_a_time
}

test "a word that's never a name can't be a player, but can be in a description" {
  word = any_word_that_is_no_name()
  expect lines.parse_names(each("?", "Ann ?", "?, Ann", "Ann and ?").replace("?", word)) is none
  expect last_reply("the man behind {word} is my uncle").contains(", the man behind {word}. ")
}

const asking_or_telling = "Are you asking me or telling me, dear?"

test "'Tom is my uncle?' doesn't make him my uncle" {
  said = replies("Tom is my uncle?|that is Edna's brother?|is Edna my aunt?|statements", seed: 15)
  expect said[..2] == [asking_or_telling, asking_or_telling]
  expect said[2] == "Not as I have it. Edna and Ann are no relation that I know of. Yet."
  expect said[3].ends_with(`  2. Vi: "that is Edna"`)
}

test "a question mark at the end stops any remark, and makes no difference to any other line" {
  var rng = random.new(each(0..20)), game = under_way(edit rng)
  for _ in 0..15 {
    line = if rng.below(4) == 0 {
      one_of("Tom and I are cousins|that is Joe|he married Rose|{interruptions}", edit rng)
    } else {
      any_line(edit rng, known_names(game))
    }

    asked = one_of(`<>?|<> ? |<>??|<>?!|<>!?|"<>?"|“<>?”|(<>?)|<>, really?`, edit rng)
    is_remark = { lines.parse(line) is :remark(_) } catch _ { false }
    var asking = copy game
    reply = asking.reply(asked.replace("<>", line))
    if is_remark {
      expect reply == [asking_or_telling]
      expect_same(asking.vi.evening, game.vi.evening)
      expect game.reply(line) != reply
    } else {
      expect game.reply(line) == reply
      expect_same(asking.vi.evening, game.vi.evening)
    }
  }
}

test "a question mark before the end is only a pause" {
  line = each("that is Tom? he is my uncle", "Vi? Tom is my uncle", "really? Tom is my uncle.")
  expect last_reply(line) == last_reply("Tom is my uncle")
}

test "nobody is called Maybe Edna or Right, and the statements keep those words" {
  said = replies(
    """
      Maybe Edna is my aunt
      that's right, she is my aunt
      okay, perhaps that is Edna's son
      statements
      """,
    seed: 16,
  )
  expect said[0].starts_with("Quite right. Ann's mother was Philippa, ")
  expect said[1].starts_with("Oh, that's Honoria, ")
    and said[2].starts_with("Oh, that's Cuthbert, ")
  expect said[3].lines()[2..] == [
    `  3. Ann: "Maybe Edna is my aunt"`,
    `  4. Ben, of Honoria: "that's right, she is my aunt"`,
    `  5. Ann, of Cuthbert: "okay, perhaps that is Edna's son"`,
  ]
}

// What Vi takes the line to mean while she's asking about a man, or else why she can't follow it.
fn understood(line: Str) -> (lines.Line?, lines.Confusion?) {
  (lines.parse(line, [:male]), none) catch confusion { (none, confusion) }
}

test "a word that Vi passes over makes no difference, wherever it stands in a line" {
  word = each("probably", "maybe", "perhaps", "possibly", "okay", "ok", "yes")
  typed = each(copy word, word.upper_ascii(), word[..1].upper_ascii() + word[1..])
  var rng = random.new(1)
  for _ in 0..20 {
    line = any_line(edit rng, [])
    expect understood("{typed}, {line}") == understood(line)
    expect understood("{line}, {typed}.") == understood(line)
    parts = line.words().map(part => copy part)
    for at in 0..=parts.size {
      expect understood((parts[..at] + [typed] + parts[at..]).join(" ")) == understood(line)
    }
  }
}

test "'that's right' makes no difference to the remark after it" {
  opening = each(
    "that's right,",
    "That is right.",
    "that’s right",
    "THAT'S RIGHT!",
    "Yes, that's right, and",
    "Vi, I think that is right:",
    "that's right, Vi,",
    "that's right, that's right, I think",
  )
  var rng = random.new(1)
  for line in List.filled_by(60, _ => any_line(edit rng, [])) {
    if understood(line).0 is some(:remark(_)) {
      expect understood("{opening} {line}") == understood(line)
    }
  }

  for line in [
    "he is Edna's brother",
    "Tom and I are cousins",
    "Edna's mother is Rose",
    "I'm 40",
    "Tom is my uncle?",
    "Tom is my lodger",
    "my half mother is Rose",
    "those are Edna's parents",
  ] {
    expect understood("{opening} {line}") == understood(line)
  }
}

test "with no remark after it, 'that's right' adds nobody called Right" {
  opening = each("that's right", "Yes, that is right", "that's right, that's right")
  rest = each("", ".", ", Edna's brother", ". Edna's brother?", ", who is my aunt", "! 40", ", Tom")
  expect reply_without_change(opening + rest) == lost_at("right")
}

expect reply_without_change("THAT'S RIGHT, EDNA'S BROTHER") == lost_at("RIGHT")

test "somebody can still be called Right" {
  line = each("that is Right", "that's Right, Edna's brother", "Right is my uncle")
  expect last_reply(line).starts_with("Oh, that's Right, ")
}

test "no line makes Vi panic" (line: Text, words: List<Subject>) {
  var game = Game(["Ann"], 1)
  expect game.reply(words.map(word => copy word.text).join(" ") + line) succeeds
}

fn Game.same_sex_marriages(self) -> List<(Id, Id)> {
  tree = @vi.evening.family.tree
  tree.marriages.filter(((a, b)) => tree.people[a].sex is some(sex) and tree.people[b].sex == sex)
}

test "a stepmother marries the father, and a stepson's father marries Edna" {
  expect last_reply("Mary is Edna's stepmother") == """
    Oh, that's Mary, looking at the wrong camera. Edna's father was Hector, who wore two hats in winter. Hector also married Mary. Mary once rowed Hector across the estuary to avoid a christening.
    Yes, Hector married twice, but it was perfectly proper, as Araminta was mislaid on a walking tour.
    """
  expect last_reply("Joe is Edna's stepson") == """
    Oh, that's Joe, looking at the wrong camera. Edna married Hector, who wore two hats in winter. Hector married Araminta, and along came Joe. Joe once rowed Hector across the estuary to avoid a christening.
    Yes, Hector married twice, but it was perfectly proper, as Araminta was mislaid on a walking tour.
    """
}

test "no step-relative alone makes Vi guess at a same-sex marriage" {
  subject = each("that", "Mary", "Tom")
  owner = each("Edna's", "my", "Joe's")
  relative = each("mother", "father", "parent", "son", "sister", "grandmother", "grandchild")
  expect game_after("{subject} is {owner} step{relative}").same_sex_marriages().is_empty()
}

test "an earlier guess gives way, if it's all that calls for a same-sex marriage" {
  said = each(
    "Tom is Edna's stepbrother|Rose is Edna's stepmother",
    "Tom is Edna's uncle|Tom is Edna's stepfather",
    "Joe is Edna's stepbrother|Joe is Tom's stepson|Tom is my stepmother",
    "Kim is Edna's stepparent|Kim is a woman",
    "Joe is Kim's stepson|Kim is a woman",
    "Tom is Edna's stepparent|Tom is called Gladys",
    "Rose is my uncle|Rose is Edna's stepparent|take back 3",
  )
  expect game_after(said).same_sex_marriages().is_empty()
}

test "a stranger's sex isn't picked so as to make a same-sex marriage" {
  said =
    each("that is Edna's spouse", "Tom is Edna's father|that is Edna's stepparent, married to Tom")
  expect game_after(said, each(0..8)).same_sex_marriages().is_empty()
}

test "a statement can still call for a same-sex marriage" {
  said = each(
    "Mary is Edna's stepmother|Mary married Edna's mother",
    "Rose is Edna's wife|Joe is Rose's son|Joe is Edna's stepson",
    "Tom is Edna's father|Mary is Tom's sister|Mary is Edna's stepmother",
  )
  game = game_after(said)
  expect game.same_sex_marriages().size == 1 and game.vi.evening.quotes.size == 3 + said.count("|")
}

// Whether a same-sex marriage could be moved to the other parent of somebody's child, and leave
// every statement true with no more scandal.
fn Game.has_needless_marriage(self) -> Bool {
  (tree, statements) = (@vi.evening.family.tree, @vi.evening.family.statements)
  for couple in @same_sex_marriages() {
    for (stays, goes) in [couple, (couple.1, couple.0)] {
      for person in tree.people {
        parents = person.parents else continue
        if goes != parents.mother and goes != parents.father { continue }
        other = if goes == parents.mother { parents.father } else { parents.mother }
        var moved = copy tree
        moved.marriages.retain(each => each != couple)
        if not moved.are_married(stays, other) { moved.marriages.push((stays, other)) }
        if moved.is_sound()
            and statements.all(statement => facts.is_true(statement, moved))
            and scandal.total(moved) <= scandal.total(tree) {
          return true
        }
      }
    }
  }

  false
}

const step_relatives =
  "stepmother|stepfather|stepparent|stepson|stepchild|stepsister|stepbrother|step-grandmother"

fn step_line(edit rng: random.Rng, game: Game) -> Text {
  subject = one_of("that|that|Tom|Rose|Mary|Joe|Kim|Lee", edit rng)
  owner = one_of("my|Edna's|Edna's|Tom's|Rose's|Kim's", edit rng)
  face = game.vi.evening.pictured[rng.below(game.vi.evening.pictured.size)]
  match rng.below(11) {
    0 => one_of("undo|take back 3|take back 4", edit rng)
    1 => "{one_of("Kim|Lee|Sam|Rose", edit rng)} is a {one_of("man|woman", edit rng)}"
    2..=4 => "{subject} is {owner} {one_of("mother|father|child|sibling|aunt|cousin", edit rng)}"
    5 => "{name_of(game, face)} is called {one_of("Gladys|Walter|Pat", edit rng)}"
    else => "{subject} is {owner} {one_of(step_relatives, edit rng)}"
  }
}

test "in a rambling evening, Vi keeps no same-sex marriage where the other parent would do as well" {
  seed = if each(true, false) { each(0..200) } else { each(16176, 17191, 21226, 26876) }
  var rng = random.new(seed), game = Game(["Ann", "Sam"], seed)
  for _ in 0..6 {
    _ = game.reply(step_line(edit rng, game))
    expect not game.has_needless_marriage()
  }
}
