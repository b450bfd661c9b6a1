// Lines that have to change nothing, whatever they say. Other whole evenings are tested by topic,
// with the help of playing.tests and rambling.tests.
import random
import ./playing { expect_same, known_names, last_reply, replies, reply_without_change }
import ./rambling { Subject, any_line, interruptions, one_of, under_way }

test "Vi says why she can't follow a line, and it changes nothing" {
  (line, reply) = each(
    ("Tom is my half mother", "There is no such relative"),
    ("Tom is Edna's second husband", "Just say husband or wife"),
    ("Tom is my ancestor", "How far back?"),
    ("Tom is my 25th cousin", "That is further than the tablecloth goes"),
    ("Tom is not my uncle", "Tell me who they are"),
  )
  expect reply_without_change(line).starts_with(reply)
}

test "no question changes anything, however it begins" {
  opening = if each(true, false) {
    each("who", "Whom", "whose", "What", "which", "Where", "when", "Why", "how")
      + each(" is", "'s", " was Joe")
  } else {
    each("Is", "Was", "Were", "Has", "Had", "Are") + each(" Joe", "n't Joe")
  }

  rest = each("Edna's brother", "married to Edna", "older than Edna")
  expect not reply_without_change("{opening} {rest}?").is_empty()
}

const asking_or_telling = "Are you asking me or telling me, dear?"

test "'Tom is my uncle?' doesn't make him my uncle" {
  said = replies("Tom is my uncle?|that is Edna's brother?|is Edna my aunt?|statements", seed: 15)
  expect said[..2] == [asking_or_telling, asking_or_telling]
  expect said[2] == "Not as I have it. Edna and Ann are no relation that I know of. Yet."
  expect said[3].ends_with(`  2. Vi: "that is Edna"`)
}

test "a question mark at the end stops any remark, and makes no difference to any other line" {
  var rng = random.new(each(0..20)), game = under_way(edit rng)
  for _ in 0..15 {
    line = if rng.below(4) == 0 {
      one_of("Tom and I are cousins|that is Joe|he married Rose|{interruptions}", edit rng)
    } else {
      any_line(edit rng, known_names(game))
    }

    asked = one_of(`<>?|<> ? |<>??|<>?!|<>!?|"<>?"|“<>?”|(<>?)|<>, really?`, edit rng)
    is_remark = { lines.parse(line) is :remark(_) } catch _ { false }
    var asking = copy game
    reply = asking.reply(asked.replace("<>", line))
    if is_remark {
      expect reply == [asking_or_telling]
      expect_same(asking.vi.evening, game.vi.evening)
      expect game.reply(line) != reply
    } else {
      expect game.reply(line) == reply
      expect_same(asking.vi.evening, game.vi.evening)
    }
  }
}

test "a question mark before the end is only a pause" {
  line = each("that is Tom? he is my uncle", "Vi? Tom is my uncle", "really? Tom is my uncle.")
  expect last_reply(line) == last_reply("Tom is my uncle")
}

test "no line makes Vi panic" (line: Text, words: List<Subject>) {
  var game = Game(["Ann"], 1)
  expect game.reply(words.map(word => copy word.text).join(" ") + line) succeeds
}
