// Who Vi takes a stranger for.
import random
import ./game { Game }
import ./playing { half_brother, known_names, last_reply, misnamed, replies }
import ./rambling { one_of }
import ./scandal

test "a stranger can be someone whom Vi has only spoken of" {
  expect last_reply("{half_brother}|that is Edna's father").starts_with("Why, that's Hector")
}

test "a stranger can be someone who was named but not yet seen" {
  reply = last_reply("Tom is Rose's son|that is Tom's mother")
  expect reply.starts_with("Why, that's Rose")
}

test "pointing at someone twice is no contradiction" {
  expect last_reply("Rose is Edna's mother|she is Edna's mother").starts_with("Why, that's Rose")
  expect last_reply("the man with the tuba is Tom|the man with the tuba is my uncle")
    .starts_with("Why, that's Tom")
  expect last_reply("Rose is Edna's aunt|she is Edna's aunt").starts_with("Oh, that's ")
}

test "a refusal of a stranger cites why they can't be somebody whom Vi knows, too" {
  reply = last_reply("Rose is Edna's mother|Rose is 60|that is Edna's mother, aged 50")
  expect reply.lines()[1..] == [`  3. Ann: "Rose is Edna's mother"`, `  4. Ben: "Rose is 60"`]
}

test "a stranger isn't refused for a guess of Vi's" {
  side = each("mother", "father")
  reply = last_reply("""
    Tom is Edna's grandfather
    Joe is Edna's grandfather
    Tom is 90
    Joe is 70
    that is Edna's {side}'s father, aged 70
    """)
  expect reply.starts_with("Why, that's Joe, ")
}

test "a stranger can be somebody whom the same remark names" {
  expect last_reply("that is Edna's son's mother").starts_with("Why, that's Edna, ")
  expect last_reply("that is Zed's son's mother and Zed's mother's daughter")
    .starts_with("Oh, that's Zed, ")
}

test "a mother isn't made a father to leave room for a stranger" {
  said = replies("that is Rose|Tom is Rose's son|that is Tom's mother|who is Rose?")
  expect said[2].starts_with("Why, that's Rose, ") and said[3] == "Rose is Tom's mother."
  expect last_reply("she is Mary's son's mother").starts_with("Oh, that's Mary, ")
}

test "a strange man isn't taken for a woman who was spoken of" {
  expect last_reply("Tom and Rose are cousins|he is Tom's cousin").starts_with("Oh, that's ")
}

test "someone who wasn't born yet isn't mistaken for the stranger" {
  reply = last_reply("Tom is Rose's elder brother|Tom is 0|that is Tom's sister")
  expect reply.starts_with("Oh, that's ") and not reply.starts_with("Oh, that's Rose")
}

const close_relatives =
  "mother|father|parent|son|child|spouse|cousin|son's mother|child's father|father's mother"

test "a stranger only overrules somebody's name if they would whoever they were" {
  var rng = random.new(each(0..60)), game = Game(["Ann"], 1)
  for _ in 0..8 {
    relative = "{one_of("my|Tom's|Rose's|Joe's", edit rng)} {one_of(close_relatives, edit rng)}"
    subject = one_of("that|he|she|Tom|Rose", edit rng)
    before = copy game
    _ = game.reply("{subject} is {relative}")
    if subject is "Tom" | "Rose" { continue }
    everyone = known_names(before) + ["Tom", "Rose", "Joe", "Zed"].map(each => copy each)
    expect misnamed(game) <= misnamed(before) or everyone.all(name => {
      var other = copy before
      reply = other.reply("{subject} is {name}, {relative}")[0]
      reply.starts_with("No, dear.") or misnamed(other) > misnamed(before)
    })
  }
}

test "Joe's father is the man whom Vi has just called so" {
  said = replies(
    """
      Tom is Edna's cousin
      Rose is Tom's wife
      Joe is Rose's son
      that is Joe's father
      statements
      caption
      """,
    seed: 11,
  )
  expect said[2].ends_with("That makes Joe Tom's son.")
  expect said[3].starts_with(
    "Why, that's Tom, whom we've met already. Joe was born to Tom and Rose."
  )
  expect said[4].ends_with(`  6. Ben, of Tom: "that is Joe's father"`)
  expect said[5].contains("There is no scandal")
}

test "a second brother is a new face, but a second wife needs a name or a description" {
  said = replies(
    """
      that is Edna's brother
      that is Edna's brother
      Rose married Tom
      Mary is Tom's wife
      she is Tom's wife
      the woman with the tuba is Tom's wife
      """,
    seed: 12,
  )
  expect said[0].starts_with("Oh, that's Barnaby, ") and said[1].starts_with("Oh, that's Jethro, ")
  expect said[3].starts_with("Oh, that's Mary, ") and said[3].contains("Tom married twice")
  expect said[4].starts_with("Why, that's Rose, ")
  expect said[5].contains("Tom married three times")
}

fn Game.scandal(self) -> Int { scandal.total(@vi.evening.family.tree) }

// Whether somebody in the picture or the room is already this relative, and could be named in the
// remark with no more scandal, and without going against anybody's name.
fn Game.has_harmless_face(self, subject: Str, relative: Str, more: Str) -> Bool {
  known_names(self).any(name => {
    id = @vi.evening.cast.find(name) else panic("the name is known")
    var named = copy self
    (@vi.evening.pictured.has(id) or @vi.evening.is_in_the_room(id))
      and named.reply("is {name} {relative}?")[0].starts_with("Yes.")
      and named.reply("{subject} is {name}, {relative}{more}")[0].starts_with("Why, that's ")
      and named.scandal() <= @scandal()
      and misnamed(named) <= misnamed(self)
  })
}

const costly_relatives =
  "wife|husband|spouse|father|mother|parent|son|stepmother|father-in-law|wife's husband"

test "pointing never adds scandal when a face that Vi knows fits with none" {
  var reused = 0
  for seed in 0..40 {
    var rng = random.new(seed), game = Game(["Ann"], seed)
    for _ in 0..10 {
      relative = "{one_of("my|Tom's|Rose's", edit rng)} {one_of(costly_relatives, edit rng)}"
      more = one_of("|||, aged 30|, aged 60", edit rng)
      only_points = rng.below(3) > 0
      subject = one_of(if only_points { "that|he|she|that man" } else { "Tom|Rose|Kim" }, edit rng)
      before = copy game
      _ = game.reply("{subject} is {relative}{more}")
      if only_points and before.has_harmless_face(subject, relative, more) {
        expect game.vi.evening.quotes.size > before.vi.evening.quotes.size
        expect game.scandal() <= before.scandal()
        reused += Int(known_names(game) == known_names(before))
      }
    }
  }

  expect reused >= 20
}

test "of several who fit with no scandal, Vi takes the one whom she has known longest" {
  (said, meant) = each(
    ("Rose married Tom|Mary married Tom|that is Tom's wife", "Rose"),
    ("Tom married Mary|Rose married Tom|that is Mary|that is Tom's wife", "Mary"),
    ("Rose married Tom|you married Tom|that is Tom's wife", "Vi"),
    ("Rose married Tom|Mary married Tom|Rose is 60|that is Tom's wife, aged 30", "Mary"),
    ("Rose married Kim|Tom married Kim|he is Kim's spouse", "Tom"),
  )
  expect last_reply(said).starts_with("Why, that's {meant}, ")
}

test "Vi has known one of her inventions since she first spoke of them" {
  pointing = each("that is Hector", "that is Edna's father")
  reply = last_reply("{half_brother}|Bill is Tom's father|{pointing}|that is Araminta's husband")
  expect reply.starts_with("Why, that's Hector, ")
}
