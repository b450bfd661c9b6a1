// Where a description ends, and whom it picks out, in a player's own words or in Vi's.
import random
import ./game { Game }
import ./lines { Confusion, parse }
import ./lore
import ./playing { half_brother, last_reply, replies }
import ./rambling { one_of }
import ./remark { Remark }
import ./tree { Id, Sex }

test "'that man' isn't always the same man" {
  reply = last_reply("that man is Edna's father|that man is Edna's son")
  expect reply.starts_with("Oh, that's ")
}

test "a second description doesn't make Vi forget the first" {
  reply = last_reply(
    "the man with the tuba is Tom|the man in the hat is Tom|the man with the tuba is my uncle"
  )
  expect reply.starts_with("Why, that's Tom, ")
}

const descriptions = "the man in the hat|the vicar|that tall man|the one under the lady|the baby"
const gestures = "that|that one|that man|this man|this boy|that person"

test "two remarks are about one person just if they describe them alike" {
  var rng = random.new(each(0..20)), game = Game(["Ann"], 1), described = Map<Text, Id>()
  _ = game.reply("that is Tom, aged 30")
  tom = game.vi.evening.cast.find("Tom") else panic("Tom was just named")
  for _ in 0..10 {
    is_description = rng.below(2) == 0
    subject = one_of(if is_description { descriptions } else { gestures }, edit rng)
    is_tom = not described.has(subject) and rng.below(3) == 0
    stranger: Id = game.vi.evening.family.tree.people.size
    meant = if is_tom { tom } else { described.get(subject) else stranger }
    _ = game.reply("{subject} is {if is_tom { "Tom, " } else { "" }}Edna's son")
    expect game.vi.evening.family.statements.last()?.first() == :pictured(meant)
    if is_description { described[subject] = meant }
  }
}

test "standing by the bride doesn't make somebody a woman" {
  expect last_reply("the one to the left of the bride is my uncle").starts_with("Oh, that's ")
}

test "a description's sex is that of the person described, whoever they're near" {
  noun = each("one", "baby", "tall person")
  place = each("beside", "under", "opposite", "to the left of", "facing", "hugging", "between")
  (neighbour, relative) = each(
    ("the bride", "son"),
    ("that old man", "daughter"),
    ("a lady", "son"),
    ("her boy", "daughter"),
  )
  expect last_reply("the {noun} {place} {neighbour} is Edna's {relative}")
    .starts_with("Oh, that's ")
}

test "'that one in the hat' is captioned as 'the one in the hat'" {
  expect last_reply("that one in the hat is Tom|caption").contains("Tom (the one in the hat)")
}

test "nobody is captioned as 'the man who'" {
  expect not last_reply("the man who is Edna's brother is Joe|caption").contains("(the man who)")
}

test "a marriage between a description and 'is' is made true" {
  said = replies("""
    the man with the tuba married Edna and is my uncle
    who is Edna's husband?
    Hector is Edna's brother
    caption
    """)
  expect said[0].starts_with(
    "Oh, that's Hector, the man with the tuba. Edna married Hector. Ann's mother was Araminta, "
  )
  expect said[1] == "That would be Hector."
  expect said[2].lines()[1..]
    == [`  3. Ann, of Hector: "the man with the tuba married Edna and is my uncle"`]
  expect said[3].contains("Hector (the man with the tuba), Edna's husband and Ann's uncle.")
}

test "a name or a relationship between a description and 'is' is made true" {
  said = replies("""
    the man in the hat, Tom, is my uncle
    the lady with the fan, my aunt, is Rose
    the tall, thin man is Tom's son
    caption
    """)
  expect said[3].contains(
    ": Tom (the man in the hat), Ann's uncle; Edna (in the middle), whom nobody has claimed; Rose (the lady with the fan), Ben's aunt; and Hector (the tall, thin man), Tom's son and Ann's cousin.\n"
  )
}

test "a description is kept, and may give the sex" {
  :remark(remark) =
    parse("That tall man beside the woman is my uncle") else panic("expected a remark")
  expect remark.description == "the tall man beside the woman" and remark.traits[0] == :sex(:male)
  expect remark.traits.size == 2
}

fn remark_in(line: Str) -> Remark? {
  :remark(remark) = (parse(line) catch _ { return none }) else panic("expected a remark")
  remark
}

fn says_the_same(one: Remark, other: Remark) -> Bool {
  (one.subject, one.description, one.pose) == (other.subject, other.description, other.pose)
    and one.traits.all(said => other.traits.has(said))
    and other.traits.all(said => one.traits.has(said))
}

fn any_description() -> Text {
  each(
    "the man with the tuba",
    "the vicar",
    "that man",
    "the tall, thin man",
    "the man with my uncle",
    "the man between Tom, Rose and Edna",
    "the one in somebody else's coat",
    "the man, with the ferret",
  )
}

test "what comes between a description and its verb is heard as if it came after" {
  description = any_description()
  said = each(
    "Joe",
    "joe",
    "Uncle Zed Lee",
    "me",
    "my uncle",
    "her elder brother",
    "Edna's mother's cousin",
    "the brother of Edna",
    "a cousin of mine",
    "my cousin, twice over",
    "my uncle Joe",
    "Joe, my uncle",
    "my uncle and Edna's cousin",
    "40",
    "aged ten",
    "40 years old",
    "born in 1890",
    "older than Edna",
    "married to Edna",
  )
  plainly = remark_in("{description} is {said} and is Mary's son") else panic("Vi was lost")
  for line in ["?, {said}, is Mary's son", "? ({said}) must be Mary's son"] {
    heard = remark_in(line.replace("?", description)) else panic("Vi was lost")
    expect says_the_same(heard, plainly)
  }

  // If it's put less carefully, she may be lost instead.
  for line in ["?, {said} is Mary's son", "?, {said} and is Mary's son", "?, {said}'s Mary's son"] {
    if said.contains(" and ") { continue }  // That could be a list of who he's near.
    heard = remark_in(line.replace("?", description)) else continue
    expect says_the_same(heard, plainly)
  }
}

test "a description that runs on into a marriage is heard in full, or not at all" {
  description = any_description()
  spouse = each("Edna", "zed", "me", "her", "his cousin", "a cousin of mine", "Edna's sister")
  plainly = remark_in("{description} is married to {spouse} and is 40") else panic("Vi was lost")
  for married in [" married", ", married", " married to"] {
    heard = remark_in("{description}{married} {spouse} and is 40") else panic("Vi was lost")
    expect says_the_same(heard, plainly)
  }

  for line in [
    "? who married {spouse} is 40",
    "? who married {spouse} and is 40",
    "? that married {spouse} and is 40",
    "? has married {spouse} and is 40",
    "? married to {spouse} is 40",
    "? married {spouse}, and is 40",
  ] {
    heard = remark_in(line.replace("?", description)) else continue
    expect says_the_same(heard, plainly)
  }

  expect parse("{description} married the bride and is 40") fails Confusion.lost_at(_)
}

test "any other words are part of the description, which never ends in a comma" {
  description = each(
    "the tall, thin man",
    "the tall, thin, bearded man",
    "the man with my uncle",
    "the man in the hat, smiling",
    "the one in the hat, a woman",
    "the man in the hat, Tom behind him",
    "the man on the left, 3 from the end",
    "the man between Tom, Rose and Edna",
    "the married man",
    "the newly married one",
    "the man behind the married couple",
    "the man in the borrowed hat",
  )
  more = each(" is", ", is", ", aged 40, is", ", Joe, is")
  expect remark_in("{description}{more} my cousin")?.description == description
}

test "a list of the relatives around somebody is part of their description" {
  description = "the man between my aunt, my uncle and my son"
  expect remark_in("{description}{each("", ", aged 40,")} is Tom")?.description == description
}

test "a word that only describes somebody doesn't become their name" {
  expect parse("the man in the hat, my uncle, smiling, is 40") fails Confusion.lost_at("smiling")
}

test "a line that only begins as a description does is no remark" {
  expect parse(each("that will do, Vi", "it seems Tom married Rose")) fails Confusion.lost_at(_)
}

test "the one in the borrowed hat is whoever Vi said was wearing it" {
  said = replies("""
    that is Tom
    that is Rose
    the man looking at the wrong camera is my uncle
    the one in the borrowed hat is Edna's sister
    the woman in the middle is my cousin
    caption
    """)
  expect said[1].starts_with("Oh, that's Rose, in the borrowed hat.")
  expect said[2].starts_with("Why, that's Tom, ") and said[3].starts_with("Why, that's Rose, ")
  expect said[4].starts_with("Why, that's Edna, ")
  expect said[5].contains(
    ": Tom (the man looking at the wrong camera), Ann's uncle and Edna's father; Edna (the woman in the middle), Ann's cousin; and Rose (the one in the borrowed hat), Edna's sister and Ann's cousin.\n"
  )
}

const nouns: List<(Text, Sex?)> = [
  ("the man", :male),
  ("That chap", :male),
  ("the guy", :male),
  ("the woman", :female),
  ("this girl", :female),
  ("the one", none),
  ("that one", none),
  ("THE PERSON", none),
]

// There are more people than poses, so Vi uses every one, and some twice.
test "any words that Vi has used mean the latest who fits, as if they had been named" {
  var rng = random.new(each(0..3)), game = Game(["Ann"], rng.below(1000))
  var told: List<(Text, Text)> = [("Edna", "in the middle")]
  for round in 1..=lore.poses().size + 6 {
    name = one_of("Tom|Rose|Kim", edit rng) + lore.surname(round)
    pose = game.reply("that is {name}")[0].cut('.').0.trim_prefix("Oh, that's {name}, ")
    told.push((name, pose))
  }

  for (_, pose) in told {
    for (noun, sex) in nouns {
      meant = told.last_where(((name, used)) => {
        used == pose and (sex is none or lore.seems(name) is none or lore.seems(name) == sex)
      })

      var described = copy game, named = copy game
      reply = described.reply("{noun} {pose} is 40")
      if meant is some((name, _)) {
        expect reply == named.reply("{noun} {pose} is {name}, 40")
        expect described.vi.evening.family == named.vi.evening.family
      } else {
        expect reply[0].starts_with("Oh, that's ")
      }
    }
  }
}

// With this seed, Vi has Tom looking at the wrong camera, and Rose in the borrowed hat.
const tom_and_rose = "that is Tom|that is Rose"

test "Vi's words mean their person however they're typed, and whatever came between" {
  said = each(
    "The Woman, In The Borrowed Hat, is my aunt",
    "the woman in the borrowed hat's my aunt",
    "the woman in the borrowed hat married Tom",
    "the woman with the tuba is Rose|the woman in the borrowed hat is my aunt",
    "the one in the borrowed hat is my uncle",
  )
  expect last_reply("{tom_and_rose}|{said}").starts_with("Why, that's Rose, ")
}

test "Vi's own words still mean their person when more comes before 'is'" {
  said = each(", my aunt, is 40", ", aged 40, is my aunt", " married Tom and is my aunt")
  expect last_reply("{tom_and_rose}|the woman in the borrowed hat{said}")
    .starts_with("Why, that's Rose, ")
}

test "a name, a player's own description or any other words outrank Vi's" {
  (said, reply) = each(
    ("the woman looking at the wrong camera is my aunt", "Oh, that's Araminta, "),
    ("the woman in the borrowed hat is Mary", "Oh, that's Mary, "),
    ("the one in the borrowed hat is Joe|the one in the borrowed hat is 40", "Why, that's Joe, "),
    ("the other woman in the borrowed hat is 40", "Oh, that's "),
    ("the one beside the woman in the borrowed hat is 40", "Oh, that's "),
    ("the woman in the borrowed hat and gloves is 40", "Oh, that's "),
    ("the man with the ferret is 40", "Oh, that's "),
    ("the woman in the middle is Edna's sister", "No, dear."),
  )
  expect last_reply("{tom_and_rose}|{said}").starts_with(reply)
}

test "somebody else's coat is captioned as it's spelled" {
  said = replies("that is Tom|the man in somebody else’s coat is 40|caption", seed: 11)
  expect said[2].contains("Tom (the man in somebody else's coat), aged 40")
}

test "words that Vi first uses in a caption count as well" {
  said = replies("{half_brother}|that is Hector|caption|the man in the borrowed hat is 60")
  expect said[2].contains("Hector (in the borrowed hat)")
  expect said[3].starts_with("Why, that's Hector, ")
}
