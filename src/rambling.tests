// Makes up lines for the tests of several modules. A few of those tests single out a seed that once
// found a fault, and such a seed only gives the same evening while these draw the same lines.
import random
import ./game { Game }
import ./playing { known_names }

pub fn one_of(choices: Str, edit rng: random.Rng) -> Text {
  all = choices.split('|').list()
  all[rng.below(all.size)]
}

// Words that are likely to make a line that Vi can follow, or nearly.
pub table Subject | text: Str {
  that            | "that is"
  she             | "she is"
  also            | "he is also"
  me              | "I am"
  vi              | "you are"
  edna            | "Edna is"
  tom             | "Tom is"
  rose            | "that is Rose,"
  described       | "the man in the hat is"
  invented        | "? is"
  who             | "who is"
  how             | "how is Tom related to"
}

pub const owners = "my|your|her|his|his own|Edna's|Tom's|Rose's|Sam's|?'s"

pub const relatives = """
  mother father son daughter brother twin half-sister elder-brother cousin double-cousin uncle niece
  second-cousin husband wife spouse grandparent stepson stepsister mother-in-law great-aunt
  """

pub fn any_line(edit rng: random.Rng, invented: [Text]) -> Text {
  (all_owners, all_relatives) = (owners.split('|').list(), relatives.words().list())
  ending = match rng.below(12) {
    0 => "{rng.below(60)}"
    1 => "born in {1850 + rng.below(80)}"
    2 => "older than ?"
    4 | 5 => "my {all_relatives[rng.below(all_relatives.size)]}'s {all_relatives[rng.below(all_relatives.size)]}"
    3 => return ["tree", "caption", "statements", "pass"][rng.below(4)]
    else =>
      "{all_owners[rng.below(all_owners.size)]} {all_relatives[rng.below(all_relatives.size)]}"
  }

  "{Subject.all[rng.below(Subject.all.size)].text} {ending}".replace(
    "?",
    rng.choice(invented) else "Edna",
  )
}

// A game with a few random lines behind it.
pub fn under_way(edit rng: random.Rng) -> Game {
  var game = Game(["Ann", "Sam"], rng.below(1000))
  for _ in 0..rng.below(8) { _ = game.reply(any_line(edit rng, known_names(game))) }
  game
}

// Vi accepts none of these.
pub const interruptions =
  "who is Edna?|pass|caption|statements|gibberish|Edna is a man|he is his own son|"

// Some are Vi's own, and some are ones that the remarks use.
pub const new_names = "Gladys|Walter|Kim|Lee|Tom|Rose|Hector|Basil|Maud|Araminta|Mabel|Fred"

// A remark that leaves everybody's sex for Vi to guess.
pub fn sexless_line(edit rng: random.Rng, known: [Text]) -> Text {
  subject = one_of("that|that|{new_names}", edit rng)
  relative = one_of("parent|child|child|spouse|sibling|half sibling|stepchild|cousin", edit rng)
  "{subject} is {known[rng.below(known.size)]}'s {relative}"
}
