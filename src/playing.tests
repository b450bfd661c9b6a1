// Plays whole evenings for Ann and Ben, for the tests of several modules. `said` has the lines that
// they type, with a bar or a line break between each and the next.
import ./evening { Evening }
import ./game { Game }
import ./lore
import ./tree { Id }

// Vi's reply to each line, her prompt after it, and the game at the end.
type Played { game: Game, replies: List<Text> = [], prompts: List<Text> = [] }

fn play(said: Str, seed: Int) -> Played {
  var played = Played { game: Game(["Ann", "Ben"], seed) }
  for line in said.replace("\n", "|").split('|') {
    played.replies.push(played.game.reply(line).join("\n"))
    played.prompts.push(played.game.prompt())
  }

  played
}

pub fn game_after(said: Str, seed: Int = 1) -> Game { play(said, seed).game }
pub fn replies(said: Str, seed: Int = 1) -> List<Text> { play(said, seed).replies }
pub fn last_reply(said: Str) -> Text { replies(said).last() else panic("something was said") }

// The first letter of whoever has the turn after each line.
pub fn whose_turns(said: Str) -> Text {
  play(said, 1).prompts
    .map(each => each.trim_prefix("Who else is pictured, ").first_bytes(1))
    .join("")
}

// All that Vi would now say of the evening.
pub fn all_of(take game: Game) -> List<Text> {
  [game.prompt()] + game.reply("statements") + game.reply("tree") + game.reply("caption")
}

// With seed 1, Vi's story of Tom has Araminta as the mother, Hector as Edna's father and Basil as
// Tom's.
pub const half_brother = "Tom is Edna's half brother"

pub fn name_of(game: Game, id: Id) -> Text { game.vi.evening.cast.names[id].text }

// The people whom Vi has spoken of so far, by name.
pub fn known_names(game: Game) -> List<Text> {
  ids = game.vi.evening.family.tree.everyone().filter(id => game.vi.evening.cast.has_name(id))
  ids.map(id => name_of(game, id))
}

// How many people have a name that suggests the other sex.
pub fn misnamed(game: Game) -> Int {
  known_names(game).count(name => {
    id = game.vi.evening.cast.find(name) else panic("the name is known")
    lore.seems(name) is some(sex) and game.vi.evening.family.tree.people[id].sex == sex.opposite()
  })
}

pub fn expect_same(one: Evening, other: Evening) {
  expect one.family == other.family and one.quotes == other.quotes
  expect one.speaker() == other.speaker() and one.asked_about() == other.asked_about()
}

// Returns Vi's reply to a line that has to leave the tree, the statements, the turn and her
// question as they were.
pub fn reply_without_change(line: Str) -> Text {
  var game = game_after("that is Joe")
  before = copy game.vi.evening
  reply = game.reply(line)
  expect_same(game.vi.evening, before)
  reply.join("\n")
}

pub const one_at_a_time = "One at a time, dear."

pub fn lost_at(word: Str) -> Text {
  "I lost you at \"{word}\", dear. Say \"help\" to hear what I can follow."
}
