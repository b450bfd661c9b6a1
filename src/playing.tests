// Plays whole evenings for Ann and Ben, for the tests of several modules. `said` has the lines that
// they type, with a bar or a line break between each and the next.
import ./game { Game }

// Vi's reply to each line, her prompt after it, and the game at the end.
type Played { game: Game, replies: List<Text> = [], prompts: List<Text> = [] }

fn play(said: Str, seed: Int) -> Played {
  var played = Played { game: Game(["Ann", "Ben"], seed) }
  for line in said.replace("\n", "|").split('|') {
    played.replies.push(played.game.reply(line).join("\n"))
    played.prompts.push(played.game.prompt())
  }

  played
}

pub fn game_after(said: Str, seed: Int = 1) -> Game { play(said, seed).game }
pub fn replies(said: Str, seed: Int = 1) -> List<Text> { play(said, seed).replies }
pub fn last_reply(said: Str) -> Text { replies(said).last() else panic("something was said") }

// The first letter of whoever has the turn after each line.
pub fn whose_turns(said: Str) -> Text {
  play(said, 1).prompts
    .map(each => each.trim_prefix("Who else is pictured, ").first_bytes(1))
    .join("")
}

// All that Vi would now say of the evening.
pub fn all_of(take game: Game) -> List<Text> {
  [game.prompt()] + game.reply("statements") + game.reply("tree") + game.reply("caption")
}

// With seed 1, Vi's story of Tom has Araminta as the mother, Hector as Edna's father and Basil as
// Tom's.
pub const half_brother = "Tom is Edna's half brother"
