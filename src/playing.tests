// Plays whole evenings, for the tests of several modules. A bar separates the lines that are typed.
import ./game { Game }

// Plays the lines, and returns Vi's reply to each, followed by her next prompt.
fn turns(said: Str, seed: Int) -> List<(Text, Text)> {
  var game = Game(["Ann", "Ben"], seed)
  said.split('|').map(line => (game.reply(line).join("\n"), game.prompt()))
}

pub fn replies(said: Str, seed: Int = 1) -> List<Text> {
  turns(said, seed).map(turn => copy turn.0)
}

pub fn last_reply(said: Str) -> Text { replies(said).last() else panic("something was said") }

// The first letter of whoever has the turn after each line.
pub fn whose_turns(said: Str) -> Text {
  turns(said, 1).map(turn => turn.1.trim_prefix("Who else is pictured, ").first_bytes(1)).join("")
}

// All that Vi would now say of the evening.
pub fn all_of(take game: Game) -> List<Text> {
  [game.prompt()] + game.reply("statements") + game.reply("tree") + game.reply("caption")
}
