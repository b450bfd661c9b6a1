// who-else [PLAYER...] [--seed N]
//
// Reads the players' lines from standard input, and prints Vi's replies.
import cli
import io
import printf
import unicode
import unicode/wrapping
import ./evening { is_vi }
import ./game { Game }
import ./lines
import ./names { parse_names }

const columns = 78

// Point out strangers in a family photograph, and Great-aunt Vi fits each into the family tree.
data Options {
  players: List<Text>,  // who is playing; Vi asks if you leave this out
  seed: Int?,           // the same number gives the same names and stories
}

Options is cli.Cli { players as "PLAYER", seed as "--seed N" }

// A paragraph that's indented has its later lines indented further.
fn say(paragraphs: [Text]) {
  for paragraph in paragraphs {
    (first, later) = if paragraph.starts_with("  ") { ("  ", "     ") } else { ("", "") }
    width = F64(columns - later.size)
    rows = wrapping.at_spaces(paragraph.trim(), width, word => F64(unicode.display_width(word)))
    if rows.is_empty() { Console.print("") }
    for at, row in rows { Console.print("{if at == 0 { first } else { later }}{row}") }
  }
}

fn listen(edit input: io.Reader) -> Text? {
  line = try input.read_line()
  printf.replace_control_chars(line.utf8_lossy().replace("\t", " "))
}

fn read_players(text: Str) -> List<Text>? {
  names = try parse_names(text)
  if names.is_empty() or names.any(name => is_vi(name)) { none } else { names }
}

fn play(given: List<Text>?, seed: Int) {
  var input = io.stdin(), players = given, early: Text? = none
  say([game.greeting])
  if players is none {
    say([game.who_is_playing])
    answer = listen(edit input) else ""

    // Someone who starts straight in on the photograph shouldn't lose their remark.
    is_for_vi = {
      lines.parse(answer) is not :blank
    } catch confusion {
      confusion is :several | :asked
    }

    if is_for_vi { early = answer } else { players = read_players(answer) }
  }

  if players is none {
    say(["No name that I can use? Then I shall call you Ducky."])
  }

  var session = Game(players else ["Ducky"], seed)
  say([""] + session.opening())
  while not session.is_over {
    say(["", session.prompt()])
    line = early.take() else listen(edit input)
    say([""] + if line is some(text) { session.reply(text) } else { session.finish() })
  }
}

fn main() -> u8 {
  options = cli.read<Options>("who-else") catch e { return cli.report(e) }
  players = read_players(options.players.join(", ") + ",")
  if players is none and not options.players.is_empty() {
    return cli.report(cli.invalid("who-else", "each PLAYER has to be a name, and not Vi's"))
  }

  play(players, options.seed else Random.below(1 << 32)) catch e {
    return io.report(2, "who-else: {e}")
  }

  0
}
