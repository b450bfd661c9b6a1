// Vi's side of the conversation. Each reply is a list of paragraphs.
import unicode
import ./anecdote
import ./answers
import ./caption
import ./citation
import ./correction
import ./evening { Evening, NoSuchPronoun, Outcome, edna, only_took_back, only_vi_spoke }
import ./family { is_fair }
import ./lines { Command }
import ./lore
import ./prose { listed }
import ./refusal
import ./remark { Remark }
import ./retraction { History }
import ./teller { Teller }

pub const greeting = "Great-aunt Vi has found a photograph at the back of the piano stool."
pub const who_is_playing = "Now, who have I got here? Give me your names, all on one line."

const help: List<Text> = [
  "Take turns telling me who is in the picture, like this:",
  "  that is Edna's half brother",
  "  she is my cousin twice over",
  "  the man with the tuba is Tom, her mother's second cousin once removed",
  "  Tom married Rose / Tom and I are cousins / he is also my stepfather",
  "  Tom is older than Edna / Tom is 40 / Tom was born in 1890",
  "Anyone may ask me things, and it doesn't cost a turn:",
  "  how is Tom related to me? / is Tom my uncle? / who is Tom?",
  "  who are Edna's cousins? / tree / statements / caption",
  "Anyone may put a slip right, too:",
  "  take back 4 (that statement, and it doesn't cost a turn)",
  "  undo / I take that back (the latest remark, whose maker goes again)",
  "  Tom is called Walter / Tom's name is Walter (which doesn't cost a turn)",
  "Say \"pass\" to miss a turn, and \"goodnight\" for the finished caption.",
]

pub type Game { pub readonly vi: Teller, history: History, pub readonly is_over: Bool = false }

pub fn Game.new(players: [Text], seed: Int) -> Game {
  Game { vi: Teller(players, seed), history: History() }
}

pub fn Game.opening(edit self) -> List<Text> {
  players = (copy @vi.evening.players).map(id => @vi.name(id))
  [
    "Sit down, {listed(players)}. I am {players[0]}'s great-aunt, and I keep the family tree. That is Edna {lore.ednas_pose}, though I can't think whose she was. The rest you must tell me: \"that is Edna's half brother\", say, or \"she is my cousin twice over\". Say \"help\" if you're stuck.",
  ]
}

pub fn Game.prompt(edit self) -> Text { "Who else is pictured, {@vi.name(@vi.evening.speaker())}?" }

pub fn Game.reply(edit self, text: Str) -> List<Text> {
  // No remark goes unheard, so the claims below about hearing one cover them all.
  claim after lines.parse(_, _) returned :remark(said) { Evening.hear(remark: said) called }

  // Only a remark, taking one back or putting a name right changes the family, and only a remark, a
  // pass or an undo moves the turn.
  claim lines.parse returned :remark(_)
    or lines.parse returned (:take_back(_) | :undo | :correction(_, _))
    or identical(@vi.evening.family, old @vi.evening.family)
  claim lines.parse returned :remark(_)
    or lines.parse returned (:command(:pass) | :undo)
    or @vi.evening.speaker() == old @vi.evening.speaker()

  // Nor does a remark that gets "Who do you mean?"
  claim Evening.hear never failed
    or (identical(@vi.evening.family, old @vi.evening.family)
      and @vi.evening.speaker() == old @vi.evening.speaker())

  // Nor does any line that ends in a question mark.
  claim if unicode.trim(text).ends_with("?") {
    identical(@vi.evening.family, old @vi.evening.family)
  }

  // A remark that isn't accepted adds at most what Vi had in her tree already.
  claim Evening.hear returned Outcome { verdict: :accepted(_), .. }
    or lines.parse returned (:take_back(_) | :undo | :correction(_, _))
    or only_vi_spoke(old @vi.evening, @vi.evening)

  // Putting a name right changes no statement, and adds nobody to the picture or takes them out.
  claim if lines.parse returned :correction(_, _) {
    @vi.evening.family.statements == old @vi.evening.family.statements
      and @vi.evening.pictured == old @vi.evening.pictured
  }

  // A refusal quotes just those statements that were shown to stand in the way.
  claim every Evening.hear returned outcome {
    if outcome.verdict is :refused(conflict) {
      citation.cites(result, @vi.evening.quotes, conflict.statements)
        and (is_fair(outcome.verdict, @vi.evening.family.statements, outcome.facts, none)
          or is_fair(
            outcome.verdict, @vi.evening.family.statements, outcome.facts, outcome.subject,
          ))
    }
  }

  // A remark that's accepted is the latest statement, as it was typed and by whoever had the turn.
  claim every Evening.hear returned outcome {
    if outcome.verdict is :accepted(_) {
      @vi.evening.family.statements.last() == outcome.facts
        and @vi.evening.quotes.last() is some(quote)
        and quote.speaker == old @vi.evening.speaker()
        and quote.words == unicode.trim(text)
    }
  }

  // No other reply drops a statement, and none moves or rewords one.
  claim lines.parse returned (:take_back(_) | :undo)
    or @vi.evening.family.statements.starts_with(old @vi.evening.family.statements)
  claim @vi.evening.quotes.starts_with(old @vi.evening.quotes)

  // Taking back a number removes that statement, unless it's 1 or 2, and no other of a player's.
  claim every lines.parse returned line {
    if line is :take_back(some(number)) {
      only_took_back(old @vi.evening, @vi.evening, number - 1)
        and (number <= 2 or not @vi.evening.stands(number - 1))
    }
  }

  // An undo, too, removes at most one of the players' statements.
  claim if lines.parse returned (:take_back(_) | :undo) {
    any at: Int { only_took_back(old @vi.evening, @vi.evening, at) }
  }

  line = lines.parse(text, @vi.evening.awaited_sexes()) catch confusion {
    return [refusal.puzzled(confusion)]
  }

  {
    match line {
      :blank => []
      :command(command) => @obey(command)
      :remark(remark) => @hear(remark, unicode.trim(text))
      :take_back(number) => @history.take_back(edit @vi, number)
      :undo => @history.undo(edit @vi)
      :correction(someone, name) => [correction.put_right(edit @vi, someone, name)]
      :how_related(first, second) => [answers.how_related(edit @vi, first, second)]
      :is_it(someone, relative) => [answers.is_it(edit @vi, someone, relative)]
      :who_is(relative) => [answers.who_is(edit @vi, relative)]
    }
  } catch e {
    match e {
      NoSuchPronoun(_) => ["Who do you mean, dear? Give me a name."]
      answers.Unknown(unknown) => [unknown.reply]
    }
  }
}

pub fn Game.finish(edit self) -> List<Text> {
  @is_over = true
  reply: List<Text> = [
    "That's enough for one evening. Fetch my pen, and I'll write it on the back.",
    "",
  ]
  reply + caption.caption(edit @vi)
}

fn Game.obey(edit self, command: Command) -> List<Text> {
  match command {
    :help => help.map(line => line.replace("Edna", @vi.name(edna)))
    :caption => caption.caption(edit @vi)
    :tree => answers.whole_tree(edit @vi)
    :statements => @vi.evening.standing().map(at => citation.cite(edit @vi.evening, at))
    :pass => {
      @vi.evening.pass()
      ["Very wise."]
    }
    :goodnight => @finish()
  }
}

fn Game.hear(edit self, remark: Remark, words: Str) -> List<Text> {
  before = copy @vi.evening.family.tree
  (speaker, guesses) = (@vi.evening.speaker(), @vi.guesses())
  outcome = @vi.evening.hear(remark, words)
  @history.note(@vi.evening, speaker, outcome.verdict, guesses)
  match outcome.verdict {
    :accepted(became) => anecdote.tell(edit @vi, outcome, before, became)
    :refused(conflict) => refusal.refuse(edit @vi.evening, outcome, conflict)
    :baffled(statements) => refusal.give_up(edit @vi.evening, statements)
  }
}
