// What Vi does and says when a player takes something back.
import ./citation
import ./evening { Evening, only_took_back, opening_statements }
import ./family { Verdict }
import ./prose { listed }
import ./teller { Guesses, Teller }
import ./tree { Id }

const nothing_there = "There's nothing there to take back, dear."

// A remark, with its statement's position if Vi accepted it. The guesses from before it are only
// kept until something is taken back by number.
type Said { speaker: Id, statement: Int? = none, guesses: Guesses? = none }

// The remarks that haven't been taken back, in order.
pub type History { remarks: List<Said> }

pub fn History.new() -> History { History { remarks: [] } }

// Notes the remark that Vi has just heard. She made the guesses before it.
pub fn History.note(
  edit self,
  evening: Evening,
  speaker: Id,
  verdict: Verdict,
  take guesses: Guesses,
) {
  :accepted(became) = verdict else return @remarks.push(Said { speaker })
  changed = guesses.changed_by(evening.family.tree, became)
  @remarks.push(Said { speaker, statement: evening.quotes.size - 1, guesses: changed })
}

pub fn History.undo(edit self, edit teller: Teller) -> List<Text> {
  said = @remarks.pop() else return [nothing_there]
  teller.evening.give_turn(said.speaker)
  at = said.statement else return ["I never wrote that down, dear."]
  rub_out(edit teller, at, said.guesses)
}

// The number is none if it's too large for any statement to have.
pub fn History.take_back(edit self, edit teller: Teller, number: Size?) -> List<Text> {
  at = (number else return [nothing_there]) - 1
  if not teller.evening.stands(at) { return [nothing_there] }
  if at < opening_statements { return ["I know what I know, dear."] }
  @remarks.retain(said => said.statement != at)
  for edit said in @remarks { said.guesses = none }
  rub_out(edit teller, at, none)
}

fn rub_out(edit teller: Teller, at: Int, guesses: Guesses?) -> List<Text> {
  claim only_took_back(old teller.evening, teller.evening, at) and not teller.evening.stands(at)
  claim teller.evening.speaker() == old teller.evening.speaker()

  before = copy teller.evening
  gone = teller.evening.strike(at)
  var reply: List<Text> = ["Very well, dear. I've rubbed out:"]
  for each in gone { reply.push(citation.cite(edit teller.evening, each)) }

  // Earlier guesses may have made room for statements of Vi's that have gone since.
  struck = if guesses is some(earlier) {
    earlier.own_statements.filter(own => not teller.evening.stands(own.0)).map(own => copy own.1)
  } else {
    gone.map(each => copy before.family.statements[each])
  }

  if guesses is some(earlier) { teller.restore(earlier, struck) }
  if not struck.is_empty() { teller.inherit(teller.evening.refit(struck)) }
  lost = teller.evening.cast.lost_since(before.cast)
  if not lost.is_empty() { reply.push("Forget {listed(lost)}.") }
  reply
}
