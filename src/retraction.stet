// What Vi does and says when a player takes something back.
import ./cast { listed }
import ./evening { opening_statements }
import ./family { Verdict }
import ./refusal
import ./teller { Teller }
import ./tree { Id }

const nothing_there = "There's nothing there to take back, dear."

// A remark, with its statement's position if Vi accepted it.
type Said { speaker: Id, statement: Int? }

// The remarks that haven't been taken back, in order.
pub type History { remarks: List<Said> }

pub fn History.new() -> History { History { remarks: [] } }

// Notes the remark that Vi has just heard.
pub fn History.note(edit self, teller: Teller, speaker: Id, verdict: Verdict) {
  statement = if verdict is :accepted(_) { teller.evening.quotes.size - 1 } else { none }
  @remarks.push(Said { speaker, statement })
}

pub fn History.undo(edit self, edit teller: Teller) -> List<Text> {
  said = @remarks.pop() else return [nothing_there]
  teller.evening.give_turn(said.speaker)
  rub_out(edit teller, said.statement else return ["I never wrote that down, dear."])
}

// The number is none if it's too large for any statement to have.
pub fn History.take_back(edit self, edit teller: Teller, number: Size?) -> List<Text> {
  at = (number else return [nothing_there]) - 1
  if not teller.evening.stands(at) { return [nothing_there] }
  if at < opening_statements { return ["I know what I know, dear."] }
  @remarks.retain(said => said.statement != at)
  rub_out(edit teller, at)
}

fn rub_out(edit teller: Teller, at: Int) -> List<Text> {
  names = copy teller.evening.cast
  near = teller.evening.family.statements[at].flat_map(fact => fact.people())
  var reply: List<Text> = ["Very well, dear. I've rubbed out:"]
  for gone in teller.evening.strike(at) { reply.push(refusal.cite(edit teller.evening, gone)) }
  teller.inherit(teller.evening.refit(near))
  lost = teller.evening.cast.lost_since(names)
  if not lost.is_empty() { reply.push("Forget {listed(lost)}.") }
  reply
}
