// What Vi does and says when a player takes something back.
import ./cast { listed }
import ./evening { opening_statements }
import ./refusal
import ./teller { Teller }

const nothing_there = "There's nothing there to take back, dear."

// The number is none if it's too large for any statement to have.
pub fn take_back(edit teller: Teller, number: Size?) -> List<Text> {
  at = (number else return [nothing_there]) - 1
  if not teller.evening.stands(at) { return [nothing_there] }
  if at < opening_statements { return ["I know what I know, dear."] }

  names = copy teller.evening.cast
  near = teller.evening.family.statements[at].flat_map(fact => fact.people())
  var reply: List<Text> = ["Very well, dear. I've rubbed out:"]
  for gone in teller.evening.strike(at) { reply.push(refusal.cite(edit teller.evening, gone)) }
  teller.inherit(teller.evening.refit(near))
  lost = teller.evening.cast.lost_since(names)
  if not lost.is_empty() { reply.push("Forget {listed(lost)}.") }
  reply
}
