// What Vi says when she won't have a remark, or can't follow it.
import ./citation { cite, cites }
import ./evening { Evening, Outcome }
import ./lines { Confusion }
import ./prose { listed }
import ./puzzle { Conflict }
import ./sketch { Snag }
import ./tree { Id, youngest_parent }

pub fn refuse(edit evening: Evening, outcome: Outcome, conflict: Conflict) -> List<Text> {
  claim cites(result, evening.quotes, conflict.statements)

  var reasons = List<Text>()
  for snag in conflict.snags { reasons.push_unique(reason(edit evening, outcome, snag)) }
  why = if reasons.size == 1 {
    "Then {reasons[0]}."
  } else {
    "However I turn it, {listed(reasons, last_joint: ", or ")}."
  }

  if conflict.statements.is_empty() {
    return ["No, dear. {why} That one falls over all by itself."]
  }

  ["No, dear. {why} This stands in the way:"]
    + conflict.statements.map(at => cite(edit evening, at))
}

pub fn give_up(edit evening: Evening, statements: [Int]) -> List<Text> {
  apology = "I can't see how that could be true, nor why it couldn't, so I shan't write it down."
  if statements.is_empty() { return [apology] }
  ["{apology} I keep tripping over this:"] + statements.map(at => cite(edit evening, at))
}

fn reason(edit evening: Evening, outcome: Outcome, snag: Snag) -> Text {
  match snag {
    :own_ancestor => "somebody would be their own ancestor"
    :same_person(a, b) => "{name(edit evening, outcome, a)} and {name(edit evening, outcome, b)} would be the same person"
    :wrong_sex => "somebody would be both a man and a woman"
    :too_close => "there would be a marriage closer than cousins"
    :dates => "the ages wouldn't add up (a parent is {youngest_parent} at the least, and nobody is photographed unborn)"
    :not_apart(:people(_, _)) => "one relative would have to count as two"
    :not_apart(:not_parent(_, _)) => "a stepparent would be the real parent"
    :not_apart(:not_full_siblings(_, _)) => "half siblings would have both parents in common"
  }
}

fn name(edit evening: Evening, outcome: Outcome, id: Id) -> Text {
  if evening.family.tree.has(id) {
    evening.name(id)
  } else {
    outcome.new_names.get(id) else panic("a refusal only tells people apart by their names")
  }
}

pub fn puzzled(confusion: Confusion) -> Text {
  match confusion {
    :lost_at(some(word)) =>
      "I lost you at \"{word}\", dear. Say \"help\" to hear what I can follow."
    :lost_at(none) => "I didn't follow that, dear. Say \"help\" to hear what I can."
    :misuse(:no_such_relative) => "There is no such relative, dear, even in this family."
    :misuse(:numbered_marriage) => "Just say husband or wife, dear. I shall do the counting."
    :denial => "Tell me who they are, dear, and never mind who they aren't."
    :vague => "How far back? Say father, or great-great-grandmother, or whichever it is."
    :too_far => "That is further than the tablecloth goes. Take it a few relatives at a time."
    :several => "One at a time, dear."
    :asked => "Are you asking me or telling me, dear?"
  }
}
