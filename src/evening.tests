import ./lines { parse }
import ./teller { Teller }

fn evening_of(names: [Text], seed: Int = 1) -> Evening { Teller(names, seed).evening }

fn Evening.say(edit self, words: Str) -> Outcome {
  :remark(remark) = parse(words, @awaited_sexes()) else panic("expected a remark")
  @hear(remark, words)
}

test "players take turns, and 'my' means the speaker" {
  var evening = evening_of(["Ann", "Ben", "ann"])
  expect evening.players == [2, 3]
  first = evening.say("she is my cousin twice over")
  second = evening.say("that is my father")
  expect first.facts.any(fact => fact is :related(_, 2, _))
  expect evening.family.tree.is_parent(second.subject, 3)
  expect evening.speaker() == 2
}

test "a refused remark leaves no trace of its names" {
  var evening = evening_of(["Ann"])
  expect evening.say("Tom is tom's father").verdict is :refused(_)
  expect evening.cast.find("Tom") is none and evening.quotes.size == 2
}

test "'her' and 'his' mean the last woman and the last man" {
  var evening = evening_of(["Ann"])
  expect evening.say("that is his son") fails NoSuchPronoun {}
  tom = evening.say("Tom is her husband").subject
  expect evening.family.tree.are_married(tom, edna)
  daughter = evening.say("that is his daughter").subject
  expect evening.family.tree.parents(daughter) == [edna, tom]
}

test "a stranger's sex is whichever saves a marriage" {
  var evening = evening_of(["Ann"], each(0..4))
  _ = evening.say("Tom is Edna's son")
  spouse = evening.say("that is Edna's spouse").subject
  expect evening.family.tree.spouses(edna) == [spouse] and lore.seems(evening.name(spouse)) == :male
}

// Whether a family that has heard only these of the evening's statements accepts the facts, with
// somebody or other as the stranger.
fn Evening.has_room_for(self, cited: [Int], facts: Statement, stranger: Id) -> Bool {
  var family = Family(List.filled(stranger + 1, Person {}))
  for at in cited {
    expect family.consider([], @family.statements[at]) is :accepted(_)
  }

  List<Id>.filled_by(stranger + 1, id => id).any(who => {
    var trial = copy family
    trial.consider([], facts.map(fact => fact.recast(stranger, who))) is :accepted(_)
  })
}

// There are so few of these that a stranger often has to be somebody who is known.
const forebears = "mother father parent grandmother grandfather mother's_father father's_mother"

test "what's cited against a stranger leaves nobody for them to be, and each statement is needed" {
  var rng = random.new(each(0..30)), evening = evening_of(["Ann"])
  for _ in 0..12 {
    relative = forebears.words().list()[rng.below(7)].replace("_", " ")
    subject = ["that", "that", "Kim", "Lee"][rng.below(4)]
    outcome = evening.say("{subject} is Edna's {relative}, aged {30 + 20 * rng.below(3)}")
    expect outcome.verdict is not :baffled(_)
    :refused(conflict) = outcome.verdict else continue
    if subject != "that" { continue }
    cited = conflict.statements
    expect not evening.has_room_for(cited, outcome.facts, outcome.subject)
    for spared in cited {
      expect evening.has_room_for(cited.filter(at => at != spared), outcome.facts, outcome.subject)
    }
  }
}
