import ./lines { parse }

fn evening_of(names: [Text]) -> Evening { Evening(names, 1) }

fn Evening.say(edit self, words: Str) -> Outcome {
  :remark(remark) = parse(words, @awaited_sexes()) else panic("expected a remark")
  @hear(remark, words)
}

test "players take turns, and 'my' means the speaker" {
  var evening = evening_of(["Ann", "Ben", "ann"])
  expect evening.players == [2, 3]
  first = evening.say("she is my cousin twice over")
  second = evening.say("that is my father")
  expect first.facts.any(fact => fact is :related(_, 2, _))
  expect evening.family.tree.is_parent(second.subject, 3)
  expect evening.speaker() == 2
}

test "a refused remark leaves no trace of its names" {
  var evening = evening_of(["Ann"])
  expect evening.say("Tom is tom's father").verdict is :refused(_)
  expect evening.cast.find("Tom") is none and evening.quotes.size == 2
}

test "'her' and 'his' mean the last woman and the last man" {
  var evening = evening_of(["Ann"])
  expect evening.say("that is his son") fails NoSuchPronoun {}
  tom = evening.say("Tom is her husband").subject
  expect evening.family.tree.are_married(tom, edna)
  daughter = evening.say("that is his daughter").subject
  expect evening.family.tree.parents(daughter) == [edna, tom]
}

test "a stranger's sex is whichever saves a marriage" {
  var evening = Evening(["Ann"], each(0..4))
  _ = evening.say("Tom is Edna's son")
  spouse = evening.say("that is Edna's spouse").subject
  expect evening.family.tree.spouses(edna) == [spouse] and lore.seems(evening.name(spouse)) == :male
}
