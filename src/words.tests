fn phrase(text: Str) -> Phrase? {
  var tokens = tokenize(text)
  found = try read_phrase(edit tokens)
  if tokens.is_done() { found } else { none }
}

fn respelled(text: Str) -> Text? { phrase(text).map(found => spell(found.term)) }

test "what Vi writes, she reads back" {
  n = each(1, 2, 4, 11, 22)
  kin: Kin = each(
    :spouse,
    :ancestor(n),
    :descendant(n),
    :sibling,
    :uncle(n),
    :nephew(n),
    :cousin(n, 0),
    :cousin(2, n),
  )
  sex: Sex? = if kin is :cousin(_, _) { none } else { Sex.all.get(each(0..3)) }
  term = Term { kin, tie: each(Tie.all), sex, ways: each(1, 3) }
  expect term.exists() == not term.readings().is_empty()
  if term.exists() { expect phrase(spell(term))?.term == term }
}

test "other spellings" {
  expect respelled("Half-Brother") == "half brother"
  expect respelled("double first cousin") == "cousin twice over"
  expect respelled("2nd cousin, twice-removed") == "second cousin twice removed"
  expect respelled("great great grandma") == "great-great-grandmother"
  expect respelled("grand-uncle") == "great-uncle"
  expect respelled("step mum") == "stepmother"
  expect respelled("sisters-in-law") == "sister-in-law"
  expect respelled("poor old granny") == "grandmother"
}

test "seniority" {
  expect phrase("twin") == Phrase { term: Term { kin: :sibling }, seniority: :twin }
  expect phrase("little sister")?.seniority == :younger
}

test "phrases that mean nothing" {
  text = each(
    "half mother",
    "great father",
    "step cousin",
    "second aunt",
    "grand sister",
    "0th cousin",
    "half stepson",
    "cousin 0 times over",
  )
  expect phrase(text) fails Misuse.no_such_relative
  expect phrase("second wife") fails Misuse.numbered_marriage
}

expect split("Stephen") == [Token("Stephen")] and split("Mary-Jane") == [Token("Mary-Jane")]
