fn option_counts(term: Term) -> List<Int> {
  choices_in([:related(0, 1, [term])]).map(choice => Int(choice.options.size))
}

test "a word has a choice for each of its ways, with an option for each reading" {
  expect option_counts(Term { kin: :cousin(1, 0) }) == [1, 1]
  expect option_counts(Term { kin: :cousin(1, 1), ways: 3 }) == [1, 2, 2, 2]
  expect option_counts(Term { kin: :uncle(1), sex: :male }) == [1, 1, 2]
}

test "a half sibling has one of a person's parents, and lacks the other" {
  way = Way { fact: 0, word: 0, number: 0 }
  (from, to) = (Part.on_route(way, 0), Part.on_route(way, 1))
  [:parent(shared, _), _, :parent(other, _), _] =
    of_move(way, 0, :half_sibling) else panic("expected two parents")
  expect shared != other
  expect of_move(way, 0, :half_sibling)
    == [:parent(shared, from), :parent(shared, to), :parent(other, from), :not_parent(other, to)]
}
