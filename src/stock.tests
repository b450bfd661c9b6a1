fn hat_and_ferret() -> Stock {
  var rng = random.new(1), stock = Stock(["who moved"], edit rng)
  stock.give(0, "in the hat")
  stock.give(1, "with the ferret")
  stock
}

test "somebody's words are only dealt once" {
  var stock = hat_and_ferret()
  expect stock.about(0) == "in the hat" and stock.about(2) == "who moved"
  expect stock.told.keys() == [0, 1, 2]
}

test "in a merge, words only go to somebody who has none" {
  var stock = hat_and_ferret()
  stock.merge(Map.of_pairs([(0, 1)]))
  expect stock.told == Map.of_pairs([(1, "with the ferret")])
  stock.merge(Map.of_pairs([(1, 2)]))
  expect stock.told == Map.of_pairs([(2, "with the ferret")])
}

test "an heir's own words give way, and with no heir the words are forgotten" {
  var stock = hat_and_ferret()
  stock.inherit(Map.of_pairs([(0, some(1))]))
  expect stock.told == Map.of_pairs([(1, "in the hat")])
  stock.inherit(Map.of_pairs([(1, none)]))
  expect stock.told.is_empty()
}
