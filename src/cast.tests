import ./tree { Person }

test "Vi never runs out of names, and never uses one that's taken" {
  var rng = random.new(1), cast = Cast(edit rng)
  tree = Tree { people: List.filled(500, Person { sex: :female }) }
  cast.christen(0, "maud")
  names = List.filled_by(500, id => cast.name(tree, id))
  expect names[0] == "Maud" and Set.of(names).size == 500
  expect names.all(name => lore.seems(name) == :female)
  expect cast.find("MAUD") == 0 and cast.find(names[499]) == 499
}

test "a name keeps its place in the order when it's handed on, and not when it's used afresh" {
  var rng = random.new(1), cast = Cast(edit rng)
  for id, name in ["Tom", "Maud", "Basil"] { cast.christen(id, name) }
  cast.hand_on(1, 7)
  _ = cast.forget(0)
  cast.christen(8, "tom")
  expect Cast(edit rng).lost_since(cast) == ["Maud", "Basil", "Tom"]
  expect cast.lost_since(cast) == []
}
