import ./tree { Person }

test "Vi never runs out of names, and never uses one that's taken" {
  var rng = random.new(1), cast = Cast(edit rng)
  tree = Tree { people: List.filled(500, Person { sex: :female }) }
  cast.christen(0, "maud")
  names = List.filled_by(500, id => cast.name(tree, id))
  expect names[0] == "Maud" and Set.of(names).size == 500
  expect names.all(name => lore.seems(name) == :female)
  expect cast.find("MAUD") == 0 and cast.find(names[499]) == 499
}

expect listed(["a", "b", "c"]) == "a, b and c" and listed(["a"]) == "a"
