// People 0 to 3 are named, and 4 to 7 aren't.
fn eight_people() -> Sketch {
  var sketch = Sketch()
  for id in 0..8 { sketch.add_person(id < 4) }
  sketch
}

test "a child's two mothers are one woman, and then the fathers are one man" {
  var sketch = eight_people()
  sketch.add_birth(0, (4, 5))
  sketch.add_birth(0, (6, 1))
  sketch.settle()
  expect sketch.open_births() == 1

  sketch.set_sex(4, :female)
  sketch.set_sex(1, :female)
  sketch.settle()
  expect sketch.open_births() == 0 and sketch.parents_of(0) == (1, 5) and sketch.who(6) == 5
}

test "two named people stay two" {
  var sketch = eight_people()
  sketch.merge(4, 1)
  expect sketch.merge(2, 4) fails :same_person(1, 2)
}

test "three people can't each have a child with both of the others" {
  var sketch = eight_people()
  sketch.add_birth(4, (0, 1))
  sketch.add_birth(5, (1, 2))
  expect sketch.add_birth(6, (2, 0)) fails :wrong_sex
}

test "a merge can't make anyone their own ancestor" {
  var sketch = eight_people()
  sketch.add_birth(0, (1, 4))
  sketch.add_birth(1, (5, 6))
  sketch.merge(5, 0)
  expect sketch.settle() fails :own_ancestor
}

test "nobody marries a relative closer than a cousin" {
  var sketch = eight_people()
  sketch.add_birth(0, (4, 5))
  sketch.add_birth(1, (4, 6))
  sketch.add_birth(2, (1, 7))
  sketch.settle()
  sketch.marry(0, each(0, 1, 2, 4))
  expect sketch.settle() fails :too_close
}

test "half siblings don't become full ones" {
  var sketch = eight_people()
  sketch.add_birth(0, (4, 5))
  sketch.add_birth(1, (6, 4))
  sketch.keep_apart(each(Apart.not_full_siblings(0, 1), :not_parent(6, 0), :people([4, 5], [4, 6])))
  sketch.settle()
  sketch.merge(5, 6)
  expect sketch.settle() fails :not_apart(_)
}

test "a parent is at least 16 years older" {
  var sketch = eight_people()
  sketch.add_birth(0, (1, 2))
  sketch.add_gap(:birth(0), -16, :birth(1))
  sketch.settle()
  expect sketch.year(:birth(0)) - sketch.year(:birth(1)) == 16

  sketch.add_gap(:birth(0), -15, :birth(2))
  expect sketch.settle() fails :dates
}
