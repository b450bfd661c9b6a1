// The first few are named, and the rest could be anybody.
const ann = Part.named(0)
const bob = Part.named(1)
const cy = Part.named(2)
const x = Part.stop(0, 0)
const y = Part.stop(0, 1)
const z = Part.stop(0, 2)

fn deduce(given: [Clue]) -> Deduction {
  var deduction = Deduction()
  deduction.assume(given)
  deduction
}

// Expects the clues to be absurd, in either order, though they aren't without any one of them.
fn expect_absurd(given: [Clue]) {
  expect deduce(given) fails Absurd {}
  expect deduce(given.reversed()) fails Absurd {}
  for at in 0..given.size { expect deduce(given[..at] + given[at + 1..]) succeeds }
}

test "two named people stay two" { expect_absurd([:same(x, ann), :same(x, y), :same(bob, y)]) }

test "nobody has both sexes" {
  expect_absurd([:sex(x, :female), :same(x, y), :sex(y, :male)])
  expect_absurd([:opposite_sexes(x, y), :opposite_sexes(y, z), :opposite_sexes(z, x)])
}

test "siblings have one mother between them" {
  expect_absurd([
    :parent(ann, x),
    :sex(ann, :female),
    :siblings(x, y),
    :parent(bob, y),
    :sex(bob, :female),
  ])
}

test "two parents leave a choice until their sexes are known" {
  var deduction = deduce([:parent(x, cy), :parent(y, cy)])
  expect deduction.open_choices() == [same_or_opposite(x, y)]
  deduction.assume(same_or_opposite(x, y).options[each(0, 1)])
  expect deduction.open_choices().is_empty()
}

test "nobody is their own ancestor, even by way of a sibling" {
  expect_absurd([:parent(x, y), :parent(y, z), :parent(z, x)])
  expect_absurd([:parent(x, y), :siblings(y, z), :parent(z, x)])
}

test "a parent is at least 16 years older" {
  expect_absurd([:parent(x, y), :gap(Gap { earlier: :birth(y), years: -15, later: :birth(x) })])
  _ = deduce([:parent(x, y), :gap(Gap { earlier: :birth(y), years: -16, later: :birth(x) })])
}

test "nobody is their own sibling, or their own stepparent's child" {
  expect_absurd([:siblings(x, y), :same(x, y)])
  expect_absurd([:parent(ann, x), :siblings(x, y), :not_parent(ann, y)])
}

test "nobody marries closer than a cousin, or has a child by such a relative" {
  expect_absurd([:married(x, y), :same(x, y)])
  expect_absurd([:married(x, y), :parent(x, z), :parent(z, y)])
  expect_absurd([:married(x, y), :siblings(x, z), :parent(z, y)])
  expect_absurd([:married(x, y), :parent(z, x), :parent(z, y)])
  expect_absurd([:parent(x, z), :parent(y, z), :opposite_sexes(x, y), :siblings(x, y)])
  _ = deduce([:married(x, y), :parent(ann, x), :parent(bob, y), :siblings(ann, bob)])
}

test "one route doesn't count as two" {
  (first, second) = (Way { fact: 0, word: 0, number: 0 }, Way { fact: 0, word: 0, number: 1 })
  expect_absurd([
    :makes(first, [:spouse]),
    :makes(second, [:spouse]),
    :same(:on_route(first, 0), :on_route(second, 0)),
    :same(:on_route(first, 1), :on_route(second, 1)),
  ])
}
