import random
import ./hidden { Word, hidden_family }
import ./samples { Sample, sample_tree }

fn relatives_of(who: Sample, chain: [Term]) -> Text {
  relatives(sample_tree(), who.id(), chain)
    .keys()
    .sorted()
    .map(id => "{Sample.all[id].name}")
    .join(" ")
}

test "blood relatives" {
  expect relatives_of(:eve, [Term { kin: :ancestor(1), sex: :female }]) == "bea"
  expect relatives_of(:eve, [Term { kin: :ancestor(2) }]) == "ada abe cora cy"
  expect relatives_of(:ada, [Term { kin: :descendant(2), sex: :male }]) == "ed hal"
  expect relatives_of(:eve, [Term { kin: :sibling }]) == "ed"
  expect relatives_of(:eve, [Term { kin: :sibling, tie: :half }]) == "hal"
  expect relatives_of(:flo, [Term { kin: :cousin(1, 0) }]) == "eve ed hal"
  expect relatives_of(:flo, [Term { kin: :cousin(1, 1) }]) == ""
}

test "a cousin twice over is a cousin on both sides" {
  expect relatives_of(:flo, [Term { kin: :cousin(1, 0), ways: 2 }]) == "eve ed"
}

test "a marriage that's listed twice is only one way of being related" {
  var tree = sample_tree()
  tree.marriages.push((Sample.dan.id(), Sample.bea.id()))
  expect relatives(tree, Sample.dan.id(), [Term { kin: :spouse, ways: 2 }]).is_empty()
}

test "an uncle or a nephew may be one by marriage" {
  expect relatives_of(:flo, [Term { kin: :uncle(1), sex: :male }]) == "dan gus"
  expect relatives_of(:gus, [Term { kin: :nephew(1) }]) == "flo"
}

test "in-laws and step relatives" {
  expect relatives_of(:gus, [Term { kin: :ancestor(1), tie: :in_law }]) == "ada abe"
  expect relatives_of(:ada, [Term { kin: :descendant(1), tie: :in_law }]) == "dot dan gus"
  expect relatives_of(:bob, [Term { kin: :sibling, tie: :in_law }]) == "dan gus"
  expect relatives_of(:eve, [Term { kin: :ancestor(1), tie: :step }]) == "gus"
  expect relatives_of(:gus, [Term { kin: :descendant(1), tie: :step }]) == "eve ed"
  expect relatives_of(:eve, [Term { kin: :sibling, tie: :step }]) == "joy"
}

test "a chain takes each word in turn" {
  expect relatives_of(:joy, [Term { kin: :sibling, tie: :half }, Term { kin: :ancestor(1) }])
    == "bea gus"
}

expect Term { kin: :ancestor(1), tie: :half }.readings().is_empty()

// Every proof takes `Term.readings` on trust. So here are the words again, in terms of generations
// and with no walks. Each function says whether `a` is that relative of `b`.

fn forebears(tree: Tree, id: Id, generations: Int) -> List<Id> {
  if generations == 0 { return [id] }
  tree.parents(id).flat_map(parent => forebears(tree, parent, generations - 1))
}

fn descend_from_siblings(tree: Tree, a: Id, up_a: Int, b: Id, up_b: Int, shared: Int) -> Bool {
  forebears(tree, a, up_a).any(x => forebears(tree, b, up_b).any(y => {
    x != y and tree.parents(x).count(parent => tree.parents(y).has(parent)) == shared
  }))
}

// `shared` is 1 for a half relative, and otherwise 2.
fn is_by_blood(tree: Tree, a: Id, kin: Kin, b: Id, shared: Int = 2) -> Bool {
  match kin {
    :spouse => false
    :ancestor(n) => shared == 2 and forebears(tree, b, n).has(a)
    :descendant(n) => is_by_blood(tree, b, :ancestor(n), a, shared)
    :sibling => descend_from_siblings(tree, a, 0, b, 0, shared)
    :uncle(n) => descend_from_siblings(tree, a, 0, b, n, shared)
    :nephew(n) => descend_from_siblings(tree, a, n, b, 0, shared)
    :cousin(degree, removed) => descend_from_siblings(tree, a, degree, b, degree + removed, shared)
      or descend_from_siblings(tree, a, degree + removed, b, degree, shared)
  }
}

fn stepparents(tree: Tree, id: Id) -> List<Id> {
  tree.parents(id).flat_map(parent => tree.spouses(parent)).filter(x => not tree.is_parent(x, id))
}

fn is_step(tree: Tree, a: Id, kin: Kin, b: Id) -> Bool {
  match kin {
    :ancestor(n) => stepparents(tree, b).any(x => forebears(tree, x, n - 1).has(a))
      or (n > 1 and tree.parents(b).any(parent => is_step(tree, a, :ancestor(n - 1), parent)))
    :descendant(n) => is_step(tree, b, :ancestor(n), a)
    :sibling => Word.stepsibling.is_true(tree, a, b)
    else => false
  }
}

fn is_kin(tree: Tree, a: Id, kin: Kin, tie: Tie, b: Id) -> Bool {
  married_one = tree.spouses(a).any(spouse => is_by_blood(tree, spouse, kin, b))
  is_a_spouses = tree.spouses(b).any(spouse => is_by_blood(tree, a, kin, spouse))
  match tie {
    :plain if kin == :spouse => tree.are_married(a, b)
    :plain => is_by_blood(tree, a, kin, b)
      or (kin is :uncle(_) and married_one)
      or (kin is :nephew(_) and is_a_spouses)
    :half => is_by_blood(tree, a, kin, b, shared: 1)
    :step => is_step(tree, a, kin, b)
    :in_law =>
      (married_one and kin is not :ancestor(_)) or (is_a_spouses and kin is not :descendant(_))
  }
}

fn kinds_of_kin() -> List<Kin> {
  var kinds: List<Kin> = [:spouse, :sibling]
  for n in 1..=3 {
    kinds.append([:ancestor(n), :descendant(n), :uncle(n), :nephew(n)])
    kinds.append([:cousin(1, n - 1), :cousin(2, n - 1)])
  }

  kinds
}

test "every word, with every prefix, finds just the people that it should" {
  term = Term { kin: each(kinds_of_kin()), tie: each(Tie.all) }
  var is_ever_found = false
  for seed in 0..4 {
    var rng = random.new(seed)
    tree = hidden_family(edit rng, 90, is_respectable: false)
    everyone = List<Id>.filled_by(tree.people.size, id => id)
    for b in everyone {
      found = term.relatives(tree, b).keys().sorted()
      expect found == everyone.filter(a => is_kin(tree, a, term.kin, term.tie, b))
      if not found.is_empty() { is_ever_found = true }
    }
  }

  expect is_ever_found == term.exists()
}
