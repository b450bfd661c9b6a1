import ./ink { ink }
import ./kin { Kin, Tie }
import ./samples { Sample, sample_tree }
import ./tree { Person, Sex }

// The trees that every way of making the choices leads to.
fn trees_from(take draft: Draft, before: Tree) -> List<Tree> {
  draft.sketch.settle() catch _ { return [] }
  choice = draft.choices().first() else return [ink(draft.sketch, before)]
  var trees = List<Tree>()
  for option in 0..draft.option_count(choice) {
    var next = copy draft
    next.choose(choice, option) catch _ { continue }
    trees.append(trees_from(next, before))
  }

  trees
}

test "every word is drawn so that it holds, in each of its readings" {
  kin: Kin =
    each(:spouse, :ancestor(2), :descendant(2), :sibling, :uncle(1), :nephew(2), :cousin(1, 1))
  term = Term { kin, tie: each(Tie.all), sex: each(Sex.all) }
  fact = Fact.related(0, 1, [term])
  var draft = Draft.new(2, Set.of([0, 1]))
  draft.add(fact)
  trees = trees_from(draft, Tree { people: [Person {}, Person {}] })
  expect trees.size >= term.readings().size
  expect trees.all(tree => tree.is_sound() and fact.holds(tree))
}

test "a cousin can be one twice over, but not three times" {
  ways = each(2, 3)
  fact = Fact.related(0, 1, [Term { kin: :cousin(1, 0), ways }])
  var draft = Draft.new(2, Set.of([0, 1]))
  draft.add(fact)
  trees = trees_from(draft, Tree { people: [Person {}, Person {}] })
  expect trees.is_empty() == (ways == 3) and trees.all(tree => fact.holds(tree))
}

test "a pinned relationship keeps its people, and no others" {
  (before, eve, hal) = (sample_tree(), Sample.eve.id(), Sample.hal.id())
  chain: List<Term> = [Term { kin: :sibling, tie: :half }]
  var draft = Draft.new(before.people.size, Set.of([eve, hal]))
  draft.pin(before, chain, Fact.related(hal, eve, chain).routes(before) else [])
  [tree] = trees_from(draft, before) else panic("expected one tree")
  expect Sample.all.filter(who => tree.has_relatives(who.id())) == [:bea, :dan, :gus, :eve, :hal]
  expect tree.people[eve].parents == before.people[eve].parents
}
