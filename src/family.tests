import ./facts { Fact }
import ./kin { Term }
import ./scandal
import ./sketch { Snag }
import ./tree { Sex }

const mother = Term { kin: :ancestor(1), sex: :female }
const parent = Term { kin: :ancestor(1) }
const sibling = Term { kin: :sibling }
const half_sibling = Term { kin: :sibling, tie: :half }
const spouse = Term { kin: :spouse }
const cousin = Term { kin: :cousin(1, 0) }

fn related(subject: Id, anchor: Id, term: Term) -> Fact { :related(subject, anchor, [term]) }

// A family of six named people, which has accepted each of these facts.
fn family_of(accepted: [Fact]) -> Family {
  var family = Family(List.filled(6, Person {}))
  for fact in accepted { expect family.consider([], [fact]) is :accepted(_) }
  family
}

fn refusal(statements: List<Int>, snag: Snag) -> Verdict {
  :refused(Conflict { statements, snags: [snag] })
}

test "nobody becomes their own ancestor, and only the line between is cited" {
  var family = family_of([related(1, 0, parent), related(3, 0, cousin), related(2, 1, parent)])
  expect family.consider([], [related(0, 2, parent)]) == refusal([0, 2], :own_ancestor)
  expect family.consider([], [related(0, 0, parent)]) == refusal([], :own_ancestor)
}

test "a parent is older than their child" {
  var family = family_of([:older(0, 1), :born(2, 1900), :born(3, 1915), :aged(4, 15), :pictured(5)])
  expect family.consider([], [related(1, 0, parent)]) == refusal([0], :dates)
  expect family.consider([], [related(2, 3, parent)]) == refusal([1, 2], :dates)
  expect family.consider([], [related(4, 5, parent)]) == refusal([3, 4], :dates)
}

test "nobody has two mothers, and a half sibling isn't a full one" {
  var family = family_of([related(1, 0, mother), related(3, 0, half_sibling)])
  expect family.consider([], [related(2, 0, mother)]) == refusal([0], :same_person(1, 2))
  expect family.consider([], [related(3, 0, sibling)]) is :refused(Conflict { statements: [1], .. })
}

test "a guess gives way to a statement" {
  // Whichever parent the half siblings were thought to share, either can turn out to be the one.
  shared = each(1, 2)
  _ = family_of([
    related(1, 0, mother),
    related(2, 0, parent),
    related(3, 0, half_sibling),
    related(shared, 3, parent),
    related(4, 3, parent),
  ])
}

test "a newcomer joins the tree only if the statement is accepted" {
  var family = family_of([])
  expect family.consider([Person {}], [related(6, 6, spouse)]) == refusal([], :too_close)
  expect family.tree.people.size == 6
  expect family.consider([Person {}], [related(6, 0, spouse)]) is :accepted(_)
  expect family.tree.are_married(0, 6)
}

test "running out of patience isn't mistaken for a conflict" {
  var family = family_of([related(1, 0, cousin)])
  expect family.consider([], [related(2, 0, cousin)], patience: 30) == :baffled([])
}

test "a refusal that the inquest has no patience for isn't passed off as certain" {
  impasse = Impasse { conflict: Conflict { statements: [], snags: [:too_close] }, without: [] }
  claimed: Statement = [related(1, 0, Term { ..cousin, ways: 3 })]
  expect family_of([]).confirm(impasse, claimed, none, 10) == :baffled([])
  expect family_of([]).confirm(impasse, claimed, none, fit.patience) == :refused(impasse.conflict)
}

test "an example only shows that there's room if it's sound, and has every statement" {
  family = family_of([related(1, 0, parent)])
  new: Statement = [related(2, 0, spouse)]
  both = family_of([related(1, 0, parent), related(2, 0, spouse)]).tree
  expect family.has_room(Example { tree: both }, [0], new, none)
  unsound = Tree { ..both, marriages: both.marriages + [(0, 1)] }
  for tree in [family.tree, family_of(new).tree, unsound] {
    expect not family.has_room(Example { tree }, [0], new, none)
  }
}

fn invented(family: Family) -> Int {
  List
    .filled_by(family.tree.people.size, id => id)
    .count(id => id >= 6 and family.tree.has_relatives(id))
}

test "another cousin is the first one's sibling, so nobody more is invented" {
  one = family_of([related(1, 0, cousin)])
  two = family_of([related(1, 0, cousin), related(2, 0, cousin)])
  expect invented(one) == 6 and invented(two) == 6
  expect related(2, 1, sibling).holds(two.tree)
}

test "a known spouse is the children's other parent" {
  family = family_of([related(1, 0, mother), related(2, 1, spouse), related(1, 3, mother)])
  expect invented(family) == 0 and related(3, 0, sibling).holds(family.tree)
}

test "a half sibling takes one second marriage, and the next takes no more" {
  family = family_of([related(1, 0, half_sibling), related(2, 0, half_sibling)])
  expect invented(family) == 3 and scandal.total(family.tree) == 2
}

test "a known uncle is a cousin's parent, on whichever side he is" {
  side: Sex = each(Sex.all)
  uncle = Fact.related(1, 0, [Term { ..parent, sex: side }, sibling])
  family = family_of([uncle, related(2, 0, cousin)])
  expect family.tree.is_parent(1, 2)
}

test "a cousin twice over is no scandal" {
  expect scandal.total(family_of([related(1, 0, Term { ..cousin, ways: 2 })]).tree) == 0
}

test "two of someone's cousins who marry are put on opposite sides" {
  family = family_of([related(1, 0, cousin), related(2, 0, cousin), related(1, 2, spouse)])
  expect scandal.total(family.tree) == 0
}

test "a guess is taken back when it would cost a second marriage" {
  // 1 is taken for the parent of cousin 2, until 2 turns out to have other parents.
  family = family_of([
    related(2, 0, cousin),
    related(1, 0, Term { kin: :uncle(1) }),
    related(3, 1, spouse),
    related(4, 2, parent),
    related(5, 4, spouse),
  ])
  expect scandal.total(family.tree) == 0
}

test "an invented person who gets a name is reported, and the others keep their ids" {
  var family = family_of([related(1, 0, sibling)])
  parents = family.tree.people[0].parents else panic("siblings have parents")
  expect family.consider([], [related(2, 0, mother)])
    == :accepted(Map.of_pairs([(parents.mother, 2)]))
  expect family.tree.parents(0) == [2, parents.father] and family.tree.people.size == 8
}

test "invented people outlast a change of mind about the statement that they came from" {
  // The half siblings were thought to share one parent, and now it has to be the other.
  var family = family_of([related(1, 0, half_sibling), related(2, 0, mother)])
  before = copy family.tree
  is_shared = before.is_parent(2, 1)
  expect family.consider([], [related(if is_shared { 3 } else { 2 }, 1, mother)]) is :accepted(_)
  expect family.tree.parents(0) == before.parents(0)
}

// The family once the statement at this position has been taken back.
fn without(at: Int, accepted: [Fact]) -> Family {
  var family = family_of(accepted)
  family.strike(at)
  _ = family.refit(
    [[accepted[at]]],
    Map.of(family.statements.flatten().flat_map(fact => fact.people()), id => (id, none)),
  )
  family
}

test "a statement that's taken back stands in nobody's way, and the rest keep their positions" {
  var family = without(0, [related(1, 0, sibling), related(2, 1, spouse)])
  expect invented(family) == 0 and family.tree.marriages == [(1, 2)]
  expect family.consider([], [related(1, 0, spouse)]) is :accepted(_)
  expect family.consider([], [related(1, 2, sibling)]) == refusal([1], :too_close)
}

test "somebody who stays gives up a place that only the statement gave them" {
  family = without(0, [related(1, 0, mother), related(2, 0, sibling), :born(1, 1900)])
  expect not family.tree.has_relatives(1) and family.tree.people[1].sex is none
  expect invented(family) == 2
}

test "two families that only the statement joined come apart" {
  pairs: List<Fact> = [:pictured(0), related(1, 0, sibling), related(3, 2, sibling)]
  family = without(3, pairs + [related(2, 0, sibling)])
  expect invented(family) == 4 and kin.parents_in_common(family.tree, 0, 2) == 0
  expect family.tree.parents(0) == family_of(pairs).tree.parents(0)
}

test "an invention gives way to a known relative whom only the statement ruled out" {
  said: List<Fact> = [related(1, 0, spouse), related(0, 2, parent), :older(2, 3), :older(3, 1)]
  expect invented(family_of(said)) == 1
  family = without(each(2, 3), said)
  expect invented(family) == 0 and family.tree.is_parent(1, 2)
}

test "a statement that's true in two ways keeps the one that the others need" {
  side: Sex = each(Sex.all)
  nephew = Fact.related(1, 0, [Term { ..parent, sex: side }, sibling, Term { kin: :descendant(1) }])
  family = without(1, [related(1, 0, cousin), related(1, 0, Term { ..cousin, ways: 2 }), nephew])
  expect invented(family) == 6
}

test "a guess is taken back when only the statement made it a scandal" {
  // 1 and 2 are first cousins through their mothers, until they needn't both be 0's that way.
  by_mother: List<Term> = [mother, sibling, Term { kin: :descendant(1) }]
  said = [
    Fact.related(1, 0, by_mother),
    related(2, 0, cousin),
    Fact.related(2, 0, by_mother),
    related(1, 2, spouse),
  ]
  expect scandal.total(family_of(said).tree) == 5
  expect scandal.total(without(2, said).tree) == 0
}
