// Generated evenings with one remark taken back, judged by the definitions in hidden.tests.
import random
import ./family { Family }
import ./fit { strangers }
import ./hidden { Remark, any_remark }
import ./tree { Person }

// An evening of random remarks, one of which has then been taken back, and those that stand.
fn after_taking_back(seed: Int, length: Int) -> (Family, List<Remark>) {
  var rng = random.new(seed), family = strangers(10), said = List<Remark>()
  while said.size < length {
    remark = any_remark(edit rng, 10)
    if family.consider([], remark.facts()) is :accepted(_) { said.push(remark) }
  }

  at = rng.below(said.size)
  gone = said.remove(at)
  family.strike(at)
  _ = family.refit([gone.facts()], Map.of(List<Id>.filled_by(10, id => id), id => (id, none)))
  (family, said)
}

test "after a remark is taken back, the rest are true, and need everybody and every tie" {
  (family, said) = after_taking_back(each(0..60), 8)
  tree = family.tree
  expect said.all(remark => remark.is_true(tree))
  for id, person in tree.people {
    expect id < 10 or tree.has_relatives(id) or person == Person {}
    if person.parents is none { continue }
    var orphaned = copy tree
    orphaned.people[id].parents = none
    expect not said.all(remark => remark.is_true(orphaned))
  }

  for couple in tree.marriages {
    parted = Tree { ..tree, marriages: tree.marriages.filter(other => other != couple) }
    expect not parted.is_sound() or not said.all(remark => remark.is_true(parted))
  }
}

test "taking a remark back leaves no more scandal than if it had never been made" {
  (family, said) = after_taking_back(each(0..100), 5)
  var fresh = strangers(10)
  for remark in said { expect fresh.consider([], remark.facts()) is :accepted(_) }
  expect scandal.total(family.tree) <= scandal.total(fresh.tree)
}
