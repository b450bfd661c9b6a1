// Whole evenings of generated remarks, judged by the definitions in hidden.tests.
import random
import ./family { Family }
import ./hidden { Remark, any_remark, hidden_family, true_remark }
import ./scandal
import ./tree { Person }

fn strangers(count: Int) -> Family { Family(List.filled(count, Person {})) }

fn accepts_all(people: Int, remarks: [Remark]) -> Bool {
  var family = strangers(people)
  for remark in remarks {
    verdict = family.consider([], remark.facts())
    expect verdict is not :baffled(_)
    if verdict is :refused(_) { return false }
  }

  true
}

test "nothing that's true of a real family is refused, and all of it stays true" {
  var rng = random.new(each(0..40))
  real = hidden_family(edit rng, 18, is_respectable: false)
  var family = strangers(real.people.size), said = List<Remark>()
  for _ in 0..25 {
    remark = true_remark(edit rng, real)
    expect family.consider([], remark.facts()) is :accepted(_)
    said.push(remark)
    expect said.all(each => each.is_true(family.tree))
  }
}

test "the statements that are cited rule a remark out, and each of them is needed" {
  var rng = random.new(each(0..40)), family = strangers(8), said = List<Remark>()
  for _ in 0..20 {
    remark = any_remark(edit rng, 8)
    match family.consider([], remark.facts()) {
      :accepted(_) => said.push(remark)
      :refused(conflict) => {
        cited = conflict.statements.map(at => said[at])
        expect not accepts_all(8, [remark] + cited)
        for at in 0..cited.size {
          expect accepts_all(8, [remark] + cited[..at] + cited[at + 1..])
        }
      }
      :baffled(_) => panic("Vi was baffled")
    }

    expect said.all(each => each.is_true(family.tree))
  }
}

test "ten remarks about a respectable family need no scandal" {
  var rng = random.new(each(0..40))
  real = hidden_family(edit rng, 15, is_respectable: true)
  var family = strangers(real.people.size)
  for _ in 0..10 {
    expect family.consider([], true_remark(edit rng, real).facts()) is :accepted(_)
  }

  expect scandal.total(family.tree) == 0
}

test "the most tangled of 400 generated evenings doesn't baffle Vi" {
  var rng = random.new(287), family = strangers(8)
  for _ in 0..20 {
    expect family.consider([], any_remark(edit rng, 8).facts(), patience: 2_000_000)
      is not :baffled(_)
  }
}

// An evening of random remarks, one of which has then been taken back, and those that stand.
fn after_taking_back(seed: Int, length: Int) -> (Family, List<Remark>) {
  var rng = random.new(seed), family = strangers(10), said = List<Remark>()
  while said.size < length {
    remark = any_remark(edit rng, 10)
    if family.consider([], remark.facts()) is :accepted(_) { said.push(remark) }
  }

  at = rng.below(said.size)
  gone = said.remove(at)
  family.strike(at)
  _ = family.refit([gone.facts()], Map.of(List<Id>.filled_by(10, id => id), id => (id, none)))
  (family, said)
}

test "after a remark is taken back, the rest are true, and need everybody and every tie" {
  (family, said) = after_taking_back(each(0..60), 8)
  tree = family.tree
  expect said.all(remark => remark.is_true(tree))
  for id, person in tree.people {
    expect id < 10 or tree.has_relatives(id) or person == Person {}
    if person.parents is none { continue }
    var orphaned = copy tree
    orphaned.people[id].parents = none
    expect not said.all(remark => remark.is_true(orphaned))
  }

  for couple in tree.marriages {
    parted = Tree { ..tree, marriages: tree.marriages.filter(other => other != couple) }
    expect not parted.is_sound() or not said.all(remark => remark.is_true(parted))
  }
}

test "taking a remark back leaves no more scandal than if it had never been made" {
  (family, said) = after_taking_back(each(0..100), 5)
  var fresh = strangers(10)
  for remark in said { expect fresh.consider([], remark.facts()) is :accepted(_) }
  expect scandal.total(family.tree) <= scandal.total(fresh.tree)
}
