// Whole evenings of generated remarks, judged by the definitions in hidden.tests.
import random
import ./family { Family }
import ./hidden { Remark, any_remark, hidden_family, true_remark }
import ./scandal
import ./tree { Person }

pub fn strangers(count: Int) -> Family { Family(List.filled(count, Person {})) }

fn accepts_all(people: Int, remarks: [Remark]) -> Bool {
  var family = strangers(people)
  for remark in remarks {
    verdict = family.consider([], remark.facts())
    expect verdict is not :baffled(_)
    if verdict is :refused(_) { return false }
  }

  true
}

test "nothing that's true of a real family is refused, and all of it stays true" {
  var rng = random.new(each(0..40))
  real = hidden_family(edit rng, 18, is_respectable: false)
  var family = strangers(real.people.size), said = List<Remark>()
  for _ in 0..25 {
    remark = true_remark(edit rng, real)
    expect family.consider([], remark.facts()) is :accepted(_)
    said.push(remark)
    expect said.all(each => each.is_true(family.tree))
  }
}

test "the statements that are cited rule a remark out, and each of them is needed" {
  var rng = random.new(each(0..40)), family = strangers(8), said = List<Remark>()
  for _ in 0..20 {
    remark = any_remark(edit rng, 8)
    match family.consider([], remark.facts()) {
      :accepted(_) => said.push(remark)
      :refused(conflict) => {
        cited = conflict.statements.map(at => said[at])
        expect not accepts_all(8, [remark] + cited)
        for at in 0..cited.size {
          expect accepts_all(8, [remark] + cited[..at] + cited[at + 1..])
        }
      }
      :baffled(_) => panic("Vi was baffled")
    }

    expect said.all(each => each.is_true(family.tree))
  }
}

test "ten remarks about a respectable family need no scandal" {
  var rng = random.new(each(0..40))
  real = hidden_family(edit rng, 15, is_respectable: true)
  var family = strangers(real.people.size)
  for _ in 0..10 {
    expect family.consider([], true_remark(edit rng, real).facts()) is :accepted(_)
  }

  expect scandal.total(family.tree) == 0
}

test "the most tangled of 400 generated evenings doesn't baffle Vi" {
  var rng = random.new(287), family = strangers(8)
  for _ in 0..20 {
    expect family.consider([], any_remark(edit rng, 8).facts(), patience: 2_000_000)
      is not :baffled(_)
  }
}
