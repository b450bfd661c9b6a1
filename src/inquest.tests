import random
import ./family { Family }
import ./hidden { any_remark, hidden_family, true_remark }
import ./kin { Term }
import ./tree { Person }

const plenty = 10_000_000

fn cousins(degree: Int, ways: Int) -> List<Fact> {
  [:related(0, 1, [Term { kin: :cousin(degree, 0), ways }])]
}

expect examine(cousins(1, 2), plenty) == :conceivable
expect examine(cousins(1, 3), plenty) == :impossible
expect examine(cousins(1, 3), 50) == :undecided
expect examine([], plenty) == :conceivable

test "a stranger may be somebody who is named, unless the facts tell them apart" {
  mother: List<Term> = [Term { kin: :ancestor(1), sex: :female }]
  two_mothers: List<Fact> = [:related(1, 0, mother), :related(2, 0, mother)]
  expect examine(two_mothers, plenty) == :impossible
  expect examine(two_mothers, plenty, stranger: 2) == :conceivable
  expect examine(two_mothers + [Fact.older(1, 2)], plenty, stranger: 2) == :impossible
}

test "what's true of a real family is conceivable" {
  var rng = random.new(each(0..20))
  real = hidden_family(edit rng, 18, is_respectable: false)
  facts = List.filled_by(6, _ => true_remark(edit rng, real).facts()).flatten()
  expect examine(facts, plenty) == :conceivable
}

test "the inquest and the search agree on remarks about a few people" {
  var rng = random.new(each(0..100)), family = Family(List.filled(3, Person {}))
  for _ in 0..5 {
    facts = any_remark(edit rng, 3).facts()
    finding = examine(family.statements.flatten() + facts, plenty)
    is_accepted = family.consider([], facts) is :accepted(_)
    expect finding == if is_accepted { :conceivable } else { :impossible }
  }
}
