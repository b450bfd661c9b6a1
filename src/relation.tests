import random
import ./facts { Fact }
import ./hidden { Word, hidden_family }
import ./samples { Sample, sample_tree }
import ./words

fn described(subject: Sample, anchor: Sample) -> Text {
  relations(sample_tree(), subject.id(), anchor.id())
    .map(chain => words.spell_chain(chain))
    .join(", ")
}

test "single words" {
  expect described(:flo, :eve) == "cousin twice over"
  expect described(:hal, :eve) == "half brother"
  expect described(:ada, :flo) == "grandmother"
  expect described(:joy, :ed) == "stepsister"
  expect described(:dot, :eve) == "aunt, aunt by marriage"
  expect described(:eve, :eve) == ""
}

expect described(:joy, :flo) == "cousin's half sister"

// A hidden family has two founders, whose lines may never meet.
fn linked_to(tree: Tree, id: Id) -> Set<Id> {
  var linked = Set.of([id])
  for _ in tree.people {
    for other in 0..tree.people.size {
      close = tree.parents(other) + tree.spouses(other) + [other]
      if close.any(each => linked.has(each)) { linked.extend(close) }
    }
  }

  linked
}

test "every answer is true, and no everyday word is missed" {
  var rng = random.new(each(0..10))
  tree = hidden_family(edit rng, 20, is_respectable: false)
  for subject in 0..tree.people.size {
    linked = linked_to(tree, subject)
    for anchor in 0..tree.people.size {
      chains = relations(tree, subject, anchor)
      if subject != anchor { expect chains.is_empty() == not linked.has(anchor) }
      expect chains.all(chain => Fact.related(subject, anchor, chain).holds(tree))
      for word in Word.all {
        // An uncle by marriage is answered as one, but counts as an uncle in a statement.
        is_given = chains.any(
          chain => chain is [term]
            and term.kin == word.term.kin
            and term.ways >= word.term.ways
            and (term.tie == word.term.tie or (word is :uncle | :nephew and term.tie == :in_law))
        )
        if word.is_true(tree, subject, anchor) { expect is_given }
        if is_given and word is not :uncle | :nephew { expect word.is_true(tree, subject, anchor) }
      }
    }
  }
}
