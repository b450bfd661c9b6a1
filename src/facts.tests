import ./samples { Sample, sample_tree }

fn holds(fact: Fact) -> Bool { fact.holds(sample_tree()) }

test "each kind of fact is true of the right people only" {
  (bea, eve, ed) = (Sample.bea.id(), Sample.eve.id(), Sample.ed.id())
  parent: List<Term> = [Term { kin: :ancestor(1) }]
  expect holds(:related(bea, eve, parent)) and not holds(:related(eve, bea, parent))
  expect holds(:sex(ed, :male)) and not holds(:sex(eve, :male))
  expect holds(:older(bea, eve)) and not holds(:older(ed, eve))
  expect holds(:same_age(ed, eve)) and not holds(:same_age(bea, eve))
  expect holds(:born(eve, 1900)) and not holds(:born(eve, 1901))
  expect holds(:aged(eve, 20)) and not holds(:aged(eve, 21))
  expect holds(:pictured(eve)) and not holds(:pictured(99))
}

test "nobody is pictured before they're born" {
  expect not Fact.pictured(Sample.hal.id()).holds(Tree { ..sample_tree(), taken: 1909 })
}
