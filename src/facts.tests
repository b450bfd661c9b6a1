import ./samples { Sample, sample_tree }

fn holds(fact: Fact) -> Bool { fact.holds(sample_tree()) }

test "each kind of fact is true of the right people only" {
  (bea, eve, ed) = (Sample.bea.id(), Sample.eve.id(), Sample.ed.id())
  parent: List<Term> = [Term { kin: :ancestor(1) }]
  expect holds(:related(bea, eve, parent)) and not holds(:related(eve, bea, parent))
  expect holds(:sex(ed, :male)) and not holds(:sex(eve, :male))
  expect holds(:older(bea, eve)) and not holds(:older(ed, eve))
  expect holds(:same_age(ed, eve)) and not holds(:same_age(bea, eve))
  expect holds(:born(eve, 1900)) and not holds(:born(eve, 1901))
  expect holds(:aged(eve, 20)) and not holds(:aged(eve, 21))
  expect holds(:pictured(eve)) and not holds(:pictured(99))
}

test "nobody is pictured before they're born" {
  expect not Fact.pictured(Sample.hal.id()).holds(Tree { ..sample_tree(), taken: 1909 })
}

test "a stranger is recast wherever they stand, and nobody else is" {
  chain: List<Term> = [Term { kin: :sibling }]
  (a, b) = each((7, 1), (1, 7), (7, 7), (1, 2))
  (c, d) = (if a == 7 { 3 } else { a }, if b == 7 { 3 } else { b })
  expect Fact.related(a, b, chain).recast(7, 3) == :related(c, d, chain)
  expect Fact.older(a, b).recast(7, 3) == :older(c, d)
  expect Fact.same_age(a, b).recast(7, 3) == :same_age(c, d)
  expect Fact.sex(a, :male).recast(7, 3) == :sex(c, :male)
  expect Fact.born(a, 1900).recast(7, 3) == :born(c, 1900)
  expect Fact.aged(a, 20).recast(7, 3) == :aged(c, 20)
  expect Fact.pictured(a).recast(7, 3) == :pictured(c)
}
