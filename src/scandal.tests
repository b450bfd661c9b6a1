import ./samples { Sample, sample_tree }

fn scandals_added_by(a: Sample, b: Sample) -> List<Scandal> {
  var tree = sample_tree()
  tree.marriages.push((a.id(), b.id()))
  scandals(tree).filter(scandal => not scandals(sample_tree()).has(scandal))
}

test "second marriages count, and a double wedding doesn't" {
  expect scandals(sample_tree()) == [:remarried(Sample.bea.id(), 2), :remarried(Sample.gus.id(), 2)]
  expect total(sample_tree()) == 4
}

test "cousins who marry" {
  expect scandals_added_by(:ed, :flo) == [:cousins_married(Sample.ed.id(), Sample.flo.id(), false)]
  expect scandals_added_by(:ed, :joy) == []
}

test "a man who marries his wife's daughter" {
  (gus, bea, eve) = (Sample.gus.id(), Sample.bea.id(), Sample.eve.id())
  expect scandals_added_by(:gus, :eve)
    == [:remarried(gus, 3), :married_two_generations(gus, bea, eve)]
}
