import ./samples { Sample, sample_tree }

fn is_sound_with_marriage(a: Sample, b: Sample) -> Bool {
  var tree = sample_tree()
  tree.marriages.push((a.id(), b.id()))
  tree.is_sound()
}

expect sample_tree().is_sound()

test "a parent is at least 16 years older" {
  var tree = sample_tree()
  tree.people[Sample.eve.id()].born = Sample.bea.born + 16
  expect tree.is_sound()
  tree.people[Sample.eve.id()].born -= 1
  expect not tree.is_sound()
}

test "a tree with a loop isn't sound" {
  var tree = sample_tree()
  tree.people[Sample.ada.id()].parents = Parents {
    mother: Sample.bea.id(),
    father: Sample.dan.id(),
  }

  expect not tree.is_sound()
}

test "parents are a married woman and man who are in the tree" {
  (mother, father) = each(
    (Sample.dan.id(), Sample.bea.id()),
    (Sample.ivy.id(), Sample.dan.id()),
    (Sample.bea.id(), 99),
  )
  var tree = sample_tree()
  tree.people[Sample.eve.id()].parents = Parents { mother, father }
  expect not tree.is_sound()
}

test "cousins may marry, and nobody closer" {
  expect is_sound_with_marriage(:ed, :flo) and is_sound_with_marriage(:ed, :joy)
  close: Sample = each(:eve, :ed, :hal, :dan, :abe, :bob)
  expect not is_sound_with_marriage(:eve, close) and not is_sound_with_marriage(close, :eve)
}
