import ./samples { Sample, sample_tree }

fn relatives_of(who: Sample, chain: [Term]) -> Text {
  relatives(sample_tree(), who.id(), chain)
    .keys()
    .sorted()
    .map(id => "{Sample.all[id].name}")
    .join(" ")
}

test "blood relatives" {
  expect relatives_of(:eve, [Term { kin: :ancestor(1), sex: :female }]) == "bea"
  expect relatives_of(:eve, [Term { kin: :ancestor(2) }]) == "ada abe cora cy"
  expect relatives_of(:ada, [Term { kin: :descendant(2), sex: :male }]) == "ed hal"
  expect relatives_of(:eve, [Term { kin: :sibling }]) == "ed"
  expect relatives_of(:eve, [Term { kin: :sibling, tie: :half }]) == "hal"
  expect relatives_of(:flo, [Term { kin: :cousin(1, 0) }]) == "eve ed hal"
  expect relatives_of(:flo, [Term { kin: :cousin(1, 1) }]) == ""
}

test "a cousin twice over is a cousin on both sides" {
  expect relatives_of(:flo, [Term { kin: :cousin(1, 0), ways: 2 }]) == "eve ed"
}

test "a marriage that's listed twice is only one way of being related" {
  var tree = sample_tree()
  tree.marriages.push((Sample.dan.id(), Sample.bea.id()))
  expect relatives(tree, Sample.dan.id(), [Term { kin: :spouse, ways: 2 }]).is_empty()
}

test "an uncle or a nephew may be one by marriage" {
  expect relatives_of(:flo, [Term { kin: :uncle(1), sex: :male }]) == "dan gus"
  expect relatives_of(:gus, [Term { kin: :nephew(1) }]) == "flo"
}

test "in-laws and step relatives" {
  expect relatives_of(:gus, [Term { kin: :ancestor(1), tie: :in_law }]) == "ada abe"
  expect relatives_of(:ada, [Term { kin: :descendant(1), tie: :in_law }]) == "dot dan gus"
  expect relatives_of(:bob, [Term { kin: :sibling, tie: :in_law }]) == "dan gus"
  expect relatives_of(:eve, [Term { kin: :ancestor(1), tie: :step }]) == "gus"
  expect relatives_of(:gus, [Term { kin: :descendant(1), tie: :step }]) == "eve ed"
  expect relatives_of(:eve, [Term { kin: :sibling, tie: :step }]) == "joy"
}

test "a chain takes each word in turn" {
  expect relatives_of(:joy, [Term { kin: :sibling, tie: :half }, Term { kin: :ancestor(1) }])
    == "bea gus"
}

expect Term { kin: :ancestor(1), tie: :half }.readings().is_empty()
