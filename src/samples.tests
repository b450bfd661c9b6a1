// A family that's written out by hand, for the tests of several modules.
import ./tree { Id, Parents, Person, Sex, Tree }

// Ada and Abe had Bea and Bob. Cora and Cy had Dot and Dan. Bea married Dan and had Eve and Ed, and
// Bob married Dot and had Flo. Bea also married Gus and had Hal. Gus also married Ivy and had Joy.
pub table Sample | sex: Sex | born: Int {
  ada            | :female  | 1850
  abe            | :male    | 1850
  cora           | :female  | 1850
  cy             | :male    | 1850
  bea            | :female  | 1875
  bob            | :male    | 1877
  dot            | :female  | 1878
  dan            | :male    | 1874
  gus            | :male    | 1870
  ivy            | :female  | 1872
  eve            | :female  | 1900
  ed             | :male    | 1900
  flo            | :female  | 1902
  hal            | :male    | 1910
  joy            | :female  | 1898
}

pub fn Sample.id(self) -> Id { Int(self) }

fn add_children(edit tree: Tree, mother: Sample, father: Sample, children: [Sample]) {
  tree.marriages.push((mother.id(), father.id()))
  for child in children {
    tree.people[child.id()].parents = Parents { mother: mother.id(), father: father.id() }
  }
}

pub fn sample_tree() -> Tree {
  var tree = Tree { people: Sample.all.map(who => Person { sex: who.sex, born: who.born }) }
  tree.taken = 1920
  add_children(edit tree, :ada, :abe, [:bea, :bob])
  add_children(edit tree, :cora, :cy, [:dot, :dan])
  add_children(edit tree, :bea, :dan, [:eve, :ed])
  add_children(edit tree, :dot, :bob, [:flo])
  add_children(edit tree, :bea, :gus, [:hal])
  add_children(edit tree, :ivy, :gus, [:joy])
  tree
}
