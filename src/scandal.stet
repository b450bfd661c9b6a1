// What Vi would rather not have in the family, and how much she minds.
import ./tree { Id, Tree }

pub type Scandal =
  | remarried(person: Id, marriages: Int)
  | cousins_married(Id, Id, is_distant: Bool)
  | married_two_generations(person: Id, elder: Id, younger: Id)  // a woman and her daughter, say

pub fn Scandal.weight(self) -> Int {
  match self {
    :remarried(_, marriages) => 2 * (marriages - 1)
    :cousins_married(_, _, is_distant) => if is_distant { 3 } else { 5 }
    :married_two_generations(_, _, _) => 8
  }
}

pub fn Scandal.people(self) -> List<Id> {
  match self {
    :remarried(person, _) => [person]
    :cousins_married(a, b, _) => [a, b]
    :married_two_generations(person, elder, younger) => [person, elder, younger]
  }
}

// The same scandal after some of its people have been merged into others, with a couple in order.
pub fn Scandal.renamed(self, became: Map<Id, Id>) -> Scandal {
  ids = @people().map(id => became.get(id) else id)
  match self {
    :remarried(_, marriages) => :remarried(ids[0], marriages)
    :cousins_married(_, _, is_distant) =>
      :cousins_married(ids.sorted()[0], ids.sorted()[1], is_distant)
    :married_two_generations(_, _, _) => :married_two_generations(ids[0], ids[1], ids[2])
  }
}

// The generations from `a` up to an ancestor in common and down to `b`, which is 4 for first
// cousins.
fn blood_distance(tree: Tree, a: Id, b: Id) -> Int? {
  if tree.people[a].parents is none or tree.people[b].parents is none { return none }
  of_b = tree.lineage(b)
  tree.lineage(a).filter_map((ancestor, up) => up + try of_b.get(ancestor)).min()
}

pub fn scandals(tree: Tree) -> List<Scandal> {
  var found = List<Scandal>(), marriages = List.filled(tree.people.size, 0)
  for (a, b) in tree.marriages {
    marriages[a] += 1
    marriages[b] += 1
    if blood_distance(tree, a, b) is some(distance) {
      found.push(:cousins_married(a, b, distance > 4))
    }
  }

  for person, count in marriages {
    if count < 2 { continue }
    found.push(:remarried(person, count))
    spouses = tree.spouses(person)
    for younger in spouses {
      lineage = tree.lineage(younger)
      for elder in spouses {
        if elder != younger and lineage.has(elder) {
          found.push(:married_two_generations(person, elder, younger))
        }
      }
    }
  }

  found
}

pub fn total(tree: Tree) -> Int { scandals(tree).sum(scandal => scandal.weight()) }
