// What a statement can say, and whether a tree bears it out.
import ./kin { Route, Term }
import ./meaning { are_so, is_so }
import ./tree { Id, Sex, Tree }

pub type Year = Int where 0 <= it <= 9999

pub type Fact =
  | related(subject: Id, anchor: Id, chain: List<Term>)  // the subject is the anchor's …'s …
  | sex(Id, Sex)
  | older(elder: Id, younger: Id)
  | same_age(Id, Id)
  | born(Id, Year)
  | aged(Id, Year)  // in the photograph
  | pictured(Id)

// The facts that came from one remark.
pub type Statement = List<Fact>

pub fn Fact.people(self) -> List<Id> {
  match self {
    :related(a, b, _) | :older(a, b) | :same_age(a, b) => [a, b]
    :sex(id, _) | :born(id, _) | :aged(id, _) | :pictured(id) => [id]
  }
}

// The routes by which a relationship holds in the tree. It's none for any other fact.
pub fn Fact.routes(self, tree: Tree) -> List<Route>? {
  :related(subject, anchor, chain) = self else return none
  kin.relatives(tree, anchor, chain).get(subject)
}

pub fn Fact.holds(self, tree: Tree) -> Bool {
  claim if result { is_so(self, tree) }

  if not @people().all(id => tree.has(id)) { return false }
  match self {
    :related(_, _, _) => @routes(tree) is not none
    :sex(id, sex) => tree.people[id].sex == sex
    :older(elder, younger) => tree.people[elder].born < tree.people[younger].born
    :same_age(a, b) => tree.people[a].born == tree.people[b].born
    :born(id, year) => tree.people[id].born == year
    :aged(id, years) => tree.taken - tree.people[id].born == years
    :pictured(id) => tree.people[id].born <= tree.taken
  }
}

pub fn is_true(statement: [Fact], tree: Tree) -> Bool {
  claim if result { are_so(statement, tree) }

  statement.all(fact => fact.holds(tree))
}
