// What a statement can say, and whether a tree bears it out.
import ./kin { Route, Term }
import ./meaning { are_so, is_so }
import ./tree { Id, Sex, Tree }

pub type Year = Int where 0 <= it <= 9999

pub type Fact =
  | related(subject: Id, anchor: Id, chain: List<Term>)  // the subject is the anchor's …'s …
  | sex(Id, Sex)
  | older(elder: Id, younger: Id)
  | same_age(Id, Id)
  | born(Id, Year)
  | aged(Id, Year)  // in the photograph
  | pictured(Id)

// The facts that came from one remark.
pub type Statement = List<Fact>

pub fn Fact.people(self) -> List<Id> {
  match self {
    :related(a, b, _) | :older(a, b) | :same_age(a, b) => [a, b]
    :sex(id, _) | :born(id, _) | :aged(id, _) | :pictured(id) => [id]
  }
}

// The same fact, once the stranger has turned out to be `who`.
pub fn Fact.recast(self, stranger: Id?, who: Id) -> Fact {
  claim if not @people().any(id => id == stranger) { result == self }
  claim result.people().size == @people().size
  claim every at, id in @people() {
    result.people()[at] == if id == stranger { who } else { id }
  }

  match self {
    :related(subject, anchor, chain) =>
      :related(swapped(subject, stranger, who), swapped(anchor, stranger, who), chain)
    :sex(id, sex) => :sex(swapped(id, stranger, who), sex)
    :older(elder, younger) => :older(swapped(elder, stranger, who), swapped(younger, stranger, who))
    :same_age(a, b) => :same_age(swapped(a, stranger, who), swapped(b, stranger, who))
    :born(id, year) => :born(swapped(id, stranger, who), year)
    :aged(id, years) => :aged(swapped(id, stranger, who), years)
    :pictured(id) => :pictured(swapped(id, stranger, who))
  }
}

fn swapped(id: Id, stranger: Id?, who: Id) -> Id {
  if id == stranger { who } else { id }
}

// The routes by which a relationship holds in the tree. It's none for any other fact.
pub fn Fact.routes(self, tree: Tree) -> List<Route>? {
  :related(subject, anchor, chain) = self else return none
  kin.relatives(tree, anchor, chain).get(subject)
}

pub fn Fact.holds(self, tree: Tree) -> Bool {
  claim if result { is_so(self, tree) }

  if not @people().all(id => tree.has(id)) { return false }
  match self {
    :related(_, _, _) => @routes(tree) is not none
    :sex(id, sex) => tree.people[id].sex == sex
    :older(elder, younger) => tree.people[elder].born < tree.people[younger].born
    :same_age(a, b) => tree.people[a].born == tree.people[b].born
    :born(id, year) => tree.people[id].born == year
    :aged(id, years) => tree.taken - tree.people[id].born == years
    :pictured(id) => tree.people[id].born <= tree.taken
  }
}

pub fn is_true(statement: [Fact], tree: Tree) -> Bool {
  claim if result { are_so(statement, tree) }

  statement.all(fact => fact.holds(tree))
}
