// A family tree, and what makes one sound.
import ./meaning { descends, is_possible }

pub const youngest_parent = 16

// A position in `Tree.people`. A person keeps the same one all evening.
pub type Id = Size

pub type Sex = female | male

pub table Sex.opposite(self) -> Sex {
  :female => :male
  :male   => :female
}

pub data Parents { mother: Id, father: Id }

pub data Person {
  sex: Sex? = none,          // none while nothing hints at it
  seems: Sex? = none,        // what their name suggests, which a statement can overrule
  parents: Parents? = none,  // both are in the tree, or neither
  born: Int = 0,
}

pub fn Person.is_misnamed(self) -> Bool { @sex is some(sex) and @seems == sex.opposite() }

// Some people, each with the sex that their name suggests, if it does.
pub type Hints = Map<Id, Sex?>

// `taken` is the year of the photograph. It and the years of birth only show that the ages can add
// up, and needn't be likely, so they're never printed.
pub data Tree { people: List<Person> = [], marriages: List<(Id, Id)> = [], taken: Int = 0 }

pub fn Tree.has(self, id: Id) -> Bool { id < @people.size }
pub fn Tree.everyone(self) -> List<Id> { List<Id>.filled_by(@people.size, id => id) }

pub fn Tree.is_parent(self, parent: Id, child: Id) -> Bool {
  @has(child)
    and @people[child].parents is some(parents)
    and (parent == parents.mother or parent == parents.father)
}

pub fn Tree.are_married(self, a: Id, b: Id) -> Bool {
  @marriages.has((a, b)) or @marriages.has((b, a))
}

pub fn Tree.parents(self, id: Id) -> List<Id> {
  parents = @people[id].parents else return []
  [parents.mother, parents.father]
}

pub fn Tree.spouses(self, id: Id) -> List<Id> {
  @marriages.filter_map(((a, b)) => if a == id { b } else if b == id { a } else { none })
}

// Whether the person has any relative. An invented one who hasn't is only a leftover position.
pub fn Tree.has_relatives(self, id: Id) -> Bool {
  @people[id].parents is not none or @marriages.any(((a, b)) => a == id or b == id)
}

pub fn Tree.same_sex_marriages(self) -> List<(Id, Id)> {
  @marriages.filter(((a, b)) => @people[a].sex is not none and @people[a].sex == @people[b].sex)
}

// How many people's sex isn't the one that their name suggests.
pub fn Tree.misnamed(self) -> Int { @people.count(person => person.is_misnamed()) }

// Returns the person and all their ancestors, each with the fewest generations that lead up to
// them.
pub fn Tree.lineage(self, id: Id) -> Map<Id, Int> {
  claim every ancestor: Id {
    if descends(self, id, ancestor) { result.has(ancestor) }
  }

  var found = Map<Id, Int>(), waiting: List<(Id, Int)> = [(id, 0)], done = 0
  while waiting.get(done) is some((person, generations)) {
    invariant every child: Id {
      every parent: Id {
        if found.has(child) and @is_parent(parent, child) {
          waiting.any(((next, _)) => next == parent)
        }
      }
    }

    done += 1
    if found.has(person) { continue }
    found[person] = generations
    parents = @people[person].parents else continue
    waiting.push((parents.mother, generations + 1))
    waiting.push((parents.father, generations + 1))
  }

  prove every ancestor: Id {
    if descends(self, id, ancestor) { found.has(ancestor) }
  } by {
    meaning.has_every_ancestor(self, found, id, ancestor)
  }

  found
}

// Whether `a` is `b`, or descends from `b` or from a parent of `b`.
fn Tree.descends_from_house_of(self, a: Id, b: Id) -> Bool {
  lineage = @lineage(a)
  lineage.has(b) or @parents(b).any(parent => lineage.has(parent))
}

fn Tree.may_marry(self, a: Id, b: Id) -> Bool {
  claim if result {
    meaning.may_marry(self, a, b) and meaning.may_marry(self, b, a)
  }

  @has(a) and @has(b) and not @descends_from_house_of(a, b) and not @descends_from_house_of(b, a)
}

fn Tree.could_be_parent(self, parent: Id, sex: Sex, child: Person) -> Bool {
  @has(parent)
    and @people[parent].sex == sex
    and i128(child.born) - i128(@people[parent].born) >= youngest_parent
}

fn Tree.has_fit_parents(self, child: Person) -> Bool {
  parents = child.parents else return true
  @could_be_parent(parents.mother, :female, child)
    and @could_be_parent(parents.father, :male, child)
    and @are_married(parents.mother, parents.father)
}

// Whether everyone's parents are a married woman and man who are old enough, and no marriage is
// closer than cousins.
pub fn Tree.is_sound(self) -> Bool {
  claim if result { parents_are_older(self) }
  claim if result { is_possible(self) }

  @people.all(person => @has_fit_parents(person)) and @marriages.all(((a, b)) => @may_marry(a, b))
}

pub spec fn parents_are_older(tree: Tree) -> Bool {
  every parent: Id {
    every child: Id {
      if tree.is_parent(parent, child) {
        tree.has(parent) and tree.people[parent].born + 16 <= tree.people[child].born
      }
    }
  }
}

// Whether each person in `line` is a parent of the one before, for at least one generation.
pub spec fn is_line_of_ancestors(tree: Tree, line: [Id]) -> Bool {
  line.size >= 2 and every i in 1..line.size { tree.is_parent(line[i], line[i - 1]) }
}

pub proof fn nobody_is_their_own_ancestor(tree: Tree, line: [Id]) {
  require parents_are_older(tree), is_line_of_ancestors(tree, line)
  claim line[0] != line[line.size - 1]

  ancestors_are_older(tree, line, line.size - 1)
}

proof fn ancestors_are_older(tree: Tree, line: [Id], at: Int) {
  require parents_are_older(tree), is_line_of_ancestors(tree, line), 1 <= at < line.size
  claim tree.has(line[0]) and tree.has(line[at])
  claim tree.people[line[at]].born < tree.people[line[0]].born

  if at > 1 { ancestors_are_older(tree, line, at - 1) }
}
