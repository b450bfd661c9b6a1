// A finished sketch has a new person for every part that a statement needs played. Tidying gives
// those parts to people who are already there, wherever that makes for a better tree.
import ./draft { Draft }
import ./ink { ink }
import ./scandal
import ./search { Search }
import ./sketch { Couple, Sketch }
import ./tree { Id, Tree }

// What Vi will change her earlier guesses to avoid. The first matters more.
pub data Shame { misnamed: Int, scandal: Int }

// What Vi dislikes about a tree. Each field matters more than all those after it.
pub data Cost {
  shame: Shame,
  changed_sexes: Int,
  // She takes two wives or two husbands in her stride, but in a photograph this old she doesn't
  // guess at them.
  same_sex_marriages: Int,
  invented: Int,
}

pub Shame is Ordered
pub Cost is Ordered

pub data Candidate { sketch: Sketch, tree: Tree, cost: Cost }

pub fn shame(tree: Tree) -> Shame {
  Shame { misnamed: tree.misnamed(), scandal: scandal.total(tree) }
}

fn cost(tree: Tree, sketch: Sketch, before: Tree) -> Cost {
  var changed_sexes = 0
  for id, was in before.people {
    sex = tree.people[sketch.who(id)].sex else continue
    if was.sex == sex.opposite() { changed_sexes += 1 }
  }

  var invented = 0
  for id, person in tree.people {
    // Of the people without names, only the blanks have no sex.
    if not sketch.is_named(id) and person.sex is not none { invented += 1 }
  }

  same_sex_marriages = tree.same_sex_marriages().size
  Cost { shame: shame(tree), changed_sexes, same_sex_marriages, invented }
}

pub fn Candidate.new(take sketch: Sketch, before: Tree) -> Candidate {
  tree = ink(sketch, before)
  Candidate { cost: cost(tree, sketch, before), sketch, tree }
}

// An uncle by marriage may cost no more than one by blood, but he takes a marriage more.
pub fn Candidate.is_better_than(self, other: Candidate) -> Bool {
  (@cost, @tree.marriages.size) < (other.cost, other.tree.marriages.size)
}

// The rest of the tree was tidied on earlier turns, so merges are only tried around `focus` and the
// people who have been added or merged since `before`.
pub data Tidier { before: Tree, focus: List<Id> }

// Keeps `best` valid throughout, so it's still of use if patience runs out.
pub fn Tidier.tidy(self, edit search: Search, edit best: Candidate) {
  @merge_spouses(edit search, edit best, @touched(best.sketch))
  while @merge_siblings(edit search, edit best) {}
}

fn Tidier.touched(self, sketch: Sketch) -> Set<Id> {
  var touched = Set.of(@focus.map(id => sketch.who(id)))
  for id in 0..sketch.size() {
    if id >= @before.people.size or sketch.who(id) != id { touched.add(sketch.who(id)) }
  }

  touched
}

// Tries to make two of someone's marriages one, for as long as that helps.
fn Tidier.merge_spouses(self, edit search: Search, edit best: Candidate, around: Set<Id>) {
  var groups = Map<Id, List<Id>>()
  for (a, b) in best.tree.marriages {
    groups.get_or_insert(a, []).push(b)
    groups.get_or_insert(b, []).push(a)
  }

  for person, spouses in groups {
    for (a, b) in pairs(spouses) {
      if not (around.has(person) or around.has(a) or around.has(b)) { continue }
      for merged in @merges(edit search, best.sketch, a, b) {
        if merged.cost < best.cost {
          best = merged
          return @merge_spouses(
            edit search,
            edit best,
            Set.of(around.map(id => best.sketch.who(id))),
          )
        }
      }
    }
  }
}

// Tries to make two children of a couple one. Returns whether that helped.
fn Tidier.merge_siblings(self, edit search: Search, edit best: Candidate) -> Bool {
  touched = @touched(best.sketch)
  var broods = Map<Couple, List<Id>>()
  for id, person in best.tree.people {
    parents = person.parents else continue
    broods.get_or_insert((parents.mother, parents.father), []).push(id)
  }

  for (mother, father), children in broods {
    for (a, b) in pairs(children) {
      if not [mother, father, a, b].any(id => touched.has(id)) { continue }
      for option in @merges(edit search, best.sketch, a, b) {
        // If both were married, the merged one is married twice until the spouses are merged too.
        var merged = copy option
        @merge_spouses(edit search, edit merged, Set.of([merged.sketch.who(a)]))
        if merged.cost < best.cost {
          best = merged
          return true
        }
      }
    }
  }

  false
}

// The ways that `a` and `b` could be one person. There may be several if both have parents.
fn Tidier.merges(self, edit search: Search, sketch: Sketch, a: Id, b: Id) -> List<Candidate> {
  if sketch.is_named(a) and sketch.is_named(b) { return [] }
  draft =
    search.attempt(Draft.of(sketch), (edit merging) => merging.sketch.merge(a, b)) else return []
  var waiting: List<Draft> = [draft], found = List<Candidate>()
  while search.next(edit waiting) is some(merged) { found.push(Candidate(merged, @before)) }
  found.sorted_by(candidate => candidate.cost)
}

fn pairs(ids: [Id]) -> List<(Id, Id)> {
  var found = List<(Id, Id)>()
  for at, later in ids {
    for earlier in ids[..at] { found.push((earlier, later)) }
  }

  found
}
