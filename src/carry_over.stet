// Gives the people of a new tree their lasting ids.
//
// Loosening a statement invents its people afresh. One who stands where somebody stood before takes
// over that person's id, so that Vi goes on calling them by the same name.
import ./kin { Move, next_people }
import ./tidy { Candidate }
import ./tree { Id, Parents, Person, Tree }

// `became` says who each person of the old tree was merged into, if they were.
pub data Fitted { tree: Tree, became: Map<Id, Id> }

// One change followed by another.
pub fn Fitted.then(self, take next: Fitted) -> Fitted {
  for id, was in @became { next.became[id] = next.became.get(was) else was }
  next
}

pub fn carry_over(candidate: Candidate, before: Tree) -> Fitted {
  var ids = Map<Id, Id>(), vacant = Set<Id>(), became = Map<Id, Id>()
  for id in 0..before.people.size {
    if candidate.sketch.who(id) != id {
      became[id] = candidate.sketch.who(id)
    } else if candidate.sketch.is_named(id) or candidate.tree.has_relatives(id) {
      ids[id] = id
    } else {
      vacant.add(id)
    }
  }

  fill_vacancies(candidate.tree, before, edit ids, edit vacant)
  var count: Id = before.people.size
  for id in before.people.size..candidate.tree.people.size {
    if candidate.tree.has_relatives(id) and not ids.has(id) {
      ids[id] = count
      count += 1
    }
  }

  Fitted { tree: renumbered(candidate.tree, ids, count), became }
}

fn fill_vacancies(tree: Tree, before: Tree, edit ids: Map<Id, Id>, edit vacant: Set<Id>) {
  var waiting = ids.keys()
  while waiting.pop() is some(id) {
    for move in [Move.parent, :spouse, :child] {
      for relative in next_people(tree, [id], move) {
        if ids.has(relative) { continue }
        stood_there = next_people(before, [lasting(ids, id)], move)
        predecessor = stood_there.first_where(was => {
          vacant.has(was) and before.people[was].sex == tree.people[relative].sex
        }) else continue

        _ = vacant.swap_remove(predecessor)
        ids[relative] = predecessor
        waiting.push(relative)
      }
    }
  }
}

fn lasting(ids: Map<Id, Id>, id: Id) -> Id { ids.get(id) else panic("every relative gets an id") }

fn renumbered(tree: Tree, ids: Map<Id, Id>, count: Size) -> Tree {
  var people = List.filled_by(count, id => Person { seems: tree.people[id].seems })
  for id, new_id in ids {
    parents = tree.people[id].parents.map(were => {
      Parents { mother: lasting(ids, were.mother), father: lasting(ids, were.father) }
    })

    people[new_id] = Person { ..tree.people[id], parents }
  }

  marriages = tree.marriages.map(((a, b)) => (lasting(ids, a), lasting(ids, b)))
  Tree { people, marriages, taken: tree.taken }
}
