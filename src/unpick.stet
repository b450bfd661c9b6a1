// Takes out of a tree whatever its statements don't need.
//
// Dropping the ties that no statement uses isn't enough. If Rose was said to be Edna's mother, then
// "Tom is Edna's brother" uses Rose, though any mother would do. So each statement is traced
// afresh, with a stand-in for everyone whom it passes through, and the stand-ins for one person are
// only put together again where Vi would have had some reason to.
import ./facts { Fact, Statement }
import ./kin { Route }
import ./sketch { Sketch }
import ./tree { Hints, Id, Parents, Person, Tree }

// The sketch starts with the tree's people, under the same ids. `originals` says whom each stands
// in for.
type Tracing { tree: read Tree, sketch: Sketch, originals: List<Id> }

// Every statement is true in the result, in the same way as before, and people keep their ids.
// `known` has everyone who isn't an invention.
pub fn unpick(tree: Tree, statements: [Statement], known: Hints) -> Tree {
  var tracing = Tracing { tree, sketch: Sketch(), originals: [] }
  for id in 0..tree.people.size {
    tracing.stand_in(id)
    if known.has(id) { tracing.sketch.name(id) }
  }

  {
    // If an invention comes apart, the id stays with the part that was traced first. Vi tells no
    // story about her opening statement, so its part is the least likely to be the one she named.
    for fact in (statements[1..] + statements[..1]).flatten() { tracing.trace(fact) }
    while tracing.reunite() {}
  } catch _ {
    panic("a tracing has no tie that the tree lacks")
  }

  tracing.to_tree(known)
}

fn Tracing.stand_in(edit self, original: Id) -> ignorable Id {
  @originals.push(original)
  @sketch.add_person()
}

fn Tracing.trace(edit self, fact: Fact) {
  :related(subject, anchor, chain) = fact else return
  routes = fact.routes(@tree) else panic("every statement is true in the tree")
  var from = anchor, first = 0
  for at, term in chain {
    to = if at == chain.size - 1 { subject } else { @stand_in(routes[first].end()) }
    for route in routes[first..first + term.ways] { @trace_route(from, route, to) }
    first += term.ways
    from = to
  }
}

fn Tracing.trace_route(edit self, start: Id, route: Route, end: Id) {
  var from = start
  for at, move in route.moves {
    to = if at == route.moves.size - 1 { end } else { @stand_in(route.people[at + 1]) }
    match move {
      :parent => @trace_birth(from, [to])
      :child | :other_child => @trace_birth(to, [from])
      :sibling | :half_sibling => @trace_birth(to, @trace_birth(from, []))
      :spouse | :other_spouse => @sketch.marry(from, to)
    }

    from = to
  }
}

// Returns the child's mother and father, who are new stand-ins unless `at_hand` has them.
fn Tracing.trace_birth(edit self, child: Id, at_hand: [Id]) -> ignorable List<Id> {
  var parents = List<Id>()
  for parent in @tree.parents(@originals[child]) {
    parents.push(at_hand.first_where(id => @originals[id] == parent) else @stand_in(parent))
  }

  @sketch.add_birth(child, (parents[0], parents[1]))
  parents
}

// Merges stand-ins for one person who have a child, a spouse or a mother in common, as tidying
// would. Returns whether there may be more to do.
fn Tracing.reunite(edit self) -> Bool {
  while @sketch.open_births() > 0 { @sketch.match_parents(0, false) }

  var ties = @sketch.couples().flat_map(((a, b)) => [(a, b), (b, a)])
  for id in 0..@sketch.size() {
    if @sketch.parents_of(id) is some((mother, _)) { ties.push((mother, @sketch.who(id))) }
  }

  var found = Map<(Id, Id), Id>(), has_merged = false
  for (person, relative) in ties {
    other = copy found.get_or_insert((person, @originals[relative]), relative)
    if @sketch.who(other) == @sketch.who(relative) { continue }
    @sketch.merge(other, relative)
    has_merged = true
  }

  has_merged
}

fn Tracing.to_tree(self, known: Hints) -> Tree {
  var ids = Map.of(known.keys(), id => (id, id)), taken = Set.of(known.keys())
  var people = List.filled(@tree.people.size, Person {})
  for id in @tree.people.size..@sketch.size() {
    if @sketch.who(id) != id { continue }
    if taken.has(@originals[id]) {
      ids[id] = people.size
      people.push(Person {})
    } else {
      ids[id] = @originals[id]
      taken.add(@originals[id])
    }
  }

  for id, lasting in ids {
    parents = @sketch.parents_of(id).map(((a, b)) => Parents { mother: ids[a], father: ids[b] })
    people[lasting] = Person {
      ..@tree.people[@originals[id]],
      parents,
      seems: known.get(id) else none,
    }
  }

  marriages = @sketch.couples()
    .map(((a, b)) => if ids[a] < ids[b] { (ids[a], ids[b]) } else { (ids[b], ids[a]) })
  Tree { people, marriages: Set.of(marriages).keys(), taken: @tree.taken }
}
