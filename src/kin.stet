// The words for relatives, and what each means as a walk through a tree.
import ./meaning { is_move, is_related, is_relative, is_route, is_walk }
import ./tree { Id, Sex, Tree }

// One step from a person to a relative.
pub type Move =
  | parent
  | child
  | sibling       // with both parents in common
  | half_sibling  // with exactly one
  | spouse
  | other_spouse  // a spouse who isn't a parent of the person that the walk came from
  | other_child   // a child who isn't also a child of the person that the walk came from

// The numbers count generations, so `:ancestor(1)` is a parent and `:uncle(2)` is a great-aunt or a
// great-uncle.
pub type Kin =
  | spouse
  | ancestor(Int)
  | descendant(Int)
  | sibling
  | uncle(Int)
  | nephew(Int)
  | cousin(degree: Int, removed: Int)

// The number of moves to a blood relative or a spouse.
pub fn Kin.distance(self) -> Int {
  match self {
    :spouse | :sibling => 1
    :ancestor(generations) | :descendant(generations) => generations
    :uncle(generations) | :nephew(generations) => generations + 1
    :cousin(degree, removed) => 2 * degree + removed + 1
  }
}

// Whether the word is the same both ways round.
pub fn Kin.is_mutual(self) -> Bool { self is :spouse | :sibling | :cousin(_, _) }

pub type Tie = plain | half | step | in_law

// A word for a relative. `ways` is 2 for "twice over".
pub data Term { kin: Kin, tie: Tie = :plain, sex: Sex? = none, ways: Int = 1 }

// `people` starts where the walk does, so it has one more item than `moves`.
pub data Route { moves: List<Move>, people: List<Id> }

pub fn Route.start(self) -> Id { @people[0] }
pub fn Route.end(self) -> Id { @people[@people.size - 1] }

fn repeated(move: Move, times: Int) -> List<Move> { List.filled(times, move) }

fn walk(up: Int, across: Move, down: Int) -> List<Move> {
  repeated(:parent, up) + [across] + repeated(:child, down)
}

// The walks to a relative, where `across` leads from one line of descent to the other.
fn Kin.walks(self, across: Move) -> List<List<Move>> {
  match self {
    :spouse => [[:spouse]]
    :ancestor(generations) => [repeated(:parent, generations)]
    :descendant(generations) => [repeated(:child, generations)]
    :sibling => [[across]]
    :uncle(generations) => [walk(generations, across, 0)]
    :nephew(generations) => [walk(0, across, generations)]
    :cousin(degree, 0) => [walk(degree, across, degree)]
    :cousin(degree, removed) => [
      walk(degree + removed, across, degree),
      walk(degree, across, degree + removed),
    ]
  }
}

// A step-grandparent is a stepparent's parent or a parent's stepparent, and so on.
fn step_walks(generations: Int, move: Move, step: [Move]) -> List<List<Move>> {
  List.filled_by(generations, at => {
    repeated(move, generations - 1 - at) + step + repeated(move, at)
  })
}

// It's false for a nonsense such as "half mother".
pub fn Term.exists(self) -> Bool {
  match @tie {
    :plain => true
    :half => @kin is :sibling | :uncle(_) | :nephew(_) | :cousin(_, _)
    :step => @kin is :sibling | :ancestor(_) | :descendant(_)
    :in_law => @kin is not :spouse
  }
}

// Every walk that the word can mean, which is none if it doesn't exist.
pub fn Term.readings(self) -> List<List<Move>> {
  by_blood = @kin.walks(:sibling)
  their_spouses = by_blood.map(moves => moves + repeated(:spouse, 1))
  of_a_spouse = by_blood.map(moves => repeated(:spouse, 1) + moves)
  match (@tie, @kin) {
    (:plain, :uncle(_)) => by_blood + their_spouses
    (:plain, :nephew(_)) => by_blood + of_a_spouse
    (:plain, _) => by_blood
    (_, :spouse) | (:half, :ancestor(_) | :descendant(_)) => []
    (:half, _) => @kin.walks(:half_sibling)
    (:in_law, :ancestor(_)) => of_a_spouse
    (:in_law, :descendant(_)) => their_spouses
    (:in_law, _) => their_spouses + of_a_spouse
    (:step, :ancestor(generations)) => step_walks(generations, :parent, [:parent, :other_spouse])
    (:step, :descendant(generations)) => step_walks(generations, :child, [:spouse, :other_child])
    (:step, :sibling) => [[:parent, :other_spouse, :other_child]]
    (:step, _) => []
  }
}

fn people_where(tree: Tree, fits: fn(Id) -> Bool) -> List<Id> {
  var found = List<Id>()
  for id in 0..tree.people.size {
    if fits(id) { found.push(id) }
  }

  found
}

pub fn parents_in_common(tree: Tree, a: Id, b: Id) -> Int {
  of_a = tree.people[a].parents else return 0
  Int(tree.is_parent(of_a.mother, b)) + Int(tree.is_parent(of_a.father, b))
}

// Everyone who is one move on from the end of `walked`.
pub fn next_people(tree: Tree, walked: [Id], move: Move) -> List<Id> {
  claim every id in result {
    is_move(tree, walked.get(walked.size - 2), walked[walked.size - 1], move, id)
  }

  from = walked[walked.size - 1]
  match move {
    :parent => tree.parents(from)
    :child => people_where(tree, id => tree.is_parent(from, id))
    :sibling => people_where(tree, id => id != from and parents_in_common(tree, from, id) == 2)
    :half_sibling => people_where(tree, id => parents_in_common(tree, from, id) == 1)
    :spouse => tree.spouses(from)
    :other_spouse =>
      tree.spouses(from).filter(id => not tree.is_parent(id, walked[walked.size - 2]))
    :other_child => people_where(tree, id => {
      tree.is_parent(from, id) and not tree.is_parent(walked[walked.size - 2], id)
    })
  }
}

// Every route that starts at `from` and makes these moves.
pub fn follow(tree: Tree, from: Id, moves: [Move]) -> List<Route> {
  claim every route in result {
    route.moves == moves and is_walk(tree, from, moves, route.people)
  }

  var walks: List<List<Id>> = [[from]]
  for at, move in moves {
    invariant every walked in walks { is_walk(tree, from, moves[..at], walked) }

    walks = walks.flat_map(walked => next_people(tree, walked, move).map(id => walked + [id]))
  }

  walks.map(people => Route { moves, people })
}

// Everyone who is `from`'s relative of this kind, each with one route for each of the term's ways.
pub fn Term.relatives(self, tree: Tree, from: Id) -> Map<Id, List<Route>> {
  claim every id, routes in result { is_relative(tree, from, self, id, routes) }

  var found = Map<Id, List<Route>>()
  for route in @readings().flat_map(moves => follow(tree, from, moves)) {
    invariant every id, ways in found {
      (every way in ways { is_route(tree, from, self, id, way) }) and every later in 0..ways.size {
        every earlier in 0..later { ways[earlier] != ways[later] }
      }
    }

    edit ways = found.get_or_insert(route.end(), [])
    if ways.size < @ways { ways.push_unique(route) }
  }

  found.retain((id, ways) => ways.size >= @ways and (@sex is none or tree.people[id].sex == @sex))
  found
}

// Everyone that a chain such as "mother's cousin" leads to, each with the routes that show it.
pub fn relatives(tree: Tree, from: Id, chain: [Term]) -> Map<Id, List<Route>> {
  claim every id, _ in result { is_related(tree, from, chain, id) }

  var reached = Map<Id, List<Route>>()
  reached[from] = []
  proof meaning.related_to_themselves(tree, from)
  for at, term in chain {
    invariant every id, _ in reached { is_related(tree, from, chain[..at], id) }

    var next = Map<Id, List<Route>>()
    for id, so_far in reached {
      invariant every found, _ in next { is_related(tree, from, chain[..at + 1], found) }

      for relative, routes in term.relatives(tree, id) {
        proof meaning.related_by_one_more_word(tree, from, chain[..at], id, term, relative, routes)
        if not next.has(relative) { next[relative] = so_far + routes }
      }
    }

    reached = next
  }

  reached
}
