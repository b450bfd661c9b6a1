// Finds the words for how two people in a tree are related.
import ./kin { Kin, Move, Route, Term, Tie, next_people }
import ./meaning { is_related }
import ./tree { Id, Tree }

// Every single word for what `subject` is to `anchor`, the closest first. If there's none, it's
// one chain of words, and if they aren't related, nothing.
pub fn relations(tree: Tree, subject: Id, anchor: Id) -> List<List<Term>> {
  claim every chain in result { is_related(tree, anchor, chain, subject) }

  chains = likely_words(tree, subject, anchor)
  if not chains.all(chain => kin.relatives(tree, anchor, chain).has(subject)) {
    panic("Vi found words for a relationship that her tree doesn't have")
  }

  chains
}

fn likely_words(tree: Tree, subject: Id, anchor: Id) -> List<List<Term>> {
  terms = (by_blood(tree, subject, anchor) + by_marriage(tree, subject, anchor)).sorted_by(
    term => term.kin.distance()
  )
  if not terms.is_empty() {
    return terms.map(term => List.filled(1, with_sex(term, tree, subject)))
  }

  route = nearest(tree, anchor, id => id == subject) else return []
  [chain_of(tree, route)]
}

fn with_sex(term: Term, tree: Tree, id: Id) -> Term {
  if term.kin is :cousin(_, _) { term } else { Term { ..term, sex: tree.people[id].sex } }
}

// The relative who is reached by going up, across to a sibling, and down.
fn collateral(up: Int, down: Int) -> Kin {
  match (up, down) {
    (0, 0) => :sibling
    (_, 0) => :uncle(up)
    (0, _) => :nephew(down)
    else => :cousin(min(up, down), (up - down).abs())
  }
}

// Counts the lines that lead up to each ancestor in each number of generations, from none on.
fn lines_up(tree: Tree, from: Id) -> Map<(Id, Int), Int> {
  var lines = Map<(Id, Int), Int>(), at = 0
  lines[(from, 0)] = 1
  var found: List<(Id, Int)> = [(from, 0)]
  while found.get(at) is some((id, generations)) {
    count = lines.get((id, generations)) else panic("whoever is found is counted")
    for parent in tree.parents(id) {
      above = (parent, generations + 1)
      if not lines.has(above) { found.push(above) }
      lines.get_or_insert(above, 0) += count
    }

    at += 1
  }

  lines
}

fn by_blood(tree: Tree, subject: Id, anchor: Id) -> List<Term> {
  var ways = Map<(Kin, Tie), Int>()
  of_subject = lines_up(tree, subject)
  for (a, up), lines_to_a in lines_up(tree, anchor) {
    for (b, down), lines_to_b in of_subject {
      word = meeting(tree, a, up, b, down) else continue
      ways.get_or_insert(word, 0) += lines_to_a * lines_to_b
    }
  }

  ways.map(((kin, tie), count) => Term { kin, tie, ways: count })
}

// What it makes the subject if the anchor descends from `a` and the subject from `b`.
fn meeting(tree: Tree, a: Id, up: Int, b: Id, down: Int) -> (Kin, Tie)? {
  if a == b {
    if up > 0 and down == 0 { return (:ancestor(up), :plain) }
    if up == 0 and down > 0 { return (:descendant(down), :plain) }
    return none
  }

  match kin.parents_in_common(tree, a, b) {
    0 => none
    1 => (collateral(up, down), :half)
    else => (collateral(up, down), :plain)
  }
}

const marriage_terms: List<Term> = [
  Term { kin: :spouse },
  Term { kin: :ancestor(1), tie: :step },
  Term { kin: :descendant(1), tie: :step },
  Term { kin: :sibling, tie: :step },
  Term { kin: :ancestor(1), tie: :in_law },
  Term { kin: :descendant(1), tie: :in_law },
  Term { kin: :sibling, tie: :in_law },
  Term { kin: :uncle(1), tie: :in_law },
  Term { kin: :nephew(1), tie: :in_law },
]

fn by_marriage(tree: Tree, subject: Id, anchor: Id) -> List<Term> {
  marriage_terms.filter(term => term.relatives(tree, anchor).has(subject))
}

// A shortest route to somebody else who is wanted.
pub fn nearest(tree: Tree, from: Id, is_wanted: fn(Id) -> Bool) -> Route? {
  var seen = Set.of([from]), waiting = Deque<Route>()
  waiting.push_back(Route { moves: [], people: [from] })
  while waiting.pop_front() is some(route) {
    for move in [Move.parent, :sibling, :half_sibling, :child, :spouse] {
      for id in next_people(tree, route.people, move) {
        if seen.has(id) { continue }
        seen.add(id)
        longer = Route { moves: route.moves + [move], people: route.people + [id] }
        if is_wanted(id) { return longer }
        waiting.push_back(longer)
      }
    }
  }

  none
}

// Puts a route from `nearest` into as few words as it can.
pub fn chain_of(tree: Tree, route: Route) -> List<Term> {
  var chain = List<Term>(), at = 0
  while at < route.moves.size {
    (term, length) = first_word(route.moves[at..])
    at += length
    chain.push(with_sex(term, tree, route.people[at]))
  }

  chain
}

fn run_of(move: Move, moves: [Move]) -> Int {
  moves.find_where(each => each != move) else moves.size
}

// Returns the word, and how many of the moves it stands for.
fn first_word(moves: [Move]) -> (Term, Int) {
  up = run_of(:parent, moves)
  if moves.get(up) is some(across) and across is :sibling | :half_sibling {
    down = run_of(:child, moves[up + 1..])
    tie: Tie = if across == :sibling { :plain } else { :half }
    return (Term { kin: collateral(up, down), tie }, up + 1 + down)
  }

  if up > 0 { return (Term { kin: :ancestor(up) }, up) }
  down = run_of(:child, moves)
  if down > 0 { (Term { kin: :descendant(down) }, down) } else { (Term { kin: :spouse }, 1) }
}
