// Works out whether a new statement can be true along with the earlier ones.
//
// An earlier statement is either pinned, which keeps it true the way that the tree already has it,
// or loose, which lets it be true in any way. Only as many are loosened as have to be.
import ./draft { Draft }
import ./facts { Fact, Statement }
import ./ink { ink }
import ./kin { Route }
import ./search { Search }
import ./sketch { Sketch, Snag }
import ./tree { Id, Tree }

type Earlier { fact: Fact, statement: Int, routes: List<Route>? }

// Statements are known by their positions.
pub type Puzzle {
  pub readonly tree: Tree,
  pub readonly named: Set<Id>,
  earlier: List<Earlier>,
  count: Size,
  new: Statement,
  stranger: Id?,  // who is in the new statement, and may turn out to be anybody
}

// These statements can't all be true with the new one, though they could without any one of them.
pub data Conflict { statements: List<Int>, snags: List<Snag> }

// `who` is the stranger in this tree, if the puzzle has one.
pub data Example { tree: Tree, who: Id = 0 }

// For each of the conflict's statements, `without` has an example of all but that one being true.
pub data Impasse { conflict: Conflict, without: List<Example> }

// Every earlier statement has to be true in `tree`, which has to have the new one's people too.
pub fn Puzzle.new(
  tree: Tree,
  statements: [Statement],
  new: Statement,
  stranger: Id? = none,
) -> Puzzle {
  var earlier = List<Earlier>(), named = Set.of(new.flat_map(fact => fact.people()))
  for statement, facts in statements {
    for fact in facts {
      earlier.push(Earlier { fact, statement, routes: fact.routes(tree) })
      named.extend(fact.people())
    }
  }

  named.retain(id => id != stranger)
  Puzzle { tree, named, earlier, count: statements.size, new, stranger }
}

pub fn Puzzle.others(self, loose: [Int]) -> List<Int> {
  List.filled_by(@count, at => at).filter(at => not loose.has(at))
}

// The people whom these statements and the new one name.
pub fn Puzzle.people_named_in(self, statements: [Int]) -> List<Id> {
  facts = @earlier.filter(earlier => statements.has(earlier.statement)).map(earlier => earlier.fact)
  (@new + facts).flat_map(fact => fact.people())
}

// For each earlier statement, everyone whom the tree uses to make it true, and their parents.
pub fn Puzzle.casts(self) -> List<Set<Id>> {
  var casts = List.filled(@count, Set<Id>())
  for earlier in @earlier {
    routes = earlier.routes else continue
    for id in routes.flat_map(route => route.people) {
      casts[earlier.statement].extend(@tree.parents(id) + [id])
    }
  }

  casts
}

pub fn Puzzle.facts(self) -> List<Fact> { @earlier.map(earlier => earlier.fact) + @new }

// Returns the settled draft of these statements and the new one, or nothing if that snags.
pub fn Puzzle.drafts(self, edit search: Search, pinned: [Int], loose: [Int]) -> List<Draft> {
  drafted = search.attempt(Draft(@tree.people.size, @named), (edit draft) => {
    for earlier in @earlier {
      if not pinned.has(earlier.statement) { continue }
      match (earlier.fact, earlier.routes) {
        (:related(_, _, chain), some(routes)) => draft.pin(@tree, chain, routes)
        else => draft.add(earlier.fact)
      }
    }

    for earlier in @earlier {
      if loose.has(earlier.statement) { draft.add(earlier.fact, source: earlier.statement + 1) }
    }

    for fact in @new { draft.add(fact, source: @count + 1) }
  })

  if drafted is some(draft) { [draft] } else { [] }
}

pub fn Puzzle.solve(self, edit search: Search, pinned: [Int], loose: [Int]) -> Sketch? {
  start = @drafts(edit search, pinned, loose)
  search.any(start)
}

fn Puzzle.is_solvable(self, edit search: Search, pinned: [Int], loose: [Int]) -> Bool {
  @solve(edit search, pinned, loose) is not none
}

// Adds to `loose` until the puzzle can be solved with the rest pinned, or fails with an Impasse.
// If patience runs out, `loose` has the statements that were found to be in the way so far.
pub fn Puzzle.loosen(self, edit search: Search, edit loose: List<Int>) {
  loop {
    if not @is_solvable(edit search, [], loose) { fail @impasse(edit search, loose) }
    pinned = @others(loose)
    if @is_solvable(edit search, pinned, loose) { break }
    loose.push(@first_in_the_way(edit search, pinned, loose))
  }

  for statement in copy loose {
    fewer = loose.filter(at => at != statement)
    if @is_solvable(edit search, @others(fewer), fewer) { loose = fewer }
  }
}

// The puzzle has to be solvable with none of `pinned`, and not with all of them.
fn Puzzle.first_in_the_way(self, edit search: Search, pinned: [Int], loose: [Int]) -> Int {
  var solvable = 0, unsolvable = pinned.size
  while unsolvable - solvable > 1 {
    middle = (solvable + unsolvable) / 2
    if @is_solvable(edit search, pinned[..middle], loose) {
      solvable = middle
    } else {
      unsolvable = middle
    }
  }

  pinned[solvable]
}

fn Puzzle.example(self, take sketch: Sketch) -> Example {
  stranger = @stranger else return Example { tree: ink(sketch, @tree) }
  sketch.name(stranger)  // Or they'd be left out, if they have no relatives.
  Example { tree: ink(sketch, @tree), who: sketch.who(stranger) }
}

fn Puzzle.impasse(self, edit search: Search, suspects: [Int]) -> Impasse {
  var statements = suspects.sorted(), without = List<Example>()
  for suspect in statements.reversed() {
    fewer = statements.filter(at => at != suspect)
    match @solve(edit search, [], fewer) {
      some(sketch) => without.insert(0, @example(sketch))
      none => statements = fewer
    }
  }

  // Search once more, to collect the snags of just these statements.
  search.snags.clear()
  _ = @is_solvable(edit search, [], statements)
  Impasse { conflict: Conflict { statements, snags: search.snags }, without }
}
