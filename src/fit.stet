// Finds the best tree that it can in which a new statement is true, as well as the earlier ones.
import ./carry_over { carry_over }
import ./facts { Statement, is_true }
import ./puzzle { Puzzle }
import ./remarriage { Finished }
import ./retry { around, cheapest, fussiness, most_retries }
import ./scandal
import ./search { OutOfPatience, Search }
import ./sketch { Sketch }
import ./tidy { Candidate, Cost }
import ./tree { Id, Tree }

// For deciding whether a statement can be true. It's a few seconds' work.
pub const patience = 50_000_000

// Patience ran out before it was clear whether these statements rule the new one out.
pub data Tangle { statements: List<Int> }

// Fails with an Impasse or a Tangle.
pub fn fit(tree: Tree, earlier: [Statement], new: Statement, budget: Int) -> Finished {
  if is_true(new, tree) { return remarriage.unchanged(tree) }

  fitted = carry_over(best_solution(Puzzle(tree, earlier, new), budget), tree)
  remarriage.finish(fitted, earlier + [new])
}

// Fails with an Impasse or a Tangle.
pub fn best_solution(puzzle: Puzzle, budget: Int) -> Candidate {
  var loose = List<Int>()
  var best = Candidate(first_solution(puzzle, budget, edit loose), puzzle.tree)
  keep_if_cheaper(puzzle, loose, edit best)
  avoid_fresh_harm(puzzle, edit loose, edit best, in_fresh_shame, cost => cost.shame)

  // A stepfather who was taken for the mother's brother would have to marry the father.
  avoid_fresh_harm(
    puzzle,
    edit loose,
    edit best,
    in_fresh_remarriage,
    cost => cost.same_sex_marriages,
  )
  best
}

// The sketch that keeps every statement true just as the tree has it.
pub fn as_it_stands(puzzle: Puzzle) -> Sketch {
  var search = Search(patience)
  (puzzle.solve(edit search, puzzle.others([]), []) catch OutOfPatience(_) { none })
    else panic("the tree's own ways leave nothing to search for")
}

// Finds somebody whom the stranger could be. It fails with an Impasse or a Tangle.
pub fn identify(tree: Tree, earlier: [Statement], new: Statement, stranger: Id, budget: Int) -> Id {
  var loose = List<Int>()
  first_solution(Puzzle(tree, earlier, new, stranger), budget, edit loose).who(stranger)
}

fn first_solution(puzzle: Puzzle, budget: Int, edit loose: List<Int>) -> Sketch {
  var search = Search(budget)
  {
    puzzle.loosen(edit search, edit loose)
    puzzle.solve(edit search, puzzle.others(loose), loose)
      else panic("the puzzle was loosened until it had a solution")
  } catch OutOfPatience(_) {
    fail Tangle { statements: loose.sorted() }
  }
}

// Keeps the cheapest solution that has these statements loose in `best`, if it's any cheaper.
fn keep_if_cheaper(puzzle: Puzzle, loose: [Int], edit best: Candidate) {
  var search = Search(fussiness)
  if cheapest(puzzle, loose, edit search) is some(found) and found.cost < best.cost { best = found }
}

// Whether something that's newly wrong is down to an earlier guess can only be found by trying
// other guesses. `suspects` finds the people who are involved, and `harm` says how much it matters.
fn avoid_fresh_harm<Harm: Ordered>(
  puzzle: Puzzle,
  edit loose: List<Int>,
  edit best: Candidate,
  suspects: fn(Puzzle, Candidate) -> List<Id>,
  harm: fn(Cost) -> Harm,
) {
  var tried: List<List<Int>> = [loose.sorted()]
  while tried.size <= most_retries {
    people = suspects(puzzle, best)
    if people.is_empty() { return }
    casts = puzzle.casts().map(cast => Set.of(cast.map(id => best.sketch.who(id))))
    wider = around(people, casts).map(more => Set.of(copy loose + more).keys().sorted())
    next = wider.first_where(statements => not tried.has(statements)) else return
    tried.push(next)
    var rival = copy best
    keep_if_cheaper(puzzle, next, edit rival)
    if harm(rival.cost) < harm(best.cost) {
      best = rival
      loose = next
    }
  }
}

fn in_fresh_shame(puzzle: Puzzle, candidate: Candidate) -> List<Id> {
  if candidate.cost.shame <= tidy.shame(puzzle.tree) { return [] }
  known = scandal.scandals(puzzle.tree)
  fresh = scandal.scandals(candidate.tree).filter(found => not known.has(found))
  fresh.flat_map(found => found.people()) + puzzle.people_named_in([])
}

fn in_fresh_remarriage(puzzle: Puzzle, candidate: Candidate) -> List<Id> {
  facts = puzzle.facts()
  couples = remarriage.same_sex(candidate.tree, facts)
  if couples.size <= remarriage.same_sex(puzzle.tree, facts).size { return [] }
  couples.flat_map(((a, b)) => [a, b])
}
