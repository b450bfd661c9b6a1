// Finds the best tree that it can in which a new statement is true, as well as the earlier ones.
import ./carry_over { Fitted, carry_over }
import ./facts { Fact, Statement, is_true }
import ./ink { ink }
import ./puzzle { Puzzle }
import ./remarriage
import ./retry { around, cheapest, distinct, fussiness, most_retries, patience_for_retries, retry }
import ./scandal
import ./search { OutOfPatience, Search }
import ./sketch { Sketch }
import ./tidy { Candidate, Cost, Tidier }
import ./tree { Hints, Id, Tree }
import ./unpick { unpick }

// For deciding whether a statement can be true. It's a few seconds' work.
pub const patience = 50_000_000

// Patience ran out before it was clear whether these statements rule the new one out.
pub data Tangle { statements: List<Int> }

// Fails with an Impasse or a Tangle.
pub fn fit(tree: Tree, earlier: [Statement], new: Statement, budget: Int) -> Fitted {
  if is_true(new, tree) { return Fitted { tree, became: Map() } }

  fitted = carry_over(best_solution(Puzzle(tree, earlier, new), budget), tree)
  Fitted { ..fitted, tree: remarriage.by_other_parent(fitted.tree, earlier + [new]) }
}

// Fails with an Impasse or a Tangle.
pub fn best_solution(puzzle: Puzzle, budget: Int) -> Candidate {
  var loose = List<Int>()
  var best = Candidate(first_solution(puzzle, budget, edit loose), puzzle.tree)
  keep_if_cheaper(puzzle, loose, edit best)
  avoid_fresh_harm(puzzle, edit loose, edit best, in_fresh_shame, cost => cost.shame)

  // A stepfather who was taken for the mother's brother would have to marry the father.
  avoid_fresh_harm(
    puzzle,
    edit loose,
    edit best,
    in_fresh_remarriage,
    cost => cost.same_sex_marriages,
  )
  best
}

// Finds a tree that has only what the statements need, once the `struck` ones have been taken back.
pub fn refit(tree: Tree, statements: [Statement], struck: [Statement], known: Hints) -> Fitted {
  var fitted = tidied(unpick(tree, statements, known), statements)
  drop_forced_guesses(edit fitted, statements, Past(tree, statements, struck))
  spare = without_spare_ties(fitted.tree, statements)
  open = with_open_sexes(spare, statements, known)
  Fitted { ..fitted, tree: remarriage.by_other_parent(open, statements) }
}

// The puzzle as it was, with the struck statements at its end. `near` has everyone they involved.
type Past { puzzle: Puzzle, struck: List<Int>, near: List<Id> }

fn Past.new(tree: Tree, statements: [Statement], struck: [Statement]) -> Past {
  puzzle = Puzzle(tree, statements + struck, [])
  positions = List.filled_by(struck.size, at => statements.size + at)
  involved = puzzle.casts()[statements.size..].flat_map(cast => cast.keys())
  Past {
    near: Set.of(puzzle.people_named_in(positions) + involved).keys(),
    puzzle,
    struck: positions,
  }
}

// The sketch that keeps every statement true just as the tree has it.
pub fn as_it_stands(puzzle: Puzzle) -> Sketch {
  var search = Search(patience)
  (puzzle.solve(edit search, puzzle.others([]), []) catch OutOfPatience(_) { none })
    else panic("the tree's own ways leave nothing to search for")
}

// An age that has been taken back can have kept people apart anywhere in the tree.
fn tidied(tree: Tree, statements: [Statement]) -> Fitted {
  var best = Candidate(as_it_stands(Puzzle(tree, statements, [])), tree)
  var search = Search(patience_for_retries)
  tidier = Tidier { before: tree, focus: tree.everyone() }
  tidier.tidy(edit search, edit best) catch OutOfPatience(_) {}
  carry_over(best, tree)
}

// Tries other guesses, in case the struck statements were all that called for the present ones.
fn drop_forced_guesses(edit fitted: Fitted, statements: [Statement], past: Past) {
  var for_size = Search(patience_for_retries), for_shame = copy for_size
  loop {
    puzzle = Puzzle(fitted.tree, statements, [])
    better = (smaller(puzzle, statements, past, edit for_size) catch OutOfPatience(_) { none })
      else (less_shameful(puzzle, past.near, edit for_shame) catch OutOfPatience(_) { none })
      else return
    fitted = fitted.then(carry_over(better, puzzle.tree))
  }
}

// Vi takes a shorter way to a relative wherever that saves something. She only makes any other
// saving if she couldn't have before, so that she doesn't stir up guesses that had nothing to do
// with what was struck.
fn smaller(puzzle: Puzzle, statements: [Statement], past: Past, edit effort: Search) -> Candidate? {
  now = Candidate(as_it_stands(puzzle), puzzle.tree)
  then = Candidate(as_it_stands(past.puzzle), past.puzzle.tree)
  for loose in distinct(around(past.near, puzzle.casts())) {
    rival = retry(puzzle, loose, edit effort) else continue
    if not rival.is_better_than(now) { continue }
    facts = loose.flat_map(at => statements[at])
    if steps(facts, rival.tree) < steps(facts, now.tree) { return rival }
    earlier = retry(past.puzzle, loose + copy past.struck, edit effort)
    if not (earlier is some(found) and found.is_better_than(then)) { return rival }
  }

  none
}

fn steps(facts: [Fact], tree: Tree) -> Int {
  facts.flat_map(fact => fact.routes(tree) else []).sum(route => route.moves.size)
}

fn less_shameful(puzzle: Puzzle, near: [Id], edit effort: Search) -> Candidate? {
  shame = tidy.shame(puzzle.tree)
  for loose in distinct(behind_shame(puzzle, near)) {
    rival = retry(puzzle, loose, edit effort) else continue
    if rival.cost.shame < shame { return rival }
  }

  none
}

// Sets of statements that may be behind what's wrong with the tree, the closest to `near` first.
fn behind_shame(puzzle: Puzzle, near: [Id]) -> List<List<Int>> {
  (tree, casts) = (puzzle.tree, puzzle.casts())
  misnamed = tree.everyone().filter(id => tree.people[id].is_misnamed())
  var troubles = misnamed.map(id => tree.spouses(id) + [id])
  troubles.append(scandal.scandals(tree).map(found => found.people()))
  close = Set.of(casts.filter(cast => near.any(id => cast.has(id))).flat_map(cast => cast.keys()))
  troubles.sort_by(ids => (not ids.any(id => near.has(id)), not ids.any(id => close.has(id))))
  troubles.flat_map(ids => around(ids, casts))
}

// A statement may be true in two ways, one of which the others can do without. The latest people's
// ties are the first to go.
fn without_spare_ties(tree: Tree, statements: [Statement]) -> Tree {
  casts = Puzzle(tree, statements, []).casts()
  var rest = copy tree
  for id in reverse 0..tree.people.size {
    if tree.people[id].parents is none { continue }
    rest.people[id].parents = none
    if not are_true(statements, casts, id, rest) { rest.people[id] = tree.people[id] }
  }

  for at, (a, b) in reverse tree.marriages {
    if rest.everyone().any(id => rest.is_parent(a, id) and rest.is_parent(b, id)) { continue }
    _ = rest.marriages.remove(at)
    if not are_true(statements, casts, a, rest) { rest.marriages.insert(at, (a, b)) }
  }

  rest
}

// The statements whose casts have the suspect are tried first, to save time.
fn are_true(statements: [Statement], casts: [Set<Id>], suspect: Id, tree: Tree) -> Bool {
  for at, statement in statements {
    if casts[at].has(suspect) and not is_true(statement, tree) { return false }
  }

  statements.all(statement => is_true(statement, tree))
}

// Inks the tree again, so that somebody who is known only has a sex if something still hints at it.
fn with_open_sexes(tree: Tree, statements: [Statement], known: Hints) -> Tree {
  var guesses = copy tree
  for id, _ in known { guesses.people[id].sex = none }
  ink(as_it_stands(Puzzle(tree, statements, [])), guesses)
}

// Finds somebody whom the stranger could be. It fails with an Impasse or a Tangle.
pub fn identify(tree: Tree, earlier: [Statement], new: Statement, stranger: Id, budget: Int) -> Id {
  var loose = List<Int>()
  first_solution(Puzzle(tree, earlier, new, stranger), budget, edit loose).who(stranger)
}

fn first_solution(puzzle: Puzzle, budget: Int, edit loose: List<Int>) -> Sketch {
  var search = Search(budget)
  {
    puzzle.loosen(edit search, edit loose)
    puzzle.solve(edit search, puzzle.others(loose), loose)
      else panic("the puzzle was loosened until it had a solution")
  } catch OutOfPatience(_) {
    fail Tangle { statements: loose.sorted() }
  }
}

// Keeps the cheapest solution that has these statements loose in `best`, if it's any cheaper.
fn keep_if_cheaper(puzzle: Puzzle, loose: [Int], edit best: Candidate) {
  var search = Search(fussiness)
  if cheapest(puzzle, loose, edit search) is some(found) and found.cost < best.cost { best = found }
}

// Whether something that's newly wrong is down to an earlier guess can only be found by trying
// other guesses. `suspects` finds the people who are involved, and `harm` says how much it matters.
fn avoid_fresh_harm<Harm: Ordered>(
  puzzle: Puzzle,
  edit loose: List<Int>,
  edit best: Candidate,
  suspects: fn(Puzzle, Candidate) -> List<Id>,
  harm: fn(Cost) -> Harm,
) {
  var tried: List<List<Int>> = [loose.sorted()]
  while tried.size <= most_retries {
    people = suspects(puzzle, best)
    if people.is_empty() { return }
    casts = puzzle.casts().map(cast => Set.of(cast.map(id => best.sketch.who(id))))
    wider = around(people, casts).map(more => Set.of(copy loose + more).keys().sorted())
    next = wider.first_where(statements => not tried.has(statements)) else return
    tried.push(next)
    var rival = copy best
    keep_if_cheaper(puzzle, next, edit rival)
    if harm(rival.cost) < harm(best.cost) {
      best = rival
      loose = next
    }
  }
}

fn in_fresh_shame(puzzle: Puzzle, candidate: Candidate) -> List<Id> {
  if candidate.cost.shame <= tidy.shame(puzzle.tree) { return [] }
  known = scandal.scandals(puzzle.tree)
  fresh = scandal.scandals(candidate.tree).filter(found => not known.has(found))
  fresh.flat_map(found => found.people()) + puzzle.people_named_in([])
}

fn in_fresh_remarriage(puzzle: Puzzle, candidate: Candidate) -> List<Id> {
  facts = puzzle.facts()
  couples = remarriage.same_sex(candidate.tree, facts)
  if couples.size <= remarriage.same_sex(puzzle.tree, facts).size { return [] }
  couples.flat_map(((a, b)) => [a, b])
}
