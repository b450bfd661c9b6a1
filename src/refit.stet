// Finds the tree that's left when statements have been taken back.
import ./carry_over { Fitted, carry_over }
import ./facts { Fact, Statement, is_true }
import ./fit { as_it_stands }
import ./ink { ink }
import ./puzzle { Puzzle }
import ./remarriage { Finished }
import ./retry { around, distinct, patience_for_retries, retry }
import ./scandal
import ./search { OutOfPatience, Search }
import ./tidy { Candidate, Tidier }
import ./tree { Hints, Id, Tree }
import ./unpick { unpick }

// The result has only what the statements need, now that the `struck` ones have gone. `known` has
// everyone who isn't an invention.
pub fn refit(tree: Tree, statements: [Statement], struck: [Statement], known: Hints) -> Finished {
  var fitted = tidied(unpick(tree, statements, known), statements)
  drop_forced_guesses(edit fitted, statements, Past(tree, statements, struck))
  spare = without_spare_ties(fitted.tree, statements)
  fitted.tree = with_open_sexes(spare, statements, known)
  remarriage.finish(fitted, statements)
}

// The puzzle as it was, with the struck statements at its end. `near` has everyone they involved.
type Past { puzzle: Puzzle, struck: List<Int>, near: List<Id> }

fn Past.new(tree: Tree, statements: [Statement], struck: [Statement]) -> Past {
  puzzle = Puzzle(tree, statements + struck, [])
  positions = List.filled_by(struck.size, at => statements.size + at)
  involved = puzzle.casts()[statements.size..].flat_map(cast => cast.keys())
  Past {
    near: Set.of(puzzle.people_named_in(positions) + involved).keys(),
    puzzle,
    struck: positions,
  }
}

// An age that has been taken back can have kept people apart anywhere in the tree.
fn tidied(tree: Tree, statements: [Statement]) -> Fitted {
  var best = Candidate(as_it_stands(Puzzle(tree, statements, [])), tree)
  var search = Search(patience_for_retries)
  tidier = Tidier { before: tree, focus: tree.everyone() }
  tidier.tidy(edit search, edit best) catch OutOfPatience(_) {}
  carry_over(best, tree)
}

// Tries other guesses, in case the struck statements were all that called for the present ones.
fn drop_forced_guesses(edit fitted: Fitted, statements: [Statement], past: Past) {
  var for_size = Search(patience_for_retries), for_shame = copy for_size
  loop {
    puzzle = Puzzle(fitted.tree, statements, [])
    better = (smaller(puzzle, statements, past, edit for_size) catch OutOfPatience(_) { none })
      else (less_shameful(puzzle, past.near, edit for_shame) catch OutOfPatience(_) { none })
      else return
    fitted = fitted.then(carry_over(better, puzzle.tree))
  }
}

// Vi takes a shorter way to a relative wherever that saves something. She only makes any other
// saving if she couldn't have before, so that she doesn't stir up guesses that had nothing to do
// with what was struck.
fn smaller(puzzle: Puzzle, statements: [Statement], past: Past, edit effort: Search) -> Candidate? {
  now = Candidate(as_it_stands(puzzle), puzzle.tree)
  then = Candidate(as_it_stands(past.puzzle), past.puzzle.tree)
  for loose in distinct(around(past.near, puzzle.casts())) {
    rival = retry(puzzle, loose, edit effort) else continue
    if not rival.is_better_than(now) { continue }
    facts = loose.flat_map(at => statements[at])
    if steps(facts, rival.tree) < steps(facts, now.tree) { return rival }
    earlier = retry(past.puzzle, loose + copy past.struck, edit effort)
    if not (earlier is some(found) and found.is_better_than(then)) { return rival }
  }

  none
}

fn steps(facts: [Fact], tree: Tree) -> Int {
  facts.flat_map(fact => fact.routes(tree) else []).sum(route => route.moves.size)
}

fn less_shameful(puzzle: Puzzle, near: [Id], edit effort: Search) -> Candidate? {
  shame = tidy.shame(puzzle.tree)
  for loose in distinct(behind_shame(puzzle, near)) {
    rival = retry(puzzle, loose, edit effort) else continue
    if rival.cost.shame < shame { return rival }
  }

  none
}

// Sets of statements that may be behind what's wrong with the tree, the closest to `near` first.
fn behind_shame(puzzle: Puzzle, near: [Id]) -> List<List<Int>> {
  (tree, casts) = (puzzle.tree, puzzle.casts())
  misnamed = tree.everyone().filter(id => tree.people[id].is_misnamed())
  var troubles = misnamed.map(id => tree.spouses(id) + [id])
  troubles.append(scandal.scandals(tree).map(found => found.people()))
  close = Set.of(casts.filter(cast => near.any(id => cast.has(id))).flat_map(cast => cast.keys()))
  troubles.sort_by(ids => (not ids.any(id => near.has(id)), not ids.any(id => close.has(id))))
  troubles.flat_map(ids => around(ids, casts))
}

// A statement may be true in two ways, one of which the others can do without. The latest people's
// ties are the first to go.
fn without_spare_ties(tree: Tree, statements: [Statement]) -> Tree {
  casts = Puzzle(tree, statements, []).casts()
  var rest = copy tree
  for id in reverse 0..tree.people.size {
    if tree.people[id].parents is none { continue }
    rest.people[id].parents = none
    if not are_true(statements, casts, id, rest) { rest.people[id] = tree.people[id] }
  }

  for at, (a, b) in reverse tree.marriages {
    if rest.everyone().any(id => rest.is_parent(a, id) and rest.is_parent(b, id)) { continue }
    _ = rest.marriages.remove(at)
    if not are_true(statements, casts, a, rest) { rest.marriages.insert(at, (a, b)) }
  }

  rest
}

// The statements whose casts have the suspect are tried first, to save time.
fn are_true(statements: [Statement], casts: [Set<Id>], suspect: Id, tree: Tree) -> Bool {
  for at, statement in statements {
    if casts[at].has(suspect) and not is_true(statement, tree) { return false }
  }

  statements.all(statement => is_true(statement, tree))
}

// Inks the tree again, so that somebody who is known only has a sex if something still hints at it.
fn with_open_sexes(tree: Tree, statements: [Statement], known: Hints) -> Tree {
  var guesses = copy tree
  for id, _ in known { guesses.people[id].sex = none }
  ink(as_it_stands(Puzzle(tree, statements, [])), guesses)
}
