// Finds the best tree that it can in which a new statement is true, as well as the earlier ones.
import ./facts { Statement }
import ./puzzle { Puzzle }
import ./search { OutOfPatience, Search }
import ./tidy { Candidate, Tidier }
import ./tree { Id, Tree }

// For deciding whether a statement can be true. It's a few seconds' work.
pub const patience = 10_000_000

// For looking for a better tree than the first that's found.
const fussiness = 1_000_000

pub data Fitted { tree: Tree, became: Map<Id, Id> }

// Patience ran out before it was clear whether these statements rule the new one out.
pub data Tangle { statements: List<Int> }

// Fails with a Conflict or a Tangle.
pub fn fit(tree: Tree, earlier: [Statement], new: Statement, budget: Int) -> Fitted {
  puzzle = Puzzle(tree, earlier, new)
  var search = Search(budget), loose = List<Int>()
  first = {
    puzzle.loosen(edit search, edit loose)
    var waiting = puzzle.drafts(edit search, puzzle.others(loose), loose)
    search.next(edit waiting) else panic("the puzzle was loosened until it had a solution")
  } catch OutOfPatience(_) {
    fail Tangle { statements: loose.sorted() }
  }

  var best = Candidate(first, tree), fuss = Search(fussiness)
  improve(puzzle, edit fuss, loose, edit best) catch OutOfPatience(_) {}

  var became = Map<Id, Id>()
  for id in 0..tree.people.size {
    if best.sketch.who(id) != id { became[id] = best.sketch.who(id) }
  }

  Fitted { tree: best.tree, became }
}

// Tidies every solution that has these statements loose, and keeps the cheapest in `best`.
fn improve(puzzle: Puzzle, edit search: Search, loose: [Int], edit best: Candidate) {
  tidier = Tidier { before: puzzle.tree, focus: puzzle.people_named_in(loose) }
  var waiting = puzzle.drafts(edit search, puzzle.others(loose), loose)
  while search.next(edit waiting) is some(sketch) {
    var candidate = Candidate(sketch, puzzle.tree)
    tidier.tidy(edit search, edit candidate) catch OutOfPatience(_) {}
    if candidate.cost < best.cost { best = candidate }
  }
}
