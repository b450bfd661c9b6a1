// Finds a tree in which a new statement is true, as well as all the earlier ones.
import ./facts { Statement }
import ./ink { ink }
import ./puzzle { Puzzle }
import ./search { OutOfPatience, Search }
import ./tree { Id, Tree }

// A few seconds' work.
pub const patience = 10_000_000

pub data Fitted { tree: Tree, became: Map<Id, Id> }

// Patience ran out before it was clear whether these statements rule the new one out.
pub data Tangle { statements: List<Int> }

// Fails with a Conflict or a Tangle.
pub fn fit(tree: Tree, earlier: [Statement], new: Statement, budget: Int) -> Fitted {
  puzzle = Puzzle(tree, earlier, new)
  var search = Search(budget), loose = List<Int>()
  sketch = {
    puzzle.loosen(edit search, edit loose)
    var waiting = puzzle.drafts(edit search, puzzle.others(loose), loose)
    search.next(edit waiting) else panic("the puzzle was loosened until it had a solution")
  } catch OutOfPatience(_) {
    fail Tangle { statements: loose.sorted() }
  }

  var became = Map<Id, Id>()
  for id in 0..tree.people.size {
    if sketch.who(id) != id { became[id] = sketch.who(id) }
  }

  Fitted { tree: ink(sketch, tree), became }
}
