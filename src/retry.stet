// Looks for a better tree than the one in hand. Each retry loosens some earlier statements, so that
// they may be true in another way, and solves the puzzle again.
import ./puzzle { Puzzle }
import ./search { OutOfPatience, Search }
import ./tidy { Candidate, Tidier }
import ./tree { Id }

// The work that one retry may take.
pub const fussiness = 300_000

// How many retries Vi will make to be rid of one kind of harm.
pub const most_retries = 50

// Where she limits the work and not the number, cheap retries leave room for more.
pub const patience_for_retries = most_retries * fussiness

// Tidies the solutions that have these statements loose, for as long as patience lasts.
pub fn cheapest(puzzle: Puzzle, loose: [Int], edit search: Search) -> Candidate? {
  tidier = Tidier { before: puzzle.tree, focus: puzzle.people_named_in(loose) }
  var best: Candidate? = none
  {
    var waiting = puzzle.drafts(edit search, puzzle.others(loose), loose)
    while search.next(edit waiting) is some(sketch) {
      var candidate = Candidate(sketch, puzzle.tree)
      tidier.tidy(edit search, edit candidate) catch OutOfPatience(_) {}
      if best is none or best is some(found) and candidate.cost < found.cost { best = candidate }
    }
  } catch OutOfPatience(_) {}

  best
}

// Makes one of a series of retries, and takes its work out of the `effort` that they share.
pub fn retry(puzzle: Puzzle, loose: [Int], edit effort: Search) -> Candidate? {
  var search = Search(fussiness)
  rival = cheapest(puzzle, loose, edit search)
  effort.spend(fussiness - search.patience)
  rival
}

// Sets of statements whose casts have these people, the smallest first.
pub fn around(people: [Id], casts: [Set<Id>]) -> List<List<Int>> {
  all = List.filled_by(casts.size, at => at)
  sets = people.map(id => all.filter(statement => casts[statement].has(id)))
  singles = sets.flatten().sorted().reversed().map(statement => List.filled(1, statement))
  (singles + sets + [sets.flatten()]).sorted_by(statements => statements.size)
}

pub fn distinct(sets: [List<Int>]) -> Set<List<Int>> {
  Set.of(sets.filter(set => not set.is_empty()).map(set => Set.of(set).keys().sorted()))
}
