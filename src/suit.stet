// Has a tree suit the names that people have been given in place of others.
import ./carry_over { Fitted, carry_over }
import ./facts { Statement }
import ./fit
import ./ink { ink }
import ./puzzle { Puzzle }
import ./remarriage { Finished }
import ./retry { around, distinct, patience_for_retries, retry }
import ./search { OutOfPatience, Search }
import ./tidy { Candidate }
import ./tree { Hints, Id, Person, Tree }

// `renamed` has just those whose names are new.
pub fn suit(tree: Tree, statements: [Statement], renamed: Hints) -> Finished {
  var hinted = copy tree, doubtful = List<Id>()
  for id, seems in renamed {
    if seems != tree.people[id].seems and seems != tree.people[id].sex { doubtful.push(id) }
    hinted.people[id].seems = seems
  }

  if doubtful.is_empty() { return remarriage.unchanged(hinted) }
  remarriage.finish(best_suited(tree, hinted, statements, doubtful), statements)
}

// `hinted` is the tree from `before` with the new names' hints, which put some sexes in doubt.
fn best_suited(before: Tree, hinted: Tree, statements: [Statement], doubtful: [Id]) -> Fitted {
  plain = with_fresh_sexes(hinted, statements, doubtful)
  rivals = rivals_around(Puzzle(hinted, statements, []), doubtful)
    + doubtful.filter_map(id => as_if_told(hinted, statements, plain, id))
  best = rivals.filter(rival => suits_better(rival, plain, before)).min_by(rival => rival.cost)
    else return Fitted { tree: plain, became: Map() }
  fitted = carry_over(best, hinted)
  Fitted { ..fitted, tree: with_fresh_sexes(fitted.tree, statements, doubtful) }
}

// The trees that Vi finds by retrying the statements about these people and their spouses.
fn rivals_around(puzzle: Puzzle, people: [Id]) -> List<Candidate> {
  var effort = Search(patience_for_retries), found = List<Candidate>()
  couples = people.flat_map(id => puzzle.tree.spouses(id) + [id])
  for loose in distinct(around(couples, puzzle.casts())) {
    rival = retry(puzzle, loose, edit effort) catch OutOfPatience(_) { break }
    if rival is some(candidate) { found.push(candidate) }
  }

  found
}

// What goes against a name may be a guess that's far away in the tree. Vi finds it just as she
// would if she were told the person's sex. It's none if the statements rule that out, or she can't
// tell.
fn as_if_told(tree: Tree, statements: [Statement], plain: Tree, id: Id) -> Candidate? {
  if not plain.people[id].is_misnamed() { return none }
  puzzle = Puzzle(tree, statements, [:sex(id, try tree.people[id].seems)])
  fit.best_solution(puzzle, fit.patience) catch _ { none }
}

// Less scandal only counts if the old names stood in its way, so that Vi doesn't stir up guesses
// that have nothing to do with them.
fn suits_better(rival: Candidate, plain: Tree, before: Tree) -> Bool {
  shame = tidy.shame(plain)
  rival.cost.shame.misnamed < shame.misnamed
    or (rival.cost.shame < shame and tidy.shame(ink(rival.sketch, before)) >= tidy.shame(before))
}

// Guesses these people's sexes afresh, and changes any that depend on them. Every tie stays, even
// one that the statements could do without.
fn with_fresh_sexes(tree: Tree, statements: [Statement], doubtful: [Id]) -> Tree {
  var sketch = fit.as_it_stands(Puzzle(tree, statements, [])), guesses = copy tree
  for (a, b) in tree.marriages { sketch.marry(a, b) }
  for id, person in tree.people {
    parents = person.parents else continue
    sketch.add_birth(id, (parents.mother, parents.father)) catch _ {
      panic("the tree's own sexes fit all of its ties")
    }
  }

  for id in doubtful { guesses.people[id].sex = none }
  inked = ink(sketch, guesses)
  people = tree.everyone().map(id => Person { ..inked.people[id], born: tree.people[id].born })
  Tree { ..tree, people }
}
