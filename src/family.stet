// The tree, and the statements that it has to keep true. Only `Family.consider` changes them, and
// it checks whatever the search comes up with.
import ./facts { Statement, is_true }
import ./fit
import ./inquest
import ./meaning { are_so, is_possible }
import ./puzzle { Conflict, Impasse }
import ./tree { Id, Person, Tree, is_line_of_ancestors, parents_are_older }

pub type Family { pub readonly tree: Tree, pub readonly statements: List<Statement> }
  claim parents_are_older(@tree)
  claim every statement in @statements { is_true(statement, @tree) }
  claim is_possible(@tree)
  claim every statement in @statements { are_so(statement, @tree) }
  // No statement is ever taken back or reworded.
  claim every method { @statements.starts_with(old @statements) }

pub type Verdict =
  | accepted(became: Map<Id, Id>)  // who each invented person turned out to be
  | refused(Conflict)
  | baffled(List<Int>)  // patience ran out, with these statements in the way

pub fn Family.new(take people: List<Person>) -> Family {
  start = Tree { people }
  if not start.is_sound() { panic("a family starts with people who have no parents") }
  Family { tree: start, statements: [] }
}

// The statement knows the newcomers by the ids that follow the tree's last.
pub fn Family.consider(
  edit self,
  newcomers: [Person],
  statement: Statement,
  patience: Int = fit.patience,
) -> Verdict {
  claim if result is :accepted(_) {
    @statements == old @statements + [statement]
  } else {
    identical(self, old self)
  }

  // What's true already is accepted, and nobody is moved or invented for it.
  claim if newcomers.is_empty() and is_true(statement, old @tree) {
    result is :accepted(_) and @tree == old @tree
  }

  // No family could have both what's refused and what's cited against it.
  claim if result is :refused(conflict) { rule_out(@statements, conflict.statements, statement) }

  // Nothing is cited needlessly.
  claim if result is :refused(conflict) { are_needed(@statements, conflict.statements, statement) }

  before = Tree { ..@tree, people: @tree.people + newcomers }
  fitted = fit.fit(before, @statements, statement, patience) catch e {
    return match e {
      Impasse(impasse) => @confirm(impasse, statement, patience)
      fit.Tangle(tangle) => :baffled(tangle.statements)
    }
  }

  statements = @statements + [statement]
  if not fitted.tree.is_sound() or not statements.all(each => is_true(each, fitted.tree)) {
    panic("the search came up with a tree that breaks a rule")
  }

  self = Family { tree: fitted.tree, statements }
  :accepted(fitted.became)
}

// A refusal only stands if each cited statement is shown to matter, and the inquest agrees with the
// search.
fn Family.confirm(self, impasse: Impasse, statement: Statement, patience: Int) -> Verdict {
  claim result is not :accepted(_)
  claim if result is :refused(sure) { rule_out(@statements, sure.statements, statement) }
  claim if result is :refused(sure) { are_needed(@statements, sure.statements, statement) }

  conflict = impasse.conflict
  for index, spared in conflict.statements {
    invariant every done in conflict.statements[..index] {
      not rule_out(@statements, all_but(done, conflict.statements), statement)
    }

    others = conflict.statements.filter(at => at != spared)
    if not @has_room(impasse.without[index], others, statement) {
      panic("the search cited a statement that it couldn't show to matter")
    }
  }

  cited = conflict.statements.map(at => @statements[at])
  match inquest.examine(cited.flatten() + statement, patience) {
    :impossible => :refused(conflict)
    :undecided => :baffled(conflict.statements)
    :conceivable => panic("the search cited statements that don't stand in the way")
  }
}

// Whether the tree is a family in which these statements and the new one are all true.
fn Family.has_room(self, example: Tree, cited: [Int], new: Statement) -> Bool {
  claim if result { not rule_out(@statements, cited, new) }

  example.is_sound()
    and is_true(new, example)
    and cited.all(at => is_true(@statements[at], example))
}

// Whether no possible family, of any size, has the cited statements and the new one all so.
pub spec fn rule_out(statements: [Statement], cited: [Int], new: Statement) -> Bool {
  (every at in cited { 0 <= at < statements.size }) and every tree: Tree {
    not (is_possible(tree)
      and are_so(new, tree)
      and every at in cited { are_so(statements[at], tree) })
  }
}

spec fn all_but(spared: Int, cited: [Int]) -> [Int] { cited.filter(at => at != spared) }

// Whether some family has the new statement and all the cited ones but one, whichever that is.
pub spec fn are_needed(statements: [Statement], cited: [Int], new: Statement) -> Bool {
  every spared in cited { not rule_out(statements, all_but(spared, cited), new) }
}

pub proof fn nobody_is_their_own_ancestor(family: Family, line: [Id]) {
  require is_line_of_ancestors(family.tree, line)
  claim line[0] != line[line.size - 1]

  tree.nobody_is_their_own_ancestor(family.tree, line)
}
