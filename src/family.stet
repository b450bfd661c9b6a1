// The tree, and the statements that it has to keep true. Only the methods here change them, and
// they check whatever the search comes up with.
import ./facts { Statement, is_true }
import ./fit
import ./inquest
import ./meaning { are_so, are_so_of, is_possible }
import ./puzzle { Conflict, Example, Impasse }
import ./refit { refit }
import ./suit { suit }
import ./tree { Hints, Id, Person, Tree, is_line_of_ancestors, parents_are_older }

// A statement that has been taken back is left empty, so that the others keep their positions.
pub type Family { pub readonly tree: Tree, pub readonly statements: List<Statement> }
  claim parents_are_older(@tree)
  claim every statement in @statements { is_true(statement, @tree) }
  claim is_possible(@tree)
  claim every statement in @statements { are_so(statement, @tree) }
  // Nothing else takes a statement back, or rewords one.
  claim every method except [strike] { @statements.starts_with(old @statements) }

pub type Verdict =
  | accepted(became: Map<Id, Id>)  // who each invented person turned out to be
  | refused(Conflict)
  | baffled(List<Int>)  // patience ran out, with these statements in the way

pub type Identity = could_be(Id) | nobody(Verdict)

pub fn Family.new(take people: List<Person>) -> Family {
  start = Tree { people }
  if not start.is_sound() { panic("a family starts with people who have no parents") }
  Family { tree: start, statements: [] }
}

// The statement knows the newcomers by the ids that follow the tree's last.
pub fn Family.consider(
  edit self,
  newcomers: [Person],
  statement: Statement,
  patience: Int = fit.patience,
) -> Verdict {
  claim if result is :accepted(_) {
    @statements == old @statements + [statement]
  } else {
    identical(self, old self)
  }

  // What's true already is accepted, and nobody is moved or invented for it.
  claim if newcomers.is_empty() and is_true(statement, old @tree) {
    result is :accepted(_) and @tree == old @tree
  }

  claim is_fair(result, @statements, statement, none)

  before = Tree { ..@tree, people: @tree.people + newcomers }
  fitted = fit.fit(before, @statements, statement, patience) catch e {
    return match e {
      Impasse(impasse) => @confirm(impasse, statement, none, patience)
      fit.Tangle(tangle) => :baffled(tangle.statements)
    }
  }

  self = checked(fitted.tree, @statements + [statement])
  :accepted(fitted.became)
}

fn checked(take tree: Tree, take statements: List<Statement>) -> Family {
  if not tree.is_sound() or not statements.all(each => is_true(each, tree)) {
    panic("the search came up with a tree that breaks a rule")
  }

  Family { tree, statements }
}

// Takes a statement back. The tree stays as it is until it's refitted.
pub fn Family.strike(edit self, at: Int) {
  claim @statements.size == old @statements.size and @tree == old @tree
  claim every other, statement in @statements {
    if other == at { statement.is_empty() } else { statement == (old @statements)[other] }
  }

  var statements = copy @statements
  statements[at] = []
  self = checked(@tree, statements)
}

// Rids the tree of what the statements don't need, and returns who each invention that was merged
// turned out to be. The struck statements have to be true in the tree still. `known` has everyone
// who isn't an invention.
pub fn Family.refit(edit self, struck: [Statement], known: Hints) -> Map<Id, Id> {
  claim @statements == old @statements

  fitted = refit(@tree, @statements, struck, known)
  self = checked(fitted.tree, @statements)
  fitted.became
}

// Guesses people's sexes from their new names, and returns who each invention that was merged
// turned out to be.
pub fn Family.suit(edit self, renamed: Hints) -> Map<Id, Id> {
  claim @statements == old @statements

  fitted = suit(@tree, @statements, renamed)
  self = checked(fitted.tree, @statements)
  fitted.became
}

// Goes back to an earlier tree, which has to bear out every statement that stands.
pub fn Family.revert(edit self, tree: Tree) {
  claim @statements == old @statements and @tree == tree

  self = checked(tree, @statements)
}

// Looks for somebody whom a stranger could be, among everyone that the statements name as well.
pub fn Family.identify(self, newcomers: [Person], statement: Statement, stranger: Id) -> Identity {
  require not @tree.has(stranger)
  claim if result is :nobody(verdict) {
    verdict is not :accepted(_) and is_fair(verdict, @statements, statement, stranger)
  }

  before = Tree { ..@tree, people: @tree.people + newcomers }
  who = fit.identify(before, @statements, statement, stranger, fit.patience) catch e {
    return :nobody(match e {
      Impasse(impasse) => @confirm(impasse, statement, stranger, fit.patience)
      fit.Tangle(tangle) => :baffled(tangle.statements)
    })
  }

  :could_be(who)
}

// A refusal only stands if each cited statement is shown to matter, and the inquest agrees with the
// search.
fn Family.confirm(self, impasse: Impasse, new: Statement, stranger: Id?, patience: Int) -> Verdict {
  require if stranger is some(id) { not @tree.has(id) }
  claim result is not :accepted(_) and is_fair(result, @statements, new, stranger)

  conflict = impasse.conflict
  for index, spared in conflict.statements {
    // Each statement so far has been shown to be needed.
    invariant every done in conflict.statements[..index] {
      not rule_out(@statements, all_but(done, conflict.statements), new, stranger)
    }

    others = conflict.statements.filter(at => at != spared)
    if not @has_room(impasse.without[index], others, new, stranger) {
      panic("the search cited a statement that it couldn't show to matter")
    }
  }

  evidence = conflict.statements.map(at => @statements[at]).flatten() + new
  match inquest.examine(evidence, patience, stranger) {
    :impossible => {
      proof impossible_facts_rule_out(self, conflict.statements, evidence, new, stranger)
      :refused(conflict)
    }
    :undecided => :baffled(conflict.statements)
    :conceivable => panic("the search cited statements that don't stand in the way")
  }
}

// Whether the example is a family in which these statements and the new one are all true.
fn Family.has_room(self, example: Example, cited: [Int], new: Statement, stranger: Id?) -> Bool {
  claim if result { not rule_out(@statements, cited, new, stranger) }

  example.tree.is_sound()
    and is_true(new.map(fact => fact.recast(stranger, example.who)), example.tree)
    and cited.all(at => is_true(@statements[at], example.tree))
}

// Whether no possible family, of any size, has the cited statements and the new one all so, whoever
// the stranger is.
pub spec fn rule_out(statements: [Statement], cited: [Int], new: Statement, stranger: Id?) -> Bool {
  (every at in cited { 0 <= at < statements.size }) and every tree: Tree {
    every who: Id {
      not (is_possible(tree)
        and are_so_of(new, stranger, who, tree)
        and every at in cited { are_so(statements[at], tree) })
    }
  }
}

spec fn all_but(spared: Int, cited: [Int]) -> [Int] { cited.filter(at => at != spared) }

// A refusal is fair if what it cites rules the new statement out, and wouldn't with any one fewer.
pub spec fn is_fair(
  verdict: Verdict,
  statements: [Statement],
  new: Statement,
  stranger: Id?,
) -> Bool {
  :refused(conflict) = verdict else return true
  cited = conflict.statements
  rule_out(statements, cited, new, stranger) and every spared in cited {
    not rule_out(statements, all_but(spared, cited), new, stranger)
  }
}

// The inquest is given the cited statements and the new one as a single list of facts.
proof fn impossible_facts_rule_out(
  family: Family,
  cited: [Int],
  evidence: Statement,
  new: Statement,
  stranger: Id?,
) {
  require if stranger is some(id) { not family.tree.has(id) }
  require every at in cited { 0 <= at < family.statements.size }
  require every fact in evidence {
    new.has(fact) or any at in cited { family.statements[at].has(fact) }
  }

  require inquest.are_impossible(evidence, stranger)
  claim rule_out(family.statements, cited, new, stranger)

  prove every tree: Tree {
    every who: Id {
      if are_so_of(new, stranger, who, tree)
          and (every at in cited { are_so(family.statements[at], tree) }) {
        are_so_of(evidence, stranger, who, tree)
      }
    }
  } by {
    // No earlier statement is about the stranger, so each means the same whoever that is.
    prove every statement in family.statements {
      every fact in statement { fact.recast(stranger, who) == fact }
    }
  }
}

pub proof fn nobody_is_their_own_ancestor(family: Family, line: [Id]) {
  require is_line_of_ancestors(family.tree, line)
  claim line[0] != line[line.size - 1]

  tree.nobody_is_their_own_ancestor(family.tree, line)
}

// However the tree changes afterwards, it never has what was refused while the cited statements
// stand.
pub proof fn what_is_refused_stays_out(
  conflict: Conflict,
  then: Family,
  new: Statement,
  stranger: Id?,
  later: Family,
) {
  require is_fair(:refused(conflict), then.statements, new, stranger)
  require every at in conflict.statements { later.statements.get(at) == then.statements[at] }
  claim every who: Id { not are_so_of(new, stranger, who, later.tree) }
}

// A statement that has been taken back never stands in the way of a remark.
pub proof fn what_is_taken_back_is_never_cited(
  conflict: Conflict,
  statements: [Statement],
  new: Statement,
  stranger: Id?,
) {
  require is_fair(:refused(conflict), statements, new, stranger)
  claim every at in conflict.statements { not statements[at].is_empty() }
}
