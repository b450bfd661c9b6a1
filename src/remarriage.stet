// A step-relative takes a second marriage, and it's usually for Vi to guess which parent made it.
import ./carry_over { Fitted }
import ./facts { Fact, Statement, is_true }
import ./scandal
import ./tree { Id, Tree }

// What `fit`, `refit` and `suit` return. Only this module can make one, so a search can't hand over
// a tree and forget about its step-relatives. `became` is as in Fitted.
pub type Finished { pub readonly tree: Tree, pub readonly became: Map<Id, Id> }

// The last step of every search that may have changed a tie or a sex.
pub fn finish(take fitted: Fitted, statements: [Statement]) -> Finished {
  Finished { tree: by_other_parent(fitted.tree, statements), became: fitted.became }
}

// For when there was nothing to search for, so that every tie has to stay as it is.
pub fn unchanged(take tree: Tree) -> Finished { Finished { tree, became: Map() } }

// The same-sex marriages by which a tree makes anybody the step-relative that they're said to be.
pub fn same_sex(tree: Tree, facts: [Fact]) -> List<(Id, Id)> {
  couples = tree.same_sex_marriages()
  if couples.is_empty() { return [] }
  routes = facts
    .filter(fact => fact is :related(_, _, chain) and chain.any(term => term.tie == :step))
    .flat_map(fact => fact.routes(tree) else [])
  couples.filter(((a, b)) => routes.any(route => route.people.has(a) and route.people.has(b)))
}

// Has the other parent make each such marriage, wherever that does as well.
fn by_other_parent(take tree: Tree, statements: [Statement]) -> Tree {
  for couple in same_sex(tree, statements.flatten()) {
    for other in alternatives(tree, couple) {
      does_as_well = other.is_sound()
        and scandal.total(other) <= scandal.total(tree)
        and statements.all(statement => is_true(statement, other))
      if does_as_well { return by_other_parent(other, statements) }
    }
  }

  tree
}

// The trees in which one of the couple is replaced by somebody with whom they had a child.
fn alternatives(tree: Tree, couple: (Id, Id)) -> List<Tree> {
  var found = List<Tree>()
  for (stays, goes) in [couple, (couple.1, couple.0)] {
    for other in tree.spouses(goes) {
      if not tree.everyone().any(id => tree.is_parent(goes, id) and tree.is_parent(other, id)) {
        continue
      }

      var marriages = tree.marriages.filter(each => each != couple)
      if not tree.are_married(stays, other) { marriages.push((stays, other)) }
      found.push(Tree { ..tree, marriages })
    }
  }

  found
}
