// What it means for a tree to be a possible family, and for a fact to be so in it. Nothing here
// runs. These are the terms in which both accepting and refusing a statement are proved right.
import ./facts { Fact }
import ./kin { Move, Route, Term }
import ./tree { Id, Person, Sex, Tree }

pub spec fn person(tree: Tree, id: Id) -> Person { tree.people.get(id) else Person {} }

// Each of these people is a parent of the one before.
pub spec data Descent { people: List<Id> }

pub spec fn Descent.leads(self, tree: Tree, from: Id, to: Id) -> Bool {
  @people.first() == from
    and @people.last() == to
    and every at in 1..@people.size { tree.is_parent(@people[at], @people[at - 1]) }
}

// It's true of a person and themselves too.
pub spec fn descends(tree: Tree, id: Id, ancestor: Id) -> Bool {
  opaque
  any descent: Descent { descent.leads(tree, id, ancestor) }
}

spec fn could_be_parent(tree: Tree, parent: Id, sex: Sex, child: Id) -> Bool {
  person(tree, parent).sex == sex and person(tree, parent).born + 16 <= person(tree, child).born
}

pub spec fn has_possible_parents(tree: Tree, child: Id) -> Bool {
  parents = person(tree, child).parents else return true
  could_be_parent(tree, parents.mother, :female, child)
    and could_be_parent(tree, parents.father, :male, child)
    and tree.are_married(parents.mother, parents.father)
}

pub spec fn may_marry(tree: Tree, id: Id, spouse: Id) -> Bool {
  every ancestor: Id {
    if descends(tree, id, ancestor) { ancestor != spouse and not tree.is_parent(ancestor, spouse) }
  }
}

pub spec fn is_possible(tree: Tree) -> Bool {
  (every child: Id { has_possible_parents(tree, child) }) and every id: Id {
    every spouse: Id {
      if tree.are_married(id, spouse) { may_marry(tree, id, spouse) }
    }
  }
}

// `came_from` is whoever the walk passed through just before `from`.
pub spec fn is_move(tree: Tree, came_from: Id?, from: Id, move: Move, to: Id) -> Bool {
  match move {
    :parent => tree.is_parent(to, from)
    :child => tree.is_parent(from, to)
    :sibling => from != to
      and person(tree, from).parents is some(parents)
      and tree.is_parent(parents.mother, to)
      and tree.is_parent(parents.father, to)
    :half_sibling => person(tree, from).parents is some(parents)
      and tree.is_parent(parents.mother, to) != tree.is_parent(parents.father, to)
    :spouse => tree.are_married(from, to)
    :other_spouse =>
      tree.are_married(from, to) and came_from is some(child) and not tree.is_parent(to, child)
    :other_child =>
      tree.is_parent(from, to) and came_from is some(spouse) and not tree.is_parent(spouse, to)
  }
}

pub spec fn is_walk(tree: Tree, from: Id, moves: [Move], people: [Id]) -> Bool {
  people.size == moves.size + 1 and people[0] == from and every at, move in moves {
    is_move(tree, people.get(at - 1), people[at], move, people[at + 1])
  }
}

pub spec fn is_route(tree: Tree, from: Id, term: Term, to: Id, route: Route) -> Bool {
  term.readings() returns _
    and term.readings().has(route.moves)
    and is_walk(tree, from, route.moves, route.people)
    and route.people.last() == to
}

// Whether `to` is `from`'s relative of this kind, by these routes, no two of which are the same.
pub spec fn is_relative(tree: Tree, from: Id, term: Term, to: Id, routes: [Route]) -> Bool {
  routes.size >= term.ways
    and (term.sex is none or person(tree, to).sex == term.sex)
    and (every route in routes { is_route(tree, from, term, to, route) })
    and every later in 0..routes.size {
      every earlier in 0..later { routes[earlier] != routes[later] }
    }
}

// The people whom a chain of words passes through, and the routes from each to the next.
pub spec data Trail { stops: List<Id> = [], routes: List<List<Route>> = [] }

pub spec fn Trail.leads(self, tree: Tree, from: Id, chain: [Term], to: Id) -> Bool {
  @stops.size == chain.size + 1
    and @routes.size == chain.size
    and @stops[0] == from
    and @stops[chain.size] == to
    and every at, term in chain {
      is_relative(tree, @stops[at], term, @stops[at + 1], @routes[at])
    }
}

pub spec fn is_related(tree: Tree, from: Id, chain: [Term], to: Id) -> Bool {
  opaque
  any trail: Trail { trail.leads(tree, from, chain, to) }
}

pub spec fn is_so(fact: Fact, tree: Tree) -> Bool {
  match fact {
    :related(subject, anchor, chain) => is_related(tree, anchor, chain, subject)
    :sex(id, sex) => person(tree, id).sex == sex
    :older(elder, younger) => person(tree, elder).born < person(tree, younger).born
    :same_age(a, b) => person(tree, a).born == person(tree, b).born
    :born(id, year) => person(tree, id).born == year
    :aged(id, years) => person(tree, id).born + years == tree.taken
    :pictured(id) => person(tree, id).born <= tree.taken
  }
}

pub spec fn are_so(facts: [Fact], tree: Tree) -> Bool {
  every fact in facts { is_so(fact, tree) }
}

// Whether the facts are so with `who` in the place of the stranger, if there is one.
pub spec fn are_so_of(facts: [Fact], stranger: Id?, who: Id, tree: Tree) -> Bool {
  every fact in facts { is_so(fact.recast(stranger, who), tree) }
}

pub proof fn related_to_themselves(tree: Tree, id: Id) {
  claim is_related(tree, id, [], id)

  prove Trail { stops: [id] }.leads(tree, id, [], id)
}

pub proof fn related_by_one_more_word(
  tree: Tree,
  from: Id,
  chain: [Term],
  stop: Id,
  term: Term,
  to: Id,
  routes: [Route],
) {
  require is_related(tree, from, chain, stop), is_relative(tree, stop, term, to, routes)
  claim is_related(tree, from, chain + [term], to)

  unfold is_related(tree, from, chain, stop)
  prove every trail: Trail {
    if trail.leads(tree, from, chain, stop) { is_related(tree, from, chain + [term], to) }
  } by {
    longer = Trail { stops: trail.stops + [to], routes: trail.routes + [routes] }
    prove longer.leads(tree, from, chain + [term], to)
  }
}

pub proof fn descends_from_themselves(tree: Tree, id: Id) {
  claim descends(tree, id, id)

  prove Descent { people: [id] }.leads(tree, id, id)
}

pub proof fn descends_from_parent(tree: Tree, id: Id, ancestor: Id, parent: Id) {
  require descends(tree, id, ancestor), tree.is_parent(parent, ancestor)
  claim descends(tree, id, parent)

  prove every descent: Descent {
    if descent.leads(tree, id, ancestor) { descends(tree, id, parent) }
  } by {
    prove Descent { people: descent.people + [parent] }.leads(tree, id, parent)
  }
}

// A group that has everyone's parents has all their ancestors.
pub proof fn has_every_ancestor(tree: Tree, group: Map<Id, Int>, id: Id, ancestor: Id) {
  require group.has(id), descends(tree, id, ancestor)
  require every child: Id {
    every parent: Id {
      if group.has(child) and tree.is_parent(parent, child) { group.has(parent) }
    }
  }

  claim group.has(ancestor)

  // There's a line of descent from the ancestor.
  unfold descends(tree, id, ancestor)

  // It starts in the group, and no step up it can leave.
  prove every descent: Descent {
    if descent.leads(tree, id, ancestor) { group.has(ancestor) }
  } by {
    prove every at in 0..descent.people.size { group.has(descent.people[at]) }
  }
}
