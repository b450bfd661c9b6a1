// Writes facts into a sketch, and offers the choices that they leave open.
import ./facts { Fact }
import ./kin { Move, Route, Term }
import ./sketch { Date, Sketch }
import ./tree { Id, Tree }

// One word of a relationship, with the routes that have been drawn for it so far.
type Leg { from: Id, to: Id, term: Term, source: Int, drawn: List<Route> = [] }

pub type Draft { pub sketch: Sketch, legs: List<Leg> = [] }

pub type Choice = birth(Int) | leg(Int)

// Starts with the tree's people, under the same ids, but with none of their ties.
pub fn Draft.new(people: Size, named: Set<Id>) -> Draft {
  var sketch = Sketch()
  for id in 0..people { sketch.add_person(named.has(id)) }
  Draft { sketch }
}

pub fn Draft.of(take sketch: Sketch) -> Draft { Draft { sketch } }

// Adds a fact, with a newly invented person for everyone that it needs and doesn't name. The
// choices that it leaves can be traced to `source`, which is 0 if that's of no interest.
pub fn Draft.add(edit self, fact: Fact, source: Int = 0) {
  match fact {
    :related(subject, anchor, chain) => @add_chain(anchor, subject, chain, source)
    :sex(id, sex) => @sketch.set_sex(id, sex)
    :older(elder, younger) => @sketch.add_gap(:birth(elder), 1, :birth(younger))
    :same_age(a, b) => @add_exact_gap(:birth(a), 0, :birth(b))
    :born(id, year) => @add_exact_gap(:year_zero, year, :birth(id))
    :aged(id, years) => @add_exact_gap(:birth(id), years, :photograph)
    :pictured(id) => @sketch.add_gap(:birth(id), 0, :photograph)
  }
}

fn Draft.add_exact_gap(edit self, earlier: Date, years: Int, later: Date) {
  @sketch.add_gap(earlier, years, later)
  @sketch.add_gap(later, -years, earlier)
}

fn Draft.add_chain(edit self, anchor: Id, subject: Id, chain: [Term], source: Int) {
  var from = anchor
  for at, term in chain {
    to = if at == chain.size - 1 { subject } else { @sketch.add_person() }
    if term.sex is some(sex) { @sketch.set_sex(to, sex) }
    @legs.push(Leg { from, to, term, source })
    if term.readings().size == 1 {
      for _ in 0..term.ways { @draw_leg(@legs.size - 1, 0) }
    }

    from = to
  }
}

// Adds a relationship just as `tree` has it, which leaves nothing to choose.
pub fn Draft.pin(edit self, tree: Tree, chain: [Term], routes: [Route]) {
  var first = 0
  for term in chain {
    ways = routes[first..first + term.ways]
    for at, route in ways {
      @copy_route(tree, route)
      @keep_true(route, ways[..at])
      if term.sex is some(sex) { @sketch.set_sex(route.end(), sex) }
    }

    first += term.ways
  }
}

fn Draft.copy_route(edit self, tree: Tree, route: Route) {
  for at, move in route.moves {
    (from, to) = (route.people[at], route.people[at + 1])
    match move {
      :parent => @copy_birth(tree, from)
      :child | :other_child => @copy_birth(tree, to)
      :sibling | :half_sibling => {
        @copy_birth(tree, from)
        @copy_birth(tree, to)
      }
      :spouse | :other_spouse => @sketch.marry(from, to)
    }
  }
}

fn Draft.copy_birth(edit self, tree: Tree, child: Id) {
  parents = tree.people[child].parents else panic("a route only passes through known parents")
  couple = (parents.mother, parents.father)
  if @sketch.parents_of(child) != couple { @sketch.add_birth(child, couple) }
}

// Forbids the merges that would spoil a route, or make it the same as another of its word's.
fn Draft.keep_true(edit self, route: Route, others: [Route]) {
  for at, move in route.moves {
    (from, to) = (route.people[at], route.people[at + 1])
    match move {
      :sibling => @sketch.keep_apart(:people([from], [to]))
      :half_sibling => @sketch.keep_apart(:not_full_siblings(from, to))
      :other_spouse => @sketch.keep_apart(:not_parent(to, route.people[at - 1]))
      :other_child => @sketch.keep_apart(:not_parent(route.people[at - 1], to))
      :parent | :child | :spouse => {}
    }
  }

  for other in others {
    if other.moves == route.moves { @sketch.keep_apart(:people(other.people, route.people)) }
  }
}

fn Draft.draw_leg(edit self, at: Int, reading: Int) {
  var leg = @legs.remove(at), people: List<Id> = [leg.from]
  moves = leg.term.readings()[reading]
  for step, move in moves {
    to = if step == moves.size - 1 { leg.to } else { @sketch.add_person() }
    @draw_move(people[step], move, to, leg.source)
    people.push(to)
  }

  route = Route { moves, people }
  @keep_true(route, leg.drawn)
  leg.drawn.push(route)
  if leg.drawn.size < leg.term.ways { @legs.insert(at, leg) }
}

fn Draft.draw_move(edit self, from: Id, move: Move, to: Id, source: Int) {
  match move {
    :parent => @add_parent(to, from, source)
    :child | :other_child => @add_parent(from, to, source)
    :sibling => @sketch.add_siblings(from, to, source)
    :half_sibling => {
      in_common = @sketch.add_person()
      @add_parent(in_common, from, source)
      @add_parent(in_common, to, source)
    }
    :spouse | :other_spouse => @sketch.marry(from, to)
  }
}

fn Draft.add_parent(edit self, parent: Id, child: Id, source: Int) {
  other_parent = @sketch.add_person()
  @sketch.add_birth(child, (parent, other_parent), source)
}

// What's still to be decided in a settled draft.
pub fn Draft.choices(self) -> List<Choice> {
  List.filled_by(@legs.size, at => Choice.leg(at))
    + List.filled_by(@sketch.open_births(), at => Choice.birth(at))
}

pub fn Draft.sources(self, choice: Choice) -> List<Int> {
  match choice {
    :birth(at) => @sketch.sources(at).filter(source => source != 0)
    :leg(at) => [@legs[at].source]
  }
}

pub fn Draft.option_count(self, choice: Choice) -> Int {
  match choice {
    :birth(_) => 2
    :leg(at) => @legs[at].term.readings().size
  }
}

pub fn Draft.choose(edit self, choice: Choice, option: Int) {
  match choice {
    :birth(at) => @sketch.match_parents(at, option == 1)
    :leg(at) => @draw_leg(at, option)
  }
}
