// The rules of a family that a settled deduction may be seen to break.
part of deduction

import ./ages { keeps_all }
import ./clues { Date, Gap, Way }
import ./kin { Move }
import ./meaning { descends, may_marry }
import ./tree { youngest_parent }

fn Deduction.is_absurd(self) -> Bool {
  claim every world: World {
    if @fits(world) { not result }
  }

  couples = @pairs_of_parents().filter(((a, b)) => @have_opposite_sexes(a, b))
  @clues.any(clue => @contradicts(clue))
    or couples.any(((a, b)) => @contradicts(:married(a, b)))
    or ages.are_contradictory(@gaps())
}

fn Deduction.contradicts(self, clue: Clue) -> Bool {
  claim every world: World {
    if @fits(world) and world.bears_out(clue) { not result }
  }

  match clue {
    :siblings(a, b) => @people.are_joined(a, b)
    :not_parent(parent, child) => @parents_of(child).has(@people.leader(parent))
    :married(a, b) => @is_too_close(a, b) or @is_too_close(b, a)
    :makes(way, moves) => @clues.any(other => @is_earlier_copy(other, way, moves))
    :same(_, _) | :parent(_, _) | :opposite_sexes(_, _) | :sex(_, _) | :gap(_) => false
  }
}

fn Deduction.parents_of(self, child: Part) -> List<Part> {
  claim every world: World {
    if @fits(world) { are_parents(world, result, child) }
  }

  @parents.get(@houses.leader(child)) else []
}

spec fn are_ancestors(world: World, found: [Part], part: Part) -> Bool {
  every ancestor in found { descends(world.tree, world.who(part), world.who(ancestor)) }
}

// Returns the person and all their known ancestors.
fn Deduction.lineage(self, part: Part) -> List<Part> {
  claim every world: World {
    if @fits(world) { are_ancestors(world, result, part) }
  }

  var found: List<Part> = [@people.leader(part)], done = 0
  prove every world: World {
    if @fits(world) { are_ancestors(world, found, part) }
  } by {
    meaning.descends_from_themselves(world.tree, world.who(part))
  }

  while found.get(done) is some(child) {
    invariant every world: World {
      if @fits(world) { are_ancestors(world, found, part) }
    }

    parents = @parents_of(child)
    prove every world: World {
      if @fits(world) { are_ancestors(world, parents, part) }
    } by {
      prove every parent in parents {
        descends(world.tree, world.who(part), world.who(parent))
      } by {
        meaning.descends_from_parent(
          world.tree,
          world.who(part),
          world.who(child),
          world.who(parent),
        )
      }
    }

    found.append(parents.filter(parent => not found.has(parent)))
    done += 1
  }

  found
}

// Whether `a` descends from the house of `b`, or from a parent of `b`.
fn Deduction.is_too_close(self, a: Part, b: Part) -> Bool {
  claim every world: World {
    if @fits(world) and may_marry(world.tree, world.who(a), world.who(b)) { not result }
  }

  (lineage, parents) = (@lineage(a), @parents_of(b))
  if lineage.any(ancestor => parents.has(ancestor)) { return true }
  relative = lineage.first_where(ancestor => @houses.are_joined(ancestor, b)) else return false
  prove every world: World {
    if @fits(world) { not may_marry(world.tree, world.who(a), world.who(b)) }
  } by {
    if person(world.tree, world.who(relative)).parents is some(both) {
      meaning.descends_from_parent(world.tree, world.who(a), world.who(relative), both.mother)
    }
  }

  true
}

// Whether the clue is about an earlier route of the same word, with the same moves and people.
fn Deduction.is_earlier_copy(self, clue: Clue, way: Way, moves: [Move]) -> Bool {
  claim every world: World {
    if @fits(world) and world.bears_out(clue) and world.bears_out(:makes(way, moves)) { not result }
  }

  :makes(other, other_moves) = clue else return false
  is_earlier = other.fact == way.fact and other.word == way.word and 0 <= other.number < way.number
  if not is_earlier or other_moves != moves { return false }
  for step in 0..moves.size + 1 {
    invariant every world: World {
      every done in 0..step {
        if @fits(world) {
          world.who(:on_route(other, done)) == world.who(:on_route(way, done))
        }
      }
    }

    if not @people.are_joined(:on_route(other, step), :on_route(way, step)) { return false }
  }

  true
}

fn Deduction.date(self, date: Date) -> Date {
  claim every world: World {
    if @fits(world) { world.year(result) == world.year(date) }
  }

  if date is :birth(part) { :birth(@people.leader(part)) } else { date }
}

// Somebody who is their own ancestor would be older than themselves, so these rule that out too.
fn Deduction.gaps(self) -> List<Gap> {
  claim every world: World {
    if @fits(world) { keeps_all(world, result) }
  }

  var gaps = List<Gap>(), children = Set<Part>()
  for clue in @clues {
    invariant every world: World {
      if @fits(world) { keeps_all(world, gaps) }
    }

    match clue {
      :gap(gap) => gaps.push(Gap { ..gap, earlier: @date(gap.earlier), later: @date(gap.later) })
      :parent(_, child) => children.add(@people.leader(child))
      :siblings(a, b) => children.extend([@people.leader(a), @people.leader(b)])
      else => {}
    }
  }

  for child in children {
    gaps.append(@parents_of(child).map(parent => generation_gap(parent, child)))
  }

  gaps
}

fn generation_gap(parent: Part, child: Part) -> Gap {
  claim every world: World {
    if is_possible(world.tree) and world.bears_out(:parent(parent, child)) { world.keeps(result) }
  }

  Gap { earlier: :birth(parent), years: youngest_parent, later: :birth(child) }
}
