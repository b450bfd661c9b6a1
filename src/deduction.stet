// What follows from some clues. It only draws conclusions that are proved, so when it fails with
// Absurd, no possible family bears the clues out.
part absurdity

import ./clues { Choice, Clue, Part, World }
import ./meaning { has_possible_parents, is_possible, person }

pub data Absurd {}

// Things that are known to be alike have the same leader.
type Groups<K: Key + Copy + Owned> { leaders: Map<K, K> = Map() }

fn Groups.leader(self, member: K) -> K { @leaders.get(member) else member }
fn Groups.are_joined(self, a: K, b: K) -> Bool { @leader(a) == @leader(b) }

fn Groups.join(edit self, a: K, b: K) {
  claim every member: K {
    @leader(member) == (old self).leader(member)
      or ((old self).are_joined(member, b) and @leader(member) == (old self).leader(a))
  }

  (kept, dropped) = (@leader(a), @leader(b))
  if kept == dropped { return }
  _ = @leaders.get_or_insert(dropped, dropped)
  for _, edit leader in @leaders {
    if leader == dropped { leader = kept }
  }
}

// The sex of somebody, or else the female one. If it's flipped, it's the opposite of that.
data Side { of: Part?, is_flipped: Bool = false }

fn Side.flipped(self) -> Side { Side { of: @of, is_flipped: not @is_flipped } }

spec fn Side.is_female(self, world: World) -> Bool {
  (if @of is some(part) { world.is_female(part) } else { true }) != @is_flipped
}

// A house is a person with all their full brothers and sisters.
spec fn share_a_house(world: World, a: Part, b: Part) -> Bool {
  parents = person(world.tree, world.who(a)).parents
  world.who(a) == world.who(b)
    or (parents is not none and parents == person(world.tree, world.who(b)).parents)
}

pub type Deduction {
  clues: List<Clue> = [],
  people: Groups<Part> = Groups {},
  houses: Groups<Part> = Groups {},
  sexes: Groups<Side> = Groups {},
  parents: Map<Part, List<Part>> = Map(),  // for each house's leader, as of the last `settle`
}

pub fn Deduction.new() -> Deduction {
  claim every world: World {
    if is_possible(world.tree) { result.fits(world) }
  }

  Deduction {}
}

pub fn Deduction.size(self) -> Size { @clues.size }

spec fn are_parents(world: World, parents: [Part], child: Part) -> Bool {
  every parent in parents { world.bears_out(:parent(parent, child)) }
}

// Whether everything that has been assumed or concluded is true in this world.
pub spec fn Deduction.fits(self, world: World) -> Bool {
  is_possible(world.tree)
    and world.bears_out_all(@clues)
    and (every part: Part { world.who(@people.leader(part)) == world.who(part) })
    and (every part: Part { share_a_house(world, @houses.leader(part), part) })
    and (every side: Side {
      @sexes.leader(side).is_female(world) == side.is_female(world)
    })
    and every house, parents in @parents { are_parents(world, parents, house) }
}

// Adds the clues, and draws every conclusion that needs no choice.
pub fn Deduction.assume(edit self, option: [Clue]) {
  claim every world: World {
    if (old self).fits(world) and world.bears_out_all(option) { succeeds and @fits(world) }
  }

  spec before = self
  for clue in option {
    invariant every world: World {
      if before.fits(world) and world.bears_out_all(option) { @fits(world) }
    }

    @add(clue)
  }

  @settle()
  if @is_absurd() { fail Absurd {} }
}

fn Deduction.add(edit self, clue: Clue) {
  claim every world: World {
    if (old self).fits(world) and world.bears_out(clue) { succeeds and @fits(world) }
  }

  match clue {
    :same(a, b) => @merge(a, b)
    :opposite_sexes(a, b) => @join_sides(Side { of: a }, Side { of: b, is_flipped: true })
    :sex(part, sex) => @join_sides(Side { of: none, is_flipped: sex == :male }, Side { of: part })
    :siblings(a, b) => {
      @join_houses(a, b)
      @clues.push(clue)
    }
    :parent(_, _) | :not_parent(_, _) | :married(_, _) | :gap(_) | :makes(_, _) => @clues.push(clue)
  }
}

fn Deduction.merge(edit self, a: Part, b: Part) {
  claim every world: World {
    if (old self).fits(world) and world.who(a) == world.who(b) { succeeds and @fits(world) }
  }

  @join_houses(a, b)
  @join_sides(Side { of: a }, Side { of: b })

  // A named person leads their group, so that two of them are never merged unnoticed.
  match (@people.leader(a), @people.leader(b)) {
    (:named(one), :named(other)) => if one != other { fail Absurd {} }
    (_, :named(_)) => @people.join(b, a)
    else => @people.join(a, b)
  }
}

fn Deduction.join_houses(edit self, a: Part, b: Part) {
  claim every world: World {
    if (old self).fits(world) and share_a_house(world, a, b) { @fits(world) }
  }

  @houses.join(a, b)
}

fn Deduction.join_sides(edit self, a: Side, b: Side) {
  claim every world: World {
    if (old self).fits(world) and a.is_female(world) == b.is_female(world) {
      succeeds and @fits(world)
    }
  }

  if @sexes.are_joined(a, b.flipped()) { fail Absurd {} }
  @sexes.join(a, b)
  @sexes.join(a.flipped(), b.flipped())
}

fn Deduction.have_same_sex(self, a: Part, b: Part) -> Bool {
  @sexes.are_joined(Side { of: a }, Side { of: b })
}

fn Deduction.have_opposite_sexes(self, a: Part, b: Part) -> Bool {
  @sexes.are_joined(Side { of: a }, Side { of: b, is_flipped: true })
}

// Nobody has two parents of one sex, so those are one person.
fn Deduction.settle(edit self) {
  claim every world: World {
    if (old self).fits(world) { succeeds and @fits(world) }
  }

  spec before = self
  loop {
    invariant every world: World {
      if before.fits(world) { @fits(world) }
    }

    @parents = @gather_parents()
    doubles = @pairs_of_parents().filter(((a, b)) => @have_same_sex(a, b))
    if doubles.is_empty() { return }
    spec gathered = self
    prove every world: World {
      if gathered.fits(world) {
        every (a, b) in doubles { world.who(a) == world.who(b) }
      }
    }

    for (a, b) in doubles { @merge(a, b) }
  }
}

fn Deduction.gather_parents(self) -> Map<Part, List<Part>> {
  claim every world: World {
    if @fits(world) {
      every house, parents in result { are_parents(world, parents, house) }
    }
  }

  var gathered = Map<Part, List<Part>>()
  for clue in @clues {
    :parent(parent, child) = clue else continue
    gathered.get_or_insert(@houses.leader(child), []).push_unique(@people.leader(parent))
  }

  gathered
}

spec fn are_one_or_a_couple(world: World, a: Part, b: Part) -> Bool {
  world.who(a) == world.who(b)
    or (world.bears_out(:opposite_sexes(a, b)) and world.bears_out(:married(a, b)))
}

// Each pair are parents of the same person.
fn Deduction.pairs_of_parents(self) -> List<(Part, Part)> {
  claim every world: World {
    if @fits(world) {
      every (a, b) in result { are_one_or_a_couple(world, a, b) }
    }
  }

  var pairs = List<(Part, Part)>()
  for house, parents in @parents {
    invariant every world: World {
      if @fits(world) {
        every (a, b) in pairs { are_one_or_a_couple(world, a, b) }
      }
    }

    prove every world: World {
      if @fits(world) { has_possible_parents(world.tree, world.who(house)) }
    }

    for at, later in parents {
      invariant every world: World {
        if @fits(world) {
          every (a, b) in pairs { are_one_or_a_couple(world, a, b) }
        }
      }

      pairs.append(parents[..at].map(earlier => (earlier, later)))
    }
  }

  pairs
}

// Two parents of one person are either the same, or of opposite sexes.
pub fn Deduction.open_choices(self) -> List<Choice> {
  claim every world: World {
    if @fits(world) { world.allows_all(result) }
  }

  @pairs_of_parents()
    .filter(((a, b)) => not @have_opposite_sexes(a, b))
    .map(((a, b)) => same_or_opposite(a, b))
}

fn same_or_opposite(a: Part, b: Part) -> Choice {
  claim every world: World {
    if are_one_or_a_couple(world, a, b) { world.allows(result) }
  }

  Choice { options: [[:same(a, b)], [:opposite_sexes(a, b)]] }
}
