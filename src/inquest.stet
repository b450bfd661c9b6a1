// A second opinion on a refusal. It tries every way that the facts could be so, and it's proved to
// overlook none.
import ./clues { Choice, Clue, Way, World }
import ./deduction { Absurd, Deduction }
import ./facts { Fact }
import ./meaning { are_so_of, is_possible }
import ./tree { Id, Tree }

pub type Finding = impossible | conceivable | undecided

// What it costs to try an option against one clue, so that patience lasts about as long here as it
// does in the search.
const units_per_clue = 5

// Whether no possible family, of any size, makes all these facts so, whoever the stranger is.
pub spec fn are_impossible(facts: [Fact], stranger: Id?) -> Bool {
  opaque
  every tree: Tree {
    every who: Id {
      not (is_possible(tree) and are_so_of(facts, stranger, who, tree))
    }
  }
}

// Different ids are different people, except that the stranger may be anybody.
pub fn examine(facts: [Fact], patience: Int, stranger: Id? = none) -> Finding {
  claim if result == :impossible { are_impossible(facts, stranger) }

  choices = clues.choices_in(facts, stranger)
  var inquest = Inquest { patience }
  finding = inquest.search(choices)
  prove if finding == :impossible { are_impossible(facts, stranger) } by {
    prove every tree: Tree {
      every who: Id {
        not (is_possible(tree) and are_so_of(facts, stranger, who, tree))
      }
    } by {
      clues.some_world_shows(facts, stranger, who, tree)
    }
  }

  finding
}

// What has been deduced along one line of inquiry, and the readings that it has yet to choose.
data Lead { deduction: Deduction, open: List<Choice> }

spec fn Lead.fits(self, world: World) -> Bool { @deduction.fits(world) and world.allows_all(@open) }

spec fn any_fits(leads: [Lead], world: World) -> Bool {
  any lead in leads { lead.fits(world) }
}

type Inquest {
  patience: Int,
  blame: Map<Way, Int> = Map(),  // the dead ends that each route has had a hand in
}

fn Inquest.search(edit self, choices: [Choice]) -> Finding {
  claim if result == :impossible {
    every world: World { not (is_possible(world.tree) and world.allows_all(choices)) }
  }

  open = choices.filter(choice => choice.options.size != 1)
  var waiting = @follow(Deduction(), certainties(choices), open)
  while waiting.pop() is some(lead) {
    invariant every world: World {
      if is_possible(world.tree) and world.allows_all(choices) { any_fits(waiting, world) }
    }

    if @patience < 0 { return :undecided }
    next = @narrowest(lead) else return :conceivable
    waiting.append(next)
  }

  :impossible
}

fn certainties(choices: [Choice]) -> Choice {
  claim every world: World {
    if world.allows_all(choices) { world.allows(result) }
  }

  var certain = List<Clue>()
  for choice in choices {
    if choice.options is [only] { certain.extend(only) }
  }

  Choice { options: [certain] }
}

// Returns a lead for each option that isn't absurd.
fn Inquest.follow(edit self, deduction: Deduction, choice: Choice, open: [Choice]) -> List<Lead> {
  claim every world: World {
    if deduction.fits(world) and world.allows(choice) and world.allows_all(open) {
      any_fits(result, world)
    }
  }

  var leads = List<Lead>()
  for at, option in choice.options {
    invariant every world: World {
      if deduction.fits(world) and world.allows_all(open) {
        any_fits(leads, world)
          or every done in 0..at { not world.bears_out_all(choice.options[done]) }
      }
    }

    @patience -= units_per_clue * (deduction.size() + 1)
    var next = copy deduction
    next.assume(option) catch Absurd(_) { continue }
    leads.push(Lead { deduction: next, open: open.filter(other => other != choice) })
  }

  leads
}

// The routes that a choice bears on.
fn ways_in(choice: Choice) -> List<Way> {
  match choice.options.first()?.first() {
    some(:makes(way, _)) => [way]
    some(:same(a, b)) => [a, b].filter_map(part => part.way())
    else => []
  }
}

fn Inquest.blame_for(self, choice: Choice) -> Int {
  ways_in(choice).sum(way => @blame.get(way) else 0)
}

// Follows the choice that leaves the fewest leads, and of those the most troublesome. It's none if
// there's nothing left to choose.
fn Inquest.narrowest(edit self, lead: Lead) -> List<Lead>? {
  claim every world: World {
    if lead.fits(world) and result is some(leads) { any_fits(leads, world) }
  }

  choices = (lead.deduction.open_choices() + lead.open).sorted_by(choice => -@blame_for(choice))
  var narrowest: List<Lead>? = none
  for choice in choices {
    leads = @follow(lead.deduction, choice, lead.open)
    if leads.is_empty() {
      for way in ways_in(choice) { @blame.increment(way) }
    }

    if leads.size <= 1 { return leads }
    if narrowest is none or narrowest is some(found) and leads.size < found.size {
      narrowest = leads
    }
  }

  narrowest
}
