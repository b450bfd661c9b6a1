// Breaks facts down into small clues about the people who play each part in them.
import ./facts { Fact }
import ./kin { Move, Route, Term }
import ./meaning { Trail, are_so_of, is_move, is_relative, is_so, is_walk, person }
import ./tree { Id, Sex, Tree }

// One of the routes for one word of a fact. "Twice over" has two.
pub data Way { fact: Int, word: Int, number: Int }

// Somebody whom the facts call for. One person may play many parts.
pub type Part =
  | named(Id)
  | stranger                    // who may be anybody, even somebody who is named
  | stop(fact: Int, word: Int)  // whoever a word of a chain starts from
  | on_route(Way, step: Int)
  // The parents of the half sibling at this step: the one that the next shares, and the other.
  | parent_of_half(Way, step: Int, is_shared: Bool)

pub fn Part.way(self) -> Way? {
  if self is :on_route(way, _) | :parent_of_half(way, _, _) { way } else { none }
}

pub type Date = year_zero | photograph | birth(Part)

// `later` is at least `years` after `earlier`.
pub data Gap { earlier: Date, years: Int, later: Date }

pub type Clue =
  | same(Part, Part)
  | siblings(Part, Part)
  | parent(parent: Part, child: Part)
  | not_parent(parent: Part, child: Part)
  | married(Part, Part)
  | opposite_sexes(Part, Part)
  | sex(Part, Sex)
  | gap(Gap)
  | makes(Way, List<Move>)  // and is none of its word's earlier routes

// All the clues of at least one of these options are true.
pub data Choice { options: List<List<Clue>> }

// A tree, with a trail through it for each fact, and somebody to be the stranger. That settles who
// plays each part.
pub spec data World { tree: Tree, trails: List<Trail>, stranger: Id }

spec fn World.trail(self, fact: Int) -> Trail { @trails.get(fact) else Trail {} }

pub spec fn World.route(self, way: Way) -> Route {
  @trail(way.fact).routes.get(way.word)?.get(way.number) else Route { moves: [], people: [] }
}

pub spec fn World.who(self, part: Part) -> Id {
  opaque
  match part {
    :named(id) => id
    :stranger => @stranger
    :stop(fact, word) => @trail(fact).stops.get(word) else 0
    :on_route(way, step) => @route(way).people.get(step) else 0
    :parent_of_half(way, step, is_shared) => {
      people = @route(way).people
      parents = person(@tree, people.get(step) else 0).parents else return 0
      is_mother_shared = @tree.is_parent(parents.mother, people.get(step + 1) else 0)
      if is_mother_shared == is_shared { parents.mother } else { parents.father }
    }
  }
}

pub spec fn World.is_female(self, part: Part) -> Bool { person(@tree, @who(part)).sex == :female }

pub spec fn World.year(self, date: Date) -> Int {
  match date {
    :year_zero => 0
    :photograph => @tree.taken
    :birth(part) => person(@tree, @who(part)).born
  }
}

pub spec fn World.keeps(self, gap: Gap) -> Bool {
  @year(gap.earlier) + gap.years <= @year(gap.later)
}

pub spec fn World.bears_out(self, clue: Clue) -> Bool {
  match clue {
    :same(a, b) => @who(a) == @who(b)
    :siblings(a, b) => is_move(@tree, none, @who(a), :sibling, @who(b))
    :parent(parent, child) => @tree.is_parent(@who(parent), @who(child))
    :not_parent(parent, child) => not @tree.is_parent(@who(parent), @who(child))
    :married(a, b) => @tree.are_married(@who(a), @who(b))
    :opposite_sexes(a, b) => @is_female(a) != @is_female(b)
    :sex(part, sex) => @is_female(part) == (sex == :female)
    :gap(gap) => @keeps(gap)
    :makes(way, moves) => @route(way).moves == moves
      and @route(way).people.size == moves.size + 1
      and every number in 0..way.number { @route(Way { ..way, number }) != @route(way) }
  }
}

pub spec fn World.bears_out_all(self, clues: [Clue]) -> Bool {
  every clue in clues { @bears_out(clue) }
}

pub spec fn World.allows(self, choice: Choice) -> Bool {
  any option in choice.options { @bears_out_all(option) }
}

pub spec fn World.allows_all(self, choices: [Choice]) -> Bool {
  every choice in choices { @allows(choice) }
}

// Whether the fact is so, by the trail at this position if it's a relationship.
spec fn World.shows(self, at: Int, fact: Fact) -> Bool {
  match fact {
    :related(subject, anchor, chain) => @trail(at).leads(@tree, anchor, chain, subject)
    else => is_so(fact, @tree)
  }
}

pub spec fn World.shows_all(self, facts: [Fact], stranger: Id?) -> Bool {
  every at, fact in facts { @shows(at, fact.recast(stranger, @stranger)) }
}

// Wherever the facts are so, each of these choices has an option that's true.
pub fn choices_in(facts: [Fact], stranger: Id? = none) -> List<Choice> {
  claim every world: World {
    if world.shows_all(facts, stranger) { world.allows_all(result) }
  }

  var choices = List<Choice>()
  for at, fact in facts { choices.append(of_fact(at, fact, stranger)) }

  choices
}

fn certainly(clues: [Clue]) -> Choice {
  claim every world: World {
    if world.bears_out_all(clues) { world.allows(result) }
  }

  Choice { options: [copy clues] }
}

fn exactly(earlier: Date, years: Int, later: Date) -> List<Clue> {
  [:gap(Gap { earlier, years, later }), :gap(Gap { earlier: later, years: -years, later: earlier })]
}

fn part_of(id: Id, stranger: Id?) -> Part {
  if id == stranger { :stranger } else { :named(id) }
}

fn birth(id: Id, stranger: Id?) -> Date { :birth(part_of(id, stranger)) }

fn of_fact(at: Int, fact: Fact, stranger: Id?) -> List<Choice> {
  claim every world: World {
    if world.shows(at, fact.recast(stranger, world.stranger)) { world.allows_all(result) }
  }

  clues: List<Clue> = match fact {
    :related(subject, anchor, chain) =>
      return of_chain(at, part_of(anchor, stranger), chain, part_of(subject, stranger))
    :sex(id, sex) => [:sex(part_of(id, stranger), sex)]
    :older(elder, younger) => [
      :gap(Gap { earlier: birth(elder, stranger), years: 1, later: birth(younger, stranger) }),
    ]
    :same_age(a, b) => exactly(birth(a, stranger), 0, birth(b, stranger))
    :born(id, year) => exactly(:year_zero, year, birth(id, stranger))
    :aged(id, years) => exactly(birth(id, stranger), years, :photograph)
    :pictured(id) => [:gap(Gap { earlier: birth(id, stranger), years: 0, later: :photograph })]
  }

  [certainly(clues)]
}

fn of_chain(fact: Int, anchor: Part, chain: [Term], subject: Part) -> List<Choice> {
  claim every world: World {
    if world.trail(fact).leads(world.tree, world.who(anchor), chain, world.who(subject)) {
      world.allows_all(result)
    }
  }

  var choices: List<Choice> = [
    certainly([:same(anchor, :stop(fact, 0)), :same(subject, :stop(fact, chain.size))]),
  ]
  for word, term in chain { choices.append(of_word(fact, word, term)) }

  choices
}

spec fn World.shows_word(self, fact: Int, word: Int, term: Term) -> Bool {
  @trail(fact).routes.get(word) is some(routes)
    and is_relative(@tree, @who(:stop(fact, word)), term, @who(:stop(fact, word + 1)), routes)
}

fn of_word(fact: Int, word: Size, term: Term) -> List<Choice> {
  claim every world: World {
    if world.shows_word(fact, word, term) { world.allows_all(result) }
  }

  var choices = List<Choice>()
  if term.sex is some(sex) { choices.push(certainly([:sex(:stop(fact, word + 1), sex)])) }
  for number in 0..term.ways {
    invariant every world: World {
      if world.shows_word(fact, word, term) { world.allows_all(choices) }
    }

    choices.push(of_way(Way { fact, word, number }, term.readings()))
  }

  choices
}

spec fn World.goes(self, way: Way, moves: [Move]) -> Bool {
  route = @route(way)
  route.moves == moves
    and is_walk(@tree, @who(:stop(way.fact, way.word)), moves, route.people)
    and route.people.last() == @who(:stop(way.fact, way.word + 1))
    and every number in 0..way.number { @route(Way { ..way, number }) != route }
}

fn of_way(way: Way, readings: [List<Move>]) -> Choice {
  claim every world: World {
    if readings.any(moves => world.goes(way, moves)) { world.allows(result) }
  }

  var options = List<List<Clue>>()
  for moves in readings { options.push(of_route(way, moves)) }

  Choice { options }
}

fn of_route(way: Way, moves: [Move]) -> List<Clue> {
  claim every world: World {
    if world.goes(way, moves) { world.bears_out_all(result) }
  }

  var clues: List<Clue> = [
    :makes(way, copy moves),
    :same(:stop(way.fact, way.word), :on_route(way, 0)),
    :same(:stop(way.fact, way.word + 1), :on_route(way, moves.size)),
  ]
  for step, move in moves { clues.append(of_move(way, step, move)) }

  clues
}

spec fn World.moves(self, way: Way, step: Int, move: Move) -> Bool {
  people = @route(way).people
  0 <= step < people.size - 1
    and is_move(@tree, people.get(step - 1), people[step], move, people[step + 1])
}

fn of_move(way: Way, step: Size, move: Move) -> List<Clue> {
  claim every world: World {
    if world.moves(way, step, move) { world.bears_out_all(result) }
  }

  (came_from, from, to) =
    (Part.on_route(way, step - 1), Part.on_route(way, step), Part.on_route(way, step + 1))
  match move {
    :parent => [:parent(to, from)]
    :child => [:parent(from, to)]
    :sibling => [:siblings(from, to)]
    :half_sibling => {
      shared = Part.parent_of_half(way, step, true)
      other = Part.parent_of_half(way, step, false)
      [:parent(shared, from), :parent(shared, to), :parent(other, from), :not_parent(other, to)]
    }
    :spouse => [:married(from, to)]
    :other_spouse => [:married(from, to), :not_parent(to, came_from)]
    :other_child => [:parent(from, to), :not_parent(came_from, to)]
  }
}

spec fn World.is_witness(self, facts: [Fact], stranger: Id?, who: Id, tree: Tree) -> Bool {
  @tree == tree and @stranger == who and @trails.size == facts.size and @shows_all(facts, stranger)
}

// So if no world shows the facts, no tree makes them so.
pub proof fn some_world_shows(facts: [Fact], stranger: Id?, who: Id, tree: Tree) {
  require are_so_of(facts, stranger, who, tree)
  claim any world: World { world.is_witness(facts, stranger, who, tree) }

  if facts.is_empty() {
    prove World { tree, trails: [], stranger: who }.is_witness(facts, stranger, who, tree)
    return
  }

  (earlier, last) = (facts[..facts.size - 1], facts[facts.size - 1])
  some_world_shows(earlier, stranger, who, tree)
  prove every before: World {
    if before.is_witness(earlier, stranger, who, tree) {
      any world: World { world.is_witness(facts, stranger, who, tree) }
    }
  } by {
    if last.recast(stranger, who) is :related(subject, anchor, chain) {
      unfold meaning.is_related(tree, anchor, chain, subject)
      prove every trail: Trail {
        if trail.leads(tree, anchor, chain, subject) {
          World { ..before, trails: before.trails + [trail] }.is_witness(facts, stranger, who, tree)
        }
      }
    } else {
      longer = World { ..before, trails: before.trails + [Trail {}] }
      prove longer.is_witness(facts, stranger, who, tree)
    }
  }
}
