// A family in pencil: people who may yet turn out to be the same person, and whose sexes may only
// be known relative to each other's.
//
// Adding to a sketch, or merging two of its people, never removes a snag. So a sketch that has one
// can be abandoned, and one that has neither a snag nor an open choice is a sound family.
import ./tree { Id, Sex, youngest_parent }
import ./years { Gap }

// Why a sketch can't be true.
pub type Snag =
  | own_ancestor
  | same_person(Id, Id)  // two people with different names would have to be one
  | wrong_sex
  | too_close  // a marriage
  | dates
  | not_apart(Apart)

// What has to stay different for a word such as "half" to be true.
pub type Apart =
  | people(List<Id>, List<Id>)  // two lists of one size, which differ somewhere
  | not_parent(parent: Id, child: Id)
  | not_full_siblings(Id, Id)

pub type Date = year_zero | photograph | birth(Id)

// Two parents, in no particular order.
pub type Couple = (Id, Id)

// `source` stands for whatever called for the birth.
type Birth { child: Id, parents: Couple, source: Int }

// People with the same side have the same sex, and those whose sides differ only in the lowest bit
// have opposite sexes.
pub type Side = Int

pub table side_of(sex: Sex) -> Side {
  :female => 0
  :male   => 1
}

pub type Sketch {
  leaders: List<Id> = [],  // who each person has been merged into, or else themselves
  named: List<Bool> = [],
  // Invented only so that siblings have parents. Nothing tells such a one from their spouse.
  faceless: List<Bool> = [],
  sides: List<Side> = [],
  births: List<Birth?> = [],  // only kept up for leaders
  // Each of these gives a second couple to a child who has one. They have to be the same two
  // people.
  unmatched: List<Birth> = [],
  marriages: List<Couple> = [],
  apart: List<Apart> = [],
  gaps: List<(Date, Int, Date)> = [],
  years: List<Int> = [],  // as of the last `settle`
}

pub fn Sketch.new() -> Sketch { Sketch {} }
pub fn Sketch.size(self) -> Size { @leaders.size }
pub fn Sketch.who(self, id: Id) -> Id { @leaders[id] }
pub fn Sketch.is_named(self, id: Id) -> Bool { @named[@who(id)] }
pub fn Sketch.side(self, id: Id) -> Side { @sides[id] }
pub fn Sketch.year(self, date: Date) -> Int { @years[@position(date)] - @years[0] }
pub fn Sketch.couples(self) -> List<Couple> { @marriages.map(((a, b)) => (@who(a), @who(b))) }

pub fn Sketch.parents_of(self, id: Id) -> Couple? {
  (a, b) = (try @births[@who(id)]).parents
  (@who(a), @who(b))
}

// A named person is never merged with another named person.
pub fn Sketch.add_person(edit self, is_named: Bool = false) -> ignorable Id {
  id = @size()
  @leaders.push(id)
  @named.push(is_named)
  @faceless.push(false)
  @sides.push(2 * (id + 1))
  @births.push(none)
  id
}

pub fn Sketch.name(edit self, id: Id) { @named[@who(id)] = true }

fn Sketch.join_sides(edit self, a: Side, b: Side) {
  if a == b { return }
  if a == (b ^ 1) { fail Snag.wrong_sex }
  (kept, dropped) = (min(a, b), max(a, b))
  for edit side in @sides {
    if (side | 1) == (dropped | 1) { side = side ^ dropped ^ kept }
  }
}

pub fn Sketch.set_sex(edit self, id: Id, sex: Sex) { @join_sides(@sides[id], side_of(sex)) }
pub fn Sketch.marry(edit self, a: Id, b: Id) { @marriages.push((a, b)) }
pub fn Sketch.keep_apart(edit self, take apart: Apart) { @apart.push(apart) }

pub fn Sketch.add_gap(edit self, earlier: Date, at_least: Int, later: Date) {
  @gaps.push((earlier, at_least, later))
}

pub fn Sketch.add_birth(edit self, child: Id, parents: Couple, source: Int = 0) {
  @join_sides(@sides[parents.0], @sides[parents.1] ^ 1)
  @marry(parents.0, parents.1)
  @record(Birth { child: @who(child), parents, source })
}

pub fn Sketch.add_siblings(edit self, a: Id, b: Id, source: Int) {
  if @parents_of(a) is some(parents) { return @add_birth(b, parents, source) }
  parents = (@add_person(), @add_person())
  @faceless[parents.0] = true
  @faceless[parents.1] = true
  @add_birth(a, parents, source)
  @add_birth(b, parents, source)
}

fn Sketch.record(edit self, birth: Birth) {
  if @births[birth.child] is none { @births[birth.child] = birth } else { @unmatched.push(birth) }
}

// Makes two people one. The named one leads, or else the one who was added first.
pub fn Sketch.merge(edit self, a: Id, b: Id) {
  (first, second) = (min(@who(a), @who(b)), max(@who(a), @who(b)))
  if first == second { return }
  if @named[first] and @named[second] { fail Snag.same_person(first, second) }
  @join_sides(@sides[first], @sides[second])

  (kept, dropped) = if @named[second] { (second, first) } else { (first, second) }
  for edit leader in @leaders {
    if leader == dropped { leader = kept }
  }

  @faceless[kept] = @faceless[kept] and @faceless[dropped]
  if @births[dropped].take() is some(birth) { @record(Birth { ..birth, child: kept }) }
}

// After `settle`, each of these can be matched either straight or crossed.
pub fn Sketch.open_births(self) -> Size { @unmatched.size }

// The sources of an open birth, and of the one that it has to be matched with.
pub fn Sketch.sources(self, open_birth: Int) -> List<Int> {
  birth = @unmatched[open_birth]
  [
    birth.source,
    @births[@who(birth.child)]?.source else panic("an unmatched birth is a child's second"),
  ]
}

pub fn Sketch.match_parents(edit self, open_birth: Int, is_crossed: Bool) {
  birth = @unmatched.remove(open_birth)
  (a, b) = @parents_of(birth.child) else panic("an unmatched birth is a child's second")
  @merge(birth.parents.0, if is_crossed { b } else { a })
  @merge(birth.parents.1, if is_crossed { a } else { b })
}

// Matches a birth if the parents' sexes leave just one way to do so, or if both ways are alike.
fn Sketch.match_one(edit self) -> Bool {
  for at in 0..@unmatched.size {
    birth = @unmatched[at]
    (known, _) = @parents_of(birth.child) else panic("an unmatched birth is a child's second")
    difference = @sides[known] ^ @sides[birth.parents.0]
    if difference <= 1 or @faceless[known] or @faceless[@who(birth.parents.0)] {
      @match_parents(at, difference == 1)
      return true
    }
  }

  false
}

// Draws every conclusion that needs no choice, and fails with a snag if there is one.
pub fn Sketch.settle(edit self) {
  while @match_one() {}
  if @apart.first_where(apart => not @is_apart(apart)) is some(spoiled) {
    fail Snag.not_apart(spoiled)
  }

  @check_marriages()
  @years = years.solve(@size() + 2, @all_gaps()) else fail Snag.dates
}

fn Sketch.is_parent(self, parent: Id, child: Id) -> Bool {
  @parents_of(child) is some((a, b)) and (a == @who(parent) or b == @who(parent))
}

fn Sketch.differ(self, these: [Id], those: [Id]) -> Bool {
  for at, id in these {
    if @who(id) != @who(those[at]) { return true }
  }

  false
}

fn Sketch.is_apart(self, apart: Apart) -> Bool {
  match apart {
    :people(these, those) => @differ(these, those)
    :not_parent(parent, child) => not @is_parent(parent, child)
    :not_full_siblings(a, b) =>
      not (@parents_of(a) is some((one, other)) and @is_parent(one, b) and @is_parent(other, b))
  }
}

fn Sketch.ancestors(self, id: Id) -> List<Id> {
  var found = List<Id>(), child = id, done = 0
  loop {
    if @parents_of(child) is some((a, b)) {
      found.push_unique(a)
      found.push_unique(b)
    }

    child = found.get(done) else return found
    done += 1
  }
}

// Whoever is their own ancestor is a parent, and so is married.
fn Sketch.check_marriages(self) {
  var is_too_close = false
  for (a, b) in @couples() {
    for (person, spouse) in [(a, b), (b, a)] {
      ancestors = @ancestors(person)
      if ancestors.has(person) { fail Snag.own_ancestor }
      if person == spouse or ancestors.any(id => id == spouse or @is_parent(id, spouse)) {
        is_too_close = true
      }
    }
  }

  if is_too_close { fail Snag.too_close }
}

fn Sketch.position(self, date: Date) -> Size {
  match date {
    :year_zero => 0
    :photograph => 1
    :birth(id) => @who(id) + 2
  }
}

fn Sketch.gap(self, earlier: Date, at_least: Int, later: Date) -> Gap {
  Gap { earlier: @position(earlier), later: @position(later), years: at_least }
}

fn Sketch.all_gaps(self) -> List<Gap> {
  var gaps = @gaps.map(((earlier, at_least, later)) => @gap(earlier, at_least, later))
  for child, birth in @births {
    (a, b) = birth?.parents else continue
    gaps.push(@gap(:birth(a), youngest_parent, :birth(child)))
    gaps.push(@gap(:birth(b), youngest_parent, :birth(child)))
  }

  gaps
}
