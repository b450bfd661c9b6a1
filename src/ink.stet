// Turns a sketch that has no open choices into a tree.
import ./sketch { Side, Sketch, side_of }
import ./tree { Parents, Person, Sex, Tree }

// The sex that has been chosen for each side of a sketch.
type Sexes { by_side: List<Sex?> }

// Does nothing if the side has a sex already.
fn Sexes.prefer(edit self, side: Side, sex: Sex) {
  if @by_side[side] is not none { return }
  @by_side[side] = sex
  @by_side[side ^ 1] = sex.opposite()
}

// Gives the first of each couple the other sex from the second, wherever that's still open.
fn Sexes.follow_spouses(edit self, couples: [(Side, Side)]) {
  var is_done = false
  while not is_done {
    is_done = true
    for (side, of_spouse) in couples {
      if @by_side[side] is none and @by_side[of_spouse] is some(sex) {
        @prefer(side, sex.opposite())
        is_done = false
      }
    }
  }
}

// Where the statements leave a sex open, it follows the person's name, or else what Vi thought
// before. Only parents and invented people get one on no evidence.
fn choose_sexes(sketch: Sketch, before: Tree) -> Sexes {
  var sexes = Sexes { by_side: List.filled(2 * sketch.size() + 2, none) }
  sexes.prefer(side_of(:female), :female)
  for id, person in before.people {
    if person.seems is some(sex) { sexes.prefer(sketch.side(id), sex) }
  }

  for id, person in before.people {
    if person.sex is some(sex) { sexes.prefer(sketch.side(id), sex) }
  }

  // Each sex that's picked on no evidence settles those of the spouses, before the next is picked.
  var open = List<Side>()
  for id in 0..sketch.size() {
    if sketch.parents_of(id) is some((parent, _)) { open.push(sketch.side(parent)) }
  }

  couples = sketch.couples().flat_map(((a, b)) => [(a, b), (b, a)])
  for (person, _) in couples {
    if not sketch.is_named(person) { open.push(sketch.side(person)) }
  }

  wanted = Set.of(open.flat_map(side => [side, side ^ 1]))
  matches = couples
    .map(((person, spouse)) => (sketch.side(person), sketch.side(spouse)))
    .filter(((side, _)) => wanted.has(side))
  sexes.follow_spouses(matches)
  for side in open {
    if sexes.by_side[side] is not none { continue }
    sexes.prefer(side, :female)
    sexes.follow_spouses(matches)
  }

  // That leaves the unmarried, such as the one in the middle of "my cousin's cousin".
  for id in 0..sketch.size() {
    if not sketch.is_named(id) { sexes.prefer(sketch.side(id), Sex.all[id % 2]) }
  }

  sexes
}

// Everyone keeps their id in the sketch. Whoever was merged away, or is no longer needed, leaves a
// blank.
pub fn ink(sketch: Sketch, before: Tree) -> Tree {
  sexes = choose_sexes(sketch, before)
  marriages = Set.of(sketch.couples().map(((a, b)) => if a < b { (a, b) } else { (b, a) })).keys()
  var is_married = List.filled(sketch.size(), false)
  for (a, b) in marriages {
    is_married[a] = true
    is_married[b] = true
  }

  people = List.filled_by(sketch.size(), id => {
    seems = before.people.get(id)?.seems
    is_needed = sketch.is_named(id) or is_married[id] or sketch.parents_of(id) is not none
    if sketch.who(id) != id or not is_needed { return Person { seems } }
    parents = sketch.parents_of(id).map(((a, b)) => {
      is_mother_first = sexes.by_side[sketch.side(a)] == :female
      if is_mother_first {
        Parents { mother: a, father: b }
      } else {
        Parents { mother: b, father: a }
      }
    })

    Person { sex: sexes.by_side[sketch.side(id)], seems, parents, born: sketch.year(:birth(id)) }
  })

  Tree { people, marriages, taken: sketch.year(:photograph) }
}
