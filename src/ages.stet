// Whether gaps between dates contradict each other. It shares nothing with `years`, which it
// checks.
import ./clues { Date, Gap, World }

pub spec fn keeps_all(world: World, gaps: [Gap]) -> Bool {
  every gap in gaps { world.keeps(gap) }
}

// Takes out one date at a time, joining each gap that ends there to each that starts there, until a
// date has to come after itself or no gap is left.
pub fn are_contradictory(given: [Gap]) -> Bool {
  claim if result {
    every world: World { not keeps_all(world, given) }
  }

  var gaps = copy given
  while gaps.first()?.earlier is some(date) {
    if gaps.any(gap => gap.earlier == gap.later and gap.years > 0) { return true }
    gaps = without(date, gaps)
  }

  false
}

fn without(date: Date, gaps: [Gap]) -> List<Gap> {
  claim every world: World {
    if keeps_all(world, gaps) { keeps_all(world, result) }
  }

  var rest = gaps.filter(gap => gap.earlier != date and gap.later != date)
  onward = gaps.filter(gap => gap.earlier == date and gap.later != date)
  for first in gaps {
    if first.later != date or first.earlier == date { continue }
    for second in onward {
      add(edit rest, Gap { ..first, years: first.years + second.years, later: second.later })
    }
  }

  rest
}

// Of two gaps between the same dates, only the longer is kept.
fn add(edit gaps: List<Gap>, gap: Gap) {
  claim every kept in gaps { kept == gap or (old gaps).has(kept) }

  at = gaps.find_where(known => known.earlier == gap.earlier and known.later == gap.later)
    else return gaps.push(gap)
  if gap.years > gaps[at].years { gaps[at] = gap }
}
