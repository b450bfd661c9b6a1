// Finds years that keep a list of gaps between them, such as between a parent and a child.

// The year at position `later` is at least `years` after the one at `earlier`.
pub data Gap { earlier: Size, later: Size, years: Int }

pub fn Gap.is_kept(self, years: [Int]) -> Bool { years[@earlier] + @years <= years[@later] }

// Returns none if the gaps contradict each other. This is the Bellman-Ford algorithm: years that
// are still moving after one round for each of them will never settle.
pub fn solve(count: Size, gaps: [Gap]) -> List<Int>? {
  var years = List.filled(count, 0)
  for _ in 0..=count {
    var has_moved = false
    for gap in gaps {
      if gap.is_kept(years) { continue }
      years[gap.later] = years[gap.earlier] + gap.years
      has_moved = true
    }

    if not has_moved { return years }
  }

  none
}
