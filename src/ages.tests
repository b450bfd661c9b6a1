import ./years

type Position = Int where 0 <= it < 4
type Years = Int where -2 <= it <= 2

fn birth(id: Position) -> Date { :birth(:named(id)) }

test "gaps are contradictory just when no years keep them" (
  wanted: List<(Position, Years, Position)>,
) {
  few = wanted.first_items(8)
  gaps = few.map(((from, span, to)) => Gap { earlier: birth(from), years: span, later: birth(to) })
  found =
    years.solve(4, few.map(((earlier, span, later)) => years.Gap { earlier, later, years: span }))
  expect are_contradictory(gaps) == (found is none)
}

test "a long round is contradictory by one year" {
  slack = each(0, 1)
  var gaps = List.filled_by(50, i => {
    Gap { earlier: :birth(:named(i)), years: 16, later: :birth(:named(i + 1)) }
  })

  gaps.push(Gap { earlier: :birth(:named(50)), years: slack - 800, later: :birth(:named(0)) })
  expect are_contradictory(gaps) == (slack == 1)
}
