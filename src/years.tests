type Position = Int where 0 <= it < 3
type Years = Int where -2 <= it <= 2

test "finds years just when some exist" (wanted: List<(Position, Position, Years)>) {
  gaps = wanted.first_items(6).map(((earlier, later, years)) => Gap { earlier, later, years })
  if solve(3, gaps) is some(years) {
    expect gaps.all(gap => years[gap.later] - years[gap.earlier] >= gap.years)
    return
  }

  for second in -6..=6 {
    for third in -6..=6 {
      years = [0, second, third]
      expect gaps.any(gap => years[gap.later] - years[gap.earlier] < gap.years)
    }
  }
}

test "a long chain settles, in whichever order it's given" {
  gaps = List.filled_by(50, i => Gap { earlier: 49 - i, later: 50 - i, years: 16 })
  expect solve(51, gaps)?.last() == 800
}
