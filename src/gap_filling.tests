type Small = Size where it <= 9

test "the same pledges are left out as when NOTES.md is followed step by step" (
  gaps: [Small; 3],
  pledges: List<[Small; 3]>,
) {
  var chosen = List<Int>()
  for position, pledge in pledges {
    if [0, 1, 2].any(year => pledge[year] > 0 and in_full(pledges, chosen, year) < gaps[year]) {
      chosen.push(position)
    }
  }

  for position in chosen.reversed() {
    others = chosen.filter(it => it != position)
    if [0, 1, 2].all(year => in_full(pledges, others, year) >= gaps[year]) { chosen = others }
  }

  years =
    [0, 1, 2].map(year => Shortfall { gap: gaps[year], movable: pledges.map(it => Size(it[year])) })
  moved = fill_every_year(years) else return
  for year, amounts in moved {
    for position, amount in amounts {
      lacking = max(0, gaps[year] - in_full(pledges, chosen.filter(it => it < position), year))
      expect amount == if chosen.has(position) { min(lacking, pledges[position][year]) } else { 0 }
    }
  }
}

fn in_full(pledges: [[Small; 3]], positions: [Int], year: Int) -> Int {
  positions.sum(position => Int(pledges[position][year]))
}
