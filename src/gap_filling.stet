// The arithmetic of closing an applicant's gaps with money that's pledged elsewhere.

// One year's gap, and how much each pledge that could be moved has in that year. The pledges are in
// order, with the one to draw on first at the front.
pub data Shortfall { gap: Size, movable: List<Size> }

// Returns how much to move from each pledge in each year, or none if some year can't be filled.
pub fn fill_every_year(years: [Shortfall]) -> List<List<Size>>? {
  require every year in years { year.movable.size == years[0].movable.size }

  claim (result is not none) == every year in years { year.movable.sum() >= year.gap }
  claim if result is some(moved) {
    moved.size == years.size and every i in 0..years.size { fills_exactly(years[i], moved[i]) }
  }

  // Nobody is asked to move a pledge that the others who are asked could do without.
  claim if result is some(moved) {
    every pledge: Int {
      if is_drawn_on(moved, pledge) {
        any year in years { all_of_the_others(year, moved, pledge) < year.gap }
      }
    }
  }

  var moved = List<List<Size>>()
  for year in years { moved.push(try fill(year)) }

  moved
}

// No more is moved than the year lacks, and nobody is asked for more than they've pledged.
spec fn fills_exactly(year: Shortfall, moved: [Size]) -> Bool {
  moved.size == year.movable.size
    and moved.sum() == year.gap
    and every i in 0..moved.size { moved[i] <= year.movable[i] }
}

spec fn is_drawn_on(moved: [List<Size>], pledge: Int) -> Bool {
  any amounts in moved { 0 <= pledge < amounts.size and amounts[pledge] > 0 }
}

// What the other pledges that are drawn on have in this year, if they're taken in full.
spec fn all_of_the_others(year: Shortfall, moved: [List<Size>], pledge: Int) -> Int {
  range_list(0, year.movable.size).sum(other => if other != pledge and is_drawn_on(moved, other) {
    year.movable[other]
  } else {
    0
  })
}

fn fill(year: Shortfall) -> List<Size>? {
  claim (result is not none) == (year.movable.sum() >= year.gap)
  claim if result is some(moved) { fills_exactly(year, moved) }

  var moved = List<Size>(), left = year.gap
  for i, amount in year.movable {
    invariant moved.sum() + left == year.gap
    invariant left == max(0, year.gap - year.movable[..i].sum())

    part = min(amount, left)
    moved.push(part)
    left -= part
  }

  if left == 0 { moved } else { none }
}

test "the first pledges are drawn on first, and only for what's lacking" {
  moved = fill_every_year([
    Shortfall { gap: 50, movable: [30, 40, 99] },
    Shortfall { gap: 0, movable: [30, 40, 99] },
  ])
  expect moved == some([[30, 20, 0], [0, 0, 0]])
}

test "plenty in one year is no help to another" {
  expect fill_every_year([
    Shortfall { gap: 1, movable: [900] },
    Shortfall { gap: 10, movable: [9] },
  ]) is none
}
