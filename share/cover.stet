// How well an applicant's years are covered. Each year stands alone.

pub data Cover { key year: Int, cost: Size, pledged: Size }

pub fn Cover.gap(self) -> Size {
  claim @pledged + result == max(@cost, @pledged)

  max(0, @cost - @pledged)
}

pub fn Cover.surplus(self) -> Size { max(0, @pledged - @cost) }

pub fn is_fully_covered(covers: [Cover]) -> Bool {
  claim result == every cover in covers { cover.pledged >= cover.cost }

  covers.all(cover => cover.gap() == 0)
}

// What's still to be found, over all the years.
pub fn total_gap(covers: [Cover]) -> Int {
  // No surplus, however large, hides another year's gap.
  claim every cover in covers { result >= cover.cost - cover.pledged }

  covers.sum(cover => Int(cover.gap()))
}

pub fn total_cost(covers: [Cover]) -> Int { covers.sum(cover => Int(cover.cost)) }
pub fn total_pledged(covers: [Cover]) -> Int { covers.sum(cover => Int(cover.pledged)) }

test "a surplus in one year doesn't fill another" {
  covers = [
    Cover { year: 2027, cost: 100, pledged: 900 },
    Cover { year: 2028, cost: 100, pledged: 99 },
  ]
  expect not is_fully_covered(covers) and total_gap(covers) == 1
  expect covers.map(cover => cover.surplus()) == [800, 0]
}
