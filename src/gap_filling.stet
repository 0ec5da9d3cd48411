// The arithmetic of closing an applicant's gaps with money that's pledged elsewhere.

// One year's gap, and how much each pledge that could be moved has in that year. The pledges are in
// order, with the one to draw on first at the front.
pub data Shortfall { gap: Size, movable: List<Size> }

// Returns how much to move from each pledge in each year, or none if some year can't be filled.
pub fn fill_every_year(years: [Shortfall]) -> List<List<Size>>? {
  require every year in years { year.movable.size == years[0].movable.size }

  claim (result is not none) == every year in years { year.movable.sum() >= year.gap }
  claim if result is some(moved) {
    moved.size == years.size and every i in 0..years.size { fills_exactly(years[i], moved[i]) }
  }

  // Nobody is asked to move a pledge that the others who are asked could do without.
  claim if result is some(moved) {
    every pledge: Int {
      if is_drawn_on(moved, pledge) {
        any year in years { all_of_the_others(year, moved, pledge) < year.gap }
      }
    }
  }

  needed = without_spare_pledges(years)
  var moved = List<List<Size>>()
  for year in needed { moved.push(try fill(year)) }

  prove every i in 0..years.size {
    every pledge in 0..years[i].movable.size {
      all_of_the_others(years[i], moved, pledge)
        <= needed[i].movable.sum() - needed[i].movable[pledge]
    }
  } by {
    others_were_kept(years[i].movable.size, years[i], needed[i].movable, moved, pledge)
  }

  moved
}

// From the last pledge to the first, empties each one that the rest can do without. NOTES.md only
// goes through those that `fill` would draw on, which comes to the same: any other only has money
// for years that earlier ones close, so it's emptied too, and makes no difference to the rest.
fn without_spare_pledges(years: [Shortfall]) -> List<Shortfall> {
  require every year in years { year.movable.size == years[0].movable.size }

  claim is_cut_from(result, years)
  claim if years.size > 0 {
    every pledge in 0..years[0].movable.size { is_settled(result, years, pledge) }
  }

  var kept: List<Shortfall> = years
  var spare = years.map(year => year.movable.sum() - year.gap)
  count = years.first()?.movable.size else 0
  for pledge in reverse 0..count {
    invariant is_cut_from(kept, years) and spare.size == years.size
    invariant every i in 0..years.size { spare[i] == kept[i].movable.sum() - kept[i].gap }
    invariant every later in pledge..count { is_settled(kept, years, later) }
    invariant every earlier in 0..pledge { is_whole(kept, years, earlier) }

    if List.filled_by(years.size, i => kept[i].movable[pledge] > spare[i]).has(true) { continue }
    for i in 0..years.size {
      spare[i] -= kept[i].movable[pledge]
      kept[i].movable[pledge] = 0
    }
  }

  kept
}

// No more is moved than the year lacks, and nobody is asked for more than they've pledged.
spec fn fills_exactly(year: Shortfall, moved: [Size]) -> Bool {
  moved.size == year.movable.size
    and moved.sum() == year.gap
    and every i in 0..moved.size { moved[i] <= year.movable[i] }
}

fn fill(year: Shortfall) -> List<Size>? {
  claim (result is not none) == (year.movable.sum() >= year.gap)
  claim if result is some(moved) { fills_exactly(year, moved) }

  var moved = List<Size>(), left = year.gap
  for i, amount in year.movable {
    invariant moved.sum() + left == year.gap
    invariant left == max(0, year.gap - year.movable[..i].sum())

    part = min(amount, left)
    moved.push(part)
    left -= part
  }

  if left == 0 { moved } else { none }
}

// ## For the claim that every pledge is needed

spec fn is_drawn_on(moved: [List<Size>], pledge: Int) -> Bool {
  any amounts in moved { 0 <= pledge < amounts.size and amounts[pledge] > 0 }
}

// What the other pledges that are drawn on have in this year, if they're taken in full.
spec fn all_of_the_others(year: Shortfall, moved: [List<Size>], pledge: Int) -> Int {
  others_before(year.movable.size, year, moved, pledge)
}

spec fn others_before(end: Int, year: Shortfall, moved: [List<Size>], pledge: Int) -> Int {
  range_list(0, end).sum(other => if other != pledge and is_drawn_on(moved, other) {
    year.movable[other]
  } else {
    0
  })
}

// No pledge has grown, and just the same years can be filled.
spec fn is_cut_from(kept: [Shortfall], years: [Shortfall]) -> Bool {
  kept.size == years.size and every i in 0..years.size {
    kept[i].gap == years[i].gap
      and kept[i].movable.size == years[i].movable.size
      and (kept[i].movable.sum() >= years[i].gap) == (years[i].movable.sum() >= years[i].gap)
      and every pledge in 0..kept[i].movable.size {
        kept[i].movable[pledge] <= years[i].movable[pledge]
      }
  }
}

spec fn is_emptied(kept: [Shortfall], pledge: Int) -> Bool {
  every year in kept { year.movable.get(pledge) == 0 }
}

spec fn is_whole(kept: [Shortfall], years: [Shortfall], pledge: Int) -> Bool {
  every i in 0..min(kept.size, years.size) {
    kept[i].movable.get(pledge) == years[i].movable.get(pledge)
  }
}

// Some year can't be filled without it.
spec fn is_needed(kept: [Shortfall], pledge: Int) -> Bool {
  any year in kept {
    year.movable.sum() - (year.movable.get(pledge) else 0) < year.gap
  }
}

spec fn is_settled(kept: [Shortfall], years: [Shortfall], pledge: Int) -> Bool {
  is_emptied(kept, pledge) or (is_whole(kept, years, pledge) and is_needed(kept, pledge))
}

// If only pledges that were kept are drawn on, the others come to no more than the rest of those.
proof fn others_were_kept(
  end: Int,
  year: Shortfall,
  kept: [Size],
  moved: [List<Size>],
  pledge: Int,
) {
  require 0 <= end <= kept.size and kept.size == year.movable.size and 0 <= pledge < kept.size
  require every other in 0..kept.size {
    if is_drawn_on(moved, other) { kept[other] == year.movable[other] }
  }

  claim others_before(end, year, moved, pledge)
    <= kept[..end].sum() - if pledge < end { kept[pledge] } else { 0 }

  if end > 0 { others_were_kept(end - 1, year, kept, moved, pledge) }
}

test "the first pledges are drawn on first, and only for what's lacking" {
  moved = fill_every_year([
    Shortfall { gap: 50, movable: [30, 40, 99] },
    Shortfall { gap: 0, movable: [30, 40, 99] },
  ])
  expect moved == some([[30, 20, 0], [0, 0, 0]])
}

test "plenty in one year is no help to another" {
  expect fill_every_year([
    Shortfall { gap: 1, movable: [900] },
    Shortfall { gap: 10, movable: [9] },
  ]) is none
}
