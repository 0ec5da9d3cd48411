import ../share/cover { Cover }
import ../share/stage { Stage }
import ../share/status { status_of }

// Every year costs 100, and there are three.
fn applicant(
  id: Str,
  pledges: [(Str, [Size; 3])],
  first_year: Int = 2027,
  stage: Stage = :open,
  was_student: Bool = false,
) -> Studentship {
  backers = pledges.map(((name, amounts)) => Backer {
    professor_id: name,
    name,
    amounts: amounts.map(it => it),
  })

  covers = List.filled_by(3, i => Cover {
    year: first_year + i,
    cost: 100,
    pledged: backers.sum(backer => backer.amounts[i]),
  })

  Studentship {
    id,
    name: id,
    stage,
    status: status_of(stage, covers),
    is_student: was_student or stage is :accepted,
    covers,
    backers,
    revision: 0,
  }
}

// Describes the moves that would complete the first applicant.
fn advice(everyone: [Studentship], noes: [NoKey] = []) -> Text {
  moves = moves_to_complete(everyone[0], everyone, Set.of(noes)) else return "none"
  moves
    .map(move => {
      parts = move.parts.map(part => Text("{part.amount} in {part.year}")).join(", ")
      Text("{move.professor} from {move.from}: {parts}")
    })
    .join("; ")
}

// Ann backs her, and she lacks 30 in 2028 and 50 in 2029.
fn ines() -> Studentship { applicant("ines", [("ann", [100, 70, 50])]) }

test "several pledges are pieced together, and only what's lacking is moved" {
  expect advice([ines(), applicant("kai", [("bo", [90, 90, 10]), ("cy", [0, 0, 60])])])
    == "bo from kai: 30 in 2028, 10 in 2029; cy from kai: 40 in 2029"
}

test "money stays in its year, even if the two start in different ones" {
  expect advice([ines(), applicant("kai", [("bo", [99, 99, 49])])]) == "none"
  expect advice([ines(), applicant("kai", [("bo", [30, 50, 0])], first_year: 2028)])
    == "bo from kai: 30 in 2028, 50 in 2029"
}

test "nothing is taken from someone who is fully covered, and they need no advice" {
  kai = applicant("kai", [("bo", [100, 100, 100])], stage: each(:open, :accepted))
  expect advice([ines(), kai]) == "none" and advice([kai, ines()]) == "none"
}

test "a professor who has left isn't asked to move anything" {
  var kai = applicant("kai", [("bo", [90, 90, 90])])
  kai.backers[0].has_left = true
  expect advice([ines(), kai]) == "none" and not within_reach([ines(), kai], Set()).has(ines())
}

test "one pledge that's enough comes first, then a backer's, then the furthest from an offer" {
  (small, enough) =
    (applicant("kai", [("ann", [0, 20, 20])]), applicant("noor", [("bo", [90, 90, 90])]))
  expect advice([ines(), small, enough]) == "bo from noor: 30 in 2028, 50 in 2029"

  (backers, furthest) =
    (applicant("kai", [("ann", [99, 99, 99])]), applicant("uma", [("cy", [0, 30, 50])]))
  expect advice([ines(), furthest, backers]).starts_with("ann from kai")
  expect advice([ines(), enough, furthest]).starts_with("cy from uma")
}

test "a no only keeps that professor's pledge to that applicant from the one that it names" {
  everyone = [
    ines(),
    applicant("kai", [("bo", [0, 30, 50]), ("cy", [0, 30, 50])]),
    applicant("noor", [("bo", [90, 90, 90])]),
  ]
  (bo, cy): (NoKey, NoKey) = (("ines", "bo", "kai"), ("ines", "cy", "kai"))
  expect advice(everyone, noes: [("noor", "bo", "kai")]).starts_with("bo from kai")
  expect advice(everyone, noes: [bo]).starts_with("cy from kai")
  expect advice(everyone, noes: [bo, cy]).starts_with("bo from noor")
  expect advice(everyone, noes: [bo, cy, ("ines", "bo", "noor")]) == "none"
}

type Small = Size where it <= 90

data Drawn {
  starts_late: Bool,
  is_offered: Bool,
  is_student: Bool,
  ann: [Small; 3],
  bo: [Small; 3],
}

test "moves are found whenever the money is there, close every gap exactly, and are all needed" (
  drawn: List<Drawn>,
  said: List<(u8, Bool, u8)>,
) {
  everyone = List.filled_by(drawn.size, i => {
    Drawn { starts_late, is_offered, is_student, ann, bo } = drawn[i]
    applicant(
      "{i}",
      [("ann", [ann[0], ann[1], ann[2]]), ("bo", [bo[0], bo[1], bo[2]])],
      first_year: if starts_late { 2028 } else { 2027 },
      stage: if is_offered { :accepted } else { :open },
      was_student: is_student,
    )
  })

  var noes = Set<NoKey>()
  for (to, is_anns, from) in said {
    if drawn.is_empty() or Int(to) % drawn.size == Int(from) % drawn.size { continue }
    who: Text = if is_anns { "ann" } else { "bo" }
    noes.add(("{Int(to) % drawn.size}", who, "{Int(from) % drawn.size}"))
  }

  for target in everyone {
    others = everyone.filter(it => it.id != target.id and is_short(it) and not it.is_student)
    is_possible = is_short(target) and target.covers.all(cover => {
      cover.pledged + others.sum(other => offered_in(other, cover.year, target.id, noes))
        >= cover.cost
    })

    found = moves_to_complete(target, everyone, noes)
    expect (found is not none) == is_possible
    expect within_reach(everyone, noes).has(target) == is_possible
    moves = found else continue
    expect_sound(moves, target, others)
    expect moves.all(move => not noes.has((target.id, move.professor_id, move.from_id)))
  }
}

fn is_short(it: Studentship) -> Bool {
  it.stage is :open and it.covers.any(cover => cover.pledged < cover.cost)
}

// What's pledged to the holder for a year, by those who haven't said no to moving it.
fn offered_in(holder: Studentship, year: Int, to_id: Str, noes: Set<NoKey>) -> Int {
  willing = holder.backers.filter(it => not noes.has((to_id, it.professor_id, holder.id)))
  willing.sum(it => Int(it.amounts.get(year - holder.covers[0].year) else 0))
}

fn expect_sound(moves: [Move], target: Studentship, others: [Studentship]) {
  parts = moves.flat_map(move => copy move.parts)
  for cover in target.covers {
    arriving = parts.filter(part => part.year == cover.year).sum(part => Int(part.amount))
    expect cover.pledged + arriving == max(cover.cost, cover.pledged)
  }

  expect Set.of(moves.map(move => (copy move.professor_id, copy move.from_id))).size == moves.size
  for move in moves {
    expect move.parts.all(part => part.amount <= whole_pledge(move, others, part.year))
    rest = moves.filter(it => it != move)
    expect target.covers.any(cover => {
      cover.pledged + rest.sum(it => whole_pledge(it, others, cover.year)) < cover.cost
    })
  }
}

// All of the pledge that a move draws on, for one year.
fn whole_pledge(move: Move, others: [Studentship], year: Int) -> Int {
  holder = others.first_where(it => it.id == move.from_id) else panic("it isn't half-funded")
  backer = holder.backers.first_where(it => it.professor_id == move.professor_id) else never
  backer.amounts.get(year - holder.covers[0].year) else 0
}
