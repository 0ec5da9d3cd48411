// Finds money that's tied up in half-funded applicants, and that would complete another.
import ../share/backer { Backer }
import ../share/cover { total_gap }
import ../share/year_entry { Part }
import ./gap_filling { Shortfall, fill_every_year }
import ./state { NoKey }
import ./studentship { Studentship, has_pledged }

// What one professor would move from one applicant to another. Money stays in its own year.
pub data Move {
  professor_id: Text,
  professor: Text,
  from_id: Text,
  from: Text,
  to_id: Text,
  parts: List<Part>,
}

// A pledge that could be moved. `amounts` has one entry for each of the target's years.
type Source { backer: read Backer, holder: read Studentship, amounts: List<Size> }

// Returns moves that together close every one of the target's gaps, or none if there aren't any.
pub fn moves_to_complete(
  target: Studentship,
  everyone: [Studentship],
  noes: Set<NoKey>,
) -> List<Move>? {
  require every i in 0..target.covers.size { target.covers[i].year == target.covers[0].year + i }

  claim if result is some(moves) {
    every move in moves { move.to_id == target.id and move.from_id != target.id }
  }

  claim if result is some(moves) {
    every move in moves { is_tied_up(move, everyone) }
  }

  // Nobody is asked for a move that they've said no to.
  claim if result is some(moves) {
    every move in moves { not noes.has((target.id, move.professor_id, move.from_id)) }
  }

  // Each year is left covered, and gets not a dollar more than it lacked.
  claim if result is some(moves) {
    every cover in target.covers {
      cover.pledged + moves.sum(move => move.amount_in(cover.year))
        == max(cover.cost, cover.pledged)
    }
  }

  if target.status is not :half_funded | :unfunded { return none }
  sources = sources_for(target, everyone, noes).sorted_by(source => rank(source, target))
  moved = try fill_every_year(List.filled_by(target.covers.size, i => Shortfall {
    gap: target.covers[i].gap(),
    movable: sources.map(source => source.amounts[i]),
  }))

  var moves = List<Move>()
  for position, source in sources {
    invariant every move in moves { is_tied_up(move, everyone) }
    invariant every move in moves { not noes.has((target.id, move.professor_id, move.from_id)) }
    invariant every i in 0..moved.size {
      moves.sum(move => move.amount_in(target.covers[i].year)) == moved[i][..position].sum()
    }

    parts = List.filled_by(moved.size, i => Part {
      year: target.covers[i].year,
      amount: moved[i][position],
    })

    prove every i in 0..parts.size { parts[i].amount <= source.amounts[i] }
    prove every i in 0..parts.size { total_in(parts, parts[i].year) == parts[i].amount } by {
      total_of_one_year(parts, i)
    }

    prove every i in 0..moved.size {
      moved[i][..position + 1].sum() == moved[i][..position].sum() + parts[i].amount
    }

    if parts.all(part => part.amount == 0) { continue }
    move = source.move_to(target.id, parts)
    proof draws_on_its_source(move, source, target, everyone)
    prove every i in 0..moved.size { move.amount_in(target.covers[i].year) == parts[i].amount }
    moves.push(move)
  }

  moves
}

fn Source.move_to(self, to_id: Str, parts: [Part]) -> Move {
  claim every year: Int { result.amount_in(year) == total_in(parts, year) }
  claim every part in result.parts { parts.has(part) }

  Move {
    professor_id: @backer.professor_id,
    professor: @backer.name,
    from_id: @holder.id,
    from: @holder.name,
    to_id,
    parts: parts.filter(part => part.amount > 0),
  }
}

// Whether a pledge may be drawn on at all. `sources_for` and `within_reach` have to agree on that,
// so only this decides it. Nothing is taken from someone who is fully covered or has an offer, or
// from a student, whose pay it would be. A professor who has left couldn't sign in to move theirs.
fn may_move(holder: Studentship, backer: Backer) -> Bool {
  holder.status is :half_funded and not holder.is_student and not backer.has_left
}

fn sources_for(target: Studentship, everyone: [Studentship], noes: Set<NoKey>) -> List<Source> {
  claim every source in result { is_sound(source, target, everyone) }
  claim every it in result {
    not noes.has((target.id, it.backer.professor_id, it.holder.id))
  }

  var sources = List<Source>()
  for holder in everyone {
    if holder.id == target.id { continue }
    for backer in holder.backers {
      if not may_move(holder, backer) { continue }
      if noes.has((target.id, backer.professor_id, holder.id)) { continue }
      amounts = target.covers.map(cover => holder.amount_from(backer, cover.year))
      sources.push(Source { backer, holder, amounts })
    }
  }

  sources
}

// The applicants for whom `moves_to_complete` would find moves. This only adds up each year's
// money, which is much quicker than planning for them all.
pub fn within_reach(everyone: [Studentship], noes: Set<NoKey>) -> List<Studentship> {
  var movable = Map<Int, Int>()
  for holder in everyone {
    for cover in holder.covers {
      movable.get_or_insert(cover.year, 0) += movable_from(holder, cover.year)
    }
  }

  withheld = withheld_by(noes, everyone)
  short = everyone.filter(it => it.status is :half_funded | :unfunded)
  short.filter(target => target.covers.all(cover => {
    all_of_it = movable.get(cover.year) else panic("every year was added up")
    refused = withheld.get((target.id, cover.year)) else 0
    cover.gap() <= all_of_it - movable_from(target, cover.year) - refused
  }))
}

// How much of the movable money is kept from each applicant in each year.
fn withheld_by(noes: Set<NoKey>, everyone: [Studentship]) -> Map<(Text, Int), Int> {
  positions = Map.of(List.filled_by(everyone.size, i => i), i => (copy everyone[i].id, i))
  var withheld = Map<(Text, Int), Int>()
  for (to_id, professor_id, from_id) in noes {
    holder = everyone[positions.get(from_id) else panic("a no is deleted with its applicants")]
    backer = holder.backer(professor_id) else continue
    if not may_move(holder, backer) { continue }
    for i, cover in holder.covers {
      withheld.get_or_insert((to_id, cover.year), 0) += backer.amounts[i]
    }
  }

  withheld
}

fn movable_from(holder: Studentship, year: Int) -> Int {
  holder.backers.sum(backer => if may_move(holder, backer) {
    Int(holder.amount_from(backer, year))
  } else {
    0
  })
}

// The lowest is asked first. Best of all is a pledge that's enough by itself, since only one person
// has to agree. Then come professors who already want the target, and then the money of whichever
// applicant is furthest from an offer.
fn rank(source: Source, target: Studentship) -> (Bool, Bool, Int) {
  needs_others =
    List.filled_by(target.covers.size, i => source.amounts[i] < target.covers[i].gap()).has(true)
  is_new_backer = target.backers.all(it => it.professor_id != source.backer.professor_id)
  (needs_others, is_new_backer, -total_gap(source.holder.covers))
}

// ## For the claims

pub spec fn Move.amount_in(self, year: Int) -> Int { total_in(@parts, year) }

pub spec fn total_in(parts: [Part], year: Int) -> Int {
  parts.sum(part => if part.year == year { part.amount } else { 0 })
}

proof fn total_of_one_year(parts: [Part], at: Int) {
  require 0 <= at < parts.size
  require every i in 0..parts.size { i == at or parts[i].year != parts[at].year }
  claim total_in(parts, parts[at].year) == parts[at].amount
}

// The move draws on a half-funded applicant who isn't a student, and on a professor who hasn't
// left. For each year, it takes no more than they've pledged to that applicant for that same year.
pub spec fn is_tied_up(move: Move, everyone: [Studentship]) -> Bool {
  opaque

  any holder in everyone {
    holder.id == move.from_id
      and holder.status is :half_funded
      and not holder.is_student
      and any backer in holder.backers {
        backer.professor_id == move.professor_id
          and not backer.has_left
          and every part in move.parts { has_pledged(holder, backer, part.year, part.amount) }
      }
  }
}

spec fn is_sound(source: Source, target: Studentship, everyone: [Studentship]) -> Bool {
  Source { backer, holder, amounts } = source
  everyone.has(holder)
    and holder.backers.has(backer)
    and holder.status is :half_funded
    and not holder.is_student
    and holder.id != target.id
    and not backer.has_left
    and amounts.size == target.covers.size
    and every i in 0..amounts.size {
      has_pledged(holder, backer, target.covers[i].year, amounts[i])
    }
}

proof fn draws_on_its_source(
  move: Move,
  source: Source,
  target: Studentship,
  everyone: [Studentship],
) {
  require is_sound(source, target, everyone)
  require move.from_id == source.holder.id and move.professor_id == source.backer.professor_id
  require every part in move.parts {
    has_pledged(source.holder, source.backer, part.year, part.amount)
  }

  claim is_tied_up(move, everyone)
}
