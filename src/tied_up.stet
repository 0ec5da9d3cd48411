// Finds money that's tied up in half-funded applicants, and that would complete another.
import ../share/cover { total_gap }
import ../share/year_entry { Part }
import ./gap_filling { Shortfall, fill_every_year }
import ./studentship { Backer, Studentship }

// What one professor would move from one applicant to another. Money stays in its own year.
pub data Move {
  professor_id: Text,
  professor: Text,
  from_id: Text,
  from: Text,
  to_id: Text,
  parts: List<Part>,
}

// A pledge that could be moved. `amounts` has one entry for each of the target's years.
type Source { backer: read Backer, holder: read Studentship, amounts: List<Size> }

// Returns moves that together close every one of the target's gaps, or none if there aren't any.
pub fn moves_to_complete(target: Studentship, everyone: [Studentship]) -> List<Move>? {
  if target.status is not :half_funded | :unfunded { return none }
  sources = sources_for(target, everyone).sorted_by(source => rank(source, target))
  moved = try fill_every_year(List.filled_by(target.covers.size, i => Shortfall {
    gap: target.covers[i].gap(),
    movable: sources.map(source => source.amounts[i]),
  }))

  var moves = List<Move>()
  for position, source in sources {
    parts = List.filled_by(moved.size, i => Part {
      year: target.covers[i].year,
      amount: moved[i][position],
    })

    if parts.all(part => part.amount == 0) { continue }
    moves.push(Move {
      professor_id: source.backer.professor_id,
      professor: source.backer.name,
      from_id: source.holder.id,
      from: source.holder.name,
      to_id: target.id,
      parts: parts.filter(part => part.amount > 0),
    })
  }

  moves
}

// An applicant who is fully covered or has an offer is never drawn on.
fn sources_for(target: Studentship, everyone: [Studentship]) -> List<Source> {
  var sources = List<Source>()
  for holder in everyone {
    if holder.status is not :half_funded or holder.id == target.id { continue }
    for backer in holder.backers {
      if backer.has_left { continue }  // They couldn't sign in to move it.
      amounts = target.covers.map(cover => amount_in(holder, backer, cover.year))
      sources.push(Source { backer, holder, amounts })
    }
  }

  sources
}

// Two applicants may start in different years, so this goes by the year and not by its position.
fn amount_in(holder: Studentship, backer: Backer, year: Int) -> Size {
  position = holder.covers.find_where(cover => cover.year == year) else return 0
  backer.amounts[position]
}

// The lowest is asked first. Best of all is a pledge that's enough by itself, since only one person
// has to agree. Then come professors who already want the target, and then the money of whichever
// applicant is furthest from an offer.
fn rank(source: Source, target: Studentship) -> (Bool, Bool, Int) {
  needs_others =
    List.filled_by(target.covers.size, i => source.amounts[i] < target.covers[i].gap()).has(true)
  is_new_backer = target.backers.all(it => it.professor_id != source.backer.professor_id)
  (needs_others, is_new_backer, -total_gap(source.holder.covers))
}
