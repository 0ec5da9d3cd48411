// Points out tied-up money that would complete an applicant, and lets a professor move their part.
import calls { Seen }
import server/backend { Tx, User }
import ../share/cover { total_gap }
import ../share/money { Dollars }
import ./access
import ./access { Viewer }
import ./history
import ./pledges
import ./state { State }
import ./studentship { Studentship }
import ./tied_up { Move, is_tied_up, moves_to_complete }

// `from_gap` is what the applicant who would lose the money lacks now.
pub data Step { move: Move, from_gap: Int, is_own: Bool }

pub data Suggestion { key applicant_id: Text, name: Text, gap: Int, steps: List<Step> }

fn suggest(target: Studentship, everyone: [Studentship], user: User) -> Suggestion? {
  claim if result is some(suggestion) {
    every step in suggestion.steps {
      step.move.to_id == suggestion.applicant_id and is_tied_up(step.move, everyone)
    }
  }

  moves = try moves_to_complete(target, everyone)
  Suggestion {
    applicant_id: target.id,
    name: target.name,
    gap: total_gap(target.covers),
    steps: moves.map(move => {
      holder = everyone.first_where(it => it.id == move.from_id) else panic("moves come from these")
      Step { move, from_gap: total_gap(holder.covers), is_own: move.professor_id == user.id }
    }),
  }
}

// Those that need the least money moved come first. Each is worked out from today's pledges, so two
// may want the same money. `with_unbacked` adds the applicants that nobody has pledged to.
export query list(user: User, db: State, with_unbacked: Bool) -> List<Suggestion> {
  everyone = access.studentships(db, user)
  targets = everyone.filter(it => with_unbacked or not it.backers.is_empty())
  targets.filter_map(target => suggest(target, everyone, user)).sorted_by(it => it.gap)
}

export query one(user: User, db: State, applicant_id: Text) -> Suggestion? {
  everyone = access.studentships(db, user)
  suggest(try everyone.first_where(it => it.id == applicant_id), everyone, user)
}

// Lowers one of the caller's pledges and raises another, in one change. The move is worked out
// afresh, so money never leaves an applicant who has been completed in the meantime.
export mutation make_move(user: User, edit db: State, edit tx: Tx, seen: Seen<Move>) {
  viewer = Viewer.making(tx)
  access.check_owns_pledge(viewer, seen.value.professor_id)
  move = current_move(db, user, seen.value)
    else fail calls.invalid("The pledges have changed, and that move is no longer suggested.")
  seen.check_unchanged(move)

  for part in move.parts {
    left = db.pledged(move.from_id, viewer.id, part.year) - part.amount
    pledges.set_year(edit db, viewer, move.from_id, part.year, Dollars(left))
    raised = db.pledged(move.to_id, viewer.id, part.year) + part.amount
    pledges.set_year(edit db, viewer, move.to_id, part.year, Dollars(raised))
  }

  history.note(edit db, edit tx, move.from_id, :moved_away(move.to_id, move.parts))
  history.note(edit db, edit tx, move.to_id, :moved_here(move.from_id, move.parts))
}

fn current_move(db: State, user: User, seen: Move) -> Move? {
  everyone = access.studentships(db, user)
  moves = try moves_to_complete(try everyone.first_where(it => it.id == seen.to_id), everyone)
  copy try moves.first_where(
    it => it.from_id == seen.from_id and it.professor_id == seen.professor_id
  )
}
