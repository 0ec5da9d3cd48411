// Plans, by which several professors move their money together or not at all.
import calls { Seen }
import server/backend { Tx, User }
import ../share/year_entry { Part }
import ./access
import ./access { Viewer }
import ./history
import ./lapses { end_plan }
import ./plan { Plan }
import ./state { PledgeKey, State }
import ./suggestions
import ./tied_up { Move }

// Fixes the moves that are suggested for an applicant, if they're still as they were seen.
export mutation propose(
  user: User,
  edit db: State,
  edit tx: Tx,
  applicant_id: Text,
  seen: Seen<List<Move>>,
) {
  viewer = Viewer.making(tx)
  if not access.may_propose(viewer, seen.value) {
    fail calls.forbidden(
      "Only a professor who is named in it, or an administrator, can propose it."
    )
  }

  saved = access.applicant(db, applicant_id)
  if db.plans.has(applicant_id) {
    fail calls.invalid("There's already an open plan for {saved.profile.name}.")
  }

  moves = suggestions.current_moves(db, user, applicant_id)
    else fail calls.invalid("The pledges have changed, and that's no longer suggested.")
  seen.check_unchanged(moves)

  plan = Plan { id: tx.new_id(), proposer_id: viewer.id, takes: takes_of(moves) }
  parts = saved.terms.years().map(year => Part { year, amount: Size(plan.moved_in(year)) })
  proposed = parts.filter(part => part.amount > 0)
  history.note(edit db, edit tx, applicant_id, :proposed(plan.professor_ids(), proposed))
  db.plans.insert(applicant_id, plan)
}

fn takes_of(moves: [Move]) -> Map<PledgeKey, Size> {
  var takes = Map<PledgeKey, Size>()
  for move in moves {
    for part in move.parts {
      takes[(move.from_id, move.professor_id, part.year)] = part.amount
    }
  }

  takes
}

export mutation cancel(
  _user: User,
  edit db: State,
  edit tx: Tx,
  applicant_id: Text,
  plan_id: Text,
) {
  if not access.may_cancel(Viewer.making(tx), access.open_plan(db, applicant_id, plan_id)) {
    fail calls.forbidden("Only its proposer or an administrator can cancel a plan.")
  }

  end_plan(edit db, edit tx, applicant_id, :canceled)
}
