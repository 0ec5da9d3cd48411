// Plans, by which several professors move their money together or not at all.
import calls { Seen }
import server/backend { Tx, User }
import ../share/year_entry { Part }
import ./access
import ./access { Viewer }
import ./history
import ./lapses { end_plan, ending_of }
import ./plan { Plan }
import ./state { PledgeKey, State }
import ./suggestions { Ballot }
import ./tied_up { Move }

// Fixes the moves that are suggested for an applicant, if they're still as they were seen. Returns
// whether the plan was carried out at once, as it is if only the proposer has moves in it.
export mutation propose(
  user: User,
  edit db: State,
  edit tx: Tx,
  applicant_id: Text,
  seen: Seen<List<Move>>,
) -> Bool {
  viewer = Viewer.making(tx)
  if not access.may_propose(viewer, seen.value) {
    fail calls.forbidden(
      "Only a professor who is named in it, or an administrator, can propose it."
    )
  }

  saved = access.applicant(db, applicant_id)
  if db.plans.has(applicant_id) {
    fail calls.invalid("There's already an open plan for {saved.profile.name}.")
  }

  moves = suggestions.current_moves(db, user, applicant_id)
    else fail calls.invalid("The pledges have changed, and that's no longer suggested.")
  seen.check_unchanged(moves)

  plan = Plan { id: tx.new_id(), proposer_id: viewer.id, takes: takes_of(moves) }
  parts = saved.terms.years().map(year => Part { year, amount: Size(plan.moved_in(year)) })
  proposed = parts.filter(part => part.amount > 0)
  history.note(edit db, edit tx, applicant_id, :proposed(plan.professor_ids(), proposed))
  db.plans.insert(applicant_id, plan)
  access.may_answer(viewer, plan) and add_agreement(edit db, edit tx, applicant_id, plan)
}

fn takes_of(moves: [Move]) -> Map<PledgeKey, Size> {
  var takes = Map<PledgeKey, Size>()
  for move in moves {
    for part in move.parts {
      takes[(move.from_id, move.professor_id, part.year)] = part.amount
    }
  }

  takes
}

// Returns whether this was the last agreement, and so has carried out the plan.
export mutation agree(_user: User, edit db: State, edit tx: Tx, seen: Seen<Ballot>) -> Bool {
  plan = plan_as_seen(db, Viewer.making(tx), seen)
  if not plan.awaits(tx.user_id) { fail calls.invalid("You've already agreed to this plan.") }
  add_agreement(edit db, edit tx, seen.value.applicant_id, plan)
}

export mutation withdraw(_user: User, edit db: State, edit tx: Tx, seen: Seen<Ballot>) {
  var plan = plan_as_seen(db, Viewer.making(tx), seen)
  if plan.awaits(tx.user_id) { fail calls.invalid("You haven't agreed to this plan.") }
  plan.set_answer(tx.user_id, false)
  db.plans.put(seen.value.applicant_id, plan)
  history.note(edit db, edit tx, seen.value.applicant_id, :withdrew_agreement)
}

fn plan_as_seen(db: State, viewer: Viewer, seen: Seen<Ballot>) -> Plan {
  plan = access.plan_to_answer(db, viewer, seen.value.applicant_id, seen.value.plan_id)
  seen.check_unchanged(Ballot { ..seen.value, revision: plan.answer_of(viewer.id).revision })
  plan
}

// Saves the caller's agreement, and carries out the plan if that's the last.
fn add_agreement(edit db: State, edit tx: Tx, id: Str, take plan: Plan) -> Bool {
  plan.set_answer(tx.user_id, true)
  history.note(edit db, edit tx, id, :agreed)
  if not plan.is_agreed() {
    db.plans.put(id, plan)
    return false
  }

  if ending_of(db, id, plan) is not none { panic("every open plan could be carried out") }
  db.carry_out(id, plan)
  note_moves(edit db, edit tx, id, plan)
  end_plan(edit db, edit tx, id, :carried_out)
  true
}

fn note_moves(edit db: State, edit tx: Tx, to_id: Str, plan: Plan) {
  for (from_id, professor_id), parts in plan.parts_by_pledge() {
    history.note(edit db, edit tx, from_id, :plan_moved_away(professor_id, to_id, parts))
    history.note(edit db, edit tx, to_id, :plan_moved_here(professor_id, from_id, parts))
  }
}

export mutation cancel(
  _user: User,
  edit db: State,
  edit tx: Tx,
  applicant_id: Text,
  plan_id: Text,
) {
  if not access.may_cancel(Viewer.making(tx), access.open_plan(db, applicant_id, plan_id)) {
    fail calls.forbidden("Only its proposer or an administrator can cancel a plan.")
  }

  end_plan(edit db, edit tx, applicant_id, :canceled)
}

// How many plans await the caller, which every screen shows.
export query count_awaiting(user: User, db: State) -> Int { access.count_awaiting(db, user) }
