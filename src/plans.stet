// Plans, by which several professors move their money together or not at all.
import calls { Seen }
import server/backend { Tx, User }
import ../share/year_entry { Part }
import ./access
import ./access { Viewer }
import ./event { Event }
import ./history
import ./lapses { ending_of }
import ./open_plan { Ballot }
import ./plan { Ending, Plan }
import ./state { PledgeKey, State, has_made_moves, has_same_totals }
import ./suggestions
import ./tied_up { Move }

// Fixes the moves that are suggested for an applicant, if they're still as they were seen. Returns
// whether the plan was carried out at once, as it is if only the proposer has moves in it.
export mutation propose(
  user: User,
  edit db: State,
  edit tx: Tx,
  applicant_id: Text,
  seen: Seen<List<Move>>,
) -> Bool {
  viewer = Viewer.making(tx)
  takes = takes_as_seen(db, user, viewer, applicant_id, seen)
  plan = Plan { id: tx.new_id(), proposer_id: viewer.id, takes }
  history.note(edit db, edit tx, applicant_id, proposal_of(plan))
  if access.may_answer(viewer, plan) { return add_agreement(edit db, edit tx, applicant_id, plan) }
  db.plans.insert(applicant_id, plan)
  false
}

fn takes_as_seen(
  db: State,
  user: User,
  viewer: Viewer,
  applicant_id: Str,
  seen: Seen<List<Move>>,
) -> Map<PledgeKey, Size> {
  claim if succeeds { db.plans.row(applicant_id) is none }

  if not access.may_propose(viewer, seen.value) {
    fail calls.forbidden(
      "Only a professor who is named in it, or an administrator, can propose it."
    )
  }

  name = access.applicant(db, applicant_id).profile.name
  if db.plans.has(applicant_id) {
    fail calls.invalid("There's already an open plan for {name}.")
  }

  moves = suggestions.current_moves(db, user, applicant_id)
    else fail calls.invalid("The pledges have changed, and that's no longer suggested.")
  seen.check_unchanged(moves)
  takes_of(moves)
}

fn proposal_of(plan: Plan) -> Event {
  claim result is :proposed(_, _)

  years = Set.of(plan.takes.keys().map(key => key.2)).keys().sorted()
  :proposed(
    plan.professor_ids(),
    years.map(year => Part { year, amount: Size(plan.moved_in(year)) }),
  )
}

fn takes_of(moves: [Move]) -> Map<PledgeKey, Size> {
  var takes = Map<PledgeKey, Size>()
  for move in moves {
    for part in move.parts {
      takes[(move.from_id, move.professor_id, part.year)] = part.amount
    }
  }

  takes
}

// Returns whether this was the last agreement, and so has carried out the plan.
export mutation agree(_user: User, edit db: State, edit tx: Tx, seen: Seen<Ballot>) -> Bool {
  plan = plan_as_seen(db, Viewer.making(tx), seen)
  if not plan.awaits(tx.user_id) { fail calls.invalid("You've already agreed to this plan.") }
  add_agreement(edit db, edit tx, seen.value.applicant_id, plan)
}

export mutation withdraw(_user: User, edit db: State, edit tx: Tx, seen: Seen<Ballot>) {
  var plan = plan_as_seen(db, Viewer.making(tx), seen)
  if plan.awaits(tx.user_id) { fail calls.invalid("You haven't agreed to this plan.") }
  plan.set_answer(tx.user_id, false)
  db.plans.put(seen.value.applicant_id, plan)
  history.note(edit db, edit tx, seen.value.applicant_id, :withdrew_agreement)
}

fn plan_as_seen(db: State, viewer: Viewer, seen: Seen<Ballot>) -> Plan {
  claim if succeeds {
    db.plans.row(seen.value.applicant_id) is some(plan)
      and identical(plan, result)
      and plan.id == seen.value.plan_id
      and viewer.role is :professor
      and any key, _ in plan.takes { key.1 == viewer.id }
  }

  plan = access.plan_to_answer(db, viewer, seen.value.applicant_id, seen.value.plan_id)
  seen.check_unchanged(Ballot { ..seen.value, revision: plan.answer_of(viewer.id).revision })
  plan
}

// Saves the caller's agreement, and carries out the plan if that's the last. This and `carry_out`
// are inline so that the proofs follow their edits.
inline fn add_agreement(edit db: State, edit tx: Tx, id: Str, take plan: Plan) -> Bool {
  plan.set_answer(tx.user_id, true)
  history.note(edit db, edit tx, id, :agreed)
  if not plan.is_agreed() {
    db.plans.put(id, plan)
    return false
  }

  if ending_of(db, id, plan) is not none { panic("every open plan could be carried out") }
  note_moves(edit db, edit tx, id, plan)
  end_plan(edit db, edit tx, id, :carried_out)
  db.carry_out(id, plan)
  true
}

fn note_moves(edit db: State, edit tx: Tx, to_id: Str, plan: Plan) {
  claim history.only_adds(db, old db, old tx.user_id) and tx.user_id == old tx.user_id

  for (from_id, professor_id), parts in plan.parts_by_pledge() {
    invariant history.only_adds(db, old db, old tx.user_id) and tx.user_id == old tx.user_id

    history.note(edit db, edit tx, from_id, :plan_moved_away(professor_id, to_id, parts))
    history.note(edit db, edit tx, to_id, :plan_moved_here(professor_id, from_id, parts))
  }
}

export mutation cancel(
  _user: User,
  edit db: State,
  edit tx: Tx,
  applicant_id: Text,
  plan_id: Text,
) {
  if not access.may_cancel(Viewer.making(tx), access.open_plan(db, applicant_id, plan_id)) {
    fail calls.forbidden("Only its proposer or an administrator can cancel a plan.")
  }

  end_plan(edit db, edit tx, applicant_id, :canceled)
}

fn end_plan(edit db: State, edit tx: Tx, applicant_id: Str, take ending: Ending) {
  db.plans.remove(applicant_id)
  history.note(edit db, edit tx, applicant_id, :plan_ended(ending))
}

// How many plans await the caller, which every screen shows.
export query count_awaiting(user: User, db: State) -> Int { access.count_awaiting(db, user) }

// ## For the claims

// Nothing calls this. If `add_agreement` had these claims itself, the proofs of `State.rules` would
// go by them, and no longer follow its edits.
pub fn moves_all_or_nothing(edit db: State, edit tx: Tx, id: Str, plan: Plan) -> Bool {
  claim result == others_agree(plan, old tx.user_id)
  claim if result {
    is_carried_out(db, old db, id, plan)
  } else {
    identical(db.pledges, (old db).pledges)
  }

  add_agreement(edit db, edit tx, id, plan)
}

spec fn others_agree(plan: Plan, professor_id: Str) -> Bool {
  every key, _ in plan.takes {
    key.1 == professor_id or plan.answers.get(key.1)?.agrees == true
  }
}

// The plan has ended with all of its moves made, which leave no gap and change nobody's totals.
spec fn is_carried_out(db: State, before: State, id: Str, plan: Plan) -> Bool {
  db.plans.row(id) is none
    and has_made_moves(db, before, id, plan, plan.takes.keys())
    and has_same_totals(db, before)
    and db.applicants.row(id) is some(saved)
    and every i in 0..saved.terms.costs.size {
      db.raised(id, saved.terms.first_year + i) >= saved.terms.costs[i]
    }
}
