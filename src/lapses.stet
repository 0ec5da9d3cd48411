// Ends each plan that could no longer be carried out. This is part of every change, so no mutation
// has to remember it.
import server/backend { Tx }
import ../share/status { status_of }
import ./history
import ./plan { Ending, Lapse, Plan }
import ./state { State }

pub fn end_stale_plans(edit db: State, edit tx: Tx) {
  for id in db.plans.keys_in(:all) {
    plan = db.plans.get(id) else continue
    if ending_of(db, id, plan) is some(ending) { end_plan(edit db, edit tx, id, ending) }
  }
}

pub fn end_plan(edit db: State, edit tx: Tx, applicant_id: Str, take ending: Ending) {
  db.plans.remove(applicant_id)
  history.note(edit db, edit tx, applicant_id, :plan_ended(ending))
}

// Returns none if the plan may stay open.
pub fn ending_of(db: State, id: Str, plan: Plan) -> Ending? {
  if plan.takes.any((key, _) => db.noes.has((id, key.1, key.0))) { return :turned_down }
  :lapsed(try lapse_of(db, id, plan))
}

// One change can give several reasons, as when closing an application releases its pledges. The
// cause comes before its effects here.
fn lapse_of(db: State, id: Str, plan: Plan) -> Lapse? {
  saved = db.applicants.get(id) else return :out_of_the_running

  // A plan has lapsed by the time of an offer, since the gaps had to be closed first.
  if saved.stage is not :open { return :out_of_the_running }
  for professor_id in plan.professor_ids() {
    if db.people.get(professor_id)?.has_left != false { return :professor_left(professor_id) }
  }

  for from_id in plan.source_ids() {
    if not is_half_funded(db, from_id) { return :not_half_funded(from_id) }
  }

  for (from_id, professor_id, year), amount in plan.takes {
    if db.pledged(from_id, professor_id, year) < amount {
      return :pledge_too_small(from_id, professor_id, year)
    }

    if not saved.terms.has_year(year) { return :gap_changed(year) }
  }

  for cover in db.covers(id, saved.terms) {
    if cover.gap() != plan.moved_in(cover.year) { return :gap_changed(cover.year) }
  }

  none
}

fn is_half_funded(db: State, id: Str) -> Bool {
  saved = db.applicants.get(id) else return false
  status_of(saved.stage, db.covers(id, saved.terms)) is :half_funded
}
