// Ends each plan that could no longer be carried out. This is part of every change, so no mutation
// has to remember it.
import server/backend { Tx }
import server/store
import ../share/status { status_of }
import ./event { Entry }
import ./plan { Ending, Lapse, Plan }
import ./state { State, pledge_at }
import ./studentship { is_short }

// The applicants whose plans have to end, and why.
pub fn stale_plans(db: State) -> List<(Text, Ending)> {
  claim every id: Text {
    result.any(it => it.0 == id)
      == (db.plans.row(id) is some(plan) and not may_stay_open(db, id, plan))
  }

  claim result.is_empty() == every id: Text {
    if db.plans.row(id) is some(plan) { may_stay_open(db, id, plan) }
  }

  var stale = List<(Text, Ending)>()
  ids = db.plans.keys_in(:all)
  for done, id in ids {
    invariant every other: Text {
      stale.any(it => it.0 == other)
        == (ids[..done].has(other)
          and db.plans.row(other) is some(plan)
          and not may_stay_open(db, other, plan))
    }

    plan = db.plans.get(id) else continue
    if ending_of(db, id, plan) is some(ending) { stale.push((id, ending)) }
  }

  stale
}

// This is given just two tables, so that the proofs of the rules can see that it leaves the rest.
pub fn end_plans(
  edit plans: store.Table<Text, Plan>,
  edit entries: store.Table<(Text, Text), Entry>,
  edit tx: Tx,
  stale: [(Text, Ending)],
) {
  claim has_ended(plans, old plans, entries, old entries, old tx.user_id, stale)
  claim every key: (Text, Text) {
    if (old entries).row(key) is some(entry) { entries.row(key) == entry }
  }

  claim entries.has_same_origin(old entries) and plans.has_same_origin(old plans)
  claim tx.user_id == old tx.user_id and tx.role == old tx.role

  for done, (id, ending) in stale {
    invariant has_ended(plans, old plans, entries, old entries, old tx.user_id, stale[..done])
    invariant entries.has_same_origin(old entries) and plans.has_same_origin(old plans)
    invariant tx.user_id == old tx.user_id and tx.role == old tx.role

    plans.remove(id)
    entries.insert((id, tx.new_id()), Entry {
      at: tx.now,
      author_id: tx.user_id,
      event: :plan_ended(ending),
    })
  }
}

// Returns none if the plan may stay open.
pub fn ending_of(db: State, id: Str, plan: Plan) -> Ending? {
  claim (result is none) == may_stay_open(db, id, plan)

  if plan.takes.any((key, _) => db.noes.has((id, key.1, key.0))) { return :turned_down }
  :lapsed(try lapse_of(db, id, plan))
}

// One change can give several reasons, as when closing an application releases its pledges. The
// cause comes before its effects here.
fn lapse_of(db: State, id: Str, plan: Plan) -> Lapse? {
  claim (result is none) == is_possible(db, id, plan)

  saved = db.applicants.get(id) else return :out_of_the_running

  // A plan has lapsed by the time of an offer, since the gaps had to be closed first.
  if saved.stage is not :open { return :out_of_the_running }
  for professor_id in plan.professor_ids() {
    if db.people.get(professor_id)?.has_left != false { return :professor_left(professor_id) }
  }

  prove every key, _ in plan.takes { db.people.row(key.1)?.has_left == false }
  for from_id in plan.source_ids() {
    if from_id == id { panic("a plan only draws on other applicants") }
    if not is_half_funded(db, from_id) { return :not_half_funded(from_id) }
    if db.is_student(from_id) { return :draws_on_student(from_id) }
  }

  prove every key, _ in plan.takes {
    key.0 != id and is_short(db, key.0) and has_some_pledge(db, key.0) and not db.is_student(key.0)
  }

  for (from_id, professor_id, year), amount in plan.takes {
    if db.pledged(from_id, professor_id, year) < amount {
      return :pledge_too_small(from_id, professor_id, year)
    }

    if not saved.terms.has_year(year) { return :gap_changed(year) }
  }

  prove every key, amount in plan.takes {
    amount <= pledge_at(db, key) and saved.terms.has_year(key.2)
  }

  for cover in db.covers(id, saved.terms) {
    if cover.gap() != plan.moved_in(cover.year) { return :gap_changed(cover.year) }
  }

  none
}

fn is_half_funded(db: State, id: Str) -> Bool {
  claim result == (is_short(db, id) and has_some_pledge(db, id))

  saved = db.applicants.get(id) else return false
  status_of(saved.stage, db.covers(id, saved.terms)) is :half_funded
}

// ## For the claims

// Just those plans have gone, and only their histories have been added to.
spec fn has_ended(
  plans: store.Table<Text, Plan>,
  old_plans: store.Table<Text, Plan>,
  entries: store.Table<(Text, Text), Entry>,
  old_entries: store.Table<(Text, Text), Entry>,
  author_id: Str,
  stale: [(Text, Ending)],
) -> Bool {
  every id: Text {
    if stale.any(it => it.0 == id) {
      plans.row(id) is none
    } else {
      identical(plans.row(id), old_plans.row(id))
    }
  }
    and every key: (Text, Text) {
      identical(entries.row(key), old_entries.row(key))
        or (old_entries.row(key) is none
          and entries.row(key)?.author_id == author_id
          and stale.any(it => it.0 == key.0))
    }
}

pub spec fn may_stay_open(db: State, id: Str, plan: Plan) -> Bool {
  is_possible(db, id, plan)
    and every key, _ in plan.takes { db.noes.row((id, key.1, key.0)) is none }
}

// The plan could be carried out as it stands. Its applicant is in the running with no offer, it
// only takes what's pledged to other half-funded applicants who aren't students, none of its
// professors has left, and it closes each year's gap exactly.
spec fn is_possible(db: State, id: Str, plan: Plan) -> Bool {
  db.applicants.row(id) is some(saved)
    and saved.stage is :open
    and every key, amount in plan.takes {
      key.0 != id
        and is_short(db, key.0)
        and has_some_pledge(db, key.0)
        and not db.is_student(key.0)
        and db.people.row(key.1)?.has_left == false
        and amount <= pledge_at(db, key)
        and saved.terms.has_year(key.2)
    }
    and every i in 0..saved.terms.costs.size {
      plan.moved_in(saved.terms.first_year + i)
        == max(0, saved.terms.costs[i] - db.raised(id, saved.terms.first_year + i))
    }
}

spec fn has_some_pledge(db: State, id: Str) -> Bool {
  db.applicants.row(id) is some(saved)
    and any i in 0..saved.terms.costs.size { db.raised(id, saved.terms.first_year + i) > 0 }
}
