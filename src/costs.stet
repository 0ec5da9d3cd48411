// Raises or lowers one year's cost for everyone, after a preview.
import calls { Seen }
import fields
import server/backend { Now, Staff, Tx }
import ../share/cover { is_fully_covered }
import ../share/money { dollars }
import ../share/years { year_name }
import ./applicant { Applicant, Cost, Terms }
import ./funds { planning_years }
import ./history
import ./state { State }

// All that a save depends on, so it leaves out names and pledges. `amount` is negative for a cut.
pub data CostChange { year: Int, amount: Int, old_costs: List<(Text, Cost)> }  // by applicant

pub type Readiness = unchanged | lost | gained

pub data Repriced { key id: Text, name: Text, old_cost: Int, new_cost: Int, readiness: Readiness }

pub Repriced is fields.Fields

// `locked` names those who have the year, but keep their cost because their offer stands.
pub data Preview { change: CostChange, rows: List<Repriced>, locked: List<Text> }

// The years to choose from.
export query years(_: Staff, db: State, now: Now) -> List<Int> { planning_years(db, now) }

export query preview(_: Staff, db: State, year: Int, amount: Int) -> Preview {
  // Its rows show the very change that it hands back to be saved.
  claim if succeeds {
    result.change.year == year
      and result.change.amount == amount
      and result.rows.size == result.change.old_costs.size
      and every i, row in result.rows {
        row.id == result.change.old_costs[i].0
          and row.old_cost == result.change.old_costs[i].1
          and row.new_cost == row.old_cost + amount
      }
  }

  updates = updates_for(db, year, amount)
  Preview {
    change: change_of(updates, year, amount),
    rows: updates.map(update => row_of(db, update, year)),
    locked: locked_names(db, year),
  }
}

export mutation change(_: Staff, edit db: State, edit tx: Tx, seen: Seen<CostChange>) {
  claim if fails { identical(db, old db) }

  // Each cost that was shown goes from what was shown, by the amount, and nobody else changes.
  claim if succeeds {
    every shown in seen.value.old_costs {
      (old db).applicants.row(shown.0) is some(before)
        and db.applicants.row(shown.0) is some(after)
        and cost_of(before.terms, seen.value.year) == shown.1
        and identical(after, Applicant { ..before, terms: after.terms })
        and is_changed_by(after.terms, before.terms, seen.value.year, seen.value.amount)
    }
  }

  claim every id: Text {
    seen.value.old_costs.any(it => it.0 == id)
      or identical(db.applicants.row(id), (old db).applicants.row(id))
  }

  // Nobody is missed, and so left looking cheaper than they are.
  claim if succeeds {
    every id: Text {
      seen.value.old_costs.any(it => it.0 == id) == is_reached(old db, id, seen.value.year)
    }
  }

  // No money moves, and no other table is touched.
  claim db.differs_only_in_applicants(old db)
  claim history.only_adds(db, old db, old tx.user_id) and tx.user_id == old tx.user_id

  (year, amount) = (seen.value.year, seen.value.amount)
  updates = updates_for(db, year, amount)
  seen.check_unchanged(
    change_of(updates, year, amount),
    message: "The applicants or their costs have changed since this preview, so nothing was saved. Preview it again.",
  )

  for update in updates {
    db.applicants.put(update.id, Applicant { ..update.saved, terms: update.terms })
    history.note(edit db, edit tx, update.id, :costed(update.terms.parts()))
  }
}

// An applicant as they're saved, and the terms that they would get.
data Update { id: Text, saved: Applicant, terms: Terms }

// Only those with no offer can change, since an offer's costs are fixed while it stands.
fn updates_for(db: State, year: Int, amount: Int) -> List<Update> {
  claim if succeeds {
    every update in result { is_update(db, update, year, amount) }
      and every id: Text { result.any(it => it.id == id) == is_reached(db, id, year) }
  }

  if amount == 0 {
    fail calls.invalid("The amount is $0, so no cost would change.")
  }

  var updates = List<Update>()
  ids = db.applicants.keys_in(:all)
  for done, id in ids {
    invariant every update in updates { is_update(db, update, year, amount) }
    invariant every other: Text {
      updates.any(it => it.id == other) == (ids[..done].has(other) and is_reached(db, other, year))
    }

    saved = db.applicants.get(id) else continue
    if saved.stage is :open and saved.terms.has_year(year) {
      updates.push(Update { id, saved, terms: new_terms(saved, year, amount) })
    }
  }

  if updates.is_empty() { fail calls.invalid(why_nobody(db, year)) }
  updates
}

fn new_terms(saved: Applicant, year: Int, amount: Int) -> Terms {
  claim if succeeds { is_changed_by(result, saved.terms, year, amount) }

  old_cost = saved.terms.cost_in(year)
  cost = add_to(old_cost, amount) else {
    limit = if amount < 0 { "under $1" } else { "over $10,000,000" }
    costs = "{saved.profile.name} costs {dollars(old_cost)} in {year_name(year)}"
    fail calls.invalid("{costs}, and that would take it {limit}.")
  }

  var costs = copy saved.terms.costs
  costs[year - saved.terms.first_year] = cost
  Terms { ..saved.terms, costs }
}

fn add_to(cost: Cost, amount: Int) -> Cost? { Cost.of(try amount.checked_add(cost)) }

fn why_nobody(db: State, year: Int) -> Text {
  if locked_names(db, year).is_empty() {
    "Nobody would change, since nobody in the running has {year_name(year)}."
  } else {
    "Nobody would change, since everyone in the running who has {year_name(year)} has an offer that stands."
  }
}

fn locked_names(db: State, year: Int) -> List<Text> {
  db.applicants.all()
    .values()
    .filter(saved => saved.stage.has_standing_offer() and saved.terms.has_year(year))
    .map(saved => copy saved.profile.name)
}

fn change_of(updates: [Update], year: Int, amount: Int) -> CostChange {
  old_costs = updates.map(update => (copy update.id, update.saved.terms.cost_in(year)))
  CostChange { year, amount, old_costs }
}

fn row_of(db: State, update: Update, year: Int) -> Repriced {
  Update { id, saved, terms } = update
  is_ready = is_fully_covered(db.covers(id, saved.terms))
  will_be_ready = is_fully_covered(db.covers(id, terms))
  Repriced {
    id,
    name: saved.profile.name,
    old_cost: saved.terms.cost_in(year),
    new_cost: terms.cost_in(year),
    readiness: if is_ready == will_be_ready {
      :unchanged
    } else if is_ready {
      :lost
    } else {
      :gained
    },
  }
}

// ## For the claims

// They're in the running with no offer, and have that year.
spec fn is_reached(db: State, id: Str, year: Int) -> Bool {
  db.applicants.row(id) is some(saved) and saved.stage is :open and cost_of(saved.terms, year) > 0
}

spec fn is_update(db: State, update: Update, year: Int, amount: Int) -> Bool {
  db.applicants.row(update.id) is some(saved)
    and identical(saved, update.saved)
    and saved.terms.has_year(year)
    and is_changed_by(update.terms, saved.terms, year, amount)
}

// A year that isn't one of theirs costs nothing.
spec fn cost_of(terms: Terms, year: Int) -> Int {
  position = year - terms.first_year
  if 0 <= position < terms.costs.size { terms.costs[position] } else { 0 }
}

// They have the same years, and every other year costs what it did.
spec fn is_changed_by(terms: Terms, before: Terms, year: Int, amount: Int) -> Bool {
  terms.first_year == before.first_year
    and terms.costs.size == before.costs.size
    and every i in 0..terms.costs.size {
      terms.costs[i] == before.costs[i] + if terms.first_year + i == year { amount } else { 0 }
    }
}
