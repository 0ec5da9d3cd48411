// The tests behind `State.rules` and `State.invariants`, under the same headings. All but one read
// only the rows that changed.
part of state

// ## Who changes the department's records

fn leaves_funds_alone(before: State, after: State) -> Bool {
  after.funds.all_changes(before.funds, (_, _, _) => false)
}

fn at_most_marks_students(before: State, after: State) -> Bool {
  after.applicants.all_changes(
    before.applicants,
    (id, _, _) => only_marks_student(before, after, id),
  )
}

// A start may write in an applicant's row what their history already says, and nothing else.
fn only_marks_student(before: State, after: State, id: Str) -> Bool {
  saved = before.applicants.get(id) else return false
  after.applicants.get(id) == Applicant { ..saved, was_student: true }
    and earlier_students.is_unmarked(before, id)
}

// Nothing says which accounts a change has disabled, so this reads them all. A department is small.
fn people_match_accounts(db: State, tx: saved_state.Tx) -> Bool {
  accounts = tx.members.list().items
  accounts.size == db.people.size() and accounts.all(account => {
    person = db.people.get(account.id) else return false
    person.role.rank == account.role and person.has_left == account.disabled
  })
}

// ## Moving someone else's money

// A professor changes their own pledges, and an administrator only releases.
fn changes_only_own_pledges_or_releases(before: State, after: State, tx: saved_state.Tx) -> Bool {
  after.pledges.all_changes(before.pledges, ((applicant_id, professor_id, _), _, pledge) => {
    if tx.role >= Role.administrator.rank {
      has_left = after.people.get(professor_id)?.has_left == true
      pledge is none and (has_left or stage_or_closed(after, applicant_id).is_out())
    } else {
      professor_id == tx.user_id and (pledge?.professor_id else tx.user_id) == tx.user_id
    }
  })
}

// The change ends a plan, and is by the one professor whom that awaited.
fn gives_last_agreement(before: State, after: State, tx: saved_state.Tx) -> Bool {
  plan = before.plans.get(after.last_carried_out) else return false
  not after.plans.has(after.last_carried_out)
    and plan.awaits(tx.user_id)
    and plan.takes.all((key, _) => key.1 == tx.user_id or plan.answer_of(key.1).agrees)
}

fn takes_all_that_was_planned(before: State, after: State) -> Bool {
  plan = before.plans.get(after.last_carried_out) else return false
  plan.takes.all((key, amount) => pledge_in(after, key) == pledge_in(before, key) - amount)
}

fn moves_only_what_was_planned(before: State, after: State) -> Bool {
  id = after.last_carried_out
  plan = before.plans.get(id) else return false
  after.pledges.all_changes(before.pledges, (key, _, _) => key.0 == id or plan.takes.has(key))
}

// So whatever a plan takes from a professor is with its applicant, in the same year.
fn keeps_every_total(before: State, after: State) -> Bool {
  after.spent_totals.all_changes(before.spent_totals, (_, old_total, total) => {
    (total else 0) == (old_total else 0)
  })
}

fn completes_the_plans_applicant(db: State) -> Bool {
  saved = db.applicants.get(db.last_carried_out) else return false
  has_every_year(db, db.last_carried_out, saved.terms)
}

fn spares_students(before: State, after: State) -> Bool {
  plan = before.plans.get(after.last_carried_out) else return false
  plan.takes.all((key, _) => not before.is_student(key.0))
}

fn pledge_in(db: State, key: PledgeKey) -> Int { db.pledges.get(key)?.amount else 0 }

// ## Answers to plans, and noes

fn changes_only_own_answers(before: State, after: State, tx: saved_state.Tx) -> Bool {
  after.plans.all_changes(before.plans, (_, old_plan, new_plan) => {
    plan = new_plan else return true
    earlier = old_plan else Plan { id: plan.id, proposer_id: tx.user_id, takes: plan.takes }
    Plan { ..plan, answers: earlier.answers } == earlier and plan.takes.all((key, _) => {
      key.1 == tx.user_id or plan.answer_of(key.1) == earlier.answer_of(key.1)
    })
  })
}

// A no also goes when either of its applicants is deleted.
fn changes_only_own_noes(before: State, after: State, tx: saved_state.Tx) -> Bool {
  after.noes.all_changes(before.noes, ((to_id, professor_id, from_id), _, no) => {
    has_both = after.applicants.has(to_id) and after.applicants.has(from_id)
    professor_id == tx.user_id or (no is none and not has_both)
  })
}

// ## Offers and replies

fn leaves_offers_alone(before: State, after: State) -> Bool {
  after.pledges.all_changes(before.pledges, ((applicant_id, _, _), _, _) => {
    not stage_or_closed(after, applicant_id).has_standing_offer()
  })
    and after.applicants.all_changes(before.applicants, (_, old_row, row) => {
      previous = old_row else return true
      not previous.stage.has_standing_offer() or row?.terms == previous.terms
    })
}

fn replies_follow_offers(before: State, after: State) -> Bool {
  after.applicants.all_changes(before.applicants, (id, _, _) => {
    (previous, stage) = (stage_or_closed(before, id), stage_or_closed(after, id))
    stage is not :accepted | :declined or stage == previous or previous.has_standing_offer()
  })
}

// ## Students, and what they were paid

fn students_follow_stages(before: State, after: State) -> Bool {
  after.applicants.all_changes(before.applicants, (id, old_row, row) => {
    saved = row else return true
    stays_one = old_row?.is_student() == true and not saved.stage.is_out()
    saved.is_student() == (saved.stage is :accepted or stays_one)
      or only_marks_student(before, after, id)
  })
}

fn records_what_was_paid(before: State, after: State, tx: saved_state.Tx) -> Bool {
  after.applicants.all_changes(before.applicants, (id, old_row, _) => {
    previous = old_row else return true
    has_begun = previous.is_student() and previous.terms.first_year <= academic_year(tx.now)
    not has_begun
      or not stage_or_closed(after, id).is_out()
      or adds_event(before, after, id, event => {
        event is :decided(:drop_out(_) | :close_student(_))
      })
  })
}

// Someone who goes out of the running is no longer a student, and has all of theirs settled.
fn keeps_students_past_years(before: State, after: State, tx: saved_state.Tx) -> Bool {
  after.pledges.all_changes(before.pledges, ((applicant_id, _, year), _, _) => {
    year >= academic_year(tx.now) or not after.is_student(applicant_id)
  })
}

// ## Keeping applicants and their histories

fn deletes_only_those_out(before: State, after: State) -> Bool {
  after.applicants.all_changes(before.applicants, (_, old_row, row) => {
    row is not none or old_row?.stage is some(:declined | :closed)
  })
}

fn only_adds_to_history(before: State, after: State, tx: saved_state.Tx) -> Bool {
  after.history.all_changes(before.history, ((applicant_id, _), old_entry, entry) => {
    written = entry else return not after.applicants.has(applicant_id)
    old_entry is none and written.author_id == tx.user_id
  })
}

fn records_new_names(before: State, after: State) -> Bool {
  after.applicants.all_changes(before.applicants, (id, old_row, row) => {
    old_name = old_row?.profile.name else return true
    new_name = row?.profile.name else return true
    old_name == new_name
      or adds_event(before, after, id, event => event == :renamed(old_name, new_name))
  })
}

// ## The ledger adds up

// The totals go by a pledge's fields, and the other rules by its key, so the two have to agree.
fn pledges_match_keys(before: State, after: State) -> Bool {
  after.pledges.all_changes(before.pledges, ((applicant_id, professor_id, year), _, row) => {
    pledge = row else return true
    pledge.applicant_id == applicant_id
      and pledge.professor_id == professor_id
      and pledge.year == year
  })
}

fn totals_add_up(before: State, after: State) -> Bool {
  after.pledges.totals_match(
    before.pledges,
    key: pledge => (pledge.applicant_id, pledge.year),
    amount: pledge => pledge.amount,
    totals: after.raised_totals,
    totals_before: before.raised_totals,
    total: total => total,
  )
    and after.pledges.totals_match(
      before.pledges,
      key: pledge => (pledge.professor_id, pledge.year),
      amount: pledge => pledge.amount,
      totals: after.spent_totals,
      totals_before: before.spent_totals,
      total: total => total,
    )
}

// ## Pledges stay within funds

fn pledges_rise_within_funds(before: State, after: State) -> Bool {
  after.spent_totals.all_changes(before.spent_totals, (key, old_total, total) => {
    (total else 0) <= (old_total else 0) or (total else 0) <= amount_of(after.funds.get(key), key.0)
  })
}

fn funds_still_cover_pledges(before: State, after: State) -> Bool {
  after.funds.all_changes(before.funds, (key, _, stored) => {
    (after.spent_totals.get(key) else 0) <= amount_of(stored, key.0)
  })
}

// Pledges never exceed funds, so this also keeps anyone who has one from being promoted or removed.
fn only_professors_have_funds(before: State, after: State) -> Bool {
  after.funds.all_changes(
    before.funds,
    ((id, _), _, stored) => stored is none or is_professor(after, id),
  )
    and after.people.all_changes(before.people, (id, _, _) => {
      is_professor(after, id) or not is_professor(before, id) or after.funds.count_under(id) == 0
    })
}

fn is_professor(db: State, id: Str) -> Bool { db.people.get(id)?.role is some(:professor) }

fn amount_of(stored: Private<Dollars>?, professor_id: Str) -> Dollars {
  if stored is some(row) and row.read(private_rows.read_as(professor_id)) is some(amount) {
    amount
  } else {
    0
  }
}

// ## Pledges and plans fit their applicants

// This could be broken by a new pledge, or by changing an applicant's years.
fn pledges_fit_their_years(before: State, after: State) -> Bool {
  after.raised_totals.all_changes(before.raised_totals, ((id, year), old_total, total) => {
    (total else 0) <= (old_total else 0) or after.applicants.get(id)?.terms.has_year(year) == true
  })
    and after.applicants.all_changes(before.applicants, (id, old_row, row) => {
      previous = old_row else return true
      previous.terms.years()
        .all(year => row?.terms.has_year(year) == true or after.raised(id, year) == 0)
    })
}

// This could be broken by a new offer, by raising a cost, or by lowering a pledge. It works the
// answer out for itself, so that it doesn't share a mistake with the code that makes offers.
fn offers_are_covered(before: State, after: State) -> Bool {
  after.applicants.all_changes(before.applicants, (id, old_row, row) => {
    Applicant { terms, stage, .. } = row else return true
    stood_already = old_row is some(it) and it.stage.has_standing_offer() and it.terms == terms
    not stage.has_standing_offer() or stood_already or has_every_year(after, id, terms)
  })
    and after.raised_totals.all_changes(before.raised_totals, ((id, _), old_total, total) => {
      (total else 0) >= (old_total else 0) or not stage_or_closed(after, id).has_standing_offer()
    })
}

// This could be broken by a pledge to someone who is out, or by going out while holding one.
fn frees_money_of_those_out(before: State, after: State) -> Bool {
  after.pledges.all_changes(before.pledges, ((id, _, _), _, pledge) => {
    pledge is none or not stage_or_closed(after, id).is_out()
  })
    and after.applicants.all_changes(before.applicants, (id, old_row, _) => {
      was_out = old_row?.stage.is_out() == true
      was_out or not stage_or_closed(after, id).is_out() or after.pledges.count_under(id) == 0
    })
}

// ## For several of the rules

fn has_every_year(db: State, id: Str, terms: Terms) -> Bool {
  for i, cost in terms.costs {
    if db.raised(id, terms.first_year + i) < cost { return false }
  }

  true
}

// Someone who has been deleted, or not yet entered, counts as closed. The same is true of both:
// they have no offer, and may hold no money.
fn stage_or_closed(db: State, applicant_id: Str) -> Stage {
  db.applicants.get(applicant_id)?.stage else :closed
}

// This change adds such an event to the applicant's history, so one from earlier won't do. A table
// only has `all_changes`, so "some change does" has to be asked as "not all of them fail to".
fn adds_event(before: State, after: State, id: Str, is_wanted: fn(Event) -> Bool) -> Bool {
  not after.history.all_changes(before.history, ((applicant_id, _), _, entry) => {
    not (applicant_id == id and entry is some(added) and is_wanted(added.event))
  })
}
