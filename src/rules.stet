// The tests behind `State.rules` and `State.invariants`. Each reads only the rows that changed.
part of state

fn leaves_records_alone(before: State, after: State) -> Bool {
  after.applicants.all_changes(before.applicants, (_, _, _) => false)
    and after.funds.all_changes(before.funds, (_, _, _) => false)
}

fn changes_only_own_pledges(before: State, after: State, tx: saved_state.Tx) -> Bool {
  is_professor = tx.role < Role.administrator.rank
  after.pledges.all_changes(before.pledges, ((_, professor_id, _), _, pledge) => {
    is_professor
      and professor_id == tx.user_id
      and (pledge?.professor_id else tx.user_id) == tx.user_id
  })
}

fn totals_add_up(before: State, after: State) -> Bool {
  after.pledges.totals_match(
    before.pledges,
    key: pledge => (pledge.applicant_id, pledge.year),
    amount: pledge => pledge.amount,
    totals: after.raised_totals,
    totals_before: before.raised_totals,
    total: total => total,
  )
    and after.pledges.totals_match(
      before.pledges,
      key: pledge => (pledge.professor_id, pledge.year),
      amount: pledge => pledge.amount,
      totals: after.spent_totals,
      totals_before: before.spent_totals,
      total: total => total,
    )
}

// This could be broken by pledging more, or by cutting funds.
fn stays_within_funds(before: State, after: State) -> Bool {
  after.spent_totals.all_changes(before.spent_totals, ((id, year), old_total, total) => {
    (total else 0) <= (old_total else 0) or is_within_funds(after, id, year)
  })
    and after.funds.all_changes(
      before.funds,
      ((id, year), _, _) => is_within_funds(after, id, year),
    )
}

fn is_within_funds(db: State, professor_id: Str, year: Int) -> Bool {
  spent = db.spent(professor_id, year)
  stored = db.funds.get((professor_id, year)) else return spent == 0
  spent <= (stored.read(private_rows.read_as(professor_id)) else 0)
}

// This could be broken by a new pledge, or by changing an applicant's years.
fn pledges_fit_their_years(before: State, after: State) -> Bool {
  after.raised_totals.all_changes(before.raised_totals, ((id, year), old_total, total) => {
    (total else 0) <= (old_total else 0) or after.applicants.get(id)?.terms.has_year(year) == true
  })
    and after.applicants.all_changes(before.applicants, (id, old_row, row) => {
      previous = old_row else return true
      previous.terms.years()
        .all(year => row?.terms.has_year(year) == true or after.raised(id, year) == 0)
    })
}
