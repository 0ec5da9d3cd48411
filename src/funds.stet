// What each professor has to pledge in each year.
import calls { Edit }
import fields
import server/backend { Now, Staff, Tx }
import ../share/money { Dollars, dollars }
import ../share/year_entry { YearEntry, amounts_for }
import ../share/years { academic_year, year_name }
import ./access
import ./account
import ./state { State }

pub data BudgetYear { key year: Int, funds: Int, spent: Int }

// `entries` is what the administrator's form edits.
pub data Budget {
  key professor_id: Text,
  name: Text,
  years: List<BudgetYear>,
  entries: List<YearEntry>,
}

pub Budget is fields.Fields

pub data Budgets { years: List<Int>, professors: List<Budget> }

const years_ahead = 6

// Funds are shown from this year on, and for every year that an applicant needs, apart from
// those that a student has already completed.
pub fn planning_years(db: State, now: Moment) -> List<Int> {
  this_year = academic_year(now)
  var years = Set.of(List.filled_by(years_ahead + 1, i => this_year + i))
  for saved in db.applicants.all().values() {
    if saved.stage.is_out() { continue }
    for year in saved.terms.years() {
      if year >= this_year or saved.stage is not :accepted { years.add(year) }
    }
  }

  years.keys().sorted()
}

fn budget(db: State, viewer: access.Viewer, professor_id: Str, years: [Int]) -> Budget {
  Budget {
    professor_id,
    name: account.person_name(db, professor_id),
    years: years.map(year => BudgetYear {
      year,
      funds: access.funds(db, viewer, professor_id, year),
      spent: db.spent(professor_id, year),
    }),
    entries: years.map(year => YearEntry(year, access.funds(db, viewer, professor_id, year))),
  }
}

export query list(staff: Staff, db: State, now: Now) -> Budgets {
  (viewer, years) = (access.Viewer.of_staff(staff), planning_years(db, now))
  professors = db.people.all().to_list().filter(((_, person)) => person.role is :professor)
  Budgets { years, professors: professors.map(((id, _)) => budget(db, viewer, id, years)) }
}

export mutation set(
  staff: Staff,
  edit db: State,
  edit tx: Tx,
  professor_id: Text,
  change: Edit<List<YearEntry>>,
) -> List<YearEntry> {
  access.check_is_professor(db, professor_id)
  (viewer, years) = (access.Viewer.of_staff(staff), planning_years(db, tx.now))
  entries = change.over(budget(db, viewer, professor_id, years).entries)
  for i, amount in amounts_for(years, entries) {
    invariant db.new_funds_cover_pledges(old db, professor_id)

    check_covers_pledges(db, professor_id, years[i], amount)
    db.set_funds(professor_id, years[i], amount)
  }

  budget(db, viewer, professor_id, years).entries
}

fn check_covers_pledges(db: State, professor_id: Str, year: Int, amount: Dollars) {
  spent = db.spent(professor_id, year)
  if amount >= spent { return }
  pledged =
    "{account.person_name(db, professor_id)} has pledged {dollars(spent)} for {year_name(year)}"
  fail calls.invalid("{pledged}, so their funds can't be less than that.")
}

// For someone who is no longer a professor.
pub fn remove_all(edit db: State, professor_id: Str) {
  db.erase_funds(professor_id) catch state.StillPledged(_) {
    fail calls.invalid(
      "{account.person_name(db, professor_id)} has pledges, so has to stay a professor."
    )
  }
}
