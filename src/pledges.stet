// A professor's own pledges. No call here names a professor, so none can reach another's.
import calls { Edit }
import server/backend { Tx, User }
import ../share/money { Dollars, dollars }
import ../share/year_entry { Part, YearEntry, amounts_for }
import ../share/years { year_name }
import ./access
import ./access { Viewer }
import ./applicant { Terms }
import ./history
import ./state { State }

// `limits` has the most that the professor could pledge to this applicant in each year.
pub data OwnPledge { entries: List<YearEntry>, limits: List<Int> }

fn entries_of(db: State, professor_id: Str, applicant_id: Str, terms: Terms) -> List<YearEntry> {
  terms.years().map(year => YearEntry(year, db.pledged(applicant_id, professor_id, year)))
}

// The viewer's funds for a year, less what they've pledged to other applicants.
fn limit(db: State, viewer: Viewer, applicant_id: Str, year: Int) -> Int {
  elsewhere = db.spent(viewer.id, year) - db.pledged(applicant_id, viewer.id, year)
  access.own_funds(db, viewer, year) - elsewhere
}

export query mine(user: User, db: State, applicant_id: Text) -> OwnPledge {
  terms = access.applicant(db, applicant_id).terms
  OwnPledge {
    entries: entries_of(db, user.id, applicant_id, terms),
    limits: terms.years().map(year => limit(db, Viewer.of(user), applicant_id, year)),
  }
}

// Saves every year of the pledge, or none of them. To withdraw, leave them all blank.
export mutation set(
  _user: User,
  edit db: State,
  edit tx: Tx,
  applicant_id: Text,
  change: Edit<List<YearEntry>>,
) -> List<YearEntry> {
  viewer = Viewer.making(tx)
  terms = access.applicant_to_back(db, viewer, applicant_id).terms
  previous = entries_of(db, viewer.id, applicant_id, terms)
  years = terms.years()
  for i, amount in amounts_for(years, change.over(previous)) {
    invariant db.differs_only_in_pledges(old db, viewer.id, applicant_id, applicant_id)

    set_year(edit db, viewer, applicant_id, years[i], amount)
  }

  saved = entries_of(db, viewer.id, applicant_id, terms)
  if saved != previous {
    parts = saved.map(entry => Part { year: entry.year, amount: entry.amount() })
    history.note(edit db, edit tx, applicant_id, :pledged(parts.filter(part => part.amount > 0)))
  }

  saved
}

// Every change that a professor makes to a pledge comes through here.
pub fn set_year(edit db: State, viewer: Viewer, applicant_id: Str, year: Int, amount: Dollars) {
  terms = access.applicant_to_back(db, viewer, applicant_id).terms
  if not terms.has_year(year) {
    fail calls.invalid("{year_name(year)} isn't one of their years.")
  }

  check_affordable(db, viewer, applicant_id, year, amount)
  db.set_pledge(applicant_id, viewer.id, year, amount)
}

fn check_affordable(db: State, viewer: Viewer, applicant_id: Str, year: Int, amount: Dollars) {
  most = limit(db, viewer, applicant_id, year)
  if amount > most {
    fail calls.invalid(
      "You have {dollars(most)} to give in {year_name(year)}, so you can't pledge {dollars(amount)}."
    )
  }
}
