// What a student has been paid. No payment is recorded as it's made, so this goes by the calendar,
// and by the administrator's answer as the student goes out of the running.
import calls
import ../share/money { Dollars }
import ../share/stage { Decision }
import ../share/years { academic_year, year_name }
import ./access
import ./access { Viewer }
import ./applicant { Applicant }
import ./state { State, pledge_at }
import ./studentship { Studentship }

// ## Going out of the running

// A student's years that have begun. Nobody else is paid.
pub fn years_maybe_paid(saved: Applicant, now: Moment) -> List<Int> {
  if not saved.is_student() { return [] }
  saved.terms.years().filter(year => year <= academic_year(now))
}

pub fn check_paid_year(saved: Applicant, decision: Decision, now: Moment) {
  claim if succeeds and decision is :decline | :close {
    not saved.is_student() or saved.terms.first_year > academic_year(now)
  }

  claim if succeeds and decision.paid_through() is some(year) {
    saved.is_student() and saved.terms.has_year(year) and year <= academic_year(now)
  }

  (name, choices) = (saved.profile.name, years_maybe_paid(saved, now))
  if decision is :decline | :close and not choices.is_empty() {
    fail calls.invalid("{name}'s first year has begun, so choose the last year that was paid.")
  }

  if decision.paid_through() is some(year) and not choices.has(year) {
    fail calls.invalid("{name} can't have been paid for {year_name(year)}.")
  }
}

// Takes a student's pledges for the years that were paid out of their professors' funds, so that
// the money doesn't come back as free. The caller has to release those pledges in the same change.
pub fn deduct_from_funds(edit db: State, viewer: Viewer, id: Str, paid_through: Int) {
  keys = db.pledges.keys_in(:under(id))
  for done, (_, professor_id, year) in keys {
    invariant db.new_funds_cover_other_pledges(old db, id)
    invariant every who: Text {
      every when: Int {
        if when <= paid_through and keys[..done].has((id, who, when)) {
          db.funds_of(who, when) == (old db).funds_of(who, when) - db.pledged(id, who, when)
        } else {
          db.funds_of(who, when) == (old db).funds_of(who, when)
        }
      }
    }

    if year > paid_through { continue }
    access.check_is_professor(db, professor_id)
    funds = access.funds(db, viewer, professor_id, year)
    if funds < db.spent(professor_id, year) { panic("pledges never exceed funds") }
    db.set_funds(professor_id, year, Dollars(funds - db.pledged(id, professor_id, year)))
  }
}

// ## Releasing the pledge of a professor who has left

// What a release would do with each year that the professor has pledged. The warning, the money and
// the history all go by this.
pub data Release { kept_years: List<Int>, freed_years: List<Int> }

// Returns none if there's nothing to release.
pub fn release_of(
  db: State,
  id: Str,
  saved: Applicant,
  professor_id: Str,
  now: Moment,
) -> Release? {
  claim if result is some(release) {
    every year: Int {
      release.freed_years.has(year) == is_freed(db, id, saved, professor_id, year, now)
    }
  }

  var kept_years = List<Int>(), freed_years = List<Int>()
  for done, year in saved.terms.years() {
    invariant every other: Int {
      freed_years.has(other)
        == (other < saved.terms.first_year + done
          and is_freed(db, id, saved, professor_id, other, now))
    }

    if db.pledged(id, professor_id, year) == 0 { continue }

    // A student's years that are over have been paid.
    is_paid = saved.is_student() and year < academic_year(now)
    if is_paid { kept_years.push(year) } else { freed_years.push(year) }
  }

  if freed_years.is_empty() { none } else { Release { kept_years, freed_years } }
}

// A backer who has left, and has something to release.
pub data Leaver { key professor_id: Text, name: Text, kept_years: List<Int> }

pub fn leavers(db: State, saved: Applicant, studentship: Studentship, now: Moment) -> List<Leaver> {
  studentship.backers.filter(it => it.has_left).filter_map(it => {
    release = try release_of(db, studentship.id, saved, it.professor_id, now)
    Leaver { professor_id: it.professor_id, name: it.name, kept_years: release.kept_years }
  })
}

// ## For the claims

spec fn is_freed(
  db: State,
  id: Str,
  saved: Applicant,
  professor_id: Str,
  year: Int,
  now: Moment,
) -> Bool {
  saved.terms.has_year(year)
    and pledge_at(db, (id, professor_id, year)) > 0
    and not (saved.is_student() and year < academic_year(now))
}
