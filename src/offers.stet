// The administrator's record of offers and replies.
import calls { Seen }
import server/backend { Staff, Tx }
import ../share/cover { Cover }
import ../share/money { dollars }
import ../share/stage { Decision, has_passed }
import ../share/years { academic_year, year_name }
import ./access
import ./access { Viewer }
import ./applicant { Applicant }
import ./event { Event }
import ./history
import ./payments
import ./payments { Release }
import ./state { PledgeKey, State, pledge_at }
import ./studentship { Studentship }

// `seen` has the costs and pledges that the administrator was looking at, so nothing is decided on
// a screen that's out of date.
export mutation decide(
  staff: Staff,
  edit db: State,
  edit tx: Tx,
  seen: Seen<Studentship>,
  decision: Decision,
) {
  // Money that has been paid never comes back as free, and nobody's other funds are touched.
  claim if succeeds {
    every professor_id: Text {
      every year: Int {
        if marks_as_paid(decision, year) {
          free(db, professor_id, year) == free(old db, professor_id, year)
        } else {
          db.funds_of(professor_id, year) == (old db).funds_of(professor_id, year)
        }
      }
    }
  }

  // Each backer's funds for a paid year fall by their whole pledge, surplus included.
  claim if succeeds {
    every professor_id: Text {
      every year: Int {
        if marks_as_paid(decision, year) {
          db.funds_of(professor_id, year) + (old db).pledged(seen.value.id, professor_id, year)
            == (old db).funds_of(professor_id, year)
        }
      }
    }
  }

  // Nobody who may have been paid goes out of the running without that being answered, and only a
  // year that they may have been paid for is taken as the answer.
  claim if succeeds and db.applicants.row(seen.value.id)?.stage.is_out() == true {
    decision is :drop_out(_) | :close_student(_)
      or every year: Int { not may_be_paid(old db, seen.value.id, year, old tx.now) }
  }

  claim if succeeds and decision is :drop_out(some(year)) | :close_student(some(year)) {
    may_be_paid(old db, seen.value.id, year, old tx.now)
  }

  id = seen.value.id
  saved = access.applicant(db, id)
  seen.check_unchanged(Studentship(db, id, saved))
  stage = saved.stage.after(decision) else fail calls.invalid(why_not(saved))
  if stage is :offered(day) and has_passed(day, tx.now) {
    fail calls.invalid("That date has already passed.", field: "reply_by")
  }

  if decision is :offer(_) { check_covered(db.covers(id, saved.terms)) }
  payments.check_paid_year(saved, decision, tx.now)
  db.applicants.put(id, saved.at_stage(stage))
  if decision.paid_through() is some(last) {
    payments.deduct_from_funds(edit db, Viewer.of_staff(staff), id, last)
  }

  if stage.is_out() {
    db.release_pledges(id)
    prove every who: Text {
      every year: Int {
        db.spent(who, year) == (old db).spent(who, year) - (old db).pledged(id, who, year)
      }
    }
  }

  history.note(edit db, edit tx, id, :decided(decision))
}

// Someone who has left can't withdraw their own pledge, and an offer shouldn't have to rest on it.
export mutation release_pledge(
  _: Staff,
  edit db: State,
  edit tx: Tx,
  seen: Seen<Studentship>,
  professor_id: Text,
) {
  // That pledge goes for each of their years, except a student's that are over. No other changes.
  claim if succeeds {
    every key: PledgeKey {
      pledge_at(db, key)
        == if key.0 == seen.value.id
            and key.1 == professor_id
            and may_release(old db, key.0, key.2, old tx.now) {
              0
            } else {
              pledge_at(old db, key)
            }
    }
  }

  id = seen.value.id
  saved = access.applicant_to_release(db, id, professor_id)
  seen.check_unchanged(Studentship(db, id, saved))
  Release { kept_years, freed_years } = payments.release_of(db, id, saved, professor_id, tx.now)
    else fail calls.not_found("There's no such pledge to release.")

  for done, year in freed_years {
    invariant every key: PledgeKey {
      if key.0 == id and key.1 == professor_id and freed_years[..done].has(key.2) {
        db.pledges.row(key) is none
      } else {
        identical(db.pledges.row(key), (old db).pledges.row(key))
      }
    }

    db.set_pledge(id, professor_id, year, 0)
  }

  event: Event = if kept_years.is_empty() {
    :released(professor_id)
  } else {
    :released_rest(professor_id, kept_years)
  }

  history.note(edit db, edit tx, id, event)
}

fn check_covered(covers: [Cover]) {
  claim succeeds == every cover in covers { cover.pledged >= cover.cost }

  short = covers.first_where(cover => cover.gap() > 0) else return
  fail calls.invalid(
    "An offer needs every year covered, and {year_name(short.year)} is {dollars(short.gap())} short."
  )
}

fn why_not(saved: Applicant) -> Text {
  reason = match saved.stage {
    :open => "has no offer yet"
    :offered(_) => "has an offer that's waiting for a reply"
    :accepted => "has already accepted"
    :declined | :closed => "is out of the running"
  }

  "That can't be recorded, since {saved.profile.name} {reason}."
}

// ## For the claims

spec fn marks_as_paid(decision: Decision, year: Int) -> Bool {
  decision is :drop_out(some(last)) | :close_student(some(last)) and year <= last
}

spec fn free(db: State, professor_id: Str, year: Int) -> Int {
  db.funds_of(professor_id, year) - db.spent(professor_id, year)
}

// They're a student, and this is one of their years that has begun.
spec fn may_be_paid(db: State, id: Str, year: Int, now: Moment) -> Bool {
  db.applicants.row(id) is some(saved)
    and saved.is_student()
    and saved.terms.has_year(year)
    and year <= academic_year(now)
}

spec fn may_release(db: State, id: Str, year: Int, now: Moment) -> Bool {
  db.applicants.row(id) is some(saved)
    and saved.terms.has_year(year)
    and not (saved.is_student() and year < academic_year(now))
}
