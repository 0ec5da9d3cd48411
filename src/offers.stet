// The administrator's record of offers and replies.
import calls { Seen }
import server/backend { Staff, Tx }
import ../share/cover { Cover }
import ../share/money { Dollars, dollars }
import ../share/stage { Decision, has_passed }
import ../share/years { academic_year, year_name }
import ./access
import ./access { Viewer }
import ./applicant { Applicant }
import ./event { Event }
import ./history
import ./state { PledgeKey, State, pledge_at }
import ./studentship { Studentship }

// `seen` has the costs and pledges that the administrator was looking at, so nothing is decided on
// a screen that's out of date.
export mutation decide(
  staff: Staff,
  edit db: State,
  edit tx: Tx,
  seen: Seen<Studentship>,
  decision: Decision,
) {
  // Money that has been paid never comes back as free, and nobody's other funds are touched.
  claim if succeeds {
    every professor_id: Text {
      every year: Int {
        if marks_as_paid(decision, year) {
          free(db, professor_id, year) == free(old db, professor_id, year)
        } else {
          db.funds_of(professor_id, year) == (old db).funds_of(professor_id, year)
        }
      }
    }
  }

  // Each backer's funds for a paid year fall by their whole pledge, surplus included.
  claim if succeeds {
    every professor_id: Text {
      every year: Int {
        if marks_as_paid(decision, year) {
          db.funds_of(professor_id, year) + (old db).pledged(seen.value.id, professor_id, year)
            == (old db).funds_of(professor_id, year)
        }
      }
    }
  }

  // Nobody who may have been paid goes out of the running without that being answered, and only a
  // year that they may have been paid for is taken as the answer.
  claim if succeeds and db.applicants.row(seen.value.id)?.stage.is_out() == true {
    decision is :drop_out(_) | :close_student(_)
      or every year: Int { not may_be_paid(old db, seen.value.id, year, old tx.now) }
  }

  claim if succeeds and decision is :drop_out(some(year)) | :close_student(some(year)) {
    may_be_paid(old db, seen.value.id, year, old tx.now)
  }

  id = seen.value.id
  saved = access.applicant(db, id)
  seen.check_unchanged(Studentship(db, id, saved))
  stage = saved.stage.after(decision) else fail calls.invalid(why_not(saved))
  if stage is :offered(day) and has_passed(day, tx.now) {
    fail calls.invalid("That date has already passed.", field: "reply_by")
  }

  if decision is :offer(_) { check_covered(db.covers(id, saved.terms)) }
  check_paid_year(saved, decision, tx.now)
  db.applicants.put(id, Applicant {
    ..saved,
    stage,
    revision: saved.revision + 1,
    was_student: saved.is_student(),
  })

  if decision.paid_through() is some(last) {
    settle_pledges(edit db, Viewer.of_staff(staff), id, last)
  } else if stage.is_out() {
    db.release_pledges(id)
  }

  history.note(edit db, edit tx, id, :decided(decision))
}

// Someone who has left can't withdraw their own pledge, and an offer shouldn't have to rest on it.
export mutation release_pledge(
  _: Staff,
  edit db: State,
  edit tx: Tx,
  seen: Seen<Studentship>,
  professor_id: Text,
) {
  // That pledge goes for each of their years, except a student's that are over. No other changes.
  claim if succeeds {
    every key: PledgeKey {
      pledge_at(db, key)
        == if key.0 == seen.value.id
            and key.1 == professor_id
            and may_release(old db, key.0, key.2, old tx.now) {
              0
            } else {
              pledge_at(old db, key)
            }
    }
  }

  id = seen.value.id
  saved = access.applicant_to_release(db, id, professor_id)
  studentship = Studentship(db, id, saved)
  seen.check_unchanged(studentship)
  leavers = studentship.leavers(tx.now)
  kept = leavers.first_where(it => it.professor_id == professor_id)?.kept_years
    else fail calls.not_found("There's no such pledge to release.")

  for done, year in saved.terms.years() {
    invariant every key: PledgeKey {
      if key.0 == id
          and key.1 == professor_id
          and key.2 < saved.terms.first_year + done
          and may_release(old db, id, key.2, tx.now) {
        db.pledges.row(key) is none
      } else {
        identical(db.pledges.row(key), (old db).pledges.row(key))
      }
    }

    if not studentship.keeps_year(year, tx.now) { db.set_pledge(id, professor_id, year, 0) }
  }

  event: Event = if kept.is_empty() {
    :released(professor_id)
  } else {
    :released_rest(professor_id, kept)
  }

  history.note(edit db, edit tx, id, event)
}

fn check_covered(covers: [Cover]) {
  claim succeeds == every cover in covers { cover.pledged >= cover.cost }

  short = covers.first_where(cover => cover.gap() > 0) else return
  fail calls.invalid(
    "An offer needs every year covered, and {year_name(short.year)} is {dollars(short.gap())} short."
  )
}

fn check_paid_year(saved: Applicant, decision: Decision, now: Moment) {
  claim if succeeds and decision is :decline | :close {
    not saved.is_student() or saved.terms.first_year > academic_year(now)
  }

  claim if succeeds and decision.paid_through() is some(year) {
    saved.is_student() and saved.terms.has_year(year) and year <= academic_year(now)
  }

  (name, choices) = (saved.profile.name, saved.years_begun(now))
  if decision is :decline | :close and not choices.is_empty() {
    fail calls.invalid("{name}'s first year has begun, so choose the last year that was paid.")
  }

  if decision.paid_through() is some(year) and not choices.has(year) {
    fail calls.invalid("{name} can't have been paid for {year_name(year)}.")
  }
}

// Releases every pledge, and takes those for the years that were paid out of their professors'
// funds.
fn settle_pledges(edit db: State, viewer: Viewer, id: Str, paid_through: Int) {
  claim if succeeds { db.pledges.count_in(:under(id)) == 0 }

  keys = db.pledges.keys_in(:under(id))
  for done, (_, professor_id, year) in keys {
    invariant every key: PledgeKey {
      if key.0 == id and db.pledges.row(key) is not none { keys[done..].has(key) }
    }

    invariant every who: Text {
      every when: Int {
        db.funds_of(who, when) - (old db).funds_of(who, when)
          == if when > paid_through {
            0
          } else {
            db.pledged(id, who, when) - (old db).pledged(id, who, when)
          }
      }
    }

    invariant every who: Text {
      every when: Int {
        db.spent(who, when) - (old db).spent(who, when)
          == db.pledged(id, who, when) - (old db).pledged(id, who, when)
      }
    }

    if year <= paid_through {
      access.check_is_professor(db, professor_id)
      funds = access.funds(db, viewer, professor_id, year)
      if funds < db.spent(professor_id, year) { panic("pledges never exceed funds") }
      db.set_funds(professor_id, year, Dollars(funds - db.pledged(id, professor_id, year)))
    }

    db.set_pledge(id, professor_id, year, 0)
  }
}

fn why_not(saved: Applicant) -> Text {
  reason = match saved.stage {
    :open => "has no offer yet"
    :offered(_) => "has an offer that's waiting for a reply"
    :accepted => "has already accepted"
    :declined | :closed => "is out of the running"
  }

  "That can't be recorded, since {saved.profile.name} {reason}."
}

// ## For the claims

spec fn marks_as_paid(decision: Decision, year: Int) -> Bool {
  decision is :drop_out(some(last)) | :close_student(some(last)) and year <= last
}

spec fn free(db: State, professor_id: Str, year: Int) -> Int {
  db.funds_of(professor_id, year) - db.spent(professor_id, year)
}

// They're a student, and this is one of their years that has begun.
spec fn may_be_paid(db: State, id: Str, year: Int, now: Moment) -> Bool {
  db.applicants.row(id) is some(saved)
    and saved.is_student()
    and saved.terms.has_year(year)
    and year <= academic_year(now)
}

spec fn may_release(db: State, id: Str, year: Int, now: Moment) -> Bool {
  db.applicants.row(id) is some(saved)
    and saved.terms.has_year(year)
    and not (saved.is_student() and year < academic_year(now))
}
