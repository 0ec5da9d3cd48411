// Where an applicant is on the way to an offer, and what the administrator can record next.
import time { Date }

// `closed` is for someone who withdrew, or whom the department passed over, with no offer out.
pub type Stage = open | offered(reply_by: Date) | accepted | declined | closed

pub fn Stage.has_standing_offer(self) -> Bool { self is :offered(_) | :accepted }
pub fn Stage.is_out(self) -> Bool { self is :declined | :closed }

// `drop_out` is a decline that gives the last year that was paid, or none if nothing was.
// `close_student` closes an application with the same answer.
pub type Decision =
  | offer(reply_by: Date)
  | move_date(reply_by: Date)
  | accept
  | decline
  | drop_out(paid_through: Int?)
  | take_back
  | close
  | close_student(paid_through: Int?)
  | reopen

// Returns none unless the decision marks some year as paid.
pub fn Decision.paid_through(self) -> Int? {
  match self {
    :drop_out(year) | :close_student(year) => year
    else => none
  }
}

// Returns none if the decision makes no sense at this stage.
pub fn Stage.after(self, decision: Decision) -> Stage? {
  // No other decision starts an offer, so none gets round the test that every year is covered.
  claim if result is some(next) and next.has_standing_offer() and not @has_standing_offer() {
    decision is :offer(_)
  }

  match (self, decision) {
    (:open, :offer(day)) | (:offered(_), :move_date(day)) => some(:offered(day))
    (:offered(_), :accept) => some(:accepted)
    (:offered(_) | :accepted, :decline | :drop_out(_)) => some(:declined)
    (:offered(_) | :accepted, :take_back) => some(:open)
    (:open, :close | :close_student(_)) => some(:closed)
    (:declined | :closed, :reopen) => some(:open)
    else => none
  }
}

// Applicants live all over the world, so a day is over only when it has ended everywhere on Earth.
pub fn has_passed(day: Date, now: Moment) -> Bool { day < time.date(now - 12h) }

pub fn Stage.is_overdue(self, now: Moment) -> Bool {
  self is :offered(day) and has_passed(day, now)
}

test "a day has passed at noon UTC on the next" {
  day = Date.parse("2027-04-15") else never
  expect time.parse("2027-04-16T11:59:59Z").map(now => has_passed(day, now)) == false
  expect time.parse("2027-04-16T12:00:00Z").map(now => has_passed(day, now)) == true
}
