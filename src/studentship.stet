// An applicant's funding, as the screens show it.
import ../share/backer { Backer }
import ../share/cover { Cover }
import ../share/stage { Stage }
import ../share/status { Status, status_of }
import ../share/years { academic_year }
import ./applicant { Applicant, Terms }
import ./state { State }

pub data Studentship {
  key id: Text,
  name: Text,
  stage: Stage,
  status: Status,
  is_student: Bool,
  covers: List<Cover>,
  backers: List<Backer>,
  revision: Int,
}

pub fn Studentship.new(db: State, id: Str, saved: Applicant) -> Studentship {
  claim result.id == id and result.is_student == saved.is_student()
  claim (result.status is :half_funded | :unfunded)
    == (saved.stage is :open and has_gap(db, id, saved.terms))

  covers = db.covers(id, saved.terms)
  backers = db.backer_ids(id).map(professor_id => read_backer(db, id, saved, professor_id))
  Studentship {
    id,
    name: saved.profile.name,
    stage: saved.stage,
    status: status_of(saved.stage, covers),
    is_student: saved.is_student(),
    covers,
    backers: backers.sorted_by(it => it.name[..]),
    revision: saved.revision,
  }
}

fn read_backer(db: State, id: Str, saved: Applicant, professor_id: Str) -> Backer {
  person = db.people.get(professor_id) else panic("someone who has pledged is never removed")
  amounts = saved.terms.years().map(year => Size(db.pledged(id, professor_id, year)))
  Backer { professor_id, name: person.name, amounts, has_left: person.has_left }
}

pub fn Studentship.backer(self, professor_id: Str) -> read Backer? {
  @backers.first_where(it => it.professor_id == professor_id)
}

// Two applicants may start in different years, so this goes by the year and not by its position.
pub fn Studentship.amount_from(self, backer: Backer, year: Int) -> Size {
  claim has_pledged(self, backer, year, result)

  position = @covers.find_where(cover => cover.year == year) else return 0
  backer.amounts[position]
}

// A student's years that are over have been paid, so releasing a pledge leaves them.
pub fn Studentship.keeps_year(self, year: Int, now: Moment) -> Bool {
  @is_student and year < academic_year(now)
}

// A backer who has left. Releasing their pledge would keep it for `kept_years`.
pub data Leaver { key professor_id: Text, name: Text, kept_years: List<Int> }

// This leaves out anyone with nothing to release.
pub fn Studentship.leavers(self, now: Moment) -> List<Leaver> {
  @backers.filter(it => it.has_left).filter_map(it => @leaver(it, now))
}

fn Studentship.leaver(self, it: Backer, now: Moment) -> Leaver? {
  var kept_years = List<Int>(), has_more = false
  for i, cover in @covers {
    if it.amounts[i] == 0 { continue }
    if @keeps_year(cover.year, now) { kept_years.push(cover.year) } else { has_more = true }
  }

  if has_more {
    Leaver { professor_id: it.professor_id, name: it.name, kept_years }
  } else {
    none
  }
}

// ## For the claims

// By the saved rows, this applicant is in the running with no offer, and some year has a gap.
pub spec fn is_short(db: State, id: Str) -> Bool {
  db.applicants.row(id) is some(saved) and saved.stage is :open and has_gap(db, id, saved.terms)
}

spec fn has_gap(db: State, id: Str, terms: Terms) -> Bool {
  any i in 0..terms.costs.size { db.raised(id, terms.first_year + i) < terms.costs[i] }
}

pub spec fn has_pledged(holder: Studentship, backer: Backer, year: Int, amount: Int) -> Bool {
  amount == 0 or any i in 0..min(holder.covers.size, backer.amounts.size) {
    holder.covers[i].year == year and amount <= backer.amounts[i]
  }
}
