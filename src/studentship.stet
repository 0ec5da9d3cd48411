// An applicant's funding, as the screens show it.
import ../share/backer { Backer }
import ../share/cover { Cover }
import ../share/stage { Stage }
import ../share/status { Status, status_of }
import ./applicant { Applicant, Terms }
import ./state { State }

pub data Studentship {
  key id: Text,
  name: Text,
  stage: Stage,
  status: Status,
  is_student: Bool,
  covers: List<Cover>,
  backers: List<Backer>,
  revision: Int,
}

pub fn Studentship.new(db: State, id: Str, saved: Applicant) -> Studentship {
  claim result.id == id and result.is_student == saved.is_student()
  claim (result.status is :half_funded | :unfunded)
    == (saved.stage is :open and has_gap(db, id, saved.terms))

  covers = db.covers(id, saved.terms)
  backers = db.backer_ids(id).map(professor_id => read_backer(db, id, saved, professor_id))
  Studentship {
    id,
    name: saved.profile.name,
    stage: saved.stage,
    status: status_of(saved.stage, covers),
    is_student: saved.is_student(),
    covers,
    backers: backers.sorted_by(it => it.name[..]),
    revision: saved.revision,
  }
}

fn read_backer(db: State, id: Str, saved: Applicant, professor_id: Str) -> Backer {
  person = db.people.get(professor_id) else panic("someone who has pledged is never removed")
  amounts = saved.terms.years().map(year => Size(db.pledged(id, professor_id, year)))
  Backer { professor_id, name: person.name, amounts, has_left: person.has_left }
}

pub fn Studentship.backer(self, professor_id: Str) -> read Backer? {
  @backers.first_where(it => it.professor_id == professor_id)
}

// Two applicants may start in different years, so this goes by the year and not by its position.
pub fn Studentship.amount_from(self, backer: Backer, year: Int) -> Size {
  claim has_pledged(self, backer, year, result)

  position = @covers.find_where(cover => cover.year == year) else return 0
  backer.amounts[position]
}

// ## For the claims

// By the saved rows, this applicant is in the running with no offer, and some year has a gap.
pub spec fn is_short(db: State, id: Str) -> Bool {
  db.applicants.row(id) is some(saved) and saved.stage is :open and has_gap(db, id, saved.terms)
}

spec fn has_gap(db: State, id: Str, terms: Terms) -> Bool {
  any i in 0..terms.costs.size { db.raised(id, terms.first_year + i) < terms.costs[i] }
}

pub spec fn has_pledged(holder: Studentship, backer: Backer, year: Int, amount: Int) -> Bool {
  amount == 0 or any i in 0..min(holder.covers.size, backer.amounts.size) {
    holder.covers[i].year == year and amount <= backer.amounts[i]
  }
}
