// What's saved about an applicant. A form shows the message that follows each `where`.
import ../share/money { Dollars }
import ../share/stage { Stage }
import ../share/year_entry { Part }
import ../share/years { max_years, min_years }

pub type Name = Text
  where not it.is_blank() and it.char_count() <= 100, "Enter a name of up to 100 characters."

pub type Line = Text where it.char_count() <= 200, "Keep this to 200 characters."
pub type Paragraph = Text where it.char_count() <= 2_000, "Keep this to 2,000 characters."

pub data Profile { name: Name, research: Line = "", background: Line = "", summary: Paragraph = "" }

pub type FirstYear = Int where 2_000 <= it <= 2_200, "Choose a year from 2000 to 2200."
pub type Cost = Dollars where it > 0

// The years of support that an offer would promise. `costs` has one entry for each, in order.
pub data Terms { first_year: FirstYear, costs: List<Cost> }
  where min_years <= costs.size <= max_years

pub fn Terms.years(self) -> List<Int> { List.filled_by(@costs.size, i => @first_year + i) }

pub fn Terms.parts(self) -> List<Part> {
  List.filled_by(@costs.size, i => Part { year: @first_year + i, amount: @costs[i] })
}

pub fn Terms.has_year(self, year: Int) -> Bool { @first_year <= year < @first_year + @costs.size }

pub fn Terms.cost_in(self, year: Int) -> Cost {
  require @has_year(year)

  @costs[year - @first_year]
}

// `revision` counts the decisions, so that a stage that's returned to doesn't pass for the old one.
//
// Ask `is_student`, and never `was_student`, which is one decision behind. It says whether they
// were a student just before the latest, so it's false of a student who has just accepted, and true
// of someone who has just gone out of the running. In both cases the stage has the answer. It only
// matters once an accepted offer has been taken back, which the stage doesn't show.
pub data Applicant {
  profile: Profile,
  terms: Terms,
  stage: Stage = :open,
  revision: Int = 0,
  was_student: Bool = false,
}

// Someone is a student from their acceptance until they're next out of the running, whatever
// becomes of the offer.
pub fn Applicant.is_student(self) -> Bool {
  @stage is :accepted or (@was_student and not @stage.is_out())
}

// The applicant after a decision that takes them to that stage.
pub fn Applicant.at_stage(self, stage: Stage) -> Applicant {
  Applicant { ..self, stage, revision: @revision + 1, was_student: @is_student() }
}
