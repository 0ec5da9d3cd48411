// A professor's own funds, and where they've gone. Each query reads its rows first, and works on
// them apart from the State, which is what lets privacy.stet prove that it shows nobody else's.
import fields
import server/backend { Now, User }
import ../share/cover { total_gap }
import ../share/status { Status }
import ./access
import ./access { Viewer }
import ./funds { BudgetYear }
import ./state { State }
import ./studentship { Studentship }

// `locked` is under offers that stand, and `open` is pledged but could still be withdrawn.
pub data FundsYear { key year: Int, funds: Int, locked: Int, open: Int, free: Int }

// `amounts` has one entry for each of the portfolio's years.
pub data Backed { key id: Text, name: Text, status: Status, amounts: List<Int> }

pub Backed is fields.Fields

pub data Portfolio { years: List<FundsYear>, backed: List<Backed> }

export query mine(user: User, db: State, now: Now) -> Portfolio {
  viewer = Viewer.of(user)
  budget = funds.planning_years(db, now).map(year => own_budget(db, viewer, year))
  portfolio_of(viewer.id, budget, access.studentships(db, user))
}

fn own_budget(db: State, viewer: Viewer, year: Int) -> BudgetYear {
  BudgetYear { year, funds: access.own_funds(db, viewer, year), spent: db.spent(viewer.id, year) }
}

fn portfolio_of(professor_id: Str, budget: [BudgetYear], everyone: [Studentship]) -> Portfolio {
  own = everyone.filter(it => it.backers.any(backer => backer.professor_id == professor_id))
  years = budget.filter(year => year.funds > 0).map(year => funds_year(professor_id, own, year))
  backed = own.map(it => Backed {
    id: it.id,
    name: it.name,
    status: it.status,
    amounts: years.map(year => pledged(it, professor_id, year.year)),
  })

  // A student who has finished has nothing in any year that's shown.
  Portfolio { years, backed: backed.filter(it => it.amounts.sum() > 0) }
}

fn funds_year(professor_id: Str, own: [Studentship], budget: BudgetYear) -> FundsYear {
  BudgetYear { year, funds: available, spent } = budget
  offered = own.filter(it => it.stage.has_standing_offer())
  locked = offered.sum(it => pledged(it, professor_id, year))
  FundsYear { year, funds: available, locked, open: spent - locked, free: available - spent }
}

fn pledged(studentship: Studentship, professor_id: Str, year: Int) -> Int {
  backer = studentship.backer(professor_id) else return 0
  studentship.amount_from(backer, year)
}

pub data Chance { key id: Text, name: Text, gap: Int }

// The half-funded applicants whom the professor's free funds would complete.
export query chances(user: User, db: State) -> List<Chance> {
  (viewer, everyone) = (Viewer.of(user), access.studentships(db, user))
  chances_with(years_of(everyone).map(year => own_budget(db, viewer, year)), everyone)
}

fn years_of(everyone: [Studentship]) -> List<Int> {
  Set.of(everyone.flat_map(it => it.covers.map(cover => cover.year))).keys()
}

fn chances_with(budget: [BudgetYear], everyone: [Studentship]) -> List<Chance> {
  everyone
    .filter(it => it.status is :half_funded and could_complete(budget, it))
    .map(it => Chance { id: it.id, name: it.name, gap: total_gap(it.covers) })
    .sorted_by(it => it.gap)
}

fn could_complete(budget: [BudgetYear], studentship: Studentship) -> Bool {
  studentship.covers.all(cover => {
    budget.any(it => it.year == cover.year and cover.gap() <= it.funds - it.spent)
  })
}
