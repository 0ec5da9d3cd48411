// A professor's own funds, and where they've gone.
import fields
import server/backend { Now, User }
import ../share/cover { total_gap }
import ../share/status { Status }
import ./access
import ./access { Viewer }
import ./funds
import ./state { State }
import ./studentship { Studentship }

// `locked` is under offers that stand, and `open` is pledged but could still be withdrawn.
pub data FundsYear { key year: Int, funds: Int, locked: Int, open: Int, free: Int }

// `amounts` has one entry for each of the portfolio's years.
pub data Backed { key id: Text, name: Text, status: Status, amounts: List<Int> }

pub Backed is fields.Fields

pub data Portfolio { years: List<FundsYear>, backed: List<Backed> }

export query mine(user: User, db: State, now: Now) -> Portfolio {
  viewer = Viewer.of(user)
  own = access.studentships(db, user)
    .filter(it => it.backers.any(backer => backer.professor_id == viewer.id))
  years = funds.planning_years(db, now)
    .map(year => funds_year(db, viewer, own, year))
    .filter(year => year.funds > 0)

  backed = own.map(it => Backed {
    id: it.id,
    name: it.name,
    status: it.status,
    amounts: years.map(year => Int(db.pledged(it.id, viewer.id, year.year))),
  })

  // A student who has finished has nothing in any year that's shown.
  Portfolio { years, backed: backed.filter(it => it.amounts.sum() > 0) }
}

fn funds_year(db: State, viewer: Viewer, own: [Studentship], year: Int) -> FundsYear {
  (available, spent) = (access.funds(db, viewer, viewer.id, year), db.spent(viewer.id, year))
  offered = own.filter(it => it.stage.has_standing_offer())
  locked = offered.sum(it => Int(db.pledged(it.id, viewer.id, year)))
  FundsYear { year, funds: available, locked, open: spent - locked, free: available - spent }
}

pub data Chance { key id: Text, name: Text, gap: Int }

// The half-funded applicants whom the professor's free funds would complete.
export query chances(user: User, db: State) -> List<Chance> {
  access.studentships(db, user)
    .filter(it => it.status is :half_funded and could_complete(db, Viewer.of(user), it))
    .map(it => Chance { id: it.id, name: it.name, gap: total_gap(it.covers) })
    .sorted_by(it => it.gap)
}

fn could_complete(db: State, viewer: Viewer, studentship: Studentship) -> Bool {
  studentship.covers.all(cover => {
    cover.gap() <= access.funds(db, viewer, viewer.id, cover.year) - db.spent(viewer.id, cover.year)
  })
}
