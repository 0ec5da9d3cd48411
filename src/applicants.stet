// One applicant's details, and the administrator's changes to them.
import calls { Edit, Seen }
import server/backend { Now, Staff, Tx, User }
import ../share/money { Typed, dollars }
import ../share/years { max_years, min_years, year_name }
import ./access
import ./applicant { Applicant, Cost, FirstYear, Profile, Terms }
import ./history
import ./payments { Leaver, leavers, years_maybe_paid }
import ./state { State }
import ./studentship { Studentship }

// What the administrator enters.
pub data Details { profile: Profile, terms: TypedTerms }

pub type TypedCost = Typed where it.dollars > 0, "Enter what this year costs."

pub data TypedTerms { first_year: FirstYear, costs: List<TypedCost> }
  where min_years <= costs.size <= max_years, "A studentship runs for two to eight years."

pub fn Details.new(saved: Applicant) -> Details {
  Terms { first_year, costs } = saved.terms
  typed = costs.map(cost => TypedCost(Typed { dollars: cost }))
  Details { profile: saved.profile, terms: TypedTerms { first_year, costs: typed } }
}

fn TypedTerms.to_terms(self) -> Terms {
  Terms { first_year: @first_year, costs: @costs.map(cost => Cost(cost.dollars)) }
}

// `years_begun` is `years_maybe_paid`, under the name that pages have always been sent.
pub data Dossier {
  profile: Profile,
  studentship: Studentship,
  is_overdue: Bool,
  years_begun: List<Int>,
  leavers: List<Leaver>,
}

export query one(_user: User, db: State, now: Now, id: Text) -> Dossier {
  saved = access.applicant(db, id)
  studentship = Studentship(db, id, saved)
  Dossier {
    profile: saved.profile,
    studentship,
    is_overdue: saved.stage.is_overdue(now),
    years_begun: years_maybe_paid(saved, now),
    leavers: leavers(db, saved, studentship, now),
  }
}

export query details(_: Staff, db: State, id: Text) -> Details { Details(access.applicant(db, id)) }

// Most applicants cost the same, so a new one's form starts from the one who was entered last. A
// change to a year's cost skips those who have an offer or are out, so they're a last resort.
export query latest_terms(_: Staff, db: State) -> TypedTerms? {
  for row in db.applicants.all().reversed() {
    if row.value().stage is :open { return Details(row.value()).terms }
  }

  db.applicants.all().reversed().limit(1).values().first().map(latest => Details(latest).terms)
}

export mutation add(_: Staff, edit db: State, edit tx: Tx, details: Details) -> Text {
  id = tx.new_id()
  db.applicants.insert(id, Applicant { profile: details.profile, terms: details.terms.to_terms() })
  history.note(edit db, edit tx, id, :entered)
  id
}

export mutation update(
  _: Staff,
  edit db: State,
  edit tx: Tx,
  id: Text,
  change: Edit<Details>,
) -> Details {
  saved = access.applicant(db, id)
  Details { profile, terms } = change.over(Details(saved))
  updated = Applicant { ..saved, profile, terms: terms.to_terms() }
  if saved.stage.has_standing_offer() and updated.terms != saved.terms {
    fail calls.invalid("The years and costs can't change while their offer stands.")
  }

  check_keeps_pledged_years(db, id, saved.terms, updated.terms)
  db.applicants.put(id, updated)
  if profile.name != saved.profile.name {
    history.note(edit db, edit tx, id, :renamed(saved.profile.name, profile.name))
  }

  if updated.terms != saved.terms {
    history.note(edit db, edit tx, id, :costed(updated.terms.parts()))
  }

  Details(updated)
}

fn check_keeps_pledged_years(db: State, id: Str, saved: Terms, wanted: Terms) {
  for year in saved.years() {
    raised = db.raised(id, year)
    if raised > 0 and not wanted.has_year(year) {
      pledged = "{dollars(raised)} is pledged for {year_name(year)}"
      fail calls.invalid("{pledged}. That has to be withdrawn before the year can be dropped.")
    }
  }
}

// Erases someone who is out of the running, with their history, so that it isn't kept for ever.
export mutation delete(_: Staff, edit db: State, seen: Seen<Studentship>) {
  id = seen.value.id
  saved = access.applicant(db, id)
  seen.check_unchanged(Studentship(db, id, saved))
  if not saved.stage.is_out() or saved.terms.years().any(year => db.raised(id, year) > 0) {
    fail calls.invalid(
      "Only someone who has declined, or whose application is closed, can be deleted."
    )
  }

  db.applicants.remove(id)
  if db.plans.has(id) {
    panic("a plan lapses when its applicant is out of the running")
  }

  for key in db.noes.keys_in(:all) {
    if key.0 == id or key.2 == id { db.noes.remove(key) }
  }

  for (_, entry_id) in db.history.keys_in(:under(id)) {
    invariant every key: (Text, Text) {
      identical(db.history.row(key), (old db).history.row(key))
        or (key.0 == id and db.history.row(key) is none)
    }

    db.history.remove((id, entry_id))
  }
}
