// Proves that what a professor is sent doesn't depend on anyone else's funds. Each proof makes a
// call, changes those funds, and makes it again. Nothing calls this code.
import server/backend { Now, Tx, User }
import ../share/money { Dollars }
import ./access
import ./access { Viewer }
import ./account
import ./applicants
import ./board
import ./history
import ./noes
import ./plans
import ./pledges
import ./portfolio
import ./roles { Role }
import ./state { State }
import ./suggestions

// Other funds that a professor might have had for a year, or none if they had never been entered.
pub data Secret { professor_id: Text, year: Int, amount: Dollars? }

fn Secret.put_in(self, edit db: State) { db.set_funds(@professor_id, @year, @amount) }

// This doesn't ask access.stet, or a mistake there would change the rule along with the code.
fn Secret.is_open_to(self, user: User) -> Bool {
  user.id == @professor_id or user.role >= Role.administrator.rank
}

// A refusal could give a secret away too.
type Outcome<T, E> = replied(T) | refused(E)

fn outcome<T, E>(call: fn() -> T fails E) -> Outcome<T, E> {
  :replied(call() catch refusal { return :refused(refusal) })
}

pub type Held = ProofOnly<Bool>

// ## Every query that a professor can call

// If one starts from every studentship, the prover has to be shown first that those stay the same.

pub fn hidden_from_account(secret: Secret, edit db: State, user: User) -> Held fails nothing {
  claim result

  if secret.is_open_to(user) { return proof_only(true) }
  before = outcome(() => account.me(user, db))
  secret.put_in(edit db)
  after = outcome(() => account.me(user, db))
  proof_only(identical(before, after))
}

pub fn hidden_from_applicant(secret: Secret, edit db: State, user: User, now: Now, id: Text) -> Held
    fails nothing {
  claim result

  if secret.is_open_to(user) { return proof_only(true) }
  before = outcome(() => applicants.one(user, db, now, id))
  secret.put_in(edit db)
  after = outcome(() => applicants.one(user, db, now, id))
  proof_only(identical(before, after))
}

pub fn hidden_from_board(secret: Secret, edit db: State, user: User, now: Now) -> Held
    fails nothing {
  claim result

  if secret.is_open_to(user) { return proof_only(true) }
  before = outcome(() => board.list(user, db, now))
  secret.put_in(edit db)
  after = outcome(() => board.list(user, db, now))
  proof_only(identical(before, after))
}

pub fn hidden_from_history(
  secret: Secret,
  edit db: State,
  user: User,
  id: Text,
  cursor: Text,
) -> Held fails nothing {
  claim result

  if secret.is_open_to(user) { return proof_only(true) }
  before = outcome(() => history.list(user, db, id, cursor))
  secret.put_in(edit db)
  after = outcome(() => history.list(user, db, id, cursor))
  proof_only(identical(before, after))
}

pub fn hidden_from_own_pledge(secret: Secret, edit db: State, user: User, id: Text) -> Held
    fails nothing {
  claim result

  if secret.is_open_to(user) { return proof_only(true) }
  before = outcome(() => pledges.mine(user, db, id))
  secret.put_in(edit db)
  after = outcome(() => pledges.mine(user, db, id))
  proof_only(identical(before, after))
}

pub fn hidden_from_portfolio(secret: Secret, edit db: State, user: User, now: Now) -> Held
    fails nothing {
  claim result

  if secret.is_open_to(user) { return proof_only(true) }
  before = outcome(() => portfolio.mine(user, db, now))
  list_before = access.studentships(db, user)
  secret.put_in(edit db)
  list_after = access.studentships(db, user)
  prove identical(list_before, list_after)
  after = outcome(() => portfolio.mine(user, db, now))
  proof_only(identical(before, after))
}

pub fn hidden_from_chances(secret: Secret, edit db: State, user: User) -> Held fails nothing {
  claim result

  if secret.is_open_to(user) { return proof_only(true) }
  before = outcome(() => portfolio.chances(user, db))
  list_before = access.studentships(db, user)
  secret.put_in(edit db)
  list_after = access.studentships(db, user)
  prove identical(list_before, list_after)
  after = outcome(() => portfolio.chances(user, db))
  proof_only(identical(before, after))
}

pub fn hidden_from_suggestions(
  secret: Secret,
  edit db: State,
  user: User,
  with_unbacked: Bool,
  page: Size,
) -> Held fails nothing {
  claim result

  if secret.is_open_to(user) { return proof_only(true) }
  before = outcome(() => suggestions.list(user, db, with_unbacked, page))
  list_before = access.studentships(db, user)
  secret.put_in(edit db)
  list_after = access.studentships(db, user)
  prove identical(list_before, list_after)
  after = outcome(() => suggestions.list(user, db, with_unbacked, page))
  proof_only(identical(before, after))
}

pub fn hidden_from_suggestion(secret: Secret, edit db: State, user: User, id: Text) -> Held
    fails nothing {
  claim result

  if secret.is_open_to(user) { return proof_only(true) }
  before = outcome(() => suggestions.one(user, db, id))
  list_before = access.studentships(db, user)
  secret.put_in(edit db)
  list_after = access.studentships(db, user)
  prove identical(list_before, list_after)
  after = outcome(() => suggestions.one(user, db, id))
  proof_only(identical(before, after))
}

pub fn hidden_from_awaiting(secret: Secret, edit db: State, user: User, page: Size) -> Held
    fails nothing {
  claim result

  if secret.is_open_to(user) { return proof_only(true) }
  before = outcome(() => suggestions.awaiting(user, db, page))
  list_before = access.studentships(db, user)
  secret.put_in(edit db)
  list_after = access.studentships(db, user)
  prove identical(list_before, list_after)
  after = outcome(() => suggestions.awaiting(user, db, page))
  proof_only(identical(before, after))
}

pub fn hidden_from_count(secret: Secret, edit db: State, user: User) -> Held fails nothing {
  claim result

  if secret.is_open_to(user) { return proof_only(true) }
  before = outcome(() => plans.count_awaiting(user, db))
  secret.put_in(edit db)
  after = outcome(() => plans.count_awaiting(user, db))
  proof_only(identical(before, after))
}

pub fn hidden_from_noes(secret: Secret, edit db: State, user: User, id: Text) -> Held
    fails nothing {
  claim result

  if secret.is_open_to(user) { return proof_only(true) }
  before = outcome(() => noes.list(user, db, id))
  secret.put_in(edit db)
  after = outcome(() => noes.list(user, db, id))
  proof_only(identical(before, after))
}

// ## Changes

// Pledging and following a move only read funds through `set_year`. It refuses in the same way, and
// saves the same pledges, whatever anyone else has.
pub fn hidden_from_pledging(
  secret: Secret,
  edit db: State,
  viewer: Viewer,
  id: Text,
  year: Int,
  amount: Dollars,
) -> ProofOnly<Bool> fails nothing {
  claim result

  if viewer.id == secret.professor_id { return proof_only(true) }
  var other = copy db

  // allow(lost-edit): `other` is only for comparing with.
  secret.put_in(edit other)
  first = outcome(() => pledges.set_year(edit db, viewer, id, year, amount))
  second = outcome(() => pledges.set_year(edit other, viewer, id, year, amount))
  proof_only(identical(first, second) and db.differs_only_in_funds(other))
}
