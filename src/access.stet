// Who may see and do what. Queries and mutations get their rows from these functions, and don't
// test the user themselves.
import calls
import server/backend { Staff, Tx, User }
import server/store
import ../share/money { Dollars }
import ./applicant { Applicant }
import ./event { Entry }
import ./plan { Plan }
import ./roles
import ./roles { Role }
import ./state { NoKey, State }
import ./studentship { Studentship, is_short }
import ./tied_up { Move }

// Who is asking. Only this module can make one, so a query can't ask as someone else.
pub check Viewer { pub readonly id: Text, pub readonly role: Role }

pub fn Viewer.of(user: User) -> Viewer { Viewer { id: user.id, role: roles.with_rank(user.role) } }

pub fn Viewer.of_staff(staff: Staff) -> Viewer {
  Viewer { id: staff.id, role: roles.with_rank(staff.role) }
}

// Whoever is making a change, as `State.rules` knows them.
pub fn Viewer.making(tx: Tx) -> Viewer { Viewer { id: tx.user_id, role: roles.with_rank(tx.role) } }

// Everyone who can sign in is in the department, and may read about every applicant.
pub fn applicants(db: State, _user: User) -> List<(Text, Applicant)> {
  db.applicants.all().to_list()
}

pub fn studentships(db: State, user: User) -> List<Studentship> {
  claim every it in result {
    if it.status is :half_funded { is_short(db, it.id) }
  }

  claim every it in result { it.is_student == db.is_student(it.id) }

  applicants(db, user).map(((id, saved)) => Studentship(db, id, saved))
}

pub fn applicant(db: State, id: Str) -> Applicant {
  db.applicants.get(id) else fail calls.not_found("That applicant isn't on the list.")
}

// The open plans, by applicant.
pub fn plans(db: State, _user: User) -> Map<Text, Plan> { db.plans.all().to_map() }

pub fn count_awaiting(db: State, user: User) -> Int {
  db.plans.all().map(row => row.read(plan => plan.awaits(user.id))).count(it => it)
}

// A later plan for the same applicant doesn't pass for this one, even if it has the same moves.
pub fn open_plan(db: State, applicant_id: Str, plan_id: Str) -> Plan {
  if db.plans.get(applicant_id) is some(plan) and plan.id == plan_id { return plan }
  fail calls.invalid("That plan has ended. The applicant's history says how.")
}

// Returns the plan if the viewer is one of its professors.
pub fn plan_to_answer(db: State, viewer: Viewer, applicant_id: Str, plan_id: Str) -> Plan {
  plan = open_plan(db, applicant_id, plan_id)
  if not may_answer(viewer, plan) {
    fail calls.forbidden("Only a professor whose money a plan moves can answer it.")
  }

  plan
}

pub fn may_answer(viewer: Viewer, plan: Plan) -> Bool {
  viewer.role is :professor and plan.asks(viewer.id)
}

pub fn may_propose(viewer: Viewer, moves: [Move]) -> Bool {
  viewer.role is :administrator or moves.any(move => move.professor_id == viewer.id)
}

pub fn may_cancel(viewer: Viewer, plan: Plan) -> Bool {
  viewer.role is :administrator or plan.proposer_id == viewer.id
}

pub fn noes(db: State, _user: User) -> Set<NoKey> {
  claim every key: NoKey { result.has(key) == (db.noes.row(key) is not none) }

  Set.of(db.noes.keys_in(:all))
}

// The noes to moving money to one applicant, with their ids.
pub fn noes_to(db: State, _user: User, applicant_id: Str) -> List<(NoKey, Text)> {
  db.noes.all().under(applicant_id).to_list()
}

// A page of entries with their ids. The newest comes first.
pub fn history(
  db: State,
  _user: User,
  applicant_id: Str,
  cursor: Str,
  limit: Int,
) -> store.Page<(Text, Entry)> {
  claim if succeeds { result.items.size <= max(limit, 1) }

  newest_first = db.history.all().under(applicant_id).reversed()
  newest_first.page(cursor, limit, (key, entry) => some((copy key.1, copy entry)))
}

// Returns the applicant if the viewer may change their own pledge to them.
pub fn applicant_to_back(db: State, viewer: Viewer, id: Str) -> Applicant {
  if viewer.role is not :professor { fail calls.forbidden("Only professors can pledge.") }
  open_applicant(db, id)
}

// Returns the applicant if an administrator may release this professor's pledge to them.
pub fn applicant_to_release(db: State, id: Str, professor_id: Str) -> Applicant {
  if db.people.get(professor_id)?.has_left != true {
    fail calls.forbidden("Only its own professor can withdraw a pledge, unless they have left.")
  }

  open_applicant(db, id)
}

fn open_applicant(db: State, id: Str) -> Applicant {
  saved = applicant(db, id)
  name = saved.profile.name
  if saved.stage.is_out() { fail calls.invalid("{name} is out of the running.") }
  if saved.stage.has_standing_offer() {
    fail calls.invalid("{name} has an offer, so their pledges can't change while it stands.")
  }

  saved
}

pub fn check_owns_pledge(viewer: Viewer, professor_id: Str) {
  if viewer.id != professor_id {
    fail calls.forbidden("Only its own professor can move a pledge.")
  }
}

pub fn check_owns_no(viewer: Viewer, professor_id: Str) {
  if viewer.id != professor_id {
    fail calls.forbidden("Only the professor who said no can take it back.")
  }
}

// A professor's funds for one year, which are only for them and the administrators to see.
pub fn funds(db: State, viewer: Viewer, professor_id: Str, year: Int) -> Dollars {
  claim succeeds == (viewer.id == professor_id or viewer.role is :administrator)

  if viewer.id != professor_id and viewer.role is not :administrator {
    fail calls.forbidden("A professor's funds are private.")
  }

  db.funds_of(professor_id, year)
}

pub fn own_funds(db: State, viewer: Viewer, year: Int) -> Dollars { db.funds_of(viewer.id, year) }

pub fn check_is_professor(db: State, id: Str) {
  person = db.people.get(id) else fail calls.not_found("That person no longer has an account.")
  if person.role is not :professor { fail calls.invalid("Only a professor has funds.") }
}
