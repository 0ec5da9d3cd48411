// These tests break each rule on purpose. The mutations never do, so nothing else would notice if a
// rule were weakened or removed.
import clock
import time
import ../share/stage { Decision }
import ./applicant { Profile, Terms }

pub fn empty_state() -> State { State {} }

fn costing(cost: applicant.Cost, first_year: Int = 2027) -> Applicant {
  Applicant { profile: Profile { name: "Ines" }, terms: Terms { first_year, costs: [cost, cost] } }
}

// Ines costs 100 in each of two years. Ann and Bo have 150 a year, and Ann has pledged 60 of
// 2027's.
fn department() -> State {
  var db = State {}
  db.applicants.put("ines", costing(100))
  db.people.put(admin(), Person { name: "The office", role: :administrator })
  for id in [ann(), bo()] {
    db.people.put(id, Person { name: "A professor", role: :professor })
    for year in 2027..=2029 { db.funds.put((id, year), Private(id, Dollars(150))) }
  }

  db.set_pledge("ines", ann(), 2027, 60)
  db
}

// Returns the name of the rule that stops `user_id` from making this edit, or else "allowed". The
// accounts are made to match the people afterward.
fn verdict_from(before: State, user_id: Str, make_edit: fn(edit State)) -> Text {
  var after = copy before
  make_edit(edit after)
  judge(user_id, before, after, accounts_like(after))
}

fn verdict(user_id: Str, make_edit: fn(edit State)) -> Text {
  verdict_from(department(), user_id, make_edit)
}

// That's the academic year 2026–27, so Ines's first hasn't begun.
fn in_2026() -> Moment { time.parse("2027-03-01T09:00:00Z") else never }

fn judge(user_id: Str, before: State, after: State, take accounts: members.Members) -> Text {
  role = if user_id == admin() { Role.administrator } else { Role.professor }
  var tx = saved_state.fake_tx(user_id, in_2026(), role.rank)
  tx.members = accounts
  saved_state.run_rules(before, after, edit tx)
  tx.broken_rule.map(broken => Text("{broken.text()}")) else "allowed"
}

// Three accounts, with the roles that `db` gives them. Their ids are the same each time.
fn accounts_like(db: State) -> members.Members {
  with Random = clock.FakeRandom() {
    var tx = saved_state.fake_tx("", Moment.epoch())
    for name in ["admin", "ann", "bo"] {
      id = copy members.add_account(edit tx, name, members.no_password(), database).id
      person = db.people.get(id) else continue
      members.set_role(edit tx, id, person.role.rank, members.allowed_by_app(), database)
      if person.has_left {
        members.disable(edit tx, id, members.allowed_by_app(), database)
      }
    }

    tx.members
  }
}

fn id_of(name: Str) -> Text { accounts_like(State {}).by_name(name)?.id else never }
fn admin() -> Text { id_of("admin") }
fn ann() -> Text { id_of("ann") }
fn bo() -> Text { id_of("bo") }

fn promote(edit db: State, id: Str) {
  _ = db.people.update(id, person => { person.role = :administrator })
  _ = db.funds.remove_range(:under(id))
}

test "only an administrator changes who is in the department" {
  expect verdict(admin(), db => promote(edit db, bo())) == "allowed"
  expect verdict(bo(), db => promote(edit db, bo())).contains("who is in the department")
}

test "each person matches their account" {
  var before = department()
  _ = before.funds.remove_range(:under(bo()))
  var after = copy before
  after.people.put(
    bo(),
    each(
      Person { name: "Bo", role: :professor, has_left: true },
      Person { name: "Bo", role: :administrator },
    ),
  )

  expect judge(admin(), before, after, accounts_like(after)) == "allowed"
  expect judge(admin(), before, after, accounts_like(before)).contains("their account")
  expect judge(each(admin(), bo()), before, before, accounts_like(after)).contains("their account")
}

test "nobody has an account without being listed, or is listed without one" {
  expect verdict(admin(), db => db.people.remove(bo())).contains("their account")
  expect verdict(admin(), db => db.people.put("cy", Person { name: "Cy", role: :professor }))
    .contains("their account")
}

test "only an administrator changes applicants or funds" {
  more = Private(bo(), Dollars(500))
  expect verdict(admin(), db => db.applicants.put("ines", costing(5))) == "allowed"
  expect verdict(admin(), db => db.funds.put((bo(), 2027), more)) == "allowed"
  expect verdict(bo(), db => db.applicants.put("ines", costing(5))).contains("applicants or funds")
  expect verdict(bo(), db => db.funds.put((bo(), 2027), more)).contains("applicants or funds")
}

test "professors change only their own pledges" {
  amount: Dollars = each(0, 10, 90)
  expect verdict(ann(), db => db.set_pledge("ines", ann(), 2027, amount)) == "allowed"
  expect verdict(each(bo(), admin()), db => db.set_pledge("ines", ann(), 2027, amount))
    .contains("their own pledges")
}

test "an administrator can release the pledge of someone who has left, but not change it" {
  var before = department()
  _ = before.people.update(ann(), person => { person.has_left = true })
  expect verdict_from(before, admin(), db => db.release_pledges("ines")) == "allowed"
  expect verdict_from(before, bo(), db => db.release_pledges("ines")).contains("their own")
  expect verdict_from(before, admin(), db => db.set_pledge("ines", ann(), 2027, 90))
    .contains("their own")
}

test "an administrator releases no year of a student's that's over" {
  var before = department()
  before.release_pledges("ines")
  before.applicants.put("ines", costing(100, first_year: 2025))
  for year in 2025..=2026 {
    before.funds.put((ann(), year), Private(ann(), Dollars(150)))
    before.set_pledge("ines", ann(), year, 60)
  }

  _ = before.people.update(ann(), person => { person.has_left = true })
  expect verdict_from(before, admin(), db => db.release_pledges("ines")) == "allowed"
  set_was_student(edit before, true)
  expect verdict_from(before, admin(), db => db.release_pledges("ines")).contains("that's over")
  expect verdict_from(before, admin(), db => db.set_pledge("ines", ann(), 2026, 0)) == "allowed"
}

test "a no is only said or taken back by its professor, or goes with an applicant" {
  var before = department()
  before.applicants.put("kai", Applicant { ..costing(100), stage: :closed })
  key: NoKey = each(("kai", ann(), "ines"), ("ines", ann(), "kai"))
  expect verdict_from(before, ann(), db => db.noes.put(key, "1")) == "allowed"
  expect verdict_from(before, bo(), db => db.noes.put(key, "1")).contains("a no is only")

  before.noes.put(key, "1")
  expect verdict_from(before, ann(), db => db.noes.remove(key)) == "allowed"
  expect verdict_from(before, each(bo(), admin()), db => db.noes.remove(key))
    .contains("a no is only")
  expect verdict_from(before, admin(), db => {
    db.applicants.remove("kai")
    db.noes.remove(key)
  }) == "allowed"
}

test "each total is the sum of its pledges" {
  expect verdict(ann(), db => db.raised_totals.put(("ines", 2027), 100)).contains("each total")
  expect verdict(ann(), db => db.spent_totals.put((ann(), 2027), 0)).contains("each total")
}

test "a pledge is saved under its own key" {
  // The totals go by the row, so they still add up.
  key: PledgeKey = each(("kai", ann(), 2027), ("ines", ann(), 2028))
  var before = department()
  before.applicants.put("kai", costing(100))
  expect verdict_from(before, ann(), db => {
    pledge = db.pledges.get(("ines", ann(), 2027)) else never
    db.pledges.remove(("ines", ann(), 2027))
    db.pledges.put(key, pledge)
  }).contains("its own key")
}

test "nobody's pledges exceed their funds" {
  expect verdict(ann(), db => db.set_pledge("ines", ann(), 2027, 150)) == "allowed"
  expect verdict(ann(), db => db.set_pledge("ines", ann(), 2027, 151)).contains("exceed")
}

test "funds aren't cut below what's pledged" {
  expect verdict(admin(), db => db.funds.put((ann(), 2027), Private(ann(), Dollars(60))))
    == "allowed"
  expect verdict(admin(), db => db.funds.put((ann(), 2027), Private(ann(), Dollars(59))))
    .contains("aren't cut")
  expect verdict(admin(), db => db.funds.remove((ann(), 2027))).contains("aren't cut")
}

test "only a professor has funds" {
  expect verdict(admin(), db => db.funds.put((admin(), 2027), Private(admin(), Dollars(1))))
    .contains("only a professor")
  expect verdict(admin(), db => db.people.put(bo(), Person { name: "Bo", role: :administrator }))
    .contains("only a professor")
  expect verdict(admin(), db => promote(edit db, ann())).contains("aren't cut")
}

test "a pledge is for one of its applicant's years" {
  expect verdict(ann(), db => db.set_pledge("ines", ann(), 2029, 1)).contains("applicant's years")
  expect verdict(ann(), db => db.set_pledge("nobody", ann(), 2027, 1)).contains("applicant's years")
  expect verdict(admin(), db => db.applicants.put("ines", costing(100, first_year: 2028)))
    .contains("applicant's years")
  expect verdict_from(backed(100, stage: :closed), admin(), db => db.applicants.remove("ines"))
    .contains("applicant's years")
}

fn move_to(edit db: State, stage: Stage) {
  _ = db.applicants.update("ines", row => { row.stage = stage })
}

fn offered() -> Stage { :offered(time.date(Moment.epoch())) }

// Ann has pledged all of it, which is `second_year` in 2028.
fn backed(second_year: Dollars, stage: Stage = :open) -> State {
  var db = department()
  db.set_pledge("ines", ann(), 2027, 150)
  db.set_pledge("ines", ann(), 2028, second_year)
  move_to(edit db, stage)
  db
}

test "every year of an offer is covered" {
  expect verdict_from(backed(100), admin(), db => move_to(edit db, offered())) == "allowed"
  expect verdict_from(backed(99), admin(), db => move_to(edit db, offered())).contains("covered")
}

test "an offer's pledges and costs don't change while it stands" {
  before = backed(100, stage: each(offered(), :accepted))
  expect verdict_from(before, ann(), db => db.set_pledge("ines", ann(), 2027, each(0, 149)))
    .contains("while it stands")
  cheaper = Applicant { ..costing(99), stage: offered() }
  expect verdict_from(before, admin(), db => db.applicants.put("ines", cheaper))
    .contains("while it stands")
}

test "a reply follows an offer" {
  expect verdict_from(backed(100), admin(), db => move_to(edit db, each(:accepted, :declined)))
    .contains("follows an offer")
}

fn set_was_student(edit db: State, was_student: Bool, id: Str = "ines") {
  _ = db.applicants.update(id, row => { row.was_student = was_student })
}

test "someone is a student from their acceptance until they're out of the running" {
  (accepted, rule) = (backed(100, stage: :accepted), "is a student from")
  var taken_back = backed(100)
  set_was_student(edit taken_back, true)
  expect verdict_from(accepted, admin(), db => { db = copy taken_back }) == "allowed"
  expect verdict_from(accepted, admin(), db => move_to(edit db, :open)).contains(rule)
  expect verdict_from(taken_back, admin(), db => set_was_student(edit db, false)).contains(rule)
  expect verdict(admin(), db => set_was_student(edit db, true)).contains(rule)

  // Reopening an application doesn't make them one again.
  var closed = copy taken_back
  closed.release_pledges("ines")
  move_to(edit closed, :closed)
  expect verdict_from(closed, admin(), db => move_to(edit db, :open)).contains(rule)
}

test "a student from an earlier release can be marked as one, with no other change" {
  var before = department()
  expect verdict_from(before, "", db => set_was_student(edit db, true)).contains("applicants or")
  entry = Entry { at: Moment.epoch(), author_id: admin(), event: :decided(:accept) }
  before.history.put(("ines", "1"), entry)
  expect verdict_from(before, "", db => set_was_student(edit db, true)) == "allowed"
  cheaper = Applicant { ..costing(99), was_student: true }
  expect verdict_from(before, each<Text>("", bo()), db => db.applicants.put("ines", cheaper))
    .contains("applicants or")
}

fn close_ines(edit db: State, noted_under: Str, decision: Decision) {
  move_to(edit db, :closed)
  db.history.put((noted_under, "1"), Entry {
    at: in_2026(),
    author_id: admin(),
    event: :decided(decision),
  })
}

test "a student who may have been paid only goes out with an answer about that" {
  var before = department()
  before.release_pledges("ines")
  set_was_student(edit before, true)
  expect verdict_from(before, admin(), db => close_ines(edit db, "ines", :close)) == "allowed"

  before.applicants.put("ines", Applicant { ..costing(100, first_year: 2026), was_student: true })
  expect verdict_from(before, admin(), db => close_ines(edit db, "ines", :close_student(none)))
    == "allowed"
  (id, wrong) = each<(Text, Decision)>(("ines", :close), ("kai", :close_student(none)))
  expect verdict_from(before, admin(), db => close_ines(edit db, id, wrong))
    .contains("with an answer")
}

test "someone who is out of the running holds no money" {
  expect verdict(admin(), db => move_to(edit db, :closed)).contains("holds no money")
  expect verdict_from(backed(100, stage: offered()), admin(), db => move_to(edit db, :declined))
    .contains("holds no money")

  var closed = department()
  move_to(edit closed, :closed)
  closed.release_pledges("ines")
  expect verdict(admin(), db => { db = copy closed }) == "allowed"
  expect verdict_from(closed, ann(), db => db.set_pledge("ines", ann(), 2027, 1))
    .contains("holds no money")
}

test "only someone who is out of the running is deleted" {
  var before = department()
  before.release_pledges("ines")
  expect verdict_from(before, admin(), db => db.applicants.remove("ines")).contains("is deleted")
  move_to(edit before, each(:closed, :declined))
  expect verdict_from(before, admin(), db => db.applicants.remove("ines")) == "allowed"
}

test "history is never rewritten, or written in another's name" {
  entry = Entry { at: Moment.epoch(), author_id: ann(), event: :commented("Hello") }
  expect verdict(ann(), db => db.history.put(("ines", "1"), entry)) == "allowed"
  expect verdict(bo(), db => db.history.put(("ines", "1"), entry)).contains("history")

  var before = department()
  before.history.put(("ines", "1"), Entry { ..entry, event: :entered })
  expect verdict_from(before, ann(), db => db.history.put(("ines", "1"), entry)).contains("history")
  expect verdict_from(before, admin(), db => db.history.remove(("ines", "1"))).contains("history")
}

fn rename_ines(edit db: State, noted_under: Str, event: Event) {
  _ = db.applicants.update("ines", row => { row.profile.name = "Tomas" })
  db.history.put((noted_under, "2"), Entry { at: Moment.epoch(), author_id: admin(), event })
}

test "each change of an applicant's name is recorded" {
  // An entry from an earlier change doesn't do for this one.
  var before = department()
  event = Event.renamed("Ines", "Tomas")
  before.history.put(("ines", "1"), Entry { at: Moment.epoch(), author_id: admin(), event })
  expect verdict_from(before, admin(), db => rename_ines(edit db, "ines", event)) == "allowed"

  (id, wrong) = each<(Text, Event)>(
    ("kai", event),
    ("ines", :entered),
    ("ines", :renamed("Tom", "Tomas")),
    ("ines", :renamed("Ines", "Inês")),
  )
  expect verdict_from(before, admin(), db => rename_ines(edit db, id, wrong))
    .contains("name is recorded")
}

// Bo would move all 100 of his first year from Kai, which is all that Ines lacks.
fn with_plan() -> State {
  var db = department()
  db.applicants.put("kai", costing(200))
  db.set_pledge("ines", ann(), 2027, 0)
  db.set_pledge("ines", ann(), 2028, 100)
  db.set_pledge("kai", bo(), 2027, 100)
  takes = Map.of([bo()], id => ((Text("kai"), copy id, 2027), Size(100)))
  db.plans.put("ines", Plan { id: "1", proposer_id: admin(), takes })
  db
}

// `verdict` ends a stale plan before the rules see it, as a real change does. So this asks the
// rule.
fn keeps_plan_possible(make_edit: fn(edit State)) -> Bool {
  var db = with_plan()
  make_edit(edit db)
  lapses.stale_plans(db).is_empty()
}

test "every open plan could be carried out" {
  expect keeps_plan_possible(db => db.set_pledge("kai", bo(), 2027, 101))
  expect not keeps_plan_possible(db => db.set_pledge("kai", bo(), 2027, 99))
  expect not keeps_plan_possible(db => db.set_pledge("ines", ann(), 2027, 1))
  expect keeps_plan_possible(db => db.noes.put(("kai", bo(), "ines"), "1"))
  expect not keeps_plan_possible(db => db.noes.put(("ines", bo(), "kai"), "1"))
  expect not keeps_plan_possible(db => db.applicants.put("ines", costing(101)))
  expect keeps_plan_possible(db => set_was_student(edit db, true))
  expect not keeps_plan_possible(db => set_was_student(edit db, true, id: "kai"))
  expect not keeps_plan_possible(db => {
    _ = db.people.update(bo(), person => { person.has_left = true })
  })
}

// As `with_plan`, but the 100 is 60 of Bo's and 40 of Ann's, and Ann has agreed.
fn with_shared_plan() -> State {
  var db = with_plan()
  db.set_pledge("kai", ann(), 2027, 50)
  _ = db.plans.update("ines", plan => {
    plan.takes[("kai", bo(), 2027)] = 60
    plan.takes[("kai", ann(), 2027)] = 40
    plan.set_answer(ann(), true)
  })

  db
}

fn finish_plan(edit db: State) {
  db.carry_out("ines", db.plans.get("ines") else never)
  db.plans.remove("ines")
}

test "another's pledge only changes when a plan's last professor makes just its moves" {
  (before, rule) = (with_shared_plan(), "their own pledges")
  expect verdict_from(before, bo(), db => finish_plan(edit db)) == "allowed"
  expect verdict_from(before, each(ann(), admin()), db => finish_plan(edit db)).contains(rule)

  // Each of these is one more pledge of Ann's that's left at the wrong amount.
  (id, year, amount, broken) = each<(Text, Int, Dollars, Text)>(
    ("kai", 2027, 0, "all of its money"),
    ("ines", 2027, 41, "nobody's total"),
    ("kai", 2028, 1, "no other money"),
  )
  expect verdict_from(before, bo(), db => {
    finish_plan(edit db)
    db.set_pledge(id, ann(), year, amount)
  }).contains(broken)

  // Bo moves Ann's money, and keeps his own where it was.
  expect verdict_from(before, bo(), db => {
    finish_plan(edit db)
    db.set_pledge("ines", bo(), 2027, 0)
    db.set_pledge("kai", bo(), 2027, 100)
  }).contains("all of its money")

  var dearer = copy before
  dearer.applicants.put("ines", costing(101))
  expect verdict_from(dearer, bo(), db => finish_plan(edit db)).contains("no gap")

  var withdrawn = copy before
  _ = withdrawn.plans.update("ines", plan => plan.set_answer(ann(), false))
  expect verdict_from(withdrawn, bo(), db => finish_plan(edit db)).contains(rule)
}

test "a plan takes nothing from a student, and may complete one" {
  var before = with_shared_plan()
  set_was_student(edit before, true)
  expect verdict_from(before, bo(), db => finish_plan(edit db)) == "allowed"
  set_was_student(edit before, true, id: "kai")
  expect verdict_from(before, bo(), db => finish_plan(edit db)).contains("from a student")
}

fn edit_plan(user_id: Str, make_edit: fn(edit Plan)) -> Text {
  verdict_from(with_shared_plan(), user_id, db => { _ = db.plans.update("ines", make_edit) })
}

test "a plan's moves are fixed, and nobody answers for anyone else" {
  rule = "nobody answers"
  expect edit_plan(ann(), plan => plan.set_answer(ann(), false)) == "allowed"
  expect edit_plan(bo(), plan => plan.set_answer(ann(), false)).contains(rule)
  expect edit_plan(each(ann(), admin()), plan => plan.set_answer(bo(), true)).contains(rule)
  expect edit_plan(bo(), plan => { plan.proposer_id = bo() }).contains(rule)
  expect edit_plan(bo(), plan => {
    plan.takes[("kai", bo(), 2027)] = 50
    plan.takes[("kai", ann(), 2027)] = 50
  }).contains(rule)

  // A new plan can't come with Ann's agreement.
  var before = with_shared_plan()
  before.plans.remove("ines")
  plan = with_shared_plan().plans.get("ines") else never
  expect verdict_from(before, admin(), db => db.plans.put("ines", plan)).contains(rule)
}
