// The steps that scenes are written with. department.tests has whole departments to start from.
//
// A list of amounts is for `first_year` and the years that follow. Scenes begin in the year
// 2026–27, so that's 2027–28 unless it's given.
import calls { Edit, Seen }
import tasks
import test_tabs { BrowserTab, css }
import time { Date }
import server/scenarios {
  Call, Checkpoint, TestClient, anonymous, as_user, becomes_true, checkpoint, last_as_reply,
}
import ../share/money { Dollars }
import ../share/stage { Decision }
import ../share/year_entry { YearEntry }
import ./account
import ./applicant { Applicant, Cost, Line, Name, Paragraph, Profile, Terms }
import ./applicants { Details }
import ./costs { CostChange }
import ./funds
import ./history
import ./noes { No }
import ./offers
import ./open_plan { Ballot, OpenPlan }
import ./people { Account }
import ./plans
import ./pledges
import ./portfolio
import ./reset
import ./roles { Role }
import ./studentship { Studentship }
import ./suggestions
import ./tied_up { Move }

// ## People

pub fn address_of(name: Str) -> Text { "{name.lower_ascii().replace(" ", ".")}@example.com" }

// Returns the code in the newest mail to them, which starts with a link that ends in it.
pub fn mailed_code(name: Str, since: Checkpoint) -> Text {
  to_them: Text = "MAIL {address_of(name)}"
  expect becomes_true(20s, () => not since.outgoing_calls(to_them).is_empty())
  line = copy last_as_reply(since.outgoing_calls(to_them)).body.lines()[0]
  Text(line.cut('#').1 else line)
}

// The settings in `play` add an administrator, who is `signed_in("admin")`.
pub fn signed_in(name: Str) -> TestClient {
  signing_in = Server.account.sign_in(address_of(name), "a-password")
  as_user(name.replace(" ", "-")).with_login(anonymous().post_call(signing_in))
}

// Returns someone whom the admin has invited, and their account's id.
pub fn invited(name: Str, role: Role = :professor) -> (TestClient, Text) {
  (admin, since) = (signed_in("admin"), checkpoint())
  admin.send(Server.people.invite(name, address_of(name), role))
  anonymous().send(Server.reset.set_password(mailed_code(name, since), "a-password"))
  (signed_in(name), id_of(admin, name))
}

pub fn id_of(staff: TestClient, name: Str) -> Text {
  everyone = staff.send(Server.people.list())
  copy (everyone.first_where(it => it.email == address_of(name)) else panic("not listed")).id
}

pub fn seen_account(staff: TestClient, id: Str) -> Seen<Account> {
  everyone = staff.send(Server.people.list())
  person = everyone.first_where(it => it.id == id) else panic("not listed")
  Seen.of(Account { id, revision: person.revision })
}

pub fn change_role(staff: TestClient, id: Str, role: Role) {
  staff.send(Server.people.set_role(seen_account(staff, id), role))
}

pub fn change_disabled(staff: TestClient, id: Str, is_disabled: Bool) {
  staff.send(Server.people.set_disabled(seen_account(staff, id), is_disabled))
}

// ## Funds

// Returns a professor who has these funds from `first_year` on, and their id.
pub fn professor(name: Str, funds: [Dollars], first_year: Int = 2027) -> (TestClient, Text) {
  (client, id) = invited(name)
  set_funds(signed_in("admin"), id, funds, first_year: first_year)
  (client, id)
}

pub fn set_funds(admin: TestClient, professor_id: Str, amounts: [Dollars], first_year: Int = 2027) {
  change = funds_edit(admin, professor_id, amounts, first_year: first_year)
  _ = admin.send(Server.funds.set(professor_id, change))
}

pub fn funds_edit(
  admin: TestClient,
  professor_id: Str,
  amounts: [Dollars],
  first_year: Int = 2027,
) -> Edit<List<YearEntry>> {
  everyone = admin.send(Server.funds.list()).professors
  theirs = everyone.first_where(it => it.professor_id == professor_id) else panic("not listed")
  Edit.of(theirs.entries, from_year(first_year, theirs.entries, amounts))
}

fn from_year(first_year: Int, entries: [YearEntry], amounts: [Dollars]) -> List<YearEntry> {
  entries.map(entry => YearEntry(entry.year, amounts.get(entry.year - first_year) else 0))
}

// A professor's funds for each year that has any.
pub fn own_funds(who: TestClient) -> List<Int> {
  who.send(Server.portfolio.mine()).years.map(it => it.funds)
}

// ## Applicants

// Returns the new applicant's id.
pub fn enter(
  admin: TestClient,
  name: Name,
  costs: List<Cost>,
  first_year: Int = 2027,
  research: Line = "",
  background: Line = "",
  summary: Paragraph = "",
) -> Text {
  details = details_for(name, costs, first_year: first_year)
  profile = Profile { name, research, background, summary }
  admin.send(Server.applicants.add(Details { ..details, profile }))
}

// Changes what's given, and leaves the rest as it is.
pub fn edit_applicant(
  admin: TestClient,
  id: Str,
  profile: Profile? = none,
  costs: List<Cost>? = none,
  first_year: Int? = none,
) {
  was = admin.send(Server.applicants.details(id))
  terms = Terms {
    first_year: first_year else was.terms.first_year,
    costs: costs else was.terms.costs.map(it => Cost(it.dollars)),
  }

  now = Details(Applicant { profile: profile else was.profile, terms })
  _ = admin.send(Server.applicants.update(id, Edit.of(was, now)))
}

pub fn delete_applicant(who: TestClient, id: Str) {
  who.send(Server.applicants.delete(Seen.of(shown(who, id))))
}

pub fn details_for(name: Name, costs: List<Cost>, first_year: Int = 2027) -> Details {
  Details(Applicant { profile: Profile { name }, terms: Terms { first_year, costs } })
}

pub fn shown(who: TestClient, id: Str) -> Studentship {
  copy who.send(Server.applicants.one(id)).studentship
}

pub fn gaps(who: TestClient, id: Str) -> List<Int> {
  shown(who, id).covers.map(cover => Int(cover.gap()))
}

// The newest entries of an applicant's history, as they read on the screen.
pub fn latest(who: TestClient, id: Str, count: Size) -> List<Text> {
  who.send(Server.history.list(id, "")).happenings[..count].map(it => "{it.author} {it.deed}")
}

pub fn change_cost(admin: TestClient, year: Int, amount: Int) {
  admin.send(Server.costs.change(previewed(admin, year, amount)))
}

pub fn previewed(admin: TestClient, year: Int, amount: Int) -> Seen<CostChange> {
  Seen.of(admin.send(Server.costs.preview(year, amount)).change)
}

// ## Pledges

pub fn pledge(who: TestClient, id: Str, amounts: [Dollars], first_year: Int = 2027) {
  _ = who.send(Server.pledges.set(id, pledge_edit(who, id, amounts, first_year: first_year)))
}

pub fn pledge_edit(
  who: TestClient,
  id: Str,
  amounts: [Dollars],
  first_year: Int = 2027,
) -> Edit<List<YearEntry>> {
  entries = who.send(Server.pledges.mine(id)).entries
  Edit.of(entries, from_year(first_year, entries, amounts))
}

pub fn pledged(who: TestClient, id: Str) -> List<Int> {
  who.send(Server.pledges.mine(id)).entries.map(entry => Int(entry.amount()))
}

// Releases the pledge of a professor who has left.
pub fn release(admin: TestClient, name: Str, id: Str) {
  admin.send(Server.offers.release_pledge(Seen.of(shown(admin, id)), id_of(admin, name)))
}

// ## Offers and replies

pub fn record(who: TestClient, id: Str, decision: Decision) {
  who.send(Server.offers.decide(Seen.of(shown(who, id)), decision))
}

pub fn offer() -> Decision { :offer(day("2027-04-15")) }

pub fn day(text: Str) -> Date { Date.parse(text) else panic("not a date") }

// ## Suggestions

// The moves that are shown for an applicant, each as in "Ann from Kai: 6000 6000".
pub fn asked_for(who: TestClient, id: Str) -> List<Text> {
  steps = who.send(Server.suggestions.one(id))?.steps else []
  steps.map(step => {
    Move { professor: name, from, parts, .. } = step.move
    "{name} from {from}: {parts.map(part => Text("{part.amount}")).join(" ")}"
  })
}

pub fn first_move(who: TestClient, id: Str) -> Seen<Move> {
  suggestion = who.send(Server.suggestions.one(id)) else panic("nothing is suggested")
  Seen.of(suggestion.steps[0].move)
}

pub fn seen_moves(who: TestClient, id: Str) -> Seen<List<Move>> {
  suggestion = who.send(Server.suggestions.one(id)) else panic("nothing is suggested")
  Seen.of(suggestion.steps.map(step => copy step.move))
}

// ## Plans and noes

pub fn propose_for(who: TestClient, id: Str) {
  _ = who.send(Server.plans.propose(id, seen_moves(who, id)))
}

pub fn plan_for(who: TestClient, id: Str) -> OpenPlan? {
  who.send(Server.suggestions.one(id))?.plan
}

pub fn ballot(who: TestClient, id: Str) -> Seen<Ballot> {
  Seen.of(plan_for(who, id)?.ballot else panic("there's no plan"))
}

// Returns whether that carried it out.
pub fn agree_to(who: TestClient, id: Str) -> Bool { who.send(Server.plans.agree(ballot(who, id))) }

pub fn withdraw_from(who: TestClient, id: Str) { who.send(Server.plans.withdraw(ballot(who, id))) }

pub fn cancel_plan(who: TestClient, id: Str) {
  who.send(Server.plans.cancel(id, ballot(who, id).value.plan_id))
}

pub fn say_no(who: TestClient, to_id: Str, from_id: Str) {
  who.send(Server.noes.say(to_id, from_id, plan_for(who, to_id)?.ballot.plan_id))
}

pub fn own_no(who: TestClient, to_id: Str) -> Seen<No> {
  Seen.of(who.send(Server.noes.list(to_id)).first_where(it => it.is_own) else panic("none is said"))
}

pub fn take_back_no(who: TestClient, to_id: Str) {
  who.send(Server.noes.take_back(own_no(who, to_id)))
}

pub fn noes_to(who: TestClient, id: Str) -> List<Text> {
  who.send(Server.noes.list(id)).map(it => "{it.professor} from {it.from}")
}

// ## Races

// Sends the calls at the same moment, and returns the status of each. Make them with `new_call`,
// and call this inside `simulate`, which varies their order.
pub fn race(racing: [Call]) -> List<Int> {
  tasks.map_index(racing.size, i => Int(racing[i].send().status()))
}

// ## The page

pub fn sign_in_by_form(tab: BrowserTab, name: Str, password: Str) {
  tab.type("Email", address_of(name))
  tab.type("Password", password)
  tab.click("Sign in")
}

pub fn ask_for(tab: BrowserTab, year: Str, direction: Str, amount: Str) {
  tab.type("Academic year", year)
  tab.type("Raise or lower", direction)
  tab.type("Amount", amount)
  tab.click("Preview")
}

// How much of the bar at a position is filled, in percent.
pub fn fullness(tab: BrowserTab, bars: Str, fills: Str, position: Int) -> Int {
  (bar, fill) = (tab.bounding_boxes(css(bars))[position], tab.bounding_boxes(css(fills))[position])
  (fill.width / bar.width * 100.0).round().to_int_clamped(0, 1_000)
}
