// Plays admissions seasons against the server and against the model in model.tests. The two have to
// agree on which steps are refused and how, and after each step on every applicant, every
// suggestion, plan and no, all funds, and the costs that a new applicant would start from.
import calls { Edit, Seen }
import server/scenarios { TestClient, wait }
import ../share/backer { Backer }
import ../share/cover { Cover }
import ../share/money { Dollars }
import ../share/stage { Decision, Stage }
import ../share/status { Status }
import ../share/year_entry { Part, YearEntry }
import ./applicant { Cost }
import ./applicants { Details }
import ./costs { CostChange, Readiness }
import ./helpers {
  change_disabled, change_role, day, details_for, plan_for, pledge, pledged, professor, shown,
  signed_in,
}
import ./main { play }
import ./model { Candidate, Course, Model, News, Outline, Rise, Shift, Step, Who, Whom, Year }
import ./noes { No }
import ./open_plan { Ballot }
import ./roles { Role }
import ./studentship { Studentship }
import ./suggestions
import ./tied_up { Move }

with scenarios

// Random steps seldom hit on a suggested move, a plan, a release just after its professor has left,
// or a reply to an offer. So the other kinds of turn aim at those.
type Turn =
  | take_steps([Step; 3])
  | follow_advice(choice: u8)
  | propose_all(by: Who?)
  | meet_a_move(choice: u8, reply: Reply)
  | retire(who: Who, from: Whom)
  | advance(of: Whom, path: PathNumber)

type Reply = agree | withdraw | say_no | say_no_and_relent

type PathNumber = Int where 0 <= it < paths.size

// The ways from open to each stage, for an applicant and for a student.
const paths: List<List<News>> = [
  [],
  [:offer],
  [:offer, :accept],
  [:offer, :decline],
  [:offer, :accept, :drop_out(0)],
  [:close],
  [:offer, :accept, :take_back],
  [:offer, :accept, :take_back, :offer],
  [:offer, :accept, :take_back, :close_student(0)],
]

type Turns = List<Turn> where it.size <= 24

test "the server allows just what the brief does" (turns: Turns) {
  set_time_limit(5m)
  play(() => {
    var season = Season()
    for turn in turns {
      for step in steps_of(turn, season.model) { _ = season.play(step) }
    }
  })
}

fn steps_of(turn: Turn, now: Model) -> List<Step> {
  match turn {
    :take_steps(steps) => steps.map(step => copy step)
    :follow_advice(choice) => {
      shifts = [0, 1, 2].flat_map(to => now.advice(to))
      if shifts.is_empty() { [] } else { [:move(shifts[Int(choice) % shifts.size])] }
    }
    :propose_all(by) => [0, 1, 2].map(to => Step.propose(by, to))
    :meet_a_move(choice, reply) => {
      shifts = [0, 1, 2].flat_map(to => now.shown_for(to))
      if shifts.is_empty() { return [] }
      Shift { who, from, to, .. } = shifts[Int(choice) % shifts.size]
      match reply {
        :agree => [:answer(who, to, true)]
        :withdraw => [:answer(who, to, true), :answer(who, to, false)]
        :say_no => [:say_no(who, from, to)]
        :say_no_and_relent => [:say_no(who, from, to), :take_back_no(who, from, to)]
      }
    }
    :retire(who, from) => [:set_left(who, true), :release(who, from), :set_left(who, false)]
    :advance(of, path) => paths[path].map(news => Step.record(of, news))
  }
}

test "each step that an applicant's stage decides is tried at every stage" {
  set_time_limit(5m)
  (path, is_year_one) = (paths[each(0..paths.size)], each(false, true))
  step = each<Step>(
    :record(0, :offer),
    :record(0, :accept),
    :record(0, :decline),
    :record(0, :drop_out(none)),
    :record(0, :drop_out(0)),
    :record(0, :drop_out(1)),
    :record(0, :take_back),
    :record(0, :close),
    :record(0, :close_student(none)),
    :record(0, :close_student(0)),
    :record(0, :close_student(1)),
    :record(0, :reopen),
    :pledge(1, 0, [1, 0, 0]),
    :set_course(0, Outline { start: 0, prices: (1, 1, 1) }),
    :change_cost(0, 1),
    :release(0, 0),
    :delete(0),
  )

  play(() => {
    var season = Season()
    for news in path { expect season.play(:record(0, news)) == "saved" }

    if is_year_one { expect season.play(:begin_year_one) == "saved" }
    expect season.play(:set_left(0, true)) == "saved"
    _ = season.play(step)
  })
}

// A generated season may get few of its steps accepted, so these make sure of each kind.
test "a season in which applicants are deferred, closed and deleted" {
  (deferred, longer) =
    (Outline { start: 1, prices: (2, 2, 0) }, Outline { start: 0, prices: (1, 1, 1) })
  expect_season([
    (:set_course(1, deferred), "invalid"),
    (:pledge(1, 1, [0, 1, 2]), "saved"),
    (:set_course(1, deferred), "saved"),
    (:record(1, :offer), "saved"),
    (:set_course(1, longer), "invalid"),
    (:record(1, :close), "invalid"),
    (:fund(1, [0, 2, 2, 0]), "invalid"),
    (:delete(2), "invalid"),
    (:record(2, :close), "saved"),
    (:fund(1, [0, 2, 2, 0]), "saved"),
    (:delete(2), "saved"),
    (:record(2, :reopen), "not_found"),
    (:pledge(0, 2, [1, 1, 0]), "not_found"),
    (:set_course(0, longer), "saved"),
    (:record(0, :offer), "invalid"),
  ])
}

test "a season in which one professor leaves and returns, and another is promoted" {
  expect_season([
    (:release(0, 1), "forbidden"),
    (:record(0, :offer), "saved"),
    (:set_left(0, true), "saved"),
    (:pledge(0, 1, [0, 0, 0]), "signed_out"),
    (:release(0, 0), "invalid"),
    (:release(1, 1), "forbidden"),
    (:release(0, 1), "saved"),
    (:release(0, 1), "not_found"),
    (:record(0, :take_back), "saved"),
    (:set_left(0, false), "saved"),
    (:release(0, 0), "forbidden"),
    (:set_promoted(0, true), "invalid"),
    (:pledge(0, 0, [0, 0, 0]), "saved"),
    (:set_promoted(0, true), "saved"),
    (:fund(0, [1, 1, 1, 1]), "invalid"),
    (:pledge(0, 0, [1, 0, 0]), "forbidden"),
    (:set_promoted(0, false), "saved"),
    (:pledge(0, 0, [1, 0, 0]), "invalid"),
  ])
}

test "a season in which money is moved between applicants who start in different years" {
  to_third = Shift { who: 1, from: 1, to: 2, amounts: [0, 0, 1, 0] }
  expect_season([
    (:move(Shift { who: 0, from: 0, to: 2, amounts: [0, 1, 0, 0] }), "invalid"),
    (:move(Shift { ..to_third, amounts: [1, 0, 0, 0] }), "changed_elsewhere"),
    (:set_left(0, true), "saved"),
    (:move(to_third), "invalid"),
    (:set_left(0, false), "saved"),
    (:fund(1, [1, 1, 2, 0]), "saved"),
    (:move(to_third), "saved"),
    (:move(to_third), "invalid"),
    (:record(2, :offer), "invalid"),
    (:move(Shift { who: 0, from: 1, to: 2, amounts: [0, 1, 0, 0] }), "saved"),
    (:record(2, :offer), "saved"),
  ])
}

test "a season in which a pledge that's drawn on first turns out not to be needed" {
  expect_season([
    (:pledge(0, 0, [0, 1, 0]), "saved"),
    (:pledge(0, 1, [0, 0, 0]), "saved"),
    (:pledge(1, 1, [0, 2, 1]), "saved"),
    (:pledge(1, 2, [0, 0, 0]), "saved"),
    (:pledge(0, 2, [0, 0, 0]), "saved"),
    (:pledge(0, 1, [0, 0, 1]), "saved"),
    (:move(Shift { who: 0, from: 0, to: 2, amounts: [0, 1, 0, 0] }), "invalid"),
    (:move(Shift { who: 1, from: 1, to: 2, amounts: [0, 2, 1, 0] }), "saved"),
  ])
}

test "a season in which one student drops out, and another declines before their first year" {
  expect_season([
    (:pledge(1, 0, [2, 1, 0]), "saved"),
    (:pledge(0, 2, [1, 1, 0]), "saved"),
    (:record(0, :offer), "saved"),
    (:record(0, :accept), "saved"),
    (:record(2, :offer), "saved"),
    (:record(2, :accept), "saved"),
    (:record(2, :drop_out(1)), "invalid"),
    (:record(2, :drop_out(0)), "invalid"),
    (:record(2, :decline), "saved"),
    (:set_left(1, true), "saved"),
    (:record(0, :decline), "invalid"),
    (:record(0, :drop_out(0)), "saved"),
    (:set_left(1, false), "saved"),
    (:record(0, :reopen), "saved"),
    (:pledge(1, 0, [2, 0, 0]), "invalid"),
    (:pledge(1, 0, [1, 3, 0]), "saved"),
    (:fund(1, [4, 4, 4, 4]), "saved"),
    (:pledge(1, 0, [3, 3, 0]), "saved"),
  ])
}

test "a season in which a student who is short is completed, and is never drawn on" {
  expect_season([
    (:record(0, :offer), "saved"),
    (:record(0, :accept), "saved"),
    (:record(0, :take_back), "saved"),
    (:pledge(0, 0, [0, 1, 0]), "saved"),
    (:pledge(0, 1, [0, 0, 0]), "saved"),
    (:move(Shift { who: 0, from: 0, to: 2, amounts: [0, 1, 0, 0] }), "invalid"),
    (:propose(none, 2), "invalid"),
    (:propose(1, 0), "saved"),
    (:record(0, :offer), "saved"),
  ])
}

test "a season in which plans are proposed, answered, turned down and carried out" {
  expect_season([
    (:propose(none, 0), "invalid"),
    (:propose(0, 1), "forbidden"),
    (:propose(1, 2), "saved"),
    (:propose(none, 2), "invalid"),
    (:cancel(0, 2), "forbidden"),
    (:answer(1, 2, false), "saved"),
    (:answer(0, 2, true), "saved"),
    (:say_no(1, 1, 2), "saved"),
    (:answer(1, 2, true), "invalid"),
    (:propose(none, 2), "invalid"),
    (:take_back_no(0, 1, 2), "invalid"),
    (:take_back_no(1, 1, 2), "saved"),
    (:propose(none, 1), "saved"),
    (:propose(0, 2), "saved"),
    (:answer(0, 1, true), "forbidden"),
    (:answer(1, 2, true), "saved"),
    (:answer(1, 1, true), "invalid"),
    (:record(2, :offer), "saved"),
  ])
}

test "a season in which a year's cost is changed for everyone" {
  expect_season([
    (:change_cost(1, 0), "invalid"),
    (:change_cost(3, 1), "invalid"),
    (:change_cost(1, -1), "invalid"),
    (:propose(none, 2), "saved"),
    (:change_cost(0, 2), "saved"),
    (:change_cost(0, -2), "saved"),
    (:record(0, :offer), "saved"),
    (:change_cost(1, -1), "saved"),
    (:answer(0, 2, true), "invalid"),
    (:change_cost(2, -1), "saved"),
    (:record(1, :close), "saved"),
    (:change_cost(0, 1), "invalid"),
    (:change_cost(2, 2), "saved"),
    (:record(2, :offer), "invalid"),
  ])
}

// The second applicant's plan is the second professor's alone, and the third's needs them both.
test "two open plans meet any steps, and those that are left can be carried out" (
  steps: [Step; 4],
) {
  set_time_limit(5m)
  play(() => {
    var season = Season()
    for to in [1, 2] { expect season.play(:propose(none, to)) == "saved" }

    for step in steps { _ = season.play(step) }

    for to in [2, 1] {
      for who in 0..2 {
        is_awaited = season.model.candidates[to].pact?.awaits(who) == true
        expect not is_awaited or season.play(:answer(who, to, true)) == "saved"
      }
    }
  })
}

fn expect_season(script: [(Step, Str)]) {
  play(() => {
    var season = Season()
    for (step, outcome) in script { expect (step, season.play(step)) == (step, Text(outcome)) }
  })
}

// ## Playing a season

const year_zero = 2026
const reply_by = "2028-04-15"
const professor_names: List<Text> = ["ann", "bo"]

// `model` is what the server should be holding now.
data Season {
  admin: TestClient,
  professors: List<(TestClient, Text)>,
  ids: List<Text>,
  model: Model,
}

fn Season.new() -> Season {
  (admin, start) = (signed_in("admin"), Model())
  professors = professor_names.map(name => professor(name, [4, 4, 4, 4], first_year: year_zero))
  ids = start.candidates.map(it => admin.send(Server.applicants.add(details_of(it.course))))
  for to, candidate in start.candidates {
    for who, amounts in candidate.pledges {
      pledge(professors[who].0, ids[to], amounts.map(it => Dollars(it)), first_year: year_zero)
    }
  }

  Season { admin, professors, ids, model: start }
}

// Takes a step in both, and returns "saved" or the kind of refusal. A broken rule is refused too,
// but as the server's own fault, which the model never expects.
fn Season.play(edit self, step: Step) -> Text {
  var outcome: Text = "saved", expected: Text = "saved"
  @send(step) catch calls.CallError(refusal) {
    outcome = if refusal.code == "changed_elsewhere" {
      "changed_elsewhere"
    } else {
      refusal.kind.name
    }
  }

  @model = @model.after(step) catch refusal {
    expected = refusal.name
    copy @model
  }

  expect outcome == expected
  @expect_like_model()
  outcome
}

// Each call is made up from the model, so it's the mutation that refuses, and not a query before
// it.
fn Season.send(edit self, step: Step) {
  match step {
    :pledge(who, to, amounts) => {
      Candidate { course, pledges: held, .. } = @model.candidates[to]
      was = course.years().map(year => YearEntry(year_zero + year, held[who][year]))
      now = course.years().map(year => YearEntry(year_zero + year, amounts[year - course.start]))
      _ = @professors[who].0.send(Server.pledges.set(@ids[to], Edit.of(was, now)))
    }
    :fund(who, amounts) => {
      was = @funds_form(@model.professors[who].funds)
      now = @funds_form(amounts.map(it => Int(it)))
      _ = @admin.send(Server.funds.set(@professors[who].1, Edit.of(was, now)))
    }
    :set_course(of, outline) => {
      change = Edit.of(details_of(@model.candidates[of].course), details_of(outline.course()))
      _ = @admin.send(Server.applicants.update(@ids[of], change))
    }
    :change_cost(year, by) => {
      @expect_preview(year, by)
      old_costs = @model.repriced(year)
        .map(of => (copy @ids[of], Cost(@model.candidates[of].course.cost(year))))
      @admin.send(Server.costs.change(Seen.of(CostChange {
        year: year_zero + year,
        amount: by,
        old_costs,
      })))
    }
    :record(of, news) => @admin.send(Server.offers.decide(Seen.of(@expected(of)), decision(news)))
    :delete(of) => @admin.send(Server.applicants.delete(Seen.of(@expected(of))))
    :set_left(who, has_left) => {
      change_disabled(@admin, @professors[who].1, has_left)
      if not has_left { @professors[who].0 = signed_in(professor_names[who]) }
    }
    :set_promoted(who, is_promoted) => {
      role: Role = if is_promoted { :administrator } else { :professor }
      change_role(@admin, @professors[who].1, role)
    }
    :release(who, from) =>
      @admin.send(Server.offers.release_pledge(Seen.of(@expected(from)), @professors[who].1))
    :move(shift) =>
      @professors[shift.who].0.send(Server.suggestions.make_move(Seen.of(@move(shift))))
    :propose(by, to) => {
      moves = Seen.of(@model.advice(to).map(shift => @move(shift)))
      _ = @client(by).send(Server.plans.propose(@ids[to], moves))
    }
    :answer(who, to, true) => {
      _ = @client(who).send(Server.plans.agree(Seen.of(@ballot(who, to))))
    }
    :answer(who, to, false) => @client(who).send(Server.plans.withdraw(Seen.of(@ballot(who, to))))
    :cancel(by, to) => @client(by).send(Server.plans.cancel(@ids[to], @ballot(by, to).plan_id))
    :say_no(who, from, to) => @client(who).send(Server.noes.say(@ids[to], @ids[from], none))
    :take_back_no(who, from, to) =>
      @client(who).send(Server.noes.take_back(Seen.of(@no(who, from, to))))
    :begin_year_one => if @model.this_year == 0 { @wait_for_september() }
  }
}

// Everyone's session has ended by then.
fn Season.wait_for_september(edit self) {
  wait(24h * 184)
  @admin = signed_in("admin")
  for who, name in professor_names {
    if not @model.professors[who].has_left { @professors[who].0 = signed_in(name) }
  }
}

// The preview has to show what the model does on saving, and be refused when that is.
fn Season.expect_preview(self, year: Year, by: Rise) {
  preview = Server.costs.preview(year_zero + year, by)
  next = @model.after(:change_cost(year, by)) catch _ {
    expect @admin.send(preview) fails e and e.kind is :invalid
    return
  }

  expect @admin.send(preview).rows.map(it => (copy it.id, it.old_cost, it.new_cost, it.readiness))
    == @model.repriced(year).map(of => {
      (before, after) = (@model.candidates[of], next.candidates[of])
      mark = readiness(before.whole_gap() == 0, after.whole_gap() == 0)
      (copy @ids[of], before.course.cost(year), after.course.cost(year), mark)
    })
}

table readiness(was_ready: Bool, is_ready: Bool) -> Readiness {
  true  | false => :lost
  false | true  => :gained
  _     | _     => :unchanged
}

fn Season.client(self, by: Who?) -> TestClient {
  if by is some(who) { @professors[who].0 } else { @admin }
}

// The server chooses the ids of plans and noes, so these two ask it, and else make one up.
fn Season.ballot(self, by: Who?, to: Whom) -> Ballot {
  plan_for(@client(by), @ids[to])?.ballot
    else Ballot { applicant_id: @ids[to], plan_id: "", revision: 0 }
}

fn Season.no(self, who: Who, from: Whom, to: Whom) -> No {
  (professor_id, from_id, to_id) = (@professors[who].1, @ids[from], @ids[to])
  said = @admin.send(Server.noes.list(to_id))
  id = said.first_where(it => it.professor_id == professor_id and it.from_id == from_id)?.id else ""
  No { id, professor_id, professor: professor_names[who], from_id, from: "A", to_id, is_own: true }
}

fn Season.expect_like_model(self) {
  for of, candidate in @model.candidates {
    expect @admin.send(Server.noes.list(@ids[of]))
        .map(it => (copy it.professor_id, copy it.from_id))
      == candidate.noes.map(((who, from)) => (copy @professors[who].1, copy @ids[from]))
    if candidate.standing is :deleted {
      expect shown(@admin, @ids[of]) fails e and e.kind is :not_found
      continue
    }

    expect shown(@admin, @ids[of]) == @expected(of)
    suggestion = @admin.send(Server.suggestions.one(@ids[of]))
    suggested = suggestion?.steps else []
    expect suggested.map(it => copy it.move) == @model.shown_for(of).map(shift => @move(shift))
    expect suggestion?.plan?.parties.map(it => (copy it.name, it.has_agreed)).sorted()
      == candidate.pact.map(pact => {
        [0, 1]
          .filter(who => pact.asks(who))
          .map(who => (copy professor_names[who], pact.agreed[who]))
      })

    for who, amounts in candidate.pledges {
      if @model.professors[who].has_left { continue }
      expect pledged(@professors[who].0, @ids[of])
        == candidate.course.years().map(year => amounts[year])
    }
  }

  expect @admin.send(Server.applicants.latest_terms())
    == @model.template().map(course => copy details_of(course).terms)

  advised = [0, 1, 2].filter(of => not @model.shown_for(of).is_empty())
  listed = @admin.send(Server.suggestions.list(true, 0)).suggestions
  expect listed.map(it => copy it.applicant_id)
    == advised
      .sorted_by(of => (@model.candidates[of].pact is none, @model.candidates[of].whole_gap()))
      .map(of => copy @ids[of])

  budgets = @admin.send(Server.funds.list()).professors
  for who, modeled in @model.professors {
    expect modeled.has_left
      or @client(who).send(Server.plans.count_awaiting())
        == @model.candidates.count(it => it.pact?.awaits(who) == true)
    theirs = budgets.filter(it => it.professor_id == @professors[who].1)
    expect theirs.is_empty() == modeled.is_promoted
    if modeled.is_promoted { continue }
    years = theirs.flat_map(it => it.years.filter(one => 0 <= one.year - year_zero < 4))
    expect years.map(it => (it.funds, it.spent))
      == @model.funds_years()
        .filter(year => year < 4)
        .map(year => (modeled.funds[year], @model.spent(who, year)))
  }
}

// ## The model's values, as the server writes them

fn Season.expected(self, of: Int) -> Studentship {
  candidate = @model.candidates[of]
  years = candidate.course.years()
  covers = years.map(year => Cover {
    year: year_zero + year,
    cost: candidate.course.cost(year),
    pledged: candidate.raised(year),
  })

  backers = [0, 1].filter(who => candidate.pledges[who].sum() > 0).map(who => Backer {
    professor_id: @professors[who].1,
    name: professor_names[who],
    amounts: years.map(year => Size(candidate.pledges[who][year])),
    has_left: @model.professors[who].has_left,
  })

  (stage, status) = stage_and_status(candidate)
  Studentship {
    id: @ids[of],
    name: "A",
    stage,
    status,
    is_student: candidate.is_student,
    covers,
    backers,
    revision: candidate.decisions,
  }
}

fn Season.move(self, shift: Shift) -> Move {
  parts = List.filled_by(4, year => Part { year: year_zero + year, amount: shift.amounts[year] })
  Move {
    professor_id: @professors[shift.who].1,
    professor: professor_names[shift.who],
    from_id: @ids[shift.from],
    from: "A",
    to_id: @ids[shift.to],
    parts: parts.filter(part => part.amount > 0),
  }
}

fn stage_and_status(candidate: Candidate) -> (Stage, Status) {
  match candidate.standing {
    :open if candidate.whole_gap() == 0 => (:open, :ready)
    :open if candidate.pledges == [[0; 4]; 2] => (:open, :unfunded)
    :open => (:open, :half_funded)
    :offered => (:offered(day(reply_by)), :offered)
    :accepted => (:accepted, :accepted)
    :declined => (:declined, :declined)
    :closed | :deleted => (:closed, :closed)
  }
}

// The form goes on past the model's last year.
fn Season.funds_form(self, amounts: [Int]) -> List<YearEntry> {
  @model.funds_years().map(year => YearEntry(year_zero + year, amounts.get(year) else 0))
}

fn details_of(course: Course) -> Details {
  details_for("A", course.costs().map(it => Cost(it)), first_year: year_zero + course.start)
}

table decision(news: News) -> Decision {
  :offer               => :offer(day(reply_by))
  :accept              => :accept
  :decline             => :decline
  :drop_out(year)      => :drop_out(year.map(it => year_zero + it))
  :take_back           => :take_back
  :close               => :close
  :close_student(year) => :close_student(year.map(it => year_zero + it))
  :reopen              => :reopen
}
