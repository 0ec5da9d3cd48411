// Plays generated admissions seasons against the server and against a plain model of the brief. The
// two have to agree on which steps are refused, and on every pledge and stage after each step.
import calls { Edit }
import server/scenarios { TestClient }
import ./account { signed_in }
import ./applicants { details_for, enter }
import ./funds { set_funds }
import ./main { play }
import ./offers { offer, record, shown }
import ./pledges { pledge, pledged, professor }

// There are two professors, two applicants and two years. Amounts are tiny, so that limits are hit.
type Either = Int where 0 <= it <= 1
type Tiny = Int where 0 <= it <= 3

type Step =
  | pledge(who: Either, to: Either, first: Tiny, second: Tiny)
  | fund(who: Either, first: Tiny, second: Tiny)
  | raise_cost(of: Either)
  | offer(Either)
  | accept(Either)
  | decline(Either)
  | take_back(Either)
  | reopen(Either)

type ModelStage = open | offered | accepted | declined

// `pledges` goes by applicant, professor and year.
data Model {
  funds: [[Int; 2]; 2] = [[3, 3], [3, 3]],
  costs: [[Int; 2]; 2] = [[1, 1], [1, 2]],
  pledges: [[[Int; 2]; 2]; 2] = [[[1, 1], [0, 0]], [[0, 0], [1, 1]]],
  stages: [ModelStage; 2] = [:open, :open],
}

// Returns the model after the step, or none if the brief forbids it.
fn Model.after(self, step: Step) -> Model? {
  var next = copy self
  match step {
    :pledge(who, to, first, second) if @stages[to] is :open =>
      next.pledges[to][who] = [first, second]
    :fund(who, first, second) => next.funds[who] = [first, second]
    :raise_cost(of) if @stages[of] is :open | :declined => next.costs[of][0] += 1
    :offer(to) if @stages[to] is :open => next.stages[to] = :offered
    :accept(to) if @stages[to] is :offered => next.stages[to] = :accepted
    :take_back(to) if @stages[to] is :offered | :accepted => next.stages[to] = :open
    :reopen(to) if @stages[to] is :declined => next.stages[to] = :open
    :decline(to) if @stages[to] is :offered | :accepted => {
      next.stages[to] = :declined
      next.pledges[to] = [[0, 0], [0, 0]]
    }
    else => return none
  }

  if next.is_lawful() { next } else { none }
}

fn Model.is_lawful(self) -> Bool {
  for year in 0..2 {
    for i in 0..2 {
      if @pledges[0][i][year] + @pledges[1][i][year] > @funds[i][year] { return false }
      is_short = @pledges[i][0][year] + @pledges[i][1][year] < @costs[i][year]
      if is_short and @stages[i] is :offered | :accepted { return false }
    }
  }

  true
}

data Season { admin: TestClient, professors: List<(TestClient, Text)>, ids: List<Text> }

fn Season.send(self, step: Step, model: Model) {
  match step {
    :pledge(who, to, first, second) => pledge(@professors[who].0, @ids[to], [first, second])
    :fund(who, first, second) => set_funds(@admin, @professors[who].1, [first, second])
    :raise_cost(of) => {
      [first, second] = model.costs[of]
      change = Edit.of(details_for("A", [first, second]), details_for("A", [first + 1, second]))
      _ = @admin.send(Server.applicants.update(@ids[of], change))
    }
    :offer(to) => record(@admin, @ids[to], offer())
    :accept(to) => record(@admin, @ids[to], :accept)
    :decline(to) => record(@admin, @ids[to], :decline)
    :take_back(to) => record(@admin, @ids[to], :take_back)
    :reopen(to) => record(@admin, @ids[to], :reopen)
  }
}

// A broken rule is refused too, but with no explanation, so that doesn't count.
fn Season.accepts(self, step: Step, model: Model) -> Bool {
  @send(step, model) catch calls.CallError(refusal) {
    expect refusal.kind is :invalid
    return false
  }

  true
}

fn Season.expect_like(self, model: Model) {
  for i, id in @ids {
    studentship = shown(@admin, id)
    expect studentship.stage.has_standing_offer() == (model.stages[i] is :offered | :accepted)
    for who in 0..2 {
      expect pledged(@professors[who].0, id) == model.pledges[i][who]
    }

    for year, cover in studentship.covers {
      raised = model.pledges[i][0][year] + model.pledges[i][1][year]
      expect cover.gap() == max(0, model.costs[i][year] - raised)
    }
  }
}

test "the server allows just what the brief does" (steps: List<Step>) with scenarios {
  set_time_limit(5m)
  play(() => {
    admin = signed_in("admin")
    season = Season {
      admin,
      professors: [professor("ann", [3, 3]), professor("bo", [3, 3])],
      ids: [enter(admin, "A", [1, 1]), enter(admin, "A", [1, 2])],
    }

    for i in 0..2 { pledge(season.professors[i].0, season.ids[i], [1, 1]) }

    var model = Model {}
    for step in steps {
      expected = model.after(step)
      expect season.accepts(step, model) == (expected is not none)
      model = expected else model
      season.expect_like(model)
    }
  })
}
