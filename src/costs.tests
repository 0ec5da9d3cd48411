import calls
import server/scenarios { kill, start }
import ./applicant { Profile }
import ./department { Faculty, Intake, costs_with, first_costs, intake, raised_costs, two_rivals }
import ./funds
import ./helpers {
  change_cost, edit_applicant, enter, invited, latest, offer, plan_for, pledge, previewed,
  propose_for, race, record, shown,
}
import ./main { play }

with scenarios

fn Intake.history_sizes(self) -> List<Int> {
  @ids().map(id => Int(@admin.send(Server.history.list(id, "")).happenings.size))
}

fn Intake.rows(self, amount: Int) -> List<Text> {
  @admin.send(Server.costs.preview(2028, amount)).rows
    .map(it => "{it.name} {it.old_cost} {it.new_cost} {it.readiness.name}")
}

// The preview and the save are refused alike, even if the save has the right costs to start from.
fn Intake.expect_refused(self, year: Int, amount: Int, why: Str) {
  expect @admin.send(Server.costs.preview(year, amount)) fails e and e.message == why
  made_up = CostChange { ..previewed(@admin, 2028, 1).value, year, amount }
  expect @admin.send(Server.costs.change(Seen.of(made_up))) fails e and e.message == why
  expect @costs() == first_costs
}

test "a raise is previewed, and then changes that year for those in the running who have it" {
  play(() => {
    dept = intake()
    Intake { admin, ines, uma, kai, .. } = dept
    budgets = admin.send(Server.funds.list())
    expect dept.rows(1_500)
      == ["Ines 40000 41500 lost", "Uma 40000 41500 unchanged", "Kai 42000 43500 unchanged"]
    expect dept.costs() == first_costs and dept.history_sizes() == [2, 2, 2, 2, 1]

    change_cost(admin, 2028, 1_500)
    expect dept.costs() == raised_costs and dept.history_sizes() == [3, 3, 2, 3, 1]
    expect shown(admin, ines).status is :half_funded and shown(admin, uma).status is :ready
    expect shown(admin, ines).covers.map(it => it.gap()) == [0, 1_500]
    expect shown(admin, kai).covers.map(it => it.gap()) == [33_500, 32_000]
    for id in [ines, uma, kai] {
      expect latest(admin, id, 1) == ["Department office changed the costs"]
    }

    expect admin.send(Server.history.list(kai, "")).happenings[0].parts
        .map(it => (it.year, it.amount))
      == [(2028, 43_500), (2029, 42_000)]
    expect admin.send(Server.funds.list()) == budgets
  })
}

test "after a restart, lowering the year again puts every cost back" {
  play(() => {
    dept = intake()
    change_cost(dept.admin, 2028, 1_500)
    kill()
    start([])
    expect dept.rows(-1_500)
      == ["Ines 41500 40000 gained", "Uma 41500 40000 unchanged", "Kai 43500 42000 unchanged"]
    change_cost(dept.admin, 2028, -1_500)
    expect dept.costs() == first_costs
    expect latest(dept.admin, dept.ines, 2).all(it => it == "Department office changed the costs")
  })
}

test "a cost can be raised to $10,000,000, and no further" {
  play(() => {
    dept = intake()
    too_dear = "in 2028–29, and that would take it over $10,000,000."
    dept.expect_refused(2028, 9_958_001, "Kai costs $42,000 {too_dear}")
    dept.expect_refused(2028, Int.max_value(), "Ines costs $40,000 {too_dear}")
    change_cost(dept.admin, 2028, 9_958_000)
    expect dept.costs() == costs_with(9_998_000, 9_998_000, 10_000_000)
  })
}

test "a cost can be lowered to $1, and no further" {
  play(() => {
    dept = intake()
    for amount in [-40_000, Int.min_value()] {
      dept.expect_refused(
        2028,
        amount,
        "Ines costs $40,000 in 2028–29, and that would take it under $1.",
      )
    }

    change_cost(dept.admin, 2028, -39_999)
    expect dept.costs() == costs_with(1, 1, 2_001)
  })
}

test "a change by nothing, to a year that nobody has, or by a professor is refused" {
  play(() => {
    dept = intake()
    dept.expect_refused(2028, 0, "The amount is $0, so no cost would change.")
    for year in [2031, Int.max_value(), Int.min_value()] {
      why = "Nobody would change, since nobody in the running has {year_name(year)}."
      dept.expect_refused(year, 1_500, why)
    }

    raise = Server.costs.change(previewed(dept.admin, 2028, 1_500))
    expect dept.ann.send(Server.costs.preview(2028, 1_500)) fails e and e.kind is :forbidden
    expect dept.ann.send(raise) fails e and e.kind is :forbidden
    expect dept.costs() == first_costs
  })
}

test "of two administrators who save the same raise at the same moment, one is refused" {
  play(() => {
    simulate(only: [], () => {
      dept = intake()
      admins = [dept.admin, invited("Cy", :administrator).0]
      statuses =
        race(admins.map(who => who.new_call(Server.costs.change(previewed(who, 2028, 1_500)))))
      expect statuses.sorted() == [200, 400] and dept.costs() == raised_costs
      author = if statuses[0] == 200 { "Department office" } else { "Cy" }
      expect latest(dept.admin, dept.ines, 2)
        == ["{author} changed the costs", "Ann set their pledge"]
    })
  })
}

type Spoiler = dearer | reopened | entered | closed | offered | swapped

test "a preview can't be saved once it would change other applicants, or start from other costs" {
  spoiler = each(Spoiler.all)
  play(() => {
    dept = intake()
    Intake { admin, ines, tomas, kai, .. } = dept
    seen = previewed(admin, 2028, 1_500)
    match spoiler {
      :dearer => edit_applicant(admin, kai, costs: [42_001, 42_000])
      :reopened => record(admin, tomas, :reopen)
      :entered => _ = enter(admin, "Vik", [40_000, 40_000])
      :closed => record(admin, kai, :close)
      :offered => record(admin, ines, offer())
      :swapped => {
        record(admin, ines, :close)
        record(admin, tomas, :reopen)
      }
    }

    before = (dept.costs(), dept.history_sizes())
    expect admin.send(Server.costs.change(seen)) fails e
      and e.message.starts_with("The applicants or their costs have changed since this preview")
    expect (dept.costs(), dept.history_sizes()) == before
  })
}

test "a preview can still be saved after changes to other costs, names and pledges, which it keeps" {
  play(() => {
    dept = intake()
    Intake { admin, ann, bob, ines, kai, noor, .. } = dept
    seen = previewed(admin, 2028, 1_500)
    edit_applicant(admin, noor, costs: [31_000, 31_000])
    edit_applicant(admin, kai, profile: Profile { name: "Kai Mahoe" }, costs: [42_000, 44_000])
    pledge(bob, kai, [11_000, 11_000], first_year: 2028)
    pledge(ann, ines, [40_000, 41_500])
    admin.send(Server.costs.change(seen))
    expect dept.costs() == raised_costs[..3] + [[43_500, 44_000], [31_000, 31_000]]
    expect shown(admin, kai).name == "Kai Mahoe"
    expect shown(admin, kai).covers.map(it => it.pledged) == [11_000, 11_000]
  })
}

test "someone whose offer stands keeps their cost, and the others change" {
  (has_accepted, amount) = (each(false, true), each(1_500, -1_500))
  play(() => {
    dept = intake()
    Intake { admin, ines, uma, .. } = dept
    record(admin, uma, offer())
    if has_accepted { record(admin, uma, :accept) }
    expect admin.send(Server.costs.preview(2028, amount)).locked == ["Uma"]
    expect admin.send(Server.costs.preview(2029, amount)).locked.is_empty()
    change_cost(admin, 2028, amount)
    expect dept.costs() == costs_with(40_000 + amount, 40_000, 42_000 + amount)

    record(admin, ines, :close)
    expect change_cost(admin, 2027, amount) fails e
      and e.message.ends_with("everyone in the running who has 2027–28 has an offer that stands.")
  })
}

test "an open plan lapses with the change that alters its gap" {
  play(() => {
    Faculty { admin, ann, ines, .. } = two_rivals()
    propose_for(ann, ines)
    change_cost(admin, 2028, 1)
    expect plan_for(ann, ines) is none
    expect latest(ann, ines, 2) == [
      "Department office made a change, and the plan lapsed because the gap for 2028–29 had changed",
      "Department office changed the costs",
    ]
  })
}
