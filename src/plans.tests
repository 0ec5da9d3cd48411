import calls { Edit }
import server/scenarios { TestClient, kill, start }
import ./applicant { Cost }
import ./department { Faculty, two_rivals }
import ./helpers {
  agree_to, asked_for, ballot, cancel_plan, change_disabled, edit_applicant, enter, first_move,
  id_of, latest, plan_for, pledge, pledged, propose_for, race, record, seen_moves, set_funds, shown,
  withdraw_from,
}
import ./main { play }
import ./people
import ./suggestions

with scenarios

// How many plans await Ann, Bob, Cy and Dee.
fn awaited(faculty: Faculty) -> List<Int> {
  Faculty { ann, bob, cy, dee, .. } = faculty
  [ann, bob, cy, dee].map(who => who.send(Server.plans.count_awaiting()))
}

// The pledges to Ines and to Kai.
fn ledger(faculty: Faculty) -> List<Text> {
  [faculty.ines, faculty.kai].map(id => {
    shown(faculty.admin, id).backers
      .map(it => Text("{it.name} {it.amounts[0]} {it.amounts[1]}"))
      .join(", ")
  })
}

const at_first: List<Text> = ["Dee 30000 30000", "Ann 6000 6000, Bob 7000 7000, Cy 5000 5000"]

const with_ines_ready: List<Text> = [
  "Ann 6000 6000, Bob 4000 4000, Dee 30000 30000",
  "Bob 3000 3000, Cy 5000 5000",
]

test "a plan moves nothing until its last agreement, even after a restart, and then moves it all" {
  play(() => {
    faculty = two_rivals()
    Faculty { ann, bob, cy, ines, kai, .. } = faculty
    propose_for(ann, ines)
    expect ledger(faculty) == at_first and awaited(faculty) == [0, 1, 0, 0]

    kill()
    start([])
    expect agree_to(bob, ines)
    expect ledger(faculty) == with_ines_ready and awaited(faculty) == [0, 0, 0, 0]
    expect shown(cy, ines).status is :ready and shown(cy, ines).stage is :open
    expect latest(cy, ines, 6) == [
      "Bob gave the last agreement, so the plan was carried out",
      "Bob moved their money here from Kai, as part of a plan",
      "Ann moved their money here from Kai, as part of a plan",
      "Bob agreed to the plan",
      "Ann agreed to the plan",
      "Ann proposed a plan to move money here, which asks Ann, Bob",
    ]
    expect latest(cy, kai, 2) == [
      "Bob moved their money to Ines, as part of a plan",
      "Ann moved their money to Ines, as part of a plan",
    ]
    for id in [ines, kai] {
      moves =
        cy.send(Server.history.list(id, "")).happenings.filter(it => it.deed.starts_with("moved"))
      expect moves.flat_map(it => it.parts.map(part => part.amount)) == [4_000, 4_000, 6_000, 6_000]
    }
  })
}

test "only its professors answer a plan, each can withdraw, and a new plan needs new answers" {
  play(() => {
    faculty = two_rivals()
    Faculty { admin, ann, bob, cy, ines, .. } = faculty
    propose_for(admin, ines)
    expect awaited(faculty) == [1, 1, 0, 0]
    expect propose_for(ann, ines) fails e and e.kind is :invalid
    for who in [cy, admin] { expect agree_to(who, ines) fails e and e.kind is :forbidden }

    expect cancel_plan(bob, ines) fails e and e.kind is :forbidden
    expect withdraw_from(ann, ines) fails e and e.message == "You haven't agreed to this plan."

    first_press = Server.plans.agree(ballot(ann, ines))
    expect not ann.send(first_press)
    expect agree_to(ann, ines) fails e and e.message == "You've already agreed to this plan."
    withdraw_from(ann, ines)
    expect latest(cy, ines, 1) == ["Ann withdrew their agreement to the plan"]
    expect not agree_to(bob, ines)
    expect ann.send(first_press) fails e and e.code == "changed_elsewhere"
    expect ledger(faculty) == at_first and awaited(faculty) == [1, 0, 0, 0]

    old_screen = Server.plans.agree(ballot(ann, ines))
    cancel_plan(admin, ines)
    propose_for(admin, ines)
    for call in [old_screen, first_press] {
      expect ann.send(call) fails e and e.message.starts_with("That plan has ended.")
    }

    expect ledger(faculty) == at_first and awaited(faculty) == [1, 1, 0, 0]
  })
}

test "a plan with one professor is carried out as they propose it, and may make another lapse" {
  cost: Cost = each(4_000, 4_001)
  play(() => {
    Faculty { admin, ann, bob, ines, kai, .. } = two_rivals()
    propose_for(ann, ines)
    noor = enter(admin, "Noor", [cost, cost])
    pledge(bob, noor, [1_000, 1_000])
    expect asked_for(bob, noor) == ["Bob from Kai: {cost - 1_000} {cost - 1_000}"]
    expect bob.send(Server.plans.propose(noor, seen_moves(bob, noor)))
    expect shown(bob, noor).status is :ready and pledged(bob, kai) == [8_000 - cost, 8_000 - cost]
    expect (plan_for(bob, ines) is not none) == (cost == 4_000)
  })
}

test "a plan is proposed by someone it names or an administrator, and canceled by either" {
  play(() => {
    Faculty { admin, ann, bob, cy, ines, .. } = two_rivals()
    expect propose_for(cy, ines) fails e and e.kind is :forbidden
    propose_for(ann, ines)
    expect propose_for(admin, ines) fails e
      and e.message == "There's already an open plan for Ines."
    expect cancel_plan(bob, ines) fails e and e.kind is :forbidden

    late = Server.plans.cancel(ines, ballot(ann, ines).value.plan_id)
    cancel_plan(each(ann, admin), ines)
    expect plan_for(ann, ines) is none
    propose_for(admin, ines)
    expect admin.send(late) fails e and e.message.starts_with("That plan has ended.")
    expect latest(cy, ines, 2)[0]
      == "Department office proposed a plan to move money here, which asks Ann, Bob"
    expect latest(cy, ines, 2)[1].ends_with(" canceled the plan")
  })
}

test "a proposal is refused if the suggested moves have changed since they were shown" {
  play(() => {
    Faculty { ann, cy, ines, kai, .. } = two_rivals()
    proposal = Server.plans.propose(ines, seen_moves(ann, ines))
    pledge(cy, kai, [20_000, 20_000])
    expect ann.send(proposal) fails e and e.code == "changed_elsewhere"
    pledge(cy, kai, [27_000, 27_000])
    expect ann.send(proposal) fails e and e.kind is :invalid
    pledge(cy, kai, [5_001, 5_001])
    expect ann.send(proposal) succeeds
  })
}

test "open plans are listed first, even for an applicant who has no pledges" {
  play(() => {
    Faculty { admin, ines, kai, .. } = two_rivals()
    noor = enter(admin, "Noor", [35_000, 35_000])
    expect suggested_ids(admin) == [ines, kai]
    propose_for(admin, noor)
    expect suggested_ids(admin) == [noor, ines, kai]
    propose_for(admin, kai)
    expect suggested_ids(admin) == [kai, noor, ines]
  })
}

fn suggested_ids(who: TestClient) -> List<Text> {
  who.send(Server.suggestions.list(false, 0)).suggestions.map(it => copy it.applicant_id)
}

// ## Lapses

type Upset =
  | pledge_to_ines
  | cost_of_ines
  | pledge_to_kai
  | complete_kai
  | close_kai
  | close_ines
  | ann_leaves

table reason_for(upset: Upset) -> Str {
  :pledge_to_ines => "the gap for 2028–29 had changed"
  :cost_of_ines   => "the gap for 2027–28 had changed"
  :pledge_to_kai  => "Ann's pledge to Kai held too little for 2027–28"
  :complete_kai   => "Kai was no longer half-funded"
  :close_kai      => "Kai was no longer half-funded"
  :close_ines     => "this applicant was out of the running"
  :ann_leaves     => "Ann had left"
}

// Makes that change, or undoes it.
fn upset(faculty: Faculty, kind: Upset, is_undoing: Bool) {
  Faculty { admin, ann, cy, dee, ines, kai, .. } = faculty
  extra = if is_undoing { 0 } else { 1 }
  match kind {
    :pledge_to_ines => pledge(dee, ines, [30_000, 30_000 + extra])
    :cost_of_ines => edit_applicant(admin, ines, costs: [40_000 + extra, 40_000])
    :pledge_to_kai => pledge(ann, kai, [6_000 - extra, 6_000 - extra])
    :complete_kai => pledge(cy, kai, if is_undoing { [5_000, 5_000] } else { [27_000, 27_000] })
    :close_kai => record(admin, kai, if is_undoing { :reopen } else { :close })
    :close_ines => record(admin, ines, if is_undoing { :reopen } else { :close })
    :ann_leaves => change_disabled(admin, id_of(admin, "Ann"), not is_undoing)
  }
}

test "a plan lapses as soon as it couldn't be carried out, says why, and doesn't come back" {
  kind = Upset.all[each(0..Upset.all.size)]
  play(() => {
    faculty = two_rivals()
    Faculty { ann, bob, ines, .. } = faculty
    propose_for(ann, ines)
    agreement = Server.plans.agree(ballot(bob, ines))
    upset(faculty, kind, false)
    expect latest(bob, ines, 1)[0].ends_with("the plan lapsed because {reason_for(kind)}")
    for is_undone in [false, true] {
      if is_undone { upset(faculty, kind, true) }
      expect plan_for(bob, ines) is none and bob.send(Server.plans.count_awaiting()) == 0
      expect bob.send(agreement) fails e and e.message.starts_with("That plan has ended.")
    }
  })
}

test "a plan lapses if its applicant gains a year, or loses one" {
  (costs, year) = each<(List<Cost>, Text)>(([900, 900, 900, 1], "2030–31"), ([900, 900], "2029–30"))
  play(() => {
    Faculty { admin, ann, kai, .. } = two_rivals()
    edit_applicant(admin, kai, costs: [40_000, 40_000, 40_000])
    set_funds(admin, id_of(admin, "Ann"), [6_000, 6_000, 6_000])
    pledge(ann, kai, [6_000, 6_000, 6_000])
    noor = enter(admin, "Noor", [900, 900, 900])
    propose_for(admin, noor)
    edit_applicant(admin, noor, costs: costs)
    expect latest(ann, noor, 1)[0].ends_with("the gap for {year} had changed")
  })
}

test "a plan keeps its moves when a better suggestion comes, and when names change" {
  play(() => {
    Faculty { admin, ann, bob, cy, ines, kai, .. } = two_rivals()
    propose_for(ann, ines)
    pledge(bob, kai, [4_000, 4_000])
    pledge(cy, kai, [20_000, 20_000])
    _ = admin.send(Server.people.rename(id_of(admin, "Ann"), Edit.of("Ann", "Zoe")))
    change_disabled(admin, id_of(admin, "Cy"), true)
    expect plan_for(bob, ines) is not none
      and asked_for(bob, ines) == ["Zoe from Kai: 6000 6000", "Bob from Kai: 4000 4000"]
    expect agree_to(bob, ines) and shown(bob, ines).status is :ready
    expect pledged(ann, ines) == [6_000, 6_000] and pledged(bob, ines) == [4_000, 4_000]
  })
}

test "a suggested move can still be made alone, and the plan then lapses" {
  play(() => {
    Faculty { admin, ann, ines, .. } = two_rivals()
    move = first_move(ann, ines)
    propose_for(admin, ines)
    ann.send(Server.suggestions.make_move(move))
    expect plan_for(ann, ines) is none and asked_for(ann, ines) == ["Bob from Kai: 4000 4000"]
  })
}

// ## Races

test "of two plans that draw on each other's applicants, one is carried out and the other lapses" {
  play(() => {
    simulate(only: [], () => {
      faculty = two_rivals()
      Faculty { admin, ann, bob, dee, ines, kai, .. } = faculty
      propose_for(ann, ines)
      propose_for(admin, kai)
      saved = race([
        bob.new_call(Server.plans.agree(ballot(bob, ines))),
        dee.new_call(Server.plans.agree(ballot(dee, kai))),
      ]).map(status => status == 200)

      with_kai_ready: List<Text> = [
        "Dee 8000 8000",
        "Ann 6000 6000, Bob 7000 7000, Cy 5000 5000, Dee 22000 22000",
      ]
      expect saved[0] != saved[1] and awaited(faculty) == [0, 0, 0, 0]
      expect ledger(faculty) == if saved[0] { with_ines_ready } else { with_kai_ready }
      expect latest(admin, if saved[0] { kai } else { ines }, 1)[0].contains("the plan lapsed")
    })
  })
}

test "two professors who agree at the same moment carry out their plan once" {
  play(() => {
    simulate(only: [], () => {
      faculty = two_rivals()
      Faculty { admin, ann, bob, ines, .. } = faculty
      propose_for(admin, ines)
      expect race([ann, bob].map(who => who.new_call(Server.plans.agree(ballot(who, ines)))))
        == [200, 200]
      expect ledger(faculty) == with_ines_ready
    })
  })
}

test "a withdrawal that races the last agreement either stops the plan or is refused" {
  play(() => {
    simulate(only: [], () => {
      faculty = two_rivals()
      Faculty { ann, bob, ines, .. } = faculty
      propose_for(ann, ines)
      statuses = race([
        ann.new_call(Server.plans.withdraw(ballot(ann, ines))),
        bob.new_call(Server.plans.agree(ballot(bob, ines))),
      ])

      expect statuses[1] == 200
      expect ledger(faculty) == if statuses[0] == 200 { at_first } else { with_ines_ready }
    })
  })
}
