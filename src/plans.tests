import calls { Edit }
import server/scenarios { TestClient }
import ./applicant { Cost }
import ./applicants { details_for, enter }
import ./department { Faculty, two_rivals }
import ./funds { set_funds }
import ./history { latest }
import ./main { play }
import ./offers { record }
import ./people { change_disabled, id_of }
import ./pledges { pledge }
import ./suggestions { OpenPlan, asked_for }

with scenarios

pub fn seen_moves(who: TestClient, id: Str) -> Seen<List<Move>> {
  suggestion = who.send(Server.suggestions.one(id)) else panic("nothing is suggested")
  Seen.of(suggestion.steps.map(step => copy step.move))
}

pub fn propose_for(who: TestClient, id: Str) {
  _ = who.send(Server.plans.propose(id, seen_moves(who, id)))
}

pub fn plan_for(who: TestClient, id: Str) -> OpenPlan? {
  who.send(Server.suggestions.one(id))?.plan
}

pub fn cancel_plan(who: TestClient, id: Str) {
  who.send(Server.plans.cancel(id, plan_for(who, id)?.id else panic("there's no plan")))
}

test "a plan is proposed by someone it names or an administrator, and canceled by either" {
  play(() => {
    Faculty { admin, ann, bob, cy, ines, .. } = two_rivals()
    expect propose_for(cy, ines) fails e and e.kind is :forbidden
    propose_for(ann, ines)
    expect propose_for(admin, ines) fails e
      and e.message == "There's already an open plan for Ines."
    expect cancel_plan(bob, ines) fails e and e.kind is :forbidden

    late = Server.plans.cancel(ines, plan_for(ann, ines)?.id else never)
    cancel_plan(each(ann, admin), ines)
    expect plan_for(ann, ines) is none
    propose_for(admin, ines)
    expect admin.send(late) fails e and e.message.starts_with("That plan has ended.")
    expect latest(cy, ines, 2)[0]
      == "Department office proposed a plan to move money here, which asks Ann, Bob"
    expect latest(cy, ines, 2)[1].ends_with(" canceled the plan")
  })
}

test "a proposal is refused if the suggested moves have changed since they were shown" {
  play(() => {
    Faculty { ann, cy, ines, kai, .. } = two_rivals()
    proposal = Server.plans.propose(ines, seen_moves(ann, ines))
    pledge(cy, kai, [20_000, 20_000])
    expect ann.send(proposal) fails e and e.code == "changed_elsewhere"
    pledge(cy, kai, [27_000, 27_000])
    expect ann.send(proposal) fails e and e.kind is :invalid
    pledge(cy, kai, [5_001, 5_001])
    expect ann.send(proposal) succeeds
  })
}

test "open plans are listed first, even for an applicant who has no pledges" {
  play(() => {
    Faculty { admin, ines, kai, .. } = two_rivals()
    noor = enter(admin, "Noor", [35_000, 35_000])
    expect listed(admin) == [ines, kai]
    propose_for(admin, noor)
    expect listed(admin) == [noor, ines, kai]
    propose_for(admin, kai)
    expect listed(admin) == [kai, noor, ines]
  })
}

fn listed(who: TestClient) -> List<Text> {
  who.send(Server.suggestions.list(false, 0)).suggestions.map(it => copy it.applicant_id)
}

// ## Lapses

type Upset =
  | pledge_to_ines
  | cost_of_ines
  | pledge_to_kai
  | complete_kai
  | close_kai
  | close_ines
  | ann_leaves

table reason_for(upset: Upset) -> Str {
  :pledge_to_ines => "the gap for 2028–29 had changed"
  :cost_of_ines   => "the gap for 2027–28 had changed"
  :pledge_to_kai  => "Ann's pledge to Kai held too little for 2027–28"
  :complete_kai   => "Kai was no longer half-funded"
  :close_kai      => "Kai was no longer half-funded"
  :close_ines     => "this applicant was out of the running"
  :ann_leaves     => "Ann had left"
}

// Makes that change, or undoes it.
fn upset(faculty: Faculty, kind: Upset, is_undoing: Bool) {
  Faculty { admin, ann, cy, dee, ines, kai, .. } = faculty
  extra = if is_undoing { 0 } else { 1 }
  match kind {
    :pledge_to_ines => pledge(dee, ines, [30_000, 30_000 + extra])
    :cost_of_ines => set_terms(admin, ines, [40_000 + extra, 40_000])
    :pledge_to_kai => pledge(ann, kai, [6_000 - extra, 6_000 - extra])
    :complete_kai => pledge(cy, kai, if is_undoing { [5_000, 5_000] } else { [27_000, 27_000] })
    :close_kai => record(admin, kai, if is_undoing { :reopen } else { :close })
    :close_ines => record(admin, ines, if is_undoing { :reopen } else { :close })
    :ann_leaves => change_disabled(admin, id_of(admin, "Ann"), not is_undoing)
  }
}

fn set_terms(admin: TestClient, id: Str, costs: List<Cost>, first_year: Int = 2027) {
  was = admin.send(Server.applicants.details(id))
  now = details_for(was.profile.name, costs, first_year: first_year)
  _ = admin.send(Server.applicants.update(id, Edit.of(was, now)))
}

test "a plan lapses as soon as it couldn't be carried out, says why, and doesn't come back" {
  kind = Upset.all[each(0..Upset.all.size)]
  play(() => {
    faculty = two_rivals()
    Faculty { ann, bob, ines, .. } = faculty
    propose_for(ann, ines)
    upset(faculty, kind, false)
    expect latest(bob, ines, 1)[0].ends_with("the plan lapsed because {reason_for(kind)}")
    expect plan_for(bob, ines) is none
    upset(faculty, kind, true)
    expect plan_for(bob, ines) is none
  })
}

test "a plan lapses if its applicant gains a year, or loses one" {
  (costs, year) = each<(List<Cost>, Text)>(([900, 900, 900, 1], "2030–31"), ([900, 900], "2029–30"))
  play(() => {
    Faculty { admin, ann, kai, .. } = two_rivals()
    set_terms(admin, kai, [40_000, 40_000, 40_000])
    set_funds(admin, id_of(admin, "Ann"), [6_000, 6_000, 6_000])
    pledge(ann, kai, [6_000, 6_000, 6_000])
    noor = enter(admin, "Noor", [900, 900, 900])
    propose_for(admin, noor)
    set_terms(admin, noor, costs)
    expect latest(ann, noor, 1)[0].ends_with("the gap for {year} had changed")
  })
}

test "a plan keeps its moves when a better suggestion comes, and when names change" {
  play(() => {
    Faculty { admin, ann, bob, cy, ines, kai, .. } = two_rivals()
    propose_for(ann, ines)
    pledge(bob, kai, [4_000, 4_000])
    pledge(cy, kai, [20_000, 20_000])
    _ = admin.send(Server.people.rename(id_of(admin, "Ann"), Edit.of("Ann", "Zoe")))
    change_disabled(admin, id_of(admin, "Cy"), true)
    expect plan_for(bob, ines) is not none
      and asked_for(bob, ines) == "Zoe 6000 6000, Bob 4000 4000"
  })
}
