import calls { ExportCall, Seen }
import server/access_test { Customer }
import server/scenarios { TestClient, anonymous }
import server/two_worlds
import ../share/money { Dollars }
import ./applicants
import ./costs
import ./funds
import ./helpers {
  address_of, agree_to, cancel_plan, change_cost, change_disabled, change_role, delete_applicant,
  edit_applicant, enter, first_move, funds_edit, id_of, invited, latest, offer, pledge, pledge_edit,
  previewed, professor, propose_for, record, release, say_no, seen_account, set_funds, shown,
  signed_in, take_back_no, withdraw_from,
}
import ./main { play }
import ./offers
import ./people
import ./pledges
import ./suggestions

with scenarios

// This finds each export by itself, and fails if a professor can see or change what's another's, or
// use what's only for administrators. What the whole department shares is listed, and the other
// tests check that one professor's pledge leaves another's alone.
test "each route keeps users apart" {
  set_time_limit(5m)
  access_test.run(play, set_up_users, [
    :shared("/_calls/reset/*"),
    :shared("/_calls/board/list"),
    :shared("/_calls/applicants/one"),
    :shared("/_calls/history/*"),
    :shared("/_calls/noes/list"),
    :shared_reply("/_calls/plans/count_awaiting"),
    :shared("/_calls/pledges/mine"),
    :shared("/_calls/pledges/set"),
    :shared_reply("/_calls/portfolio/chances"),
    :shared_reply("/_calls/suggestions/awaiting"),
    :shared("/_calls/suggestions/list"),
    :shared("/_calls/suggestions/one"),
  ])
}

// These only work once, so the test above can't send them again as someone else.
test "only an administrator who is signed in sets funds or costs, disables, decides, releases or deletes" {
  play(() => {
    (admin, (ann, ann_id), (bo, _)) = (signed_in("admin"), professor("ann", [50]), invited("bo"))
    (signed_out, _) = invited("cy", :administrator)
    expect signed_out.post("/_calls/sign_out", "").status() == 204
    (disabled, disabled_id) = invited("di", :administrator)
    change_disabled(admin, disabled_id, true)
    (demoted, demoted_id) = invited("ed", :administrator)
    change_role(admin, demoted_id, :professor)
    others = [bo, demoted, signed_out, disabled, anonymous()]

    noor = enter(admin, "Noor", [90, 90])
    pledge(ann, noor, [50])
    expect_only_for(admin, others, Server.funds.set(ann_id, funds_edit(admin, ann_id, [60])))
    expect_only_for(admin, others, Server.costs.change(previewed(admin, 2027, 5)))
    expect_only_for(admin, others, Server.people.set_disabled(seen_account(admin, ann_id), true))
    expect_only_for(
      admin,
      others,
      Server.offers.release_pledge(Seen.of(shown(admin, noor)), ann_id),
    )
    expect_only_for(admin, others, Server.offers.decide(Seen.of(shown(admin, noor)), :close))
    expect_only_for(admin, others, Server.applicants.delete(Seen.of(shown(admin, noor))))
  })
}

// The administrator goes last, which shows that the call was good, and that nobody else's was
// saved.
fn expect_only_for<T: Owned>(admin: TestClient, others: [TestClient], call: ExportCall<T>) {
  expect others.map(it => it.post_call(call).status()) == [403, 403, 401, 401, 401]
  expect admin.post_call(call).status() == 200
}

// This plays a scene twice, changing only a secret, and fails if any route then sends an outsider
// something different.
test "only an administrator can tell what someone's email address is" {
  set_time_limit(5m)
  two_worlds.run(play, worlds => {
    (admin, (bo, _)) = (signed_in("admin"), professor("bo", [200, 200]))
    _ = worlds.secretly_either(
      owner: admin,
      outsiders: [bo, anonymous()],
      () => admin.post_call(Server.people.invite("Ann", "ann@example.com", :professor)),
      () => admin.post_call(Server.people.invite("Ann", "amy@example.com", :professor)),
    )

    meddle_with_an_invitee(admin, bo)
    _ = try_a_plan(admin, bo, professor("di", [10]).0)
    _ = pledge_and_move(admin, bo)
  })
}

test "a professor can't tell what another's funds are" {
  set_time_limit(5m)

  // Ann's funds differ in whether she could complete Noor, by a dollar, or in a year that nobody
  // needs.
  other_funds = each<List<Dollars>>([900, 900], [51], [50, 0, 0, 0, 7])
  two_worlds.run(play, worlds => {
    (admin, (ann, ann_id), (bo, bo_id)) = (signed_in("admin"), invited("ann"), invited("bo"))
    set_funds(admin, bo_id, [200, 200])
    _ = worlds.secretly_either(
      owner: admin,
      outsiders: [bo, anonymous()],
      () => admin.post_call(Server.funds.set(ann_id, funds_edit(admin, ann_id, [50]))),
      () => admin.post_call(Server.funds.set(ann_id, funds_edit(admin, ann_id, other_funds))),
    )

    meddle_with_an_invitee(admin, bo)
    plan_together(admin, bo, ann)
    pledge(ann, enter(admin, "Noor", [90, 90]), [40])
    _ = pledge_and_move(admin, bo)
  })
}

test "a professor can't tell whether another has any funds, even from a refusal or once they've left" {
  set_time_limit(5m)
  has_left = each(false, true)
  two_worlds.run(play, worlds => {
    (admin, (_, ann_id), (bo, _)) =
      (signed_in("admin"), invited("ann"), professor("bo", [200, 200]))
    change = funds_edit(admin, ann_id, [900, 900])
    _ = worlds.secretly(
      owner: admin,
      outsiders: [bo, anonymous()],
      () => admin.post_call(Server.funds.set(ann_id, change)),
    )

    meddle_with_an_invitee(admin, bo)
    _ = try_a_plan(admin, bo, professor("di", [10]).0)
    change_disabled(admin, ann_id, has_left)
    noor = enter(admin, "Noor", [300, 300], first_year: 2028)
    expect bo.post_call(Server.pledges.set(noor, pledge_edit(bo, noor, [0, 201]))).status() == 400
    expect bo.post_call(Server.applicants.delete(calls.Seen.of(shown(bo, noor)))).status() == 403
    record(admin, pledge_and_move(admin, bo), offer())
  })
}

// This is called for each of two professors, on one server. It also sends each call that the tests
// above couldn't make up.
fn set_up_users(name: Str) -> Customer {
  (admin, (backer, backer_id), (signed_out, _)) =
    (signed_in("admin"), invited(name), invited("old-{name}"))
  expect signed_out.post("/_calls/sign_out", "").status() == 204
  (leaver, leaver_id) = invited("left-{name}", :administrator)
  change_disabled(admin, leaver_id, true)

  release_and_delete(admin, "gone-{name}")
  set_funds(admin, backer_id, [200, 200])
  (colleague, _) = professor("with-{name}", [10])
  plan_together(admin, backer, colleague)
  record(admin, pledge_and_move(admin, backer), offer())
  Customer {
    people: [backer, colleague],
    staff: [admin],
    staff_only: [
      "/_calls/people/*",
      "/_calls/applicants/add",
      "/_calls/applicants/delete",
      "/_calls/applicants/details",
      "/_calls/applicants/latest_terms",
      "/_calls/applicants/update",
      "/_calls/costs/*",
      "/_calls/funds/*",
      "/_calls/offers/*",
    ],
    refused: [(signed_out, all_but_signing_in), (leaver, all_but_signing_in)],
  }
}

// Has a professor send the calls about a person that the tests for leaks can't make up.
fn meddle_with_an_invitee(admin: TestClient, professor: TestClient) {
  admin.send(Server.people.invite("cy", address_of("cy"), :professor))
  cy = seen_account(admin, id_of(admin, "cy"))
  expect professor.post_call(Server.people.invite_again(cy.value.id)).status() == 403
  expect professor.post_call(Server.people.set_role(cy, :administrator)).status() == 403
  expect professor.post_call(Server.people.set_disabled(cy, true)).status() == 403
  expect professor.post_call(Server.people.withdraw(cy)).status() == 403
}

// Returns the applicant whom the move completes.
fn pledge_and_move(admin: TestClient, backer: TestClient) -> Text {
  (ines, kai) = (enter(admin, "Ines", [100, 100]), enter(admin, "Kai", [100, 100]))
  pledge(backer, ines, [70, 60])
  pledge(backer, kai, [50, 60])
  say_no(backer, ines, kai)
  take_back_no(backer, ines)
  backer.send(Server.suggestions.make_move(first_move(backer, ines)))
  ines
}

// The backer sends each call about a plan that also has the colleague's money. Returns its
// applicant, once it has been canceled.
fn try_a_plan(admin: TestClient, backer: TestClient, colleague: TestClient) -> Text {
  (uma, vik) = (enter(admin, "Uma", [30, 30]), enter(admin, "Vik", [900, 900]))
  pledge(backer, vik, [20, 30])
  pledge(colleague, vik, [10])
  propose_for(backer, uma)
  withdraw_from(backer, uma)
  expect not agree_to(backer, uma)
  cancel_plan(backer, uma)
  expect latest(backer, uma, 1)[0].ends_with("canceled the plan")
  uma
}

// The backer's agreement moves the colleague's money.
fn plan_together(admin: TestClient, backer: TestClient, colleague: TestClient) {
  uma = try_a_plan(admin, backer, colleague)
  propose_for(colleague, uma)
  expect agree_to(backer, uma) and latest(backer, uma, 1)[0].ends_with("carried out")
}

fn release_and_delete(admin: TestClient, name: Str) {
  ((backer, backer_id), noor) = (professor(name, [50]), enter(admin, "Noor", [90, 90]))
  edit_applicant(admin, noor, costs: [90, 95, 95])
  change_cost(admin, 2029, 5)  // Only Noor has this year, so both set-ups send the same.
  pledge(backer, noor, [50])
  change_disabled(admin, backer_id, true)
  release(admin, name, noor)
  record(admin, noor, :close)
  delete_applicant(admin, noor)
}

const all_but_signing_in =
  "/_calls/* except /_calls/account/sign_in /_calls/reset/* /_calls/session /_calls/sign_out"
