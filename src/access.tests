import server/access_test { Customer }
import server/scenarios { TestClient, anonymous }
import server/two_worlds
import ./account { signed_in }
import ./applicants { enter }
import ./main { play }
import ./people { invited }
import ./pledges { pledge, professor }
import ./suggestions { first_move }

// This finds each export by itself, and fails if a professor can see or change what's another's, or
// use what's only for administrators. What the whole department shares is listed, and the other
// tests check that one professor's pledge leaves another's alone.
test "each route keeps users apart" with scenarios {
  set_time_limit(5m)
  access_test.run(play, set_up_users, [
    :shared("/_calls/reset/*"),
    :shared("/_calls/board/list"),
    :shared("/_calls/applicants/one"),
    :shared("/_calls/history/*"),
    :shared("/_calls/pledges/mine"),
    :shared("/_calls/pledges/set"),
    :shared_reply("/_calls/portfolio/chances"),
    :shared("/_calls/suggestions/list"),
    :shared("/_calls/suggestions/one"),
  ])
}

// This plays a scene twice, changing only a secret, and fails if any route then sends an outsider
// something different.
test "only an administrator can tell what someone's email address is" with scenarios {
  set_time_limit(5m)
  two_worlds.run(play, worlds => {
    (admin, (bo, _)) = (signed_in("admin"), invited("bo"))
    _ = worlds.secretly_either(
      owner: admin,
      outsiders: [bo, anonymous()],
      () => admin.post_call(Server.people.invite("Ann", "ann@example.com", :professor)),
      () => admin.post_call(Server.people.invite("Ann", "amy@example.com", :professor)),
    )
  })
}

// This is called for each of two professors, on one server.
fn set_up_users(name: Str) -> Customer {
  (admin, (backer, _), (signed_out, _)) =
    (signed_in("admin"), professor(name, [200, 200]), invited("old-{name}"))
  expect signed_out.post("/_calls/sign_out", "").status() == 204
  (leaver, leaver_id) = invited("left-{name}", :administrator)
  admin.send(Server.people.set_disabled(leaver_id, true))
  pledge_and_move(admin, backer)
  Customer {
    people: [backer],
    staff: [admin],
    staff_only: [
      "/_calls/people/*",
      "/_calls/applicants/add",
      "/_calls/applicants/delete",
      "/_calls/applicants/details",
      "/_calls/applicants/latest_terms",
      "/_calls/applicants/update",
      "/_calls/funds/list",
      "/_calls/funds/set",
      "/_calls/offers/*",
    ],
    refused: [(signed_out, all_but_signing_in), (leaver, all_but_signing_in)],
  }
}

// The test can't make up these calls, so it's given some that work.
fn pledge_and_move(admin: TestClient, backer: TestClient) {
  (ines, kai) = (enter(admin, "Ines", [100, 100]), enter(admin, "Kai", [100, 100]))
  pledge(backer, ines, [70, 60])
  pledge(backer, kai, [50, 60])
  backer.send(Server.suggestions.make_move(first_move(backer, ines)))
}

const all_but_signing_in =
  "/_calls/* except /_calls/account/sign_in /_calls/reset/* /_calls/session /_calls/sign_out"
