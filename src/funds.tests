import test_tabs { css }
import server/scenarios { TestClient, anonymous }
import server/two_worlds
import ../share/money { Dollars }
import ./access { plan_together, pledge_and_move, try_a_plan }
import ./account { signed_in }
import ./applicants { enter }
import ./main { play }
import ./offers { offer, record, shown }
import ./people { change_disabled, invited, meddle_with_an_invitee }
import ./pledges { pledge, pledge_edit, professor }
import ./portfolio

with scenarios

// `amounts` are for `first_year` and the years that follow. Scenes begin in the year 2026–27, so
// the helpers start from 2027–28 unless they're told otherwise.
pub fn from_year(first_year: Int, entries: [YearEntry], amounts: [Dollars]) -> List<YearEntry> {
  entries.map(entry => YearEntry(entry.year, amounts.get(entry.year - first_year) else 0))
}

pub fn funds_edit(
  admin: TestClient,
  professor_id: Str,
  amounts: [Dollars],
  first_year: Int = 2027,
) -> Edit<List<YearEntry>> {
  everyone = admin.send(Server.funds.list()).professors
  theirs = everyone.first_where(it => it.professor_id == professor_id) else panic("not listed")
  Edit.of(theirs.entries, from_year(first_year, theirs.entries, amounts))
}

pub fn set_funds(admin: TestClient, professor_id: Str, amounts: [Dollars], first_year: Int = 2027) {
  change = funds_edit(admin, professor_id, amounts, first_year: first_year)
  _ = admin.send(Server.funds.set(professor_id, change))
}

test "the administrator enters a professor's funds for each year" with test_tabs {
  play(() => {
    ((ann, _), _) = (invited("ann"), invited("bo"))
    tab = signed_in("admin").open_tab("/funds")
    tab.click("Edit funds of ann")
    tab.type("2027–28", "30,000")
    tab.type("2029–30", "12.5")
    tab.click("Save funds")
    expect tab.has_text(css("dialog"), "whole dollars")
    tab.type("2029–30", "12500")
    tab.click("Save funds")
    expect tab.texts(css("tbody .name")) == ["ann", "bo"]
    expect tab.texts(css("tbody .funds")) == ["$30,000", "$12,500"]
    expect ann.send(Server.portfolio.mine()).years.map(it => (it.year, it.funds))
      == [(2027, 30_000), (2029, 12_500)]
  })
}

test "a professor can't set their own funds, and an administrator has none" {
  play(() => {
    (admin, (ann, ann_id), (_, cy_id)) =
      (signed_in("admin"), invited("ann"), invited("cy", :administrator))
    change = funds_edit(admin, ann_id, [500])
    expect ann.send(Server.funds.set(ann_id, change)) fails e and e.kind is :forbidden
    expect admin.send(Server.funds.set(cy_id, change)) fails e
      and e.message == "Only a professor has funds."
  })
}

test "a professor can't tell what another's funds are" {
  set_time_limit(5m)

  // Ann's funds differ in whether she could complete Noor, by a dollar, or in a year that nobody
  // needs.
  other_funds = each<List<Dollars>>([900, 900], [51], [50, 0, 0, 0, 7])
  two_worlds.run(play, worlds => {
    (admin, (ann, ann_id), (bo, bo_id)) = (signed_in("admin"), invited("ann"), invited("bo"))
    set_funds(admin, bo_id, [200, 200])
    _ = worlds.secretly_either(
      owner: admin,
      outsiders: [bo, anonymous()],
      () => admin.post_call(Server.funds.set(ann_id, funds_edit(admin, ann_id, [50]))),
      () => admin.post_call(Server.funds.set(ann_id, funds_edit(admin, ann_id, other_funds))),
    )

    meddle_with_an_invitee(admin, bo)
    plan_together(admin, bo, ann)
    pledge(ann, enter(admin, "Noor", [90, 90]), [40])
    _ = pledge_and_move(admin, bo)
  })
}

test "a professor can't tell whether another has any funds, even from a refusal or once they've left" {
  set_time_limit(5m)
  has_left = each(false, true)
  two_worlds.run(play, worlds => {
    (admin, (_, ann_id), (bo, _)) =
      (signed_in("admin"), invited("ann"), professor("bo", [200, 200]))
    change = funds_edit(admin, ann_id, [900, 900])
    _ = worlds.secretly(
      owner: admin,
      outsiders: [bo, anonymous()],
      () => admin.post_call(Server.funds.set(ann_id, change)),
    )

    meddle_with_an_invitee(admin, bo)
    _ = try_a_plan(admin, bo, professor("di", [10]).0)
    change_disabled(admin, ann_id, has_left)
    noor = enter(admin, "Noor", [300, 300], first_year: 2028)
    expect bo.post_call(Server.pledges.set(noor, pledge_edit(bo, noor, [0, 201]))).status() == 400
    expect bo.post_call(Server.applicants.delete(calls.Seen.of(shown(bo, noor)))).status() == 403
    record(admin, pledge_and_move(admin, bo), offer())
  })
}
