import test_tabs { css }
import server/scenarios
import ./helpers { funds_edit, invited, signed_in }
import ./main { play }
import ./portfolio

with scenarios

test "the administrator enters a professor's funds for each year" with test_tabs {
  play(() => {
    ((ann, _), _) = (invited("ann"), invited("bo"))
    tab = signed_in("admin").open_tab("/funds")
    tab.click("Edit funds of ann")
    tab.type("2027–28", "30,000")
    tab.type("2029–30", "12.5")
    tab.click("Save funds")
    expect tab.has_text(css("dialog"), "whole dollars")
    tab.type("2029–30", "12500")
    tab.click("Save funds")
    expect tab.texts(css("tbody .name")) == ["ann", "bo"]
    expect tab.texts(css("tbody .funds")) == ["$30,000", "$12,500"]
    expect ann.send(Server.portfolio.mine()).years.map(it => (it.year, it.funds))
      == [(2027, 30_000), (2029, 12_500)]
  })
}

test "a professor can't set their own funds, and an administrator has none" {
  play(() => {
    (admin, (ann, ann_id), (_, cy_id)) =
      (signed_in("admin"), invited("ann"), invited("cy", :administrator))
    change = funds_edit(admin, ann_id, [500])
    expect ann.send(Server.funds.set(ann_id, change)) fails e and e.kind is :forbidden
    expect admin.send(Server.funds.set(cy_id, change)) fails e
      and e.message == "Only a professor has funds."
  })
}
