// An applicant's screen, read back as a professor would.
import test_tabs { css }
import server/scenarios
import ./helpers { edit_applicant, enter, pledge, pledged, professor, signed_in }
import ./main { play }

with scenarios, test_tabs

test "each year shows its own pieces, and its own gap or surplus" {
  play(() => {
    ines = enter(signed_in("admin"), "Ines", [400, 500, 800])
    ((ann, _), (bo, _)) = (professor("ann", [999, 999, 999]), professor("bo", [999, 999]))
    pledge(ann, ines, [400, 100, 200])
    pledge(bo, ines, [600, 400])

    tab = ann.open_tab("/applicants/{ines}")
    expect tab.texts(css(".cost")) == ["costs $400", "costs $500", "costs $800"]
    expect tab.texts(css(".outcome > *")) == ["Covered", "$600 surplus", "Covered", "$600 short"]
    expect tab.texts(css(".pledges .person")) == ["ann", "bo"]
    expect tab.texts(css(".pledges .amount")) == ["$400", "$100", "$200", "$600", "$400", "–"]
    expect tab.texts(css(".pledges td b")) == ["$700", "$1,000"]

    // The longest bar is the first year's $1,000.
    whole = tab.bounding_boxes(css(".bar"))[0].width
    lengths = tab.bounding_boxes(css(".bar > *")).map(box => (box.width / whole * 100.0).round())
    expect lengths == [40.0, 60.0, 60.0, 10.0, 40.0, 20.0, 60.0]
  })
}

test "a professor fills what gaps they can, and a colleague's screen follows" {
  play(() => {
    admin = signed_in("admin")
    (ines, kai) = (enter(admin, "Ines", [400, 500, 800]), enter(admin, "Kai", [400, 400]))
    ((ann, _), (bo, _)) = (professor("ann", [999, 300, 0]), professor("bo", [999]))
    pledge(bo, ines, [150])
    pledge(ann, kai, [0, 100])
    (tab, watching) = (ann.open_tab("/applicants/{ines}"), bo.open_tab("/applicants/{ines}"))

    tab.click("Make a pledge")
    tab.click("Fill the gaps as far as I can")
    expect tab.texts(css(".hint > *"))
      == ["You have $999", "Covered", "You have $200", "$300 short", "You have $0", "$800 short"]
    tab.click("Save pledge")
    expect pledged(ann, ines) == [250, 200, 0]
    expect test_tabs.becomes_true(15s, () => watching.is_visible("$300 short"))

    tab.click("Change my pledge")
    tab.type("2027–28", "300")
    expect tab.texts(css(".hint > *"))[..4].join(", ")
      == "You have $999, $50 too much, You have $200, $300 short"
    tab.click("Clear every year")
    tab.click("Save pledge")
    expect pledged(ann, ines) == [0, 0, 0] and tab.is_visible("Make a pledge")
  })
}

test "a pledge that's too large is explained, and one whose reply is lost is saved once" {
  play(() => {
    ((ann, _), ines) = (professor("ann", [100]), enter(signed_in("admin"), "Ines", [400, 400]))
    tab = ann.open_tab("/applicants/{ines}")
    tab.click("Make a pledge")
    tab.type("2027–28", "101")
    tab.click("Save pledge")
    expect tab.is_visible("You have $100 to give in 2027–28, so you can't pledge $101.")

    tab.type("2027–28", "60")
    tab.set_network(:lost_reply(1))
    tab.click("Save pledge")
    expect test_tabs.becomes_true(45s, () => tab.is_visible("Change my pledge"))
    expect pledged(ann, ines) == [60, 0] and tab.count(css("dialog")) == 0
  })
}

test "a pledge for a year that has just been dropped isn't reported as saved" {
  play(() => {
    (admin, (ann, _)) = (signed_in("admin"), professor("ann", [100, 100]))
    ines = enter(admin, "Ines", [100, 100])
    tab = ann.open_tab("/applicants/{ines}")
    tab.click("Make a pledge")
    tab.type("2027–28", "60")
    tab.type("2028–29", "70")

    edit_applicant(admin, ines, first_year: 2028)
    test_tabs.wait(20s)
    tab.click("Save pledge")
    tab.click("Keep mine")
    tab.click("Save pledge")
    expect pledged(ann, ines) == [0, 0]
    expect tab.is_visible("Nothing can be entered for 2027–28. Clear that year to save the rest.")

    tab.type("2027–28", "")
    tab.click("Save pledge")
    expect pledged(ann, ines) == [70, 0]
  })
}
