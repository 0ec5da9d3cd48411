import test_tabs { css }
import server/scenarios { TestClient }
import ../share/stage { Decision }
import ./applicant { Name }
import ./board
import ./helpers {
  change_cost, delete_applicant, details_for, enter, invited, offer, pledge, professor, record,
  signed_in,
}
import ./main { play }

with scenarios

test "the administrator enters an applicant, and the next form starts from their costs"
    with test_tabs {
  play(() => {
    admin = signed_in("admin")
    tab = admin.open_tab("/")
    tab.click("Add an applicant")
    tab.type("Name", "Ines Duarte")
    tab.type("2027–28", "48,000")
    tab.click("Copy the first year to the rest")
    tab.click("Remove the last year")
    tab.type("2030–31", "51000")
    expect tab.texts(css("output")) == ["$195,000 over 4 years"]
    tab.click("Add to the list")
    id = copy admin.send(Server.board.list())[0].id
    expect admin.send(Server.applicants.details(id))
      == details_for("Ines Duarte", [48_000, 48_000, 48_000, 51_000])

    tab.visit("/applicants/new")
    expect tab.value("Name") == "" and tab.value("2030–31") == "51,000"
  })
}

test "the administrator defers an applicant, and adds a year" with test_tabs {
  play(() => {
    admin = signed_in("admin")
    tab = admin.open_tab("/applicants/{enter(admin, "Ines", [100, 120])}")
    tab.click("Edit")
    tab.type("First year", "Starts in 2028–29")
    tab.click("Add a year")
    tab.click("Save")
    expect tab.texts(css(".year > *")).join(" ")
      == "2028–29 costs $100 2029–30 costs $120 2030–31 costs $120"
    expect tab.texts(css(".deed"))[0] == "Department office changed the costs"
  })
}

test "a student in their eighth year is entered, and the form offers no earlier start"
    with test_tabs {
  play(() => {
    admin = signed_in("admin")
    tab = admin.open_tab("/applicants/new")
    tab.type("Name", "Ines")
    tab.type("First year", "Starts in 2019–20")
    offered = tab.texts(css("option"))
    expect offered.size == 11 and offered[0] == "Starts in 2019–20"
    for _ in 0..3 { tab.click("Add a year") }

    tab.type("2019–20", "40,000")
    tab.click("Copy the first year to the rest")
    tab.click("Add to the list")
    id = copy admin.send(Server.board.list())[0].id
    expect admin.send(Server.applicants.details(id))
      == details_for("Ines", List.filled(8, Cost(40_000)), first_year: 2019)
  })
}

test "a missing cost is pointed out, and nothing is saved" with test_tabs {
  play(() => {
    admin = signed_in("admin")
    tab = admin.open_tab("/applicants/new")
    tab.type("Name", "Ines Duarte")
    tab.type("2027–28", "0")
    tab.click("Copy the first year to the rest")
    tab.click("Add to the list")
    expect tab.has_text(css("form"), "Enter what this year costs")
    expect admin.send(Server.board.list()).is_empty()
  })
}

test "an edit from a screen that's out of date doesn't undo another" {
  play(() => {
    (admin, first) = (signed_in("admin"), details_for("Ines", [100, 100]))
    id = admin.send(Server.applicants.add(first))
    _ = admin.send(Server.applicants.update(id, Edit.of(first, details_for("Ines", [100, 120]))))
    late = Server.applicants.update(id, Edit.of(first, details_for("Inês", [100, 100])))
    expect admin.send(late) fails e and e.code == "changed_elsewhere"
    expect admin.send(Server.applicants.details(id)) == details_for("Ines", [100, 120])
  })
}

test "a professor can't enter an applicant or change their costs" with test_tabs {
  play(() => {
    ((ann, _), first) = (invited("ann"), details_for("Ines", [100, 100]))
    id = signed_in("admin").send(Server.applicants.add(first))
    expect not ann.open_tab("/").is_visible("Add an applicant")
    expect ann.send(Server.applicants.add(first)) fails e and e.kind is :forbidden
    cheaper = Edit.of(first, details_for("Ines", [1, 1]))
    expect ann.send(Server.applicants.update(id, cheaper)) fails e and e.kind is :forbidden
  })
}

test "an applicant can be deleted, with their history, only once they're out of the running"
    with test_tabs {
  play(() => {
    (admin, (ann, _)) = (signed_in("admin"), invited("ann"))
    (ines, kai) = (enter(admin, "Ines", [100, 100]), enter(admin, "Kai", [100, 100]))
    expect delete_applicant(admin, ines) fails e
      and e.message.starts_with("Only someone who has declined")
    record(admin, ines, :close)
    expect delete_applicant(ann, ines) fails e and e.kind is :forbidden

    tab = admin.open_tab("/applicants/{ines}")
    tab.click("Delete")
    tab.click("Delete for good")
    expect tab.is_visible("Closed (0)") and tab.is_visible("In the running (1)")
    expect ann.send(Server.history.list(ines, "")).happenings.is_empty()
    expect ann.send(Server.history.list(kai, "")).happenings.size == 1
    expect ann.open_tab("/applicants/{ines}").is_visible("That applicant isn't on the list.")
  })
}

// What "Add an applicant" fills in for 2027–28 and 2028–29.
fn starting_costs(admin: TestClient) -> List<Text> {
  tab = admin.open_tab("/applicants/new")
  ["2027–28", "2028–29"].map(year => tab.value(year))
}

test "a new applicant's form has a raise that passed over the one who was entered last"
    with test_tabs {
  news = each<Decision>(:close, offer())
  play(() => {
    admin = signed_in("admin")
    (uma, zed) = (enter(admin, "Uma", [40_000, 40_000]), enter(admin, "Zed", [40_000, 40_000]))
    pledge(professor("Ann", [40_000, 40_000]).0, zed, [40_000, 40_000])
    record(admin, zed, news)
    change_cost(admin, 2028, 1_500)
    expect starting_costs(admin) == ["40,000", "41,500"]

    // With nobody left whom a raise reaches, it starts from Zed.
    record(admin, uma, :close)
    expect starting_costs(admin) == ["40,000", "40,000"]
  })
}
