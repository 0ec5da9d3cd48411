import calls
import test_tabs { css }
import server/scenarios { wait }
import ./applicants
import ./department { Student, current_student, marine_science }
import ./helpers {
  delete_applicant, details_for, enter, first_move, latest, offer, pledge, pledged, professor,
  record, signed_in,
}
import ./main { play }
import ./suggestions

with scenarios

test "the history says who did what, newest first" with test_tabs {
  play(() => {
    dept = marine_science()
    dept.lindqvist.send(Server.suggestions.make_move(first_move(dept.lindqvist, dept.ines)))
    record(dept.admin, dept.ines, offer())
    tab = dept.tanaka.open_tab("/applicants/{dept.ines}")
    tab.type("Your comment", "Congratulations, both.")
    tab.click("Comment")

    expect tab.texts(css(".deed")) == [
      "Mei Tanaka commented",
      "Department office recorded an offer, with a reply due by Apr 15, 2027",
      "Erik Lindqvist moved money here from Kai Mahoe",
      "Erik Lindqvist set their pledge",
      "Ada Okafor set their pledge",
      "Department office entered this applicant",
    ]
    expect tab.texts(css("blockquote")) == ["Congratulations, both."]
      and tab.value("Your comment") == ""
    expect tab.texts(css(".parts .badge"))[..2].join(", ")
      == "$18,000 in 2031–32, $24,000 in 2027–28"
    expect dept.admin.send(Server.history.list(dept.kai, "")).happenings[0].deed
      == "moved money to Ines Duarte"
  })
}

test "saving a pledge as it was adds nothing, and a withdrawal is named as one" {
  play(() => {
    ((ann, _), ines) = (professor("ann", [100]), enter(signed_in("admin"), "Ines", [90, 90]))
    pledge(ann, ines, [50])
    pledge(ann, ines, [50])
    pledge(ann, ines, [])
    expect ann.send(Server.history.list(ines, "")).happenings.map(it => copy it.deed)
      == ["withdrew their pledge", "set their pledge", "entered this applicant"]
    expect ann.send(Server.history.comment("nobody", "Hello")) fails e and e.kind is :not_found
  })
}

test "money that was moved stays where it is when the applicant who had it is deleted" {
  play(() => {
    admin = signed_in("admin")
    (ines, kai) = (enter(admin, "Ines", [40_000, 40_000]), enter(admin, "Kai", [40_000, 40_000]))
    ((ann, _), (bob, _)) = (professor("Ann", [50_000, 50_000]), professor("Bob", [50_000, 50_000]))
    pledge(ann, ines, [30_000, 30_000])
    pledge(bob, kai, [15_000, 15_000])
    bob.send(Server.suggestions.make_move(first_move(bob, ines)))
    record(admin, ines, offer())

    record(admin, kai, :close)
    delete_applicant(admin, kai)
    expect pledged(ann, ines) == [30_000, 30_000] and pledged(bob, ines) == [10_000, 10_000]
    expect latest(ann, ines, 2)[1] == "Bob moved money here from another applicant"
    expect ann.send(Server.history.list(ines, "")).happenings[1].parts
      == [Part { year: 2027, amount: 10_000 }, Part { year: 2028, amount: 10_000 }]
  })
}

test "a new name is in the history with the old one, and new research isn't" with test_tabs {
  play(() => {
    Student { admin, ann, ines, .. } = current_student()
    earlier = ann.send(Server.history.list(ines, "")).happenings
    wait(2h)
    form = admin.open_tab("/applicants/{ines}")
    for (field, text) in [("Name", "Inês"), ("Research interest", "Kelp")] {
      form.click("Edit")
      form.type(field, text)
      form.click("Save")
    }

    later = ann.send(Server.history.list(ines, "")).happenings
    expect later[1..] == earlier and 2h <= later[0].at - earlier[0].at < 2h + 1m
    tab = ann.open_tab("/applicants/{ines}")
    expect tab.texts(css("hgroup > *")) == ["Inês", "Kelp"]
    expect tab.texts(css(".deed"))[0] == "Department office changed the name from “Ines” to “Inês”"
  })
}

test "an edit of both the name and the costs records both, and one that's refused records neither" {
  play(() => {
    admin = signed_in("admin")
    ines = enter(admin, "Ines", [90, 90])
    (first, second) = (details_for("Ines", [90, 90]), details_for("Tomas", [90, 95]))
    _ = admin.send(Server.applicants.update(ines, calls.Edit.of(first, second)))
    late = calls.Edit.of(first, details_for("Kai", [90, 99]))
    expect admin.send(Server.applicants.update(ines, late)) fails e
      and e.code == "changed_elsewhere"
    expect admin.send(Server.history.list(ines, "")).happenings.map(it => copy it.deed)
      == ["changed the costs", "changed the name from “Ines” to “Tomas”", "entered this applicant"]
  })
}

test "a long history comes a page at a time, and a new comment goes back to the first"
    with test_tabs {
  play(() => {
    admin = signed_in("admin")
    ines = enter(admin, "Ines", [90, 90])
    for number in 1..=60 {
      admin.send(Server.history.comment(ines, Comment("No. {number}")))
    }

    tab = admin.open_tab("/applicants/{ines}")
    expect tab.texts(css("blockquote")) == List.filled_by(50, i => Text("No. {60 - i}"))
    tab.click("Older")
    expect tab.texts(css("blockquote")) == List.filled_by(10, i => Text("No. {10 - i}"))
    expect tab.texts(css(".deed")).last() == "Department office entered this applicant"
    expect tab.is_disabled("Older")

    if each(false, true) {
      tab.click("Newest")
      expect tab.texts(css("blockquote"))[0] == "No. 60"
    } else {
      tab.type("Your comment", "No. 61")
      tab.click("Comment")
      expect tab.texts(css("blockquote"))[0] == "No. 61"
    }
  })
}
