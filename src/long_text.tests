// The screens, with entered text that's as long as it may be.
import calls { Edit }
import test_tabs { BrowserTab, css }
import server/scenarios { TestClient }
import ./applicant { Cost, Profile }
import ./department { Faculty, Student, current_student, two_rivals }
import ./helpers {
  agree_to, ask_for, change_disabled, edit_applicant, enter, id_of, pledge, professor, propose_for,
  say_no, signed_in,
}
import ./history
import ./main { play }
import ./people

with scenarios, test_tabs

test "a long name or link hides nobody's years, and stays on a phone's screen" {
  play(() => {
    (admin, (ann, _)) = (signed_in("admin"), professor("ann", [900, 900, 900, 900, 900]))
    (name, link) = ("n".repeat(100), "https://example.org/{"k".repeat(180)}")
    first = enter(admin, name, [90, 90, 90, 90, 90], research: link)
    second = enter(admin, "Kai", [90, 90, 90, 90, 90], research: "Kelp dies.".repeat(20))
    pledge(ann, first, [90, 90, 90, 90, 50])
    pledge(ann, second, [90, 90, 90, 90, 50])

    tab = ann.open_tab("/")
    expect tab.count(css(".gauge")) == 10 and not tab.overflows_horizontally(css("html, .board"))
    expect tab.bounding_boxes(css(".gauge")).all(box => box.x + box.width <= 1280.0)

    tab.resize(390, 800)
    tab.visit("/applicants/{first}")
    expect tab.texts(css("hgroup > *")) == [name, link] and tab.count(css(".suggestion")) == 1
    expect not tab.overflows_horizontally(css("html, hgroup, hgroup > *, .suggestion"))
  })
}

// ## Every screen

// Text of that length which starts with `start`, and goes on with the filler.
fn long(start: Str, filler: Str, size: Int) -> Text {
  "{start}{filler.repeat(size)}".first_bytes(size)
}

fn long_profile(name: Str, filler: Str) -> Profile {
  Profile {
    name: long(name, filler, 100),
    research: long("", filler, 200),
    background: long("", filler, 200),
    summary: long("", filler, 2_000),
  }
}

fn enter_at_length(admin: TestClient, start: Str, filler: Str, years: Size) -> Text {
  Profile { name, research, background, summary } = long_profile(start, filler)
  costs = List.filled(years, Cost(48_000))
  enter(admin, name, costs, research: research, background: background, summary: summary)
}

// Ines is a student, Kai and Noor could complete each other, Tomas is ready for an offer, Uma needs
// eight years, and Bob has left. Every name and text is as long as it may be.
data Wordy { admin: TestClient, ann: TestClient, ines: Text, kai: Text, tomas: Text }

fn wordy_department(filler: Str) -> Wordy {
  Student { admin, ann, bob, ines } = current_student()
  edit_applicant(admin, ines, profile: long_profile("Ines", filler))

  (cy, _) = professor("Cy", [900_000, 900_000, 900_000, 900_000, 900_000])
  [kai, noor, tomas] =
    ["Kai", "Noor", "Tomas"].map(name => { enter_at_length(admin, name, filler, 5) }) else never

  for id in [kai, noor] {
    pledge(cy, id, [40_000, 48_000, 48_000, 48_000, 48_000])
    pledge(ann, id, [5_000])
  }

  pledge(cy, tomas, [48_000, 48_000, 48_000, 48_000, 48_000])
  pledge(bob, tomas, [1_000])
  _ = enter_at_length(admin, "Uma", filler, 8)
  ann.send(Server.history.comment(kai, long("", filler, 2_000)))

  admin.send(
    Server.people.invite("Dee", "{"d".repeat(64)}@{"e".repeat(60)}.example.com", :professor)
  )
  change_disabled(admin, id_of(admin, "Bob"), true)
  lengthen_peoples_names(admin, filler)
  Wordy { admin, ann, ines, kai, tomas }
}

fn lengthen_peoples_names(admin: TestClient, filler: Str) {
  for person in admin.send(Server.people.list()) {
    _ = admin.send(
      Server.people.rename(person.id, Edit.of(person.name, long(person.name, filler, 100)))
    )
  }
}

// Nothing spills out of one of these boxes, is cut off by it, or has to be scrolled to.
fn expect_fits(tab: BrowserTab) {
  // A row's menu button overhangs its cell on purpose.
  cells = "td:not(:has([aria-haspopup]))"
  for boxes in [
    "html",
    "header",
    "main",
    "div:has(> table)",
    cells,
    "article",
    "li",
    "dialog",
    "h1, h2, h3, p",
  ] {
    expect tab.texts(css(boxes)).is_empty() or not tab.overflows_horizontally(css(boxes))
  }
}

fn expect_dialog_fits(tab: BrowserTab, buttons: [Str]) {
  for button in buttons { tab.click(button) }

  expect tab.count(css("dialog")) == 1
  expect_fits(tab)
  tab.click("Cancel")
}

test "every screen and dialog fits its window, whatever has been entered" {
  set_time_limit(5m)
  (filler, width) = (each("W", "Kelp beds "), each(390, 1280))
  play(() => {
    Wordy { admin, ann, ines, kai, tomas } = wordy_department(filler)
    (office, professors) = (admin.open_tab("/"), ann.open_tab("/"))
    for tab in [office, professors] {
      tab.resize(width, 800)
      for address in [
        "/",
        "/?show=accepted",
        "/tied-up",
        "/account",
        "/applicants/{ines}",
        "/applicants/{kai}",
      ] {
        tab.visit(address)
        expect_fits(tab)
      }

      // The applicant's own screen has all of it.
      Profile { name, research, background, summary } = long_profile("Kai", filler)
      expect tab.texts(css("hgroup > *, .summary"))
        == [name, "{research} · {background}", summary].map(it => Text(it.words().list().join(" ")))
    }

    expect_dialog_fits(professors, ["Change my pledge"])
    expect_dialog_fits(professors, [css(".say-no")])
    expect_dialog_fits(professors, [css(".move-alone")])
    professors.click(css(".move-alone"))
    professors.click("Move it")
    expect_fits(professors)
    professors.visit("/my-funds")
    expect professors.count(css(".chances li")) == 1
    expect_fits(professors)

    office.visit("/applicants/{ines}")
    expect_dialog_fits(office, ["Record decline", "2026–27"])
    expect_dialog_fits(office, ["Take back offer"])
    office.visit("/applicants/{tomas}")
    expect_dialog_fits(office, ["Make an offer"])
    expect_dialog_fits(office, [css(".leaver button")])
    office.click("Edit")
    expect_fits(office)
    office.visit("/applicants/costs")
    ask_for(office, "2027–28", "Raise", "9,000,000")
    expect office.count(css("tbody tr")) == 4 and office.count(css(".locked")) == 1
    expect_fits(office)
    ask_for(office, "2027–28", "Raise", "10,000,000")
    expect office.count(css(".form-error")) == 1
    expect_fits(office)
    office.visit("/funds")
    expect_dialog_fits(office, ["Edit funds of {long("Ann", filler, 100).trim()}"])
    office.visit("/people")
    expect_dialog_fits(office, ["Change {long("Dee", filler, 100).trim()}", "Rename"])

    office.visit("/applicants/{ines}")
    office.click("Take back offer")
    office.click("Take it back")
    expect_dialog_fits(office, ["Close application", "2026–27"])
    office.click(css(".leaver button"))
    expect_fits(office)
    office.click("Release it")
    expect_fits(office)
  })
}

test "plans, noes and their dialogs fit their window too" {
  set_time_limit(5m)
  (filler, width) = (each("W", "Kelp beds "), each(390, 1280))
  play(() => {
    Faculty { admin, ann, bob, cy, ines, kai, .. } = two_rivals()
    edit_applicant(admin, ines, profile: long_profile("Ines", filler))
    edit_applicant(admin, kai, profile: long_profile("Kai", filler))
    say_no(bob, ines, kai)
    lengthen_peoples_names(admin, filler)
    tab = ann.open_tab("/applicants/{ines}")
    tab.resize(width, 800)
    expect_dialog_fits(tab, [css(".suggestion footer button")])
    propose_for(admin, ines)
    for address in ["/applicants/{ines}", "/tied-up", "/tied-up/awaiting"] {
      tab.visit(address)
      expect tab.count(css(".plan")) == 1 and tab.count(css(".awaiting")) == 1
      expect_fits(tab)
    }

    expect_dialog_fits(tab, [css(".plan .primary")])
    expect not agree_to(ann, ines) and agree_to(cy, ines)
    own = bob.open_tab("/applicants/{ines}")
    own.resize(width, 800)
    expect own.count(css(".noes button")) == 1
    expect_fits(own)
  })
}
