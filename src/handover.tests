// Someone is a student from their acceptance until they're next out of the running. These scenes
// take the offer back, as when a pledge is handed over.
import calls { Seen }
import tasks
import test_tabs { css }
import server/scenarios { TestClient, kill, start }
import ../share/stage { Decision }
import ../share/year_entry { Part }
import ./department { Student, current_student }
import ./helpers {
  asked_for, change_disabled, enter, gaps, id_of, latest, offer, own_funds, pledge, pledge_edit,
  pledged, professor, race, record, release, shown, signed_in,
}
import ./main { play }
import ./offers
import ./plans
import ./pledges
import ./suggestions
import ./tied_up { Move }

with scenarios

// Ann has left, Ines's offer has been taken back, and Ann's pledge has been released.
fn handover() -> Student {
  student = current_student()
  Student { admin, ines, .. } = student
  change_disabled(admin, id_of(admin, "Ann"), true)
  record(admin, ines, :take_back)
  release(admin, "Ann", ines)
  student
}

// Bob's pledge to Ines would just cover her.
fn enter_uma(admin: TestClient) -> Text { enter(admin, "Uma", [12_000, 10_000], first_year: 2026) }

test "no suggestion, move or plan gives a student's pay to someone else" {
  play(() => {
    Student { admin, bob, ines, .. } = handover()
    uma = enter_uma(admin)
    if each(false, true) {
      kill()
      start([])
    }

    expect bob.send(Server.suggestions.one(uma)) is none
    expect bob.send(Server.suggestions.list(true, 0)).total == 0
    move = Move {
      professor_id: id_of(admin, "Bob"),
      professor: "Bob",
      from_id: ines,
      from: "Ines",
      to_id: uma,
      parts: [Part { year: 2026, amount: 12_000 }, Part { year: 2027, amount: 10_000 }],
    }

    expect bob.send(Server.suggestions.make_move(Seen.of(move))) fails e and e.kind is :invalid
    moves: List<Move> = [move]
    for who in [admin, bob] {
      expect who.send(Server.plans.propose(uma, Seen.of(moves))) fails e and e.kind is :invalid
    }

    expect pledged(bob, ines) == [10_000, 12_000, 10_000]
    expect shown(bob, ines).status is :half_funded
  })
}

test "a student whose offer was taken back isn't closed or declined without an answer" {
  (steps, last) = each<(List<Decision>, Decision)>(([], :close), ([offer()], :decline))
  play(() => {
    Student { admin, ann, ines, .. } = current_student()
    record(admin, ines, :take_back)
    for step in steps { record(admin, ines, step) }

    before = shown(admin, ines)
    expect record(admin, ines, last) fails e
      and e.message == "Ines's first year has begun, so choose the last year that was paid."
    expect shown(admin, ines) == before
    expect ann.send(Server.pledges.mine(enter_uma(admin))).limits == [20_000, 20_000]
  })
}

test "closing a student asks what was paid, as a later decline does, and only once" with test_tabs {
  (is_offered_again, button, answer, status, deed) = each(
    (
      false,
      "Close application",
      "Close it",
      "Closed",
      "closed the application, which released any pledges, and recorded",
    ),
    (
      true,
      "Record decline",
      "Yes, declined",
      "Declined",
      "recorded that the offer was declined, which released its pledges, and",
    ),
  )

  play(() => {
    Student { admin, ann, bob, ines } = current_student()
    record(admin, ines, :take_back)
    if is_offered_again { record(admin, ines, offer()) }

    too_late: Decision = if is_offered_again { :drop_out(2027) } else { :close_student(2027) }
    expect record(admin, ines, too_late) fails e
      and e.message == "Ines can't have been paid for 2027–28."

    tab = admin.open_tab("/applicants/{ines}")
    tab.click(button)
    expect tab.texts(css("dialog label")) == ["None", "2025–26", "2026–27"]
      and tab.is_disabled(answer)
    tab.click("2026–27")
    expect tab.texts(css(".effects p"))[..2]
      == ["Ann's funds will fall by $60,000.", "Bob's funds will fall by $22,000."]
    tab.click(answer)
    expect tab.texts(css(".standing .badge, .standing p")) == [
      status,
      "Any pledges have gone back to their professors, except for years that were paid.",
    ]
    expect latest(ann, ines, 1)
      == ["Department office {deed} that the student was paid through 2026–27"]

    // A year that's over is only shown while an applicant needs it.
    _ = enter(admin, "Kai", [1, 1], first_year: 2025)
    expect own_funds(ann) == [20_000, 20_000, 50_000] and own_funds(bob) == [40_000, 38_000, 50_000]

    tab.click("Reopen application")
    tab.click("Close application")
    expect not tab.has_text(css("dialog"), "paid")
    tab.click("Close it")
    expect shown(ann, ines).stage is :closed
    expect own_funds(ann) == [20_000, 20_000, 50_000] and own_funds(bob) == [40_000, 38_000, 50_000]
  })
}

test "what a student was paid goes by the pledges at the moment that they're closed" {
  (paid_through, of_ann, said) = each<(Int?, List<Int>, Text)>(
    (2026, [20_000, 45_000, 50_000], "the student was paid through 2026–27"),
    (none, [50_000, 50_000, 50_000], "no year was paid"),
  )

  play(() => {
    Student { admin, ann, ines, .. } = current_student()
    record(admin, ines, :take_back)
    pledge(ann, ines, [30_000, 5_000], first_year: 2025)
    record(admin, ines, :close_student(paid_through))
    expect latest(ann, ines, 1)[0].ends_with("and recorded that {said}")
    record(admin, ines, :reopen)
    expect own_funds(ann) == of_ann
  })
}

test "when closing a student races with a withdrawal, the funds fall by just what was shown" {
  play(() => {
    simulate(only: [], () => {
      Student { admin, ann, ines, .. } = current_student()
      record(admin, ines, :take_back)
      closing = Server.offers.decide(Seen.of(shown(admin, ines)), :close_student(2026))
      withdrawing = Server.pledges.set(ines, pledge_edit(ann, ines, []))
      statuses = race([admin.new_call(closing), admin.new_call(closing), ann.new_call(withdrawing)])
      expect statuses.count(it => it == 200) == 1
      expect own_funds(ann)
        == if statuses[2] == 200 { [50_000, 50_000, 50_000] } else { [20_000, 50_000] }
    })
  })
}

fn hire_cy() -> TestClient {
  professor("Cy", [50_000, 50_000, 50_000], first_year: 2025).0
}

test "a handover needs no new money for a year that's over" {
  play(() => {
    Student { admin, ines, .. } = handover()
    if each(false, true) {
      kill()
      start([])
    }

    expect gaps(admin, ines) == [0, 28_000, 30_000]
    expect shown(admin, ines).backers[0].amounts == [30_000, 0, 0]
    expect latest(admin, ines, 1)
      == ["Department office released the pledge of Ann, who had left, and kept it for 2025–26"]
    pledge(hire_cy(), ines, [28_000, 30_000], first_year: 2026)
    expect shown(admin, ines).status is :ready
    expect release(admin, "Ann", ines) fails e and e.kind is :not_found
    record(admin, ines, offer())
  })
}

test "a release says what it will keep, and nothing then warns of the years that were kept"
    with test_tabs {
  play(() => {
    Student { admin, bob, ines, .. } = current_student()
    change_disabled(admin, id_of(admin, "Ann"), true)
    record(admin, ines, :take_back)
    tab = admin.open_tab("/applicants/{ines}")
    expect tab.texts(css(".leaver span, .pledges .danger"))
      == ["Ann has left, and their pledge still counts.", "Has left"]
    tab.click("Release Ann's pledge")
    expect tab.has_text(
      css("dialog"),
      "Years that are over have been paid, so it's kept for 2025–26.",
    )
    tab.click("Release it")
    expect tab.texts(css(".outcome > *")) == ["Covered", "$28,000 short", "$30,000 short"]

    pledge(hire_cy(), ines, [28_000, 30_000], first_year: 2026)
    tab.reload()
    tab.click("Make an offer")
    for screen in [tab, bob.open_tab("/applicants/{ines}")] {
      expect screen.count(css(".alert, .danger")) == 0 and not screen.screen().contains("Release")
    }

    tab.type("Reply by", "2027-04-15")
    tab.click("Record offer")
    expect tab.texts(css(".standing .badge")) == ["Offer out"]
  })
}

test "a year that was kept is settled with the rest when the student is closed" {
  play(() => {
    Student { admin, ines, .. } = handover()
    record(admin, ines, :close_student(2025))
    record(admin, ines, :reopen)
    change_disabled(admin, id_of(admin, "Ann"), false)
    expect own_funds(signed_in("Ann")) == [20_000, 50_000, 50_000]
  })
}

test "a suggestion may complete a student, and draws on others in their place" {
  play(() => {
    Student { admin, ines, .. } = handover()
    (cy, uma) = (hire_cy(), enter_uma(admin))
    kai = enter(admin, "Kai", [40_000, 40_000], first_year: 2026)
    pledge(cy, kai, [28_000, 30_000], first_year: 2026)
    expect asked_for(cy, ines) == ["Cy from Kai: 28000 30000"]
    expect asked_for(cy, uma) == ["Cy from Kai: 12000 10000"]
    expect asked_for(cy, kai).is_empty()
    expect cy.send(Server.suggestions.list(true, 0)).suggestions.map(it => copy it.name)
      == ["Uma", "Ines"]
  })
}

test "someone whose offer is taken back before they reply has every year released, and isn't asked"
    with test_tabs {
  play(() => {
    admin = signed_in("admin")
    vik = enter(admin, "Vik", [40_000, 40_000, 40_000], first_year: 2025)
    pledge(hire_cy(), vik, [40_000, 40_000, 40_000], first_year: 2025)
    record(admin, vik, offer())
    record(admin, vik, :take_back)
    change_disabled(admin, id_of(admin, "Cy"), true)
    release(admin, "Cy", vik)
    expect gaps(admin, vik) == [40_000, 40_000, 40_000]
    expect latest(admin, vik, 1) == ["Department office released the pledge of Cy, who had left"]

    tab = admin.open_tab("/applicants/{vik}")
    tab.click("Close application")
    expect not tab.has_text(css("dialog"), "paid")
    tab.click("Close it")
    expect shown(admin, vik).stage is :closed
  })
}
