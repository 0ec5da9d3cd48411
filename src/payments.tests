// What a student has been paid, whether their offer stands or has been taken back.
import calls { Seen }
import test_tabs { css }
import server/scenarios { TestClient, kill, start, wait }
import ../share/stage { Decision }
import ../share/year_entry { Part }
import ../share/years { year_name }
import ./applicants
import ./costs
import ./department { Student, current_student, fully_funded }
import ./helpers {
  asked_for, change_cost, change_disabled, change_role, enter, gaps, id_of, latest, offer,
  own_funds, pledge, pledge_edit, pledged, professor, race, record, release, shown, signed_in,
}
import ./history
import ./main { play }
import ./offers
import ./plans
import ./pledges
import ./suggestions
import ./tied_up { Move }

with scenarios

// Ann has left, Ines's offer has been taken back, and Ann's pledge has been released.
fn handover() -> Student {
  student = current_student()
  Student { admin, ines, .. } = student
  change_disabled(admin, id_of(admin, "Ann"), true)
  record(admin, ines, :take_back)
  release(admin, "Ann", ines)
  student
}

// Bob's pledge to Ines would just cover her.
fn enter_uma(admin: TestClient) -> Text { enter(admin, "Uma", [12_000, 10_000], first_year: 2026) }

fn hire_cy() -> TestClient {
  professor("Cy", [50_000, 50_000, 50_000], first_year: 2025).0
}

// Takes someone whose years are covered to their acceptance, and then takes the offer back.
fn accept_and_take_back(admin: TestClient, id: Str) {
  for decision in [offer(), :accept, :take_back] { record(admin, id, decision) }
}

// Those who have left, and still have something to release.
fn warned_of(admin: TestClient, id: Str) -> List<Text> {
  admin.send(Server.applicants.one(id)).leavers.map(it => copy it.name)
}

// ## When the last year that was paid has to be given

test "a decline that doesn't say what a student was paid frees none of their money" {
  play(() => {
    Student { admin, ann, ines, .. } = current_student()
    before = shown(admin, ines)
    expect record(admin, ines, :decline) fails e and e.kind is :invalid
    expect shown(admin, ines) == before
    kai = enter(admin, "Kai", [40_000, 40_000], first_year: 2026)
    expect ann.send(Server.pledges.mine(kai)).limits == [20_000, 20_000]
  })
}

test "a student whose offer was taken back isn't closed or declined without an answer" {
  (steps, last) = each<(List<Decision>, Decision)>(([], :close), ([offer()], :decline))
  play(() => {
    Student { admin, ann, ines, .. } = current_student()
    record(admin, ines, :take_back)
    for step in steps { record(admin, ines, step) }

    before = shown(admin, ines)
    expect record(admin, ines, last) fails e
      and e.message == "Ines's first year has begun, so choose the last year that was paid."
    expect shown(admin, ines) == before
    expect ann.send(Server.pledges.mine(enter_uma(admin))).limits == [20_000, 20_000]
  })
}

test "a decline needs an answer from the day that the first year begins" {
  play(() => {
    (admin, _, ines) = fully_funded()
    record(admin, ines, offer())
    record(admin, ines, :accept)

    // That's just after 09:00 UTC on August 31, and then on September 1.
    wait(24h * 183)
    expect record(signed_in("admin"), ines, :drop_out(2027)) fails e and e.kind is :invalid
    wait(24h)
    expect record(signed_in("admin"), ines, :decline) fails e
      and e.message == "Ines's first year has begun, so choose the last year that was paid."
    record(signed_in("admin"), ines, :drop_out(2027))
    expect own_funds(signed_in("ann")) == [100]
  })
}

test "a year can't have been paid unless it's the student's and has begun" {
  play(() => {
    Student { admin, ann, ines, .. } = current_student()
    before = shown(admin, ines)
    for year in [2027, 2024, Int.max_value(), Int.min_value()] {
      expect record(admin, ines, :drop_out(year)) fails e
        and e.message == "Ines can't have been paid for {year_name(year)}."
    }

    expect shown(admin, ines) == before and own_funds(ann) == [50_000, 50_000]
  })
}

test "nothing is said of payment before an acceptance, or before the first year" with test_tabs {
  (first_year, has_accepted) = each((2027, true), (2026, false))
  play(() => {
    (admin, (ann, _)) = (signed_in("admin"), professor("ann", [100, 100], first_year: first_year))
    noor = enter(admin, "Noor", [100, 100], first_year: first_year)
    pledge(ann, noor, [100, 100], first_year: first_year)
    record(admin, noor, offer())
    if has_accepted { record(admin, noor, :accept) }

    tab = admin.open_tab("/applicants/{noor}")
    tab.click("Take back offer")
    expect not tab.has_text(css("dialog"), "paid")
    tab.click("Cancel")
    tab.click("Record decline")
    expect not tab.has_text(css("dialog"), "paid")
    tab.click("Yes, declined")
    expect shown(ann, noor).stage is :declined and own_funds(ann) == [100, 100]
  })
}

test "a screen from before the first year began goes on to ask what was paid" with test_tabs {
  play(() => {
    (admin, _, ines) = fully_funded()
    record(admin, ines, offer())
    record(admin, ines, :accept)

    // That's ten minutes before September 1.
    wait(24h * 183 + 14h + 50m)
    tab = signed_in("admin").open_tab("/applicants/{ines}")
    tab.click("Record decline")
    test_tabs.wait(11m)
    tab.click("Yes, declined")
    expect tab.is_visible("Ines's first year has begun, so choose the last year that was paid.")
    tab.click("Record decline")
    expect tab.texts(css("dialog label")) == ["None", "2027–28"]
  })
}

// ## What that answer does to the funds

test "a drop-out lowers each backer's funds by their whole pledge for the years that were paid" {
  (paid_through, of_ann, of_bob, said) = each<(Int?, List<Int>, List<Int>, Text)>(
    (
      2026,
      [20_000, 20_000, 50_000],
      [40_000, 38_000, 50_000],
      "the student was paid through 2026–27",
    ),
    (
      2025,
      [20_000, 50_000, 50_000],
      [40_000, 50_000, 50_000],
      "the student was paid through 2025–26",
    ),
    (none, [50_000, 50_000, 50_000], [50_000, 50_000, 50_000], "no year was paid"),
  )

  play(() => {
    Student { admin, ann, bob, ines } = current_student()

    // A year that's over is only shown while an applicant needs it.
    _ = enter(admin, "Kai", [1, 1], first_year: 2025)
    record(admin, ines, :drop_out(paid_through))
    expect own_funds(ann) == of_ann and own_funds(bob) == of_bob
    expect shown(ann, ines).stage is :declined and shown(ann, ines).backers.is_empty()
    entry = copy ann.send(Server.history.list(ines, "")).happenings[0]
    expect entry.parts.is_empty()
    expect entry.deed
      == "recorded that the offer was declined, which released its pledges, and that {said}"

    record(admin, ines, :reopen)
    kill()
    start([])
    expect own_funds(ann) == of_ann and own_funds(bob) == of_bob
  })
}

test "money that a student was paid can't be pledged again" {
  play(() => {
    Student { admin, ann, ines, .. } = current_student()
    record(admin, ines, :drop_out(2026))
    kai = enter(admin, "Kai", [40_000, 40_000], first_year: 2026)
    expect pledge(ann, kai, [20_001], first_year: 2026) fails e
      and e.message == "You have $20,000 to give in 2026–27, so you can't pledge $20,001."
    pledge(ann, kai, [20_000, 50_000], first_year: 2026)
  })
}

test "what a student was paid goes by the pledges at the moment that they're closed" {
  (paid_through, of_ann, said) = each<(Int?, List<Int>, Text)>(
    (2026, [20_000, 45_000, 50_000], "the student was paid through 2026–27"),
    (none, [50_000, 50_000, 50_000], "no year was paid"),
  )

  play(() => {
    Student { admin, ann, ines, .. } = current_student()
    record(admin, ines, :take_back)
    pledge(ann, ines, [30_000, 5_000], first_year: 2025)
    record(admin, ines, :close_student(paid_through))
    expect latest(ann, ines, 1)[0].ends_with("and recorded that {said}")
    record(admin, ines, :reopen)
    expect own_funds(ann) == of_ann
  })
}

test "a student's decline asks for the last year that was paid, and shows whose funds will fall"
    with test_tabs {
  play(() => {
    Student { admin, ann, bob, ines } = current_student()
    tab = admin.open_tab("/applicants/{ines}")
    tab.click("Record decline")
    tab.click("2025–26")
    tab.click("Cancel")
    tab.click("Record decline")
    choices = tab.texts(css("dialog label"))
    expect choices == ["None", "2025–26", "2026–27"] and not choices.any(it => tab.is_checked(it))
    expect tab.is_disabled("Yes, declined") and tab.count(css(".effects")) == 0

    tab.click("None")
    expect tab.texts(css(".effects p")) == [
      "Nobody's funds will fall.",
      "Every pledge is released, and the $122,000 that wasn't paid goes back to the professors.",
    ]
    tab.click("2025–26")
    expect tab.texts(css(".effects .badge")) == ["$30,000 in 2025–26", "$10,000 in 2025–26"]
    tab.click("2026–27")
    expect tab.texts(css(".effects p, .effects .badge")) == [
      "Ann's funds will fall by $60,000.",
      "$30,000 in 2025–26",
      "$30,000 in 2026–27",
      "Bob's funds will fall by $22,000.",
      "$10,000 in 2025–26",
      "$12,000 in 2026–27",
      "Every pledge is released, and the $40,000 that wasn't paid goes back to the professors.",
    ]

    tab.set_network(each(:ok, :lost_reply(1)))
    tab.click("Yes, declined")
    expect test_tabs.becomes_true(45s, () => tab.count(css("dialog")) == 0)
    expect tab.texts(css(".deed"))[0].ends_with("was paid through 2026–27")
    tab.click("Reopen application")
    expect own_funds(ann) == [20_000, 20_000, 50_000] and own_funds(bob) == [40_000, 38_000, 50_000]
  })
}

test "closing a student asks what was paid, as a later decline does, and only once" with test_tabs {
  (is_offered_again, button, answer, status, deed) = each(
    (
      false,
      "Close application",
      "Close it",
      "Closed",
      "closed the application, which released any pledges, and recorded",
    ),
    (
      true,
      "Record decline",
      "Yes, declined",
      "Declined",
      "recorded that the offer was declined, which released its pledges, and",
    ),
  )

  play(() => {
    Student { admin, ann, bob, ines } = current_student()
    record(admin, ines, :take_back)
    if is_offered_again { record(admin, ines, offer()) }

    too_late: Decision = if is_offered_again { :drop_out(2027) } else { :close_student(2027) }
    expect record(admin, ines, too_late) fails e
      and e.message == "Ines can't have been paid for 2027–28."

    tab = admin.open_tab("/applicants/{ines}")
    tab.click(button)
    expect tab.texts(css("dialog label")) == ["None", "2025–26", "2026–27"]
      and tab.is_disabled(answer)
    tab.click("2026–27")
    expect tab.texts(css(".effects p"))[..2]
      == ["Ann's funds will fall by $60,000.", "Bob's funds will fall by $22,000."]
    tab.click(answer)
    expect tab.texts(css(".standing .badge, .standing p")) == [
      status,
      "Any pledges have gone back to their professors, except for years that were paid.",
    ]
    expect latest(ann, ines, 1)
      == ["Department office {deed} that the student was paid through 2026–27"]

    // A year that's over is only shown while an applicant needs it.
    _ = enter(admin, "Kai", [1, 1], first_year: 2025)
    expect own_funds(ann) == [20_000, 20_000, 50_000] and own_funds(bob) == [40_000, 38_000, 50_000]

    tab.click("Reopen application")
    tab.click("Close application")
    expect not tab.has_text(css("dialog"), "paid")
    tab.click("Close it")
    expect shown(ann, ines).stage is :closed
    expect own_funds(ann) == [20_000, 20_000, 50_000] and own_funds(bob) == [40_000, 38_000, 50_000]
  })
}

test "when two drop-outs race with a pledge, the funds fall once and nothing that was paid is pledged" {
  play(() => {
    simulate(only: [], () => {
      Student { admin, ann, ines, .. } = current_student()
      kai = enter(admin, "Kai", [40_000, 40_000], first_year: 2026)
      declining = Server.offers.decide(Seen.of(shown(admin, ines)), :drop_out(2026))
      pledging = Server.pledges.set(kai, pledge_edit(ann, kai, [20_001], first_year: 2026))
      statuses =
        race([admin.new_call(declining), admin.new_call(declining), ann.new_call(pledging)])
      expect statuses[..2].count(it => it == 200) == 1 and statuses[2] == 400
      expect own_funds(ann) == [20_000, 50_000] and pledged(ann, kai) == [0, 0]
    })
  })
}

test "when closing a student races with a withdrawal, the funds fall by just what was shown" {
  play(() => {
    simulate(only: [], () => {
      Student { admin, ann, ines, .. } = current_student()
      record(admin, ines, :take_back)
      closing = Server.offers.decide(Seen.of(shown(admin, ines)), :close_student(2026))
      withdrawing = Server.pledges.set(ines, pledge_edit(ann, ines, []))
      statuses = race([admin.new_call(closing), admin.new_call(closing), ann.new_call(withdrawing)])
      expect statuses.count(it => it == 200) == 1
      expect own_funds(ann)
        == if statuses[2] == 200 { [50_000, 50_000, 50_000] } else { [20_000, 50_000] }
    })
  })
}

// ## Handing a pledge over

test "taking back a student's offer warns of the years that have begun" with test_tabs {
  play(() => {
    Student { admin, ann, ines, .. } = current_student()
    tab = admin.open_tab("/applicants/{ines}")
    tab.click("Take back offer")
    expect tab.has_text(
      css("dialog"),
      "Any money that has already been paid for 2025–26 and 2026–27 will be unlocked too.",
    )
    tab.click("Take it back")
    expect pledged(ann, ines) == [30_000, 30_000, 30_000]
    expect own_funds(ann) == [50_000, 50_000, 50_000]
  })
}

test "a handover needs no new money for a year that's over" {
  play(() => {
    Student { admin, ines, .. } = handover()
    if each(false, true) {
      kill()
      start([])
    }

    expect gaps(admin, ines) == [0, 28_000, 30_000]
    expect shown(admin, ines).backers[0].amounts == [30_000, 0, 0]
    expect latest(admin, ines, 1)
      == ["Department office released the pledge of Ann, who had left, and kept it for 2025–26"]
    pledge(hire_cy(), ines, [28_000, 30_000], first_year: 2026)
    expect shown(admin, ines).status is :ready
    expect release(admin, "Ann", ines) fails e and e.kind is :not_found
    record(admin, ines, offer())
  })
}

test "a release says what it will keep, and nothing then warns of the years that were kept"
    with test_tabs {
  play(() => {
    Student { admin, bob, ines, .. } = current_student()
    change_disabled(admin, id_of(admin, "Ann"), true)
    record(admin, ines, :take_back)
    tab = admin.open_tab("/applicants/{ines}")
    expect tab.texts(css(".leaver span, .pledges .danger"))
      == ["Ann has left, and their pledge still counts.", "Has left"]
    tab.click("Release Ann's pledge")
    expect tab.has_text(
      css("dialog"),
      "Years that are over have been paid, so it's kept for 2025–26.",
    )
    tab.click("Release it")
    expect tab.texts(css(".outcome > *")) == ["Covered", "$28,000 short", "$30,000 short"]

    pledge(hire_cy(), ines, [28_000, 30_000], first_year: 2026)
    tab.reload()
    tab.click("Make an offer")
    for screen in [tab, bob.open_tab("/applicants/{ines}")] {
      expect screen.count(css(".alert, .danger")) == 0 and not screen.screen().contains("Release")
    }

    tab.type("Reply by", "2027-04-15")
    tab.click("Record offer")
    expect tab.texts(css(".standing .badge")) == ["Offer out"]
  })
}

test "a release keeps just the years that are over and that its own professor pledged" {
  play(() => {
    admin = signed_in("admin")
    ola = enter(admin, "Ola", [40_000, 40_000, 40_000, 40_000], first_year: 2024)
    (ann, ann_id) = professor("Ann", [50_000, 50_000, 50_000, 50_000], first_year: 2024)
    (bob, bob_id) = professor("Bob", [50_000, 50_000, 50_000, 50_000], first_year: 2024)
    pledge(ann, ola, [40_000, 40_000, 10_000, 10_000], first_year: 2024)
    pledge(bob, ola, [30_000, 30_000], first_year: 2026)
    accept_and_take_back(admin, ola)
    for id in [ann_id, bob_id] { change_disabled(admin, id, true) }

    release(admin, "Ann", ola)
    expect latest(admin, ola, 1) == [
      "Department office released the pledge of Ann, who had left, and kept it for 2024–25, 2025–26",
    ]
    expect gaps(admin, ola) == [0, 0, 10_000, 10_000] and warned_of(admin, ola) == ["Bob"]

    release(admin, "Bob", ola)
    expect latest(admin, ola, 1) == ["Department office released the pledge of Bob, who had left"]
    expect gaps(admin, ola) == [0, 0, 40_000, 40_000] and warned_of(admin, ola).is_empty()
    expect change_role(admin, ann_id, :administrator) fails e
      and e.message == "Ann has pledges, so has to stay a professor."
  })
}

test "a student whose first year hasn't begun keeps no year and isn't asked, but isn't drawn on"
    with test_tabs {
  play(() => {
    admin = signed_in("admin")
    (pia, uma) = (enter(admin, "Pia", [40_000, 40_000]), enter(admin, "Uma", [10_000, 10_000]))
    (ann, ann_id) = professor("Ann", [50_000, 50_000])
    (bob, _) = professor("Bob", [50_000, 50_000])
    pledge(ann, pia, [30_000, 30_000])
    pledge(bob, pia, [10_000, 10_000])
    accept_and_take_back(admin, pia)
    change_disabled(admin, ann_id, true)
    release(admin, "Ann", pia)
    expect gaps(admin, pia) == [30_000, 30_000] and asked_for(bob, uma).is_empty()

    tab = admin.open_tab("/applicants/{pia}")
    tab.click("Close application")
    expect not tab.has_text(css("dialog"), "paid")
    tab.click("Close it")
    expect shown(admin, pia).stage is :closed and own_funds(bob) == [50_000, 50_000]
  })
}

test "a student whose years are all over has nothing to release, and is asked about just those"
    with test_tabs {
  play(() => {
    admin = signed_in("admin")
    rex = enter(admin, "Rex", [40_000, 40_000], first_year: 2023)
    (ann, ann_id) = professor("Ann", [50_000, 50_000], first_year: 2023)
    pledge(ann, rex, [40_000, 40_000], first_year: 2023)
    accept_and_take_back(admin, rex)
    change_disabled(admin, ann_id, true)
    expect warned_of(admin, rex).is_empty()
    expect release(admin, "Ann", rex) fails e and e.message == "There's no such pledge to release."
    expect record(admin, rex, :close_student(2025)) fails e
      and e.message == "Rex can't have been paid for 2025–26."

    tab = admin.open_tab("/applicants/{rex}")
    tab.click("Close application")
    expect tab.texts(css("dialog label")) == ["None", "2023–24", "2024–25"]
    tab.click("2023–24")
    tab.click("Close it")
    record(admin, rex, :reopen)
    change_disabled(admin, ann_id, false)
    expect own_funds(signed_in("Ann")) == [10_000, 50_000]
  })
}

test "a year that was kept is settled with the rest when the student is closed" {
  play(() => {
    Student { admin, ines, .. } = handover()
    record(admin, ines, :close_student(2025))
    record(admin, ines, :reopen)
    change_disabled(admin, id_of(admin, "Ann"), false)
    expect own_funds(signed_in("Ann")) == [20_000, 50_000, 50_000]
  })
}

test "someone whose offer is taken back before they reply has every year released, and isn't asked"
    with test_tabs {
  play(() => {
    admin = signed_in("admin")
    vik = enter(admin, "Vik", [40_000, 40_000, 40_000], first_year: 2025)
    pledge(hire_cy(), vik, [40_000, 40_000, 40_000], first_year: 2025)
    record(admin, vik, offer())
    record(admin, vik, :take_back)
    change_disabled(admin, id_of(admin, "Cy"), true)
    release(admin, "Cy", vik)
    expect gaps(admin, vik) == [40_000, 40_000, 40_000]
    expect latest(admin, vik, 1) == ["Department office released the pledge of Cy, who had left"]

    tab = admin.open_tab("/applicants/{vik}")
    tab.click("Close application")
    expect not tab.has_text(css("dialog"), "paid")
    tab.click("Close it")
    expect shown(admin, vik).stage is :closed
  })
}

// ## Suggestions and a student's pay

test "no suggestion, move or plan gives a student's pay to someone else" {
  play(() => {
    Student { admin, bob, ines, .. } = handover()
    uma = enter_uma(admin)
    if each(false, true) {
      kill()
      start([])
    }

    expect bob.send(Server.suggestions.one(uma)) is none
    expect bob.send(Server.suggestions.list(true, 0)).total == 0
    move = Move {
      professor_id: id_of(admin, "Bob"),
      professor: "Bob",
      from_id: ines,
      from: "Ines",
      to_id: uma,
      parts: [Part { year: 2026, amount: 12_000 }, Part { year: 2027, amount: 10_000 }],
    }

    expect bob.send(Server.suggestions.make_move(Seen.of(move))) fails e and e.kind is :invalid
    moves: List<Move> = [move]
    for who in [admin, bob] {
      expect who.send(Server.plans.propose(uma, Seen.of(moves))) fails e and e.kind is :invalid
    }

    expect pledged(bob, ines) == [10_000, 12_000, 10_000]
    expect shown(bob, ines).status is :half_funded
  })
}

test "a suggestion may complete a student, and draws on others in their place" {
  play(() => {
    Student { admin, ines, .. } = handover()
    (cy, uma) = (hire_cy(), enter_uma(admin))
    kai = enter(admin, "Kai", [40_000, 40_000], first_year: 2026)
    pledge(cy, kai, [28_000, 30_000], first_year: 2026)
    expect asked_for(cy, ines) == ["Cy from Kai: 28000 30000"]
    expect asked_for(cy, uma) == ["Cy from Kai: 12000 10000"]
    expect asked_for(cy, kai).is_empty()
    expect cy.send(Server.suggestions.list(true, 0)).suggestions.map(it => copy it.name)
      == ["Uma", "Ines"]
  })
}

test "a student whom a raise leaves half-funded still isn't drawn on, or closed without an answer" {
  play(() => {
    Student { admin, ines, .. } = current_student()
    preview = Server.costs.preview(2027, 1_500)
    expect admin.send(preview) fails e and e.message.starts_with("Nobody would change")
    record(admin, ines, :take_back)
    expect admin.send(preview).rows.map(it => (it.old_cost, it.new_cost, it.readiness))
      == [(40_000, 41_500, :lost)]

    change_cost(admin, 2027, 1_500)
    expect shown(admin, ines).status is :half_funded and gaps(admin, ines) == [0, 0, 1_500]
    expect asked_for(admin, enter(admin, "Uma", [10_000, 10_000], first_year: 2026)).is_empty()
    expect record(admin, ines, :close) fails e
      and e.message == "Ines's first year has begun, so choose the last year that was paid."
  })
}
