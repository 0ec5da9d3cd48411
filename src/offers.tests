import test_tabs { css }
import server/scenarios { kill, start, wait }
import ../share/money { Dollars }
import ./applicant { Profile }
import ./applicants
import ./department { fully_funded }
import ./helpers {
  change_disabled, day, edit_applicant, enter, offer, pledge, pledge_edit, pledged, professor, race,
  record, release, shown, signed_in,
}
import ./main { play }
import ./pledges

with scenarios

test "one dollar short in one year stops an offer, whatever the surplus in another" {
  play(() => {
    (admin, (ann, _)) = (signed_in("admin"), professor("ann", [900, 900]))
    ines = enter(admin, "Ines", [100, 100])
    pledge(ann, ines, [900, 99])
    expect record(admin, ines, offer()) fails e
      and e.message == "An offer needs every year covered, and 2028–29 is $1 short."
    pledge(ann, ines, [100, 100])
    record(admin, ines, offer())
    expect shown(ann, ines).stage == :offered(day("2027-04-15"))
  })
}

test "an offer locks its pledges and costs, past its date, a restart and its acceptance" {
  play(() => {
    (admin, ann, ines) = fully_funded()
    record(admin, ines, :offer(day("2027-03-01")))
    wait(72h)
    kill()
    start([])
    if each(false, true) { record(admin, ines, :accept) }

    for amounts in [[0, 0], [100, 99]] {
      expect pledge(ann, ines, amounts.map(it => Dollars(it))) fails e
        and e.message == "Ines has an offer, so their pledges can't change while it stands."
    }

    expect edit_applicant(admin, ines, costs: [100, 101]) fails e
      and e.message.contains("while their offer stands")
    edit_applicant(admin, ines, profile: Profile { name: "Inês" })
  })
}

test "taking an offer back keeps the pledges, and unlocks them" {
  play(() => {
    (admin, ann, ines) = fully_funded()
    record(admin, ines, offer())
    record(admin, ines, :take_back)
    expect pledged(ann, ines) == [100, 100]
    pledge(ann, ines, [])
  })
}

test "declining or closing gives the money back, and reopening doesn't spend it twice" {
  play(() => {
    (admin, ann, ines) = fully_funded()
    for decision in each<List<Decision>>(
      [offer(), :decline],
      [offer(), :accept, :decline],
      [:close],
    ) {
      record(admin, ines, decision)
    }

    expect pledge(ann, ines, [1]) fails e and e.message == "Ines is out of the running."
    pledge(ann, enter(admin, "Kai", [100, 100]), [100, 100])
    record(admin, ines, :reopen)
    expect pledged(ann, ines) == [0, 0]
    expect record(admin, ines, offer()) fails _
  })
}

test "a reply needs an offer, an offer needs a date to come, and only an administrator decides" {
  play(() => {
    (admin, ann, ines) = fully_funded()
    for decision in [Decision.accept, :decline, :take_back, :move_date(day("2027-04-15"))] {
      expect record(admin, ines, decision) fails e and e.message.ends_with("Ines has no offer yet.")
    }

    expect record(admin, ines, :offer(day("2027-02-27"))) fails e
      and e.message == "That date has already passed."
    expect record(ann, ines, offer()) fails e and e.kind is :forbidden
    record(admin, ines, offer())
    expect record(ann, ines, :take_back) fails e and e.kind is :forbidden
    expect record(admin, ines, :close) fails e and e.message.contains("waiting for a reply")
  })
}

test "an offer isn't made on figures that have changed" {
  play(() => {
    (admin, ann, ines) = fully_funded()
    seen = Seen.of(shown(admin, ines))
    pledge(ann, ines, [100, 0])
    expect admin.send(Server.offers.decide(seen, offer())) fails e and e.code == "changed_elsewhere"
  })
}

type Few = List<Decision> where it.size <= 8

test "no screen from before the latest decision can decide or delete" (decisions: Few) {
  set_time_limit(5m)
  play(() => {
    (admin, _, ines) = fully_funded()
    var old_screens = List<Studentship>()
    for decision in decisions {
      screen = shown(admin, ines)
      record(admin, ines, with_usual_date(decision)) catch _ { continue }
      old_screens.push(screen)
    }

    for screen in old_screens {
      for decision in [offer(), :accept, :decline, :take_back, :close, :reopen] {
        expect admin.send(Server.offers.decide(Seen.of(screen), decision)) fails e
          and e.code == "changed_elsewhere"
      }

      expect admin.send(Server.applicants.delete(Seen.of(screen))) fails e
        and e.code == "changed_elsewhere"
    }
  })
}

// With one date for all, a second offer looks just like the first.
table with_usual_date(decision: Decision) -> Decision {
  :offer(_)     => offer()
  :move_date(_) => :move_date(day("2027-04-15"))
  else          => decision
}

test "when an offer and a withdrawal race, exactly one of them is saved" {
  play(() => {
    simulate(only: [], () => {
      (admin, ann, ines) = fully_funded()
      offering = Server.offers.decide(Seen.of(shown(admin, ines)), offer())
      withdrawing = Server.pledges.set(ines, pledge_edit(ann, ines, []))
      statuses = race([admin.new_call(offering), ann.new_call(withdrawing)])
      expect statuses.count(it => it == 200) == 1
      expect shown(ann, ines).stage.has_standing_offer() == (pledged(ann, ines) == [100, 100])
    })
  })
}

test "when a pledge races with closing the application, no money is left with someone who is out" {
  play(() => {
    simulate(only: [], () => {
      (admin, (ann, _)) = (signed_in("admin"), professor("ann", [100]))
      ines = enter(admin, "Ines", [100, 100])
      closing = Server.offers.decide(Seen.of(shown(admin, ines)), :close)
      pledging = Server.pledges.set(ines, pledge_edit(ann, ines, [60]))
      statuses = race([admin.new_call(closing), ann.new_call(pledging)])
      is_closed = shown(ann, ines).stage is :closed
      expect statuses == if is_closed { [200, 400] } else { [400, 200] }
      expect pledged(ann, ines) == if is_closed { [0, 0] } else { [60, 0] }
    })
  })
}

// ## Through the page

test "the administrator makes an offer, extends it when it's overdue, and records the reply"
    with test_tabs {
  play(() => {
    (admin, ann, ines) = fully_funded()
    tab = admin.open_tab("/applicants/{ines}")
    expect tab.texts(css(".standing .badge, .standing p"))
      == ["Ready for an offer", "All 2 years are covered."]
    tab.click("Make an offer")
    tab.type("Reply by", "2027-02-01")
    tab.click("Record offer")
    expect tab.is_visible("That date has already passed.")
    tab.type("Reply by", "2027-03-02")
    tab.click("Record offer")
    expect tab.is_visible("Their reply is due by Mar 2, 2027. The pledges are locked.")
    tab.close()

    wait(72h)
    later = admin.open_tab("/applicants/{ines}")
    expect later.texts(css(".standing .badge")) == ["Offer out", "Reply overdue"]
    later.click("Change reply date")
    later.type("Reply by", "2027-04-15")
    later.click("Save date")
    expect later.texts(css(".standing .badge")) == ["Offer out"]
    later.click("Record acceptance")
    later.click("Yes, accepted")
    expect later.is_visible("$200 is promised over 2 years. The pledges are locked.")
    expect ann.open_tab("/applicants/{ines}").count(css(".standing button")) == 0
  })
}

test "an offer promises the cost and not the surplus, and can be taken back or declined"
    with test_tabs {
  play(() => {
    (admin, _, ines) = fully_funded()
    pledge(professor("bo", [30]).0, ines, [30])
    tab = admin.open_tab("/applicants/{ines}")
    tab.click("Make an offer")
    expect tab.is_visible("It promises $200 over 2 years, and locks the pledges.")
    tab.type("Reply by", "2027-04-15")
    tab.click("Record offer")
    if each(false, true) {
      tab.click("Record acceptance")
      tab.click("Yes, accepted")
      expect tab.is_visible("$200 is promised over 2 years. The pledges are locked.")
    }

    (button, answer, status) = each(
      ("Take back offer", "Take it back", "Ready for an offer"),
      ("Record decline", "Yes, declined", "Declined"),
    )
    tab.click(button)
    tab.click(answer)
    expect tab.texts(css(".standing .badge")) == [status]
  })
}

test "an applicant with a gap can't be offered a place, but can be closed and reopened"
    with test_tabs {
  play(() => {
    (admin, ann, ines) = fully_funded()
    pledge(ann, ines, [100, 70])
    tab = admin.open_tab("/applicants/{ines}")
    expect tab.is_visible("$30 is still needed, in 1 of 2 years.")
      and tab.is_disabled("Make an offer")
    tab.click("Close application")
    expect tab.has_text(css("dialog"), "The $170 that's pledged goes back")
    tab.click("Close it")
    tab.click("Reopen application")
    expect tab.texts(css(".standing .badge, .standing p"))
      == ["No pledges", "$200 is still needed, in 2 of 2 years."]
  })
}

test "a professor who is withdrawing as the offer is made is told that it's too late"
    with test_tabs {
  play(() => {
    (admin, ann, ines) = fully_funded()
    tab = ann.open_tab("/applicants/{ines}")
    tab.click("Change my pledge")
    tab.click("Clear every year")
    record(admin, ines, offer())
    tab.click("Save pledge")
    expect tab.is_visible("Ines has an offer, so their pledges can't change while it stands.")
  })
}

test "only once a professor has left can the administrator release their pledge" with test_tabs {
  play(() => {
    (admin, _, ines) = fully_funded()
    ann_id = copy shown(admin, ines).backers[0].professor_id
    expect release(admin, "ann", ines) fails e and e.kind is :forbidden

    record(admin, ines, offer())
    change_disabled(admin, ann_id, true)
    expect release(admin, "ann", ines) fails e and e.message.contains("while it stands")

    record(admin, ines, :take_back)
    releasing = Server.offers.release_pledge(Seen.of(shown(admin, ines)), ann_id)
    expect professor("bo", []).0.send(releasing) fails e and e.kind is :forbidden
    tab = admin.open_tab("/applicants/{ines}")
    tab.click("Make an offer")
    expect tab.is_visible("It rests on a pledge from ann, who has left.")
    tab.click("Cancel")
    tab.click("Release ann's pledge")
    tab.click("Release it")
    expect tab.is_visible("$200 is still needed, in 2 of 2 years.")
    expect tab.texts(css(".deed"))[0]
      == "Department office released the pledge of ann, who had left"
  })
}

test "an offer that arrives late doesn't bring back one that has been taken back" with test_tabs {
  play(() => {
    (admin, _, ines) = fully_funded()
    tab = admin.open_tab("/applicants/{ines}")
    tab.click("Make an offer")
    tab.type("Reply by", "2027-04-15")
    tab.set_network(:late_request(5s))
    tab.click("Record offer")

    record(admin, ines, offer())
    record(admin, ines, :take_back)
    test_tabs.wait(1m)
    expect shown(admin, ines).stage is :open
  })
}
