// Plans, as they're read and answered on the page.
import test_tabs { BrowserTab, becomes_true, css }
import server/scenarios
import ./applicant { Name }
import ./department { Faculty, two_rivals }
import ./helpers { agree_to, asked_for, cancel_plan, enter, plan_for, pledge, pledged, propose_for }
import ./main { play }

with scenarios, test_tabs

const last = "Yours is the last agreement, so the money moves at once."

fn buttons(tab: BrowserTab) -> List<Text> { tab.texts(css(".suggestion button")) }

test "one professor proposes a plan, and another is told that they're last and carries it out" {
  play(() => {
    Faculty { admin, ann, bob, cy, ines, .. } = two_rivals()
    expect buttons(cy.open_tab("/applicants/{ines}")).is_empty()
    expect buttons(admin.open_tab("/applicants/{ines}")) == ["Propose as a plan"]
    hers = ann.open_tab("/applicants/{ines}")
    hers.click("Propose as a plan for Ines")
    expect hers.has_text(
      css("dialog"),
      "isn't the last agreement. The money moves as soon as Bob has",
    )
    hers.click("Propose it")
    expect hers.texts(css(".suggestion h3"))
      == ["Open plan: moving $20,000 together would complete Ines"]
    expect buttons(hers) == ["Say no", "Cancel plan", "Withdraw my agreement"]
    expect buttons(cy.open_tab("/applicants/{ines}")).is_empty()
    expect buttons(admin.open_tab("/applicants/{ines}")) == ["Cancel plan"]

    his = bob.open_tab("/applicants/{ines}")
    expect his.texts(css(".move")) == [
      "Ann would move $12,000 from Kai, who is $44,000 short",
      "You would move $8,000 from Kai, who is $44,000 short",
    ]
    expect his.texts(css(".parties > *")) == ["Ann has agreed", "Bob is awaited"]
    expect buttons(his) == ["Say no", "Agree"]
    his.click("Agree to the plan for Ines")
    expect his.texts(css("dialog p")) == ["You would move $8,000 from Kai.", last]
    his.click("Yes, agree")
    expect his.is_visible("The money has moved, and Ines is ready for an offer.")
    expect his.is_visible("All 2 years are covered.") and his.count(css(".suggestion, dialog")) == 0
  })
}

test "a professor who would be alone in a plan is told that proposing it moves the money" {
  play(() => {
    Faculty { dee, kai, .. } = two_rivals()
    tab = dee.open_tab("/tied-up")
    tab.click("Propose as a plan for Kai")
    expect tab.has_text(css("dialog"), last)
    tab.click("Propose it")
    expect tab.is_visible("The money has moved, and Kai is ready for an offer.")
    expect pledged(dee, kai) == [22_000, 22_000]
  })
}

test "a professor agrees, withdraws, agrees again and says no, and the administrator cancels" {
  play(() => {
    Faculty { admin, ann, ines, .. } = two_rivals()
    office = admin.open_tab("/tied-up")
    office.click("Propose as a plan for Ines")
    office.click("Propose it")
    office.click("Cancel plan for Ines")
    office.click("Cancel it")
    expect plan_for(ann, ines) is none

    propose_for(admin, ines)
    tab = ann.open_tab("/tied-up")
    for _ in 0..2 {
      tab.click("Agree to the plan for Ines")
      tab.click("Yes, agree")
      expect tab.texts(css(".parties > *")) == ["Ann has agreed", "Bob is awaited"]
      tab.click("Withdraw my agreement for Ines")
      expect tab.texts(css(".parties > *")) == ["Ann is awaited", "Bob is awaited"]
    }

    tab.click("Say no to moving from Kai to Ines")
    expect tab.has_text(css("dialog"), "That ends the plan.")
    tab.click("Yes, say no")
    expect tab.count(css(".plan")) == 0
      and asked_for(ann, ines) == ["Bob from Kai: 7000 7000", "Cy from Kai: 3000 3000"]
  })
}

test "an open dialog follows the colleagues' answers, and closes with its plan" {
  play(() => {
    Faculty { admin, ann, bob, ines, .. } = two_rivals()
    propose_for(admin, ines)
    tab = bob.open_tab("/applicants/{ines}")
    tab.click("Agree to the plan for Ines")
    expect tab.has_text(css("dialog"), "Yours isn't the last agreement.")
    expect not agree_to(ann, ines) and becomes_true(15s, () => tab.is_visible(last))

    cancel_plan(admin, ines)
    propose_for(admin, ines)
    expect becomes_true(15s, () => tab.count(css("dialog")) == 0)
  })
}

test "moves that change while a proposal is being confirmed aren't proposed" {
  play(() => {
    Faculty { ann, ines, kai, .. } = two_rivals()
    tab = ann.open_tab("/applicants/{ines}")
    tab.click("Propose as a plan for Ines")
    pledge(ann, kai, [10_000, 10_000])
    test_tabs.wait(each(0s, 20s))
    tab.click("Propose it")
    expect plan_for(ann, ines) is none and pledged(ann, ines) == [0, 0]
  })
}

test "a last agreement whose reply is lost moves the money once, and is reported as saved" {
  play(() => {
    Faculty { ann, bob, ines, .. } = two_rivals()
    propose_for(ann, ines)
    tab = bob.open_tab("/applicants/{ines}")
    tab.click("Agree to the plan for Ines")
    tab.set_network(:lost_reply(1))
    tab.click("Yes, agree")
    expect becomes_true(
      45s,
      () => tab.is_visible("The money has moved, and Ines is ready for an offer."),
    )
    expect pledged(bob, ines) == [4_000, 4_000]
  })
}

test "every screen counts the plans that await a professor, and leads to just those" {
  play(() => {
    Faculty { admin, ann, bob, cy, ines, kai, .. } = two_rivals()
    tab = bob.open_tab("/")
    tab.resize(390, 800)
    expect tab.count(css(".awaiting")) == 0
    propose_for(admin, kai)
    propose_for(ann, ines)
    expect becomes_true(15s, () => tab.is_visible("1 plan awaits your answer"))
    for who in [admin, ann, cy] { expect who.open_tab("/").count(css(".awaiting")) == 0 }

    for address in ["/tied-up", "/my-funds", "/account", "/applicants/{kai}"] {
      tab.visit(address)
      expect tab.is_visible("1 plan awaits your answer")
    }

    tab.click("1 plan awaits your answer")
    expect tab.texts(css(".plan h3 a")) == ["Ines"]
    tab.click("Agree to the plan for Ines")
    tab.click("Yes, agree")
    expect tab.is_visible("No plan awaits your answer.") and tab.count(css(".awaiting")) == 0
  })
}

test "plans that await a professor come ten at a time" {
  play(() => {
    Faculty { admin, ann, .. } = two_rivals()
    for number in 1..=12 {
      id = enter(admin, Name("No. {number}"), [30 - number, 10])
      pledge(ann, id, [1])
      propose_for(admin, id)
    }

    tab = ann.open_tab("/")
    expect tab.has_text(css(".callout p"), "No. 12. There are moves for 13 others too.")
    tab.click("12 plans await your answer")
    expect tab.texts(css(".plan h3 a")) == List.filled_by(10, i => Text("No. {12 - i}"))
    tab.click("Next")
    expect tab.texts(css(".plan h3 a")) == ["No. 2", "No. 1"] and tab.is_visible("12 in all")
  })
}
