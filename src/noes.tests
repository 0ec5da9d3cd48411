import test_tabs { css }
import server/scenarios
import ./department { Faculty, two_rivals }
import ./helpers {
  asked_for, cancel_plan, delete_applicant, enter, first_move, latest, noes_to, own_no, plan_for,
  pledge, pledged, propose_for, record, say_no, take_back_no,
}
import ./main { play }

with scenarios

test "a no leaves a pledge out of one applicant's suggestions, and doesn't stop a pledge by hand" {
  play(() => {
    Faculty { admin, ann, bob, ines, kai, .. } = two_rivals()
    old_move = first_move(ann, ines)
    say_no(ann, ines, kai)
    expect asked_for(bob, ines) == ["Bob from Kai: 7000 7000", "Cy from Kai: 3000 3000"]
    expect ann.send(Server.suggestions.make_move(old_move)) fails e and e.kind is :invalid
    expect asked_for(bob, enter(admin, "Noor", [6_000, 6_000])) == ["Ann from Kai: 6000 6000"]

    pledge(ann, kai, [])
    pledge(ann, ines, [1_000, 1_000])
    pledge(ann, kai, [9_000, 9_000])
    expect pledged(ann, ines) == [1_000, 1_000] and noes_to(bob, ines) == ["Ann from Kai"]
    expect asked_for(bob, ines) == ["Bob from Kai: 7000 7000", "Cy from Kai: 2000 2000"]
    take_back_no(ann, ines)
    expect asked_for(bob, ines) == ["Ann from Kai: 9000 9000"]
    expect latest(bob, ines, 3) == [
      "Ann took back their no to moving money here from Kai",
      "Ann set their pledge",
      "Ann said no to moving their money here from Kai",
    ]
  })
}

test "only a professor who is asked can say no, and a late call doesn't take back a later one" {
  play(() => {
    Faculty { admin, ann, bob, cy, ines, kai, .. } = two_rivals()
    expect say_no(admin, ines, kai) fails e and e.kind is :forbidden
    expect say_no(cy, ines, kai) fails e and e.kind is :invalid
    say_no(ann, ines, kai)
    expect say_no(ann, ines, kai) fails e and e.kind is :invalid

    late = Server.noes.take_back(own_no(ann, ines))
    expect bob.send(late) fails e and e.kind is :forbidden
    take_back_no(ann, ines)
    say_no(ann, ines, kai)
    expect ann.send(late) fails e and e.message == "That no is already gone."
    expect noes_to(ann, ines) == ["Ann from Kai"]
  })
}

test "a no outlasts closing either application, and goes when either is deleted" {
  play(() => {
    Faculty { admin, ann, dee, ines, kai, .. } = two_rivals()
    noor = enter(admin, "Noor", [6_000, 6_000])
    say_no(ann, noor, kai)
    say_no(ann, ines, kai)
    say_no(dee, kai, ines)
    record(admin, ines, :close)
    expect noes_to(ann, ines) == ["Ann from Kai"] and noes_to(ann, kai) == ["Dee from Ines"]

    delete_applicant(admin, ines)
    expect noes_to(ann, ines).is_empty() and noes_to(ann, kai).is_empty()
    expect noes_to(ann, noor) == ["Ann from Kai"]
      and asked_for(ann, noor) == ["Bob from Kai: 6000 6000"]
    expect latest(ann, kai, 1) == ["Dee said no to moving their money here from another applicant"]
  })
}

test "a no ends a plan, and other money is suggested until there's none" {
  play(() => {
    Faculty { admin, ann, bob, cy, ines, kai, .. } = two_rivals()
    propose_for(ann, ines)
    say_no(bob, ines, kai)
    expect plan_for(ann, ines) is none and pledged(ann, kai) == [6_000, 6_000]
    expect latest(ann, ines, 2)
      == ["Bob ended the plan by saying no", "Bob said no to moving their money here from Kai"]
    expect asked_for(ann, ines) == ["Ann from Kai: 6000 6000", "Cy from Kai: 4000 4000"]

    say_no(cy, ines, kai)
    for amount in [7_000, 8_000] {
      pledge(bob, kai, [amount, amount])
      found = ann.send(Server.suggestions.list(true, 0))
      expect asked_for(ann, ines).is_empty()
        and found.total == 1
        and found.suggestions[0].name == "Kai"
    }

    expect noes_to(ann, ines) == ["Bob from Kai", "Cy from Kai"]
    expect admin.send(Server.noes.take_back(own_no(bob, ines))) fails e and e.kind is :forbidden
    take_back_no(bob, ines)
    expect asked_for(ann, ines) == ["Ann from Kai: 6000 6000", "Bob from Kai: 4000 4000"]
      and plan_for(ann, ines) is none
  })
}

test "a no from an old screen only ends a plan that draws on that pledge" {
  play(() => {
    Faculty { admin, ann, bob, cy, ines, kai, .. } = two_rivals()
    propose_for(admin, ines)
    to_first_plan = Server.noes.say(ines, kai, plan_for(bob, ines)?.ballot.plan_id)
    cancel_plan(admin, ines)
    propose_for(admin, ines)
    expect bob.send(to_first_plan) fails e and e.message.starts_with("That plan has ended.")

    // The suggestion would now ask only Cy, and then only Ann.
    pledge(cy, kai, [10_000, 10_000])
    cy.send(Server.noes.say(ines, kai, none))
    pledge(ann, kai, [10_000, 10_000])
    expect plan_for(ann, ines) is not none
    bob.send(Server.noes.say(ines, kai, none))
    expect plan_for(ann, ines) is none and asked_for(ann, ines) == ["Ann from Kai: 10000 10000"]
  })
}

test "a professor says no on the page, everyone sees that, and only they can take it back"
    with test_tabs {
  play(() => {
    Faculty { admin, bob, ines, .. } = two_rivals()
    tab = bob.open_tab("/applicants/{ines}")
    expect tab.count(css(".say-no")) == 1 and not tab.is_visible("Who has said no")
    tab.click("Say no to moving from Kai to Ines")
    tab.click("Yes, say no")
    expect tab.texts(css(".move b")) == ["Ann", "Cy"]
    expect tab.texts(css(".noes li > div")) == ["You said no to moving money from Kai"]

    office = admin.open_tab("/applicants/{ines}")
    expect office.texts(css(".noes li")) == ["Bob said no to moving money from Kai"]
    tab.click("Take back my no to moving from Kai")
    expect tab.texts(css(".move b")) == ["Ann", "You"] and tab.count(css(".noes")) == 0
  })
}
