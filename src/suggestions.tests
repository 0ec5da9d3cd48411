import test_tabs { css }
import server/scenarios { TestClient }
import ./applicant { Name }
import ./department { marine_science }
import ./helpers {
  asked_for, enter, first_move, offer, pledge, pledged, professor, race, record, shown, signed_in,
}
import ./main { play }

with scenarios

test "a professor is shown their tied-up money, moves it, and completes an applicant"
    with test_tabs {
  play(() => {
    dept = marine_science()
    tab = dept.lindqvist.open_tab("/")
    expect tab.texts(css(".callout p")) == [
      "Moving $18,000 that's tied up elsewhere would complete Ines Duarte. There are moves for 1 other too.",
    ]
    tab.click("See how")
    expect tab.texts(css(".suggestion h3"))
      == ["Moving $18,000 would complete Ines Duarte", "Moving $155,000 would complete Kai Mahoe"]
    expect tab.texts(css(".move")) == [
      "You could move $18,000 from Kai Mahoe, who is $155,000 short",
      "You could move $112,000 from Ines Duarte, who is $18,000 short",
      "Ada Okafor could move $43,000 from Ines Duarte, who is $18,000 short",
    ]
    parts = tab.texts(css(".parts .badge"))
    expect parts[0] == "$18,000 in 2031–32"
      and parts[6..].join(", ")
        == "$10,000 in 2028–29, $10,000 in 2029–30, $20,000 in 2030–31, $3,000 in 2031–32"

    // Ines and Kai together have enough for Tomás in every year.
    tab.click("Include applicants with no pledges")
    expect tab.texts(css(".suggestion h3")).last() == "Moving $250,000 would complete Tomás Vega"

    tab.click("Move my pledge from Kai Mahoe to Ines Duarte")
    tab.click("Move it")
    expect pledged(dept.lindqvist, dept.ines) == [24_000, 19_000, 20_000, 31_000, 42_000]
    expect pledged(dept.lindqvist, dept.kai) == [10_000, 0, 0, 0, 7_000]
    expect tab.count(css(".suggestion")) == 0
    expect tab.is_visible("Right now, no money that's tied up would complete anyone.")
    record(dept.admin, dept.ines, offer())
  })
}

test "suggestions come ten at a time, and the first screen counts them all" with test_tabs {
  play(() => {
    (admin, (ann, _)) = (signed_in("admin"), professor("ann", [999, 999]))
    for number in 1..=12 {
      pledge(ann, enter(admin, Name("No. {number}"), [30 - number, 10]), [10, 10])
    }

    tab = ann.open_tab("/")
    expect tab.has_text(css(".callout p"), "No. 12. There are moves for 11 others too.")
    tab.click("See how")
    expect tab.texts(css(".suggestion h3 a")) == List.filled_by(10, i => Text("No. {12 - i}"))
    expect tab.is_disabled("Previous")
    tab.click("Next")
    expect tab.texts(css(".suggestion h3 a")) == ["No. 2", "No. 1"] and tab.is_disabled("Next")
    tab.click(each("Previous", "Include applicants with no pledges"))
    expect tab.count(css(".suggestion")) == 10
  })
}

test "everyone sees a suggestion, but only its professor can follow it" with test_tabs {
  play(() => {
    dept = marine_science()
    for who in [copy dept.okafor, copy dept.admin] {
      tab = who.open_tab("/applicants/{dept.ines}")
      expect tab.texts(css(".move b")) == ["Erik Lindqvist"]
        and tab.count(css(".suggestion li button")) == 0
      expect who.send(Server.suggestions.make_move(first_move(who, dept.ines))) fails e
        and e.message == "Only its own professor can move a pledge."
    }
  })
}

// Ann backs both Ines and Kai, and could complete either from the other.
fn rivals() -> (TestClient, Text, Text) {
  (admin, (ann, _)) = (signed_in("admin"), professor("ann", [120, 120]))
  (ines, kai) = (enter(admin, "Ines", [100, 100]), enter(admin, "Kai", [100, 100]))
  pledge(ann, ines, [70, 60])
  pledge(ann, kai, [50, 60])
  (ann, ines, kai)
}

test "a move from an old screen doesn't raid someone who has since been completed" {
  play(() => {
    (ann, ines, kai) = rivals()
    to_ines = first_move(ann, ines)
    pledge(professor("bo", [50, 40]).0, kai, [50, 40])
    expect ann.send(Server.suggestions.make_move(to_ines)) fails e
      and e.message == "The pledges have changed, and that move is no longer suggested."
  })
}

test "a move from an old screen doesn't overfill a gap that has since shrunk" {
  play(() => {
    (ann, ines, _) = rivals()
    to_ines = first_move(ann, ines)
    pledge(professor("bo", [10]).0, ines, [10])
    expect ann.send(Server.suggestions.make_move(to_ines)) fails e and e.code == "changed_elsewhere"
  })
}

test "of two opposite moves at once, one is made, and no money appears or goes" {
  play(() => {
    simulate(only: [], () => {
      (ann, ines, kai) = rivals()
      moves = [first_move(ann, ines), first_move(ann, kai)]
      statuses = race(moves.map(move => ann.new_call(Server.suggestions.make_move(move))))
      expect statuses.count(it => it == 200) == 1
      expect [pledged(ann, ines), pledged(ann, kai)].sorted() == [[20, 20], [100, 100]]
    })
  })
}

// Ines lacks $10,000 in each of two years, and Ann, Bob and Cy back only Kai, with these amounts.
// Returns those three, and Ines.
fn kais_backers(amounts: [List<Dollars>]) -> (List<TestClient>, Text) {
  admin = signed_in("admin")
  (ines, kai) = (enter(admin, "Ines", [40_000, 40_000]), enter(admin, "Kai", [40_000, 40_000]))
  pledge(professor("Dee", [30_000, 30_000]).0, ines, [30_000, 30_000])
  backers = ["Ann", "Bob", "Cy"].map(name => professor(name, [10_000, 10_000]).0)
  for i, backer in backers { pledge(backer, kai, amounts[i]) }

  (backers, ines)
}

test "a suggestion leaves out a pledge that the others can do without, trying the last first" {
  (amounts, asked) = each<(List<List<Dollars>>, List<Text>)>(
    (
      [[500, 500], [6_000, 6_000], [7_000, 7_000]],
      ["Bob from Kai: 6000 6000", "Cy from Kai: 4000 4000"],
    ),
    (
      [[3_000, 3_000], [4_000, 4_000], [8_000, 8_000]],
      ["Ann from Kai: 3000 3000", "Cy from Kai: 7000 7000"],
    ),
    (
      [[10_000, 0], [6_000, 6_000], [4_000, 4_000]],
      ["Bob from Kai: 6000 6000", "Cy from Kai: 4000 4000"],
    ),
  )

  play(() => {
    (backers, ines) = kais_backers(amounts)
    expect asked_for(backers[0], ines) == asked

    // Each goes by the screen from before either had moved.
    steps = backers[0].send(Server.suggestions.one(ines))?.steps else []
    for step in each(steps, steps.reversed()) {
      signed_in(step.move.professor).send(Server.suggestions.make_move(Seen.of(step.move)))
    }

    expect shown(backers[0], ines).status is :ready
  })
}
