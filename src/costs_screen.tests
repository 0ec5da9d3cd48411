// The screen on which an administrator changes a year's cost.
import test_tabs { BrowserTab, css, wait }
import server/scenarios
import ./department { costs_with, first_costs, intake, raised_costs }
import ./helpers { ask_for, change_cost, offer, pledge, record }
import ./main { play }

with scenarios, test_tabs

fn rows(tab: BrowserTab) -> List<Text> {
  tab.texts(css(".preview td")).chunks(4).map(cells => cells.join(", "))
}

test "the administrator previews a raise, saves it, and lowers the year again" {
  play(() => {
    dept = intake()
    tab = dept.admin.open_tab("/")
    tab.click("Change a year's cost")
    ask_for(tab, "2028–29", "Raise", "$1,500")
    expect tab.texts(css("h2")) == ["Raise 2028–29 by $1,500 for 3 applicants?"]
    expect rows(tab) == [
      "Ines, $40,000, $41,500, Stops being ready",
      "Uma, $40,000, $41,500, –",
      "Kai, $42,000, $43,500, –",
    ]
    expect tab.count(css(".locked")) == 0 and dept.costs() == first_costs

    tab.click("Save the new costs")
    expect tab.is_visible("Changed the cost of 2028–29 by $1,500 for 3 applicants.")
    expect tab.texts(css(".row-link")) == ["Uma", "Ines", "Kai", "Noor"]
    expect tab.texts(css(".gap")) == ["–", "$1,500", "$65,500", "$60,000"]

    tab.click("Change a year's cost")
    ask_for(tab, "2028–29", "Lower", "1500")
    expect tab.texts(css("h2")) == ["Lower 2028–29 by $1,500 for 3 applicants?"]
    expect rows(tab)[0] == "Ines, $41,500, $40,000, Becomes ready"
    expect tab.count(css(".preview .badge")) == 1
    tab.click("Save the new costs")
    expect dept.costs() == first_costs
  })
}

test "the preview puts those who are marked first, and names those whose offer stands" {
  play(() => {
    dept = intake()
    record(dept.admin, dept.uma, offer())
    pledge(dept.bob, dept.kai, [10_000, 42_000], first_year: 2028)
    tab = dept.admin.open_tab("/applicants/costs")
    ask_for(tab, "2028–29", "Lower", "32,000")
    expect rows(tab) == ["Kai, $42,000, $10,000, Becomes ready", "Ines, $40,000, $8,000, –"]
    expect tab.texts(css(".locked"))
      == ["These keep their cost, since it can't change while their offer stands: Uma."]
  })
}

test "a change that's refused says why, and has nothing to save" {
  play(() => {
    tab = intake().admin.open_tab("/applicants/costs")
    for (year, direction, amount, why) in [
      ("2028–29", "Raise", "$0", "The amount is $0"),
      ("2028–29", "Raise", "$1,500.50", "Enter whole dollars"),
      ("2028–29", "Lower", "-1,500", "Enter whole dollars"),
      ("2031–32", "Raise", "1,500", "nobody in the running has 2031–32"),
      ("2028–29", "Raise", "9,958,001", "Kai costs $42,000"),
      ("2028–29", "Raise", "20,000,000", "Ines costs $40,000"),
      ("2028–29", "Lower", "40,000", "Ines costs $40,000"),
    ] {
      ask_for(tab, year, direction, amount)
      expect tab.has_text(css("form"), why) and not tab.is_visible("Save the new costs")
    }
  })
}

test "changing any field takes the preview away" {
  play(() => {
    tab = intake().admin.open_tab("/applicants/costs")
    for (field, entry) in [
      ("Academic year", "2029–30"), ("Raise or lower", "Lower"), ("Amount", "15"),
    ] {
      ask_for(tab, "2028–29", "Raise", "1,500")
      expect tab.is_visible("Save the new costs")
      tab.type(field, entry)
      expect not tab.is_visible("Save the new costs")
    }
  })
}

test "a preview that a colleague has overtaken is refused, however often it's pressed" {
  play(() => {
    dept = intake()
    tab = dept.admin.open_tab("/applicants/costs")
    ask_for(tab, "2028–29", "Raise", "1,500")
    change_cost(dept.admin, 2028, 1_500)
    wait(1m)
    for _ in 0..2 {
      tab.click("Save the new costs")
      expect tab.has_text(css(".preview"), "nothing was saved. Preview it again.")
      expect dept.costs() == raised_costs
    }

    tab.click("Preview")
    expect rows(tab)[0] == "Uma, $41,500, $43,000, Stops being ready"
    expect not tab.has_text(css(".preview"), "nothing was saved")
    tab.click("Save the new costs")
    expect dept.costs() == costs_with(43_000, 43_000, 45_000)
  })
}

test "a save whose reply is lost raises the costs once" {
  play(() => {
    dept = intake()
    tab = dept.admin.open_tab("/applicants/costs")
    ask_for(tab, "2028–29", "Raise", "1,500")
    tab.set_network(:lost_reply(1))
    tab.click("Save the new costs")
    wait(1m)
    expect tab.count(css(".board")) == 1 and dept.costs() == raised_costs
  })
}

test "a professor isn't offered the change, and can't open its screen" {
  play(() => {
    tab = intake().ann.open_tab("/")
    expect tab.count(css(".board")) == 1 and not tab.is_visible("Change a year's cost")
    tab.visit("/applicants/costs")
    expect tab.is_visible("Go to the applicants") and not tab.is_visible("Preview")
  })
}
