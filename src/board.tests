import test_tabs { BrowserTab, css }
import server/scenarios { anonymous, wait }
import ./account { signed_in }
import ./department { marine_science }
import ./main { play }
import ./offers { day, offer, record }

with scenarios, test_tabs

// How much of the bar at a position is filled, in percent.
pub fn fullness(tab: BrowserTab, bars: Str, fills: Str, position: Int) -> Int {
  (bar, fill) = (tab.bounding_boxes(css(bars))[position], tab.bounding_boxes(css(fills))[position])
  (fill.width / bar.width * 100.0).round().to_int_clamped(0, 1_000)
}

test "a new department has no applicants, and a visitor can't ask for them" {
  play(() => {
    tab = signed_in("admin").open_tab("/")
    expect tab.has_text(css(".board"), "Nobody is in the running.")
    expect tab.texts(css(".stats dd")) == ["0", "0", "0", "$0"]
    expect anonymous().send(Server.board.list()) fails e and e.kind is :signed_out
  })
}

test "the list shows each applicant's gaps, with the closest to an offer first" {
  play(() => {
    tab = marine_science().lindqvist.open_tab("/")
    expect tab.texts(css(".row-link")) == ["Noor Rahman", "Ines Duarte", "Kai Mahoe", "Tomás Vega"]
    expect tab.texts(css(".board .badge"))
      == ["Ready for an offer", "Half-funded", "Half-funded", "No pledges"]

    // Ines's $6,000 surplus in her first year isn't taken off her gap.
    expect tab.texts(css(".gap")) == ["–", "$18,000", "$155,000", "$250,000"]
    expect tab.texts(css(".lack"))[2..12].join(" ") == "✓ ✓ ✓ ✓ $18K $18K $29K $30K $51K $27K"
    expect tab.texts(css(".backers"))[1..3].join("; ")
      == "Ada Okafor, Erik Lindqvist; Erik Lindqvist, Mei Tanaka"
    expect tab.texts(css(".own")) == ["–", "$118,000", "$35,000", "–"]
    expect tab.texts(css(".stats dd")) == ["1", "0", "2", "$333,000"]

    // These are the gauges of Ines's first year, which has a surplus, and her last.
    expect fullness(tab, ".track", ".track > span", 2) == 100
    expect fullness(tab, ".track", ".track > span", 6) == 65

    tab.type("Search applicants", "coral")
    expect tab.texts(css(".row-link")) == ["Kai Mahoe"]
  })
}

test "replies move applicants to their own tabs, and a late one is pointed out" {
  play(() => {
    dept = marine_science()
    record(dept.admin, dept.noor, :offer(day("2027-03-01")))
    record(dept.admin, dept.kai, :close)
    wait(48h)
    tab = dept.admin.open_tab("/")
    expect tab.texts(css(".stats dd")) == ["0", "1", "1 overdue", "1", "$238,000"]

    record(dept.admin, dept.noor, :accept)
    tab.reload()
    expect tab.texts(css(".row-link")) == ["Ines Duarte", "Tomás Vega"]
    tab.click("Accepted (1)")
    expect tab.texts(css(".row-link")) == ["Noor Rahman"]
    tab.click("Closed (1)")
    expect tab.texts(css(".row-link")) == ["Kai Mahoe"] and tab.texts(css(".gap")) == ["–"]
  })
}
