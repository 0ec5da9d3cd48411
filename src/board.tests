import calls
import test_tabs { BrowserTab, css }
import server/scenarios { anonymous, wait }
import ../share/money { Dollars }
import ./applicant { Cost, Profile }
import ./department { Faculty, marine_science, two_rivals }
import ./helpers {
  day, edit_applicant, enter, fullness, pledge, professor, propose_for, record, sign_in_by_form,
  signed_in,
}
import ./main { play }

with scenarios, test_tabs

test "a new department has no applicants, and a visitor can't ask for them" {
  play(() => {
    tab = signed_in("admin").open_tab("/")
    expect tab.has_text(css(".board"), "Nobody is in the running.")
    expect tab.texts(css(".stats dd")) == ["0", "0", "0", "$0"]
    expect anonymous().send(Server.board.list()) fails e and e.kind is :signed_out
  })
}

test "the list shows each applicant's gaps, with the closest to an offer first" {
  play(() => {
    tab = marine_science().lindqvist.open_tab("/")
    expect tab.texts(css(".row-link")) == ["Noor Rahman", "Ines Duarte", "Kai Mahoe", "Tomás Vega"]
    expect tab.texts(css(".board .badge"))
      == ["Ready for an offer", "Half-funded", "Half-funded", "No pledges"]

    // Ines's $6,000 surplus in her first year isn't taken off her gap.
    expect tab.texts(css(".gap")) == ["–", "$18,000", "$155,000", "$250,000"]
    expect tab.texts(css(".lack"))[2..12].join(" ") == "✓ ✓ ✓ ✓ $18K $18K $29K $30K $51K $27K"
    expect tab.texts(css(".backers"))[1..3].join("; ")
      == "Ada Okafor, Erik Lindqvist; Erik Lindqvist, Mei Tanaka"
    expect tab.texts(css(".own")) == ["–", "$118,000", "$35,000", "–"]
    expect tab.texts(css(".stats dd")) == ["1", "0", "2", "$333,000"]

    // These are the gauges of Ines's first year, which has a surplus, and her last.
    expect fullness(tab, ".track", ".track > span", 2) == 100
    expect fullness(tab, ".track", ".track > span", 6) == 65

    tab.type("Search applicants", "coral")
    expect tab.texts(css(".row-link")) == ["Kai Mahoe"]
  })
}

test "replies move applicants to their own tabs, and a late one is pointed out" {
  play(() => {
    dept = marine_science()
    record(dept.admin, dept.noor, :offer(day("2027-03-01")))
    record(dept.admin, dept.kai, :close)
    wait(48h)
    tab = dept.admin.open_tab("/")
    expect tab.texts(css(".stats dd")) == ["0", "1", "1 overdue", "1", "$238,000"]

    record(dept.admin, dept.noor, :accept)
    tab.reload()
    expect tab.texts(css(".row-link")) == ["Ines Duarte", "Tomás Vega"]
    tab.click("Accepted (1)")
    expect tab.texts(css(".row-link")) == ["Noor Rahman"]
    tab.click("Closed (1)")
    expect tab.texts(css(".row-link")) == ["Kai Mahoe"] and tab.texts(css(".gap")) == ["–"]
  })
}

// Ann has a plan awaiting her, an offer is overdue, and over $10,000,000 is tied up. The first
// applicant has eight years and a long research interest, and both she and Ines have long names.
fn crowded_list() -> Faculty {
  faculty = two_rivals()
  Faculty { admin, ines, .. } = faculty
  propose_for(admin, ines)
  edit_applicant(admin, ines, profile: Profile { name: "Ines Albuquerque de Vasconcelos Duarte" })
  maria = enter(
    admin,
    "María Fernanda de los Ángeles Quintero-Villalobos",
    List.filled(8, Cost(48_000)),
    research: "Larval dispersal and the genetic connectivity of cold-water corals in the Atlantic",
  )

  [noor, vik] = ["Noor", "Vik"].map(name => { enter(admin, name, [100, 100, 100]) }) else never

  (eve, _) = professor("Eve", List.filled(8, Dollars(9_000_000)))
  pledge(eve, maria, List.filled(8, Dollars(48_000)))
  pledge(eve, noor, [100, 100, 100])
  pledge(eve, vik, [6_000_000, 6_000_000])
  record(admin, noor, :offer(day("2027-03-01")))
  wait(48h)
  faculty
}

test "a phone shows the figures, the banners and the first applicant's gaps without scrolling" {
  is_crowded = each(false, true)
  play(() => {
    Faculty { admin, ann, ines, .. } = if is_crowded { crowded_list() } else { two_rivals() }
    if not is_crowded { propose_for(admin, ines) }
    for (who, banners) in [(admin, 1), (ann, 2)] {
      tab = who.open_tab("/")
      tab.resize(390, 800)
      bottom_bar = tab.bounding_box(css(".shell nav"))
      for (parts, count) in [
        (".awaiting, .callout", banners),
        (".stats > div", 4),
        (".board tbody tr:first-child .row-link", 1),
        (".board tbody tr:first-child .gauge", if is_crowded { 8 } else { 2 }),
      ] {
        boxes = tab.bounding_boxes(css(parts))
        expect boxes.size == count
        expect boxes.all(
          box => box.height > 0.0 and 0.0 < box.y and box.y + box.height <= bottom_bar.y
        )
      }

      expect bottom_bar.y + bottom_bar.height <= 800.0
      expect not tab.overflows_horizontally(css("html, .stats, .stats > div, .callout"))
    }
  })
}

// Opens the list in a browser that's set to that language.
fn list_in(language: Str, width: Int) -> BrowserTab {
  tab = test_tabs.open_blank_tab()
  tab.set_language(language)
  tab.resize(width, 800)
  tab.visit("/")
  sign_in_by_form(tab, "admin", "a-password")
  tab
}

// No year's figure or bar touches that of another.
fn expect_gaps_apart(tab: BrowserTab) {
  expect not tab.overflows_horizontally(css(".gauge"))
  for parts in [".lack", ".track"] {
    boxes = tab.bounding_boxes(css(parts))
    for i in 1..boxes.size {
      (left, right) = (boxes[i - 1], boxes[i])
      expect right.y > left.y or right.x - (left.x + left.width) >= 2.0
    }
  }
}

test "the yearly gaps read the same in any kind of English, and stay apart" {
  set_time_limit(5m)
  (language, width) = (each("en-US", "en-AU", "en-CA", "en-GB"), each(390, 1280))
  play(() => {
    _ = enter(signed_in("admin"), "Mia", [48_000, 49_000, 50_000, 51_000, 52_000])
    tab = list_in(language, width)
    expect tab.texts(css(".lack")) == ["$48K", "$49K", "$50K", "$51K", "$52K"]
    expect tab.count(css(".track")) == 5
    expect_gaps_apart(tab)
  })
}

test "gaps of every length read the same in other languages too, and stay apart" {
  set_time_limit(5m)
  (language, width) = each<(Text, Int)>(("en-IN", 390), ("en-ZA", 1280), ("de-DE", 1280))
  gaps: List<(Cost, Text)> = [
    (888, "$888"), (8_800, "$8.8K"), (88_000, "$88K"), (888_000, "$888K"), (8_800_000, "$8.8M"),
    (10_000_000, "$10M"),
  ]

  play(() => {
    admin = signed_in("admin")
    for (cost, _) in gaps { _ = enter(admin, "Mia", List.filled(8, cost)) }

    tab = list_in(language, width)
    expect tab.texts(css(".lack")) == gaps.flat_map(((_, text)) => List.filled(8, text))
    expect_gaps_apart(tab)
  })
}
