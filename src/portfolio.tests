import test_tabs { css }
import server/scenarios { wait }
import ./department { marine_science }
import ./helpers { fullness, invited, offer, record, signed_in }
import ./main { play }

with scenarios, test_tabs

test "a professor sees how much of each year is in offers, pledged and free" {
  play(() => {
    dept = marine_science()
    record(dept.admin, dept.noor, offer())
    tab = dept.okafor.open_tab("/my-funds")
    expect tab.texts(css(".year-card h2"))
      == ["2027–28", "2028–29", "2029–30", "2030–31", "2031–32"]
    expect tab.texts(css(".free b")) == ["$23,000", "$22,000", "$40,000", "$40,000", "$30,000"]
    expect tab.texts(css(".year-card dd"))[..3].join(" ") == "$27,000 $30,000 $80,000"
    expect fullness(tab, ".split-bar", ".split-bar .locked", 1) == 35
    expect fullness(tab, ".split-bar", ".split-bar .open", 3) == 33
    expect tab.texts(css(".row-link")) == ["Ines Duarte", "Noor Rahman"]
    expect tab.texts(css(".amount")).join(" ")
      == "$30,000 $30,000 $30,000 $20,000 $10,000 $27,000 $28,000 – – –"

    // Her free funds come to the $155,000 that Kai lacks, but not in the right years.
    expect tab.texts(css(".chances a, .chances span")) == ["Ines Duarte", "$18,000 short"]

    record(dept.admin, dept.noor, :decline)
    tab.reload()
    expect tab.texts(css(".free b"))[..2].join(" ") == "$50,000 $50,000"
  })
}

test "the administrator sees what's free of each professor's funds" {
  play(() => {
    tab = marine_science().admin.open_tab("/funds")
    expect tab.texts(css("tbody .name")) == ["Ada Okafor", "Erik Lindqvist", "Mei Tanaka"]
    expect tab.texts(css("tbody small"))[5..10].join(", ")
      == "$16,000 free, $31,000 free, $30,000 free, $19,000 free, $11,000 free"
    tab.click("Edit funds of Mei Tanaka")
    expect tab.texts(css("dialog small"))
      == ["$35,000 pledged", "$35,000 pledged", "$20,000 pledged"]
  })
}

test "a professor with no funds is told who enters them" {
  play(() => {
    tab = invited("ann").0.open_tab("/my-funds")
    expect tab.is_visible("You have no funds on record. The administrator enters them.")
  })
}

test "as the years pass, a finished student drops off, and a new applicant starts in the next intake" {
  play(() => {
    dept = marine_science()
    record(dept.admin, dept.noor, offer())
    record(dept.admin, dept.noor, :accept)
    for id in [dept.ines, dept.kai, dept.tomas] { record(dept.admin, id, :close) }

    wait(24h * 365 * 3)
    portfolio = signed_in("Ada Okafor").send(Server.portfolio.mine())
    expect portfolio.years.map(it => it.year) == [2029, 2030, 2031] and portfolio.backed.is_empty()
    form = signed_in("admin").open_tab("/applicants/new")
    expect form.value("First year") == "2030" and form.value("2030–31") == "48,000"
  })
}
