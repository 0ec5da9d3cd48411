// README.md's example, press by press. If this has to change, so does that.
import test_tabs { BrowserTab, css, open_tab }
import server/scenarios { checkpoint }
import ./helpers { address_of, mailed_code, sign_in_by_form }
import ./main { play }

with scenarios, test_tabs

fn type_both_years(tab: BrowserTab, amount: Str) {
  for year in ["2027–28", "2028–29"] { tab.type(year, amount) }
}

// Returns the code that their link ends in.
fn invite(tab: BrowserTab, name: Str) -> Text {
  since = checkpoint()
  tab.click("Invite someone")
  tab.type("Their name", name)
  tab.type("Their email", address_of(name))
  tab.click("Send invitation")
  mailed_code(name, since)
}

fn join(tab: BrowserTab, name: Str, code: Str) {
  tab.visit("/reset#{code}")
  tab.type("Password", "a-password")
  tab.click("Set password")
  tab.click("Sign in with it")
  sign_in_by_form(tab, name, "a-password")
}

fn pledge_both_years(tab: BrowserTab, applicant: Str, amount: Str) {
  tab.click(applicant)
  tab.click("Make a pledge")
  type_both_years(tab, amount)
  tab.click("Save pledge")
}

test "a new department goes from its first sign-in to an offer" {
  set_time_limit(5m)
  play(() => {
    tab = open_tab("/")
    sign_in_by_form(tab, "admin", "a-password")
    tab.click("People")
    (anns_code, bobs_code) = (invite(tab, "Ann"), invite(tab, "Bob"))

    tab.click("Funds")
    for name in ["Ann", "Bob"] {
      tab.click("Edit funds of {name}")
      type_both_years(tab, "50,000")
      tab.click("Save funds")
    }

    for name in ["Ines", "Kai"] {
      tab.click(css("nav a", text: "Applicants"))
      tab.click("Add an applicant")
      tab.type("Name", name)
      if name == "Ines" {
        for _ in 0..3 { tab.click("Remove the last year") }

        type_both_years(tab, "40,000")
      }

      tab.click("Add to the list")
    }

    join(tab, "Ann", anns_code)
    pledge_both_years(tab, "Ines", "30,000")
    join(tab, "Bob", bobs_code)
    pledge_both_years(tab, "Kai", "15,000")

    tab.click("Tied-up money")
    expect tab.texts(css(".suggestion h3, .move")) == [
      "Moving $20,000 would complete Ines",
      "You could move $20,000 from Kai, who is $50,000 short",
      "Moving $50,000 would complete Kai",
      "Ann could move $50,000 from Ines, who is $20,000 short",
    ]
    expect tab.texts(css(".parts .badge"))
      == ["$10,000 in 2027–28", "$10,000 in 2028–29", "$25,000 in 2027–28", "$25,000 in 2028–29"]
    tab.click("Move my pledge from Kai to Ines")
    tab.click("Move it")
    expect tab.count(css(".suggestion")) == 0

    tab.click("Sign out")
    sign_in_by_form(tab, "admin", "a-password")
    expect tab.texts(css(".row-link, .board .badge"))
      == ["Ines", "Ready for an offer", "Kai", "Half-funded"]
    tab.click("Ines")
    tab.click("Make an offer")
    tab.type("Reply by", "2027-04-15")
    tab.click("Record offer")
    expect tab.texts(css(".standing .badge")) == ["Offer out"]

    tab.click(css("nav a", text: "Applicants"))
    tab.click("Kai")
    expect tab.texts(css(".outcome > *")) == ["$35,000 short", "$35,000 short"]
    expect tab.count(css(".suggestion")) == 0
  })
}
