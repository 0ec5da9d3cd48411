import test_tabs { open_tab }
import server/scenarios { anonymous }
import ./helpers { address_of, invited, sign_in_by_form }
import ./main { play }
import ./people

test "signing in takes the right password, which its owner can change" with scenarios, test_tabs {
  play(() => {
    (_, tab) = (invited("ann"), open_tab("/"))
    sign_in_by_form(tab, "ann", "a-wrong-one")
    expect tab.is_visible("Those details don't match an account.")
    sign_in_by_form(tab, "ann", "a-password")
    tab.visit("/account")
    tab.type("Current password", "a-password")
    tab.type("New password", "another-password")
    tab.click("Change password")
    expect tab.is_visible("Your password has been changed.")
  })
}

test "a stranger can't create an account" with scenarios {
  play(() => {
    inviting = Server.people.invite("mal", address_of("mal"), :professor)
    expect anonymous().send(inviting) fails e and e.kind is :signed_out
    expect anonymous().send(Server.account.sign_in(address_of("mal"), "a-password")) fails _
  })
}
