import test_tabs
import server/scenarios { anonymous }
import ./account { signed_in }
import ./main { play }

with scenarios

test "a new department has no applicants, and a visitor can't ask for them" with test_tabs {
  play(() => {
    expect signed_in("admin").open_tab("/").is_visible("No applicants have been entered yet.")
    expect anonymous().send(Server.applicants.list()) fails e and e.kind is :signed_out
  })
}
