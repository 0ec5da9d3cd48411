// The first screen, which lists the applicants.
import ../../share/money { dollars }
import ../../src/account
import ../../src/applicants
import ./layout { Shell }

view ApplicantsScreen() at "/" in Shell {
  live me = await Server.account.me()
  live everyone = await Server.applicants.list()

  <header>
    <h1>"Applicants"</h1>
    if @me.role is :administrator {
      <a class="button primary" href="/applicants/new">"Add an applicant"</a>
    }
  </header>
  if @everyone.is_empty() { <p class="empty">"No applicants have been entered yet."</p> }
  <ul class="list">
    for listed in @everyone {
      <li><a href="/applicants/{listed.id}">{listed.name}</a>{dollars(listed.cost)}</li>
    }
  </ul>
}
