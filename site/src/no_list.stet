// Who has said no to moving money to an applicant, and from whom.
import calls
import ../../src/noes { No }

pub view NoList(noes: [No]) {
  <ul class="list noes">
    for no in noes { <NoRow no={no}/> }
  </ul>
}

view NoRow(no: No) {
  live shown = calls.deciding_on(no)

  <li>
    <div>
      if no.is_own { "You" } else { "{no.professor}" }
      " said no to moving money from "
      <a href="/applicants/{no.from_id}">{no.from}</a>
    </div>
    if no.is_own {
      <button
        aria-label="Take back my no to moving from {no.from}"
        on.click={await Server.noes.take_back(@shown.seen)}
      >
        "Take it back"
      </button>
    }
  </li>
}
