// Says where an applicant stands, and what has to happen next.
import locale
import ../../share/cover { total_cost, total_gap }
import ../../share/money { dollars }
import ../../share/status { Status }
import ../../src/studentship { Studentship }

pub view StatusBadge(status: Status) { <span class="badge {status.tone}">{status.title}</span> }

// Its children are buttons.
pub view Standing(studentship: Studentship, is_overdue: Bool, children: view()) {
  <div class="card standing">
    <div>
      <StatusBadge status={studentship.status}/>
      if is_overdue { <span class="badge danger">"Reply overdue"</span> }
      <p>{explain(studentship)}</p>
    </div>
    children()
  </div>
}

fn explain(studentship: Studentship) -> Text {
  covers = studentship.covers
  match studentship.stage {
    :open if studentship.status is :ready => "All {covers.size} years are covered."
    :open => {
      short_years = covers.count(cover => cover.gap() > 0)
      "{dollars(total_gap(covers))} is still needed, in {short_years} of {covers.size} years."
    }
    :offered(day) => "Their reply is due by {locale.date(day)}. The pledges are locked."
    :accepted =>
      "{dollars(total_cost(covers))} is promised over {covers.size} years. The pledges are locked."
    :declined | :closed =>
      "Any pledges have gone back to their professors, except for years that were paid."
  }
}
