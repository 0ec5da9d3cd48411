// Warns that a pledge's professor has left, and lets an administrator release it.
import calls
import locale
import widgets/dialog
import ../../share/years { year_name }
import ../../src/offers
import ../../src/payments { Leaver }
import ../../src/studentship { Studentship }

pub view LeaverNotice(studentship: Studentship, leaver: Leaver, may_release: Bool) {
  live shown = calls.deciding_on(studentship)

  action release() {
    skip if running

    question = "Release {leaver.name}'s pledge to {studentship.name}?"
    detail = describe_keeping(leaver.kept_years)
    if await dialog.confirm(question, detail: detail, accept: "Release it", is_destructive: true) {
      await Server.offers.release_pledge(@shown.seen, leaver.professor_id)
    }
  }

  <div class="alert warning row leaver">
    <span>"{leaver.name} has left, and their pledge still counts."</span>
    if may_release {
      <button class="end" aria-label="Release {leaver.name}'s pledge" on.click={release()}>
        "Release pledge"
      </button>
    }
  </div>
}

fn describe_keeping(years: [Int]) -> Text {
  if years.is_empty() { return "" }
  "Years that are over have been paid, so it's kept for {locale.list(years.map(year_name))}."
}
