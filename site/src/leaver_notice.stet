// Warns that a pledge's professor has left, and lets an administrator release it.
import calls
import widgets/dialog
import ../../src/offers
import ../../src/studentship { Backer, Studentship }

pub view LeaverNotice(studentship: Studentship, backer: Backer, may_release: Bool) {
  live shown = calls.deciding_on(studentship)

  action release() {
    skip if running

    question = "Release {backer.name}'s pledge to {studentship.name}?"
    if await dialog.confirm(question, accept: "Release it", is_destructive: true) {
      await Server.offers.release_pledge(@shown.seen, backer.professor_id)
    }
  }

  <div class="alert warning row leaver">
    <span>"{backer.name} has left, and their pledge still counts."</span>
    if may_release {
      <button class="end" aria-label="Release {backer.name}'s pledge" on.click={release()}>
        "Release pledge"
      </button>
    }
  </div>
}
