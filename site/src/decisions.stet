// The administrator's buttons for offers and replies. Each sends the studentship as it was shown.
import calls
import router
import time { Date }
import widgets/dialog
import ../../share/cover { is_fully_covered, total_cost, total_pledged }
import ../../share/money { dollars }
import ../../share/stage { Decision }
import ../../src/applicants
import ../../src/offers
import ../../src/studentship { Backer, Studentship }
import ./layout { Field }

pub view DecisionButtons(studentship: Studentship) {
  live shown = calls.deciding_on(studentship)
  live freed = "The {dollars(total_pledged(studentship.covers))} that's pledged goes back to the professors, who would have to pledge it again if this were a mistake."
  var is_asking_date = false

  action confirm(decision: Decision, question: Text, detail: Text, accept: Text) {
    skip if running

    is_destructive = decision is :decline | :close
    if await dialog.confirm(
      question,
      detail: detail,
      accept: accept,
      is_destructive: is_destructive,
    ) {
      await Server.offers.decide(@shown.seen, decision)
    }
  }

  action delete() {
    skip if running

    detail = "Their details, history and comments are erased for good."
    if await dialog.confirm(
      "Delete {studentship.name}?",
      detail: detail,
      accept: "Delete for good",
      is_destructive: true,
    ) {
      await Server.applicants.delete(@shown.seen)
      router.replace("/?show=out")
    }
  }

  fn send_date(reply_by: Date) {
    decision: Decision = if studentship.stage is :open {
      :offer(reply_by)
    } else {
      :move_date(reply_by)
    }

    await Server.offers.decide(@shown.seen, decision)
    @is_asking_date = false
  }

  <div class="row decisions">
    name = studentship.name
    if studentship.stage is :open {
      <button
        class="primary"
        disabled={not is_fully_covered(studentship.covers)}
        on.click={@is_asking_date = true}
      >
        "Make an offer"
      </button>
      <button on.click={confirm(:close, "Close {name}'s application?", @freed, "Close it")}>
        "Close application"
      </button>
    }
    if studentship.stage is :offered(_) {
      <button
        class="primary"
        on.click={confirm(
          :accept,
          "Has {name} accepted?",
          "Their pledges stay committed for every year.",
          "Yes, accepted",
        )}
      >
        "Record acceptance"
      </button>
      <button on.click={@is_asking_date = true}>"Change reply date"</button>
    }
    if studentship.stage.has_standing_offer() {
      <button on.click={confirm(:decline, "Has {name} declined?", @freed, "Yes, declined")}>
        "Record decline"
      </button>
      <button
        on.click={confirm(
          :take_back,
          "Take back {name}'s offer?",
          "The pledges stay, and their professors can change them again.",
          "Take it back",
        )}
      >
        "Take back offer"
      </button>
    }
    if studentship.stage.is_out() {
      <button on.click={await Server.offers.decide(@shown.seen, :reopen)}>
        "Reopen application"
      </button>
      <button class="ghost danger" on.click={delete()}>"Delete"</button>
    }
  </div>
  if @is_asking_date {
    <dialog.Dialog aria-label="Offer" on.close={@is_asking_date = false}>
      <h2>"Offer to {studentship.name}"</h2>
      <form on.submit={await send_date(form)}>
        <p>
          "It promises {dollars(total_cost(studentship.covers))} over {studentship.covers.size} years. The pledges are locked for as long as it stands."
        </p>
        for backer in studentship.backers if backer.has_left {
          <p class="alert danger">"It rests on a pledge from {backer.name}, who has left."</p>
        }
        <Field label="Reply by" name="reply_by" type="date" required/>
        <footer>
          <button type="button" on.click={@is_asking_date = false}>"Cancel"</button>
          <button class="primary">
            if studentship.stage is :open { "Record offer" } else { "Save date" }
          </button>
        </footer>
      </form>
    </dialog.Dialog>
  }
}

pub view LeaverNotice(studentship: Studentship, backer: Backer, may_release: Bool) {
  live shown = calls.deciding_on(studentship)

  action release() {
    skip if running

    question = "Release {backer.name}'s pledge to {studentship.name}?"
    if await dialog.confirm(question, accept: "Release it", is_destructive: true) {
      await Server.offers.release_pledge(@shown.seen, backer.professor_id)
    }
  }

  <div class="alert warning row leaver">
    <span>"{backer.name} has left, and their pledge still counts."</span>
    if may_release {
      <button class="end" aria-label="Release {backer.name}'s pledge" on.click={release()}>
        "Release pledge"
      </button>
    }
  </div>
}
