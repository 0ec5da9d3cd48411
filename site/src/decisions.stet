// The administrator's buttons for offers and replies. Each sends the studentship as it was shown.
import calls
import locale
import router
import time { Date }
import widgets/dialog
import ../../share/cover { total_cost, total_pledged }
import ../../share/money { dollars }
import ../../share/stage { Decision }
import ../../share/years { year_name }
import ../../src/applicants
import ../../src/offers
import ../../src/payments { Leaver }
import ../../src/studentship { Studentship }
import ./layout { Field }
import ./paid_year_dialog { PaidYearDialog }

// What a dialog has to ask before a decision can be sent.
type Question = reply_date | paid_year(is_closing: Bool)

pub view DecisionButtons(studentship: Studentship, years_maybe_paid: [Int], leavers: [Leaver]) {
  live shown = calls.deciding_on(studentship)
  var question: Question? = none

  action decide(decision: Decision) {
    skip if running

    if decision is :decline | :close and not years_maybe_paid.is_empty() {
      @question = :paid_year(decision is :close)
    } else if await confirm(decision, studentship, years_maybe_paid) {
      await Server.offers.decide(@shown.seen, decision)
    }
  }

  fn answer(decision: Decision) {
    asked = copy @question
    await Server.offers.decide(@shown.seen, decision)

    // If the reply was slow, they may have canceled and gone on to another question.
    if @question == asked { @question = none }
  }

  action delete() {
    skip if running

    if not await confirm_deletion(studentship.name) { return }
    await Server.applicants.delete(@shown.seen)
    router.replace("/?show=out")
  }

  <div class="row">
    match studentship.stage {
      :open => {
        <button
          class="primary"
          disabled={studentship.status is not :ready}
          on.click={@question = :reply_date}
        >
          "Make an offer"
        </button>
        <button on.click={decide(:close)}>"Close application"</button>
      }
      :offered(_) => {
        <button class="primary" on.click={decide(:accept)}>"Record acceptance"</button>
        <button on.click={decide(:decline)}>"Record decline"</button>
        <button class="ghost" on.click={@question = :reply_date}>"Change reply date"</button>
        <button class="ghost" on.click={decide(:take_back)}>"Take back offer"</button>
      }
      :accepted => {
        <button class="ghost" on.click={decide(:decline)}>"Record decline"</button>
        <button class="ghost" on.click={decide(:take_back)}>"Take back offer"</button>
      }
      :declined | :closed => {
        <button on.click={decide(:reopen)}>"Reopen application"</button>
        <button class="ghost danger" on.click={delete()}>"Delete"</button>
      }
    }
  </div>
  match @question {
    some(:reply_date) => <OfferDialog
      studentship={studentship}
      leavers={leavers}
      on.decide={await answer(value)}
      on.close={@question = none}
    />
    some(:paid_year(is_closing)) => <PaidYearDialog
      studentship={studentship}
      years_maybe_paid={years_maybe_paid}
      is_closing={is_closing}
      on.decide={await answer(value)}
      on.close={@question = none}
    />
    none => {}
  }
}

fn confirm(decision: Decision, studentship: Studentship, years_maybe_paid: [Int]) -> Bool {
  (name, pledged) = (studentship.name, dollars(total_pledged(studentship.covers)))
  freed = "The {pledged} that's pledged goes back to the professors, and only they can restore it."
  (locked, unlocked) = ("The pledges stay locked.", describe_unlocking(years_maybe_paid))
  match decision {
    :accept => await dialog.confirm("Has {name} accepted?", detail: locked, accept: "Yes, accepted")
    :take_back =>
      await dialog.confirm("Take back {name}'s offer?", detail: unlocked, accept: "Take it back")
    :decline => await confirm_loss("Has {name} declined?", freed, "Yes, declined")
    :close => await confirm_loss("Close {name}'s application?", freed, "Close it")
    :offer(_) | :move_date(_) | :drop_out(_) | :close_student(_) | :reopen => true
  }
}

fn describe_unlocking(years_maybe_paid: [Int]) -> Text {
  unlocked = "The pledges stay, and can be changed again."
  if years_maybe_paid.is_empty() { return unlocked }
  years = locale.list(years_maybe_paid.map(year_name))
  "{unlocked} Any money that has already been paid for {years} will be unlocked too."
}

fn confirm_deletion(name: Str) -> Bool {
  await confirm_loss("Delete {name}?", "Their details and history are erased.", "Delete for good")
}

fn confirm_loss(question: Str, detail: Str, accept: Str) -> Bool {
  await dialog.confirm(question, detail: detail, accept: accept, is_destructive: true)
}

// Asks for the reply date, of a new offer or of one that's out.
view OfferDialog(studentship: Studentship, leavers: [Leaver], on.decide: Decision, on.close) {
  live is_new = studentship.stage is :open
  live cost = dollars(total_cost(studentship.covers))

  fn send(reply_by: Date) {
    await on.decide(if @is_new { :offer(reply_by) } else { :move_date(reply_by) })
  }

  <dialog.Dialog aria-label="Offer" on.close={on.close()}>
    <h2>"Offer to {studentship.name}"</h2>
    <form on.submit={await send(form)}>
      <p>"It promises {@cost} over {studentship.covers.size} years, and locks the pledges."</p>
      for leaver in leavers {
        <p class="alert danger">"It rests on a pledge from {leaver.name}, who has left."</p>
      }
      <Field label="Reply by" name="reply_by" type="date" required/>
      <footer>
        <button type="button" on.click={on.close()}>"Cancel"</button>
        <button class="primary">
          if @is_new { "Record offer" } else { "Save date" }
        </button>
      </footer>
    </form>
  </dialog.Dialog>
}
