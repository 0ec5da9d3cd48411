// An open plan, with who has agreed to it and the viewer's own answers.
import calls
import icons { Icon }
import locale
import widgets/dialog
import widgets/toasts
import ../../share/money { dollars }
import ../../src/open_plan { OpenPlan }
import ../../src/plans
import ../../src/suggestions { Suggestion }
import ./amounts { Parts }
import ./move_row { MoveRow, total_of }

pub view PlanCard(suggestion: Suggestion, plan: OpenPlan) {
  live shown = calls.deciding_on(plan.ballot)
  live has_agreed = plan.parties.first_where(it => it.is_own)?.has_agreed
  live others_awaited =
    plan.parties.filter(it => not it.has_agreed and not it.is_own).map(it => copy it.name)
  var is_agreeing = false

  action cancel() {
    skip if running

    (question, detail) = ("Cancel the plan for {suggestion.name}?", "No money moves.")
    if await dialog.confirm(question, detail: detail, accept: "Cancel it", decline: "Keep it") {
      await Server.plans.cancel(plan.ballot.applicant_id, plan.ballot.plan_id)
    }
  }

  <article class="card suggestion plan">
    <h3>
      <Icon name={icons.handshake}/>
      <span>
        "Open plan: moving {dollars(suggestion.gap)} together would complete "
        <a href="/applicants/{suggestion.applicant_id}">{suggestion.name}</a>
      </span>
    </h3>
    <ul class="list">
      for step in suggestion.steps key (step.move.professor_id, step.move.from_id) {
        <MoveRow step={step} to={suggestion.name} plan_id={plan.ballot.plan_id}></MoveRow>
      }
    </ul>
    <footer class="row">
      <div class="row parties">
        for party in plan.parties {
          <span
            class="status"
            class.success={party.has_agreed}
            class.warning={not party.has_agreed}
          >
            if party.has_agreed { "{party.name} has agreed" } else { "{party.name} is awaited" }
          </span>
        }
      </div>
      <div class="row end">
        if plan.may_cancel {
          <button class="ghost" aria-label="Cancel plan for {suggestion.name}" on.click={cancel()}>
            "Cancel plan"
          </button>
        }
        if @has_agreed == true {
          <button
            aria-label="Withdraw my agreement for {suggestion.name}"
            on.click={await Server.plans.withdraw(@shown.seen)}
          >
            "Withdraw my agreement"
          </button>
        } else if @has_agreed == false {
          <button
            class="primary"
            aria-label="Agree to the plan for {suggestion.name}"
            on.click={@is_agreeing = true}
          >
            "Agree"
          </button>
        }
      </div>
    </footer>
  </article>
  if @is_agreeing {
    <AgreeDialog
      suggestion={suggestion}
      others_awaited={@others_awaited}
      on.agree={
        name = copy suggestion.name
        announce_agreement(name, await Server.plans.agree(@shown.seen))
        @is_agreeing = false
      }
      on.close={@is_agreeing = false}
    />
  }
}

// This isn't a `dialog.confirm`, whose words would go stale if a colleague answered meanwhile.
view AgreeDialog(suggestion: Suggestion, others_awaited: [Text], on.agree, on.close) {
  <dialog.Dialog aria-label="Agreement" on.close={on.close()}>
    <h2>"Agree to the plan for {suggestion.name}?"</h2>
    <form on.submit={await on.agree()}>
      for step in suggestion.steps if step.is_own key step.move.from_id {
        <div class="effects">
          <p>"You would move {dollars(total_of(step.move))} from {step.move.from}."</p>
          <Parts parts={step.move.parts}/>
        </div>
      }
      <p class="alert" role="status">{what_agreeing_does(others_awaited)}</p>
      <footer>
        <button type="button" on.click={on.close()}>"Cancel"</button>
        <button class="primary">"Yes, agree"</button>
      </footer>
    </form>
  </dialog.Dialog>
}

pub fn what_agreeing_does(others_awaited: [Text]) -> Text {
  if others_awaited.is_empty() {
    return "Yours is the last agreement, so the money moves at once."
  }

  others = "{locale.list(others_awaited)} {if others_awaited.size == 1 { "has" } else { "have" }}"
  "Yours isn't the last agreement. The money moves as soon as {others} agreed too, and you can withdraw until then."
}

pub fn announce_agreement(name: Str, was_last: Bool) {
  news: Text = if was_last {
    "The money has moved, and {name} is ready for an offer."
  } else {
    "You've agreed. Nothing moves until the others have too."
  }

  toasts.show(news, kind: :success)
}
