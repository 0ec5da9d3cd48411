// One move of a suggestion or a plan. Its own professor can say no to it.
import widgets/dialog
import widgets/toasts
import ../../share/money { dollars }
import ../../src/noes
import ../../src/suggestions { Step }
import ../../src/tied_up { Move }
import ./amounts { Parts }

pub fn total_of(move: Move) -> Int { move.parts.sum(part => Int(part.amount)) }

// `plan_id` is none in a suggestion. Its children are more buttons for the professor.
pub view MoveRow(step: Step, to: Str, plan_id: Text?, children: view()) {
  live move = step.move
  live verb = if plan_id is none { "could" } else { "would" }

  action say_no() {
    skip if running

    call = (copy @move.to_id, copy @move.from_id, copy plan_id)
    question = "Say no to moving your pledge from {@move.from} to {to}?"
    lasts = "You won't be asked for it again, unless you take your no back."
    detail = if plan_id is none { Text(lasts) } else { Text("That ends the plan. {lasts}") }
    if await dialog.confirm(question, detail: detail, accept: "Yes, say no") {
      await Server.noes.say(call.0, call.1, call.2)
      toasts.show("Your no has been recorded.", kind: :success)
    }
  }

  <li>
    <div class="what">
      <p class="move">
        <b>
          if step.is_own { "You" } else { "{@move.professor}" }
        </b>
        " {@verb} move {dollars(total_of(@move))} from "
        <a href="/applicants/{@move.from_id}">{@move.from}</a>
        <span class="muted">", who is {dollars(step.from_gap)} short"</span>
      </p>
      <Parts parts={@move.parts}/>
    </div>
    if step.is_own {
      <span class="row">
        <button
          class="say-no"
          aria-label="Say no to moving from {@move.from} to {to}"
          on.click={say_no()}
        >
          "Say no"
        </button>
        children()
      </span>
    }
  </li>
}
