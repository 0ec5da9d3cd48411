// The moves that would complete one applicant, with a button on the viewer's own.
import calls
import icons { Icon }
import widgets/dialog
import widgets/toasts
import ../../share/money { dollars }
import ../../src/suggestions { Step, Suggestion }
import ./move_row { MoveRow, total_of }

pub view SuggestionCard(suggestion: Suggestion) {
  <article class="card suggestion">
    <h3>
      <Icon name={icons.puzzle}/>
      <span>
        "Moving {dollars(suggestion.gap)} would complete "
        <a href="/applicants/{suggestion.applicant_id}">{suggestion.name}</a>
      </span>
    </h3>
    <ul class="list">
      for step in suggestion.steps key (step.move.professor_id, step.move.from_id) {
        <StepRow step={step} to={suggestion.name}/>
      }
    </ul>
  </article>
}

view StepRow(step: Step, to: Str) {
  live move = step.move
  live decision = calls.deciding_on(@move)
  live total = dollars(total_of(@move))

  action make_move() {
    skip if running

    (question, done) =
      ("Move {@total} from {@move.from} to {to}?", "You've moved {@total} to {to}.")
    if await dialog.confirm(question, detail: "It stays in the same years.", accept: "Move it") {
      await Server.suggestions.make_move(@decision.seen)
      toasts.show(done, kind: :success)
    }
  }

  <MoveRow step={step} to={to} plan_id={none}>
    <button
      class="move-alone"
      aria-label="Move my pledge from {@move.from} to {to}"
      on.click={make_move()}
    >
      "Move my pledge"<Icon name={icons.arrow_right}/>
    </button>
  </MoveRow>
}
