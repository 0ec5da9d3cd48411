// The moves that would complete one applicant, with buttons on the viewer's own.
import calls
import icons { Icon }
import widgets/dialog
import widgets/toasts
import ../../share/money { dollars }
import ../../src/plans
import ../../src/suggestions { Step, Suggestion }
import ./move_row { MoveRow, total_of }
import ./plan_card { PlanCard, announce_agreement, what_agreeing_does }

pub view SuggestionCard(suggestion: Suggestion) {
  if suggestion.plan is some(plan) {
    // A dialog that was opened on one plan mustn't go on to the next.
    <PlanCard key={plan.ballot.plan_id} suggestion={suggestion} plan={plan}/>
  } else {
    <SuggestedMoves suggestion={suggestion}/>
  }
}

view SuggestedMoves(suggestion: Suggestion) {
  live shown = calls.deciding_on(suggestion.steps.map(step => copy step.move))

  action propose() {
    skip if running

    (id, name) = (copy suggestion.applicant_id, copy suggestion.name)
    question = "Propose these moves for {name} as a plan?"
    is_named = suggestion.steps.any(step => step.is_own)
    detail: Text = if is_named {
      "That counts as agreeing to yours. {what_agreeing_does(colleagues_in(suggestion))}"
    } else {
      "Nothing moves until each of its professors has agreed."
    }

    if await dialog.confirm(question, detail: detail, accept: "Propose it") {
      was_last = await Server.plans.propose(id, @shown.seen)
      if is_named { announce_agreement(name, was_last) }
    }
  }

  <article class="card suggestion">
    <h3>
      <Icon name={icons.puzzle}/>
      <span>
        "Moving {dollars(suggestion.gap)} would complete "
        <a href="/applicants/{suggestion.applicant_id}">{suggestion.name}</a>
      </span>
    </h3>
    <ul class="list">
      for step in suggestion.steps key (step.move.professor_id, step.move.from_id) {
        <StepRow step={step} to={suggestion.name}/>
      }
    </ul>
    if suggestion.may_propose {
      <footer class="row">
        <button
          class="end"
          aria-label="Propose as a plan for {suggestion.name}"
          on.click={propose()}
        >
          <Icon name={icons.handshake}/>"Propose as a plan"
        </button>
      </footer>
    }
  </article>
}

fn colleagues_in(suggestion: Suggestion) -> List<Text> {
  theirs = suggestion.steps.filter(step => not step.is_own)
  Map.of(theirs, step => (copy step.move.professor_id, copy step.move.professor)).values()
}

view StepRow(step: Step, to: Str) {
  live move = step.move
  live decision = calls.deciding_on(@move)
  live total = dollars(total_of(@move))

  action make_move() {
    skip if running

    (question, done) =
      ("Move {@total} from {@move.from} to {to}?", "You've moved {@total} to {to}.")
    if await dialog.confirm(question, detail: "It stays in the same years.", accept: "Move it") {
      await Server.suggestions.make_move(@decision.seen)
      toasts.show(done, kind: :success)
    }
  }

  <MoveRow step={step} to={to} plan_id={none}>
    <button
      class="move-alone"
      aria-label="Move my pledge from {@move.from} to {to}"
      on.click={make_move()}
    >
      "Move my pledge"<Icon name={icons.arrow_right}/>
    </button>
  </MoveRow>
}
