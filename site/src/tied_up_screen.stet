// Every applicant that tied-up money would complete.
import ../../src/suggestions
import ./layout { Shell }
import ./suggestion_card { SuggestionCard }

view TiedUpScreen(edit unbacked: Bool = false) at "/tied-up" in Shell {
  live found = await Server.suggestions.list(@unbacked)

  <title>"Tied-up money"</title>
  <header>
    <hgroup>
      <h1>"Tied-up money"</h1>
      <p>
        "Pledges to half-funded applicants that would complete someone else, in the same years."
      </p>
    </hgroup>
    <label>
      <input type="checkbox" role="switch" checked={edit @unbacked}/>
      "Include applicants with no pledges"
    </label>
  </header>
  <div class="stack">
    for suggestion in @found { <SuggestionCard suggestion={suggestion}/> }
  </div>
  if @found.is_empty() {
    whom = if @unbacked { "anyone" } else { "anyone who has a pledge" }
    <p class="empty">"Right now, no money that's tied up would complete {whom}."</p>
  } else {
    <p class="muted">
      "Following one of these may rule out another. Only its own professor can move a pledge."
    </p>
  }
}
