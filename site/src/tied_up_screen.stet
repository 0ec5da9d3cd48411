// Every applicant that tied-up money would complete, and the plans that await the viewer.
import ../../src/suggestions { SuggestionPage }
import ./layout { Shell }
import ./suggestion_card { SuggestionCard }

view TiedUpScreen(edit unbacked: Bool = false, edit page: Size = 0) at "/tied-up" in Shell {
  live found = await Server.suggestions.list(@unbacked, @page)

  <title>"Tied-up money"</title>
  <header>
    <hgroup>
      <h1>"Tied-up money"</h1>
      <p>
        "Pledges to half-funded applicants that would complete someone else, in the same years."
      </p>
    </hgroup>
    <label>
      <input type="checkbox" role="switch" checked={edit @unbacked} on.change={@page = 0}/>
      "Include applicants with no pledges"
    </label>
  </header>
  <Cards found={@found} page={edit @page}/>
  if @found.total == 0 {
    whom = if @unbacked { "anyone" } else { "anyone who has a pledge" }
    <p class="empty">"Right now, no money that's tied up would complete {whom}."</p>
  } else {
    <p class="muted">
      "Following one of these may rule out another. A pledge only moves if its own professor agrees."
    </p>
  }
}

view AwaitingScreen(edit page: Size = 0) at "/tied-up/awaiting" in Shell {
  live found = await Server.suggestions.awaiting(@page)

  <title>"Plans that await you"</title>
  <header>
    <hgroup>
      <h1>"Plans that await you"</h1>
      <p>"Nothing moves until each of a plan's professors has agreed."</p>
    </hgroup>
    <a class="button" href="/tied-up">"All tied-up money"</a>
  </header>
  <Cards found={@found} page={edit @page}/>
  if @found.total == 0 { <p class="empty">"No plan awaits your answer."</p> }
}

view Cards(found: SuggestionPage, edit page: Size) {
  <div class="stack">
    for suggestion in found.suggestions { <SuggestionCard suggestion={suggestion}/> }
  </div>
  if found.has_more or @page > 0 {
    <div class="row">
      <button disabled={@page == 0} on.click={@page = max(0, @page - 1)}>"Previous"</button>
      <button disabled={not found.has_more} on.click={@page += 1}>"Next"</button>
      <span class="muted">"{found.total} in all"</span>
    </div>
  }
}
