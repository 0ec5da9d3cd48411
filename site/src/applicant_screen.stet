// One applicant, with their gaps and who is backing them.
import icons { Icon }
import ../../src/account
import ../../src/applicants
import ../../src/history
import ../../src/noes
import ../../src/pledges
import ../../src/suggestions
import ./decisions { DecisionButtons }
import ./history_feed { HistoryFeed }
import ./layout { Shell }
import ./leaver_notice { LeaverNotice }
import ./no_list { NoList }
import ./pledge_form { PledgeDialog }
import ./pledge_table { PledgeTable }
import ./standing { Standing }
import ./suggestion_card { SuggestionCard }
import ./year_bars { YearBars }

view ApplicantScreen(id: Text, edit cursor: Text = "") at "/applicants/{id}" in Shell {
  live me = await Server.account.me()
  live dossier = await Server.applicants.one(id)
  live own = await Server.pledges.mine(id)
  live suggestion = await Server.suggestions.one(id)
  live said_no = await Server.noes.list(id)
  live history_page = await Server.history.list(id, @cursor)
  live studentship = @dossier.studentship
  live profile = @dossier.profile
  live is_backer = @studentship.backers.any(backer => backer.professor_id == @me.id)
  var is_pledging = false

  <title>{@profile.name}</title>
  <header>
    <hgroup>
      <h1>{@profile.name}</h1>
      <p>{[@profile.research, @profile.background].filter(it => not it.is_blank()).join(" · ")}</p>
    </hgroup>
    if @me.role is :administrator {
      <a class="button" href="/applicants/{id}/edit"><Icon name={icons.pencil}/>"Edit"</a>
    }
  </header>
  if not @profile.summary.is_blank() { <p class="summary">{@profile.summary}</p> }
  <Standing studentship={@studentship} is_overdue={@dossier.is_overdue}>
    if @me.role is :administrator {
      <DecisionButtons
        studentship={@studentship}
        years_maybe_paid={@dossier.years_begun}
        leavers={@dossier.leavers}
      />
    } else if @studentship.stage is :open {
      <button class="primary" on.click={@is_pledging = true}>
        <Icon name={icons.hand_coins}/>
        if @is_backer { "Change my pledge" } else { "Make a pledge" }
      </button>
    }
  </Standing>
  for leaver in @dossier.leavers if @studentship.stage is :open {
    <LeaverNotice
      studentship={@studentship}
      leaver={leaver}
      may_release={@me.role is :administrator}
    />
  }
  if not @studentship.stage.is_out() {
    <section>
      <h2>"Year by year"</h2>
      <YearBars studentship={@studentship}/>
    </section>
  }
  if @suggestion is some(suggestion) { <SuggestionCard suggestion={suggestion}/> }
  if not @said_no.is_empty() {
    <section>
      <h2>"Who has said no"</h2>
      <NoList noes={@said_no}/>
    </section>
  }
  if not @studentship.backers.is_empty() {
    <section>
      <h2>"Pledges"</h2>
      <PledgeTable studentship={@studentship} leavers={@dossier.leavers}/>
    </section>
  }
  <section>
    <h2>"Discussion and history"</h2>
    <HistoryFeed applicant_id={id} page={@history_page} cursor={edit @cursor}/>
  </section>
  if @is_pledging {
    <PledgeDialog studentship={@studentship} own={@own} on.close={@is_pledging = false}/>
  }
}
