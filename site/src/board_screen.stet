// The first screen, which lists the applicants and their gaps.
import icons { Icon }
import extra/data_table
import widgets/tabs
import ../../share/cover { total_pledged }
import ../../share/money { dollars }
import ../../share/status { Status }
import ../../src/account
import ../../src/board { Listed }
import ../../src/suggestions { SuggestionPage }
import ./gap_strip { GapStrip }
import ./layout { Shell }
import ./standing { StatusBadge }
import ./amounts { Amount }

table Group | title: Str       | empty: Str {
  running   | "In the running" | "Nobody is in the running. The administrator enters the applicants."
  accepted  | "Accepted"       | "Nobody has accepted an offer yet."
  out       | "Closed"         | "Nobody has declined, and no application has been closed."
}

table group_of(status: Status) -> Group {
  :accepted            => :accepted
  :declined or :closed => :out
  else                 => :running
}

view BoardScreen(edit show: Group = :running) at "/" in Shell {
  live me = await Server.account.me()
  live everyone = await Server.board.list()
  live within_reach = await Server.suggestions.list(false, 0)

  <title>"Applicants"</title>
  <header>
    <hgroup>
      <h1>"Applicants"</h1>
      <p class="wide-only">"An offer can go out once every year is covered."</p>
    </hgroup>
    if @me.role is :administrator {
      <div class="row">
        <a class="button" href="/applicants/costs">"Change a year's cost"</a>
        <a class="button primary" href="/applicants/new">
          <Icon name={icons.plus}/>"Add an applicant"
        </a>
      </div>
    }
  </header>
  <Totals everyone={@everyone}/>
  <Callout found={@within_reach}/>
  <tabs.Tabs
    id="groups"
    aria-label="Applicants"
    items={Group.all}
    selected={@show}
    on.select={@show = value}
  >
    view label(group) {
      "{group.title} ({@everyone.count(it => group_of(it.status) == group)})"
    }
  </tabs.Tabs>
  <tabs.Panel id="groups" class="stack">
    <ApplicantTable
      key={@show}
      rows={@everyone.filter(it => group_of(it.status) == @show)}
      empty={@show.empty}
      is_professor={@me.role is :professor}
    />
  </tabs.Panel>
}

view Totals(everyone: [Listed]) {
  live half_funded = everyone.filter(it => it.status is :half_funded)
  live overdue = everyone.count(it => it.is_overdue)

  <dl class="stats">
    <div><dt>"Ready for an offer"</dt><dd>"{everyone.count(it => it.status is :ready)}"</dd></div>
    <div>
      <dt>"Offers out"</dt>
      <dd>"{everyone.count(it => it.status is :offered)}"</dd>
      if @overdue > 0 { <dd class="danger">"{@overdue} overdue"</dd> }
    </div>
    <div><dt>"Half-funded"</dt><dd>"{@half_funded.size}"</dd></div>
    <div>
      <dt>"Tied up in them"</dt>
      <dd>{dollars(@half_funded.sum(it => total_pledged(it.covers)))}</dd>
    </div>
  </dl>
}

view Callout(found: SuggestionPage) {
  best = found.suggestions.first() else return

  <div class="callout">
    <Icon name={icons.puzzle}/>
    <p>
      "Moving {dollars(best.gap)} that's tied up elsewhere would complete "<b>{best.name}</b>"."
      if found.total > 1 {
        " There are moves for {(found.total - 1).with_noun("other", "others")} too."
      }
    </p>
    <a class="button" href="/tied-up">"See how"</a>
  </div>
}

fn columns_for(is_professor: Bool) -> List<data_table.Column> {
  var columns: List<data_table.Column> = [
    data_table.column("name", "Applicant", cell_class: "wrap", also_shows: ["research"]),
    data_table.column("status", "Status", cell_class: "card-top", searchable: false),
    data_table.column("years", "Yearly gaps", has_data: false),
    data_table.column("gap", "Still needed"),
    data_table.column("backers", "Backed by", cell_class: "wrap"),
  ]
  if is_professor { columns.push(data_table.column("own_pledge", "My pledge")) }
  columns
}

view ApplicantTable(rows: List<Listed>, empty: Str, is_professor: Bool) {
  live columns = columns_for(is_professor)
  live table =
    data_table.table(rows.sorted_by(it => it.gap), row => row.id, @columns, default_sort: "status")

  if not rows.is_empty() {
    <div><data_table.Search table={@table} label="Search applicants"/></div>
  }
  <data_table.Table table={@table} label="Applicants" empty={empty} class="board">
    view cell(row, field) {
      match field {
        "name" => <div class="two-lines">
          <a class="row-link" href="/applicants/{row.id}">{row.name}</a>
          <small>{row.research}</small>
        </div>
        "status" => <div class="two-lines">
          <StatusBadge status={row.status}/>
          if row.is_overdue { <small class="danger">"Reply overdue"</small> }
        </div>
        "years" => if group_of(row.status) is not :out { <GapStrip covers={row.covers}/> }
        "gap" => <b class="gap"><Amount amount={row.gap}/></b>
        "backers" => <span class="backers">
          if row.backers.is_empty() { "–" } else { "{row.backers}" }
        </span>
        else => <span class="own"><Amount amount={row.own_pledge}/></span>
      }
    }
  </data_table.Table>
  if @table.page_count > 1 { <data_table.Footer table={@table}/> }
}
