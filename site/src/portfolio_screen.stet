// A professor's own funds and pledges.
import extra/data_table
import ../../share/money { dollars }
import ../../share/years { year_name }
import ../../src/portfolio { Chance, FundsYear, Portfolio }
import ./layout { Shell }
import ./standing { StatusBadge }
import ./amounts { Amount, year_column, percent }

view PortfolioScreen() at "/my-funds" in Shell {
  live portfolio = await Server.portfolio.mine()
  live chances = await Server.portfolio.chances()

  <title>"My funds"</title>
  <header>
    <hgroup>
      <h1>"My funds"</h1>
      <p>"Only you and the administrators see these. What's left of a year doesn't carry over."</p>
    </hgroup>
  </header>
  if @portfolio.years.is_empty() {
    <p class="empty">"You have no funds on record. The administrator enters them."</p>
  } else {
    <div class="years">
      for year in @portfolio.years { <YearCard year={year}/> }
    </div>
    <section>
      <h2>"My pledges"</h2>
      <BackedTable portfolio={@portfolio}/>
    </section>
  }
  if not @chances.is_empty() { <Chances chances={@chances}/> }
}

view YearCard(year: FundsYear) {
  <article class="card year-card">
    <h2>{year_name(year.year)}</h2>
    <p class="free"><b>{dollars(year.free)}</b>" free"</p>
    <div class="split-bar" aria-hidden="true">
      <span class="locked" style.width="{percent(year.locked, year.funds)}%"></span>
      <span class="open" style.width="{percent(year.open, year.funds)}%"></span>
    </div>
    <dl>
      <dt><span class="key locked"></span>"In offers"</dt><dd>{dollars(year.locked)}</dd>
      <dt><span class="key open"></span>"Pledged"</dt><dd>{dollars(year.open)}</dd>
      <dt>"All funds"</dt><dd>{dollars(year.funds)}</dd>
    </dl>
  </article>
}

view BackedTable(portfolio: Portfolio) {
  live columns = [
    data_table.column("name", "Applicant", cell_class: "wrap"),
    data_table.column("status", "Status", cell_class: "card-top"),
  ] + portfolio.years.map(year => year_column(year.year))
  live table = data_table.table(
    portfolio.backed,
    it => it.id,
    @columns,
    default_sort: "status",
    is_paged: false,
  )

  <data_table.Table table={@table} label="My pledges" empty="You haven't pledged to anyone yet.">
    view cell(backed, field) {
      match field {
        "name" => <a class="row-link" href="/applicants/{backed.id}">{backed.name}</a>
        "status" => <StatusBadge status={backed.status}/>
        else => for i, year in portfolio.years if "{year.year}" == field {
          <Amount amount={backed.amounts.get(i) else 0}/>
        }
      }
    }
  </data_table.Table>
}

view Chances(chances: [Chance]) {
  <section>
    <h2>"Your free funds would complete any one of these"</h2>
    <ul class="list chances">
      for chance in chances {
        <li>
          <div><a href="/applicants/{chance.id}">{chance.name}</a></div>
          <span>"{dollars(chance.gap)} short"</span>
        </li>
      }
    </ul>
  </section>
}
