// The administrator's table of every professor's funds.
import editing { Draft }
import icons { Icon }
import extra/data_table
import widgets/dialog
import ../../share/money { dollars }
import ../../src/funds { Budget, BudgetYear }
import ./layout { PersonName, Shell }
import ./amounts { DollarField, year_column }

view FundsScreen() at "/funds" in Shell {
  live budgets = await Server.funds.list()
  live columns =
    [data_table.column("name", "Professor", cell_class: "wrap")] + @budgets.years.map(year_column)
  live table = data_table.table(
    @budgets.professors,
    budget => budget.professor_id,
    @columns,
    default_sort: "name",
  )
  var editing_id: Text? = none

  <title>"Funds"</title>
  <header>
    <hgroup>
      <h1>"Funds"</h1>
      <p>"What each professor can pledge in each year. Professors see only their own."</p>
    </hgroup>
  </header>
  <data_table.Table
    table={@table}
    label="Funds by year"
    class="pin-first"
    empty="Invite the professors on the People screen first."
  >
    view cell(budget, field) {
      match field {
        // The button is in the pinned column, so that it stays in view however many years there
        // are.
        "name" => <div class="with-button">
          <PersonName name={budget.name}/>
          <button
            class="ghost icon"
            aria-label="Edit funds of {budget.name}"
            on.click={@editing_id = budget.professor_id}
          >
            <Icon name={icons.pencil}/>
          </button>
        </div>
        else => for year in budget.years if "{year.year}" == field { <FundsCell year={year}/> }
      }
    }
  </data_table.Table>
  if @table.page_count > 1 { <data_table.Footer table={@table}/> }
  for budget in @budgets.professors if budget.professor_id == @editing_id {
    <FundsEditor budget={budget} on.close={@editing_id = none}/>
  }
}

view FundsCell(year: BudgetYear) {
  if year.funds == 0 {
    <span class="muted">"–"</span>
  } else {
    <div class="two-lines figures">
      <span class="funds">{dollars(year.funds)}</span>
      <small>"{dollars(year.funds - year.spent)} free"</small>
    </div>
  }
}

view FundsEditor(budget: Budget, on.close) {
  var draft = Draft.of(budget.entries)

  <dialog.Dialog class="roomy" aria-label="Funds of {budget.name}" on.close={on.close()}>
    <h2>"Funds of {budget.name}"</h2>
    <form
      edits={edit @draft}
      key={budget.professor_id}
      on.submit={
        await Server.funds.set(budget.professor_id, form)
        on.close()
      }
    >
      <p class="muted">
        "Enter all that they have for students in each year, whether or not it's pledged."
      </p>
      <div class="by-year">
        for i, entry in @draft {
          year = entry.year.value() else continue
          spent = budget.years.first_where(it => it.year == year)?.spent else 0
          <DollarField year={year} value={edit @draft[i].typed}>
            if spent > 0 { <small>"{dollars(spent)} pledged"</small> }
          </DollarField>
        }
      </div>
      <footer>
        <button type="button" on.click={on.close()}>"Cancel"</button>
        <button class="primary">"Save funds"</button>
      </footer>
    </form>
  </dialog.Dialog>
}
