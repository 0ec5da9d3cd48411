// The administrator's screen for raising or lowering one year's cost for everyone.
import calls
import router
import extra/data_table
import widgets/toasts
import ../../share/money { dollars, read_dollars }
import ../../share/years { year_name }
import ../../src/costs { CostChange, Preview, Repriced }
import ./layout { Shell }

type Direction = raise | lower

view CostsScreen() at "/applicants/costs" in Shell {
  live years = await Server.costs.years()

  // This doesn't follow other people's changes, so Save only ever sends what was read.
  var preview: Preview? = none

  fn show_preview(year: Int, direction: Direction, amount: Text) {
    @preview = none
    size = read_dollars(amount)
      else fail calls.invalid("Enter whole dollars, such as 1,500.", field: "amount")
    @preview = await Server.costs.preview(year, if direction is :raise { size } else { -size })
  }

  <title>"Change a year's cost"</title>
  <header>
    <hgroup>
      <h1>"Change a year's cost"</h1>
      <p>"For everyone in the running who has that year, unless their offer stands."</p>
    </hgroup>
  </header>
  <form class="long-form" on.input={@preview = none} on.submit={await show_preview(form)}>
    <div class="pair">
      <div>
        <label>
          "Academic year"
          <select name="year" required>
            <option value="">"Choose a year"</option>
            for year in @years key year { <option value={year}>{year_name(year)}</option> }
          </select>
        </label>
      </div>
      <label>
        "Raise or lower"
        <select name="direction" value="raise">
          <option value="raise">"Raise"</option>
          <option value="lower">"Lower"</option>
        </select>
      </label>
      <div>
        <label>
          "Amount"
          <span class="input">
            <span aria-hidden="true">"$"</span>
            <input
              name="amount"
              inputmode="numeric"
              autocomplete="off"
              aria-label="Amount"
              required
            />
          </span>
        </label>
      </div>
    </div>
    <footer>
      <button type="button" on.click={router.push("/")}>"Cancel"</button>
      <button class.primary={@preview is none}>"Preview"</button>
    </footer>
  </form>
  if @preview is some(preview) { <PreviewSection preview={preview}/> }
}

const columns: List<data_table.Column> = [
  data_table.column("name", "Applicant", cell_class: "wrap"),
  data_table.column("old_cost", "Old cost"),
  data_table.column("new_cost", "New cost"),
  data_table.column("readiness", "Ready for an offer"),
]

view PreviewSection(preview: Preview) {
  // Those who are marked come first, so that they aren't on a later page.
  live rows = preview.rows.sorted_by(row => row.readiness is :unchanged)
  live table = data_table.table(@rows, row => row.id, columns)
  live decision = calls.deciding_on(preview.change)

  fn save() {
    await Server.costs.change(@decision.seen)
    toasts.show("Changed the cost of {describe(preview.change)}.", kind: :success)
    router.push("/")
  }

  <section class="stack long-form preview" aria-label="Changes">
    <hgroup role="status">
      <h2>
        "{if preview.change.amount > 0 { "Raise" } else { "Lower" }} {describe(preview.change)}?"
      </h2>
      <p>"Nothing has changed yet. Pledges and funds will stay as they are."</p>
    </hgroup>
    <data_table.Table table={@table} label="Old and new costs">
      view cell(row, field) {
        match field {
          "name" => "{row.name}"
          "old_cost" => "{dollars(row.old_cost)}"
          "new_cost" => <b>{dollars(row.new_cost)}</b>
          else => <Mark row={row}/>
        }
      }
    </data_table.Table>
    if @table.page_count > 1 { <data_table.Footer table={@table}/> }
    if not preview.locked.is_empty() {
      <p class="alert locked">
        "These keep their cost, since it can't change while their offer stands: {preview.locked.join(", ")}."
      </p>
    }
    <form class="long-form" on.submit={await save()}>
      <footer><button class="primary">"Save the new costs"</button></footer>
    </form>
  </section>
}

view Mark(row: Repriced) {
  match row.readiness {
    :unchanged => <span class="muted">"–"</span>
    :lost => <span class="badge warning">"Stops being ready"</span>
    :gained => <span class="badge success">"Becomes ready"</span>
  }
}

fn describe(change: CostChange) -> Text {
  applicants = change.old_costs.size.with_noun("applicant", "applicants")
  "{year_name(change.year)} by {dollars(change.amount.abs())} for {applicants}"
}
