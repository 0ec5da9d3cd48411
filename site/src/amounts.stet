// Shows amounts of money, and asks for them.
import extra/data_table
import ../../share/money { dollars }
import ../../share/year_entry { Part }
import ../../share/years { year_name }

// A field for one year's amount of money. Its children are a hint.
pub view DollarField(year: Int, children: view(), ...input) {
  <div>
    <label>
      {year_name(year)}
      <span class="input">
        <span aria-hidden="true">"$"</span>
        <input inputmode="numeric" autocomplete="off" aria-label={year_name(year)} .../>
      </span>
      children()
    </label>
  </div>
}

// A table's column for one year. Its field is the year's number.
pub fn year_column(year: Int) -> data_table.Column {
  data_table.column("{year}", year_name(year), numeric: true, has_data: false)
}

// An amount in a table, where a dash is easier to skip than "$0".
pub view Amount(amount: Int) {
  <span class="amount" class.muted={amount == 0}>
    if amount == 0 { "–" } else { "{dollars(amount)}" }
  </span>
}

pub view Parts(parts: [Part]) {
  <div class="parts">
    for part in parts {
      <span class="badge">"{dollars(part.amount)} in {year_name(part.year)}"</span>
    }
  </div>
}

pub fn percent(part: Int, whole: Int) -> F64 { F64(part) * 100.0 / F64(max(whole, 1)) }
