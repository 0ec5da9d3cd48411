// Amounts of money that each belong to one year.
import calls
import ./money { Dollars, Typed }
import ./years { year_name }

pub data Part { key year: Int, amount: Size }

// One field of a form for a pledge or for funds. A blank one means nothing for that year.
pub data YearEntry { key year: Int, typed: Typed? }

pub fn YearEntry.new(year: Int, amount: Dollars) -> YearEntry {
  YearEntry { year, typed: if amount > 0 { Typed { dollars: amount } } else { none } }
}

pub fn YearEntry.amount(self) -> Dollars { @typed?.dollars else 0 }

// Returns the amount for each of the years. The browser may send any others, as when a year is
// dropped while its form is open, so this refuses an amount that it would have to leave out.
pub fn amounts_for(years: [Int], entries: [YearEntry]) -> List<Dollars> {
  for entry in entries {
    if entry.amount() == 0 { continue }
    name = year_name(entry.year)
    if not years.has(entry.year) {
      fail calls.invalid("Nothing can be entered for {name}. Clear that year to save the rest.")
    }

    if entries.count(it => it.year == entry.year) > 1 {
      fail calls.invalid("{name} is there twice.")
    }
  }

  years.map(year => entries.first_where(entry => entry.year == year)?.amount() else 0)
}
