// Amounts of money that each belong to one year.
import ./money { Dollars, Typed }

pub data Part { key year: Int, amount: Size }

// One field of a form for a pledge or for funds. A blank one means nothing for that year.
pub data YearEntry { key year: Int, typed: Typed? }

pub fn YearEntry.new(year: Int, amount: Dollars) -> YearEntry {
  YearEntry { year, typed: if amount > 0 { Typed { dollars: amount } } else { none } }
}

pub fn YearEntry.amount(self) -> Dollars { @typed?.dollars else 0 }

// The browser may send any years at all, so this looks up the one that the server asks for.
pub fn amount_in(entries: [YearEntry], year: Int) -> Dollars {
  entries.first_where(entry => entry.year == year)?.amount() else 0
}
