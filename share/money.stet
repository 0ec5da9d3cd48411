// Money is counted in whole dollars, as grant budgets are.

// The upper limit is only there to catch a slip of the finger.
pub type Dollars = Int where 0 <= it <= 10_000_000

pub fn dollars(amount: Int) -> Text { "${amount.with_commas()}" }

// For where there's little room, as in "$1.5K" or "$48K". A half rounds up.
pub fn short_dollars(amount: Size) -> Text {
  if amount < 1_000 { return "${amount}" }
  if amount < 999_500 { "${in_units(amount, 1_000)}K" } else { "${in_units(amount, 1_000_000)}M" }
}

fn in_units(amount: Size, unit: Int) -> Text {
  tenths = (amount * 10 + unit / 2) / unit
  if tenths < 100 and tenths % 10 > 0 { return "{tenths / 10}.{tenths % 10}" }
  "{(amount + unit / 2) / unit}"
}

// An amount in a form's field, where people write "48000", "48,000" or "$48,000".
pub data Typed { dollars: Dollars }

pub Typed is Shown {
  fn text(self) -> Text { @dollars.with_commas() }
}

pub Typed is FromText {
  misfit = "must be whole dollars, from 0 to 10,000,000"

  fn read(text: Str) -> Typed? { Typed { dollars: try Dollars.of(try read_dollars(text)) } }
}

pub fn read_dollars(text: Str) -> Int? {
  number = text.trim().strip_prefix("$") else text.trim()
  amount = try number.replace(",", "").parse_digits(10)

  // A comma in any other place may be a decimal mark, and "480,50" mustn't become 48,050.
  if number.has(',') and number != amount.with_commas() { return none }
  amount
}

expect dollars(0) == "$0"
expect dollars(1_048_500) == "$1,048,500"

expect [999, 1_000, 1_049, 1_050, 9_949, 9_950, 18_499, 18_500]
    .map(it => short_dollars(it))
    .join(" ")
  == "$999 $1K $1K $1.1K $9.9K $10K $18K $19K"

expect [999_499, 999_500, 1_250_000, 10_000_000].map(it => short_dollars(it)).join(" ")
  == "$999K $1M $1.3M $10M"

expect Typed.read(each("48000", "48,000", " $48,000 "))?.dollars == 48_000
expect Typed.read(each("", "$", "-5", "480,50", "48.000", "48k", "10000001")) is none

test "an amount reads back as it's shown" (typed: Typed) { expect Typed.read("{typed}") == typed }
