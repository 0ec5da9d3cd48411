// Money is counted in whole dollars, as grant budgets are.

// The upper limit is only there to catch a slip of the finger.
pub type Dollars = Int where 0 <= it <= 10_000_000

pub fn dollars(amount: Int) -> Text { "${amount.with_commas()}" }

// An amount in a form's field, where people write "48000", "48,000" or "$48,000".
pub data Typed { dollars: Dollars }

pub Typed is Shown {
  fn text(self) -> Text { @dollars.with_commas() }
}

pub Typed is FromText {
  misfit = "must be whole dollars, from 0 to 10,000,000"

  fn read(text: Str) -> Typed? { Typed { dollars: try Dollars.of(try read_dollars(text)) } }
}

pub fn read_dollars(text: Str) -> Int? {
  number = text.trim().strip_prefix("$") else text.trim()
  amount = try number.replace(",", "").parse_digits(10)

  // A comma in any other place may be a decimal mark, and "480,50" mustn't become 48,050.
  if number.has(',') and number != amount.with_commas() { return none }
  amount
}

expect dollars(0) == "$0"
expect dollars(1_048_500) == "$1,048,500"
expect Typed.read(each("48000", "48,000", " $48,000 "))?.dollars == 48_000
expect Typed.read(each("", "$", "-5", "480,50", "48.000", "48k", "10000001")) is none

test "an amount reads back as it's shown" (typed: Typed) { expect Typed.read("{typed}") == typed }
