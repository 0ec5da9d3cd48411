// Money is counted in whole dollars, as grant budgets are.

// The upper limit is only there to catch a slip of the finger.
pub type Dollars = Int where 0 <= it <= 10_000_000, "Enter whole dollars, from 0 to 10,000,000."

pub fn dollars(amount: Int) -> Text { "${amount.with_commas()}" }

expect dollars(0) == "$0"
expect dollars(1_048_500) == "$1,048,500"
