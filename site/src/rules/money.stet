// Every amount is a whole number of cents.

pub type Cents = Int where it >= 0

// What people type into a field, and the same in cents. The limit keeps totals from overflowing.
pub type TypedEuros = Decimal(2) where 0 <= it <= 100_000
pub type Amount = Int where 0 <= it <= 100_000_00

// Writes an amount as on a bill, such as "€1,204.50".
pub fn euros(cents: Int) -> Text {
  sign = if cents < 0 { "−" } else { "" }
  "{sign}€{(cents.abs() / 100).with_commas()}.{(cents.abs() % 100).zero_pad(2)}"
}

// The same, but without the cents when there are none. It never rounds.
pub fn short_euros(cents: Int) -> Text {
  text = euros(cents)
  text.strip_suffix(".00") else text
}

expect euros(120_405) == "€1,204.05"
expect euros(-50) == "−€0.50"
expect short_euros(100_000) == "€1,000"
expect short_euros(1250) == "€12.50"
