// Weights, and how they're written. The server and the page both use these.

// Kilograms, exact to a tenth, so that a difference is never over a limit by a rounding error.
pub type Kg = Decimal(1)

// No blade comes near the upper limit, which keeps every sum of weights far from overflowing.
pub type Weight = Kg where 0 < it <= 500_000, "Enter a weight from 0.1 to 500,000 kg."

// The most by which a rotor's heaviest blade may outweigh its lightest.
pub type Spread = Kg where 0 <= it <= 50_000, "Enter a spread from 0 to 50,000 kg."

// Writes 12480.0 as "12,480", and 12480.5 as "12,480.5".
pub fn figure(amount: Kg) -> Text {
  (whole, tenths) = (amount.units / 10, amount.units % 10)
  if tenths == 0 { whole.with_commas() } else { "{whole.with_commas()}.{tenths}" }
}

pub fn kg(amount: Kg) -> Text { "{figure(amount)} kg" }

expect kg(12_480) == "12,480 kg" and kg(12_480.5) == "12,480.5 kg" and kg(0.1) == "0.1 kg"
