// The numbers that a cheesemaker writes down, and the whole milligrams that the sheet counts in.

pub type Hundredths = Decimal(2)

// A hundred tonnes is far beyond a small dairy, and keeps every sum within an Int.
pub const max_kilograms: Hundredths = 100_000

pub type Kilograms = Hundredths
  where 0 <= it <= max_kilograms, "Write a weight from 0 to 100,000 kg."

pub type Percent = Hundredths where 0 <= it <= 100, "Write a percentage from 0 to 100."

// Parts of fat to one part of protein.
pub type Ratio = Hundredths where 0.01 <= it <= 50, "Write a ratio from 0.01 to 50."

pub type Milligrams = Int where it >= 0

pub const hundred_percent = 10_000
pub const milligrams_per_hundredth = 10_000

// The most milligrams that are shown as 0.00 kg.
pub const most_unseen = milligrams_per_hundredth / 2 - 1

pub fn milligrams(weight: Kilograms) -> Milligrams {
  claim result == weight.units * 10_000

  weight.units * milligrams_per_hundredth
}

// Whether these kilograms are within 5 grams of these milligrams. A tie goes away from zero.
pub spec fn is_rounded(shown: Hundredths, amount: Int) -> Bool {
  excess = shown.units * 10_000 - amount
  if amount >= 0 { -5000 < excess <= 5000 } else { -5000 <= excess < 5000 }
}

// Rounds to the nearest 10 grams, which is how every weight is shown.
pub fn kilograms(amount: Int) -> Hundredths {
  claim is_rounded(result, amount)

  size = (amount.abs() + milligrams_per_hundredth / 2) / milligrams_per_hundredth
  Hundredths.units(if amount < 0 { -size } else { size })
}

// The milligrams that an amount is shown as.
pub fn rounded(amount: Milligrams) -> Milligrams {
  kilograms(amount).units * milligrams_per_hundredth
}

// Multiplies an amount by a fraction, and rounds down.
pub fn scaled(amount: Milligrams, numerator: Int, denominator: Int) -> Milligrams {
  require numerator >= 0 and denominator > 0
  claim result == amount * numerator / denominator
  claim if numerator <= denominator { result <= amount }
  claim if numerator == denominator { result == amount }

  Int(i128(amount) * numerator / denominator)
}

pub fn percent_of(amount: Milligrams, percent: Percent) -> Milligrams {
  scaled(amount, percent.units, hundred_percent)
}

// Divides to the nearest hundredth. There's no answer if the divisor is 0.
pub fn quotient(dividend: Milligrams, divisor: Milligrams) -> Hundredths? {
  if divisor == 0 { return none }
  Hundredths.units((scaled(dividend, 200, divisor) + 1) / 2)
}

pub fn as_percent(amount: Milligrams, whole: Milligrams) -> Hundredths? {
  quotient(amount * 100, whole)
}

expect milligrams(1.25) == 1_250_000
expect kilograms(1_254_999) == 1.25 and kilograms(1_255_000) == 1.26
expect kilograms(-1_255_000) == -1.26
expect kilograms(most_unseen) == 0 and kilograms(most_unseen + 1) == 0.01
expect rounded(1_254_999) == 1_250_000 and rounded(1_255_000) == 1_260_000
expect scaled(100_000_000_000, 99_000_000_000, 100_000_000_000) == 99_000_000_000
expect quotient(2, 3) == 0.67 and quotient(1, 3) == 0.33 and quotient(1, 0) is none
expect as_percent(1, 8) == 12.5
