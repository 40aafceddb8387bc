// How numbers are written.
import ../rules/stream { Stream }
import ../rules/units { Hundredths }

// Such as "1,250.50", with a proper minus sign.
pub fn number(amount: Hundredths) -> Text {
  size = amount.units.abs()
  sign = if amount < 0 { "−" } else { "" }
  "{sign}{(size / 100).with_commas()}.{(size % 100).zero_pad(2)}"
}

pub fn signed(amount: Hundredths) -> Text {
  if amount > 0 { "+{number(amount)}" } else { number(amount) }
}

pub fn number_or_dash(amount: Hundredths?) -> Text { amount.map(number) else "–" }

pub fn kg(milligrams: Int) -> Text { "{number(units.kilograms(milligrams))} kg" }

pub fn makeup(stream: Stream) -> Text {
  (some(fat), some(protein)) =
    (stream.percent(:fat), stream.percent(:protein)) else return "Nothing flows here"
  "{fat}% fat · {protein}% protein"
}

expect number(1250.5) == "1,250.50" and number(-0.05) == "−0.05"
expect makeup(Stream.tested(10, 40, 2.1)) == "40.00% fat · 2.10% protein"
