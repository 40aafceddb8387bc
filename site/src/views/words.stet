// How figures are written.
import ../rules/stream { Stream }
import ../rules/units { Hundredths }

// Such as "1,250.50", with a proper minus sign.
pub fn figure(number: Hundredths) -> Text {
  size = number.units.abs()
  sign = if number < 0 { "−" } else { "" }
  "{sign}{(size / 100).with_commas()}.{(size % 100).zero_pad(2)}"
}

pub fn signed(number: Hundredths) -> Text {
  if number > 0 { "+{figure(number)}" } else { figure(number) }
}

pub fn figure_or_dash(number: Hundredths?) -> Text { number.map(figure) else "–" }

pub fn kg(milligrams: Int) -> Text { "{figure(units.kilograms(milligrams))} kg" }

pub fn makeup(stream: Stream) -> Text {
  (some(fat), some(protein)) =
    (stream.percent(:fat), stream.percent(:protein)) else return "Nothing flows here"
  "{fat}% fat · {protein}% protein"
}

expect figure(1250.5) == "1,250.50" and figure(-0.05) == "−0.05"
expect makeup(Stream.tested(10, 40, 2.1)) == "40.00% fat · 2.10% protein"
