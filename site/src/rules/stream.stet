// What a line carries.
import ./units { Hundredths, Kilograms, Milligrams, Percent }

// `serum` is all that's neither fat nor protein: water, with its lactose and minerals. Keeping the
// three apart means that no stream can hold more fat and protein than it weighs.
pub data Stream { fat: Milligrams = 0, protein: Milligrams = 0, serum: Milligrams = 0 }

pub type Part = fat | protein | serum

// The fat or the protein that a test finds. Together they can't be more than the whole.
pub type Content = Hundredths where 0 <= it <= 50, "Write a percentage from 0 to 50."

pub fn Stream.tested(weight: Kilograms, fat: Content, protein: Content) -> Stream {
  claim result.weight() == units.milligrams(weight)

  // A hundredth of a percent of 10 grams is just a milligram.
  claim result.fat == weight.units * fat.units and result.protein == weight.units * protein.units

  whole = units.milligrams(weight)
  fat_weight = units.percent_of(whole, fat)
  protein_weight = units.percent_of(whole, protein)
  Stream { fat: fat_weight, protein: protein_weight, serum: whole - fat_weight - protein_weight }
}

pub fn Stream.weight(self) -> Milligrams { @fat + @protein + @serum }

// The same for claims, where a sum can't overflow.
pub spec fn Stream.exact_weight(self) -> Int { @fat + @protein + @serum }

pub fn Stream.is_empty(self) -> Bool { @weight() == 0 }

pub fn Stream.amount(self, part: Part) -> Milligrams {
  match part {
    :fat => @fat
    :protein => @protein
    :serum => @serum
  }
}

pub fn Stream.percent(self, part: Part) -> Hundredths? {
  units.as_percent(@amount(part), @weight())
}

pub fn Stream.fat_to_protein(self) -> Hundredths? {
  // Targets are judged by this, so it has to be the true ratio, to within half a hundredth.
  claim match result {
    some(ratio) => -@protein <= 200 * @fat - 2 * ratio.units * @protein < @protein
    none => @protein == 0
  }

  units.quotient(@fat, @protein)
}

pub fn Stream.plus(self, other: Stream) -> Stream {
  Stream { fat: @fat + other.fat, protein: @protein + other.protein, serum: @serum + other.serum }
}

pub fn Stream.holds(self, other: Stream) -> Bool {
  other.fat <= @fat and other.protein <= @protein and other.serum <= @serum
}

// Every box works out one outlet as what's left of its input, so rounding never loses anything.
pub fn Stream.without(self, other: Stream) -> Stream {
  require @holds(other)

  Stream { fat: @fat - other.fat, protein: @protein - other.protein, serum: @serum - other.serum }
}

// A well-stirred fraction of the stream.
pub fn Stream.portion(self, numerator: Int, denominator: Int) -> Stream {
  proved require 0 <= numerator <= denominator and denominator > 0
  claim @holds(result)
  claim every part: Part {
    result.amount(part) == @amount(part) * numerator / denominator
  }

  Stream {
    fat: units.scaled(@fat, numerator, denominator),
    protein: units.scaled(@protein, numerator, denominator),
    serum: units.scaled(@serum, numerator, denominator),
  }
}

pub fn Stream.share(self, percent: Percent) -> Stream {
  @portion(percent.units, units.hundred_percent)
}

// More or less of the same stuff. Any amount of nothing is taken to be serum.
pub fn Stream.resized(self, weight: Milligrams) -> Stream {
  claim result.weight() == weight

  if @is_empty() { return Stream { serum: weight } }
  fat = units.scaled(weight, @fat, @weight())
  protein = units.scaled(weight, @protein, @weight())
  Stream { fat, protein, serum: weight - fat - protein }
}

pub fn total(streams: [Stream]) -> Stream {
  claim every part: Part {
    result.amount(part) == streams.sum(stream => stream.amount(part))
  }

  var sum = Stream {}
  for stream in streams { sum = sum.plus(stream) }

  sum
}
