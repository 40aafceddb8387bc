// What each kind of box does with what's poured into it.
import ./stream { Content, Stream }
import ./units { Hundredths, Kilograms, Milligrams, Percent, Ratio, hundred_percent }

// Curd holds some salt, lactose and minerals too. This is the allowance in Van Slyke's formula.
const other_curd_solids: Percent = 9

// A split that the sheet works out is set in billionths of what reaches it.
pub const fully_open = 1_000_000_000
pub type Opening = Int where 0 <= it <= fully_open

pub type Richness = Hundredths where 1 <= it <= 100, "Write a percentage from 1 to 100."
pub type Moisture = Hundredths where 0 <= it <= 95, "Write a percentage from 0 to 95."

pub data Supply { weight: Kilograms, fat: Content, protein: Content }

// How much a split draws off. With `for_target` it's free, and the sheet sets it for the vats'
// targets and the fixed weights. Saved sheets have that name in them, so it stays.
pub type Draw = for_target | share(Percent) | weight(Kilograms)

// A separator and a churn both gather the fat, until it's `richness` percent of what they make.
pub data Skimming { richness: Richness, fat_recovery: Percent, loss: Percent }

// A vat and a whey kettle both set fat and protein into a curd.
pub data Curdling {
  fat_recovery: Percent,
  protein_recovery: Percent,
  moisture: Moisture,
  loss: Percent,
}

pub type Process =
  | tank(Supply)
  | split(Draw)
  | separator(Skimming)
  | vat(rates: Curdling, target: Ratio?)
  | kettle(Curdling)
  | churn(Skimming)
  | cave(drying: Percent)
  | product
  | loss

// A box has up to two outlets.
pub type Side = first | second

pub fn Side.other(self) -> Side {
  if self == :first { :second } else { :first }
}

// Everything that leaves a box: by each of its outlets, as a finished product, and as its loss.
pub data Outcome {
  first: Stream? = none,
  second: Stream? = none,
  kept: Stream = Stream {},
  lost: Stream = Stream {},
}

pub fn Outcome.from(self, side: Side) -> Stream {
  outlet = match side {
    :first => @first
    :second => @second
  }

  outlet else Stream {}
}

pub fn Outcome.total(self) -> Stream { @from(:first).plus(@from(:second)).plus(@kept).plus(@lost) }

// What the box brings to the sheet, on top of what's poured into it.
pub fn Process.supply(self) -> Stream {
  :tank(supply) = self else return Stream {}
  Stream.tested(supply.weight, supply.fat, supply.protein)
}

pub fn Process.target(self) -> Ratio? {
  :vat(_, target) = self else return none
  target
}

pub fn Process.has_outlet(self, side: Side) -> Bool {
  match self {
    :split(_) | :separator(_) | :vat(_, _) | :kettle(_) | :churn(_) => true
    :tank(_) | :cave(_) => side == :first
    :product | :loss => false
  }
}

// `opening` matters only to a split that the sheet works out.
pub fn Process.run(self, input: Stream, opening: Opening) -> Outcome {
  // Whatever enters a box leaves it, to the milligram, and only by the outlets that it has.
  claim result.total() == input
  claim (result.first is not none) == @has_outlet(:first)
  claim (result.second is not none) == @has_outlet(:second)

  // The balance alone would let milk vanish into an amount that the page doesn't show for that box.
  claim result.kept == if self is :product { input } else { Stream {} }
  claim if self is :tank(_) | :split(_) | :product { result.lost == Stream {} }
  claim if self is :kettle(_) | :cave(_) { result.lost.fat == 0 and result.lost.protein == 0 }

  claim if self is :vat(rates, _) | :kettle(rates) {
    rates.follows_van_slyke(result.from(:first), result.from(:second))
  }

  match self {
    :tank(_) => Outcome { first: input }
    :split(draw) => divide(input, Stream {}, left => draw.from(left, opening))
    :separator(rates) | :churn(rates) =>
      divide(input, input.share(rates.loss), left => rates.cream_from(left))
    :vat(rates, _) => divide(input, input.share(rates.loss), left => rates.curd_from(left))
    :kettle(rates) => divide(input, vapor(input, rates.loss), left => rates.curd_from(left))
    :cave(drying) => {
      lost = vapor(input, drying)
      Outcome { first: input.without(lost), lost }
    }
    :product => Outcome { kept: input }
    :loss => Outcome { lost: input }
  }
}

// The loss comes off first, the first outlet takes its part, and the second gets all the rest.
fn divide(input: Stream, lost: Stream, first_part: fn(Stream) -> Stream) -> Outcome {
  left = input.without(lost)
  first = first_part(left)
  Outcome { first, second: left.without(first), lost }
}

// Steam and drying take no fat or protein.
fn vapor(input: Stream, percent: Percent) -> Stream {
  Stream { serum: min(units.percent_of(input.weight(), percent), input.serum) }
}

fn Draw.from(self, input: Stream, opening: Opening) -> Stream {
  claim input.holds(result)

  match self {
    :for_target => input.portion(opening, fully_open)
    :share(percent) => input.share(percent)
    :weight(weight) => up_to(input, units.milligrams(weight))
  }
}

fn up_to(input: Stream, wanted: Milligrams) -> Stream {
  claim input.holds(result) and result.exact_weight() <= wanted

  if wanted >= input.weight() { input } else { input.portion(wanted, input.weight()) }
}

// The recovered fat takes along enough of the liquid around it to reach the chosen richness.
fn Skimming.cream_from(self, input: Stream) -> Stream {
  claim input.holds(result)

  fat = units.percent_of(input.fat, @fat_recovery)
  liquid_weight = units.scaled(fat, hundred_percent - @richness.units, @richness.units)
  Stream { ..up_to(Stream { ..input, fat: 0 }, liquid_weight), fat }
}

// The curd has its share of the fat and protein, and its dry part weighs 1.09 times those. It's
// lighter only by up to 21 mg of rounding, or if the whey has no liquid left to give.
spec fn Curdling.follows_van_slyke(self, curd: Stream, whey: Stream) -> Bool {
  solids = (curd.fat + curd.protein) * 10_900
  dry_share = 10_000 - @moisture.units
  curd.fat == (curd.fat + whey.fat) * @fat_recovery.units / 10_000
    and curd.protein == (curd.protein + whey.protein) * @protein_recovery.units / 10_000
    and curd.exact_weight() * dry_share <= solids
    and ((curd.exact_weight() + 21) * dry_share > solids or whey.serum == 0)
}

fn Curdling.curd_from(self, input: Stream) -> Stream {
  claim input.holds(result)
  claim @follows_van_slyke(result, input.without(result))

  fat = units.percent_of(input.fat, @fat_recovery)
  protein = units.percent_of(input.protein, @protein_recovery)
  other_solids = units.percent_of(fat + protein, other_curd_solids)
  solids = fat + protein + other_solids
  water = units.scaled(solids, @moisture.units, hundred_percent - @moisture.units)
  Stream { fat, protein, serum: min(other_solids + water, input.serum) }
}
