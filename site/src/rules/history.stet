// A box's past makes, each with its own rate, and the rate that they point to.
import time
import ./past { PastMake }
import ./process { Process }
import ./rate
import ./stream { Stream }
import ./units { Hundredths, Kilograms, Percent }

pub const most_marked = 10
const least_marked = 3

// One make. It has no `own_rate` if its weight doesn't fit, and is marked if the offer goes by it.
pub data Row {
  key: Text,
  day: time.Date,
  reached: Stream,
  weighed: Kilograms,
  own_rate: Percent?,
  is_marked: Bool,
}

// The kilograms that were made for each 100 that reached the box, if any did.
pub fn Row.per_hundred(self) -> Hundredths? {
  if units.kilograms(@reached.weight()) == 0 { return none }
  units.as_percent(units.milligrams(@weighed), @reached.weight())
}

spec fn Row.is_for(self, make: PastMake, reached: Stream, process: Process) -> Bool {
  @key == make.key
    and @day == make.sheet.day
    and @reached == reached
    and @weighed == make.weighed
    and @own_rate == rate.own(process, reached, make.weighed)
}

// The first ten that have an own rate are marked, and no others.
spec fn are_marked_in_turn(listed: [Row]) -> Bool {
  every at in 0..listed.size {
    listed[at].is_marked
      == (listed[at].own_rate is not none
        and listed[..at].count(row => row.own_rate is not none) < 10)
  }
}

// Judges each make by the open sheet's box. `reached` has what reached the box on each of them.
pub fn rows(process: Process, makes: [PastMake], reached: [Stream]) -> List<Row> {
  require reached.size == makes.size
  claim result.size == makes.size
  claim every at in 0..makes.size { result[at].is_for(makes[at], reached[at], process) }
  claim are_marked_in_turn(result)

  var listed = List<Row>()
  for at, make in makes {
    invariant listed.count(row => row.is_marked)
      == min(listed.count(row => row.own_rate is not none), 10)

    own_rate = rate.own(process, reached[at], make.weighed)
    listed.push(Row {
      key: make.key,
      day: make.sheet.day,
      reached: reached[at],
      weighed: make.weighed,
      own_rate,
      is_marked: own_rate is not none and listed.count(row => row.is_marked) < most_marked,
    })
  }

  listed
}

pub fn marked_rates(listed: [Row]) -> List<Percent> {
  claim every percent: Percent {
    result.count(it => it == percent)
      == listed.count(row => row.is_marked and row.own_rate == percent)
  }

  listed.filter(row => row.is_marked).filter_map(row => row.own_rate)
}

pub type Offer = needs(more: Int) | already_has(Percent) | use(Percent)

// At least half of the rates are no higher, and at least half are no lower.
spec fn is_median(middle: Percent, rates: [Percent]) -> Bool {
  2 * rates.count(it => it <= middle) >= rates.size
    and 2 * rates.count(it => it >= middle) >= rates.size
}

pub fn Offer.of(process: Process, rates: [Percent]) -> Offer {
  claim match result {
    :needs(more) => more > 0 and rates.size + more == 3
    :already_has(offered) => rate.of(process) == offered and is_median(offered, rates)
    :use(offered) => rate.of(process) != offered and is_median(offered, rates)
  }

  // An offer is never outside the makes' own rates, and no one bad day can set it.
  claim if result is :already_has(offered) | :use(offered) {
    rates.count(it => it <= offered) >= 2 and rates.count(it => it >= offered) >= 2
  }

  if rates.size < least_marked { return :needs(least_marked - rates.size) }
  offered = median(rates)
  if rate.of(process) == offered { :already_has(offered) } else { :use(offered) }
}

// For an even count, that's the mean of the middle two, with a half rounded up.
fn median(rates: [Percent]) -> Percent {
  require not rates.is_empty()

  in_order = rates.sorted()
  (lower, upper) = (in_order[(rates.size - 1) / 2], in_order[rates.size / 2])
  Hundredths.units((lower.units + upper.units + 1) / 2)
}
