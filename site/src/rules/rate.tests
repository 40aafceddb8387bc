import ./fixtures { perfect_separator, vat_for }
import ./process { Supply }
import ./units { Hundredths }

// The vat sets (36 + 22.5) × 1.09 of this, which is 63.765 kg of solids.
const milk = Stream.tested(1000, 4, 3)
const curd = Stream.tested(100, 30, 25)

test "a weight settles the moisture, the fat in the cream or the drying" {
  expect own(vat_for(none), milk, 127.53) == 50 and own(vat_for(1), milk, 110) == 42.03
  expect own(perfect_separator, milk, 100) == 40 and own(perfect_separator, milk, 90) == 44.44
  expect own(:cave(8), curd, 87.5) == 12.5
  expect own(:product, curd, 100) is none
}

test "a weight fits as far as the ends of the field's range, and no further" {
  expect own(vat_for(none), milk, 63.77) == 0.01 and own(vat_for(none), milk, 63.76) is none
  expect own(perfect_separator, milk, 40) == 100 and own(perfect_separator, milk, 39.99) is none
  expect own(:cave(8), curd, 100) == 0 and own(:cave(8), curd, 100.01) is none

  // These are 6.3765 kg of solids and 5 kg of fat, with liquid to spare.
  (thin, lean) = (Stream.tested(1000, 0.4, 0.3), Stream.tested(1000, 0.5, 3))
  expect own(vat_for(none), thin, 127.53) == 95 and own(vat_for(none), thin, 127.54) is none
  expect own(perfect_separator, lean, 500) == 1 and own(perfect_separator, lean, 500.01) is none
}

test "a weight doesn't fit if it needs more liquid, or more drying, than there was water" {
  expect own(vat_for(none), milk, 988.5) == 93.55 and own(vat_for(none), milk, 988.51) is none
  expect own(perfect_separator, milk, 1000) == 4 and own(perfect_separator, milk, 1000.01) is none
  expect own(:cave(8), curd, 55) == 45 and own(:cave(8), curd, 54.99) is none
}

test "cheese that weighs what its curd was shown to weigh hasn't dried" {
  expect own(:cave(8), Stream { fat: 300_000, serum: 696_000 }, 1) == 0
}

test "a box that nothing reached has no own rate" {
  for kind in Kind.all {
    for weighed in [0, 5] {
      expect own(kind.usual_process(), Stream {}, Hundredths(weighed)) is none
    }
  }
}

// What the box is shown to make at this many hundredths of a percent, if its field accepts that.
fn shown_at(process: Process, hundredths: Int, reached: Stream) -> Hundredths? {
  changed = try set(process, try Percent.of(Hundredths.units(hundredths)))
  kilograms(changed.run(reached, 0).from(:first).weight())
}

fn expect_as_found_by_trying(process: Process, reached: Stream, weights: [Kilograms]) {
  made = List.filled_by(10_001, at => at).filter_map(at => shown_at(process, at, reached))
  (least, most) = (made.min() else 0, made.max() else 0)
  near_ends = [least - 0.01, least, Hundredths.units((least + most).units / 2), most, most + 0.01]
  for weighed in near_ends.filter_map(it => Kilograms.of(it)) + weights {
    found = own(process, reached, weighed)
    expect (found is not none) == (least <= weighed <= most and least < most)
    rate = found else continue
    beside = [-1, 0, 1].filter_map(step => shown_at(process, rate.units + step, reached))
    expect set(process, rate) is not none
    expect beside.any(it => it <= weighed) and beside.any(it => it >= weighed)
  }
}

test "an own rate is the one that's found by trying every rate" (
  process: Process,
  supply: Supply,
  weighed: Kilograms,
) {
  set_time_limit(120s)
  for reached in [Process.tank(supply).supply(), milk] {
    expect_as_found_by_trying(process, reached, [weighed])
  }
}

test "the weight that a box predicts gives back the box's own rate" {
  for kind in Kind.all {
    process = kind.usual_process()
    reached = if kind == :cave { curd } else { Stream.tested(10_000, 4, 3) }
    predicted = kilograms(process.run(reached, 0).from(:first).weight())
    expect own(process, reached, predicted) == of(process)
  }
}
