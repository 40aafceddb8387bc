import ./fixtures { tomme_on }

const cave = Process.cave(8)

// Each of these was made from 100 kg of curd, of which 45 can dry.
fn rows_for(weights: [Kilograms]) -> List<Row> {
  makes = weights.map(weighed => PastMake { key: "", sheet: tomme_on(1), id: 0, weighed })
  rows(cave, makes, List.filled(weights.size, Stream.tested(100, 30, 25)))
}

fn offer_for(weights: [Kilograms]) -> Offer { Offer.of(cave, marked_rates(rows_for(weights))) }

test "an offer needs three makes that fit" {
  expect offer_for([]) == :needs(3) and offer_for([90]) == :needs(2)
  expect offer_for([90, 9, 900, 91]) == :needs(1)
  expect offer_for([90, 9, 900, 91, 60]) == :use(10)
  expect offer_for([92, 99, 91]) == :already_has(8)
}

test "an even count gives the mean of the middle two, with a half rounded up" {
  expect offer_for([99, 90, 60, 89]) == :use(10.5)
  expect offer_for([99, 90, 60, 89.99]) == :use(10.01)
  expect offer_for([90, 90, 90, 60]) == :use(10)
}

test "the latest ten that fit are marked" {
  listed = rows_for([90, 900, 90, 90, 90, 90, 9, 80, 80, 80, 80, 80, 80, 80])
  expect listed.map(row => if row.is_marked { "x" } else { "-" }).join("") == "x-xxxx-xxxxx--"
  expect Offer.of(cave, marked_rates(listed)) == :use(15)
}

test "the yield is per 100 kg, and there's none from nothing" {
  row = rows_for([90])[0]
  expect Row { ..row, reached: Stream.tested(270, 4, 3) }.per_hundred() == 33.33
  expect Row { ..row, reached: Stream { serum: 4999 } }.per_hundred() is none
}

test "the offer is what's left when the highest and lowest are struck out in pairs" (
  weights: List<u8>,
) {
  var left = weights.filter(it => 55 <= it / 2 <= 100).map(it => 100 * (100 - Int(it / 2)))
  left.truncate(10)
  offer = offer_for(weights.map(it => Hundredths(it / 2)))
  if left.size < 3 {
    expect offer == :needs(3 - left.size)
    return
  }

  while left.size > 2 {
    _ = left.remove(left.find(left.min() else 0) else 0)
    _ = left.remove(left.find(left.max() else 0) else 0)
  }

  middle = Hundredths.units(left.sum() / left.size)
  expect offer == if middle == 8 { Offer.already_has(8) } else { Offer.use(middle) }
}
