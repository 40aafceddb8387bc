import ./fixtures { first, named, put, second, tomme_on, vat_for }
import ./units { Hundredths }
import ./kinds

const vat = "Tomme vat"

fn makes_for(book: Book, open: Sheet, name: Str) -> List<PastMake> {
  makes(book, open, open.stations[named(open, name)])
}

test "each separator, vat, kettle, churn and cave is covered" {
  sheet = tomme_on(1)
  expect covered(sheet).map(id => sheet.stations[id].name)
    == ["Separator", vat, "Cave", "Churn", "Whey kettle"]
}

// The ways in which a saved sheet may differ from the open one.
type Difference =
  | same
  | redrawn
  | kettle_of_that_name
  | title
  | name
  | kind
  | twin
  | only_whey_weighed

fn differing(day: Int, difference: Difference, weight: Kilograms) -> Sheet {
  var sheet = tomme_on(day, [(vat, weight)])
  id = named(sheet, vat)
  if difference is :redrawn | :kind { sheet.remove(id) }
  match difference {
    :same => {}
    :title => sheet.title = "Tomme, Butter and ricotta"
    :name => sheet.rename(id, "Tomme Vat")
    :redrawn | :twin | :kind | :kettle_of_that_name => {
      is_vat = difference is :redrawn | :twin
      added =
        put(edit sheet, if is_vat { vat_for(none) } else { kinds.Kind.kettle.usual_process() })
      sheet.rename(added, vat)
      sheet.weigh(first(added), if difference == :redrawn { weight } else { 1 })
    }
    :only_whey_weighed => {
      sheet.weigh(first(id), none)
      sheet.weigh(second(id), weight)
    }
  }

  sheet
}

test "a box's makes are those that a plain walk back through the days finds" (
  written: List<(u8, Difference)>,
) {
  var book = Book()
  for at, (day, difference) in reverse written {
    book[at.zero_pad(6)] = differing(day % 8, difference, Hundredths(at))
  }

  var wanted = List<(Text, Kilograms)>()
  for earlier in reverse 0..6 {
    for at, (day, difference) in reverse written {
      counts = day % 8 == earlier and difference is :same | :redrawn | :kettle_of_that_name
      if counts and wanted.size < 30 { wanted.push((at.zero_pad(6), Hundredths(at))) }
    }
  }

  expect makes_for(book, tomme_on(6), vat).map(make => (make.key, make.weighed)) == wanted
}

test "the latest 30 are listed, and a day without a weight doesn't use up a place" {
  var book = Book()
  for day in 1..=100 {
    book["{day}"] = if day % 2 == 0 { tomme_on(day, [(vat, 64)]) } else { tomme_on(day) }
  }

  expect makes_for(book, tomme_on(80), vat).map(make => make.key)
    == List.filled_by(30, at => "{78 - 2 * at}")
  expect makes_for(book, tomme_on(80), "Cave").is_empty()
}

test "what reached a box goes by that day's weights" {
  var book = Book()
  book["1"] = tomme_on(1, [("Morning milk", 560), (vat, 60), ("Cave", 54)])
  book["2"] = tomme_on(2, [("Separator", 12), ("Churn", 6.45)])
  reached = [vat, "Cave", "Separator", "Churn"]
    .flat_map(name => makes_for(book, tomme_on(3), name))
    .map(make => make.reached(search.propose(make.sheet)))
  expect reached.map(it => units.kilograms(it.weight())) == [547.2, 60, 130.31, 12]

  // That's all the fat of the 13.45 kg of cream that was expected.
  expect units.kilograms(reached[3].fat) == 5.38
}
