import ./fixtures { make_of }

test "every recipe reaches its targets, and leaves no line loose" {
  make = make_of(Recipe.all[each(0..Recipe.all.size)].sheet(time.date(Moment.epoch())))
  expect make.sheet.stations.all((id, _) => make.plan.shortage(make.sheet, id) is none)
  expect make.plan.flow.lines_to(none).is_empty()
}

test "no recipe's boxes crowd each other" {
  sheet = Recipe.all[each(0..Recipe.all.size)].sheet(time.date(Moment.epoch()))
  areas = sheet.stations.values().map(layout.area_of)
  for at, area in areas { expect not areas[..at].any(other => other.crowds(area)) }
}
