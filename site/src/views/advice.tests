import ../rules/fixtures {
  empty_sheet, first, make_of, perfect_separator, put, second, tank, tank_of, vat_for,
}

test "however its splits are linked, a vat's instruction has the weight that's meant for it" {
  var sheet = empty_sheet()
  put(edit sheet, tank_of(1000))
  skimmer = put(edit sheet, perfect_separator, from: [first(tank)])
  cream = put(edit sheet, :split(:for_target), from: [first(skimmer)])
  skim = put(edit sheet, :split(:for_target), from: [second(skimmer)])
  lines = [
    Outlet { station: cream, side: each(Side.all) },
    Outlet { station: skim, side: each(Side.all) },
  ]
  put(edit sheet, vat_for(1), from: lines)
  put(edit sheet, vat_for(each(2, 50)), from: lines.map(it => Outlet {
    ..it,
    side: it.side.other(),
  }))

  make = make_of(sheet)
  expect make.plan.duties.size == 2
  for duty in make.plan.duties {
    [line] = make.plan.flow.lines_to(duty.goal.vat).filter(it => it.outlet.station == duty.split)
      else panic("each split has one line to each vat")
    (words, weight) = (instruction(make, duty.split), kg(line.stream.weight()))
    expect words.starts_with("Draw off {weight}") or words.contains("use the {weight}")
  }
}
