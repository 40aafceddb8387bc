import ../rules/fixtures {
  empty_sheet, first, make_of, perfect_separator, put, second, tank, tank_of, vat_for,
}

test "however its splits are linked, a vat's instruction has the weight that's meant for it" {
  var sheet = empty_sheet()
  put(edit sheet, tank_of(1000))
  skimmer = put(edit sheet, perfect_separator, from: [first(tank)])
  cream = put(edit sheet, :split(:for_target), from: [first(skimmer)])
  skim = put(edit sheet, :split(:for_target), from: [second(skimmer)])
  lines = [
    Outlet { station: cream, side: each(Side.all) },
    Outlet { station: skim, side: each(Side.all) },
  ]
  put(edit sheet, vat_for(1), from: lines)
  put(edit sheet, vat_for(each(2, 50)), from: lines.map(it => Outlet {
    ..it,
    side: it.side.other(),
  }))

  make = make_of(sheet)
  expect make.plan.duties.size == 2
  for duty in make.plan.duties {
    [line] = make.plan.flow.lines_to(duty.box).filter(it => it.outlet.station == duty.split)
      else panic("each split has one line to each vat")
    (words, weight) = (instruction(make, duty.split), kg(line.stream.weight()))
    expect words.starts_with("Draw off {weight}") or words.contains("use the {weight}")
  }
}

// How a split is set, and whether the milk that it's on is all taken before it.
data Branch { is_free: Bool, is_dry: Bool, leads_to_vat: Bool }

test "a vat is told to leave a split free only if no free one that leads to it is dry" (
  branches: [Branch; 4],
) {
  // Every line has the same milk, so no split can bring the vat any nearer.
  var sheet = empty_sheet(), dry = List<Text>()
  var line = first(put(edit sheet, tank_of(1000)))
  var poured: List<Outlet> = [first(put(edit sheet, tank_of(100)))]
  for at, branch in branches {
    feed = put(edit sheet, :split(:weight(if branch.is_dry { 0 } else { 100 })), from: [line])
    id = put(edit sheet, :split(if branch.is_free { :for_target } else { :share(50) }), from: [
      first(feed),
    ])
    sheet.rename(id, "Split {at}")
    line = second(feed)
    if branch.leads_to_vat { poured.push(first(id)) }
    if branch.is_free and branch.is_dry and branch.leads_to_vat { dry.push("Split {at}") }
  }

  vat = put(edit sheet, vat_for(2), from: poured)
  ending = remedy(make_of(sheet), vat)?.cut_text("40% cream. ").1 else "no advice"
  expect ending == match dry {
    [] => "No split is free to change that. "
      + "Leave one for the sheet to work out, before a separator or on a cream line."
    [a] => "Nothing reaches {a}."
    [a, b] => "Nothing reaches {a} or {b}."
    [a, b, c] => "Nothing reaches {a}, {b} or {c}."
    else => "Nothing reaches Split 0, Split 1, Split 2 or Split 3."
  }
}
