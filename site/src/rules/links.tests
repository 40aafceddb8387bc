fn boxes(count: Int) -> Links {
  var links = Links()
  for id in 0..count { links.add(id) }
  links
}

fn first(station: Id) -> Outlet { Outlet { station, side: :first } }

test "a loop is refused with its route, and nothing changes" {
  var links = boxes(3)
  expect links.link(first(2), 0) is none
  expect links.link(first(0), 1) is none
  before = copy links
  expect links.link(first(1), 2) == Refusal.makes_loop([2, 0, 1])
  expect links.link(first(0), 0) == Refusal.makes_loop([0])
  expect links == before and links.order == [2, 0, 1]
}

test "linking an outlet again moves its line" {
  var links = boxes(3)
  expect links.link(first(0), 1) is none
  expect links.link(first(0), 2) is none
  expect links.targets.values() == [2]
}

test "a removed box takes its lines with it, and can't be linked to" {
  var links = boxes(3)
  expect links.link(first(0), 1) is none
  expect links.link(first(1), 2) is none
  links.remove(1)
  expect links.targets.is_empty() and links.order == [0, 2]
  expect links.link(first(0), 1) == Refusal.missing
}

test "a saved loop can't be read" {
  line = `[{"station":0,"side":"first"},1]`
  line_back = `[{"station":1,"side":"first"},0]`
  expect json.try_decode<Links>(`{"order":[0,1],"targets":[` + line + `]}`) is not none
  expect json.try_decode<Links>(`{"order":[0,1],"targets":[` + "{line},{line_back}" + `]}`) is none
}
