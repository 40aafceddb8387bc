// One day's make sheet. It holds only what the cheesemaker wrote, drew or had filled in.
// Predictions are worked out from it, and have no way to replace a weight that she measured.
import json { Json }
import time
import ./kinds { Kind }
import ./links { Id, Links, Outlet, Refusal }
import ./process { Process }
import ./rate
import ./stream { Part, Stream }
import ./units { Kilograms, Percent }

pub const paper_limit = 50_000

pub type Pixels = Int where 0 <= it <= paper_limit

// The top left corner of a box.
pub data Spot { x: Pixels, y: Pixels }

// A box on the sheet. Stet already has a type called Box.
pub data Station { name: Text, process: Process, spot: Spot }

pub fn Station.kind(self) -> Kind { Kind.of(@process) }

// A blank has a weight that she `weighed`, a figure that was `filled` in for her, or nothing. The
// figures are kept apart, so that no slip or rate is ever worked out from one.
pub type Sheet {
  pub title: Text,
  pub day: time.Date,
  pub notes: Text = "",
  pub readonly stations: Map<Id, Station> = Map(),
  pub readonly links: Links = Links(),
  pub readonly weighed: Map<Outlet, Kilograms> = Map(),
  pub readonly filled: Map<Outlet, Kilograms> = Map(),
  next_id: u32 = 0,
}
  // allow(slow-guard): a sheet has a few dozen boxes.
  claim every id, _ in @stations { @links.order.has(id) and id < @next_id }
  claim every id in @links.order { @stations.has(id) }
  claim every outlet, _ in @weighed { @stations.has(outlet.station) }
  claim every outlet, _ in @filled { @stations.has(outlet.station) and not @weighed.has(outlet) }

pub Sheet is Json

pub fn Sheet.new(title: Str, day: time.Date) -> Sheet { Sheet { title, day } }

pub spec fn Sheet.supply_at(self, id: Id, part: Part) -> Int {
  @stations.get(id)?.process.supply().amount(part) else 0
}

pub fn Sheet.all_milk(self) -> Stream {
  claim every part: Part {
    result.amount(part) == @stations.keys().sum(id => @supply_at(id, part))
  }

  stream.total(@stations.map((_, station) => station.process.supply()))
}

// Whether every box but this one is just as it was before.
pub spec fn Sheet.keeps_other_boxes(self, before: Sheet, id: Id) -> Bool {
  every other: Id {
    other == id or @stations.get(other) == before.stations.get(other)
  }
}

pub fn Sheet.add(edit self, take station: Station) -> ignorable Id {
  claim identical(@weighed, old @weighed) and identical(@filled, old @filled)
  claim identical(@links.targets, old @links.targets) and @keeps_other_boxes(old self, result)
  claim not (old @stations).has(result) and @stations.get(result) == old station

  id = Int(@next_id)
  @next_id += 1
  @stations[id] = station
  @links.add(id)
  id
}

// Only the box's own lines, and the blanks of its own outlets, go with it.
pub fn Sheet.remove(edit self, id: Id) {
  claim every outlet, weight in old @weighed {
    outlet.station == id or @weighed.get(outlet) == weight
  }

  claim every outlet, figure in old @filled {
    outlet.station == id or @filled.get(outlet) == figure
  }

  claim every outlet: Outlet {
    @links.targets.get(outlet) == (old @links).target_without(outlet, id)
  }

  claim not @stations.has(id) and @keeps_other_boxes(old self, id)

  @stations.retain((other, _) => other != id)
  @links.remove(id)
  @weighed.retain((outlet, _) => outlet.station != id)
  @filled.retain((outlet, _) => outlet.station != id)
}

pub fn Sheet.rename(edit self, id: Id, name: Str) {
  claim identical(@weighed, old @weighed) and identical(@filled, old @filled)
  claim identical(@links, old @links) and @keeps_other_boxes(old self, id)
  claim @stations.get(id)?.process == (old @stations).get(id)?.process

  if name.is_blank() { return }
  if edit @stations.get(id) is some(station) { station.name = name.trim() }
}

pub fn Sheet.move(edit self, id: Id, spot: Spot) {
  claim identical(@weighed, old @weighed) and identical(@filled, old @filled)
  claim identical(@links, old @links) and @keeps_other_boxes(old self, id)
  claim if (old @stations).get(id) is some(before) {
    @stations.get(id) == Station { ..before, spot }
  }

  if edit @stations.get(id) is some(station) { station.spot = spot }
}

// Changes a box's settings. It stays the same kind of box, so that it keeps its outlets.
pub fn Sheet.adjust(edit self, id: Id, process: Process) {
  claim identical(@weighed, old @weighed) and identical(@filled, old @filled)
  claim identical(@links, old @links) and @keeps_other_boxes(old self, id)
  claim if (old @stations).get(id) is some(before) {
    @stations.get(id)
      == if before.kind() == Kind.of(process) { Station { ..before, process } } else { before }
  }

  if edit @stations.get(id) is some(station) and Kind.of(station.process) == Kind.of(process) {
    station.process = process
  }
}

// Sets the one rate that a box's weights can settle, if its field would accept that.
pub fn Sheet.use_rate(edit self, id: Id, percent: Percent) {
  claim identical(@weighed, old @weighed) and identical(@filled, old @filled)
  claim identical(@links, old @links) and @keeps_other_boxes(old self, id)
  claim @title == old @title and @day == old @day and @notes == old @notes
  claim if (old @stations).get(id) is some(before) {
    @stations.get(id)
      == Station { ..before, process: rate.set(before.process, percent) else before.process }
  }

  process = @stations.get(id)?.process else return
  @adjust(id, rate.set(process, percent) else return)
}

pub fn Sheet.has_outlet(self, outlet: Outlet) -> Bool {
  @stations.get(outlet.station) is some(station) and station.process.has_outlet(outlet.side)
}

pub fn Sheet.link(edit self, outlet: Outlet, to: Id) -> Refusal? {
  claim identical(@weighed, old @weighed) and identical(@filled, old @filled)
  claim if result is none { @links.targets.get(outlet) == to } else { identical(self, old self) }
  claim identical(@stations, old @stations) and @links.keeps_other_lines(old @links, outlet)
  claim (result is some(:missing)) == not (@has_outlet(outlet) and @stations.has(to))
  claim if result is some(:makes_loop(route)) { @links.is_route(route, to, outlet.station) }

  if not @has_outlet(outlet) { return :missing }
  @links.link(outlet, to)
}

pub fn Sheet.unlink(edit self, outlet: Outlet) {
  claim identical(@weighed, old @weighed) and identical(@filled, old @filled)
  claim identical(@stations, old @stations) and @links.keeps_other_lines(old @links, outlet)
  claim not @links.targets.has(outlet)

  @links.unlink(outlet)
}

// What a blank shows.
pub fn Sheet.written(self, outlet: Outlet) -> Kilograms? {
  @weighed.get(outlet) else @filled.get(outlet)
}

// Writes a weight in one blank, or rubs it out. Any figure that was there goes.
pub fn Sheet.weigh(edit self, outlet: Outlet, weight: Kilograms?) {
  claim identical(@stations, old @stations) and identical(@links, old @links)
  claim if @has_outlet(outlet) { @weighed.get(outlet) == weight and not @filled.has(outlet) }
  claim every other: Outlet {
    other == outlet or @weighed.get(other) == (old @weighed).get(other)
  }

  claim every other: Outlet {
    other == outlet or @filled.get(other) == (old @filled).get(other)
  }

  if not @has_outlet(outlet) { return }
  _ = @filled.swap_remove(outlet)
  if weight is some(measured) {
    @weighed[outlet] = measured
  } else {
    _ = @weighed.swap_remove(outlet)
  }
}

// Puts a figure in one blank, if it's empty.
pub fn Sheet.fill(edit self, outlet: Outlet, figure: Kilograms) {
  if @has_outlet(outlet) and @written(outlet) is none { @filled[outlet] = figure }
}

// The same make on a fresh sheet, with its blanks empty.
pub fn Sheet.copy_for(self, day: time.Date) -> Sheet {
  claim identical(result.stations, @stations) and identical(result.links, @links)
  claim result.weighed.is_empty() and result.filled.is_empty()

  Sheet { ..self, day, notes: "", weighed: Map(), filled: Map() }
}

// Only what the predictions depend on, which is the boxes' settings and the lines between them.
pub fn Sheet.workings(self) -> Sheet {
  claim identical(result.links, @links) and result.weighed.is_empty()
  claim every id: Id {
    result.stations.get(id)?.process == @stations.get(id)?.process
  }

  var stations = copy @stations
  for _, edit station in stations {
    station = Station { name: "", process: station.process, spot: Spot { x: 0, y: 0 } }
  }

  Sheet { ..@copy_for(time.date(Moment.epoch())), title: "", stations }
}
