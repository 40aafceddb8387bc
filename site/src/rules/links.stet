// Which outlet pours into which box. No value of Links has a loop, or an outlet that's used twice.
import json { Json }
import ./process { Side }

pub type Id = Int

pub data Outlet { station: Id, side: Side }

// The route of a loop runs from the box that was to be poured into, down to the outlet's own box.
pub type Refusal = makes_loop(route: List<Id>) | missing

// An outlet is a key of `targets`, so it leads to one box at the most.
pub type Links { pub readonly order: List<Id>, pub readonly targets: Map<Outlet, Id> }
  // allow(slow-guard): a sheet has a few dozen boxes.
  claim runs_downhill(@order, @targets)
  // allow(slow-guard): each box has two lines at the most.
  claim every outlet, to in @targets { @order.has(outlet.station) and @order.has(to) }

pub Links is Json

// No box is listed twice, and none pours into itself or into one that's listed before it.
pub fn runs_downhill(order: [Id], targets: Map<Outlet, Id>) -> Bool {
  every later in 0..order.size {
    every earlier in 0..=later {
      not feeds(targets, order[later], order[earlier])
        and (earlier == later or order[earlier] != order[later])
    }
  }
}

pub fn feeds(targets: Map<Outlet, Id>, station: Id, to: Id) -> Bool {
  targets.get(Outlet { station, side: :first }) == to
    or targets.get(Outlet { station, side: :second }) == to
}

// Whether these boxes lead from `start` to `end`, each pouring into the next.
pub spec fn Links.is_route(self, route: [Id], start: Id, end: Id) -> Bool {
  route.first() == start
    and route.last() == end
    and every at in 1..route.size { feeds(@targets, route[at - 1], route[at]) }
}

// Whether every outlet but this one leads just where it did before.
pub spec fn Links.keeps_other_lines(self, before: Links, outlet: Outlet) -> Bool {
  every other: Outlet {
    other == outlet or @targets.get(other) == before.targets.get(other)
  }
}

// Where an outlet would lead if this box were gone.
pub spec fn Links.target_without(self, outlet: Outlet, id: Id) -> Id? {
  if outlet.station == id or @targets.get(outlet) == id { none } else { @targets.get(outlet) }
}

pub fn Links.new() -> Links { Links { order: [], targets: Map() } }

pub fn Links.outlets_to(self, id: Id) -> List<Outlet> {
  @targets.keys().filter(outlet => @targets[outlet] == id)
}

pub fn Links.add(edit self, id: Id) {
  proved require not @order.has(id)
  claim @order == old @order + [id] and identical(@targets, old @targets)

  @order.push(id)
}

// Takes out a box, with the lines into it and out of it.
pub fn Links.remove(edit self, id: Id) {
  claim every other: Id {
    @order.has(other) == (other != id and (old @order).has(other))
  }

  claim every outlet: Outlet {
    @targets.get(outlet) == (old self).target_without(outlet, id)
  }

  at = @order.find(id) else return
  _ = @order.remove(at)
  @targets.retain((outlet, to) => outlet.station != id and to != id)
}

pub fn Links.unlink(edit self, outlet: Outlet) {
  claim not @targets.has(outlet) and @keeps_other_lines(old self, outlet)
  claim @order == old @order

  _ = @targets.swap_remove(outlet)
}

// Sends an outlet to a box, in place of wherever it went before.
pub fn Links.link(edit self, outlet: Outlet, to: Id) -> Refusal? {
  claim match result {
    some(:makes_loop(route)) => @is_route(route, to, outlet.station)
    some(:missing) => not (@order.has(outlet.station) and @order.has(to))
    none => @targets.get(outlet) == to
  }

  claim if result is not none { identical(self, old self) }
  claim @keeps_other_lines(old self, outlet)
  claim every id: Id { @order.has(id) == (old @order).has(id) }

  if not (@order.has(outlet.station) and @order.has(to)) { return :missing }
  downstream = @routes_from(to)
  if downstream.get(outlet.station) is some(route) { return :makes_loop(route) }
  @order = @with_last(downstream)
  @targets[outlet] = to
  none
}

// A route to each box that `start` leads to, including itself.
pub fn Links.routes_from(self, start: Id) -> Map<Id, List<Id>> {
  claim result.has(start)
  claim every end, route in result { @is_route(route, start, end) }
  claim every outlet, to in @targets {
    if result.has(outlet.station) { result.has(to) }
  }

  var routes = Map<Id, List<Id>>()
  routes[start] = [start]
  while @link_out_of(routes) is some((from, to)) { routes[to] = routes[from] + [to] }

  routes
}

fn Links.link_out_of(self, reached: Map<Id, List<Id>>) -> (Id, Id)? {
  for outlet, to in @targets {
    if reached.has(outlet.station) and not reached.has(to) { return (outlet.station, to) }
  }

  none
}

// The order with the downstream boxes moved to its end, where any other box can pour into them.
fn Links.with_last(self, downstream: Map<Id, List<Id>>) -> List<Id> {
  proved require every outlet, to in @targets {
    if downstream.has(outlet.station) { downstream.has(to) }
  }

  claim runs_downhill(result, @targets)
  claim every id: Id { result.has(id) == @order.has(id) }
  claim every later in 0..result.size {
    every earlier in 0..later {
      if downstream.has(result[earlier]) { downstream.has(result[later]) }
    }
  }

  @order.filter(id => not downstream.has(id)) + @order.filter(id => downstream.has(id))
}

// However far the milk is followed, it never comes back to a box that it has left.
pub proof fn never_comes_back(links: Links, route: [Id], start: Id) {
  require links.is_route(route, start, start)
  claim route.size == 1

  if route.size > 1 { route_descends(links, route, route.size - 1) }
}

proof fn route_descends(links: Links, route: [Id], steps: Int) {
  require 1 <= steps < route.size
  require every at in 1..route.size { feeds(links.targets, route[at - 1], route[at]) }
  claim (links.order.find(route[0]) else 0) < (links.order.find(route[steps]) else 0)

  if steps > 1 { route_descends(links, route, steps - 1) }
}
