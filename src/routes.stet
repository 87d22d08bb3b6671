// Routes over the water from one spot to another.
import ./charts { Direction, Spot }
import ./links { Links }
import ./search { Settled, is_settled_within }

part proofs/routes

// From each stop to the next, a route either follows a channel or crosses a link.
pub data Route { stops: List<Spot> } where stops.size > 0

pub fn Route.end(self) -> Spot { @stops[@stops.size - 1] }

// How far upstream a leg goes. It's negative for a leg that goes downstream.
pub fn climb(from: Spot, to: Spot) -> Int {
  if from.channel == to.channel { to.along - from.along } else { 0 }
}

// The meters of channel between two stops. Crossing a link takes none.
pub spec fn water_between(from: Spot, to: Spot) -> Int {
  if from.channel == to.channel { max(to.along - from.along, from.along - to.along) } else { 0 }
}

// The meters of channel that a list of stops passes over.
pub spec fn water_along(stops: [Spot]) -> Int {
  claim result >= 0

  [.., from, to] = stops else return 0
  water_along(stops[..stops.size - 1]) + water_between(from, to)
}

// The meters of those that are passed over in one direction.
pub spec fn water_going(stops: [Spot], direction: Direction) -> Int {
  claim result >= 0

  [.., from, to] = stops else return 0
  leg = if from.channel == to.channel { max(direction.gain(from.along, to.along), 0) } else { 0 }
  water_going(stops[..stops.size - 1], direction) + leg
}

// The direction of the last leg that passes over any water.
pub spec fn last_direction(stops: [Spot]) -> Direction? {
  [.., from, to] = stops else return none
  if water_between(from, to) == 0 { return last_direction(stops[..stops.size - 1]) }
  if to.along > from.along { Direction.upstream } else { Direction.downstream }
}

// The route starts at the spot, and changes channel only at the links.
pub spec fn is_charted(links: Links, from: Spot, route: Route) -> Bool {
  route.stops[0] == from and every index in 1..route.stops.size {
    route.stops[index - 1].channel == route.stops[index].channel
      or links.has(route.stops[index - 1], route.stops[index])
  }
}

// Some such route joins the two spots, and is at most `limit` long.
pub spec fn is_within(links: Links, from: Spot, to: Spot, limit: Int) -> Bool {
  any route: Route {
    is_charted(links, from, route)
      and route.stops.last() == to
      and water_along(route.stops) <= limit
  }
}

pub fn Route.length(self) -> Int {
  claim result == water_along(@stops)
  claim result == water_going(@stops, :upstream) + water_going(@stops, :downstream)

  var total = 0
  for index in 1..@stops.size { total += climb(@stops[index - 1], @stops[index]).abs() }

  total
}

spec fn are_runs_of(runs: [Int], stops: [Spot]) -> Bool {
  (up, down) = (water_going(stops, :upstream), water_going(stops, :downstream))
  last = runs.last() else return up == 0 and down == 0
  runs.sum() == up - down
    and (runs.size > 1) == (up > 0 and down > 0)
    and if last > 0 {
      up > 0 and last_direction(stops) == :upstream
    } else {
      last < 0 and down > 0 and last_direction(stops) == :downstream
    }
}

// Returns the climb of each part of the route that goes one way, so the signs alternate.
pub fn Route.runs(self) -> List<Int> {
  claim are_runs_of(result, @stops)

  var runs = List<Int>()
  for index in 1..@stops.size {
    leg = climb(@stops[index - 1], @stops[index])
    if runs.last() is some(run) and run.sign() == leg.sign() {
      runs[runs.size - 1] += leg
    } else if leg != 0 {
      runs.push(leg)
    }
  }

  runs
}

// Returns a route that's at most `limit` long, if there is one. Between two spots on one channel,
// it keeps to that channel if it can, since nothing suggests that the boat took a shortcut.
pub fn between(links: Links, from: Spot, to: Spot, limit: Int) -> Route? {
  claim if result is some(route) {
    is_charted(links, from, route) and route.end() == to and water_along(route.stops) <= limit
  }

  // No route is missed, whichever way it goes.
  claim if result is none { not is_within(links, from, to, limit) }

  direct = Route { stops: [from, to] }
  if from.channel == to.channel and direct.length() <= limit { return direct }
  shortest(links, from, to, limit)
}

// Returns the shortest route, if it's at most `limit` long. It takes any shortcut.
pub fn shortest(links: Links, from: Spot, to: Spot, limit: Int) -> Route? {
  claim match result {
    some(route) => is_charted(links, from, route)
      and route.end() == to
      and water_along(route.stops) <= limit
      and not is_within(links, from, to, water_along(route.stops) - 1)
    none => not is_within(links, from, to, limit)
  }

  if links.basin(from.channel) != links.basin(to.channel) {
    proof no_route_leaves_its_basin(links, from, to, limit)
    return none
  }

  found = search.shortest(from, limit, spot => stops_toward(links, spot, to), spot => spot == to)
  spec radius = if found.route is some(best) { water_along(best.stops) - 1 } else { limit }
  proof no_route_is_missed(links, found.settled, from, to, radius)
  found.route
}

// Returns the spots at which a route to the goal may stop next.
fn stops_toward(links: Links, spot: Spot, goal: Spot) -> List<Spot> {
  claim every stop in result { stop.channel == spot.channel or links.has(spot, stop) }
  claim every stop: Spot {
    if is_stop_toward(links, spot, goal, stop) { result.has(stop) }
  }

  var stops = Direction.all.filter_map(direction => links.next(spot, direction))
  stops.extend(links.crossings_from(spot))
  if spot.channel == goal.channel { stops.push(goal) }
  stops
}
