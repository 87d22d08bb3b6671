// Ways over the water from one spot to another.
import ./charts { Chart, Direction, Spot }

// From each stop to the next, a route either follows a channel or crosses a junction.
pub data Route { stops: List<Spot> } where stops.size > 0

pub fn Route.end(self) -> Spot { @stops[@stops.size - 1] }

// How far upstream a leg goes. It's negative for a leg that goes downstream.
fn climb(from: Spot, to: Spot) -> Int {
  if from.channel == to.channel { to.along - from.along } else { 0 }
}

// The meters of channel that a list of stops passes over.
pub spec fn water_along(stops: [Spot]) -> Int {
  [.., from, to] = stops else return 0
  leg = if from.channel == to.channel {
    max(to.along - from.along, from.along - to.along)
  } else {
    0
  }

  water_along(stops[..stops.size - 1]) + leg
}

// The route starts at the spot, and changes channel only at the chart's junctions.
pub spec fn is_charted(chart: Chart, from: Spot, route: Route) -> Bool {
  route.stops[0] == from and every index in 1..route.stops.size {
    route.stops[index - 1].channel == route.stops[index].channel
      or chart.has_junction(route.stops[index - 1], route.stops[index])
  }
}

pub fn Route.length(self) -> Int {
  claim result == water_along(@stops)

  var total = 0
  for index in 1..@stops.size { total += climb(@stops[index - 1], @stops[index]).abs() }

  total
}

// Returns the climb of each part of the route that goes one way, so the signs alternate.
pub fn Route.runs(self) -> List<Int> {
  var runs = List<Int>()
  for index in 1..@stops.size {
    leg = climb(@stops[index - 1], @stops[index])
    if runs.last() is some(run) and run.sign() == leg.sign() {
      runs[runs.size - 1] += leg
    } else if leg != 0 {
      runs.push(leg)
    }
  }

  runs
}

type Visit { spot: Spot, distance: Int, came_from: Spot? }

fn is_nearer(a: Visit, b: Visit) -> Bool { a.distance < b.distance }

fn retrace(came_from: Map<Spot, Spot?>, end: Spot) -> Route {
  var stops: List<Spot> = [end], here = end
  while came_from[here] is some(previous) {
    stops.push(previous)
    here = previous
  }

  stops.reverse()
  Route { stops }
}

// Returns the shortest route to a goal that's at most `limit` long, by Dijkstra's algorithm.
// `onward` lists the spots that are one leg from a spot.
pub fn shortest(
  from: Spot,
  limit: Int,
  onward: fn(Spot) -> List<Spot>,
  is_goal: fn(Spot) -> Bool,
) -> Route? {
  var came_from = Map<Spot, Spot?>(), frontier = Heap<Visit>()
  frontier.push(Visit { spot: from, distance: 0, came_from: none }, is_nearer)
  while frontier.pop(is_nearer) is some(visit) {
    if visit.distance > limit { break }
    if came_from.has(visit.spot) { continue }
    came_from[visit.spot] = visit.came_from
    if is_goal(visit.spot) { return retrace(came_from, visit.spot) }
    for spot in onward(visit.spot) {
      distance = visit.distance + climb(visit.spot, spot).abs()
      frontier.push(Visit { spot, distance, came_from: visit.spot }, is_nearer)
    }
  }

  none
}

// Returns a route that's at most `limit` long, if there is one. Between two spots on one channel,
// it keeps to that channel if it can, since nothing suggests that the boat took a shortcut.
pub fn between(chart: Chart, from: Spot, to: Spot, limit: Int) -> Route? {
  claim if result is some(route) {
    is_charted(chart, from, route) and route.end() == to and water_along(route.stops) <= limit
  }

  direct = Route { stops: [from, to] }
  if from.channel == to.channel and direct.length() <= limit { return direct }

  route = try shortest(from, limit, spot => ways_toward(chart, spot, to), spot => spot == to)
  if not (follows_chart(chart, from, route) and route.end() == to and route.length() <= limit) {
    panic("the search found a route that isn't on the chart")
  }

  route
}

fn follows_chart(chart: Chart, from: Spot, route: Route) -> Bool {
  claim result == is_charted(chart, from, route)

  for index in 1..route.stops.size {
    (here, there) = (route.stops[index - 1], route.stops[index])
    if here.channel != there.channel and not chart.crossings_from(here).has(there) { return false }
  }

  route.stops[0] == from
}

fn ways_toward(chart: Chart, spot: Spot, goal: Spot) -> List<Spot> {
  var ways = Direction.all.filter_map(direction => chart.next_junction(spot, direction))
  ways.extend(chart.crossings_from(spot))
  if spot.channel == goal.channel { ways.push(goal) }
  ways
}
