// Routes that pass from one channel to another in the water that they share, and not at a junction.
import ./charts { Chart, Direction, Spot }
import ./geo { Point }
import ./routes { Route, is_charted, is_within, water_along }

const jitter = 100  // meters

pub fn is_passage(chart: Chart, route: Route) -> Bool {
  claim result == not is_charted(chart.junctions, route.stops[0], route)

  for index in 1..route.stops.size {
    (from, to) = (route.stops[index - 1], route.stops[index])
    if from.channel != to.channel and not chart.junctions.crossings_from(from).has(to) {
      return true
    }
  }

  false
}

// One of the route's ends is so near to a junction that the boat may as well have gone by that.
pub fn is_at_junction(chart: Chart, route: Route) -> Bool {
  for end in [route.stops[0], route.end()] {
    nearest = Direction.all.filter_map(direction => chart.junctions.next(end, direction))
    if nearest.any(junction => (junction.along - end.along).abs() < jitter) { return true }
  }

  false
}

// The spot is abreast of water that its channel shares with another of the route's.
fn is_by_shared_water(chart: Chart, route: Route, spot: Spot) -> Bool {
  route.stops.any(stop => chart.shares_water(spot, stop.channel))
}

// The route turns back, and has to, since there's land between its channels at both of its ends.
pub fn rounds_land(chart: Chart, route: Route) -> Bool {
  route.runs().size > 1
    and not is_by_shared_water(chart, route, route.stops[0])
    and not is_by_shared_water(chart, route, route.end())
}

// Returns a route that's at most `limit` long, if there is one. It goes by the junctions, unless
// that's too far, or would turn back where the boat could pass over instead.
pub fn route_between(chart: Chart, from: Spot, to: Spot, limit: Int) -> Route? {
  claim if result is some(route) {
    is_charted(chart.links, from, route) and route.end() == to and water_along(route.stops) <= limit
  }

  claim if result is none { not is_within(chart.links, from, to, limit) }

  if routes.between(chart.junctions, from, to, limit) is some(route) {
    if route.runs().size <= 1 or rounds_land(chart, route) { return route }
  }

  routes.between(chart.links, from, to, limit)
}

// The meters upstream that a boat makes as it passes over, from `start` to `end`. The route joins
// the channels' middle lines, so if the boat is off to one side, its short runs may go either way.
pub fn headway(chart: Chart, route: Route, start: Point, end: Point) -> Int {
  (from, to) = (route.stops[0], route.end())
  (left, entered) = (chart.channels[from.channel], chart.channels[to.channel])

  // A boat that has come out beyond the shared water must have gone the way of its last run.
  short = if is_by_shared_water(chart, route, to) { (left.width + entered.width) / 2 } else { 0 }
  runs = route.runs()
  if runs.last_where(run => run.abs() > short) is some(last) {
    straight = geo.whole_meters(start.distance_to(end))
    return last.clamp(-straight, straight)
  }

  (left.headway(from.along, start, end) + entered.headway(to.along, start, end)) / 2
}
