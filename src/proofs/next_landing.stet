// Why a search that stops at every junction misses no course, though a course may stop anywhere.
part of next_landing

spec fn is_branching(chart: Chart, direction: Direction, spot: Spot, stop: Spot) -> Bool {
  not has_landing_ahead(chart, spot, direction, 0)
    and (chart.junctions.has(spot, stop) or chart.junctions.next(spot, direction) == stop)
}

// Every landing that's ahead on the spot's channel is more than this far off.
spec fn is_clear_for(chart: Chart, direction: Direction, spot: Spot, distance: Int) -> Bool {
  every landing in chart.landings_on(spot.channel) {
    not (0 <= direction.gain(spot.along, landing.spot.along) <= distance)
  }
}

// The search has taken every leg that's within the radius, and hasn't come to a landing.
spec fn is_exhausted(chart: Chart, direction: Direction, settled: Settled, radius: Int) -> Bool {
  every spot, visit in settled {
    is_clear_for(chart, direction, spot, radius - visit.distance) and every stop: Spot {
      distance = visit.distance + water_between(spot, stop)
      if is_branching(chart, direction, spot, stop) and distance <= radius {
        is_settled_within(settled, stop, distance)
      }
    }
  }
}

spec fn leads_to(direction: Direction, from: Spot, to: Spot, within: Int) -> Bool {
  from.channel == to.channel and 0 <= direction.gain(from.along, to.along) <= within
}

// The spot is at most this far from the start, by way of a settled one on its own channel.
spec fn is_covered(direction: Direction, settled: Settled, spot: Spot, distance: Int) -> Bool {
  any near, visit in settled { leads_to(direction, near, spot, distance - visit.distance) }
}

proof fn junction_is_settled(
  chart: Chart,
  direction: Direction,
  settled: Settled,
  radius: Int,
  near: Spot,
  junction: Spot,
  distance: Int,
) {
  require is_exhausted(chart, direction, settled, radius), distance <= radius
  require chart.junctions.is_linked(junction), not has_landing_ahead(chart, junction, direction, 0)
  require settled.get(near) is some(visit)
    and leads_to(direction, near, junction, distance - visit.distance)
  decreases water_between(near, junction)
  claim is_settled_within(settled, junction, distance)

  if near == junction { return }
  if chart.junctions.next(near, direction) is some(ahead) {
    junction_is_settled(chart, direction, settled, radius, ahead, junction, distance)
  }
}

proof fn leg_is_covered(
  chart: Chart,
  direction: Direction,
  settled: Settled,
  radius: Int,
  here: Spot,
  there: Spot,
  distance: Int,
) {
  require is_exhausted(chart, direction, settled, radius), distance <= radius
  require is_covered(direction, settled, here, distance), is_onward(chart, direction, here, there)
  claim is_covered(direction, settled, there, distance + water_between(here, there))

  if here.channel == there.channel { return }
  prove every near, visit in settled {
    if leads_to(direction, near, here, distance - visit.distance) {
      is_settled_within(settled, here, distance)
    }
  } by {
    junction_is_settled(chart, direction, settled, radius, near, here, distance)
  }

  prove is_branching(chart, direction, here, there)
}

proof fn course_is_covered(
  chart: Chart,
  direction: Direction,
  settled: Settled,
  radius: Int,
  from: Spot,
  route: Route,
  count: Int,
) {
  require is_exhausted(chart, direction, settled, radius), is_settled_within(settled, from, 0)
  require is_course(chart, from, direction, route), 1 <= count <= route.stops.size
  require water_along(route.stops[..count]) <= radius
  decreases count
  claim is_covered(direction, settled, route.stops[count - 1], water_along(route.stops[..count]))

  if count == 1 { return }
  (here, there) = (route.stops[count - 2], route.stops[count - 1])
  distance = water_along(route.stops[..count - 1])
  course_is_covered(chart, direction, settled, radius, from, route, count - 1)
  leg_is_covered(chart, direction, settled, radius, here, there, distance)
}

proof fn no_course_is_missed(
  chart: Chart,
  direction: Direction,
  settled: Settled,
  radius: Int,
  from: Spot,
) {
  require is_exhausted(chart, direction, settled, radius)
  require radius < 0 or is_settled_within(settled, from, 0)
  claim not has_course_within(chart, from, direction, radius)

  prove every route: Route {
    if is_course(chart, from, direction, route) { water_along(route.stops) > radius }
  } by {
    course_is_covered(chart, direction, settled, radius, from, route, route.stops.size)
  }
}
