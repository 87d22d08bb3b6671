// Finds the landing that the boat will come to next.
import ./charts { Chart, Direction, Spot }
import ./geo { Point, whole_meters }
import ./landings { Landing, alongside }
import ./positions { Position }
import ./routes { Route, water_along, water_between }
import ./search { Settled, is_settled_within }

part proofs/next_landing

pub data NextLanding { name: Text, distance: Size }

// How far the boat has to go to a landing on its own channel. It's negative for one behind it.
fn lead(spot: Spot, direction: Direction, landing: Landing) -> Int {
  match direction {
    :upstream => landing.spot.along - spot.along
    :downstream => spot.along - landing.spot.along
  }
}

// Returns the nearest landing on the spot's channel, of those that are at most `behind` behind it.
fn nearest(chart: Chart, spot: Spot, direction: Direction, behind: Size) -> read Landing? {
  claim (result is not none) == has_landing_ahead(chart, spot, direction, behind)
  claim if result is some(landing) { is_nearest(chart, spot, direction, behind, landing) }

  landing = try chart.landings_on(spot.channel).min_by(landing => {
    distance = lead(spot, direction, landing)
    (distance < -behind, distance.abs())
  })

  if lead(spot, direction, landing) < -behind { none } else { landing }
}

// Returns the spots at which the boat's route may stop next. It's taken to stay in a channel that
// has a landing ahead. From any other, it may take any branch, but doesn't turn around.
fn stops_onward(chart: Chart, spot: Spot, direction: Direction) -> List<Spot> {
  claim every stop in result { is_onward(chart, direction, spot, stop) }
  claim every stop: Spot {
    if is_branching(chart, direction, spot, stop) { result.has(stop) }
  }

  claim if has_landing_ahead(chart, spot, direction, 0) {
    result is [stop]
      and stop.channel == spot.channel
      and any landing in chart.landings_on(spot.channel) {
        landing.spot.along == stop.along and is_nearest(chart, spot, direction, 0, landing)
      }
  }

  if nearest(chart, spot, direction, 0) is some(landing) { return [landing.spot] }

  var stops = copy chart.junctions.crossings_from(spot)
  if chart.junctions.next(spot, direction) is some(junction) { stops.push(junction) }
  stops
}

fn landing_at(chart: Chart, spot: Spot) -> read Landing? {
  claim (result is not none) == is_landing(chart, spot)

  chart.landings_on(spot.channel).first_where(landing => landing.spot.along == spot.along)
}

// The spot's own channel has a landing ahead, or at most `behind` behind.
spec fn has_landing_ahead(chart: Chart, spot: Spot, direction: Direction, behind: Int) -> Bool {
  any landing in chart.landings_on(spot.channel) {
    direction.gain(spot.along, landing.spot.along) >= -behind
  }
}

// The landing is one of those, and none of them is nearer.
spec fn is_nearest(
  chart: Chart,
  spot: Spot,
  direction: Direction,
  behind: Int,
  landing: Landing,
) -> Bool {
  direction.gain(spot.along, landing.spot.along) >= -behind
    and every other in chart.landings_on(spot.channel) {
      direction.gain(spot.along, other.spot.along) < -behind
        or (landing.spot.along - spot.along).abs() <= (other.spot.along - spot.along).abs()
    }
}

spec fn is_landing(chart: Chart, spot: Spot) -> Bool {
  any landing in chart.landings_on(spot.channel) { landing.spot.along == spot.along }
}

// The leg carries on along its channel, or turns off one that has no landing ahead.
spec fn is_onward(chart: Chart, direction: Direction, from: Spot, to: Spot) -> Bool {
  if from.channel == to.channel { return direction.gain(from.along, to.along) >= 0 }
  chart.junctions.has(from, to) and not has_landing_ahead(chart, from, direction, 0)
}

// The route goes by charted water from the spot to a landing, and never turns around.
spec fn is_course(chart: Chart, from: Spot, direction: Direction, route: Route) -> Bool {
  route.stops[0] == from and is_landing(chart, route.end()) and every index in 1..route.stops.size {
    is_onward(chart, direction, route.stops[index - 1], route.stops[index])
  }
}

spec fn has_course_within(chart: Chart, from: Spot, direction: Direction, limit: Int) -> Bool {
  any route: Route {
    is_course(chart, from, direction, route) and water_along(route.stops) <= limit
  }
}

fn next_by_water(chart: Chart, from: Spot, direction: Direction) -> NextLanding? {
  spec stays_in_channel = has_landing_ahead(chart, from, direction, 200)

  // If the boat's own channel has landings that it isn't 200 m past, this is the nearest of them.
  claim if stays_in_channel {
    result is some(answer) and any landing in chart.landings_on(from.channel) {
      is_nearest(chart, from, direction, 200, landing)
        and answer.name == landing.name
        and answer.distance == max(direction.gain(from.along, landing.spot.along), 0)
    }
  }

  // Otherwise the distance is the length of a course to the landing that's named.
  claim if not stays_in_channel and result is some(answer) {
    any route: Route {
      is_course(chart, from, direction, route)
        and water_along(route.stops) == answer.distance
        and any landing in chart.landings_on(route.end().channel) {
          landing.spot.along == route.end().along and landing.name == answer.name
        }
    }
  }

  // No course is shorter, and there's only no answer if there's no course.
  claim if not stays_in_channel {
    match result {
      some(answer) => not has_course_within(chart, from, direction, answer.distance - 1)
      none => not has_course_within(chart, from, direction, Int.max_value())
    }
  }

  if nearest(chart, from, direction, alongside) is some(landing) {
    return NextLanding { name: landing.name, distance: max(lead(from, direction, landing), 0) }
  }

  found = search.shortest(
    from,
    Int.max_value(),
    spot => stops_onward(chart, spot, direction),
    spot => landing_at(chart, spot) is not none,
  )

  // No settled spot has a landing ahead within the radius, or the search would have ended there.
  spec radius = if found.route is some(best) {
    water_along(best.stops) - 1
  } else {
    Int.max_value()
  }

  prove every spot, _ in found.settled { not is_landing(chart, spot) }
  prove every spot, visit in found.settled {
    is_clear_for(chart, direction, spot, radius - visit.distance)
  } by {
    if has_landing_ahead(chart, spot, direction, 0) {
      stop = stops_onward(chart, spot, direction)[0]
      prove visit.distance + water_between(spot, stop) > radius
    }
  }

  proof no_course_is_missed(chart, direction, found.settled, radius, from)
  route = try found.route
  prove is_course(chart, from, direction, route)
  landing = landing_at(chart, route.end()) else panic("the route ends at a landing")
  NextLanding { name: landing.name, distance: route.length() }
}

// A landing, and the meters to it over the ground.
data Neighbor { name: Text, distance: Size }

fn as_neighbor(landing: Landing, point: Point) -> Neighbor? {
  claim match result {
    some(near) => landing.point.is_within(point, 200)
      and near.name == landing.name
      and near.distance == whole_meters(landing.point.distance_to(point))
    none => not landing.point.is_within(point, 200)
  }

  if not landing.is_beside(point) { return none }
  Neighbor { name: landing.name, distance: whole_meters(landing.point.distance_to(point)) }
}

// Returns the landings that are within 200 m over the ground, whichever channel they're on.
fn all_beside(chart: Chart, point: Point) -> List<Neighbor> {
  claim every near in result {
    any _, listed in chart.landings {
      any landing in listed { as_neighbor(landing, point) == near }
    }
  }

  claim every _, listed in chart.landings {
    every landing in listed {
      if as_neighbor(landing, point) is some(near) { result.has(near) }
    }
  }

  var found = List<Neighbor>()
  for _, listed in chart.landings {
    for landing in listed {
      if as_neighbor(landing, point) is some(near) { found.push(near) }
    }
  }

  found
}

pub fn find(chart: Chart, here: Position, direction: Direction) -> NextLanding? {
  spec beside = all_beside(chart, here.fix.place.point())
  spec is_at_one_by_water = any landing in chart.landings_on(here.spot.channel) {
    (landing.spot.along - here.spot.along).abs() <= 200
  }

  // The nearest that the boat is beside comes first, unless it's at one along its own channel.
  claim if beside.is_empty() or is_at_one_by_water {
    result == next_by_water(chart, here.spot, direction)
  } else {
    result is some(answer) and answer.distance == 0 and any near in beside {
      near.name == answer.name and every other in beside { near.distance <= other.distance }
    }
  }

  nearby = all_beside(chart, here.fix.place.point())
  own = chart.landings_on(here.spot.channel)
  if nearby.min_by(near => near.distance) is some(closest)
      and not own.any(landing => landing.is_near_by_water(here.spot)) {
    return NextLanding { name: closest.name, distance: 0 }
  }

  next_by_water(chart, here.spot, direction)
}
