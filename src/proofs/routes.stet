// Why a search that stops at every link misses no route, though a route may stop anywhere.
part of routes

spec fn is_stop_toward(links: Links, spot: Spot, goal: Spot, stop: Spot) -> Bool {
  links.has(spot, stop)
    or (stop == goal and spot.channel == goal.channel)
    or links.next(spot, :upstream) == stop
    or links.next(spot, :downstream) == stop
}

// The search has taken every leg that's within the limit, and hasn't come to the goal.
spec fn is_exhausted(links: Links, settled: Settled, goal: Spot, limit: Int) -> Bool {
  not settled.has(goal) and every spot, visit in settled {
    every stop: Spot {
      distance = visit.distance + water_between(spot, stop)
      if is_stop_toward(links, spot, goal, stop) and distance <= limit {
        is_settled_within(settled, stop, distance)
      }
    }
  }
}

// The spot is at most this far from the start, by way of a settled one on its own channel.
spec fn is_covered(settled: Settled, spot: Spot, distance: Int) -> Bool {
  any near, visit in settled {
    near.channel == spot.channel and visit.distance + water_between(near, spot) <= distance
  }
}

proof fn link_is_settled(
  links: Links,
  settled: Settled,
  goal: Spot,
  limit: Int,
  near: Spot,
  link: Spot,
  distance: Int,
) {
  require is_exhausted(links, settled, goal, limit), distance <= limit
  require links.is_linked(link), near.channel == link.channel
  require is_settled_within(settled, near, distance - water_between(near, link))
  decreases water_between(near, link)
  claim is_settled_within(settled, link, distance)

  if near == link { return }
  direction = if near.along < link.along { Direction.upstream } else { Direction.downstream }
  if links.next(near, direction) is some(next) {
    link_is_settled(links, settled, goal, limit, next, link, distance)
  }
}

proof fn leg_is_covered(
  links: Links,
  settled: Settled,
  goal: Spot,
  limit: Int,
  here: Spot,
  there: Spot,
  distance: Int,
) {
  require is_exhausted(links, settled, goal, limit), distance <= limit
  require is_covered(settled, here, distance)
  require here.channel == there.channel or links.has(here, there)
  claim is_covered(settled, there, distance + water_between(here, there))

  if here.channel == there.channel { return }
  prove every near, visit in settled {
    if near.channel == here.channel and visit.distance + water_between(near, here) <= distance {
      is_settled_within(settled, here, distance)
    }
  } by {
    link_is_settled(links, settled, goal, limit, near, here, distance)
  }
}

proof fn route_is_covered(
  links: Links,
  settled: Settled,
  from: Spot,
  goal: Spot,
  limit: Int,
  route: Route,
  count: Int,
) {
  require is_exhausted(links, settled, goal, limit), is_settled_within(settled, from, 0)
  require is_charted(links, from, route), 1 <= count <= route.stops.size
  require water_along(route.stops[..count]) <= limit
  decreases count
  claim is_covered(settled, route.stops[count - 1], water_along(route.stops[..count]))

  if count == 1 { return }
  (here, there) = (route.stops[count - 2], route.stops[count - 1])
  distance = water_along(route.stops[..count - 1])
  route_is_covered(links, settled, from, goal, limit, route, count - 1)
  leg_is_covered(links, settled, goal, limit, here, there, distance)
}

proof fn no_route_is_missed(links: Links, settled: Settled, from: Spot, goal: Spot, limit: Int) {
  require is_exhausted(links, settled, goal, limit)
  require limit < 0 or is_settled_within(settled, from, 0)
  claim not is_within(links, from, goal, limit)

  // The goal isn't covered, but the end of any route that's short enough is.
  prove not is_covered(settled, goal, limit)
  prove every route: Route {
    if is_charted(links, from, route) and water_along(route.stops) <= limit {
      route.stops.last() != goal
    }
  } by {
    route_is_covered(links, settled, from, goal, limit, route, route.stops.size)
  }
}

proof fn stop_is_in_basin(links: Links, from: Spot, route: Route, index: Int) {
  require is_charted(links, from, route), 0 <= index < route.stops.size
  decreases index
  claim links.basin(route.stops[index].channel) == links.basin(from.channel)

  if index > 0 { stop_is_in_basin(links, from, route, index - 1) }
}

proof fn no_route_leaves_its_basin(links: Links, from: Spot, goal: Spot, limit: Int) {
  require links.basin(from.channel) != links.basin(goal.channel)
  claim not is_within(links, from, goal, limit)

  prove every route: Route {
    if is_charted(links, from, route) { route.stops.last() != goal }
  } by {
    stop_is_in_basin(links, from, route, route.stops.size - 1)
  }
}
