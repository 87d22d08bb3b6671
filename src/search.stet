// Finds the shortest way to a goal, by Dijkstra's algorithm. Throughout, `onward` lists the spots
// that are one leg from a spot.
import ./charts { Spot }
import ./routes { Route, climb, water_along, water_between }

pub data Visit { spot: Spot, distance: Int, came_from: Spot? }

// The best way to each spot that the search has dealt with.
pub type Settled = Map<Spot, Visit>

// `settled` is the evidence that no shorter route was missed. Its spots are in the order in which
// they were reached.
pub data Found { route: Route?, settled: Settled }

fn is_nearer(a: Visit, b: Visit) -> Bool { a.distance < b.distance }

// A claim can say that a call of this returned, which it can't say of a parameter.
pub fn legs_from(onward: fn(Spot) -> List<Spot>, spot: Spot) -> List<Spot> { onward(spot) }

pub spec fn is_leg(onward: fn(Spot) -> List<Spot>, from: Spot, to: Spot) -> Bool {
  legs_from(onward, from) returns _ and legs_from(onward, from).has(to)
}

// The visit is the start, or is one leg on from a settled spot.
spec fn is_traced(
  settled: Settled,
  from: Spot,
  onward: fn(Spot) -> List<Spot>,
  visit: Visit,
) -> Bool {
  previous = visit.came_from else return visit.spot == from and visit.distance == 0
  settled.get(previous) is some(earlier)
    and is_leg(onward, previous, visit.spot)
    and visit.distance == earlier.distance + water_between(previous, visit.spot)
}

pub spec fn is_settled_within(settled: Settled, spot: Spot, distance: Int) -> Bool {
  settled.get(spot) is some(visit) and visit.distance <= distance
}

spec fn is_seen_within(settled: Settled, frontier: [Visit], spot: Spot, distance: Int) -> Bool {
  is_settled_within(settled, spot, distance)
    or any visit in frontier { visit.spot == spot and visit.distance <= distance }
}

// The search has followed every leg that ends within `radius` of the start, and met no goal.
pub spec fn rules_out(
  settled: Settled,
  from: Spot,
  radius: Int,
  onward: fn(Spot) -> List<Spot>,
  is_goal: fn(Spot) -> Bool,
) -> Bool {
  (radius < 0 or is_settled_within(settled, from, 0)) and every spot, visit in settled {
    not is_goal(spot)
      and legs_from(onward, spot) returns _
      and every next in legs_from(onward, spot) {
        distance = visit.distance + water_between(spot, next)
        distance > radius or is_settled_within(settled, next, distance)
      }
  }
}

proof fn water_with_first(first: Spot, rest: [Spot]) {
  require not rest.is_empty()
  claim water_along([first] + rest) == water_between(first, rest[0]) + water_along(rest)

  if rest.size > 1 { water_with_first(first, rest[..rest.size - 1]) }
}

// Follows the visits back to the start. Only the claims need `_from` and `_onward`.
fn retrace(settled: Settled, end: Visit, _from: Spot, _onward: fn(Spot) -> List<Spot>) -> Route {
  proved require is_traced(settled, _from, _onward, end)
  proved require every spot, visit in settled {
    visit.spot == spot and is_traced(settled, _from, _onward, visit)
  }

  claim result.stops[0] == _from and result.end() == end.spot
  claim water_along(result.stops) == end.distance
  claim every index in 1..result.stops.size {
    is_leg(_onward, result.stops[index - 1], result.stops[index])
  }

  var stops: List<Spot> = [end.spot], here = end
  while here.came_from is some(previous) {
    invariant is_traced(settled, _from, _onward, here)
    invariant stops.first() == end.spot and stops.last() == here.spot
    invariant here.distance + water_along(stops.reversed()) == end.distance
    invariant every index in 1..stops.size { is_leg(_onward, stops[index], stops[index - 1]) }

    proof water_with_first(previous, stops.reversed())
    stops.push(previous)
    here = settled[previous]
  }

  stops.reverse()
  Route { stops }
}

// Finds the shortest route to a goal that's at most `limit` long.
pub fn shortest(
  from: Spot,
  limit: Int,
  onward: fn(Spot) -> List<Spot>,
  is_goal: fn(Spot) -> Bool,
) -> Found {
  claim if result.route is some(route) {
    route.stops[0] == from
      and is_goal(route.end())
      and water_along(route.stops) <= limit
      and every index in 1..route.stops.size {
        is_leg(onward, route.stops[index - 1], route.stops[index])
      }
  }

  claim match result.route {
    some(route) => rules_out(result.settled, from, water_along(route.stops) - 1, onward, is_goal)
    none => rules_out(result.settled, from, limit, onward, is_goal)
  }

  var settled = Map<Spot, Visit>(), frontier = Heap<Visit>()
  frontier.push(Visit { spot: from, distance: 0, came_from: none }, is_nearer)
  while frontier.pop(is_nearer) is some(visit) {
    invariant is_heap(frontier.items(), is_nearer)
    invariant every waiting in frontier.items() { is_traced(settled, from, onward, waiting) }
    invariant every spot, done in settled {
      done.spot == spot and is_traced(settled, from, onward, done)
    }

    invariant every _, done in settled {
      every waiting in frontier.items() { done.distance <= waiting.distance }
    }

    invariant is_seen_within(settled, frontier.items(), from, 0)
    invariant every spot, _ in settled { not is_goal(spot) and legs_from(onward, spot) returns _ }
    invariant every spot, done in settled {
      every next in legs_from(onward, spot) {
        is_seen_within(settled, frontier.items(), next, done.distance + water_between(spot, next))
      }
    }

    if visit.distance > limit { break }
    if settled.has(visit.spot) { continue }
    if is_goal(visit.spot) {
      return Found { route: retrace(settled, visit, from, onward), settled }
    }

    settled[visit.spot] = visit
    push_legs(edit frontier, visit, legs_from(onward, visit.spot))
  }

  Found { route: none, settled }
}

fn push_legs(edit frontier: Heap<Visit>, start: Visit, ends: [Spot]) {
  proved require is_heap(frontier.items(), is_nearer)
  claim is_heap(frontier.items(), is_nearer)
  claim every visit in (old frontier).items() { frontier.items().has(visit) }
  claim every visit in frontier.items() {
    (old frontier).items().has(visit)
      or (ends.has(visit.spot)
        and visit.came_from == start.spot
        and visit.distance == start.distance + water_between(start.spot, visit.spot))
  }

  claim every end in ends {
    any visit in frontier.items() {
      visit.spot == end and visit.distance == start.distance + water_between(start.spot, end)
    }
  }

  for index, spot in ends {
    invariant every end in ends[..index] {
      any visit in frontier.items() {
        visit.spot == end and visit.distance == start.distance + water_between(start.spot, end)
      }
    }

    distance = start.distance + climb(start.spot, spot).abs()
    frontier.push(Visit { spot, distance, came_from: start.spot }, is_nearer)
  }
}
