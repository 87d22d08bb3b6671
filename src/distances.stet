// How far it is to a call, by the chart's junctions.
import ./charts { Direction, Spot }
import ./links { Links }
import ./routes { climb, is_within }
import ./search

// A distance by water, as its meters in each direction, since those take different times.
pub data Distance { upstream: Size = 0, downstream: Size = 0 }

pub fn Distance.length(self) -> Int { @upstream + @downstream }

pub fn Distance.plus(self, other: Distance) -> Distance {
  Distance { upstream: @upstream + other.upstream, downstream: @downstream + other.downstream }
}

fn leg(from: Spot, to: Spot) -> Distance {
  Distance { upstream: max(climb(from, to), 0), downstream: max(-climb(from, to), 0) }
}

// Measures the shortest route, which may turn around anywhere.
pub fn between(junctions: Links, from: Spot, to: Spot) -> Distance? {
  claim match result {
    some(distance) => is_within(junctions, from, to, distance.length())
      and not is_within(junctions, from, to, distance.length() - 1)
    none => not is_within(junctions, from, to, Int.max_value())
  }

  route = try routes.shortest(junctions, from, to, Int.max_value())
  var distance = Distance {}
  for index in 1..route.stops.size {
    invariant distance.length() == routes.water_along(route.stops[..index])

    distance = distance.plus(leg(route.stops[index - 1], route.stops[index]))
  }

  distance
}

// The distance to the goal from each junction that has a route there. A search from every fix would
// be too slow, so this comes from one search outward from the goal.
type Signposts {
  goal: Spot,
  only: Direction?,  // the direction that the routes have to keep to, if any
  distances: Map<Spot, Distance>,
}

// The spots from which one leg leads to this one.
fn legs_into(junctions: Links, spot: Spot, only: Direction?) -> List<Spot> {
  var found = Direction.all.filter_map(side => {
    if side == only { none } else { junctions.next(spot, side) }
  })

  found.extend(junctions.crossings_from(spot))
  found
}

fn Signposts.new(junctions: Links, goal: Spot, only: Direction?) -> Signposts {
  found =
    search.shortest(goal, Int.max_value(), spot => legs_into(junctions, spot, only), _ => false)
  var distances = Map<Spot, Distance>()
  for spot, visit in found.settled {
    distance = if visit.came_from is some(nearer) {
      leg(spot, nearer).plus(distances[nearer])
    } else {
      Distance {}
    }

    distances[spot] = distance
  }

  Signposts { goal, only, distances }
}

// A route leads straight to the goal, or else by the nearest junction on one side.
fn Signposts.distance_from(self, junctions: Links, from: Spot) -> Distance? {
  if @distances.get(from) is some(distance) { return distance }

  var firsts = Direction.all.filter_map(side => junctions.next(from, side))
  if from.channel == @goal.channel { firsts.push(@goal) }
  options = firsts.filter_map(first => {
    if @only is some(only) and (first.along > from.along) != (only == :upstream) { return none }
    leg(from, first).plus(try @distances.get(first))
  })

  options.min_by(distance => distance.length())
}

// The ways to one goal from everywhere on a chart.
pub type Guide {
  pub readonly goal: Spot,
  turning: Signposts,
  upstream: Signposts,
  downstream: Signposts,
}

pub fn Guide.new(junctions: Links, goal: Spot) -> Guide {
  Guide {
    goal,
    turning: Signposts(junctions, goal, none),
    upstream: Signposts(junctions, goal, :upstream),
    downstream: Signposts(junctions, goal, :downstream),
  }
}

// Measures the shortest route that keeps to the boat's direction, or else the shortest of all.
pub fn Guide.distance_from(self, junctions: Links, from: Spot, going: Direction?) -> Distance? {
  onward = match going {
    some(:upstream) => @upstream.distance_from(junctions, from)
    some(:downstream) => @downstream.distance_from(junctions, from)
    none => none
  }

  onward else @turning.distance_from(junctions, from)
}
