// How far it is to a call, by the chart's junctions.
import ./charts { Direction, Spot }
import ./links { Links }
import ./routes { climb, is_within }
import ./search

// The meters that a way goes in each direction, which take different times.
pub data Way { upstream: Size = 0, downstream: Size = 0 }

pub fn Way.length(self) -> Int { @upstream + @downstream }

pub fn Way.plus(self, other: Way) -> Way {
  Way { upstream: @upstream + other.upstream, downstream: @downstream + other.downstream }
}

fn leg(from: Spot, to: Spot) -> Way {
  Way { upstream: max(climb(from, to), 0), downstream: max(-climb(from, to), 0) }
}

// Returns the shortest way, which may turn around anywhere.
pub fn between(junctions: Links, from: Spot, to: Spot) -> Way? {
  claim match result {
    some(way) => is_within(junctions, from, to, way.length())
      and not is_within(junctions, from, to, way.length() - 1)
    none => not is_within(junctions, from, to, Int.max_value())
  }

  route = try routes.shortest(junctions, from, to, Int.max_value())
  var way = Way {}
  for index in 1..route.stops.size {
    invariant way.length() == routes.water_along(route.stops[..index])

    way = way.plus(leg(route.stops[index - 1], route.stops[index]))
  }

  way
}

// The shortest way to the goal from each junction that has one. A search from every fix would be
// too slow, so this comes from one search outward from the goal.
type Signposts {
  goal: Spot,
  only: Direction?,  // the direction that the ways have to keep to, if any
  ways: Map<Spot, Way>,
}

// The spots from which one leg leads to this one.
fn legs_into(junctions: Links, spot: Spot, only: Direction?) -> List<Spot> {
  var found = Direction.all.filter_map(side => {
    if side == only { none } else { junctions.next(spot, side) }
  })

  found.extend(junctions.crossings_from(spot))
  found
}

fn Signposts.new(junctions: Links, goal: Spot, only: Direction?) -> Signposts {
  found =
    search.shortest(goal, Int.max_value(), spot => legs_into(junctions, spot, only), _ => false)
  var ways = Map<Spot, Way>()
  for spot, visit in found.settled {
    way = if visit.came_from is some(nearer) {
      leg(spot, nearer).plus(ways[nearer])
    } else {
      Way {}
    }

    ways[spot] = way
  }

  Signposts { goal, only, ways }
}

// A way leads straight to the goal, or else by the nearest junction on one side.
fn Signposts.way_from(self, junctions: Links, from: Spot) -> Way? {
  if @ways.get(from) is some(way) { return way }

  var firsts = Direction.all.filter_map(side => junctions.next(from, side))
  if from.channel == @goal.channel { firsts.push(@goal) }
  options = firsts.filter_map(first => {
    if @only is some(only) and (first.along > from.along) != (only == :upstream) { return none }
    leg(from, first).plus(try @ways.get(first))
  })

  options.min_by(way => way.length())
}

// The ways to one goal from everywhere on a chart.
pub type Guide {
  pub readonly goal: Spot,
  turning: Signposts,
  upstream: Signposts,
  downstream: Signposts,
}

pub fn Guide.new(junctions: Links, goal: Spot) -> Guide {
  Guide {
    goal,
    turning: Signposts(junctions, goal, none),
    upstream: Signposts(junctions, goal, :upstream),
    downstream: Signposts(junctions, goal, :downstream),
  }
}

// Returns the shortest way that keeps to the boat's direction, or failing that the shortest of all.
pub fn Guide.way_from(self, junctions: Links, from: Spot, going: Direction?) -> Way? {
  onward = match going {
    some(:upstream) => @upstream.way_from(junctions, from)
    some(:downstream) => @downstream.way_from(junctions, from)
    none => none
  }

  onward else @turning.way_from(junctions, from)
}
