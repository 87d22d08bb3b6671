// How far it is to a call, by the chart's junctions.
import ./charts { Spot }
import ./links { Links }
import ./routes { climb, is_within }

// The meters that a way goes in each direction, which take different times.
pub data Way { upstream: Size = 0, downstream: Size = 0 }

pub fn Way.length(self) -> Int { @upstream + @downstream }

pub fn Way.plus(self, other: Way) -> Way {
  Way { upstream: @upstream + other.upstream, downstream: @downstream + other.downstream }
}

fn leg(from: Spot, to: Spot) -> Way {
  Way { upstream: max(climb(from, to), 0), downstream: max(-climb(from, to), 0) }
}

// Returns the shortest way, which may turn around anywhere.
pub fn between(junctions: Links, from: Spot, to: Spot) -> Way? {
  claim match result {
    some(way) => is_within(junctions, from, to, way.length())
      and not is_within(junctions, from, to, way.length() - 1)
    none => not is_within(junctions, from, to, Int.max_value())
  }

  route = try routes.shortest(junctions, from, to, Int.max_value())
  var way = Way {}
  for index in 1..route.stops.size {
    invariant way.length() == routes.water_along(route.stops[..index])

    way = way.plus(leg(route.stops[index - 1], route.stops[index]))
  }

  way
}
