// A landing, and what it takes to be at one: 200 m by water along its channel, or 200 m over the
// ground. The next landing and a trip's calls both go by this.
import ./charts { Spot }
import ./geo { Point }
import ./positions { Position }
import ./routes { Route }

// A boat that's within this many meters is at the landing, even if its fix is past it. Otherwise
// the next landing would flicker while the boat is moored.
pub const alongside = 200

// `point` is where the chart draws it, and `spot` is the nearest part of its channel.
pub data Landing { name: Text, spot: Spot, point: Point }

pub fn Landing.is_near_by_water(self, spot: Spot) -> Bool {
  claim result == @is_near_leg(spot, spot)

  spot.channel == @spot.channel and (spot.along - @spot.along).abs() <= alongside
}

// The point is near the landing over the ground, whatever lies between.
pub fn Landing.is_beside(self, point: Point) -> Bool {
  claim result == @point.is_within(point, 200)

  @point.is_within(point, alongside)
}

pub fn Landing.is_at(self, here: Position) -> Bool {
  claim result == (@is_near_leg(here.spot, here.spot) or @is_beside(here.fix.place.point()))

  @is_near_by_water(here.spot) or @is_beside(here.fix.place.point())
}

// Some of the leg is within 200 m of the landing, along its channel. A leg that changes channel has
// only its start.
pub spec fn Landing.is_near_leg(self, from: Spot, to: Spot) -> Bool {
  end = if to.channel == from.channel { to.along } else { from.along }
  from.channel == @spot.channel
    and min(from.along, end) <= @spot.along + 200
    and max(from.along, end) >= @spot.along - 200
}

pub spec fn Landing.is_met_by(self, stops: [Spot]) -> Bool {
  any index, stop in stops { @is_near_leg(stop, stops.get(index + 1) else stop) }
}

// Returns what's left of the route from where it first comes near the landing by water, if it does.
// A route has no places on the ground, so only a fix can show that the boat was beside the landing.
pub fn Landing.rest_of(self, route: Route) -> Route? {
  claim (result is not none) == @is_met_by(route.stops)
  claim if result is some(rest) {
    @is_near_leg(rest.stops[0], rest.stops[0]) and rest.end() == route.end()
  }

  claim if result is some(rest) {
    every other: Landing {
      if other.is_met_by(rest.stops) { other.is_met_by(route.stops) }
    }
  }

  for index, from in route.stops {
    if from.channel != @spot.channel { continue }
    end = from.along + routes.climb(from, route.stops.get(index + 1) else from)
    entry = from.along.clamp(@spot.along - alongside, @spot.along + alongside)
    if min(from.along, end) <= entry <= max(from.along, end) {
      var stops = copy route.stops[index..]
      stops[0].along = entry
      return Route { stops }
    }
  }

  none
}
