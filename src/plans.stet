// The calls that the captain means to make, and the speeds that they expect.
import ./charts { Spot }
import ./geo { Place, Point }
import ./routes { Route }
import ./steps { Position }
import ./distances { Distance }

const alongside = 200  // meters

pub type Minutes = Int where 0 <= it <= 10_080
pub type PlannedSpeed = Int where 1 <= it <= 200  // in kilometers an hour

pub data Call {
  name: Text,
  spot: Spot,
  point: Point,  // the landing's own coordinates
  stay: Minutes,
  distance: Distance,       // from the call before, if there's one
  sailing: Moment? = none,  // a posted time to leave, which takes the place of the stay
}

// The place is within 200 m of the landing over the ground, whatever lies between.
pub fn Call.is_beside(self, place: Place) -> Bool {
  claim result == @point.is_within(place.point(), 200)

  @point.is_within(place.point(), alongside)
}

pub fn Call.is_at(self, here: Position) -> Bool {
  claim result == (@is_near(here.spot, here.spot) or @is_beside(here.fix.place))

  (here.spot.channel == @spot.channel and (here.spot.along - @spot.along).abs() <= alongside)
    or @is_beside(here.fix.place)
}

// Some of the leg is within 200 m of the landing, along its channel. A leg that changes channel has
// only its start.
pub spec fn Call.is_near(self, from: Spot, to: Spot) -> Bool {
  end = if to.channel == from.channel { to.along } else { from.along }
  from.channel == @spot.channel
    and min(from.along, end) <= @spot.along + 200
    and max(from.along, end) >= @spot.along - 200
}

pub spec fn Call.is_met_by(self, stops: [Spot]) -> Bool {
  any index, stop in stops { @is_near(stop, stops.get(index + 1) else stop) }
}

// Returns what's left of the route from where it's first at this call, if it ever is.
pub fn Call.rest_of(self, route: Route) -> Route? {
  claim (result is not none) == @is_met_by(route.stops)
  claim if result is some(rest) {
    @is_near(rest.stops[0], rest.stops[0]) and rest.end() == route.end()
  }

  claim if result is some(rest) {
    every other: Call {
      if other.is_met_by(rest.stops) { other.is_met_by(route.stops) }
    }
  }

  for index, from in route.stops {
    if from.channel != @spot.channel { continue }
    end = from.along + routes.climb(from, route.stops.get(index + 1) else from)
    entry = from.along.clamp(@spot.along - alongside, @spot.along + alongside)
    if min(from.along, end) <= entry <= max(from.along, end) {
      var stops = copy route.stops[index..]
      stops[0].along = entry
      return Route { stops }
    }
  }

  none
}

// The last call is the destination.
pub data Plan {
  calls: List<Call> = [],
  upstream: PlannedSpeed? = none,
  downstream: PlannedSpeed? = none,
}

// Returns how many calls are done once the boat has taken the route to a fix at this place, if
// `done` were before.
pub fn Plan.done_after_route(self, done: Size, route: Route, place: Place) -> Size {
  proved require done <= @calls.size
  claim done <= result <= @calls.size

  // The next call is made if the route meets it or the fix is beside it, and no call is otherwise.
  claim if @calls.get(done) is some(next)
      and (next.is_met_by(route.stops) or next.is_beside(place)) {
    result > done
  }

  claim every index in done..result {
    @calls[index].is_met_by(route.stops) or @calls[index].is_beside(place)
  }

  claim if @calls.get(result) is some(next) {
    not next.is_near(route.end(), route.end()) and not next.is_beside(place)
  }

  var now = done, rest = route
  while @calls.get(now) is some(call) {
    invariant now > done or rest == route
    invariant rest.end() == route.end()
    invariant every other: Call {
      if other.is_met_by(rest.stops) { other.is_met_by(route.stops) }
    }

    match call.rest_of(rest) {
      some(later) => rest = later
      none if call.is_beside(place) => rest = Route { stops: [route.end()] }
      none => break
    }

    now += 1
  }

  now
}

// Returns the call to which a stop here skips, if there's one.
pub fn Plan.skip_to(self, done: Size, here: Position) -> Size? {
  proved require done <= @calls.size
  spec is_at_last_made = done > 0 and @calls[done - 1].is_at(here)
  claim match result {
    some(first) => not is_at_last_made
      and done <= first < @calls.size
      and @calls[first].is_at(here)
      and every index in done..first { not @calls[index].is_at(here) }
    none => is_at_last_made or every index in done..@calls.size { not @calls[index].is_at(here) }
  }

  if @calls.get(done - 1) is some(last_made) and last_made.is_at(here) { return none }
  done + try @calls[done..].find_where(call => call.is_at(here))
}
