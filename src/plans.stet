// The calls that the captain means to make, and the speeds that they expect.
import ./distances { Distance }
import ./geo { Place }
import ./landings { Landing }
import ./positions { Position }
import ./routes { Route }

pub type Minutes = Int where 0 <= it <= 10_080
pub type PlannedSpeed = Int where 1 <= it <= 200  // in kilometers an hour

pub data Call {
  landing: Landing,
  stay: Minutes,
  distance: Distance,       // from the call before, if there's one
  sailing: Moment? = none,  // a posted time to leave, which takes the place of the stay
}

// The last call is the destination.
pub data Plan {
  calls: List<Call> = [],
  upstream: PlannedSpeed? = none,
  downstream: PlannedSpeed? = none,
}

// Returns how many calls are done once the boat has taken the route to a fix at this place, if
// `done` were before.
pub fn Plan.done_after_route(self, done: Size, route: Route, place: Place) -> Size {
  proved require done <= @calls.size
  claim done <= result <= @calls.size

  // The next call is made if the route meets it or the fix is beside it, and no call is otherwise.
  claim if @calls.get(done) is some(next)
      and (next.landing.is_met_by(route.stops) or next.landing.is_beside(place.point())) {
    result > done
  }

  claim every index in done..result {
    @calls[index].landing.is_met_by(route.stops) or @calls[index].landing.is_beside(place.point())
  }

  claim if @calls.get(result) is some(next) {
    not next.landing.is_near_leg(route.end(), route.end())
      and not next.landing.is_beside(place.point())
  }

  var now = done, rest = route
  while @calls.get(now) is some(call) {
    invariant now > done or rest == route
    invariant rest.end() == route.end()
    invariant every other: Landing {
      if other.is_met_by(rest.stops) { other.is_met_by(route.stops) }
    }

    match call.landing.rest_of(rest) {
      some(later) => rest = later
      none if call.landing.is_beside(place.point()) => rest = Route { stops: [route.end()] }
      none => break
    }

    now += 1
  }

  now
}

// Returns the call to which a stop here skips, if there's one.
pub fn Plan.skip_to(self, done: Size, here: Position) -> Size? {
  proved require done <= @calls.size
  spec is_at_last_made = done > 0 and @calls[done - 1].landing.is_at(here)
  claim match result {
    some(first) => not is_at_last_made
      and done <= first < @calls.size
      and @calls[first].landing.is_at(here)
      and every index in done..first { not @calls[index].landing.is_at(here) }
    none => is_at_last_made
      or every index in done..@calls.size { not @calls[index].landing.is_at(here) }
  }

  if @calls.get(done - 1) is some(last_made) and last_made.landing.is_at(here) { return none }
  done + try @calls[done..].find_where(call => call.landing.is_at(here))
}
