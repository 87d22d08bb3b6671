// A stretch of travel, which is long enough to outweigh a fix's jitter, and whether it counts in
// the boat's pace.
import ./charts { Chart }
import ./fixes { Fix }
import ./geo { whole_meters }
import ./positions { Rules }
import ./routes { Route, water_along }

pub const min_stretch = 100  // meters
pub const min_stretch_time = 30s

// The boat has stopped if it takes this long to move `min_stretch`, which is 1.2 km/h.
pub const stop_time = 5m

// Two measures of one stretch disagree if the longer is over this percentage of the shorter.
const max_percent = 125

// Returns the greatest length that's short enough to disagree with this one.
fn much_shorter_than(meters: Int) -> Int { (meters * 100 - 1).floor_div(max_percent) }

// Something that happened during a stretch, and leaves it out of the pace.
pub type Flaw =
  | went_both_ways  // One of its routes went `min_stretch` each way, as at a junction.
  | had_shortcut    // The boat may have gone a much shorter way than one of its routes.
  | passed_over     // One of its routes changed channel in shared water.
  | left_chart      // A fix that wasn't late was off the chart.
  | discounted      // Late fixes suggest that it holds part of a stop, or a wrong time.

// The stretch that the boat is making.
pub data Stretch {
  start: Fix,
  climb: Int = 0,      // meters upstream so far, which are negative going downstream
  last_move: Fix,      // the last time that the boat was seen to have moved, in any direction
  flaw: Flaw? = none,  // It may have had others too, but one is enough.
}

pub fn Stretch.new(fix: Fix) -> Stretch { Stretch { start: fix, last_move: fix } }

// The boat may have gone a much shorter way, such as a cut-off, and the fixes can't say which.
fn has_shortcut(chart: Chart, route: Route) -> Bool {
  claim result == is_roundabout(chart, route)

  longest = much_shorter_than(route.length())
  routes.shortest(chart.junctions, route.stops[0], route.end(), longest) is not none
}

pub fn Stretch.extended(self, chart: Chart, route: Route) -> Stretch {
  climb = route.runs().sum()
  each_way = (route.length() - climb.abs()) / 2
  flaw: Flaw? = match @flaw {
    none if each_way >= min_stretch => :went_both_ways
    none if has_shortcut(chart, route) => :had_shortcut
    else => @flaw
  }

  Stretch { ..self, climb: @climb + climb, flaw }
}

pub fn Stretch.passed_over(self, headway: Int) -> Stretch {
  Stretch { ..self, climb: @climb + headway, flaw: :passed_over }
}

// Movement is measured over the ground, since a fix can stay at one spot as the boat rounds the
// outside of a bend, and can jump between two as it lies still on the inside, or by a fork.
pub fn Stretch.moved(self, fix: Fix) -> Size {
  whole_meters(@last_move.place.point().distance_to(fix.place.point()))
}

// The boat has moved, and too fast for a stop, either over the ground or over this much water.
pub fn Stretch.is_under_way(self, fix: Fix, water: Int) -> Bool {
  moved = @moved(fix)
  moved >= min_stretch and fix.time - @last_move.time <= stop_time * max(moved, water) / min_stretch
}

// Ending at this fix, the stretch was plain travel along the river, at a speed that the boat can
// make.
pub fn Stretch.shows_pace(self, rules: Rules, fix: Fix) -> Bool {
  straight = whole_meters(@start.place.point().distance_to(fix.place.point()))
  is_across = @climb.abs() <= much_shorter_than(straight)
  is_too_fast = @climb.abs() > rules.range_in(fix.time - @start.time)
  @flaw is none and not is_across and not is_too_fast
}

// The route is over 1.25 times as long as some way between its ends by the junctions.
pub spec fn is_roundabout(chart: Chart, route: Route) -> Bool {
  any other: Route {
    routes.is_charted(chart.junctions, route.stops[0], other)
      and other.stops.last() == route.end()
      and water_along(route.stops) * 100 > water_along(other.stops) * 125
  }
}
