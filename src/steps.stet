// A step is what one fix does to a voyage. It moves the boat along a route, or isn't placed.
import ./charts { Candidate, Chart, Spot }
import ./fixes { Fix }
import ./passages
import ./positions { Position, Rules, allowance }
import ./routes { Route }

pub type Outcome =
  | unreadable
  | off_chart(Fix)
  | no_route(Fix)       // It's near a channel, but not one that the boat could have got to.
  | placed(Fix, Route)  // The route leads from the boat's last position to its new one.

// `before` is the last position that the boat had before this fix, however long ago.
pub data Step { before: Position?, outcome: Outcome }

pub fn Step.after(self) -> Position? {
  // Only a placed fix moves the boat, so no other kind can be a way to start again elsewhere.
  claim if @outcome is not :placed(_, _) { result == @before }
  claim if @outcome is :placed(fix, route) {
    result is some(position) and position.fix == fix and route.stops.last() == position.spot
  }

  if @outcome is :placed(fix, route) { Position { fix, spot: route.end() } } else { @before }
}

// Returns none if the boat couldn't have got there.
pub fn move_to(chart: Chart, rules: Rules, before: Position?, to: Position) -> Step? {
  claim if result is some(move) {
    move.before == before and move.outcome is :placed(fix, _) and fix == to.fix
  }

  claim if result is some(move) { is_no_hop(chart, rules, move) }
  claim if result is some(move) {
    move.outcome is :placed(_, route) and route.stops.last() == to.spot
  }

  claim if result is none {
    before is some(from) and not could_reach(chart, rules, from, to.fix, to.spot)
  }

  route = match before {
    some(from) => {
      try passages.route_between(chart, from.spot, to.spot, allowance(chart, rules, from, to))
    }
    none => Route { stops: [to.spot] }
  }

  Step { before, outcome: :placed(to.fix, route) }
}

// Returns the step for a fix that says nothing new. The boat stays where it is, if it has a
// position, and otherwise the fix is given up.
pub fn repeat(before: Position?, fix: Fix) -> Step {
  from = before else return Step { before, outcome: :no_route(fix) }
  Step { before, outcome: :placed(fix, Route { stops: [from.spot] }) }
}

// The rest of this file is for claims.

pub spec fn Step.reading(self) -> Fix? {
  match @outcome {
    :unreadable => none
    :off_chart(fix) | :no_route(fix) | :placed(fix, _) => fix
  }
}

spec fn half_width(chart: Chart, spot: Spot) -> Int {
  if chart.channels.get(Int(spot.channel)) is some(channel) { channel.width / 2 } else { 0 }
}

// If the step moves the boat, it does so over charted water. Apart from half of each channel's
// width and the margin at each end, that's no more than the top speed covers in the time.
pub spec fn is_no_hop(chart: Chart, rules: Rules, step: Step) -> Bool {
  (some(from), :placed(fix, route)) = (step.before, step.outcome) else return true
  leeway = half_width(chart, from.spot) + half_width(chart, route.end()) + 2 * rules.margin
  routes.is_charted(chart.links, from.spot, route)
    and (routes.water_along(route.stops) - leeway) * 3600
      <= (fix.time - from.fix.time).ms().abs() * rules.top_speed
}

// Some route would have taken the boat to the spot by the time of the fix, with no hop.
pub spec fn could_reach(chart: Chart, rules: Rules, from: Position, fix: Fix, spot: Spot) -> Bool {
  opaque

  any route: Route {
    route.stops.last() == spot
      and is_no_hop(chart, rules, Step { before: from, outcome: :placed(fix, route) })
  }
}

// A fix is only placed at one of its candidates, and is off the chart just if it has none. Once the
// boat has a position, a fix has no route only if the boat couldn't have reached any of them.
pub spec fn fits(chart: Chart, rules: Rules, step: Step, candidates: [Candidate]) -> Bool {
  match step.outcome {
    :unreadable => true
    :off_chart(_) => candidates.is_empty()
    :placed(_, route) => any candidate in candidates { route.stops.last() == candidate.spot }
    :no_route(fix) => not candidates.is_empty() and every candidate in candidates {
      not (step.before is some(from) and could_reach(chart, rules, from, fix, candidate.spot))
    }
  }
}

pub spec fn fits_its_fix(chart: Chart, rules: Rules, step: Step) -> Bool {
  opaque

  fix = step.reading() else return true
  chart.candidates(fix.place.point(), rules.margin) returns _
    and fits(chart, rules, step, chart.candidates(fix.place.point(), rules.margin))
}

// A placed fix is abreast of its spot. A fix is off the chart just if no channel is within reach.
// - That a channel within reach is never missed rests on `obeys_geometry`, which is only tested.
pub proof fn status_follows_the_chart(chart: Chart, rules: Rules, step: Step, fix: Fix) {
  require fits_its_fix(chart, rules, step), step.reading() == fix

  spec point = fix.place.point()
  claim if step.outcome is :placed(_, route) { chart.is_abreast(point, rules.margin, route.end()) }
  claim if not chart.covers(point, rules.margin) { step.outcome is :off_chart(_) }
  claim if chart.covers(point, rules.margin) and chart.obeys_geometry(point, rules.margin) {
    step.outcome is not :off_chart(_)
  }
}
