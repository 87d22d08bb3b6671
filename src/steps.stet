// The ways in which one fix can carry on a voyage, and how unlikely each of them is.
import ./charts { Candidate, Chart, Spot }
import ./fixes { Fix }
import ./geo { whole_meters }
import ./passages
import ./positions { Position, Rules, allowance }
import ./routes { Route }

pub type Outcome =
  | unreadable
  | off_chart(Fix)
  | no_route(Fix)       // It's near a channel, but not one that the boat could have got to.
  | placed(Fix, Route)  // The route leads from the boat's last position to its new one.

// `before` is the last position that the boat had before this fix, however long ago.
pub data Step { before: Position?, outcome: Outcome }

pub fn Step.after(self) -> Position? {
  // Only a placed fix moves the boat, so no other kind can be a way to start again elsewhere.
  claim if @outcome is not :placed(_, _) { result == @before }
  claim if @outcome is :placed(fix, route) {
    result is some(position) and position.fix == fix and route.stops.last() == position.spot
  }

  if @outcome is :placed(fix, route) { Position { fix, spot: route.end() } } else { @before }
}

pub spec fn Step.reading(self) -> Fix? {
  match @outcome {
    :unreadable => none
    :off_chart(fix) | :no_route(fix) | :placed(fix, _) => fix
  }
}

spec fn half_width(chart: Chart, spot: Spot) -> Int {
  if chart.channels.get(Int(spot.channel)) is some(channel) { channel.width / 2 } else { 0 }
}

// If the step moves the boat, it does so over charted water. Apart from half of each channel's
// width and the margin at each end, that's no more than the top speed covers in the time.
pub spec fn is_no_hop(chart: Chart, rules: Rules, step: Step) -> Bool {
  (some(from), :placed(fix, route)) = (step.before, step.outcome) else return true
  leeway = half_width(chart, from.spot) + half_width(chart, route.end()) + 2 * rules.margin
  routes.is_charted(chart.links, from.spot, route)
    and (routes.water_along(route.stops) - leeway) * 3600
      <= (fix.time - from.fix.time).ms().abs() * rules.top_speed
}

// Some route would have taken the boat to the spot by the time of the fix, with no hop.
pub spec fn could_reach(chart: Chart, rules: Rules, from: Position, fix: Fix, spot: Spot) -> Bool {
  opaque

  any route: Route {
    route.stops.last() == spot
      and is_no_hop(chart, rules, Step { before: from, outcome: :placed(fix, route) })
  }
}

// A fix is only placed at one of its candidates, and is off the chart just if it has none. Once the
// boat has a position, a fix has no route only if the boat couldn't have reached any of them.
spec fn fits(chart: Chart, rules: Rules, step: Step, candidates: [Candidate]) -> Bool {
  match step.outcome {
    :unreadable => true
    :off_chart(_) => candidates.is_empty()
    :placed(_, route) => any candidate in candidates { route.stops.last() == candidate.spot }
    :no_route(fix) => not candidates.is_empty() and every candidate in candidates {
      not (step.before is some(from) and could_reach(chart, rules, from, fix, candidate.spot))
    }
  }
}

pub spec fn fits_its_fix(chart: Chart, rules: Rules, step: Step) -> Bool {
  opaque

  fix = step.reading() else return true
  chart.candidates(fix.place.point(), rules.margin) returns _
    and fits(chart, rules, step, chart.candidates(fix.place.point(), rules.margin))
}

// A placed fix is abreast of its spot. A fix is off the chart just if no channel is within reach.
// - That a channel within reach is never missed rests on `obeys_geometry`, which is only tested.
pub proof fn status_follows_the_chart(chart: Chart, rules: Rules, step: Step, fix: Fix) {
  require fits_its_fix(chart, rules, step), step.reading() == fix

  spec point = fix.place.point()
  claim if step.outcome is :placed(_, route) { chart.is_abreast(point, rules.margin, route.end()) }
  claim if not chart.covers(point, rules.margin) { step.outcome is :off_chart(_) }
  claim if chart.covers(point, rules.margin) and chart.obeys_geometry(point, rules.margin) {
    step.outcome is not :off_chart(_)
  }
}

// Costs are on the scale of meters outside a channel's banks. Each has a ceiling, so that one wild
// fix can't outweigh several good ones.
const max_misfit_cost = 300
const max_detour_cost = 200
const crossing_cost = 40  // keeps the boat in its channel while it's in the water of two
const max_route_cost = max_detour_cost + crossing_cost
const max_placed_cost = max_misfit_cost + max_route_cost
pub const no_route_cost = 600  // more than any placed fix costs

pub data Choice { step: Step, cost: Int }

pub spec fn Choice.has_fair_cost(self) -> Bool {
  match @step.outcome {
    :unreadable | :off_chart(_) => @cost == 0
    :no_route(_) => @cost == no_route_cost
    :placed(_, _) => 0 <= @cost < no_route_cost
  }
}

// A route is less likely the longer it is than the straight line between its fixes.
fn detour_cost(from: Position, fix: Fix, route: Route) -> Int {
  straight = whole_meters(from.fix.place.point().distance_to(fix.place.point()))
  ((route.length() - straight) / 5).clamp(0, max_detour_cost)
}

// Passing over costs as much as the way by the junction, so that one wild fix doesn't lead there.
fn route_cost(chart: Chart, from: Position, fix: Fix, route: Route, limit: Int) -> Int {
  detour = if not passages.is_passage(chart, route) {
    detour_cost(from, fix, route)
  } else if routes.between(chart.junctions, from.spot, route.end(), limit) is some(around) {
    detour_cost(from, fix, around)
  } else {
    max_detour_cost
  }

  if route.end().channel == from.spot.channel { detour } else { detour + crossing_cost }
}

fn from_end(chart: Chart, spot: Spot) -> Int {
  min(spot.along, chart.channels[spot.channel].length - spot.along)
}

// The pool at a confluence is the water of all of its rivers, but a boat that enters one goes along
// it. So this is how much further the fix is from a new channel's middle line than from its end.
fn entry_cost(chart: Chart, before: Position?, candidate: Candidate) -> Int {
  from = before else return 0
  if candidate.spot.channel == from.spot.channel { return 0 }
  max(candidate.distance - from_end(chart, candidate.spot), 0)
}

// Returns none if the boat couldn't have got there.
pub fn move_to(chart: Chart, rules: Rules, before: Position?, to: Position) -> Choice? {
  claim if result is some(move) {
    move.step.before == before and move.step.outcome is :placed(fix, _) and fix == to.fix
  }

  claim if result is some(move) { is_no_hop(chart, rules, move.step) }
  claim if result is some(move) {
    move.step.outcome is :placed(_, route) and route.stops.last() == to.spot
  }

  claim if result is none {
    before is some(from) and not could_reach(chart, rules, from, to.fix, to.spot)
  }

  from = before else {
    outcome = Outcome.placed(to.fix, Route { stops: [to.spot] })
    return Choice { step: Step { before, outcome }, cost: 0 }
  }

  limit = allowance(chart, rules, from, to)
  route = try passages.route_between(chart, from.spot, to.spot, limit)
  cost = route_cost(chart, from, to.fix, route, limit)
  Choice { step: Step { before, outcome: :placed(to.fix, route) }, cost }
}

// A line of input, with the spots that are near it. Its fix is none if it couldn't be read.
pub data Sighting { fix: Fix?, candidates: List<Candidate> }

pub spec fn Sighting.is_on(self, chart: Chart, rules: Rules) -> Bool {
  fix = @fix else return @candidates.is_empty()
  chart.candidates(fix.place.point(), rules.margin) returns _
    and @candidates == chart.candidates(fix.place.point(), rules.margin)
}

pub fn sight(chart: Chart, rules: Rules, reading: Fix?) -> Sighting {
  claim result.fix == reading and result.is_on(chart, rules)

  fix = reading else return Sighting { fix: none, candidates: [] }
  Sighting { fix, candidates: chart.candidates(fix.place.point(), rules.margin) }
}

fn unplaced(before: Position?, outcome: Outcome, cost: Int) -> Choice {
  Choice { step: Step { before, outcome }, cost }
}

// Returns the step for a fix that says nothing new. The boat stays where it is, if it has a
// position, and otherwise the fix is given up.
pub fn repeat(before: Position?, fix: Fix) -> Step {
  from = before else return Step { before, outcome: :no_route(fix) }
  Step { before, outcome: :placed(fix, Route { stops: [from.spot] }) }
}

// The position, if there's one, is at one of the sighting's spots.
pub spec fn Sighting.is_at(self, position: Position?) -> Bool {
  if position is some(known) {
    any candidate in @candidates { candidate.spot == known.spot }
  }
}

// Whose water a fix is in, for a boat that has a channel.
type Water =
  | own
  | another(cost: Int)  // what it costs to get to the likeliest such channel
  | neither

// Another channel counts only if there's no land to go around on the way to it.
fn whose_water(chart: Chart, rules: Rules, before: Position?, sighting: Sighting) -> Water {
  (some(from), some(fix)) = (before, sighting.fix) else return :neither
  afloat = sighting.candidates.filter(candidate => candidate.outside == 0)
  if afloat.any(candidate => candidate.spot.channel == from.spot.channel) { return :own }

  // A boat that's just in the pool past one river's end may only be passing it.
  if afloat is [only] and from_end(chart, only.spot) == 0 { return :neither }

  costs = afloat.filter_map(candidate => {
    move = try move_to(chart, rules, from, Position { fix, spot: candidate.spot })
    if move.step.outcome is :placed(_, route) and passages.rounds_land(chart, route) { return none }
    some(move.cost + entry_cost(chart, from, candidate))
  })

  if costs.min() is some(cost) { :another(cost) } else { :neither }
}

// The boat doesn't pass over while it's in its own channel's water, or change to a channel's bank
// while it's in any. Once it's in another's, following it costs less than keeping it on a bank.
fn Water.adjust(self, chart: Chart, step: Step, candidate: Candidate, cost: Int) -> Int {
  :placed(_, route) = step.outcome else return cost
  is_ashore = candidate.outside > 0
  is_leaving = route.stops[0].channel != candidate.spot.channel
  is_passing = passages.is_passage(chart, route) and not passages.is_at_junction(chart, route)
  match self {
    :own if is_leaving and is_passing => max_placed_cost + 1
    :own | :another(_) if is_leaving and is_ashore => max_placed_cost + 1
    :another(following) if is_ashore => max(cost, min(following, max_route_cost) + 1)
    :another(following) if cost == following => min(cost, max_route_cost)
    else => min(cost, max_placed_cost)
  }
}

// One of the choices places the fix at the spot, unless the boat couldn't have got there.
pub spec fn is_offered(
  chart: Chart,
  rules: Rules,
  before: Position?,
  fix: Fix,
  spot: Spot,
  found: [Choice],
) -> Bool {
  (before is some(from) and not could_reach(chart, rules, from, fix, spot)) or any choice in found {
    choice.step.outcome is :placed(_, route) and route.stops.last() == spot
  }
}

// Returns every step that could follow the position. There's always at least one.
pub fn choices(chart: Chart, rules: Rules, before: Position?, sighting: Sighting) -> List<Choice> {
  claim not result.is_empty()
  claim every choice in result {
    choice.step.before == before
      and choice.step.reading() == sighting.fix
      and is_no_hop(chart, rules, choice.step)
  }

  claim every choice in result {
    if before is some(from) and choice.step.outcome is :placed(seen, route) {
      could_reach(chart, rules, from, seen, route.end())
    }
  }

  claim result.size == 1
    or before is none
    or every choice in result { choice.step.outcome is :placed(_, _) }
  claim if before is none {
    any choice in result { choice.cost == 0 }
  }

  claim every choice in result { choice.has_fair_cost() }
  claim every choice in result { fits(chart, rules, choice.step, sighting.candidates) }
  claim if sighting.is_on(chart, rules) {
    every choice in result { fits_its_fix(chart, rules, choice.step) }
  }

  claim if sighting.fix is some(seen) {
    every candidate in sighting.candidates {
      is_offered(chart, rules, before, seen, candidate.spot, result)
    }
  }

  fix = sighting.fix else return [unplaced(before, :unreadable, 0)]
  best_fit = sighting.candidates.min_by(candidate => candidate.outside)
    else return [unplaced(before, :off_chart(fix), 0)]

  water = whose_water(chart, rules, before, sighting)
  var found = List<Choice>()
  for index, candidate in sighting.candidates {
    // No candidate that the boat could have reached has been skipped.
    invariant every tried in sighting.candidates[..index] {
      is_offered(chart, rules, before, fix, tried.spot, found)
    }

    invariant if before is none and sighting.candidates[..index].has(best_fit) {
      any choice in found { choice.cost == 0 }
    }

    move = move_to(chart, rules, before, Position { fix, spot: candidate.spot }) else continue
    misfit = min(candidate.outside - best_fit.outside, max_misfit_cost)
    cost = move.cost + misfit + entry_cost(chart, before, candidate)
    found.push(Choice { step: move.step, cost: water.adjust(chart, move.step, candidate, cost) })
  }

  // A receiver's first fix is often stale, so until the boat is placed, any fix may be wrong.
  if found.is_empty() or before is none {
    found.push(unplaced(before, :no_route(fix), no_route_cost))
  }

  found
}
