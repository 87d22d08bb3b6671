// How unlikely each way of placing a fix is. The matcher prefers the account that costs least.
import ./charts { Candidate, Chart, Spot }
import ./fixes { Fix }
import ./geo { whole_meters }
import ./passages
import ./positions { Position, Rules, allowance }
import ./routes { Route }
import ./steps { Step }

// Costs are on the scale of meters outside a channel's banks. Each has a ceiling, so that one wild
// fix can't outweigh several good ones.
const max_misfit_cost = 300
const max_detour_cost = 200
const crossing_cost = 40  // keeps the boat in its channel while it's in the water of two
const max_route_cost = max_detour_cost + crossing_cost
const max_placed_cost = max_misfit_cost + max_route_cost

// This is added to a choice that has to lose to another, since a tie could go either way.
const tie_break = 1

// A last resort loses to any other way of placing the fix, but is still better than giving it up.
const last_resort_cost = max_placed_cost + tie_break
pub const no_route_cost = 600  // more than any placed fix costs

// A route is less likely the longer it is than the straight line between its fixes.
fn detour_cost(from: Position, fix: Fix, route: Route) -> Int {
  straight = whole_meters(from.fix.place.point().distance_to(fix.place.point()))
  ((route.length() - straight) / 5).clamp(0, max_detour_cost)
}

// Passing over costs as much as the way by the junction, so that one wild fix doesn't lead there.
// The boat's first position has no route to pay for.
fn route_cost(chart: Chart, rules: Rules, move: Step) -> Int {
  (some(from), :placed(fix, route)) = (move.before, move.outcome) else return 0
  detour = if passages.is_passage(chart, route) {
    limit = allowance(chart, rules, from, Position { fix, spot: route.end() })
    match routes.between(chart.junctions, from.spot, route.end(), limit) {
      some(around) => detour_cost(from, fix, around)
      none => max_detour_cost
    }
  } else {
    detour_cost(from, fix, route)
  }

  if route.end().channel == from.spot.channel { detour } else { detour + crossing_cost }
}

fn from_end(chart: Chart, spot: Spot) -> Int {
  min(spot.along, chart.channels[spot.channel].length - spot.along)
}

// The pool at a confluence is the water of all of its rivers, but a boat that enters one goes along
// it. So this is how much further the fix is from a new channel's middle line than from its end.
fn entry_cost(chart: Chart, before: Position?, candidate: Candidate) -> Int {
  from = before else return 0
  if candidate.spot.channel == from.spot.channel { return 0 }
  max(candidate.distance - from_end(chart, candidate.spot), 0)
}

// Whose water a fix is in, for a boat that has a channel.
pub type Water =
  | own
  | another(cost: Int)  // what it costs to get to the likeliest such channel
  | neither

// Another channel counts only if there's no land to go around on the way to it.
pub fn whose_water(
  chart: Chart,
  rules: Rules,
  before: Position?,
  fix: Fix,
  candidates: [Candidate],
) -> Water {
  from = before else return :neither
  afloat = candidates.filter(candidate => candidate.outside == 0)
  if afloat.any(candidate => candidate.spot.channel == from.spot.channel) { return :own }

  // A boat that's just in the pool past one river's end may only be passing it.
  if afloat is [only] and from_end(chart, only.spot) == 0 { return :neither }

  costs = afloat.filter_map(candidate => {
    move = try steps.move_to(chart, rules, from, Position { fix, spot: candidate.spot })
    if move.outcome is :placed(_, route) and passages.rounds_land(chart, route) { return none }
    some(route_cost(chart, rules, move) + entry_cost(chart, from, candidate))
  })

  if costs.min() is some(cost) { :another(cost) } else { :neither }
}

// The boat doesn't pass over while it's in its own channel's water, or change to a channel's bank
// while it's in any. Once it's in another's, following it costs less than keeping it on a bank.
fn Water.adjust(self, chart: Chart, step: Step, candidate: Candidate, cost: Int) -> Int {
  :placed(_, route) = step.outcome else return cost
  is_ashore = candidate.outside > 0
  is_leaving = route.stops[0].channel != candidate.spot.channel
  is_passing = passages.is_passage(chart, route) and not passages.is_at_junction(chart, route)
  match self {
    :own if is_leaving and is_passing => last_resort_cost
    :own | :another(_) if is_leaving and is_ashore => last_resort_cost

    // Following the boat is capped at `max_route_cost`, and any bank has to lose to it.
    :another(following) if is_ashore => max(cost, min(following, max_route_cost) + tie_break)
    :another(following) if cost == following => min(cost, max_route_cost)
    else => min(cost, max_placed_cost)
  }
}

// The cost of the move that places a fix at this candidate. `best_fit` is the one of its candidates
// that's least far outside its channel's water.
pub fn of_move(
  chart: Chart,
  rules: Rules,
  move: Step,
  candidate: Candidate,
  best_fit: Candidate,
  water: Water,
) -> Int {
  misfit = min(candidate.outside - best_fit.outside, max_misfit_cost)
  cost = route_cost(chart, rules, move) + misfit + entry_cost(chart, move.before, candidate)
  water.adjust(chart, move, candidate, cost)
}
