// The steps by which one fix could carry on a voyage, each with its cost.
import ./charts { Candidate, Chart, Spot }
import ./costs { no_route_cost }
import ./fixes { Fix }
import ./positions { Position, Rules }
import ./steps { Outcome, Step, could_reach, fits, fits_its_fix, is_no_hop, move_to }

// A line of input, with the spots that are near it. Its fix is none if it couldn't be read.
pub data Sighting { fix: Fix?, candidates: List<Candidate> }

pub spec fn Sighting.is_on(self, chart: Chart, rules: Rules) -> Bool {
  fix = @fix else return @candidates.is_empty()
  chart.candidates(fix.place.point(), rules.margin) returns _
    and @candidates == chart.candidates(fix.place.point(), rules.margin)
}

// The position, if there's one, is at one of the sighting's spots.
pub spec fn Sighting.is_at(self, position: Position?) -> Bool {
  if position is some(known) {
    any candidate in @candidates { candidate.spot == known.spot }
  }
}

pub fn sight(chart: Chart, rules: Rules, reading: Fix?) -> Sighting {
  claim result.fix == reading and result.is_on(chart, rules)

  fix = reading else return Sighting { fix: none, candidates: [] }
  Sighting { fix, candidates: chart.candidates(fix.place.point(), rules.margin) }
}

pub data Choice { step: Step, cost: Int }

pub spec fn Choice.has_fair_cost(self) -> Bool {
  match @step.outcome {
    :unreadable | :off_chart(_) => @cost == 0
    :no_route(_) => @cost == no_route_cost
    :placed(_, _) => 0 <= @cost < no_route_cost
  }
}

fn unplaced(before: Position?, outcome: Outcome, cost: Int) -> Choice {
  Choice { step: Step { before, outcome }, cost }
}

// One of the choices places the fix at the spot, unless the boat couldn't have got there.
pub spec fn is_offered(
  chart: Chart,
  rules: Rules,
  before: Position?,
  fix: Fix,
  spot: Spot,
  found: [Choice],
) -> Bool {
  (before is some(from) and not could_reach(chart, rules, from, fix, spot)) or any choice in found {
    choice.step.outcome is :placed(_, route) and route.stops.last() == spot
  }
}

// Returns every step that could follow the position. There's always at least one.
pub fn after(chart: Chart, rules: Rules, before: Position?, sighting: Sighting) -> List<Choice> {
  claim not result.is_empty()
  claim every choice in result {
    choice.step.before == before
      and choice.step.reading() == sighting.fix
      and is_no_hop(chart, rules, choice.step)
  }

  claim every choice in result {
    if before is some(from) and choice.step.outcome is :placed(seen, route) {
      could_reach(chart, rules, from, seen, route.end())
    }
  }

  claim result.size == 1
    or before is none
    or every choice in result { choice.step.outcome is :placed(_, _) }
  claim if before is none {
    any choice in result { choice.cost == 0 }
  }

  claim every choice in result { choice.has_fair_cost() }
  claim every choice in result { fits(chart, rules, choice.step, sighting.candidates) }
  claim if sighting.is_on(chart, rules) {
    every choice in result { fits_its_fix(chart, rules, choice.step) }
  }

  claim if sighting.fix is some(seen) {
    every candidate in sighting.candidates {
      is_offered(chart, rules, before, seen, candidate.spot, result)
    }
  }

  fix = sighting.fix else return [unplaced(before, :unreadable, 0)]
  best_fit = sighting.candidates.min_by(candidate => candidate.outside)
    else return [unplaced(before, :off_chart(fix), 0)]

  water = costs.whose_water(chart, rules, before, fix, sighting.candidates)
  var found = List<Choice>()
  for index, candidate in sighting.candidates {
    // No candidate that the boat could have reached has been skipped.
    invariant every tried in sighting.candidates[..index] {
      is_offered(chart, rules, before, fix, tried.spot, found)
    }

    invariant if before is none and sighting.candidates[..index].has(best_fit) {
      any choice in found { choice.cost == 0 }
    }

    move = move_to(chart, rules, before, Position { fix, spot: candidate.spot }) else continue
    cost = costs.of_move(chart, rules, move, candidate, best_fit, water)
    found.push(Choice { step: move, cost })
  }

  // A receiver's first fix is often stale, so until the boat is placed, any fix may be wrong.
  if found.is_empty() or before is none {
    found.push(unplaced(before, :no_route(fix), no_route_cost))
  }

  found
}
