// What the fixes so far say about each other, whatever has been decided. Only claims use this.
import ./charts { Chart }
import ./choices { Sighting }
import ./positions { Position, Rules }
import ./steps

pub spec data Evidence {
  latest: Sighting? = none,   // the latest fix that was on the chart
  is_disputed: Bool = false,  // one of those hasn't agreed with the one before it
}

// Wherever the earlier fix is placed, the boat could have reached each spot of the later one.
spec fn agree(chart: Chart, rules: Rules, earlier: Sighting, later: Sighting) -> Bool {
  (some(first), some(second)) = (earlier.fix, later.fix) else return true
  every from in earlier.candidates {
    every to in later.candidates {
      steps.could_reach(chart, rules, Position { fix: first, spot: from.spot }, second, to.spot)
    }
  }
}

pub spec fn Evidence.after(self, chart: Chart, rules: Rules, sighting: Sighting) -> Evidence {
  if sighting.candidates.is_empty() { return self }
  disagrees = @latest is some(earlier) and not agree(chart, rules, earlier, sighting)
  Evidence { latest: sighting, is_disputed: @is_disputed or disagrees }
}
