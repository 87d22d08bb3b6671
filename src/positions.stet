// Where the boat is, and how far it can get from there.
import ./channels { Meters }
import ./charts { Chart, Spot }
import ./fixes { Fix }

pub type Speed = Int where 1 <= it <= 1000  // in kilometers an hour
pub data Rules { margin: Meters, top_speed: Speed }

// The most meters that the boat can cover in this time.
pub fn Rules.range_in(self, time: Duration) -> Int { time.ms().abs() * @top_speed / 3600 }

// A fix, and the spot at which it's been placed.
pub data Position { fix: Fix, spot: Spot }

// The longest route that the boat could have taken between two positions. Either fix may be as
// far from its spot as its channel's reach, so that much is allowed on top of the boat's speed.
// The limit is the same whichever came first, so one wrong time can't strand the boat.
pub fn allowance(chart: Chart, rules: Rules, from: Position, to: Position) -> Int {
  rules.range_in(to.fix.time - from.fix.time)
    + chart.channels[from.spot.channel].reach(rules.margin)
    + chart.channels[to.spot.channel].reach(rules.margin)
}
