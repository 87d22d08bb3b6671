// Boats that tie up by a landing, where that needn't be abreast of its spot on the chart.
import time
import ./boats { Boat }
import ./fixes { Fix }
import ./samples { chart_of, degrees, fix_at, points }

// Where the landing called Quay is. Lake isn't connected to anything.
table Site      | channel: Str | east: F64 | north: F64 {
  straight_bank | "Wide"       | 12.0      | 1.4
  inside_bend   | "Wide"       | 18.7      | 1.3
  outside_bend  | "Wide"       | 21.0      | -1.0
  creek_mouth   | "Creek"      | 10.0      | -1.3
  across_land   | "Lake"       | 14.0      | -1.75
}

fn Site.boat(self, calls: Str) -> Boat {
  var text = """
    channel Wide
    width 3000
    {points([(0.0, 0.0), (20.0, 0.0), (20.0, 30.0)])}
    landing {degrees(0.0, 0.0)} Foot
    landing {degrees(20.0, 30.0)} Head
    channel Creek
    width 200
    flows-into Wide
    {points([(10.0, 0.0), (10.0, -9.0)])}
    channel Lake
    width 100
    {points([(13.0, -1.8), (15.0, -1.8)])}
    """
  heading = "channel {@channel}\n"
  text = text.replace(heading, "{heading}landing {degrees(@east, @north)} Quay\n")
  Boat { chart: chart_of(text), trip: "upstream 12\ndownstream 20\n{calls}" }
}

// The boat sends two fixes as it comes up Wide, and two more as it lies this many meters from Quay.
fn Site.fixes(self, meters: Int, bearing: Int) -> List<Fix?> {
  (km, angle) = (F64(meters) / 1000.0, F64(bearing).to_radians())
  (east, north) = (@east + km * angle.sin(), @north + km * angle.cos())
  [
    fix_at(0m, 1.0, 0.0),
    fix_at(10m, 3.0, 0.0),
    fix_at(120m, east, north),
    fix_at(130m, east, north),
  ]
}

type Near = Int where 0 <= it <= 200  // meters
type Bearing = Int where 0 <= it < 360

test "within 200 m of any landing, the boat is at it, makes its call and waits there" (
  meters: Near,
  bearing: Bearing,
) {
  until = Moment.epoch() + 50h
  call = each("call 2880 Quay", "call 0 Quay\nleave {until}")
  site = each(Site.all.filter(one => one.channel != "Lake"))
  for row in site.boat("{call}\ncall 0 Head").rows_for(site.fixes(meters, bearing))[2..] {
    expect row[5] == "Quay" and row[6].to_float() is some(km) and km <= 0.2
    expect row[8] == "Head" and time.parse(row[10]) is some(arrival) and arrival > until
  }
}

test "a stop within 200 m of any later call skips to it, unless it's the call last made" (
  meters: Near,
  bearing: Bearing,
) {
  site = each(Site.all.filter(one => one.channel != "Lake"))
  calls = "call 0 Foot\ncall 0 Quay\ncall 0 Head"
  fixes = site.fixes(meters, bearing)
  expect site.boat(calls).rows_for(fixes)[2..].map(row => row[8]) == ["Foot", "Head"]
  expect site.boat("call 0 Quay\n{calls}").rows_for(fixes)[2..].map(row => row[8])
    == ["Foot", "Foot"]
}

test "being at a landing reaches across narrow land, for 200 m and no more" {
  site = Site.across_land
  boat = site.boat("call 0 Quay")
  (near, far) = (boat.rows_for(site.fixes(200, 0)), boat.rows_for(site.fixes(201, 0)))
  expect near[3][2..9] == ["Wide", "14.00", "stopped", "Quay", "0.00", "-", "-"]
  expect far[3][2..9] == ["Wide", "14.00", "stopped", "Head", "36.00", "-", "Quay"]
}
