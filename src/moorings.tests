// Boats that tie up by a landing, where that needn't be abreast of its spot on the chart.
import time
import ./logbook { Logbook }
import ./samples { chart_of, degrees, fix_at, points }
import ./steps { Rules }
import ./trip_file
import ./trips { Trip }

// Where the landing called Quay is. Lake isn't connected to anything.
table Site      | channel: Str | east: F64 | north: F64 {
  straight_bank | "Wide"       | 12.0      | 1.4
  inside_bend   | "Wide"       | 18.7      | 1.3
  outside_bend  | "Wide"       | 21.0      | -1.0
  creek_mouth   | "Creek"      | 10.0      | -1.3
  across_land   | "Lake"       | 14.0      | -1.75
}

// The boat comes up Wide, and ties up this many meters from Quay at minute 120. Returns the columns
// of that line, and of the next, ten minutes later.
fn tie_up(site: Site, meters: Int, bearing: Int, calls: Str) -> List<List<Text>> {
  var text = """
    channel Wide
    width 3000
    {points([(0.0, 0.0), (20.0, 0.0), (20.0, 30.0)])}
    landing {degrees(0.0, 0.0)} Foot
    landing {degrees(20.0, 30.0)} Head
    channel Creek
    width 200
    flows-into Wide
    {points([(10.0, 0.0), (10.0, -9.0)])}
    channel Lake
    width 100
    {points([(13.0, -1.8), (15.0, -1.8)])}
    """
  heading = "channel {site.channel}\n"
  text = text.replace(heading, "{heading}landing {degrees(site.east, site.north)} Quay\n")
  chart = chart_of(text)
  trip = Trip(chart, trip_file.parse(chart, "upstream 12\ndownstream 20\n{calls}"))
  var logbook = Logbook(chart, Rules { margin: 500, top_speed: 60 }, 8, trip)

  (km, angle) = (F64(meters) / 1000.0, F64(bearing).to_radians())
  (east, north) = (site.east + km * angle.sin(), site.north + km * angle.cos())
  under_way = [fix_at(0m, 1.0, 0.0), fix_at(10m, 3.0, 0.0)]
  fixes = under_way[..] + [fix_at(120m, east, north), fix_at(130m, east, north)]
  lines = fixes.flat_map(fix => logbook.add(fix)) + logbook.finish()
  lines[2..].map(line => line.split('\t').map(cell => "{cell}"))
}

type Near = Int where 0 <= it <= 200  // meters
type Bearing = Int where 0 <= it < 360

test "within 200 m of any landing, the boat is at it, makes its call and waits there" (
  meters: Near,
  bearing: Bearing,
) {
  until = Moment.epoch() + 50h
  call = each("call 2880 Quay", "call 0 Quay\nleave {until}")
  site = each(Site.all.filter(one => one.channel != "Lake"))
  for row in tie_up(site, meters, bearing, "{call}\ncall 0 Head") {
    expect row[5] == "Quay" and row[6].to_float() is some(km) and km <= 0.2
    expect row[8] == "Head" and time.parse(row[10]) is some(arrival) and arrival > until
  }
}

test "a stop within 200 m of any later call skips to it, unless it's the call last made" (
  meters: Near,
  bearing: Bearing,
) {
  site = each(Site.all.filter(one => one.channel != "Lake"))
  calls = "call 0 Foot\ncall 0 Quay\ncall 0 Head"
  expect tie_up(site, meters, bearing, calls).map(row => row[8]) == ["Foot", "Head"]
  expect tie_up(site, meters, bearing, "call 0 Quay\n{calls}").map(row => row[8])
    == ["Foot", "Foot"]
}

test "being at a landing reaches across narrow land, for 200 m and no more" {
  (near, far) =
    (tie_up(:across_land, 200, 0, "call 0 Quay"), tie_up(:across_land, 201, 0, "call 0 Quay"))
  expect near[1][2..9] == ["Wide", "14.00", "stopped", "Quay", "0.00", "-", "-"]
  expect far[1][2..9] == ["Wide", "14.00", "stopped", "Head", "36.00", "-", "Quay"]
}
