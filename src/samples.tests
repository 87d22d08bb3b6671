// Helpers for tests. Their rivers are drawn on a grid of kilometers east and north of where the
// equator meets the prime meridian, so that distances can be worked out by hand.
import ./channels { Channel }
import ./chart_file
import ./charts { ChannelId, Chart, Spot }
import ./fixes { Fix }
import ./geo { Place, Point }

const km_per_degree = 111.19508

pub fn place(east: F64, north: F64) -> Place {
  Place.from_degrees(north / km_per_degree, east / km_per_degree) else panic("it's on the earth")
}

pub fn point(east: F64, north: F64) -> Point { place(east, north).point() }

pub fn fix_at(time: Duration, east: F64, north: F64) -> Fix {
  Fix { time: Moment.epoch() + time, utc_offset: 0, place: place(east, north) }
}

// A latitude and a longitude, as they're written in a chart or a fix.
pub fn degrees(east: F64, north: F64) -> Text {
  "{(north / km_per_degree).to_fixed(7)} {(east / km_per_degree).to_fixed(7)}"
}

pub fn points(corners: [(F64, F64)]) -> Text {
  corners.map(((east, north)) => "point {degrees(east, north)}").join("\n")
}

pub fn chart_of(text: Str) -> Chart {
  chart_file.parse(text) catch e { panic("line {e.line}: {e.problem.message}") }
}

pub fn spot(chart: Chart, name: Str, along: Size) -> Spot {
  Spot { channel: chart.find_channel(name) else panic("no such channel"), along }
}

// Upstream is to the east. Lake passes close to Main, but isn't connected to anything.
//
//              Arm                      | Creek
//          .-----------.                |
//         /             \               |
//   0 ---10-------------26-------------40-------------60  Main
//                                          -------  Lake
pub fn river_text() -> Text {
  """
    channel Main
    width 400
    km 100
    {points([(0.0, 0.0), (60.0, 0.0)])}
    landing {degrees(58.0, 0.2)} Top
    landing {degrees(0.5, 0.2)} Port
    landing {degrees(30.0, -0.2)} Middle Town
    channel Arm
    width 200
    flows-into Main
    flows-from Main
    {points([(10.0, 0.0), (14.0, 3.0), (22.0, 3.0), (26.0, 0.0)])}
    landing {degrees(18.0, 3.1)} Island
    channel Creek
    width 200
    flows-into Main
    {points([(40.0, 0.2), (40.0, 20.2)])}
    channel Lake
    width 200
    {points([(45.0, -1.0), (55.0, -1.0)])}
    """
}

pub fn river() -> Chart { chart_of(river_text()) }

// Small networks have four channels, each with six evenly spaced spots.
pub type Node = Int where 0 <= it < 24

pub fn node_spot(chart: Chart, node: Int, spacing: Size) -> Spot {
  Spot { channel: ChannelId.at(chart.channels, node / 6), along: node % 6 * spacing }
}

pub fn network(junctions: [(Node, Node)], spacing: Size) -> Chart {
  var chart = Chart()
  for name in ["A", "B", "C", "D"] { _ = chart.add_channel(Channel(name, 1, []), 0) }
  for (a, b) in junctions {
    chart.add_junction(node_spot(chart, a, spacing), node_spot(chart, b, spacing))
  }

  chart
}
