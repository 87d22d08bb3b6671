import ./samples { chart_of, place, points, spot }

// It runs 10 km east, turns, and comes back 1 km further north.
fn hairpin() -> Chart {
  corners = points([(0.0, 0.0), (5.0, 0.0), (10.0, 0.0), (10.0, 1.0), (0.0, 1.0)])
  chart_of("channel Loop\nwidth 400\nkm 100\n{corners}")
}

fn near(chart: Chart, east: F64, north: F64) -> List<(Int, Int)> {
  chart.candidates(place(east, north).point(), 500)
    .map(each_one => { (each_one.spot.along, each_one.outside) })
}

test "river distance is counted along the channel, from the km of its lower end" {
  chart = hairpin()
  expect near(chart, 2.0, 1.1) == [(19_000, 0)]
  expect chart.river_distance(spot(chart, "Loop", 19_000)) == 119_000
}

test "a point beside a corner of the line has one candidate" {
  expect near(hairpin(), 5.1, -0.1) == [(5100, 0)]
}

test "a point in the neck of a meander has a candidate on each side" {
  expect near(hairpin(), 2.0, 0.4) == [(2000, 200), (19_000, 400)]
}

test "the chart ends at the margin beyond the banks" {
  expect near(hairpin(), 2.0, -0.7) == [(2000, 500)]
  expect near(hairpin(), 2.0, -0.701).is_empty()
}

test "a point past a channel's end is outside its water" {
  expect near(hairpin(), -0.15, 0.0) == [(0, 150)]
  expect near(hairpin(), -0.15, 1.0) == [(21_000, 150)]
}
