import ./samples { chart_of, place, points, river, spot }

// It runs 10 km east, turns, and comes back 1 km further north.
fn hairpin() -> Chart {
  corners = points([(0.0, 0.0), (5.0, 0.0), (10.0, 0.0), (10.0, 1.0), (0.0, 1.0)])
  chart_of("channel Loop\nwidth 400\nkm 100\n{corners}")
}

fn near(chart: Chart, east: F64, north: F64) -> List<(Int, Int)> {
  chart.candidates(place(east, north).point(), 500)
    .map(each_one => { (each_one.spot.along, each_one.outside) })
}

test "river distance is counted along the channel, from the km of its lower end" {
  chart = hairpin()
  expect near(chart, 2.0, 1.1) == [(19_000, 0)]
  expect chart.river_distance(spot(chart, "Loop", 19_000)) == 119_000
}

test "a point beside a corner of the line has one candidate" {
  expect near(hairpin(), 5.1, -0.1) == [(5100, 0)]
}

test "a point in the neck of a meander has a candidate on each side" {
  expect near(hairpin(), 2.0, 0.4) == [(2000, 200), (19_000, 400)]
}

test "the chart ends at the margin beyond the banks" {
  expect near(hairpin(), 2.0, -0.7) == [(2000, 500)]
  expect near(hairpin(), 2.0, -0.701).is_empty()
}

test "the water reaches half a width past each end" {
  expect near(hairpin(), -0.15, 0.0) == [(0, 0)]
  expect near(hairpin(), -0.35, 1.0) == [(21_000, 150)]
}

test "a branch carries on from the kilometer at which it joins" {
  chart = river()
  expect chart.river_distance(spot(chart, "Arm", 5000)) == 115_000
  expect chart.river_distance(spot(chart, "Creek", 5000)) == 145_000
  expect chart.river_distance(spot(chart, "Lake", 5000)) == 5000
}

test "a junction can be crossed both ways" {
  chart = river()
  expect chart.junctions.crossings_from(spot(chart, "Main", 26_000)) == [spot(chart, "Arm", 18_000)]
  expect chart.junctions.crossings_from(spot(chart, "Arm", 18_000)) == [spot(chart, "Main", 26_000)]
  expect chart.junctions.crossings_from(spot(chart, "Lake", 0)).is_empty()
}

test "the next junction is strictly ahead" {
  chart = river()
  fork = spot(chart, "Main", 26_000)
  expect chart.junctions.next(fork, :upstream) == spot(chart, "Main", 40_000)
  expect chart.junctions.next(fork, :downstream) == spot(chart, "Main", 10_000)
  expect chart.junctions.next(spot(chart, "Main", 40_000), :upstream) is none
  expect chart.junctions.next(spot(chart, "Main", 10_000), :downstream) is none
}

type Coordinate = Int where -40 <= it <= 40  // in hundreds of meters

// On a flat map, the meters to the nearest part of a line, and how far along the line that is.
fn flat_approach(start: (F64, F64), end: (F64, F64), fix: (F64, F64)) -> (F64, F64) {
  (east, north) = (end.0 - start.0, end.1 - start.1)
  (x, y) = (fix.0 - start.0, fix.1 - start.1)
  share = ((x * east + y * north) / (east * east + north * north)).clamp(0.0, 1.0)
  ((x - share * east).hypot(y - share * north) * 1000.0, share * east.hypot(north) * 1000.0)
}

test "on any small chart, a fix's nearest spot is the one on a flat map" (
  drawn: List<(Coordinate, Coordinate)>,
  at: (Coordinate, Coordinate),
) {
  var corners = drawn.map(((east, north)) => (F64(east) / 10.0, F64(north) / 10.0))
  corners.dedup()
  if corners.size < 2 { return }
  fix = (F64(at.0) / 10.0, F64(at.1) / 10.0)
  var approaches = List<(F64, F64)>(), length = 0.0
  for index in 1..corners.size {
    (start, end) = (corners[index - 1], corners[index])
    (distance, along) = flat_approach(start, end, fix)
    approaches.push((distance, length + along))
    length += flat_approach(start, end, end).1
  }

  chart = chart_of("channel Tangle\nwidth 400\n{points(corners)}")
  point = place(fix.0, fix.1).point()
  least = approaches.map(((distance, _)) => distance).min() else panic("there's a line")
  ashore = max(least - 200.0, 0.0).round().to_int() else panic("it's small")
  if ashore >= 2 { expect chart.candidates(point, ashore - 2).is_empty() }
  best = chart.candidates(point, ashore + each(1, 500))[0]
  expect (best.outside - ashore).abs() <= 1
  expect approaches.any(((distance, along)) => {
    distance <= least + 1.0 and along.is_near(F64(best.spot.along), 1.0)
  })
}
