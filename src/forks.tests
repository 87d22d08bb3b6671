// Trips through forks of many shapes, judged by their lines. Whose water a fix is in is worked out
// on a flat map, and not by the program's own geometry.
import ./boats { Boat }
import ./fixes { Fix }
import ./samples { chart_of, fix_at, points }

type Width = Int where 60 <= it <= 4000
type Angle = Int where 3 <= it <= 50      // in degrees
type Percent = Int where -95 <= it <= 95  // of the way from midstream to the northern bank
type Seconds = Int where 20 <= it <= 600
type Hold = Int where 0 <= it <= 10

// Side is joined to River at its foot or its head, or they both flow into Trunk.
type Joint = foot | head | confluence

// River runs east and west. Side starts in the middle of it, and leads away to the north of east.
data Fork { river: Width, side: Width, angle: Angle, joint: Joint }

// The place that's this far out along Side, and this far to the north of its middle, in kilometers.
fn Fork.on_side(self, out: F64, across: F64) -> (F64, F64) {
  angle = F64(@angle).to_radians()
  (out * angle.cos() - across * angle.sin(), out * angle.sin() + across * angle.cos())
}

fn Fork.chart(self) -> Text {
  river: List<(F64, F64)> = [(if @joint == :confluence { 0.0 } else { -99.0 }, 0.0), (150.0, 0.0)]
  side: List<(F64, F64)> = [(0.0, 0.0), @on_side(150.0, 0.0)]
  (river_lines, side_lines) = match @joint {
    :foot => (points(river), "flows-into River\n{points(side)}")
    :head => (points(river.reversed()), "flows-from River\n{points(side.reversed())}")
    :confluence => ("flows-into Trunk\n{points(river)}", "flows-into Trunk\n{points(side)}")
  }

  trunk = "channel Trunk\nwidth {@river}\n{points([(-99.0, 0.0), (0.0, 0.0)])}"
  """
    {if @joint == :confluence { trunk } else { "" }}
    channel River
    width {@river}
    {river_lines}
    channel Side
    width {@side}
    {side_lines}
    """
}

fn Fork.boat(self, max_held: Hold) -> Boat {
  Boat { chart: chart_of(@chart()), top_speed: 80, max_held }
}

// The meters by which a place is beyond River's banks, and Side's. They're negative on the water.
fn Fork.ashore(self, place: (F64, F64)) -> (F64, F64) {
  (east, north) = place
  middle = @on_side(max(east * @on_side(1.0, 0.0).0 + north * @on_side(1.0, 0.0).1, 0.0), 0.0)
  (
    north.abs() * 1000.0 - F64(@river) / 2.0,
    (east - middle.0).hypot(north - middle.1) * 1000.0 - F64(@side) / 2.0,
  )
}

// The place is well past the junction along both channels, so the way by it would turn back.
fn Fork.is_past(self, place: (F64, F64)) -> Bool {
  ahead = @on_side(1.0, 0.0)
  place.0 > 0.11 and place.0 * ahead.0 + place.1 * ahead.1 > 0.11
}

// The boat goes east in its lane of River, turns into its lane of Side where the two cross, and
// follows that until it's well clear of River. It makes 4 meters a second.
fn Fork.course(self, lanes: (Percent, Percent), gap: Seconds) -> List<(F64, F64)> {
  (north, across) = (F64(@river * lanes.0) / 200_000.0, F64(@side * lanes.1) / 200_000.0)
  angle = F64(@angle).to_radians()
  turn = max((north - across * angle.cos()) / angle.sin(), 0.0)
  corner = @on_side(turn, across)
  var places = List<(F64, F64)>(), km = -8.0 - turn
  while places.size < 3 or @ashore(places[places.size - 3]).0 < 100.0 {
    places.push(if km < 0.0 { (corner.0 + km, corner.1) } else { @on_side(turn + km, across) })
    km += F64(gap) * 0.004
  }

  places
}

fn expect_to_follow(fork: Fork, lanes: (Percent, Percent), gap: Seconds, max_held: Hold) {
  is_outward = each(true, false)
  course = fork.course(lanes, gap)
  places = if is_outward { course } else { course.reversed() }

  // The lane of Side may start beyond River's banks, which are only known to a meter.
  if fork.ashore(course[0]).0 > -1.0 { return }

  fixes: List<Fix?> = List.filled_by(places.size, index => {
    fix_at(1s * gap * index, places[index].0, places[index].1)
  })

  rows = fork.boat(max_held).rows_for(fixes)
  for index, row in rows {
    expect row[1] is "ok" | "guess"
    (from_river, from_side) = fork.ashore(places[index])
    if from_river > 2.0 { expect row[2] == "Side" }
    if from_side > 2.0 { expect row[2] is "River" | "Trunk" }
    is_in_both = from_river < -2.0 and from_side < -2.0
    if is_in_both and index > 0 and places[index - 1..=index].all(place => fork.is_past(place)) {
      expect row[2] == rows[index - 1][2] or row[2] == "Trunk" or rows[index - 1][2] == "Trunk"
    }

    if index * gap >= 60 {
      expect row[4] == if is_outward == (fork.joint != :head) { "upstream" } else { "downstream" }
    }
  }
}

test "a boat that never leaves the water is on its channel and keeps its direction, at any fork" (
  fork: Fork,
  lanes: (Percent, Percent),
  gap: Seconds,
  max_held: Hold,
) {
  expect_to_follow(fork, lanes, gap, max_held)
}

test "a boat is followed into the pool at a confluence, and onto its seam" {
  expect_to_follow(Fork { river: 1274, side: 426, angle: 46, joint: :confluence }, (80, -13), 20, 0)
  expect_to_follow(Fork { river: 1038, side: 61, angle: 34, joint: :confluence }, (14, 14), 34, 0)
}

test "a boat on the water isn't put on the bank of the river that it's about to enter" {
  expect_to_follow(Fork { river: 2283, side: 60, angle: 31, joint: :confluence }, (28, -45), 516, 1)
  expect_to_follow(Fork { river: 76, side: 60, angle: 3, joint: :confluence }, (89, 0), 251, 1)
  expect_to_follow(Fork { river: 2688, side: 60, angle: 46, joint: :confluence }, (77, 0), 45, 3)
}

test "a boat stays on a narrow river while that runs through a wide one's mouth" {
  expect_to_follow(Fork { river: 60, side: 3024, angle: 39, joint: :head }, (0, -75), 387, 1)
}

type Beyond = Int where 0 <= it <= 5000  // meters

test "a boat never gets across the land at a fork faster than it could go around" (
  fork: Fork,
  gap: Seconds,
  beyond: Beyond,
  max_held: Hold,
) {
  // How far out along Side, and how far east, the banks part.
  (angle, half) = (F64(fork.angle).to_radians(), F64(fork.side) / 2000.0)
  out = (F64(fork.river) / 2000.0 + half * angle.cos()) / angle.sin()
  east = fork.on_side(out, -half).0

  // Each place is over half of the allowance from there, and beyond the other channel's margin.
  allowance = gap * 80_000 / 3600 + (fork.river + fork.side) / 2 + 1000
  km = (max(F64(allowance / 2), 500.0 / angle.sin()) + F64(50 + beyond)) / 1000.0
  on_river = (east + km, 0.0)
  on_side = fork.on_side(out + km, 0.0)
  (from, to, name) = each((on_river, on_side, "Side"), (on_side, on_river, "River"))
  places = List.filled(12, from) + [to]
  fixes: List<Fix?> =
    List.filled_by(13, index => fix_at(1s * gap * index, places[index].0, places[index].1))
  expect fork.boat(max_held).rows_for(fixes).all(row => row[2] != name)
}
