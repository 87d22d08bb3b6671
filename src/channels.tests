import ./samples { place }

type Coordinate = Int where -40 <= it <= 40  // in hundreds of meters

fn point_of(corner: (Coordinate, Coordinate)) -> Point {
  place(F64(corner.0) / 10.0, F64(corner.1) / 10.0).point()
}

test "skipping stretches finds the same ones as trying them all" (
  corners: List<(Coordinate, Coordinate)>,
  fix: (Coordinate, Coordinate),
  hundreds: u8,
) {
  var segments = List<Segment>()
  for index in 1..corners.size {
    (start, end) = (point_of(corners[index - 1]), point_of(corners[index]))
    if Segment.between(start, end) is some(segment) { segments.push(segment) }
  }

  (channel, point, reach) = (Channel("Tangle", 0, segments), point_of(fix), Int(hundreds) * 100)
  all = channel.stretches.map(stretch => channel.approach(stretch, point))
  expect channel.approaches_within(point, reach) == all.filter(one => one.distance <= reach)
}
