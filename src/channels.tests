import ./geo { Place }
import ./samples { place }

type Coordinate = Int where -40 <= it <= 40  // in hundreds of meters

fn point_of(corner: (Coordinate, Coordinate)) -> Point {
  place(F64(corner.0) / 10.0, F64(corner.1) / 10.0).point()
}

test "skipping pieces finds the same ones as trying them all" (
  corners: List<(Coordinate, Coordinate)>,
  fix: (Coordinate, Coordinate),
  hundreds: u8,
) {
  var segments = List<Segment>()
  for index in 1..corners.size {
    (start, end) = (point_of(corners[index - 1]), point_of(corners[index]))
    if Segment.between(start, end) is some(segment) { segments.push(segment) }
  }

  (channel, point, reach) = (Channel("Tangle", 0, segments), point_of(fix), Int(hundreds) * 100)
  all = channel.pieces.map(piece => channel.approach(piece, point))
  expect channel.approaches_within(point, reach) == all.filter(one => one.distance <= reach)
}

test "channels anywhere on the earth obey the geometry that the proofs rely on" (
  origin: Place,
  corners: List<(Coordinate, Coordinate)>,
  fix: (Coordinate, Coordinate),
) {
  unit = each(100, 10_000, 1_000_000)  // about a meter, 100 m and 10 km
  drawn = corners.map(corner => shifted(origin, corner, unit))
  var segments = List<Segment>()
  for index in 1..drawn.size {
    if Segment.between(drawn[index - 1], drawn[index]) is some(segment) {
      segments.push(segment)
    } else {
      break
    }
  }

  (channel, point) = (Channel("Tangle", 0, segments), shifted(origin, fix, unit))

  // A skip is likeliest to be wrong when a piece is only just within reach.
  reaches = channel.pieces.map(piece => channel.approach(piece, point).distance)
  claim every reach in reaches { channel.obeys_geometry(point, reach) }
}

fn shifted(origin: Place, corner: (Coordinate, Coordinate), unit: Int) -> Point {
  Place {
    latitude: (origin.latitude + corner.1 * unit).clamp(-900_000_000, 900_000_000),
    longitude: (origin.longitude + corner.0 * unit + 1_800_000_000).floor_mod(3_600_000_000)
      - 1_800_000_000,
  }.point()
}
