fn at(latitude: F64, longitude: F64) -> Point {
  (Place.from_degrees(latitude, longitude) else panic("a test's place is on the earth")).point()
}

test "places are read in decimal degrees" {
  expect Place.parse("-3.1386", "-60.0275")
    == Place { latitude: -31_386_000, longitude: -600_275_000 }
  expect Place.parse("90", "-180") is not none
  expect Place.parse(each("90.1", "-91", "nan", "inf", "1e300", "", "3S"), "0") is none
  expect Place.parse("0", each("180.1", "-181", "west")) is none
}

test "a degree of a great circle is 111,195 meters, even across 180° or a pole" {
  expect whole_meters(at(-3.0, -60.0).distance_to(at(-4.0, -60.0))) == 111_195
  expect whole_meters(at(0.0, 179.5).distance_to(at(0.0, -179.5))) == 111_195
  expect whole_meters(at(89.5, 0.0).distance_to(at(89.5, 180.0))) == 111_195
}

test "a point is projected onto a segment, or onto its nearer end" {
  segment = Segment.between(at(0.0, 0.0), at(0.0, 1.0)) else panic("the ends are apart")
  beside = segment.project(at(0.01, 0.25))
  expect whole_meters(beside.along) == 27_799 and whole_meters(beside.distance) == 1112

  past = segment.project(at(0.0, 1.01))
  expect whole_meters(past.along) == 111_195 and whole_meters(past.distance) == 1112

  short = segment.project(at(0.0, -0.01))
  expect short.along == 0.0 and whole_meters(short.distance) == 1112
}

test "no segment joins a point to itself or to its opposite" {
  expect Segment.between(at(1.0, 2.0), each(at(1.0, 2.0), at(-1.0, -178.0))) is none
}

test "a segment's own points are on it" (start: Place, end: Place, part: u8) {
  segment = Segment.between(start.point(), end.point()) else return
  along = segment.length * F64(part) / 256.0
  projection = segment.project(segment.point_at(along))
  expect projection.distance < 0.1 and projection.along.is_near(along, 0.1)
  expect segment.point_at(segment.length).distance_to(end.point()) < 0.1
}

test "anywhere on the earth, a point is within 200 m to the nearest meter" (
  start: Place,
  end: Place,
) {
  segment = Segment.between(start.point(), end.point()) else return
  expect start.point().is_within(segment.point_at(each(0.0, 200.4)), 200)
  expect not start.point().is_within(segment.point_at(each(200.6, 20_000_000.0)), 200)
}
