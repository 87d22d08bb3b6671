// Places on the earth, which is taken to be a sphere, and distances between them in meters.
import vectors { Vec3, vec3 }

const earth_radius = 6_371_008.8
const units_per_degree = 10_000_000.0

// Angles are whole ten-millionths of a degree, about a centimeter, so that places compare exactly.
pub type Latitude = Int where -900_000_000 <= it <= 900_000_000
pub type Longitude = Int where -1_800_000_000 <= it <= 1_800_000_000
pub data Place { latitude: Latitude, longitude: Longitude }

// Reads decimal degrees. South and west are negative.
pub fn Place.parse(latitude: Str, longitude: Str) -> Place? {
  Place.from_degrees(try latitude.to_float(), try longitude.to_float())
}

pub fn Place.from_degrees(latitude: F64, longitude: F64) -> Place? {
  Place {
    latitude: try Latitude.of(try (latitude * units_per_degree).round().to_int()),
    longitude: try Longitude.of(try (longitude * units_per_degree).round().to_int()),
  }
}

// A place as a unit vector from the earth's center, which has no seam at the poles or at 180°.
pub type Point { vector: Vec3<F64> }

pub fn Place.point(self) -> Point {
  north = (F64(@latitude) / units_per_degree).to_radians()
  east = (F64(@longitude) / units_per_degree).to_radians()
  Point { vector: vec3(north.cos() * east.cos(), north.cos() * east.sin(), north.sin()) }
}

pub fn Point.distance_to(self, other: Point) -> F64 {
  @vector.cross(other.vector).length().atan2(@vector.dot(other.vector)) * earth_radius
}

// The distance through the earth, which is quick to work out and never more than `distance_to`.
pub fn Point.chord_to(self, other: Point) -> F64 {
  (@vector - other.vector).length() * earth_radius
}

// The chord is at most this long, to the nearest meter. It's quick enough to try on every landing.
pub fn Point.is_within(self, other: Point, meters: Size) -> Bool {
  (chord, limit) = (@vector - other.vector, (F64(meters) + 0.5) / earth_radius)
  chord.dot(chord) < limit * limit
}

// The shortest line between two points.
pub type Segment { pub readonly start: Point, heading: Vec3<F64>, pub readonly length: F64 }

// Returns none if the ends are within a meter of each other, or of being opposite each other,
// since such a segment has no clear heading.
pub fn Segment.between(start: Point, end: Point) -> Segment? {
  axis = start.vector.cross(end.vector)
  if axis.length() * earth_radius < 1.0 { return none }
  heading = try axis.cross(start.vector).normalize()
  Segment { start, heading, length: start.distance_to(end) }
}

fn Segment.point_at(self, along: F64) -> Point {
  angle = along / earth_radius
  Point { vector: @start.vector.scale(angle.cos()) + @heading.scale(angle.sin()) }
}

// The point that's this far to one side of the segment, or to the other if it's negative.
pub fn Segment.point_beside(self, along: F64, offset: F64) -> Point {
  (side, angle) = (@start.vector.cross(@heading), offset / earth_radius)
  Point { vector: @point_at(along).vector.scale(angle.cos()) + side.scale(angle.sin()) }
}

// How much of the way from one point to another is in the segment's direction, this far along it.
pub fn Segment.headway(self, along: F64, from: Point, to: Point) -> Int {
  ahead = @start.vector.cross(@heading).cross(@point_at(along).vector)
  meters = (to.vector - from.vector).dot(ahead) * earth_radius
  if meters < 0.0 { -whole_meters(-meters) } else { whole_meters(meters) }
}

// How a point lies relative to a segment.
pub data Projection {
  along: F64,     // from the segment's start to its nearest part
  distance: F64,  // from the point to that part
}

pub fn Segment.project(self, point: Point) -> Projection {
  abeam = point.vector.dot(@heading).atan2(point.vector.dot(@start.vector)) * earth_radius
  along = abeam.clamp(0.0, @length)
  Projection { along, distance: point.distance_to(@point_at(along)) }
}

pub fn whole_meters(length: F64) -> Size {
  length.round().to_int(0, 1 << 48) else panic("a length on the earth is finite and not negative")
}
