// One channel: a line along the middle of the water, from its lower end to its upper end, and a
// width. A position on it is the number of meters `along` that line from the lower end.
import ./geo { Point, Segment, whole_meters }

// Half of the earth's circumference is more than any width or margin can mean.
pub type Meters = Int where 0 <= it <= 20_000_000

type Stretch { segment: Segment, start: F64 }

fn Stretch.end(self) -> F64 { @start + @segment.length }

pub type Channel {
  pub readonly name: Text,
  pub readonly width: Meters,
  pub readonly length: Size,
  stretches: List<Stretch>,
}

// Each segment starts where the one before it ends.
pub fn Channel.new(name: Str, width: Meters, segments: [Segment]) -> Channel {
  var stretches = List<Stretch>(), start = 0.0
  for segment in segments {
    stretches.push(Stretch { segment, start })
    start += segment.length
  }

  Channel { name, width, length: whole_meters(start), stretches }
}

// How far from the middle line a point may be, and still count as on this channel.
pub fn Channel.reach(self, margin: Meters) -> Size { @width / 2 + margin }

// Where a channel passes a point.
pub data Approach {
  along: Size,
  distance: Size,  // from the point to the middle line
  outside: Size,   // how far the point is beyond the banks, or 0 if it's on the water
}

// The water reaches half a width past each end too. So the pool at a confluence belongs to all of
// its rivers, and a boat that cuts across it isn't put on one that it never goes up.
fn Channel.approach(self, stretch: Stretch, point: Point) -> Approach {
  projection = stretch.segment.project(point)
  distance = whole_meters(projection.distance)
  Approach {
    along: whole_meters(stretch.start + projection.along),
    distance,
    outside: max(distance - @width / 2, 0),
  }
}

// Returns the approach of every stretch that's within reach. A channel that's some distance out of
// reach has to run at least that far to come within it, so most stretches are skipped.
fn Channel.approaches_within(self, point: Point, reach: Size) -> List<Approach> {
  var near = List<Approach>(), rest = @stretches[..]
  while rest.first() is some(stretch) {
    out_of_reach = stretch.segment.start.chord_to(point) - F64(reach + 1)  // 1 covers rounding
    clear_until = stretch.start + out_of_reach
    if stretch.end() >= clear_until {
      approach = @approach(stretch, point)
      if approach.distance <= reach { near.push(approach) }
    }

    rest = rest[1..]
    rest = rest[rest.partition_point(later => later.end() < clear_until)..]
  }

  near
}

// Returns each time that the channel passes within reach of the point, nearest first. There's more
// than one only where it loops back, as at the neck of a meander.
pub fn Channel.approaches(self, point: Point, margin: Meters) -> List<Approach> {
  reach = @reach(margin)
  var near = @approaches_within(point, reach)
  near.sort_by(approach => approach.distance)
  var passes = List<Approach>()
  for approach in near {
    is_new_pass = passes.all(pass => (pass.along - approach.along).abs() > 2 * reach)
    if is_new_pass { passes.push(approach) }
  }

  passes
}
