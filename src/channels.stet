// One channel: a line along the middle of the water, from its lower end to its upper end, and a
// width. A position on it is the number of meters `along` that line from the lower end.
import ./geo { Point, Segment, whole_meters }

// Half of the earth's circumference is more than any width or margin can mean.
pub type Meters = Int where 0 <= it <= 20_000_000

// A straight piece of the line, which starts this many meters along it.
type Piece { segment: Segment, start: F64 }

fn Piece.end(self) -> F64 { @start + @segment.length }

pub type Channel {
  pub readonly name: Text,
  pub readonly width: Meters,
  pub readonly length: Size,
  pieces: List<Piece>,
}

// Each segment starts where the one before it ends.
pub fn Channel.new(name: Str, width: Meters, segments: [Segment]) -> Channel {
  var pieces = List<Piece>(), start = 0.0
  for segment in segments {
    pieces.push(Piece { segment, start })
    start += segment.length
  }

  Channel { name, width, length: whole_meters(start), pieces }
}

// How far from the middle line a point may be, and still count as on this channel.
pub fn Channel.reach(self, margin: Meters) -> Size { @width / 2 + margin }

fn Channel.piece_at(self, along: Size) -> read Piece? {
  @pieces.get(@pieces.partition_point(piece => piece.start <= F64(along)) - 1)
}

// The points in the middle of the water and on each bank, this far along.
pub fn Channel.cross_section(self, along: Size) -> List<Point> {
  piece = @piece_at(along) else return []
  half = F64(@width) / 2.0
  [0.0, half, -half].map(offset => piece.segment.point_beside(F64(along) - piece.start, offset))
}

// How much of the way from one point to another is upstream, as the channel runs this far along.
pub fn Channel.headway(self, along: Size, from: Point, to: Point) -> Int {
  piece = @piece_at(along) else panic("a channel with a boat on it has a line")
  piece.segment.headway(F64(along) - piece.start, from, to)
}

// Where a channel passes a point.
pub data Approach {
  along: Size,
  distance: Size,  // from the point to the middle line
  outside: Size,   // how far the point is beyond the banks, or 0 if it's on the water
}

// The approach is to the part of this piece that's nearest to the point.
spec fn Piece.has_approach(self, point: Point, approach: Approach) -> Bool {
  opaque

  @segment.project(point) returns _
    and is_rounded(@segment.project(point).distance, approach.distance)
    and is_rounded(@start + @segment.project(point).along, approach.along)
}

spec fn is_rounded(length: F64, meters: Int) -> Bool {
  whole_meters(length) returns _ and whole_meters(length) == meters
}

// One of the channel's pieces has this approach, at most `margin` beyond the banks.
pub spec fn Channel.passes(self, point: Point, margin: Int, approach: Approach) -> Bool {
  approach.outside == max(approach.distance - @width / 2, 0)
    and approach.outside <= margin
    and any piece in @pieces { piece.has_approach(point, approach) }
}

// What the proofs take from geometry, which is only tested. The pieces follow one another, and
// a channel that's some distance out of reach has to run at least that far to come within it.
pub spec fn Channel.obeys_geometry(self, point: Point, reach: Size) -> Bool {
  every last in 0..@pieces.size {
    every first in 0..=last {
      (earlier, later) = (@pieces[first], @pieces[last])
      out_of_reach = earlier.segment.start.chord_to(point) - F64(reach + 1)
      earlier.end() <= later.end()
        and (later.end() >= earlier.start + out_of_reach or later.is_beyond(point, reach))
    }
  }
}

spec fn Piece.is_beyond(self, point: Point, reach: Int) -> Bool {
  whole_meters(@segment.project(point).distance) > reach
}

// The water reaches half a width past each end too. So the pool at a confluence belongs to all of
// its rivers, and a boat that cuts across it isn't put on one that it never goes up.
fn Channel.approach(self, piece: Piece, point: Point) -> Approach {
  claim piece.has_approach(point, result)
  claim result.outside == max(result.distance - @width / 2, 0)

  projection = piece.segment.project(point)
  distance = whole_meters(projection.distance)
  Approach {
    along: whole_meters(piece.start + projection.along),
    distance,
    outside: max(distance - @width / 2, 0),
  }
}

spec fn Piece.is_accounted_for(self, point: Point, reach: Int, near: [Approach]) -> Bool {
  @is_beyond(point, reach) or any approach in near { @has_approach(point, approach) }
}

// Returns the approach of every piece that's within reach. A channel that's some distance out of
// reach has to run at least that far to come within it, so most pieces are skipped.
fn Channel.approaches_within(self, point: Point, reach: Size) -> List<Approach> {
  claim every approach in result {
    approach.distance <= reach and @passes(point, reach, approach)
  }

  claim if @obeys_geometry(point, reach) {
    every piece in @pieces { piece.is_accounted_for(point, reach, result) }
  }

  var near = List<Approach>(), rest = @pieces[..]
  while rest.first() is some(piece) {
    spec done = @pieces.size - rest.size

    invariant 0 <= done and identical(rest, @pieces[done..])

    invariant if @obeys_geometry(point, reach) {
      every index in 0..done { @pieces[index].is_accounted_for(point, reach, near) }
    }

    out_of_reach = piece.segment.start.chord_to(point) - F64(reach + 1)  // 1 covers rounding
    clear_until = piece.start + out_of_reach
    if piece.end() >= clear_until {
      approach = @approach(piece, point)
      if approach.distance <= reach { near.push(approach) }
    }

    rest = rest[1..]
    rest = rest[rest.partition_point(later => later.end() < clear_until)..]
  }

  near
}

spec fn Approach.stands_for(self, other: Approach, reach: Int) -> Bool {
  @distance <= other.distance and (@along - other.along).abs() <= 2 * reach
}

// The nearest comes first, and no part of the channel is there twice.
spec fn are_separate(passes: [Approach], reach: Int) -> Bool {
  every later in 0..passes.size {
    every earlier in 0..later {
      passes[earlier].distance <= passes[later].distance
        and (passes[earlier].along - passes[later].along).abs() > 2 * reach
    }
  }
}

// Returns each time that the channel passes within reach of the point, nearest first. There's more
// than one only where it loops back, as at the neck of a meander.
pub fn Channel.approaches(self, point: Point, margin: Meters) -> List<Approach> {
  spec full_reach = @width / 2 + margin
  claim every pass in result { @passes(point, margin, pass) }

  // An approach is left out only for one that's as near, on the same part of the channel.
  claim every approach: Approach {
    if @obeys_geometry(point, full_reach) and @passes(point, margin, approach) {
      any pass in result { pass.stands_for(approach, full_reach) }
    }
  }

  claim are_separate(result, full_reach)

  reach = @reach(margin)
  var near = @approaches_within(point, reach)
  prove every approach: Approach {
    if @obeys_geometry(point, reach) and @passes(point, margin, approach) { near.has(approach) }
  }

  near.sort_by(approach => approach.distance)
  var passes = List<Approach>()
  for index, approach in near {
    invariant every pass in passes { near[..index].has(pass) }
    invariant every seen in near[..index] {
      any pass in passes { pass.stands_for(seen, reach) }
    }

    is_new_pass = passes.all(pass => (pass.along - approach.along).abs() > 2 * reach)
    if is_new_pass { passes.push(approach) }
  }

  passes
}
