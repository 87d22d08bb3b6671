// The water that two channels share, from a junction to where their banks first part. It's found by
// going along the narrower one, and looking across it at short steps.
import ./channels { Approach, Channel }
import ./charts { Direction, Spot }
import ./geo { Point }
import ./links { Links }

const max_step = 50  // meters

// A line across the narrow channel, and the places along the wide one whose water it meets. They're
// in the order of `cross_section`, so the middle's comes first.
pub data Section { along: Size, meets: List<Size> } where meets.size > 0

// How far along one of the channels the water reaches.
pub data Span { low: Int, high: Int }

pub type SharedWater {
  pub readonly narrow: Spot,  // Each channel's side of the junction.
  pub readonly wide: Spot,
  pub readonly sections: List<Section>,
  pub readonly narrow_span: Span,
  pub readonly wide_span: Span,
}

// The point is in the wide channel's water, abreast of that place.
spec fn is_afloat(wide: Channel, point: Point, along: Int) -> Bool {
  any approach: Approach { wide.passes(point, 0, approach) and approach.along == along }
}

// A point of the section is in the water of both, and near to where the last section's was.
spec fn Section.is_shared(self, narrow: Channel, wide: Channel, last_met: Int) -> Bool {
  opaque

  narrow.cross_section(@along) returns _
    and (@meets[0] - last_met).abs() <= 2 * (narrow.width + wide.width + 50)
    and any point in narrow.cross_section(@along) { is_afloat(wide, point, @meets[0]) }
}

// Leaves out any other part of the wide channel, such as the far side of a meander's neck.
fn section_at(narrow: Channel, wide: Channel, along: Size, last_met: Size) -> Section? {
  claim if result is some(section) {
    section.along == along and section.is_shared(narrow, wide, last_met)
  }

  // The nearest place on a channel can jump by a width or two on the inside of a bend.
  max_jump = 2 * (narrow.width + wide.width + max_step)
  var meets = List<Size>()
  for point in narrow.cross_section(along) {
    for pass in wide.approaches(point, 0) {
      if (pass.along - last_met).abs() <= max_jump { meets.push(pass.along) }
    }
  }

  if meets.is_empty() { none } else { Section { along, meets } }
}

// The sections start at the junction, and each is shared and within 50 m of the one before.
spec fn are_unbroken(
  sections: [Section],
  narrow: Channel,
  wide: Channel,
  junction: (Int, Int),
) -> Bool {
  every index, section in sections {
    if index == 0 {
      section.along == junction.0 and section.is_shared(narrow, wide, junction.1)
    } else {
      (section.along - sections[index - 1].along).abs() <= 50
        and section.is_shared(narrow, wide, sections[index - 1].meets[0])
    }
  }
}

pub spec fn SharedWater.is_unbroken(self, channels: [Channel]) -> Bool {
  channels.get(Int(@narrow.channel)) is some(narrow)
    and channels.get(Int(@wide.channel)) is some(wide)
    and are_unbroken(@sections, narrow, wide, (@narrow.along, @wide.along))
}

// The banks part somewhere in the step after the last section.
fn span_of(alongs: [Size], step: Int) -> Span? {
  Span { low: try alongs.min() - step, high: try alongs.max() + step }
}

// Returns the water that runs from the junction in this direction along the narrower channel.
pub fn find(channels: [Channel], one: Spot, other: Spot, direction: Direction) -> SharedWater? {
  claim if result is some(water) {
    water.is_unbroken(channels)
      and ((water.narrow, water.wide) == (one, other) or (water.narrow, water.wide) == (other, one))
  }

  is_narrower = channels[Int(one.channel)].width <= channels[Int(other.channel)].width
  (start, across) = if is_narrower { (one, other) } else { (other, one) }
  (narrow, wide) = (channels[Int(start.channel)], channels[Int(across.channel)])

  // Going a step out of its way has to be well within any boat's allowance.
  step = ((narrow.width + wide.width) / 4).clamp(1, max_step)
  var sections = List<Section>(), along: Size = start.along, last_met: Size = across.along
  while section_at(narrow, wide, along, last_met) is some(section) {
    // The water is unbroken so far, and this section is a step on from the last.
    invariant are_unbroken(sections, narrow, wide, (start.along, across.along))
    invariant match sections.last() {
      some(last) => last_met == last.meets[0] and (along - last.along).abs() <= 50
      none => along == start.along and last_met == across.along
    }

    last_met = section.meets[0]
    sections.push(section)
    room = if direction == :upstream { narrow.length - along } else { along }
    if room <= 0 { break }
    along += if direction == :upstream { min(step, room) } else { -min(step, room) }
  }

  SharedWater {
    narrow: start,
    wide: across,
    narrow_span: try span_of(sections.map(section => section.along), step),
    wide_span: try span_of(sections.flat_map(section => section.meets), step),
    sections,
  }
}

// The narrow channel's middle only runs through the pool past the wide one's end. The junction is
// way enough there, and passages would let a route skip the pool's whole width.
pub fn SharedWater.is_pool(self, channels: [Channel]) -> Bool {
  is_end = @wide.along == 0 or @wide.along == channels[Int(@wide.channel)].length
  is_end and @sections.all(section => section.meets[0] == @wide.along)
}

// The two spots between which a boat may pass at this section.
fn SharedWater.passage(self, section: Section) -> (Spot, Spot) {
  (Spot { ..@narrow, along: section.along }, Spot { ..@wide, along: section.meets[0] })
}

spec fn SharedWater.joins(self, section: Section, one: Spot, other: Spot) -> Bool {
  @passage(section) == (one, other) or @passage(section) == (other, one)
}

pub spec fn SharedWater.has_passage(self, one: Spot, other: Spot) -> Bool {
  any section in @sections { @joins(section, one, other) }
}

pub fn SharedWater.add_passages(self, edit links: Links) {
  require @narrow.channel != @wide.channel
  claim every one: Spot {
    every other: Spot {
      links.has(one, other) == ((old links).has(one, other) or @has_passage(one, other))
    }
  }

  for index, section in @sections {
    invariant every one: Spot {
      every other: Spot {
        links.has(one, other)
          == ((old links).has(one, other)
            or any done in @sections[..index] { @joins(done, one, other) })
      }
    }

    (narrow, wide) = @passage(section)
    links.add(narrow, wide)
  }
}
