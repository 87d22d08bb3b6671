// The network of channels, the junctions that connect them and the landings on their banks.
import ./channels { Approach, Channel, Meters }
import ./geo { Point }
import ./landings { Landing }
import ./links { Links }
import ./shared_water { SharedWater, Span }

pub type ChannelId = index of Chart.channels

// A position on the network. All of the water abreast of it, from bank to bank, is the same spot.
pub data Spot { channel: ChannelId, along: Size }

pub type Direction = upstream | downstream

// How far `to` is ahead of `from` on one channel. It's negative if it's behind.
pub spec fn Direction.gain(self, from: Int, to: Int) -> Int {
  if self == :upstream { to - from } else { from - to }
}

pub type Chart {
  pub readonly channels: List<Channel> = [],
  pub readonly junctions: Links = Links(),
  pub readonly links: Links = Links(),  // the junctions, and the passages through shared water
  shared: ProofOnly<List<SharedWater>> = proof_only([]),
  spans: Map<(ChannelId, ChannelId), List<Span>> = Map(),  // where the first shares the second's
  lower_ends: Map<ChannelId, Size> = Map(),  // the river distance at which each channel starts
  pub readonly landings: Map<ChannelId, List<Landing>> = Map(),
}
  // A boat can change channel at any junction. Elsewhere it can only in shared water, which runs
  // unbroken from a place where the two channels are joined to each other, or both to a third.
  claim every one: Spot {
    every other: Spot {
      if @junctions.has(one, other) {
        @links.has(one, other)
      } else if @links.has(one, other) {
        any water in @shared { water.has_passage(one, other) }
      }
    }
  }
  claim every water in @shared {
    water.is_unbroken(@channels) and are_joined(@junctions, water.narrow, water.wide)
  }
  claim every channel, listed in @landings {
    every landing in listed { landing.spot.channel == channel }
  }

spec fn are_joined(junctions: Links, one: Spot, other: Spot) -> Bool {
  junctions.has(one, other)
    or junctions.has(other, one)
    or any third: Spot { junctions.has(third, one) and junctions.has(third, other) }
}

pub fn Chart.new() -> Chart { Chart {} }

pub fn Chart.add_channel(edit self, take channel: Channel, lower_end: Size) -> ChannelId {
  @channels.push(channel)
  id = ChannelId.at(@channels, @channels.size - 1)
  @lower_ends[id] = lower_end
  id
}

// Joins the end of a channel to a spot on another, where it meets any that are joined there
// already.
pub fn Chart.add_junction(edit self, one: Spot, other: Spot) {
  require one.channel != other.channel
  claim every from: Spot {
    every to: Spot {
      @junctions.has(from, to)
        == ((old @junctions).has(from, to)
          or (from == one and to == other)
          or (from == other and to == one))
    }
  }

  siblings = copy @junctions.crossings_from(other)
  @junctions.add(one, other)
  @links.add(one, other)
  @share_water(one, other)
  for sibling in siblings {
    if sibling.channel != one.channel { @share_water(one, sibling) }
  }
}

fn Chart.share_water(edit self, one: Spot, other: Spot) {
  proved require one.channel != other.channel and are_joined(@junctions, one, other)
  claim identical(self, Chart { ..old self, links: @links, shared: @shared, spans: @spans })

  for direction in Direction.all {
    water = shared_water.find(@channels, one, other, direction) else continue
    if not water.is_pool(@channels) { water.add_passages(edit @links) }
    (narrow, wide) = (water.narrow.channel, water.wide.channel)
    @spans.get_or_insert((narrow, wide), []).push(water.narrow_span)
    @spans.get_or_insert((wide, narrow), []).push(water.wide_span)
    @shared = proof_only(@shared + [water])
  }
}

// The spot is abreast of water in which a boat may pass between its channel and the other.
pub fn Chart.shares_water(self, spot: Spot, other: ChannelId) -> Bool {
  spans = @spans.get((spot.channel, other)) else return false
  spans.any(span => span.low <= spot.along <= span.high)
}

pub fn Chart.add_landing(edit self, name: Str, spot: Spot, point: Point) {
  claim @landings_on(spot.channel).last() is some(added)
    and added.name == name
    and added.spot == spot
    and identical(added.point, point)
  claim every channel: ChannelId {
    earlier = (old self).landings_on(channel)
    identical(@landings_on(channel).first_items(earlier.size), earlier)
  }

  @landings.get_or_insert(spot.channel, []).push(Landing { name, spot, point })
}

pub fn Chart.landings_on(self, channel: ChannelId) -> [Landing] { @landings.get(channel) else [] }

pub fn Chart.find_channel(self, name: Str) -> ChannelId? {
  ChannelId.at(@channels, try @channels.find_where(channel => channel.name == name))
}

pub fn Chart.find_landings(self, name: Str) -> List<Landing> {
  var found = List<Landing>()
  for _, listed in @landings { found.append(listed.filter(landing => landing.name == name)) }
  found
}

// The spot's river kilometer, in meters.
pub fn Chart.river_distance(self, spot: Spot) -> Size {
  (@lower_ends.get(spot.channel) else panic("every channel has a lower end")) + spot.along
}

// A spot at which a fix may have been taken.
pub data Candidate {
  spot: Spot,
  distance: Size,  // from the fix to the channel's middle line
  outside: Size,   // how far the fix is outside the channel's water
}

pub spec fn Chart.obeys_geometry(self, point: Point, margin: Meters) -> Bool {
  every channel in @channels { channel.obeys_geometry(point, channel.width / 2 + margin) }
}

// The point is at most `margin` beyond the banks of some channel.
pub spec fn Chart.covers(self, point: Point, margin: Meters) -> Bool {
  any channel in @channels {
    any approach: Approach { channel.passes(point, margin, approach) }
  }
}

// The spot is where one of its channel's pieces comes nearest to the point, within the margin.
pub spec fn Chart.is_abreast(self, point: Point, margin: Meters, spot: Spot) -> Bool {
  @channels.get(Int(spot.channel)) is some(channel) and any approach: Approach {
    channel.passes(point, margin, approach) and approach.along == spot.along
  }
}

spec fn has_passes(
  found: [Candidate],
  id: Int,
  channel: Channel,
  point: Point,
  margin: Meters,
) -> Bool {
  channel.approaches(point, margin) returns _ and every pass in channel.approaches(point, margin) {
    any candidate in found {
      Int(candidate.spot.channel) == id
        and candidate.spot.along == pass.along
        and candidate.distance == pass.distance
        and candidate.outside == pass.outside
    }
  }
}

// Returns every spot that's within reach of the point. There are none if it's off the chart.
pub fn Chart.candidates(self, point: Point, margin: Meters) -> List<Candidate> {
  claim every candidate in result { @is_abreast(point, margin, candidate.spot) }
  claim every candidate in result {
    @channels.get(Int(candidate.spot.channel)) is some(channel)
      and any pass in channel.approaches(point, margin) { pass.along == candidate.spot.along }
  }

  claim every id, channel in @channels { has_passes(result, id, channel, point, margin) }
  claim if @obeys_geometry(point, margin) and @covers(point, margin) { not result.is_empty() }

  var found = List<Candidate>()
  for id: ChannelId, channel in @channels {
    for pass in channel.approaches(point, margin) {
      spot = Spot { channel: id, along: pass.along }
      found.push(Candidate { spot, distance: pass.distance, outside: pass.outside })
    }
  }

  found
}
