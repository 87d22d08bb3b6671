// The network of channels, the junctions that connect them and the landings on their banks.
import ./channels { Channel, Meters }
import ./geo { Point }

pub type ChannelId = index of Chart.channels

// A position on the network. All of the water abreast of it, from bank to bank, is the same spot.
pub data Spot { channel: ChannelId, along: Size }

pub type Direction = upstream | downstream

pub data Landing { name: Text, along: Size }

pub type Chart {
  pub readonly channels: List<Channel> = [],
  lower_ends: Map<ChannelId, Size> = Map(),       // the river distance at which each channel starts
  junctions: Map<ChannelId, List<Size>> = Map(),  // how far along each channel they are, in order
  crossings: Map<Spot, List<Spot>> = Map(),       // the other sides of the junctions at each spot
  landings: Map<ChannelId, List<Landing>> = Map(),
}

pub fn Chart.new() -> Chart { Chart {} }

pub fn Chart.add_channel(edit self, take channel: Channel, lower_end: Size) -> ChannelId {
  @channels.push(channel)
  id = ChannelId.at(@channels, @channels.size - 1)
  @lower_ends[id] = lower_end
  id
}

// Connects two channels. The two spots count as one place, so crossing takes no distance.
pub fn Chart.add_junction(edit self, one: Spot, other: Spot) {
  for (here, there) in [(one, other), (other, one)] {
    @crossings.get_or_insert(here, []).push(there)
    edit alongs = @junctions.get_or_insert(here.channel, [])
    if not alongs.has(here.along) {
      alongs.insert(alongs.partition_point(along => along < here.along), here.along)
    }
  }
}

pub spec fn Chart.has_junction(self, one: Spot, other: Spot) -> Bool {
  @crossings.get(one) is some(others) and others.has(other)
}

pub fn Chart.crossings_from(self, spot: Spot) -> [Spot] { @crossings.get(spot) else [] }

// Returns the nearest junction on the spot's channel that's strictly ahead of it.
pub fn Chart.next_junction(self, spot: Spot, direction: Direction) -> Spot? {
  alongs = try @junctions.get(spot.channel)
  index = match direction {
    :upstream => alongs.partition_point(along => along <= spot.along)
    :downstream => alongs.partition_point(along => along < spot.along) - 1
  }

  Spot { ..spot, along: try alongs.get(index) }
}

pub fn Chart.add_landing(edit self, name: Str, spot: Spot) {
  @landings.get_or_insert(spot.channel, []).push(Landing { name, along: spot.along })
}

pub fn Chart.landings_on(self, channel: ChannelId) -> [Landing] { @landings.get(channel) else [] }

pub fn Chart.find_channel(self, name: Str) -> ChannelId? {
  ChannelId.at(@channels, try @channels.find_where(channel => channel.name == name))
}

// The spot's river kilometer, in meters.
pub fn Chart.river_distance(self, spot: Spot) -> Size {
  (@lower_ends.get(spot.channel) else panic("every channel has a lower end")) + spot.along
}

// A spot at which a fix may have been taken, and how far the fix is outside that channel's water.
pub data Candidate { spot: Spot, outside: Size }

// Returns every spot that's within reach of the point. There are none if it's off the chart.
pub fn Chart.candidates(self, point: Point, margin: Meters) -> List<Candidate> {
  var found = List<Candidate>()
  for id: ChannelId, channel in @channels {
    for pass in channel.approaches(point, margin) {
      found.push(Candidate { spot: Spot { channel: id, along: pass.along }, outside: pass.outside })
    }
  }

  found
}
