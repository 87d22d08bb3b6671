// The network of channels.
import ./channels { Channel, Meters }
import ./geo { Point }

pub type ChannelId = index of Chart.channels

// A position on the network. All of the water abreast of it, from bank to bank, is the same spot.
pub data Spot { channel: ChannelId, along: Size }

pub type Chart {
  pub readonly channels: List<Channel> = [],
  lower_ends: Map<ChannelId, Size> = Map(),  // the river distance at which each channel starts
}

pub fn Chart.new() -> Chart { Chart {} }

pub fn Chart.add_channel(edit self, take channel: Channel, lower_end: Size) -> ChannelId {
  @channels.push(channel)
  id = ChannelId.at(@channels, @channels.size - 1)
  @lower_ends[id] = lower_end
  id
}

pub fn Chart.find_channel(self, name: Str) -> ChannelId? {
  ChannelId.at(@channels, try @channels.find_where(channel => channel.name == name))
}

// The spot's river kilometer, in meters.
pub fn Chart.river_distance(self, spot: Spot) -> Int {
  (@lower_ends.get(spot.channel) else panic("every channel has a lower end")) + spot.along
}

// A spot at which a fix may have been taken, and how far the fix is outside that channel's water.
pub data Candidate { spot: Spot, outside: Size }

// Returns every spot that's within reach of the point. There are none if it's off the chart.
pub fn Chart.candidates(self, point: Point, margin: Meters) -> List<Candidate> {
  var found = List<Candidate>()
  for id: ChannelId, channel in @channels {
    for pass in channel.approaches(point, margin) {
      found.push(Candidate { spot: Spot { channel: id, along: pass.along }, outside: pass.outside })
    }
  }

  found
}
