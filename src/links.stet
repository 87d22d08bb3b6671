// The places at which a route may change channel. A link joins two spots on different channels.
import ./charts { ChannelId, Direction, Spot }

pub type Links {
  alongs: Map<ChannelId, List<Size>> = Map(),  // how far along each channel they are, in order
  crossings: Map<Spot, List<Spot>> = Map(),    // the other sides of the links at each spot
  basins: Map<ChannelId, ChannelId> = Map(),
}
  claim every spot, others in @crossings {
    every other in others { @basin(other.channel) == @basin(spot.channel) }
  }
  claim every _, alongs in @alongs { is_in_order(alongs) }
  claim every spot, _ in @crossings {
    @alongs.get(spot.channel) is some(alongs) and alongs.has(spot.along)
  }
  claim every spot, others in @crossings {
    every other in others { other.channel != spot.channel }
  }

spec fn is_in_order(alongs: [Size]) -> Bool {
  every later in 0..alongs.size {
    every earlier in 0..later { alongs[earlier] <= alongs[later] }
  }
}

pub fn Links.new() -> Links { Links {} }

// One channel stands for all of those that are linked to it, by however long a way.
pub fn Links.basin(self, channel: ChannelId) -> ChannelId { @basins.get(channel) else channel }

// Connects two channels. The two spots count as one place, so crossing takes no distance.
pub fn Links.add(edit self, one: Spot, other: Spot) {
  require one.channel != other.channel
  claim every from: Spot {
    every to: Spot {
      @has(from, to)
        == ((old self).has(from, to)
          or (from == one and to == other)
          or (from == other and to == one))
    }
  }

  @merge_basins(one.channel, other.channel)
  @add_crossing(one, other)
  @add_crossing(other, one)
}

fn Links.merge_basins(edit self, one: ChannelId, other: ChannelId) {
  claim @basin(one) == @basin(other)

  (lost, kept) = (@basin(one), @basin(other))
  if lost == kept { return }
  _ = @basins.get_or_insert(lost, lost)
  for _, edit basin in @basins {
    if basin == lost { basin = kept }
  }
}

fn Links.add_crossing(edit self, here: Spot, there: Spot) {
  require here.channel != there.channel
  proved require @basin(here.channel) == @basin(there.channel)

  @crossings.get_or_insert(here, []).push(there)
  add_in_order(edit @alongs.get_or_insert(here.channel, []), here.along)
}

fn add_in_order(edit alongs: List<Size>, added: Size) {
  claim if is_in_order(old alongs) { is_in_order(alongs) }
  claim alongs.has(added) and every along in old alongs { alongs.has(along) }

  index = alongs.partition_point(along => along < added)
  if alongs.get(index) != added { alongs.insert(index, added) }
}

pub spec fn Links.has(self, one: Spot, other: Spot) -> Bool {
  @crossings.get(one) is some(others) and others.has(other)
}

pub spec fn Links.is_linked(self, spot: Spot) -> Bool { @crossings.has(spot) }

pub fn Links.crossings_from(self, spot: Spot) -> [Spot] { @crossings.get(spot) else [] }

// Returns the nearest link on the spot's channel that's strictly ahead of it.
pub fn Links.next(self, spot: Spot, direction: Direction) -> Spot? {
  claim if result is some(next) {
    next.channel == spot.channel and direction.gain(spot.along, next.along) > 0
  }

  // It never passes over a link.
  claim every other: Spot {
    if @is_linked(other)
        and other.channel == spot.channel
        and direction.gain(spot.along, other.along) > 0 {
      result is some(next) and direction.gain(next.along, other.along) >= 0
    }
  }

  alongs = try @alongs.get(spot.channel)
  index = match direction {
    :upstream => alongs.partition_point(along => along <= spot.along)
    :downstream => alongs.partition_point(along => along < spot.along) - 1
  }

  Spot { ..spot, along: try alongs.get(index) }
}
