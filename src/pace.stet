// The boat's recent speed in one direction, and the arrival times that follow from it.
import time

// "Recent" is measured in time spent traveling in that direction, so a pace is still there when
// the boat next turns that way.
const window = 30m

pub data Sample { meters: Size, time: Duration } where meters > 0 and time > 0s

pub type Pace { samples: List<Sample> = [] }

pub fn Pace.new() -> Pace { Pace {} }

fn Pace.total_ms(self) -> Int { @samples.sum(sample => sample.time.ms()) }

// The newest sample is this one, and the rest are the latest of the earlier pace's.
pub spec fn Pace.adds_to(self, earlier: Pace, meters: Int, elapsed: Duration) -> Bool {
  newest = @samples.last() else return false
  kept = @samples.size - 1
  newest.meters == meters
    and newest.time == elapsed
    and kept <= earlier.samples.size
    and @samples[..kept] == earlier.samples[earlier.samples.size - kept..]
}

// Keeps the latest samples that fit in the window, and always the very latest. So one that spans
// a night with the receiver off counts only until the next.
pub fn Pace.record(edit self, sample: Sample) {
  claim @adds_to(old self, sample.meters, sample.time)

  // It keeps as many as fit in 30 minutes.
  claim @samples.size == 1 or @samples.sum(kept => kept.time.ms()) <= 1_800_000
  claim if (old @samples).get(old @samples.size - @samples.size) is some(dropped) {
    dropped.time.ms() + @samples.sum(kept => kept.time.ms()) > 1_800_000
  }

  @samples.push(sample)
  while @samples.size > 1 and @total_ms() > window.ms() { _ = @samples.remove(0) }
}

// A speed, as the meters that are covered in some milliseconds.
pub data Rate { meters: Size, ms: Size } where meters > 0

// It's none if there's no pace yet.
pub fn Pace.rate(self) -> Rate? {
  claim match result {
    some(rate) => rate.meters == @samples.sum(sample => sample.meters)
      and rate.ms == @samples.sum(sample => sample.time.ms())
    none => @samples.is_empty()
  }

  if @samples.is_empty() { return none }
  Rate { meters: @samples.sum(sample => sample.meters), ms: @total_ms() }
}

pub fn Rate.time_for(self, distance: Size) -> Duration? {
  Duration.from_ms(try @ms.mul_div(distance, @meters, :half_even))
}

pub proof fn further_takes_longer(rate: Rate, near: Size, far: Size) {
  require near <= far
  claim if rate.time_for(far) is some(long) {
    rate.time_for(near) is some(short) and 0s <= short <= long
  }

  mul_monotonic(near, far, rate.ms)
}

// Rounds an arrival up to a whole minute. It's none after the year 9999, which can't be written.
pub fn as_written(due: Moment) -> Moment? {
  arrival = due.round_up(1m)
  if arrival.ms() > time.max_millis { none } else { arrival }
}

// The arrival is the distance over the samples' speed, give or take a millisecond, and up to a
// minute more. There's none only with no samples, or at the end of the calendar.
pub spec fn Pace.predicts(self, now: Moment, distance: Int, arrival: Moment?) -> Bool {
  meters = @samples.sum(sample => sample.meters)
  if meters <= 0 { return arrival is none }
  due = now.ms() + @samples.sum(sample => sample.time.ms()) * distance / meters
  match arrival {
    some(moment) => due <= moment.ms() <= due + 60_001
    none => due + 60_001 > time.max_millis
  }
}

// Returns when the boat would have covered the distance, as it's written. It's none if there's no
// pace yet.
pub fn Pace.arrival(self, now: Moment, distance: Size) -> Moment? {
  claim if result is some(arrival) { arrival >= now }
  claim @predicts(now, distance, result)

  rate = try @rate()
  as_written(now + try rate.time_for(distance))
}
