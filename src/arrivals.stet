// Estimates when the boat will reach its next call and its destination.
import time
import ./charts { Chart, Direction, Spot }
import ./pace { Rate }
import ./plans { Call, Plan }
import ./progress { Progress }
import ./ways { Guide, Way }

pub data Estimate { distance: Int, arrival: Moment? }
pub data Outlook { next: Estimate, destination: Estimate }

// The speed to expect in each direction, if one is known.
pub data Rates { upstream: Rate?, downstream: Rate? }

fn planned_rate(speed: Size?) -> Rate? { Rate { meters: try speed * 1000, ms: 3_600_000 } }

// A planned speed stands in only while that pace is missing.
spec fn is_expected(rate: Rate?, measured: Rate?, planned: Int?) -> Bool {
  if measured is not none { return rate == measured }
  speed = planned else return rate is none
  rate is some(known) and known.meters * 3600 == known.ms * speed
}

pub fn Rates.new(progress: Progress, plan: Plan) -> Rates {
  claim is_expected(result.upstream, progress.rate(:upstream), plan.upstream)
  claim is_expected(result.downstream, progress.rate(:downstream), plan.downstream)

  Rates {
    upstream: progress.rate(:upstream) else planned_rate(plan.upstream),
    downstream: progress.rate(:downstream) else planned_rate(plan.downstream),
  }
}

fn time_for(rate: Rate?, meters: Size) -> Duration? {
  if meters == 0 { 0s } else { (try rate).time_for(meters) }
}

spec fn ms_for(rate: Rate?, meters: Int) -> Int? {
  if meters == 0 { return 0 }
  known = try rate
  known.ms * meters / known.meters
}

// The arrival is each direction's meters over its speed, give or take a millisecond, and up to a
// minute more. There's none only if it needs a speed that isn't known, or at the calendar's end.
spec fn Rates.predicts(self, leaving: Moment, way: Way, arrival: Moment?) -> Bool {
  (some(up), some(down)) = (ms_for(@upstream, way.upstream), ms_for(@downstream, way.downstream))
    else return arrival is none
  due = leaving.ms() + up + down
  match arrival {
    some(moment) => due <= moment.ms() <= due + 60_002
    none => due + 60_002 > time.max_millis
  }
}

// The boat could make the arrival at these speeds, if it left now and stopped nowhere.
spec fn Rates.can_make(self, now: Moment, way: Way, arrival: Moment?) -> Bool {
  moment = arrival else return true
  ms_for(@upstream, way.upstream) is some(up)
    and ms_for(@downstream, way.downstream) is some(down)
    and moment.ms() >= now.ms() + up + down
}

fn Rates.arrival(self, leaving: Moment, way: Way) -> Moment? {
  claim @predicts(leaving, way, result)
  claim if result is some(arrival) { arrival >= leaving }

  up = try time_for(@upstream, way.upstream)
  down = try time_for(@downstream, way.downstream)
  pace.as_written(leaving + up + down)
}

proof fn further_is_later(rates: Rates, early: Moment, late: Moment, near: Way, far: Way) {
  require early <= late, near.upstream <= far.upstream, near.downstream <= far.downstream
  claim if rates.arrival(late, far) is some(last) {
    rates.arrival(early, near) is some(first) and first <= last
  }

  if rates.upstream is some(rate) { pace.further_takes_longer(rate, near.upstream, far.upstream) }
  if rates.downstream is some(rate) {
    pace.further_takes_longer(rate, near.downstream, far.downstream)
  }
}

// What decides when the boat leaves its position.
pub data Departure {
  now: Moment,
  after_stay: Moment,  // when it would leave with no sailing time
  sailing: Moment?,    // that of the call last made, while the boat is at it
} where now <= after_stay

// A sailing time holds even once it has passed, until it would put the next arrival in the past.
fn Departure.time(self, rates: Rates, way: Way) -> Moment {
  claim if rates.arrival(result, way) is some(arrival) { arrival >= @now }
  claim result == match @sailing {
    none => @after_stay
    some(posted) if rates.arrival(posted, way) is some(arrival) and arrival < @now => @now
    some(posted) => posted
  }

  sailing = @sailing else return @after_stay
  if rates.arrival(sailing, way) is some(arrival) and arrival < @now { @now } else { sailing }
}

// A call's sailing time, and the part of the trip that's counted from it.
data Sailing {
  time: Moment,
  onward: Way,  // from that call to the destination
  stays: Size,  // minutes at the calls between
}

// It's the last sailing time among the calls before the destination.
spec fn is_last_sailing(sailing: Sailing?, calls: [Call]) -> Bool {
  index = calls[..calls.size - 1].find_last_where(call => call.sailing is not none)
    else return sailing is none
  sailing is some(last)
    and calls[index].sailing == last.time
    and last.onward.upstream == calls[index + 1..].sum(call => call.way.upstream)
    and last.onward.downstream == calls[index + 1..].sum(call => call.way.downstream)
    and last.stays == calls[index + 1..calls.size - 1].sum(call => call.stay)
}

fn way_through(calls: [Call]) -> Way {
  Way {
    upstream: calls.sum(call => call.way.upstream),
    downstream: calls.sum(call => call.way.downstream),
  }
}

fn last_sailing(calls: [Call]) -> Sailing? {
  require not calls.is_empty()
  claim is_last_sailing(result, calls)

  index = try calls[..calls.size - 1].find_last_where(call => call.sailing is not none)
  Sailing {
    time: try calls[index].sailing,
    onward: way_through(calls[index + 1..]),
    stays: calls[index + 1..calls.size - 1].sum(call => call.stay),
  }
}

// What's left of a trip. It's worked out once for each call, and not for each fix.
pub type Remainder {
  guide: Guide,       // to the next call
  onward: Way,        // from there to the destination, by the calls between
  stays: Size,        // minutes at the calls before the destination
  plain_stays: Size,  // the same, at just those that have no sailing time
  sailing: Sailing?,  // the last, if there are several
}
  claim if @sailing is none { @plain_stays == @stays }

pub spec fn Remainder.is_for(self, calls: [Call]) -> Bool {
  not calls.is_empty()
    and @guide.goal == calls[0].spot
    and @onward.upstream == calls[1..].sum(call => call.way.upstream)
    and @onward.downstream == calls[1..].sum(call => call.way.downstream)
    and @stays == calls[..calls.size - 1].sum(call => call.stay)
    and @plain_stays
      == calls[..calls.size - 1].sum(call => if call.sailing is none { call.stay } else { 0 })
    and is_last_sailing(@sailing, calls)
}

// `calls` are those that remain.
pub fn Remainder.of(chart: Chart, calls: [Call]) -> Remainder? {
  claim if result is some(remainder) { remainder.is_for(calls) } else { calls.is_empty() }

  next = try calls.first()
  Remainder {
    guide: Guide(chart.junctions, next.spot),
    onward: way_through(calls[1..]),
    stays: calls[..calls.size - 1].sum(call => call.stay),
    plain_stays: calls[..calls.size - 1].sum(call => if call.sailing is none {
      call.stay
    } else {
      0
    }),
    sailing: last_sailing(calls),
  }
}

// Neither arrival is before this time, and the destination's is never before the next call's.
pub spec fn Outlook.is_in_order(self, earliest: Moment) -> Bool {
  (if @next.arrival is some(first) { first >= earliest })
    and if @destination.arrival is some(last) { @next.arrival is some(first) and first <= last }
}

// The arrival at the destination, if the boat leaves then and takes that way to the next call.
fn Remainder.last_arrival(self, rates: Rates, leaving: Moment, way: Way) -> Moment? {
  claim if result is some(last) { rates.arrival(leaving, way) is some(next) and next <= last }

  // It's counted from the last sailing time, unless that would put it before the next call.
  claim if @sailing is some(sailing) and rates.arrival(leaving, way) is some(next) {
    posted = sailing.time + 1m * sailing.stays
    if rates.arrival(posted, sailing.onward) is some(last) and last < next {
      rates.predicts(leaving + 1m * @plain_stays, way.plus(@onward), result)
    } else {
      rates.predicts(posted, sailing.onward, result)
    }
  }

  if @sailing is some(sailing) {
    next = try rates.arrival(leaving, way)
    last = try rates.arrival(sailing.time + 1m * sailing.stays, sailing.onward)
    if last >= next { return last }
  }

  // Any sailing times will all have passed before the next call, so the boat waits for none.
  (after_stays, whole_way) = (leaving + 1m * @plain_stays, way.plus(@onward))
  proof further_is_later(rates, leaving, after_stays, way, whole_way)
  rates.arrival(after_stays, whole_way)
}

// `way` leads from the boat to the next call.
fn Remainder.outlook_by(self, way: Way, departure: Departure, rates: Rates) -> Outlook {
  claim result.is_in_order(departure.now)
  claim result.next.distance == way.length()
    and result.destination.distance == way.length() + @onward.length()

  // Whatever the sailing times, no arrival is earlier than the boat could get there.
  claim rates.can_make(departure.now, way, result.next.arrival)
  claim rates.can_make(departure.now, way.plus(@onward), result.destination.arrival)

  // With no sailing time, the arrivals come from the travel and the stays alone.
  claim if departure.sailing is none and @sailing is none {
    rates.predicts(departure.after_stay, way, result.next.arrival)
      and rates.predicts(
        departure.after_stay + 1m * @stays,
        way.plus(@onward),
        result.destination.arrival,
      )
  }

  // An arrival that would be a dash without the sailing times is still a dash.
  claim match rates.arrival(departure.after_stay, way) {
    none => result.next.arrival is none
    some(_) => rates.predicts(departure.time(rates, way), way, result.next.arrival)
  }

  claim match rates.arrival(departure.after_stay + 1m * @stays, way.plus(@onward)) {
    none => result.destination.arrival is none
    some(_) => result.destination.arrival == @last_arrival(rates, departure.time(rates, way), way)
  }

  (leaving, whole_way) = (departure.time(rates, way), way.plus(@onward))
  after_stays = departure.after_stay + 1m * @stays
  proof further_is_later(rates, departure.after_stay, after_stays, way, whole_way)

  has_next = rates.arrival(departure.after_stay, way) is not none
  has_last = rates.arrival(after_stays, whole_way) is not none
  next = if has_next { rates.arrival(leaving, way) } else { none }
  last = if has_last { @last_arrival(rates, leaving, way) } else { none }
  Outlook {
    next: Estimate { distance: way.length(), arrival: next },
    destination: Estimate { distance: whole_way.length(), arrival: last },
  }
}

// It's none if no water leads to the next call.
pub fn Remainder.outlook(
  self,
  chart: Chart,
  from: Spot,
  going: Direction?,
  departure: Departure,
  rates: Rates,
) -> Outlook? {
  claim if result is some(outlook) { outlook.is_in_order(departure.now) }
  claim match (@guide.way_from(chart.junctions, from, going), result) {
    (some(way), some(outlook)) => outlook == @outlook_by(way, departure, rates)
    (none, none) => true
    else => false
  }

  @outlook_by(try @guide.way_from(chart.junctions, from, going), departure, rates)
}
