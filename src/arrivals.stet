// Estimates when the boat will reach its next call and its destination.
import time
import ./charts { Chart, Direction, Spot }
import ./distances { Distance, Guide }
import ./pace { Rate }
import ./plans { Call, Plan }
import ./progress { Progress }

pub data Estimate { distance: Int, arrival: Moment? }
pub data Outlook { next: Estimate, destination: Estimate }

// The speed to expect in each direction, if one is known.
pub data Rates { upstream: Rate?, downstream: Rate? }

fn planned_rate(speed: Size?) -> Rate? { Rate { meters: try speed * 1000, ms: 3_600_000 } }

// A planned speed stands in only while that pace is missing.
spec fn is_expected(rate: Rate?, measured: Rate?, planned: Int?) -> Bool {
  if measured is not none { return rate == measured }
  speed = planned else return rate is none
  rate is some(known) and known.meters * 3600 == known.ms * speed
}

pub fn Rates.new(progress: Progress, plan: Plan) -> Rates {
  claim is_expected(result.upstream, progress.rate(:upstream), plan.upstream)
  claim is_expected(result.downstream, progress.rate(:downstream), plan.downstream)

  Rates {
    upstream: progress.rate(:upstream) else planned_rate(plan.upstream),
    downstream: progress.rate(:downstream) else planned_rate(plan.downstream),
  }
}

fn time_for(rate: Rate?, meters: Size) -> Duration? {
  if meters == 0 { 0s } else { (try rate).time_for(meters) }
}

spec fn ms_for(rate: Rate?, meters: Int) -> Int? {
  if meters == 0 { return 0 }
  known = try rate
  known.ms * meters / known.meters
}

// The arrival is each direction's meters over its speed, give or take a millisecond, and up to a
// minute more. There's none only if it needs a speed that isn't known, or at the calendar's end.
spec fn Rates.predicts(self, leaving: Moment, distance: Distance, arrival: Moment?) -> Bool {
  (some(up), some(down)) = (
    ms_for(@upstream, distance.upstream),
    ms_for(@downstream, distance.downstream),
  ) else return arrival is none
  due = leaving.ms() + up + down
  match arrival {
    some(moment) => due <= moment.ms() <= due + 60_002
    none => due + 60_002 > time.max_millis
  }
}

// The boat could make the arrival at these speeds, if it left now and stopped nowhere.
spec fn Rates.can_make(self, now: Moment, distance: Distance, arrival: Moment?) -> Bool {
  moment = arrival else return true
  ms_for(@upstream, distance.upstream) is some(up)
    and ms_for(@downstream, distance.downstream) is some(down)
    and moment.ms() >= now.ms() + up + down
}

fn Rates.travel_time(self, distance: Distance) -> Duration? {
  up = try time_for(@upstream, distance.upstream)
  down = try time_for(@downstream, distance.downstream)
  up + down
}

fn Rates.arrival(self, leaving: Moment, distance: Distance) -> Moment? {
  claim @predicts(leaving, distance, result)
  claim if result is some(arrival) { arrival >= leaving }

  pace.as_written(leaving + try @travel_time(distance))
}

// The same, where sailing times may have moved the departure from `by_stays` to `leaving`. They
// never fill a dash, so there's none if the stays alone would put it past the end of the calendar.
fn Rates.rescheduled_arrival(
  self,
  by_stays: Moment,
  leaving: Moment,
  distance: Distance,
) -> Moment? {
  claim result
    == if @arrival(by_stays, distance) is none { none } else { @arrival(leaving, distance) }

  travel = try @travel_time(distance)
  if pace.as_written(by_stays + travel) is none { return none }
  pace.as_written(leaving + travel)
}

proof fn further_is_later(
  rates: Rates,
  early: Moment,
  late: Moment,
  near: Distance,
  far: Distance,
) {
  require early <= late, near.upstream <= far.upstream, near.downstream <= far.downstream
  claim if rates.arrival(late, far) is some(last) {
    rates.arrival(early, near) is some(first) and first <= last
  }

  if rates.upstream is some(rate) { pace.further_takes_longer(rate, near.upstream, far.upstream) }
  if rates.downstream is some(rate) {
    pace.further_takes_longer(rate, near.downstream, far.downstream)
  }
}

// What decides when the boat leaves its position.
pub data Departure {
  now: Moment,
  after_stay: Moment,  // when it would leave with no sailing time
  sailing: Moment?,    // that of the call last made, while the boat is at it
} where now <= after_stay

fn Departure.time(self) -> Moment {
  // The boat leaves at its sailing time, or at once if that has passed.
  claim result == match @sailing {
    none => @after_stay
    some(posted) if posted < @now => @now
    some(posted) => posted
  }

  if @sailing is some(posted) { max(posted, @now) } else { @after_stay }
}

// A call's sailing time, and the part of the trip that comes after it.
data Sailing {
  time: Moment,
  onward: Distance,  // from that call to the destination
  kept_stays: Size,  // minutes at those of the calls between that have no sailing time
}

// The arrival at the destination, if the boat sails on time and waits for no later sailing time.
fn Sailing.arrival(self, rates: Rates) -> Moment? {
  rates.arrival(@time + 1m * @kept_stays, @onward)
}

spec fn Sailing.is_from(self, calls: [Call], index: Int) -> Bool {
  0 <= index < calls.size - 1
    and calls[index].sailing == @time
    and @onward.upstream == calls[index + 1..].sum(call => call.distance.upstream)
    and @onward.downstream == calls[index + 1..].sum(call => call.distance.downstream)
    and @kept_stays == kept_stays_at(calls[index + 1..calls.size - 1])
}

spec fn kept_stays_at(calls: [Call]) -> Int {
  calls.sum(call => if call.sailing is none { call.stay } else { 0 })
}

// They're just the sailing times of the calls before the destination, from `first` on.
spec fn are_sailings(sailings: [Sailing], calls: [Call], first: Int) -> Bool {
  (every sailing in sailings {
    any index in first..calls.size - 1 { sailing.is_from(calls, index) }
  })
    and every index in first..calls.size - 1 {
      calls.get(index)?.sailing is none or any sailing in sailings { sailing.is_from(calls, index) }
    }
}

// No sailing time gives a later arrival than the one that's chosen. A dash counts as the latest.
spec fn is_binding(chosen: Sailing?, sailings: [Sailing], rates: Rates) -> Bool {
  binding = chosen else return sailings.is_empty()
  sailings.has(binding) and every sailing in sailings {
    if binding.arrival(rates) is some(latest) {
      sailing.arrival(rates) is some(arrival) and arrival <= latest
    }
  }
}

// Returns the sailing time that holds the boat back the most.
fn binding_sailing(sailings: [Sailing], rates: Rates) -> Sailing? {
  claim is_binding(result, sailings, rates)

  sailings.max_by(sailing => sailing.arrival(rates)?.micros() else Int.max_value())
}

// What's left of a trip. It's worked out for each call and each change of pace, and not each fix.
pub type Remainder {
  guide: Guide,        // to the next call
  onward: Distance,    // from there to the destination, by the calls between
  listed_stays: Size,  // minutes at the calls before the destination, as the file gives them
  kept_stays: Size,    // the same, without those that a sailing time takes the place of
  sailings: List<Sailing>,
  pub readonly rates: Rates,
  binding: Sailing?,
}
  claim if @sailings.is_empty() { @kept_stays == @listed_stays }
  claim is_binding(@binding, @sailings, @rates)

pub spec fn Remainder.is_for(self, calls: [Call]) -> Bool {
  not calls.is_empty()
    and @guide.goal == calls[0].landing.spot
    and @onward.upstream == calls[1..].sum(call => call.distance.upstream)
    and @onward.downstream == calls[1..].sum(call => call.distance.downstream)
    and @listed_stays == calls[..calls.size - 1].sum(call => call.stay)
    and @kept_stays == kept_stays_at(calls[..calls.size - 1])
    and are_sailings(@sailings, calls, 0)
}

// `calls` are those that remain.
pub fn Remainder.of(chart: Chart, calls: [Call], rates: Rates) -> Remainder? {
  claim if result is some(remainder) {
    remainder.is_for(calls) and remainder.rates == rates
  } else {
    calls.is_empty()
  }

  next = try calls.first()
  var onward = Distance {}, listed_stays: Size = 0, kept_stays: Size = 0, sailings = List<Sailing>()
  for index in reverse 0..calls.size - 1 {
    invariant onward.upstream == calls[index + 1..].sum(call => call.distance.upstream)
    invariant onward.downstream == calls[index + 1..].sum(call => call.distance.downstream)
    invariant listed_stays == calls[index..calls.size - 1].sum(call => call.stay)
    invariant kept_stays == kept_stays_at(calls[index..calls.size - 1])
    invariant are_sailings(sailings, calls, index)
    invariant if sailings.is_empty() { kept_stays == listed_stays }

    onward = onward.plus(calls[index + 1].distance)
    listed_stays += calls[index].stay
    match calls[index].sailing {
      some(posted) => sailings.push(Sailing { time: posted, onward, kept_stays })
      none => kept_stays += calls[index].stay
    }
  }

  guide = Guide(chart.junctions, next.landing.spot)
  binding = binding_sailing(sailings, rates)
  Remainder { guide, onward, listed_stays, kept_stays, sailings, rates, binding }
}

// A change of pace may change which sailing time binds. There may be hundreds of those, so they're
// only looked through when the pace changes.
pub fn Remainder.update_rates(edit self, rates: Rates) {
  claim identical(self, Remainder { ..old self, rates, binding: @binding })

  if rates == @rates { return }
  @rates = rates
  @binding = binding_sailing(@sailings, rates)
}

// Neither arrival is before this time, and the destination's is never before the next call's.
pub spec fn Outlook.is_in_order(self, earliest: Moment) -> Bool {
  (if @next.arrival is some(first) { first >= earliest })
    and if @destination.arrival is some(last) { @next.arrival is some(first) and first <= last }
}

// The arrival at the destination, if the boat is that far from the next call. It runs on from the
// last sailing time that the boat has to wait for, if there's one.
fn Remainder.last_arrival(self, departure: Departure, distance: Distance) -> Moment? {
  claim if result is some(last) {
    @rates.arrival(departure.time(), distance) is some(next) and next <= last
  }

  // Unless the stays alone give a dash, it's the latest of the arrival with no waiting, and those
  // from each of the sailing times.
  claim if @rates.arrival(departure.after_stay + 1m * @listed_stays, distance.plus(@onward))
      is none {
    result is none
  } else {
    match (@rates.arrival(departure.time() + 1m * @kept_stays, distance.plus(@onward)), result) {
      (some(soonest), some(last)) => soonest <= last
        and (every sailing in @sailings { sailing.arrival(@rates) is some(due) and due <= last })
        and (last == soonest or any sailing in @sailings { sailing.arrival(@rates) == last })
      (some(_), none) => any sailing in @sailings { sailing.arrival(@rates) is none }
      (none, _) => result is none
    }
  }

  // The stays are counted as if they all came before the travel.
  whole = distance.plus(@onward)
  by_stays = departure.after_stay + 1m * @listed_stays
  leaving = departure.time() + 1m * @kept_stays
  proof further_is_later(@rates, departure.time(), leaving, distance, whole)
  unhindered = try @rates.rescheduled_arrival(by_stays, leaving, whole)
  binding = @binding else return unhindered
  max(unhindered, try binding.arrival(@rates))
}

// `distance` is from the boat to the next call.
fn Remainder.outlook_by(self, distance: Distance, departure: Departure) -> Outlook {
  claim result.is_in_order(departure.now)
  claim result.next.distance == distance.length()
    and result.destination.distance == distance.length() + @onward.length()

  // Whatever the sailing times, no arrival is earlier than the boat could get there.
  claim @rates.can_make(departure.now, distance, result.next.arrival)
  claim @rates.can_make(departure.now, distance.plus(@onward), result.destination.arrival)

  // With no sailing time, the arrivals come from the travel and the stays alone.
  claim if departure.sailing is none and @sailings.is_empty() {
    @rates.predicts(departure.after_stay, distance, result.next.arrival)
      and @rates.predicts(
        departure.after_stay + 1m * @listed_stays,
        distance.plus(@onward),
        result.destination.arrival,
      )
  }

  // An arrival that would be a dash without the sailing times is still a dash.
  claim match @rates.arrival(departure.after_stay, distance) {
    none => result.next.arrival is none
    some(_) => @rates.predicts(departure.time(), distance, result.next.arrival)
  }

  claim match @rates.arrival(departure.after_stay + 1m * @listed_stays, distance.plus(@onward)) {
    none => result.destination.arrival is none
    some(_) => result.destination.arrival == @last_arrival(departure, distance)
  }

  whole = distance.plus(@onward)
  spec after_stays = departure.after_stay + 1m * @listed_stays
  proof further_is_later(@rates, departure.after_stay, after_stays, distance, whole)

  next = @rates.rescheduled_arrival(departure.after_stay, departure.time(), distance)
  Outlook {
    next: Estimate { distance: distance.length(), arrival: next },
    destination: Estimate { distance: whole.length(), arrival: @last_arrival(departure, distance) },
  }
}

// It's none if no water leads to the next call.
pub fn Remainder.outlook(
  self,
  chart: Chart,
  from: Spot,
  going: Direction?,
  departure: Departure,
) -> Outlook? {
  claim if result is some(outlook) { outlook.is_in_order(departure.now) }
  claim match (@guide.distance_from(chart.junctions, from, going), result) {
    (some(distance), some(outlook)) => outlook == @outlook_by(distance, departure)
    (none, none) => true
    else => false
  }

  @outlook_by(try @guide.distance_from(chart.junctions, from, going), departure)
}
