// Which way the boat is going and how fast, judged by its stretches of travel.
import ./charts { Chart, Direction }
import ./fixes { Fix }
import ./geo { whole_meters }
import ./lateness { is_late }
import ./pace { Pace, Rate, Sample }
import ./passages
import ./positions { Rules }
import ./routes { Route, last_direction, water_along, water_going }
import ./steps { Step }
import ./stretches { Stretch, is_roundabout, min_stretch, min_stretch_time, stop_time }

part specs/progress, proofs/progress

pub type Progress {
  pub readonly heading: Direction? = none,  // It's kept while the boat is stopped.
  pub readonly is_stopped: Bool = false,
  stretch: Stretch? = none,
  upstream: Pace = Pace(),
  downstream: Pace = Pace(),

  // The heading's pace as it was before the last stretch, if that counted. It's kept whole, since
  // the stretch may have pushed older samples out.
  earlier_pace: Pace? = none,

  // Both paces as they were before the boat's latest travel, however many fixes ago that ended.
  before_travel: ProofOnly<Paces> = proof_only(Paces { upstream: Pace(), downstream: Pace() }),
}
  claim if @is_stopped { @earlier_pace is none }

  // A stopped boat's paces have nothing of the stop, or of the stretch that ran into it.
  claim if @is_stopped { @paces() == @before_travel }
  claim match (@earlier_pace, @heading) {
    (none, _) => @before_travel == @paces()
    (some(upstream), some(:upstream)) => @before_travel == Paces { ..@paces(), upstream }
    (some(downstream), some(:downstream)) => @before_travel == Paces { ..@paces(), downstream }
    (some(_), none) => false
  }

pub fn Progress.new() -> Progress { Progress {} }

fn Progress.pace(self, direction: Direction) -> edit Pace {
  if direction == :upstream { @upstream } else { @downstream }
}

pub fn Progress.rate(self, direction: Direction) -> Rate? { @pace(direction).rate() }

// The direction that the boat's line gives, unless that's `stopped` or a dash.
pub fn Progress.going(self) -> Direction? {
  if @is_stopped { none } else { @heading }
}

fn direction_of(climb: Int) -> Direction {
  if climb > 0 { :upstream } else { :downstream }
}

// Returns the new direction if the route turns at a junction, as from down one river to up another.
// A shorter last run may only mean that the boat cut the corner.
fn turn_on(chart: Chart, route: Route) -> Direction? {
  claim if result is not none {
    result == last_direction(route.stops)
      and water_going(route.stops, :upstream) > 0
      and water_going(route.stops, :downstream) > 0
  }

  [_, .., last] = route.runs() else return none
  corner = chart.channels[route.end().channel].width / 2 + min_stretch
  if last.abs() > corner { direction_of(last) } else { none }
}

// The boat may have tied up at any time in the last stretch, so that no longer counts.
fn Progress.take_back_stretch(edit self) {
  if @earlier_pace.take() is some(earlier) and @heading is some(heading) {
    @pace(heading) = earlier
  }
}

// Leaves out the last stretch and the one that the boat is making, for when later fixes suggest
// that they hold part of a stop, or a wrong time.
pub fn Progress.discount(edit self) {
  claim @paces() == old @before_travel and @before_travel == old @before_travel
  claim @heading == old @heading and @is_stopped == old @is_stopped
  claim @stretch == (old @stretch).map(stretch => Stretch { ..stretch, flaw: :discounted })

  @take_back_stretch()
  if edit @stretch is some(stretch) { stretch.flaw = :discounted }
}

// Returns the stretch to carry on with, which is a new one if this fix ends it.
fn Progress.judge(edit self, rules: Rules, stretch: Stretch, fix: Fix) -> Stretch {
  moved = stretch.moved(fix)
  if moved < min_stretch and fix.time - stretch.last_move.time < stop_time { return stretch }

  has_climbed = moved >= min_stretch and stretch.climb.abs() >= min_stretch
  if not stretch.is_under_way(fix, stretch.climb.abs()) {
    @take_back_stretch()
    if has_climbed { @heading = direction_of(stretch.climb) }
    @is_stopped = true
    return Stretch(fix)
  }

  if not has_climbed or fix.time - stretch.start.time < min_stretch_time {
    return Stretch { ..stretch, last_move: fix }
  }

  // A stretch in which the boat set off or turned around doesn't show its speed under way.
  direction = direction_of(stretch.climb)
  @before_travel = proof_only(@paces())
  if not @is_stopped and (@heading else direction) == direction and stretch.shows_pace(rules, fix) {
    @earlier_pace = @pace(direction)
    @pace(direction)
      .record(Sample { meters: stretch.climb.abs(), time: fix.time - stretch.start.time })
  } else {
    @earlier_pace = none
  }

  @heading = direction
  @is_stopped = false
  Stretch(fix)
}

pub fn Progress.follow(edit self, chart: Chart, rules: Rules, step: Step) {
  spec movement = (old self).movement(chart, step)

  // A stretch adds up the routes since the fix at which it started. Travel or a stop ends it.
  // A fix that's off the chart only marks it, and a late one doesn't even do that.
  claim match (step.outcome, movement) {
    (:placed(fix, _), some(made)) if not made.is_travel() and not made.is_idle() => {
      @stretch is some(stretch) and carries_on(stretch, old @stretch, made, fix)
    }
    (:placed(fix, _), _) => @stretch == Stretch(fix)
    (:off_chart(fix), _)
        if step.before is some(last) and not (0s < last.fix.time - fix.time <= 168h) => {
      identical(self, Progress { ..old self, stretch: @stretch })
        and @stretch == (old @stretch).map(stretch => Stretch { ..stretch, flaw: :left_chart })
    }
    else => identical(self, old self)
  }

  // Under way, the heading is the way that the boat last traveled.
  claim if movement is some(made) and made.is_travel() {
    @heading is some(heading) and made.shows(heading)
  } else {
    @is_stopped or @heading == old @heading
  }

  // Under way, a pace takes in each plain stretch in its own direction, unless the boat set off or
  // turned around in it. Nothing else changes it.
  claim @is_stopped or every direction: Direction {
    (now, was) = (@pace(direction), (old self).pace(direction))
    was_under_way = not old @is_stopped and (old @heading is none or old @heading == direction)
    if was_under_way and movement is some(made) and made.is_plain(rules, direction) {
      now.adds_to(was, direction.gain(0, made.climb), made.time)
    } else {
      now == was
    }
  }

  // A route with 100 m in one direction adds nothing to the pace in the other.
  // - A stretch that has got 100 m without ending is left out. It did that in under 30 seconds, or
  //   without moving over the ground, so going back is taken for jitter, and is subtracted.
  claim if step.outcome is :placed(_, route)
      and not @is_stopped
      and ((old @stretch)?.climb else 0).abs() < 100 {
    (water_going(route.stops, :upstream) < 100 or @downstream == old @downstream)
      and (water_going(route.stops, :downstream) < 100 or @upstream == old @upstream)
  }

  // This is what a stop goes back to, by the claim on Progress.
  claim @before_travel
    == if not @is_stopped and movement is some(made) and made.is_travel() {
      (old self).paces()
    } else {
      old @before_travel
    }

  // The boat shows as stopped from when it's seen to be idle until it has traveled again.
  claim @is_stopped == match movement {
    some(made) => made.is_idle() or (old @is_stopped and not made.is_travel())
    none => old @is_stopped
  }

  // Whatever its route, a boat that lies still neither turns nor sets off, and one that makes under
  // 1.2 km/h by every measure has stopped. That's a meter in three seconds.
  claim if movement is some(made) and made.moved < 100 {
    @heading == old @heading and @is_stopped == (old @is_stopped or made.waited >= 5m)
  }

  claim if movement is some(made) and made.waited >= 5m {
    @is_stopped or made.waited.ms() <= 3000 * max(max(made.moved, made.climb.abs()), made.water)
  }

  // Only travel in a direction, or the stop that ends it, changes that direction's pace.
  claim every direction: Direction {
    @pace(direction) == (old self).pace(direction)
      or @is_going(direction)
      or (@is_stopped and (old self).is_going(direction))
  }

  if step.outcome is :off_chart(fix)
      and step.before is some(last)
      and not is_late(fix, last.fix.time) {
    if edit @stretch is some(stretch) { stretch.flaw = :left_chart }
  }

  :placed(fix, route) = step.outcome else return
  previous = replace(edit @stretch, Stretch(fix))
  (some(stretch), some(before)) = (previous, step.before) else return

  // A clock that has gone back says nothing about the boat, so the stretch starts again.
  if fix.time < before.fix.time { return }

  if passages.is_passage(chart, route) {
    headway = passages.headway(chart, route, before.fix.place.point(), fix.place.point())
    next = @judge(rules, stretch.passed_over(headway), fix)
    @stretch = next
    return
  }

  if turn_on(chart, route) is some(direction) and stretch.is_under_way(fix, route.length()) {
    @before_travel = proof_only(@paces())
    @heading = direction
    @is_stopped = false
    @earlier_pace = none
    return
  }

  next = @judge(rules, stretch.extended(chart, route), fix)
  @stretch = next
}

// Estimates when the boat will be this much further on. Nobody knows when a stopped one will leave.
pub fn Progress.arrival(self, now: Moment, distance: Size) -> Moment? {
  claim if result is some(arrival) { arrival >= now }
  claim if @heading is some(heading) and not @is_stopped {
    @pace(heading).predicts(now, distance, result)
  } else {
    result is none
  }

  if @is_stopped { return none }
  match try @heading {
    :upstream => @upstream.arrival(now, distance)
    :downstream => @downstream.arrival(now, distance)
  }
}
