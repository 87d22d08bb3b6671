// Keeps track of which of a plan's calls the boat has made, and looks ahead to the rest.
import ./arrivals { Departure, Outlook, Rates, Remainder }
import ./charts { Chart }
import ./fixes { Fix }
import ./lateness { is_late }
import ./plans { Plan }
import ./positions { Position, Rules }
import ./progress { Progress }
import ./routes { Route }
import ./steps { Step }

// A fix that's further than this ahead of the next may have a wrong date.
const max_lead = 12h

pub type Trip {
  pub readonly plan: Plan,
  pub readonly done: Size = 0,                    // how many calls have been made or dropped
  pub readonly made_at: Moment = Moment.epoch(),  // when the last of those was made
  pub readonly on_time: Position? = none,         // the last position that wasn't late
  pub readonly was_under_way: Bool = false,       // Its line said `upstream` or `downstream`.
  remainder: Remainder?,

  // These are for when the date of `on_time` turns out to be wrong.
  earlier: Position? = none,     // the one on time before it, with its own date put right
  has_begun_stay: Bool = false,  // It made a call.
}
  claim @done <= @plan.calls.size and match @remainder {
    some(remainder) => remainder.is_for(@plan.calls[@done..])
    none => @done == @plan.calls.size
  }

pub fn Trip.new(chart: Chart, take plan: Plan) -> Trip {
  claim identical(result.plan, old plan) and result.done == 0

  Trip { remainder: Remainder.of(chart, plan.calls), plan }
}

// The fix shows that the last placed one, which is `before`, had a wrong date.
fn Trip.is_misdated(self, before: Position?, fix: Fix) -> Bool {
  claim result
    == (before is some(last)
      and @on_time == last
      and last.fix.time - fix.time > 12h
      and not (@earlier is some(other) and 0s < other.fix.time - fix.time <= 168h))

  last = @on_time else return false
  if @earlier is some(earlier) and is_late(fix, earlier) { return false }
  before == last and last.fix.time - fix.time > max_lead
}

// The step's position, unless its fix is late or isn't placed.
fn Trip.timely(self, step: Step) -> Position? {
  claim result == match step.outcome {
    :placed(fix, _)
      if @on_time is some(last)
        and 0s < last.fix.time - fix.time <= 168h
        and not @is_misdated(step.before, fix) => none
    :placed(fix, route) => some(Position { fix, spot: route.end() })
    else => none
  }

  :placed(fix, route) = step.outcome else return none
  if @on_time is some(last) and is_late(fix, last) and not @is_misdated(step.before, fix) {
    return none
  }

  Position { fix, spot: route.end() }
}

// After late fixes, the step's own route starts from one of them. If the boat couldn't have come
// from the last position on time either, all that's known is where it is.
fn Trip.route_to(self, chart: Chart, rules: Rules, step: Step, here: Position) -> Route {
  if step.before == @on_time and step.outcome is :placed(_, route) { return route }
  if steps.move_to(chart, rules, @on_time, here) is some(move)
      and move.outcome is :placed(_, route) {
    return route
  }

  Route { stops: [here.spot] }
}

fn Trip.make_calls(edit self, chart: Chart, rules: Rules, step: Step, progress: Progress) {
  here = @timely(step) else return
  is_misdated = @is_misdated(step.before, here.fix)
  @earlier = @on_time
  if is_misdated and edit @earlier is some(wrong) {
    wrong.fix.time = here.fix.time
    if @has_begun_stay { @made_at = here.fix.time }
  }

  var done = @plan.done_after_route(@done, @route_to(chart, rules, step, here), here.fix.place)
  if @was_under_way and progress.is_stopped and @plan.skip_to(done, here) is some(first) {
    done = @plan.done_after_route(first, Route { stops: [here.spot] }, here.fix.place)
  }

  @has_begun_stay = done > @done
  if @has_begun_stay {
    @done = done
    @made_at = here.fix.time
    @remainder = Remainder.of(chart, @plan.calls[done..])
  }

  @on_time = here
  @was_under_way = progress.going() is not none
}

// `progress` has to include this step.
pub fn Trip.follow(edit self, chart: Chart, rules: Rules, step: Step, progress: Progress) {
  // The calls stay in their order, and one that's done never comes back.
  claim identical(@plan, old @plan) and @done >= old @done

  claim match (old self).timely(step) {
    none => identical(self, Trip { ..old self, remainder: @remainder })
    some(here) => @on_time == here
      and @was_under_way == (progress.heading is not none and not progress.is_stopped)
      and @has_begun_stay == (@done > old @done)
  }

  // A fix with a wrong date takes the next one's time, and so does a stay that it began.
  claim if (old self).timely(step) is some(here) {
    was_wrong = (old self).is_misdated(step.before, here.fix)
    is_new_stay = @done > old @done or (was_wrong and old @has_begun_stay)
    @made_at == (if is_new_stay { here.fix.time } else { old @made_at })
      and @earlier?.fix.time
        == if was_wrong { some(here.fix.time) } else { (old @on_time)?.fix.time }
  }

  claim if (old self).timely(step) is some(here) {
    route = (old self).route_to(chart, rules, step, here)
    has_stopped = old @was_under_way and progress.is_stopped

    // The next call is made if the route meets it or the fix is beside it. Any other is only given
    // up as the boat stops at a later one.
    (if @plan.calls.get(old @done) is some(next)
        and (next.landing.is_met_by(route.stops)
          or next.landing.is_beside(here.fix.place.point())) {
      @done > old @done
    })
      and every index in old @done..@done {
        @plan.calls[index].landing.is_met_by(route.stops)
          or @plan.calls[index].landing.is_beside(here.fix.place.point())
          or (has_stopped and @plan.calls[@done - 1].landing.is_at(here))
      }
  }

  // Even a late fix's arrivals come from the latest paces.
  claim if @remainder is some(remainder) { remainder.rates == Rates(progress, @plan) }

  @make_calls(chart, rules, step, progress)
  if edit @remainder is some(remainder) { remainder.set_rates(Rates(progress, @plan)) }
}

fn Trip.departure(self, here: Position) -> Departure {
  now = here.fix.time
  if @plan.calls.get(@done - 1) is some(last_made) and last_made.landing.is_at(here) {
    after_stay = max(@made_at + 1m * last_made.stay, now)
    Departure { now, after_stay, sailing: last_made.sailing }
  } else {
    Departure { now, after_stay: now, sailing: none }
  }
}

// It's none if no call remains, or no water leads to the next.
pub fn Trip.outlook(self, chart: Chart, progress: Progress, here: Position) -> Outlook? {
  claim if result is some(outlook) { outlook.is_in_order(here.fix.time) }

  some(remainder) = @remainder else return none
  remainder.outlook(chart, here.spot, progress.going(), @departure(here))
}
