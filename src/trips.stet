// Keeps track of which of a plan's calls the boat has made, and looks ahead to the rest.
import ./arrivals { Departure, Outlook, Rates, Remainder }
import ./charts { Chart, Direction }
import ./lateness { Timekeeper }
import ./plans { Plan }
import ./positions { Position, Rules }
import ./progress { Progress }
import ./routes { Route }
import ./steps { Step }

pub type Trip {
  pub readonly plan: Plan,
  pub readonly done: Size = 0,       // how many calls have been made or dropped
  made_at: Moment = Moment.epoch(),  // when the last of those was made
  remainder: Remainder?,
  timekeeper: Timekeeper = Timekeeper(),

  // These are about the last fix that was on time.
  was_under_way: Bool = false,   // Its line said `upstream` or `downstream`.
  has_begun_stay: Bool = false,  // It made a call.
}
  claim @done <= @plan.calls.size and match @remainder {
    some(remainder) => remainder.is_for(@plan.calls[@done..])
    none => @done == @plan.calls.size
  }

pub fn Trip.new(chart: Chart, take plan: Plan) -> Trip {
  claim identical(result.plan, old plan) and result.done == 0

  Trip { remainder: Remainder.of(chart, plan.calls, Rates(Progress(), plan)), plan }
}

// After late fixes, the step's own route starts from one of them. If the boat couldn't have come
// from the last position on time either, all that's known is where it is.
fn Trip.route_to(self, chart: Chart, rules: Rules, step: Step, here: Position) -> Route {
  from = @timekeeper.last_on_time
  if step.before == from and step.outcome is :placed(_, route) { return route }
  if steps.move_to(chart, rules, from, here) is some(move) and move.outcome is :placed(_, route) {
    return route
  }

  Route { stops: [here.spot] }
}

// Makes the calls that the route to this position meets, and skips to one that the boat stops at.
fn Trip.make_calls(edit self, chart: Chart, route: Route, here: Position, progress: Progress) {
  var done = @plan.done_after_route(@done, route, here.fix.place)
  if @was_under_way and progress.is_stopped and @plan.skip_to(done, here) is some(first) {
    done = @plan.done_after_route(first, Route { stops: [here.spot] }, here.fix.place)
  }

  @has_begun_stay = done > @done
  if @has_begun_stay {
    @done = done
    @made_at = here.fix.time
    @remainder = Remainder.of(chart, @plan.calls[done..], Rates(progress, @plan))
  }

  @was_under_way = progress.going() is not none
}

// The step's position, unless its fix is late or isn't placed.
spec fn Trip.timely(self, step: Step) -> Position? {
  :placed(fix, route) = step.outcome else return none
  if @timekeeper.judge(step.before, fix) == :late { return none }
  Position { fix, spot: route.end() }
}

// `progress` has to include this step.
pub fn Trip.follow(edit self, chart: Chart, rules: Rules, step: Step, progress: Progress) {
  // The calls stay in their order, and one that's done never comes back.
  claim identical(@plan, old @plan) and @done >= old @done

  claim match (old self).timely(step) {
    none => identical(self, Trip { ..old self, remainder: @remainder })
    some(here) => @timekeeper.last_on_time == here
      and @was_under_way == (progress.heading is not none and not progress.is_stopped)
      and @has_begun_stay == (@done > old @done)
  }

  // A fix with a wrong date takes the next one's time, and so does a stay that it began.
  claim if (old self).timely(step) is some(here) {
    was_wrong = (old @timekeeper).judge(step.before, here.fix) == :corrects_last
    is_new_stay = @done > old @done or (was_wrong and old @has_begun_stay)
    @made_at == (if is_new_stay { here.fix.time } else { old @made_at })
      and @timekeeper.earlier
        == if was_wrong { some(here.fix.time) } else { (old @timekeeper.last_on_time)?.fix.time }
  }

  claim if (old self).timely(step) is some(here) {
    route = (old self).route_to(chart, rules, step, here)
    has_stopped = old @was_under_way and progress.is_stopped

    // The next call is made if the route meets it or the fix is beside it. Any other is only given
    // up as the boat stops at a later one.
    (if @plan.calls.get(old @done) is some(next)
        and (next.landing.is_met_by(route.stops)
          or next.landing.is_beside(here.fix.place.point())) {
      @done > old @done
    })
      and every index in old @done..@done {
        @plan.calls[index].landing.is_met_by(route.stops)
          or @plan.calls[index].landing.is_beside(here.fix.place.point())
          or (has_stopped and @plan.calls[@done - 1].landing.is_at(here))
      }
  }

  // Even a late fix's arrivals come from the latest paces.
  claim if @remainder is some(remainder) { remainder.rates == Rates(progress, @plan) }

  if step.outcome is :placed(fix, route) {
    timing = @timekeeper.judge(step.before, fix)
    if timing == :corrects_last and @has_begun_stay { @made_at = fix.time }
    if timing != :late {
      here = Position { fix, spot: route.end() }
      @make_calls(chart, @route_to(chart, rules, step, here), here, progress)
      @timekeeper.accept(here, timing)
    }
  }

  if edit @remainder is some(remainder) { remainder.update_rates(Rates(progress, @plan)) }
}

fn Trip.departure(self, here: Position) -> Departure {
  now = here.fix.time
  if @plan.calls.get(@done - 1) is some(last_made) and last_made.landing.is_at(here) {
    after_stay = max(@made_at + 1m * last_made.stay, now)
    Departure { now, after_stay, sailing: last_made.sailing }
  } else {
    Departure { now, after_stay: now, sailing: none }
  }
}

// It's none if no call remains, or no water leads to the next. `going` is the boat's direction, if
// it's under way.
pub fn Trip.outlook(self, chart: Chart, here: Position, going: Direction?) -> Outlook? {
  claim if result is some(outlook) { outlook.is_in_order(here.fix.time) }

  some(remainder) = @remainder else return none
  remainder.outlook(chart, here.spot, going, @departure(here))
}
