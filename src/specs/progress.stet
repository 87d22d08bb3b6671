// The terms that the claims in progress.stet are written in. They restate the rules and their
// numbers on purpose, so that one slip can't change both the code and its claim.
part of progress

spec data Paces { upstream: Pace, downstream: Pace }

spec fn Progress.paces(self) -> Paces { Paces { upstream: @upstream, downstream: @downstream } }

spec fn Progress.is_going(self, direction: Direction) -> Bool {
  @heading == direction and not @is_stopped
}

// What the boat has really done in a stretch, going by its routes and its fixes.
spec data Movement {
  climb: Int,
  time: Duration,
  straight: Int,     // meters over the ground from its first fix
  moved: Int,        // meters over the ground from where it last moved
  waited: Duration,  // since it last moved
  water: Int,        // meters of its latest route
  turn: Direction?,

  // A route passed over, was roundabout or has 100 m each way, a fix was off the chart, or it was
  // discounted.
  is_flawed: Bool,
}

// The stretch up to the end of this step. It's none if the step isn't a later position.
spec fn Progress.movement(self, chart: Chart, step: Step) -> Movement? {
  (some(stretch), some(before), :placed(fix, route)) =
    (@stretch, step.before, step.outcome) else return none
  if fix.time < before.fix.time { return none }
  moved = whole_meters(stretch.last_move.place.point().distance_to(fix.place.point()))
  (waited, water) = (fix.time - stretch.last_move.time, water_along(route.stops))
  has_passed = passages.is_passage(chart, route)
  could_turn = not has_passed and moved >= 100 and waited <= 5m * max(moved, water) / 100
  climb = if has_passed {
    passages.headway(chart, route, before.fix.place.point(), fix.place.point())
  } else {
    water_going(route.stops, :upstream) - water_going(route.stops, :downstream)
  }

  Movement {
    climb: stretch.climb + climb,
    time: fix.time - stretch.start.time,
    straight: whole_meters(stretch.start.place.point().distance_to(fix.place.point())),
    moved,
    waited,
    water,
    turn: if could_turn { turn_on(chart, route) } else { none },
    is_flawed: stretch.flaw is not none
      or has_passed
      or is_roundabout(chart, route)
      or (water_going(route.stops, :upstream) >= 100
        and water_going(route.stops, :downstream) >= 100),
  }
}

// It's a whole stretch of travel that way: 100 m along the river, over at least 30 seconds.
spec fn Movement.is_stretch(self, direction: Direction) -> Bool {
  @turn is none and @moved >= 100 and direction.gain(0, @climb) >= 100 and @time >= 30s
}

// For five minutes or more, it has made under 100 m, or under 1.2 km/h.
spec fn Movement.is_idle(self) -> Bool {
  @turn is none
    and @waited >= 5m
    and (@moved < 100 or @waited > 5m * max(@moved, @climb.abs()) / 100)
}

spec fn Movement.shows(self, direction: Direction) -> Bool {
  @turn == direction or @is_stretch(direction)
}

spec fn Movement.is_travel(self) -> Bool { @shows(:upstream) or @shows(:downstream) }

// It's a stretch that went one way, not across the river, and no faster than the top speed.
spec fn Movement.is_plain(self, rules: Rules, direction: Direction) -> Bool {
  meters = direction.gain(0, @climb)
  @is_stretch(direction)
    and not @is_flawed
    and @straight * 100 <= meters * 125
    and meters * 3600 <= @time.ms() * rules.top_speed
}

spec fn carries_on(stretch: Stretch, earlier: Stretch?, made: Movement, fix: Fix) -> Bool {
  last_move = if made.moved >= 100 { some(fix) } else { earlier?.last_move }
  stretch.start == earlier?.start
    and stretch.climb == made.climb
    and (stretch.flaw is not none) == made.is_flawed
    and stretch.last_move == last_move
}

// A claim can't edit a value, so it calls these.
pub fn discounted(take progress: Progress) -> Progress {
  progress.discount()
  progress
}

pub fn followed(take progress: Progress, chart: Chart, rules: Rules, step: Step) -> Progress {
  progress.follow(chart, rules, step)
  progress
}
