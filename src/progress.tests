import ./boats { Boat }
import ./samples { chart_of, fix_at, points, river }

// Fixes at even intervals.
fn fixes_every(interval: Duration, places: [(F64, F64)]) -> List<Fix> {
  List.filled_by(places.size, index => fix_at(interval * index, places[index].0, places[index].1))
}

// Has a letter for each fix: up, down, stopped or a dash.
fn motions(fixes: [Fix], chart: Chart = river()) -> Text {
  Boat { chart }.sail(fixes.map(fix => some(fix)))
    .map(line => match line.progress.heading {
      _ if line.progress.is_stopped => "s"
      some(:upstream) => "u"
      some(:downstream) => "d"
      none => "-"
    })
    .join("")
}

fn on_main(kilometers: [F64]) -> List<(F64, F64)> { kilometers.map(east => (east, 0.0)) }

test "the direction follows the boat up, to a stop and down" {
  expect motions(fixes_every(3m, on_main([1.0, 2.0, 3.0, 3.02, 2.98, 3.03, 2.5, 2.0])))
    == "-uuussdd"
}

test "jitter doesn't turn the boat around" {
  expect motions(fixes_every(1m, on_main([1.0, 1.2, 1.15, 1.4, 1.33, 1.6]))) == "-uuuuu"
}

test "a slow boat that reports often is still under way" {
  fixes = List.filled_by(1000, second => fix_at(1s * second, 5.0 - F64(second) * 0.0007, 0.0))
  expect motions(fixes) == "-".repeat(143) + "d".repeat(857)
}

test "a boat that hardly moves between rare fixes has stopped" {
  expect motions(fixes_every(1h, on_main([1.0, 5.0, 5.5, 8.0]))) == "-usu"
}

test "the boat can come down one river and go up another between two fixes" {
  expect motions(fixes_every(30m, [(40.0, 19.0), (40.0, 10.0), (42.0, 0.0)])) == "-du"
}

test "cutting the corner at a junction isn't a turn" {
  expect motions(fixes_every(1m, [(40.0, 1.5), (40.0, 1.0), (40.1, 0.0), (39.6, 0.0)])) == "-ddd"
}

test "a fix from the past doesn't turn the boat around" {
  fixes = [(0, 1.0), (3, 2.0), (6, 3.0), (1, 1.3), (9, 4.0)]
  expect motions(fixes.map(((minute, east)) => fix_at(1m * minute, east, 0.0))) == "-uuuu"
}

test "a bend in a wide river neither stops a moving boat nor moves a moored one" {
  chart = chart_of("channel Wide\nwidth 4000\n{points([(0.0, 0.0), (10.0, 0.0), (10.0, 10.0)])}")
  outside = [(9.5, -1.5), (10.1, -1.5), (10.6, -1.4), (11.1, -1.1), (11.4, -0.6), (11.5, 0.5)]
  expect motions(fixes_every(3m, outside), chart) == "-uuuuu"
  inside = [(9.0, 0.99), (9.0, 1.01), (9.0, 0.99), (9.0, 1.01)]
  expect motions(fixes_every(3m, inside), chart) == "--ss"
}

// The minutes that 12 km would take, as estimated after each fix.
fn estimates(fixes: [Fix], chart: Chart = river()) -> Text {
  Boat { chart }.sail(fixes.map(fix => some(fix)))
    .map(line => {
      arrival = line.progress.arrival(Moment.epoch(), 12_000) else return "-"
      "{arrival.seconds() / 60}"
    })
    .join(" ")
}

test "upstream and downstream have paces of their own" {
  there_and_back = on_main([30.0, 31.0, 32.0, 29.0, 26.5, 23.5, 24.0, 25.0])
  expect estimates(fixes_every(5m, there_and_back)) == "- 60 60 - 24 22 60 60"
}

// A narrow creek joins a wide river at its bank. Upstream is to the east and the north.
fn creek_and_wide_river() -> Chart {
  chart_of("""
    channel Wide
    width 3000
    {points([(0.0, 0.0), (60.0, 0.0)])}
    channel Creek
    width 100
    flows-into Wide
    {points([(30.0, 1.5), (30.0, 31.5)])}
    """)
}

test "turning up a river never slows the pace downstream, however little of it one gap takes in" {
  // The boat makes 6 km downstream or 3 km upstream between fixes. It turns up the river in the
  // second gap, and later comes back down.
  up = each(0.7, 1.0, 1.5, 1.7, 2.5)
  creek = 6.0 - 2.0 * up
  places = [
    (30.0, 7.5 + creek),
    (30.0, 1.5 + creek),
    (30.0 + up, 1.0),
    (33.0 + up, 1.0),
    (27.0 + up, 1.0),
  ]
  expect estimates(fixes_every(30m, places), creek_and_wide_river()).words().last() == "60"
}

test "a fix that jumps ahead for a few seconds doesn't change the pace" {
  expect estimates(fixes_every(10s, on_main([1.0, 1.35, 1.1, 1.15]))) == "- - - -"
  expect estimates(fixes_every(10s, on_main([1.0, 1.05, 1.4, 1.15]))) == "- - - 40"
}

test "time at a landing doesn't slow the pace" {
  expect estimates(fixes_every(5m, on_main([1.0, 2.0, 2.0, 2.0, 2.3, 3.3]))) == "- 60 - - - 60"
  expect estimates(fixes_every(5m, on_main([0.0, 1.0, 2.0, 2.0, 2.0, 2.3, 3.3])))
    == "- 60 60 - - 60 60"
}

test "a stop just after turning around takes nothing away" {
  fixes = fixes_every(5m, on_main([30.0, 31.0, 33.0, 32.0, 32.0, 33.0, 32.0]))
  expect estimates(fixes) == "- 60 40 - - 40 -"
}

test "a stop just after a turn at a junction takes nothing away" {
  down_the_creek = [(40.0, 19.0), (40.0, 13.0), (40.0, 1.0)]
  fixes = fixes_every(30m, down_the_creek + [(42.0, 0.0), (42.0, 0.0), (44.0, 0.0), (41.0, 0.0)])
  expect estimates(fixes) == "- 60 30 - - - 30"
}

// Arm leaves the bank of Main at a sharp angle. At 10.5 km east, 0.6 north is between their banks.
fn sharp_fork() -> Chart {
  chart_of("""
    channel Main
    width 1000
    {points([(-30.0, 0.0), (30.0, 0.0)])}
    channel Arm
    width 200
    flows-into Main
    {points([(10.0, 0.5), (20.0, 6.8)])}
    """)
}

test "a boat that swings at anchor by a fork stays stopped" {
  at_anchor = List.filled(5, (10.5, 0.55)) + List.filled(5, (10.5, 0.64))
  expect motions(fixes_every(30m, on_main([3.0, 9.0]) + at_anchor), sharp_fork()) == "-uusssssssss"
}

// Side is drawn from the middle of River. Their banks part 5.9 km up River and 6 km up Side.
fn long_fork() -> Chart {
  chart_of("""
    channel River
    width 3000
    {points([(-30.0, 0.0), (30.0, 0.0)])}
    channel Side
    width 400
    flows-into River
    {points([(0.0, 0.0), (24.0, 7.0)])}
    """)
}

test "passing over is left out of the pace just if the way by the junction turns back" {
  // The boat is on the far side of River, out of Side's reach, and then 7.5 km up Side.
  start = each(-1.0, 0.0, 0.03, 1.0)
  fixes = fixes_every(30m, [(start - 3.0, -1.0), (start, -1.0), (7.2, 2.1)])
  expect motions(fixes, long_fork()) == "-uu"
  minutes = if start < 0.0 { 43 } else if start == 0.0 { 48 } else { 120 }
  expect estimates(fixes, long_fork()) == "- 120 {minutes}"
}

test "passing over on the way down isn't a turn, and a stop just after it takes nothing away" {
  fixes = fixes_every(30m, [(14.4, 4.2), (9.6, 2.8)] + on_main([5.0, 5.0, 3.0]))
  expect motions(fixes, long_fork()) == "-ddsd"
  expect estimates(fixes, long_fork()) == "- 72 72 - 72"
}

test "rounding the land at a fork is a turn, even with no time to have gone by the junction" {
  fixes = fixes_every(each(4m, 30m), [(14.4, 4.2), (9.6, 2.8), (7.7, 0.0)])
  expect motions(fixes, long_fork()) == "-du"
}

test "a night in which the boat only shifts around a corner is a stop" {
  down_the_creek = fixes_every(30m, [(40.0, 13.5), (40.0, 7.5), (40.0, 1.5), (40.0, 0.5)])
  fixes = down_the_creek + [fix_at(12h, 40.5, 0.0), fix_at(13h, 40.5, 0.0), fix_at(14h, 35.0, 0.0)]
  expect estimates(fixes) == "- 60 60 360 - - 60"
  expect motions(fixes) == "-dddssd"
}

test "a boat that drifts back as it stops loses a stretch only from the way that it came" {
  fixes = fixes_every(30m, on_main([42.0, 30.0, 31.0, 37.0, 38.0, 37.7, 39.0, 35.0]))
  expect motions(fixes) == "-duuusud"
  expect estimates(fixes) == "- 30 - 60 360 - 60 30"
}

test "a stop takes back its stretch past a fix that's off the chart or dated earlier" {
  odd = each(fix_at(75m, 8.0, 9.0), fix_at(50m, 8.0, 0.0))
  fixes =
    fixes_every(30m, on_main([1.0, 7.0, 8.0])) + [odd, fix_at(90m, 8.0, 0.0), fix_at(2h, 9.0, 0.0)]
  expect estimates(fixes) == "- 60 360 360 - 60"
}

test "a fix that's off the chart costs its stretch, unless it's late" {
  (before, after) = (fixes_every(10m, on_main([1.0, 3.0])), fix_at(20m, 4.0, 0.0))
  others = List.filled(each(0, 1), fix_at(5m, 2.0, 0.0))  // A late one may be placed first.
  is_late = each(true, false)
  stray = fix_at(if is_late { each(-167h, 9m) } else { each(-169h, 10m, 15m) }, 3.5, 9.0)
  expect estimates(before + others + [stray, after]).words().last()
    == if is_late { "80" } else { "60" }
}

test "fixes with the same time don't make the boat infinitely fast" {
  expect estimates(fixes_every(0s, on_main([1.0, 1.5, 2.0]))) == "- - -"
}

test "one fix from the far future doesn't spoil the pace" {
  fixes = [(0, 1.0), (5, 2.0), (50_000_000, 3.0), (15, 4.0), (20, 5.0), (25, 6.0)]
  expect estimates(fixes.map(((minute, east)) => fix_at(1m * minute, east, 0.0))) == "- 60 - - - 60"

  // It shows as a stop, so it costs one stretch and no more.
  longer = [(0, 1.0), (5, 2.0), (10, 3.0), (50_000_000, 4.0), (20, 5.0), (25, 6.0)]
  expect estimates(longer.map(((minute, east)) => fix_at(1m * minute, east, 0.0)))
    == "- 60 60 - - 60"
}

type BendDepth = Int where 700 <= it <= 8000  // meters
type Offing = Int where 1000 <= it <= 9000    // meters from the bend

// Cut takes 2 km to cross the foot of a bend in River. It may be drawn as two channels.
fn bend_and_cut(depth: BendDepth, is_in_two: Bool) -> Chart {
  north = F64(depth) / 1000.0
  cut = if is_in_two {
    "{points([(0.0, 0.0), (1.0, 0.0)])}\nchannel Upper Cut\nflows-into Cut\n{points([(1.0, 0.0), (2.0, 0.0)])}"
  } else {
    points([(0.0, 0.0), (2.0, 0.0)])
  }

  chart_of("""
    channel River
    {points([(-30.0, 0.0), (0.0, 0.0), (0.0, north), (2.0, north), (2.0, 0.0), (30.0, 0.0)])}
    channel Cut
    flows-into River
    {cut}
    flows-from River
    """)
}

// A boat that makes 200 m a minute takes the cut-off between its second fix and its third.
fn expect_pace_past_cut(depth: BendDepth, below: Offing, above: Offing) {
  chart = bend_and_cut(depth, each(false, true))
  (start, sign, letters) = each((-Int(below), 1, "-uu"), (2000 + above, -1, "-dd"))
  by_cut = below + 2000 + above
  fixes =
    [-2000, 0, by_cut].map(made => fix_at(300ms * made, F64(start + sign * made) / 1000.0, 0.0))
  expect motions(fixes, chart) == letters

  minutes = estimates(fixes, chart).words().last()?.to_int() else panic("there's a pace")
  expect 48 <= minutes <= 60
  expect (minutes == 60) == (F64(by_cut + 2 * depth) > 1.25 * F64(by_cut))
}

test "no cut-off makes a steady boat look more than a quarter faster" (
  depth: BendDepth,
  below: Offing,
  above: Offing,
) {
  expect_pace_past_cut(depth, below, above)
}

test "a route that's just 1.25 times the shortest way still counts" {
  expect_pace_past_cut(each(1000, 1001), 3000, 3000)
}

// A river with no forks, whose middle is further from its ends than a drawn voyage can go.
fn long_river() -> Chart {
  chart_of("channel Long\n{points([(-5000.0, 0.0), (5000.0, 0.0)])}")
}

fn fix_on_long_river(time: Duration, meters: Int) -> Fix { fix_at(time, F64(meters) / 1000.0, 0.0) }

// A steady boat's time is counted in ticks, and it sends a fix at every tenth.
table Tracker  | tick: Duration {
  half_hourly  | 3m
  ten_minutes  | 1m
  four_minutes | 24s
  one_minute   | 6s
  frequent     | 1s
}

type Ticks = Int where 0 <= it <= 120
data Leg { direction: Direction, under_way: Ticks, extra_at_landing: Ticks }

test "no call slows a steady boat's arrivals, whenever it ties up and leaves" (
  tracker: Tracker,
  legs: List<Leg>,
) {
  // The meters a second in each tick.
  var speeds = List<Int>()
  shortest_call = 5m + tracker.tick * 20
  for leg in legs.first_items(8) {
    speeds.grow_by(leg.under_way, if leg.direction == :upstream { 4 } else { -8 })
    speeds.grow_by(shortest_call.ms().ceil_div(tracker.tick.ms()) + leg.extra_at_landing, 0)
  }

  fixes = List.filled_by(speeds.size / 10, index => {
    fix_on_long_river(
      tracker.tick * index * 10,
      speeds[..index * 10].sum() * tracker.tick.seconds(),
    )
  })

  for index, estimate in estimates(fixes, long_river()).words().list() {
    so_far = speeds[..index * 10]
    speed = so_far.last() else continue
    if speed == 0 { continue }
    is_long_under_way = so_far.last_items(100).count(earlier => earlier == speed) == 100
    if estimate != "-" or is_long_under_way { expect estimate == "{200 / speed.abs()}" }
  }
}

// A boat that only drifts has stopped. The top speed is 1,000 meters a minute.
table Gait   | meters_a_minute: Int {
  still      | 0
  too_fast   | 1020
  flat_out   | 990
  fast_up    | 300
  slow_up    | 40
  drift_up   | 15
  fast_down  | -500
  slow_down  | -70
  drift_down | -15
}

type Minutes = Int where 5 <= it <= 40

table Side | north: Int {
  middle   | 0
  left     | 705
  right    | -705
}

// A fix from off the chart may come during a stretch, and may be dated before it.
type Stray = no | on_time | late

// A boat that's under way ends the stretch on its `side` of the river.
data ModelStretch { gait: Gait, minutes: Minutes, side: Side, stray: Stray }

fn ModelStretch.climb(self) -> Int { @gait.meters_a_minute * @minutes }

// It's 1 for upstream, -1 for downstream and 0 for a stop.
fn ModelStretch.sign(self) -> Int {
  if @gait.meters_a_minute.abs() < 20 { 0 } else { @climb().sign() }
}

fn north_after(log: [ModelStretch]) -> Int {
  log.last_where(stretch => stretch.sign() != 0)?.side.north else 0
}

// The log's last stretch didn't go across the river, off the chart or over the top speed.
fn ends_plainly(log: [ModelStretch]) -> Bool {
  [.., last] = log else return true
  across = north_after(log) - north_after(log[..log.size - 1])
  F64(last.climb()).hypot(F64(across)) <= 1.25 * F64(last.climb().abs())
    and last.stray != :on_time
    and last.gait != :too_fast
}

// The slow model of `estimates`, for the end of a voyage. It picks what counts from the whole log.
fn modeled_estimate(log: [ModelStretch]) -> Text {
  sign = log.last()?.sign() else 0
  var minutes = 0, meters = 0
  for index, stretch in reverse log {
    was_under_way = index == 0 or log[index - 1].sign() == sign
    ran_into_stop = log.get(index + 1)?.sign() == 0
    if sign == 0 or stretch.sign() != sign or not was_under_way or ran_into_stop { continue }
    if not ends_plainly(log[..index + 1]) { continue }
    if minutes > 0 and minutes + stretch.minutes > 30 { break }
    minutes += stretch.minutes
    meters += stretch.climb().abs()
  }

  if minutes == 0 { "-" } else { "{(12_000 * minutes).ceil_div(meters)}" }
}

test "with fixes minutes apart, the estimates agree with the model" (drawn: List<ModelStretch>) {
  log = drawn.first_items(100)
  var fixes: List<Fix> = [fix_at(0s, 0.0, 0.0)], modeled: List<Text> = ["-"]
  for index, stretch in log {
    done = log[..index + 1]
    end = 1m * done.sum(each_one => each_one.minutes)
    east = F64(done.sum(each_one => each_one.climb())) / 1000.0
    if stretch.stray != :no {
      age = 1m * if stretch.stray == :late { stretch.minutes + 1 } else { 1 }
      fixes.push(fix_at(end - age, east, 5.0))
      modeled.push(modeled_estimate(log[..index]))
    }

    fixes.push(fix_at(end, east, F64(north_after(done)) / 1000.0))
    modeled.push(modeled_estimate(done))
  }

  expect estimates(fixes, long_river()) == modeled.join(" ")
}
