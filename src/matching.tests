import ./samples { chart_of, fix_at, points, river }

const rules = Rules { margin: 500, top_speed: 60 }

fn describe(chart: Chart, decision: Decision) -> Text {
  match decision.step.outcome {
    :placed(_, route) => {
      "{chart.channels[route.end().channel].name}{if decision.is_guess { "?" } else { "" }}"
    }
    :no_route(_) => "no-route"
    :off_chart(_) => "off-chart"
    :unreadable => "unreadable"
  }
}

// Sends a fix each minute, and returns what each one released, and then what the end did. A guess
// has a question mark.
fn releases(places: [(F64, F64)], max_held: Size = 8) -> List<Text> {
  var matcher = Matcher(river(), rules, max_held), batches = List<List<Decision>>()
  for minute, (east, north) in places {
    batches.push(matcher.add(fix_at(1m * minute, east, north)))
  }

  batches.push(matcher.finish())
  batches.map(batch => batch.map(decision => describe(matcher.chart, decision)).join(" "))
}

test "in open water, only the very first fix waits" {
  expect releases([(1.0, 0.0), (1.3, 0.0), (1.6, 0.0), (1.9, 3.0), (2.2, 0.0)])
    == ["", "Main Main", "Main", "off-chart", "Main", ""]
  expect releases([(1.0, 0.0)]) == ["", "Main"]
  expect releases([]) == [""]
}

test "fixes are held at a fork until the channel is clear" {
  expect releases([(9.0, 0.0), (9.2, 0.0), (10.3, 0.2), (10.7, 0.5), (11.3, 1.0), (12.0, 1.5)])
    == ["", "Main Main", "", "", "Arm Arm Arm", "Arm", ""]
}

test "a wild fix at a fork doesn't send the boat up the wrong side of the island" {
  expect releases([(9.0, 0.0), (9.2, 0.0), (10.3, 0.0), (10.9, 0.68), (11.5, 0.0), (12.0, 0.0)])
      .join(" ")
      .words()
      .list()
    == ["Main", "Main", "Main", "Main", "Main", "Main"]
}

test "a boat that stays at a fork gets guesses, and isn't kept waiting" {
  expect releases(List.filled(4, (10.1, 0.075)), max_held: 2)
    == ["", "", "Main? Main? Main?", "", "Main?"]
}

test "a wrong guess stands, and the boat isn't placed again until it could have gone around" {
  up_the_arm = [(10.0, 0.0), (10.1, 0.075), (12.0, 1.5), (12.4, 1.8), (12.8, 2.1)]
  expect releases(up_the_arm, max_held: 0) == ["Main?", "Main?", "no-route", "Arm", "Arm", ""]
}

test "a stale first fix doesn't strand the boat" {
  places = [(50.0, -1.0), (1.0, 0.0), (1.3, 0.0), (1.6, 0.0), (1.9, 0.0)]
  expect releases(places) == ["", "", "", "no-route Main Main Main", "Main", ""]
}

// Lake, Main beside it, the shore between them, two places far from those, a fork, and the bank
// beside one of its arms.
const haunts = [
  (50.0, -1.0),
  (50.0, 0.0),
  (50.0, -0.68),
  (1.0, 0.0),
  (1.3, 0.0),
  (10.1, 0.075),
  (10.9, 0.68),
]

type Haunt = Int where 0 <= it < 7
type Delay = Int where -300 <= it <= 300  // seconds
type Between = nothing | off_chart | unreadable

// Returns what each reading released, and then what the end did. The hold never runs out.
fn batches_for(readings: [Fix?]) -> List<List<Text>> {
  var matcher = Matcher(river(), rules, readings.size)
  batches = readings.map(reading => matcher.add(reading)) + [matcher.finish()]
  batches.map(batch => batch.map(decision => describe(matcher.chart, decision)))
}

test "repeats of the first fix share its fate, and change no other fix's" (
  first: Haunt,
  repeats: List<(Between, Delay)>,
  later: List<Haunt>,
) {
  (east, north) = haunts[first]
  start: List<Fix?> = [none, fix_at(0s, 5.0, 9.0), fix_at(0s, east, north)]
  var rest = List<Fix?>()
  for index, haunt in later.first_items(12) {
    rest.push(fix_at(24h * (index + 1), haunts[haunt].0, haunts[haunt].1))
  }

  var expected = batches_for(start + rest), extra = List<Fix?>()
  decided =
    2 + (expected[2..].find_where(batch => not batch.is_empty()) else panic("it gets a line"))
  fate = copy expected[decided][0]
  for (between, delay) in repeats.first_items(12) {
    if between != :nothing {
      extra.push(if between == :off_chart { fix_at(0s, 5.0, 9.0) } else { none })
      expected[decided].insert(extra.size, between.name.replace("_", "-"))
    }

    extra.push(fix_at(1s * delay, east, north))
    expected[decided].insert(extra.size, fate)
  }

  for _ in extra { expected.insert(2, []) }

  expect batches_for(start + extra + rest) == expected
}

// The first fix is on Lake. Returns what becomes of it and of these, once the boat is seen on Main.
fn stale_start(others: [Fix]) -> Text {
  good = List.filled_by(9, index => fix_at(10m + 1m * index, 1.0, 0.0))
  fixes = [fix_at(0s, 50.0, -1.0)] + others + good
  batches_for(fixes.map(fix => some(fix))).flat_map(batch => batch)[..others.size + 1].join(" ")
}

test "a repeat is exact, within five minutes, and has no other fix on the chart before it" {
  again = fix_at(5m, 50.0, -1.0)
  expect stale_start([again]) == "no-route no-route"
  expect stale_start([fix_at(each(301s, -301s), 50.0, -1.0)]) == "Lake Lake"
  expect stale_start([again, fix_at(301s, 50.0, -1.0)]) == "Lake Lake Lake"
  expect stale_start([fix_at(10s, 50.0001, -1.0)]) == "Lake Lake"

  // The third fix counts here, so it outvotes the second.
  expect releases([(50.0, -1.0), (1.0, 0.0), (50.0, -1.0), (50.0, -1.0)])
    == ["", "", "", "Lake no-route Lake Lake", ""]
}

test "a fix that the boat could only have reached from before the repeats doesn't confirm them" {
  under_way = [(7.0, 0.0), (7.9, 0.0), (8.8, 0.0)]
  expect releases(List.filled(5, (1.0, 0.0)) + under_way)[7]
    == "no-route ".repeat(5) + "Main Main Main"
}

test "if the hold runs out first, the repeats stand" {
  places = List.filled(3, (50.0, -1.0)) + [(1.0, 0.0), (1.3, 0.0)]
  expect releases(places, max_held: 2) == ["", "", "Lake Lake Lake", "no-route", "no-route", ""]
  expect releases(places, max_held: 3) == ["", "", "", "Lake? Lake? Lake? no-route", "no-route", ""]

  // Two fixes against them are enough, as they are against one alone.
  expect releases(places[2..], max_held: 2)[2] == "no-route Main? Main?"
  expect releases(places, max_held: 4)[4] == "no-route no-route no-route Main? Main?"
}

test "a trip off the chart doesn't lead to a channel that isn't connected" {
  expect releases([(48.0, 0.0), (48.1, 0.0), (48.0, -3.0), (48.0, -1.0)])
    == ["", "Main Main", "off-chart", "no-route", ""]
}

test "a boat that cuts across a confluence isn't put on the river that it passes" {
  chart = chart_of("""
    channel Trunk
    width 3000
    {points([(-10.0, 10.0), (0.0, 0.0)])}
    channel Taken
    width 3000
    flows-into Trunk
    {points([(0.0, 0.0), (10.0, 10.0)])}
    channel Passed
    width 3000
    flows-into Trunk
    {points([(0.0, 0.0), (0.0, -10.0)])}
    """)
  var matcher = Matcher(chart, rules, 8)
  for tick in 0..120 {
    east = F64(tick) * 0.05 - 3.0
    for decision in matcher.add(fix_at(10s * tick, east, east.abs() - 0.8)) {
      expect describe(chart, decision).trim_suffix("?") is "Trunk" | "Taken"
    }
  }
}

type Width = Int where 100 <= it <= 4000
type Angle = Int where 75 <= it <= 140  // in degrees, so no two rivers run side by side
type Seconds = Int where 2 <= it <= 30

// The place that's this many kilometers from the confluence.
fn out_along(degrees: Int, km: F64) -> (F64, F64) {
  angle = F64(degrees).to_radians()
  (km * angle.cos(), km * angle.sin())
}

// Tries each way through a confluence, with frequent fixes and with rare ones.
fn expect_two_rivers(widths: (Width, Width, Width), angles: (Angle, Angle), seconds: Seconds) {
  chart = chart_of("""
    channel Trunk
    width {widths.0}
    {points([out_along(0, 9.0), (0.0, 0.0)])}
    channel Left
    width {widths.1}
    flows-into Trunk
    {points([(0.0, 0.0), out_along(angles.0, 9.0)])}
    channel Right
    width {widths.2}
    flows-into Trunk
    {points([(0.0, 0.0), out_along(-angles.1, 9.0)])}
    """)
  rivers: List<(Str, Int)> = [("Trunk", 0), ("Left", angles.0), ("Right", -angles.1)]
  (first, interval) = (each(0..3), seconds * each(1, 20))
  (from, to) = (rivers[first], rivers[(first + each(1, 2)) % 3])

  var matcher = Matcher(chart, rules, 8), decisions = List<Decision>()
  for elapsed in -1200..1200 by interval {
    (east, north) = out_along(if elapsed < 0 { from.1 } else { to.1 }, F64(elapsed.abs()) * 0.005)
    decisions.append(matcher.add(fix_at(1s * elapsed, east, north)))
  }

  decisions.append(matcher.finish())
  var names = decisions.map(decision => describe(chart, decision).replace("?", ""))
  names.dedup()
  expect names.join(" ") == "{from.0} {to.0}"
}

test "at any confluence, a boat in midstream is put on just the two rivers that it takes" (
  widths: (Width, Width, Width),
  angles: (Angle, Angle),
  seconds: Seconds,
) {
  expect_two_rivers(widths, angles, seconds)
}

test "a guess in the pool doesn't leave only the wrong river to go on by" {
  expect_two_rivers((100, 1626, 1510), (79, 90), 2)
}

test "a boat that turns between two narrow rivers isn't put on the wide one that they join" {
  expect_two_rivers((1970, 100, 220), (75, 75), 26)
}
