import ./matching { Matcher }
import ./samples { chart_of, fix_at, points, river }
import ./steps { Rules }

// Returns the progress after each fix.
fn sail(chart: Chart, fixes: [Fix]) -> List<Progress> {
  var matcher = Matcher(chart, Rules { margin: 500, top_speed: 60 }, 8), progress = Progress()
  decisions = fixes.flat_map(fix => matcher.add(fix)) + matcher.finish()
  decisions.map(decision => {
    progress.follow(chart, decision.step)
    progress
  })
}

// Fixes at even intervals.
fn trip(interval: Duration, places: [(F64, F64)]) -> List<Fix> {
  List.filled_by(places.size, index => fix_at(interval * index, places[index].0, places[index].1))
}

// Has a letter for each fix: up, down, stopped or a dash.
fn motions(fixes: [Fix], chart: Chart = river()) -> Text {
  sail(chart, fixes)
    .map(progress => match progress.heading {
      _ if progress.is_stopped => "s"
      some(:upstream) => "u"
      some(:downstream) => "d"
      none => "-"
    })
    .join("")
}

fn on_main(kilometers: [F64]) -> List<(F64, F64)> { kilometers.map(east => (east, 0.0)) }

test "the direction follows the boat up, to a stop and down" {
  expect motions(trip(3m, on_main([1.0, 2.0, 3.0, 3.02, 2.98, 3.03, 2.5, 2.0]))) == "-uuussdd"
}

test "jitter doesn't turn the boat around" {
  expect motions(trip(1m, on_main([1.0, 1.2, 1.15, 1.4, 1.33, 1.6]))) == "-uuuuu"
}

test "a slow boat that reports often is still under way" {
  fixes = List.filled_by(1000, second => fix_at(1s * second, 5.0 - F64(second) * 0.0007, 0.0))
  expect motions(fixes) == "-".repeat(143) + "d".repeat(857)
}

test "a boat that hardly moves between rare fixes has stopped" {
  expect motions(trip(1h, on_main([1.0, 5.0, 5.5, 8.0]))) == "-usu"
}

test "the boat can come down one river and go up another between two fixes" {
  expect motions(trip(30m, [(40.0, 19.0), (40.0, 10.0), (42.0, 0.0)])) == "-du"
}

test "cutting the corner at a junction isn't a turn" {
  expect motions(trip(1m, [(40.0, 1.5), (40.0, 1.0), (40.1, 0.0), (39.6, 0.0)])) == "-ddd"
}

test "a fix from the past doesn't turn the boat around" {
  fixes = [(0, 1.0), (3, 2.0), (6, 3.0), (1, 1.3), (9, 4.0)]
  expect motions(fixes.map(((minute, east)) => fix_at(1m * minute, east, 0.0))) == "-uuuu"
}

test "a bend in a wide river neither stops a moving boat nor moves a moored one" {
  chart = chart_of("channel Wide\nwidth 4000\n{points([(0.0, 0.0), (10.0, 0.0), (10.0, 10.0)])}")
  outside = [(9.5, -1.5), (10.1, -1.5), (10.6, -1.4), (11.1, -1.1), (11.4, -0.6), (11.5, 0.5)]
  expect motions(trip(3m, outside), chart) == "-uuuuu"
  inside = [(9.0, 0.99), (9.0, 1.01), (9.0, 0.99), (9.0, 1.01)]
  expect motions(trip(3m, inside), chart) == "--ss"
}

// The minutes that 12 km would take, as estimated after each fix.
fn estimates(fixes: [Fix]) -> Text {
  sail(river(), fixes)
    .map(progress => {
      arrival = progress.arrival(Moment.epoch(), 12_000) else return "-"
      "{arrival.seconds() / 60}"
    })
    .join(" ")
}

test "upstream and downstream have paces of their own" {
  there_and_back = on_main([30.0, 31.0, 32.0, 29.0, 26.5, 23.5, 24.0, 25.0])
  expect estimates(trip(5m, there_and_back)) == "- 60 60 - 24 22 60 60"
}

test "time at a landing doesn't slow the pace" {
  expect estimates(trip(5m, on_main([1.0, 2.0, 2.0, 2.0, 2.3, 3.3]))) == "- 60 - - 60 60"
}

test "fixes with the same time don't make the boat infinitely fast" {
  expect estimates(trip(0s, on_main([1.0, 1.5, 2.0]))) == "- - -"
}

test "one fix from the far future doesn't spoil the pace" {
  fixes = [(0, 1.0), (5, 2.0), (50_000_000, 3.0), (15, 4.0), (20, 5.0), (25, 6.0)]
  expect estimates(fixes.map(((minute, east)) => fix_at(1m * minute, east, 0.0)))
    == "- 60 - - 60 60"
}
