import time
import ./boats { Boat }
import ./charts { Spot }
import ./distances { Distance }
import ./fixes { Fix }
import ./landings { Landing }
import ./plans { Call }
import ./samples { Node, fix_at, network, node_spot, place, point, river, spot }

// On Main, Port is at 0.5 km, Middle Town at 30, Pier at 30.3 and Top at 58.
fn boat_on(trip: Str) -> Boat {
  var chart = river()
  chart.add_landing("Pier", spot(chart, "Main", 30_300), point(30.3, 0.0))
  Boat { chart, trip }
}

// Each fix of a log is a minute, and a kilometer of Main.
fn fixes_for(log: [(Int, F64)]) -> List<Fix?> {
  log.map(((minute, east)) => some(fix_at(1m * minute, east, 0.0)))
}

// Has a digit for each fix, which is how many calls are done after it.
fn calls_done(names: [Str], log: [(Int, F64)]) -> Text {
  boat = boat_on(names.map(name => "call 10 {name}\n").join(""))
  boat.sail(fixes_for(log)).map(line => "{line.trip?.done else panic("it has a trip")}").join("")
}

fn outlooks_on(trip: Str, log: [(Int, F64)]) -> List<Outlook?> {
  boat = boat_on(trip)
  boat.sail(fixes_for(log)).map(line => {
    here = line.position else panic("the first fix is placed")
    line.trip?.outlook(boat.chart, here, line.progress.going())
  })
}

test "a call is made within 200 m of its landing, even by the first fix" {
  expect calls_done(["Top"], [(0, 57.0), (5, 57.799), (6, 57.8), (9, 57.0)]) == "0011"
  expect calls_done(["Top"], [(0, 59.0), (5, 58.201), (6, 58.2)]) == "001"
  expect calls_done(["Port", "Top", "Port"], [(0, 0.5), (10, 0.5), (20, 3.0)]) == "111"
}

test "one fix makes the calls that its route meets in order" {
  log: List<(Int, F64)> = [(0, 2.0), (120, 59.0)]
  expect calls_done(["Middle Town", "Top", "Port"], log) == "02"
  expect calls_done(["Top", "Middle Town"], log) == "01"
  expect calls_done(["Middle Town", "Top", "Middle Town"], log) == "02"
}

test "a stop at a later call skips to the first one there, and passing it does nothing" {
  names: List<Str> = ["Island", "Top", "Port", "Top"]
  expect calls_done(names, [(0, 50.0), (20, 58.0), (25, 59.0), (35, 59.0)]) == "0000"
  expect calls_done(names, [(0, 50.0), (20, 58.0), (30, 58.0), (40, 58.0)]) == "0022"
}

test "a stop between two later calls makes both" {
  log: List<(Int, F64)> = [(0, 28.0), (10, 30.15), (20, 30.15)]
  expect calls_done(["Port", "Middle Town", "Pier", "Top"], log) == "003"
  expect calls_done(["Port", "Pier", "Top", "Middle Town"], log) == "002"
}

test "a stop at the call last made drops nothing" {
  log: List<(Int, F64)> = [(0, 0.5), (10, 3.0), (20, 0.5), (30, 0.5)]
  expect calls_done(["Port", "Top", "Port"], log) == "1111"
}

test "lying at the destination before setting off drops nothing" {
  expect calls_done(["Top", "Port"], [(0, 0.5), (10, 0.5), (20, 0.5), (30, 3.0)]) == "0000"
}

test "a late fix makes and drops no calls" {
  expect calls_done(["Port", "Top"], [(60, 5.0), (70, 7.0), (30, 0.5), (80, 9.0)]) == "0000"
  late_stop: List<(Int, F64)> = [(60, 5.0), (70, 7.0), (30, 0.5), (40, 0.5), (80, 9.0)]
  expect calls_done(["Top", "Port"], late_stop) == "00000"
}

test "the fix that catches up is judged from the last that was on time" {
  // The route from the late fix wouldn't pass Middle Town.
  expect calls_done(["Middle Town"], [(50, 27.0), (60, 29.0), (55, 31.0), (70, 32.0)]) == "0001"

  // The late fixes have stopped already, but the last on time was under way.
  log: List<(Int, F64)> = [(0, 50.0), (60, 58.0), (30, 58.0), (40, 58.0), (70, 58.0)]
  expect calls_done(["Port", "Top"], log) == "00002"
}

test "with no route from the last fix on time, only a call that the boat is at is made" {
  log: List<(Int, F64)> = [(60, 27.0), (65, 28.0), (10, 29.0), (60, 57.0)]
  expect calls_done(["Top"], log + [(66, 58.0)]) == "00001"
  expect calls_done(["Top"], log + [(66, 59.0)]) == "00000"
}

test "a clock that goes back by over a week isn't late" {
  expect calls_done(["Top"], [(10_080, 56.0), (10_085, 57.0), (5, 58.0)]) == "000"
  expect calls_done(["Top"], [(10_080, 56.0), (10_085, 57.0), (4, 58.0)]) == "001"
}

// The slow model moves the boat 50 m at a time, and looks for the next call at each move. Some of
// the sites are beside the fix, which only counts once the boat has come to the end.
test "on any route, the calls that are made match a plain model" (
  sites: List<(Node, Bool)>,
  start: Node,
  stops: List<Node>,
) {
  // With only two channels, most routes meet several calls.
  chart = network([], 1)
  spacing = each(100, 150, 450)
  calls = sites.map(((node, is_beside)) => Call {
    landing: Landing {
      name: "",
      spot: node_spot(chart, node % 12, spacing),
      point: point(if is_beside { 0.2 } else { 0.201 }, 0.0),
    },
    stay: 0,
    distance: Distance {},
  })

  route = Route { stops: ([start] + stops).map(node => node_spot(chart, node % 12, spacing)) }
  var boat = copy route.stops[0], made = 0
  for stop in route.stops {
    if stop.channel != boat.channel { boat = copy stop }
    loop {
      while calls.get(made) is some(next) and is_abreast(next, boat) { made += 1 }

      if boat == stop { break }
      boat.along += 50 * (stop.along - boat.along).sign()
    }
  }

  while calls.get(made) is some(next) and (sites[made].1 or is_abreast(next, boat)) { made += 1 }

  expect Plan { calls }.done_after_route(0, route, place(0.0, 0.0)) == made
}

fn is_abreast(call: Call, boat: Spot) -> Bool {
  call.landing.spot.channel == boat.channel and (call.landing.spot.along - boat.along).abs() <= 200
}

// For each fix, the minutes of arrival at the next call and at the destination.
fn arrivals_on(text: Str, log: [(Int, F64)]) -> List<Text> {
  outlooks_on(text, log).map(outlook => {
    both = [outlook?.next.arrival, outlook?.destination.arrival]
    both.map(due => due.map(at => "{at.seconds() / 60}") else "-").join(" ")
  })
}

test "a planned speed stands in only while that pace is missing" {
  // The stop takes away the only stretch.
  log: List<(Int, F64)> = [(0, 2.0), (10, 6.0), (20, 6.0)]
  expect arrivals_on("upstream 12\ncall 0 Top", log) == ["280 280", "140 140", "280 280"]
}

test "an arrival is a dash only if it needs a direction that has no speed" {
  calls = "call 5 Middle Town\ncall 9 Port"
  expect arrivals_on("upstream 12\n{calls}", [(0, 28.0)]) == ["10 -"]
  expect arrivals_on("downstream 30\n{calls}", [(0, 28.0)]) == ["- -"]
  expect arrivals_on("downstream 30\n{calls}", [(0, 32.0)]) == ["4 68"]
}

test "the boat leaves its last call when the stay is up, and anywhere else at once" {
  text = "upstream 12\ncall 60 Middle Town\ncall 0 Top"
  expect arrivals_on(text, [(0, 30.0), (50, 30.2), (70, 30.0)]) == ["200 200", "199 199", "210 210"]
  expect arrivals_on(text, [(0, 30.0), (2, 30.4), (4, 30.0)]) == ["200 200", "140 140", "200 200"]
}

test "only the written times are rounded" {
  // The first leg and the last each have a fraction of a minute, and together they make one.
  text = "upstream 7\ndownstream 7\ncall 1 Middle Town\ncall 2 Top\ncall 4 Port"
  expect arrivals_on(text, [(0, 28.7)]) == ["12 747"]
}

test "there's no arrival beyond the calendar" {
  last_minute = time.max_millis / 60_000
  text = "upstream 12\ncall 10080 Middle Town\ncall 0 Top"
  expect arrivals_on(text, [(last_minute - 10, 28.0)]) == ["{last_minute} -"]
  expect arrivals_on(text, [(last_minute - 9, 28.0)]) == ["- -"]
}

fn leave(minute: Int) -> Text { "leave {Moment.epoch() + 1m * minute}" }

// Top is 140 minutes from Middle Town.
fn leaving_middle_town(minute: Int) -> Text {
  "upstream 12\ncall 60 Middle Town\n{leave(minute)}\ncall 0 Top"
}

test "the boat leaves its last call at the sailing time, whether the stay is longer or shorter" {
  expect arrivals_on(leaving_middle_town(20), [(0, 30.0), (10, 30.0)]) == ["160 160", "160 160"]
  expect arrivals_on(leaving_middle_town(90), [(0, 30.0), (70, 30.0)]) == ["230 230", "230 230"]
}

test "the last call's sailing time holds only while the boat is there" {
  expect arrivals_on(leaving_middle_town(90), [(0, 30.0), (2, 30.4), (4, 30.0)])
    == ["230 230", "140 140", "230 230"]
}

test "once its sailing time has passed, the boat leaves at the fix's time" {
  expect arrivals_on(leaving_middle_town(20), [(20, 30.0), (30, 30.0), (160, 30.0), (161, 30.0)])
    == ["160 160", "170 170", "300 300", "301 301"]
}

test "the destination is counted from the last sailing time that the boat has to wait for" {
  (first, due) = each((10, 422), (160, 422), (161, 423), (250, 512))
  calls = "call 500 Middle Town\n{leave(first)}\ncall 500 Top\n{leave(300)}\ncall 7 Middle Town\ncall 9 Port"
  expect arrivals_on("upstream 12\ndownstream 30\n{calls}", [(0, 28.0)]) == ["10 {due}"]
}

test "a change of pace changes which sailing time that is, even among late fixes" {
  calls = "call 0 Middle Town\n{leave(200)}\ncall 0 Top\n{leave(300)}\ncall 0 Port"
  log: List<(Int, F64)> = [(60, 20.0), (70, 24.0), (0, 12.0), (30, 18.0), (80, 28.0)]
  expect arrivals_on("upstream 12\ndownstream 30\n{calls}", log)
    == ["110 455", "85 415", "45 415", "90 455", "85 415"]
}

test "a boat that will miss a sailing time leaves that call as soon as it gets there" {
  expect arrivals_on(leaving_middle_town(20), [(10, 28.0), (30, 28.0), (150, 28.0), (151, 28.0)])
    == ["20 160", "40 180", "160 300", "161 301"]
}

test "with yesterday's sailing times, the boat stays only at the calls that have none" {
  calls = "call 5 Middle Town\ncall 500 Top\n{leave(-1440)}\ncall 7 Middle Town\ncall 9 Port"
  expect arrivals_on("upstream 12\ndownstream 30\n{calls}", [(0, 28.0)]) == ["10 277"]
}

test "a dropped call's sailing time counts for nothing" {
  calls = "call 0 Port\n{leave(1000)}\ncall 60 Middle Town\ncall 0 Top"
  log: List<(Int, F64)> = [(0, 28.0), (10, 30.0), (20, 30.0)]
  expect arrivals_on("upstream 12\ndownstream 30\n{calls}", log)
    == ["55 1348", "69 1348", "220 220"]
}

test "an arrival that would be a dash without the sailing times is still a dash" {
  // The way after the sailing time is all upstream, but some before it isn't.
  expect arrivals_on(leaving_middle_town(20), [(0, 32.0)]) == ["- -"]
  text = "upstream 12\ncall 0 Middle Town\ncall 0 Port\n{leave(500)}\ncall 0 Top"
  expect arrivals_on(text, [(0, 28.0)]) == ["10 -"]
}

test "a sailing time gives no arrival beyond the calendar, nor one whose stay would be" {
  last_minute = time.max_millis / 60_000
  expect arrivals_on(leaving_middle_town(last_minute - 140), [(0, 28.0)]) == ["10 {last_minute}"]
  expect arrivals_on(leaving_middle_town(last_minute - 139), [(0, 28.0), (10, 30.0)])
    == ["10 -", "- -"]
  expect arrivals_on(leaving_middle_town(last_minute - 140), [(last_minute - 150, 30.0)]) == ["- -"]
}

test "a sailing time's seconds aren't rounded before the travel is added" {
  // Top is 138 minutes and 30 seconds from Pier.
  start = "upstream 12\ncall 0 Pier\nleave 1970-01-01T00:20"
  expect arrivals_on("{start}:30Z\ncall 0 Top", [(0, 28.3), (10, 30.3)]) == ["10 159", "159 159"]
  expect arrivals_on("{start}:31Z\ncall 0 Top", [(0, 28.3), (10, 30.3)]) == ["10 160", "160 160"]
}

type Town = Int where 0 <= it < 3
type Wait = Int where 0 <= it <= 400  // minutes

// At 12 km/h upstream, and 30 downstream.
fn travel(from: Int, to: Int) -> Duration {
  if to > from { 300ms * (to - from) } else { 120ms * (from - to) }
}

// The slow model goes from call to call, and returns each arrival. A call is a meter of Main, a
// stay and perhaps a sailing time.
fn model_arrivals(start: Int, leaving: Moment, calls: [(Int, Duration, Moment?)]) -> List<Moment> {
  var boat = start, clock = leaving, written = List<Moment>()
  for (along, stay, sailing) in calls {
    clock += travel(boat, along)
    boat = along
    written.push(clock.round_up(1m))
    clock = match sailing {
      none => clock + stay
      some(posted) => max(posted, clock)
    }
  }

  written
}

test "with any sailing times, the arrivals of a boat that lies still match a plain model" (
  drawn: List<(Town, Wait, Wait?)>,
  gaps: List<Wait>,
) {
  var towns = copy drawn.first_items(6)
  towns.push((2, 0, none))
  towns.dedup_by(((town, _, _)) => town)
  var text = "upstream 12\ndownstream 30\n", calls = List<(Int, Duration, Moment?)>(), posted = 0
  for index, (town, stay, wait) in towns {
    (name, along) = [("Port", 500), ("Middle Town", 30_000), ("Top", 58_000)][town]
    text.add("call {stay} {name}\n")
    calls.push((along, 1m * stay, none))
    if wait is some(minutes) and index < towns.size - 1 {
      posted += 1 + minutes
      text.add("{leave(posted)}\n")
      calls[index].2 = Moment.epoch() + 1m * posted
    }
  }

  boat = each(500, 28_000, 30_000)
  log = List.filled_by(
    gaps.size + 1,
    index => (gaps[..index].sum(gap => Int(gap)), F64(boat) / 1000.0),
  )
  is_at_call = calls[0].0 == boat
  ahead = calls[if is_at_call { 1 } else { 0 }..]
  for index, outlook in outlooks_on(text, log) {
    now = Moment.epoch() + 1m * log[index].0
    leaving = if is_at_call { max(calls[0].2 else (Moment.epoch() + calls[0].1), now) } else { now }
    due = model_arrivals(boat, leaving, ahead)
    expect (outlook?.next.arrival, outlook?.destination.arrival) == (due.first(), due.last())
  }
}

type Error = Int where 1 <= it <= 100_000  // minutes

// Moves the dates of some fixes ahead, to over 12 hours after the next fix, which is left alone.
// Returns the new log, and which fixes those are.
fn misdate(log: [(Int, F64)], errors: [Error?]) -> (List<(Int, F64)>, List<Int>) {
  var sent = copy log, wrong = List<Int>()
  for index, error in errors.first_items(log.size - 1) {
    if error is some(minutes) and wrong.last() != index - 1 {
      sent[index].0 = log[index + 1].0 + 720 + minutes
      wrong.push(index)
    }
  }

  (sent, wrong)
}

type Milepost = Int where 0 <= it < 8

test "whichever fixes have wrong dates, a boat makes the same calls on its way upriver" (
  drawn: List<(Milepost, Error?)>,
) {
  kms = [0.0]
    + drawn.map(((post, _)) => [0.0, 0.5, 5.0, 30.0, 30.3, 35.0, 58.0, 59.0][post]).sorted()
  log = List.filled_by(kms.size, index => (60 * index, kms[index]))
  (sent, _) = misdate(log, drawn.map(((_, error)) => error))
  names: List<Str> = ["Port", "Middle Town", "Pier", "Top"]
  expect calls_done(names, sent) == calls_done(names, log)
}

test "at a call, a fix with a wrong date counts on later lines as having the next one's time" (
  drawn: List<(Wait, Error?)>,
  stay: Wait,
) {
  var log =
    List.filled_by(drawn.size + 1, index => (drawn[..index].sum(((gap, _)) => Int(gap)), 30.0))
  (sent, wrong) = misdate(log, drawn.map(((_, error)) => error))
  for index in wrong { log[index].0 = log[index + 1].0 }

  text = "upstream 12\ncall {stay} Middle Town\ncall 0 Top"
  expected = arrivals_on(text, log)
  for index, found in arrivals_on(text, sent) {
    if not wrong.has(index) { expect found == expected[index] }
  }
}

test "a date is wrong only if the next placed fix is over 12 hours earlier, and otherwise on time" {
  expect calls_done(["Top"], [(0, 56.0), (730, 57.0), (10, 58.0)]) == "000"
  expect calls_done(["Top"], [(0, 56.0), (731, 57.0), (10, 58.0)]) == "001"
  expect calls_done(["Top"], [(10, 56.0), (1440, 57.0), (10, 58.0)]) == "001"
  expect calls_done(["Top"], [(11, 56.0), (1440, 57.0), (10, 58.0), (20, 58.0)]) == "0000"
  expect calls_done(["Top"], [(0, 56.0), (1440, 57.0), (1441, 57.0), (10, 58.0)]) == "0000"

  // The third fix is off the chart.
  expect calls_done(["Top"], [(0, 56.0), (1440, 57.0), (5, 70.0), (10, 58.0)]) == "0001"
}
