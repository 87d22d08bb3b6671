import ./landings { Landing }
import ./samples { point, river, spot }

// Returns the line and the problem for which the trip is refused.
fn refused(text: Str, chart: Chart = river()) -> (Int, Problem)? {
  _ = parse(chart, text) catch e { return (e.line, e.problem) }
  none
}

test "a trip may have comments, indents, CR LF and a byte-order mark" {
  chart = river()
  text = "\u{feff}# A note\r\n\r\n  call 0 Middle \t Town\r\ndownstream 200\r\ncall 10080 Island"
  expect parse(chart, text) == Plan {
    calls: [
      Call {
        landing: Landing {
          name: "Middle Town",
          spot: spot(chart, "Main", 30_000),
          point: point(30.0, -0.2),
        },
        stay: 0,
        distance: Distance {},
      },
      Call {
        landing: Landing {
          name: "Island",
          spot: spot(chart, "Arm", 9000),
          point: point(18.0, 3.1),
        },
        stay: 10_080,
        distance: Distance { downstream: 4000 + 9000 },
      },
    ],
    downstream: 200,
  }
}

test "mistakes in a trip are refused, with their line" {
  expect refused(each("", "# nothing\n\n", "\nupstream 1")) == (1, :no_calls)
  expect refused("call 0 Top\n{each("stop 0 Port", "Call 0 Port")}") == (2, :unknown_word)
  expect refused("upstream 1\ndownstream 1\n{each("up", "down")}stream 1") == (3, :said_twice)
  expect refused(each("call 5", "call 5 Top\u{1b}[2J")) == (1, :bad_name)
}

test "a trip's numbers are whole, and in range" {
  bad = each("", "-1", "1.5", "1e1", "nan", "99999999999999999999")
  expect refused("call {each(bad, "10081")} Top") == (1, :bad_stay)
  expect refused("upstream {each(bad, "0", "201", "12 km/h")}") == (1, :bad_speed)
  expect refused("call") == (1, :bad_stay)
}

test "a call names just one landing" {
  var chart = river()
  (channel, place) = each(("Main", point(0.5, 0.0)), ("Lake", point(45.5, -1.0)))
  chart.add_landing("Port", spot(chart, channel, 500), place)
  expect refused("call 0 {each("top", "Main", "Top # a note")}", chart) == (1, :unknown_landing)
  expect refused("call 0 Top\ncall 0 Port", chart) == (2, :unclear_landing)
  expect refused("call 0 Top", chart) is none
}

test "a landing may come again, but not twice in a row" {
  expect refused("call 0 Top\ncall 0 Port\ncall 0 Top") is none
  expect refused("call 0 Top\nupstream 9\ncall 5 Top") == (3, :repeated_call)
}

test "water has to join each call to the one before" {
  var chart = river()
  chart.add_landing("Lodge", spot(chart, "Lake", 500), point(45.5, -1.0))
  expect refused("call 0 Lodge", chart) is none
  expect refused("call 0 Top\n\ncall 0 Lodge", chart) == (3, :no_way)
}

test "the way between two calls on one channel takes a shortcut" {
  var chart = river()
  chart.add_landing("Foot", spot(chart, "Arm", 100), point(10.08, 0.06))
  chart.add_landing("Head", spot(chart, "Arm", 17_800), point(25.84, 0.12))
  expect parse(chart, "call 0 Foot\ncall 0 Head").calls[1].distance
    == Distance { upstream: 16_000, downstream: 100 + 200 }
}

const at_nine = "leave 1970-01-01T09:00:00Z"

test "a sailing time belongs to the nearest call above it, and may have any offset" {
  when = each("09:00:00Z", "05:00:00-04:00", "14:30:00.000+05:30")
  text = "call 1 Port\ncall 2 Top\n\n# A note\nupstream 9\n  leave 1970-01-01T{when}\ncall 3 Port"
  expect parse(river(), text).calls.map(call => call.sailing) == [none, Moment.epoch() + 9h, none]
}

test "a sailing time is written as a fix's is, with nothing after it" {
  line = each(
    "leave",
    "leave 09:00",
    "leave 1970-01-01T09:00:00",
    "leave 1970-01-01 09:00:00Z",
    "leave 1970-02-30T09:00:00Z",
    "{at_nine},",
    "{at_nine} # sharp",
  )
  expect refused("call 0 Port\n{line}\ncall 0 Top") == (2, :bad_time)
}

test "only a call before the destination has a sailing time, and only one" {
  expect refused("upstream 9\n{at_nine}{each("", "\ncall 0 Top")}") == (2, :nothing_to_leave)
  expect refused("call 0 Port\n{at_nine}\nleave 1970-01-02T09:00:00Z\ncall 0 Top")
    == (3, :left_twice)
  expect refused("call 0 Port\n{at_nine}\nupstream 9") == (2, :left_destination)
  expect refused("call 0 Port\nleave 1970-01-01T08:00:00Z\ncall 0 Top\n{at_nine}")
    == (4, :left_destination)
}

test "each sailing time is later than the one before, whatever their offsets" {
  start = "call 0 Port\n{at_nine}\ncall 0 Island\ncall 0 Top\nleave 1970-01-01T"
  too_soon = each("09:00:00Z", "08:59:59Z", "10:00:00+01:00")
  expect refused("{start}{too_soon}\ncall 0 Port") == (5, :left_too_soon)
  expect refused("{start}{each("09:00:01Z", "06:00:00-04:00")}\ncall 0 Port") is none
  expect refused("{start}11:00:00Z\ncall 0 Port\nleave 1970-01-01T10:00:00Z\ncall 0 Top")
    == (7, :left_too_soon)
}
