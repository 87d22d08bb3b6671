// Reads a trip's plan from its text, whose format is in README.md.
import time
import ./chart_file { Statement, parse_name, statements }
import ./charts { Chart }
import ./distances { Distance }
import ./plans { Call, Minutes, Plan, PlannedSpeed }

pub table Problem  | message: Str {
  no_calls         | "the trip has no calls"
  unknown_word     | "expected call, leave, upstream or downstream"
  said_twice       | "the trip already has one of these"
  bad_speed        | "expected a speed in whole km/h, from 1 to 200"
  bad_stay         | "expected a stay in whole minutes, from 0 to 10080"
  bad_name         | "expected a name, with no control characters"
  unknown_landing  | "no landing on the chart has that name"
  unclear_landing  | "several landings on the chart have that name"
  repeated_call    | "this is the same landing as the call before it"
  no_way           | "no water joins this call to the one before it"
  bad_time         | "expected an RFC 3339 time, and nothing after it"
  nothing_to_leave | "there's no call above this to leave"
  left_twice       | "this call already has a sailing time"
  left_destination | "the destination can't have a sailing time"
  left_too_soon    | "this sailing time isn't later than the one before it"
}

pub data TripError { line: Int, problem: Problem }

fn refusal(statement: Statement, problem: Problem) -> TripError {
  TripError { line: statement.line, problem }
}

fn parse_speed(words: [Str]) -> PlannedSpeed? {
  [speed] = words else return none
  PlannedSpeed.of(try speed.to_int())
}

fn parse_stay(words: [Str]) -> Minutes? { Minutes.of(try (try words.first()).to_int()) }

fn parse_time(words: [Str]) -> Moment? {
  [when] = words else return none
  time.parse(when)
}

fn set_speed(edit speed: PlannedSpeed?, statement: Statement) {
  if speed is not none { fail refusal(statement, :said_twice) }
  speed = some(parse_speed(statement.rest) else fail refusal(statement, :bad_speed))
}

fn add_call(edit calls: List<Call>, chart: Chart, statement: Statement) {
  stay = parse_stay(statement.rest) else fail refusal(statement, :bad_stay)
  name = parse_name(statement.rest[1..]) else fail refusal(statement, :bad_name)
  landing = match chart.find_landings(name) {
    [] => fail refusal(statement, :unknown_landing)
    [only] => only
    else => fail refusal(statement, :unclear_landing)
  }

  var distance = Distance {}
  if calls.last() is some(before) {
    if before.landing.name == name { fail refusal(statement, :repeated_call) }
    distance = distances.between(chart.junctions, before.landing.spot, landing.spot)
      else fail refusal(statement, :no_way)
  }

  calls.push(Call { landing, stay, distance })
}

fn set_sailing(edit calls: List<Call>, statement: Statement) {
  sailing = parse_time(statement.rest) else fail refusal(statement, :bad_time)
  above = calls.last() else fail refusal(statement, :nothing_to_leave)
  if above.sailing is not none { fail refusal(statement, :left_twice) }
  if calls.last_where(call => call.sailing is not none)?.sailing is some(before)
      and sailing <= before {
    fail refusal(statement, :left_too_soon)
  }

  calls[calls.size - 1].sailing = sailing
}

pub fn parse(chart: Chart, text: Str) -> Plan {
  var plan = Plan {}, last_leave_line = 0
  for statement in statements(text) {
    match statement.keyword {
      "call" => add_call(edit plan.calls, chart, statement)
      "leave" => {
        set_sailing(edit plan.calls, statement)
        last_leave_line = statement.line
      }
      "upstream" => set_speed(edit plan.upstream, statement)
      "downstream" => set_speed(edit plan.downstream, statement)
      else => fail refusal(statement, :unknown_word)
    }
  }

  destination = plan.calls.last() else fail TripError { line: 1, problem: :no_calls }
  if destination.sailing is not none {
    fail TripError { line: last_leave_line, problem: :left_destination }
  }

  plan
}
