import time
import ./boats { Boat }
import ./charts { Direction }
import ./samples { chart_of, degrees, fix_at, points, river }

// The two landings are beyond any drawn voyage.
fn long_river() -> Chart {
  chart_of("""
    channel Long
    {points([(-500.0, 0.0), (500.0, 0.0)])}
    landing {degrees(-500.0, 0.0)} Low
    landing {degrees(500.0, 0.0)} High
    """)
}

// The boat makes 200 m a minute upstream, and 500 downstream.
fn has_true_arrival(row: [Text]) -> Bool {
  (some(now), some(km), some(arrival)) =
    (time.parse(row[0]), row[6].to_float(), time.parse(row[7])) else return false
  minutes = km * if row[4] == "upstream" { 5.0 } else { 2.0 }
  ((arrival - now).float_seconds() / 60.0).is_near(minutes, 1.0)
}

type Minutes = Int where 1 <= it <= 120
type Count = Int where 1 <= it <= 12
data Leg { direction: Direction, under_way: Minutes, extra_at_landing: Minutes }

// After one of its fixes, the tracker sends some from earlier, which it may have sent before.
data Backlog { after: u8, age: Minutes, count: Count }

test "late fixes change no other line's direction, and spoil no arrival" (
  legs: List<Leg>,
  backlogs: List<Backlog>,
) {
  gap = each(2, 10, 30)
  var speeds = List<Int>()
  for leg in legs.first_items(4) {
    speeds.grow_by(leg.under_way, if leg.direction == :upstream { 200 } else { -500 })
    speeds.grow_by(5 + 2 * gap + leg.extra_at_landing, 0)
  }

  // The minute of each fix, and whether it's late.
  var sent = List<(Int, Bool)>()
  fix_count = speeds.size / gap
  for index in 0..fix_count {
    now = index * gap
    sent.push((now, false))
    for backlog in backlogs.filter(backlog => Int(backlog.after) % fix_count == index) {
      start = max(now - backlog.age, 0)
      for minute in start..min(start + backlog.count * gap, now) by gap {
        sent.push((minute, true))
      }
    }
  }

  fixes = sent.map(((minute, is_late)) => {
    (fix_at(1m * minute, F64(speeds[..minute].sum()) / 1000.0, 0.0), is_late)
  })

  boat = Boat { chart: long_river() }
  in_order = boat.rows_for(fixes.filter(fix => not fix.1).map(fix => fix.0))
  rows = boat.rows_for(fixes.map(fix => fix.0))
  var may_lose_stretches = false
  for index, (minute, is_late) in sent {
    (row, plain) = (rows[index], in_order[minute / gap])
    if is_late {
      if row[4] == "stopped" and rows[index - 1][4] != "stopped" { may_lose_stretches = true }
      continue
    }

    // A boat that comes back toward a late fix looks like one whose clock was set back.
    if sent.get(index - 1) is some((late, true)) {
      from_late = speeds[late..minute].sum().abs()
      if from_late < speeds[minute - gap..minute].sum().abs() { may_lose_stretches = true }
    }

    expect row[..7] == plain[..7]
    if not may_lose_stretches { expect row[7] == plain[7] }

    // A boat that has just tied up looks slow until it shows as stopped.
    is_under_way = (speeds.get(minute - 1) else 0) != 0
    if is_under_way and row[7] != "-" { expect has_true_arrival(row) }
  }
}

test "a clock that's set back spoils no arrival when it catches up" (extra: Minutes) {
  gap = each(1, 7, 30)
  set_back = gap + 5 + extra  // Much less than this only looks like a faster boat.
  fixes: List<Fix?> = List.filled_by(130, index => {
    minute = index * gap
    fix_at(1m * if index > 5 { minute - set_back } else { minute }, F64(minute) * 0.2 - 400.0, 0.0)
  })

  boat = Boat { chart: long_river() }
  expect boat.rows_for(fixes)[1..].all(row => has_true_arrival(row))
}

type Mishap = crossing | detour | detour_among_late_fixes | wild_fix

test "no crossing, detour or wild fix spoils a steady boat's arrivals" (
  mishaps: List<(Mishap, Count)>,
) {
  gap = each(1, 4)
  (interval, km_per_fix) = (1m * gap, F64(gap) * 0.2)
  var time = 0s, east = -400.0, north = 0.7
  var fixes: List<Fix?> = [fix_at(time, east, north)]
  for (mishap, count) in mishaps.first_items(20) {
    for _ in 0..count {
      time += interval
      east += km_per_fix
      fixes.push(fix_at(time, east, north))
    }

    match mishap {
      :crossing => north = -north
      :detour => fixes.push(fix_at(time + interval, east, 3.0))
      :detour_among_late_fixes => {
        fixes.push(fix_at(time - interval, east - km_per_fix, north))
        fixes.push(fix_at(time + interval, east, 3.0))
      }
      :wild_fix => fixes.push(fix_at(time + interval, east + F64(gap) + 0.5, north))
    }

    // However it went, the boat has made half of its usual way.
    time += interval * 2
    east += km_per_fix
    fixes.push(fix_at(time, east, north))
  }

  boat = Boat { chart: long_river() }
  for row in boat.rows_for(fixes)[1..] {
    if row[4] == "upstream" { expect has_true_arrival(row) }
  }
}

type Town = Int where 0 <= it < 4
type Gap = Int where -60 <= it <= 120  // minutes since the fix before
type Site = Int where 0 <= it < 8

// The four landings, a fork, Creek, Lake, and a place that's off the chart.
const sites = [
  (0.5, 0.0),
  (18.0, 3.0),
  (30.0, 0.0),
  (58.0, 0.0),
  (10.1, 0.07),
  (40.0, 9.0),
  (50.0, -1.0),
  (5.0, 9.0),
]

fn fixes_for(log: [(Gap, Site)]) -> List<Fix?> {
  var now = 0s, fixes = List<Fix?>()
  for (gap, site) in log {
    now += 1m * gap
    fixes.push(fix_at(now, sites[site].0, sites[site].1))
  }

  fixes
}

fn fast_boat(take trip: Text?) -> Boat { Boat { chart: river(), top_speed: 200, trip } }

test "however the fixes go, a trip only adds its columns, and its calls and arrivals are in order" (
  towns: List<(Town, Minutes)>,
  log: List<(Gap, Site)>,
) {
  var calls = copy towns.first_items(8)
  calls.dedup_by(((town, _)) => town)
  if calls.is_empty() { calls.push((0, 1)) }
  names = calls.map(((town, _)) => ["Port", "Island", "Middle Town", "Top"][town])
  plan = List.filled_by(calls.size, index => "call {calls[index].1} {names[index]}\n").join("")

  plain = fast_boat(none).sail(fixes_for(log))
  planned = fast_boat(each("", "upstream 9\ndownstream 20\n") + plan).sail(fixes_for(log))
  var next = 0
  for index, line in planned {
    expect line.released_by == plain[index].released_by
    row = line.columns
    expect row.size == 14 and row[..8] == plain[index].columns
    if row[1] is not "ok" | "guess" { continue }
    while next < names.size and names[next] != row[8] { next += 1 }
    expect (row[8], row[11])
      == if next < names.size { (names[next], names[names.size - 1]) } else { ("-", "-") }
    known = [row[0], row[10], row[13]].filter_map(cell => time.parse(cell))
    expect known.is_sorted() and (row[10] != "-" or row[13] == "-")
  }
}

test "however the fixes go, sailing times change only the two arrivals, which stay in order" (
  towns: List<(Town, Minutes, Gap?)>,
  log: List<(Gap, Site)>,
) {
  var calls = copy towns.first_items(8)
  calls.push((3, 1, none))
  calls.dedup_by(((town, _, _)) => town)
  var plan: List<Text> = [each("", "upstream 9", "upstream 9\ndownstream 20")]
  var posted = Moment.epoch() - each(0h, 6h)
  for index, (town, stay, wait) in calls {
    plan.push("call {stay} {["Port", "Island", "Middle Town", "Top"][town]}")
    if wait is some(minutes) and index < calls.size - 1 {
      posted += 1s + 1m * minutes.abs()
      plan.push("leave {posted}")
    }
  }

  untimed = plan.filter(line => not line.starts_with("leave"))
  plain = fast_boat(untimed.join("\n")).rows_for(fixes_for(log))
  timed = fast_boat(plan.join("\n")).rows_for(fixes_for(log))
  expect timed.size == plain.size
  for index, row in timed {
    for column, cell in plain[index] {
      expect if column is 10 | 13 {
        (row[column] == "-") == (cell == "-")
      } else {
        row[column] == cell
      }
    }

    expect [row[0], row[10], row[13]].filter_map(cell => time.parse(cell)).is_sorted()
  }
}
