// Whole voyages on the sample river, judged by the lines that they produce. The answers are worked
// out from the river's drawing, and not by the program's own geometry or routes.
import random
import time
import ./boats { Boat }
import ./fixes { Fix }
import ./samples { fix_at, river }

fn number(text: Str) -> F64 { text.to_float() else panic("{text} isn't a number") }

fn moment(text: Str) -> Moment { time.parse(text) else panic("{text} isn't a time") }

// The boat's true place and channel, when it has come this far up Main by way of Arm.
fn by_the_arm(km: F64) -> (F64, F64, Str) {
  if km < 10.0 { return (km, 0.0, "Main") }
  if km < 15.0 { return (10.0 + (km - 10.0) * 0.8, (km - 10.0) * 0.6, "Arm") }
  if km < 23.0 { return (km - 1.0, 3.0, "Arm") }
  if km < 28.0 {
    return (22.0 + (km - 23.0) * 0.8, 3.0 - (km - 23.0) * 0.6, "Arm")
  }

  (km - 2.0, 0.0, "Main")
}

test "a noisy trip around the island is followed, however often the fixes come" {
  (seconds, is_upstream) = (each(2, 15, 60, 600), each(true, false))
  var rng = random.new(each(1, 2)), readings = List<Fix?>(), kms = List<F64>()
  for elapsed in 0..=7200 by seconds {
    made = F64(elapsed) * 15.0 / 3600.0
    km = if is_upstream { 1.0 + made } else { 31.0 - made }
    (east, north, _) = by_the_arm(km)
    readings.push(fix_at(1s * elapsed, east + rng.normal() * 0.01, north + rng.normal() * 0.01))
    kms.push(km)
  }

  rows = Boat { chart: river() }.rows_for(readings)
  for index, row in rows {
    km = kms[index]
    expect row[1] is "ok" | "guess"
    if index * seconds >= 60 {
      expect row[4] == if is_upstream { "upstream" } else { "downstream" }
    }

    // Within 600 m of a junction, the two channels' water overlaps or nearly does.
    if (km - 10.0).abs() < 0.6 or (km - 28.0).abs() < 0.6 { continue }
    expect row[1] == "ok" and row[2] == by_the_arm(km).2
    expect number(row[3]).is_near(100.0 + if km < 28.0 { km } else { km - 2.0 }, 0.05)
    if index * seconds >= 600 {
      minutes = (moment(row[7]) - moment(row[0])).float_seconds() / 60.0
      expect minutes.is_near(number(row[6]) * 4.0, 1.0 + minutes * 0.05)
    }
  }
}

// Places for a wild voyage, with their distance in meters from the nearest bank.
table Haunt     | east: F64 | north: F64 | ashore: Int {
  port          | 0.5       | 0.1        | 0
  below_island  | 9.7       | 0.0        | 0
  island_foot   | 10.1      | 0.07       | 0
  arm_mouth     | 10.7      | 0.5        | 0
  beside_island | 16.0      | -0.68      | 480
  on_island     | 16.0      | 1.5        | 1300
  arm           | 16.0      | 3.0        | 0
  island_head   | 25.8      | 0.1        | 0
  creek_mouth   | 40.0      | 0.25       | 0
  creek         | 40.0      | 9.0        | 0
  beside_creek  | 40.62     | 9.0        | 520
  lake_shore    | 48.0      | -0.6       | 300
  lake          | 48.0      | -1.0       | 0
}

table Gap  | time: Duration {
  backward | -10m
  instant  | 0s
  second   | 1s
  minute   | 1m
  quarter  | 15m
  century  | 876_000h
}

type Hold = Int where 0 <= it <= 4

// The ways from a written position to Main: the kilometer on Main, and the distance to it.
fn ways_to_main(row: [Text]) -> List<(F64, F64)> {
  km = number(row[3])
  match row[2] {
    "Main" => [(km, 0.0)]
    // At each end, the banks part 467 m along Arm and 433 m along Main.
    "Arm" => [(110.0, 110.0), (110.433, 110.467), (125.567, 127.533), (126.0, 128.0)].map(
      ((on_main, on_arm)) => (on_main, (km - on_arm).abs())
    )
    "Creek" => [(140.0, km - 140.0)]
    else => []
  }
}

fn km_by_water(a: [Text], b: [Text]) -> F64 {
  var best = if a[2] == b[2] { (number(a[3]) - number(b[3])).abs() } else { F64.infinity() }
  for (a_km, a_distance) in ways_to_main(a) {
    for (b_km, b_distance) in ways_to_main(b) {
      best = min(best, a_distance + (a_km - b_km).abs() + b_distance)
    }
  }

  best
}

// A haunt of none is a line that can't be read.
test "the rules hold on any voyage, however wild" (legs: List<(Gap, Haunt?)>, max_held: Hold) {
  var elapsed = 0s, readings = List<Fix?>()
  for (gap, haunt) in legs.first_items(70) {  // More centuries than that would pass the year 9999.
    elapsed += gap.time
    readings.push(haunt.map(place => fix_at(elapsed, place.east, place.north)))
  }

  rows = Boat { chart: river(), max_held }.rows_for(readings)
  var last_placed: Size? = none
  for index, row in rows {
    expect row.size == 8
    (some(fix), some(haunt)) = (readings[index], legs[index].1) else {
      expect row[1] == "unreadable"
      continue
    }

    expect moment(row[0]) == fix.time
    expect (row[1] == "off-chart") == (haunt.ashore > 500)
    if row[1] is "off-chart" | "no-route" { continue }
    if row[7] != "-" { expect moment(row[7]) >= fix.time }
    if last_placed is some(last) {
      // The reaches allow up to 1.4 km, and the kilometers are written to 10 m.
      minutes = (fix.time - moment(rows[last][0])).abs().float_seconds() / 60.0
      expect km_by_water(rows[last], row) <= minutes + 1.42
    }

    last_placed = index
  }
}
