fn pace_of(samples: [(Size, Duration)]) -> Pace {
  var pace = Pace()
  for (meters, time) in samples { pace.record(Sample { meters, time }) }
  pace
}

fn time_for(pace: Pace, distance: Size) -> Duration? {
  (try pace.arrival(Moment.epoch(), distance)) - Moment.epoch()
}

test "there's no estimate until the boat has made some progress" {
  expect time_for(Pace(), 1000) is none
}

test "the pace is the distance over the time of the last half hour" {
  expect time_for(pace_of([(1000, 10m), (5000, 20m)]), 12_000) == 1h
  expect time_for(pace_of([(9000, 1m), (1000, 10m), (5000, 20m)]), 12_000) == 1h
}

test "a sample that's longer than that counts only until the next" {
  expect time_for(pace_of([(2000, 10m), (20_000, 10h)]), 2000) == 1h
  expect time_for(pace_of([(2000, 10m), (20_000, 10h), (200, 1m)]), 2000) == 10m
}

test "an arrival is rounded up to the minute" {
  expect time_for(pace_of([(1000, 1m)]), 1001) == 2m
  expect time_for(pace_of([(1000, 1m)]), 0) == 0s
}

test "there's no estimate beyond the calendar" {
  expect time_for(pace_of([(1, 1000h)]), each(1_000_000, 1 << 50)) is none
}
