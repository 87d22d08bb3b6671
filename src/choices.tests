import ./samples { fix_at, river, spot }

const rules = Rules { margin: 500, top_speed: 60 }

// The outcomes that a fix could have, likeliest first, after one on the equator at time 0.
fn outcomes(from: (Str, Size), east: F64, fix: Fix) -> List<Text> {
  chart = river()
  before = Position { fix: fix_at(0s, east, 0.0), spot: spot(chart, from.0, from.1) }
  found = after(chart, rules, before, sight(chart, rules, fix))
  found.sorted_by(choice => choice.cost).map(choice => match choice.step.outcome {
    :placed(_, route) => chart.channels[route.end().channel].name
    :no_route(_) => "no route"
    :off_chart(_) => "off the chart"
    :unreadable => "unreadable"
  })
}

test "both channels are possible at a fork, and the one that the fix is in is likelier" {
  expect outcomes(("Main", 9000), 9.0, fix_at(5m, 10.5, 0.0)) == ["Main", "Arm"]
  expect outcomes(("Main", 9000), 9.0, fix_at(5m, 10.5, 0.375)) == ["Arm", "Main"]
}

test "the boat keeps to its channel while it's in the water of two" {
  expect outcomes(("Main", 9000), 9.0, fix_at(5m, 10.1, 0.075)) == ["Main", "Arm"]
}

test "a nearer channel that isn't connected is never chosen" {
  expect outcomes(("Main", 48_000), 48.0, fix_at(each(5m, 999h), 49.0, -0.65)) == ["Main"]
  expect outcomes(("Main", 48_000), 48.0, fix_at(each(5m, 999h), 49.0, -1.0)) == ["no route"]
}

test "the far side of an island takes as long to reach as the way around it" {
  // The last passage before the banks part is 420 m up Main and 450 m up Arm. So the route is
  // 12.13 km, of which the two channels' reaches allow 1.3.
  expect outcomes(("Main", 16_000), 16.0, fix_at(649s, 16.0, 3.0)) == ["no route"]
  expect outcomes(("Main", 16_000), 16.0, fix_at(each(650s, -650s), 16.0, 3.0)) == ["Arm"]
}

test "a fix that's far from every channel is off the chart" {
  expect outcomes(("Main", 16_000), 16.0, fix_at(5m, 16.0, 1.5)) == ["off the chart"]
}
