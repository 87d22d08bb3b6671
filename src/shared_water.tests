import ./charts { Chart }
import ./routes
import ./samples { chart_of, points, spot }

// River is 3 km wide, and runs east. The chart's other channels are 400 m wide.
fn with_river(others: [(Str, Str, List<(F64, F64)>)]) -> Chart {
  var text = "channel River\nwidth 3000\n{points([(0.0, 0.0), (60.0, 0.0)])}"
  for (name, joins, corners) in others {
    text.add("\nchannel {name}\nwidth 400\n{joins}\n{points(corners)}")
  }

  chart_of(text)
}

// The runs of a channel that are beside water it shares with another, in hundreds of meters.
fn runs(chart: Chart, name: Str, other: Str) -> List<(Int, Int)> {
  var found = List<(Int, Int)>()
  for at in 0..=chart.channels[spot(chart, name, 0).channel].length / 100 {
    if not chart.shares_water(spot(chart, name, at * 100), spot(chart, other, 0).channel) {
      continue
    }

    if found.last() is some((low, high)) and high == at - 1 {
      found[found.size - 1] = (low, at)
    } else {
      found.push((at, at))
    }
  }

  found
}

test "shared water runs from each end of a side channel to where the banks part" {
  // The inner bank leaves River's 2,767 m along Arm, and 2,333 m along River.
  corners: List<(F64, F64)> = [(10.0, 0.0), (14.0, 3.0), (22.0, 3.0), (26.0, 0.0)]
  chart = with_river([("Arm", "flows-into River\nflows-from River", corners)])
  expect runs(chart, "Arm", "River") == [(0, 28), (152, 180)]
  expect runs(chart, "River", "Arm") == [(99, 123), (237, 261)]
}

test "water that's shared again after the banks have parted doesn't count" {
  corners: List<(F64, F64)> = [(10.0, 0.0), (14.0, 3.0), (22.0, 3.0), (26.0, 0.0)]
  expect runs(with_river([("Arm", "flows-into River", corners)]), "Arm", "River") == [(0, 28)]
  expect runs(with_river([("Arm", "flows-from River", corners)]), "Arm", "River") == [(152, 180)]
  expect runs(with_river([("Arm", "", corners)]), "Arm", "River").is_empty()
}

test "a channel that's drawn from short of the bank shares no water" {
  chart = with_river([("Creek", "flows-into River", [(10.0, 1.9), (12.0, 1.9), (20.0, 0.0)])])
  expect runs(chart, "Creek", "River").is_empty()
}

test "two channels share water only if they're joined to the third at the same place" {
  start = each(10.0, 10.1)
  chart = with_river([
    ("Left", "flows-into River", [(10.0, 0.0), (10.0, 20.0)]),
    ("Right", "flows-into River", [(start, 0.0), (start + 2.0, 20.0)]),
  ])
  expect runs(chart, "Left", "Right").size == if start == 10.0 { 1 } else { 0 }
}

test "a narrow river shares water on both sides of a wide one's mouth" {
  chart = chart_of("""
    channel Narrow
    width 400
    {points([(0.0, 0.0), (20.0, 0.0)])}
    channel Wide
    width 2040
    flows-into Narrow
    {points([(10.0, 0.0), (10.0, 20.0)])}
    """)
  expect runs(chart, "Narrow", "Wide") == [(90, 110)]
  expect runs(chart, "Wide", "Narrow") == [(0, 2)]
}

test "shared water follows a bend, but doesn't cross the neck of a meander" {
  chart = chart_of("""
    channel River
    width 1000
    {points([(0.0, 0.0), (10.0, 0.0), (10.0, 1.1), (0.0, 1.1)])}
    channel Inside
    width 100
    flows-into River
    {points([(9.0, 0.3), (9.7, 0.3), (9.7, 0.8), (9.0, 0.8)])}
    channel Cut
    width 400
    flows-into River
    {points([(1.0, 0.0), (5.0, 1.1)])}
    """)
  expect runs(chart, "Inside", "River") == [(0, 19)]
  expect runs(chart, "River", "Cut") == [(9, 36)]  // The banks part at 3,572 m.
}

test "a route can't skip the pool past a river's end" {
  chart = with_river([("Upper", "flows-into River", [(60.0, 0.0), (70.0, 0.0)])])
  (from, to) = (spot(chart, "River", 59_000), spot(chart, "Upper", 3000))
  expect routes.between(chart.links, from, to, 9000)?.length() == 4000
}
