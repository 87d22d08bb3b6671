import ./samples { chart_of, degrees, points, river, spot }

fn ahead(chart: Chart, channel: Str, along: Size, direction: Direction) -> (Text, Int)? {
  landing = try next(chart, spot(chart, channel, along), direction)
  (landing.name, landing.distance)
}

test "the next landing depends on the direction" {
  expect ahead(river(), "Main", 35_000, :upstream) == ("Top", 23_000)
  expect ahead(river(), "Main", 35_000, :downstream) == ("Middle Town", 5000)
}

test "a nearer landing on a branch is passed over while the boat's own channel has one" {
  expect ahead(river(), "Main", 9000, :upstream) == ("Middle Town", 21_000)
  expect ahead(river(), "Arm", 1000, :upstream) == ("Island", 8000)
}

test "the distance follows the water past the end of a channel" {
  expect ahead(river(), "Arm", 10_000, :upstream) == ("Middle Town", 8000 + 4000)
  expect ahead(river(), "Arm", 8000, :downstream) == ("Port", 8000 + 9500)
  expect ahead(river(), "Creek", 3000, :downstream) == ("Middle Town", 3000 + 10_000)
}

test "there's no landing beyond the last, or on water that isn't connected" {
  expect ahead(river(), "Creek", 3000, :upstream) is none
  expect ahead(river(), "Main", 59_000, :upstream) is none
  expect ahead(river(), "Lake", 3000, each(Direction.all)) is none
}

test "a landing is still the next one while the boat lies alongside" {
  expect ahead(river(), "Main", 29_990, :upstream) == ("Middle Town", 10)
  expect ahead(river(), "Main", 30_200, :upstream) == ("Middle Town", 0)
  expect ahead(river(), "Main", 30_201, :upstream) == ("Top", 27_799)
  expect ahead(river(), "Main", 29_800, :downstream) == ("Middle Town", 0)
}

test "where a river splits, the nearest landing on either branch is next" {
  chart = chart_of("""
    channel Trunk
    {points([(0.0, 0.0), (10.0, 0.0)])}
    channel North
    flows-into Trunk
    {points([(10.0, 0.0), (10.0, 10.0)])}
    landing {degrees(10.0, 7.0)} Far
    channel South
    flows-into Trunk
    {points([(10.0, 0.0), (10.0, -10.0)])}
    landing {degrees(10.0, -4.0)} Near
    """)
  expect ahead(chart, "Trunk", 2000, :upstream) == ("Near", 12_000)
}
