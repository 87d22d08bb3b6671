import ./samples { Node, chart_of, degrees, fix_at, network, node_spot, point, points, river, spot }

fn ahead(chart: Chart, channel: Str, along: Size, direction: Direction) -> (Text, Int)? {
  landing = try next_by_water(chart, spot(chart, channel, along), direction)
  (landing.name, landing.distance)
}

test "the next landing depends on the direction" {
  expect ahead(river(), "Main", 35_000, :upstream) == ("Top", 23_000)
  expect ahead(river(), "Main", 35_000, :downstream) == ("Middle Town", 5000)
}

test "a nearer landing on a branch is passed over while the boat's own channel has one" {
  expect ahead(river(), "Main", 9000, :upstream) == ("Middle Town", 21_000)
  expect ahead(river(), "Arm", 1000, :upstream) == ("Island", 8000)
}

test "the distance follows the water past the end of a channel" {
  expect ahead(river(), "Arm", 10_000, :upstream) == ("Middle Town", 8000 + 4000)
  expect ahead(river(), "Arm", 8000, :downstream) == ("Port", 8000 + 9500)
  expect ahead(river(), "Creek", 3000, :downstream) == ("Middle Town", 3000 + 10_000)
}

test "there's no landing beyond the last, or on water that isn't connected" {
  expect ahead(river(), "Creek", 3000, :upstream) is none
  expect ahead(river(), "Main", 59_000, :upstream) is none
  expect ahead(river(), "Lake", 3000, each(Direction.all)) is none
}

test "a landing is still the next one while the boat lies alongside" {
  expect ahead(river(), "Main", 29_990, :upstream) == ("Middle Town", 10)
  expect ahead(river(), "Main", 30_200, :upstream) == ("Middle Town", 0)
  expect ahead(river(), "Main", 30_201, :upstream) == ("Top", 27_799)
  expect ahead(river(), "Main", 29_800, :downstream) == ("Middle Town", 0)
}

test "where a river splits, the nearest landing on either branch is next" {
  chart = chart_of("""
    channel Trunk
    {points([(0.0, 0.0), (10.0, 0.0)])}
    channel North
    flows-into Trunk
    {points([(10.0, 0.0), (10.0, 10.0)])}
    landing {degrees(10.0, 7.0)} Far
    channel South
    flows-into Trunk
    {points([(10.0, 0.0), (10.0, -10.0)])}
    landing {degrees(10.0, -4.0)} Near
    """)
  expect ahead(chart, "Trunk", 2000, :upstream) == ("Near", 12_000)
}

test "of two landings that are alongside, the nearer is next" {
  var chart = river()
  chart.add_landing("Fuel Dock", spot(chart, "Main", 30_250), point(30.25, 0.0))
  expect ahead(chart, "Main", 30_100, :upstream) == ("Middle Town", 0)
  expect ahead(chart, "Main", 30_150, :upstream) == ("Fuel Dock", 100)
}

test "the nearest landing over the ground is next, unless the boat is at one along its channel" {
  var chart = river()
  chart.add_landing("Ramp", spot(chart, "Main", 48_000), point(48.0, 0.2))
  chart.add_landing("Hut", spot(chart, "Lake", 2700), point(47.7, -0.5))
  chart.add_landing("Lodge", spot(chart, "Lake", 2850), point(47.85, -0.5))
  (along, name, distance) =
    each((47_400, "Ramp", 600), (47_750, "Hut", 0), (47_799, "Lodge", 0), (47_800, "Ramp", 200))
  here = Position { fix: fix_at(0s, F64(along) / 1000.0, -0.4), spot: spot(chart, "Main", along) }
  expect find(chart, here, :upstream) == NextLanding { name, distance }
}

// The slow model of `next_by_water`, in which a boat moves a node at a time. `way` is 1 or -1.
data Model { junctions: List<(Node, Node)>, landings: List<Node>, spacing: Size, way: Int }

// The landings on the node's channel, each with the meters by which it's ahead.
fn Model.leads(self, node: Int) -> List<(Int, Int)> {
  @landings
    .filter(landing => landing / 6 == node / 6)
    .map(landing => (Int(landing), (landing - node) * @way * @spacing))
}

// The meters to each node, for a boat that turns off only where its channel has no landing ahead.
fn Model.distances(self, from: Int) -> List<Int?> {
  var distances = List<Int?>.filled(24, none), pending: List<(Int, Int)> = [(from, 0)]
  while pending.pop() is some((node, distance)) {
    if distances[node] is some(known) and known <= distance { continue }
    distances[node] = distance
    if 0 <= node % 6 + @way < 6 { pending.push((node + @way, distance + @spacing)) }
    if @leads(node).any(((_, meters)) => meters >= 0) { continue }
    for (a, b) in @junctions {
      if a == node { pending.push((b, distance)) }
      if b == node { pending.push((a, distance)) }
    }
  }

  distances
}

// Every right answer. There's more than one only in a tie.
fn Model.answers(self, from: Int) -> List<NextLanding> {
  var found = @leads(from).filter(((_, meters)) => meters >= -200)
  if found.is_empty() {
    distances = @distances(from)
    found = @landings.filter_map(landing => (Int(landing), try distances[landing]))
  }

  found
    .filter(((_, meters)) => found.all(((_, other)) => meters.abs() <= other.abs()))
    .map(((landing, meters)) => NextLanding { name: "{landing}", distance: max(meters, 0) })
}

test "on any network, the next landing matches a plain model" (
  drawn: List<(Node, Node)>,
  sites: (Node, Node, Node?, Node?, Node?),
) {
  junctions = drawn.filter(((a, b)) => a / 6 != b / 6)  // A channel can't join itself.

  // With only a few landings, most searches have to leave their channel.
  landings = [some(sites.0), some(sites.1), sites.2, sites.3, sites.4].filter_map(site => site)
  spacing = each(100, 201)
  var chart = network(junctions, spacing)
  for node in landings {
    chart.add_landing("{node}", node_spot(chart, node, spacing), point(0.0, 0.0))
  }

  for (direction, way) in [(Direction.upstream, 1), (Direction.downstream, -1)] {
    model = Model { junctions, landings, spacing, way }
    for from in 0..24 {
      match next_by_water(chart, node_spot(chart, from, spacing), direction) {
        some(landing) => expect model.answers(from).has(landing)
        none => expect model.answers(from).is_empty()
      }
    }
  }
}
