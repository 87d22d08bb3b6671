import ./samples { Node, network, node_spot, river, spot }

test "a route goes around an island, and not across it" {
  chart = river()
  (from, to) = (spot(chart, "Main", 16_000), spot(chart, "Arm", 7000))
  route =
    between(chart.junctions, from, to, 13_000) else panic("there's a way by the island's foot")
  expect route.stops == [from, spot(chart, "Main", 10_000), spot(chart, "Arm", 0), to]
  expect route.length() == 13_000 and route.runs() == [-6000, 7000]
  expect between(chart.junctions, from, to, 12_999) is none
}

test "no route leads to a channel that isn't connected" {
  chart = river()
  expect between(chart.junctions, spot(chart, "Main", 50_000), spot(chart, "Lake", 5000), 1 << 50)
    is none
}

test "a route keeps to its channel, unless only a shortcut is short enough" {
  chart = river()
  (foot, head) = (spot(chart, "Arm", 0), spot(chart, "Arm", 18_000))
  expect between(chart.junctions, foot, head, 18_000)?.length() == 18_000
  expect between(chart.junctions, foot, head, 17_999)?.length() == 16_000
}

type Limit = Int where 0 <= it <= 12

// The distances between all nodes, by the Floyd-Warshall algorithm. 1000 means that there's no way.
fn all_distances(junctions: [(Node, Node)]) -> List<List<Int>> {
  var distances = List.filled_by(24, a => {
    List.filled_by(24, b => if a / 6 == b / 6 { (a - b).abs() } else { 1000 })
  })

  for (a, b) in junctions {
    distances[a][b] = 0
    distances[b][a] = 0
  }

  for via in 0..24 {
    for a in 0..24 {
      for b in 0..24 {
        distances[a][b] = min(distances[a][b], distances[a][via] + distances[via][b])
      }
    }
  }

  distances
}

test "routes match a plain model" (drawn: List<(Node, Node)>, from: Node, limit: Limit) {
  junctions = drawn.filter(((a, b)) => a / 6 != b / 6)  // A channel can't join itself.
  chart = network(junctions, 1)
  for to, distance in all_distances(junctions)[from] {
    found = between(chart.junctions, node_spot(chart, from, 1), node_spot(chart, to, 1), limit)
    expect (found is not none) == (distance <= limit)
    if found is some(route) and from / 6 != to / 6 { expect route.length() == distance }
  }
}
