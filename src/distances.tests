import ./samples { Node, network, node_spot, river, spot }

fn distance_to_middle_town(channel: Str, along: Size, going: Direction?) -> Distance? {
  chart = river()
  guide = Guide(chart.junctions, spot(chart, "Main", 30_000))
  guide.distance_from(chart.junctions, spot(chart, channel, along), going)
}

test "a boat that's under way keeps on, though turning around would be shorter" {
  expect distance_to_middle_town("Arm", 500, :upstream) == Distance { upstream: 17_500 + 4000 }
  expect distance_to_middle_town("Arm", 500, none) == Distance { upstream: 20_000, downstream: 500 }
}

test "a boat that has to turn around takes the shortest way" {
  expect distance_to_middle_town("Arm", 5000, :downstream) == Distance { upstream: 13_000 + 4000 }
  expect distance_to_middle_town("Main", 30_001, :upstream) == Distance { downstream: 1 }
}

test "no way leads from water that isn't connected" {
  expect distance_to_middle_town("Lake", 500, each(none, some(Direction.upstream))) is none
}

// The slow model, in which a boat moves a node at a time, by one of `moves`. It returns every way
// to each node that's as short as any, so there's more than one only in a tie.
fn best_distances(junctions: [(Node, Node)], from: Int, moves: [Int]) -> List<List<Distance>> {
  var best = List<List<Distance>>.filled(24, []), pending: List<(Int, Int, Int)> = [(from, 0, 0)]
  while pending.pop() is some((node, upstream, downstream)) {
    best[node].retain(distance => distance.upstream + distance.downstream <= upstream + downstream)
    if best[node].any(distance => distance.upstream + distance.downstream < upstream + downstream) {
      continue
    }

    if best[node].has(Distance { upstream, downstream }) { continue }
    best[node].push(Distance { upstream, downstream })
    if moves.has(1) and node % 6 < 5 { pending.push((node + 1, upstream + 1, downstream)) }
    if moves.has(-1) and node % 6 > 0 { pending.push((node - 1, upstream, downstream + 1)) }
    for (a, b) in junctions {
      if a == node { pending.push((b, upstream, downstream)) }
      if b == node { pending.push((a, upstream, downstream)) }
    }
  }

  best
}

fn is_one_of(found: Distance?, right: [Distance]) -> Bool {
  if found is some(distance) { right.has(distance) } else { right.is_empty() }
}

test "on any network, the ways match a plain model" (drawn: List<(Node, Node)>, goal: Node) {
  junctions = drawn.filter(((a, b)) => a / 6 != b / 6)  // A channel can't join itself.
  chart = network(junctions, 1)
  guide = Guide(chart.junctions, node_spot(chart, goal, 1))
  for node in 0..24 {
    (from, shortest) = (node_spot(chart, node, 1), best_distances(junctions, node, [1, -1])[goal])
    expect is_one_of(between(chart.junctions, from, guide.goal), shortest)
    expect is_one_of(guide.distance_from(chart.junctions, from, none), shortest)
    for (going, move) in [(Direction.upstream, 1), (Direction.downstream, -1)] {
      onward = best_distances(junctions, node, [move])[goal]
      found = guide.distance_from(chart.junctions, from, going)
      expect is_one_of(found, if onward.is_empty() { shortest } else { onward })
    }
  }
}
