// Finds the landing that the boat will come to next.
import ./charts { Chart, Direction, Landing, Spot }
import ./search

// A boat this close is at the landing, even if its fix is past it. Otherwise the next landing
// would flicker while the boat is moored.
const alongside = 200

pub data NextLanding { name: Text, distance: Size }

// How far the boat has to go to a landing on its own channel. It's negative for one behind it.
fn lead(spot: Spot, direction: Direction, landing: Landing) -> Int {
  match direction {
    :upstream => landing.along - spot.along
    :downstream => spot.along - landing.along
  }
}

// Returns the nearest landing on the spot's channel, of those that are at most `behind` behind it.
fn nearest(chart: Chart, spot: Spot, direction: Direction, behind: Size) -> read Landing? {
  landing = try chart.landings_on(spot.channel).min_by(landing => {
    distance = lead(spot, direction, landing)
    (distance < -behind, distance.abs())
  })

  if lead(spot, direction, landing) < -behind { none } else { landing }
}

// The boat is taken to stay in a channel that has a landing ahead. From any other, it may take any
// branch, but doesn't turn around.
fn ways_on(chart: Chart, spot: Spot, direction: Direction) -> List<Spot> {
  if nearest(chart, spot, direction, 0) is some(landing) {
    return [Spot { ..spot, along: landing.along }]
  }

  var ways = copy chart.crossings_from(spot)
  if chart.next_junction(spot, direction) is some(junction) { ways.push(junction) }
  ways
}

fn landing_at(chart: Chart, spot: Spot) -> read Landing? {
  chart.landings_on(spot.channel).first_where(landing => landing.along == spot.along)
}

pub fn next(chart: Chart, from: Spot, direction: Direction) -> NextLanding? {
  if nearest(chart, from, direction, alongside) is some(landing) {
    return NextLanding { name: landing.name, distance: max(lead(from, direction, landing), 0) }
  }

  found = search.shortest(
    from,
    Int.max_value(),
    spot => ways_on(chart, spot, direction),
    spot => landing_at(chart, spot) is not none,
  )
  route = try found.route
  landing = landing_at(chart, route.end()) else panic("the route ends at a landing")
  NextLanding { name: landing.name, distance: route.length() }
}
