// The lines of output. Each has the same columns, between tabs, with a dash for what isn't known.
import time
import ./arrivals { Estimate }
import ./charts { Chart, Spot }
import ./fixes { Fix }
import ./matching { Decision }
import ./next_landing
import ./positions { Position }
import ./progress { Progress }
import ./steps { Step }
import ./trips { Trip }

const column_count = 8

fn row(take known: List<Text>) -> List<Text> {
  known.grow_to(column_count, "-")
  known
}

fn local_time(moment: Moment, fix: Fix) -> Text {
  time.Timestamp.of(moment).format_with_offset(fix.utc_offset)
}

fn kilometers(meters: Int) -> Text { (F64(meters) / 1000.0).to_fixed(2) }

fn motion(progress: Progress) -> Str {
  if progress.is_stopped { "stopped" } else { progress.heading?.name else "-" }
}

// The columns about the next landing, as many of them as are known.
fn landing_columns(chart: Chart, progress: Progress, fix: Fix, spot: Spot) -> List<Text> {
  direction = progress.heading else return []
  landing = next_landing.find(chart, Position { fix, spot }, direction) else return []
  arrival = progress.arrival(fix.time, landing.distance).map(moment => local_time(moment, fix))
  [landing.name, kilometers(landing.distance), arrival else "-"]
}

fn placed(chart: Chart, progress: Progress, fix: Fix, spot: Spot, is_guess: Bool) -> List<Text> {
  position: List<Text> = [
    local_time(fix.time, fix),
    if is_guess { "guess" } else { "ok" },
    chart.channels[spot.channel].name,
    kilometers(chart.river_distance(spot)),
    motion(progress),
  ]
  row(position + landing_columns(chart, progress, fix, spot))
}

// `progress` has to include this decision's step.
fn columns(chart: Chart, progress: Progress, decision: Decision) -> List<Text> {
  claim result.size == 8
  claim if decision.step.reading() is some(fix) {
    result[0] == local_time(fix.time, fix)
  } else {
    result[0] == "-"
  }

  claim match decision.step.outcome {
    :unreadable => result[1] == "unreadable" and are_dashes(result[2..])
    :off_chart(_) => result[1] == "off-chart" and are_dashes(result[2..])
    :no_route(_) => result[1] == "no-route" and are_dashes(result[2..])
    :placed(_, _) => if decision.is_guess { result[1] == "guess" } else { result[1] == "ok" }
  }

  claim if decision.step.outcome is :placed(_, route) {
    result[2] == chart.channels[route.end().channel].name
      and result[3] == kilometers(chart.river_distance(route.end()))
      and result[4] == motion(progress)
  }

  // The landing is the next one from this spot, and its arrival is estimated from this fix's time.
  claim if decision.step.outcome is :placed(fix, route) {
    if progress.heading is some(heading)
        and next_landing.find(chart, Position { fix, spot: route.end() }, heading)
          is some(landing) {
      result[5] == landing.name
        and result[6] == kilometers(landing.distance)
        and match progress.arrival(fix.time, landing.distance) {
          some(arrival) => result[7] == local_time(arrival, fix)
          none => result[7] == "-"
        }
    } else {
      are_dashes(result[5..])
    }
  }

  match decision.step.outcome {
    :unreadable => row(["-", "unreadable"])
    :off_chart(fix) => row([local_time(fix.time, fix), "off-chart"])
    :no_route(fix) => row([local_time(fix.time, fix), "no-route"])
    :placed(fix, route) => placed(chart, progress, fix, route.end(), decision.is_guess)
  }
}

spec fn are_dashes(cells: [Text]) -> Bool {
  every cell in cells { cell == "-" }
}

// The three columns about one call have its name, and as much of its estimate as is known.
spec fn tells_of(cells: [Text], name: Text, estimate: Estimate?, fix: Fix) -> Bool {
  [title, distance, arrival] = cells else return false
  known = estimate else return title == name and distance == "-" and arrival == "-"
  title == name and distance == kilometers(known.distance) and match known.arrival {
    some(moment) => arrival == local_time(moment, fix)
    none => arrival == "-"
  }
}

fn call_columns(name: Text, estimate: Estimate?, fix: Fix) -> List<Text> {
  claim tells_of(result, name, estimate, fix)

  known = estimate else return [name, "-", "-"]
  [name, kilometers(known.distance), known.arrival.map(moment => local_time(moment, fix)) else "-"]
}

// The next call and the destination. `trip` and `progress` have to include this step.
fn trip_columns(chart: Chart, progress: Progress, trip: Trip, step: Step) -> List<Text> {
  claim result.size == 6
  claim if step.outcome is :placed(fix, route) and trip.done < trip.plan.calls.size {
    ahead = trip.outlook(chart, Position { fix, spot: route.end() }, progress.going())
    tells_of(result[..3], trip.plan.calls[trip.done].landing.name, ahead?.next, fix)
      and tells_of(
        result[3..],
        trip.plan.calls[trip.plan.calls.size - 1].landing.name,
        ahead?.destination,
        fix,
      )
  } else {
    are_dashes(result)
  }

  calls = trip.plan.calls[trip.done..]
  (:placed(fix, route), some(next), some(destination)) =
    (step.outcome, calls.first(), calls.last()) else return ["-", "-", "-", "-", "-", "-"]
  outlook = trip.outlook(chart, Position { fix, spot: route.end() }, progress.going())
  call_columns(next.landing.name, outlook?.next, fix)
    + call_columns(destination.landing.name, outlook?.destination, fix)
}

pub fn line(chart: Chart, progress: Progress, decision: Decision, trip: Trip? = none) -> Text {
  // A trip only adds columns at the end.
  claim result == match trip {
    some(known) => {
      (
        columns(chart, progress, decision) + trip_columns(chart, progress, known, decision.step)
      ).join("\t")
    }
    none => columns(chart, progress, decision).join("\t")
  }

  var cells = columns(chart, progress, decision)
  if trip is some(known) {
    cells.append(trip_columns(chart, progress, known, decision.step))
  }

  cells.join("\t")
}
