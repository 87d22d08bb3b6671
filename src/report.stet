// The lines of output. Each has the same columns, between tabs, with a dash for what isn't known.
import time
import ./charts { Chart, Spot }
import ./fixes { Fix }
import ./landings
import ./matching { Decision }
import ./progress { Progress }

const column_count = 8

fn row(take columns: List<Text>) -> Text {
  columns.grow_to(column_count, "-")
  columns.join("\t")
}

fn local_time(moment: Moment, fix: Fix) -> Text {
  time.Timestamp.of(moment).format_with_offset(fix.utc_offset)
}

fn kilometers(meters: Int) -> Text { (F64(meters) / 1000.0).to_fixed(2) }

fn motion(progress: Progress) -> Str {
  if progress.is_stopped { "stopped" } else { progress.heading?.name else "-" }
}

// The columns about the next landing, as many of them as are known.
fn outlook(chart: Chart, progress: Progress, fix: Fix, spot: Spot) -> List<Text> {
  direction = progress.heading else return []
  landing = landings.next(chart, spot, direction) else return []
  arrival = progress.arrival(fix.time, landing.distance).map(moment => local_time(moment, fix))
  [landing.name, kilometers(landing.distance), arrival else "-"]
}

fn placed(chart: Chart, progress: Progress, fix: Fix, spot: Spot, is_guess: Bool) -> Text {
  position: List<Text> = [
    local_time(fix.time, fix),
    if is_guess { "guess" } else { "ok" },
    chart.channels[spot.channel].name,
    kilometers(chart.river_distance(spot)),
    motion(progress),
  ]
  row(position + outlook(chart, progress, fix, spot))
}

// `progress` has to include this decision's step.
pub fn line(chart: Chart, progress: Progress, decision: Decision) -> Text {
  match decision.step.outcome {
    :unreadable => row(["-", "unreadable"])
    :off_chart(fix) => row([local_time(fix.time, fix), "off-chart"])
    :no_route(fix) => row([local_time(fix.time, fix), "no-route"])
    :placed(fix, route) => placed(chart, progress, fix, route.end(), decision.is_guess)
  }
}
