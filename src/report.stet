// The lines of output. Each has the same columns, between tabs, with a dash for what isn't known.
import time
import ./charts { Chart, Spot }
import ./fixes { Fix }
import ./matching { Decision }
import ./progress { Progress }

const column_count = 5

fn row(take columns: List<Text>) -> Text {
  columns.grow_to(column_count, "-")
  columns.join("\t")
}

fn local_time(moment: Moment, fix: Fix) -> Text {
  time.Timestamp.of(moment).format_with_offset(fix.utc_offset)
}

fn kilometers(meters: Int) -> Text { (F64(meters) / 1000.0).to_fixed(2) }

fn motion(progress: Progress) -> Str {
  if progress.is_stopped { "stopped" } else { progress.heading?.name else "-" }
}

fn placed(chart: Chart, progress: Progress, fix: Fix, spot: Spot, is_guess: Bool) -> Text {
  row([
    local_time(fix.time, fix),
    if is_guess { "guess" } else { "ok" },
    chart.channels[spot.channel].name,
    kilometers(chart.river_distance(spot)),
    motion(progress),
  ])
}

// `progress` has to include this decision's step.
pub fn line(chart: Chart, progress: Progress, decision: Decision) -> Text {
  match decision.step.outcome {
    :unreadable => row(["-", "unreadable"])
    :off_chart(fix) => row([local_time(fix.time, fix), "off-chart"])
    :no_route(fix) => row([local_time(fix.time, fix), "no-route"])
    :placed(fix, route) => placed(chart, progress, fix, route.end(), decision.is_guess)
  }
}
