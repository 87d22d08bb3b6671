// riverkm CHART [FIXES]
//
// Reads the chart, and then writes a line for each position fix as it arrives.
import cli
import io
import sockets
import system
import ./channels { Meters }
import ./chart_file { ChartError }
import ./charts { Chart }
import ./fixes
import ./matching { Decision, Matcher }
import ./progress { Progress }
import ./report
import ./steps { Rules, Speed }

// Rewrites a boat's position fixes as river kilometers. A fix is a line such as
// "2027-01-07T06:00:00-04:00 -3.1450 -60.0270". They're read from FIXES, or from standard input.
data Options {
  chart: cli.File,
  fixes: cli.FileOrDash?,
  margin: Meters = 500,   // how far beyond a channel's banks a fix is still on the chart
  top_speed: Speed = 80,  // the fastest that the boat can go, in km/h
  hold: Size = 8,         // the most fixes to hold while the channel isn't clear
}

Options is cli.Cli {
  chart as "CHART",
  fixes as "FIXES",
  margin as "--margin METERS",
  top_speed as "--top-speed KMH",
  hold as "--hold FIXES"
}

fn complain(message: Str) { io.print_error("riverkm: {system.unquoted_line(message)}") }

fn print_lines(chart: Chart, edit progress: Progress, decisions: [Decision]) {
  for decision in decisions {
    progress.follow(chart, decision.step)
    Console.print(report.line(chart, progress, decision))
  }
}

// Returns the exit code.
fn filter(take chart: Chart, options: Options) -> u8 {
  rules = Rules { margin: options.margin, top_speed: options.top_speed }
  var matcher = Matcher(chart, rules, options.hold), progress = Progress()
  var line_number = 0, exit_code: u8 = 0
  io.reader_or_stdin(options.fixes?.path()).each_line(line => {
    line_number += 1
    if fixes.is_remark(line) { return }
    reading = fixes.parse(line)
    if reading is none {
      complain("line {line_number}: expected an RFC 3339 time, a latitude and a longitude")
      exit_code = 1
    }

    decisions = matcher.add(reading)
    print_lines(matcher.chart, edit progress, decisions)
  }) catch e {
    if e.reason is not :canceled { complain("{e}") }
    exit_code = 2
  }

  // The fixes that were read get their lines, however the input ended.
  decisions = matcher.finish()
  print_lines(matcher.chart, edit progress, decisions)
  exit_code
}

fn main() -> u8 {
  options = cli.read<Options>("riverkm") catch e { return cli.report(e) }
  chart = chart_file.parse(io.read_text(options.chart.path())) catch e {
    match e {
      ChartError(error) => complain("{options.chart.text()}:{error.line}: {error.problem.message}")
      io.Error(error) => complain("{error}")
    }

    return 2
  }

  // Ctrl-C is the usual way to end a live feed, so it only cancels the reading.
  (exit_code, received) =
    sockets.until_signal([:int, :term, :hup], 5s, () => filter(chart, options))
  if received is some(signal) { Signals.exit_with_signal(signal) }
  exit_code
}
