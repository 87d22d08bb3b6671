// riverkm CHART [FIXES] [--trip FILE]
//
// Reads the chart, and then writes a line for each position fix as it arrives.
import cli
import io
import sockets
import system
import ./channels { Meters }
import ./chart_file { ChartError }
import ./charts { Chart }
import ./fixes { Fix }
import ./logbook { Logbook }
import ./positions { Rules, Speed }
import ./trip_file { TripError }
import ./trips { Trip }

// Rewrites a boat's position fixes as river kilometers. A fix is a line such as
// "2027-01-07T06:00:00-04:00 -3.1450 -60.0270". They're read from FIXES, or from standard input.
data Options {
  chart: cli.File,
  fixes: cli.FileOrDash?,
  trip: cli.File?,        // the calls to make, for six more columns
  margin: Meters = 500,   // how far beyond a channel's banks a fix is still on the chart
  top_speed: Speed = 80,  // the fastest that the boat can go, in km/h
  hold: Size = 8,         // the most fixes to hold while the channel isn't clear
}

Options is cli.Cli {
  chart as "CHART",
  fixes as "FIXES",
  trip as "--trip FILE",
  margin as "--margin METERS",
  top_speed as "--top-speed KMH",
  hold as "--hold FIXES"
}

fn complain(message: Str) { io.print_error("riverkm: {system.unquoted_line(message)}") }

// What each line that has been read so far says, apart from the remarks.
spec fn fixes_read() -> [Fix?] {
  lines = io.Reader.read_line.calls.filter_map(call => try call.result)
  lines.filter(line => not fixes.is_remark(line)).map(line => fixes.parse(line))
}

spec fn lines_printed() -> [Text] { Console.print.calls.map(call => call.args.t) }

fn print_lines(lines: [Text]) {
  claim lines_printed() == lines

  for line in lines { Console.print(line) }
}

// Returns the exit code.
fn filter(take chart: Chart, take trip: Trip?, options: Options) -> u8 {
  // Each fix that's read gets exactly one line, which is a logbook's, however the input ends.
  claim lines_printed().size == fixes_read().size
  claim any book: Logbook {
    book.is_for(
      old chart,
      Rules { margin: options.margin, top_speed: options.top_speed },
      options.hold,
      old trip,
    )
      and book.readings == fixes_read()
      and book.lines() == lines_printed()
  }

  // It reads until the input ends or fails, and has no other way to read or to print.
  claim io.Reader.read_line returned none
    or io.Reader.read_line failed _
    or io.reader_or_stdin failed _
  claim never uses Stdin except [io.reader_or_stdin, io.Reader.read_line]
  claim never uses Stdout except [Console.print]

  // It never waits for input with more than `hold` fixes unanswered.
  claim before io.Reader.read_line(_, _) {
    fixes_read().size <= lines_printed().size + options.hold
  }

  rules = Rules { margin: options.margin, top_speed: options.top_speed }
  var logbook = Logbook(chart, rules, options.hold, trip), line_number = 0, exit_code: u8 = 0
  {
    var input = io.reader_or_stdin(options.fixes?.path())
    while input.read_line() is some(line) {
      invariant logbook.is_for(old chart, rules, options.hold, old trip)
      invariant logbook.readings == fixes_read() and logbook.lines() == lines_printed()
      invariant logbook.readings.size <= logbook.lines().size + options.hold

      line_number += 1
      if fixes.is_remark(line) { continue }
      reading = fixes.parse(line)
      if reading is none {
        complain("line {line_number}: expected an RFC 3339 time, a latitude and a longitude")
        exit_code = 1
      }

      print_lines(logbook.add(reading))
    }
  } catch e {
    if e.reason is not :canceled { complain("{e}") }
    exit_code = 2
  }

  // The fixes that were read get their lines, however the input ended.
  print_lines(logbook.finish())
  exit_code
}

fn main() -> u8 {
  // Nothing else is printed, apart from the help.
  claim never uses Stdout except [filter, cli.read, cli.report]

  options = cli.read<Options>("riverkm") catch e { return cli.report(e) }
  chart = chart_file.parse(io.read_text(options.chart.path())) catch e {
    match e {
      ChartError(error) => complain("{options.chart.text()}:{error.line}: {error.problem.message}")
      io.Error(error) => complain("{error}")
    }

    return 2
  }

  var trip: Trip? = none
  if options.trip is some(file) {
    plan = trip_file.parse(chart, io.read_text(file.path())) catch e {
      match e {
        TripError(error) => complain("{file.text()}:{error.line}: {error.problem.message}")
        io.Error(error) => complain("{error}")
      }

      return 2
    }

    trip = Trip(chart, plan)
  }

  // Ctrl-C is the usual way to end a live feed, so it only cancels the reading.
  (exit_code, received) =
    sockets.until_signal([:int, :term, :hup], 5s, () => filter(chart, trip, options))
  if received is some(signal) { Signals.exit_with_signal(signal) }
  exit_code
}
