// These tests run the real main on a simulated machine.
import server/scenarios { CommandResult, becomes_true, run_command, start_command }
import ./samples { degrees, river_text }

// A line of input, at some minutes past six.
fn fix(minute: Int, east: F64, north: F64) -> Text {
  "2027-01-07T06:{minute.zero_pad(2)}:00-04:00 {degrees(east, north)}\n"
}

// Output is written here with a bar for each tab, and T for the date.
fn output(lines: [Str]) -> Text {
  text = lines.map(line => "{line.replace("|", "\t")}\n").join("")
  text.replace("T0", "2027-01-07T0").replace("T1", "2027-01-07T1")
}

fn with_tool(scene: fn()) {
  files = [("chart", river_text()), ("bad", "channel A\nwidth x"), ("fixes", fix(0, 1.0, 0.0))]
  scenarios.run(
    main,
    autostart: false,
    files: files.map(((name, text)) => (name, text.bytes)),
    scene,
  )
}

test "each fix gets a line, and remarks get none" with scenarios {
  input = "# A trip\n" + fix(0, 1.0, 0.1) + "\n" + fix(3, 2.0, 5.0) + fix(6, 3.0, -0.1)
  with_tool(() => {
    expect run_command("chart", input: input + fix(9, 4.0, -0.1)) == CommandResult {
      stdout: output([
        "T06:00:00-04:00|ok|Main|101.00|-|-|-|-",
        "T06:03:00-04:00|off-chart|-|-|-|-|-|-",
        "T06:06:00-04:00|ok|Main|103.00|upstream|Middle Town|27.00|-",
        "T06:09:00-04:00|ok|Main|104.00|upstream|Middle Town|26.00|T07:27:00-04:00",
      ]),
    }
  })
}

test "an unreadable fix keeps its place in the output, and the run carries on" with scenarios {
  with_tool(() => {
    expect run_command("chart", input: fix(0, 1.0, 0.0) + "\nstatic\n" + fix(3, 2.0, 0.0))
      == CommandResult {
        exit_code: 1,
        stdout: output([
          "T06:00:00-04:00|ok|Main|101.00|-|-|-|-",
          "-|unreadable|-|-|-|-|-|-",
          "T06:03:00-04:00|ok|Main|102.00|upstream|Middle Town|28.00|T07:27:00-04:00",
        ]),
        stderr: "riverkm: line 3: expected an RFC 3339 time, a latitude and a longitude\n",
      }
  })
}

test "a byte-order mark, CR LF and a last line with no ending lose no fix" with scenarios {
  plain = fix(0, 1.0, 0.0) + fix(3, 2.0, 0.0) + fix(6, 3.0, 0.0)
  odd = each("\u{feff}{plain}", plain.replace("\n", "\r\n"), "{plain.trim_end()}")
  with_tool(() => {
    expect run_command("chart", input: odd) == run_command("chart", input: plain)
    expect run_command("chart", input: odd).stdout.lines().size == 3
  })
}

test "--margin says where the chart ends" with scenarios {
  with_tool(() => {
    expect run_command("chart", input: fix(0, 1.0, 1.0)).stdout.contains("\toff-chart\t")
    expect run_command("chart --margin 800", input: fix(0, 1.0, 1.0)).stdout.contains("\tok\t")
  })
}

test "--top-speed says how far the boat can get" with scenarios {
  input = fix(0, 1.0, 0.0) + fix(1, 1.3, 0.0) + fix(10, 21.0, 0.0)
  with_tool(() => {
    expect run_command("chart", input: input).stdout.lines()[2].contains("\tno-route\t")
    expect run_command("chart --top-speed 130", input: input).stdout.lines()[2].contains("\tok\t")
  })
}

test "fixes come from a file or from standard input" with scenarios {
  with_tool(() => {
    expect run_command("chart fixes") == run_command("chart -", input: fix(0, 1.0, 0.0))
    expect run_command("chart fixes").stdout.contains("\t101.00")
    expect run_command("chart", input: "") == CommandResult {}
  })
}

test "a run that can't start exits with 2" with scenarios {
  with_tool(() => {
    missing = CommandResult { exit_code: 2, stderr: "riverkm: \"x\": no such file or folder\n" }
    expect run_command("x fixes") == missing and run_command("chart x") == missing
    expect run_command("bad fixes") == CommandResult {
      exit_code: 2,
      stderr: "riverkm: bad:2: expected a width in whole meters\n",
    }

    expect run_command("chart --margin=-1").exit_code == 2
  })
}

test "lines are written while the input is still open" with scenarios {
  with_tool(() => {
    process = start_command("chart")
    process.type_text(fix(0, 1.0, 0.0) + fix(3, 2.0, 0.0))
    expect becomes_true(1s, () => process.stdout().lines().size == 2)
    process.close_input()
    expect process.wait_for_exit(1s) == 0
  })
}

test "--hold 0 holds nothing, not even the first fix" with scenarios {
  with_tool(() => {
    process = start_command("chart --hold 0")
    process.type_text(fix(0, 1.0, 0.0))
    expect becomes_true(1s, () => process.stdout().lines().size == 1)
  })
}

test "fixes that are being held get their lines after Ctrl-C" with scenarios {
  with_tool(() => {
    process = start_command("chart")
    process.type_text(fix(0, 8.0, 0.0) + fix(3, 9.0, 0.0) + fix(6, 10.1, 0.075))
    expect becomes_true(1s, () => process.stdout().lines().size == 2)
    process.signal(:int)
    expect process.wait_for_exit(1s) == 130
    expect process.stdout().lines().size == 3 and process.stderr() == ""
    expect process.stdout().lines()[2].contains("\tguess\tMain\t110.10\t")
  })
}

test "a reader that goes away ends the tool with 141" with scenarios {
  with_tool(() => {
    process = start_command("chart fixes")
    process.close_output()
    expect process.wait_for_exit(1m) == 141
  })
}

const example_chart: [u8] = embed "../examples/manaus.chart"
const example_fixes: [u8] = embed "../examples/trip.fixes"
const example_output: [u8] = embed "../examples/trip.out"

test "the example trip gives the example output" with scenarios {
  scenarios.run(
    main,
    autostart: false,
    files: [("chart", example_chart), ("trip", example_fixes)],
    () => {
      expect run_command("chart trip") == CommandResult { stdout: example_output.utf8_lossy() }
    },
  )
}

test "a boat that comes down the Solimões into the Amazonas isn't put on the Negro" with scenarios {
  // It keeps to midstream, and sends a fix every 5 seconds.
  var input = ""
  for tick in -150..150 {
    latitude = -3.13 + F64(tick) * 0.00014
    longitude = -59.9 + F64(tick) * if tick < 0 { 0.00002 } else { 0.00014 }
    input.add("{Moment.epoch() + 5s * tick} {latitude} {longitude}\n")
  }

  scenarios.run(main, autostart: false, files: [("chart", example_chart)], () => {
    run = run_command("chart", input: input)
    var names = run.stdout.lines().filter_map(line => line.split('\t').get(2))
    names.dedup()
    expect names == ["Solimões", "Amazonas"]
  })
}

const solimoes = """
  channel Solimões
  width 1000
  point 0 0
  point 0 1
  landing 0 0.0505 Anori
  landing 0 0.301 Codajás
  landing 0 0.603 Coari
  """

// Each row has a fix's time and longitude, and the last five columns of its line.
fn expect_log(rows: [(Str, Str, Str)]) {
  input = rows.map(((at, east, _)) => "2027-01-07T{at}:00-04:00 0 {east}\n").join("")
  lines = rows.map(((at, _, columns)) => "T{at}:00-04:00|ok|Solimões|{columns}")
  scenarios.run(main, autostart: false, files: [("chart", solimoes.bytes)], () => {
    expect run_command("chart", input: input) == CommandResult { stdout: output(lines) }
  })
}

test "a call at a landing doesn't make the next arrival late" with scenarios {
  expect_log([
    ("06:00", "0.16", "17.79|-|-|-|-"),
    ("06:30", "0.22", "24.46|upstream|Codajás|9.01|T07:11:00-04:00"),
    ("07:00", "0.28", "31.14|upstream|Codajás|2.33|T07:11:00-04:00"),
    ("07:30", "0.301", "33.47|upstream|Codajás|0.00|T07:30:00-04:00"),
    ("08:00", "0.301", "33.47|stopped|Codajás|0.00|-"),
    ("08:30", "0.33", "36.69|upstream|Coari|30.36|T10:47:00-04:00"),
    ("09:00", "0.39", "43.37|upstream|Coari|23.68|T10:47:00-04:00"),
  ])
}

test "a stop brings back all of the earlier pace, and later travel adds to it" with scenarios {
  expect_log([
    ("06:00", "0.2", "22.24|-|-|-|-"),
    ("06:10", "0.217", "24.13|upstream|Codajás|9.34|T07:00:00-04:00"),
    ("06:20", "0.241", "26.80|upstream|Codajás|6.67|T06:50:00-04:00"),
    ("06:30", "0.268", "29.80|upstream|Codajás|3.67|T06:45:00-04:00"),
    ("06:40", "0.297", "33.02|upstream|Codajás|0.45|T06:42:00-04:00"),
    ("06:50", "0.301", "33.47|upstream|Codajás|0.00|T06:50:00-04:00"),
    ("07:00", "0.301", "33.47|stopped|Codajás|0.00|-"),
    ("07:10", "0.301", "33.47|stopped|Codajás|0.00|-"),
    ("07:20", "0.312", "34.69|upstream|Coari|32.36|T09:10:00-04:00"),
    ("07:30", "0.333", "37.03|upstream|Coari|30.02|T09:16:00-04:00"),
    ("07:40", "0.355", "39.47|upstream|Coari|27.58|T09:24:00-04:00"),
    ("07:50", "0.376", "41.81|upstream|Coari|25.24|T09:37:00-04:00"),
  ])
}

test "a call on the way downstream doesn't make the next arrival late" with scenarios {
  expect_log([
    ("06:00", "0.42", "46.70|-|-|-|-"),
    ("06:10", "0.383", "42.59|downstream|Codajás|9.12|T06:33:00-04:00"),
    ("06:20", "0.346", "38.47|downstream|Codajás|5.00|T06:33:00-04:00"),
    ("06:30", "0.309", "34.36|downstream|Codajás|0.89|T06:33:00-04:00"),
    ("06:40", "0.301", "33.47|downstream|Codajás|0.00|T06:40:00-04:00"),
    ("06:50", "0.301", "33.47|stopped|Codajás|0.00|-"),
    ("07:00", "0.285", "31.69|downstream|Anori|26.08|T08:04:00-04:00"),
    ("07:10", "0.248", "27.58|downstream|Anori|21.96|T08:04:00-04:00"),
  ])
}

test "a stop after the very first stretch leaves no pace" with scenarios {
  expect_log([
    ("06:00", "0.28", "31.14|-|-|-|-"),
    ("06:30", "0.301", "33.47|upstream|Codajás|0.00|T06:30:00-04:00"),
    ("07:00", "0.301", "33.47|stopped|Codajás|0.00|-"),
    ("07:30", "0.33", "36.69|upstream|Coari|30.36|-"),
    ("08:00", "0.39", "43.37|upstream|Coari|23.68|T09:47:00-04:00"),
  ])
}

test "a stop just after setting off takes nothing more away" with scenarios {
  expect_log([
    ("06:00", "0.12", "13.34|-|-|-|-"),
    ("06:30", "0.19", "21.13|upstream|Codajás|12.34|T07:18:00-04:00"),
    ("07:00", "0.25", "27.80|upstream|Codajás|5.67|T07:26:00-04:00"),
    ("07:30", "0.27", "30.02|upstream|Codajás|3.45|T08:17:00-04:00"),
    ("08:00", "0.27", "30.02|stopped|Codajás|3.45|-"),
    ("08:30", "0.301", "33.47|upstream|Codajás|0.00|T08:30:00-04:00"),
    ("09:00", "0.301", "33.47|stopped|Codajás|0.00|-"),
    ("09:30", "0.33", "36.69|upstream|Coari|30.36|T11:47:00-04:00"),
  ])
}

test "a call that's too short to show as stopped counts as slow travel" with scenarios {
  expect_log([
    ("06:00", "0.16", "17.79|-|-|-|-"),
    ("06:30", "0.22", "24.46|upstream|Codajás|9.01|T07:11:00-04:00"),
    ("07:00", "0.28", "31.14|upstream|Codajás|2.33|T07:11:00-04:00"),
    ("07:30", "0.301", "33.47|upstream|Codajás|0.00|T07:30:00-04:00"),
    ("08:00", "0.33", "36.69|upstream|Coari|30.36|T12:43:00-04:00"),
    ("08:30", "0.39", "43.37|upstream|Coari|23.68|T10:17:00-04:00"),
  ])
}

test "a stop never changes the pace in the other direction" with scenarios {
  expect_log([
    ("06:00", "0.16", "17.79|-|-|-|-"),
    ("06:30", "0.22", "24.46|upstream|Codajás|9.01|T07:11:00-04:00"),
    ("07:00", "0.28", "31.14|upstream|Codajás|2.33|T07:11:00-04:00"),
    ("07:30", "0.301", "33.47|upstream|Codajás|0.00|T07:30:00-04:00"),
    ("08:00", "0.301", "33.47|stopped|Codajás|0.00|-"),
    ("08:30", "0.25", "27.80|downstream|Anori|22.18|-"),
    ("09:00", "0.14", "15.57|downstream|Anori|9.95|T09:25:00-04:00"),
    ("09:30", "0.0505", "5.62|downstream|Anori|0.00|T09:30:00-04:00"),
    ("10:00", "0.0505", "5.62|stopped|Anori|0.00|-"),
    ("10:30", "0.08", "8.90|upstream|Codajás|24.57|T12:21:00-04:00"),
    ("11:00", "0.08", "8.90|stopped|Codajás|24.57|-"),
    ("11:30", "0.06", "6.67|downstream|Anori|1.06|T11:33:00-04:00"),
  ])
}

test "a fix that's sent again during a call doesn't make the next arrival late" with scenarios {
  expect_log([
    ("06:00", "0.16", "17.79|-|-|-|-"),
    ("06:30", "0.22", "24.46|upstream|Codajás|9.01|T07:11:00-04:00"),
    ("07:30", "0.301", "33.47|upstream|Codajás|0.00|T07:30:00-04:00"),
    ("08:00", "0.301", "33.47|stopped|Codajás|0.00|-"),
    ("06:30", "0.22", "24.46|stopped|Codajás|9.01|-"),
    ("08:30", "0.301", "33.47|stopped|Codajás|0.00|-"),
    ("09:00", "0.33", "36.69|upstream|Coari|30.36|T11:17:00-04:00"),
  ])
}

test "two fixes that are swapped before a call don't make the next arrival late" with scenarios {
  expect_log([
    ("06:00", "0.16", "17.79|-|-|-|-"),
    ("06:30", "0.22", "24.46|upstream|Codajás|9.01|T07:11:00-04:00"),
    ("07:30", "0.301", "33.47|upstream|Codajás|0.00|T07:30:00-04:00"),
    ("07:00", "0.28", "31.14|upstream|Codajás|2.33|T07:16:00-04:00"),
    ("08:00", "0.301", "33.47|stopped|Codajás|0.00|-"),
    ("08:30", "0.301", "33.47|stopped|Codajás|0.00|-"),
    ("09:00", "0.33", "36.69|upstream|Coari|30.36|T11:17:00-04:00"),
  ])
}

test "a call that only late fixes show doesn't make the next arrival late" with scenarios {
  expect_log([
    ("06:00", "0.16", "17.79|-|-|-|-"),
    ("06:30", "0.22", "24.46|upstream|Codajás|9.01|T07:11:00-04:00"),
    ("08:30", "0.301", "33.47|upstream|Codajás|0.00|T08:30:00-04:00"),
    ("07:30", "0.301", "33.47|upstream|Codajás|0.00|T07:30:00-04:00"),
    ("08:00", "0.301", "33.47|stopped|Codajás|0.00|-"),
    ("09:00", "0.33", "36.69|upstream|Coari|30.36|T11:17:00-04:00"),
  ])
}

// Each row has a fix's time and place, and the rest of its line. Times are hours and minutes.
fn expect_trip(chart: Str, rows: [(Str, Str, Str)]) {
  input = rows.map(((at, place, _)) => "2027-01-07T{at}:00-04:00 {place}\n").join("")
  lines = rows.map(((at, _, columns)) => {
    (known, arrival) = columns.cut_last('|')
    due = if arrival is some(time) and time != "-" { "T{time}:00-04:00" } else { "-" }
    "T{at}:00-04:00|{known}|{due}"
  })

  scenarios.run(main, autostart: false, files: [("chart", chart.bytes)], () => {
    expect run_command("chart", input: input) == CommandResult { stdout: output(lines) }
  })
}

const amazonas = """
  channel Amazonas
  width 3000
  point 0 0
  point 0 1
  landing 0.013 0.4225 Itacoatiara
  """

test "crossing the river doesn't make arrivals late" with scenarios {
  expect_trip(amazonas, [
    ("06:00", "-0.012 0.1", "ok|Amazonas|11.12|-|-|-|-"),
    ("06:10", "-0.012 0.12", "ok|Amazonas|13.34|upstream|Itacoatiara|33.64|08:42"),
    ("06:20", "-0.012 0.14", "ok|Amazonas|15.57|upstream|Itacoatiara|31.41|08:42"),
    ("06:30", "0 0.142", "ok|Amazonas|15.79|upstream|Itacoatiara|31.19|08:51"),
    ("06:40", "0.012 0.144", "ok|Amazonas|16.01|upstream|Itacoatiara|30.97|09:00"),
    ("06:50", "0.012 0.164", "ok|Amazonas|18.24|upstream|Itacoatiara|28.74|09:00"),
    ("07:00", "0.012 0.184", "ok|Amazonas|20.46|upstream|Itacoatiara|26.52|09:00"),
  ])
}

test "a slight slant counts, and a stop after a crossing takes nothing more away" with scenarios {
  expect_trip(amazonas, [
    ("06:00", "-0.007 0.1", "ok|Amazonas|11.12|-|-|-|-"),
    ("06:10", "-0.007 0.124", "ok|Amazonas|13.79|upstream|Itacoatiara|33.19|08:15"),
    ("06:20", "0.007 0.144", "ok|Amazonas|16.01|upstream|Itacoatiara|30.97|08:27"),
    ("06:30", "-0.009 0.164", "ok|Amazonas|18.24|upstream|Itacoatiara|28.74|08:28"),
    ("06:40", "-0.009 0.164", "ok|Amazonas|18.24|stopped|Itacoatiara|28.74|-"),
    ("06:50", "-0.009 0.171", "ok|Amazonas|19.01|upstream|Itacoatiara|27.97|08:45"),
    ("07:00", "-0.009 0.192", "ok|Amazonas|21.35|upstream|Itacoatiara|25.63|08:47"),
  ])
}

test "a detour off the chart doesn't make arrivals late" with scenarios {
  expect_trip(amazonas, [
    ("06:00", "0.012 0.1", "ok|Amazonas|11.12|-|-|-|-"),
    ("06:10", "0.012 0.12", "ok|Amazonas|13.34|upstream|Itacoatiara|33.64|08:42"),
    ("06:20", "0.03 0.125", "off-chart|-|-|-|-|-|-"),
    ("06:30", "0.03 0.13", "off-chart|-|-|-|-|-|-"),
    ("06:40", "0.012 0.14", "ok|Amazonas|15.57|upstream|Itacoatiara|31.41|09:02"),
    ("06:50", "0.012 0.16", "ok|Amazonas|17.79|upstream|Itacoatiara|29.19|09:02"),
  ])
}

test "one wild fix doesn't make arrivals early" with scenarios {
  expect_trip(amazonas, [
    ("06:00", "0 0.1", "ok|Amazonas|11.12|-|-|-|-"),
    ("06:01", "0 0.102", "ok|Amazonas|11.34|upstream|Itacoatiara|35.64|08:42"),
    ("06:02", "0 0.104", "ok|Amazonas|11.56|upstream|Itacoatiara|35.42|08:42"),
    ("06:03", "0 0.126", "ok|Amazonas|14.01|upstream|Itacoatiara|32.97|08:32"),
    ("06:04", "0 0.108", "ok|Amazonas|12.01|downstream|-|-|-"),
    ("06:05", "0 0.11", "ok|Amazonas|12.23|upstream|Itacoatiara|34.75|08:42"),
    ("06:06", "0 0.112", "ok|Amazonas|12.45|upstream|Itacoatiara|34.53|08:42"),
  ])
}

const sharp_fork = """
  channel Amazonas
  width 3000
  point 0 0
  point 0 1
  landing 0.013 0.581 Itacoatiara
  channel Paraná
  width 400
  flows-into Amazonas
  point 0 0.2
  point 0.054 0.4
  landing 0.0486 0.382 Silves
  """

const sharp_confluence = """
  channel Amazonas
  width 3000
  point 0 0
  point 0 0.2
  channel Negro
  width 3000
  flows-into Amazonas
  point 0 0.2
  point 0.053 0.5
  landing 0.0371 0.4 Manaus
  channel Solimões
  width 2500
  flows-into Amazonas
  point 0 0.2
  point -0.053 0.5
  landing -0.0477 0.461 Iranduba
  """

test "a boat that leaves the river by a sharp fork is followed there" with scenarios {
  expect_trip(sharp_fork, [
    ("06:00", "0 0.227", "ok|Amazonas|25.24|-|-|-|-"),
    ("06:05", "0 0.239", "ok|Amazonas|26.58|upstream|Itacoatiara|38.03|08:28"),
    ("06:10", "0.004 0.251", "ok|Amazonas|27.91|upstream|Itacoatiara|36.69|08:28"),
    ("06:15", "0.019 0.27", "ok|Paraná|30.30|upstream|Silves|12.88|07:04"),
    ("06:20", "0.0227 0.284", "ok|Paraná|31.91|upstream|Silves|11.27|07:00"),
    ("06:25", "0.0265 0.298", "ok|Paraná|33.53|upstream|Silves|9.66|06:58"),
  ])
}

test "a boat passes between two rivers that meet at a sharp angle" with scenarios {
  expect_trip(sharp_confluence, [
    ("06:00", "0.0125 0.23", "ok|Negro|25.77|-|-|-|-"),
    ("06:05", "0.011 0.244", "ok|Negro|27.27|upstream|Manaus|17.59|07:04"),
    ("06:10", "0.0102 0.258", "ok|Negro|28.79|upstream|Manaus|16.07|07:04"),
    ("06:15", "-0.0127 0.272", "ok|Solimões|30.37|upstream|Iranduba|21.37|07:26"),
    ("06:20", "-0.0152 0.286", "ok|Solimões|31.95|upstream|Iranduba|19.79|07:25"),
  ])
}

test "a boat can't cross the land between a river and its side channel" with scenarios {
  expect_trip(sharp_fork, [
    ("06:00", "0 0.32", "ok|Amazonas|35.58|-|-|-|-"),
    ("06:02", "0 0.325", "ok|Amazonas|36.14|upstream|Itacoatiara|28.47|07:45"),
    ("06:04", "0.0351 0.33", "no-route|-|-|-|-|-|-"),
    ("06:06", "0 0.335", "ok|Amazonas|37.25|upstream|Itacoatiara|27.35|07:45"),
  ])
}

test "a boat can't pass to a channel that overlaps its own but isn't joined to it" with scenarios {
  expect_trip(sharp_fork.replace("flows-into Amazonas", ""), [
    ("06:00", "0 0.227", "ok|Amazonas|25.24|-|-|-|-"),
    ("06:05", "0 0.239", "ok|Amazonas|26.58|upstream|Itacoatiara|38.03|08:28"),
    ("06:10", "0.004 0.251", "ok|Amazonas|27.91|upstream|Itacoatiara|36.69|08:28"),
    ("06:15", "0.019 0.27", "no-route|-|-|-|-|-|-"),
  ])
}
