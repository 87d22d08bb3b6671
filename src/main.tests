// These tests run the real main on a simulated machine.
import server/scenarios { CommandResult, becomes_true, run_command, start_command }
import ./runs/transcripts { Run, expect_run, in_full }
import ./samples { degrees, river_text }

// A line of input, at some minutes past six.
fn fix(minute: Int, east: F64, north: F64) -> Text {
  "2027-01-07T06:{minute.zero_pad(2)}:00-04:00 {degrees(east, north)}\n"
}

// Gives the scene a machine that has the command, and these files.
pub fn with_files(files: [(Str, Str)], scene: fn()) {
  contents = files.map(((name, text)) => (name, text.bytes))
  scenarios.run(main, autostart: false, files: contents, scene)
}

fn with_river(scene: fn()) {
  (chart, fixes) = (river_text(), fix(0, 1.0, 0.0))
  with_files([("chart", chart), ("bad", "channel A\nwidth x"), ("fixes", fixes)], scene)
}

test "each fix gets a line, and remarks get none" with scenarios {
  expect_run(Run { chart: river_text() }, """
    # A trip
    06:00 {degrees(1.0, 0.1)} => ok|Main|101.00|-|-|-|-

    06:03 {degrees(2.0, 5.0)} => off-chart|-|-|-|-|-|-
    06:06 {degrees(3.0, -0.1)} => ok|Main|103.00|upstream|Middle Town|27.00|-
    06:09 {degrees(4.0, -0.1)} => ok|Main|104.00|upstream|Middle Town|26.00|07:27
    """)
}

test "an unreadable fix keeps its place in the output, and the run carries on" with scenarios {
  stderr = "riverkm: line 3: expected an RFC 3339 time, a latitude and a longitude\n"
  expect_run(Run { chart: river_text(), exit_code: 1, stderr }, """
    06:00 {degrees(1.0, 0.0)} => ok|Main|101.00|-|-|-|-

    static => unreadable|-|-|-|-|-|-
    06:03 {degrees(2.0, 0.0)} => ok|Main|102.00|upstream|Middle Town|28.00|07:27
    """)
}

test "a byte-order mark, CR LF and a last line with no ending lose no fix" with scenarios {
  plain = fix(0, 1.0, 0.0) + fix(3, 2.0, 0.0) + fix(6, 3.0, 0.0)
  odd = each("\u{feff}{plain}", plain.replace("\n", "\r\n"), "{plain.trim_end()}")
  with_river(() => {
    expect run_command("chart", input: odd) == run_command("chart", input: plain)
    expect run_command("chart", input: odd).stdout.lines().size == 3
  })
}

test "--margin says where the chart ends" with scenarios {
  with_river(() => {
    expect run_command("chart", input: fix(0, 1.0, 1.0)).stdout.contains("\toff-chart\t")
    expect run_command("chart --margin 800", input: fix(0, 1.0, 1.0)).stdout.contains("\tok\t")
  })
}

test "--top-speed says how far the boat can get" with scenarios {
  input = fix(0, 1.0, 0.0) + fix(1, 1.3, 0.0) + fix(10, 21.0, 0.0)
  with_river(() => {
    expect run_command("chart", input: input).stdout.lines()[2].contains("\tno-route\t")
    expect run_command("chart --top-speed 130", input: input).stdout.lines()[2].contains("\tok\t")
  })
}

test "fixes come from a file or from standard input" with scenarios {
  with_river(() => {
    expect run_command("chart fixes") == run_command("chart -", input: fix(0, 1.0, 0.0))
    expect run_command("chart fixes").stdout.contains("\t101.00")
    expect run_command("chart", input: "") == CommandResult {}
  })
}

test "a run that can't start exits with 2" with scenarios {
  with_river(() => {
    missing = CommandResult { exit_code: 2, stderr: "riverkm: \"x\": no such file or folder\n" }
    expect run_command("x fixes") == missing and run_command("chart x") == missing
    expect run_command("bad fixes") == CommandResult {
      exit_code: 2,
      stderr: "riverkm: bad:2: expected a width in whole meters\n",
    }

    expect run_command("chart --margin=-1").exit_code == 2
  })
}

test "lines are written while the input is still open" with scenarios {
  with_river(() => {
    process = start_command("chart")
    process.type_text(fix(0, 1.0, 0.0) + fix(3, 2.0, 0.0))
    expect becomes_true(1s, () => process.stdout().lines().size == 2)
    process.close_input()
    expect process.wait_for_exit(1s) == 0
  })
}

test "--hold 0 holds nothing, not even the first fix" with scenarios {
  with_river(() => {
    process = start_command("chart --hold 0")
    process.type_text(fix(0, 1.0, 0.0))
    expect becomes_true(1s, () => process.stdout().lines().size == 1)
  })
}

test "fixes that are being held get their lines after Ctrl-C" with scenarios {
  with_river(() => {
    process = start_command("chart")
    process.type_text(fix(0, 8.0, 0.0) + fix(3, 9.0, 0.0) + fix(6, 10.1, 0.075))
    expect becomes_true(1s, () => process.stdout().lines().size == 2)
    process.signal(:int)
    expect process.wait_for_exit(1s) == 130
    expect process.stdout().lines().size == 3 and process.stderr() == ""
    expect process.stdout().lines()[2].contains("\tguess\tMain\t110.10\t")
  })
}

test "a reader that goes away ends the tool with 141" with scenarios {
  with_river(() => {
    process = start_command("chart fixes")
    process.close_output()
    expect process.wait_for_exit(1m) == 141
  })
}

const example_chart: Str = embed "../examples/manaus.chart"
const example_fixes: Str = embed "../examples/trip.fixes"
const example_trip: Str = embed "../examples/manaus.trip"
const example_output: Str = embed "../examples/trip.out"

test "the example trip gives the example output" with scenarios {
  with_files([("chart", example_chart), ("fixes", example_fixes)], () => {
    expect run_command("chart fixes") == CommandResult { stdout: example_output }
  })
}

test "the example's calls give the columns that README.md shows" with scenarios {
  with_files([("chart", example_chart), ("fixes", example_fixes), ("trip", example_trip)], () => {
    line = run_command("chart fixes --trip trip").stdout.lines()[3]
    expect line.ends_with(in_full("Careiro da Várzea|26.80|09:10|Manaus|57.38|11:17"))
  })
}

test "the example's sailing time gives the arrival that README.md shows" with scenarios {
  trip = example_trip.replace("call 0", "leave 2027-01-07T09:45:00-04:00\ncall 0")
  with_files([("chart", example_chart), ("fixes", example_fixes), ("trip", trip)], () => {
    line = run_command("chart fixes --trip trip").stdout.lines()[3]
    expect line.ends_with(in_full("Careiro da Várzea|26.80|09:10|Manaus|57.38|11:32"))
  })
}

test "a boat that comes down the Solimões into the Amazonas isn't put on the Negro" with scenarios {
  // It keeps to midstream, and sends a fix every 5 seconds.
  var input = ""
  for tick in -150..150 {
    latitude = -3.13 + F64(tick) * 0.00014
    longitude = -59.9 + F64(tick) * if tick < 0 { 0.00002 } else { 0.00014 }
    input.add("{Moment.epoch() + 5s * tick} {latitude} {longitude}\n")
  }

  with_files([("chart", example_chart)], () => {
    run = run_command("chart", input: input)
    var names = run.stdout.lines().filter_map(line => line.split('\t').get(2))
    names.dedup()
    expect names == ["Solimões", "Amazonas"]
  })
}

const solimoes = """
  channel Solimões
  width 1000
  point 0 0
  point 0 1
  landing 0 0.0505 Anori
  landing 0 0.301 Codajás
  landing 0 0.603 Coari
  """

test "a call at a landing doesn't make the next arrival late" with scenarios {
  expect_run(Run { chart: solimoes }, """
    06:00 0 0.16 => ok|Solimões|17.79|-|-|-|-
    06:30 0 0.22 => ok|Solimões|24.46|upstream|Codajás|9.01|07:11
    07:00 0 0.28 => ok|Solimões|31.14|upstream|Codajás|2.33|07:11
    07:30 0 0.301 => ok|Solimões|33.47|upstream|Codajás|0.00|07:30
    08:00 0 0.301 => ok|Solimões|33.47|stopped|Codajás|0.00|-
    08:30 0 0.33 => ok|Solimões|36.69|upstream|Coari|30.36|10:47
    09:00 0 0.39 => ok|Solimões|43.37|upstream|Coari|23.68|10:47
    """)
}

test "a stop brings back all of the earlier pace, and later travel adds to it" with scenarios {
  expect_run(Run { chart: solimoes }, """
    06:00 0 0.2 => ok|Solimões|22.24|-|-|-|-
    06:10 0 0.217 => ok|Solimões|24.13|upstream|Codajás|9.34|07:00
    06:20 0 0.241 => ok|Solimões|26.80|upstream|Codajás|6.67|06:50
    06:30 0 0.268 => ok|Solimões|29.80|upstream|Codajás|3.67|06:45
    06:40 0 0.297 => ok|Solimões|33.02|upstream|Codajás|0.45|06:42
    06:50 0 0.301 => ok|Solimões|33.47|upstream|Codajás|0.00|06:50
    07:00 0 0.301 => ok|Solimões|33.47|stopped|Codajás|0.00|-
    07:10 0 0.301 => ok|Solimões|33.47|stopped|Codajás|0.00|-
    07:20 0 0.312 => ok|Solimões|34.69|upstream|Coari|32.36|09:10
    07:30 0 0.333 => ok|Solimões|37.03|upstream|Coari|30.02|09:16
    07:40 0 0.355 => ok|Solimões|39.47|upstream|Coari|27.58|09:24
    07:50 0 0.376 => ok|Solimões|41.81|upstream|Coari|25.24|09:37
    """)
}

test "a call on the way downstream doesn't make the next arrival late" with scenarios {
  expect_run(Run { chart: solimoes }, """
    06:00 0 0.42 => ok|Solimões|46.70|-|-|-|-
    06:10 0 0.383 => ok|Solimões|42.59|downstream|Codajás|9.12|06:33
    06:20 0 0.346 => ok|Solimões|38.47|downstream|Codajás|5.00|06:33
    06:30 0 0.309 => ok|Solimões|34.36|downstream|Codajás|0.89|06:33
    06:40 0 0.301 => ok|Solimões|33.47|downstream|Codajás|0.00|06:40
    06:50 0 0.301 => ok|Solimões|33.47|stopped|Codajás|0.00|-
    07:00 0 0.285 => ok|Solimões|31.69|downstream|Anori|26.08|08:04
    07:10 0 0.248 => ok|Solimões|27.58|downstream|Anori|21.96|08:04
    """)
}

test "a stop after the very first stretch leaves no pace" with scenarios {
  expect_run(Run { chart: solimoes }, """
    06:00 0 0.28 => ok|Solimões|31.14|-|-|-|-
    06:30 0 0.301 => ok|Solimões|33.47|upstream|Codajás|0.00|06:30
    07:00 0 0.301 => ok|Solimões|33.47|stopped|Codajás|0.00|-
    07:30 0 0.33 => ok|Solimões|36.69|upstream|Coari|30.36|-
    08:00 0 0.39 => ok|Solimões|43.37|upstream|Coari|23.68|09:47
    """)
}

test "a stop just after setting off takes nothing more away" with scenarios {
  expect_run(Run { chart: solimoes }, """
    06:00 0 0.12 => ok|Solimões|13.34|-|-|-|-
    06:30 0 0.19 => ok|Solimões|21.13|upstream|Codajás|12.34|07:18
    07:00 0 0.25 => ok|Solimões|27.80|upstream|Codajás|5.67|07:26
    07:30 0 0.27 => ok|Solimões|30.02|upstream|Codajás|3.45|08:17
    08:00 0 0.27 => ok|Solimões|30.02|stopped|Codajás|3.45|-
    08:30 0 0.301 => ok|Solimões|33.47|upstream|Codajás|0.00|08:30
    09:00 0 0.301 => ok|Solimões|33.47|stopped|Codajás|0.00|-
    09:30 0 0.33 => ok|Solimões|36.69|upstream|Coari|30.36|11:47
    """)
}

test "a call that's too short to show as stopped counts as slow travel" with scenarios {
  expect_run(Run { chart: solimoes }, """
    06:00 0 0.16 => ok|Solimões|17.79|-|-|-|-
    06:30 0 0.22 => ok|Solimões|24.46|upstream|Codajás|9.01|07:11
    07:00 0 0.28 => ok|Solimões|31.14|upstream|Codajás|2.33|07:11
    07:30 0 0.301 => ok|Solimões|33.47|upstream|Codajás|0.00|07:30
    08:00 0 0.33 => ok|Solimões|36.69|upstream|Coari|30.36|12:43
    08:30 0 0.39 => ok|Solimões|43.37|upstream|Coari|23.68|10:17
    """)
}

test "a stop never changes the pace in the other direction" with scenarios {
  expect_run(Run { chart: solimoes }, """
    06:00 0 0.16 => ok|Solimões|17.79|-|-|-|-
    06:30 0 0.22 => ok|Solimões|24.46|upstream|Codajás|9.01|07:11
    07:00 0 0.28 => ok|Solimões|31.14|upstream|Codajás|2.33|07:11
    07:30 0 0.301 => ok|Solimões|33.47|upstream|Codajás|0.00|07:30
    08:00 0 0.301 => ok|Solimões|33.47|stopped|Codajás|0.00|-
    08:30 0 0.25 => ok|Solimões|27.80|downstream|Anori|22.18|-
    09:00 0 0.14 => ok|Solimões|15.57|downstream|Anori|9.95|09:25
    09:30 0 0.0505 => ok|Solimões|5.62|downstream|Anori|0.00|09:30
    10:00 0 0.0505 => ok|Solimões|5.62|stopped|Anori|0.00|-
    10:30 0 0.08 => ok|Solimões|8.90|upstream|Codajás|24.57|12:21
    11:00 0 0.08 => ok|Solimões|8.90|stopped|Codajás|24.57|-
    11:30 0 0.06 => ok|Solimões|6.67|downstream|Anori|1.06|11:33
    """)
}

test "a fix that's sent again during a call doesn't make the next arrival late" with scenarios {
  expect_run(Run { chart: solimoes }, """
    06:00 0 0.16 => ok|Solimões|17.79|-|-|-|-
    06:30 0 0.22 => ok|Solimões|24.46|upstream|Codajás|9.01|07:11
    07:30 0 0.301 => ok|Solimões|33.47|upstream|Codajás|0.00|07:30
    08:00 0 0.301 => ok|Solimões|33.47|stopped|Codajás|0.00|-
    06:30 0 0.22 => ok|Solimões|24.46|stopped|Codajás|9.01|-
    08:30 0 0.301 => ok|Solimões|33.47|stopped|Codajás|0.00|-
    09:00 0 0.33 => ok|Solimões|36.69|upstream|Coari|30.36|11:17
    """)
}

test "two fixes that are swapped before a call don't make the next arrival late" with scenarios {
  expect_run(Run { chart: solimoes }, """
    06:00 0 0.16 => ok|Solimões|17.79|-|-|-|-
    06:30 0 0.22 => ok|Solimões|24.46|upstream|Codajás|9.01|07:11
    07:30 0 0.301 => ok|Solimões|33.47|upstream|Codajás|0.00|07:30
    07:00 0 0.28 => ok|Solimões|31.14|upstream|Codajás|2.33|07:16
    08:00 0 0.301 => ok|Solimões|33.47|stopped|Codajás|0.00|-
    08:30 0 0.301 => ok|Solimões|33.47|stopped|Codajás|0.00|-
    09:00 0 0.33 => ok|Solimões|36.69|upstream|Coari|30.36|11:17
    """)
}

test "a call that only late fixes show doesn't make the next arrival late" with scenarios {
  expect_run(Run { chart: solimoes }, """
    06:00 0 0.16 => ok|Solimões|17.79|-|-|-|-
    06:30 0 0.22 => ok|Solimões|24.46|upstream|Codajás|9.01|07:11
    08:30 0 0.301 => ok|Solimões|33.47|upstream|Codajás|0.00|08:30
    07:30 0 0.301 => ok|Solimões|33.47|upstream|Codajás|0.00|07:30
    08:00 0 0.301 => ok|Solimões|33.47|stopped|Codajás|0.00|-
    09:00 0 0.33 => ok|Solimões|36.69|upstream|Coari|30.36|11:17
    """)
}

const amazonas = """
  channel Amazonas
  width 3000
  point 0 0
  point 0 1
  landing 0.013 0.4225 Itacoatiara
  """

test "crossing the river doesn't make arrivals late" with scenarios {
  expect_run(Run { chart: amazonas }, """
    06:00 -0.012 0.1 => ok|Amazonas|11.12|-|-|-|-
    06:10 -0.012 0.12 => ok|Amazonas|13.34|upstream|Itacoatiara|33.64|08:42
    06:20 -0.012 0.14 => ok|Amazonas|15.57|upstream|Itacoatiara|31.41|08:42
    06:30 0 0.142 => ok|Amazonas|15.79|upstream|Itacoatiara|31.19|08:51
    06:40 0.012 0.144 => ok|Amazonas|16.01|upstream|Itacoatiara|30.97|09:00
    06:50 0.012 0.164 => ok|Amazonas|18.24|upstream|Itacoatiara|28.74|09:00
    07:00 0.012 0.184 => ok|Amazonas|20.46|upstream|Itacoatiara|26.52|09:00
    """)
}

test "a slight slant counts, and a stop after a crossing takes nothing more away" with scenarios {
  expect_run(Run { chart: amazonas }, """
    06:00 -0.007 0.1 => ok|Amazonas|11.12|-|-|-|-
    06:10 -0.007 0.124 => ok|Amazonas|13.79|upstream|Itacoatiara|33.19|08:15
    06:20 0.007 0.144 => ok|Amazonas|16.01|upstream|Itacoatiara|30.97|08:27
    06:30 -0.009 0.164 => ok|Amazonas|18.24|upstream|Itacoatiara|28.74|08:28
    06:40 -0.009 0.164 => ok|Amazonas|18.24|stopped|Itacoatiara|28.74|-
    06:50 -0.009 0.171 => ok|Amazonas|19.01|upstream|Itacoatiara|27.97|08:45
    07:00 -0.009 0.192 => ok|Amazonas|21.35|upstream|Itacoatiara|25.63|08:47
    """)
}

test "a detour off the chart doesn't make arrivals late" with scenarios {
  expect_run(Run { chart: amazonas }, """
    06:00 0.012 0.1 => ok|Amazonas|11.12|-|-|-|-
    06:10 0.012 0.12 => ok|Amazonas|13.34|upstream|Itacoatiara|33.64|08:42
    06:20 0.03 0.125 => off-chart|-|-|-|-|-|-
    06:30 0.03 0.13 => off-chart|-|-|-|-|-|-
    06:40 0.012 0.14 => ok|Amazonas|15.57|upstream|Itacoatiara|31.41|09:02
    06:50 0.012 0.16 => ok|Amazonas|17.79|upstream|Itacoatiara|29.19|09:02
    """)
}

test "one wild fix doesn't make arrivals early" with scenarios {
  expect_run(Run { chart: amazonas }, """
    06:00 0 0.1 => ok|Amazonas|11.12|-|-|-|-
    06:01 0 0.102 => ok|Amazonas|11.34|upstream|Itacoatiara|35.64|08:42
    06:02 0 0.104 => ok|Amazonas|11.56|upstream|Itacoatiara|35.42|08:42
    06:03 0 0.126 => ok|Amazonas|14.01|upstream|Itacoatiara|32.97|08:32
    06:04 0 0.108 => ok|Amazonas|12.01|downstream|-|-|-
    06:05 0 0.11 => ok|Amazonas|12.23|upstream|Itacoatiara|34.75|08:42
    06:06 0 0.112 => ok|Amazonas|12.45|upstream|Itacoatiara|34.53|08:42
    """)
}

const sharp_fork = """
  channel Amazonas
  width 3000
  point 0 0
  point 0 1
  landing 0.013 0.581 Itacoatiara
  channel Paraná
  width 400
  flows-into Amazonas
  point 0 0.2
  point 0.054 0.4
  landing 0.0486 0.382 Silves
  """

const sharp_confluence = """
  channel Amazonas
  width 3000
  point 0 0
  point 0 0.2
  channel Negro
  width 3000
  flows-into Amazonas
  point 0 0.2
  point 0.053 0.5
  landing 0.0371 0.4 Manaus
  channel Solimões
  width 2500
  flows-into Amazonas
  point 0 0.2
  point -0.053 0.5
  landing -0.0477 0.461 Iranduba
  """

test "a boat that leaves the river by a sharp fork is followed there" with scenarios {
  expect_run(Run { chart: sharp_fork }, """
    06:00 0 0.227 => ok|Amazonas|25.24|-|-|-|-
    06:05 0 0.239 => ok|Amazonas|26.58|upstream|Itacoatiara|38.03|08:28
    06:10 0.004 0.251 => ok|Amazonas|27.91|upstream|Itacoatiara|36.69|08:28
    06:15 0.019 0.27 => ok|Paraná|30.30|upstream|Silves|12.88|07:04
    06:20 0.0227 0.284 => ok|Paraná|31.91|upstream|Silves|11.27|07:00
    06:25 0.0265 0.298 => ok|Paraná|33.53|upstream|Silves|9.66|06:58
    """)
}

test "a boat passes between two rivers that meet at a sharp angle" with scenarios {
  expect_run(Run { chart: sharp_confluence }, """
    06:00 0.0125 0.23 => ok|Negro|25.77|-|-|-|-
    06:05 0.011 0.244 => ok|Negro|27.27|upstream|Manaus|17.59|07:04
    06:10 0.0102 0.258 => ok|Negro|28.79|upstream|Manaus|16.07|07:04
    06:15 -0.0127 0.272 => ok|Solimões|30.37|upstream|Iranduba|21.37|07:26
    06:20 -0.0152 0.286 => ok|Solimões|31.95|upstream|Iranduba|19.79|07:25
    """)
}

test "a boat can't cross the land between a river and its side channel" with scenarios {
  expect_run(Run { chart: sharp_fork }, """
    06:00 0 0.32 => ok|Amazonas|35.58|-|-|-|-
    06:02 0 0.325 => ok|Amazonas|36.14|upstream|Itacoatiara|28.47|07:45
    06:04 0.0351 0.33 => no-route|-|-|-|-|-|-
    06:06 0 0.335 => ok|Amazonas|37.25|upstream|Itacoatiara|27.35|07:45
    """)
}

test "a boat can't pass to a channel that overlaps its own but isn't joined to it" with scenarios {
  expect_run(Run { chart: sharp_fork.replace("flows-into Amazonas", "") }, """
    06:00 0 0.227 => ok|Amazonas|25.24|-|-|-|-
    06:05 0 0.239 => ok|Amazonas|26.58|upstream|Itacoatiara|38.03|08:28
    06:10 0.004 0.251 => ok|Amazonas|27.91|upstream|Itacoatiara|36.69|08:28
    06:15 0.019 0.27 => no-route|-|-|-|-|-|-
    """)
}

const calls_chart = """
  channel Amazonas
  km 1000
  point 0 0
  point 0 0.503619
  landing 0.001799 0.098925 Itacoatiara
  landing 0.001799 0.161878 Novo Remanso
  landing -0.001799 0.25181 Santa Rosa
  landing 0.001799 0.422681 Jatuarana
  channel Paraná
  width 200
  flows-into Amazonas
  flows-from Amazonas
  point 0 0.19785
  point 0.098925 0.19785
  point 0.098925 0.296776
  point 0 0.296776
  landing 0.098925 0.247313 Careiro
  channel Negro
  flows-into Amazonas
  point 0 0.503619
  point 0.296776 0.503619
  landing 0.179864 0.505418 Manaus
  channel Solimões
  flows-into Amazonas
  point 0 0.503619
  point 0 0.89932
  landing 0.001799 0.602545 Iranduba
  channel Lago
  point 0.179864 0
  point 0.179864 0.089932
  """

test "a trip up to Manaus gives the next call and the destination" with scenarios {
  trip = "# Up to Manaus\ncall 30 Itacoatiara\ncall 20 Jatuarana\n\ncall 45 Manaus\n"
  expect_run(Run { chart: calls_chart, trip }, """
    06:00 0.000000 0.019875 => ok|Amazonas|1002.21|-|-|-|-
      Itacoatiara|8.79|-|Manaus|73.79|-
    06:20 0.000000 0.057107 => ok|Amazonas|1006.35|upstream|Itacoatiara|4.65|06:43
      Itacoatiara|4.65|06:43|Manaus|69.65|12:47
    06:40 0.000000 0.098026 => ok|Amazonas|1010.90|upstream|Itacoatiara|0.10|06:41
      Jatuarana|36.10|09:49|Manaus|65.10|12:17
    06:50 0.000000 0.098026 => ok|Amazonas|1010.90|stopped|Itacoatiara|0.10|-
      Jatuarana|36.10|10:05|Manaus|65.10|12:45
    07:20 0.000000 0.098026 => ok|Amazonas|1010.90|stopped|Itacoatiara|0.10|-
      Jatuarana|36.10|10:15|Manaus|65.10|12:55
    07:40 0.000000 0.127793 => ok|Amazonas|1014.21|upstream|Novo Remanso|3.79|07:59
      Jatuarana|32.79|10:19|Manaus|61.79|12:59
    07:50 0.060000 0.140000 => off-chart|-|-|-|-|-|-
      -|-|-|-|-|-
    08:00 0.000000 0.172130 => ok|Amazonas|1019.14|upstream|Santa Rosa|8.86|08:43
      Jatuarana|27.86|10:15|Manaus|56.86|12:55
    08:20 0.000000 0.217815 => ok|Amazonas|1024.22|upstream|Santa Rosa|3.78|08:35
      Jatuarana|22.78|09:50|Manaus|51.78|12:04
    """)
}

test "planned speeds stand in until there's a pace, and the columns end with the last call"
    with scenarios {
  trip = "upstream 13\ndownstream 19\ncall 15 Iranduba\ncall 0 Manaus\n"
  expect_run(Run { chart: calls_chart, trip }, """
    06:00 0.000000 0.690408 => ok|Solimões|1076.77|-|-|-|-
      Iranduba|9.77|06:31|Manaus|40.77|08:53
    06:15 0.000000 0.640406 => ok|Solimões|1071.21|downstream|Iranduba|4.21|06:27
      Iranduba|4.21|06:27|Manaus|35.21|08:44
    06:30 0.000000 0.588875 => ok|Solimões|1065.48|downstream|Jatuarana|18.48|07:20
      Manaus|29.48|08:28|Manaus|29.48|08:28
    06:45 0.000000 0.534016 => ok|Solimões|1059.38|downstream|Jatuarana|12.38|07:17
      Manaus|23.38|08:26|Manaus|23.38|08:26
    07:05 0.023382 0.503619 => ok|Negro|1058.60|upstream|Manaus|17.40|-
      Manaus|17.40|08:26|Manaus|17.40|08:26
    07:25 0.066640 0.503619 => ok|Negro|1063.41|upstream|Manaus|12.59|08:18
      Manaus|12.59|08:18|Manaus|12.59|08:18
    08:20 0.178965 0.503619 => ok|Negro|1075.90|upstream|Manaus|0.10|08:21
      -|-|-|-|-|-
    08:30 0.197311 0.503619 => ok|Negro|1077.94|upstream|-|-|-
      -|-|-|-|-|-
    """)
}

test "the way keeps on behind an island until the boat stops" with scenarios {
  trip = "downstream 19\ncall 0 Jatuarana\n"
  expect_run(Run { chart: calls_chart, trip }, """
    06:00 0.000000 0.132920 => ok|Amazonas|1014.78|-|-|-|-
      Jatuarana|32.22|-|Jatuarana|32.22|-
    06:20 0.000000 0.175907 => ok|Amazonas|1019.56|upstream|Santa Rosa|8.44|06:56
      Jatuarana|27.44|08:15|Jatuarana|27.44|08:15
    06:45 0.029138 0.197850 => ok|Paraná|1025.24|upstream|Careiro|13.26|07:44
      Jatuarana|43.76|09:58|Jatuarana|43.76|09:58
    07:05 0.062952 0.197850 => ok|Paraná|1029.00|upstream|Careiro|9.50|07:56
      Jatuarana|40.00|10:38|Jatuarana|40.00|10:38
    07:20 0.062952 0.197850 => ok|Paraná|1029.00|stopped|Careiro|9.50|-
      Jatuarana|32.00|09:33|Jatuarana|32.00|09:33
    """)
}

test "passing a later call does nothing, and one fix makes two calls" with scenarios {
  trip = "call 10 Novo Remanso\ncall 20 Santa Rosa\ncall 0 Itacoatiara\n"
  expect_run(Run { chart: calls_chart, trip }, """
    06:00 0.000000 0.044966 => ok|Amazonas|1005.00|-|-|-|-
      Novo Remanso|13.00|-|Itacoatiara|40.00|-
    06:20 0.000000 0.084536 => ok|Amazonas|1009.40|upstream|Itacoatiara|1.60|06:28
      Novo Remanso|8.60|07:00|Itacoatiara|35.60|-
    06:40 0.000000 0.125905 => ok|Amazonas|1014.00|upstream|Novo Remanso|4.00|06:58
      Novo Remanso|4.00|06:58|Itacoatiara|31.00|-
    07:45 0.000000 0.252709 => ok|Amazonas|1028.10|upstream|Santa Rosa|0.00|07:45
      Itacoatiara|17.10|-|Itacoatiara|17.10|-
    08:00 0.000000 0.252709 => ok|Amazonas|1028.10|stopped|Santa Rosa|0.00|-
      Itacoatiara|17.10|-|Itacoatiara|17.10|-
    08:20 0.000000 0.215837 => ok|Amazonas|1024.00|downstream|Novo Remanso|6.00|-
      Itacoatiara|13.00|-|Itacoatiara|13.00|-
    08:33 0.000000 0.175367 => ok|Amazonas|1019.50|downstream|Novo Remanso|1.50|08:38
      Itacoatiara|8.50|08:58|Itacoatiara|8.50|08:58
    """)
}

test "a stop at a later call drops the one that was missed" with scenarios {
  trip = "downstream 19\ncall 30 Santa Rosa\ncall 20 Jatuarana\ncall 0 Manaus\n"
  expect_run(Run { chart: calls_chart, trip }, """
    06:00 0.074734 0.296776 => ok|Paraná|1046.69|-|-|-|-
      Santa Rosa|13.31|-|Manaus|61.31|-
    06:20 0.038671 0.296776 => ok|Paraná|1050.70|upstream|Jatuarana|18.30|07:52
      Santa Rosa|9.30|06:58|Manaus|57.30|11:47
    06:50 0.000000 0.325014 => ok|Amazonas|1036.14|upstream|Jatuarana|10.86|07:34
      Santa Rosa|8.14|07:16|Manaus|56.14|11:20
    07:15 0.000000 0.377535 => ok|Amazonas|1041.98|upstream|Jatuarana|5.02|07:37
      Santa Rosa|13.98|08:00|Manaus|61.98|12:15
    07:40 0.000000 0.423580 => ok|Amazonas|1047.10|upstream|Jatuarana|0.00|07:40
      Santa Rosa|19.10|08:41|Manaus|67.10|13:25
    07:50 0.000000 0.423580 => ok|Amazonas|1047.10|stopped|Jatuarana|0.00|-
      Manaus|28.90|10:14|Manaus|28.90|10:14
    08:20 0.000000 0.448491 => ok|Amazonas|1049.87|upstream|Iranduba|17.13|09:34
      Manaus|26.13|10:12|Manaus|26.13|10:12
    """)
}

test "a late fix at the next call doesn't make it" with scenarios {
  trip = "downstream 19\ncall 10 Novo Remanso\ncall 0 Itacoatiara\n"
  expect_run(Run { chart: calls_chart, trip }, """
    06:00 0.000000 0.080939 => ok|Amazonas|1009.00|-|-|-|-
      Novo Remanso|9.00|-|Itacoatiara|16.00|-
    06:20 0.000000 0.117631 => ok|Amazonas|1013.08|upstream|Novo Remanso|4.92|06:45
      Novo Remanso|4.92|06:45|Itacoatiara|11.92|07:17
    06:42 0.000000 0.160978 => ok|Amazonas|1017.90|upstream|Novo Remanso|0.10|06:43
      Itacoatiara|6.90|07:14|Itacoatiara|6.90|07:14
    06:00 0.000000 0.080939 => ok|Amazonas|1009.00|upstream|Itacoatiara|2.00|06:10
      Itacoatiara|2.00|06:10|Itacoatiara|2.00|06:10
    07:02 0.000000 0.130941 => ok|Amazonas|1014.56|downstream|Itacoatiara|3.56|-
      Itacoatiara|3.56|07:14|Itacoatiara|3.56|07:14
    """)
}

test "only the names are given on water that doesn't lead to the next call" with scenarios {
  trip = "upstream 13\ncall 30 Itacoatiara\ncall 0 Manaus\n"
  expect_run(Run { chart: calls_chart, trip }, """
    06:00 0.179864 0.017986 => ok|Lago|2.00|-|-|-|-
      Itacoatiara|-|-|Manaus|-|-
    06:20 0.179864 0.053959 => ok|Lago|6.00|upstream|-|-|-
      Itacoatiara|-|-|Manaus|-|-
    """)
}

test "a trip that's refused or can't be read exits with 2, before any output" with scenarios {
  trip = "# Up to Manaus\ncall 30 Itacoatiara\ncall 0 Manaos\n"
  with_files([("chart", calls_chart), ("plan.trip", trip)], () => {
    expect run_command("chart --trip plan.trip", input: fix(0, 1.0, 0.0)) == CommandResult {
      exit_code: 2,
      stderr: "riverkm: plan.trip:3: no landing on the chart has that name\n",
    }

    expect run_command("chart --trip x", input: fix(0, 1.0, 0.0))
      == CommandResult { exit_code: 2, stderr: "riverkm: \"x\": no such file or folder\n" }
  })
}

test "with a trip, a fix that isn't placed has six more dashes" with scenarios {
  stderr = "riverkm: line 3: expected an RFC 3339 time, a latitude and a longitude\n"
  expect_run(Run { chart: river_text(), trip: "call 0 Top", exit_code: 1, stderr }, """
    06:00 {degrees(1.0, 0.0)} => guess|Main|101.00|-|-|-|-
      Top|57.00|-|Top|57.00|-
    06:01 {degrees(1.0, 0.0)} => guess|Main|101.00|-|-|-|-
      Top|57.00|-|Top|57.00|-
    static => unreadable|-|-|-|-|-|-
      -|-|-|-|-|-
    06:02 {degrees(58.0, 0.0)} => no-route|-|-|-|-|-|-
      -|-|-|-|-|-
    """)
}

test "a trip doesn't change when lines are written" with scenarios {
  command = each("chart", "chart --trip plan.trip")
  with_files([("chart", river_text()), ("plan.trip", "call 0 Island")], () => {
    process = start_command(command)
    process.type_text(fix(0, 8.0, 0.0) + fix(3, 9.0, 0.0) + fix(6, 10.1, 0.075))
    expect becomes_true(1s, () => process.stdout().lines().size == 2)
    expect not becomes_true(1s, () => process.stdout().lines().size > 2)
    process.close_input()
    expect process.wait_for_exit(1s) == 0 and process.stdout().lines().size == 3
  })
}

test "a sailing time takes the place of the stay, before the call and at it" with scenarios {
  trip = """
    upstream 14
    call 30 Itacoatiara
    leave 2027-01-07T09:00:00-04:00
    call 20 Jatuarana
    call 0 Manaus
    """
  expect_run(Run { chart: calls_chart, trip }, """
    06:00 0.000000 0.019875 => ok|Amazonas|1002.21|-|-|-|-
      Itacoatiara|8.79|06:38|Manaus|73.79|13:59
    06:20 0.000000 0.057377 => ok|Amazonas|1006.38|upstream|Itacoatiara|4.62|06:43
      Itacoatiara|4.62|06:43|Manaus|69.62|14:32
    06:40 0.000000 0.098026 => ok|Amazonas|1010.90|upstream|Itacoatiara|0.10|06:41
      Jatuarana|36.10|11:40|Manaus|65.10|14:09
    06:50 0.000000 0.098026 => ok|Amazonas|1010.90|stopped|Itacoatiara|0.10|-
      Jatuarana|36.10|11:54|Manaus|65.10|14:33
    08:50 0.000000 0.098026 => ok|Amazonas|1010.90|stopped|Itacoatiara|0.10|-
      Jatuarana|36.10|11:54|Manaus|65.10|14:33
    09:20 0.000000 0.127793 => ok|Amazonas|1014.21|upstream|Novo Remanso|3.79|09:39
      Jatuarana|32.79|11:58|Manaus|61.79|14:37
    """)
}

test "the destination is counted from the last of several sailing times" with scenarios {
  trip = """
    upstream 14
    call 10 Itacoatiara
      leave 2027-01-07T08:30:00-03:00
    call 600 Novo Remanso

      # The mail goes at ten.
      leave 2027-01-07T14:00:00Z
    call 25 Jatuarana
    call 0 Manaus
    """
  expect_run(Run { chart: calls_chart, trip }, """
    06:00 0.000000 0.019875 => ok|Amazonas|1002.21|-|-|-|-
      Itacoatiara|8.79|06:38|Manaus|73.79|14:34
    06:20 0.000000 0.057377 => ok|Amazonas|1006.38|upstream|Itacoatiara|4.62|06:43
      Itacoatiara|4.62|06:43|Manaus|69.62|15:04
    06:40 0.000000 0.098026 => ok|Amazonas|1010.90|upstream|Itacoatiara|0.10|06:41
      Novo Remanso|7.10|08:02|Manaus|65.10|14:42
    07:00 0.000000 0.098026 => ok|Amazonas|1010.90|stopped|Itacoatiara|0.10|-
      Novo Remanso|7.10|08:05|Manaus|65.10|15:04
    """)
}

test "a sailing time counts for nothing once the boat has left its call" with scenarios {
  trip = """
    call 0 Itacoatiara
    leave 2027-01-08T05:00:00-04:00
    upstream 14
    call 0 Manaus
    """
  expect_run(Run { chart: calls_chart, trip }, """
    06:00 0.000000 0.019875 => ok|Amazonas|1002.21|-|-|-|-
      Itacoatiara|8.79|06:38|Manaus|73.79|2027-01-08T09:39:00-04:00
    06:20 0.000000 0.057377 => ok|Amazonas|1006.38|upstream|Itacoatiara|4.62|06:43
      Itacoatiara|4.62|06:43|Manaus|69.62|2027-01-08T10:12:00-04:00
    06:40 0.000000 0.098026 => ok|Amazonas|1010.90|upstream|Itacoatiara|0.10|06:41
      Manaus|65.10|2027-01-08T09:49:00-04:00|Manaus|65.10|2027-01-08T09:49:00-04:00
    07:00 0.000000 0.136966 => ok|Amazonas|1015.23|upstream|Novo Remanso|2.77|07:13
      Manaus|60.77|11:41|Manaus|60.77|11:41
    """)
}

test "a sailing time isn't rounded, and fills no dash" with scenarios {
  trip = """
    call 15 Itacoatiara
    call 15 Novo Remanso
    leave 2027-01-07T10:00:50-04:00
    call 0 Jatuarana
    upstream 14
    """
  expect_run(Run { chart: calls_chart, trip }, """
    06:00 0.000000 0.148118 => ok|Amazonas|1016.47|-|-|-|-
      Itacoatiara|5.47|-|Jatuarana|41.47|-
    06:10 0.000000 0.117991 => ok|Amazonas|1013.12|downstream|Itacoatiara|2.12|06:17
      Itacoatiara|2.12|06:17|Jatuarana|38.12|12:06
    06:17 0.000000 0.099375 => ok|Amazonas|1011.05|downstream|Itacoatiara|0.05|06:18
      Novo Remanso|6.95|07:02|Jatuarana|35.95|12:06
    """)
}

test "a bad sailing time is refused at its own line" with scenarios {
  nine = "leave 2027-01-07T09:00:00-04:00"
  start = "call 30 Itacoatiara\n{nine}"
  (trip, message) = each(
    ("{nine}\ncall 30 Itacoatiara\ncall 0 Manaus\n", "1: there's no call above this to leave"),
    (
      "{start}\ncall 20 Jatuarana\nleave 14:00\ncall 0 Manaus\n",
      "4: expected an RFC 3339 time, and nothing after it",
    ),
    (
      "{start}\ncall 0 Manaus\nleave 2027-01-07T18:00:00-04:00\nupstream 14\n",
      "4: the destination can't have a sailing time",
    ),
    (
      "{start}\ncall 20 Jatuarana\nleave 2027-01-07T13:00:00Z\ncall 0 Manaus\n",
      "4: this sailing time isn't later than the one before it",
    ),
  )
  with_files([("chart", calls_chart), ("plan.trip", trip)], () => {
    expect run_command("chart --trip plan.trip", input: fix(0, 2.21, 0.0))
      == CommandResult { exit_code: 2, stderr: "riverkm: plan.trip:{message}\n" }
  })
}

const rio = """
  channel Rio
  width 3000
  point 0 0
  point 0 1.798641
  landing 0 0.098925 Alva
  landing 0 0.395701 Barra
  landing 0 0.701470 Coari
  landing 0 0.998246 Tefé
  """

test "a boat that's still tied up after its sailing time leaves now" with scenarios {
  trip = """
    upstream 13
    call 30 Alva
    leave 2027-01-07T09:00:00-04:00
    call 0 Tefé
    """
  expect_run(Run { chart: rio, trip }, """
    06:00 0.000000 0.098925 => ok|Rio|11.00|-|-|-|-
      Tefé|100.00|16:42|Tefé|100.00|16:42
    09:00 0.000000 0.098925 => ok|Rio|11.00|stopped|-|-|-
      Tefé|100.00|16:42|Tefé|100.00|16:42
    09:10 0.000000 0.098925 => ok|Rio|11.00|stopped|-|-|-
      Tefé|100.00|16:52|Tefé|100.00|16:52
    16:30 0.000000 0.098925 => ok|Rio|11.00|stopped|-|-|-
      Tefé|100.00|2027-01-08T00:12:00-04:00|Tefé|100.00|2027-01-08T00:12:00-04:00
    16:50 0.000000 0.098925 => ok|Rio|11.00|stopped|-|-|-
      Tefé|100.00|2027-01-08T00:32:00-04:00|Tefé|100.00|2027-01-08T00:32:00-04:00
    """)
}

test "lateness for a sailing time carries on down the trip" with scenarios {
  trip = """
    upstream 13
    call 30 Barra
    leave 2027-01-07T07:00:00-04:00
    call 30 Coari
    leave 2027-01-07T11:00:00-04:00
    call 0 Tefé
    """
  expect_run(Run { chart: rio, trip }, """
    06:00 0.000000 0.359728 => ok|Rio|40.00|-|-|-|-
      Barra|4.00|06:19|Tefé|71.00|13:33
    07:30 0.000000 0.359728 => ok|Rio|40.00|stopped|-|-|-
      Barra|4.00|07:49|Tefé|71.00|13:33
    09:00 0.000000 0.359728 => ok|Rio|40.00|stopped|-|-|-
      Barra|4.00|09:19|Tefé|71.00|14:28
    12:00 0.000000 0.359728 => ok|Rio|40.00|stopped|-|-|-
      Barra|4.00|12:19|Tefé|71.00|17:28
    """)
}

test "a boat that lies 135 m from the Manaus landing keeps its sailing time" with scenarios {
  trip = """
    upstream 15
    downstream 22
    call 30 Manaus
    leave 2027-01-07T18:00:00-04:00
    call 0 Iranduba
    """
  expect_run(Run { chart: example_chart, trip }, """
    06:00 -3.142000 -60.027000 => ok|Negro|1522.21|-|-|-|-
      Iranduba|58.03|21:33|Iranduba|58.03|21:33
    06:10 -3.142200 -60.026000 => ok|Negro|1522.10|stopped|Manaus|0.00|-
      Iranduba|57.93|21:33|Iranduba|57.93|21:33
    06:20 -3.142200 -60.025800 => ok|Negro|1521.44|stopped|Manaus|0.00|-
      Iranduba|57.27|21:31|Iranduba|57.27|21:31
    06:30 -3.142200 -60.026000 => ok|Negro|1522.10|stopped|Manaus|0.00|-
      Iranduba|57.93|21:33|Iranduba|57.93|21:33
    """)
}

const rio_and_arm = """
  {rio}
  channel Arm
  width 400
  flows-into Rio
  point 0 0.197850
  point 0.107918 0.278789
  landing 0.011871 0.206754 Boca
  """

test "a boat that lies on a landing at a tributary's mouth makes that call" with scenarios {
  trip = """
    upstream 13
    downstream 20
    call 30 Boca
    call 0 Tefé
    """
  expect_run(Run { chart: rio_and_arm, trip }, """
    06:00 0.000000 0.119879 => ok|Rio|13.33|-|-|-|-
      Boca|10.32|06:48|Tefé|100.97|14:14
    06:20 0.011871 0.164576 => ok|Rio|18.30|upstream|Barra|25.70|08:04
      Boca|5.35|06:42|Tefé|96.00|13:15
    06:40 0.011871 0.206754 => ok|Rio|22.99|upstream|Boca|0.00|06:40
      Tefé|88.01|13:26|Tefé|88.01|13:26
    07:00 0.011871 0.206754 => ok|Rio|22.99|stopped|Boca|0.00|-
      Tefé|88.01|13:05|Tefé|88.01|13:05
    07:30 0.011871 0.247943 => ok|Rio|27.57|upstream|Barra|16.43|08:37
      Tefé|83.43|13:06|Tefé|83.43|13:06
    08:00 0.000000 0.311075 => ok|Rio|34.59|upstream|Barra|9.41|08:41
      Tefé|76.41|13:27|Tefé|76.41|13:27
    """)
}

test "taking a cut-off between two fixes doesn't make arrivals early" with scenarios {
  chart = """
    channel Rio
    width 300
    point 0 0
    point 0 0.197850
    point 0.098925 0.197850
    point 0.098925 0.215837
    point 0 0.215837
    point 0 0.989252
    landing 0.098925 0.206844 Volta
    landing 0 0.800395 Tefé
    channel Furo
    width 100
    flows-into Rio
    flows-from Rio
    point 0 0.197850
    point 0 0.215837
    """
  expect_run(Run { chart }, """
    06:00 0.000000 0.116912 => ok|Rio|13.00|-|-|-|-
    06:30 0.000000 0.177346 => ok|Rio|19.72|upstream|Volta|14.28|07:34
    07:00 0.000000 0.237780 => ok|Rio|48.44|upstream|Tefé|62.56|11:40
    07:30 0.000000 0.298215 => ok|Rio|55.16|upstream|Tefé|55.84|11:40
    """)
}

test "a stale first position that's sent twice doesn't lose the boat" with scenarios {
  chart = """
    {rio}
    channel Lago
    point 0.269796 0
    point 0.269796 0.089932
    """
  expect_run(Run { chart }, """
    06:00 0.269796 0.017986 => no-route|-|-|-|-|-|-
    2027-01-07T06:00:10-04:00 0.269796 0.017986 => no-route|-|-|-|-|-|-
    06:01 0.000000 0.179864 => ok|Rio|20.00|-|-|-|-
    06:11 0.000000 0.199919 => ok|Rio|22.23|upstream|Barra|21.77|07:49
    06:21 0.000000 0.219974 => ok|Rio|24.46|upstream|Barra|19.54|07:49
    06:31 0.000000 0.240029 => ok|Rio|26.69|upstream|Barra|17.31|07:49
    06:41 0.000000 0.260083 => ok|Rio|28.92|upstream|Barra|15.08|07:49
    """)
}

test "a fix that's dated a day ahead doesn't stop calls from being made" with scenarios {
  trip = """
    upstream 13
    downstream 20
    call 30 Alva
    call 20 Barra
    call 0 Tefé
    """
  expect_run(Run { chart: rio, trip }, """
    06:00 0.000000 0.040200 => ok|Rio|4.47|-|-|-|-
      Alva|6.53|06:31|Tefé|106.53|15:02
    06:10 0.000000 0.060344 => ok|Rio|6.71|upstream|Alva|4.29|06:30
      Alva|4.29|06:30|Tefé|104.29|14:46
    2027-01-08T06:20:00-04:00 0.000000 0.078241 => ok|Rio|8.70|stopped|Alva|2.30|-
      Alva|2.30|2027-01-08T06:31:00-04:00|Tefé|102.30|2027-01-08T15:03:00-04:00
    06:30 0.000000 0.098925 => ok|Rio|11.00|stopped|Alva|0.00|-
      Barra|33.00|09:33|Tefé|100.00|15:02
    06:50 0.000000 0.098925 => ok|Rio|11.00|stopped|Alva|0.00|-
      Barra|33.00|09:33|Tefé|100.00|15:02
    08:00 0.000000 0.197850 => ok|Rio|22.00|upstream|Barra|22.00|-
      Barra|22.00|09:42|Tefé|89.00|15:11
    """)
}

test "a stay that's begun by a fix dated a year ahead doesn't last a year" with scenarios {
  trip = """
    upstream 13
    downstream 20
    call 30 Alva
    call 20 Barra
    call 0 Tefé
    """
  expect_run(Run { chart: rio, trip }, """
    06:00 0.000000 0.040200 => ok|Rio|4.47|-|-|-|-
      Alva|6.53|06:31|Tefé|106.53|15:02
    06:10 0.000000 0.060344 => ok|Rio|6.71|upstream|Alva|4.29|06:30
      Alva|4.29|06:30|Tefé|104.29|14:46
    2028-01-07T06:30:00-04:00 0.000000 0.098925 => ok|Rio|11.00|stopped|Alva|0.00|-
      Barra|33.00|2028-01-07T09:33:00-04:00|Tefé|100.00|2028-01-07T15:02:00-04:00
    06:40 0.000000 0.098925 => ok|Rio|11.00|stopped|Alva|0.00|-
      Barra|33.00|09:43|Tefé|100.00|15:12
    06:50 0.000000 0.098925 => ok|Rio|11.00|stopped|Alva|0.00|-
      Barra|33.00|09:43|Tefé|100.00|15:12
    """)
}
