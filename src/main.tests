// These tests run the real main on a simulated machine, to see how it reads, writes and exits.
// Those in runs/ check its answers, with a file for each subject. To add one, copy a call of
// `expect_run`, whose form is explained in runs/transcripts.tests.
import server/scenarios { CommandResult, becomes_true, run_command, start_command }
import ./runs/rivers { basin, rio_and_jurua }
import ./runs/transcripts { Run, expect_run }
import ./samples { degrees, river_text }

// A line of input, at some minutes past six.
pub fn fix(minute: Int, east: F64, north: F64) -> Text {
  "2027-01-07T06:{minute.zero_pad(2)}:00-04:00 {degrees(east, north)}\n"
}

// Gives the scene a machine that has the command, and these files.
pub fn with_files(files: [(Str, Str)], scene: fn()) {
  contents = files.map(((name, text)) => (name, text.bytes))
  scenarios.run(main, autostart: false, files: contents, scene)
}

// The files are the sample river, a chart with a mistake, and one fix.
pub fn with_river(scene: fn()) {
  (chart, fixes) = (river_text(), fix(0, 1.0, 0.0))
  with_files([("chart", chart), ("bad", "channel A\nwidth x"), ("fixes", fixes)], scene)
}

// Input

test "each fix gets a line, and remarks get none" with scenarios {
  expect_run(Run { chart: river_text() }, """
    # A trip
    06:00 {degrees(1.0, 0.1)} => ok|Main|101.00|-|-|-|-

    06:03 {degrees(2.0, 5.0)} => off-chart|-|-|-|-|-|-
    06:06 {degrees(3.0, -0.1)} => ok|Main|103.00|upstream|Middle Town|27.00|-
    06:09 {degrees(4.0, -0.1)} => ok|Main|104.00|upstream|Middle Town|26.00|07:27
    """)
}

test "an unreadable fix keeps its place in the output, and the run carries on" with scenarios {
  stderr = "riverkm: line 3: expected an RFC 3339 time, a latitude and a longitude\n"
  expect_run(Run { chart: river_text(), exit_code: 1, stderr }, """
    06:00 {degrees(1.0, 0.0)} => ok|Main|101.00|-|-|-|-

    static => unreadable|-|-|-|-|-|-
    06:03 {degrees(2.0, 0.0)} => ok|Main|102.00|upstream|Middle Town|28.00|07:27
    """)
}

test "remarks, static and all three separators may be mixed" with scenarios {
  stderr = "riverkm: line 5: expected an RFC 3339 time, a latitude and a longitude\n"
  expect_run(Run { chart: rio_and_jurua, exit_code: 1, stderr }, """
    # Up from Alva
    06:00 0.0000000 0.0449660 => ok|Rio|105.00|-|-|-|-

    06:10,0.0000000,0.0656504 => ok|Rio|107.30|upstream|Barra|36.70|08:50
    no signal => unreadable|-|-|-|-|-|-
    06:20\t0.0000000\t0.0863348 => ok|Rio|109.60|upstream|Barra|34.40|08:50
    """)
}

test "each line's times have its own fix's offset from UTC" with scenarios {
  due = "2027-01-07T08:38:00-03:00"
  expect_run(Run { chart: rio_and_jurua }, """
    2027-01-07T05:00:00-05:00 0.0000000 0.3417417 => ok|Rio|138.00|-|-|-|-
    06:10 0.0000000 0.3084669 => ok|Rio|134.30|downstream|Alva|32.30|07:38
    2027-01-07T07:20:00-03:00 0.0000000 0.2751920 => ok|Rio|130.60|downstream|Alva|28.60|{due}
    """)
}

test "a byte-order mark, CR LF and a last line with no ending lose no fix" with scenarios {
  plain = fix(0, 1.0, 0.0) + fix(3, 2.0, 0.0) + fix(6, 3.0, 0.0)
  odd = each("\u{feff}{plain}", plain.replace("\n", "\r\n"), "{plain.trim_end()}")
  with_river(() => {
    expect run_command("chart", input: odd) == run_command("chart", input: plain)
    expect run_command("chart", input: odd).stdout.lines().size == 3
  })
}

test "fixes come from a file or from standard input" with scenarios {
  with_river(() => {
    expect run_command("chart fixes") == run_command("chart -", input: fix(0, 1.0, 0.0))
    expect run_command("chart fixes").stdout.contains("\t101.00")
    expect run_command("chart", input: "") == CommandResult {}
  })
}

// When lines are written

test "lines are written while the input is still open" with scenarios {
  with_river(() => {
    process = start_command("chart")
    process.type_text(fix(0, 1.0, 0.0) + fix(3, 2.0, 0.0))
    expect becomes_true(1s, () => process.stdout().lines().size == 2)
    process.close_input()
    expect process.wait_for_exit(1s) == 0
  })
}

test "--hold 0 holds nothing, not even the first fix" with scenarios {
  with_river(() => {
    process = start_command("chart --hold 0")
    process.type_text(fix(0, 1.0, 0.0))
    expect becomes_true(1s, () => process.stdout().lines().size == 1)
  })
}

test "a trip doesn't change when lines are written" with scenarios {
  command = each("chart", "chart --trip plan.trip")
  with_files([("chart", river_text()), ("plan.trip", "call 0 Island")], () => {
    process = start_command(command)
    process.type_text(fix(0, 8.0, 0.0) + fix(3, 9.0, 0.0) + fix(6, 10.1, 0.075))
    expect becomes_true(1s, () => process.stdout().lines().size == 2)
    expect not becomes_true(1s, () => process.stdout().lines().size > 2)
    process.close_input()
    expect process.wait_for_exit(1s) == 0 and process.stdout().lines().size == 3
  })
}

test "fixes that are being held get their lines after Ctrl-C" with scenarios {
  with_river(() => {
    process = start_command("chart")
    process.type_text(fix(0, 8.0, 0.0) + fix(3, 9.0, 0.0) + fix(6, 10.1, 0.075))
    expect becomes_true(1s, () => process.stdout().lines().size == 2)
    process.signal(:int)
    expect process.wait_for_exit(1s) == 130
    expect process.stdout().lines().size == 3 and process.stderr() == ""
    expect process.stdout().lines()[2].contains("\tguess\tMain\t110.10\t")
  })
}

test "a reader that goes away ends the tool with 141" with scenarios {
  with_river(() => {
    process = start_command("chart fixes")
    process.close_output()
    expect process.wait_for_exit(1m) == 141
  })
}

// Runs that can't start

test "a run that can't start exits with 2" with scenarios {
  with_river(() => {
    missing = CommandResult { exit_code: 2, stderr: "riverkm: \"x\": no such file or folder\n" }
    expect run_command("x fixes") == missing and run_command("chart x") == missing
    expect run_command("bad fixes") == CommandResult {
      exit_code: 2,
      stderr: "riverkm: bad:2: expected a width in whole meters\n",
    }

    expect run_command("chart --margin=-1").exit_code == 2
  })
}

test "a channel can't flow into one that comes later in the chart" with scenarios {
  with_files([("river.chart", rio_and_jurua.replace("flows-into Rio", "flows-into Lago"))], () => {
    expect run_command("river.chart", input: fix(0, 55.8, 0.0)) == CommandResult {
      exit_code: 2,
      stderr: "riverkm: river.chart:12: no channel above this one has that name\n",
    }
  })
}

test "a trip that's refused or can't be read exits with 2, before any output" with scenarios {
  trip = "# Up to Manaus\ncall 30 Itacoatiara\ncall 0 Manaos\n"
  with_files([("chart", basin), ("plan.trip", trip)], () => {
    expect run_command("chart --trip plan.trip", input: fix(0, 1.0, 0.0)) == CommandResult {
      exit_code: 2,
      stderr: "riverkm: plan.trip:3: no landing on the chart has that name\n",
    }

    expect run_command("chart --trip x", input: fix(0, 1.0, 0.0))
      == CommandResult { exit_code: 2, stderr: "riverkm: \"x\": no such file or folder\n" }
  })
}

test "a bad sailing time is refused at its own line" with scenarios {
  nine = "leave 2027-01-07T09:00:00-04:00"
  start = "call 30 Itacoatiara\n{nine}"
  (trip, message) = each(
    ("{nine}\ncall 30 Itacoatiara\ncall 0 Manaus\n", "1: there's no call above this to leave"),
    (
      "{start}\ncall 20 Jatuarana\nleave 14:00\ncall 0 Manaus\n",
      "4: expected an RFC 3339 time, and nothing after it",
    ),
    (
      "{start}\ncall 0 Manaus\nleave 2027-01-07T18:00:00-04:00\nupstream 14\n",
      "4: the destination can't have a sailing time",
    ),
    (
      "{start}\ncall 20 Jatuarana\nleave 2027-01-07T13:00:00Z\ncall 0 Manaus\n",
      "4: this sailing time isn't later than the one before it",
    ),
  )
  with_files([("chart", basin), ("plan.trip", trip)], () => {
    expect run_command("chart --trip plan.trip", input: fix(0, 2.21, 0.0))
      == CommandResult { exit_code: 2, stderr: "riverkm: plan.trip:{message}\n" }
  })
}
