// These tests run the real main on a simulated machine.
import server/scenarios { CommandResult, becomes_true, run_command, start_command }
import ./samples { degrees, river_text }

// A line of input, at some minutes past six.
fn fix(minute: Int, east: F64, north: F64) -> Text {
  "2027-01-07T06:{minute.zero_pad(2)}:00-04:00 {degrees(east, north)}\n"
}

// Output is written here with a bar for each tab, and T for the date.
fn output(lines: [Str]) -> Text {
  lines.map(line => "{line.replace("|", "\t").replace("T0", "2027-01-07T0")}\n").join("")
}

fn with_tool(scene: fn()) {
  files = [("chart", river_text()), ("bad", "channel A\nwidth x"), ("fixes", fix(0, 1.0, 0.0))]
  scenarios.run(
    main,
    autostart: false,
    files: files.map(((name, text)) => (name, text.bytes)),
    scene,
  )
}

test "each fix gets a line, and remarks get none" with scenarios {
  input = "# A trip\n" + fix(0, 1.0, 0.1) + "\n" + fix(3, 2.0, 5.0) + fix(6, 3.0, -0.1)
  with_tool(() => {
    expect run_command("chart", input: input) == CommandResult {
      stdout: output([
        "T06:00:00-04:00|ok|Main|101.00|-|-|-|-",
        "T06:03:00-04:00|off-chart|-|-|-|-|-|-",
        "T06:06:00-04:00|ok|Main|103.00|upstream|Middle Town|27.00|T07:27:00-04:00",
      ]),
    }
  })
}

test "an unreadable fix keeps its place in the output, and the run carries on" with scenarios {
  with_tool(() => {
    expect run_command("chart", input: fix(0, 1.0, 0.0) + "\nstatic\n" + fix(3, 2.0, 0.0))
      == CommandResult {
        exit_code: 1,
        stdout: output([
          "T06:00:00-04:00|ok|Main|101.00|-|-|-|-",
          "-|unreadable|-|-|-|-|-|-",
          "T06:03:00-04:00|ok|Main|102.00|upstream|Middle Town|28.00|T07:27:00-04:00",
        ]),
        stderr: "riverkm: line 3: expected an RFC 3339 time, a latitude and a longitude\n",
      }
  })
}

test "--margin says where the chart ends" with scenarios {
  with_tool(() => {
    expect run_command("chart", input: fix(0, 1.0, 1.0)).stdout.contains("\toff-chart\t")
    expect run_command("chart --margin 800", input: fix(0, 1.0, 1.0)).stdout.contains("\tok\t")
  })
}

test "--top-speed says how far the boat can get" with scenarios {
  input = fix(0, 1.0, 0.0) + fix(1, 1.3, 0.0) + fix(10, 21.0, 0.0)
  with_tool(() => {
    expect run_command("chart", input: input).stdout.lines()[2].contains("\tno-route\t")
    expect run_command("chart --top-speed 130", input: input).stdout.lines()[2].contains("\tok\t")
  })
}

test "fixes come from a file or from standard input" with scenarios {
  with_tool(() => {
    expect run_command("chart fixes") == run_command("chart -", input: fix(0, 1.0, 0.0))
    expect run_command("chart fixes").stdout.contains("\t101.00")
    expect run_command("chart", input: "") == CommandResult {}
  })
}

test "a run that can't start exits with 2" with scenarios {
  with_tool(() => {
    missing = CommandResult { exit_code: 2, stderr: "riverkm: \"x\": no such file or folder\n" }
    expect run_command("x fixes") == missing and run_command("chart x") == missing
    expect run_command("bad fixes") == CommandResult {
      exit_code: 2,
      stderr: "riverkm: bad:2: expected a width in whole meters\n",
    }

    expect run_command("chart --margin=-1").exit_code == 2
  })
}

test "lines are written while the input is still open" with scenarios {
  with_tool(() => {
    process = start_command("chart")
    process.type_text(fix(0, 1.0, 0.0) + fix(3, 2.0, 0.0))
    expect becomes_true(1s, () => process.stdout().lines().size == 2)
    process.close_input()
    expect process.wait_for_exit(1s) == 0
  })
}

test "--hold 0 holds nothing, not even the first fix" with scenarios {
  with_tool(() => {
    process = start_command("chart --hold 0")
    process.type_text(fix(0, 1.0, 0.0))
    expect becomes_true(1s, () => process.stdout().lines().size == 1)
  })
}

test "fixes that are being held get their lines after Ctrl-C" with scenarios {
  with_tool(() => {
    process = start_command("chart")
    process.type_text(fix(0, 8.0, 0.0) + fix(3, 9.0, 0.0) + fix(6, 10.1, 0.075))
    expect becomes_true(1s, () => process.stdout().lines().size == 2)
    process.signal(:int)
    expect process.wait_for_exit(1s) == 130
    expect process.stdout().lines().size == 3 and process.stderr() == ""
    expect process.stdout().lines()[2].contains("\tguess\tMain\t110.10\t")
  })
}

test "a reader that goes away ends the tool with 141" with scenarios {
  with_tool(() => {
    process = start_command("chart fixes")
    process.close_output()
    expect process.wait_for_exit(1m) == 141
  })
}

const example_chart: [u8] = embed "../examples/manaus.chart"
const example_fixes: [u8] = embed "../examples/trip.fixes"
const example_output: [u8] = embed "../examples/trip.out"

test "the example trip gives the example output" with scenarios {
  scenarios.run(
    main,
    autostart: false,
    files: [("chart", example_chart), ("trip", example_fixes)],
    () => {
      expect run_command("chart trip") == CommandResult { stdout: example_output.utf8_lossy() }
    },
  )
}
