// Runs of the command that show where a fix is placed, and with what status.
import server/scenarios { run_command }
import ../main { fix, with_files, with_river }
import ./rivers { manaus, rio_and_jurua, rio_and_lake, sharp_confluence, sharp_fork }
import ./transcripts { Run, expect_run }

test "--margin says where the chart ends" with scenarios {
  with_river(() => {
    expect run_command("chart", input: fix(0, 1.0, 1.0)).stdout.contains("\toff-chart\t")
    expect run_command("chart --margin 800", input: fix(0, 1.0, 1.0)).stdout.contains("\tok\t")
  })
}

test "with a narrow margin, a fix that's 110 m from the bank is off the chart" with scenarios {
  expect_run(Run { chart: rio_and_jurua, options: "--margin 100" }, """
    06:00 0.0000000 0.0449660 => ok|Rio|105.00|-|-|-|-
    06:10 0.0026080 0.0656504 => ok|Rio|107.30|upstream|Barra|36.70|08:50
    06:20 0.0027879 0.0863348 => off-chart|-|-|-|-|-|-
    06:30 0.0000000 0.1070191 => ok|Rio|111.90|upstream|Barra|32.10|08:50
    """)
}

test "--top-speed says how far the boat can get" with scenarios {
  input = fix(0, 1.0, 0.0) + fix(1, 1.3, 0.0) + fix(10, 21.0, 0.0)
  with_river(() => {
    expect run_command("chart", input: input).stdout.lines()[2].contains("\tno-route\t")
    expect run_command("chart --top-speed 130", input: input).stdout.lines()[2].contains("\tok\t")
  })
}

test "with a low top speed, a fix that's too far ahead has no route" with scenarios {
  expect_run(Run { chart: rio_and_jurua, options: "--top-speed 18" }, """
    06:00 0.0000000 0.0449660 => ok|Rio|105.00|-|-|-|-
    06:10 0.0000000 0.0656504 => ok|Rio|107.30|upstream|Barra|36.70|08:50
    06:20 0.0000000 0.1061198 => no-route|-|-|-|-|-|-
    06:30 0.0000000 0.1070191 => ok|Rio|111.90|upstream|Barra|32.10|08:50
    """)
}

test "a fix that's at a fork when the input ends is a guess" with scenarios {
  expect_run(Run { chart: rio_and_jurua }, """
    06:00 0.0000000 0.1380457 => ok|Rio|115.35|-|-|-|-
    06:10 0.0000000 0.1587300 => ok|Rio|117.65|upstream|Barra|26.35|08:05
    06:20 0.0004497 0.1794144 => guess|Rio|119.95|upstream|Barra|24.05|08:05
    """)
}

test "a boat is followed down a tributary that counts its own kilometers" with scenarios {
  expect_run(Run { chart: rio_and_jurua }, """
    06:00 0.0818382 0.1798641 => ok|Juruá|9.10|-|-|-|-
    06:10 0.0485633 0.1798641 => ok|Juruá|5.40|downstream|Alva|23.40|07:14
    06:20 0.0152884 0.1798641 => ok|Juruá|1.70|downstream|Alva|19.70|07:14
    06:30 0.0000000 0.1618777 => ok|Rio|118.00|downstream|Alva|16.00|07:14
    """)
}

test "a boat that leaves the river by a sharp fork is followed there" with scenarios {
  expect_run(Run { chart: sharp_fork }, """
    06:00 0 0.227 => ok|Amazonas|25.24|-|-|-|-
    06:05 0 0.239 => ok|Amazonas|26.58|upstream|Itacoatiara|38.03|08:28
    06:10 0.004 0.251 => ok|Amazonas|27.91|upstream|Itacoatiara|36.69|08:28
    06:15 0.019 0.27 => ok|Paraná|30.30|upstream|Silves|12.88|07:04
    06:20 0.0227 0.284 => ok|Paraná|31.91|upstream|Silves|11.27|07:00
    06:25 0.0265 0.298 => ok|Paraná|33.53|upstream|Silves|9.66|06:58
    """)
}

test "a boat passes between two rivers that meet at a sharp angle" with scenarios {
  expect_run(Run { chart: sharp_confluence }, """
    06:00 0.0125 0.23 => ok|Negro|25.77|-|-|-|-
    06:05 0.011 0.244 => ok|Negro|27.27|upstream|Manaus|17.59|07:04
    06:10 0.0102 0.258 => ok|Negro|28.79|upstream|Manaus|16.07|07:04
    06:15 -0.0127 0.272 => ok|Solimões|30.37|upstream|Iranduba|21.37|07:26
    06:20 -0.0152 0.286 => ok|Solimões|31.95|upstream|Iranduba|19.79|07:25
    """)
}

test "a boat can't cross the land between a river and its side channel" with scenarios {
  expect_run(Run { chart: sharp_fork }, """
    06:00 0 0.32 => ok|Amazonas|35.58|-|-|-|-
    06:02 0 0.325 => ok|Amazonas|36.14|upstream|Itacoatiara|28.47|07:45
    06:04 0.0351 0.33 => no-route|-|-|-|-|-|-
    06:06 0 0.335 => ok|Amazonas|37.25|upstream|Itacoatiara|27.35|07:45
    """)
}

test "a boat can't pass to a channel that overlaps its own but isn't joined to it" with scenarios {
  expect_run(Run { chart: sharp_fork.replace("flows-into Amazonas", "") }, """
    06:00 0 0.227 => ok|Amazonas|25.24|-|-|-|-
    06:05 0 0.239 => ok|Amazonas|26.58|upstream|Itacoatiara|38.03|08:28
    06:10 0.004 0.251 => ok|Amazonas|27.91|upstream|Itacoatiara|36.69|08:28
    06:15 0.019 0.27 => no-route|-|-|-|-|-|-
    """)
}

test "a boat that comes down the Solimões into the Amazonas isn't put on the Negro" with scenarios {
  // It keeps to midstream, and sends a fix every 5 seconds.
  var input = ""
  for tick in -150..150 {
    latitude = -3.13 + F64(tick) * 0.00014
    longitude = -59.9 + F64(tick) * if tick < 0 { 0.00002 } else { 0.00014 }
    input.add("{Moment.epoch() + 5s * tick} {latitude} {longitude}\n")
  }

  with_files([("chart", manaus)], () => {
    run = run_command("chart", input: input)
    var names = run.stdout.lines().filter_map(line => line.split('\t').get(2))
    names.dedup()
    expect names == ["Solimões", "Amazonas"]
  })
}

test "a stale first position that's sent twice doesn't lose the boat" with scenarios {
  expect_run(Run { chart: rio_and_lake }, """
    06:00 0.269796 0.017986 => no-route|-|-|-|-|-|-
    2027-01-07T06:00:10-04:00 0.269796 0.017986 => no-route|-|-|-|-|-|-
    06:01 0.000000 0.179864 => ok|Rio|20.00|-|-|-|-
    06:11 0.000000 0.199919 => ok|Rio|22.23|upstream|Barra|21.77|07:49
    06:21 0.000000 0.219974 => ok|Rio|24.46|upstream|Barra|19.54|07:49
    06:31 0.000000 0.240029 => ok|Rio|26.69|upstream|Barra|17.31|07:49
    06:41 0.000000 0.260083 => ok|Rio|28.92|upstream|Barra|15.08|07:49
    """)
}
