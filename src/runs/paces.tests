// Runs of the command that show which travel the next landing's arrival is estimated from.
import server/scenarios
import ./rivers { amazonas, bend_and_cut_off, solimoes }
import ./transcripts { Run, expect_run }

// Stops

test "a call at a landing doesn't make the next arrival late" with scenarios {
  expect_run(Run { chart: solimoes }, """
    06:00 0 0.16 => ok|Solimões|17.79|-|-|-|-
    06:30 0 0.22 => ok|Solimões|24.46|upstream|Codajás|9.01|07:11
    07:00 0 0.28 => ok|Solimões|31.14|upstream|Codajás|2.33|07:11
    07:30 0 0.301 => ok|Solimões|33.47|upstream|Codajás|0.00|07:30
    08:00 0 0.301 => ok|Solimões|33.47|stopped|Codajás|0.00|-
    08:30 0 0.33 => ok|Solimões|36.69|upstream|Coari|30.36|10:47
    09:00 0 0.39 => ok|Solimões|43.37|upstream|Coari|23.68|10:47
    """)
}

test "a stop brings back all of the earlier pace, and later travel adds to it" with scenarios {
  expect_run(Run { chart: solimoes }, """
    06:00 0 0.2 => ok|Solimões|22.24|-|-|-|-
    06:10 0 0.217 => ok|Solimões|24.13|upstream|Codajás|9.34|07:00
    06:20 0 0.241 => ok|Solimões|26.80|upstream|Codajás|6.67|06:50
    06:30 0 0.268 => ok|Solimões|29.80|upstream|Codajás|3.67|06:45
    06:40 0 0.297 => ok|Solimões|33.02|upstream|Codajás|0.45|06:42
    06:50 0 0.301 => ok|Solimões|33.47|upstream|Codajás|0.00|06:50
    07:00 0 0.301 => ok|Solimões|33.47|stopped|Codajás|0.00|-
    07:10 0 0.301 => ok|Solimões|33.47|stopped|Codajás|0.00|-
    07:20 0 0.312 => ok|Solimões|34.69|upstream|Coari|32.36|09:10
    07:30 0 0.333 => ok|Solimões|37.03|upstream|Coari|30.02|09:16
    07:40 0 0.355 => ok|Solimões|39.47|upstream|Coari|27.58|09:24
    07:50 0 0.376 => ok|Solimões|41.81|upstream|Coari|25.24|09:37
    """)
}

test "a call on the way downstream doesn't make the next arrival late" with scenarios {
  expect_run(Run { chart: solimoes }, """
    06:00 0 0.42 => ok|Solimões|46.70|-|-|-|-
    06:10 0 0.383 => ok|Solimões|42.59|downstream|Codajás|9.12|06:33
    06:20 0 0.346 => ok|Solimões|38.47|downstream|Codajás|5.00|06:33
    06:30 0 0.309 => ok|Solimões|34.36|downstream|Codajás|0.89|06:33
    06:40 0 0.301 => ok|Solimões|33.47|downstream|Codajás|0.00|06:40
    06:50 0 0.301 => ok|Solimões|33.47|stopped|Codajás|0.00|-
    07:00 0 0.285 => ok|Solimões|31.69|downstream|Anori|26.08|08:04
    07:10 0 0.248 => ok|Solimões|27.58|downstream|Anori|21.96|08:04
    """)
}

test "a stop after the very first stretch leaves no pace" with scenarios {
  expect_run(Run { chart: solimoes }, """
    06:00 0 0.28 => ok|Solimões|31.14|-|-|-|-
    06:30 0 0.301 => ok|Solimões|33.47|upstream|Codajás|0.00|06:30
    07:00 0 0.301 => ok|Solimões|33.47|stopped|Codajás|0.00|-
    07:30 0 0.33 => ok|Solimões|36.69|upstream|Coari|30.36|-
    08:00 0 0.39 => ok|Solimões|43.37|upstream|Coari|23.68|09:47
    """)
}

test "a stop just after setting off takes nothing more away" with scenarios {
  expect_run(Run { chart: solimoes }, """
    06:00 0 0.12 => ok|Solimões|13.34|-|-|-|-
    06:30 0 0.19 => ok|Solimões|21.13|upstream|Codajás|12.34|07:18
    07:00 0 0.25 => ok|Solimões|27.80|upstream|Codajás|5.67|07:26
    07:30 0 0.27 => ok|Solimões|30.02|upstream|Codajás|3.45|08:17
    08:00 0 0.27 => ok|Solimões|30.02|stopped|Codajás|3.45|-
    08:30 0 0.301 => ok|Solimões|33.47|upstream|Codajás|0.00|08:30
    09:00 0 0.301 => ok|Solimões|33.47|stopped|Codajás|0.00|-
    09:30 0 0.33 => ok|Solimões|36.69|upstream|Coari|30.36|11:47
    """)
}

test "a call that's too short to show as stopped counts as slow travel" with scenarios {
  expect_run(Run { chart: solimoes }, """
    06:00 0 0.16 => ok|Solimões|17.79|-|-|-|-
    06:30 0 0.22 => ok|Solimões|24.46|upstream|Codajás|9.01|07:11
    07:00 0 0.28 => ok|Solimões|31.14|upstream|Codajás|2.33|07:11
    07:30 0 0.301 => ok|Solimões|33.47|upstream|Codajás|0.00|07:30
    08:00 0 0.33 => ok|Solimões|36.69|upstream|Coari|30.36|12:43
    08:30 0 0.39 => ok|Solimões|43.37|upstream|Coari|23.68|10:17
    """)
}

test "a stop never changes the pace in the other direction" with scenarios {
  expect_run(Run { chart: solimoes }, """
    06:00 0 0.16 => ok|Solimões|17.79|-|-|-|-
    06:30 0 0.22 => ok|Solimões|24.46|upstream|Codajás|9.01|07:11
    07:00 0 0.28 => ok|Solimões|31.14|upstream|Codajás|2.33|07:11
    07:30 0 0.301 => ok|Solimões|33.47|upstream|Codajás|0.00|07:30
    08:00 0 0.301 => ok|Solimões|33.47|stopped|Codajás|0.00|-
    08:30 0 0.25 => ok|Solimões|27.80|downstream|Anori|22.18|-
    09:00 0 0.14 => ok|Solimões|15.57|downstream|Anori|9.95|09:25
    09:30 0 0.0505 => ok|Solimões|5.62|downstream|Anori|0.00|09:30
    10:00 0 0.0505 => ok|Solimões|5.62|stopped|Anori|0.00|-
    10:30 0 0.08 => ok|Solimões|8.90|upstream|Codajás|24.57|12:21
    11:00 0 0.08 => ok|Solimões|8.90|stopped|Codajás|24.57|-
    11:30 0 0.06 => ok|Solimões|6.67|downstream|Anori|1.06|11:33
    """)
}

// Late fixes

test "a fix that's sent again during a call doesn't make the next arrival late" with scenarios {
  expect_run(Run { chart: solimoes }, """
    06:00 0 0.16 => ok|Solimões|17.79|-|-|-|-
    06:30 0 0.22 => ok|Solimões|24.46|upstream|Codajás|9.01|07:11
    07:30 0 0.301 => ok|Solimões|33.47|upstream|Codajás|0.00|07:30
    08:00 0 0.301 => ok|Solimões|33.47|stopped|Codajás|0.00|-
    06:30 0 0.22 => ok|Solimões|24.46|stopped|Codajás|9.01|-
    08:30 0 0.301 => ok|Solimões|33.47|stopped|Codajás|0.00|-
    09:00 0 0.33 => ok|Solimões|36.69|upstream|Coari|30.36|11:17
    """)
}

test "two fixes that are swapped before a call don't make the next arrival late" with scenarios {
  expect_run(Run { chart: solimoes }, """
    06:00 0 0.16 => ok|Solimões|17.79|-|-|-|-
    06:30 0 0.22 => ok|Solimões|24.46|upstream|Codajás|9.01|07:11
    07:30 0 0.301 => ok|Solimões|33.47|upstream|Codajás|0.00|07:30
    07:00 0 0.28 => ok|Solimões|31.14|upstream|Codajás|2.33|07:16
    08:00 0 0.301 => ok|Solimões|33.47|stopped|Codajás|0.00|-
    08:30 0 0.301 => ok|Solimões|33.47|stopped|Codajás|0.00|-
    09:00 0 0.33 => ok|Solimões|36.69|upstream|Coari|30.36|11:17
    """)
}

test "a call that only late fixes show doesn't make the next arrival late" with scenarios {
  expect_run(Run { chart: solimoes }, """
    06:00 0 0.16 => ok|Solimões|17.79|-|-|-|-
    06:30 0 0.22 => ok|Solimões|24.46|upstream|Codajás|9.01|07:11
    08:30 0 0.301 => ok|Solimões|33.47|upstream|Codajás|0.00|08:30
    07:30 0 0.301 => ok|Solimões|33.47|upstream|Codajás|0.00|07:30
    08:00 0 0.301 => ok|Solimões|33.47|stopped|Codajás|0.00|-
    09:00 0 0.33 => ok|Solimões|36.69|upstream|Coari|30.36|11:17
    """)
}

// Stretches that are left out

test "crossing the river doesn't make arrivals late" with scenarios {
  expect_run(Run { chart: amazonas }, """
    06:00 -0.012 0.1 => ok|Amazonas|11.12|-|-|-|-
    06:10 -0.012 0.12 => ok|Amazonas|13.34|upstream|Itacoatiara|33.64|08:42
    06:20 -0.012 0.14 => ok|Amazonas|15.57|upstream|Itacoatiara|31.41|08:42
    06:30 0 0.142 => ok|Amazonas|15.79|upstream|Itacoatiara|31.19|08:51
    06:40 0.012 0.144 => ok|Amazonas|16.01|upstream|Itacoatiara|30.97|09:00
    06:50 0.012 0.164 => ok|Amazonas|18.24|upstream|Itacoatiara|28.74|09:00
    07:00 0.012 0.184 => ok|Amazonas|20.46|upstream|Itacoatiara|26.52|09:00
    """)
}

test "a slight slant counts, and a stop after a crossing takes nothing more away" with scenarios {
  expect_run(Run { chart: amazonas }, """
    06:00 -0.007 0.1 => ok|Amazonas|11.12|-|-|-|-
    06:10 -0.007 0.124 => ok|Amazonas|13.79|upstream|Itacoatiara|33.19|08:15
    06:20 0.007 0.144 => ok|Amazonas|16.01|upstream|Itacoatiara|30.97|08:27
    06:30 -0.009 0.164 => ok|Amazonas|18.24|upstream|Itacoatiara|28.74|08:28
    06:40 -0.009 0.164 => ok|Amazonas|18.24|stopped|Itacoatiara|28.74|-
    06:50 -0.009 0.171 => ok|Amazonas|19.01|upstream|Itacoatiara|27.97|08:45
    07:00 -0.009 0.192 => ok|Amazonas|21.35|upstream|Itacoatiara|25.63|08:47
    """)
}

test "a detour off the chart doesn't make arrivals late" with scenarios {
  expect_run(Run { chart: amazonas }, """
    06:00 0.012 0.1 => ok|Amazonas|11.12|-|-|-|-
    06:10 0.012 0.12 => ok|Amazonas|13.34|upstream|Itacoatiara|33.64|08:42
    06:20 0.03 0.125 => off-chart|-|-|-|-|-|-
    06:30 0.03 0.13 => off-chart|-|-|-|-|-|-
    06:40 0.012 0.14 => ok|Amazonas|15.57|upstream|Itacoatiara|31.41|09:02
    06:50 0.012 0.16 => ok|Amazonas|17.79|upstream|Itacoatiara|29.19|09:02
    """)
}

test "one wild fix doesn't make arrivals early" with scenarios {
  expect_run(Run { chart: amazonas }, """
    06:00 0 0.1 => ok|Amazonas|11.12|-|-|-|-
    06:01 0 0.102 => ok|Amazonas|11.34|upstream|Itacoatiara|35.64|08:42
    06:02 0 0.104 => ok|Amazonas|11.56|upstream|Itacoatiara|35.42|08:42
    06:03 0 0.126 => ok|Amazonas|14.01|upstream|Itacoatiara|32.97|08:32
    06:04 0 0.108 => ok|Amazonas|12.01|downstream|-|-|-
    06:05 0 0.11 => ok|Amazonas|12.23|upstream|Itacoatiara|34.75|08:42
    06:06 0 0.112 => ok|Amazonas|12.45|upstream|Itacoatiara|34.53|08:42
    """)
}

test "taking a cut-off between two fixes doesn't make arrivals early" with scenarios {
  expect_run(Run { chart: bend_and_cut_off }, """
    06:00 0.000000 0.116912 => ok|Rio|13.00|-|-|-|-
    06:30 0.000000 0.177346 => ok|Rio|19.72|upstream|Volta|14.28|07:34
    07:00 0.000000 0.237780 => ok|Rio|48.44|upstream|Tefé|62.56|11:40
    07:30 0.000000 0.298215 => ok|Rio|55.16|upstream|Tefé|55.84|11:40
    """)
}
