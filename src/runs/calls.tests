// Runs of the command with a trip that has no sailing times.
import server/scenarios
import ../samples { degrees, river_text }
import ./rivers { basin, rio, rio_and_arm, rio_and_jurua }
import ./transcripts { Run, expect_run }

// The six columns

test "a trip up to Manaus gives the next call and the destination" with scenarios {
  trip = "# Up to Manaus\ncall 30 Itacoatiara\ncall 20 Jatuarana\n\ncall 45 Manaus\n"
  expect_run(Run { chart: basin, trip }, """
    06:00 0.000000 0.019875 => ok|Amazonas|1002.21|-|-|-|-
      Itacoatiara|8.79|-|Manaus|73.79|-
    06:20 0.000000 0.057107 => ok|Amazonas|1006.35|upstream|Itacoatiara|4.65|06:43
      Itacoatiara|4.65|06:43|Manaus|69.65|12:47
    06:40 0.000000 0.098026 => ok|Amazonas|1010.90|upstream|Itacoatiara|0.10|06:41
      Jatuarana|36.10|09:49|Manaus|65.10|12:17
    06:50 0.000000 0.098026 => ok|Amazonas|1010.90|stopped|Itacoatiara|0.10|-
      Jatuarana|36.10|10:05|Manaus|65.10|12:45
    07:20 0.000000 0.098026 => ok|Amazonas|1010.90|stopped|Itacoatiara|0.10|-
      Jatuarana|36.10|10:15|Manaus|65.10|12:55
    07:40 0.000000 0.127793 => ok|Amazonas|1014.21|upstream|Novo Remanso|3.79|07:59
      Jatuarana|32.79|10:19|Manaus|61.79|12:59
    07:50 0.060000 0.140000 => off-chart|-|-|-|-|-|-
      -|-|-|-|-|-
    08:00 0.000000 0.172130 => ok|Amazonas|1019.14|upstream|Santa Rosa|8.86|08:43
      Jatuarana|27.86|10:15|Manaus|56.86|12:55
    08:20 0.000000 0.217815 => ok|Amazonas|1024.22|upstream|Santa Rosa|3.78|08:35
      Jatuarana|22.78|09:50|Manaus|51.78|12:04
    """)
}

test "planned speeds stand in until there's a pace, and the columns end with the last call"
    with scenarios {
  trip = "upstream 13\ndownstream 19\ncall 15 Iranduba\ncall 0 Manaus\n"
  expect_run(Run { chart: basin, trip }, """
    06:00 0.000000 0.690408 => ok|Solimões|1076.77|-|-|-|-
      Iranduba|9.77|06:31|Manaus|40.77|08:53
    06:15 0.000000 0.640406 => ok|Solimões|1071.21|downstream|Iranduba|4.21|06:27
      Iranduba|4.21|06:27|Manaus|35.21|08:44
    06:30 0.000000 0.588875 => ok|Solimões|1065.48|downstream|Jatuarana|18.48|07:20
      Manaus|29.48|08:28|Manaus|29.48|08:28
    06:45 0.000000 0.534016 => ok|Solimões|1059.38|downstream|Jatuarana|12.38|07:17
      Manaus|23.38|08:26|Manaus|23.38|08:26
    07:05 0.023382 0.503619 => ok|Negro|1058.60|upstream|Manaus|17.40|-
      Manaus|17.40|08:26|Manaus|17.40|08:26
    07:25 0.066640 0.503619 => ok|Negro|1063.41|upstream|Manaus|12.59|08:18
      Manaus|12.59|08:18|Manaus|12.59|08:18
    08:20 0.178965 0.503619 => ok|Negro|1075.90|upstream|Manaus|0.10|08:21
      -|-|-|-|-|-
    08:30 0.197311 0.503619 => ok|Negro|1077.94|upstream|-|-|-
      -|-|-|-|-|-
    """)
}

test "the way keeps on behind an island until the boat stops" with scenarios {
  trip = "downstream 19\ncall 0 Jatuarana\n"
  expect_run(Run { chart: basin, trip }, """
    06:00 0.000000 0.132920 => ok|Amazonas|1014.78|-|-|-|-
      Jatuarana|32.22|-|Jatuarana|32.22|-
    06:20 0.000000 0.175907 => ok|Amazonas|1019.56|upstream|Santa Rosa|8.44|06:56
      Jatuarana|27.44|08:15|Jatuarana|27.44|08:15
    06:45 0.029138 0.197850 => ok|Paraná|1025.24|upstream|Careiro|13.26|07:44
      Jatuarana|43.76|09:58|Jatuarana|43.76|09:58
    07:05 0.062952 0.197850 => ok|Paraná|1029.00|upstream|Careiro|9.50|07:56
      Jatuarana|40.00|10:38|Jatuarana|40.00|10:38
    07:20 0.062952 0.197850 => ok|Paraná|1029.00|stopped|Careiro|9.50|-
      Jatuarana|32.00|09:33|Jatuarana|32.00|09:33
    """)
}

test "only the names are given on water that doesn't lead to the next call" with scenarios {
  trip = "upstream 13\ncall 30 Itacoatiara\ncall 0 Manaus\n"
  expect_run(Run { chart: basin, trip }, """
    06:00 0.179864 0.017986 => ok|Lago|2.00|-|-|-|-
      Itacoatiara|-|-|Manaus|-|-
    06:20 0.179864 0.053959 => ok|Lago|6.00|upstream|-|-|-
      Itacoatiara|-|-|Manaus|-|-
    """)
}

test "with a trip, a fix that isn't placed has six more dashes" with scenarios {
  stderr = "riverkm: line 3: expected an RFC 3339 time, a latitude and a longitude\n"
  expect_run(Run { chart: river_text(), trip: "call 0 Top", exit_code: 1, stderr }, """
    06:00 {degrees(1.0, 0.0)} => guess|Main|101.00|-|-|-|-
      Top|57.00|-|Top|57.00|-
    06:01 {degrees(1.0, 0.0)} => guess|Main|101.00|-|-|-|-
      Top|57.00|-|Top|57.00|-
    static => unreadable|-|-|-|-|-|-
      -|-|-|-|-|-
    06:02 {degrees(58.0, 0.0)} => no-route|-|-|-|-|-|-
      -|-|-|-|-|-
    """)
}

// Making and dropping calls

test "passing a later call does nothing, and one fix makes two calls" with scenarios {
  trip = "call 10 Novo Remanso\ncall 20 Santa Rosa\ncall 0 Itacoatiara\n"
  expect_run(Run { chart: basin, trip }, """
    06:00 0.000000 0.044966 => ok|Amazonas|1005.00|-|-|-|-
      Novo Remanso|13.00|-|Itacoatiara|40.00|-
    06:20 0.000000 0.084536 => ok|Amazonas|1009.40|upstream|Itacoatiara|1.60|06:28
      Novo Remanso|8.60|07:00|Itacoatiara|35.60|-
    06:40 0.000000 0.125905 => ok|Amazonas|1014.00|upstream|Novo Remanso|4.00|06:58
      Novo Remanso|4.00|06:58|Itacoatiara|31.00|-
    07:45 0.000000 0.252709 => ok|Amazonas|1028.10|upstream|Santa Rosa|0.00|07:45
      Itacoatiara|17.10|-|Itacoatiara|17.10|-
    08:00 0.000000 0.252709 => ok|Amazonas|1028.10|stopped|Santa Rosa|0.00|-
      Itacoatiara|17.10|-|Itacoatiara|17.10|-
    08:20 0.000000 0.215837 => ok|Amazonas|1024.00|downstream|Novo Remanso|6.00|-
      Itacoatiara|13.00|-|Itacoatiara|13.00|-
    08:33 0.000000 0.175367 => ok|Amazonas|1019.50|downstream|Novo Remanso|1.50|08:38
      Itacoatiara|8.50|08:58|Itacoatiara|8.50|08:58
    """)
}

test "a stop at a later call drops the one that was missed" with scenarios {
  trip = "downstream 19\ncall 30 Santa Rosa\ncall 20 Jatuarana\ncall 0 Manaus\n"
  expect_run(Run { chart: basin, trip }, """
    06:00 0.074734 0.296776 => ok|Paraná|1046.69|-|-|-|-
      Santa Rosa|13.31|-|Manaus|61.31|-
    06:20 0.038671 0.296776 => ok|Paraná|1050.70|upstream|Jatuarana|18.30|07:52
      Santa Rosa|9.30|06:58|Manaus|57.30|11:47
    06:50 0.000000 0.325014 => ok|Amazonas|1036.14|upstream|Jatuarana|10.86|07:34
      Santa Rosa|8.14|07:16|Manaus|56.14|11:20
    07:15 0.000000 0.377535 => ok|Amazonas|1041.98|upstream|Jatuarana|5.02|07:37
      Santa Rosa|13.98|08:00|Manaus|61.98|12:15
    07:40 0.000000 0.423580 => ok|Amazonas|1047.10|upstream|Jatuarana|0.00|07:40
      Santa Rosa|19.10|08:41|Manaus|67.10|13:25
    07:50 0.000000 0.423580 => ok|Amazonas|1047.10|stopped|Jatuarana|0.00|-
      Manaus|28.90|10:14|Manaus|28.90|10:14
    08:20 0.000000 0.448491 => ok|Amazonas|1049.87|upstream|Iranduba|17.13|09:34
      Manaus|26.13|10:12|Manaus|26.13|10:12
    """)
}

test "a boat that lies on a landing at a tributary's mouth makes that call" with scenarios {
  trip = """
    upstream 13
    downstream 20
    call 30 Boca
    call 0 Tefé
    """
  expect_run(Run { chart: rio_and_arm, trip }, """
    06:00 0.000000 0.119879 => ok|Rio|13.33|-|-|-|-
      Boca|10.32|06:48|Tefé|100.97|14:14
    06:20 0.011871 0.164576 => ok|Rio|18.30|upstream|Barra|25.70|08:04
      Boca|5.35|06:42|Tefé|96.00|13:15
    06:40 0.011871 0.206754 => ok|Rio|22.99|upstream|Boca|0.00|06:40
      Tefé|88.01|13:26|Tefé|88.01|13:26
    07:00 0.011871 0.206754 => ok|Rio|22.99|stopped|Boca|0.00|-
      Tefé|88.01|13:05|Tefé|88.01|13:05
    07:30 0.011871 0.247943 => ok|Rio|27.57|upstream|Barra|16.43|08:37
      Tefé|83.43|13:06|Tefé|83.43|13:06
    08:00 0.000000 0.311075 => ok|Rio|34.59|upstream|Barra|9.41|08:41
      Tefé|76.41|13:27|Tefé|76.41|13:27
    """)
}

test "a call is made across narrow land, though no water leads to it" with scenarios {
  expect_run(Run { chart: rio_and_jurua, trip: "call 0 Sítio\n" }, """
    06:00 0.0000000 0.5018208 => ok|Rio|155.80|-|-|-|-
      Sítio|-|-|Sítio|-|-
    06:10 0.0000000 0.5225051 => ok|Rio|158.10|upstream|Tefé|24.90|07:59
      Sítio|-|-|Sítio|-|-
    06:40 -0.0012590 0.5845582 => ok|Rio|165.00|upstream|Tefé|18.00|07:59
      Sítio|-|-|Sítio|-|-
    06:50 -0.0014389 0.5845582 => ok|Rio|165.00|stopped|Sítio|0.00|-
      -|-|-|-|-|-
    """)
}

// Late fixes and wrong dates

test "a late fix at the next call doesn't make it" with scenarios {
  trip = "downstream 19\ncall 10 Novo Remanso\ncall 0 Itacoatiara\n"
  expect_run(Run { chart: basin, trip }, """
    06:00 0.000000 0.080939 => ok|Amazonas|1009.00|-|-|-|-
      Novo Remanso|9.00|-|Itacoatiara|16.00|-
    06:20 0.000000 0.117631 => ok|Amazonas|1013.08|upstream|Novo Remanso|4.92|06:45
      Novo Remanso|4.92|06:45|Itacoatiara|11.92|07:17
    06:42 0.000000 0.160978 => ok|Amazonas|1017.90|upstream|Novo Remanso|0.10|06:43
      Itacoatiara|6.90|07:14|Itacoatiara|6.90|07:14
    06:00 0.000000 0.080939 => ok|Amazonas|1009.00|upstream|Itacoatiara|2.00|06:10
      Itacoatiara|2.00|06:10|Itacoatiara|2.00|06:10
    07:02 0.000000 0.130941 => ok|Amazonas|1014.56|downstream|Itacoatiara|3.56|-
      Itacoatiara|3.56|07:14|Itacoatiara|3.56|07:14
    """)
}

test "a fix that's dated a day ahead doesn't stop calls from being made" with scenarios {
  trip = """
    upstream 13
    downstream 20
    call 30 Alva
    call 20 Barra
    call 0 Tefé
    """
  expect_run(Run { chart: rio, trip }, """
    06:00 0.000000 0.040200 => ok|Rio|4.47|-|-|-|-
      Alva|6.53|06:31|Tefé|106.53|15:02
    06:10 0.000000 0.060344 => ok|Rio|6.71|upstream|Alva|4.29|06:30
      Alva|4.29|06:30|Tefé|104.29|14:46
    2027-01-08T06:20:00-04:00 0.000000 0.078241 => ok|Rio|8.70|stopped|Alva|2.30|-
      Alva|2.30|2027-01-08T06:31:00-04:00|Tefé|102.30|2027-01-08T15:03:00-04:00
    06:30 0.000000 0.098925 => ok|Rio|11.00|stopped|Alva|0.00|-
      Barra|33.00|09:33|Tefé|100.00|15:02
    06:50 0.000000 0.098925 => ok|Rio|11.00|stopped|Alva|0.00|-
      Barra|33.00|09:33|Tefé|100.00|15:02
    08:00 0.000000 0.197850 => ok|Rio|22.00|upstream|Barra|22.00|-
      Barra|22.00|09:42|Tefé|89.00|15:11
    """)
}

test "a stay that's begun by a fix dated a year ahead doesn't last a year" with scenarios {
  trip = """
    upstream 13
    downstream 20
    call 30 Alva
    call 20 Barra
    call 0 Tefé
    """
  expect_run(Run { chart: rio, trip }, """
    06:00 0.000000 0.040200 => ok|Rio|4.47|-|-|-|-
      Alva|6.53|06:31|Tefé|106.53|15:02
    06:10 0.000000 0.060344 => ok|Rio|6.71|upstream|Alva|4.29|06:30
      Alva|4.29|06:30|Tefé|104.29|14:46
    2028-01-07T06:30:00-04:00 0.000000 0.098925 => ok|Rio|11.00|stopped|Alva|0.00|-
      Barra|33.00|2028-01-07T09:33:00-04:00|Tefé|100.00|2028-01-07T15:02:00-04:00
    06:40 0.000000 0.098925 => ok|Rio|11.00|stopped|Alva|0.00|-
      Barra|33.00|09:43|Tefé|100.00|15:12
    06:50 0.000000 0.098925 => ok|Rio|11.00|stopped|Alva|0.00|-
      Barra|33.00|09:43|Tefé|100.00|15:12
    """)
}
