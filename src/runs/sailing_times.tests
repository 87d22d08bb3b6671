// Runs of the command with a trip that has sailing times.
import server/scenarios
import ./rivers { basin, manaus, rio }
import ./transcripts { Run, expect_run }

test "a sailing time takes the place of the stay, before the call and at it" with scenarios {
  trip = """
    upstream 14
    call 30 Itacoatiara
    leave 2027-01-07T09:00:00-04:00
    call 20 Jatuarana
    call 0 Manaus
    """
  expect_run(Run { chart: basin, trip }, """
    06:00 0.000000 0.019875 => ok|Amazonas|1002.21|-|-|-|-
      Itacoatiara|8.79|06:38|Manaus|73.79|13:59
    06:20 0.000000 0.057377 => ok|Amazonas|1006.38|upstream|Itacoatiara|4.62|06:43
      Itacoatiara|4.62|06:43|Manaus|69.62|14:32
    06:40 0.000000 0.098026 => ok|Amazonas|1010.90|upstream|Itacoatiara|0.10|06:41
      Jatuarana|36.10|11:40|Manaus|65.10|14:09
    06:50 0.000000 0.098026 => ok|Amazonas|1010.90|stopped|Itacoatiara|0.10|-
      Jatuarana|36.10|11:54|Manaus|65.10|14:33
    08:50 0.000000 0.098026 => ok|Amazonas|1010.90|stopped|Itacoatiara|0.10|-
      Jatuarana|36.10|11:54|Manaus|65.10|14:33
    09:20 0.000000 0.127793 => ok|Amazonas|1014.21|upstream|Novo Remanso|3.79|09:39
      Jatuarana|32.79|11:58|Manaus|61.79|14:37
    """)
}

test "the destination is counted from the last of several sailing times" with scenarios {
  trip = """
    upstream 14
    call 10 Itacoatiara
      leave 2027-01-07T08:30:00-03:00
    call 600 Novo Remanso

      # The mail goes at ten.
      leave 2027-01-07T14:00:00Z
    call 25 Jatuarana
    call 0 Manaus
    """
  expect_run(Run { chart: basin, trip }, """
    06:00 0.000000 0.019875 => ok|Amazonas|1002.21|-|-|-|-
      Itacoatiara|8.79|06:38|Manaus|73.79|14:34
    06:20 0.000000 0.057377 => ok|Amazonas|1006.38|upstream|Itacoatiara|4.62|06:43
      Itacoatiara|4.62|06:43|Manaus|69.62|15:04
    06:40 0.000000 0.098026 => ok|Amazonas|1010.90|upstream|Itacoatiara|0.10|06:41
      Novo Remanso|7.10|08:02|Manaus|65.10|14:42
    07:00 0.000000 0.098026 => ok|Amazonas|1010.90|stopped|Itacoatiara|0.10|-
      Novo Remanso|7.10|08:05|Manaus|65.10|15:04
    """)
}

test "a sailing time counts for nothing once the boat has left its call" with scenarios {
  trip = """
    call 0 Itacoatiara
    leave 2027-01-08T05:00:00-04:00
    upstream 14
    call 0 Manaus
    """
  expect_run(Run { chart: basin, trip }, """
    06:00 0.000000 0.019875 => ok|Amazonas|1002.21|-|-|-|-
      Itacoatiara|8.79|06:38|Manaus|73.79|2027-01-08T09:39:00-04:00
    06:20 0.000000 0.057377 => ok|Amazonas|1006.38|upstream|Itacoatiara|4.62|06:43
      Itacoatiara|4.62|06:43|Manaus|69.62|2027-01-08T10:12:00-04:00
    06:40 0.000000 0.098026 => ok|Amazonas|1010.90|upstream|Itacoatiara|0.10|06:41
      Manaus|65.10|2027-01-08T09:49:00-04:00|Manaus|65.10|2027-01-08T09:49:00-04:00
    07:00 0.000000 0.136966 => ok|Amazonas|1015.23|upstream|Novo Remanso|2.77|07:13
      Manaus|60.77|11:41|Manaus|60.77|11:41
    """)
}

test "a sailing time isn't rounded, and fills no dash" with scenarios {
  trip = """
    call 15 Itacoatiara
    call 15 Novo Remanso
    leave 2027-01-07T10:00:50-04:00
    call 0 Jatuarana
    upstream 14
    """
  expect_run(Run { chart: basin, trip }, """
    06:00 0.000000 0.148118 => ok|Amazonas|1016.47|-|-|-|-
      Itacoatiara|5.47|-|Jatuarana|41.47|-
    06:10 0.000000 0.117991 => ok|Amazonas|1013.12|downstream|Itacoatiara|2.12|06:17
      Itacoatiara|2.12|06:17|Jatuarana|38.12|12:06
    06:17 0.000000 0.099375 => ok|Amazonas|1011.05|downstream|Itacoatiara|0.05|06:18
      Novo Remanso|6.95|07:02|Jatuarana|35.95|12:06
    """)
}

test "a boat that's still tied up after its sailing time leaves now" with scenarios {
  trip = """
    upstream 13
    call 30 Alva
    leave 2027-01-07T09:00:00-04:00
    call 0 Tefé
    """
  expect_run(Run { chart: rio, trip }, """
    06:00 0.000000 0.098925 => ok|Rio|11.00|-|-|-|-
      Tefé|100.00|16:42|Tefé|100.00|16:42
    09:00 0.000000 0.098925 => ok|Rio|11.00|stopped|-|-|-
      Tefé|100.00|16:42|Tefé|100.00|16:42
    09:10 0.000000 0.098925 => ok|Rio|11.00|stopped|-|-|-
      Tefé|100.00|16:52|Tefé|100.00|16:52
    16:30 0.000000 0.098925 => ok|Rio|11.00|stopped|-|-|-
      Tefé|100.00|2027-01-08T00:12:00-04:00|Tefé|100.00|2027-01-08T00:12:00-04:00
    16:50 0.000000 0.098925 => ok|Rio|11.00|stopped|-|-|-
      Tefé|100.00|2027-01-08T00:32:00-04:00|Tefé|100.00|2027-01-08T00:32:00-04:00
    """)
}

test "lateness for a sailing time carries on down the trip" with scenarios {
  trip = """
    upstream 13
    call 30 Barra
    leave 2027-01-07T07:00:00-04:00
    call 30 Coari
    leave 2027-01-07T11:00:00-04:00
    call 0 Tefé
    """
  expect_run(Run { chart: rio, trip }, """
    06:00 0.000000 0.359728 => ok|Rio|40.00|-|-|-|-
      Barra|4.00|06:19|Tefé|71.00|13:33
    07:30 0.000000 0.359728 => ok|Rio|40.00|stopped|-|-|-
      Barra|4.00|07:49|Tefé|71.00|13:33
    09:00 0.000000 0.359728 => ok|Rio|40.00|stopped|-|-|-
      Barra|4.00|09:19|Tefé|71.00|14:28
    12:00 0.000000 0.359728 => ok|Rio|40.00|stopped|-|-|-
      Barra|4.00|12:19|Tefé|71.00|17:28
    """)
}

test "a boat that lies 135 m from the Manaus landing keeps its sailing time" with scenarios {
  trip = """
    upstream 15
    downstream 22
    call 30 Manaus
    leave 2027-01-07T18:00:00-04:00
    call 0 Iranduba
    """
  expect_run(Run { chart: manaus, trip }, """
    06:00 -3.142000 -60.027000 => ok|Negro|1522.21|-|-|-|-
      Iranduba|58.03|21:33|Iranduba|58.03|21:33
    06:10 -3.142200 -60.026000 => ok|Negro|1522.10|stopped|Manaus|0.00|-
      Iranduba|57.93|21:33|Iranduba|57.93|21:33
    06:20 -3.142200 -60.025800 => ok|Negro|1521.44|stopped|Manaus|0.00|-
      Iranduba|57.27|21:31|Iranduba|57.27|21:31
    06:30 -3.142200 -60.026000 => ok|Negro|1522.10|stopped|Manaus|0.00|-
      Iranduba|57.93|21:33|Iranduba|57.93|21:33
    """)
}
