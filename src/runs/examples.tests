// Runs of the command on the files in examples/, as README.md shows them.
import server/scenarios { CommandResult, run_command }
import ../main { with_files }
import ./rivers { manaus }
import ./transcripts { in_full }

const example_fixes: Str = embed "../../examples/trip.fixes"
const example_trip: Str = embed "../../examples/manaus.trip"
const example_output: Str = embed "../../examples/trip.out"

test "the example trip gives the example output" with scenarios {
  with_files([("chart", manaus), ("fixes", example_fixes)], () => {
    expect run_command("chart fixes") == CommandResult { stdout: example_output }
  })
}

test "the example's calls give the columns that README.md shows" with scenarios {
  with_files([("chart", manaus), ("fixes", example_fixes), ("trip", example_trip)], () => {
    line = run_command("chart fixes --trip trip").stdout.lines()[3]
    expect line.ends_with(in_full("Careiro da Várzea|26.80|09:10|Manaus|57.38|11:17"))
  })
}

test "the example's sailing time gives the arrival that README.md shows" with scenarios {
  trip = example_trip.replace("call 0", "leave 2027-01-07T09:45:00-04:00\ncall 0")
  with_files([("chart", manaus), ("fixes", example_fixes), ("trip", trip)], () => {
    line = run_command("chart fixes --trip trip").stdout.lines()[3]
    expect line.ends_with(in_full("Careiro da Várzea|26.80|09:10|Manaus|57.38|11:32"))
  })
}
