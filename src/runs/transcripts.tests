// How the tests write out a run of the whole command, as a transcript:
//
//   06:20 0 0.057107 => ok|Amazonas|1006.35|upstream|Itacoatiara|4.65|06:43
//     Itacoatiara|4.65|06:43|Manaus|69.65|12:47
//
// Before the arrow is a line of input. After it is its line of output, from the status on, with a
// bar for each tab. A line of input with no arrow gets no output. If the run has a trip, an
// indented line gives the six columns that it adds. A time is written in full, or else as hours
// and minutes on 2027-01-07, four hours behind UTC.
import server/scenarios { CommandResult, run_command }
import ../main { with_files }

// What a run is given apart from its fixes, and how it ends.
pub data Run {
  chart: Text,
  trip: Text? = none,
  options: Text = "",
  exit_code: u8 = 0,
  stderr: Text = "",
}

fn full_time(text: Str) -> Text {
  if text.count(":") == 1 { "2027-01-07T{text}:00-04:00" } else { text }
}

// Returns a transcript's columns as the command writes them.
pub fn in_full(columns: Str) -> Text { columns.split('|').map(cell => full_time(cell)).join("\t") }

type Transcript { input: Text = "", output: Text = "", output_with_trip: Text = "" }

const separators = ascii_set(", \t")

fn Transcript.parse(text: Str) -> Transcript {
  var transcript = Transcript {}, answer = ""
  for line in text.lines() {
    if line.starts_with(" ") {
      transcript.output_with_trip.add("{answer}\t{in_full(line.trim())}\n")
      continue
    }

    (sent, expected) = line.cut_text(" => ")
    time = sent[..sent.find_in(separators) else sent.size]
    transcript.input.add("{full_time(time)}{sent[time.size..]}\n")
    columns = expected else continue
    answer = in_full("{if columns.starts_with("unreadable") { "-" } else { time }}|{columns}")
    transcript.output.add("{answer}\n")
  }

  transcript
}

// The fixes are sent on standard input, and again in a file. A run with a trip is also made without
// it, which has to give just the first eight columns.
pub fn expect_run(run: Run, transcript: Str) {
  Transcript { input, output, output_with_trip } = Transcript.parse(transcript)
  expect not output.is_empty()
  expected = CommandResult { exit_code: run.exit_code, stdout: output, stderr: run.stderr }
  with_files([("chart", run.chart), ("fixes", input), ("trip", run.trip else "")], () => {
    expect run_command("chart {run.options}", input: input) == expected
    expect run_command("chart fixes {run.options}") == expected
    if run.trip is none {
      expect output_with_trip.is_empty()
    } else {
      expect run_command("chart --trip trip {run.options}", input: input)
        == CommandResult { ..expected, stdout: output_with_trip }
    }
  })
}
