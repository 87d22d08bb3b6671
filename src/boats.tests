// How the tests feed fixes through the program. They go through a Logbook, just as main's do.
import ./charts { Chart }
import ./fixes { Fix }
import ./logbook { Logbook }
import ./positions { Position, Rules, Speed }
import ./progress { Progress }
import ./trip_file
import ./trips { Trip }

// `trip` is the text of a trip's file.
pub data Boat { chart: Chart, top_speed: Speed = 60, max_held: Size = 8, trip: Text? = none }

// A line of output, and how things stood as it was written.
pub data Line {
  columns: List<Text>,
  released_by: Int?,  // the index of a reading, or none for the end of the input
  position: Position?,
  progress: Progress,
  trip: Trip?,
}

fn Boat.logbook(self) -> Logbook {
  trip = @trip.map(text => {
    Trip(@chart, trip_file.parse(@chart, text) catch e { panic("{e.problem.message}") })
  })

  Logbook(@chart, Rules { margin: 500, top_speed: @top_speed }, @max_held, trip)
}

// Returns each reading's line, and checks that the lines keep up with the readings. A reading of
// none is one that couldn't be read.
pub fn Boat.sail(self, readings: [Fix?]) -> List<Line> {
  var logbook = @logbook(), texts = List<(Text, Int?)>()
  var states = List<(Position?, Progress, Trip?)>()
  for index, reading in readings {
    batch =
      logbook.add(reading, (step, progress, trip) => states.push((step.after(), progress, trip)))
    for text in batch { texts.push((text, index)) }
    expect index + 1 - @max_held <= texts.size <= index + 1
  }

  rest = logbook.finish((step, progress, trip) => states.push((step.after(), progress, trip)))
  for text in rest { texts.push((text, none)) }
  expect texts.size == readings.size

  List.filled_by(texts.size, index => {
    ((text, released_by), (position, progress, trip)) = (texts[index], states[index])
    columns = text.split('\t').map(column => "{column}")
    Line { columns, released_by, position, progress, trip }
  })
}

pub fn Boat.rows_for(self, readings: [Fix?]) -> List<List<Text>> {
  @sail(readings).map(line => line.columns)
}
