// Reads a chart from its text, whose format is in README.md.
import ./channels { Channel, Meters }
import ./charts { Chart }
import ./geo { Place, Point, Segment }

const default_width = 500

pub table Problem | message: Str {
  no_channels     | "the chart has no channels"
  outside_channel | "this has to come after a `channel` line"
  unknown_word    | "expected channel, width, km or point"
  bad_name        | "expected a name, with no control characters"
  name_taken      | "another channel has this name"
  said_twice      | "the channel already has one of these"
  bad_width       | "expected a width in whole meters"
  bad_km          | "expected a river kilometer from 0 to 20,000"
  bad_place       | "expected a latitude and a longitude in decimal degrees"
  repeated_point  | "this is within a meter of the point before it, or of its antipode"
  too_few_points  | "a channel needs at least two points"
}

pub data ChartError { line: Int, problem: Problem }

// A line that isn't blank or a comment.
type Statement { line: Int, keyword: Str, rest: List<Str> }

fn Statement.error(self, problem: Problem) -> ChartError { ChartError { line: @line, problem } }

fn statements(text: Str) -> List<Statement> {
  var found = List<Statement>()
  for index, line in text.trim_prefix("\u{feff}").lines() {
    words = line.words().list()
    keyword = words.first() else continue
    if keyword.starts_with("#") { continue }
    found.push(Statement { line: index + 1, keyword, rest: words[1..] })
  }

  found
}

// Names are written to the output, so they can't hold anything that would break a line there.
fn parse_name(words: [Str]) -> Text? {
  name = words.join(" ")
  if name.is_empty() or name.chars.any(c => c.is_unsafe_to_print()) { none } else { name }
}

// A comma may follow either number, as it does when a place is copied from a map.
fn parse_point(words: [Str]) -> Point? {
  [latitude, longitude] = words else return none
  (try Place.parse(latitude.trim_suffix(","), longitude.trim_suffix(","))).point()
}

fn parse_width(words: [Str]) -> Meters? {
  [meters] = words else return none
  Meters.of(try meters.to_int())
}

fn parse_km(words: [Str]) -> Meters? {
  [km] = words else return none
  Meters.of(try (try km.to_float() * 1000.0).round().to_int())
}

// What a channel's lines have said so far.
type Draft {
  width: Meters? = none,
  lower_end: Meters? = none,
  last_point: Point? = none,
  segments: List<Segment> = [],
}

fn Draft.read(edit self, statement: Statement) {
  match statement.keyword {
    "width" => {
      if @width is not none { fail statement.error(:said_twice) }
      @width = some(parse_width(statement.rest) else fail statement.error(:bad_width))
    }
    "km" => {
      if @lower_end is not none { fail statement.error(:said_twice) }
      @lower_end = some(parse_km(statement.rest) else fail statement.error(:bad_km))
    }
    "point" => {
      point = parse_point(statement.rest) else fail statement.error(:bad_place)
      if @last_point is some(last) {
        @segments.push(Segment.between(last, point) else fail statement.error(:repeated_point))
      }

      @last_point = point
    }
    else => fail statement.error(:unknown_word)
  }
}

fn add_channel(edit chart: Chart, heading: Statement, body: [Statement]) {
  if heading.keyword != "channel" { fail heading.error(:outside_channel) }
  name = parse_name(heading.rest) else fail heading.error(:bad_name)
  if chart.find_channel(name) is not none { fail heading.error(:name_taken) }

  var draft = Draft {}
  for statement in body { draft.read(statement) }
  if draft.segments.is_empty() { fail heading.error(:too_few_points) }

  channel = Channel(name, draft.width else default_width, draft.segments)
  _ = chart.add_channel(channel, draft.lower_end else 0)
}

pub fn parse(text: Str) -> Chart {
  all = statements(text)
  if all.is_empty() { fail ChartError { line: 1, problem: :no_channels } }

  var chart = Chart(), rest = all[..]
  while rest.first() is some(heading) {
    after = rest[1..]
    body_size = after.find_where(statement => statement.keyword == "channel") else after.size
    add_channel(edit chart, heading, after[..body_size])
    rest = after[body_size..]
  }

  chart
}
