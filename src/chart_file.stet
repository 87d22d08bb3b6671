// Reads a chart from its text, whose format is in README.md.
import ./channels { Channel, Meters }
import ./charts { ChannelId, Chart, Spot }
import ./geo { Place, Point, Segment }

const default_width = 500

// How far beyond a channel's banks something may be drawn, and still be attached to it.
const drawing_margin = 500

pub table Problem  | message: Str {
  no_channels      | "the chart has no channels"
  outside_channel  | "this has to come after a `channel` line"
  unknown_word     | "expected channel, width, km, flows-into, flows-from, point or landing"
  bad_name         | "expected a name, with no control characters"
  name_taken       | "another channel has this name"
  said_twice       | "the channel already has one of these"
  bad_width        | "expected a width in whole meters"
  bad_km           | "expected a river kilometer from 0 to 20,000"
  bad_place        | "expected a latitude and a longitude in decimal degrees"
  repeated_point   | "this is within a meter of the point before it, or of its antipode"
  too_few_points   | "a channel needs at least two points"
  unknown_channel  | "no channel above this one has that name"
  lower_end_astray | "this channel's first point, its lower end, isn't at that channel"
  upper_end_astray | "this channel's last point, its upper end, isn't at that channel"
  runs_backward    | "this channel's points have to be listed from downstream to upstream"
  landing_astray   | "this landing isn't on the bank of its channel"
}

pub data ChartError { line: Int, problem: Problem }

// A line that isn't blank or a comment.
pub data Statement { line: Int, keyword: Str, rest: List<Str> }

fn Statement.error(self, problem: Problem) -> ChartError { ChartError { line: @line, problem } }

pub fn statements(text: Str) -> List<Statement> {
  var found = List<Statement>()
  for index, line in text.trim_prefix("\u{feff}").lines() {
    words = line.words().list()
    keyword = words.first() else continue
    if keyword.starts_with("#") { continue }
    found.push(Statement { line: index + 1, keyword, rest: words[1..] })
  }

  found
}

// Names are written to the output, so they can't hold anything that would break a line there.
pub fn parse_name(words: [Str]) -> Text? {
  name = words.join(" ")
  if name.is_empty() or name.chars.any(c => c.is_unsafe_to_print()) { none } else { name }
}

// A comma may follow either number, as it does when a place is copied from a map.
fn parse_point(words: [Str]) -> Point? {
  [latitude, longitude] = words else return none
  (try Place.parse(latitude.trim_suffix(","), longitude.trim_suffix(","))).point()
}

fn parse_width(words: [Str]) -> Meters? {
  [meters] = words else return none
  Meters.of(try meters.to_int())
}

fn parse_km(words: [Str]) -> Meters? {
  [km] = words else return none
  Meters.of(try (try km.to_float() * 1000.0).round().to_int())
}

// What a channel's lines have said so far.
type Draft {
  width: Meters? = none,
  lower_end: Meters? = none,
  flows_into: Statement? = none,
  flows_from: Statement? = none,
  first_point: Point? = none,
  last_point: Point? = none,
  segments: List<Segment> = [],
  landings: List<Statement> = [],
}

fn Draft.read(edit self, statement: Statement) {
  from statement

  match statement.keyword {
    "width" => {
      if @width is not none { fail statement.error(:said_twice) }
      @width = some(parse_width(statement.rest) else fail statement.error(:bad_width))
    }
    "km" => {
      if @lower_end is not none { fail statement.error(:said_twice) }
      @lower_end = some(parse_km(statement.rest) else fail statement.error(:bad_km))
    }
    "flows-into" => {
      if @flows_into is not none { fail statement.error(:said_twice) }
      @flows_into = copy statement
    }
    "flows-from" => {
      if @flows_from is not none { fail statement.error(:said_twice) }
      @flows_from = copy statement
    }
    "point" => {
      point = parse_point(statement.rest) else fail statement.error(:bad_place)
      if @last_point is some(last) {
        @segments.push(Segment.between(last, point) else fail statement.error(:repeated_point))
      }

      @first_point = @first_point else point
      @last_point = point
    }
    "landing" => @landings.push(copy statement)
    else => fail statement.error(:unknown_word)
  }
}

// Returns the channel's nearest spot, unless the point is too far from it.
fn attach(chart: Chart, channel: ChannelId, point: Point) -> Spot? {
  passes = chart.channels[channel].approaches(point, drawing_margin)
  Spot { channel, along: (try passes.first()).along }
}

// Returns the spot at which an end meets the channel that the statement names, if there's one.
fn meeting(chart: Chart, wanted: Statement?, end: Point, astray: Problem) -> Spot? {
  statement = try wanted
  name = parse_name(statement.rest) else fail statement.error(:bad_name)
  id = chart.find_channel(name) else fail statement.error(:unknown_channel)
  some(attach(chart, id, end) else fail statement.error(astray))
}

fn add_landing(edit chart: Chart, channel: ChannelId, statement: Statement) {
  point = parse_point(statement.rest.first_items(2)) else fail statement.error(:bad_place)
  name = parse_name(statement.rest[2..]) else fail statement.error(:bad_name)
  spot = attach(chart, channel, point) else fail statement.error(:landing_astray)
  chart.add_landing(name, spot, point)
}

fn add_channel(edit chart: Chart, heading: Statement, body: [Statement]) {
  if heading.keyword != "channel" { fail heading.error(:outside_channel) }
  name = parse_name(heading.rest) else fail heading.error(:bad_name)
  if chart.find_channel(name) is not none { fail heading.error(:name_taken) }

  var draft = Draft {}
  for statement in body { draft.read(statement) }
  (some(first), some(last)) =
    (draft.first_point, draft.last_point) else fail heading.error(:too_few_points)

  if draft.segments.is_empty() { fail heading.error(:too_few_points) }

  mouth = meeting(chart, draft.flows_into, first, :lower_end_astray)
  head = meeting(chart, draft.flows_from, last, :upper_end_astray)
  if mouth is some(low) and head is some(high) and low.channel == high.channel {
    if high.along < low.along { fail heading.error(:runs_backward) }
  }

  channel = Channel(name, draft.width else default_width, draft.segments)
  length = channel.length
  lower_end = draft.lower_end else mouth.map(spot => chart.river_distance(spot)) else 0
  id = chart.add_channel(channel, lower_end)
  if mouth is some(spot) { chart.add_junction(Spot { channel: id, along: 0 }, spot) }
  if head is some(spot) {
    chart.add_junction(Spot { channel: id, along: length }, spot)
  }

  for statement in draft.landings { add_landing(edit chart, id, statement) }
}

pub fn parse(text: Str) -> Chart {
  all = statements(text)
  if all.is_empty() { fail ChartError { line: 1, problem: :no_channels } }

  var chart = Chart(), rest = all[..]
  while rest.first() is some(heading) {
    after = rest[1..]
    body_size = after.find_where(statement => statement.keyword == "channel") else after.size
    add_channel(edit chart, heading, after[..body_size])
    rest = after[body_size..]
  }

  chart
}
