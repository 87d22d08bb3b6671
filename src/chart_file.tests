const line = "point 0 0\npoint 0 1\n"

// Returns the line and the problem for which the chart is refused.
fn refusal(text: Str) -> (Int, Problem)? {
  _ = parse(text) catch e { return (e.line, e.problem) }
  none
}

test "a chart may have comments, indents, commas, CR LF and a byte-order mark" {
  chart = parse("\u{feff}# A note\r\n\r\nchannel  Rio \t Solimões\r\n  point 0, 0\r\n  point 0, 1")
  [channel] = chart.channels else panic("there's one channel")
  expect channel.name == "Rio Solimões" and channel.width == 500 and channel.length == 111_195
}

test "mistakes in a channel are refused, with their line" {
  expect refusal("# nothing") == (1, :no_channels)
  expect refusal(line) == (1, :outside_channel)
  expect refusal("channel A\ndepth 3") == (2, :unknown_word)
  expect refusal(each("channel", "channel A\u{1b}[2J")) == (1, :bad_name)
  expect refusal("channel A\n{line}channel A\n{line}") == (4, :name_taken)
  expect refusal("channel A\nwidth 1\nwidth 1") == (3, :said_twice)
  expect refusal("channel A\nkm 1\nkm 1") == (3, :said_twice)
  expect refusal("channel A\npoint 0 0\npoint 0 0") == (3, :repeated_point)
  expect refusal("channel A\npoint 0 0\nchannel B\n{line}") == (1, :too_few_points)
}

test "numbers out of range are refused" {
  bad = each("", "-1", "1e99", "nan", "9223372036854775807", "1 km")
  expect refusal("channel A\nwidth {bad}") == (2, :bad_width)
  expect refusal("channel A\nkm {bad}") == (2, :bad_km)
  expect refusal("channel A\npoint {bad}") == (2, :bad_place)
}

test "a channel has to reach the ones that it's said to join" {
  start = "channel A\n{line}channel B\n"
  expect refusal("{start}flows-into {each("B", "C")}\n{line}") == (5, :unknown_channel)
  expect refusal("{start}flows-into A\npoint 1 0\npoint 0 0") == (5, :lower_end_astray)
  expect refusal("{start}flows-from A\npoint 0 0\npoint 1 0") == (5, :upper_end_astray)
  expect refusal("{start}flows-into A\nflows-into A") == (6, :said_twice)
  expect refusal("{start}flows-from A\nflows-from A") == (6, :said_twice)
}

test "a channel around an island can't be drawn backward" {
  start = "channel A\n{line}channel B\nflows-into A\nflows-from A\n"
  expect refusal("{start}point 0 0.2\npoint 0.1 0.5\npoint 0 0.8") is none
  expect refusal("{start}point 0 0.8\npoint 0.1 0.5\npoint 0 0.2") == (4, :runs_backward)
}

test "a tributary may count its own kilometers" {
  chart = parse("channel A\n{line}channel B\nflows-into A\nkm 0\npoint 0 0.5\npoint 1 0.5")
  channel = chart.find_channel("B") else panic("it was drawn")
  expect chart.river_distance(Spot { channel, along: 7 }) == 7
}

test "a landing needs a name, and a place on its channel's bank" {
  expect refusal("channel A\nlanding 0.005 0.5 São José\n{line}") is none
  expect refusal("channel A\n{line}landing {each("", "0", "Town 0 0")}") == (4, :bad_place)
  expect refusal("channel A\n{line}landing 0 0") == (4, :bad_name)
  expect refusal("channel A\n{line}landing 0.01 0.5 Inland") == (4, :landing_astray)
}
