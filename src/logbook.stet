// Turns the fixes into lines of output, and keeps a record of both for the claims.
import ./charts { Chart }
import ./fixes { Fix }
import ./matching { Decision, Matcher }
import ./report
import ./steps { Rules }
import ./timeline { Timeline }

// A line, and what it was written from.
spec data Entry { decision: Decision, timeline: Timeline, line: Text }

pub type Logbook {
  pub readonly matcher: Matcher,
  timeline: Timeline = Timeline(),
  pub readonly readings: ProofOnly<List<Fix?>> = proof_only([]),
  entries: ProofOnly<List<Entry>> = proof_only([]),
}
  // Each reading has one line, in order, or is still held. Together the lines are one voyage.
  claim @entries.size <= @readings.size and @readings[@entries.size..] == @matcher.held
  claim matching.is_voyage(
    @matcher.chart,
    @matcher.rules,
    none,
    @readings[..@entries.size],
    decisions_in(@entries).map(decision => decision.step),
    @matcher.written,
  )
  claim are_written(@matcher.chart, @matcher.rules, Timeline(), @entries, @timeline)

spec fn decisions_in(entries: [Entry]) -> [Decision] { entries.map(entry => entry.decision) }

pub spec fn Logbook.lines(self) -> [Text] { @entries.map(entry => entry.line) }

pub spec fn Logbook.is_for(self, chart: Chart, rules: Rules, max_held: Int) -> Bool {
  identical(@matcher.chart, chart) and @matcher.rules == rules and @matcher.max_held == max_held
}

// The entry's timeline is the earlier one's with its step taken in, and its line reports them.
spec fn Entry.comes_after(self, chart: Chart, rules: Rules, earlier: Timeline) -> Bool {
  opaque

  identical(@timeline, followed(earlier, chart, rules, @decision))
    and @line == report.line(chart, @timeline.progress, @decision)
}

spec fn are_written(
  chart: Chart,
  rules: Rules,
  start: Timeline,
  entries: [Entry],
  end: Timeline,
) -> Bool {
  identical(end, entries.last()?.timeline else start) and every index, entry in entries {
    entry.comes_after(chart, rules, if index == 0 { start } else { entries[index - 1].timeline })
  }
}

// A claim can't edit a value, so it calls this.
fn followed(take timeline: Timeline, chart: Chart, rules: Rules, decision: Decision) -> Timeline {
  timeline.follow(chart, rules, decision.step)
  timeline
}

pub fn Logbook.new(take chart: Chart, rules: Rules, max_held: Size) -> Logbook {
  claim result.is_for(old chart, rules, max_held) and result.readings.is_empty()

  Logbook { matcher: Matcher(chart, rules, max_held) }
}

fn write_lines(
  chart: Chart,
  rules: Rules,
  edit timeline: Timeline,
  edit entries: ProofOnly<List<Entry>>,
  decisions: [Decision],
) -> List<Text> {
  proved require are_written(chart, rules, Timeline(), entries, timeline)
  claim are_written(chart, rules, Timeline(), entries, timeline)
  claim decisions_in(entries) == decisions_in(old entries) + decisions
  claim entries.map(entry => entry.line) == (old entries).map(entry => entry.line) + result

  var lines = List<Text>()
  for decision in decisions {
    timeline.follow(chart, rules, decision.step)
    line = report.line(chart, timeline.progress, decision)
    entries = proof_only(entries + [Entry { decision, timeline, line }])
    lines.push(line)
  }

  lines
}

// Takes the next fix, or none for a line that couldn't be read. Returns the lines that are now
// final.
pub fn Logbook.add(edit self, reading: Fix?) -> List<Text> {
  claim @is_for(old @matcher.chart, old @matcher.rules, old @matcher.max_held)
  claim @readings == old @readings + [reading] and @lines() == (old self).lines() + result
  claim @readings.size <= @lines().size + @matcher.max_held
  claim any Matcher.add returned made {
    decisions_in(@entries) == decisions_in(old @entries) + made
  }

  decisions = @matcher.add(reading)
  @readings = proof_only(@readings + [reading])
  write_lines(@matcher.chart, @matcher.rules, edit @timeline, edit @entries, decisions)
}

// Returns the lines of every fix that's still held.
pub fn Logbook.finish(edit self) -> List<Text> {
  claim @is_for(old @matcher.chart, old @matcher.rules, old @matcher.max_held)
  claim @readings == old @readings and @lines() == (old self).lines() + result
  claim @lines().size == @readings.size
  claim any Matcher.finish returned made {
    decisions_in(@entries) == decisions_in(old @entries) + made
  }

  decisions = @matcher.finish()
  write_lines(@matcher.chart, @matcher.rules, edit @timeline, edit @entries, decisions)
}
