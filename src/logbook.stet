// Turns the fixes into lines of output, and keeps a record of both for the claims.
import ./charts { Chart }
import ./fixes { Fix }
import ./matching { Decision, Matcher }
import ./positions { Rules }
import ./progress { Progress }
import ./report
import ./steps { Step }
import ./timeline { Timeline }
import ./trips { Trip }

// A line, and what it was written from.
spec data Entry { decision: Decision, timeline: Timeline, trip: Trip?, line: Text }

pub type Logbook {
  pub readonly matcher: Matcher,
  timeline: Timeline = Timeline(),
  trip: Trip?,
  first_trip: ProofOnly<Trip?>,
  pub readonly readings: ProofOnly<List<Fix?>> = proof_only([]),
  entries: ProofOnly<List<Entry>> = proof_only([]),
}
  // Each reading has one line, in order, or is still held. Together the lines are one voyage.
  claim @entries.size <= @readings.size and @readings[@entries.size..] == @matcher.held
  claim matching.is_voyage(
    @matcher.chart,
    @matcher.rules,
    none,
    @readings[..@entries.size],
    decisions_in(@entries).map(decision => decision.step),
    @matcher.written,
  )
  claim are_written(@matcher.chart, @matcher.rules, @first_trip, @entries, @timeline, @trip)

spec fn decisions_in(entries: [Entry]) -> [Decision] { entries.map(entry => entry.decision) }

pub spec fn Logbook.lines(self) -> [Text] { @entries.map(entry => entry.line) }

pub spec fn Logbook.is_for(self, chart: Chart, rules: Rules, max_held: Int, trip: Trip?) -> Bool {
  identical(@matcher.chart, chart)
    and @matcher.rules == rules
    and @matcher.max_held == max_held
    and identical(@first_trip, trip)
}

// The entry's timeline and trip are the earlier ones with its step taken in, and its line reports
// them. Neither its decision nor its timeline depends on the trip.
spec fn Entry.comes_after(
  self,
  chart: Chart,
  rules: Rules,
  timeline: Timeline,
  trip: Trip?,
) -> Bool {
  opaque

  identical(@timeline, followed(timeline, chart, rules, @decision))
    and identical(@trip, trip_followed(trip, chart, rules, @decision, @timeline))
    and @line == report.line(chart, @timeline.progress, @decision, @trip)
}

spec fn are_written(
  chart: Chart,
  rules: Rules,
  first_trip: Trip?,
  entries: [Entry],
  timeline: Timeline,
  trip: Trip?,
) -> Bool {
  identical(timeline, entries.last()?.timeline else Timeline())
    and identical(trip, if entries.last() is some(last) { last.trip } else { first_trip })
    and every index, entry in entries {
      if index == 0 {
        entry.comes_after(chart, rules, Timeline(), first_trip)
      } else {
        entry.comes_after(chart, rules, entries[index - 1].timeline, entries[index - 1].trip)
      }
    }
}

// A claim can't edit a value, so it calls these.
fn followed(take timeline: Timeline, chart: Chart, rules: Rules, decision: Decision) -> Timeline {
  timeline.follow(chart, rules, decision.step)
  timeline
}

fn trip_followed(
  take trip: Trip?,
  chart: Chart,
  rules: Rules,
  decision: Decision,
  timeline: Timeline,
) -> Trip? {
  if edit trip is some(known) { known.follow(chart, rules, decision.step, timeline.progress) }
  trip
}

pub fn Logbook.new(
  take chart: Chart,
  rules: Rules,
  max_held: Size,
  take trip: Trip? = none,
) -> Logbook {
  claim result.is_for(old chart, rules, max_held, old trip) and result.readings.is_empty()

  Logbook { matcher: Matcher(chart, rules, max_held), first_trip: proof_only(trip), trip }
}

fn write_lines(
  chart: Chart,
  rules: Rules,
  first_trip: ProofOnly<Trip?>,
  edit timeline: Timeline,
  edit trip: Trip?,
  edit entries: ProofOnly<List<Entry>>,
  decisions: [Decision],
  watch: fn(Step, Progress, Trip?),
) -> List<Text> {
  proved require are_written(chart, rules, first_trip, entries, timeline, trip)
  claim are_written(chart, rules, first_trip, entries, timeline, trip)
  claim decisions_in(entries) == decisions_in(old entries) + decisions
  claim entries.map(entry => entry.line) == (old entries).map(entry => entry.line) + result

  var lines = List<Text>()
  for decision in decisions {
    timeline.follow(chart, rules, decision.step)
    if edit trip is some(known) { known.follow(chart, rules, decision.step, timeline.progress) }
    line = report.line(chart, timeline.progress, decision, trip)
    entries = proof_only(entries + [Entry { decision, timeline, trip, line }])
    lines.push(line)
    watch(decision.step, timeline.progress, trip)
  }

  lines
}

pub fn unwatched(_step: Step, _progress: Progress, _trip: Trip?) {}

// Takes the next fix, or none for a line that couldn't be read. Returns the lines that are now
// final. A test can `watch` what each one is written from.
pub fn Logbook.add(
  edit self,
  reading: Fix?,
  watch: fn(Step, Progress, Trip?) = unwatched,
) -> List<Text> {
  claim @is_for(old @matcher.chart, old @matcher.rules, old @matcher.max_held, old @first_trip)
  claim @readings == old @readings + [reading] and @lines() == (old self).lines() + result
  claim @readings.size <= @lines().size + @matcher.max_held
  claim any Matcher.add returned made {
    decisions_in(@entries) == decisions_in(old @entries) + made
  }

  decisions = @matcher.add(reading)
  @readings = proof_only(@readings + [reading])
  write_lines(
    @matcher.chart,
    @matcher.rules,
    @first_trip,
    edit @timeline,
    edit @trip,
    edit @entries,
    decisions,
    watch,
  )
}

// Returns the lines of every fix that's still held.
pub fn Logbook.finish(edit self, watch: fn(Step, Progress, Trip?) = unwatched) -> List<Text> {
  claim @is_for(old @matcher.chart, old @matcher.rules, old @matcher.max_held, old @first_trip)
  claim @readings == old @readings and @lines() == (old self).lines() + result
  claim @lines().size == @readings.size
  claim any Matcher.finish returned made {
    decisions_in(@entries) == decisions_in(old @entries) + made
  }

  decisions = @matcher.finish()
  write_lines(
    @matcher.chart,
    @matcher.rules,
    @first_trip,
    edit @timeline,
    edit @trip,
    edit @entries,
    decisions,
    watch,
  )
}
