// Decides which channel the boat took, by the Viterbi algorithm. It keeps every likely account of
// the fixes that are being held, and releases a fix as soon as they all agree about it.
import ./charts { Chart }
import ./fixes { Fix }
import ./steps { Position, Rules, Step }

// An account is given up when it costs this much more than the best. That takes more than one fix.
const beam = steps.no_route_cost + 100

// One account of the held fixes, with a step for each. `end` is where it leaves the boat.
type Track { steps: List<Step>, end: Position?, cost: Int }

// Each step starts where the one before it left the boat, from `start` to `end`.
spec fn is_chain(start: Position?, chain: [Step], end: Position?) -> Bool {
  if chain.is_empty() { return start == end }
  chain[0].before == start
    and chain[chain.size - 1].after() == end
    and every index in 1..chain.size { chain[index].before == chain[index - 1].after() }
}

// The steps are one unbroken voyage with no hop, and there's one for each reading, in order.
// Each has the status that its fix calls for.
spec fn is_voyage(
  chart: Chart,
  rules: Rules,
  start: Position?,
  readings: [Fix?],
  voyage: [Step],
  end: Position?,
) -> Bool {
  voyage.size == readings.size and is_chain(start, voyage, end) and every index, step in voyage {
    step.reading() == readings[index]
      and steps.is_no_hop(chart, rules, step)
      and steps.fits_its_fix(chart, rules, step)
  }
}

// A step that's final. It's a guess if it had to be chosen while another was still likely.
pub data Decision { step: Step, is_guess: Bool }

pub type Matcher {
  pub readonly chart: Chart,
  pub readonly rules: Rules,
  pub readonly max_held: Size,
  pub readonly held: List<Fix?> = [],
  pub readonly written: Position? = none,  // where the released steps have left the boat
  tracks: List<Track> = [Track { steps: [], end: none, cost: 0 }],  // the best comes first
}
  claim not @tracks.is_empty()
  claim every track in @tracks {
    is_voyage(@chart, @rules, @written, @held, track.steps, track.end)
  }

pub fn Matcher.new(take chart: Chart, rules: Rules, max_held: Size) -> Matcher {
  claim identical(result.chart, old chart) and result.rules == rules and result.max_held == max_held
  claim result.held.is_empty() and result.written is none

  Matcher { chart, rules, max_held }
}

// Returns every way to carry on one of the tracks with this fix.
fn Matcher.extended(self, reading: Fix?) -> List<Track> {
  claim not result.is_empty()
  claim every track in result {
    is_voyage(@chart, @rules, @written, @held + [reading], track.steps, track.end)
  }

  sighting = steps.sight(@chart, @rules, reading)
  var longer = List<Track>()
  for track in @tracks {
    for choice in steps.choices(@chart, @rules, track.end, sighting) {
      longer.push(Track {
        steps: track.steps + [choice.step],
        end: choice.step.after(),
        cost: track.cost + choice.cost,
      })
    }
  }

  longer
}

// Keeps the likely tracks, best first. Of those that end in the same position, only the best can
// ever win.
fn prune(take tracks: List<Track>) -> List<Track> {
  require not tracks.is_empty()
  claim not result.is_empty() and every track in result { (old tracks).has(track) }

  tracks.sort_by(track => track.cost)
  worst = tracks[0].cost + beam
  var kept = List<Track>()
  for track in take tracks {
    if track.cost <= worst and kept.all(better => better.end != track.end) { kept.push(track) }
  }

  kept
}

// Makes the best track's oldest step final, and gives up every track that disagrees with it.
fn Matcher.decide_oldest(edit self) -> Decision {
  require not @held.is_empty()
  claim identical(self, Matcher { ..old self, held: @held, written: @written, tracks: @tracks })
  claim old @held == [result.step.reading()] + @held
  claim result.step.before == old @written and result.step.after() == @written
  claim steps.is_no_hop(@chart, @rules, result.step)
  claim steps.fits_its_fix(@chart, @rules, result.step)

  step = @tracks[0].steps[0]

  // A track that hasn't placed the boat anywhere isn't a rival choice of channel.
  is_guess = @tracks.any(track => track.steps[0] != step and track.end is not none)
  @tracks.retain(track => track.steps[0] == step)
  for edit track in @tracks { _ = track.steps.remove(0) }
  _ = @held.remove(0)
  @written = step.after()
  Decision { step, is_guess }
}

fn Matcher.is_oldest_clear(self) -> Bool {
  not @held.is_empty() and @tracks.all(track => track.steps[0] == @tracks[0].steps[0])
}

// Of the readings that were waiting, the oldest have each been given a decision, and the rest are
// still held. The decisions carry on from the last one before them, and never hop.
spec fn Matcher.has_released(
  self,
  earlier: Matcher,
  waiting: [Fix?],
  decisions: [Decision],
) -> Bool {
  identical(self, Matcher { ..earlier, held: @held, written: @written, tracks: @tracks })
    and decisions.size <= waiting.size
    and @held == waiting[decisions.size..]
    and is_voyage(
      @chart,
      @rules,
      earlier.written,
      waiting[..decisions.size],
      decisions.map(decision => decision.step),
      @written,
    )
}

// Releases the fixes that are clear, and as many more as it takes to hold at most `keep`.
fn Matcher.release(edit self, keep: Size) -> List<Decision> {
  claim @held.size <= keep
  claim @has_released(old self, old @held, result)

  var released = List<Decision>(), has_guessed = false
  while @held.size > keep or @is_oldest_clear() {
    decision = @decide_oldest()

    // The fixes after a guess are clear only because the guess has removed their rivals.
    has_guessed = has_guessed or decision.is_guess
    released.push(Decision { step: decision.step, is_guess: has_guessed })
  }

  released
}

// Takes the next fix, or none for a line that couldn't be read. Returns the decisions that are now
// final, oldest first.
pub fn Matcher.add(edit self, reading: Fix?) -> List<Decision> {
  claim @held.size <= @max_held
  claim @has_released(old self, old @held + [reading], result)

  @tracks = prune(@extended(reading))
  @held.push(reading)
  @release(@max_held)
}

// Decides every fix that's still held.
pub fn Matcher.finish(edit self) -> List<Decision> {
  claim @held.is_empty()
  claim @has_released(old self, old @held, result)

  @release(0)
}
