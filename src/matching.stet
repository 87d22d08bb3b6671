// Decides which channel the boat took, by the Viterbi algorithm. It keeps every likely account of
// the fixes that are being held, and releases a fix as soon as they all agree about it.
import ./charts { Chart }
import ./fixes { Fix }
import ./steps { Position, Rules, Step }

// An account is given up when it costs this much more than the best. That takes more than one fix.
const beam = steps.no_route_cost + 100

// One account of the held fixes, with a step for each. `end` is where it leaves the boat.
type Track { steps: List<Step>, end: Position?, cost: Int }

// A step that's final. It's a guess if it had to be chosen while another was still likely.
pub data Decision { step: Step, is_guess: Bool }

pub type Matcher {
  pub readonly chart: Chart,
  pub readonly rules: Rules,
  pub readonly max_held: Size,
  pub readonly held: List<Fix?> = [],
  tracks: List<Track> = [Track { steps: [], end: none, cost: 0 }],  // the best comes first
}

pub fn Matcher.new(take chart: Chart, rules: Rules, max_held: Size) -> Matcher {
  Matcher { chart, rules, max_held }
}

// Returns every way to carry on one of the tracks with this fix.
fn extend(chart: Chart, rules: Rules, tracks: [Track], reading: Fix?) -> List<Track> {
  sighting = steps.sight(chart, rules, reading)
  var longer = List<Track>()
  for track in tracks {
    for choice in steps.choices(chart, rules, track.end, sighting) {
      longer.push(Track {
        steps: track.steps + [choice.step],
        end: choice.step.after(),
        cost: track.cost + choice.cost,
      })
    }
  }

  longer
}

// Keeps the likely tracks, best first. Of those that end in the same position, only the best can
// ever win.
fn prune(take tracks: List<Track>) -> List<Track> {
  tracks.sort_by(track => track.cost)
  worst = tracks[0].cost + beam
  var kept = List<Track>()
  for track in take tracks {
    if track.cost <= worst and kept.all(better => better.end != track.end) { kept.push(track) }
  }

  kept
}

// Makes the best track's oldest step final, and gives up every track that disagrees with it.
fn Matcher.decide_oldest(edit self) -> Decision {
  step = @tracks[0].steps[0]

  // A track that hasn't placed the boat anywhere isn't a rival choice of channel.
  is_guess = @tracks.any(track => track.steps[0] != step and track.end is not none)
  @tracks.retain(track => track.steps[0] == step)
  for edit track in @tracks { _ = track.steps.remove(0) }
  _ = @held.remove(0)
  Decision { step, is_guess }
}

fn Matcher.is_oldest_clear(self) -> Bool {
  not @held.is_empty() and @tracks.all(track => track.steps[0] == @tracks[0].steps[0])
}

// Releases the fixes that are clear, and as many more as it takes to hold at most `keep`.
fn Matcher.release(edit self, keep: Size) -> List<Decision> {
  var released = List<Decision>(), has_guessed = false
  while @held.size > keep or @is_oldest_clear() {
    decision = @decide_oldest()

    // The fixes after a guess are clear only because the guess has removed their rivals.
    has_guessed = has_guessed or decision.is_guess
    released.push(Decision { step: decision.step, is_guess: has_guessed })
  }

  released
}

// Takes the next fix, or none for a line that couldn't be read. Returns the decisions that are now
// final, oldest first.
pub fn Matcher.add(edit self, reading: Fix?) -> List<Decision> {
  @tracks = prune(extend(@chart, @rules, @tracks, reading))
  @held.push(reading)
  @release(@max_held)
}

// Decides every fix that's still held.
pub fn Matcher.finish(edit self) -> List<Decision> { @release(0) }
