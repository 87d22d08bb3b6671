// Tells which fixes have come late, and which had a wrong date.
import ./fixes { Fix }
import ./positions { Position }

// If the clock goes back by more than a week, it's taken to have been wrong.
const max_delay = 168h

// A fix that's further than this ahead of the next may have a wrong date.
const max_lead = 12h

pub fn is_late(fix: Fix, latest: Moment) -> Bool { 0s < latest - fix.time <= max_delay }

pub type Timing =
  | on_time
  | late
  | corrects_last  // It's on time, and shows that the placed fix before it had a wrong date.

// Judges the times of the placed fixes, for a trip.
//
// A Timeline keeps its own last fix on time, and the two can't be shared. This one puts a wrong
// date right, while the first eight columns go by the date that was sent. So after a fix that's a
// day ahead, the good ones are on time here, and late there.
pub type Timekeeper {
  pub readonly last_on_time: Position? = none,

  // The time of the one on time before that, put right if it was wrong. A fix is judged by this
  // when the date of `last_on_time` is in doubt.
  pub readonly earlier: Moment? = none,
}

pub fn Timekeeper.new() -> Timekeeper { Timekeeper {} }

// `before` is the last position that was placed, whether or not it was on time.
pub fn Timekeeper.judge(self, before: Position?, fix: Fix) -> Timing {
  claim (result == :corrects_last)
    == (before is some(last)
      and @last_on_time == last
      and last.fix.time - fix.time > 12h
      and not (@earlier is some(other) and 0s < other - fix.time <= 168h))
  claim (result == :late)
    == (@last_on_time is some(last)
      and 0s < last.fix.time - fix.time <= 168h
      and result != :corrects_last)

  last = @last_on_time else return :on_time
  is_late_anyway = @earlier is some(earlier) and is_late(fix, earlier)
  if before == last and last.fix.time - fix.time > max_lead and not is_late_anyway {
    return :corrects_last
  }

  if is_late(fix, last.fix.time) { :late } else { :on_time }
}

// Takes in a position that isn't late.
pub fn Timekeeper.accept(edit self, here: Position, timing: Timing) {
  @earlier = if timing == :corrects_last { some(here.fix.time) } else { @last_on_time?.fix.time }
  @last_on_time = here
}
