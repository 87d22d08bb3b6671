// Keeps fixes that arrive late out of the boat's progress. A late fix can't be told from one that
// follows a wrong time, so it's followed like any other, and undone if the fixes catch up.
import ./charts { Chart }
import ./lateness { is_late }
import ./positions { Position, Rules }
import ./progress { Progress, discounted, followed }
import ./steps { Step }

const jitter = 100  // meters

// How things stood at the last position before the clock went back. This goes by the dates that
// were sent. A trip puts a wrong date right, so its Timekeeper has its own last fix on time.
data Bookmark { position: Position, progress: Progress }

pub type Timeline { pub readonly progress: Progress = Progress(), bookmark: Bookmark? = none }

pub fn Timeline.new() -> Timeline { Timeline {} }

fn is_much_shorter(one: Step, other: Step) -> Bool {
  (:placed(_, short), :placed(_, long)) = (one.outcome, other.outcome) else return false
  short.length() + jitter <= long.length()
}

pub fn Timeline.follow(edit self, chart: Chart, rules: Rules, step: Step) {
  // With no late fix to undo, it just follows the step, and marks its place if this one is late.
  claim if old @bookmark is none {
    identical(@progress, followed(old @progress, chart, rules, step))
      and match (step.before, step.outcome) {
        (some(position), :placed(fix, _)) if 0s < position.fix.time - fix.time <= 168h => {
          @bookmark == Bookmark { position, progress: old @progress }
        }
        else => @bookmark is none
      }
  }

  // The fix that catches up follows straight on from the mark, if the boat could have.
  claim if old @bookmark is some(mark)
      and step.outcome is :placed(fix, route)
      and fix.time >= mark.position.fix.time {
    direct = steps.move_to(chart, rules, mark.position, Position { fix, spot: route.end() })
    @bookmark is none and match direct {
      some(move) if is_much_shorter(step, move) => {
        identical(@progress, followed(discounted(mark.progress), chart, rules, move))
      }
      some(move) => identical(@progress, followed(mark.progress, chart, rules, move))
      none => identical(@progress, followed(old @progress, chart, rules, step))
    }
  } else if old @bookmark is some(mark) {
    // Until then, only a stop or a fix that's off the chart changes what it will go back to.
    identical(@progress, followed(old @progress, chart, rules, step))
      and @bookmark is some(kept)
      and kept.position == mark.position
      and if @progress.is_stopped and not old @progress.is_stopped {
        kept.progress == discounted(mark.progress)
      } else if step.outcome is :off_chart(_) {
        kept.progress
          == followed(mark.progress, chart, rules, Step { ..step, before: mark.position })
      } else {
        kept.progress == mark.progress
      }
  }

  // A fix that's off the chart doesn't catch up, but may have come during the mark's stretch.
  if step.outcome is :off_chart(_) and edit @bookmark is some(mark) {
    mark.progress.follow(chart, rules, Step { ..step, before: mark.position })
  }

  :placed(fix, route) = step.outcome else return @progress.follow(chart, rules, step)
  if @bookmark.take() is some(mark) {
    here = Position { fix, spot: route.end() }
    if fix.time < mark.position.fix.time {
      @bookmark = mark
    } else if steps.move_to(chart, rules, mark.position, here) is some(move) {
      @progress = mark.progress

      // If the late fixes led here, the boat may have carried on after its clock was set back.
      if is_much_shorter(step, move) { @progress.discount() }
      @progress.follow(chart, rules, move)
      return
    }
  } else if step.before is some(position) and is_late(fix, position.fix.time) {
    @bookmark = Bookmark { position, progress: @progress }
  }

  // A stop that late fixes show may be in the mark's last stretch, or run on into its next.
  was_stopped = @progress.is_stopped
  @progress.follow(chart, rules, step)
  if @progress.is_stopped and not was_stopped {
    if edit @bookmark is some(mark) { mark.progress.discount() }
  }
}
