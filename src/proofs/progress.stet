// Rules about progress that take more than one call to state. Nothing calls these.
part of progress

// An estimate doesn't depend on the pace in the other direction.
pub proof fn other_pace_is_ignored(one: Progress, other: Progress, now: Moment, distance: Size) {
  require one.heading == other.heading, one.is_stopped == other.is_stopped
  claim if one.heading is some(heading) and one.pace(heading) == other.pace(heading) {
    one.arrival(now, distance) == other.arrival(now, distance)
  }
}

// If one step changes a pace or sets the boat going another way, and the next shows it stopped,
// then both paces are exactly what they were before the two. This is only here to be proved.
pub fn stop_leaves_no_trace(
  before: Progress,
  chart: Chart,
  rules: Rules,
  travel: Step,
  stop: Step,
) -> Bool {
  claim result

  var now = before
  now.follow(chart, rules, travel)
  has_traveled = not now.is_stopped
    and (before.is_stopped or now.heading != before.heading or not now.has_paces_of(before))
  now.follow(chart, rules, stop)
  not (has_traveled and now.is_stopped) or now.has_paces_of(before)
}

fn Progress.has_paces_of(self, other: Progress) -> Bool {
  @upstream == other.upstream and @downstream == other.downstream
}
