part of matching

proof fn one_more_is_decided(tracks: [Track], left: [Track], fewer: [Track], count: Int) {
  require are_left_of(left, tracks, count), are_left_of(fewer, left, 1)
  claim are_left_of(fewer, tracks, count + 1)
  claim has_rival(tracks, count + 1) == (has_rival(tracks, count) or has_rival(left, 1))
}

proof fn rivals_are_reachable_spots(
  matcher: Matcher,
  from: Position,
  sighting: Sighting,
  longer: [Track],
  kept: [Track],
) {
  require matcher.held.is_empty(), matcher.written == from
  require matcher.grows_into(sighting, longer), are_likeliest(kept, longer)
  claim if is_ambiguous(matcher.chart, matcher.rules, from, sighting) {
    has_rival(kept, 1)
  } else {
    kept.size == 1
  }

  best = matcher.tracks[0]
  prove every track in matcher.tracks { track.steps.is_empty() and track.end == from }
  prove matcher.has_tried(best, sighting, longer)
  choices = steps.choices(matcher.chart, matcher.rules, from, sighting)
  prove every track in longer {
    track.cost >= best.cost and any choice in choices {
      track.steps == [choice.step] and track.end == choice.step.after()
    }
  }

  prove every track in kept {
    track.cost >= best.cost and any choice in choices {
      track.steps == [choice.step] and track.end == choice.step.after()
    }
  }

  // No one step costs enough to be given up.
  prove every choice in choices {
    any track in kept { track.end == choice.step.after() }
  }

  spread = any one in choices {
    any other in choices { one.step.after() != other.step.after() }
  }

  prove spread == is_ambiguous(matcher.chart, matcher.rules, from, sighting)
  if spread {
    prove every track in kept { track.end is not none }
    prove any track in kept { track.end != kept[0].end }
    prove every track in kept {
      track.end == kept[0].end or track.steps.get(0) != kept[0].steps.get(0)
    }
  } else {
    prove kept.size == 1 or kept[0].end == kept[1].end
  }
}
