part of matching

proof fn one_more_is_decided(tracks: [Track], left: [Track], fewer: [Track], count: Int) {
  require are_left_of(left, tracks, count), are_left_of(fewer, left, 1)
  claim are_left_of(fewer, tracks, count + 1)
  claim has_rival(tracks, count + 1) == (has_rival(tracks, count) or has_rival(left, 1))
}
