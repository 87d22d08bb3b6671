# Notes

## Rules that must always hold
1. Every fix that I send gets exactly one line, in the order that I sent them.
2. My boat never hops. It changes channel only at a junction, or in shared water that runs unbroken
   from one. Each position is joined to the one before by no more water than its allowance: what the
   top speed covers in the time, plus the margin and half of the channel's width at each end.
3. A channel that has been written is never taken back. Later lines carry on from it.
4. I never wait more than a few fixes for a line.
5. A fix that's far from every channel is called off the chart, and no other fix is.
6. Travel that the fixes show in one direction, or a stop that ends it, never changes my pace in the
   other.
7. The distance to the next landing is by water, unless I'm at it, and I'm never told that I'll
   arrive in the past.
8. Once the boat has shown as stopped, neither the stop nor the stretch that ran into it slows my
   later arrival times.
9. No stretch that went across the river, off the chart or faster than the top speed is ever in my
   pace. It went across if the straight line from its first fix to its last is over 1.25 times its
   meters along the river. So crossing and coming back within one stretch still counts.
10. My calls are made in order, and one that's made or dropped never comes back.
11. My destination's arrival is never before the next call's, and neither is in the past.
12. A trip never changes the first eight columns, or when a line is written.
13. A sailing time changes only the trip's two arrivals, and never a name, a distance or which calls
    are made.
14. A sailing time never gives me an arrival that's earlier than I could get there.
15. A placed fix that's on time, and within 200 m of my next call, always makes it.

## Other rules

### Channels
- Kilometers are true distances along each channel. So where a side channel comes back to the main
  one at an island's head, the kilometer steps by the difference in their lengths.
- A route between two fixes on one channel keeps to that channel, if the allowance lets it.
- In water that two channels share, the boat stays on the one that it's on. It's followed from its first
  fix that's out of that channel's water and in a joined one's. But if the next held fix is back, the
  first may be taken for a wild one.
- If the boat goes by a junction, or within 100 m of it, and comes out by the other channel before the
  hold is full, its held fixes in shared water are put on that one from the junction on.
- A channel's water reaches half its width past each end, so the kilometer may pause while the boat
  crosses a confluence. It leaves that pool by a river that it's going along. Being in the pool past one
  river's end isn't enough by itself, since the boat may only be passing.
- Two channels join a third at "the same place" only at the same meter along it. Two that are drawn from
  points a little apart can only be passed between through the third's water.

### The first fix
- The first fix on the chart waits for a second. If the hold runs out with no other on the chart, it
  stands.
- A repeat of it has exactly its latitude and longitude, is dated within five minutes of it either way,
  and has no other charted fix between. Repeats neither confirm it nor help to choose a channel. They wait
  with it, and stand or are given up together. If two fixes have contradicted them when the hold runs
  out, they're given up.

### Direction and pace
- The direction is known once the boat has made a stretch, or has clearly turned at a junction. Such a
  turn takes 100 m over the ground, and at least 1.2 km/h by its route.
- Passing over isn't a turn. Its direction is the way that the boat went along the two channels, or
  the way that it came out beyond their shared water. Going around the land between them is a turn.
- A pace covers up to the last 30 minutes of travel in its direction, or the latest gap between fixes
  if that's longer.
- A stretch sets the direction, but is left out of the pace, if:
  - the boat set off or turned around in it;
  - rule 9 applies, where its speed is its meters along the river over its time, and it went off the chart
    if an `off-chart` fix was read during it, unless that's dated up to a week before the last position;
  - the route between two of its fixes goes 100 m or more each way, as at a junction, even if that's too
    little to change the direction;
  - such a route is over 1.25 times the shortest way by the junctions, as where there's a cut-off; or
  - the boat passed over, and the way by the junction turns back at all, or is too long for the time.
    Otherwise passing over counts, with that way's meters.
- When the boat turns to `stopped`, the gap that shows it is part of the stop, even if the boat drifted
  back in it. The stretch before that gap no longer counts, which may leave no pace. Nothing is taken away
  if that stretch was left out already, or for staying stopped. A fix that's dated far ahead shows as a
  stop too.

### The next landing
- The next landing takes no account of a trip, so it may be on a branch that the boat won't take.
- A landing on the boat's channel is still the next one, at 0.00 km, until the boat is 200 m past it,
  or is nearer to another.
- Being beside a landing changes neither the boat's channel nor its kilometer, and other distances are
  still measured from there. Those 200 m over the ground are measured to the nearest meter, and only from
  a fix, not from the route between two.
- A stopped boat keeps the next landing of the way that it was going. There's no arrival time for that
  landing while the boat is stopped, or has no pace in that direction.
- Arrival times are rounded up to the minute. All times are written with their fix's offset from UTC.

### Late fixes and wrong dates
- A fix that's dated before the one before it is still placed, but changes no direction or pace. Other
  late fixes carry on from it.
- The stretches on both sides of the last fix on time don't count if the late ones turned to `stopped`, or
  ended 100 m nearer to the fix that catches up, as they do when a clock is set back.
- The fix that catches up makes calls by its route from the last one on time. If the boat couldn't have
  gone that far, it makes a call only if it's at it.
- A placed fix's date is taken as wrong if the very next placed fix is over 12 hours earlier, and wouldn't
  be late without it. From then on, a trip treats it as having that next fix's time, also for a stay that
  it began. Its own line and the calls that it made stand, and the next fix makes calls by its route from
  there. The first eight columns go by the date that was sent.

### Trips
- The way to each call is the shortest by the chart's junctions, and may turn around anywhere. But if the
  line says `upstream` or `downstream`, and the next call can be reached going only that way, it's the
  shortest such way.
- A fix first makes the calls that its route meets, then those that it's beside, and only then is a stop
  judged. If the boat stops at two later calls at once, it skips to the earlier, and makes any that follow
  it there.
- The stay or the sailing time at the call last made holds whenever the boat is at it, even if it has
  left and come back.
- A trip with no calls is refused at line 1. A `leave` for the destination is only refused once the rest
  of the file has been read, so any other mistake is reported first.
