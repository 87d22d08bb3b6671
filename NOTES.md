# Notes

## Rules that must always hold
1. Every fix that I send gets exactly one line, in the order that I sent them.
2. My boat never hops. It changes channel only at a junction, or in shared water that runs unbroken
   from one. Each position is joined to the one before by no more water than its allowance: what the
   top speed covers in the time, plus the margin and half of the channel's width at each end.
3. A channel that has been written is never taken back. Later lines carry on from it.
4. I never wait more than a few fixes for a line.
5. A fix that's far from every channel is called off the chart, and no other fix is.
6. Travel that the fixes show in one direction, or a stop that ends it, never changes my pace in the
   other.
7. The distance to the next landing is by water, unless I'm at it, and I'm never told that I'll
   arrive in the past.
8. Once the boat has shown as stopped, neither the stop nor the stretch that ran into it slows my
   later arrival times.
9. No stretch that went across the river, off the chart or faster than the top speed is ever in my
   pace. It went across if the straight line from its first fix to its last is over 1.25 times its
   meters along the river. So crossing and coming back within one stretch still counts.
10. My calls are made in order, and one that's made or dropped never comes back.
11. My destination's arrival is never before the next call's, and neither is in the past.
12. A trip never changes the first eight columns, or when a line is written.
13. A sailing time changes only the trip's two arrivals, and never a name, a distance or which calls
    are made. With no `leave` line, the arrivals come from the travel and the stays alone.
14. A sailing time never gives me an arrival that's earlier than I could get there.
15. A placed fix that's on time, and within 200 m of my next call, always makes it.

## Other rules
- Kilometers are true distances along each channel. So where a side channel comes back to the main
  one at an island's head, the kilometer steps by the difference in their lengths.
- In water that two channels share, the boat stays on the one that it's on. A channel's water reaches
  half its width past each end, so the kilometer may pause while the boat crosses a confluence.
  It leaves that pool by a river that it's going along, rather than one whose end it's only passing.
- If the boat goes by a junction, or within 100 m of it, and comes out by the other channel before the
  hold is full, its held fixes in shared water are put on that one from the junction on.
- "The same place" on a third channel is the same meter along it. Two rivers that are drawn from points
  a little apart can only be passed between through the third's water.
- The boat is followed from its first fix that's out of its channel's water and in a joined one's.
  But if the next held fix is back, the first may be taken for a wild one. And the pool past one
  river's end isn't enough by itself, since the boat may only be passing.
- Passing over isn't a turn. Its direction is the way that the boat went along the two channels, or
  the way that it came out beyond their shared water. Going around the land between them is a turn.
- A stretch in which the boat passed over is left out of the pace if the way by the junction turns
  back at all, or is too long for the time. Otherwise it counts, with that way's meters.
- The very first fix waits for a second, since receivers often start with a stale position. If the
  next few contradict it, it's marked `no-route`. If the hold runs out with no other on the chart, it
  stands.
- A repeat of that fix may be dated up to five minutes before it too. It doesn't help to choose a
  channel either. If two fixes have contradicted them when the hold runs out, they're given up.
- A boat that leaves the chart and comes back on unconnected water is `no-route`, until the program is
  started again or the missing channel is drawn.
- If the channel still isn't clear after the hold, the likeliest one is written as a `guess`, which
  stands like any other line.
- After a wrong guess, fixes may be marked `no-route` until the boat could have gone around by water.
- A fix that's dated before the one before it is still placed, but changes no direction or pace.
  Other late fixes carry on from it. The first that isn't late carries on from the last that wasn't,
  unless the clock went back by over a week, or the boat couldn't have got there in the time.
- The stretches on both sides of that last fix don't count if the late ones turned to `stopped`, or
  ended 100 m nearer to the new one, as they do when a clock is set back.
- The direction is known once the boat has gone 100 m along the river, over at least 30 seconds, or
  has clearly turned at a junction. It has stopped if it makes less than 1.2 km/h for five minutes.
  A turn at a junction takes 100 m over the ground too, and at least that speed by its route.
- The next landing is the next one ahead on the boat's own channel. If there's none, it's the nearest
  by any branch ahead, again keeping to a channel that has one. The boat's plans aren't known, so that
  may be on a branch that it won't take.
- A landing on the boat's channel is still the next one, at 0.00 km, until the boat is 200 m past it,
  or is nearer to another.
- The 200 m over the ground are measured to the nearest meter, and only from a fix, not from the route
  between two. A call that's made that way comes at the end of its fix's route.
- A pace covers up to the last 30 minutes of travel in its direction, or the latest gap between fixes
  if that's longer. It leaves out stops, setting off and turning around.
- A stretch is left out of the pace if the route between two of its fixes goes 100 m or more each way,
  as at a junction. That holds even if it's too little to change the direction that's written.
- A stretch is also left out if the straight line from its first fix to its last is over 1.25 times its
  meters along the river, if those meters over its time are above the top speed, or if an `off-chart`
  fix came during it. It still sets the direction.
- An `off-chart` fix comes during the stretch that the boat is making when it's read. It's late, and
  costs nothing, if it's dated up to a week before the last position.
- A stretch of travel ends at the first fix that's 100 m along the river and 30 seconds from its
  start. So with fixes minutes apart, it's the gap between two of them.
- When the boat turns to `stopped`, the last stretch no longer counts, and that direction's pace is
  exactly what it was before it, which may be none. Nothing is taken away if that stretch was left
  out already, or for staying stopped.
- The gap that first shows as `stopped` is part of the stop, even if the boat drifted back in it. The
  stretch before it is the one that's taken away. A fix that's dated far ahead shows as a stop too.
- There's no arrival time while the boat is stopped, or before it has a pace in that direction. A
  stopped boat keeps the next landing of the way that it was going.
- Arrival times are rounded up to the minute. All times are written with their fix's offset from UTC.
- For a trip, a fix is late if it's dated up to a week before the last placed one that was on time.
- Only the very next placed fix can show that a date was wrong. If that one is late anyway, the date
  stands. Otherwise it makes calls by its own route, from where the wrong one was placed.
- If the fix that catches up is further from the last one on time than the boat could have gone, it
  makes a call only if it's at it.
- A fix first makes the calls that its route meets, and only then is a stop judged. If the boat stops
  at two later calls at once, it skips to the earlier, and makes any that follow it there.
- A boat that stops before it has had a direction skips nothing.
- The stay or the sailing time at the call last made holds whenever the boat is at it, even if it has
  left and come back.
- A `leave` for the destination is only refused once the rest of the file has been read, so any other
  mistake is reported first.
- A trip with no calls is refused at line 1.
