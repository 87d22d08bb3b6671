# Notes

## Open questions
- May a boat that left the chart come back on a channel that has no connection to the one it left?
  SPEC.md says that it never hops, so it may not. Those fixes are marked `no-route` until the
  program is started again, or the missing channel is drawn.
- What if the channel still isn't clear after "a few" fixes? The likeliest one is written, and the
  line is marked `guess`. Like any other line, it's never withdrawn.

## Rules that must always hold
1. Every fix that I send gets exactly one line, in the order that I sent them.
2. My boat never hops. Each position is joined to the one before by charted water, and by no more
   of it than the boat could have covered.
3. A channel that has been written is never taken back. Later lines carry on from it.
4. I never wait more than a few fixes for a line.
5. A fix that's far from every channel is called off the chart, and no other fix is.
6. A fast run downstream never changes my arrival time upstream, nor the other way around.
7. The distance to the next landing is by water, and I'm never told that I'll arrive in the past.
