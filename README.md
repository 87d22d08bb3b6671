# riverkm

On a river like the Amazon, the straight-line distance to a town means little. riverkm reads a boat's
position fixes as they arrive, and rewrites each one as a river kilometer. It decides which channel the
boat took, and estimates when it will reach the next landing.

## An example
From this folder, build the program, and give it a chart of the rivers and a file of fixes:

    stet release -o out/riverkm
    out/riverkm examples/manaus.chart examples/trip.fixes

It writes one line for each fix:

    2027-01-07T06:00:00-04:00	ok	Amazonas	1443.45	-	-	-	-
    2027-01-07T06:30:00-04:00	ok	Amazonas	1451.56	upstream	Careiro da Várzea	42.38	2027-01-07T09:07:00-04:00
    2027-01-07T07:00:00-04:00	ok	Amazonas	1459.10	upstream	Careiro da Várzea	34.85	2027-01-07T09:19:00-04:00
    2027-01-07T07:30:00-04:00	ok	Paraná do Careiro	1467.14	upstream	Careiro da Várzea	26.80	2027-01-07T09:10:00-04:00
    2027-01-07T08:00:00-04:00	off-chart	-	-	-	-	-	-
    2027-01-07T08:30:00-04:00	ok	Paraná do Careiro	1483.27	upstream	Careiro da Várzea	10.67	2027-01-07T09:10:00-04:00
    2027-01-07T09:10:00-04:00	ok	Paraná do Careiro	1493.95	upstream	Careiro da Várzea	0.00	2027-01-07T09:10:00-04:00
    2027-01-07T09:30:00-04:00	ok	Paraná do Careiro	1493.94	stopped	Careiro da Várzea	0.01	-
    2027-01-07T10:00:00-04:00	ok	Paraná do Careiro	1500.44	upstream	Iranduba	36.85	2027-01-07T12:18:00-04:00
    2027-01-07T10:10:00-04:00	ok	Solimões	1511.18	downstream	Jatuarana	69.13	-
    2027-01-07T10:30:00-04:00	ok	Negro	1512.60	upstream	Manaus	9.61	2027-01-07T11:06:00-04:00
    2027-01-07T10:50:00-04:00	ok	Negro	1518.99	upstream	Manaus	3.21	2027-01-07T11:01:00-04:00

At 07:30, the boat has turned into the Paraná do Careiro, and is going upstream at kilometer 1467.14. Its
next landing is Careiro da Várzea, which is 26.80 km away by water, and it should be there at 09:10. The
fix at 08:00 is far from any channel.

To follow a live receiver, leave out the second file, and the fixes are read from standard input:

    cat examples/trip.fixes | out/riverkm examples/manaus.chart

For your own river, write a [chart](#charts). For arrivals at your own calls, add a [trip](#trips). Read the
[limits](#limits) before you rely on the answers. [NOTES.md](NOTES.md) has the finer rules.

## Options
| Option | Default | Meaning |
|-|-|-|
| `--hold FIXES` | 8 | The most fixes to hold. With a fix every few seconds, raise it to get fewer guesses. |
| `--margin METERS` | 500 | How far beyond a channel's banks a fix is still on the chart. |
| `--top-speed KMH` | 80 | The fastest that the boat can go. |
| `--trip FILE` | | The calls to make, for six more columns. See [Trips](#trips). |

It exits with 1 if a line was unreadable, with 2 for a bad option, chart or trip, or a file that it can't
read, with 101 if it can't write its output, and with 141 if its reader goes away.

## Fixes
A fix is a line with an RFC 3339 time, a latitude and a longitude in decimal degrees, between spaces,
tabs or commas. Blank lines, and lines that start with `#`, are skipped.

    2027-01-07T07:30:00-04:00 -3.1885 -59.5920

## Output
Each line has eight columns, between tabs. They are the time, the status, the channel, the river kilometer,
the direction, the next landing, the kilometers to it by water, and the arrival time. The direction is
`upstream`, `downstream` or `stopped`. A dash means that something isn't known.

| Status | Meaning |
|-|-|
| `ok` | No other position is likely, given the lines already written. |
| `guess` | This is the likeliest position, but the fix couldn't be held until it was clear. |
| `off-chart` | The fix is far from every channel. |
| `no-route` | It's near a channel, but not one that the boat could have reached by water in the time. |
| `unreadable` | The line isn't a fix. Its number goes to standard error. |

A fix that's `ok` or a `guess` has been *placed* on a channel. The boat is never placed further from its last
position than its *allowance*. That's what the top speed covers in the time, plus the margin and half of the
channel's width at each end.

Near a fork, fixes are held until the channel is clear. The first fix on the chart waits too, since
receivers often start with a stale position, and it's `no-route` if the next few contradict it. Any fixes
that are still held at the end of the input, or at Ctrl-C, are written then.

The boat is *at a landing* within 200 m along the landing's channel. It's also at one if its placed fix is
*beside* it, which means within 200 m of the landing's own coordinates over the ground, whichever channel
the fix is placed on.

An arrival time comes from the boat's recent *pace*, which is kept separately for upstream and downstream.
The pace is measured over *stretches* of travel. A stretch ends at the first fix that's 100 m along the
river and 30 seconds from its start, so with fixes minutes apart, it's the gap between two of them.
Stretches that don't show plain travel, such as a stop, a turn or a crossing, are left out.

A fix is *late* if it's dated up to a week before the last placed one that was on time, as an old one that's
sent again is. It still gets its line. When the fixes catch up, the direction and the pace carry on from the
last one that was on time.

## Charts
A chart is a text file, such as [examples/manaus.chart](examples/manaus.chart). Lines that start with
`#` are comments. Each `channel` line is followed by the lines that describe that channel.

| Line | Meaning |
|-|-|
| `channel NAME` | Starts a channel. Names may have spaces. |
| `point LAT LON` | A point in midstream. List two or more, **from downstream to upstream**. |
| `width METERS` | From bank to bank. It's 500 if it's left out. |
| `flows-into NAME` | The first point joins that channel, which has to be higher up in the file. |
| `flows-from NAME` | The last point does. A channel behind an island has both lines. |
| `km NUMBER` | The river kilometer of the first point. If it's left out, it's that of the place that the channel flows into, or else 0. |
| `landing LAT LON NAME` | A landing on this channel. |

Channels are connected only where the chart says so, however close they come. A joining end, or a
landing, has to be within 500 m of the channel's banks.

Where two channels are joined, or are both joined to a third at the same place, a boat may *pass over* from
one to the other in the water that they share, from their junction to where their banks first part. So start
rivers that meet at the very same point.

## Trips
A trip lists the boat's own calls in order, and the last is its destination. Its file has blank lines,
comments and names as a chart does, and its numbers are whole. This is
[examples/manaus.trip](examples/manaus.trip):

    upstream 15
    downstream 22

    call 20 Careiro da Várzea
    call 0 Manaus

| Line | Meaning |
|-|-|
| `call MINUTES NAME` | A landing, and the stay there, from 0 to 10080. A landing may come again, but not twice in a row. |
| `leave TIME` | An optional [sailing time](#sailing-times) for the nearest `call` above it, in place of that call's stay. |
| `upstream KMH`, `downstream KMH` | Optional planned speeds, once each, from 1 to 200. |

Anything else is refused, with its file and line, before any output. So is a name that no landing has
or several have, a call that no water joins to the one before, and a file with no calls.

    out/riverkm examples/manaus.chart examples/trip.fixes --trip examples/manaus.trip

Every line then ends with six more columns: the next call, kilometers to it and arrival, and then the
destination, kilometers to it by way of the remaining calls, and arrival. At 07:30, they are:

    Careiro da Várzea  26.80  2027-01-07T09:10:00-04:00  Manaus  57.38  2027-01-07T11:17:00-04:00

All are dashes if the fix isn't placed, or once the last call is made. If no water leads to the next
call, only the names are given.

The next call is made by the first placed fix that's at its landing, or whose route from the last position
comes within 200 m along its channel, whether the boat stops or not. That line already names the following
call, and one fix makes several if its route meets them in order.

Passing a later call does nothing. But if the direction turns from `upstream` or `downstream` to `stopped`
at one, the first call remaining at that landing is made, and those before it are dropped. A stop at the
call last made drops nothing.

Arrivals are given even while the boat is stopped. Each direction's meters go at that direction's pace,
or at its planned speed while there's no pace. An arrival that needs a direction with neither is a dash.
The destination's includes the stays at the remaining calls before it. While the boat is at the call last
made, it's taken to leave when that stay is up, counted from the fix that made it. Once that has passed,
or anywhere else, it leaves at the fix's time. Only the written times are rounded up to the minute.

### Sailing times
If the boat sails from a call at a posted hour, however early it got in, add a `leave` line. Its time is
written as a fix's is, with any offset from UTC:

    call 20 Careiro da Várzea
    leave 2027-01-07T09:45:00-04:00
    call 0 Manaus

At 07:30, the arrival at Manaus is then 11:32. The time takes the place of the call's stay, whether that
makes it longer or shorter:
- The boat leaves each remaining call at the later of its sailing time and its unrounded arrival there. So
  lateness carries on down the trip. A dropped call's time counts for nothing.
- While the boat is at the call last made, it leaves at the later of that call's sailing time and the fix's.
- An arrival that would be a dash without the `leave` lines is still a dash.

A `leave` is refused if its time can't be read or has anything after it, if it has no call above it, if
it's a call's second or the destination's, or if it isn't later than the `leave` before it.

## Limits
The program has only been tried on made-up voyages, and never on a real boat's log.

**Input**
- A last line that's cut inside its longitude is taken as a good fix.
- A chart point that has lost its minus sign is accepted.
- The banks of shared water are compared every 50 m, so a shorter islet may be missed.

**Positions**
- A wild fix that's within the allowance is placed at once, and may show a wrong direction. One such fix
  can put the boat behind a narrow island for many `ok` lines, or make a call for good.
- The allowance is given again at every fix, so with frequent fixes the top speed limits little.
- A wrong guess stands. Later lines can stay `ok` on that channel, even far from shared water. Or they may
  be `no-route` until the boat could have gone around by water.
- Sparse fixes can be placed across a meander's neck of about 160 m or less.
- A boat that leaves the chart and comes back on unconnected water is `no-route`, until the program is
  started again or the missing channel is drawn.
- If a stale first position is repeated until the hold runs out, it stands, and the good fixes are `no-route`
  until the boat could have got there. For a receiver that does that, raise `--hold`.
- Repeats of the first fix may be given up where one alone would stand. That happens if the boat could
  have reached the next fixes from the first one's time, but not from the last repeat's.

**Arrival times**
- A call that's too short to show as `stopped` counts as slow travel, and makes the next arrivals late. A
  call is sure to show if the boat lies still for five minutes plus two gaps between fixes, as long as those
  fixes are placed and come in order. With a fix every 30 minutes, that's 65 minutes.
- A call that only late fixes show may count as slow travel too.
- So does turning around on one channel between two fixes, if the boat ends up further on.
- So does crossing the river and coming back within one stretch.

**Trips**
- Being at a landing reaches across narrow land. Passing within 200 m of one on other water counts as being
  at it, and can make a call.
- A boat that takes a cut-off between two fixes may make a call on the bend that it never went around.
- A call that the fixes never show stays next until the boat stops at a later one. Until then, the distances
  and arrivals go back by way of it.
- Shifting berth can end a round trip before it starts, since it looks like a stop at the destination. That
  doesn't happen if the trip begins with a call there.
- Mooring over 200 m from a landing loses its sailing time.
- A restart forgets the calls made.
- One fix that's dated far ahead is put right by the next, but two in a row aren't. If they're a day ahead,
  no call is made for a day.
- A fix that's dated far behind can leave a stay out of the arrivals, if it makes the call or comes next.

## What's proved, and what's tested
The rules below are proved for any chart and any fixes, except where they say that something is only tested.
The proofs don't rule out a panic, a kill or an endless run. `stet prove` checks them, and
`stet test --scripts` runs the tests.

A *spot* is a place on a channel's middle line, and a *route* is the way by water from one spot to the next.
Every distance on the earth is only tested, including the 200 m that put a fix beside a landing.

**Lines**
- Each fix that's read gets exactly one line, in order, even if reading then fails or is interrupted.
  The program never waits for input with more than `--hold` fixes unanswered.
- A line is never withdrawn. Each one carries on from the last position that was written, and its
  columns come from its own fix and position.
- Reading options, charts and fixes is only tested, as are telling a fix from a comment and the spelling of
  times, numbers and directions. It's also only tested that no name holds a tab or a line break, and that
  lines aren't left in a buffer.

**Positions**
- A fix is only placed where a straight part of a channel comes nearest to it, within the margin.
- A fix that's beyond the margin of every channel is `off-chart`, and no other fix is. That no other
  is rests on one fact of geometry, which is only tested: a channel that's some distance out of reach
  has to run at least that far to come within it.
- The boat never hops. Each position is joined to the one before by a route that changes channel only
  at the chart's junctions, or in shared water. That route is no longer than the allowance.
- Shared water starts where its two channels are joined, to each other or to one spot on a third. At
  least every 50 m from there, the middle or a bank of one is in the other's water.
- Once the boat has a position, a fix is `no-route` only if no such route leads to any of its spots.
  By the same fact of geometry, its spots include the nearest point of each channel that's within
  reach. A point is left out only for one that's as near, and at most a width and two margins along.
- The first fixes may be given up as stale. But no fix is `no-route` while each one's spots could all
  be reached from all those of the last fix on the chart. And if any fix is on the chart, one is placed.
- Only tests check where the banks are, that shared water runs all the way to where they part, and which
  kilometer a spot is given.

**`ok` and `guess`**
- An *account* is one way to place all of the held fixes, with a cost for how unlikely it is. The program
  keeps the best one for each spot where the boat may be, unless it costs far more than the best of all.
- A line is a `guess` just if, as it's written, those accounts disagree about its fix, or about an earlier
  one that's written with it.
- A guess drops the accounts that disagree with it.
- Nothing is guessed until the hold is full or the input ends.
- If the boat has a position and nothing is held, a fix that it could have reached at just one spot is
  `ok` at once. One that it could have reached at two never is.
- While the first fix waits, a repeat of it changes no account's cost, and each account puts it where it
  has the boat, or gives it up if it has it nowhere. Telling which fixes are repeats is only tested, and so is
  that the others then fare as they would after one alone.
- Only tests check that the costs favor the channel that the boat really took, keep it on its own in
  shared water, and follow it out by the other.

**The next landing**
- If the fix is beside any landings, the nearest is next, at 0.00 km, unless the boat is within 200 m of one
  along its own channel.
- Failing that, if its own channel has landings that it isn't over 200 m past, the nearest of them is next.
- Otherwise it's the nearest that can be reached without turning around, or leaving a channel that has
  a landing ahead. There's only a dash if there's no such landing, or no direction yet.
- The distance is the length of that way by water.

**Direction, pace and arrival**
- A stretch is measured along the boat's routes, or along the two channels where it passes over.
- Under way, the direction is that of the boat's last stretch, or of its last turn at a junction.
- Under way, a pace takes in just the stretches that went in its own direction, each with its meters and its
  time, apart from those that [NOTES.md](NOTES.md#direction-and-pace) says are left out. An estimate ignores
  the other pace.
- 100 m in one direction between two fixes adds nothing to the pace in the other. The exception is
  jitter: if a stretch has already got 100 m without ending, going back is subtracted from it.
- The boat turns to `stopped` just if it has made under 1.2 km/h, over five minutes or more, since it
  last moved 100 m. It stays so until it has traveled again. Until it has moved 100 m over the ground,
  it neither turns nor sets off, even if its fixes change channel.
- While it's stopped, both paces are exactly what they were before its last stretch, however many
  fixes the stop took to show. Only the direction that it was going loses anything.
- An arrival is the distance over the pace, rounded up by at most a minute, and is never in the past.
- The fix that catches up after late ones carries on from the last that was on time, if the boat could
  have, and if the clock went back by at most a week. If so, the late ones no longer add to either
  pace, and take away at most the two stretches next to that fix. Among the late fixes, one that goes
  back again only starts a new stretch.
- Only tests check how far past a junction makes a turn, when a route passes over instead of going by the
  junction, its headway when it does, how long a call has to be to show, and how good the estimates are.

**Trips**
- A trip never changes the first eight columns, or when a line is written.
- Calls are made in order, and one that's made or dropped never comes back.
- A fix that's late or isn't placed makes and drops no calls.
- A fix that shows the last one's date to be wrong is on time, and becomes the start of a stay that the
  wrong one began.
- Any other fix makes the next call if it's beside it, or if its route comes within 200 m of it on the
  landing's own channel. Otherwise a call is only given up as the boat turns to `stopped` at a later one.
- The distance from each call to the one after is the shortest by the junctions.
- The destination's arrival is never before the next call's, and neither is before the line's own time.
- With no sailing time, an arrival is when the boat leaves, plus the travel and the stays, rounded up by at
  most a minute. Each direction goes at its pace, or failing that its planned speed. If there's a way by
  water, it's only a dash if it needs a speed that isn't known, or at the end of the year 9999.
- Whatever the sailing times, no arrival is earlier than the boat could get there at those speeds.
- At the call last made, the boat leaves at the sailing time, or at once if that has passed.
- The destination's arrival is the latest of these: the one with no waiting for a sailing time, and the one
  that's counted from each remaining sailing time.
- A sailing time changes no distance, and fills no dash.
- **What those rules are given to work from is only tested.** That's the trip as it's read, the route by which
  each fix is judged, the way to the next call, how much of a way goes in each direction, and which
  stay or sailing time holds where the boat is.
- It's also only tested that distances and arrivals are written whenever they're known, that one route makes
  all of the calls that it meets in order and no others, that a stop does skip, and that a sailing time never
  changes which calls are made.

The tests include noisy and wild voyages, plain models of the routes, the next landing, the geometry,
the estimates and a trip's ways, calls and sailing times, calls that begin and end anywhere between fixes,
late fixes, wrong dates, stale starts, moorings on every side of a landing, cut-offs, forks and confluences
of many shapes, and a week of fixes, one a second, on a chart as long as the Amazon, with a trip and without.
