# riverkm

Rewrites a riverboat's position fixes as distances along a branching river. It decides which channel
the boat took, and estimates when it will reach the next landing.

    stet release -o out/riverkm
    out/riverkm examples/manaus.chart examples/trip.fixes

Leave out the second file to read fixes from standard input as they arrive:

    cat examples/trip.fixes | out/riverkm examples/manaus.chart

## Fixes
A fix is a line with an RFC 3339 time, a latitude and a longitude in decimal degrees, between spaces,
tabs or commas. Blank lines, and lines that start with `#`, are skipped.

    2027-01-07T07:30:00-04:00 -3.1885 -59.5920

## Output
Each fix gets one line of eight columns, between tabs: time, status, channel, river kilometer,
direction, next landing, kilometers to it by water, and arrival time. A dash means "not known".

    2027-01-07T07:30:00-04:00  ok         Paraná do Careiro  1467.14  upstream  Careiro da Várzea  26.80  2027-01-07T09:10:00-04:00
    2027-01-07T08:00:00-04:00  off-chart  -                  -        -         -                  -      -

| Status | Meaning |
|-|-|
| `ok` | The boat is on this channel. |
| `guess` | This is the likeliest position, but the fix couldn't be held until it was clear. |
| `off-chart` | The fix is far from every channel. |
| `no-route` | It's near a channel, but not one that the boat could have reached by water in the time. |
| `unreadable` | The line isn't a fix. Its number goes to standard error. |

The direction is `upstream`, `downstream` or `stopped`. Near a fork, fixes are held until the channel
is clear. Any that are still held at the end of the input, or at Ctrl-C, are written then.

An arrival time comes from the boat's recent pace in that direction. The fixes can't show just when it
tied up, so once it shows as `stopped`, the stretch that ran into the stop no longer counts. If that
leaves no pace, the arrival is a dash until there is one. **A call that's too short to show as
`stopped` still counts as slow travel,** and makes the next arrivals late. A call is sure to show if
the boat lies still for five minutes plus two gaps between fixes, which is 65 minutes with a fix
every 30. Fixes that arrive out of order next to a stop can also leave some of it in the pace.

| Option | Default | Meaning |
|-|-|-|
| `--hold FIXES` | 8 | The most fixes to hold. With a fix every few seconds, raise it to get fewer guesses. |
| `--margin METERS` | 500 | How far beyond a channel's banks a fix is still on the chart. |
| `--top-speed KMH` | 80 | The fastest that the boat can go. |

It exits with 1 if a line was unreadable, and with 2 for a bad option, a bad chart or a file that it
can't read.

## Charts
A chart is a text file, such as [examples/manaus.chart](examples/manaus.chart). Lines that start with
`#` are comments. Each `channel` line is followed by the lines that describe that channel.

| Line | Meaning |
|-|-|
| `channel NAME` | Starts a channel. Names may have spaces. |
| `point LAT LON` | A point in midstream. List two or more, **from downstream to upstream**. |
| `width METERS` | From bank to bank. It's 500 if it's left out. |
| `flows-into NAME` | The first point joins that channel, which has to be higher up in the file. |
| `flows-from NAME` | The last point does. A channel behind an island has both lines. |
| `km NUMBER` | The river kilometer of the first point. If it's left out, it's that of the place that the channel flows into, or else 0. |
| `landing LAT LON NAME` | A landing on this channel. |

Channels are connected only where the chart says so, however close they come. A joining end, or a
landing, has to be within 500 m of the channel's banks. Draw a side channel from the bank of a wide
river and not from its middle, since that's where boats turn in.

## What's proved, and what's tested
These are proved of the code that decides the channel, for any chart and any fixes:
- Each fix gets exactly one decision, in order, and no more than `--hold` fixes are ever waiting.
- A decision is never withdrawn. Each one carries on from the last position that was decided.
- The boat never hops. Each position is joined to the one before by a route that changes channel only
  at the chart's junctions. That route is no longer than the top speed allows, plus the margin and
  half of the channel's width at each end.

And of the estimates:
- Only travel upstream, or the stop that ends it, changes the upstream pace. An estimate upstream
  ignores the downstream pace, and the same holds the other way around. Staying stopped changes neither.
- If a fix leaves the boat under way with a new pace or direction, or sets it off, and the very next
  one shows it stopped, then both paces are exactly what they were before those two fixes. A stop
  that takes more fixes to show is only tested.
- An estimated arrival is never before the fix that it's made at.

The rest is only tested: reading charts and fixes, printing one line for each decision, the geometry,
which fixes are off the chart, that a route is found if there is one, that the channel chosen is the
right one, the direction, when the boat has stopped, the next landing and how good the estimates are.
The tests include noisy and wild voyages, calls that begin and end anywhere between fixes, and a week
of fixes, one a second, on a chart as long as the Amazon. The voyages are all made up, and it hasn't
been tried on a real boat's log.
