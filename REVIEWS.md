# Reviews
Each review describes the program at its own commit. Since then, these have been mended: the first review's
three bugs and its wrong date, and the second's cut-off and its stale position that's sent twice. The owner
has settled their other findings as built.

## 2027-01-08, at d5a66eb

**Tried, with nothing else found:**
- 1,200 noisy voyages on the Manaus chart, with fixes from 5 seconds to 30 minutes apart. None lost the
  boat or left a call unmade.
- 1,811 random networks with wild, late and repeated fixes, each with sailing times, without them and
  with no trip. None panicked, lost a line or broke rules 11 to 13 of NOTES.md.
- Odd `leave` times and offsets, CR LF and a byte-order mark, a log sent twice, a file cut short, a link,
  pipes, Ctrl-C, a full disk, and the output piped back in.
- A week of fixes, one a second, on the whole Amazon: 10 s, or 11 s with 600 calls and 599 sailing times.

### Bugs, worst first
Each follows the letter of a ticket, but gives an answer that no captain could use, with no warning.
Unless another is named, the chart is this one:

    channel Rio
    width 3000
    point 0 0
    point 0 2
    landing 0 0.1 A
    landing 0 0.4 B
    landing 0 0.7 C
    landing 0 1 D

**1. A boat that's late for a sailing time is given arrivals that it can't make.** This is the open
question in NOTES.md, but the error isn't just an hour or so. It grows to the whole time of the leg.

    upstream 13
    call 30 A
    leave 2027-01-07T09:00:00Z
    call 0 D

    2027-01-07T06:00:00Z 0 0.1
    2027-01-07T16:30:00Z 0 0.1
    2027-01-07T16:50:00Z 0 0.1

At 16:30 the boat is still at A, and D is 100.08 km off at 13 km/h, so the right arrival is 00:12 the next
day. The program says 16:42, which takes 500 km/h. On the next line it says 00:32.

A remaining call's time does the same:

    upstream 13
    call 0 B
    call 0 C
    leave 2027-01-07T07:00:00Z
    call 0 D

    2027-01-07T09:00:00Z 0 0.36

The boat can't leave C before it gets there, so D, 71.17 km off, is at 14:29. The program gives B at 09:21,
and D, 67 km beyond it, at 09:34.

**2. A boat that's tied up 135 m from the Manaus landing isn't at it.** The chart is examples/manaus.chart.

    upstream 15
    downstream 22
    call 30 Manaus
    leave 2027-01-07T18:00:00-04:00
    call 0 Iranduba

    2027-01-07T06:00:00-04:00 -3.1420 -60.0270
    2027-01-07T06:10:00-04:00 -3.1422 -60.0260
    2027-01-07T06:20:00-04:00 -3.1422 -60.0258
    2027-01-07T06:30:00-04:00 -3.1422 -60.0260

The 06:20 fix is 22 m from its neighbors, and 135 m along the bank from the landing. Like them, it should
give Manaus as the next landing, and Iranduba at about 21:33. But its kilometer jumps by 0.66, its next
landing is Jatuarana, 79 km off, and Iranduba is at 09:51, eight hours before the boat sails.

A boat that comes up the Negro and ties up there never makes the call. Run examples/manaus.trip, with
`2027-01-07T11:05:00-04:00 -3.1422 -60.0258` added to examples/trip.fixes, and the same place at 15:00.
The trip should be over, but the last line still has Manaus 0.76 km ahead, due at 15:03.

**3. A boat that lies exactly on a landing at a tributary's mouth never makes that call.** Add the first
block to the chart.

    channel Arm
    width 400
    flows-into Rio
    point 0 0.2
    point 0.1 0.3
    landing 0.012 0.212 Mouth

    upstream 13
    downstream 20
    call 20 Mouth
    call 0 D

    2027-01-07T06:00:00Z 0 0.12
    2027-01-07T06:20:00Z 0.012 0.17
    2027-01-07T06:40:00Z 0.012 0.212
    2027-01-07T07:00:00Z 0.012 0.212
    2027-01-07T07:20:00Z 0.012 0.25
    2027-01-07T07:50:00Z 0 0.31

The boat comes along Rio's bank, and lies for 20 minutes on the landing's own coordinates, which are in the
water of both channels. So the call is made at 06:40, and at 07:50 D is next, 76.72 km off. The program says
that Mouth is 3.22 km away while the boat is `stopped` on it. At 07:50 Mouth is still next, and D is
104.96 km off by way of it.

### For the owner to decide
These are as the tickets or the notes have them, but could hurt. Each was seen, on a straight river.
- **Shifting berth can end a round trip before it starts.** With `call 30 D` and `call 0 A`, a boat at A
  that moves 130 m and stops again drops D, and the trip's columns are dashes from then on. One stray fix
  does that too. Starting the trip with `call 0 A` avoids it.
- **Mooring 220 m past a landing loses its sailing time.** With bug 1's first trip, a boat that's `stopped`
  there at 06:40 is told D at 14:09, and not about 16:40.
- **One wild fix makes a call for good.** With that trip, a fix that's 8 km ahead, beyond A, is within the
  allowance for ten minutes. It loses A's sailing time and enters the pace, so D goes from 16:30 to 09:02.
- **Crossing the river and back counts as slow travel,** since the stretch's straight line is short. With
  a fix a minute, after 20 minutes over and back with no stop, an arrival of 08:45 is given as 12:33, and
  is hours late for ten lines. Rule 9 reads as if that couldn't happen.
- **One fix with a wrong date spoils the trip.** After one that's a day ahead, the boat stops at A and at B,
  and A stays next. If one that's a year ahead makes a call, the good fixes at that call get arrivals in 2028.
- **A restart forgets the calls made.** Started again while the boat lies at B, the program sends it back
  to A, which adds 67 km, until it stops at a later call.

## 2027-01-08, at 9cb4b81
The review above looked mostly at trips. This one looked at which way the boat is taken to have gone, by
comparing its lines with made-up voyages whose true course is known.

**Tried, with nothing else found:**
- 480 voyages on meandering rivers, 50 to 500 m wide, with fixes from 10 seconds to an hour apart.
- 1,000 voyages past, behind and halfway behind islands of many shapes, with fixes from a second to 30
  minutes apart. None was ever `no-route`. Eleven had a line or two on the wrong channel (see bug 3), and
  four that turned around had a false `stopped`.
- 300 noisy moorings around the confluence on the Manaus chart. None flickered between channels.
- Four hours of fixes, one a second, in shared water: at most 0.8 s with `--hold 600`, and 5 s with
  `--hold 3600`. On a river 6 km wide with a point every 20 m, they took 0.8 s.
- Up to 100 MB of zero bytes between two fixes, fractions of a second, and the years 0000 and 9999.

### Bugs, worst first
Each uses the default options, and every wrong line says `ok`.

**1. A boat that takes a charted cut-off between two fixes is sent around the whole bend.**

    channel Rio
    width 300
    point 0 0
    point 0 0.2
    point 0.1 0.2
    point 0.1 0.22
    point 0 0.22
    point 0 1
    landing 0.1 0.21 Bend
    landing 0 0.8 Town
    channel Furo
    width 100
    flows-into Rio
    flows-from Rio
    point 0 0.2
    point 0 0.22

    2027-01-07T06:00:00Z 0 0.12
    2027-01-07T06:30:00Z 0 0.18
    2027-01-07T07:00:00Z 0 0.24
    2027-01-07T07:30:00Z 0 0.30

The boat goes straight through Furo at a steady 13.3 km/h. At 07:00, Town is 62.27 km off, so the right
arrival is 11:40, as the next line says. The program says 08:05, which takes 58 km/h. With a trip of
`call 30 Bend` and `call 0 Town`, that line also makes the call at Bend for good, though the boat was never
within 11 km of it. With `--top-speed 30`, it says 11:40, and Bend stays next.

**2. One wild fix puts the boat behind an island for ten lines, and loses a call.**

    channel Rio
    width 1000
    point 0 0
    point 0 1
    landing 0.004 0.3 Home
    landing 0 0.8 Town
    channel Arm
    width 200
    flows-into Rio
    flows-from Rio
    point 0.004 0.2
    point 0.008 0.205
    point 0.008 0.495
    point 0.004 0.5
    landing 0.008 0.45 Backwater

    2027-01-07T06:00:00Z 0.004 0.18
    2027-01-07T06:10:00Z 0.004 0.20
    2027-01-07T06:20:00Z 0.004 0.22
    2027-01-07T06:30:00Z 0.004 0.24
    2027-01-07T06:40:00Z 0.0095 0.26
    2027-01-07T06:50:00Z 0.004 0.28
    2027-01-07T07:00:00Z 0.004 0.30
    2027-01-07T07:10:00Z 0.004 0.32

The trip is `call 0 Home` and `call 0 Town`. The boat keeps just inside Rio's bank, and the 06:40 fix is 610 m
out. README.md allows that fix to be placed, at the cost of "a wrong direction for a line". The later fixes
are in Rio's water, with 290 m of land between it and Arm's. So they should be on Rio, or if rules 2 and 3
forbid that, at least not `ok` on Arm.

At 07:00, on Home's own coordinates, the program says `ok` on Arm, with Backwater next and Home 22.40 km away.
If the fixes carry on in the same way, it stays `ok` on Arm until 08:10, and says `downstream` at 08:20. Home
is still the next call at 08:50. With a fix a minute, one such fix gave 137 lines on Arm.

**3. An exact fix in midstream is put on the other side of a meander's neck.**

    channel Rio
    width 100
    point 0 0
    point 0 0.2
    point 0.005 0.2
    point 0.02 0.19
    point 0.02 0.212
    point 0.005 0.202
    point -0.05 0.202
    point -0.05 1
    landing 0.02 0.2 Bend
    landing -0.05 0.8 Town

    2027-01-07T06:00:00Z 0 0.0852
    2027-01-07T06:30:00Z 0 0.1751
    2027-01-07T07:00:00Z 0.003 0.202
    2027-01-07T07:30:00Z -0.05 0.2389
    2027-01-07T08:00:00Z -0.05 0.3289

The boat makes a steady 20 km/h on the middle line. At 07:00 it's at km 29.47, past Bend, and Town is next, at
10:38. The program puts it across 120 m of land, at km 22.57, with Bend still 3.34 km ahead. At 07:30 it then
gives Town at 09:21.

In the generated voyages, this took a neck of 160 m or less, and fixes at least ten minutes apart. A boat in
the middle of a side channel, behind an island 100 m wide, was likewise written as `ok` on the main river.

### For the owner to decide
- **A stale first position that's sent twice loses the boat for hours.** One stale fix is given up, but two
  that are ten seconds apart both stand. With the boat 320 km away, the next 1,710 good fixes were `no-route`,
  for 4 hours and 45 minutes.
- **A wrong guess can stay `ok` far from any shared water.** A boat that started moored 160 m outside a
  river's drawn bank, and 140 m outside a side channel's, was guessed to be on the side channel. It was then
  `ok` there for two hours while it went up the river. The notes warn only of `no-route`.
- **A last line that's cut inside its longitude is a good fix.** On the Manaus chart, one that ends at `-59.4`
  is `ok`, and turns a boat that's going upstream to `downstream`.
- **A chart point with its minus sign left out is accepted.** With `point 3.050 -59.750` in the Manaus chart,
  examples/trip.fixes has just the statuses that it had, but its last three kilometers are over 2,850.
