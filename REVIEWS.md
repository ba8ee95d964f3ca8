# Reviews

## 2027-01-09, at 5b45d28
Two bugs. Unless it says otherwise, a table below is square, with `max_step` 24, `rows_per_tick` an
eighth of its rows, the other settings at their defaults, and nothing playing. Division rounds down.
Times are from `stet build`.

### 1. A tight figure strands balls on a table that's nearly empty
**Input.** On 1024 × 1024 pins (or 256 × 256), for i from 0 to 35, add ball i at
(100 + 2 × (i mod 6), 100 + 2 × (i / 6)). Send each, from ball 0 up, to its place plus (1, 1). Tick
until nothing is carried.

**Right answer.** All 36 are delivered. With the same sends from ball 35 down, they are, by tick 30.
README.md and NOTES.md only let the planner miss a plan "on a narrow or crowded table", and this one
has 36 balls on a million pins.

**What it did.** It stopped in tick 774, with ball 33 blocked at (106, 108). Larger figures lose more:
- On 256 × 256, a block of 16 × 16 that's laid out and sent in the same way, by (10, 0), leaves 55 of
  its 256 balls blocked. Sent from the last ball down, all are delivered by tick 132.
- On 1024 × 1024, add ball i at (4 × (i mod 8), 4 × (i / 8)) for i from 0 to 63, and send it to
  (1009 + 2 × (i mod 8), 1009 + 2 × (i / 8)), in the far corner. Seven are blocked. If ball i is
  given the place of ball 63 − i, none is.

If the owner means "crowded" to cover a tight figure on an open table, then it's README.md's Limits
that is wrong, and it should say that the order of the sends matters.

### 2. With many balls, ticks that plan nothing take minutes in all
**Input.** On 512 × 512 pins, for i from 0 to 1023, add ball i at (4 × (i mod 32), 4 × (i / 32)), and
send it to (256 + 6 × (i mod 32), 256 + 6 × (i / 32)). Make no more calls, and tick until nothing is
carried.

**Right answer.** A run of seconds. README.md says that the slowest ticks are those that plan, and
names two things that are still slow, both in planning. Here nothing is planned after tick 1, which
takes 1.2 s. And 1,024 balls that are sent between random places on 1024 × 1024 pins take 3 s in
all, with no later tick over 4 ms.

**What it did.** All were delivered, in 11,039 ticks, but that took 130 s. The first 1,000 ticks took
114 s, and up to 0.3 s each, so a live show would crawl. The last 9,000 took under 2 s together.

| Balls, laid out in the same way | Whole run | Slowest tick after the first |
|-|-|-|
| 16 × 16 | 1.9 s | 4 ms |
| 24 × 24 | 18 s | 50 ms |
| 32 × 32 | 130 s | 320 ms |

### Known gaps, for the owner to decide
- **A redirected ball can go a long way before it obeys.** NOTES.md says that it first finishes a
  stretch that's "usually one pin", and README.md doesn't mention it. On 256 × 256 pins, for i from 0
  to 47, add ball i at (4 × (i mod 16), 4 × (i / 16)), and send it to (128 + 6 × (k mod 16),
  128 + 6 × (k / 16)), where k is (37 × i) mod 256. After tick 100, stop them all by sending each to
  where it is. Ball 45 goes 64 pins away before it comes back, and the table isn't quiet until tick
  1,122. With 256 balls on 1024 × 1024 pins, and 512 in place of 128, one goes 343 pins away.
- **The step only holds if every motor finishes within its tick.** A flat frame of 255 takes the pins
  from 128 to 152 and then 176, so a motor that's a whole tick behind would be 48 from its neighbor.
  That matters to a caller who passes `commands()` to real motors.
- **README.md's case on 20 × 3 pins** does leave its second ball blocked, as it says.

### What else was tried, and found right
- 60,000 generated tables of up to 70 × 70 pins, with settings at their extremes and random calls,
  against checks written from NOTES.md. They covered which frame is taken and when, pauses, each
  delivery, that no blocked ball has a way left, and that a still frame forms exactly. None panicked.
- 110,000 seeds of small shows whose balls shuttle or are steered for good, half with a limit and
  repeated pauses. No ball starved, and no picture froze. A few tries by hand at a ball that "may
  wait for good" didn't make one wait either.
- NOTES.md's open question, on two small tables with pauses of up to 1,000 ticks. The pauses made
  neither the gaps between frames, in unpaused ticks, nor the balls' waits much longer.
- Tables of 70,000 × 5 and 5 × 70,000 pins, convoys, reversed rows, and 256 balls sent to one pin.
- README.md's three examples, from a new project that added the package.

## 2027-01-09, second review, at 3ee40de
Three new bugs. The code hasn't changed since the review above, so its two still stand. The same
defaults apply, and everything was run from a new project that added the package.

### 1. A ball leaves a trench in a still relief for good, even with a limit
**Input.** On 32 × 32 pins, with `max_step` 40, `hollow_depth` 70 (both as in the demo) and 4 rows a
tick, set a limit of 32 and show a flat frame of 140. For i from 0 to 3, add a ball at (0, 4 × i + 1),
and send it to the other end of its row, at first and after each of its deliveries. Before tick 1,
also add a ball at (20, 31), and send it to (20, 19). It's delivered in tick 138.

**Right answer.** The pins that it passed go back to 140. Rule 6 in NOTES.md says that if the picture's
wait has a limit, a still relief ends up shown as it was given, apart from hollows and steep slopes.

**What it did.** The nine pins from (20, 21) to (20, 29) stand at 111 in tick 1,000, and still do in
tick 1,000,000, while `picture()` says that the frame formed in tick 44. With a limit of 1, the trench
runs on to the table's edge. It goes away if the four balls stop, or if the frame is shown again.

It isn't a rare setting. On 128 × 128 pins, with 4 to 24 such balls and 4 to 16 rows a tick, 76 of 225
shows had a trench after 20,000 ticks. Some had the default depth, with `max_step` 12.

### 2. Two balls that can't trade places make a whole show a hundred times slower
**Input.** On 1024 × 1024 pins, add balls at (1, 2) and (3, 1), which fence off the corner. Add two more
inside, at (0, 0) and (2, 0), send each to the other's place, and tick until both are blocked, as they
should be. Then, for i from 0 to 127, add a ball at (20 + 4 × (i mod 16), 20 + 4 × (i / 16)) and send it
off, and send each again when it's delivered. The kth of those sends, from k = 1, is to
(20 + (389 × k) mod 997, 20 + (607 × k) mod 991). Run 20,000 ticks.

**Right answer.** A run of about a second. That's what it takes if the same two are blocked by being
sent out of the corner, to (9, 9) and (12, 12), and the deliveries are the same, tick for tick.
README.md gives under a millisecond for a send while 16 balls are blocked. Its two slow cases are
about balls that are in each other's way, and these two never move, or come near any other's route.

**What it did.** It took 135 s, and single ticks froze it for up to 1.7 s, all through the show.

| Balls in the show | The two are sent out | The two are to trade places | Slowest tick after the first 20 |
|-|-|-|-|
| 64 | 0.5 s | 42 s | 6 ms, against 0.5 s |
| 128 | 1.1 s | 135 s | 5 ms, against 1.7 s |

### 3. A figure that rests on a slope slows the ticks while any other ball moves
**Input.** On 256 × 256 pins, with `max_step` 8, for i from 0 to 255, add a ball at
(112 + 2 × (i mod 16), 112 + 2 × (i / 16)), and never send it. Add one more at (0, 0). Show the ramp
whose height at (x, y) is 128 + 8 × (256 − x − y), kept within 0 to 255. Tick until it has formed and
nothing is carried. Then send the last ball to (255, 0), and tick until it's delivered.

**Right answer.** Well under a second. One ball rolls along the top edge, over 100 rows from the
figure, and the figure and the relief keep still. On a flat frame the same trip takes 4 ms.

**What it did.** The trip's 2,037 ticks took 78 s, and up to 0.19 s each. It isn't the earlier review's
second bug, which needs many balls on their way. These are the trip's times with one or two changes:

| Change | Time |
|-|-|
| The frame is 220 where x + y < 256, and 60 elsewhere | 43 s |
| The same, with `max_step` 24 | 0.5 s |
| The frame is 60 where x < 128, and 220 elsewhere | 13 s |
| The figure is 8 × 8, from (120, 120) | 6.7 s |

### Known gaps, for the owner to decide
- **The planner can miss a plan for three balls on an empty table.** This is a much smaller input for
  the earlier review's first bug. On 1024 × 1024 pins (or 32 × 32), add balls at (0, 0), (1, 1) and
  (2, 2), and send them to (2, 2), (0, 0) and (1, 1) before tick 1. Five of the six orders of those
  sends leave a ball blocked. Sent in the order 1, 2, 0, all are delivered by tick 68.

### What else was tried, and found right
- Groups of 2 to 12 balls, rearranged at random within a few pins, in a corner, at an edge and in the
  open, with 50,000 seeds for each of 12 shapes. Only the case above left a ball blocked.
- 540 tables against the plain version, in shapes that test/plain.stet lacks: up to 200 balls packed
  on a small table, rows of 4,097, 8,300 and 66,000 pins, and 66,000 rows. No answer differed.
- Balls that are blocked in other ways, by a fence, in a dead end or at two pockets with one mouth,
  don't slow a long show.
- The largest Int for the allowance, the pace, a frame's ticks and the limit, and extreme places and
  ball numbers.
- README.md's table of limits, the exhibition's two checksums and the demo's four deliveries. A caller
  also builds for aarch64, though that build wasn't run.
