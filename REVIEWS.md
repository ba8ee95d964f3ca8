# Reviews

## 2027-01-09, at 5b45d28
Two bugs. Unless it says otherwise, a table below is square, with `max_step` 24, `rows_per_tick` an
eighth of its rows, the other settings at their defaults, and nothing playing. Division rounds down.
Times are from `stet build`.

### 1. A tight figure strands balls on a table that's nearly empty
**Input.** On 1024 × 1024 pins (or 256 × 256), for i from 0 to 35, add ball i at
(100 + 2 × (i mod 6), 100 + 2 × (i / 6)). Send each, from ball 0 up, to its place plus (1, 1). Tick
until nothing is carried.

**Right answer.** All 36 are delivered. With the same sends from ball 35 down, they are, by tick 30.
README.md and NOTES.md only let the planner miss a plan "on a narrow or crowded table", and this one
has 36 balls on a million pins.

**What it did.** It stopped in tick 774, with ball 33 blocked at (106, 108). Larger figures lose more:
- On 256 × 256, a block of 16 × 16 that's laid out and sent in the same way, by (10, 0), leaves 55 of
  its 256 balls blocked. Sent from the last ball down, all are delivered by tick 132.
- On 1024 × 1024, add ball i at (4 × (i mod 8), 4 × (i / 8)) for i from 0 to 63, and send it to
  (1009 + 2 × (i mod 8), 1009 + 2 × (i / 8)), in the far corner. Seven are blocked. If ball i is
  given the place of ball 63 − i, none is.

If the owner means "crowded" to cover a tight figure on an open table, then it's README.md's Limits
that is wrong, and it should say that the order of the sends matters.

### 2. With many balls, ticks that plan nothing take minutes in all
**Input.** On 512 × 512 pins, for i from 0 to 1023, add ball i at (4 × (i mod 32), 4 × (i / 32)), and
send it to (256 + 6 × (i mod 32), 256 + 6 × (i / 32)). Make no more calls, and tick until nothing is
carried.

**Right answer.** A run of seconds. README.md says that the slowest ticks are those that plan, and
names two things that are still slow, both in planning. Here nothing is planned after tick 1, which
takes 1.2 s. And 1,024 balls that are sent between random places on 1024 × 1024 pins take 3 s in
all, with no later tick over 4 ms.

**What it did.** All were delivered, in 11,039 ticks, but that took 130 s. The first 1,000 ticks took
114 s, and up to 0.3 s each, so a live show would crawl. The last 9,000 took under 2 s together.

| Balls, laid out in the same way | Whole run | Slowest tick after the first |
|-|-|-|
| 16 × 16 | 1.9 s | 4 ms |
| 24 × 24 | 18 s | 50 ms |
| 32 × 32 | 130 s | 320 ms |

### Known gaps, for the owner to decide
- **A redirected ball can go a long way before it obeys.** NOTES.md says that it first finishes a
  stretch that's "usually one pin", and README.md doesn't mention it. On 256 × 256 pins, for i from 0
  to 47, add ball i at (4 × (i mod 16), 4 × (i / 16)), and send it to (128 + 6 × (k mod 16),
  128 + 6 × (k / 16)), where k is (37 × i) mod 256. After tick 100, stop them all by sending each to
  where it is. Ball 45 goes 64 pins away before it comes back, and the table isn't quiet until tick
  1,122. With 256 balls on 1024 × 1024 pins, and 512 in place of 128, one goes 343 pins away.
- **The step only holds if every motor finishes within its tick.** A flat frame of 255 takes the pins
  from 128 to 152 and then 176, so a motor that's a whole tick behind would be 48 from its neighbor.
  That matters to a caller who passes `commands()` to real motors.
- **README.md's case on 20 × 3 pins** does leave its second ball blocked, as it says.

### What else was tried, and found right
- 60,000 generated tables of up to 70 × 70 pins, with settings at their extremes and random calls,
  against checks written from NOTES.md. They covered which frame is taken and when, pauses, each
  delivery, that no blocked ball has a way left, and that a still frame forms exactly. None panicked.
- 110,000 seeds of small shows whose balls shuttle or are steered for good, half with a limit and
  repeated pauses. No ball starved, and no picture froze. A few tries by hand at a ball that "may
  wait for good" didn't make one wait either.
- NOTES.md's open question, on two small tables with pauses of up to 1,000 ticks. The pauses made
  neither the gaps between frames, in unpaused ticks, nor the balls' waits much longer.
- Tables of 70,000 × 5 and 5 × 70,000 pins, convoys, reversed rows, and 256 balls sent to one pin.
- README.md's three examples, from a new project that added the package.
