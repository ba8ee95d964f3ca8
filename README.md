# pintable

A simulated kinetic table. Its pins show moving reliefs, and form little valleys that carry balls
to chosen places. You give it frames and destinations. It plans the routes, presses the hollows,
and shares out a bus that can update only a few rows in each tick.

Add it to a project with `stet add PATH/TO/THIS/FOLDER art/pintable`, and then:

```stet
import art/pintable { Place, Settings, Table }

// A frame has a byte for each pin, with one row after another.
fn stripes(frame: Int) -> List<u8> {
  List.filled_by(16 * 12, i => if (i % 16 + frame) % 8 < 4 { 100 } else { 160 })
}

fn main() {
  var table = Table.new(Settings { columns: 16, rows: 12, max_step: 20, rows_per_tick: 4 })
  table.play(List.filled_by(8, stripes), ticks_per_frame: 10)
  ball = table.add_ball(Place { x: 1, y: 1 })
  table.send(ball, Place { x: 14, y: 9 })

  while table.is_carrying() {
    for delivery in table.tick() { Console.print("Delivered in tick {delivery.delivered_at}") }
    // Draw table.heights() and table.balls() here, or pass table.commands() to the motors.
  }

  if table.balls()[ball].status is :blocked { Console.print("Other balls are in the way") }
}
```

| Call | What it does |
|-|-|
| `play(frames, ticks_per_frame, repeats, plays_every_frame)` | Starts an animation. Slopes that are too steep are smoothed. |
| `show(frame)` | Shows one frame, for a still relief or an animation that's made as it plays. |
| `pause()`, `resume()` | Stops the animation on its frame, and goes on from the same place. |
| `is_paused()` | Whether the animation is paused. |
| `set_wait_limit(ticks)` | Limits how long balls may keep the picture waiting. `none` clears the limit. |
| `add_ball(place)` | Presses a hollow, sets a ball in it, and returns the ball's number. |
| `send(ball, place)` | Gives a ball a destination, in place of any that it has. |
| `tick()` | Runs one tick, and returns its deliveries. |
| `heights()`, `height_at(place)` | The height map. |
| `balls()` | Each ball's place, and whether it's placing, idle, traveling, blocked or delivered. |
| `picture()` | The frame on show, the tick that took it, and the tick in which it formed, if it has. |
| `commands()` | The rows that the bus carried in the last tick, in order, with their heights. |
| `is_carrying()` | Whether any ball is still being placed or moved. |

`Settings` also has the motors' speed, the hollows' depth and the balls' pace (pintable.stet). Each
ball has first call on three or four rows, so if the animation stutters, raise `rows_per_tick` or
limit the picture's wait. NOTES.md has the finer rules.

## Keeping the picture moving
This plays a title while a ball crosses the table, and gives a cue as each frame is seen whole.

```stet
import art/pintable { Place, Settings, Table }

fn main() {
  var table = Table.new(Settings { columns: 16, rows: 12, max_step: 20, rows_per_tick: 2 })
  title = List.filled_by(3, frame => List.filled(16 * 12, u8(140 + 10 * frame)))
  table.set_wait_limit(32)
  table.play(title, ticks_per_frame: 10, repeats: false, plays_every_frame: true)
  table.send(table.add_ball(Place { x: 1, y: 1 }), Place { x: 14, y: 9 })

  for _ in 0..400 {
    table.tick()
    if table.picture() is some(picture) and picture.formed_at == table.now {
      Console.print("Frame {picture.frame}, taken in tick {picture.taken_at}, is whole in {table.now}")
    }
  }
}
```

- **The report.** A frame *forms* in the first tick that ends with every pin where the smoothed frame
  and the hollows put it. `picture()` is none on a new table, and from a `play` or `show` until one
  of its frames is taken.
- **The limit.** The picture *waits* while the frame that's due isn't on show, or hasn't formed. Once
  it has waited that many ticks, in a row or not, no ball starts a hop until a frame is taken or
  forms. The pins still need time to move after that, so a gap between frames can be longer than
  the limit.
- **No trenches.** After a frame has formed, the limit also covers the pins that a hollow has left.
  If the bus has kept a row of those waiting that long, no ball starts a hop until the frame is whole
  again. The report keeps the tick in which it first formed. With no limit, busy balls can leave a
  trench for as long as they fill the bus.
- **Playing every frame.** The next frame is only due `ticks_per_frame` after the last one formed, so
  the animation runs slow and skips nothing. With no limit, busy balls can hold it up for good.

A lower limit costs deliveries. These are for the exhibition on 256 × 256 pins (below), which takes a
limit as an argument, as in `small 64`.

| Limit | Deliveries | Longest gap between frames, in ticks |
|-|-|-|
| None | 4,166 | 16,985 |
| 256 | 3,756 | 304 |
| 64 | 1,968 | 147 |
| 16 | 1,033 | 129 |
| 1 | 761 | 131 |

## Pausing
This stops the picture for ten ticks, halfway through its second frame.

```stet
import art/pintable { Settings, Table }

fn main() {
  var table = Table.new(Settings { columns: 4, rows: 8, max_step: 24, rows_per_tick: 8 })
  frames = List.filled_by(3, frame => List.filled(4 * 8, u8(140 + 10 * frame)))
  table.play(frames, ticks_per_frame: 4)

  for _ in 0..24 {
    if table.now == 6 { table.pause() }
    if table.now == 16 { table.resume() }
    table.tick()
    if table.picture() is some(picture) and picture.taken_at == table.now {
      Console.print("Frame {picture.frame} in tick {table.now}")  // Ticks 1, 5, 19 and 23.
    }
  }
}
```

- **The frame on show stays,** even if a later one was already due, and it may form during the pause.
  If none is on show yet, the one that's due is still taken.
- **Only the animation's clock stops.** Paused ticks don't count toward any frame's time. Keep calling
  `tick`: the pins and the balls go on, and all reported times are still the table's own.
- **A new `play` or `show` ends the pause,** unless it's refused. With no animation, `pause` does nothing.
- **A limit doesn't strand the balls.** If it's holding them back and the paused frame has formed, they
  go on once the pause has lasted as long as the picture had been overdue (NOTES.md).

## Tight figures
Send a figure's balls before the same tick, to places where they wouldn't touch. If no ball that stays
put is in the way, and the table has room, then all are delivered, in any order of sends. Where
direct routes would strand one, the balls are first set aside, four pins apart, so their routes may
be longer.

**This much room is enough:** a strip right across the table, with no ball and no destination in it.
It needs 6 rows, and 4 more for each line of balls, where a line has a ball for every 4 columns.
That's about 16 pins a ball, so 256 balls on a table of 256 columns need 22 rows. A strip of columns
does as well. Either has to be at least 4 pins long. Any open space that the balls can reach is used,
so less will often do.

## Limits
- **With less room, the planner may miss a plan,** and leave a ball blocked that cleverer moves would
  have delivered. A block of 36 balls, 2 apart, can be shuffled on 32 × 32 pins, but on 24 × 24 some
  are usually left.
- **A ball may wait for good** if it would shut in one that's redirected forever, since it waits
  until that one has got past.
- **A table that doesn't fit in memory ends the program.** `too_many_pins` is only for more pins than
  a list can hold.
- **A tick has no fixed limit of time.** The slowest are those that plan many long routes (below).

## Demo and speed
`stet build demo/main.stet -o tmp/demo && tmp/demo` sends four balls across ripples, and
`tmp/demo watch` plays that in color. The benchmarks are built the same way, and gave these times on
one core of a noisy machine with AVX-512.

bench/main.stet plays waves. Routes are planned in the tick after a `send`, which makes that the
slowest. A frame is fitted to the step in the tick that first shows it, and not by `play` or `show`.

| Pins | Rows a tick | Balls | Average tick | Slowest tick |
|-|-|-|-|-|
| 64 × 64 | 8 | 4 | 0.9 µs | 40 µs |
| 256 × 256 | 32 | 16 | 4.5 µs | 0.8 ms |
| 1024 × 1024 | 128 | 64 | 47 µs | 48 ms |

bench/exhibition.stet is a long show, whose balls never rest. Most of its memory is the frames of two
animations, since the table keeps one while the caller draws the next.

| Pins | Rows a tick | Balls | Ticks | Time | With only AVX2 | Peak memory |
|-|-|-|-|-|-|-|
| 256 × 256 | 32 | 48 | 200,000 | 1.9 s | 2.1 s | 11 MB |
| 1024 × 1024 | 128 | 64 | 20,000 | 1.2 s | 1.5 s | 147 MB |

Those balls need more rows than the smaller table's bus has, so with no limit it only takes a new
frame about once in 440 ticks. The larger table takes one about once in 90.

A destination that's walled in costs a walk around its wall. So a plan's time is mostly that of the
routes it keeps, which take longer the more they cross each other's lanes. The other programs in
test/speed print these times.

| Pins | What's sent | Time |
|-|-|-|
| 1024 × 1024 | One ball by one pin, while 16 are blocked | 0.3 ms for the next tick |
| 1024 × 1024 | 256 balls at once, to a block with places 6 apart | 0.9 s for the next tick |
| 1024 × 1024 | The same, with places 2 apart | 1 s for the next tick |
| 256 × 256 | 256 balls, one in each tick, to places 6 apart | 0.3 s for the whole run |
| 256 × 256 | The same, with places 2 apart | 8.5 s for the whole run |
| 256 × 256 | A tight block of 256 by ten pins, which has to be set aside | 0.3 s for the next tick |
| 1024 × 1024 | 64 balls to a tight block in the far corner | 0.5 s for the next tick |
| 512 × 512 | 1,024 balls at once | 5 s for the whole run, and 3 ms at most for a tick after the first |
| 256 × 256 | One ball along an edge, while 256 rest on a ramp | 4 ms for the trip |
| 1024 × 1024 | 128 balls again and again, while two in a pen can't trade places | 1.3 s for 20,000 ticks, against 1 s if the two are sent out |

Three things are still slow.
- If a ball would be shut out by others that are on their way, all of their routes are found again.
  That happens 82 times in the run of 8.5 s above, in ticks of up to 140 ms. So send a figure's balls
  together.
- If balls have to make way for each other, each order that the planner tries needs its routes, since
  they decide who steps aside. Balls are only set aside after that. On 1024 × 1024 pins, taking 256
  balls from one tight block to another takes 4.7 s to plan, and taking a checkerboard of 242 from
  corner to corner takes 7.5 s.
- On a steep slope, a tight figure's hollows force each other deeper. They're all pressed again when
  a frame is taken, or when a hollow that holds them down changes. For the 256 on the ramp, such a
  tick takes up to 80 ms.

## How it works
Each module in core/ explains its part. For the picture, `relief` fits frames to the step, `press`
adds each hollow's `dent`, `pins` plans `flips` for blocks of 64 pins by the rule in `motion`, `bus`
picks the rows, `surface` joins those, and `trenches` times the pins that hollows have left. For the
balls, `reach` says whether there's a way, `route` and `planner` find the ways, `parking` sets balls
aside when those fail, `dispatcher` chooses among those, `traffic` and its `bookings` say who may
go, and `hollow` holds each ball and passes it on. A tick only works on the hollows that have changed, and the blocks that `alarms` says
may be able to move.

`scene` states where each pin goes, one pin at a time, and core/proofs/ has the other words and
lemmas that the claims use. Neither is built. `stet doc core/pins.stet --code` prints a module
without its proofs.

## What's proved, and what's tested
**Proved,** for any table and any series of calls. The claims are on `Table` and its methods in
pintable.stet. They cover the calls that return: that none panics or runs forever is only tested.

A pin's *target* is the height that it's heading for. The targets are proved to keep to the step and
to give each ball its walls. That they show the frame that `picture()` names, with hollows of the
depth that you asked for, is only tested. So the rules about frames below are proved of what
`picture()` reports, and only tested of what the pins show.

- **The step.** Neighbors never differ by more than `max_step`, at any point of a tick. Each motor may
  move at any speed and start late, but it has to finish before the next tick.
- **The allowance.** A tick has at most `rows_per_tick` commands, for different rows. Each has its
  row's new heights and moves at least one pin. No pin moves without a command, or by more than
  `max_travel` in a tick.
- **Priority.** Rows that hold a ball come first among the commands, and none that could move waits
  while a decorative row is sent. No row that could move waits while the bus has room. A row could
  move if the step and the walls let one of its pins go toward its target (core/scene.stet). That
  waiting rows take turns is only tested.
- **The walls.** Once a ball has been set down, the pins beside it stay above its own at every point
  of a tick, apart from the one that it's being tipped toward. That one has walls too.
- **The balls.** No two are ever on the same or neighboring pins, even in the middle of their hops,
  and none moves by more than one pin in a tick.
- **The report.** A frame that's been taken is reported as formed in the first tick that ends with
  every pin at its target, and no sooner. A new animation empties the report. Otherwise only a tick
  changes it.
- **The limit.** The picture's waits add up until it advances. Once they reach the limit, no ball
  starts a hop, unless the picture is paused on a frame that has formed. What happens in such a pause
  is only tested. So is which frame the picture waits for, that balls are held back for a trench,
  and that the limit holds them back at no other time.
- **Frame times.** When frames may be skipped, one is only taken during its own time. When every
  frame is played, they're taken in order from the first, each at least `ticks_per_frame` after the
  last one formed. Both count only unpaused ticks. That a frame that's due is taken at all is only
  tested.
- **The pause.** A paused picture takes no other frame. The pause lasts until a `resume`, or a `play`
  or `show` that isn't refused. That the balls go on during a pause, and the picture after it, is
  only tested.
- **Refusals.** A refused `play`, `show`, `add_ball` or `send` changes nothing. They refuse only an
  empty animation, a frame of the wrong size, an unknown ball, a place off the table, or a new ball
  that's on or beside another or the stretch that another has been cleared to roll along. Nothing is
  proved of how long that stretch is, and which `Refusal` they give is only tested.

**Checked as it runs,** with a panic: a route stays on the table and goes from a pin to its
neighbor, and a ball that was said to have a way is found a route. Whenever a pin near a ball moves,
the heights alone mustn't take that ball anywhere but the next pin of its route.

**Only tested,** on generated tables and animations: a ball rolls as soon as its next pin is lower.
Balls never deadlock, get there unless they're reported as blocked, and are delivered at the time
that's reported. With room, none of a figure is blocked. A still relief ends up shown exactly, and
frames keep time. With a limit, a waiting picture advances in the end, and the pins that a hollow
has left go back in time. NOTES.md's settled rules say where those stop.
- tests/progress.tests keeps sending and redirecting the other balls, and checks that a ball still
  arrives and a frame still appears. tests/figures.tests checks that no ball is wrongly blocked from
  a small, tight figure, and that drawn figures arrive with just the room that's asked for above.
- In the tests of whole tables' rules, tests/inspector.tests checks each tick. Its check of priority
  and walls, core/watch.tests, works pin by pin without the masks. That also runs on tables of
  several blocks and bands.
- Fitting, pressing, moving a row, telling whether there's a way, finding a route and planning each
  agree with a slow, plain version.
- test/speed.sh runs the programs in test/speed, which fail if planning or a show is too slow, or if
  a large, tight figure is stranded.
- test/exhibition.sh checks the exhibition's checksums, and its gaps and deliveries with a limit of 64.
- tests/plain has a plain version of the whole package too, and under random calls the two give the
  same commands, heights, balls, deliveries, pictures and pauses. For a longer search, build
  test/plain.stet and give it a number of rounds, such as 500.
