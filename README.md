# pintable

pintable is a Stet package that simulates a kinetic table, whose surface is a grid of motorized pins.
The pins show moving reliefs, and form little hollows that carry balls to chosen places. You give it
an animation's frames and the balls' destinations. It plans the routes, and shares out a bus that can
update only a few rows of pins in each tick. After each tick, you can read the pins' heights, the
balls' places and deliveries, and the commands for the motors.

## Running a table
In your own project, add the package with `stet add PATH/TO/THIS/FOLDER art/pintable`. Then save this
program as src/main.stet, and start it with `stet run src/main.stet`. It carries one ball across
moving stripes.

```stet
import art/pintable { Place, Settings, Table }

// A frame has a byte for each pin, with one row after another.
fn stripes(frame: Int) -> List<u8> {
  List.filled_by(16 * 12, i => if (i % 16 + frame) % 8 < 4 { 100 } else { 160 })
}

fn main() {
  var table = Table.new(Settings { columns: 16, rows: 12, max_step: 20, rows_per_tick: 4 })
  table.play(List.filled_by(8, stripes), ticks_per_frame: 10)
  ball = table.add_ball(Place { x: 1, y: 1 })
  table.send(ball, Place { x: 14, y: 9 })

  while table.is_carrying() {
    for delivery in table.tick() {
      Place { x, y } = delivery.place
      Console.print("Ball {delivery.ball} reached ({x}, {y}) in tick {delivery.delivered_at}")
    }

    // Draw table.heights() and table.balls() here, or pass table.commands() to the motors.
  }

  if table.balls()[ball].status is :blocked { Console.print("Other balls are in the way") }
}
```

It prints this:

```text
Ball 0 reached (14, 9) in tick 176
```

To see a table, run `stet build demo/main.stet -o tmp/demo && tmp/demo` in this folder. The demo sends
four balls across ripples, and `tmp/demo watch` plays that in color.

## What's proved, and what's tested
**These rules are proved,** for any table and any series of calls. The claims are on `Table` and its
methods in pintable.stet. They cover the calls that return. That none panics or runs forever is only
tested. Later sections explain the report, the limit and the pause.

A pin's *target* is the height that it's heading for. The targets are proved to keep to the step and
to give each ball its walls. That they show the frame that `picture()` names, with hollows of the
depth that you asked for, is only tested. So the rules about frames below are proved of what
`picture()` reports, and only tested of what the pins show.

- **The step.** Neighbors never differ by more than `max_step`, at any point of a tick. Each motor may
  move at any speed and start late, but it has to finish before the next tick.
- **The allowance.** A tick has at most `rows_per_tick` commands, for different rows. Each has its
  row's new heights and moves at least one pin. No pin moves without a command, or by more than
  `max_travel` in a tick.
- **Priority.** Rows that hold a ball come first among the commands, and none that could move waits
  while a decorative row is sent. No row that could move waits while the bus has room. A row could
  move if the step and the walls let one of its pins go toward its target (core/scene.stet). That
  waiting rows take turns is only tested.
- **The walls.** Once a ball has been set down, the pins beside it stay above its own at every point
  of a tick, apart from the one that it's being tipped toward. That one has walls too.
- **The balls.** No two are ever on the same or neighboring pins, even in the middle of their hops,
  and none moves by more than one pin in a tick.
- **The report.** A frame that's been taken is reported as formed in the first tick that ends with
  every pin at its target, and no sooner. A new animation empties the report. Otherwise only a tick
  changes it.
- **The limit.** The picture's waits add up until it advances. Once they reach the limit, no ball
  starts a hop, unless the picture is paused on a frame that has formed. What happens in such a pause
  is only tested. So is which frame the picture waits for, that balls are held back for a trench,
  and that the limit holds them back at no other time.
- **Frame times.** When frames may be skipped, one is only taken during its own time. When every
  frame is played, they're taken in order from the first, each at least `ticks_per_frame` after the
  last one formed. Both count only unpaused ticks. That a frame that's due is taken at all is only
  tested.
- **The pause.** A paused picture takes no other frame. The pause lasts until a `resume`, or a `play`
  or `show` that isn't refused. That the balls go on during a pause, and the picture after it, is
  only tested.
- **Refusals.** A refused `play`, `show`, `add_ball` or `send` changes nothing. They refuse only an
  empty animation, a frame of the wrong size, an unknown ball, a place off the table, or a new ball
  that's on or beside another or the stretch that another has been cleared to roll along. Nothing is
  proved of how long that stretch is, and which `Refusal` they give is only tested.

**These rules are checked as it runs,** and it panics if one is broken. A route stays on the table and
goes from a pin to its neighbor, and a ball that was said to have a way is found a route. Whenever a
pin near a ball moves, the heights alone mustn't take that ball anywhere but its route's next pin.

**These rules are only tested,** on generated tables and animations. Limits, below, says where they
stop.
- A ball rolls as soon as its next pin is lower. Balls never deadlock, get there unless they're
  reported as blocked, and are delivered at the time that's reported. With room, none of a figure is
  blocked.
- A still relief ends up shown exactly, and frames keep time.
- With a limit, a waiting picture advances in the end, and the pins that a hollow has left go back in
  time.
- Under random calls, the package gives the same answers as a slow, plain version of it.
- Planning and shows keep to limits of time, with crowds, tight figures, slopes and fenced-in balls.

## The calls
| Call | What it does |
|-|-|
| `play(frames, ticks_per_frame, repeats, plays_every_frame)` | Starts an animation. Slopes that are too steep are smoothed. |
| `show(frame)` | Shows one frame, for a still relief or an animation that's made as it plays. |
| `pause()`, `resume()` | Stops the animation on its frame, and goes on from the same place. |
| `is_paused()` | Whether the animation is paused. |
| `set_wait_limit(ticks)` | Limits how long balls may keep the picture waiting. `none` clears the limit. |
| `add_ball(place)` | Presses a hollow, sets a ball in it, and returns the ball's number. |
| `send(ball, place)` | Gives a ball a destination, in place of any that it has. |
| `tick()` | Runs one tick, and returns its deliveries. |
| `heights()`, `height_at(place)` | The height map. |
| `balls()` | Each ball's place, and whether it's placing, idle, traveling, blocked or delivered. |
| `picture()` | The frame on show, the tick that took it, and the tick in which it formed, if it has. |
| `commands()` | The rows that the bus carried in the last tick, in order, with their heights. |
| `is_carrying()` | Whether any ball is still being placed or moved. |

`Settings` also has the motors' speed, the hollows' depth and the balls' pace, which pintable.stet
explains. Each ball has first call on three or four rows, so if the animation stutters, raise
`rows_per_tick` or limit the picture's wait. NOTES.md has the finer rules.

## Keeping the picture moving
Balls come first on the bus, so an animation skips the frames that there's no time for. While they
use all of it, even a still relief waits, unless you set a limit.

This plays a title while a ball crosses the table, and gives a cue as each frame is seen whole.

```stet
import art/pintable { Place, Settings, Table }

fn main() {
  var table = Table.new(Settings { columns: 16, rows: 12, max_step: 20, rows_per_tick: 2 })
  title = List.filled_by(3, frame => List.filled(16 * 12, u8(140 + 10 * frame)))
  table.set_wait_limit(32)
  table.play(title, ticks_per_frame: 10, repeats: false, plays_every_frame: true)
  table.send(table.add_ball(Place { x: 1, y: 1 }), Place { x: 14, y: 9 })

  for _ in 0..400 {
    table.tick()
    if table.picture() is some(picture) and picture.formed_at == table.now {
      Console.print("Frame {picture.frame}, taken in tick {picture.taken_at}, is whole in {table.now}")
    }
  }
}
```
```text
Frame 0, taken in tick 1, is whole in 6
Frame 1, taken in tick 16, is whole in 32
Frame 2, taken in tick 42, is whole in 53
```

- **The report.** A frame *forms* in the first tick that ends with every pin where the smoothed frame
  and the hollows put it. `picture()` is none on a new table, and from a `play` or `show` until one
  of its frames is taken.
- **The limit.** The picture *waits* while the frame that's due isn't on show, or hasn't formed. Once
  it has waited that many ticks, in a row or not, no ball starts a hop until a frame is taken or
  forms. Hops that are under way finish, and new balls are still placed. The pins need time to move
  after that, so a gap between frames can be longer than the limit.
- **No trenches.** After a frame has formed, the limit also covers the pins that a hollow has left.
  If the bus has kept a row of those waiting that long, no ball starts a hop until the frame is whole
  again. The report keeps the tick in which it first formed. With no limit, busy balls can leave a
  trench for as long as they fill the bus.
- **Playing every frame.** The next frame is only due `ticks_per_frame` after the last one formed, so
  the animation runs slow and skips nothing. With no limit, busy balls can hold it up for good.

A lower limit costs deliveries. These figures are from bench/exhibition.stet on 256 × 256 pins. It
takes a limit as an argument, as in `small 64`.

| Limit | Deliveries | Longest gap between frames, in ticks |
|-|-|-|
| None | 4,166 | 16,985 |
| 256 | 3,756 | 304 |
| 64 | 1,968 | 147 |
| 16 | 1,033 | 129 |
| 1 | 761 | 131 |

## Pausing
This stops the picture for ten ticks, halfway through its second frame.

```stet
import art/pintable { Settings, Table }

fn main() {
  var table = Table.new(Settings { columns: 4, rows: 8, max_step: 24, rows_per_tick: 8 })
  frames = List.filled_by(3, frame => List.filled(4 * 8, u8(140 + 10 * frame)))
  table.play(frames, ticks_per_frame: 4)

  for _ in 0..24 {
    if table.now == 6 { table.pause() }
    if table.now == 16 { table.resume() }
    table.tick()
    if table.picture() is some(picture) and picture.taken_at == table.now {
      Console.print("Frame {picture.frame} in tick {table.now}")
    }
  }
}
```
```text
Frame 0 in tick 1
Frame 1 in tick 5
Frame 2 in tick 19
Frame 0 in tick 23
```

- **The frame on show stays,** even if a later one was already due, and it may form during the pause.
  If none is on show yet, the one that was due at the pause is still taken.
- **Only the animation's clock stops.** Paused ticks don't count toward any frame's time. Keep calling
  `tick`: the pins and the balls go on, and all reported times are still the table's own.
- **A new `play` or `show` ends the pause,** unless it's refused. With no animation, `pause` does nothing.
- **A limit doesn't strand the balls.** If it's holding them back and the paused frame has formed, they
  go on once the pause has lasted as long as the picture had been overdue (NOTES.md).

## Tight figures
Send a figure's balls before the same tick, to places where they wouldn't touch. If no ball that stays
put is in the way, and the table has room, then all are delivered, in any order of sends. Where
direct routes would strand one, the balls are first set aside, four pins apart.

**Setting balls aside costs ticks.** A tight block of 256 that's shifted by ten pins takes 2,370
ticks if its first ball is sent first. If its last ball is sent first, none has to be set aside, and
it takes 132.

**This much room is enough:** a strip right across the table, with no ball and no destination in it.
It needs 6 rows, and 4 more for each line of balls, where a line has a ball for every 4 columns.
That's about 16 pins a ball, so 256 balls on a table of 256 columns need 22 rows. A strip of columns
does as well. Either has to be at least 4 pins long. Any open space that the balls can reach is used,
so less will often do.

## Limits
- **Real motors must each finish within the tick.** If you pass the commands on to motors, let them
  all finish before you pass on the next tick's, or the step may not hold.
- **A redirected ball first finishes the stretch that it's been cleared for.** That's usually one pin,
  but in a crowd it can be long. In one test, with 48 balls on 256 × 256 pins, a ball that's sent to
  where it is gets 64 pins away before it comes back.
- **With less room, the planner may miss a plan,** and leave a ball blocked that cleverer moves would
  have delivered. A block of 36 balls, 2 apart, can be shuffled on 32 × 32 pins, but on 24 × 24 some
  are usually left.
- **A ball may wait for good** if it would shut in one that's redirected forever, since it waits
  until that one has got past.
- **A table that doesn't fit in memory ends the program.** `too_many_pins` is only for more pins than
  a list can hold.
- **A tick has no fixed limit of time.** The slowest are those that plan many long routes (below).

## Speed
These times are from `stet build`, on one core of a noisy machine with AVX-512. Routes are planned in
the tick after a `send`, so that tick is the slowest.

| Pins | Balls | What they do | Time |
|-|-|-|-|
| 256 × 256 | 16 | They keep crossing waves. | A tick takes 4.5 µs on average, and 0.8 ms at most. |
| 1024 × 1024 | 64 | They keep crossing waves. | A tick takes 47 µs on average, and 48 ms at most. |
| 1024 × 1024 | 256 | They're sent to a block at once. | The next tick takes 1 s. |
| 512 × 512 | 1,024 | They're sent at once. | The run takes 5 s, and each tick after the first 3 ms at most. |

Three things are still slow.
- If a ball would be shut out by others that are on their way, all of their routes are found again.
  Sending 256 balls to a tight block on 256 × 256 pins, one in each tick, takes 8.5 s in all, in
  ticks of up to 140 ms. So send a figure's balls together.
- If balls have to make way for each other, each order that the planner tries needs its routes, since
  they decide who steps aside. Balls are only set aside after that. On 1024 × 1024 pins, taking 256
  balls from one tight block to another takes 4.7 s to plan, or 9 s if they're shuffled and the blocks
  are in opposite corners. Taking a checkerboard of 242 from corner to corner takes 7.5 s.
- On a steep slope, a tight figure's hollows force each other deeper. They're all pressed again when
  a frame is taken, or when a hollow that holds them down changes. With 256 balls on a ramp, such a
  tick takes up to 80 ms.

## Working on the package
| Where | What it holds |
|-|-|
| pintable.stet | It has the calls, and the rules that are claimed of them. `stet prove` proves those. |
| core/ | It has the private modules, with their own tests beside them. |
| tests/ | It has the tests of whole tables, which `stet test` runs, and their helpers. tests/plain is the slow, plain version. |
| test/ | It has the scripts that need a built program, which only `stet test --scripts` runs. |
| speed/ | Its programs fail if planning or a show is too slow. test/speed.sh runs them all. |
| bench/ | Its programs only measure. Build them with `stet build`. test/exhibition.sh checks the exhibition's answers. |

For a longer comparison with the plain version, build test/plain.stet and give it a number of rounds,
such as 500.

Each module in core/ explains its part.
- **The picture.** `animation` says which frame is due, `relief` fits it to the step, and `press` adds
  each hollow's `dent`. `pins` plans `flips` for blocks of 64 pins by the rule in `motion`, `bus` picks
  the rows, and `surface` joins those. A tick only works on the hollows that have changed, and the
  blocks that `alarms` says may be able to move.
- **The routes.** `reach` says whether there's a way, `route` and `planner` find the ways, and
  `parking` sets balls aside when those fail. `dispatcher` decides which of them to use.
- **The hops.** `traffic` and its `bookings` say who may go, `errands` starts and finishes the hops,
  and `hollow` holds each ball and passes it on. `brakes` holds every hop back for a late ball, a
  waiting picture or one of the `trenches`.

`scene` states where each pin goes, one pin at a time, and core/proofs/ has the other words and
lemmas that the claims use. Neither is built. `stet doc core/pins.stet --code` prints a module
without its proofs.
