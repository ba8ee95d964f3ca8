# pintable

A simulated kinetic table. Its pins show moving reliefs, and form little valleys that carry balls
to chosen places. You give it frames and destinations. It plans the routes, presses the hollows,
and shares out a bus that can update only a few rows in each tick.

Add it to a project with `stet add PATH/TO/THIS/FOLDER art/pintable`, and then:

```stet
import art/pintable { Place, Settings, Table }

// A frame has a byte for each pin, with one row after another.
fn stripes(frame: Int) -> List<u8> {
  List.filled_by(16 * 12, i => if (i % 16 + frame) % 8 < 4 { 100 } else { 160 })
}

fn main() {
  var table = Table.new(Settings { columns: 16, rows: 12, max_step: 20, rows_per_tick: 4 })
  table.play(List.filled_by(8, stripes), ticks_per_frame: 10)
  ball = table.add_ball(Place { x: 1, y: 1 })
  table.send(ball, Place { x: 14, y: 9 })

  while table.is_carrying() {
    for delivery in table.tick() { Console.print("Delivered in tick {delivery.delivered_at}") }
    // Draw table.heights() and table.balls() here, or pass table.commands() to the motors.
  }

  if table.balls()[ball].status is :blocked { Console.print("Other balls are in the way") }
}
```

| Call | What it does |
|-|-|
| `play(frames, ticks_per_frame, repeats)` | Starts an animation. Slopes that are too steep are smoothed. |
| `show(frame)` | Shows one frame, for a still relief or an animation that's made as it plays. |
| `add_ball(place)` | Presses a hollow, sets a ball in it, and returns the ball's number. |
| `send(ball, place)` | Gives a ball a destination, in place of any that it has. |
| `tick()` | Runs one tick, and returns its deliveries. |
| `heights()`, `height_at(place)` | The height map. |
| `balls()` | Each ball's place, and whether it's placing, idle, traveling, blocked or delivered. |
| `commands()` | The rows that the bus carried in the last tick, in order, with their heights. |
| `is_carrying()` | Whether any ball is still being placed or moved. |

`Settings` also has the motors' speed, the hollows' depth and the balls' pace (pintable.stet). Each
ball has first call on three or four rows, so if the animation stutters, raise `rows_per_tick` or
`ticks_per_pin`. NOTES.md has the finer rules.

## Demo and speed
`stet build demo/main.stet -o tmp/demo && tmp/demo` sends four balls across ripples, and
`tmp/demo watch` plays that in color. The benchmarks are built the same way, and gave these times on
one core with AVX-512.

bench/main.stet plays waves. Routes are planned in the tick after a `send`, which makes that the
slowest. A frame is fitted to the step in the tick that first shows it, and not by `play` or `show`.

| Pins | Rows a tick | Balls | Average tick | Slowest tick |
|-|-|-|-|-|
| 64 × 64 | 8 | 4 | 0.6 µs | 20 µs |
| 256 × 256 | 32 | 16 | 3 µs | 0.5 ms |
| 1024 × 1024 | 128 | 64 | 28 µs | 28 ms |

bench/exhibition.stet is a long show, whose balls never rest. Most of its memory is the frames of two
animations, since the table keeps one while the caller draws the next.

| Pins | Rows a tick | Balls | Ticks | Time | With only AVX2 | Peak memory |
|-|-|-|-|-|-|-|
| 256 × 256 | 32 | 48 | 200,000 | 0.9 s | 1.0 s | 11 MB |
| 1024 × 1024 | 128 | 64 | 20,000 | 0.6 s | 0.9 s | 147 MB |

Those balls need more rows than the smaller table's bus has, so its animation never gets past the
first frame. The larger table takes a new frame about once in 90 ticks.

## How it works
Each module in core/ explains its part. For the picture, `relief` fits frames to the step, `press`
adds each hollow's `dent`, `pins` moves blocks of 64 pins by the rule in `motion`, `bus` picks the
rows, and `surface` joins those. For the balls, `route` and `planner` find the ways, `traffic` and
its `bookings` say who may go, and `hollow` holds each ball and passes it on. A tick only works on
the hollows that have changed, and the blocks that may be able to move.

## What's proved, and what's tested
**Proved**
- A tick never has more commands than `rows_per_tick`.
- In the bus's masks, only dirty rows are sent, no decorative row has a turn in a tick that leaves a
  holding row waiting, and no row is left waiting while there's room. That the right rows are marked
  as dirty, awake and holding, that none loses its turn, and that the commands follow the masks with
  the holding rows first, is only tested.
- The rule that moves a pin keeps two neighbors within the step at every point of their moves, if
  they and their targets start within it. The rule that guards a wall likewise keeps it above the
  ball's pin. That the targets are sound, and that whole rows follow these rules, is only tested.

**Checked whenever a pin near a ball moves:** a ball rolls by the pins' heights alone, and the
package panics if that could ever take it anywhere but the next pin of its route.

**Only tested,** on generated tables and animations: balls keep apart, never deadlock, and are
delivered at the time that's reported. The commands alone reproduce the height map, and a still
relief ends up shown exactly. Fitting, pressing, moving a row and finding a route each agree with a
slow, plain version. tests/plain has a plain version of the whole package too, and under random calls
the two give the same commands, heights, balls and deliveries. For a longer search, build
test/plain.stet and give it a number of rounds, such as 500.
