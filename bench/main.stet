// Times tables of several sizes, each with moving waves and with balls that are sent on as soon as
// they arrive.
import math { tau }
import pintable { Place, Settings, Table }
import random

const frame_count = 32
const tick_count = 5000

fn waves(side: Int, frame: Int) -> List<u8> {
  List.filled_by(side * side, i => {
    phase = F64(i % side + i / side) / 40.0 + F64(frame) / F64(frame_count)
    u8((128.0 + 100.0 * (tau * phase).sin()).to_int_clamped(0, 255))
  })
}

// Each ball's places are on rows of its own, so that none is blocked for good.
fn random_place(side: Int, ball: Int, ball_count: Int, edit rng: random.Rng) -> Place {
  band = rng.below(side / 2 / ball_count)
  Place { x: rng.below(side), y: 2 * (band * ball_count + ball) }
}

fn measure(side: Int, rows_per_tick: Int, ball_count: Int) {
  var table = Table.new(Settings { columns: side, rows: side, max_step: 24, rows_per_tick })
  var rng = random.new(1), rows_sent = 0, delivered = 0
  frames = List.filled_by(frame_count, frame => waves(side, frame))

  start = Clock.monotonic()
  table.play(frames, 4)
  for ball in 0..ball_count {
    _ = table.add_ball(random_place(side, ball, ball_count, edit rng))
    table.send(ball, random_place(side, ball, ball_count, edit rng))
  }

  var slowest = 0s
  for _ in 0..tick_count {
    tick_start = Clock.monotonic()
    for delivery in table.tick() {
      table.send(delivery.ball, random_place(side, delivery.ball, ball_count, edit rng))
      delivered += 1
    }

    rows_sent += table.commands().size
    slowest = max(slowest, Clock.monotonic() - tick_start)
  }

  per_tick = F64((Clock.monotonic() - start).micros()) / F64(tick_count)
  Console.print("{side} x {side} pins, {rows_per_tick} rows a tick, {ball_count} balls")
  Console.print("  {per_tick.to_fixed(1)} us a tick, and {slowest.micros()} us for the slowest")
  Console.print("  {rows_sent} rows sent, {delivered} deliveries")
}

fn main() {
  measure(32, 4, 2)
  measure(64, 8, 4)
  measure(256, 32, 16)
  measure(1024, 128, 64)
}
