// Once a crowd's routes have been planned, the balls that wait for each other mustn't slow its
// ticks.
import pintable { Place }
import random
import /tests/tables { at, check_all_delivered, square_table }
import ./stopwatch { check_show }

// Ball i is given the place of ball `i * shuffle`, in a block that's further apart than its own.
fn check_block(shuffle: Int, last_tick: Int) {
  check_show("1,024 balls, shuffled by {shuffle}", 15s, 1, (edit watch) => {
    var table = square_table(512)
    for i in 0..1024 {
      k = shuffle * i % 1024
      ball = table.add_ball(at(4 * (i % 32), 4 * (i / 32)))
      table.send(ball, at(256 + 6 * (k % 32), 256 + 6 * (k / 32)))
    }

    while table.is_carrying() { watch.tick(edit table) }
    check_all_delivered(table, last_tick)
  })
}

// A place in a block that fills a corner of 384 by 384 pins.
fn block_place(number: Int, width: Int, gap: Int, is_right: Bool, is_low: Bool) -> Place {
  (x, y) = (gap * (number % width), gap * (number / width))
  at(if is_right { 383 - x } else { x }, if is_low { 383 - y } else { y })
}

// A block of any shape sets off from any corner for the opposite one, in any order. It's timed
// while most of its balls have still to get away.
fn check_any_crowd(seed: Int) {
  check_show("The crowd from seed {seed}", 15s, 1, (edit watch) => {
    var table = square_table(384), rng = random.new(seed)
    (width, from_gap, to_gap) = (20 + rng.below(16), 3 + rng.below(2), 4 + rng.below(2))
    (is_right, is_low) = (rng.chance(0.5), rng.chance(0.5))
    var numbers = List.filled_by(700, i => i)
    rng.shuffle(edit numbers)
    for i, k in numbers {
      ball = table.add_ball(block_place(i, width, from_gap, is_right, is_low))
      table.send(ball, block_place(k, width, to_gap, not is_right, not is_low))
    }

    for _ in 0..500 { watch.tick(edit table) }
  })
}

fn main() {
  for seed in 0..3 { check_any_crowd(seed) }
  check_block(1, 11_039)
  check_block(37, 13_376)
}
