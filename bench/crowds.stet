// Once a crowd's routes have been planned, the balls that wait for each other mustn't slow its
// ticks.
import /tests/stopwatch { at, check_show, square_table }

// Ball i is given the place of ball `i * shuffle`, in a block that's further apart than its own.
fn check_block(shuffle: Int, last_tick: Int) {
  check_show("1,024 balls, shuffled by {shuffle}", 15s, 1, (edit watch) => {
    var table = square_table(512)
    for i in 0..1024 {
      k = shuffle * i % 1024
      ball = table.add_ball(at(4 * (i % 32), 4 * (i / 32)))
      table.send(ball, at(256 + 6 * (k % 32), 256 + 6 * (k / 32)))
    }

    while table.is_carrying() { watch.tick(edit table) }
    if table.balls().any(ball => ball.status is not :delivered(_)) { panic("a ball was left") }
    if table.now != last_tick { panic("the balls took another number of ticks") }
  })
}

fn main() {
  check_block(1, 11_039)
  check_block(37, 13_376)
}
