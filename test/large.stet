// Runs a large table in a built program. Forty balls swap sides under a busy animation, and the
// step and the allowance are checked after every tick.
import pintable { Place, Settings, Table }
import random
import /tests/tables { check_all_delivered }

const side = 200
const ball_count = 40
const settings = Settings { columns: side, rows: side, max_step: 12, rows_per_tick: 48 }

// Squares of random heights, with cliffs between them.
fn blocks(edit rng: random.Rng) -> List<u8> {
  heights = List.filled_by(100, _ => u8(rng.below(256)))
  List.filled_by(side * side, i => heights[i / side / 20 * 10 + i % side / 20])
}

// Even balls start on the left edge and odd ones on the right, each at another's destination.
fn station(number: Int) -> Place { Place { x: number % 2 * (side - 1), y: number / 2 * 10 } }

fn keeps_to_step(heights: [u8]) -> Bool {
  for i, height in heights {
    if i % side > 0 and (Int(height) - heights[i - 1]).abs() > settings.max_step { return false }
    if i >= side and (Int(height) - heights[i - side]).abs() > settings.max_step { return false }
  }

  true
}

fn main() {
  var table = Table.new(settings), rng = random.new(1)
  table.play(List.filled_by(8, _ => blocks(edit rng)), ticks_per_frame: 5)
  for ball in 0..ball_count {
    table.send(table.add_ball(station(ball)), station(ball_count - 1 - ball))
  }

  while table.is_carrying() {
    table.tick()
    if table.commands().size > settings.rows_per_tick { panic("the bus is over its allowance") }
    if not keeps_to_step(table.heights()) { panic("two neighbors are too far apart") }
  }

  check_all_delivered(table)
  for number, ball in table.balls() {
    if ball.place != station(ball_count - 1 - number) { panic("a ball is at the wrong station") }
  }

  Console.print("{ball_count} balls were delivered in {table.now} ticks")
}
