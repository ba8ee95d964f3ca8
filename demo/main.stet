// Ripples spread across a table while four balls cross it to the opposite corners. It prints a few
// pictures and the delivery times. With the argument `watch`, it plays in color in the terminal.
import math { tau }
import pintable { Place, Settings, Table }
import tasks

const columns = 39
const rows = 23
const frame_count = 48
const corners = [(3, 3), (35, 3), (35, 19), (3, 19)]

// From the lowest pins to the highest.
const shades = " .:-=+*#%@"

fn ripples(frame: Int) -> List<u8> {
  List.filled_by(columns * rows, i => {
    (x, y) = (F64(i % columns - columns / 2), F64(i / columns - rows / 2))
    phase = (x * x + y * y).sqrt() / 12.0 - F64(frame) / F64(frame_count)
    u8((150.0 + 70.0 * (tau * phase).sin()).to_int_clamped(0, 255))
  })
}

fn corner(number: Int) -> Place {
  (x, y) = corners[number % corners.size]
  Place { x, y }
}

// Each pin is two characters wide, which makes it about square.
fn picture(table: Table, is_colored: Bool) -> Text {
  balls = table.balls()
  var text = "Tick {table.now}\n"
  for i, height in table.heights() {
    ball = balls.find_where(each => each.place == Place { x: i % columns, y: i / columns })
    if is_colored {
      text.add("\u{1b}[97;48;2;{height};{Int(height) * 3 / 4};{40 + height / 3}m")
    }

    shade = if is_colored { ' ' } else { shades[Int(height) * shades.size / 256] }
    text.add(if ball is some(number) { "({number}" } else { "{Char(shade)}{Char(shade)}" })
    if i % columns == columns - 1 {
      text.add(if is_colored { "\u{1b}[0m\n" } else { "\n" })
    }
  }

  text
}

fn main() {
  is_watching = Env.args() is ["watch"]
  var table =
    Table.new(Settings { columns, rows, max_step: 40, rows_per_tick: 10, hollow_depth: 70 })
  table.play(List.filled_by(frame_count, ripples), ticks_per_frame: 4)
  for number in 0..corners.size {
    table.send(table.add_ball(corner(number)), corner(number + 2))
  }

  var report = ""
  if is_watching { Console.print("\u{1b}[2J") }
  while table.is_carrying() {
    for delivery in table.tick() {
      Place { x, y } = delivery.place
      report.add("\nBall {delivery.ball} reached ({x}, {y}) in tick {delivery.delivered_at}.")
    }

    if is_watching {
      Console.print("\u{1b}[H{picture(table, true)}")
      if tasks.sleep(25ms) is not :woke { return }
    } else if table.now % 150 == 0 {
      Console.print(picture(table, false))
    }
  }

  Console.print(report.trim())
}
