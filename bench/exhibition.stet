// Times a long exhibition run, on a table of 256 by 256 pins and then on one of 1024 by 1024.
//
// With the argument `check`, the checksums cover every height that's read, and not just a sample.
// That's slower, and is for comparing two builds. `small` or `large` runs only one of the tables.
// A number sets a limit on the picture's wait.
import pintable { Count, Place, Settings, Table }
import random
import ./reliefs { frame_count }

// Each act has a new animation, and begins by sending the balls to form a figure.
const act_ticks = 5000
const ticks_per_frame = 4

type Exhibition {
  table: Table,
  rng: random.Rng,
  destinations: List<Place> = [],

  // The frames of an act that shows them one at a time.
  slides: List<List<u8>> = [],
  reads_all: Bool,
  checksum: u64 = 0,
  delivered: Int = 0,

  // When a frame was last taken, and the most ticks that have passed without another.
  taken_at: Int = 0,
  longest_gap: Int = 0,
}

fn Exhibition.free_place(edit self) -> Place {
  side = @table.settings.columns
  balls = @table.balls()
  loop {
    place = Place { x: @rng.below(side), y: @rng.below(side) }
    is_taken = balls.any(ball => is_near(ball.place, place))
      or @destinations.any(other => is_near(other, place))
    if not is_taken { return place }
  }
}

fn is_near(a: Place, b: Place) -> Bool { (a.x - b.x).abs() + (a.y - b.y).abs() < 2 }

fn Exhibition.send(edit self, ball: Int, place: Place) {
  @table.send(ball, place)
  @destinations[ball] = place
}

// A ring, a square block or a wave.
fn figure_place(figure: Int, ball: Int, ball_count: Int, side: Int) -> Place {
  share = F64(ball) / F64(ball_count)
  (x, y) = match figure % 3 {
    0 => (0.35 * reliefs.sine(share + 0.25), 0.35 * reliefs.sine(share))
    1 => (F64(ball % 8) / 16.0 - 0.22, F64(ball / 8) / 16.0 - 0.22)
    else => (0.9 * share - 0.45, 0.25 * reliefs.sine(2.0 * share))
  }

  Place {
    x: ((x + 0.5) * F64(side)).to_int_clamped(0, side - 1),
    y: ((y + 0.5) * F64(side)).to_int_clamped(0, side - 1),
  }
}

fn Exhibition.run_act(edit self, act: Int, take frames: List<List<u8>>) {
  if act % 2 == 0 { @table.play(frames, ticks_per_frame) } else { @slides = frames }
  for ball in 0..@destinations.size {
    @send(ball, figure_place(act, ball, @destinations.size, @table.settings.columns))
  }

  for tick in 0..act_ticks {
    if not @slides.is_empty() and tick % ticks_per_frame == 0 {
      @table.show(@slides[tick / ticks_per_frame % frame_count])
    }

    for delivery in @table.tick() {
      @checksum = mixed(@checksum, delivery.ball + 64 * delivery.delivered_at)
      @delivered += 1
      @send(delivery.ball, @free_place())
    }

    @read_table()
    @longest_gap = max(@longest_gap, @table.now - @taken_at)
    @taken_at = @table.picture()?.taken_at else @taken_at
  }

  @slides = []
}

fn Exhibition.read_table(edit self) {
  var sum = @checksum
  for command in @table.commands() { sum = mixed(sum, command.row + @read(command.heights)) }

  for ball in @table.balls() {
    sum = mixed(sum, ball.place.x + 1024 * ball.place.y + Int(ball.status is :traveling))
  }

  @checksum = if @table.now % 4 == 0 { mixed(sum, @read(@table.heights())) } else { sum }
}

// Both tables have a power of two for their side.
inline fn Exhibition.read(self, heights: [u8]) -> Int {
  if not @reads_all { return heights[@table.now & (heights.size - 1)] }
  var sum: u64 = 0
  for at in 0..heights.size by 4 { sum = mixed(sum, heights.load_le32(at)) }
  Int(sum >> 8)
}

fn mixed(sum: u64, number: Int) -> u64 { sum.rotate_left(5) +% u64.wrap(number) *% 0x9e37_79b9 }

fn measure(
  side: Int,
  rows_per_tick: Int,
  ball_count: Int,
  ticks: Int,
  reads_all: Bool,
  limit: Count?,
) {
  table = Table.new(Settings { columns: side, rows: side, max_step: 24, rows_per_tick })
  var show = Exhibition { table, rng: random.new(1), reads_all }, spent = 0s
  show.table.set_wait_limit(limit)
  for _ in 0..ball_count {
    place = show.free_place()
    _ = show.table.add_ball(place)
    show.destinations.push(place)
  }

  for act in 0..ticks / act_ticks {
    frames = reliefs.animation(act, side)  // Drawing these isn't the package's time.
    start = Clock.monotonic()
    show.run_act(act, frames)
    spent += Clock.monotonic() - start
  }

  Log.line("{side} x {side} pins: {ticks} ticks in {spent.ms()} ms")
  Console.print("{show.delivered} deliveries, checksum {show.checksum.hex(16)}")
  Console.print("{show.longest_gap} ticks in the longest gap between frames")
}

fn main() {
  words = Env.args().map(word => "{word}")
  reads_all = words.has("check")
  limit: Count? = words.filter_map(word => word.to_int()).first()
  if not words.has("large") { measure(256, 32, 48, 200_000, reads_all, limit) }
  if not words.has("small") { measure(1024, 128, 64, 20_000, reads_all, limit) }
}
