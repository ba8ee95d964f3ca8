// Gives the same random calls to a table and to the plain version, and panics if a caller could
// tell them apart.
import pintable { Count, Delivery, Place, Settings, Table }
import random
import ./plain/table { PlainTable }
import ./shows { Venue }

// Unless `favors_picture` is set, the picture's wait never has a limit, and frames may be skipped.
// Unless `pauses` is, the animation is never paused.
pub type Twins {
  table: Table,
  plain: PlainTable,
  rng: random.Rng,
  favors_picture: Bool,
  pauses: Bool,
}

pub fn Twins.new(
  settings: Settings,
  seed: Int,
  favors_picture: Bool = false,
  pauses: Bool = false,
) -> Twins {
  (table, plain) = (Table.new(settings), PlainTable.new(settings))
  Twins { table, plain, rng: random.new(seed), favors_picture, pauses }
}

Twins is Venue {
  fn add_ball(edit self, place: Place) -> Int { @add_ball(place) else panic("it was refused") }
  fn send(edit self, ball: Int, place: Place) { @send(ball, place) }
  fn set_wait_limit(edit self, limit: Count?) { @set_wait_limit(limit) }
  fn play(edit self, take frames: List<List<u8>>, period: Count) { @play(frames, period) }
  fn tick(edit self) -> List<Delivery> { @tick() }
}

// The numbers that matter most are small, so those come up more often.
pub fn random_settings(columns: Int, rows: Int, edit rng: random.Rng) -> Settings {
  Settings {
    columns,
    rows,
    max_step: u8(2 + rng.below([3, 30, 254][rng.below(3)])),
    rows_per_tick: 1 + rng.below(rows + 1),
    max_travel: u8([255, 1 + rng.below(40)][rng.below(2)]),
    hollow_depth: u8(rng.below([3, 40, 256][rng.below(3)])),
    ticks_per_pin: 1 + rng.below(5),
  }
}

// About one tick in `calm` has a call before it. A ball that arrives is usually sent on.
pub fn Twins.run(edit self, ticks: Int, most_balls: Int, calm: Int) {
  for _ in 0..1 + most_balls / 2 { @add_ball(@any_place()) }
  @send_all()
  for _ in 0..ticks {
    while @rng.below(calm) == 0 {
      if @favors_picture and @rng.chance(0.5) { @set_wait_limit(@any_limit()) }
      match @rng.below(12) {
        0 | 1 | 2 => if @table.balls().size < most_balls { @add_ball(@any_place()) }
        3 | 4 | 5 | 6 => @send(@rng.below(@table.balls().size), @any_place())
        7 => @send_all()
        8 | 9 => @play_any()
        else => @show()
      }

      @compare()
    }

    while @pauses and @rng.below(calm) < 2 { @set_paused(@rng.chance(0.5)) }
    for delivery in @tick() {
      if @rng.below(4) > 0 { @send(delivery.ball, @any_place()) }
    }
  }
}

fn Twins.tick(edit self) -> ignorable List<Delivery> {
  deliveries = @table.tick()
  if deliveries != @plain.tick() { panic("the deliveries differ") }
  @compare()
  deliveries
}

fn Twins.compare(self) {
  if @table.commands() != @plain.commands() { panic("the commands differ") }
  if @table.heights() != @plain.heights() { panic("the heights differ") }
  if @table.balls() != @plain.balls() { panic("the balls differ") }
  if @table.picture() != @plain.picture() { panic("the pictures differ") }
  if @table.is_paused() != @plain.is_paused() { panic("only one table is paused") }
  if @table.is_carrying() != @plain.is_carrying() { panic("only one table is carrying") }
}

// Some places are close to a ball's, so that balls meet even on a large table.
fn Twins.any_place(edit self) -> Place {
  Settings { columns, rows, .. } = @table.settings
  if @rng.below(3) == 0 and @rng.choice(@table.balls()) is some(ball) {
    return Place {
      x: (ball.place.x + @rng.between(-4, 4)).clamp(0, columns - 1),
      y: (ball.place.y + @rng.between(-4, 4)).clamp(0, rows - 1),
    }
  }

  Place { x: @rng.below(columns), y: @rng.below(rows) }
}

// Returns none if the ball is refused.
fn Twins.add_ball(edit self, place: Place) -> ignorable Int? {
  ball: Int? = @table.add_ball(place) catch _ { none }
  if ball != @plain.add_ball(place) { panic("only one table took the ball") }
  ball
}

fn Twins.send(edit self, ball: Int, place: Place) {
  @table.send(ball, place)
  @plain.send(ball, place)
}

fn Twins.send_all(edit self) {
  for ball in 0..@table.balls().size { @send(ball, @any_place()) }
}

fn Twins.any_limit(edit self) -> Count? {
  ticks = 1 + @rng.below([2, 8, 40][@rng.below(3)])
  if @rng.chance(0.8) { ticks } else { none }
}

fn Twins.set_wait_limit(edit self, limit: Count?) {
  @table.set_wait_limit(limit)
  @plain.set_wait_limit(limit)
}

fn Twins.set_paused(edit self, is_paused: Bool) {
  if is_paused {
    @table.pause()
    @plain.pause()
  } else {
    @table.resume()
    @plain.resume()
  }

  @compare()
}

fn Twins.play_any(edit self) {
  frames = List.filled_by(1 + @rng.below(3), _ => @any_frame())
  (ticks_per_frame, repeats) = (1 + @rng.below(6), @rng.chance(0.7))
  plays_every_frame = @favors_picture and @rng.chance(0.6)
  @play(frames, ticks_per_frame, repeats, plays_every_frame)
}

fn Twins.play(
  edit self,
  frames: List<List<u8>>,
  ticks_per_frame: Count,
  repeats: Bool = true,
  plays_every_frame: Bool = false,
) {
  @table.play(frames, ticks_per_frame, repeats, plays_every_frame)
  @plain.play(frames, ticks_per_frame, repeats, plays_every_frame)
}

fn Twins.show(edit self) {
  frame = @any_frame()
  @table.show(frame)
  @plain.show(frame)
}

// Noise, a level, steep or gentle waves, blocks with cliffs, or what's there with one pin changed.
fn Twins.any_frame(edit self) -> List<u8> {
  columns = @table.settings.columns
  var frame = copy @table.heights()
  kind = @rng.below(6)
  (across, down) = (@rng.below(40), @rng.below(40))
  level = u8([0, 255, @rng.below(256)][@rng.below(3)])
  if kind == 5 {
    frame[@rng.below(frame.size)] = level
    return frame
  }

  for i, edit height in frame {
    (x, y) = (i % columns, i / columns)
    height = match kind {
      0 => u8(@rng.below(256))
      1 => level
      2 => u8(((x * across + y * down) % 510 - 255).abs())
      3 => u8(((x * across + y * down) / 8 % 510 - 255).abs())
      else => if (x / (1 + across) + y / (1 + down)) % 2 == 0 { level } else { ~level }
    }
  }

  frame
}
