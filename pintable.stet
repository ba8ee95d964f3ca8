// A simulated kinetic table, whose pins show moving reliefs and carry balls in little valleys.
//
// Make a Table, give it frames to play and balls to deliver, and call tick. After each tick it has
// the pins' heights, the balls' places, and the commands that its bus carried.

pub module

import ./core/animation { Animation }
import ./core/brakes { Brakes, Delays }
import ./core/bus
import ./core/dispatcher { Dispatcher }
import ./core/grid { Grid }
import ./core/hollow { Hollow }
import ./core/motion { Limits }
import ./core/surface { Surface }
import ./core/timers { Timers }
import ./core/traffic { Traffic, positions_are_apart }

part core/errands, core/proofs/table

pub type Place = grid.Place
pub type Command = bus.Command
pub type Count = grid.Count

// A step of 1 would leave a hollow's walls no slack to move in.
pub type MaxStep = u8 where it >= 2
pub type MaxTravel = u8 where it >= 1

pub data Settings {
  columns: Count,
  rows: Count,

  // The most that two neighboring pins may differ by.
  max_step: MaxStep,

  // The bus's allowance.
  rows_per_tick: Count,

  // The furthest that a motor can move its pin in one tick.
  max_travel: MaxTravel = 255,

  // How far below the relief a ball sits. On a slope it sits deeper if it has to.
  hollow_depth: u8 = 24,

  // The fewest ticks from the start of one of a ball's hops to the next. A hop takes at least two.
  // A slower pace leaves more of the bus to the animation.
  ticks_per_pin: Count = 8,
}

// A call that's refused changes nothing.
pub type Refusal =
  | too_many_pins
  | no_frames
  | wrong_frame_size(Int)
  | off_table(Place)
  | too_near_a_ball(Place)
  | no_such_ball(Int)

Refusal is Shown {
  fn text(self) -> Text {
    match self {
      :too_many_pins => "the table has more pins than a list can hold"
      :no_frames => "an animation needs at least one frame"
      :wrong_frame_size(frame) => "frame {frame} doesn't have exactly one height for each pin"
      :off_table(place) => "({place.x}, {place.y}) is off the table"
      :too_near_a_ball(place) => "a ball is on or beside ({place.x}, {place.y}), or is about to be"
      :no_such_ball(ball) => "the table has no ball {ball}"
    }
  }
}

pub type Status =
  // Its hollow is being pressed, and the ball is set down in it when that's done.
  | placing

  // It hasn't been sent anywhere.
  | idle
  | traveling

  // No way was found past the other balls. It's tried again when any is sent somewhere new.
  | blocked

  // It arrived in this tick, and stays until it's sent somewhere else.
  | delivered(Int)

pub data Ball { place: Place, status: Status }

// The times are values of `Table.now`.
pub data Delivery { ball: Int, place: Place, sent_at: Int, delivered_at: Int }

// The `frame` that's on show, by its number in the animation, and the values of `Table.now` that it
// was `taken_at` and, unless that's none, `formed_at`. A frame forms in the first tick that ends
// with every pin where the smoothed frame and the hollows put it, and then counts as formed for as
// long as it's on show.
pub type Picture = animation.Picture

pub type Table {
  pub readonly settings: Settings,

  // How many ticks have run.
  pub readonly now: Int = 0,
  surface: Surface,
  traffic: Traffic,
  dispatcher: Dispatcher,
  animation: Animation? = none,
  brakes: Brakes,

  // A ball has the same number in these, in the surface and in the traffic.
  timers: Timers = Timers.new(),
  errands: List<Errand> = [],

  // What `balls` returns. Adding or sending one ball can change any other's status, so after that
  // this is out of date until the next tick.
  report: List<Ball> = [],
  has_new_errands: Bool = false,
}
  claim @surface.bus.allowance == @settings.rows_per_tick
  claim @surface.pins.grid == @settings.grid()
  claim @surface.pins.limits
    == Limits { max_step: @settings.max_step, max_travel: @settings.max_travel }
  claim if @animation is some(animation) {
    every frame in animation.frames { frame.suits(@surface) }
  }
  claim @traffic.grid() == @settings.grid(), @traffic.ball_count() == @errands.size
  claim @surface.hollows.size == @errands.size, @report.size == @errands.size
  claim every ball in 0..@errands.size { agree_on(ball, @surface, @traffic, @report) }
  claim every pub method { @settings == old @settings }
  claim if @animation is some(animation) and animation.shown is some(shown) {
    0 <= shown.frame < animation.frames.size
      and shown.taken_at <= (shown.formed_at else @now) <= @now
      and if shown.formed_at is some(tick) { animation.formed_ticks <= @now - tick }
  }

  // Only a tick or a new animation changes the picture, and only a tick counts toward its wait.
  claim every pub method except [tick, play, show] { @picture() == (old self).picture() }
  claim every pub method except [tick] { @brakes.waited_ticks == old @brakes.waited_ticks }

  // The limit, and how an animation is played, stay as the caller gave them.
  claim every pub method except [set_wait_limit] { @brakes.wait_limit == old @brakes.wait_limit }
  claim every pub method except [play, show] { @playback() == (old self).playback() }

  // A pause lasts until the caller ends it, and only a tick or a new animation changes the clock.
  claim every pub method except [play, show, pause, resume] {
    @is_paused() == (old self).is_paused()
  }
  claim every pub method except [tick, play, show] { @clock() == (old self).clock() }

  // Only a tick moves pins or balls, or sends commands.
  claim every pub method except [tick] {
    @heights() == (old self).heights()
      and @surface.bus.sent == old @surface.bus.sent
      and every ball in 0..(old @report).size {
        @report.get(ball)?.place == (old @report)[ball].place
      }
  }

  // A call that's refused changes nothing.
  claim every pub method except [tick] {
    if fails { identical(self, old self) }
  }

// Returns a flat table, with every pin at height 128.
pub fn Table.new(settings: Settings) -> Table fails Refusal {
  claim if succeeds { result.settings == settings }

  pin_count = settings.columns.checked_mul(settings.rows) else fail :too_many_pins
  if Size.of(pin_count) is none { fail :too_many_pins }

  layout = Grid { columns: settings.columns, rows: settings.rows }
  limits = Limits { max_step: settings.max_step, max_travel: settings.max_travel }
  Table {
    settings,
    surface: Surface.new(layout, limits, settings.rows_per_tick, settings.hollow_depth),
    traffic: Traffic.new(layout),
    dispatcher: Dispatcher.new(layout),
    brakes: Brakes.new(settings.rows),
  }
}

// Starts an animation in place of the one that's playing. A frame has a height for each pin, with
// one row after another. Slopes that are steeper than max_step are smoothed, and frames that the
// bus has no time for are skipped. An animation that doesn't repeat stays on its last frame.
//
// With `plays_every_frame`, it runs slow and skips nothing: the next frame is only due
// `ticks_per_frame` after the last one formed. Busy balls can put that off, so see
// `set_wait_limit`.
pub fn Table.play(
  edit self,
  take frames: List<List<u8>>,
  ticks_per_frame: Count,
  repeats: Bool = true,
  plays_every_frame: Bool = false,
) fails Refusal {
  spec pin_count = (old @settings).columns * (old @settings).rows

  claim fails == ((old frames).is_empty() or (old frames).any(frame => frame.size != pin_count))
  claim if succeeds {
    @picture() is none
      and @playback() == ((old frames).size, ticks_per_frame, repeats, plays_every_frame)
      and @clock() == (0, 0)
      and not @is_paused()
  }

  layout = @surface.pins.grid
  if frames.is_empty() { fail :no_frames }
  if frames.find_where(frame => frame.size != layout.pin_count()) is some(position) {
    fail :wrong_frame_size(position)
  }

  @animation = Animation.new(layout, frames, ticks_per_frame, repeats, plays_every_frame)
}

// Shows one frame. To make an animation as it plays, call this with each new frame.
pub fn Table.show(edit self, take frame: List<u8>) fails Refusal {
  claim fails == ((old frame).size != @settings.columns * @settings.rows)
  claim if succeeds { @picture() is none and not @is_paused() }

  @play([frame], 1)
}

// Stops the animation's clock, and keeps the frame on show, which may still form. If none is on
// show yet, the one that's due is still taken. The balls go on. The pause lasts until `resume`, or
// a new animation or still frame. With no animation, this does nothing.
pub fn Table.pause(edit self) {
  claim @is_paused() == (@animation is not none)

  if edit @animation is some(animation) { animation.is_paused = true }
}

// Goes on from where the animation was paused, if it was.
pub fn Table.resume(edit self) {
  claim not @is_paused()

  if edit @animation is some(animation) { animation.is_paused = false }
}

pub fn Table.is_paused(self) -> Bool { @animation is some(animation) and animation.is_paused }

// Once the picture has waited this many ticks for a frame to be taken or to form, in a row or not,
// no ball starts a hop until one does. With none, as on a new table, busy balls may keep it waiting
// for good. A pause doesn't strand the balls that are held back (NOTES.md).
//
// After a frame has formed, the same limit applies to the pins that a hollow has left.
pub fn Table.set_wait_limit(edit self, ticks: Count?) {
  claim @brakes.wait_limit == ticks

  @brakes.wait_limit = ticks
}

// Adds a ball, and returns its number. The first is 0.
pub fn Table.add_ball(edit self, place: Place) -> Int fails Refusal {
  claim succeeds == (@settings.grid().has(place) and not (old @traffic).is_reserved(place))

  if not @surface.pins.grid.has(place) { fail :off_table(place) }
  if not @traffic.add(place) { fail :too_near_a_ball(place) }
  proof positions_are_apart(@traffic)
  @surface.add_hollow(place)
  @timers.start(@errands.size, @now)
  @errands.push(:none_yet)
  @report.push(Ball { place, status: :placing })
  @has_new_errands = true
  @errands.size - 1
}

// Gives a ball a destination, in place of any that it has. Routes are planned in the next tick, so
// balls that are sent together can take each other's places.
pub fn Table.send(edit self, ball: Int, destination: Place) fails Refusal {
  claim succeeds == (0 <= ball < @errands.size and @settings.grid().has(destination))

  if not 0 <= ball < @errands.size { fail :no_such_ball(ball) }
  if not @surface.pins.grid.has(destination) { fail :off_table(destination) }
  @traffic.send(ball, destination)
  @errands[ball] = :sent(@now)
  @has_new_errands = true
}

// Runs the table for one tick, and returns the deliveries that were made in it.
pub fn Table.tick(edit self) -> ignorable List<Delivery> {
  // Neighbors keep to the step throughout, however fast or late each motor moves.
  claim @settings.grid().keeps_step_between((old self).heights(), @heights(), @settings.max_step)

  // Every ball's walls stay above it throughout, and it only ever rolls to the pin beside it.
  claim @surface.has_kept_walls((old @surface).pins.scene(), old @surface.hollows)
  claim every ball in 0..@report.size { @report[ball].place.touches((old @report)[ball].place) }

  // No row that holds a ball waits while a decorative one is sent, and none waits while there's
  // room.
  claim @surface.has_shared_bus((old @surface).pins.scene(), old @surface.hollows)

  // Each pin of a row that's sent goes as far toward its target as those rules allow.
  claim @surface.has_followed_rule((old @surface).pins.scene())

  // No pin moves without a command, or further than its motor can go.
  claim every place: Place {
    if @settings.grid().has(place) {
      (from, to) = (
        @settings.grid().height((old self).heights(), place),
        @settings.grid().height(@heights(), place),
      )
      travel = if @surface.bus.sent.has(place.y) { @settings.max_travel } else { 0 }
      from - travel <= to <= from + travel
    }
  }

  // The report only changes when a frame is taken, or when the pins first stand at their targets.
  claim @has_reported_from((old self).picture())

  // When every frame is played, none is skipped, or left before it has formed and had its time.
  claim if old @animation is some(animation) and animation.plays_every_frame and @has_taken() {
    animation.may_take(@picture()?.frame, @now)
  }

  // Otherwise a frame is only taken in its own time, by the animation's clock.
  claim if old @animation is some(animation) and not animation.plays_every_frame and @has_taken() {
    animation.is_time_for(@picture()?.frame)
  }

  // A paused picture stays on its frame.
  claim if (old self).is_paused() and (old self).picture() is some(shown) {
    @picture()?.frame == shown.frame and @picture()?.taken_at == shown.taken_at
  }

  // A pause takes no time from any frame: the clock counts just the unpaused ticks.
  claim if old @animation is some(before) and @animation is some(after) {
    ticks = if before.is_paused { 0 } else { 1 }
    after.played_ticks == before.played_ticks + ticks
      and after.formed_ticks
        == if @picture()?.formed_at == @now { 0 } else { before.formed_ticks + ticks }
  }

  // The picture's waits add up until it advances, and no ball starts a hop once they reach a limit,
  // unless it's paused on a frame that has formed.
  spec waits = (old self).is_waiting()
  spec is_at_rest = (old self).is_paused() and (old self).picture()?.formed_at is not none

  claim @brakes.waited_ticks
    == if @picture() == (old self).picture() { old @brakes.waited_ticks + Int(waits) } else { 0 }
  claim if not is_at_rest
      and old @brakes.wait_limit is some(limit)
      and old @brakes.waited_ticks >= limit {
    every ball, hollow in old @surface.hollows {
      if hollow.stage is :resting { @surface.hollows[ball] == hollow }
    }
  }

  @dispatcher.plan(edit @traffic)
  delays = Delays.find(@timers, @animation, @now)
  if not @brakes.should_hold_hops(delays, @surface, @animation) { @start_hops() }
  if not delays.has_late_ball
      and @surface.is_ready_for_relief()
      and edit @animation is some(animation) {
    animation.show_due_frame(edit @surface, @now)
  }

  @surface.tick()
  @now += 1
  finish_hops(@surface, edit @traffic, edit @report)
  if edit @animation is some(animation) { animation.count_tick(@surface, @now) }
  @brakes.count_tick(delays, @surface, @picture(), @now)
  @note_arrivals()
}

// Returns none on a new table, and from when an animation is given until one of its frames is
// taken.
pub fn Table.picture(self) -> Picture? { @animation?.shown }

// The height map: each pin's height, with one row after another.
pub fn Table.heights(self) -> [u8] {
  claim result.size == @settings.columns * @settings.rows
  claim @settings.grid().keeps_step(result, @settings.max_step)

  @surface.pins.heights()
}

// Returns none if the place is off the table.
pub fn Table.height_at(self, place: Place) -> u8? {
  // The other claims use `Grid.has` for "on the table", so this one spells that out.
  claim if 0 <= place.x < @settings.columns and 0 <= place.y < @settings.rows {
    result == @heights()[place.y * @settings.columns + place.x]
  } else {
    result is none
  }

  layout = @surface.pins.grid
  if layout.has(place) { @heights()[layout.index_of(place)] } else { none }
}

// What the bus carried in the last tick, in order.
pub fn Table.commands(self) -> List<Command> {
  claim result.size <= @settings.rows_per_tick, result.size == @surface.bus.sent.size
  claim every position, command in result {
    start = command.row * @settings.columns
    command.row == @surface.bus.sent[position]
      and 0 <= command.row < @settings.rows
      and command.heights == @heights()[start..start + @settings.columns]
  }

  List.filled_by(@surface.bus.sent.size, position => @surface.command(position))
}

// Each ball's place and status, by its number.
pub fn Table.balls(self) -> List<Ball> {
  claim result.size == @surface.hollows.size
  claim every number, ball in result { ball.place == @surface.hollows[number].ball }

  // No two balls touch.
  claim every a in 0..result.size, b in 0..a { result[a].place.moves_to(result[b].place) >= 2 }

  // Each is on a pin that it holds in the traffic.
  proof positions_are_apart(@traffic)
  if not @has_new_errands { return @report }
  List.filled_by(@report.size, ball => Ball { ..@report[ball], status: @status_of(ball) })
}

// Whether any ball is being placed or moved. If nothing more is added or sent, this becomes false
// in the end, and each ball that was sent is then either delivered or blocked.
pub fn Table.is_carrying(self) -> Bool {
  for ball in 0..@errands.size {
    if @status_of(ball) is :placing | :traveling { return true }
  }

  // A blocked ball may still be making way.
  @traffic.is_busy()
}
