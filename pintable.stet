// A simulated kinetic table, whose pins show moving reliefs.
//
// Make a Table, give it frames to play, and call tick. After each tick it has the pins' heights,
// and the commands that its bus carried.

pub module

import ./core/bus
import ./core/grid { Grid, HeightMap }
import ./core/motion { Limits }
import ./core/relief
import ./core/surface { Surface }

pub type Place = grid.Place
pub type Command = bus.Command
pub type Count = grid.Count

// A step of 1 would leave a hollow's walls no slack to move in.
pub type MaxStep = u8 where it >= 2
pub type MaxTravel = u8 where it >= 1

pub data Settings {
  columns: Count,
  rows: Count,

  // The most that two neighboring pins may differ by.
  max_step: MaxStep,

  // The bus's allowance.
  rows_per_tick: Count,

  // The furthest that a motor can move its pin in one tick.
  max_travel: MaxTravel = 255,

  // How far below the relief a ball sits. On a slope it sits deeper if it has to.
  hollow_depth: u8 = 24,
}

// A call that's refused changes nothing.
pub type Refusal = too_many_pins | no_frames | wrong_frame_size(Int)

Refusal is Shown {
  fn text(self) -> Text {
    match self {
      :too_many_pins => "the table has more pins than a list can hold"
      :no_frames => "an animation needs at least one frame"
      :wrong_frame_size(frame) => "frame {frame} doesn't have exactly one height for each pin"
    }
  }
}

type Animation {
  frames: List<HeightMap>,
  ticks_per_frame: Count,
  repeats: Bool,
  started_at: Int,
  shown: Int? = none,
}

fn Animation.frame_due(self, now: Int) -> Int {
  elapsed = (now - @started_at) / @ticks_per_frame
  if @repeats { elapsed % @frames.size } else { min(elapsed, @frames.size - 1) }
}

pub type Table {
  pub readonly settings: Settings,

  // How many ticks have run.
  pub readonly now: Int = 0,
  surface: Surface,
  animation: Animation? = none,
}

// Returns a flat table, with every pin at height 128.
pub fn Table.new(settings: Settings) -> Table fails Refusal {
  pin_count = settings.columns.checked_mul(settings.rows) else fail :too_many_pins
  if Size.of(pin_count) is none { fail :too_many_pins }

  layout = Grid { columns: settings.columns, rows: settings.rows }
  limits = Limits { max_step: settings.max_step, max_travel: settings.max_travel }
  Table {
    settings,
    surface: Surface.new(layout, limits, settings.rows_per_tick, settings.hollow_depth),
  }
}

// Starts an animation in place of the one that's playing. A frame has a height for each pin, with
// one row after another. Slopes that are steeper than max_step are smoothed, and frames that the
// bus has no time for are skipped. An animation that doesn't repeat stays on its last frame.
pub fn Table.play(
  edit self,
  take frames: List<List<u8>>,
  ticks_per_frame: Count,
  repeats: Bool = true,
) fails Refusal {
  layout = @surface.pins.grid
  if frames.is_empty() { fail :no_frames }
  if frames.find_where(frame => frame.size != layout.pin_count()) is some(position) {
    fail :wrong_frame_size(position)
  }

  var fitted = List<HeightMap>()
  for bytes in take frames {
    fitted.push(relief.fit(HeightMap { grid: layout, bytes }, @settings.max_step))
  }

  @animation = Animation { frames: fitted, ticks_per_frame, repeats, started_at: @now }
}

// Shows one frame. To make an animation as it plays, call this with each new frame.
pub fn Table.show(edit self, take frame: List<u8>) fails Refusal { @play([frame], 1) }

// Runs the table for one tick.
pub fn Table.tick(edit self) {
  if @surface.is_ready_for_relief() { @show_due_frame() }
  @surface.tick()
  @now += 1
}

fn Table.show_due_frame(edit self) {
  edit animation = @animation else return
  due = animation.frame_due(@now)
  if animation.shown == due { return }
  @surface.show(animation.frames[due])
  animation.shown = due
}

// The height map: each pin's height, with one row after another.
pub fn Table.heights(self) -> [u8] { @surface.pins.bytes }

// Returns none if the place is off the table.
pub fn Table.height_at(self, place: Place) -> u8? {
  if @surface.pins.grid.has(place) { @surface.pins.at(place) } else { none }
}

// What the bus carried in the last tick, in order.
pub fn Table.commands(self) -> List<Command> {
  claim result.size <= @surface.bus.allowance

  List.filled_by(@surface.bus.sent.size, position => @surface.bus.command(position))
}
