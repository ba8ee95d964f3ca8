// Decides when no ball may start a hop, and keeps the counts for that.
//
// Balls have first call on the bus, so busy ones could keep everything else waiting for good. Their
// hops are held for three things: a ball that's late, a picture that's overdue, and a trench that's
// overdue. The last two need a limit from the caller. Hops that are under way always finish.
import ./animation { Animation, Picture }
import ./grid { Count }
import ./surface { Surface }
import ./timers { Timers }
import ./trenches { Trenches }

// The ticks that a hop, or a new hollow, may take before its ball is late. No frame is taken then,
// since pins always reach a shape that keeps still, but might chase a moving one forever.
const patience = 16

// What's behind at the start of a tick.
pub data Delays { has_late_ball: Bool, is_picture_waiting: Bool }

pub inline fn Delays.find(timers: Timers, playing: Animation?, now: Int) -> Delays {
  Delays {
    has_late_ball: timers.is_any_moving_since(now - patience),
    is_picture_waiting: playing is some(animation) and animation.is_waiting(),
  }
}

pub type Brakes {
  // How many ticks the picture, or a trench, may wait before it's overdue.
  pub wait_limit: Count? = none,

  // For how many ticks in a row some ball has been late.
  late_ticks: Int = 0,

  // For how many ticks the picture has waited since it last advanced. They needn't be in a row,
  // since it stops waiting whenever a loop comes back to the frame on show.
  pub readonly waited_ticks: Int = 0,

  // For how many of those ticks it was already overdue.
  overdue_ticks: Int = 0,
  trenches: Trenches,
}

pub fn Brakes.new(rows: Count) -> Brakes { Brakes { trenches: Trenches.new(rows) } }

// Whether no ball may start a hop in the tick that's beginning.
pub fn Brakes.should_hold_hops(
  self,
  delays: Delays,
  surface: Surface,
  playing: Animation?,
) -> Bool {
  claim if @is_picture_overdue()
      and not (playing?.is_paused == true and playing?.shown?.formed_at is not none) {
    result
  }

  (delays.has_late_ball and @should_hold_for_late_ball(surface))
    or @should_hold_for_picture(playing)
    or @should_hold_for_trench(playing?.shown)
}

// A late ball may need decorative rows to move, which new hops could keep off the bus. They could
// also be late in turn, and so hold the animation for good. But always waiting would take most of
// the balls' speed, so with room on the bus they only wait after a few times as long as it takes to
// move every pin through its whole range.
fn Brakes.should_hold_for_late_ball(self, surface: Surface) -> Bool {
  surface.bus.is_full_of_holding() or @late_ticks >= 4 * range_ticks(surface)
}

// How long the bus takes to move every pin through its whole range.
fn range_ticks(surface: Surface) -> Int {
  limits = surface.pins.limits
  255.ceil_div(Int(min(limits.max_step, limits.max_travel)))
    * surface.pins.grid.rows.ceil_div(surface.bus.allowance)
}

// A picture that's paused on a frame that has formed can't advance, so hops mustn't wait for the
// whole pause. But if they didn't wait at all, frequent pauses could keep the balls busy and freeze
// it. So they wait for as long as it had been overdue, which grows until it covers such pauses.
fn Brakes.should_hold_for_picture(self, playing: Animation?) -> Bool {
  if not @is_picture_overdue() { return false }
  animation = playing else return true
  not animation.is_paused or animation.is_waiting() or animation.paused_ticks < @overdue_ticks
}

fn Brakes.is_picture_overdue(self) -> Bool { @wait_limit is some(limit) and @waited_ticks >= limit }

fn Brakes.should_hold_for_trench(self, shown: Picture?) -> Bool {
  @trench_limit(shown) is some(limit) and @trenches.longest_wait >= limit
}

// Until the frame on show has formed, the picture's own wait covers the pins that hollows leave.
fn Brakes.trench_limit(self, shown: Picture?) -> Count? {
  if shown?.formed_at is none { none } else { @wait_limit }
}

// Call this when a tick is over, with the delays that it began with.
pub fn Brakes.count_tick(edit self, delays: Delays, surface: Surface, shown: Picture?, now: Int) {
  claim @waited_ticks
    == if shown?.taken_at == now or shown?.formed_at == now {
      0
    } else {
      old @waited_ticks + Int(delays.is_picture_waiting)
    }

  @late_ticks = if delays.has_late_ball { @late_ticks + 1 } else { 0 }

  has_advanced = shown is some(picture) and (picture.taken_at == now or picture.formed_at == now)
  if has_advanced {
    (@waited_ticks, @overdue_ticks) = (0, 0)
  } else if delays.is_picture_waiting {
    if @is_picture_overdue() { @overdue_ticks += 1 }
    @waited_ticks += 1
  }

  if @trench_limit(shown) is none { @trenches.clear() } else { @trenches.count_tick(surface) }
}
