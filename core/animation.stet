// The frames that a caller has given, and which of them is due, on show and formed.
import ./grid { Count, Grid, HeightMap }
import ./relief
import ./surface { Surface }

// The frame that's on show. pintable.stet gives this to callers, and explains it.
pub data Picture { frame: Int, taken_at: Int, formed_at: Int? = none }

// A frame is only fitted to the step when it's first shown, since a busy bus skips most of them.
pub type Frame { map: HeightMap, is_fitted: Bool = false }

pub spec fn Frame.suits(self, surface: Surface) -> Bool {
  @map.grid == surface.pins.grid
    and (not @is_fitted or @map.keeps_step(surface.pins.limits.max_step))
}

pub type Animation {
  pub readonly frames: List<Frame>,
  pub readonly ticks_per_frame: Count,
  pub readonly repeats: Bool,
  pub readonly plays_every_frame: Bool,
  pub readonly shown: Picture? = none,
  pub is_paused: Bool = false,

  // The animation's clock: how many unpaused ticks have run since it was given, and since it last
  // had a frame form.
  pub readonly played_ticks: Int = 0,
  pub readonly formed_ticks: Int = 0,

  // How many paused ticks have run since the last that wasn't.
  pub readonly paused_ticks: Int = 0,
}

pub inline fn Animation.new(
  grid: Grid,
  take frames: List<List<u8>>,
  ticks_per_frame: Count,
  repeats: Bool,
  plays_every_frame: Bool,
) -> Animation {
  var animation = Animation { frames: [], ticks_per_frame, repeats, plays_every_frame }
  for bytes in take frames {
    animation.frames.push(Frame { map: HeightMap { grid, bytes } })
  }

  animation
}

// The frame that's due in the next tick.
pub fn Animation.frame_due(self) -> Int {
  if @is_paused and @shown is some(shown) { return shown.frame }
  position = if @plays_every_frame { @turn() } else { @played_ticks / @ticks_per_frame }
  if @repeats { position % @frames.size } else { min(position, @frames.size - 1) }
}

// When every frame is played, each keeps its turn until it has formed and had its time.
fn Animation.turn(self) -> Int {
  shown = @shown else return 0
  has_had_time = shown.formed_at is not none and @formed_ticks + 1 >= @ticks_per_frame
  if has_had_time { shown.frame + 1 } else { shown.frame }
}

// Whether the frame that's due isn't on show, or hasn't formed.
pub fn Animation.is_waiting(self) -> Bool {
  shown = @shown else return true
  shown.formed_at is none or shown.frame != @frame_due()
}

// Call this before the surface's tick, with the time before it.
pub inline fn Animation.show_due_frame(edit self, edit surface: Surface, now: Int) {
  proved require every frame in @frames { frame.suits(surface) }

  claim surface.hollows == old surface.hollows,
    identical(surface.pins.scene(), (old surface).pins.scene())

  due = @frame_due()
  if @shown?.frame == due { return }
  edit frame = @frames[due]
  if not frame.is_fitted { relief.fit(edit frame.map, surface.pins.limits.max_step) }
  frame.is_fitted = true
  surface.show(frame.map)
  @shown = Picture { frame: due, taken_at: now + 1 }
}

// Call this after the surface's tick, with the time after it.
pub fn Animation.count_tick(edit self, surface: Surface, now: Int) {
  spec is_in_shape = surface.pins.scene().is_at(surface.shape.target.bytes)

  claim @shown
    == if old @shown is some(shown) and shown.formed_at is none and is_in_shape {
      Picture { ..shown, formed_at: now }
    } else {
      old @shown
    }

  spec ticks = Int(not old @is_paused)

  claim identical(@frames, old @frames), @played_ticks == old @played_ticks + ticks
  claim @formed_ticks == if @shown == old @shown { old @formed_ticks + ticks } else { 0 }

  if @is_paused {
    @paused_ticks += 1
  } else {
    @paused_ticks = 0
    @played_ticks += 1
    @formed_ticks += 1
  }

  if edit @shown is some(shown) and shown.formed_at is none and surface.has_formed() {
    shown.formed_at = now
    @formed_ticks = 0
  }
}

// Whether taking a frame in a tick skips none, and cuts none short.
pub spec fn Animation.may_take(self, frame: Int?, tick: Int) -> Bool {
  shown = @shown else return frame == 0
  formed_at = shown.formed_at else return false
  tick >= formed_at + @ticks_per_frame
    and @formed_ticks + 1 >= @ticks_per_frame
    and frame != shown.frame
    and if shown.frame + 1 < @frames.size {
      frame == shown.frame + 1
    } else {
      @repeats and frame == 0
    }
}

// Whether the unpaused ticks so far have come to a frame's time, if frames may be skipped.
pub spec fn Animation.is_time_for(self, frame: Int?) -> Bool {
  elapsed = @played_ticks / @ticks_per_frame
  frame
    == if @repeats or elapsed < @frames.size { elapsed % @frames.size } else { @frames.size - 1 }
}
