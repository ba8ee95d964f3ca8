// The plain version of the package, which the tests compare it with. It does all of a tick's work
// afresh, in the most direct way. Its callers don't make mistakes, so it refuses very little.
import pintable { Ball, Command, Count, Delivery, Picture, Place, Settings, Status }
import /core/grid { Grid, HeightMap }
import ./traffic { Traffic }
import ./motion { Limits }
import ./relief
import ./surface { Surface }

const patience = 16

type Errand = none_yet | sent(Int) | delivered(Int)

type BallRecord { errand: Errand, moved_at: Int }

type Animation {
  frames: List<HeightMap>,
  ticks_per_frame: Count,
  repeats: Bool,
  plays_every_frame: Bool,
  started_at: Int,
  shown: Int? = none,
  taken_at: Int = 0,
  formed_at: Int? = none,
  is_paused: Bool = false,

  // The ticks that ran while it was paused.
  paused_ticks: List<Int> = [],
}

// How many ticks after one, and up to another, weren't paused.
fn Animation.unpaused_ticks(self, after: Int, last: Int) -> Int {
  last - after - @paused_ticks.count(tick => after < tick <= last)
}

fn Animation.frame_due(self, now: Int) -> Int {
  if @is_paused and @shown is some(shown) { return shown }
  if @plays_every_frame {
    shown = @shown else return 0
    formed_at = @formed_at else return shown
    if @unpaused_ticks(formed_at, now + 1) < @ticks_per_frame { return shown }
    if shown + 1 < @frames.size { return shown + 1 }
    return if @repeats { 0 } else { shown }
  }

  elapsed = @unpaused_ticks(@started_at, now) / @ticks_per_frame
  if @repeats { elapsed % @frames.size } else { min(elapsed, @frames.size - 1) }
}

pub type PlainTable {
  pub readonly settings: Settings,

  pub readonly now: Int = 0,
  surface: Surface,
  traffic: Traffic,
  animation: Animation? = none,

  records: List<BallRecord> = [],

  // The last time that no ball was late.
  on_time_at: Int = 0,

  wait_limit: Count? = none,

  // The ticks in which the picture has waited since it last advanced.
  stalls: List<Int> = [],

  // Those of them that began with the limit reached.
  overdue_stalls: List<Int> = [],

  // A row for each tick in which it was passed over, if it still has a pin that a hollow has left.
  passed_over: List<Int> = [],

  // The most times that one row has been in that list since the pins were last at their targets.
  longest_trench_wait: Int = 0,
}

pub fn PlainTable.new(settings: Settings) -> PlainTable {
  layout = Grid { columns: settings.columns, rows: settings.rows }
  limits = Limits { max_step: settings.max_step, max_travel: settings.max_travel }
  PlainTable {
    settings,
    surface: Surface.new(layout, limits, settings.rows_per_tick, settings.hollow_depth),
    traffic: Traffic.new(layout),
  }
}

pub fn PlainTable.play(
  edit self,
  take frames: List<List<u8>>,
  ticks_per_frame: Count,
  repeats: Bool = true,
  plays_every_frame: Bool = false,
) {
  layout = @surface.pins.grid
  var fitted = List<HeightMap>()
  for bytes in take frames {
    fitted.push(relief.fit(HeightMap { grid: layout, bytes }, @settings.max_step))
  }

  @animation = Animation {
    frames: fitted,
    ticks_per_frame,
    repeats,
    plays_every_frame,
    started_at: @now,
  }
}

pub fn PlainTable.show(edit self, take frame: List<u8>) { @play([frame], 1) }

pub fn PlainTable.pause(edit self) {
  if edit @animation is some(animation) { animation.is_paused = true }
}

pub fn PlainTable.resume(edit self) {
  if edit @animation is some(animation) { animation.is_paused = false }
}

pub fn PlainTable.is_paused(self) -> Bool { @animation?.is_paused else false }

pub fn PlainTable.set_wait_limit(edit self, ticks: Count?) { @wait_limit = ticks }

pub fn PlainTable.add_ball(edit self, place: Place) -> Int? {
  if not @traffic.add(place) { return none }
  @surface.add_hollow(place)
  @records.push(BallRecord { errand: :none_yet, moved_at: @now })
  @records.size - 1
}

pub fn PlainTable.send(edit self, ball: Int, destination: Place) {
  @traffic.send(ball, destination)
  @records[ball].errand = :sent(@now)
}

pub fn PlainTable.tick(edit self) -> ignorable List<Delivery> {
  (before, waits) = (@picture(), @is_picture_waiting())
  @traffic.plan()
  if not @has_late_ball() { @on_time_at = @now }
  turns = 255.ceil_div(Int(min(@settings.max_step, @settings.max_travel)))
  long_time = 4 * turns * @settings.rows.ceil_div(@settings.rows_per_tick)
  is_overdue = @now - @on_time_at > long_time
  may_hop = not @has_late_ball() or (@surface.had_spare_room() and not is_overdue)
  if @has_reached_limit() and waits { @overdue_stalls.push(@now) }
  if may_hop and (@is_long_at_rest() or not @has_reached_limit()) and not @is_mending() {
    @start_hops()
  }

  if @surface.is_ready_for_relief() and not @has_late_ball() { @show_due_frame() }
  @surface.tick()
  @now += 1
  if edit @animation is some(animation) and animation.is_paused {
    animation.paused_ticks.push(@now)
  }

  if edit @animation is some(animation) and animation.shown is not none {
    if animation.formed_at is none and @surface.is_at_target() { animation.formed_at = @now }
  }

  if waits { @stalls.push(@now) }
  if @picture() != before { (@stalls, @overdue_stalls) = ([], []) }
  @note_trenches()
  @note_arrivals()
}

fn PlainTable.note_trenches(edit self) {
  if @wait_limit is none or @picture()?.formed_at is none or @surface.is_at_target() {
    (@passed_over, @longest_trench_wait) = ([], 0)
    return
  }

  rows = List.filled_by(@settings.rows, y => y).filter(y => @surface.is_below_target(y))
  @passed_over.retain(y => rows.has(y))
  for y in rows {
    if @surface.was_passed_over(y) { @passed_over.push(y) }
    @longest_trench_wait = max(@longest_trench_wait, @passed_over.count(row => row == y))
  }
}

fn PlainTable.is_mending(self) -> Bool {
  limit = @wait_limit else return false
  @picture() is not none and @longest_trench_wait >= limit
}

fn PlainTable.is_picture_waiting(self) -> Bool {
  animation = @animation else return false
  animation.shown != animation.frame_due(@now) or animation.formed_at is none
}

fn PlainTable.has_reached_limit(self) -> Bool {
  limit = @wait_limit else return false
  @stalls.size >= limit
}

// Whether it's paused on a frame that has formed, and has been for as long as it was overdue.
fn PlainTable.is_long_at_rest(self) -> Bool {
  animation = @animation else return false
  animation.is_paused
    and animation.formed_at is not none
    and animation.unpaused_ticks(@now - @overdue_stalls.size, @now) == 0
}

fn PlainTable.start_hops(edit self) {
  for ball, edit record in @records {
    is_due = @now - record.moved_at >= @settings.ticks_per_pin
    if is_due and @surface.hollows[ball].stage is :resting and @traffic.next_hop(ball) is some(to) {
      @surface.start_hop(ball, to)
      record.moved_at = @now
    }
  }
}

fn PlainTable.has_late_ball(self) -> Bool {
  for ball, hollow in @surface.hollows {
    if hollow.stage is not :resting and @now - @records[ball].moved_at >= patience { return true }
  }

  false
}

fn PlainTable.note_arrivals(edit self) -> List<Delivery> {
  var deliveries = List<Delivery>()
  for ball, hollow in @surface.hollows {
    if hollow.stage is not :resting { continue }
    if hollow.ball != @traffic.place_of(ball) { @traffic.finish_hop(ball) }
    if @records[ball].errand is :sent(sent_at) and @traffic.has_arrived(ball) {
      deliveries.push(Delivery { ball, place: hollow.ball, sent_at, delivered_at: @now })
      @records[ball].errand = :delivered(@now)
    }
  }

  deliveries
}

fn PlainTable.show_due_frame(edit self) {
  edit animation = @animation else return
  due = animation.frame_due(@now)
  if animation.shown == due { return }
  @surface.show(animation.frames[due])
  animation.shown = due
  animation.taken_at = @now + 1
  animation.formed_at = none
}

pub fn PlainTable.picture(self) -> Picture? {
  animation = try @animation
  Picture {
    frame: try animation.shown,
    taken_at: animation.taken_at,
    formed_at: animation.formed_at,
  }
}

pub fn PlainTable.heights(self) -> [u8] { @surface.pins.bytes }

pub fn PlainTable.commands(self) -> List<Command> {
  List.filled_by(@surface.bus.sent.size, position => @surface.bus.command(position))
}

pub fn PlainTable.balls(self) -> List<Ball> {
  List.filled_by(@records.size, ball => {
    Ball { place: @surface.hollows[ball].ball, status: @status_of(ball) }
  })
}

pub fn PlainTable.is_carrying(self) -> Bool {
  for ball in 0..@records.size {
    if @status_of(ball) is :placing | :traveling { return true }
  }

  @traffic.is_busy()
}

fn PlainTable.status_of(self, ball: Int) -> Status {
  if @surface.hollows[ball].stage is :forming { return :placing }
  match @records[ball].errand {
    :none_yet => :idle
    :sent(_) => if @traffic.is_blocked(ball) { :blocked } else { :traveling }
    :delivered(tick) => :delivered(tick)
  }
}
