// The words that the claims on a Table use.
part of pintable

// Whether the traffic and the report have a ball where it really is, and it's cleared for any hop
// that it's making.
spec fn agree_on(ball: Int, surface: Surface, traffic: Traffic, report: [Ball]) -> Bool {
  0 <= ball < min(surface.hollows.size, report.size)
    and traffic.position(ball).at == surface.hollows[ball].ball
    and traffic.position(ball).has(surface.hollows[ball].next)
    and report[ball].place == surface.hollows[ball].ball
}

spec fn Table.playback(self) -> (Int, Int, Bool, Bool)? {
  animation = try @animation
  (animation.frames.size, animation.ticks_per_frame, animation.repeats, animation.plays_every_frame)
}

spec fn Table.clock(self) -> (Int, Int)? {
  animation = try @animation
  (animation.played_ticks, animation.formed_ticks)
}

spec fn Table.is_in_shape(self) -> Bool { @surface.pins.scene().is_at(@surface.shape.target.bytes) }

spec fn Table.has_taken(self) -> Bool { @picture()?.taken_at == @now }

// Whether the report is right for the last tick, given the one from before it.
spec fn Table.has_reported_from(self, before: Picture?) -> Bool {
  shown = @picture() else return before is none
  if not @has_taken() and before?.formed_at is not none { return shown == before }
  (@has_taken() or before == Picture { frame: shown.frame, taken_at: shown.taken_at })
    and if @is_in_shape() { shown.formed_at == @now } else { shown.formed_at is none }
}

// Whether the frame that's due in the next tick has still to be taken, or to form.
spec fn Table.is_waiting(self) -> Bool {
  animation = @animation else return false
  not (@picture() is some(shown)
    and shown.frame == animation.frame_due()
    and shown.formed_at is not none)
}

spec fn Settings.grid(self) -> Grid { Grid { columns: @columns, rows: @rows } }

spec fn has_rolled(ball: Int, surface: Surface, traffic: Traffic) -> Bool {
  0 <= ball < surface.hollows.size
    and traffic.position(ball).next == surface.hollows[ball].ball
    and traffic.position(ball).at != surface.hollows[ball].ball
    and surface.hollows[ball].next == surface.hollows[ball].ball
}
