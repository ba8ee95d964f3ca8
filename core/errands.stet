// How a Table starts and finishes its balls' hops, and keeps its report of them.
part of pintable

// What a ball was last asked to do, and when it was sent or delivered.
type Errand = none_yet | sent(Int) | delivered(Int)

simd fn Table.start_hops(edit self) {
  claim @surface.has_same_balls(old @surface)

  @timers.offer_hops(@now, @settings.ticks_per_pin, ball => {
    invariant @traffic.grid() == (old @traffic).grid(), @traffic.ball_count() == @errands.size
    invariant every each in 0..@errands.size { agree_on(each, @surface, @traffic, @report) }

    to = @traffic.next_hop(ball) else return false
    proof positions_are_apart(@traffic)
    @surface.start_hop(ball, to)
    true
  })
}

// Records where the balls that have just rolled are.
inline fn finish_hops(surface: Surface, edit traffic: Traffic, edit report: [Ball]) {
  proved require every ball in 0..report.size {
    agree_on(ball, surface, traffic, report)
      or (has_rolled(ball, surface, traffic) and surface.newly_resting.has(ball))
  }

  proved require traffic.ball_count() == report.size

  claim traffic.grid() == (old traffic).grid(), traffic.ball_count() == report.size
  claim every ball in 0..report.size { agree_on(ball, surface, traffic, report) }

  rested = surface.newly_resting
  for position, ball in rested {
    invariant every each in 0..report.size {
      agree_on(each, surface, traffic, report)
        or (has_rolled(each, surface, traffic)
          and any i in position..rested.size { rested[i] == each })
    }

    place = surface.hollows[ball].ball
    report[ball].place = place
    if place != traffic.place_of(ball) { traffic.finish_hop(ball) }
  }
}

inline fn Table.note_arrivals(edit self) -> List<Delivery> {
  for ball in @surface.newly_resting { @timers.rest(ball) }

  var deliveries = List<Delivery>()
  if replace(edit @has_new_errands, false) {
    for ball in 0..@errands.size { @update_ball(ball, edit deliveries) }
  } else {
    for position in 0..@surface.newly_resting.size {
      @update_ball(@surface.newly_resting[position], edit deliveries)
    }
  }

  deliveries
}

fn Table.update_ball(edit self, ball: Int, edit deliveries: List<Delivery>) {
  Hollow { ball: place, stage, .. } = @surface.hollows[ball]
  if @traffic.has_arrived(ball) and stage is :resting and @errands[ball] is :sent(sent_at) {
    deliveries.push(Delivery { ball, place, sent_at, delivered_at: @now })
    @errands[ball] = :delivered(@now)
  }

  @report[ball] = Ball { place, status: @status_of(ball) }
}

fn Table.status_of(self, ball: Int) -> Status {
  if @surface.hollows[ball].stage is :forming { return :placing }
  match @errands[ball] {
    :none_yet => :idle
    :sent(_) => if @traffic.is_blocked(ball) { :blocked } else { :traveling }
    :delivered(tick) => :delivered(tick)
  }
}
