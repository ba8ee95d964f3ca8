// When each ball last began to move, kept so that 64 balls can be tested at once.
import ./block { bit_for, each_bit }

// An unused lane's time never comes.
type Group { moved_at: [Int; 64] = [Int.max_value(); 64], resting: u64 = 0 }

inline fn Group.moved_by(self, time: Int) -> u64 {
  var mask: u64 = 0
  for k in 0..64 {
    mask |= if @moved_at[k] <= time { u64(1) << k } else { 0 }
  }

  mask
}

pub type Timers { groups: List<Group> = [] }

pub fn Timers.new() -> Timers { Timers {} }

// Records that a ball has begun a hop, or that the next ball has been added.
pub inline fn Timers.start(edit self, ball: Size, now: Int) {
  if ball / 64 == @groups.size { @groups.push(Group {}) }
  edit group = @groups[ball / 64]
  group.moved_at[ball % 64] = now
  group.resting &= ~bit_for(ball)
}

pub inline fn Timers.rest(edit self, ball: Size) { @groups[ball / 64].resting |= bit_for(ball) }

// Whether a ball that began to move by this time has still to come to rest.
pub simd fn Timers.is_any_moving_since(self, time: Int) -> Bool {
  @groups.any(group => group.moved_by(time) & ~group.resting != 0)
}

// Offers a hop to each resting ball whose last one began at least `pace` ticks ago, in order.
pub inline fn Timers.offer_hops(edit self, now: Int, pace: Int, starts_hop: fn(Size) -> Bool) {
  for position in 0..@groups.size {
    each_bit(@groups[position].moved_by(now - pace) & @groups[position].resting, bit => {
      if starts_hop(64 * position + bit) { @start(64 * position + bit, now) }
    })
  }
}
