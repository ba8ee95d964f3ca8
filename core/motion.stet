// How far pins may move in one tick.
//
// A pin heads for its target, but stays within a step of where its neighbors stand now. If the
// targets keep to the step as well, that's safe whichever neighbors move too, and however far each
// has got. So any rows can be sent, in any order, and no motor has to keep time with another.
//
// It can't jam either. A pin that's kept from rising has a neighbor a whole step below it, which
// must be below its own target too. So the lowest pin that has to rise always can, and likewise
// the highest that has to sink.

pub data Limits { max_step: u8, max_travel: u8 }

// Returns where a pin goes in this tick, given the lowest and highest of its neighbors.
pub inline fn next_height(height: u8, target: u8, lowest: u8, highest: u8, limits: Limits) -> u8 {
  spec is_within_step = highest - limits.max_step <= height <= lowest + limits.max_step

  claim if is_within_step { is_between(result, height, target) }
  claim if is_within_step { gap(result, height) <= limits.max_travel }

  // A pin that's off its target only waits for a neighbor that's a whole step behind it.
  claim if is_within_step and limits.max_travel > 0 and result == height {
    target == height
      or (target > height and height == lowest + limits.max_step)
      or (target < height and height == highest - limits.max_step)
  }

  ceiling = min(lowest.saturating_add(limits.max_step), height.saturating_add(limits.max_travel))
  floor = max(highest.saturating_sub(limits.max_step), height.saturating_sub(limits.max_travel))
  max(min(target, ceiling), floor)
}

pub inline fn move_pin(height: u8, target: u8, around: [u8; 4], limits: Limits) -> u8 {
  lowest = min(min(around[0], around[1]), min(around[2], around[3]))
  highest = max(max(around[0], around[1]), max(around[2], around[3]))
  next_height(height, target, lowest, highest, limits)
}

spec fn gap(a: Int, b: Int) -> Int { max(a - b, b - a) }

pub spec fn is_between(height: Int, from: Int, to: Int) -> Bool {
  from <= height <= to or to <= height <= from
}

// A pin at the start of a tick, with its four neighbors' heights.
pub data Pin { height: u8, target: u8, around: [u8; 4] }

// Two neighbors stay within the step, wherever each of them is on its way.
pub proof fn step_holds_while_moving(a: Pin, b: Pin, a_now: u8, b_now: u8, limits: Limits) {
  require a.around.has(b.height), b.around.has(a.height)
  require every other in a.around { gap(a.height, other) <= limits.max_step }
  require every other in b.around { gap(b.height, other) <= limits.max_step }
  require gap(a.target, b.target) <= limits.max_step
  require is_between(a_now, a.height, move_pin(a.height, a.target, a.around, limits))
  require is_between(b_now, b.height, move_pin(b.height, b.target, b.around, limits))

  claim gap(a_now, b_now) <= limits.max_step
}
