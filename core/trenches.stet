// Counts how long the bus keeps pins waiting to rise again, after a hollow has left them.
//
// Once a frame has formed, only a hollow lowers a pin, so those are the pins below their targets.
// Holding rows get their turns however busy the balls are, so only a decorative row's wait counts.
import ./grid { Count }
import ./surface { Surface }

pub type Trenches {
  // For each row, in how many ticks it has been passed over since it last had no such pin.
  waits: List<Int>,

  // The most that any row has waited since every pin was last at its target.
  pub readonly longest_wait: Int = 0,
}

pub fn Trenches.new(rows: Count) -> Trenches { Trenches { waits: List.filled(rows, 0) } }

// Call this after the surface's tick.
pub fn Trenches.count_tick(edit self, surface: Surface) {
  for y, edit wait in @waits {
    is_passed_over = surface.bus.has_passed_over(y)
    if wait == 0 and not is_passed_over { continue }
    wait = if surface.has_low_pin(y) { wait + Int(is_passed_over) } else { 0 }
    @longest_wait = max(@longest_wait, wait)
  }

  if @longest_wait > 0 and surface.has_formed() { @clear() }
}

pub fn Trenches.clear(edit self) {
  if replace(edit @longest_wait, 0) > 0 { @waits.fill(0) }
}
