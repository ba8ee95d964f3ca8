// The exhibition's looping animations.
import math { tau }
import random

pub const frame_count = 64

// The angle is in whole turns.
pub fn sine(turns: F64) -> F64 { (tau * turns).sin() }

// Ripples, drifting hills and lettering take turns, and no two animations are alike.
pub fn animation(number: Int, side: Int) -> List<List<u8>> {
  var rng = random.new(number)
  match number % 3 {
    0 => ripples(side, edit rng)
    1 => hills(side, edit rng)
    else => lettering(side, edit rng)
  }
}

fn ripples(side: Int, edit rng: random.Rng) -> List<List<u8>> {
  (center_x, center_y) = (rng.below(side), rng.below(side))
  wavelength = F64(rng.between(24, 60))
  wave = List.filled_by(256, i => u8((128.0 + 100.0 * sine(F64(i) / 256.0)).to_int_clamped(0, 255)))
  phases = List.filled_by(side * side, i => {
    (x, y) = (F64(i % side - center_x), F64(i / side - center_y))
    u8.wrap((256.0 * (x * x + y * y).sqrt() / wavelength).to_int_clamped(0, 1 << 30))
  })

  List.filled_by(frame_count, frame => {
    phases.map(phase => wave[Int(phase -% u8(frame * 256 / frame_count))])
  })
}

fn hills(side: Int, edit rng: random.Rng) -> List<List<u8>> {
  (width, depth) = (F64(rng.between(50, 120)), F64(rng.between(50, 120)))
  List.filled_by(frame_count, frame => {
    drift = F64(frame) / F64(frame_count)
    across =
      List.filled_by(side, x => (128.0 * sine(F64(x) / width + drift)).to_int_clamped(-128, 128))
    var heights = List<u8>()
    heights.reserve_exact(side * side)
    for y in 0..side {
      along = (110.0 * sine(F64(y) / depth - drift)).to_int_clamped(-110, 110)
      for level in across { heights.push(u8(128 + level * along / 128)) }
    }

    heights
  })
}

// Lines of raised letters scroll sideways. Each is 5 by 7 blocks, in a cell of 8 by 8.
fn lettering(side: Int, edit rng: random.Rng) -> List<List<u8>> {
  block = side / 64
  is_raised = List.filled_by(64 * 64, i => i % 8 < 5 and i / 64 % 8 < 7 and rng.chance(0.55))
  List.filled_by(frame_count, frame => {
    var heights = List<u8>()
    heights.reserve_exact(side * side)
    for line in 0..64 {
      row = List.filled_by(side, x => {
        u8(if is_raised[line * 64 + (x / block + frame) % 64] { 220 } else { 60 })
      })

      for _ in 0..block { heights.extend(row) }
    }

    heights
  })
}
