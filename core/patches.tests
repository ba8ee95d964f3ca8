import random

// Some are a multiple of 2^16 apart, and some lie across one.
fn random_span(edit rng: random.Rng) -> Span {
  start = [0, 65_500, 131_072][rng.below(3)] + rng.below(80)
  Span { start, end: start + 1 + rng.below([4, 260][rng.below(2)]) }
}

test "the patches that are found are those that overlap" (seed: u16) {
  var rng = random.new(seed), patches = Patches.new(), near = List<Size>()
  for _ in 0..1 + rng.below(70) {
    patches.push(Patch { columns: random_span(edit rng), rows: random_span(edit rng) })
  }

  numbers = List.filled_by(patches.all.size, number => Size(number))
  for number, patch in patches.all {
    patches.find_near(number, edit near)
    expect near == numbers.filter(other => other != number and patches.all[other].overlaps(patch))
  }
}
