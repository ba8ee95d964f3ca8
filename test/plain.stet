// Compares tables of many shapes with the plain version, in a built program. An argument gives the
// number of rounds, for a longer search.
import random
import /tests/twins { Twins, random_settings }

// Columns, rows and the most balls. Some sides are just over or under a power of two.
const shapes = [
  (1, 1, 1),
  (1, 150, 3),
  (150, 1, 3),
  (8, 8, 8),
  (16, 13, 10),
  (31, 33, 12),
  (64, 64, 20),
  (65, 20, 12),
  (12, 129, 12),
  (130, 70, 70),
  (256, 40, 20),
  (4200, 4, 12),
]

fn main() {
  rounds = Env.args().first()?.to_int() else 6
  for seed in 0..rounds {
    var rng = random.new(seed)
    for (columns, rows, most_balls) in shapes {
      settings = random_settings(columns, rows, edit rng)
      for (favors_picture, pauses) in [(false, false), (true, false), (true, true)] {
        var twins = Twins.new(settings, seed, favors_picture, pauses)
        twins.run(ticks: 500, most_balls, calm: [10, 60][seed % 2])
      }
    }
  }

  Console.print("{3 * rounds * shapes.size} tables gave the plain version's answers")
}
