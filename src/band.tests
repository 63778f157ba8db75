import random

type Small = Int where 0 <= it <= 20

test "it recovers the unknowns that the equations were made from" (
  size: Small,
  reach: Small,
  seed: u32,
) {
  var rng = random.new(seed), equations = Equations.new(size, reach)
  unknowns = List.filled_by(size, _ => rng.float() - 0.5)
  for column in 0..size {
    for row in max(0, column - reach)..min(size, column + reach + 1) {
      is_gap = rng.below(3) == 0
      entry = if row == column { F64(2 * reach + 1) } else if is_gap { 0.0 } else { -rng.float() }
      equations.add(row, column, entry)
      equations.add_right(row, entry * unknowns[column])
    }
  }

  solution = equations.solve()
  expect solution.size == size
  for at, value in solution { expect value.is_near(unknowns[at], 1e-12) }
}
