// Helpers that test whether random draws follow a distribution. Every test that uses them has a
// fixed seed, and allows five standard errors.

// `chances[k]` is the chance of drawing k.
pub fn expect_chances(draws: [Int], chances: [F64]) {
  var seen = List.filled(chances.size, 0)
  for drawn in draws { seen[drawn] += 1 }

  var seen_so_far = 0, chance_so_far = 0.0
  for value, chance in chances {
    if chance == 0.0 { expect seen[value] == 0 }
    seen_so_far += seen[value]
    chance_so_far += chance
    expect_share(seen_so_far, draws.size, min(chance_so_far, 1.0))
  }
}

// Compares the shares below five points of the curve.
pub fn expect_normal(draws: [Int], mean: F64, variance: F64) {
  for z in [-2.5, -1.0, 0.0, 1.0, 2.5] {
    below = draws.count(drawn => F64(drawn) < mean + z * variance.sqrt())
    expect_share(below, draws.size, 0.5 * (-z / 2.0.sqrt()).erfc())
  }
}

// Compares the shares of two equally many draws that are at or below each value.
pub fn expect_alike(draws: [Int], others: [Int]) {
  for value in Set.of(others) {
    hits = draws.count(drawn => drawn <= value)
    other_hits = others.count(drawn => drawn <= value)
    chance = F64(hits + other_hits) / F64(2 * draws.size)
    expect F64(hits - other_hits).abs()
      <= 5.0 * (F64(2 * draws.size) * chance * (1.0 - chance)).sqrt()
  }
}

pub fn expect_share(hits: Int, tries: Int, chance: F64) {
  mean = F64(tries) * chance

  // The 1 is there because hits are whole, and the mean may be a small fraction.
  expect (F64(hits) - mean).abs() <= 5.0 * (mean * (1.0 - chance)).sqrt() + 1.0
}
