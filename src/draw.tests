import ./sampling { expect_chances, expect_normal, expect_share }

fn choose(n: Int, k: Int) -> F64 {
  var ways = 1.0
  for i in 0..k { ways *= F64(n - i) / F64(i + 1) }
  ways
}

test "a binomial draw has the textbook chances" {
  tries = each(1, 5, 60, 400)
  chance = each(0.02, 0.5, 0.7, 0.97)
  var rng = random.new(1)
  expect_chances(
    List.filled_by(20_000, _ => binomial(edit rng, tries, chance)),
    List.filled_by(
      tries + 1,
      k => choose(tries, k) * chance.powi(k) * (1.0 - chance).powi(tries - k),
    ),
  )
}

test "a huge binomial draw follows the normal curve" {
  tries = each(1_000_000_000, Int.max_value())
  chance = each(0.001, 0.5, 0.9)
  var rng = random.new(2)
  mean = F64(tries) * chance
  draws = List.filled_by(10_000, _ => binomial(edit rng, tries, chance))
  expect_normal(draws, mean, variance: mean * (1.0 - chance))
}

// A float has digits to spare near 0 and few near 1, so this goes to the last one at both ends.
test "the rarer outcome of a binomial draw follows the normal curve, whichever it is" {
  tries = each(1 << 40, 1 << 52, 1 << 58, Int.max_value())
  rarer = 0.5.powi(each(1, 9, 10, 20, 30, 40, 46, 50, 53))
  is_success_rarer = each(true, false)
  mean = F64(tries) * rarer
  if mean < 1000.0 { return }  // The curve is no guide to so few.

  var rng = random.new(11)
  draws = List.filled_by(2000, _ => {
    if is_success_rarer {
      binomial(edit rng, tries, rarer)
    } else {
      tries - binomial(edit rng, tries, 1.0 - rarer)
    }
  })

  expect_normal(draws, mean, variance: mean * (1.0 - rarer))
}

test "a rare event among very many tries follows Poisson's law" {
  var rng = random.new(3)
  expect_chances(
    List.filled_by(20_000, _ => binomial(edit rng, 1_000_000_000_000_000_000, 3e-18)),
    List.filled_by(30, k => (-3.0).exp() * 3.0.powi(k) / F64(k + 1).gamma()),
  )
}

test "an impossible try never succeeds, and a certain one always does" (seed: Int, tries: Count) {
  var rng = random.new(seed)
  expect binomial(edit rng, tries, 0.0) == 0
  expect binomial(edit rng, tries, 1.0) == tries
}

test "a hypergeometric draw has the textbook chances" {
  (pool, marked, picks) = each((2, 1, 1), (10, 4, 3), (10, 7, 8), (50, 1, 49), (500, 200, 240))
  var rng = random.new(4)
  expect_chances(
    List.filled_by(20_000, _ => hypergeometric(edit rng, pool, marked, picks)),
    List.filled_by(
      picks + 1,
      k => choose(marked, k) * choose(pool - marked, picks - k) / choose(pool, picks),
    ),
  )
}

test "a huge hypergeometric draw follows the normal curve" {
  pool = each(1_000_000_000_000, Int.max_value())
  picks = each(10_000_000, pool / 2, pool - 10_000_000)
  var rng = random.new(5)
  draws = List.filled_by(5000, _ => hypergeometric(edit rng, pool, pool / 4, picks))

  // Whole numbers are subtracted first, since a float can't hold the draws exactly.
  expect_normal(
    draws.map(drawn => drawn - picks / 4),
    0.0,
    variance: F64(picks) * 0.25 * 0.75 * F64(pool - picks) / F64(pool),
  )
}

test "picking all but one of a huge pool leaves a random one" {
  pool = Int.max_value()
  var rng = random.new(6)
  expect_chances(
    List.filled_by(5000, _ => pool / 4 - hypergeometric(edit rng, pool, pool / 4, pool - 1)),
    [0.75, 0.25],
  )
}

test "a group's place in the list doesn't change its chances" {
  place = each(0..3)
  var rng = random.new(7)
  expect_chances(
    List.filled_by(10_000, _ => pick_up_to(edit rng, [4, 4, 4], 5)[place]),
    List.filled_by(5, k => choose(4, k) * choose(8, 5 - k) / choose(12, 5)),
  )
}

test "everything is picked if the limit allows it" {
  var rng = random.new(8)
  expect pick_up_to(edit rng, [3, 0, 5], each(8, 100)) == [3, 0, 5]
  expect pick_up_to(edit rng, [], 4).is_empty()
}

test "a few tries that are almost certain all succeed" {
  var rng = random.new(9)
  tries = each(1..60)
  expect binomial(edit rng, tries, 1.0 - each(1e-16, 1e-14)) == tries
}

test "a binomial draw ends for any chance, however near 0 or 1" (
  seed: Int,
  tries: Count,
  chance: Chance,
) {
  var rng = random.new(seed)
  expect binomial(edit rng, tries, each(chance, 1.0 - chance, chance * 1e-15, 1.0 - chance * 1e-15))
    <= tries
}

// The chance that a gamma draw of a whole shape is above x.
fn gamma_above(shape: Int, x: F64) -> F64 {
  var sum = 0.0
  for k in 0..shape { sum += x.powi(k) / F64(k + 1).gamma() }
  sum * (-x).exp()
}

// A binomial draw uses large shapes, where an error here is too small for its own tests to see.
test "a gamma draw has the textbook chances" {
  shape = each(1, 2, 25)
  var rng = random.new(10)
  draws = List.filled_by(50_000, _ => gamma(edit rng, F64(shape)))
  for z in [-0.95, -0.5, 0.0, 1.0, 3.0] {
    x = F64(shape) + z * F64(shape).sqrt()
    expect_share(draws.count(drawn => drawn > x), draws.size, gamma_above(shape, x))
  }
}
