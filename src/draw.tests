import ./sampling { expect_chances, expect_normal }

fn choose(n: Int, k: Int) -> F64 {
  var ways = 1.0
  for i in 0..k { ways *= F64(n - i) / F64(i + 1) }
  ways
}

test "a binomial draw has the textbook chances" {
  tries = each(1, 5, 60, 400)
  chance = each(0.02, 0.5, 0.7, 0.97)
  var rng = random.new(1)
  expect_chances(
    List.filled_by(20_000, _ => binomial(edit rng, tries, chance)),
    List.filled_by(
      tries + 1,
      k => choose(tries, k) * chance.powi(k) * (1.0 - chance).powi(tries - k),
    ),
  )
}

test "a huge binomial draw follows the normal curve" {
  tries = each(1_000_000_000, Int.max_value())
  chance = each(0.001, 0.5, 0.9)
  var rng = random.new(2)
  mean = F64(tries) * chance
  draws = List.filled_by(10_000, _ => binomial(edit rng, tries, chance))
  expect_normal(draws, mean, variance: mean * (1.0 - chance))
}

test "a rare event among very many tries follows Poisson's law" {
  var rng = random.new(3)
  expect_chances(
    List.filled_by(20_000, _ => binomial(edit rng, 1_000_000_000_000_000_000, 3e-18)),
    List.filled_by(30, k => (-3.0).exp() * 3.0.powi(k) / F64(k + 1).gamma()),
  )
}

test "an impossible try never succeeds, and a certain one always does" (seed: Int, tries: Count) {
  var rng = random.new(seed)
  expect binomial(edit rng, tries, 0.0) == 0
  expect binomial(edit rng, tries, 1.0) == tries
}
