// Random draws of whole numbers. None of them visits the items one at a time, so a trillion
// molecules cost little more than a thousand. None substitutes a normal curve for the real
// distribution either, so small counts are right too.
import random { Rng }

pub type Count = Int where it >= 0
pub type Chance = F64 where 0.0 <= it <= 1.0, "must be from 0 to 1"

// With fewer successes or failures than this to expect, it's quickest to count them one by one.
const few_to_expect = 24.0

// Floats nearer to 1 than this are too coarse to tell apart the few failures among very many tries.
const almost_certain = 0.999

// Returns how many of `tries` succeed, if each does so independently with this chance.
pub fn binomial(edit rng: Rng, tries: Count, chance: F64) -> Count {
  claim result <= tries
  claim if result > 0 { chance > 0.0 }

  if chance > almost_certain {
    tries - count_by_ranks(edit rng, tries, 1.0 - chance)
  } else {
    count_by_ranks(edit rng, tries, chance)
  }
}

// A binomial draw for a chance that isn't almost certain.
fn count_by_ranks(edit rng: Rng, tries: Count, chance: F64) -> Count {
  claim result <= tries
  claim if result > 0 { chance > 0.0 }

  // Give each try a uniform number, and let it succeed if that's below the chance. Drawing the
  // number of just one rank settles every try on one side of it. The rest are the same problem
  // again, with about the square root of the successes to expect.
  var successes = 0, open: Count = tries, p = chance
  while open > 0 and p > 0.0 {
    if p >= 1.0 { return successes + open }
    rarer = min(p, 1.0 - p)
    if F64(open) * rarer < few_to_expect {
      rare = count_rare(edit rng, open, rarer)
      return successes + if p <= 0.5 { rare } else { open - rare }
    }

    rank = (F64(open) * p).to_int_clamped(1, open)
    at_rank = beta(edit rng, F64(rank), F64(open - rank + 1))
    if at_rank < p {
      successes += rank
      open -= rank
      p = (p - at_rank) / (1.0 - at_rank)
    } else {
      open = rank - 1
      p = p / at_rank
    }
  }

  successes
}

// Returns how many marked items are among `picks` that are taken from a pool at random, without
// putting any back.
pub fn hypergeometric(edit rng: Rng, pool: Count, marked: Count, picks: Count) -> Count {
  require marked <= pool, picks <= pool
  claim result <= marked and result <= picks and picks - result <= pool - marked

  // Shortlist each item independently, at the rate that would give the right number on average. A
  // list that's too long becomes the pool. One that isn't is taken, and the rest come from outside
  // it. Either way, only about the square root of the picks are left to settle.
  var found: Count = 0, good: Count = marked, other: Count = pool - marked, wanted: Count = picks
  loop {
    invariant wanted <= good + other and found + good <= marked and found + wanted <= picks
    invariant picks - wanted - found + other <= pool - marked

    if wanted == 0 or good == 0 { return found }
    if other == 0 { return found + wanted }
    if wanted == good + other { return found + good }

    good_listed = binomial_of_ratio(edit rng, good, wanted, good + other)
    other_listed = binomial_of_ratio(edit rng, other, wanted, good + other)
    if good_listed + other_listed > wanted {
      good = good_listed
      other = other_listed
    } else {
      found += good_listed
      good -= good_listed
      other -= other_listed
      wanted -= good_listed + other_listed
    }
  }
}

// Takes `limit` items at random from groups of these sizes, or all the items if there aren't that
// many. Returns how many came from each group.
pub fn pick_up_to(edit rng: Rng, groups: [Count], limit: Count) -> List<Count> {
  claim result.size == groups.size
  claim every i in 0..groups.size { result[i] <= groups[i] }
  claim result.sum() == min(limit, groups.sum())

  var pool: Count = groups.sum(), picked = List<Count>()
  var wanted: Count = min(limit, pool)
  for group in groups {
    from_group = hypergeometric(edit rng, pool, group, wanted)
    picked.push(from_group)
    pool -= group
    wanted -= from_group
  }

  picked
}

// A binomial draw with the chance `part / whole`. A float would round a ratio that's very near 1
// up to 1, so for a large ratio this draws the failures.
fn binomial_of_ratio(edit rng: Rng, tries: Count, part: Count, whole: Count) -> Count {
  claim result <= tries

  if part <= whole / 2 {
    binomial(edit rng, tries, F64(part) / F64(whole))
  } else {
    tries - binomial(edit rng, tries, F64(whole - part) / F64(whole))
  }
}

// A binomial draw that adds up the chances of 0, 1, 2 … successes until they pass a uniform number.
fn count_rare(edit rng: Rng, tries: Count, chance: F64) -> Count {
  // With a chance near 1, the chance of none would round to 0, and the sum would never grow.
  require chance <= 0.5
  claim result <= tries

  odds = chance / (1.0 - chance)
  chance_of_none = (F64(tries) * (-chance).log1p()).exp()
  loop {
    var left = rng.float(), term = chance_of_none, successes: Count = 0
    while term > 0.0 and successes < tries {
      if left < term { return successes }
      left -= term
      term *= odds * F64(tries - successes) / F64(successes + 1)
      successes += 1
    }

    // Otherwise rounding left the chances' sum just short of the number, so draw another.
    if left < term { return successes }
  }
}

// Both shapes must be at least 1.
fn beta(edit rng: Rng, a: F64, b: F64) -> F64 {
  x = gamma(edit rng, a)
  x / (x + gamma(edit rng, b))
}

// Marsaglia and Tsang's method (2000), for a shape of at least 1.
fn gamma(edit rng: Rng, shape: F64) -> F64 {
  d = shape - 1.0 / 3.0
  c = 1.0 / (9.0 * d).sqrt()
  loop {
    x = rng.normal()
    t = c * x
    if t <= -1.0 { continue }

    // The paper's v is 1 + growth. Keeping the 1 apart saves the digits that a huge d magnifies.
    growth = t * (3.0 + t * (3.0 + t))
    u = rng.float()
    if u < 1.0 - 0.0331 * x * x * x * x or u.ln() < 0.5 * x * x + d * (3.0 * t.log1p() - growth) {
      return d + d * growth
    }
  }
}
