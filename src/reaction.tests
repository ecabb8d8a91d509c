import ./enzyme { with_enzyme }
import ./plan { Positive, Reagent }
import ./plans { class, plan_of, reagent }
import ./sampling { expect_chances }

test "a perfect class doubles, and one that can't be copied stays as it is" {
  var rng = random.new(1)
  tube = amplify(edit rng, plan_of([class("perfect", 3, 1.0), class("inert", 5, 0.0)]), 4)
  expect tube[0].counts == [3, 6, 12, 24, 48]
  expect tube[1].counts == [5, 5, 5, 5, 5]
}

test "nothing is copied without reagents" {
  var rng = random.new(2)
  expect amplify(edit rng, plan_of([class("a", 3, 1.0)], copies: 0), 2)[0].counts == [3, 3, 3]
}

test "copying slows as the reagents dwindle" {
  var rng = random.new(3)
  plan = plan_of([class("a", 1_000_000_000, 0.8)], copies: 1_000_000_000_000)
  var expected = 1e9
  for count in amplify(edit rng, plan, 20)[0].counts {
    expect (F64(count) / expected - 1.0).abs() < 0.0002
    expected += expected * 0.8 * (1.0 - (expected - 1e9) / 1e12)
  }
}

test "the best enzyme at most doubles a class, and dwindling reagents slow it from the start" {
  var rng = random.new(10)
  plan = with_enzyme(plan_of([class("a", 1_000_000_000, 0.9)], copies: 4_000_000_000), 2)
  counts = amplify(edit rng, plan, 2)[0].counts
  expect counts[1] == 2_000_000_000

  // Three quarters of the reagent is left for the second cycle.
  expect (F64(counts[2]) / 3.5e9 - 1.0).abs() < 0.0002
}

test "the scarcest reagent slows every class, wherever it's listed" {
  var rng = random.new(7)
  var reagents: List<Reagent> = [
    reagent("primer", 3_000_000_000_000, 1),
    reagent("salt", 2_000_000_000_000_000, 900),
  ]
  reagents.insert(each(0..=2), reagent("base", 300_000_000_000_000, 300))
  plan = Plan {
    ..plan_of([class("a", 1_000_000_000, 0.8), class("b", 2_000_000_000, 0.5)]),
    reagents,
  }

  tube = amplify(edit rng, plan, 20)
  var a = 1e9, b = 2e9
  for n in 0..=20 {
    expect (F64(tube[0].counts[n]) / a - 1.0).abs() < 0.0002
    expect (F64(tube[1].counts[n]) / b - 1.0).abs() < 0.0002
    base_left = 1.0 - (a + b - 3e9) * 300.0 / 3e14
    a += a * 0.8 * base_left
    b += b * 0.5 * base_left
  }
}

// The first copy leaves 7 units of 11, though it's one of only two that the reagent allows.
test "units too few for a copy still count toward the share that's left" {
  var rng = random.new(8)
  plan = Plan { ..plan_of([class("a", 1, 1.0)]), reagents: [reagent("base", 11, 4)] }
  neither = (4.0 / 11.0).powi(2)
  expect_chances(List.filled_by(10_000, _ => amplify(edit rng, plan, 2)[0].latest() - 2), [
    neither,
    1.0 - neither,
  ])
}

test "of two reagents that allow as many copies, the scarcest has the smaller share left" {
  var reagents: List<Reagent> = [reagent("primer", 29, 10)]
  reagents.insert(each(0, 1), reagent("base", 8, 4))
  expect scarcest_share(reagents, 1) == 0.5
}

test "copying stops when any one reagent can't cover another copy" {
  var rng = random.new(9)
  (amount, copies) = each((0, 0), (6, 0), (7, 1), (69, 9), (70, 10))
  plan = Plan {
    ..plan_of([class("a", 3, 1.0)]),
    reagents: [reagent("primer", 50, 1), reagent("base", amount, 7), reagent("salt", 900, 9)],
  }

  expect amplify(edit rng, plan, 100)[0].latest() == 3 + copies
}

test "the last of the reagents favors no class" {
  var rng = random.new(4)
  plan = plan_of([class("first", 2, 1.0), class("second", 2, 1.0)], copies: 2)
  expect_chances(List.filled_by(10_000, _ => amplify(edit rng, plan, 1)[0].latest() - 2), [
    1.0 / 6.0,
    4.0 / 6.0,
    1.0 / 6.0,
  ])
}

test "more cycles only add to the same history" (seed: Int) {
  plan = Plan {
    ..plan_of([class("a", 5, 0.9), class("b", 40, 0.3)]),
    reagents: [reagent("primer", 900, 1), reagent("base", 2000, 3)],
  }

  var rng = random.new(seed), same_rng = random.new(seed)
  cycles = each(0, 1, 7)
  longer = amplify(edit rng, plan, 20)
  for i, growth in amplify(edit same_rng, plan, cycles) {
    expect growth.counts == longer[i].counts[..cycles + 1]
  }
}

// The tube also has to hold the starting molecule.
type Units = Int where 0 <= it < Int.max_value()

test "any reagents are used until one can't cover a copy, and no further" (
  seed: Int,
  amounts: (Units, Units),
  per_copy: (Positive, Positive),
) {
  var rng = random.new(seed)
  plan = Plan {
    ..plan_of([class("a", 1, 1.0)]),
    reagents: [reagent("primer", amounts.0, per_copy.0), reagent("base", amounts.1, per_copy.1)],
  }

  copies = amplify(edit rng, plan, 200)[0].latest() - 1
  expect copies == min(amounts.0 / per_copy.0, amounts.1 / per_copy.1)
}

test "the largest tube fills without overflowing" {
  var rng = random.new(5)
  plan = plan_of([class("a", 1, 1.0), class("b", 1, 0.9)], copies: Int.max_value() - 2)
  expect amplify(edit rng, plan, 200).sum(growth => growth.latest()) == Int.max_value()
}

test "a perfect class still doubles once the reagents are barely touched" {
  var rng = random.new(6)
  plan = plan_of([class("a", 2, 0.32), class("b", 12, 1.0)], copies: 403_765_342_491_583)
  expect amplify(edit rng, plan, 12)[1].latest() == 12 * 4096
}
