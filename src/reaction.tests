import ./plans { class, plan_of }
import ./sampling { expect_chances }

test "a perfect class doubles, and one that can't be copied stays as it is" {
  var rng = random.new(1)
  tube = amplify(edit rng, plan_of([class("perfect", 3, 1.0), class("inert", 5, 0.0)]), 4)
  expect tube[0].counts == [3, 6, 12, 24, 48]
  expect tube[1].counts == [5, 5, 5, 5, 5]
}

test "nothing is copied without reagents" {
  var rng = random.new(2)
  expect amplify(edit rng, plan_of([class("a", 3, 1.0)], copies: 0), 2)[0].counts == [3, 3, 3]
}

test "copying slows as the reagents dwindle" {
  var rng = random.new(3)
  plan = plan_of([class("a", 1_000_000_000, 0.8)], copies: 1_000_000_000_000)
  var expected = 1e9
  for count in amplify(edit rng, plan, 20)[0].counts {
    expect (F64(count) / expected - 1.0).abs() < 0.0002
    expected += expected * 0.8 * (1.0 - (expected - 1e9) / 1e12)
  }
}

test "the last of the reagents favors no class" {
  var rng = random.new(4)
  plan = plan_of([class("first", 2, 1.0), class("second", 2, 1.0)], copies: 2)
  expect_chances(List.filled_by(10_000, _ => amplify(edit rng, plan, 1)[0].latest() - 2), [
    1.0 / 6.0,
    4.0 / 6.0,
    1.0 / 6.0,
  ])
}

test "the largest tube fills without overflowing" {
  var rng = random.new(5)
  plan = plan_of([class("a", 1, 1.0), class("b", 1, 0.9)], copies: Int.max_value() - 2)
  expect amplify(edit rng, plan, 200).sum(growth => growth.latest()) == Int.max_value()
}

test "a perfect class still doubles once the reagents are barely touched" {
  var rng = random.new(6)
  plan = plan_of([class("a", 2, 0.32), class("b", 12, 1.0)], copies: 403_765_342_491_583)
  expect amplify(edit rng, plan, 12)[1].latest() == 12 * 4096
}
