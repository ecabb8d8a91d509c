import ./plans { class, plan_of }
import ./reaction
import ./sampling { expect_chances, expect_normal }

fn grown(starting: Int, efficiency: F64, cycles: Int) -> Growth {
  var rng = random.new(0)
  reaction.amplify(edit rng, plan_of([class("a", starting, efficiency)]), cycles)[0]
}

test "molecules that were never copied give no duplicates" {
  var rng = random.new(1)
  expect trace_reads(edit rng, grown(10, 0.0, each(0, 5)), 7, 0.5)
    == Ancestry { molecules: 7, duplicates: 0, extra_tags: 0 }
}

test "no reads come from no molecules" {
  var rng = random.new(2)
  expect trace_reads(edit rng, grown(10, 1.0, 5), 0, 0.5)
    == Ancestry { molecules: 0, duplicates: 0, extra_tags: 0 }
}

test "reading everything finds every starting molecule, and every miscopy" (seed: Int) {
  var rng = random.new(seed)
  growth = grown(1000, 0.7, 30)
  copies = growth.latest() - 1000
  expect trace_reads(edit rng, growth, growth.latest(), 0.0)
    == Ancestry { molecules: 1000, duplicates: copies, extra_tags: 0 }
  expect trace_reads(edit rng, growth, growth.latest(), 1.0)
    == Ancestry { molecules: 1000, duplicates: copies, extra_tags: copies }
}

test "rare miscopies are found at their own rate when everything is read" {
  var rng = random.new(7)
  chance = each(5e-4, 1e-7)
  growth = grown(1_000_000, 0.9, 20)
  mean = F64(growth.latest() - 1_000_000) * chance
  draws =
    List.filled_by(2000, _ => trace_reads(edit rng, growth, growth.latest(), chance).extra_tags)
  expect_normal(draws, mean, variance: mean * (1.0 - chance))
}

test "a molecule that's read once has no extra tag, even if it was miscopied" {
  var rng = random.new(3)
  expect trace_reads(edit rng, grown(1, 1.0, 20), 1, 0.9).extra_tags == 0
}

test "two reads of two doubled molecules are duplicates a third of the time" {
  var rng = random.new(4)
  growth = grown(2, 1.0, 1)
  expect_chances(List.filled_by(10_000, _ => trace_reads(edit rng, growth, 2, 0.0).duplicates), [
    2.0 / 3.0,
    1.0 / 3.0,
  ])
}

// A molecule that doubles twice makes a chain of four. Of its six pairs, three are one copying
// apart, two are two apart, and one is three.
test "two reads differ in their tags if a miscopy lies between them" {
  var rng = random.new(5)
  growth = grown(1, 1.0, 2)
  same = (3.0 * 0.7 + 2.0 * 0.7.powi(2) + 0.7.powi(3)) / 6.0
  expect_chances(List.filled_by(20_000, _ => trace_reads(edit rng, growth, 2, 0.3).extra_tags), [
    same,
    1.0 - same,
  ])
}

test "ten million reads miss as many molecules as Poisson's law says" {
  var rng = random.new(6)
  found = trace_reads(edit rng, grown(10_000_000, 1.0, 20), 10_000_000, 0.0).molecules

  // The standard deviation is about 1,000.
  expect (F64(found) - 1e7 * (1.0 - (-1.0).exp())).abs() < 5000.0
}
