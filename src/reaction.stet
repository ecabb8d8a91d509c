// Runs the copying cycles. Molecules of one class are alike here, so it only counts them.
import random { Rng }
import ./draw { Count }
import ./plan { Class, Plan, Reagent }
import ./reagents { copies_allowed }

// One class's history. `counts[n]` is how many molecules it had after n cycles.
pub type Growth { pub readonly counts: List<Count> }
  claim @counts.size >= 1
  // In a cycle, a count never falls, and at most doubles.
  claim every n in 1..@counts.size { @counts[n - 1] <= @counts[n] <= 2 * @counts[n - 1] }

fn Growth.new(starting: Count) -> Growth { Growth { counts: [starting] } }

pub fn Growth.starting(self) -> Count { @counts[0] }

pub fn Growth.latest(self) -> Count { @counts[@counts.size - 1] }

fn Growth.add_cycle(edit self, copies: Count) {
  proved require copies <= @latest()

  @counts.push(@latest() + copies)
}

// Returns the history of each of the plan's classes, in the plan's order.
pub fn amplify(edit rng: Rng, plan: Plan, cycles: Count) -> List<Growth> {
  claim result.size == plan.classes.size
  claim every i in 0..result.size {
    result[i].starting() == Int(plan.classes[i].count) and result[i].counts.size == cycles + 1
  }

  claim every i in 0..result.size {
    result[i].latest() <= Int(plan.classes[i].count) * 2.power(cycles)
  }

  claim every i in 0..result.size {
    if plan.classes[i].efficiency == 0.0 { result[i].latest() == Int(plan.classes[i].count) }
  }

  claim every reagent in plan.reagents {
    copies_made(result) * reagent.per_copy <= Int(reagent.amount)
  }

  claim copies_made(result) <= copies_allowed(plan.reagents)

  allowed = copies_allowed(plan.reagents)
  var tube = plan.classes.map(class => Growth.new(Int(class.count))), left: Count = allowed
  for _ in 0..cycles {
    invariant copies_made(tube) + left == allowed

    freshness = if left == 0 { 0.0 } else { scarcest_share(plan.reagents, allowed - left) }
    copies = draw_copies(edit rng, plan.classes, tube, freshness, left)
    for i in 0..tube.size {
      invariant copies_made(tube) + left == allowed and copies[i..].sum() <= left

      tube[i].add_cycle(copies[i])
      left -= copies[i]
    }
  }

  tube
}

pub spec fn copies_made(tube: [Growth]) -> Int {
  tube.sum(growth => growth.latest() - growth.starting())
}

// Returns the smallest share that's left of any reagent after this many copies. It counts units and
// not copies, since an amount needn't be a whole number of copies.
fn scarcest_share(reagents: [Reagent], copies: Count) -> F64 {
  var share = 1.0
  for reagent in reagents {
    amount = Int(reagent.amount)
    share = min(share, F64(amount - copies * reagent.per_copy) / F64(amount))
  }

  share
}

// Returns how many copies each class makes in one cycle. `freshness` is the share that's left of
// the scarcest reagent, and `left` is how many more copies the reagents allow.
fn draw_copies(
  edit rng: Rng,
  classes: [Class],
  tube: [Growth],
  freshness: F64,
  left: Count,
) -> List<Count> {
  require classes.size == tube.size
  claim result.size == tube.size and result.sum() <= left
  claim every i in 0..tube.size { result[i] <= tube[i].latest() }
  claim every i in 0..tube.size {
    if classes[i].efficiency == 0.0 { result[i] == 0 }
  }

  var attempts = List<Count>()
  for i, growth in tube {
    attempts.push(draw.binomial(edit rng, growth.latest(), classes[i].efficiency * freshness))
  }

  // If the reagents can't cover every attempt, each has the same chance, whatever its class.
  draw.pick_up_to(edit rng, attempts, left)
}
