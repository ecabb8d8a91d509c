// A slow, plain version of a trial, which keeps every molecule with its origin and its tag, and
// takes each copy's units out of every reagent. It shares no code with the real one.
import random { Rng }
import ./plan { Plan, Reagent }
import ./trial { Outcome }

data Molecule { class: Int, origin: Int, tag: Int }
data Stock { reagent: Reagent, left: Int }

pub fn model_trial(edit rng: Rng, plan: Plan, cycles: Int, enzyme: F64 = 1.0) -> List<Outcome> {
  tube = copy_molecules(edit rng, plan, cycles, enzyme)
  var kept = List<Molecule>()
  for molecule in tube {
    if not rng.chance(plan.classes[molecule.class].cleanup_loss) { kept.push(molecule) }
  }

  all_reads = rng.sample(kept, Int(plan.reads))
  List.filled_by(plan.classes.size, class => {
    reads = all_reads.filter(molecule => molecule.class == class)
    origins = Set.of(reads.map(molecule => molecule.origin))
    tags = Set.of(reads.map(molecule => molecule.tag))
    Outcome {
      before_cleanup: tube.count(molecule => molecule.class == class),
      yield: kept.count(molecule => molecule.class == class),
      reads: reads.size,
      molecules_read: origins.size,
      duplicates: reads.size - origins.size,
      extra_tags: tags.size - origins.size,
    }
  })
}

// A new tag is the place in the tube of the first molecule to have it, so no two are the same.
fn copy_molecules(edit rng: Rng, plan: Plan, cycles: Int, enzyme: F64) -> List<Molecule> {
  var tube = List<Molecule>()
  for index, class in plan.classes {
    for _ in 0..Int(class.count) {
      tube.push(Molecule { class: index, origin: tube.size, tag: tube.size })
    }
  }

  var stocks = plan.reagents.map(reagent => Stock { reagent, left: Int(reagent.amount) })
  for _ in 0..cycles {
    if not can_copy(stocks) { break }
    share_left = stocks.map(stock => F64(stock.left) / F64(Int(stock.reagent.amount))).min()
      else panic("a plan has a reagent")
    var templates = copy tube
    rng.shuffle(edit templates)
    for template in templates {
      efficiency = min(plan.classes[template.class].efficiency * enzyme, 1.0)
      if can_copy(stocks) and rng.chance(efficiency * share_left) {
        tag = if rng.chance(plan.tag_miscopy_chance) { tube.size } else { template.tag }
        tube.push(Molecule { ..template, tag })
        for edit stock in stocks { stock.left -= stock.reagent.per_copy }
      }
    }
  }

  tube
}

fn can_copy(stocks: [Stock]) -> Bool { stocks.all(stock => stock.left >= stock.reagent.per_copy) }
