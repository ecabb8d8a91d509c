// A slow, plain version of a trial, which keeps every molecule with its origin and its tag. It
// shares no code with the real one.
import random { Rng }
import ./plan { Plan }
import ./trial { Outcome }

data Molecule { class: Int, origin: Int, tag: Int }

pub fn model_trial(edit rng: Rng, plan: Plan, cycles: Int) -> List<Outcome> {
  tube = copy_molecules(edit rng, plan, cycles)
  var kept = List<Molecule>()
  for molecule in tube {
    if not rng.chance(plan.classes[molecule.class].cleanup_loss) { kept.push(molecule) }
  }

  all_reads = rng.sample(kept, Int(plan.reads))
  List.filled_by(plan.classes.size, class => {
    reads = all_reads.filter(molecule => molecule.class == class)
    origins = Set.of(reads.map(molecule => molecule.origin))
    tags = Set.of(reads.map(molecule => molecule.tag))
    Outcome {
      yield: kept.count(molecule => molecule.class == class),
      reads: reads.size,
      molecules_read: origins.size,
      duplicates: reads.size - origins.size,
      extra_tags: tags.size - origins.size,
    }
  })
}

// A new tag is the place in the tube of the first molecule to have it, so no two are the same.
fn copy_molecules(edit rng: Rng, plan: Plan, cycles: Int) -> List<Molecule> {
  var tube = List<Molecule>()
  for index, class in plan.classes {
    for _ in 0..Int(class.count) {
      tube.push(Molecule { class: index, origin: tube.size, tag: tube.size })
    }
  }

  possible = plan.reagents.map(reagent => Int(reagent.amount) / reagent.per_copy).min()
    else panic("a plan has a reagent")
  var left = possible
  for _ in 0..cycles {
    if left == 0 { break }
    share_left = F64(left) / F64(possible)
    var templates = copy tube
    rng.shuffle(edit templates)
    for template in templates {
      if left > 0 and rng.chance(plan.classes[template.class].efficiency * share_left) {
        tag = if rng.chance(plan.tag_miscopy_chance) { tube.size } else { template.tag }
        tube.push(Molecule { ..template, tag })
        left -= 1
      }
    }
  }

  tube
}
