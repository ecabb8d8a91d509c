import ./enzyme { EnzymeFactor, with_enzyme }
import ./model { model_trial }
import ./plans { class, plan_of, reagent }
import ./sampling { expect_alike }

type Case = uneven | starved | deep | read_in_full | several_reagents | units_left_over

fn plan_for(case: Case) -> Plan {
  match case {
    :uneven => Plan {
      ..plan_of(
        [class("a", 6, 0.9, 0.3), class("b", 4, 0.5), class("c", 2, 0.1, 0.5)],
        copies: 300,
      ),
      tag_miscopy_chance: 0.2,
      reads: 20,
      cycles: [4],
    }
    :starved => Plan {
      ..plan_of([class("a", 10, 1.0), class("b", 10, 0.8, 0.1)], copies: 22),
      tag_miscopy_chance: 0.5,
      reads: 25,
      cycles: [3],
    }
    :deep => Plan {
      ..plan_of([class("a", 2, 0.6, 0.2)], copies: 150),
      tag_miscopy_chance: 0.1,
      reads: 15,
      cycles: [9],
    }
    :read_in_full => Plan {
      ..plan_of([class("a", 3, 0.8, 0.6), class("b", 1, 0.7, 0.8)]),
      tag_miscopy_chance: 0.3,
      reads: 1000,
      cycles: [4],
    }
    // The scarcest isn't the first, the last, the smallest amount or the most used by a copy.
    :several_reagents => Plan {
      ..plan_of([class("a", 5, 0.9, 0.2), class("b", 3, 0.6)]),
      reagents: [reagent("primer", 90, 1), reagent("base", 280, 7), reagent("salt", 5000, 20)],
      tag_miscopy_chance: 0.2,
      reads: 15,
      cycles: [4],
    }
    // Each reagent allows two copies, and has a different share left after them.
    :units_left_over => Plan {
      ..plan_of([class("a", 1, 0.9), class("b", 1, 0.1, 0.1)]),
      reagents: [reagent("primer", 29, 10), reagent("base", 11, 4), reagent("salt", 14, 5)],
      tag_miscopy_chance: 0.3,
      reads: 3,
      cycles: [2],
    }
  }
}

test "trials are distributed as if every molecule were followed" {
  plan = plan_for(each(Case.all))
  var rng = random.new(99)
  real = List.filled_by(5000, number => run_trial(plan, number, plan.cycles[0]))
  modeled = List.filled_by(5000, _ => model_trial(edit rng, plan, plan.cycles[0]))
  expect_alike_trials(plan, real, modeled)
}

test "trials with a worse or a better enzyme are distributed as if every molecule were followed" {
  plan = plan_for(each(:uneven, :starved, :several_reagents))
  factor: EnzymeFactor = each(0.6, 1.5)
  changed = with_enzyme(plan, factor)
  var rng = random.new(98)
  real = List.filled_by(5000, number => run_trial(changed, number, plan.cycles[0]))
  modeled = List.filled_by(5000, _ => model_trial(edit rng, plan, plan.cycles[0], F64(factor)))
  expect_alike_trials(plan, real, modeled)
}

fn expect_alike_trials(plan: Plan, real: [List<Outcome>], modeled: [List<Outcome>]) {
  for i in 0..plan.classes.size {
    expect_alike(real.map(t => t[i].before_cleanup), modeled.map(t => t[i].before_cleanup))
    expect_alike(real.map(t => t[i].yield), modeled.map(t => t[i].yield))
    expect_alike(real.map(t => t[i].reads), modeled.map(t => t[i].reads))
    expect_alike(real.map(t => t[i].molecules_read), modeled.map(t => t[i].molecules_read))
    expect_alike(real.map(t => t[i].duplicates), modeled.map(t => t[i].duplicates))
    expect_alike(real.map(t => t[i].extra_tags), modeled.map(t => t[i].extra_tags))
  }
}

test "a class that cleanup removes is lost" {
  outcomes = run_trial(plan_of([class("kept", 2, 1.0), class("gone", 2, 1.0, 1.0)]), 0, 3)
  expect outcomes == [
    Outcome {
      before_cleanup: 16,
      yield: 16,
      reads: 16,
      molecules_read: 2,
      duplicates: 14,
      extra_tags: 0,
    },
    Outcome {
      before_cleanup: 16,
      yield: 0,
      reads: 0,
      molecules_read: 0,
      duplicates: 0,
      extra_tags: 0,
    },
  ]
  expect outcomes.map(Outcome.is_lost) == [false, true]
}

test "a trial is the same reaction for every cycle count" (number: u8) {
  plan = plan_of([class("a", 5, 0.3)])
  yields = List.filled_by(12, cycles => run_trial(plan, Int(number), cycles)[0].yield)
  for n in 1..12 { expect yields[n - 1] <= yields[n] <= 2 * yields[n - 1] }
}

// A share of trials means little if some are repeats. Yields this large never match by chance.
test "no trial repeats another, of its own seed or a nearby one" {
  plan = plan_of([class("a", 1 << 55, 0.5), class("b", 1 << 55, 0.5)])
  var seen = Set<List<Int>>()
  for seed in -1..=1 {
    for number in 0..3000 {
      seen.add(run_trial(Plan { ..plan, seed }, number, 1).map(outcome => outcome.yield))
    }
  }

  expect seen.size == 3 * 3000
}
