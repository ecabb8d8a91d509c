import random
import ./plans { class, plan_of }
import ./reaction { amplify }

test "a summary totals the classes and averages the trials" {
  plan = Plan { ..plan_of([class("a", 9, 0.5), class("b", 9, 0.5)]), required_yield: 30 }
  trials: List<List<Outcome>> = [
    [
      Outcome {
        before_cleanup: 22,
        yield: 20,
        reads: 7,
        molecules_read: 4,
        duplicates: 3,
        extra_tags: 1,
      },
      Outcome {
        before_cleanup: 11,
        yield: 10,
        reads: 3,
        molecules_read: 2,
        duplicates: 1,
        extra_tags: 1,
      },
    ],
    [
      Outcome {
        before_cleanup: 24,
        yield: 24,
        reads: 10,
        molecules_read: 8,
        duplicates: 2,
        extra_tags: 0,
      },
      Outcome {
        before_cleanup: 12,
        yield: 5,
        reads: 0,
        molecules_read: 0,
        duplicates: 0,
        extra_tags: 0,
      },
    ],
  ]
  summary = summarize(plan, 2, trials)
  expect summary == Summary {
    cycles: 2,
    trials_reaching_yield: 1,
    lowest_yield: 29,
    highest_yield: 30,
    totals: Totals {
      trials: 2,
      yield: 59,
      reads: 20,
      molecules_read: 14,
      duplicates: 6,
      extra_tags: 2,
    },
    total_before_cleanup: 69,
    mean_lost_classes: 0.5,
    classes: [
      ClassSummary {
        name: "a",
        totals: Totals {
          trials: 2,
          yield: 44,
          reads: 17,
          molecules_read: 12,
          duplicates: 5,
          extra_tags: 1,
        },
        trials_lost: 0,
      },
      ClassSummary {
        name: "b",
        totals: Totals {
          trials: 2,
          yield: 15,
          reads: 3,
          molecules_read: 2,
          duplicates: 1,
          extra_tags: 1,
        },
        trials_lost: 1,
      },
    ],
  }

  expect summary.totals.means()
    == Means { yield: 29.5, reads: 10.0, molecules_read: 7.0, duplicates: 3.0, extra_tags: 1.0 }
  expect summary.classes.map(class => class.totals.means()) == [
    Means { yield: 22.0, reads: 8.5, molecules_read: 6.0, duplicates: 2.5, extra_tags: 0.5 },
    Means { yield: 7.5, reads: 1.5, molecules_read: 1.0, duplicates: 0.5, extra_tags: 0.5 },
  ]
  expect balance_of(plan, summary) == Balance { starting: 36, copies: 33, removed: 10 }
}

test "trials differ from each other, and the seed repeats them" {
  plan = plan_of([class("a", 50, 0.5)])
  summary = run_trials(plan, 6)
  expect summary.lowest_yield < summary.highest_yield
  expect run_trials(plan, 6) == summary
  expect run_trials(Plan { ..plan, seed: 2 }, 6) != summary
}

test "a class that copies better crowds out the other" {
  plan = plan_of([class("easy", 1000, 0.95), class("hard", 1000, 0.3)])
  expect run_trials(plan, 0).classes.map(class => class.trials_lost) == [0, 0]
  expect run_trials(plan, 40).classes.map(class => class.trials_lost) == [0, 100]
}

test "every class that a trial loses is counted" {
  plan = plan_of([class("a", 5, 0.5, 1.0), class("kept", 5, 0.5), class("b", 5, 0.5, 1.0)])
  expect run_trials(plan, 2).mean_lost_classes == 2.0
}

test "the largest yields can be averaged" {
  plan = plan_of([class("a", Int.max_value(), 1.0)], copies: 0)
  expect run_trials(plan, 1).totals.means().yield == F64(Int.max_value())
}

test "the balance can be more than an Int holds" {
  plan = plan_of([class("a", 1 << 61, 1.0, 1.0)], copies: 1 << 61)
  all = i128(1 << 61) * 100
  expect balance_of(plan, run_trials(plan, 1))
    == Balance { starting: all, copies: all, removed: 2 * all }
}

test "the balance has the copies of the trials' own reactions, and leads to the mean yield" (
  seed: Int,
) {
  plan = Plan {
    ..plan_of([class("a", 7, 0.8, 0.3), class("b", 4, 0.4, 0.6)], copies: 90),
    trials: 8,
    seed,
  }

  var copies = 0
  for number in 0..8 {
    var rng = random.stream(seed, number)
    copies += amplify(edit rng, plan, 4).sum(growth => growth.latest() - growth.starting())
  }

  summary = run_trials(plan, 4)
  balance = balance_of(plan, summary)
  expect balance.starting == 88 and balance.copies == copies
  expect F64(88 + copies - balance.removed) / 8.0 == summary.totals.means().yield
}
