import ./plans { class, plan_of }
import ./quantity { Quantity }
import ./summary { run_trials }

// Each class is its starting molecules read, and its duplicates. All of its yield was read.
fn trial_of(classes: [(Int, Int)]) -> List<Outcome> {
  classes.map(((molecules_read, duplicates)) => {
    reads = molecules_read + duplicates
    Outcome {
      before_cleanup: reads,
      yield: reads,
      reads,
      molecules_read,
      duplicates,
      extra_tags: 0,
    }
  })
}

fn reads_enough(classes: [(Int, Int)], required: Int) -> Bool {
  meets_molecules(Sequencing { required_molecules: Quantity(required) }, trial_of(classes))
}

test reads_enough {
  [(3, 9), (2, 9)], 5 => true
  [(3, 9), (2, 9)], 6 => false
  [(0, 0)], 0         => true
}

fn is_within_rate(classes: [(Int, Int)], max_duplicate_rate: Rate) -> Bool {
  meets_duplicates(Sequencing { required_molecules: 0, max_duplicate_rate }, trial_of(classes))
}

test is_within_rate {
  [(1, 3), (1, 0)], 0.6           => true
  [(1, 3), (1, 0)], 0.599999999   => false
  [(93, 7)], 0.07                 => true
  [(2, 1)], 0.333333333           => false
  [(2, 1)], 0.333333334           => true
  [(0, 0)], 0                     => true
  [(1 << 62, 1)], 0               => false
  [(1 << 61, 1 << 61)], 0.5       => true
  [(1 << 61, (1 << 61) + 1)], 0.5 => false
  [(1, Int.max_value() - 1)], 1   => true
}

fn covers_classes(classes: [(Int, Int)], least: Int) -> Bool {
  goals = Sequencing { required_molecules: 0, min_per_class: Quantity(least) }
  meets_classes(goals, trial_of(classes))
}

test covers_classes {
  [(9, 0), (2, 7), (9, 0)], 2 => true
  [(9, 0), (2, 7), (9, 0)], 3 => false
  [(9, 0), (0, 0)], 1         => false
  [(9, 0), (0, 0)], 0         => true
}

fn uneven_plan(seed: Int) -> Plan {
  Plan {
    ..plan_of([class("a", 6, 0.9, 0.3), class("b", 3, 0.4, 0.4)], copies: 200),
    tag_miscopy_chance: 0.2,
    cycles: [3],
    trials: 20,
    seed,
  }
}

test "a depth's numbers are those of the plan with that many reads" (seed: Int) {
  goals = Sequencing { depths: [2, 90], required_molecules: 4 }
  plan = Plan { ..uneven_plan(seed), sequencing: goals }
  depth = Quantity(each(1, 9, 1000))
  tried = try_depth(plan, goals, 3, depth)
  by_hand = run_trials(Plan { ..plan, reads: depth }, 3)
  expect tried.depth == Int(depth) and tried.mean == by_hand.mean
  expect tried.mean_lost_classes == by_hand.mean_lost_classes and tried.classes == by_hand.classes
}

// Two reads of a doubled pair find both molecules and no duplicate, or one molecule twice.
test "a goal's count has the trials that meet it, whatever else they miss" {
  plan = Plan { ..plan_of([class("a", 1, 1.0), class("b", 1, 1.0)]), trials: 300 }
  loose = Sequencing { required_molecules: 0 }
  both_read = 300 - try_depth(plan, loose, 1, 2).classes.sum(class => class.trials_lost)
  expect 150 < both_read < 250

  (goals, molecules, duplicates, classes) = each(
    (Sequencing { ..loose, required_molecules: 2 }, both_read, 300, 300),
    (Sequencing { ..loose, max_duplicate_rate: 0.49 }, 300, both_read, 300),
    (Sequencing { ..loose, min_per_class: 1 }, 300, 300, both_read),
  )
  tried = try_depth(plan, goals, 1, 2)
  expect tried.trials_meeting == TrialsMeeting { molecules, duplicates, classes }
  expect tried.trials_passing == both_read
}

// A lone molecule is copied in about half of the trials. Only those reach the yield, and only the
// others have no duplicate.
test "a trial passes only if it has the yield and the goals itself" {
  plan = Plan { ..plan_of([class("a", 1, 0.5)]), required_yield: 2 }
  copied = run_trials(plan, 1).trials_reaching_yield
  expect 30 < copied < 70
  expect try_depth(plan, Sequencing { required_molecules: 1 }, 1, 2).trials_passing == copied

  strict = try_depth(plan, Sequencing { required_molecules: 1, max_duplicate_rate: 0 }, 1, 2)
  expect strict.trials_meeting
    == TrialsMeeting { molecules: 100, duplicates: 100 - copied, classes: 100 }
  expect strict.trials_passing == 0
}
