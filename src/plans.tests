// Plans for tests to start from, and ways to vary them.
import json
import ./plan { Class, Plan, Rate, Reagent, Sequencing }
import ./quantity { Quantity }

pub fn class(name: Str, count: Int, efficiency: F64, cleanup_loss: F64 = 0.0) -> Class {
  Class { name, count: Quantity(count), efficiency, cleanup_loss }
}

pub fn reagent(name: Str, amount: Int, per_copy: Int) -> Reagent {
  Reagent { name, amount: Quantity(amount), per_copy }
}

// By default there are so many copies that the reagents never noticeably dwindle.
pub fn plan_of(take classes: List<Class>, copies: Int = 1_000_000_000_000_000_000) -> Plan {
  Plan {
    classes,
    reagents: [Reagent { name: "primer", amount: Quantity(copies) }],
    reads: 100,
    cycles: [1],
    required_yield: 1,
    required_share: 1,
  }
}

// Every step of this plan is left to chance. Six cycles reach its yield, and one doesn't.
pub fn chancy_plan() -> Plan {
  Plan {
    classes: [class("a", 20, 0.8, 0.1)],
    reagents: [reagent("primer", 5000, 2)],
    tag_miscopy_chance: 0.05,
    reads: 30,
    cycles: [1, 6],
    required_yield: 200,
    required_share: 0.9,
    trials: 5,
    seed: 7,
  }
}

// Nothing in this plan is left to chance: one class doubles with a miscopy every time, one is never
// copied, cleanup removes the third, and all that's left is read.
pub fn certain_plan() -> Plan {
  Plan {
    classes: [class("perfect", 3, 1.0), class("inert", 5, 0.0), class("gone", 2, 1.0, 1.0)],
    reagents: [
      reagent("primer", 1_000_000_000_000_000_000, 1),
      reagent("base", 9_000_000_000_000_000_000, 20),
    ],
    tag_miscopy_chance: 1.0,
    reads: 100,
    cycles: [3, 0, 2],
    required_yield: 17,
    required_share: 1,
    trials: 4,
    seed: 7,
  }
}

// The first cycle doubles both classes and uses up the primers. Cleanup then removes one class,
// which leaves 12 molecules of the 15 that are required.
pub fn short_of_yield() -> Plan {
  Plan {
    ..plan_of([class("long", 6, 1.0), class("short", 4, 1.0, 1.0)]),
    reagents: [reagent("primers", 10, 1)],
    reads: 1000,
    cycles: [3],
    required_yield: 15,
    trials: 2,
  }
}

// Two cycles make four of each of two molecules. So five reads are sure to find both, with a
// duplicate rate of 0.6, and the planned eight have a rate of 0.75.
pub fn pair_to_read(max_duplicate_rate: Rate) -> Plan {
  Plan {
    ..plan_of([class("long", 1, 1.0), class("short", 1, 1.0)]),
    reads: 8,
    cycles: [0, 2],
    required_yield: 8,
    trials: 2,
    sequencing: Sequencing {
      depths: [5, 1, 5],
      required_molecules: 2,
      max_duplicate_rate,
      min_per_class: 1,
    },
  }
}

// Returns a plan's JSON with one setting, such as `classes[1].count`, changed or added. The value
// is put in just as it's written, so it can be wrong in any way.
pub fn with_setting(source: Str, setting: Str, value: Str) -> Text {
  with_settings(source, [(setting, value)])
}

pub fn with_settings(source: Str, changes: [(Str, Str)]) -> Text {
  var tree = json.parse(source).tree()
  for (setting, _) in changes {
    expect tree.put_at(steps_to(setting).map(step => step[..]), :text("<{setting}>"))
  }

  var edited = json.pretty(tree.json())
  for (setting, value) in changes { edited = edited.replace("\"<{setting}>\"", value) }
  edited
}

pub fn without_setting(source: Str, setting: Str) -> Text {
  var tree = json.parse(source).tree()
  expect tree.remove_at(steps_to(setting).map(step => step[..])) is not none
  json.pretty(tree.json())
}

fn steps_to(setting: Str) -> List<Text> {
  setting.replace("[", ".").replace("]", "").split('.').map(step => Text(step))
}
