// What the lab supplies. These types are also the format of a plan file, and hold all of its rules.
import json { Json }
import system
import ./draw { Chance }
import ./quantity { Quantity }
import ./reagents { copies_allowed }

const max_cycles = 100
const max_trials = 100_000
const number_bytes = ascii_set("0123456789+-.eE")

pub type CycleCount = Int where 0 <= it <= max_cycles
pub type TrialCount = Int where 1 <= it <= max_trials
pub type Positive = Int where it >= 1
pub type PositiveQuantity = Quantity where it >= 1
pub type Name = Text where not it.is_blank(), "can't be blank"

// A decimal and not a float, so that 7 trials of 100 are exactly 0.07.
pub type Share = Decimal(9) where 0 < it <= 1
pub type Rate = Decimal(9) where 0 <= it <= 1

pub data Class {
  name: Name,
  count: PositiveQuantity,  // the starting molecules, each with its own tag
  efficiency: Chance,       // that a molecule is copied in a cycle, while the reagents are full
  cleanup_loss: Chance = 0.0,
}

pub data Reagent { name: Name, amount: Quantity, per_copy: Positive = 1 }

pub type Classes = List<Class>
  where not it.is_empty(), "must list at least one class",
    are_distinct(it.map(class => class.name)), "must all have different names"

pub type Reagents = List<Reagent>
  where not it.is_empty(), "must list at least one reagent",
    are_distinct(it.map(reagent => reagent.name)), "must all have different names"

pub type CycleCounts = List<CycleCount>
  where not it.is_empty(), "must list at least one cycle count"

// The numbers of reads to try, and the goals that a trial's reads must meet.
pub data Sequencing {
  depths: List<PositiveQuantity> = [],  // the plan's own `reads` is tried too
  required_molecules: Quantity,         // starting molecules to read, over all classes
  max_duplicate_rate: Rate = 1,
  min_per_class: Quantity = 0,  // starting molecules to read of every class
}

pub data Plan {
  classes: Classes,
  reagents: Reagents,
  tag_miscopy_chance: Chance = 0.0,
  reads: PositiveQuantity,
  cycles: CycleCounts,
  required_yield: Quantity,
  required_share: Share,
  trials: TrialCount = 100,
  seed: Int = 1,
  sequencing: Sequencing? = none,
}
  where is_countable(classes, reagents),
    "the starting molecules and the copies that the reagents allow must total less than 2^63"

pub Plan is Json { null_is_none = false }

// Refuses a name that it doesn't know, so that a misspelled setting can't fall back to its default.
pub fn parse(source: [u8]) -> Plan {
  json.decode_strict<Plan>(source) catch e {
    if cut_at_non_finite(source, e) is some(cut) {
      _ = json.decode_strict<Plan>(cut) catch located { fail with_advice(located, cut) }
    }

    fail with_advice(e, source)
  }
}

// NaN and Infinity aren't JSON, so the reader stops at one without saying which setting has it. If
// that's the error, this returns the plan as far as there, with `true` in its place. No setting
// accepts that, so reading it again names the setting, and says what it must be.
fn cut_at_non_finite(source: [u8], e: json.Error) -> Text? {
  if e.cause is not :not_json { return none }
  at = try e.offset
  if not ["NaN", "Infinity", "-Infinity"].any(word => source[at..].starts_with(word)) {
    return none
  }

  // If no value belongs there, the plan can't be completed, and gets a plain syntax error.
  before = source[..at].utf8_lossy().trim_prefix("\u{FEFF}")
  json.complete_partial("{before} true ") else "{before}?"
}

fn with_advice(take e: json.Error, source: [u8]) -> json.Error {
  if e.cause is not :invalid { return e }
  reason = advice_for(e, e.offset.map(at => number_at(source, at)) else "") else e.reason
  advised = json.Error { ..e, reason }

  // The reader hides the setting's name for a string that has half of a surrogate pair.
  if e.logged_path() != "*" { return advised }
  advised.with_logged_path(system.unquoted_line(e.path))
}

// Returns the number that's written there, which is empty for a value of another kind.
fn number_at(source: [u8], at: Size) -> [u8] { source[at..source.skip(at, number_bytes)] }

// Says what a setting must be, where the JSON reader's own words would mislead. That reader takes a
// Quantity for a string and doesn't know its range, and it refuses 1e6 or twenty digits without
// giving the limit. It asks for just "a number" in place of a value of another kind, and it may say
// "out of range" of a number that only has too many digits.
fn advice_for(e: json.Error, number: [u8]) -> LogLine? {
  path = e.path  // such as `classes[1].count`
  from_one: LogLine = "must be a whole number from 1 to 2^63 - 1"
  from_zero: LogLine = "must be a whole number from 0 to 2^63 - 1"
  is_called_out_of_range = e.reason == "is out of range"
  is_from_zero_to_one = number.to_float() is some(value) and 0.0 <= value <= 1.0
  is_minus_zero = number.starts_with("-") and number.to_float() == 0.0
  match path.cut_last('.').1 else path {
    "count" | "reads" => from_one
    _ if path.starts_with("sequencing.depths[") => from_one
    "amount" | "required_yield" | "required_molecules" | "min_per_class" => if is_minus_zero {
      "{from_zero}, with no minus sign"
    } else {
      from_zero
    }
    "trials" => "must be a whole number from 1 to {max_trials}, with no point or exponent"
    _ if path.starts_with("cycles[") =>
      "must be a whole number from 0 to {max_cycles}, with no point or exponent"
    "per_copy" if e.has_wrong_form() or is_called_out_of_range =>
      "{from_one}, with no point or exponent"
    "seed" if e.has_wrong_form() or is_called_out_of_range =>
      "must be a whole number from -2^63 to 2^63 - 1, with no point or exponent"
    "efficiency" | "cleanup_loss" | "tag_miscopy_chance" if e.has_wrong_form() =>
      "must be a number from 0 to 1"
    "required_share" | "max_duplicate_rate" if is_called_out_of_range and is_from_zero_to_one =>
      "must have at most 9 digits after the point"
    "required_share" if e.has_wrong_form() =>
      "must be a number more than 0 and at most 1, with at most 9 digits after the point"
    "max_duplicate_rate" if e.has_wrong_form() =>
      "must be a number from 0 to 1, with at most 9 digits after the point"
    else => none
  }
}

pub fn starting_molecules(plan: Plan) -> Int { plan.classes.sum(class => Int(class.count)) }

// Whether the goals ask for more starting molecules than there are to read.
pub fn has_too_few_molecules(plan: Plan) -> Bool {
  goals = plan.sequencing else return false
  Int(goals.required_molecules) > starting_molecules(plan)
    or plan.classes.any(class => Int(goals.min_per_class) > Int(class.count))
}

// Whether the tube's total fits in an Int even once the reagents are all used.
fn is_countable(classes: [Class], reagents: Reagents) -> Bool {
  var total: Int = copies_allowed(reagents)
  for class in classes {
    total = total.checked_add(Int(class.count)) else return false
  }

  true
}

fn are_distinct(names: [Name]) -> Bool { Set.of(names).size == names.size }
