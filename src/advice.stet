// Says what a refused number must be, wherever the JSON reader's own words would mislead.
import json
import ./plan { max_cycles, max_trials }

// Every setting that holds a number. A list's items go by the list's path, and the rest by name.
const numeric_settings: List<(Text, Kind)> = [
  ("count", :positive_quantity),
  ("reads", :positive_quantity),
  ("sequencing.depths[]", :positive_quantity),
  ("amount", :quantity),
  ("required_yield", :quantity),
  ("required_molecules", :quantity),
  ("min_per_class", :quantity),
  ("trials", :trial_count),
  ("cycles[]", :cycle_count),
  ("per_copy", :positive),
  ("seed", :int),
  ("efficiency", :chance),
  ("cleanup_loss", :chance),
  ("tag_miscopy_chance", :chance),
  ("required_share", :share),
  ("max_duplicate_rate", :rate),
]

// Each kind is named for the type in plan.stet that enforces it.
table Kind          | accepts: LogLine {
  positive_quantity | "a whole number from 1 to 2^63 - 1"
  quantity          | "a whole number from 0 to 2^63 - 1"
  trial_count       | "a whole number from 1 to {max_trials}, with no point or exponent"
  cycle_count       | "a whole number from 0 to {max_cycles}, with no point or exponent"
  positive          | "a whole number from 1 to 2^63 - 1, with no point or exponent"
  int               | "a whole number from -2^63 to 2^63 - 1, with no point or exponent"
  chance            | "a number from 0 to 1"
  share             | "a number more than 0 and at most 1, with at most 9 digits after the point"
  rate              | "a number from 0 to 1, with at most 9 digits after the point"
}

// What the reader said of a value.
type Complaint =
  | wrong_form    // such as "must be a number", with no range
  | out_of_range  // just "is out of range", with no limit
  | other         // such as a null, or a type's own rule

// Returns none if the reader's own reason will do.
pub fn advice_for(e: json.Error, source: [u8]) -> LogLine? {
  (_, kind) = try numeric_settings.first_where(((setting, _)) => is_path_of(setting, e.path))
  complaint = complaint_in(e)
  number = refused_number(e, source)
  if kind is :quantity and is_minus_zero(number) {
    return "must be {kind.accepts}, with no minus sign"
  }

  // The reader calls a decimal out of range if it has both an exponent and too many digits.
  if kind is :share | :rate and complaint is :out_of_range and is_from_zero_to_one(number) {
    return "must have at most 9 digits after the point"
  }

  if is_misleading(kind, complaint) { "must be {kind.accepts}" } else { none }
}

// The reader takes a Quantity for a string and doesn't know its range, and it refuses a count of
// 1e6 without giving the limit. So its words for those are never kept.
table is_misleading(kind: Kind, complaint: Complaint) -> Bool {
  :positive_quantity or :quantity | _                            => true
  :trial_count or :cycle_count    | _                            => true
  :positive or :int               | :wrong_form or :out_of_range => true
  :positive or :int               | :other                       => false
  :chance or :share or :rate      | :wrong_form                  => true
  :chance or :share or :rate      | :out_of_range or :other      => false
}

// The path is such as `classes[1].count` or `cycles[0]`.
fn is_path_of(setting: Str, path: Str) -> Bool {
  if setting.strip_suffix("[]") is some(list) { return path.starts_with("{list}[") }
  setting == (path.cut_last('.').1 else path)
}

fn complaint_in(e: json.Error) -> Complaint {
  if e.reason == "is out of range" { return :out_of_range }
  if e.has_wrong_form() { :wrong_form } else { :other }
}

const number_bytes = ascii_set("0123456789+-.eE")

// Returns the number as it's written, which is empty for a value of another kind.
fn refused_number(e: json.Error, source: [u8]) -> [u8] {
  at = e.offset else return ""
  source[at..source.skip(at, number_bytes)]
}

fn is_minus_zero(number: [u8]) -> Bool { number.starts_with("-") and number.to_float() == 0.0 }

fn is_from_zero_to_one(number: [u8]) -> Bool {
  number.to_float() is some(value) and 0.0 <= value <= 1.0
}
