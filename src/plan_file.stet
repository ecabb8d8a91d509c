// Reads a plan from its JSON, or refuses it with a message that names the setting at fault.
import json
import system
import ./advice { advice_for }
import ./plan { Plan }

// Refuses a name that it doesn't know, so that a misspelled setting can't fall back to its default.
pub fn parse(source: [u8]) -> Plan {
  json.decode_strict<Plan>(source) catch e {
    if cut_at_non_finite(source, e) is some(cut) {
      _ = json.decode_strict<Plan>(cut) catch located { fail reworded(located, cut) }
    }

    fail reworded(e, source)
  }
}

// NaN and Infinity aren't JSON, so the reader stops at one without saying which setting has it. If
// that's the error, this returns the plan as far as there, with `true` in its place. No setting
// accepts that, so reading it again names the setting, and says what it must be.
fn cut_at_non_finite(source: [u8], e: json.Error) -> Text? {
  if e.cause is not :not_json { return none }
  at = try e.offset
  if not ["NaN", "Infinity", "-Infinity"].any(word => source[at..].starts_with(word)) {
    return none
  }

  // If no value belongs there, the plan can't be completed, and gets a plain syntax error.
  before = source[..at].utf8_lossy().trim_prefix("\u{FEFF}")
  json.complete_partial("{before} true ") else "{before}?"
}

fn reworded(take e: json.Error, source: [u8]) -> json.Error {
  if e.cause is not :invalid { return e }
  reason = advice_for(e, source) else e.reason
  with_setting_shown(json.Error { ..e, reason })
}

// The reader hides the setting's name for a string that has half of a surrogate pair.
fn with_setting_shown(take e: json.Error) -> json.Error {
  if e.logged_path() != "*" { return e }
  path = system.unquoted_line(e.path)
  e.with_logged_path(path)
}
