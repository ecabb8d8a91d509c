// Which plans are refused, and in what words.
import json
import server/scenarios { CommandResult, run_command }
import ./main { run_plan, with_tool }
import ./plan { Name }
import ./plan_file { parse, sample }
import ./plans { class, plan_of, with_setting, with_settings, without_setting }

fn refusal(source: Str) -> Text {
  _ = parse(source) catch e { return "{e}" }
  "accepted"
}

// Returns what's said of this value for a setting of the sample, once the setting has been named.
fn reason_for(setting: Str, value: Str) -> Text {
  message = refusal(with_setting(sample, setting, value))
  if message == "accepted" { return message }
  message.strip_prefix("\"{setting}\": ") else panic("{setting} isn't named in: {message}")
}

// One setting at a time.

test reason_for {
  "classes", "[]"                                 => "must list at least one class"
  "classes[0]", "NaN"                             => "must be an object"
  "classes[1].name", `" "`                        => "can't be blank"
  "classes[0].name", "NaN"                        => "must be a string"
  "classes[1].count", "0"                         => "must be a whole number from 1 to 2^63 - 1"
  "classes[1].count", "5.5"                       => "must be a whole number from 1 to 2^63 - 1"
  "classes[1].efficiency", "1.1"                  => "must be from 0 to 1"
  "classes[1].efficiency", `"NaN"`                => "must be from 0 to 1"
  "classes[0].cleanup_loss", "-0.1"               => "must be from 0 to 1"
  "classes[0].cleanup_loss", "NaN"                => "must be a number from 0 to 1"
  "reagents", "[]"                                => "must list at least one reagent"
  "reagents[1].name", `""`                        => "can't be blank"
  "reagents[1].amount", "-1"                      => "must be a whole number from 0 to 2^63 - 1"
  "reagents[1].amount", "[899]"                   => "must be a whole number from 0 to 2^63 - 1"
  "reagents[0].amount", "-0.0"                    => "must be a whole number from 0 to 2^63 - 1, with no minus sign"
  "reagents[1].per_copy", "0"                     => "must be at least 1"
  "reagents[0].per_copy", "2.5e3"                 => "must be a whole number from 1 to 2^63 - 1, with no point or exponent"
  "reagents[0].per_copy", "NaN"                   => "must be a whole number from 1 to 2^63 - 1, with no point or exponent"
  "tag_miscopy_chance", "1.5"                     => "must be from 0 to 1"
  "tag_miscopy_chance", "NaN"                     => "must be a number from 0 to 1"
  "reads", "0"                                    => "must be a whole number from 1 to 2^63 - 1"
  "reads", `50, "reads": 60`                      => "appears twice"
  "cycles", "[]"                                  => "must list at least one cycle count"
  "cycles", "4"                                   => "must be a list"
  "cycles", "NaN"                                 => "must be a list"
  "required_yield", "true"                        => "must be a whole number from 0 to 2^63 - 1"
  "required_share", "0.950000001"                 => "accepted"
  "required_share", "9.50000001e-1"               => "accepted"
  "required_share", "95"                          => "must be more than 0 and at most 1"
  "required_share", "0"                           => "must be more than 0 and at most 1"
  "required_share", "0e-99"                       => "must be more than 0 and at most 1"
  "required_share", "1e30"                        => "is out of range"
  "required_share", "0.9500000001"                => "must have at most 9 digits after the point"
  "required_share", "9.500000001e-1"              => "must have at most 9 digits after the point"
  "required_share", "NaN"                         => "must be a number more than 0 and at most 1, with at most 9 digits after the point"
  "trials", "1"                                   => "accepted"
  "trials", "100000"                              => "accepted"
  "seed", "-9223372036854775808"                  => "accepted"
  "seed", "50000000000000000000e-19"              => "must be a whole number from -2^63 to 2^63 - 1, with no point or exponent"
  "seed", "NaN"                                   => "must be a whole number from -2^63 to 2^63 - 1, with no point or exponent"
  "sequencing", "null"                            => "is null"
  "sequencing", "[5]"                             => "must be an object"
  "sequencing", "Infinity"                        => "must be an object"
  "sequencing.depths", "[]"                       => "accepted"
  "sequencing.depths", "5"                        => "must be a list"
  "sequencing.depths", "null"                     => "is null"
  "sequencing.depths[1]", "0"                     => "must be a whole number from 1 to 2^63 - 1"
  "sequencing.depths[0]", "2.5"                   => "must be a whole number from 1 to 2^63 - 1"
  "sequencing.min_per_class", "-1"                => "must be a whole number from 0 to 2^63 - 1"
  "sequencing.max_duplicate_rate", "0"            => "accepted"
  "sequencing.max_duplicate_rate", "0.999999999"  => "accepted"
  "sequencing.max_duplicate_rate", "1.000000001"  => "must be 0 to 1"
  "sequencing.max_duplicate_rate", "-0.1"         => "must be 0 to 1"
  "sequencing.max_duplicate_rate", "0.4500000001" => "must have at most 9 digits after the point"
  "sequencing.max_duplicate_rate", "NaN"          => "must be a number from 0 to 1, with at most 9 digits after the point"
}

test "a rate with too many digits is told so, with or without an exponent" {
  rate = each("3.3333333333333335e-05", "0.000033333333333333335", "1E-10", "1e-999")
  expect reason_for("sequencing.max_duplicate_rate", rate)
    == "must have at most 9 digits after the point"
}

test "a cycle count is from 0 to 100, and the refusal says so however it's written" {
  count = each("-4", "101", "141618", "1e7", "101.0", "1012141618202428323640")
  expect refusal(with_setting(sample, "cycles", "[2, {count}, 4]"))
    == `"cycles[1]": must be a whole number from 0 to 100, with no point or exponent`
}

test "trials are from 1 to 100,000, and the refusal says so however they're written" {
  trials = each("0", "100001", "1e6", "100001.0", "9223372036854775807", "9223372036854775808")
  expect reason_for("trials", trials)
    == "must be a whole number from 1 to 100000, with no point or exponent"
}

test "a count or a number of reads of the wrong kind is asked for as a whole number from 1" {
  expect reason_for(each("reads", "classes[1].count"), each("true", "[1]", "-1"))
    == "must be a whole number from 1 to 2^63 - 1"
}

// The plan as a whole.

test "a setting with no default can't be left out" {
  setting = each("reads", "sequencing.required_molecules")
  expect refusal(without_setting(sample, setting)) == "\"{setting}\": is needed"
  expect refusal(with_setting(sample, "sequencing", "\{}"))
    == `"sequencing.required_molecules": is needed`
}

test "two classes or two reagents can't have the same name" {
  expect refusal(with_setting(sample, "classes[1].name", `"easy"`))
    == `"classes": must all have different names`
  expect refusal(with_setting(sample, "reagents[1].name", `"primer"`))
    == `"reagents": must all have different names`
}

test "a misspelled setting is refused" {
  expect refusal(sample.replace("cleanup_loss", "cleanup"))
    == `"classes[0]": line 3: the name at column 54 isn't allowed here. Did you mean cleanup_loss?`
  expect refusal(sample.replace("depths", "depth"))
    == `"sequencing": line 11: depth isn't allowed here. Did you mean depths?`
}

// The sample's reagents allow 299 copies, and its other class has 10 molecules.
test "a tube that could outgrow an Int is refused" {
  most = Int.max_value() - 299 - 10
  expect refusal(with_setting(sample, "classes[1].count", "{most}")) == "accepted"
  expect refusal(with_setting(sample, "classes[1].count", "{most + 1}"))
    .contains("must total less than 2^63")
}

test "the first NaN is found, whatever the names and whatever follows it" (name: Name) {
  byte_order_mark = each("", "\u{FEFF}")
  for quoted in [json.quote(name), json.quote("\"]} NaN, \\")] {
    source = with_settings(sample, [
      ("classes[1].efficiency", "NaN"),
      ("reagents[1].amount", "NaN"),
      ("required_share", "0.95,"),
      ("classes[0].name", quoted),
    ])
    expect parse(byte_order_mark + source) fails json.Error { path: "classes[1].efficiency", .. }
  }
}

test "NaN where no value belongs is a syntax error" {
  expect refusal(sample.replace(`"reads": 50`, `"reads": 50 NaN`))
    == "must be JSON, but has a syntax error at line 7, column 15"
  expect refusal(sample.replace(`"reads"`, "NaN"))
    == "must be JSON, but has a syntax error at line 7, column 3"
  expect refusal(sample.replace(`"hard"`, `"\NaN"`))
    == "must be JSON, but has a syntax error at line 4, column 16"
}

// Every setting, with any value.

const single_valued_settings: List<Text> = [
  "classes[0].name", "classes[0].count", "classes[0].efficiency", "classes[0].cleanup_loss",
  "reagents[0].name", "reagents[0].amount", "reagents[0].per_copy", "tag_miscopy_chance", "reads",
  "cycles[0]", "required_yield", "required_share", "trials", "seed", "sequencing.depths[0]",
  "sequencing.required_molecules", "sequencing.max_duplicate_rate", "sequencing.min_per_class",
]

// Sets one setting in a sample so small that no single value can make its total too large.
fn smallest_with(setting: Str, value: Str) -> Text {
  smallest = with_settings(sample, [
    ("classes", `[{"name": "a", "count": 1, "efficiency": 1}]`),
    ("reagents", `[{"name": "primer", "amount": 0, "per_copy": 2}]`),
  ])
  with_setting(smallest, setting, value)
}

// Returns what someone might write after reading this advice, with both ends of any range.
fn values_asked_for(advice: Str) -> List<Text> {
  most = "{Int.max_value()}"
  var values = List<Text>()
  if advice.contains("null") and not advice.contains("is null") { values.push("null") }
  if advice.contains("a string") { values.push(`"word"`) }
  if advice.contains("number") { values.push("1") }
  if advice.contains("at least") { values.push(most) }
  for word in advice.replace("2^63 - 1", most).replace(",", "").words() {
    if word.to_int() is not none
        and not advice.contains("more than {word}")
        and not advice.contains("{word} digits") {
      values.push(word)
    }
  }

  values
}

fn expect_good_advice(setting: Str, value: Str) {
  message = refusal(smallest_with(setting, value))
  if message == "accepted" { return }

  (named, advice) = message.cut_text(": ")
  expect named == json.quote(setting)
  for asked in values_asked_for(advice else "") {
    expect (message, asked, refusal(smallest_with(setting, asked))) == (message, asked, "accepted")
  }
}

test "a refusal names its setting, and what it asks for is accepted" (value: json.Sample) {
  for setting in single_valued_settings { expect_good_advice(setting, value.tree().json()) }
}

test "a value that's nearly right is refused by name, with advice that works" {
  value =
    each("-1", "-0", "0", "0.5", "1.0", "2", "1e1", "1e30", "9223372036854775808", `"1"`, `""`)
  for setting in single_valued_settings { expect_good_advice(setting, value) }
}

test "NaN and both infinities are refused by name, with advice that works" {
  value = each("NaN", "Infinity", "-Infinity")
  for setting in single_valued_settings {
    expect refusal(smallest_with(setting, value)) != "accepted"
    expect_good_advice(setting, value)
  }
}

test "a string with half a character is refused by name, with advice that works" {
  value = each(`"\ud800"`, `"a\udc00"`)
  for setting in single_valued_settings {
    expect refusal(smallest_with(setting, value)) != "accepted"
    expect_good_advice(setting, value)
  }
}

// Returns the least and the greatest number that README.md lets this setting have.
fn range_of(setting: Str) -> (Text, Text) {
  most = "{Int.max_value()}"
  match setting.cut_last('.').1 else setting {
    "efficiency" | "cleanup_loss" | "tag_miscopy_chance" | "max_duplicate_rate" => ("0", "1")
    "required_share" => ("1e-9999", "1")
    "cycles[0]" => ("0", "100")
    "trials" => ("1", "100000")
    "seed" => ("{Int.min_value()}", most)
    "count" | "per_copy" | "reads" | "depths[0]" => ("1", most)
    else => ("0", most)
  }
}

fn is_below(a: Str, b: Str) -> Bool {
  (some(left), some(right)) = (json.Number.of(a), json.Number.of(b)) else panic("both are numbers")
  left.compare(right) == -1
}

// Whether the number breaks any of the rules that this advice gives. Its value has `places` digits
// after the point.
fn breaks(advice: Str, setting: Str, number: Str, places: Int) -> Bool {
  (least, greatest) = range_of(setting)
  gives_range =
    ["out of range", " to ", "at least", "more than"].any(words => advice.contains(words))
  rules = [
    gives_range and (is_below(number, least) or is_below(greatest, number)),
    advice.contains("at most 9 digits") and places > 9,
    advice.contains("whole number") and places > 0,
    (advice.contains("no point") or advice.contains("without a point")) and number.has('.'),
    advice.contains("exponent") and number.has('e'),
    advice.contains("minus sign") and number.starts_with("-"),
    advice == "must be a string",
  ]
  rules.has(true)
}

type Digits = Int where it >= 0
type Zeros = Int where 0 <= it <= 25
type Exponent = Int where -50 <= it <= 25

test "a refused number breaks a rule that its message gives, however it's written" (
  is_negative: Bool,
  digits: Digits,
  zeros: Zeros,
  after_point: Zeros,
  exponent: Exponent?,
) {
  padded = "{digits}{"0".repeat(zeros)}".pad_start(after_point + 1, '0')
  whole = padded[..padded.size - after_point]
  var number: Text = if is_negative { "-" } else { "" }
  number.add(if digits == 0 { "0" } else { whole })
  if after_point > 0 { number.add(".{padded.last_bytes(after_point)}") }
  if exponent is some(power) { number.add("e{power}") }

  places = if padded.bytes.find_last_where(digit => digit != '0') is some(last) {
    last + 1 - whole.size - (exponent else 0)
  } else {
    0
  }

  var untrue = List<Text>()
  for setting in single_valued_settings {
    message = refusal(smallest_with(setting, number))
    advice = message.strip_prefix("\"{setting}\": ") else {
      expect message == "accepted"
      continue
    }

    if not breaks(advice, setting, number, places) { untrue.push("{number} in {message}") }
  }

  expect untrue == []
}

// The whole command.

fn refused(why: Str) -> CommandResult {
  CommandResult { exit_code: 2, stderr: "copycycles: invalid plan: {why}\n" }
}

test "a refused value gets its setting and reason, no report, and exit code 2" with scenarios {
  with_tool(() => {
    (setting, value, reason) = each(
      ("classes[0].efficiency", "80", "must be from 0 to 1"),
      ("reagents[0].amount", "Infinity", "must be a whole number from 0 to 2^63 - 1"),
      (
        "reagents[0].amount",
        "-0.0",
        "must be a whole number from 0 to 2^63 - 1, with no minus sign",
      ),
      (
        "reagents[0].per_copy",
        "2.5e3",
        "must be a whole number from 1 to 2^63 - 1, with no point or exponent",
      ),
      ("cycles[1]", "101", "must be a whole number from 0 to 100, with no point or exponent"),
      ("required_yield", "true", "must be a whole number from 0 to 2^63 - 1"),
      ("trials", "100001", "must be a whole number from 1 to 100000, with no point or exponent"),
      ("sequencing.max_duplicate_rate", "30", "must be 0 to 1"),
    )
    expect run_command(each("-", "- --json"), input: with_setting(sample, setting, value))
      == refused("\"{setting}\": {reason}")
  })
}

test "a rate with too many digits is refused for that, even after a byte order mark"
    with scenarios {
  with_tool(() => {
    source = with_setting(sample, "sequencing.max_duplicate_rate", "3.3333333333333335e-05")
    expect run_command("-", input: each("", "\u{FEFF}") + source)
      == refused(`"sequencing.max_duplicate_rate": must have at most 9 digits after the point`)
  })
}

test "NaN is refused as a number, even in a plan on one line, but can be a name" with scenarios {
  with_tool(() => {
    plan = plan_of([class("NaN", 5, 1.0), class("b", 5, 1.0), class("c", 5, 1.0)])
    expect run_plan(plan).exit_code == 0

    source = with_setting(json.encode(plan), "classes[2].efficiency", "NaN")
    expect run_command("-", input: source.replace("\n", ""))
      == refused(`"classes[2].efficiency": must be a number from 0 to 1`)
  })
}

test "a misspelled setting or too large a total gets no report, and exit code 2" with scenarios {
  with_tool(() => {
    source = json.encode(plan_of([class("only", 5, 1.0)]))
    (mistaken, words) = each(
      (source.replace("cleanup_loss", "cleanup"), "Did you mean cleanup_loss?"),
      (
        with_setting(source, "reagents[0].amount", "9223372036854775803"),
        "must total less than 2^63",
      ),
    )
    result = run_command("-", input: mistaken)
    expect result.exit_code == 2 and result.stdout == "" and result.stderr.contains(words)
  })
}
