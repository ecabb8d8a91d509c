import ./plan { Class, Name, Reagent, Sequencing }

const sample = """
  \{
    "classes": [
      \{"name": "easy", "count": 10, "efficiency": 0.9, "cleanup_loss": 0.25},
      \{"name": "hard", "count": 5, "efficiency": 0.6}
    ],
    "reagents": [\{"name": "primer", "amount": 1e3}, \{"name": "base", "amount": 899, "per_copy": 3}],
    "reads": 50,
    "cycles": [2, 4],
    "required_yield": 100,
    "required_share": 0.95
  }
  """

// Returns why the sample is refused once a part of it is replaced.
fn refusal(part: Str, replacement: Str) -> Text {
  _ = parse(sample.replace(part, replacement)) catch e { return "{e}" }
  "accepted"
}

test "settings that are left out get their defaults" {
  expect parse(sample) == Plan {
    classes: [
      Class { name: "easy", count: 10, efficiency: 0.9, cleanup_loss: 0.25 },
      Class { name: "hard", count: 5, efficiency: 0.6, cleanup_loss: 0.0 },
    ],
    reagents: [
      Reagent { name: "primer", amount: 1000, per_copy: 1 },
      Reagent { name: "base", amount: 899, per_copy: 3 },
    ],
    tag_miscopy_chance: 0.0,
    reads: 50,
    cycles: [2, 4],
    required_yield: 100,
    required_share: 0.95,
    trials: 100,
    seed: 1,
    sequencing: none,
  }
}

fn with_sequencing(value: Str) -> Text {
  sample.replace(`"reads": 50`, `"reads": 50, "sequencing": ` + value)
}

test "sequencing needs only its required molecules" {
  expect parse(with_sequencing(`{"required_molecules": 0}`)).sequencing
    == Sequencing { depths: [], required_molecules: 0, max_duplicate_rate: 1, min_per_class: 0 }
}

test "depths and numbers of molecules are written as other quantities are" {
  source = with_sequencing(
    `{"depths": [1e6, "7", 2.5e5, 7], "required_molecules": 3e5, `
      + `"max_duplicate_rate": 0.45, "min_per_class": 2.0}`
  )
  expect parse(source).sequencing == Sequencing {
    depths: [1_000_000, 7, 250_000, 7],
    required_molecules: 300_000,
    max_duplicate_rate: 0.45,
    min_per_class: 2,
  }
}

test refusal {
  `"count": 5`, `"count": 0`       => `"classes[1].count": must be a whole number from 1 to 2^63 - 1`
  `"count": 5`, `"count": 5.5`     => `"classes[1].count": must be a whole number from 1 to 2^63 - 1`
  "0.6", "1.1"                     => `"classes[1].efficiency": must be from 0 to 1`
  "0.6", `"NaN"`                   => `"classes[1].efficiency": must be from 0 to 1`
  "0.25", "-0.1"                   => `"classes[0].cleanup_loss": must be from 0 to 1`
  "hard", " "                      => `"classes[1].name": can't be blank`
  "hard", "easy"                   => `"classes": must all have different names`
  "base", "primer"                 => `"reagents": must all have different names`
  `"per_copy": 3`, `"per_copy": 0` => `"reagents[1].per_copy": must be at least 1`
  "[2, 4]", "[]"                   => `"cycles": must list at least one cycle count`
  "[2, 4]", "4"                    => `"cycles": must be a list`
  "0.95", "95"                     => `"required_share": must be more than 0 and at most 1`
  `"reads": 50,`, ""               => `"reads": is needed`
  `"reads": 50`, `"reads": 0`      => `"reads": must be a whole number from 1 to 2^63 - 1`
  "base", ""                       => `"reagents[1].name": can't be blank`
  "899", "-1"                      => `"reagents[1].amount": must be a whole number from 0 to 2^63 - 1`
  "0.95", "0"                      => `"required_share": must be more than 0 and at most 1`
  "0.95", "0.9500000001"           => `"required_share": must have at most 9 digits after the point`
  "0.95", "0.950000001"            => "accepted"
}

fn refusal_of_added(setting: Str) -> Text { refusal(`"reads": 50`, `"reads": 50, ` + setting) }

test refusal_of_added {
  `"trials": 1`               => "accepted"
  `"trials": 100000`          => "accepted"
  `"tag_miscopy_chance": 1.5` => `"tag_miscopy_chance": must be from 0 to 1`
  `"reads": 60`               => `"reads": appears twice`
}

test "sequencing must be an object, with its required molecules" {
  expect refusal_of_added(`"sequencing": {}`) == `"sequencing.required_molecules": is needed`
  expect refusal_of_added(`"sequencing": null`) == `"sequencing": is null`
  expect refusal_of_added(`"sequencing": [5]`) == `"sequencing": must be an object`
}

fn sequencing_refusal(setting: Str) -> Text {
  refusal_of_added(`"sequencing": {"required_molecules": 1, ` + setting + "}")
}

test sequencing_refusal {
  `"depths": []`                       => "accepted"
  `"depths": [5, 0]`                   => `"sequencing.depths[1]": must be a whole number from 1 to 2^63 - 1`
  `"depths": [2.5]`                    => `"sequencing.depths[0]": must be a whole number from 1 to 2^63 - 1`
  `"depths": 5`                        => `"sequencing.depths": must be a list`
  `"depths": null`                     => `"sequencing.depths": is null`
  `"min_per_class": -1`                => `"sequencing.min_per_class": must be a whole number from 0 to 2^63 - 1`
  `"max_duplicate_rate": 0`            => "accepted"
  `"max_duplicate_rate": 0.999999999`  => "accepted"
  `"max_duplicate_rate": 1.000000001`  => `"sequencing.max_duplicate_rate": must be 0 to 1`
  `"max_duplicate_rate": -0.1`         => `"sequencing.max_duplicate_rate": must be 0 to 1`
  `"max_duplicate_rate": 0.4500000001` => `"sequencing.max_duplicate_rate": must have at most 9 digits after the point`
}

test "a rate or a share with too many digits is told so, with or without an exponent" {
  rate = each("3.3333333333333335e-05", "0.000033333333333333335", "1E-10", "1e-999")
  expect sequencing_refusal("\"max_duplicate_rate\": {rate}")
    == `"sequencing.max_duplicate_rate": must have at most 9 digits after the point`
  expect refusal("0.95", "9.500000001e-1")
    == `"required_share": must have at most 9 digits after the point`
}

test refusal_with {
  "required_share", "1e30"           => `"required_share": is out of range`
  "required_share", "0e-99"          => `"required_share": must be more than 0 and at most 1`
  "required_share", "9.50000001e-1"  => "accepted"
  "reagents[0].amount", "-0.0"       => `"reagents[0].amount": must be a whole number from 0 to 2^63 - 1, with no minus sign`
  "reagents[0].per_copy", "2.5e3"    => `"reagents[0].per_copy": must be a whole number from 1 to 2^63 - 1, with no point or exponent`
  "seed", "50000000000000000000e-19" => `"seed": must be a whole number from -2^63 to 2^63 - 1, with no point or exponent`
}

test "a cycle count is from 0 to 100, and the refusal says so however it's written" {
  expect parse(sample.replace("[2, 4]", "[100, 0]")).cycles == [100, 0]

  count = each("-4", "101", "141618", "1e7", "101.0", "1012141618202428323640")
  expect refusal("[2, 4]", "[2, {count}, 4]")
    == `"cycles[1]": must be a whole number from 0 to 100, with no point or exponent`
}

test "trials are from 1 to 100,000, and the refusal says so however they're written" {
  trials = each("0", "100001", "1e6", "100001.0", "9223372036854775807", "9223372036854775808")
  expect refusal_of_added("\"trials\": {trials}")
    == `"trials": must be a whole number from 1 to 100000, with no point or exponent`
}

test "a plan needs a class and a reagent" {
  (list, item) = each(("classes", "class"), ("reagents", "reagent"))
  (_, some(from_list)) = sample.cut_text("\"{list}\": [") else panic("the sample has both")
  expect refusal(from_list.cut(']').0, "") == "\"{list}\": must list at least one {item}"
}

test "a misspelled setting is refused" {
  expect refusal("cleanup_loss", "cleanup")
    == `"classes[0]": line 3: the name at column 54 isn't allowed here. Did you mean cleanup_loss?`
  expect sequencing_refusal(`"depth": [5]`)
    == `"sequencing": line 7: depth isn't allowed here. Did you mean depths?`
}

test "a tube that could outgrow an Int is refused" {
  most = Int.max_value() - 299 - 10
  expect refusal(`"count": 5`, "\"count\": {most}") == "accepted"
  expect refusal(`"count": 5`, "\"count\": {most + 1}").contains("must total less than 2^63")
}

test "a quantity of the wrong kind is asked for as a whole number, from its own least" {
  expect refusal(`"required_yield": 100`, `"required_yield": true`)
    == `"required_yield": must be a whole number from 0 to 2^63 - 1`
  expect refusal("899", "[899]")
    == `"reagents[1].amount": must be a whole number from 0 to 2^63 - 1`

  value = each("true", "[1]", "-1")
  expect refusal(`"reads": 50`, "\"reads\": {value}")
    == `"reads": must be a whole number from 1 to 2^63 - 1`
  expect refusal(`"count": 5`, "\"count\": {value}")
    == `"classes[1].count": must be a whole number from 1 to 2^63 - 1`
}

// Every setting that holds a single value, with a value that leaves the others their whole range.
const settings: List<(Text, Text)> = [
  ("classes[0].name", `"a"`),
  ("classes[0].count", "1"),
  ("classes[0].efficiency", "1"),
  ("classes[0].cleanup_loss", "0"),
  ("reagents[0].name", `"primer"`),
  ("reagents[0].amount", "0"),
  ("reagents[0].per_copy", "2"),
  ("tag_miscopy_chance", "0"),
  ("reads", "1"),
  ("cycles[0]", "1"),
  ("required_yield", "1"),
  ("required_share", "1"),
  ("trials", "1"),
  ("seed", "1"),
  ("sequencing.depths[0]", "1"),
  ("sequencing.required_molecules", "1"),
  ("sequencing.max_duplicate_rate", "1"),
  ("sequencing.min_per_class", "1"),
]

// Returns why a plan is refused if this setting has this value.
fn refusal_with(setting: Str, value: Str) -> Text {
  v = settings.map(((name, usual)) => if name == setting { Text(value) } else { usual })
  source = """
    \{"classes": [\{"name": {v[0]}, "count": {v[1]}, "efficiency": {v[2]}, "cleanup_loss": {v[3]}}],
     "reagents": [\{"name": {v[4]}, "amount": {v[5]}, "per_copy": {v[6]}}],
     "tag_miscopy_chance": {v[7]}, "reads": {v[8]}, "cycles": [{v[9]}],
     "required_yield": {v[10]}, "required_share": {v[11]}, "trials": {v[12]}, "seed": {v[13]},
     "sequencing": \{"depths": [{v[14]}], "required_molecules": {v[15]},
                    "max_duplicate_rate": {v[16]}, "min_per_class": {v[17]}}}
    """

  _ = parse(source) catch e { return "{e}" }
  "accepted"
}

// Returns what someone might write after reading this advice, with both ends of any range.
fn values_asked_for(advice: Str) -> List<Text> {
  most = "{Int.max_value()}"
  var values = List<Text>()
  if advice.contains("null") and not advice.contains("is null") { values.push("null") }
  if advice.contains("a string") { values.push(`"word"`) }
  if advice.contains("number") { values.push("1") }
  if advice.contains("at least") { values.push(most) }
  for word in advice.replace("2^63 - 1", most).replace(",", "").words() {
    if word.to_int() is not none
        and not advice.contains("more than {word}")
        and not advice.contains("{word} digits") {
      values.push(word)
    }
  }

  values
}

fn expect_good_advice(setting: Str, value: Str) {
  message = refusal_with(setting, value)
  if message == "accepted" { return }

  (named, advice) = message.cut_text(": ")
  expect named == json.quote(setting)
  for asked in values_asked_for(advice else "") {
    expect (message, asked, refusal_with(setting, asked)) == (message, asked, "accepted")
  }
}

test "a refusal names its setting, and what it asks for is accepted" (value: json.Sample) {
  for (setting, _) in settings { expect_good_advice(setting, value.tree().json()) }
}

test "so does the refusal of a value that's nearly right" {
  value =
    each("-1", "-0", "0", "0.5", "1.0", "2", "1e1", "1e30", "9223372036854775808", `"1"`, `""`)
  for (setting, _) in settings { expect_good_advice(setting, value) }
}

test "so does the refusal of a number that JSON doesn't have" {
  value = each("NaN", "Infinity", "-Infinity")
  for (setting, _) in settings {
    expect refusal_with(setting, value) != "accepted"
    expect_good_advice(setting, value)
  }
}

test "so does the refusal of a string with half a character" {
  value = each(`"\ud800"`, `"a\udc00"`)
  for (setting, _) in settings {
    expect refusal_with(setting, value) != "accepted"
    expect_good_advice(setting, value)
  }
}

fn refusal_of_nan(setting: Str) -> Text {
  refusal_with(setting, "NaN").trim_prefix("\"{setting}\": ")
}

test refusal_of_nan {
  "classes[0].name"               => "must be a string"
  "classes[0].cleanup_loss"       => "must be a number from 0 to 1"
  "tag_miscopy_chance"            => "must be a number from 0 to 1"
  "reagents[0].per_copy"          => "must be a whole number from 1 to 2^63 - 1, with no point or exponent"
  "seed"                          => "must be a whole number from -2^63 to 2^63 - 1, with no point or exponent"
  "required_share"                => "must be a number more than 0 and at most 1, with at most 9 digits after the point"
  "sequencing.max_duplicate_rate" => "must be a number from 0 to 1, with at most 9 digits after the point"
}

test "the least seed that a refusal asks for is accepted" {
  expect refusal_with("seed", "{Int.min_value()}") == "accepted"
}

test "NaN in place of a list or an object is refused by name too" {
  expect refusal("[2, 4]", "NaN") == `"cycles": must be a list`
  expect refusal_of_added(`"sequencing": Infinity`) == `"sequencing": must be an object`
  expect refusal(`"classes": [`, `"classes": [NaN, `) == `"classes[0]": must be an object`
}

test "the first NaN is found, whatever the names and whatever follows it" (name: Name) {
  source = each("", "\u{FEFF}")
    + sample.replace("899", "NaN").replace("0.6", "NaN").replace("0.95", "0.95,")
  for quoted in [json.quote(name), json.quote("\"]} NaN, \\")] {
    expect parse(source.replace(`"easy"`, quoted)) fails json.Error {
      path: "classes[1].efficiency",
      ..,
    }
  }
}

test "NaN where no value belongs is a syntax error" {
  expect refusal(`"reads": 50`, `"reads": 50 NaN`)
    == "must be JSON, but has a syntax error at line 7, column 15"
  expect refusal(`"reads"`, "NaN") == "must be JSON, but has a syntax error at line 7, column 3"
  expect refusal("hard", `\NaN`) == "must be JSON, but has a syntax error at line 4, column 16"
}

// Returns the least and the greatest number that README.md lets this setting have.
fn range_of(setting: Str) -> (Text, Text) {
  most = "{Int.max_value()}"
  match setting.cut_last('.').1 else setting {
    "efficiency" | "cleanup_loss" | "tag_miscopy_chance" | "max_duplicate_rate" => ("0", "1")
    "required_share" => ("1e-9999", "1")
    "cycles[0]" => ("0", "100")
    "trials" => ("1", "100000")
    "seed" => ("{Int.min_value()}", most)
    "count" | "per_copy" | "reads" | "depths[0]" => ("1", most)
    else => ("0", most)
  }
}

fn is_below(a: Str, b: Str) -> Bool {
  (some(left), some(right)) = (json.Number.of(a), json.Number.of(b)) else panic("both are numbers")
  left.compare(right) == -1
}

// Whether the number breaks any of the rules that this advice gives. Its value has `places` digits
// after the point.
fn breaks(advice: Str, setting: Str, number: Str, places: Int) -> Bool {
  (least, greatest) = range_of(setting)
  gives_range =
    ["out of range", " to ", "at least", "more than"].any(words => advice.contains(words))
  rules = [
    gives_range and (is_below(number, least) or is_below(greatest, number)),
    advice.contains("at most 9 digits") and places > 9,
    advice.contains("whole number") and places > 0,
    (advice.contains("no point") or advice.contains("without a point")) and number.has('.'),
    advice.contains("exponent") and number.has('e'),
    advice.contains("minus sign") and number.starts_with("-"),
    advice == "must be a string",
  ]
  rules.has(true)
}

type Digits = Int where it >= 0
type Zeros = Int where 0 <= it <= 25
type Exponent = Int where -50 <= it <= 25

test "a refused number breaks a rule that its message gives, however it's written" (
  is_negative: Bool,
  digits: Digits,
  zeros: Zeros,
  after_point: Zeros,
  exponent: Exponent?,
) {
  padded = "{digits}{"0".repeat(zeros)}".pad_start(after_point + 1, '0')
  whole = padded[..padded.size - after_point]
  var number: Text = if is_negative { "-" } else { "" }
  number.add(if digits == 0 { "0" } else { whole })
  if after_point > 0 { number.add(".{padded.last_bytes(after_point)}") }
  if exponent is some(power) { number.add("e{power}") }

  places = if padded.bytes.find_last_where(digit => digit != '0') is some(last) {
    last + 1 - whole.size - (exponent else 0)
  } else {
    0
  }

  var untrue = List<Text>()
  for (setting, _) in settings {
    message = refusal_with(setting, number)
    advice = message.strip_prefix("\"{setting}\": ") else {
      expect message == "accepted"
      continue
    }

    if not breaks(advice, setting, number, places) { untrue.push("{number} in {message}") }
  }

  expect untrue == []
}

test "a quantity may have a point, an exponent or quotes" {
  value = each("2500", "2500.0", "2.5e3", "25000E-1", `"2500"`, `"2.5e3"`, `"\u00325e2"`)
  expect parse(sample.replace(`"reads": 50`, "\"reads\": {value}")).reads == 2500
  expect parse(sample.replace(`"count": 5`, "\"count\": {value}")).classes[1].count == 2500
  expect parse(sample.replace("899", value)).reagents[1].amount == 2500
  expect parse(sample.replace("100", value)).required_yield == 2500
}
