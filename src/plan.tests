const sample = """
  \{
    "classes": [
      \{"name": "easy", "count": 10, "efficiency": 0.9, "cleanup_loss": 0.25},
      \{"name": "hard", "count": 5, "efficiency": 0.6}
    ],
    "reagents": [\{"name": "primer", "amount": 1e3}, \{"name": "base", "amount": 899, "per_copy": 3}],
    "reads": 50,
    "cycles": [2, 4],
    "required_yield": 100,
    "required_share": 0.95
  }
  """

// Returns why the sample is refused once a part of it is replaced.
fn refusal(part: Str, replacement: Str) -> Text {
  _ = parse(sample.replace(part, replacement)) catch e { return "{e}" }
  "accepted"
}

test "settings that are left out get their defaults" {
  expect parse(sample) == Plan {
    classes: [
      Class { name: "easy", count: 10, efficiency: 0.9, cleanup_loss: 0.25 },
      Class { name: "hard", count: 5, efficiency: 0.6, cleanup_loss: 0.0 },
    ],
    reagents: [
      Reagent { name: "primer", amount: 1000, per_copy: 1 },
      Reagent { name: "base", amount: 899, per_copy: 3 },
    ],
    tag_miscopy_chance: 0.0,
    reads: 50,
    cycles: [2, 4],
    required_yield: 100,
    required_share: 0.95,
    trials: 100,
    seed: 1,
  }
}

test "the scarcest reagent sets the number of copies" {
  expect copies_allowed(parse(sample).reagents) == 299
}

test refusal {
  `"count": 5`, `"count": 0`       => `"classes[1].count": must be at least 1`
  `"count": 5`, `"count": 5.5`     => `"classes[1].count": must be a whole number from 0 to 2^63 - 1`
  "0.6", "1.1"                     => `"classes[1].efficiency": must be from 0 to 1`
  "0.6", `"NaN"`                   => `"classes[1].efficiency": must be from 0 to 1`
  "0.25", "-0.1"                   => `"classes[0].cleanup_loss": must be from 0 to 1`
  "hard", " "                      => `"classes[1].name": can't be blank`
  "hard", "easy"                   => `"classes": must all have different names`
  "base", "primer"                 => `"reagents": must all have different names`
  `"per_copy": 3`, `"per_copy": 0` => `"reagents[1].per_copy": must be at least 1`
  "[2, 4]", "[]"                   => `"cycles": must list at least one cycle count`
  "[2, 4]", "[2, -4]"              => `"cycles[1]": must be at least 0`
  "0.95", "95"                     => `"required_share": must be more than 0 and at most 1`
  `"reads": 50,`, ""               => `"reads": is needed`
  `"reads": 50`, `"reads": 0`      => `"reads": must be at least 1`
  "base", ""                       => `"reagents[1].name": can't be blank`
  "899", "-1"                      => `"reagents[1].amount": must be a whole number from 0 to 2^63 - 1`
  "0.95", "0"                      => `"required_share": must be more than 0 and at most 1`
  "0.95", "0.9500000001"           => `"required_share": must have at most 9 digits after the point`
  "0.95", "0.950000001"            => "accepted"
}

fn refusal_of_added(setting: Str) -> Text { refusal(`"reads": 50`, `"reads": 50, ` + setting) }

test refusal_of_added {
  `"trials": 0`               => `"trials": must be at least 1`
  `"trials": 1`               => "accepted"
  `"tag_miscopy_chance": 1.5` => `"tag_miscopy_chance": must be from 0 to 1`
  `"reads": 60`               => `"reads": appears twice`
}

test "a plan needs a class and a reagent" {
  (list, item) = each(("classes", "class"), ("reagents", "reagent"))
  (_, some(from_list)) = sample.cut_text("\"{list}\": [") else panic("the sample has both")
  expect refusal(from_list.cut(']').0, "") == "\"{list}\": must list at least one {item}"
}

test "a misspelled setting is refused" {
  expect refusal("cleanup_loss", "cleanup")
    == `"classes[0]": line 3: the name at column 54 isn't allowed here. Did you mean cleanup_loss?`
}

test "a tube that could outgrow an Int is refused" {
  most = Int.max_value() - 299 - 10
  expect refusal(`"count": 5`, "\"count\": {most}") == "accepted"
  expect refusal(`"count": 5`, "\"count\": {most + 1}").contains("must total less than 2^63")
}

test "a quantity of the wrong kind is asked for as a whole number, from its own least" {
  expect refusal(`"required_yield": 100`, `"required_yield": true`)
    == `"required_yield": must be a whole number from 0 to 2^63 - 1`
  expect refusal("899", "[899]")
    == `"reagents[1].amount": must be a whole number from 0 to 2^63 - 1`

  value = each("true", "[1]", "-1")
  expect refusal(`"reads": 50`, "\"reads\": {value}")
    == `"reads": must be a whole number from 1 to 2^63 - 1`
  expect refusal(`"count": 5`, "\"count\": {value}")
    == `"classes[1].count": must be a whole number from 1 to 2^63 - 1`
}
