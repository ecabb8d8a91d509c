// What a plan file may hold. What it may not is in refusals.tests.
import ./plan { Class, Reagent, Sequencing }
import ./plans { with_setting, without_setting }

pub const sample = """
  \{
    "classes": [
      \{"name": "easy", "count": 10, "efficiency": 0.9, "cleanup_loss": 0.25},
      \{"name": "hard", "count": 5, "efficiency": 0.6}
    ],
    "reagents": [\{"name": "primer", "amount": 1e3}, \{"name": "base", "amount": 899, "per_copy": 3}],
    "reads": 50,
    "cycles": [2, 4],
    "required_yield": 100,
    "required_share": 0.95,
    "sequencing": \{"depths": [20, 30], "required_molecules": 1}
  }
  """

test "settings that are left out get their defaults" {
  expect parse(without_setting(sample, "sequencing")) == Plan {
    classes: [
      Class { name: "easy", count: 10, efficiency: 0.9, cleanup_loss: 0.25 },
      Class { name: "hard", count: 5, efficiency: 0.6, cleanup_loss: 0.0 },
    ],
    reagents: [
      Reagent { name: "primer", amount: 1000, per_copy: 1 },
      Reagent { name: "base", amount: 899, per_copy: 3 },
    ],
    tag_miscopy_chance: 0.0,
    reads: 50,
    cycles: [2, 4],
    required_yield: 100,
    required_share: 0.95,
    trials: 100,
    seed: 1,
    sequencing: none,
  }
}

test "sequencing needs only its required molecules" {
  expect parse(with_setting(sample, "sequencing", `{"required_molecules": 0}`)).sequencing
    == Sequencing { depths: [], required_molecules: 0, max_duplicate_rate: 1, min_per_class: 0 }
}

test "depths and numbers of molecules are written as other quantities are" {
  source = with_setting(
    sample,
    "sequencing",
    `{"depths": [1e6, "7", 2.5e5, 7], "required_molecules": 3e5, `
      + `"max_duplicate_rate": 0.45, "min_per_class": 2.0}`,
  )
  expect parse(source).sequencing == Sequencing {
    depths: [1_000_000, 7, 250_000, 7],
    required_molecules: 300_000,
    max_duplicate_rate: 0.45,
    min_per_class: 2,
  }
}

test "a quantity may have a point, an exponent or quotes" {
  value = each("2500", "2500.0", "2.5e3", "25000E-1", `"2500"`, `"2.5e3"`, `"\u00325e2"`)
  expect parse(with_setting(sample, "reads", value)).reads == 2500
  expect parse(with_setting(sample, "classes[1].count", value)).classes[1].count == 2500
  expect parse(with_setting(sample, "reagents[1].amount", value)).reagents[1].amount == 2500
  expect parse(with_setting(sample, "required_yield", value)).required_yield == 2500
}

test "cycle counts can be 0 and 100" {
  expect parse(with_setting(sample, "cycles", "[100, 0]")).cycles == [100, 0]
}
