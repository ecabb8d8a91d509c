// Plans for tests to start from.
import ./plan { Class, Plan, Reagent }
import ./quantity { Quantity }

pub fn class(name: Str, count: Int, efficiency: F64, cleanup_loss: F64 = 0.0) -> Class {
  Class { name, count: Quantity(count), efficiency, cleanup_loss }
}

pub fn reagent(name: Str, amount: Int, per_copy: Int) -> Reagent {
  Reagent { name, amount: Quantity(amount), per_copy }
}

// By default there are so many copies that the reagents never noticeably dwindle.
pub fn plan_of(take classes: List<Class>, copies: Int = 1_000_000_000_000_000_000) -> Plan {
  Plan {
    classes,
    reagents: [Reagent { name: "primer", amount: Quantity(copies) }],
    reads: 100,
    cycles: [1],
    required_yield: 1,
    required_share: 1,
  }
}
