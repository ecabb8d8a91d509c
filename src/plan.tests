import ./plans { class, plan_of }

// The plan starts with 10 molecules of one class, and 5 of another.
fn has_too_few(required_molecules: Quantity, min_per_class: Quantity) -> Bool {
  has_too_few_molecules(Plan {
    ..plan_of([class("a", 10, 0.9), class("b", 5, 0.6)]),
    sequencing: Sequencing { required_molecules, min_per_class },
  })
}

test has_too_few {
  15, 5 => false
  16, 0 => true
  0, 6  => true
}
