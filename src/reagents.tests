import ./plans { reagent }

test "the scarcest reagent sets the number of copies" {
  expect copies_allowed([reagent("primer", 1000, 1), reagent("base", 899, 3)]) == 299
}

// Each reagent is an amount and its units for a copy, and is named by its position.
fn scarcest_of(reagents: [(Int, Int)]) -> Text {
  scarcest_reagent(
    List.filled_by(reagents.size, i => reagent("{i}", reagents[i].0, reagents[i].1))
  ).name
}

test scarcest_of {
  [(50, 1), (69, 7), (900, 9)]                     => "1"
  [(29, 10), (14, 5), (11, 4)]                     => "2"
  [(100, 1), (1000, 25), (40, 1)]                  => "1"
  [(1, 9), (0, 1), (0, 5)]                         => "1"
  [(Int.max_value(), 7), (Int.max_value() - 1, 7)] => "1"
  [(Int.max_value(), Int.max_value() - 1), (1, 1)] => "1"
}
