fn value_of(text: Str) -> Int? { Quantity.read(text).map(quantity => Int(quantity)) }

test value_of {
  "0"                     => 0
  "0.0e99"                => 0
  "2500"                  => 2500
  "2500.00"               => 2500
  "2.5e3"                 => 2500
  "2.5E+3"                => 2500
  "0.025e5"               => 2500
  "25000e-1"              => 2500
  "9.007199254740993e15"  => 9_007_199_254_740_993
  "9223372036854775807"   => Int.max_value()
  "9223372036854775808"   => none
  "1e19"                  => none
  "1e9223372036854775807" => none
  "2.5"                   => none
  "25e-1"                 => none
  "-1"                    => none
  "1e"                    => none
  "e3"                    => none
  ""                      => none
}

test "a quantity reads back from its text" (quantity: Quantity) {
  expect Quantity.read(quantity.text()) == quantity
}
