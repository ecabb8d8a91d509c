// Amounts of molecules run to a dozen zeros, so a plan may write one as 2.5e12.

pub type Quantity = distinct Int where it >= 0

pub Quantity is Shown {
  fn text(self) -> Text { "{Int(self)}" }
}

pub Quantity is FromText {
  is_number = true

  // This works on the digits, since a float would round a large number.
  fn read(text: Str) -> Quantity? {
    lowered = text.lower_ascii()
    (number, exponent) = lowered.cut('e')
    (whole, fraction) = number.cut('.')
    decimals = fraction else ""
    digits = "{whole}{decimals}"
    if digits.is_empty() or not digits.bytes.all(byte => byte.is_digit()) { return none }

    power = try (exponent else "0").to_int()
    last = digits.bytes.find_last_where(byte => byte != '0') else return Quantity(0)
    zeros = try power.checked_add(digits.size - 1 - last - decimals.size)
    if zeros < 0 { return none }

    significant = try digits[..last + 1].to_int()
    Quantity.of(try significant.checked_mul(try 10.checked_pow(zeros)))
  }
}
