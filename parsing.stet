// Reading a fraction from text.
part of fraction

// Reads a whole number, a fraction or a decimal, such as "7", "-3/4" or "0.125". Returns none for
// anything else. There may be any number of digits, so limit the size of text that you don't trust.
pub fn Fraction.parse(text: Str) -> Fraction? {
  claim if result is some(fraction) { spells(text, fraction.value()) }
  claim every number: Rational {
    if spells(text, number) { result is some(fraction) and fraction.value() == number }
  }

  proof numeral.first_mark_decides(text)
  if text.cut('/') is (numerator, some(denominator)) {
    return Fraction.of_integers(try parse_signed(numerator), try parse_digits(denominator))
  }

  if text.cut('.') is (whole, some(places)) {
    if parse_digits(places) is none { return none }
    proof numeral.point_is_dropped(whole, places)
    scale = Integer.from_int(10).pow(places.size)
    return Fraction.of_integers(try parse_signed("{whole}{places}"), scale)
  }

  Fraction.of_integers(try parse_signed(text), Integer.from_int(1))
}

fn parse_signed(text: Str) -> Integer? {
  claim (result is not none) == are_digits(unsigned(text))
  claim if result is some(n) { n.value() == signed_value(text) }

  Integer.parse_decimal(text, system.no_limit)
}

fn parse_digits(text: Str) -> Integer? {
  claim (result is not none) == are_digits(text)
  claim if result is some(n) { n.value() == value_of_digits(text, 10) }

  (try Nat.parse_decimal(text, system.no_limit)).to_integer()
}
