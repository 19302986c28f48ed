// Exact fractions of any size.
import big { Integer, Nat }
import system

// A fraction is kept in lowest terms with a positive denominator, so `==` compares values.
pub type Fraction { pub readonly numerator: Integer, pub readonly denominator: Integer }

pub Fraction is Equal

pub Fraction is Shown {
  fn text(self) -> Text {
    if @denominator.to_int() == 1 { "{@numerator}" } else { "{@numerator}/{@denominator}" }
  }
}

// `Fraction(3, 4)` is three quarters, and `Fraction(3)` is three. If the denominator may be zero,
// use `of_integers`.
pub fn Fraction.new(numerator: Int, denominator: Int = 1) -> Fraction {
  require denominator != 0

  in_lowest_terms(Integer.from_int(numerator), Integer.from_int(denominator))
}

// Returns none if the denominator is zero.
pub fn Fraction.of_integers(numerator: Integer, denominator: Integer) -> Fraction? {
  if denominator.is_zero() { none } else { in_lowest_terms(numerator, denominator) }
}

// Reads a whole number, a fraction or a decimal, such as "7", "-3/4" or "0.125". Returns none for
// anything else. There may be any number of digits, so limit the size of text that you don't trust.
pub fn Fraction.parse(text: Str) -> Fraction? {
  if text.cut('/') is (numerator, some(denominator)) {
    return Fraction.of_integers(try parse_signed(numerator), try parse_digits(denominator))
  }

  if text.cut('.') is (whole, some(places)) {
    if parse_digits(places) is none { return none }
    scale = Integer.from_int(10).pow(places.size)
    return Fraction.of_integers(try parse_signed("{whole}{places}"), scale)
  }

  Fraction.of_integers(try parse_signed(text), Integer.from_int(1))
}

fn parse_signed(text: Str) -> Integer? { Integer.parse_decimal(text, system.no_limit) }

fn parse_digits(text: Str) -> Integer? {
  (try Nat.parse_decimal(text, system.no_limit)).to_integer()
}

pub fn Fraction.is_zero(self) -> Bool { @numerator.is_zero() }

pub fn Fraction.neg(self) -> Fraction {
  Fraction { numerator: @numerator.neg(), denominator: @denominator }
}

pub fn Fraction.add(self, other: Fraction) -> Fraction {
  numerator = @numerator.mul(other.denominator).add(other.numerator.mul(@denominator))
  in_lowest_terms(numerator, @denominator.mul(other.denominator))
}

pub fn Fraction.sub(self, other: Fraction) -> Fraction { @add(other.neg()) }

pub fn Fraction.mul(self, other: Fraction) -> Fraction {
  in_lowest_terms(@numerator.mul(other.numerator), @denominator.mul(other.denominator))
}

// Returns none if the divisor is zero.
pub fn Fraction.div(self, divisor: Fraction) -> Fraction? {
  Fraction.of_integers(@numerator.mul(divisor.denominator), @denominator.mul(divisor.numerator))
}

// Returns -1, 0 or 1, as this fraction is less than, equal to or greater than the other.
pub fn Fraction.compare(self, other: Fraction) -> Int {
  @numerator.mul(other.denominator).compare(other.numerator.mul(@denominator))
}

// Returns the nearest float, for drawing or display, or none if that would be infinite.
pub fn Fraction.to_float(self) -> F64? { @numerator.divide_to_float(@denominator) }

fn in_lowest_terms(numerator: Integer, denominator: Integer) -> Fraction {
  // Dividing by a factor that has the denominator's sign leaves the denominator positive.
  gcd = numerator.magnitude.gcd(denominator.magnitude).to_integer()
  factor = if denominator.negative { gcd.neg() } else { gcd }
  Fraction {
    numerator: divide_exactly(numerator, factor),
    denominator: divide_exactly(denominator, factor),
  }
}

fn divide_exactly(number: Integer, factor: Integer) -> Integer {
  division = number.div_rem_truncated(factor) else panic("a common divisor isn't zero")
  if not division.remainder.is_zero() { panic("a common divisor leaves no remainder") }
  take division.quotient
}
