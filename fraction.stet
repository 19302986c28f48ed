// Exact fractions of any size.
import big { Integer, Nat }
import system
import ./gcd { gcd }
import ./proofs/divisors { greatest_divisor }
import ./rational { Rational, quotient, ratio, zero }

// A fraction is kept in lowest terms with a positive denominator, so `==` compares values.
pub type Fraction { pub readonly numerator: Integer, pub readonly denominator: Integer }
  where denominator.sign() > 0
  claim greatest_divisor(@numerator.value(), @denominator.value()) == 1

// The number that the fraction stands for, for use in claims.
pub spec fn Fraction.value(self) -> Rational { ratio(@numerator.value(), @denominator.value()) }

pub Fraction is Equal

// Two fractions are `==` exactly when they stand for the same number.
pub proof fn Fraction.equals_by_value(self, other: Fraction) {
  claim (self == other) == (@value() == other.value())

  // Each fraction's parts are already those of its value.
  rational.lowest_terms_stay(@numerator.value(), @denominator.value())
  rational.lowest_terms_stay(other.numerator.value(), other.denominator.value())
  @numerator.equals_by_value(other.numerator)
  @denominator.equals_by_value(other.denominator)
}

pub Fraction is Shown {
  fn text(self) -> Text {
    if @denominator.to_int() == 1 { "{@numerator}" } else { "{@numerator}/{@denominator}" }
  }
}

// `Fraction(3, 4)` is three quarters, and `Fraction(3)` is three. If the denominator may be zero,
// use `of_integers`.
pub fn Fraction.new(numerator: Int, denominator: Int = 1) -> Fraction {
  require denominator != 0
  claim result.value() == quotient(numerator, denominator)

  in_lowest_terms(Integer.from_int(numerator), Integer.from_int(denominator))
}

// Returns none if the denominator is zero.
pub fn Fraction.of_integers(numerator: Integer, denominator: Integer) -> Fraction? {
  claim (result is none) == (denominator.value() == 0)
  claim if result is some(fraction) {
    fraction.value() == quotient(numerator.value(), denominator.value())
  }

  if denominator.is_zero() { none } else { in_lowest_terms(numerator, denominator) }
}

// Reads a whole number, a fraction or a decimal, such as "7", "-3/4" or "0.125". Returns none for
// anything else. There may be any number of digits, so limit the size of text that you don't trust.
pub fn Fraction.parse(text: Str) -> Fraction? {
  if text.cut('/') is (numerator, some(denominator)) {
    return Fraction.of_integers(try parse_signed(numerator), try parse_digits(denominator))
  }

  if text.cut('.') is (whole, some(places)) {
    if parse_digits(places) is none { return none }
    scale = Integer.from_int(10).pow(places.size)
    return Fraction.of_integers(try parse_signed("{whole}{places}"), scale)
  }

  Fraction.of_integers(try parse_signed(text), Integer.from_int(1))
}

fn parse_signed(text: Str) -> Integer? { Integer.parse_decimal(text, system.no_limit) }

fn parse_digits(text: Str) -> Integer? {
  (try Nat.parse_decimal(text, system.no_limit)).to_integer()
}

pub fn Fraction.is_zero(self) -> Bool {
  claim result == (@value() == zero())

  @numerator.is_zero()
}

pub fn Fraction.neg(self) -> Fraction {
  claim result.value() == @value().negated()

  proof rational.negate_ratio(@numerator.value(), @denominator.value())
  proof divisors.signs_are_ignored(@numerator.value(), @denominator.value())
  Fraction { numerator: @numerator.neg(), denominator: @denominator }
}

pub fn Fraction.add(self, other: Fraction) -> Fraction {
  claim result.value() == @value().plus(other.value())

  proof rational.add_ratios(
    @numerator.value(),
    @denominator.value(),
    other.numerator.value(),
    other.denominator.value(),
  )
  numerator = @numerator.mul(other.denominator).add(other.numerator.mul(@denominator))
  in_lowest_terms(numerator, @denominator.mul(other.denominator))
}

pub fn Fraction.sub(self, other: Fraction) -> Fraction {
  claim result.value() == @value().minus(other.value())

  @add(other.neg())
}

pub fn Fraction.mul(self, other: Fraction) -> Fraction {
  claim result.value() == @value().times(other.value())

  proof rational.multiply_ratios(
    @numerator.value(),
    @denominator.value(),
    other.numerator.value(),
    other.denominator.value(),
  )
  in_lowest_terms(@numerator.mul(other.numerator), @denominator.mul(other.denominator))
}

// Returns none if the divisor is zero.
pub fn Fraction.div(self, divisor: Fraction) -> Fraction? {
  claim (result is none) == (divisor.value() == zero())
  claim if result is some(share) { share.value().times(divisor.value()) == @value() }

  proof rational.division_is_undone(
    @numerator.value(),
    @denominator.value(),
    divisor.numerator.value(),
    divisor.denominator.value(),
  )
  Fraction.of_integers(@numerator.mul(divisor.denominator), @denominator.mul(divisor.numerator))
}

// Returns -1, 0 or 1, as this fraction is less than, equal to or greater than the other.
pub fn Fraction.compare(self, other: Fraction) -> Int {
  claim result
    == if @value() == other.value() { 0 } else if @value().is_less(other.value()) { -1 } else { 1 }

  spec (a, b) = (@numerator.value(), @denominator.value())
  spec (c, d) = (other.numerator.value(), other.denominator.value())
  proof rational.cross_multiply(a, b, c, d)
  proof rational.compare_ratios(a, b, c, d)
  @numerator.mul(other.denominator).compare(other.numerator.mul(@denominator))
}

// Returns the nearest float, for drawing or display, or none if that would be infinite.
pub fn Fraction.to_float(self) -> F64? { @numerator.divide_to_float(@denominator) }

fn in_lowest_terms(take numerator: Integer, take denominator: Integer) -> Fraction {
  proved require denominator.value() != 0
  claim result.value() == quotient(numerator.value(), denominator.value())

  proof divisors.signs_are_ignored(numerator.value(), denominator.value())
  divisor = gcd(numerator.magnitude, denominator.magnitude).to_integer()
  if divisor.to_int() == 1 and not denominator.negative {
    return Fraction { numerator, denominator }
  }

  proof divisors.divides_both(numerator.value(), denominator.value())

  // Dividing by a factor that has the denominator's sign leaves the denominator positive.
  factor = if denominator.negative { divisor.neg() } else { divisor }
  top = divide_exactly(numerator, factor)
  bottom = divide_exactly(denominator, factor)
  proof rational.cancel_factor(top.value(), bottom.value(), factor.value())
  proof divisors.nothing_is_left(top.value(), bottom.value(), factor.value())
  Fraction { numerator: top, denominator: bottom }
}

fn divide_exactly(number: Integer, factor: Integer) -> Integer {
  proved require factor.value() != 0 and divisors.divides(factor.value(), number.value())
  claim result.value() * factor.value() == number.value()

  division = number.div_rem_truncated(factor) else panic("a common divisor isn't zero")
  take division.quotient
}
