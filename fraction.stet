// Exact fractions of any size.
part parsing

import big { Integer, Nat }
import system
import ./factors { common_factor, divide_exactly }
import ./numeral { are_digits, signed_value, spells, unsigned }
import ./proofs/divisors { greatest_divisor }
import ./proofs/signs
import ./rational { Rational, quotient, ratio, zero }

// A fraction is kept in lowest terms with a positive denominator, so `==` compares values.
pub type Fraction { pub readonly numerator: Integer, pub readonly denominator: Integer }
  where denominator.sign() > 0
  claim greatest_divisor(@numerator.value(), @denominator.value()) == 1

// The number that the fraction stands for, for use in claims.
pub spec fn Fraction.value(self) -> Rational { ratio(@numerator.value(), @denominator.value()) }

pub Fraction is Equal

// Two fractions are `==` exactly when they stand for the same number.
pub proof fn Fraction.equals_by_value(self, other: Fraction) {
  claim (self == other) == (@value() == other.value())

  // Each fraction's parts are already those of its value.
  rational.lowest_terms_stay(@numerator.value(), @denominator.value())
  rational.lowest_terms_stay(other.numerator.value(), other.denominator.value())
  @numerator.equals_by_value(other.numerator)
  @denominator.equals_by_value(other.denominator)
}

pub Fraction is Shown {
  fn text(self) -> Text {
    claim result == numeral.printed(@numerator.value(), @denominator.value())

    if @denominator.to_int() == 1 { "{@numerator}" } else { "{@numerator}/{@denominator}" }
  }
}

// `Fraction(3, 4)` is three quarters, and `Fraction(3)` is three. If the denominator may be zero,
// use `of_integers`.
pub fn Fraction.new(numerator: Int, denominator: Int = 1) -> Fraction {
  require denominator != 0
  claim result.value() == quotient(numerator, denominator)

  in_lowest_terms(Integer.from_int(numerator), Integer.from_int(denominator))
}

// Returns none if the denominator is zero.
pub fn Fraction.of_integers(numerator: Integer, denominator: Integer) -> Fraction? {
  claim (result is none) == (denominator.value() == 0)
  claim if result is some(fraction) {
    fraction.value() == quotient(numerator.value(), denominator.value())
  }

  if denominator.is_zero() { none } else { in_lowest_terms(numerator, denominator) }
}

pub fn Fraction.is_zero(self) -> Bool {
  claim result == (@value() == zero())

  @numerator.is_zero()
}

// Returns -1, 0 or 1.
internal fn Fraction.sign(self) -> Int {
  claim result == @value().sign()

  proof signs.of_ratio(@numerator.value(), @denominator.value())
  @numerator.sign()
}

pub fn Fraction.neg(self) -> Fraction {
  claim result.value() == @value().negated()

  proof rational.negate_ratio(@numerator.value(), @denominator.value())
  proof divisors.signs_are_ignored(@numerator.value(), @denominator.value())
  Fraction { numerator: @numerator.neg(), denominator: @denominator }
}

pub fn Fraction.add(self, other: Fraction) -> Fraction {
  claim result.value() == @value().plus(other.value())

  spec (a, b) = (@numerator.value(), @denominator.value())
  spec (c, d) = (other.numerator.value(), other.denominator.value())
  proof rational.add_ratios(a, b, c, d)
  proof rational.zero_is_trivial(@value())
  proof rational.zero_is_trivial(other.value())
  if @is_zero() { return other }
  if other.is_zero() { return self }

  // Only a factor that the denominators share can cancel, so the search is kept to that.
  common = common_factor(@denominator, other.denominator)
  (left, right) = (divide_exactly(@denominator, common), divide_exactly(other.denominator, common))
  spec (l, r, g) = (left.value(), right.value(), common.value())
  sum = in_lowest_terms(@numerator.mul(right).add(other.numerator.mul(left)), common)
  denominator = sum.denominator.mul(left).mul(right)

  spec (top, bottom) = (sum.numerator.value(), sum.denominator.value())
  proof divisors.nothing_is_left(l, r, g)
  proof divisors.sum_is_coprime(a, c, l, r, g, top, bottom)
  proof rational.cross_multiply(top, bottom, a * r + c * l, g)
  proof rational.cross_multiply(top, denominator.value(), a * d + c * b, b * d)
  Fraction { numerator: sum.numerator, denominator }
}

pub fn Fraction.sub(self, other: Fraction) -> Fraction {
  claim result.value() == @value().minus(other.value())

  @add(other.neg())
}

pub fn Fraction.mul(self, other: Fraction) -> Fraction {
  claim result.value() == @value().times(other.value())

  spec (a, b) = (@numerator.value(), @denominator.value())
  spec (c, d) = (other.numerator.value(), other.denominator.value())
  proof rational.multiply_ratios(a, b, c, d)
  proof rational.zero_is_trivial(@value())
  proof rational.zero_is_trivial(other.value())
  if @is_zero() { return self }
  if other.is_zero() { return other }

  // A numerator can only cancel with the other fraction's denominator.
  left = in_lowest_terms(@numerator, other.denominator)
  right = in_lowest_terms(other.numerator, @denominator)

  // Nothing else cancels, since p and s are factors of a and b, and r and q are factors of c and d.
  spec (p, q) = (left.numerator.value(), left.denominator.value())
  spec (r, s) = (right.numerator.value(), right.denominator.value())
  proof divisors.parts_are_coprime(a, b, p, s)
  proof divisors.parts_are_coprime(c, d, r, q)
  proof divisors.products_are_coprime(p, r, q, s)
  proof rational.multiply_ratios(p, q, r, s)
  proof rational.multiply_ratios(a, d, c, b)
  Fraction {
    numerator: left.numerator.mul(right.numerator),
    denominator: left.denominator.mul(right.denominator),
  }
}

// Returns none if the divisor is zero.
pub fn Fraction.div(self, divisor: Fraction) -> Fraction? {
  claim (result is none) == (divisor.value() == zero())
  claim if result is some(share) { share.value().times(divisor.value()) == @value() }

  if divisor.is_zero() { return none }

  spec (a, b) = (@numerator.value(), @denominator.value())
  spec (c, d) = (divisor.numerator.value(), divisor.denominator.value())
  proof divisors.order_is_ignored(c, d)
  proof divisors.signs_are_ignored(d, c)
  inverse = Fraction {
    numerator: divisor.denominator.mul_int(divisor.numerator.sign()),
    denominator: divisor.numerator.abs(),
  }

  proof rational.multiply_ratios(a, b, inverse.numerator.value(), inverse.denominator.value())
  proof rational.division_is_undone(a, b, c, d)
  @mul(inverse)
}

// Returns -1, 0 or 1, as this fraction is less than, equal to or greater than the other.
pub fn Fraction.compare(self, other: Fraction) -> Int {
  claim result
    == if @value() == other.value() { 0 } else if @value().is_less(other.value()) { -1 } else { 1 }

  spec (a, b) = (@numerator.value(), @denominator.value())
  spec (c, d) = (other.numerator.value(), other.denominator.value())
  proof rational.cross_multiply(a, b, c, d)
  proof rational.compare_ratios(a, b, c, d)
  @numerator.mul(other.denominator).compare(other.numerator.mul(@denominator))
}

// Returns the nearest float, for drawing or display, or none if that would be infinite.
pub fn Fraction.to_float(self) -> F64? { @numerator.divide_to_float(@denominator) }

internal fn in_lowest_terms(take numerator: Integer, take denominator: Integer) -> Fraction {
  proved require denominator.value() != 0
  claim result.value() == quotient(numerator.value(), denominator.value())
  claim divisors.divides(result.numerator.value(), numerator.value())
  claim divisors.divides(result.denominator.value(), denominator.value())

  divisor = common_factor(numerator, denominator)
  cancelled(numerator, denominator, divisor)
}

// The same, for a caller that already has the greatest common divisor.
internal fn cancelled(
  take numerator: Integer,
  take denominator: Integer,
  divisor: Integer,
) -> Fraction {
  proved require denominator.value() != 0
  proved require divisor.value() == greatest_divisor(numerator.value(), denominator.value())
  claim result.value() == quotient(numerator.value(), denominator.value())
  claim divisors.divides(result.numerator.value(), numerator.value())
  claim divisors.divides(result.denominator.value(), denominator.value())

  proof divisors.divides_both(numerator.value(), denominator.value())
  if divisor.to_int() == 1 and not denominator.negative {
    return Fraction { numerator, denominator }
  }

  // Dividing by a factor that has the denominator's sign leaves the denominator positive.
  factor = if denominator.negative { divisor.neg() } else { divisor }
  top = divide_exactly(numerator, factor)
  bottom = divide_exactly(denominator, factor)
  proof rational.cancel_factor(top.value(), bottom.value(), factor.value())
  proof divisors.nothing_is_left(top.value(), bottom.value(), factor.value())
  Fraction { numerator: top, denominator: bottom }
}
