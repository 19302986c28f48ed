// The rational numbers of mathematics, which the package's claims are stated in. Nothing here is
// compiled.

import ./proofs/divisors { greatest_divisor }

// Each number has just one form, so `==` compares values.
pub spec type Rational { pub readonly top: Int, pub readonly bottom: Int }
  claim @bottom > 0 and reduced(@top, @bottom) == (@top, @bottom)

// The number top / bottom.
pub spec fn ratio(top: Int, bottom: Int) -> Rational {
  opaque

  require bottom > 0
  claim result.top * bottom == top * result.bottom

  (lowest_top, lowest_bottom) = reduced(top, bottom)
  proof reduced_is_unique(top, bottom, lowest_top, lowest_bottom)
  Rational { top: lowest_top, bottom: lowest_bottom }
}

// The same, for a bottom of either sign.
pub spec fn quotient(top: Int, bottom: Int) -> Rational {
  require bottom != 0

  if bottom > 0 { ratio(top, bottom) } else { ratio(-top, -bottom) }
}

pub spec fn zero() -> Rational { ratio(0, 1) }
pub spec fn one() -> Rational { ratio(1, 1) }

pub spec fn Rational.plus(self, other: Rational) -> Rational {
  opaque
  ratio(@top * other.bottom + other.top * @bottom, @bottom * other.bottom)
}

pub spec fn Rational.times(self, other: Rational) -> Rational {
  opaque
  ratio(@top * other.top, @bottom * other.bottom)
}

pub spec fn Rational.negated(self) -> Rational {
  opaque
  ratio(-@top, @bottom)
}

pub spec fn Rational.minus(self, other: Rational) -> Rational { @plus(other.negated()) }

pub spec fn Rational.is_less(self, other: Rational) -> Bool {
  @top * other.bottom < other.top * @bottom
}

pub spec fn Rational.is_at_most(self, other: Rational) -> Bool {
  opaque
  not other.is_less(self)
}

pub spec fn Rational.sign(self) -> Int {
  opaque

  claim -1 <= result <= 1

  @top.sign()
}

pub spec fn Rational.inverse(self) -> Rational {
  opaque

  require self != zero()
  claim result.times(self) == one()

  proof is_a_ratio(self)
  proof division_is_undone(1, 1, @top, @bottom)

  quotient(@bottom, @top)
}

// The lowest terms of top / bottom, found by way of its continued fraction.
spec fn reduced(top: Int, bottom: Int) -> (Int, Int) {
  opaque

  require bottom > 0
  decreases bottom
  claim result.1 > 0 and result.0 * bottom == top * result.1

  whole = top.floor_div(bottom)
  rest = top - whole * bottom
  if rest == 0 { return (whole, 1) }
  inverse = reduced(bottom, rest)
  (whole * inverse.0 + inverse.1, inverse.0)
}

proof fn reduced_is_unique(a: Int, b: Int, c: Int, d: Int) {
  require b > 0, d > 0, a * d == c * b
  decreases b
  claim reduced(a, b) == reduced(c, d)

  unfold reduced(a, b)
  whole = a.floor_div(b)
  prove 0 <= c - whole * d < d
  prove c.floor_div(d) == whole
  if a - whole * b != 0 { reduced_is_unique(b, a - whole * b, d, c - whole * d) }
}

proof fn reducing_cancels(top: Int, bottom: Int) {
  require bottom > 0
  decreases bottom
  claim reduced(top, bottom).0 * greatest_divisor(top, bottom) == top
  claim reduced(top, bottom).1 * greatest_divisor(top, bottom) == bottom

  rest = top - top.floor_div(bottom) * bottom
  if rest != 0 { reducing_cancels(bottom, rest) }
}

// These lemmas turn a question about rationals into one about integers.

pub proof fn is_a_ratio(number: Rational) { claim number == ratio(number.top, number.bottom) }

pub proof fn lowest_terms_stay(top: Int, bottom: Int) {
  require bottom > 0, greatest_divisor(top, bottom) == 1
  claim ratio(top, bottom).top == top and ratio(top, bottom).bottom == bottom

  reducing_cancels(top, bottom)
}

pub proof fn cross_multiply(a: Int, b: Int, c: Int, d: Int) {
  require b > 0, d > 0
  claim (ratio(a, b) == ratio(c, d)) == (a * d == c * b)

  if a * d == c * b { reduced_is_unique(a, b, c, d) }
}

pub proof fn compare_ratios(a: Int, b: Int, c: Int, d: Int) {
  require b > 0, d > 0
  claim ratio(a, b).is_less(ratio(c, d)) == (a * d < c * b)
}

pub proof fn add_ratios(a: Int, b: Int, c: Int, d: Int) {
  require b > 0, d > 0
  claim ratio(a, b).plus(ratio(c, d)) == ratio(a * d + c * b, b * d)

  x = ratio(a, b)
  y = ratio(c, d)
  cross_multiply(x.top * y.bottom + y.top * x.bottom, x.bottom * y.bottom, a * d + c * b, b * d)
}

pub proof fn multiply_ratios(a: Int, b: Int, c: Int, d: Int) {
  require b > 0, d > 0
  claim ratio(a, b).times(ratio(c, d)) == ratio(a * c, b * d)

  x = ratio(a, b)
  y = ratio(c, d)
  cross_multiply(x.top * y.top, x.bottom * y.bottom, a * c, b * d)
}

pub proof fn zero_is_trivial(number: Rational) {
  claim number.plus(zero()) == number and zero().plus(number) == number
  claim number.times(zero()) == zero() and zero().times(number) == zero()

  is_a_ratio(number)
  add_ratios(number.top, number.bottom, 0, 1)
  multiply_ratios(number.top, number.bottom, 0, 1)
  cross_multiply(0, number.bottom, 0, 1)
}

pub proof fn negate_ratio(a: Int, b: Int) {
  require b > 0
  claim ratio(a, b).negated() == ratio(-a, b)

  x = ratio(a, b)
  cross_multiply(-x.top, x.bottom, -a, b)
}

pub proof fn cancel_factor(top: Int, bottom: Int, factor: Int) {
  require bottom > 0, factor != 0
  claim quotient(top * factor, bottom * factor) == ratio(top, bottom)

  if factor > 0 {
    cross_multiply(top * factor, bottom * factor, top, bottom)
  } else {
    cross_multiply(-(top * factor), -(bottom * factor), top, bottom)
  }
}

pub proof fn division_is_undone(a: Int, b: Int, c: Int, d: Int) {
  require b > 0, d > 0
  claim (ratio(c, d) == zero()) == (c == 0)
  claim if c != 0 { quotient(a * d, b * c).times(ratio(c, d)) == ratio(a, b) }

  if c != 0 {
    sign = if c > 0 { 1 } else { -1 }
    multiply_ratios(sign * a * d, sign * b * c, c, d)
    cross_multiply(sign * a * d * c, sign * b * c * d, a, b)
  }
}
