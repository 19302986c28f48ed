// The signs and the order of rationals.
import ../rational { Rational, is_a_ratio, ratio, zero }
import ./algebra { RawScalar, raw_one, same_scalar, scalar }

pub proof fn of_ratio(top: Int, bottom: Int) {
  require bottom > 0
  claim ratio(top, bottom).sign() == top.sign()
}

proof fn of_raw(raw: RawScalar) { claim raw.value().sign() == raw.top.sign() }

pub proof fn of_zero() {
  claim every number: Rational { (number.sign() == 0) == (number == zero()) }
}

pub proof fn of_negated(a: Rational) { claim a.negated().sign() == -a.sign() }

pub proof fn of_product(a: Rational, b: Rational) {
  claim a.times(b).sign()
    == if b.sign() > 0 { a.sign() } else if b.sign() < 0 { -a.sign() } else { 0 }

  of_raw(scalar(a).times(scalar(b)))
}

pub proof fn of_sum(a: Rational, b: Rational) {
  claim if a.sign() + b.sign() != 0 or a.sign() == 0 {
    a.plus(b).sign() == (a.sign() + b.sign()).sign()
  }

  of_raw(scalar(a).plus(scalar(b)))
}

pub proof fn of_difference(a: Rational, b: Rational) {
  claim a.is_at_most(b) == (a.minus(b).sign() <= 0)
  claim b.is_at_most(a) == (a.minus(b).sign() >= 0)
  claim (a == b) == (a.minus(b).sign() == 0)

  of_raw(scalar(a).minus(scalar(b)))
  rational.cross_multiply(a.top, a.bottom, b.top, b.bottom)
}

pub proof fn order_is_transitive(a: Rational, b: Rational, c: Rational) {
  claim if a.is_at_most(b) and b.is_at_most(c) { a.is_at_most(c) }
}

pub proof fn from_zero() {
  claim zero().sign() == 0
  claim every a: Rational {
    zero().is_at_most(a) == (a.sign() >= 0) and a.is_at_most(zero()) == (a.sign() <= 0)
  }
}

pub proof fn negating_reverses(a: Rational, b: Rational) {
  claim a.is_at_most(b) == b.negated().is_at_most(a.negated()) and a.negated().negated() == a

  (x, y) = (scalar(a), scalar(b))
  same_scalar(x.negated().negated(), x)
  same_scalar(x.minus(y), y.negated().minus(x.negated()))
  of_difference(a, b)
  of_difference(b.negated(), a.negated())
}

pub proof fn falls_to_zero(start: Rational, rate: Rational, end: Rational) {
  require start.sign() > 0, rate.sign() < 0, rate != zero()
  require end == start.times(rate.inverse()).negated()
  claim end.sign() > 0
  claim every step: Rational {
    if step.is_at_most(end) { start.plus(rate.times(step)).sign() >= 0 }
  } by {
    (r, e, t) = (scalar(rate), scalar(end), scalar(step))
    same_scalar(r.times(e).negated().plus(r.times(t)), r.times(t.minus(e)))
    of_difference(step, end)
    of_product(rate, step.minus(end))
  }

  (a, b, k) = (scalar(start), scalar(rate), scalar(rate.inverse()))
  same_scalar(b.times(a.times(k).negated()).negated(), a.times(k.times(b)))
  same_scalar(a.times(raw_one()), a)
  prove rate.times(end).negated() == start
  of_product(rate, end)
  of_negated(rate.times(end))
}
