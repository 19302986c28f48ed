// Sums and multiples of motors, and their products with others.
import ../motor { Motor, no_motor, products_commute, total }
import ../rational { Rational, one, ratio, zero }
import ../triple { Triple }
import ./algebra {
  RawScalar, raw_one, raw_zero, raw_zeros, same_scalar, same_vector, scalar, vector,
}
import ./elimination
import ./shifts
import ./signs

pub proof fn product_of_sum(a: Motor, b: Motor, other: Motor) {
  claim a.plus(b).product(other) == a.product(other).plus(b.product(other))

  dot_of_sum(a.direction, b.direction, other.moment)
  dot_of_sum(a.moment, b.moment, other.direction)
  (p, q) = (scalar(a.direction.dot(other.moment)), scalar(a.moment.dot(other.direction)))
  (r, s) = (scalar(b.direction.dot(other.moment)), scalar(b.moment.dot(other.direction)))
  same_scalar(p.plus(r).plus(q.plus(s)), p.plus(q).plus(r.plus(s)))
}

proof fn dot_of_sum(a: Triple, b: Triple, c: Triple) {
  claim a.plus(b).dot(c) == a.dot(c).plus(b.dot(c))

  (u, v, w) = (vector(a), vector(b), vector(c))
  same_scalar(u.plus(v).dot(w), u.dot(w).plus(v.dot(w)))
}

pub proof fn product_of_multiple(a: Motor, factor: Rational, other: Motor) {
  claim a.times(factor).product(other) == a.product(other).times(factor)

  dot_of_multiple(a.direction, factor, other.moment)
  dot_of_multiple(a.moment, factor, other.direction)
  (p, q) = (scalar(a.direction.dot(other.moment)), scalar(a.moment.dot(other.direction)))
  k = scalar(factor)
  same_scalar(p.times(k).plus(q.times(k)), p.plus(q).times(k))
}

proof fn dot_of_multiple(a: Triple, factor: Rational, b: Triple) {
  claim a.times(factor).dot(b) == a.dot(b).times(factor)

  (u, k, v) = (vector(a), scalar(factor), vector(b))
  same_scalar(u.times(k).dot(v), u.dot(v).times(k))
}

pub proof fn product_of_reverse(a: Motor, other: Motor) {
  claim a.negated().product(other) == a.product(other).negated()
  claim a.negated().product(other).sign() == -a.product(other).sign()

  product_of_multiple(a, ratio(-1, 1), other)
  signs.of_negated(a.product(other))
}

pub proof fn product_of_nothing(other: Motor) {
  claim no_motor().product(other) == zero() and other.product(no_motor()) == zero()

  elimination.products_with_units(other)
  products_commute()
}

pub proof fn same_products(a: Motor, b: Motor) {
  require every other: Motor { a.product(other) == b.product(other) }
  claim a == b

  prove every at in 0..6 { a.number(at) == b.number(at) } by {
    elimination.picker_picks(at, a)
    products_commute()
  }
}

pub proof fn sums_regroup(a: Motor, b: Motor, c: Motor) {
  claim a.plus(b).plus(c) == a.plus(c).plus(b) and a.plus(b).plus(c) == a.plus(b.plus(c))

  triples_regroup(a.direction, b.direction, c.direction)
  triples_regroup(a.moment, b.moment, c.moment)
}

proof fn triples_regroup(a: Triple, b: Triple, c: Triple) {
  claim a.plus(b).plus(c) == a.plus(c).plus(b) and a.plus(b).plus(c) == a.plus(b.plus(c))

  (u, v, w) = (vector(a), vector(b), vector(c))
  same_vector(u.plus(v).plus(w), u.plus(w).plus(v))
  same_vector(u.plus(v).plus(w), u.plus(v.plus(w)))
}

pub proof fn nothing_is_added(a: Motor) {
  claim a.plus(no_motor()) == a and no_motor().plus(a) == a and a.times(zero()) == no_motor()

  (d, m) = (vector(a.direction), vector(a.moment))
  same_vector(d.plus(raw_zeros()), d)
  same_vector(m.plus(raw_zeros()), m)
  same_vector(d.times(raw_zero()), raw_zeros())
  same_vector(m.times(raw_zero()), raw_zeros())
}

pub proof fn one_changes_nothing(a: Motor) { claim a.times(one()) == a }

pub proof fn factors_combine(a: Motor, x: Rational, y: Rational) {
  claim a.times(x).times(y) == a.times(x.times(y))
  claim a.times(x).plus(a.times(y)) == a.times(x.plus(y))

  triple_factors_combine(a.direction, x, y)
  triple_factors_combine(a.moment, x, y)
}

proof fn triple_factors_combine(a: Triple, x: Rational, y: Rational) {
  claim a.times(x).times(y) == a.times(x.times(y))
  claim a.times(x).plus(a.times(y)) == a.times(x.plus(y))

  (v, j, k) = (vector(a), scalar(x), scalar(y))
  same_vector(v.times(j).times(k), v.times(j.times(k)))
  same_vector(v.times(j).plus(v.times(k)), v.times(j.plus(k)))
}

pub proof fn reverses_cancel(a: Motor, factor: Rational) {
  claim a.negated().times(factor.negated()) == a.times(factor)

  factors_combine(a, ratio(-1, 1), factor.negated())
  k = scalar(factor)
  same_scalar(RawScalar { top: -1, bottom: 1 }.times(k.negated()), k)
}

pub proof fn total_of_nothing(parts: [Motor]) {
  require every part in parts { part == no_motor() }
  decreases parts.size
  claim total(parts) == no_motor()

  if not parts.is_empty() { total_of_nothing(parts[..parts.size - 1]) }
}

pub proof fn total_after_adding(before: [Motor], at: Int, added: Motor, after: [Motor]) {
  require 0 <= at < before.size, after.size == before.size, after[at] == before[at].plus(added)
  require every i in 0..before.size { i == at or after[i] == before[i] }
  decreases before.size
  claim total(after) == total(before).plus(added)

  last = before.size - 1
  if at == last {
    sums_regroup(total(before[..last]), before[last], added)
  } else {
    total_after_adding(before[..last], at, added, after[..last])
    sums_regroup(total(before[..last]), added, before[last])
  }
}

// If no part has negative power, the total doesn't, and it only has none if no part has any.
pub proof fn power_of_total(parts: [Motor], motion: Motor) {
  require every part in parts { part.product(motion).sign() >= 0 }
  decreases parts.size
  claim total(parts).product(motion).sign() >= 0
  claim (total(parts).product(motion).sign() == 0)
    == every part in parts { part.product(motion).sign() == 0 }

  if parts.is_empty() {
    product_of_nothing(motion)
    return
  }

  (rest, last) = (parts[..parts.size - 1], parts[parts.size - 1])
  power_of_total(rest, motion)
  product_of_sum(total(rest), last, motion)
  signs.of_sum(total(rest).product(motion), last.product(motion))
}

pub proof fn sums_commute(a: Motor, b: Motor) { claim a.plus(b) == b.plus(a) }

pub proof fn differences(a: Motor, b: Motor) {
  claim (a.plus(b.negated()) == no_motor()) == (a == b)

  shifts.reverse_cancels(b)
  sums_regroup(a, b, b.negated())
  nothing_is_added(a)
  nothing_is_added(b)
}

pub proof fn opposites_cancel(a: Motor, b: Motor) {
  claim (a.plus(b) == no_motor()) == (a == b.negated()) and a.plus(b) == b.plus(a)

  shifts.reverse_cancels(b)
  sums_regroup(a, b, b.negated())
  sums_commute(a, b)
  nothing_is_added(a)
  nothing_is_added(b.negated())
}

pub proof fn step_is_seen(a: Motor, b: Motor, step: Rational) {
  require step.sign() != 0
  claim (b.times(step) == no_motor()) == (b == no_motor())
  claim (a.plus(b.times(step)) == a) == (b == no_motor())

  signs.of_zero()
  prove every other: Motor {
    no_motor().product(other) == zero()
      and (b.times(step).product(other) == zero()) == (b.product(other) == zero())
  } by {
    product_of_nothing(other)
    product_of_multiple(b, step, other)
    signs.of_product(b.product(other), step)
  }

  shifts.reverse_cancels(a)
  sums_regroup(a, b.times(step), a.negated())
  nothing_is_added(a)
  nothing_is_added(b.times(step))
}

// Each of the first list, plus a multiple of its partner in the second.
pub spec fn mixed(first: [Motor], second: [Motor], factor: Rational) -> [Motor] {
  opaque

  require first.size == second.size
  claim result.size == first.size
  claim every i in 0..first.size { result[i] == first[i].plus(second[i].times(factor)) }

  range_list(0, first.size).map(i => first[i].plus(second[i].times(factor)))
}

pub proof fn total_of_mix(first: [Motor], second: [Motor], factor: Rational) {
  require first.size == second.size
  decreases first.size
  claim total(mixed(first, second, factor)) == total(first).plus(total(second).times(factor))

  if first.is_empty() {
    same_vector(raw_zeros().plus(raw_zeros().times(scalar(factor))), raw_zeros())
    return
  }

  last = first.size - 1
  total_of_mix(first[..last], second[..last], factor)
  prove mixed(first, second, factor)[..last] == mixed(first[..last], second[..last], factor)
  (a, b, c, d) = (total(first[..last]), total(second[..last]), first[last], second[last])
  mixes_add(a.direction, b.direction, c.direction, d.direction, factor)
  mixes_add(a.moment, b.moment, c.moment, d.moment, factor)
}

proof fn mixes_add(a: Triple, b: Triple, c: Triple, d: Triple, factor: Rational) {
  claim a.plus(b.times(factor)).plus(c.plus(d.times(factor)))
    == a.plus(c).plus(b.plus(d).times(factor))

  (p, q, r, s, k) = (vector(a), vector(b), vector(c), vector(d), scalar(factor))
  same_vector(p.plus(q.times(k)).plus(r.plus(s.times(k))), p.plus(r).plus(q.plus(s).times(k)))
}
