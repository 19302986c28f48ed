// One step of Gaussian elimination on motors.
import ../motor { Motor, products_commute }
import ../rational { Rational, one, ratio, zero }
import ../triple { Triple, zeros }
import ./algebra { raw_one, raw_zero, same_scalar, scalar, vector }

// `row`, less as much of `pivot` as makes its product with `screw` zero.
pub spec fn eliminated(row: Motor, pivot: Motor, screw: Motor) -> Motor {
  opaque

  require pivot.product(screw) != zero()

  less(row, pivot, row.product(screw).times(pivot.product(screw).inverse()))
}

pub spec fn less(row: Motor, pivot: Motor, share: Rational) -> Motor {
  Motor {
    direction: row.direction.minus(pivot.direction.times(share)),
    moment: row.moment.minus(pivot.moment.times(share)),
  }
}

pub proof fn share_is_unique(row: Motor, pivot: Motor, screw: Motor, share: Rational) {
  require pivot.product(screw) != zero()
  require share.times(pivot.product(screw)) == row.product(screw)
  claim less(row, pivot, share) == eliminated(row, pivot, screw)

  (k, p, inverse) =
    (scalar(share), scalar(pivot.product(screw)), scalar(pivot.product(screw).inverse()))
  same_scalar(k.times(p).times(inverse), k.times(inverse.times(p)))
  same_scalar(k.times(raw_one()), k)
}

pub proof fn elimination_works(row: Motor, pivot: Motor, screw: Motor) {
  require pivot.product(screw) != zero()
  claim eliminated(row, pivot, screw).product(screw) == zero()

  product_is_linear(row, pivot, row.product(screw).times(pivot.product(screw).inverse()), screw)
  (r, p, inverse) = (
    scalar(row.product(screw)),
    scalar(pivot.product(screw)),
    scalar(pivot.product(screw).inverse()),
  )
  same_scalar(r.times(inverse).times(p), r.times(inverse.times(p)))
  same_scalar(r.minus(r.times(raw_one())), raw_zero())
}

// What's reciprocal to the pivot can't tell that any of it was subtracted.
pub proof fn elimination_is_unseen(row: Motor, pivot: Motor, screw: Motor, other: Motor) {
  require pivot.product(screw) != zero()
  claim if other.product(pivot) == zero() {
    other.product(eliminated(row, pivot, screw)) == other.product(row)
  }

  share = row.product(screw).times(pivot.product(screw).inverse())
  product_is_linear(row, pivot, share, other)
  products_commute()
  r = scalar(row.product(other))
  same_scalar(r.minus(scalar(share).times(raw_zero())), r)
}

// Eliminating on one side of a product is the same as eliminating on the other, with the pivot and
// the screw swapped.
pub proof fn elimination_changes_sides(row: Motor, pivot: Motor, screw: Motor, other: Motor) {
  require pivot.product(screw) != zero(), screw.product(pivot) != zero()
  claim other.product(eliminated(row, pivot, screw)) == eliminated(other, screw, pivot).product(row)

  products_commute()
  inverse = pivot.product(screw).inverse()
  product_is_linear(row, pivot, row.product(screw).times(inverse), other)
  product_is_linear(other, screw, other.product(pivot).times(inverse), row)
  (a, b, k) = (scalar(row.product(screw)), scalar(other.product(pivot)), scalar(inverse))
  same_scalar(a.times(k).times(b), b.times(k).times(a))
}

proof fn product_is_linear(row: Motor, pivot: Motor, share: Rational, other: Motor) {
  claim less(row, pivot, share).product(other)
    == row.product(other).minus(share.times(pivot.product(other)))

  dot_is_linear(row.direction, pivot.direction, share, other.moment)
  dot_is_linear(row.moment, pivot.moment, share, other.direction)
  (a, b) = (scalar(row.direction.dot(other.moment)), scalar(row.moment.dot(other.direction)))
  (c, d) = (scalar(pivot.direction.dot(other.moment)), scalar(pivot.moment.dot(other.direction)))
  k = scalar(share)
  same_scalar(a.minus(k.times(c)).plus(b.minus(k.times(d))), a.plus(b).minus(k.times(c.plus(d))))
}

proof fn dot_is_linear(a: Triple, b: Triple, share: Rational, c: Triple) {
  claim a.minus(b.times(share)).dot(c) == a.dot(c).minus(share.times(b.dot(c)))

  (u, v, w, k) = (vector(a), vector(b), vector(c), scalar(share))
  same_scalar(u.minus(v.times(k)).dot(w), u.dot(w).minus(k.times(v.dot(w))))
}

// The motor that has these whole numbers.
pub spec fn whole(a: Int, b: Int, c: Int, d: Int, e: Int, f: Int) -> Motor {
  Motor {
    direction: Triple { x: ratio(a, 1), y: ratio(b, 1), z: ratio(c, 1) },
    moment: Triple { x: ratio(d, 1), y: ratio(e, 1), z: ratio(f, 1) },
  }
}

// A product with a unit motor picks out one of the six numbers.
pub proof fn products_with_units(motor: Motor) {
  claim motor.product(whole(1, 0, 0, 0, 0, 0)) == motor.moment.x
  claim motor.product(whole(0, 1, 0, 0, 0, 0)) == motor.moment.y
  claim motor.product(whole(0, 0, 1, 0, 0, 0)) == motor.moment.z
  claim motor.product(whole(0, 0, 0, 1, 0, 0)) == motor.direction.x
  claim motor.product(whole(0, 0, 0, 0, 1, 0)) == motor.direction.y
  claim motor.product(whole(0, 0, 0, 0, 0, 1)) == motor.direction.z
  claim motor.product(whole(0, 0, 0, 0, 0, 0)) == zero()

  dots_with_units(motor.direction)
  dots_with_units(motor.moment)
  prove every n: Rational { n.plus(zero()) == n and zero().plus(n) == n } by { zero_and_one(n) }
}

// The motor whose product with any other is that one's number at `at`.
pub spec fn picker(at: Int) -> Motor {
  opaque

  match at {
    0 => whole(0, 0, 0, 1, 0, 0)
    1 => whole(0, 0, 0, 0, 1, 0)
    2 => whole(0, 0, 0, 0, 0, 1)
    3 => whole(1, 0, 0, 0, 0, 0)
    4 => whole(0, 1, 0, 0, 0, 0)
    5 => whole(0, 0, 1, 0, 0, 0)
    else => whole(0, 0, 0, 0, 0, 0)
  }
}

pub proof fn picker_picks(at: Int, motor: Motor) {
  claim picker(at).product(motor) == motor.number(at)

  products_with_units(motor)
  products_commute()
}

pub proof fn elimination_keeps_number(row: Motor, pivot: Motor, screw: Motor, at: Int) {
  require pivot.product(screw) != zero()
  claim if pivot.number(at) == zero() or screw.product(row) == zero() {
    eliminated(row, pivot, screw).number(at) == row.number(at)
  }

  share = row.product(screw).times(pivot.product(screw).inverse())
  products_commute()
  same_scalar(raw_zero().times(scalar(pivot.product(screw).inverse())), raw_zero())
  numbers_are_linear(row, pivot, share, at)
  nothing_is_subtracted(row.number(at), share, pivot.number(at))
}

pub proof fn elimination_keeps_lead(row: Motor, pivot: Motor, screw: Motor) {
  require pivot.product(screw) != zero()
  require row.lead() < pivot.lead() or screw.product(row) == zero()
  claim eliminated(row, pivot, screw).lead() == row.lead()

  elimination_keeps_number(row, pivot, screw, row.lead())
  elimination_keeps_number(row, pivot, screw, eliminated(row, pivot, screw).lead())
}

proof fn numbers_are_linear(row: Motor, pivot: Motor, share: Rational, at: Int) {
  claim less(row, pivot, share).number(at) == row.number(at).minus(share.times(pivot.number(at)))

  product_is_linear(row, pivot, share, picker(at))
  prove every motor: Motor { motor.product(picker(at)) == motor.number(at) } by {
    picker_picks(at, motor)
    products_commute()
  }
}

pub proof fn numbers_differ(a: Motor, b: Motor, at: Int) {
  claim (less(a, b, one()).number(at) == zero()) == (a.number(at) == b.number(at))

  no_difference(a.number(at), b.number(at))
}

pub proof fn same_numbers(a: Motor, b: Motor) {
  require every at in 0..6 { a.number(at) == b.number(at) }
  claim a == b
}

pub proof fn less_is_unseen(row: Motor, pivot: Motor, share: Rational, other: Motor) {
  claim if other.product(pivot) == zero() {
    other.product(less(row, pivot, share)) == other.product(row)
  }

  product_is_linear(row, pivot, share, other)
  products_commute()
  nothing_is_subtracted(row.product(other), share, zero())
}

pub proof fn less_a_picker(row: Motor, at: Int, share: Rational, other: Motor) {
  spec product = less(row, picker(at), share).product(other)

  claim if share == zero() or other.number(at) == zero() { product == row.product(other) }
  claim if share == row.product(other) and other.number(at) == one() { product == zero() }

  product_is_linear(row, picker(at), share, other)
  picker_picks(at, other)
  nothing_is_subtracted(row.product(other), share, other.number(at))
  same_scalar(scalar(share).minus(scalar(share).times(raw_one())), raw_zero())
}

proof fn no_difference(a: Rational, b: Rational) {
  claim (a.minus(one().times(b)) == zero()) == (a == b)

  (x, y) = (scalar(a), scalar(b))
  same_scalar(x.minus(raw_one().times(x)), raw_zero())
  same_scalar(x.minus(raw_one().times(y)).plus(y), x)
  zero_and_one(b)
}

proof fn nothing_is_subtracted(number: Rational, a: Rational, b: Rational) {
  claim if a == zero() or b == zero() { number.minus(a.times(b)) == number }

  n = scalar(number)
  same_scalar(n.minus(raw_zero().times(scalar(b))), n)
  same_scalar(n.minus(scalar(a).times(raw_zero())), n)
}

proof fn dots_with_units(triple: Triple) {
  claim triple.dot(Triple { x: one(), y: zero(), z: zero() }) == triple.x
  claim triple.dot(Triple { x: zero(), y: one(), z: zero() }) == triple.y
  claim triple.dot(Triple { x: zero(), y: zero(), z: one() }) == triple.z
  claim triple.dot(zeros()) == zero()

  zero_and_one(triple.x)
  zero_and_one(triple.y)
  zero_and_one(triple.z)
  zero_and_one(zero())
}

proof fn zero_and_one(number: Rational) {
  claim number.times(one()) == number and number.times(zero()) == zero()
  claim number.plus(zero()) == number and zero().plus(number) == number

  n = scalar(number)
  same_scalar(n.times(raw_zero()), raw_zero())
}
