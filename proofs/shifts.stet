// What a change of reference point leaves alone.
import ../motor { Motor, no_motor }
import ../rational { Rational, ratio }
import ../triple { Triple, zeros }
import ./algebra { RawScalar, raw_zeros, same_scalar, same_vector, scalar, vector }

pub proof fn shift_any_nowhere(at: Triple) {
  claim every motor: Motor { motor.shifted(at, at) == motor } by { shift_nowhere(motor, at) }
}

proof fn shift_nowhere(motor: Motor, at: Triple) {
  claim motor.shifted(at, at) == motor

  (d, m, a) = (vector(motor.direction), vector(motor.moment), vector(at))
  same_vector(m.plus(d.cross(a.minus(a))), m)
}

// With no direction, a motor is the same at every point.
pub proof fn shift_without_direction(motor: Motor, from: Triple, to: Triple) {
  claim if motor.direction == zeros() { motor.shifted(from, to) == motor }

  (m, r) = (vector(motor.moment), vector(to.minus(from)))
  same_vector(m.plus(raw_zeros().cross(r)), m)
}

pub proof fn shift_without_moment(direction: Triple, from: Triple, to: Triple) {
  spec moment = Motor { direction, moment: zeros() }.shifted(from, to).moment

  claim moment == direction.cross(to.minus(from)) and moment == from.minus(to).cross(direction)

  (d, a, b) = (vector(direction), vector(from), vector(to))
  same_vector(raw_zeros().plus(d.cross(b.minus(a))), d.cross(b.minus(a)))
  same_vector(d.cross(b.minus(a)), a.minus(b).cross(d))
}

pub proof fn shift_twice(motor: Motor, from: Triple, via: Triple, to: Triple) {
  claim motor.shifted(from, via).shifted(via, to) == motor.shifted(from, to)

  (d, m) = (vector(motor.direction), vector(motor.moment))
  (a, b, c) = (vector(from), vector(via), vector(to))
  same_vector(m.plus(d.cross(b.minus(a))).plus(d.cross(c.minus(b))), m.plus(d.cross(c.minus(a))))
}

pub proof fn shift_back(motor: Motor, from: Triple, to: Triple) {
  claim motor.shifted(from, to).shifted(to, from) == motor

  shift_twice(motor, from, to, from)
  shift_nowhere(motor, from)
}

pub proof fn shift_sum(a: Motor, b: Motor, from: Triple, to: Triple) {
  claim a.plus(b).shifted(from, to) == a.shifted(from, to).plus(b.shifted(from, to))

  (d, m, e, n) = (vector(a.direction), vector(a.moment), vector(b.direction), vector(b.moment))
  r = vector(to.minus(from))
  same_vector(m.plus(n).plus(d.plus(e).cross(r)), m.plus(d.cross(r)).plus(n.plus(e.cross(r))))
}

pub proof fn shift_multiple(motor: Motor, factor: Rational, from: Triple, to: Triple) {
  claim motor.times(factor).shifted(from, to) == motor.shifted(from, to).times(factor)

  (d, m, k) = (vector(motor.direction), vector(motor.moment), scalar(factor))
  r = vector(to.minus(from))
  same_vector(m.times(k).plus(d.times(k).cross(r)), m.plus(d.cross(r)).times(k))
}

pub proof fn shift_product(a: Motor, b: Motor, from: Triple, to: Triple) {
  claim a.shifted(from, to).product(b.shifted(from, to)) == a.product(b)

  (d, m, e, n) = (vector(a.direction), vector(a.moment), vector(b.direction), vector(b.moment))
  r = vector(to.minus(from))
  same_scalar(d.dot(n.plus(e.cross(r))).plus(m.plus(d.cross(r)).dot(e)), d.dot(n).plus(m.dot(e)))
}

pub proof fn reverse_cancels(motor: Motor) {
  claim motor.plus(motor.times(ratio(-1, 1))) == no_motor()

  (d, m, k) = (vector(motor.direction), vector(motor.moment), RawScalar { top: -1, bottom: 1 })
  same_vector(d.plus(d.times(k)), raw_zeros())
  same_vector(m.plus(m.times(k)), raw_zeros())
}
