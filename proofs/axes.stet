// The facts behind the kinds of load and motion, and their central axes.
import ../motor { Motor }
import ../rational { Rational, cross_multiply, one, zero }
import ../triple { Triple, zeros }
import ./algebra { raw_one, raw_zero, raw_zeros, same_scalar, same_vector, scalar, vector }
import ./shifts

// The test for whether there's a point at which a motor has no moment.
pub proof fn when_moment_vanishes(motor: Motor, from: Triple) {
  claim (any to: Triple { motor.shifted(from, to).moment == zeros() })
    == if motor.direction == zeros() {
      motor.moment == zeros()
    } else {
      motor.direction.dot(motor.moment) == zero()
    }

  if motor.direction == zeros() {
    shifts.shift_without_direction(motor, from, from)
  } else if motor.direction.dot(motor.moment) == zero() {
    cross_part_goes(motor, from)
  } else {
    prove every to: Triple { motor.shifted(from, to).moment != zeros() } by {
      axial_part_stays(motor, from, to)
    }
  }
}

// No shift removes the part of a moment that's along the direction.
proof fn axial_part_stays(motor: Motor, from: Triple, to: Triple) {
  claim if motor.shifted(from, to).moment == zeros() { motor.direction.dot(motor.moment) == zero() }

  (d, m, r) = (vector(motor.direction), vector(motor.moment), vector(to.minus(from)))
  same_scalar(d.dot(m.plus(d.cross(r))), d.dot(m))
  same_scalar(d.dot(raw_zeros()), raw_zero())
}

// If there's no such part, some shift removes the whole moment.
proof fn cross_part_goes(motor: Motor, from: Triple) {
  claim if motor.direction != zeros() and motor.direction.dot(motor.moment) == zero() {
    any to: Triple { motor.shifted(from, to).moment == zeros() }
  }

  if motor.direction == zeros() or motor.direction.dot(motor.moment) != zero() { return }
  only_zero_has_no_length(motor.direction)
  inverse_square = motor.direction.dot(motor.direction).inverse()
  on_the_axis(motor, inverse_square)

  (d, k, a) = (vector(motor.direction), scalar(inverse_square), vector(from))
  offset = motor.direction.cross(motor.moment).times(inverse_square)
  same_vector(a.plus(vector(offset)).minus(a), vector(offset).minus(raw_zeros()))
  same_vector(d.times(raw_zero().times(k)), raw_zeros())
  prove motor.shifted(from, from.plus(offset)).moment == zeros()
}

pub proof fn only_zero_has_no_length(triple: Triple) {
  claim (triple.dot(triple) == zero()) == (triple == zeros())

  v = vector(triple)
  if v.dot(v).top == 0 { same_vector(v, raw_zeros()) }
}

// For a motor at the origin, d × m / |d|² is square to d, and the moment there is d (d · m) / |d|².
pub proof fn on_the_axis(motor: Motor, inverse_square: Rational) {
  spec (direction, moment) = (motor.direction, motor.moment)
  spec point = direction.cross(moment).times(inverse_square)

  require inverse_square.times(direction.dot(direction)) == one()

  claim point.dot(direction) == zero()
  claim motor.shifted(zeros(), point).moment
    == direction.times(direction.dot(moment).times(inverse_square))
  claim every distance: Rational {
    motor.shifted(zeros(), point.plus(direction.times(distance))) == motor.shifted(zeros(), point)
  } by {
    shift_along(motor, zeros(), point, distance)
  }

  (d, m, k) = (vector(direction), vector(moment), scalar(inverse_square))
  same_scalar(d.cross(m).times(k).dot(d), raw_zero())
  same_vector(vector(point).minus(raw_zeros()), vector(point))

  // This is the rule that d × (d × m) = d (d · m) - m (d · d).
  along = d.times(d.dot(m).times(k))
  same_vector(d.cross(d.cross(m).times(k)), along.minus(m.times(k.times(d.dot(d)))))
  rest = vector(along.value())
  same_vector(m.plus(rest.minus(m.times(raw_one()))), rest)
}

// A motor is the same all along any line in its direction.
proof fn shift_along(motor: Motor, from: Triple, start: Triple, distance: Rational) {
  spec end = start.plus(motor.direction.times(distance))

  claim motor.shifted(from, end) == motor.shifted(from, start)

  shifts.shift_twice(motor, from, start, end)
  (d, m) = (vector(motor.direction), vector(motor.shifted(from, start).moment))
  (a, t) = (vector(start), scalar(distance))
  same_vector(m.plus(d.cross(a.plus(d.times(t)).minus(a))), m)
}
