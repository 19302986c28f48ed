// What turning and moving leave alone.
import ../body { Body }
import ../frame { Frame }
import ../freedom { Freedom, works_on_none }
import ../motor { Motor }
import ../rational { Rational, one, zero }
import ../triple { Triple, zeros }
import ../twist { Twist }
import ./algebra {
  RawScalar, RawVector, raw_one, raw_zero, raw_zeros, same_scalar, same_vector, scalar, vector,
}
import ./axes
import ./joints { x_axis, y_axis, z_axis }
import ./linear
import ./shifts

// The sum of each axis times one part of `v`.
inline spec fn raw_turned(x: RawVector, y: RawVector, z: RawVector, v: RawVector) -> RawVector {
  claim result.value() == x.value()
    .times(v.value().x)
    .plus(y.value().times(v.value().y))
    .plus(z.value().times(v.value().z))

  (a, b, c) = v.parts()
  x.times(a).plus(y.times(b)).plus(z.times(c))
}

proof fn turn_of_sum(frame: Frame, a: Triple, b: Triple) {
  claim frame.turned(a.plus(b)) == frame.turned(a).plus(frame.turned(b))

  (x, y, z, u, v) = (vector(frame.x), vector(frame.y), vector(frame.z), vector(a), vector(b))
  same_vector(raw_turned(x, y, z, u.plus(v)), raw_turned(x, y, z, u).plus(raw_turned(x, y, z, v)))
}

proof fn arms_are_turned(frame: Frame, from: Triple, to: Triple) {
  claim frame.placed(to).minus(frame.placed(from)) == frame.turned(to.minus(from))

  (a, b) = (vector(from), vector(to))
  same_vector(a.plus(b.minus(a)), b)
  turn_of_sum(frame, from, to.minus(from))
  (o, start, arm) =
    (vector(frame.origin), vector(frame.turned(from)), vector(frame.turned(to.minus(from))))
  same_vector(o.plus(start.plus(arm)).minus(o.plus(start)), arm)
}

// This is the rule that a × (b × c) = b (a · c) - c (a · b).
proof fn axes_cycle(frame: Frame) {
  require frame.is_rigid()
  claim frame.y.cross(frame.z) == frame.x and frame.z.cross(frame.x) == frame.y

  (x, y) = (vector(frame.x), vector(frame.y))
  same_vector(y.cross(x.cross(y)), x.times(y.dot(y)).minus(y.times(x.dot(y))))
  same_vector(x.times(raw_one()).minus(y.times(raw_zero())), x)
  same_vector(x.cross(y).cross(x), y.times(x.dot(x)).minus(x.times(x.dot(y))))
  same_vector(y.times(raw_one()).minus(x.times(raw_zero())), y)
}

// This is what left-handed axes would break.
proof fn turn_of_cross(frame: Frame, a: Triple, b: Triple) {
  require frame.is_rigid()
  claim frame.turned(a.cross(b)) == frame.turned(a).cross(frame.turned(b))

  axes_cycle(frame)
  (x, y, z, u, v) = (vector(frame.x), vector(frame.y), vector(frame.z), vector(a), vector(b))
  same_vector(
    raw_turned(y.cross(z), z.cross(x), x.cross(y), u.cross(v)),
    raw_turned(x, y, z, u).cross(raw_turned(x, y, z, v)),
  )
}

// Shifting and then placing is the same as placing and then shifting.
pub proof fn shift_is_placed(frame: Frame, motor: Motor, from: Triple, to: Triple) {
  require frame.is_rigid()
  claim frame.turned_motor(motor).shifted(frame.placed(from), frame.placed(to))
    == frame.turned_motor(motor.shifted(from, to))

  arms_are_turned(frame, from, to)
  turn_of_cross(frame, motor.direction, to.minus(from))
  turn_of_sum(frame, motor.moment, motor.direction.cross(to.minus(from)))
}

proof fn origin_is_placed(frame: Frame) {
  claim frame.placed(zeros()) == frame.origin

  (x, y, z, o) = (vector(frame.x), vector(frame.y), vector(frame.z), vector(frame.origin))
  same_vector(o.plus(raw_turned(x, y, z, raw_zeros())), o)
}

pub proof fn placed_at_origin(frame: Frame, motor: Motor, at: Triple) {
  require frame.is_rigid()
  claim frame.turned_motor(motor).shifted(frame.placed(at), zeros())
    == frame.placed_motor(motor.shifted(at, zeros()))

  origin_is_placed(frame)
  shift_is_placed(frame, motor, at, zeros())
  shifts.shift_twice(frame.turned_motor(motor), frame.placed(at), frame.origin, zeros())
}

// The part's vector that's turned to this one.
spec fn unturned(frame: Frame, triple: Triple) -> Triple {
  Triple { x: frame.x.dot(triple), y: frame.y.dot(triple), z: frame.z.dot(triple) }
}

proof fn dot_of_turned(frame: Frame, a: Triple, other: Triple) {
  claim other.dot(frame.turned(a)) == unturned(frame, other).dot(a)

  (x, y, z, u, w) = (vector(frame.x), vector(frame.y), vector(frame.z), vector(a), vector(other))
  (i, j, k) = u.parts()
  same_scalar(
    w.dot(raw_turned(x, y, z, u)),
    x.dot(w).times(i).plus(y.dot(w).times(j)).plus(z.dot(w).times(k)),
  )
}

proof fn dots_commute(a: Triple, b: Triple) { claim a.dot(b) == b.dot(a) }

proof fn turn_of_dot(frame: Frame, a: Triple, b: Triple) {
  require frame.is_rigid()
  claim frame.turned(a).dot(frame.turned(b)) == a.dot(b)

  dots_commute(frame.x, frame.y)
  dots_commute(frame.x, frame.z)
  dots_commute(frame.y, frame.z)
  dot_of_turned(frame, a, frame.x)
  dot_of_turned(frame, a, frame.y)
  dot_of_turned(frame, a, frame.z)
  (i, j, k) = (scalar(a.x), scalar(a.y), scalar(a.z))
  same_scalar(raw_one().times(i).plus(raw_zero().times(j)).plus(raw_zero().times(k)), i)
  same_scalar(raw_zero().times(i).plus(raw_one().times(j)).plus(raw_zero().times(k)), j)
  same_scalar(raw_zero().times(i).plus(raw_zero().times(j)).plus(raw_one().times(k)), k)
  prove unturned(frame, frame.turned(a)) == a

  // Turning b is the same to the product as turning the other side back, which gives a.
  dot_of_turned(frame, b, frame.turned(a))
}

pub proof fn products_stay(frame: Frame, a: Motor, b: Motor) {
  require frame.is_rigid()
  claim frame.placed_motor(a).product(frame.placed_motor(b)) == a.product(b)

  shifts.shift_product(frame.turned_motor(a), frame.turned_motor(b), frame.origin, zeros())
  turn_of_dot(frame, a.direction, b.moment)
  turn_of_dot(frame, a.moment, b.direction)
}

pub proof fn distances_stay(frame: Frame, a: Triple, b: Triple) {
  spec (before, after) = (a.minus(b), frame.placed(a).minus(frame.placed(b)))

  require frame.is_rigid()

  claim after.dot(after) == before.dot(before)

  arms_are_turned(frame, b, a)
  turn_of_dot(frame, before, before)
}

pub proof fn directions_stay(frame: Frame, direction: Triple) {
  require frame.is_rigid()
  claim (frame.turned(direction) == zeros()) == (direction == zeros())

  turn_of_dot(frame, direction, direction)
  axes.only_zero_has_no_length(direction)
  axes.only_zero_has_no_length(frame.turned(direction))
}

// This is Cramer's rule, for axes whose determinant is 1.
proof fn turn_is_onto(frame: Frame, triple: Triple) {
  require frame.is_rigid()
  claim frame.turned(unturned(frame, triple)) == triple

  axes_cycle(frame)
  (x, y, z, w) = (vector(frame.x), vector(frame.y), vector(frame.z), vector(triple))
  same_vector(
    y.cross(z).times(x.dot(w)).plus(z.cross(x).times(y.dot(w))).plus(x.cross(y).times(z.dot(w))),
    w.times(x.cross(y).dot(z)),
  )
  same_vector(w.times(raw_one()), w)
}

// The part's load or motion that's placed as this one.
pub spec fn unplaced(frame: Frame, motor: Motor) -> Motor {
  opaque

  there = motor.shifted(zeros(), frame.origin)
  Motor { direction: unturned(frame, there.direction), moment: unturned(frame, there.moment) }
}

pub proof fn placing_is_onto(frame: Frame, motor: Motor) {
  require frame.is_rigid()
  claim frame.placed_motor(unplaced(frame, motor)) == motor

  there = motor.shifted(zeros(), frame.origin)

  // Each half is some vector, turned.
  turn_is_onto(frame, there.direction)
  turn_is_onto(frame, there.moment)
  shifts.shift_back(motor, zeros(), frame.origin)
}

pub proof fn placing_is_one_to_one(frame: Frame, a: Motor, b: Motor) {
  require frame.is_rigid()
  claim (frame.placed_motor(a) == frame.placed_motor(b)) == (a == b)

  if frame.placed_motor(a) != frame.placed_motor(b) { return }
  prove every other: Motor { a.product(other) == b.product(other) } by {
    products_stay(frame, a, other)
    products_stay(frame, b, other)
  }

  linear.same_products(a, b)
}

proof fn turn_of_multiple(frame: Frame, a: Triple, factor: Rational) {
  claim frame.turned(a.times(factor)) == frame.turned(a).times(factor)

  (x, y, z, u, k) = (vector(frame.x), vector(frame.y), vector(frame.z), vector(a), scalar(factor))
  same_vector(raw_turned(x, y, z, u.times(k)), raw_turned(x, y, z, u).times(k))
}

pub proof fn multiples_stay(frame: Frame, motor: Motor, factor: Rational) {
  claim frame.placed_motor(motor.times(factor)) == frame.placed_motor(motor).times(factor)

  turn_of_multiple(frame, motor.direction, factor)
  turn_of_multiple(frame, motor.moment, factor)
  shifts.shift_multiple(frame.turned_motor(motor), factor, frame.origin, zeros())
}

pub proof fn work_stays(frame: Frame, before: [Twist], after: [Twist]) {
  require frame.is_rigid(), after.size == before.size
  require every i in 0..before.size {
    after[i].value_at(zeros()) == frame.placed_motor(before[i].value_at(zeros()))
  }

  claim every load: Motor {
    works_on_none(frame.placed_motor(load), after) == works_on_none(load, before)
  } by {
    prove every i in 0..before.size {
      frame.placed_motor(load).product(after[i].value_at(zeros()))
        == load.product(before[i].value_at(zeros()))
    } by {
      products_stay(frame, load, before[i].value_at(zeros()))
    }
  }
}

// A set that resists just the placed loads allows just the placed motions.
pub proof fn motions_follow_loads(frame: Frame, before: Freedom, after: Freedom, motion: Motor) {
  require frame.is_rigid()
  require every load: Motor {
    after.withstands(frame.placed_motor(load)) == before.withstands(load)
  }

  claim after.permits(frame.placed_motor(motion)) == before.permits(motion)

  placed = frame.placed_motor(motion)

  // Each set allows what its resisted loads do no work on, and placing keeps that work.
  before.permits_what_is_unresisted(motion)
  after.permits_what_is_unresisted(placed)
  prove every load: Motor {
    if after.permits(placed) and before.withstands(load) { motion.product(load) == zero() }
  } by {
    products_stay(frame, motion, load)
  }

  prove every load: Motor {
    if before.permits(motion) and after.withstands(load) { placed.product(load) == zero() }
  } by {
    placing_is_onto(frame, load)
    products_stay(frame, motion, unplaced(frame, load))
  }
}

// The assembly's own origin and axes.
pub spec fn home() -> Frame {
  Frame { origin: zeros(), x: x_axis(), y: y_axis(), z: z_axis() }
}

pub proof fn home_changes_nothing() {
  claim home().is_rigid()
  claim every triple: Triple {
    home().turned(triple) == triple and home().placed(triple) == triple
  } by {
    home_turns_nothing(triple)
  }

  claim every motor: Motor { home().placed_motor(motor) == motor } by {
    shifts.shift_any_nowhere(zeros())
  }

  joints.axes_are_right_handed()
}

proof fn home_turns_nothing(triple: Triple) {
  claim home().turned(triple) == triple and zeros().plus(triple) == triple

  joints.along_the_axes(triple, zeros())
}

// A body on placed supports allows the placed motions, and holds the placed loads.
pub proof fn verdicts_are_placed(frame: Frame, before: Body, after: Body, load: Motor) {
  require frame.is_rigid(), after.supports.size == before.supports.size
  require every i in 0..before.supports.size {
    before.supports[i].is_placed_as(after.supports[i], frame)
  }

  claim every motion: Motor {
    after.permits(frame.placed_motor(motion)) == before.permits(motion)
  }

  claim after.withstands(frame.placed_motor(load)) == before.withstands(load)

  placed = frame.placed_motor(load)
  prove every motion: Motor {
    after.permits(frame.placed_motor(motion)) == before.permits(motion)
  }

  prove every motion: Motor {
    if after.withstands(placed) and before.permits(motion) { load.product(motion).sign() <= 0 }
  } by {
    // An escape, once placed, would still be one.
    products_stay(frame, load, motion)
  }

  prove every motion: Motor {
    if before.withstands(load) and after.permits(motion) { placed.product(motion).sign() <= 0 }
  } by {
    placing_is_onto(frame, motion)
    products_stay(frame, load, unplaced(frame, motion))
  }
}
