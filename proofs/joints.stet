// What the sums and multiples of each joint's motions come to.
import ../motor { Amounts, Motor, no_motor, weighted_sum }
import ../rational { Rational, one, zero }
import ../triple { Triple, zeros }
import ./algebra {
  RawVector, raw_one, raw_zero, raw_zeros, same_scalar, same_vector, scalar, vector,
}
import ./axes
import ./shifts
import ./spans { is_weighted_sum }

pub spec fn spin(axis: Triple) -> Motor { Motor { direction: axis, moment: zeros() } }
pub spec fn slide(velocity: Triple) -> Motor { Motor { direction: zeros(), moment: velocity } }

proof fn zeros_add_nothing() {
  claim every triple: Triple {
    zeros().plus(triple) == triple and triple.plus(zeros()) == triple
  } by {
    v = vector(triple)
    same_vector(raw_zeros().plus(v), v)
    same_vector(v.plus(raw_zeros()), v)
  }

  claim every amount: Rational { zeros().times(amount) == zeros() } by {
    same_vector(raw_zeros().times(scalar(amount)), raw_zeros())
  }
}

pub proof fn one_part(parts: [Motor]) {
  require parts.size == 1
  claim every motion: Motor {
    motion.is_combination(parts) == any amount: Rational { motion == parts[0].times(amount) }
  }

  zeros_add_nothing()

  prove every amount: Rational { parts[0].times(amount).is_combination(parts) } by {
    is_weighted_sum(parts, [amount])
  }
}

pub proof fn hinge(parts: [Motor], axis: Triple) {
  require parts == [spin(axis)]
  claim every motion: Motor {
    motion.is_combination(parts) == (motion.direction.is_along(axis) and motion.moment == zeros())
  }

  one_part(parts)
  zeros_add_nothing()
}

pub proof fn slider(parts: [Motor], direction: Triple) {
  require parts == [slide(direction)]
  claim every motion: Motor {
    motion.is_combination(parts)
      == (motion.direction == zeros() and motion.moment.is_along(direction))
  }

  one_part(parts)
  zeros_add_nothing()
}

pub proof fn screw(parts: [Motor], axis: Triple, pitch: Rational) {
  require parts == [Motor { direction: axis, moment: axis.times(pitch) }]
  claim every motion: Motor {
    motion.is_combination(parts)
      == (motion.direction.is_along(axis) and motion.moment == motion.direction.times(pitch))
  }

  one_part(parts)
  prove every rate: Rational {
    axis.times(pitch).times(rate) == axis.times(rate).times(pitch)
  } by {
    (a, p, r) = (vector(axis), scalar(pitch), scalar(rate))
    same_vector(a.times(p).times(r), a.times(r).times(p))
  }
}

pub proof fn cylinder(parts: [Motor], axis: Triple) {
  require parts == [spin(axis), slide(axis)]
  claim every motion: Motor {
    motion.is_combination(parts)
      == (motion.direction.is_along(axis) and motion.moment.is_along(axis))
  }

  prove every amounts: Amounts {
    if amounts.items.size == 2 {
      weighted_sum(parts, amounts.items)
        == Motor { direction: axis.times(amounts.items[0]), moment: axis.times(amounts.items[1]) }
    }
  } by {
    cylinder_sum(parts, amounts.items, axis)
  }

  prove every rate: Rational {
    every speed: Rational {
      Motor { direction: axis.times(rate), moment: axis.times(speed) }.is_combination(parts)
    }
  } by {
    cylinder_sum(parts, [rate, speed], axis)
  }
}

proof fn cylinder_sum(parts: [Motor], amounts: [Rational], axis: Triple) {
  require parts == [spin(axis), slide(axis)], amounts.size == 2
  claim weighted_sum(parts, amounts)
    == Motor { direction: axis.times(amounts[0]), moment: axis.times(amounts[1]) }

  unfold weighted_sum(parts, amounts) 3
  zeros_add_nothing()
}

pub spec fn x_axis() -> Triple { Triple { x: one(), y: zero(), z: zero() } }
pub spec fn y_axis() -> Triple { Triple { x: zero(), y: one(), z: zero() } }
pub spec fn z_axis() -> Triple { Triple { x: zero(), y: zero(), z: one() } }

pub proof fn axes_are_right_handed() {
  claim x_axis().cross(y_axis()) == z_axis()
  claim y_axis().cross(z_axis()) == x_axis()
  claim z_axis().cross(x_axis()) == y_axis()
}

// Any vector is a sum of multiples of the axes, and a cross product can be taken one axis at a
// time.
pub proof fn along_the_axes(triple: Triple, other: Triple) {
  claim x_axis().times(triple.x).plus(y_axis().times(triple.y)).plus(z_axis().times(triple.z))
    == triple
  claim x_axis()
      .cross(other)
      .times(triple.x)
      .plus(y_axis().cross(other).times(triple.y))
      .plus(z_axis().cross(other).times(triple.z))
    == triple.cross(other)

  i = RawVector { x: 1, y: 0, z: 0, bottom: 1 }
  j = RawVector { x: 0, y: 1, z: 0, bottom: 1 }
  k = RawVector { x: 0, y: 0, z: 1, bottom: 1 }
  prove i.value() == x_axis() and j.value() == y_axis() and k.value() == z_axis()

  (v, n) = (vector(triple), vector(other))
  (x, y, z) = v.parts()
  same_vector(i.times(x).plus(j.times(y)).plus(k.times(z)), v)
  same_vector(i.cross(n).times(x).plus(j.cross(n).times(y)).plus(k.cross(n).times(z)), v.cross(n))
}

pub proof fn ball(parts: [Motor]) {
  require parts == [spin(x_axis()), spin(y_axis()), spin(z_axis())]
  claim every motion: Motor { motion.is_combination(parts) == (motion.moment == zeros()) }

  // No sum of the three spins moves the center, and every spin is such a sum.
  prove every amounts: Amounts {
    if amounts.items.size == 3 { weighted_sum(parts, amounts.items).moment == zeros() }
  } by {
    ball_sum(parts, amounts.items)
  }

  prove every axis: Triple { spin(axis).is_combination(parts) } by {
    ball_sum(parts, [axis.x, axis.y, axis.z])
  }
}

proof fn ball_sum(parts: [Motor], amounts: [Rational]) {
  spec axis = Triple { x: amounts[0], y: amounts[1], z: amounts[2] }

  require parts == [spin(x_axis()), spin(y_axis()), spin(z_axis())], amounts.size == 3

  claim weighted_sum(parts, amounts) == spin(axis)

  unfold weighted_sum(parts, amounts) 4
  zeros_add_nothing()
  along_the_axes(axis, zeros())
}

pub spec fn planar_parts(normal: Triple) -> [Motor] {
  [
    slide(x_axis().cross(normal)),
    slide(y_axis().cross(normal)),
    slide(z_axis().cross(normal)),
    spin(normal),
  ]
}

pub proof fn planar(parts: [Motor], normal: Triple) {
  require parts == planar_parts(normal), normal != zeros()
  claim every motion: Motor {
    motion.is_combination(parts)
      == (motion.direction.is_along(normal) and motion.moment.dot(normal) == zero())
  }

  prove every amounts: Amounts {
    if amounts.items.size == 4 {
      weighted_sum(parts, amounts.items).direction.is_along(normal)
        and weighted_sum(parts, amounts.items).moment.dot(normal) == zero()
    }
  } by {
    planar_sum(parts, amounts.items, normal)
    cross_is_square(
      Triple { x: amounts.items[0], y: amounts.items[1], z: amounts.items[2] },
      normal,
    )
  }

  axes.only_zero_has_no_length(normal)
  inverse_square = normal.dot(normal).inverse()
  prove every motion: Motor {
    every rate: Rational {
      if motion.direction == normal.times(rate) and motion.moment.dot(normal) == zero() {
        motion.is_combination(parts)
      }
    }
  } by {
    across = normal.cross(motion.moment).times(inverse_square)
    square_is_a_cross(motion.moment, normal, inverse_square)
    planar_sum(parts, [across.x, across.y, across.z, rate], normal)
  }
}

proof fn planar_sum(parts: [Motor], amounts: [Rational], normal: Triple) {
  spec across = Triple { x: amounts[0], y: amounts[1], z: amounts[2] }

  require parts == planar_parts(normal), amounts.size == 4

  claim weighted_sum(parts, amounts)
    == Motor { direction: normal.times(amounts[3]), moment: across.cross(normal) }

  unfold weighted_sum(parts, amounts) 5
  zeros_add_nothing()
  along_the_axes(across, normal)
}

proof fn cross_is_square(triple: Triple, normal: Triple) {
  claim triple.cross(normal).dot(normal) == zero()

  (v, n) = (vector(triple), vector(normal))
  same_scalar(v.cross(n).dot(n), raw_zero())
}

// This is the rule that (n × v) × n = v (n · n) - n (v · n).
proof fn square_is_a_cross(triple: Triple, normal: Triple, inverse_square: Rational) {
  require inverse_square.times(normal.dot(normal)) == one(), triple.dot(normal) == zero()
  claim normal.cross(triple).times(inverse_square).cross(normal) == triple

  (v, n, k) = (vector(triple), vector(normal), scalar(inverse_square))
  same_vector(
    n.cross(v).times(k).cross(n),
    v.times(k.times(n.dot(n))).minus(n.times(k).times(v.dot(n))),
  )
  same_vector(v.times(raw_one()).minus(n.times(k).times(raw_zero())), v)
}

// The work that a force through a point, or a turn, does on a motion that's measured there.
pub proof fn work_at_a_contact(at: Triple, normal: Triple) {
  spec (force, turn) =
    (Motor { direction: normal, moment: zeros() }, Motor { direction: zeros(), moment: normal })

  claim every motion: Motor {
    motion.shifted(at, zeros()).product(force.shifted(at, zeros())) == motion.moment.dot(normal)
      and motion.shifted(at, zeros()).product(turn) == motion.direction.dot(normal)
  } by {
    shifts.shift_product(motion, turn, at, zeros())
    shifts.shift_without_direction(turn, at, zeros())
    (d, m, n) = (vector(motion.direction), vector(motion.moment), vector(normal))
    same_scalar(d.dot(raw_zeros()).plus(m.dot(n)), m.dot(n))
    same_scalar(d.dot(n).plus(m.dot(raw_zeros())), d.dot(n))
  }
}

// A force does no work if the point that it acts through stands still.
pub proof fn a_force_at_a_still_point(at: Triple, force: Triple) {
  spec load = Motor { direction: force, moment: zeros() }

  claim every motion: Motor {
    if motion.shifted(zeros(), at).moment == zeros() {
      load.shifted(at, zeros()).product(motion) == zero()
    }
  } by {
    there = motion.shifted(zeros(), at)
    shifts.shift_back(motion, zeros(), at)
    shifts.shift_product(load, there, at, zeros())
    same_scalar(
      vector(force).dot(raw_zeros()).plus(raw_zeros().dot(vector(there.direction))),
      raw_zero(),
    )
  }

  claim every motion: Motor { motion.shifted(zeros(), at).shifted(at, zeros()) == motion }
}
