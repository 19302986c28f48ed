// What the sums and multiples of each joint's motions come to.
import ../motor { Amounts, Motor, no_motor, weighted_sum }
import ../rational { Rational, one, zero }
import ../triple { Triple, zeros }
import ./algebra {
  RawVector, raw_one, raw_zero, raw_zeros, same_scalar, same_vector, scalar, vector,
}
import ./axes
import ./spans { is_weighted_sum }

pub spec fn spin(axis: Triple) -> Motor { Motor { direction: axis, moment: zeros() } }
pub spec fn slide(velocity: Triple) -> Motor { Motor { direction: zeros(), moment: velocity } }

proof fn zeros_add_nothing() {
  claim every triple: Triple {
    zeros().plus(triple) == triple and triple.plus(zeros()) == triple
  } by {
    v = vector(triple)
    same_vector(raw_zeros().plus(v), v)
    same_vector(v.plus(raw_zeros()), v)
  }

  claim every amount: Rational { zeros().times(amount) == zeros() } by {
    same_vector(raw_zeros().times(scalar(amount)), raw_zeros())
  }
}

proof fn one_part(parts: [Motor]) {
  require parts.size == 1
  claim every motion: Motor {
    motion.is_combination(parts) == any amount: Rational { motion == parts[0].times(amount) }
  }

  zeros_add_nothing()
  prove every amounts: Amounts {
    if amounts.items.size == 1 {
      weighted_sum(parts, amounts.items) == parts[0].times(amounts.items[0])
    }
  }

  prove every amount: Rational { parts[0].times(amount).is_combination(parts) } by {
    is_weighted_sum(parts, [amount])
  }
}

pub proof fn hinge(parts: [Motor], axis: Triple) {
  require parts == [spin(axis)]
  claim every motion: Motor {
    motion.is_combination(parts) == (motion.direction.is_along(axis) and motion.moment == zeros())
  }

  one_part(parts)
  zeros_add_nothing()
}

pub proof fn slider(parts: [Motor], direction: Triple) {
  require parts == [slide(direction)]
  claim every motion: Motor {
    motion.is_combination(parts)
      == (motion.direction == zeros() and motion.moment.is_along(direction))
  }

  one_part(parts)
  zeros_add_nothing()
}

pub proof fn screw(parts: [Motor], axis: Triple, pitch: Rational) {
  require parts == [Motor { direction: axis, moment: axis.times(pitch) }]
  claim every motion: Motor {
    motion.is_combination(parts)
      == (motion.direction.is_along(axis) and motion.moment == motion.direction.times(pitch))
  }

  one_part(parts)
  prove every rate: Rational {
    axis.times(pitch).times(rate) == axis.times(rate).times(pitch)
  } by {
    (a, p, r) = (vector(axis), scalar(pitch), scalar(rate))
    same_vector(a.times(p).times(r), a.times(r).times(p))
  }
}

pub proof fn cylinder(parts: [Motor], axis: Triple) {
  require parts == [spin(axis), slide(axis)]
  claim every motion: Motor {
    motion.is_combination(parts)
      == (motion.direction.is_along(axis) and motion.moment.is_along(axis))
  }

  prove every amounts: Amounts {
    if amounts.items.size == 2 {
      weighted_sum(parts, amounts.items)
        == Motor { direction: axis.times(amounts.items[0]), moment: axis.times(amounts.items[1]) }
    }
  } by {
    cylinder_sum(parts, amounts.items, axis)
  }

  prove every rate: Rational {
    every speed: Rational {
      Motor { direction: axis.times(rate), moment: axis.times(speed) }.is_combination(parts)
    }
  } by {
    cylinder_sum(parts, [rate, speed], axis)
    is_weighted_sum(parts, [rate, speed])
  }
}

proof fn cylinder_sum(parts: [Motor], amounts: [Rational], axis: Triple) {
  require parts == [spin(axis), slide(axis)], amounts.size == 2
  claim weighted_sum(parts, amounts)
    == Motor { direction: axis.times(amounts[0]), moment: axis.times(amounts[1]) }

  unfold weighted_sum(parts, amounts) 3
  zeros_add_nothing()
}
