// The usual joints and contacts, as the motions that each allows. A direction may have any length
// but zero.
//
// A contact stays closed, so it holds against a pull as well as a push.
//
// In the claims, a motion's direction is its spin, and its moment is its velocity at the joint.

pub module

must not panic

import ./directions { check_direction }
import ./freedom { motions_at }
import ./motor { Motor, no_motor }
import ./proofs/joints as lemmas
import ./proofs/shifts
import ./proofs/spans
import ./rational { zero }
import ./triple { zeros }

// A `pub module` has to get the types in its signatures from another, or else list them all again.
// So this module stands on top of the rest of the package, and none of that may import it.
import ./twists { Fraction, Freedom, Twist, Vector, Wrench }

// An axis, a direction or a normal was the zero vector.
pub type ZeroDirection = directions.ZeroDirection

// Allows no motion, as a weld does.
pub fn fixed() -> Freedom {
  claim every motion: Motor { result.permits_at(motion, zeros()) == (motion == no_motor()) } by {
    spans.peel(motion, motions_at([], zeros()))
  }

  Freedom.allowing([])
}

// Allows every motion.
pub fn free() -> Freedom {
  claim every motion: Motor { result.permits_at(motion, zeros()) }

  Freedom.resisting([])
}

// Spins about the line through `at` along `axis`.
pub fn hinge(at: Vector, axis: Vector) -> Freedom fails ZeroDirection {
  claim fails == (axis.value() == zeros())
  claim if succeeds {
    every motion: Motor {
      result.permits_at(motion, at.value())
        == (motion.direction.is_along(axis.value()) and motion.moment == zeros())
    }
  }

  check_direction(axis)
  motions = [Twist.of_spin(axis, at)]
  proof shifts.shift_any_nowhere(at.value())
  proof lemmas.hinge(motions_at(motions, at.value()), axis.value())
  Freedom.allowing(motions)
}

// Slides in one direction, without turning.
pub fn slider(direction: Vector) -> Freedom fails ZeroDirection {
  claim fails == (direction.value() == zeros())
  claim if succeeds {
    every motion: Motor {
      result.permits_at(motion, zeros())
        == (motion.direction == zeros() and motion.moment.is_along(direction.value()))
    }
  }

  check_direction(direction)
  motions = [Twist.of_slide(direction)]
  proof lemmas.slider(motions_at(motions, zeros()), direction.value())
  Freedom.allowing(motions)
}

// Advances along its axis by `pitch` for each radian that it turns. A right-handed thread has a
// positive pitch.
pub fn screw(at: Vector, axis: Vector, pitch: Fraction) -> Freedom fails ZeroDirection {
  claim fails == (axis.value() == zeros())
  claim if succeeds {
    every motion: Motor {
      result.permits_at(motion, at.value())
        == (motion.direction.is_along(axis.value())
          and motion.moment == motion.direction.times(pitch.value()))
    }
  }

  check_direction(axis)
  motions = [Twist { at, spin: axis, velocity: axis.scale(pitch) }]
  proof shifts.shift_any_nowhere(at.value())
  proof lemmas.screw(motions_at(motions, at.value()), axis.value(), pitch.value())
  Freedom.allowing(motions)
}

// Spins about its axis and slides along it, each independently of the other.
pub fn cylinder(at: Vector, axis: Vector) -> Freedom fails ZeroDirection {
  claim fails == (axis.value() == zeros())
  claim if succeeds {
    every motion: Motor {
      result.permits_at(motion, at.value())
        == (motion.direction.is_along(axis.value()) and motion.moment.is_along(axis.value()))
    }
  }

  check_direction(axis)
  motions = [Twist.of_spin(axis, at), Twist.of_slide(axis)]
  proof shifts.shift_any_nowhere(at.value())
  proof lemmas.cylinder(motions_at(motions, at.value()), axis.value())
  Freedom.allowing(motions)
}

// Spins in any way about one point.
pub fn ball(at: Vector) -> Freedom {
  claim every motion: Motor {
    result.permits_at(motion, at.value()) == (motion.moment == zeros())
  }

  spins = axes().map(axis => Twist.of_spin(axis, at))
  proof shifts.shift_any_nowhere(at.value())
  proof lemmas.ball(motions_at(spins, at.value()))
  Freedom.allowing(spins)
}

// Slides and turns on a flat face, as a puck does on ice.
pub fn planar(normal: Vector) -> Freedom fails ZeroDirection {
  claim fails == (normal.value() == zeros())
  claim if succeeds {
    every motion: Motor {
      result.permits_at(motion, zeros())
        == (motion.direction.is_along(normal.value())
          and motion.moment.dot(normal.value()) == zero())
    }
  }

  check_direction(normal)
  slides = axes().map(axis => Twist.of_slide(axis.cross(normal)))
  motions = slides + [Twist.of_spin(normal, Vector.zero())]
  proof shifts.shift_any_nowhere(zeros())
  proof lemmas.planar(motions_at(motions, zeros()), normal.value())
  Freedom.allowing(motions)
}

// A point that touches a surface without friction. It only resists a force along the normal.
pub fn smooth_contact(at: Vector, normal: Vector) -> Freedom fails ZeroDirection {
  claim fails == (normal.value() == zeros())
  claim if succeeds {
    every motion: Motor {
      result.permits_at(motion, at.value()) == (motion.moment.dot(normal.value()) == zero())
    }
  }

  check_direction(normal)
  proof lemmas.work_at_a_contact(at.value(), normal.value())
  Freedom.resisting([Wrench.of_force(normal, at)])
}

// A point that doesn't slip, and so resists any force through it.
pub fn rough_contact(at: Vector) -> Freedom {
  claim every motion: Motor {
    result.permits_at(motion, at.value()) == (motion.moment == zeros())
  }

  ball(at)
}

// A small patch that doesn't slip, such as a fingertip. It also resists a turn about the normal.
pub fn soft_contact(at: Vector, normal: Vector) -> Freedom fails ZeroDirection {
  claim fails == (normal.value() == zeros())
  claim if succeeds {
    every motion: Motor {
      result.permits_at(motion, at.value())
        == (motion.moment == zeros() and motion.direction.dot(normal.value()) == zero())
    }
  }

  check_direction(normal)
  proof lemmas.work_at_a_contact(at.value(), normal.value())
  Freedom.in_parallel([rough_contact(at), Freedom.resisting([Wrench.of_turn(normal)])])
}

fn axes() -> [Vector; 3] { [Vector(1, 0, 0), Vector(0, 1, 0), Vector(0, 0, 1)] }
