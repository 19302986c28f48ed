// The six numbers of a twist or a wrench at one point, which the package's claims are stated in.
// Nothing here is compiled.
import ./rational { Rational }
import ./triple { Triple, zeros }

// The direction is the spin or the force, and the moment is the velocity or the moment.
pub spec data Motor { direction: Triple, moment: Triple }

// No load, or no motion.
pub spec fn no_motor() -> Motor { Motor { direction: zeros(), moment: zeros() } }

// The numbers at `to`, given that these are the numbers at `from`.
pub spec fn Motor.shifted(self, from: Triple, to: Triple) -> Motor {
  Motor { direction: @direction, moment: @moment.plus(@direction.cross(to.minus(from))) }
}

pub spec fn Motor.plus(self, other: Motor) -> Motor {
  Motor { direction: @direction.plus(other.direction), moment: @moment.plus(other.moment) }
}

pub spec fn Motor.times(self, factor: Rational) -> Motor {
  Motor { direction: @direction.times(factor), moment: @moment.times(factor) }
}

// For a wrench and a twist at one point, this is force · velocity + moment · spin.
pub spec fn Motor.product(self, other: Motor) -> Rational {
  @direction.dot(other.moment).plus(@moment.dot(other.direction))
}
