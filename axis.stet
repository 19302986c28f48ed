// The central axis, which is found in the same way for a load and for a motion.
import ./fraction { Fraction }
import ./motor { Motor }
import ./proofs/axes
import ./rational { Rational, zero }
import ./triple { Triple, zeros }
import ./vector { Vector }

// The line that a load only pushes along and turns about, or that a motion only spins about and
// slides along.
pub data Axis {
  // The point of the line that's nearest the origin, whatever the reference point was.
  point: Vector,
  // The force or the spin. It isn't scaled to length 1, which fractions can't do exactly.
  direction: Vector,
  // On the line, the moment is this times the force, or the velocity is this times the spin.
  pitch: Fraction,
}

pub Axis is Shown {
  fn text(self) -> Text { "through {@point} along {@direction}, pitch {@pitch}" }
}

// Says that this is the central axis of what has these numbers at `from`, for use in claims.
pub spec fn Axis.is_central(self, motor: Motor, from: Triple) -> Bool {
  (point, direction) = (@point.value(), @direction.value())
  on_the_line = Motor { direction, moment: direction.times(@pitch.value()) }
  point.dot(direction) == zero() and every distance: Rational {
    motor.shifted(from, point.plus(direction.times(distance))) == on_the_line
  }
}

// `moment` is the moment or the velocity at the origin. Returns none if `direction` is zero.
internal fn central(direction: Vector, moment: Vector) -> Axis? {
  spec motor = Motor { direction: direction.value(), moment: moment.value() }

  claim (result is none) == (direction.value() == zeros())
  claim if result is some(line) { line.is_central(motor, zeros()) }

  proof axes.only_zero_has_no_length(direction.value())

  inverse_square = try Fraction(1).div(direction.dot(direction))
  proof axes.on_the_axis(motor, inverse_square.value())
  Axis {
    point: direction.cross(moment).scale(inverse_square),
    direction,
    pitch: direction.dot(moment).mul(inverse_square),
  }
}
