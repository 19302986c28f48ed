// The central axis, which is found in the same way for a load and for a motion.
import ./fraction { Fraction }
import ./vector { Vector }

// The line that a load only pushes along and turns about, or that a motion only spins about and
// slides along.
pub data Axis {
  // The point of the line that's nearest the origin, whatever the reference point was.
  point: Vector,
  // The force or the spin. It isn't scaled to length 1, which fractions can't do exactly.
  direction: Vector,
  // On the line, the moment is this times the force, or the velocity is this times the spin.
  pitch: Fraction,
}

pub Axis is Shown {
  fn text(self) -> Text { "through {@point} along {@direction}, pitch {@pitch}" }
}

// `moment` is the moment or the velocity at the origin. Returns none if `direction` is zero.
internal fn central(direction: Vector, moment: Vector) -> Axis? {
  inverse_square = try Fraction(1).div(direction.dot(direction))
  Axis {
    point: direction.cross(moment).scale(inverse_square),
    direction,
    pitch: direction.dot(moment).mul(inverse_square),
  }
}
