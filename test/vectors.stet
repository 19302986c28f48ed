// Vectors for the tests. This isn't a .tests file, since the timing programs use it too.
import twists { Fraction, Vector }

pub fn up() -> Vector { Vector(0, 0, 1) }

// Returns (x, y, z) divided by the denominator.
pub fn over(denominator: Int, x: Int, y: Int, z: Int) -> Vector {
  Vector(x, y, z).scale(Fraction(1, denominator))
}
