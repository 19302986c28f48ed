// Inputs for generated tests. The numbers are few and small, so that zeros, right angles and
// parallel lines, which are the special cases of this subject, come up often.
import ./fraction { Fraction }
import ./twist { Twist }
import ./vector { Vector }
import ./wrench { Wrench }

pub type Numerator = Int where -2 <= it <= 2
pub type Denominator = Int where 1 <= it <= 3
pub data Number { numerator: Numerator, denominator: Denominator }
pub data Arrow { x: Number, y: Number, z: Number }
pub data SixParts { at: Arrow, direction: Arrow, moment: Arrow }
pub type Several = List<SixParts> where it.size <= 7

pub fn Number.fraction(self) -> Fraction { Fraction(@numerator, @denominator) }

pub fn Arrow.vector(self) -> Vector {
  Vector { x: @x.fraction(), y: @y.fraction(), z: @z.fraction() }
}

pub fn SixParts.wrench(self) -> Wrench {
  Wrench { at: @at.vector(), force: @direction.vector(), moment: @moment.vector() }
}

pub fn SixParts.twist(self) -> Twist {
  Twist { at: @at.vector(), spin: @direction.vector(), velocity: @moment.vector() }
}
