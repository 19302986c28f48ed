// Points and directions in space, on right-handed axes.
import ./fraction { Fraction }
import ./rational { ratio }
import ./triple { Triple, zeros }

pub data Vector { x: Fraction, y: Fraction, z: Fraction }

// The vector of mathematics that this stands for, for use in claims.
pub spec fn Vector.value(self) -> Triple { Triple { x: @x.value(), y: @y.value(), z: @z.value() } }

// Two vectors are `==` exactly when they stand for the same one.
pub proof fn Vector.equals_by_value(self, other: Vector) {
  claim (self == other) == (@value() == other.value())

  @x.equals_by_value(other.x)
  @y.equals_by_value(other.y)
  @z.equals_by_value(other.z)
}

pub Vector is Shown {
  fn text(self) -> Text { "({@x}, {@y}, {@z})" }
}

// Makes a vector of whole numbers. For other parts, write `Vector { x, y, z }`.
pub fn Vector.new(x: Int, y: Int, z: Int) -> Vector {
  claim result.value() == Triple { x: ratio(x, 1), y: ratio(y, 1), z: ratio(z, 1) }

  Vector { x: Fraction(x), y: Fraction(y), z: Fraction(z) }
}

// The vector with no length, which as a point is the origin.
pub fn Vector.zero() -> Vector {
  claim result.value() == zeros()

  Vector(0, 0, 0)
}

pub fn Vector.is_zero(self) -> Bool {
  claim result == (@value() == zeros())

  @x.is_zero() and @y.is_zero() and @z.is_zero()
}

pub fn Vector.neg(self) -> Vector {
  claim result.value() == @value().negated()

  Vector { x: @x.neg(), y: @y.neg(), z: @z.neg() }
}

pub fn Vector.add(self, other: Vector) -> Vector {
  claim result.value() == @value().plus(other.value())

  Vector { x: @x.add(other.x), y: @y.add(other.y), z: @z.add(other.z) }
}

pub fn Vector.sub(self, other: Vector) -> Vector {
  claim result.value() == @value().minus(other.value())

  @add(other.neg())
}

pub fn Vector.scale(self, factor: Fraction) -> Vector {
  claim result.value() == @value().times(factor.value())

  Vector { x: @x.mul(factor), y: @y.mul(factor), z: @z.mul(factor) }
}

pub fn Vector.dot(self, other: Vector) -> Fraction {
  claim result.value() == @value().dot(other.value())

  @x.mul(other.x).add(@y.mul(other.y)).add(@z.mul(other.z))
}

pub fn Vector.cross(self, other: Vector) -> Vector {
  claim result.value() == @value().cross(other.value())

  Vector {
    x: @y.mul(other.z).sub(@z.mul(other.y)),
    y: @z.mul(other.x).sub(@x.mul(other.z)),
    z: @x.mul(other.y).sub(@y.mul(other.x)),
  }
}
