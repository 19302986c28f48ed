// A way to prove identities about rationals and their vectors.
//
// The prover can expand polynomials in integers, but knows nothing of fractions. So the types here
// do the same arithmetic without ever cancelling, which keeps each part a polynomial, and each
// operation claims that it stands for the real one. To prove an identity, write both sides in these
// types, and pass them to `same_scalar` or `same_vector`.
import ../rational {
  Rational, add_ratios, cross_multiply, is_a_ratio, multiply_ratios, negate_ratio, ratio,
}
import ../triple { Triple, zeros }

pub spec data RawScalar { top: Int, bottom: Int } where bottom > 0
pub spec data RawVector { x: Int, y: Int, z: Int, bottom: Int } where bottom > 0

pub spec fn RawScalar.value(self) -> Rational { ratio(@top, @bottom) }

pub spec fn RawVector.value(self) -> Triple {
  opaque

  Triple { x: ratio(@x, @bottom), y: ratio(@y, @bottom), z: ratio(@z, @bottom) }
}

pub spec fn scalar(number: Rational) -> RawScalar {
  claim result.value() == number

  proof is_a_ratio(number)

  RawScalar { top: number.top, bottom: number.bottom }
}

pub spec fn vector(triple: Triple) -> RawVector {
  opaque

  claim result.value() == triple

  (x, y, z) = (scalar(triple.x), scalar(triple.y), scalar(triple.z))
  raw = RawVector {
    x: x.top * y.bottom * z.bottom,
    y: y.top * x.bottom * z.bottom,
    z: z.top * x.bottom * y.bottom,
    bottom: x.bottom * y.bottom * z.bottom,
  }

  proof has_parts(raw, x, y, z)
  raw
}

pub inline spec fn raw_zero() -> RawScalar { RawScalar { top: 0, bottom: 1 } }
pub inline spec fn raw_one() -> RawScalar { RawScalar { top: 1, bottom: 1 } }

pub inline spec fn raw_zeros() -> RawVector {
  claim result.value() == zeros()

  RawVector { x: 0, y: 0, z: 0, bottom: 1 }
}

pub proof fn same_scalar(a: RawScalar, b: RawScalar) {
  require a.top * b.bottom == b.top * a.bottom
  claim a.value() == b.value()

  cross_multiply(a.top, a.bottom, b.top, b.bottom)
}

pub proof fn same_vector(a: RawVector, b: RawVector) {
  require a.x * b.bottom == b.x * a.bottom
  require a.y * b.bottom == b.y * a.bottom
  require a.z * b.bottom == b.z * a.bottom
  claim a.value() == b.value()

  (x, y, z) = b.parts()
  has_parts(a, x, y, z)
}

pub inline spec fn RawScalar.negated(self) -> RawScalar {
  claim result.value() == @value().negated()

  proof negate_ratio(@top, @bottom)

  RawScalar { top: -@top, bottom: @bottom }
}

pub inline spec fn RawScalar.plus(self, other: RawScalar) -> RawScalar {
  claim result.value() == @value().plus(other.value())

  proof add_ratios(@top, @bottom, other.top, other.bottom)

  RawScalar { top: @top * other.bottom + other.top * @bottom, bottom: @bottom * other.bottom }
}

pub inline spec fn RawScalar.minus(self, other: RawScalar) -> RawScalar { @plus(other.negated()) }

pub inline spec fn RawScalar.times(self, other: RawScalar) -> RawScalar {
  claim result.value() == @value().times(other.value())

  proof multiply_ratios(@top, @bottom, other.top, other.bottom)

  RawScalar { top: @top * other.top, bottom: @bottom * other.bottom }
}

pub inline spec fn RawVector.negated(self) -> RawVector {
  claim result.value() == @value().negated()

  (x, y, z) = @parts()
  raw = RawVector { x: -@x, y: -@y, z: -@z, bottom: @bottom }
  proof has_parts(raw, x.negated(), y.negated(), z.negated())
  raw
}

pub inline spec fn RawVector.plus(self, other: RawVector) -> RawVector {
  claim result.value() == @value().plus(other.value())

  ((x, y, z), (u, v, w)) = (@parts(), other.parts())
  raw = RawVector {
    x: @x * other.bottom + other.x * @bottom,
    y: @y * other.bottom + other.y * @bottom,
    z: @z * other.bottom + other.z * @bottom,
    bottom: @bottom * other.bottom,
  }

  proof has_parts(raw, x.plus(u), y.plus(v), z.plus(w))
  raw
}

pub inline spec fn RawVector.minus(self, other: RawVector) -> RawVector { @plus(other.negated()) }

pub inline spec fn RawVector.times(self, factor: RawScalar) -> RawVector {
  claim result.value() == @value().times(factor.value())

  (x, y, z) = @parts()
  raw = RawVector {
    x: @x * factor.top,
    y: @y * factor.top,
    z: @z * factor.top,
    bottom: @bottom * factor.bottom,
  }

  proof has_parts(raw, x.times(factor), y.times(factor), z.times(factor))
  raw
}

pub inline spec fn RawVector.dot(self, other: RawVector) -> RawScalar {
  claim result.value() == @value().dot(other.value())

  proof dot_over_one_bottom(self, other)

  RawScalar { top: @x * other.x + @y * other.y + @z * other.z, bottom: @bottom * other.bottom }
}

pub inline spec fn RawVector.cross(self, other: RawVector) -> RawVector {
  claim result.value() == @value().cross(other.value())

  proof cross_over_one_bottom(self, other)

  raw_cross(self, other)
}

inline spec fn raw_cross(a: RawVector, b: RawVector) -> RawVector {
  RawVector {
    x: a.y * b.z - a.z * b.y,
    y: a.z * b.x - a.x * b.z,
    z: a.x * b.y - a.y * b.x,
    bottom: a.bottom * b.bottom,
  }
}

pub inline spec fn RawVector.parts(self) -> (RawScalar, RawScalar, RawScalar) {
  claim @value() == Triple { x: result.0.value(), y: result.1.value(), z: result.2.value() }

  (
    RawScalar { top: @x, bottom: @bottom },
    RawScalar { top: @y, bottom: @bottom },
    RawScalar { top: @z, bottom: @bottom },
  )
}

proof fn has_parts(raw: RawVector, x: RawScalar, y: RawScalar, z: RawScalar) {
  require raw.x * x.bottom == x.top * raw.bottom
  require raw.y * y.bottom == y.top * raw.bottom
  require raw.z * z.bottom == z.top * raw.bottom
  claim raw.value() == Triple { x: x.value(), y: y.value(), z: z.value() }

  same_scalar(raw.parts().0, x)
  same_scalar(raw.parts().1, y)
  same_scalar(raw.parts().2, z)
}

// An inline function's steps are proved again wherever it's used, so the long ones are lemmas.
proof fn dot_over_one_bottom(a: RawVector, b: RawVector) {
  claim a.value().dot(b.value()) == ratio(a.x * b.x + a.y * b.y + a.z * b.z, a.bottom * b.bottom)

  ((x, y, z), (u, v, w)) = (a.parts(), b.parts())
  raw = RawScalar { top: a.x * b.x + a.y * b.y + a.z * b.z, bottom: a.bottom * b.bottom }
  same_scalar(raw, x.times(u).plus(y.times(v)).plus(z.times(w)))
}

proof fn cross_over_one_bottom(a: RawVector, b: RawVector) {
  claim a.value().cross(b.value()) == raw_cross(a, b).value()

  ((x, y, z), (u, v, w)) = (a.parts(), b.parts())
  has_parts(
    raw_cross(a, b),
    y.times(w).minus(z.times(v)),
    z.times(u).minus(x.times(w)),
    x.times(v).minus(y.times(u)),
  )
}
