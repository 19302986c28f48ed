// The vectors of mathematics, which the package's claims are stated in. Nothing here is compiled.
import ./rational { Rational, zero }

pub spec data Triple { x: Rational, y: Rational, z: Rational }

pub spec fn zeros() -> Triple { Triple { x: zero(), y: zero(), z: zero() } }

pub spec fn Triple.negated(self) -> Triple {
  opaque

  Triple { x: @x.negated(), y: @y.negated(), z: @z.negated() }
}

pub spec fn Triple.plus(self, other: Triple) -> Triple {
  opaque

  Triple { x: @x.plus(other.x), y: @y.plus(other.y), z: @z.plus(other.z) }
}

pub spec fn Triple.minus(self, other: Triple) -> Triple { @plus(other.negated()) }

pub spec fn Triple.times(self, factor: Rational) -> Triple {
  opaque

  Triple { x: @x.times(factor), y: @y.times(factor), z: @z.times(factor) }
}

// Says that this is a multiple of `axis`, which may be zero or negative.
pub spec fn Triple.is_along(self, axis: Triple) -> Bool {
  any amount: Rational { self == axis.times(amount) }
}

pub spec fn Triple.dot(self, other: Triple) -> Rational {
  opaque

  @x.times(other.x).plus(@y.times(other.y)).plus(@z.times(other.z))
}

pub spec fn Triple.cross(self, other: Triple) -> Triple {
  opaque

  Triple {
    x: @y.times(other.z).minus(@z.times(other.y)),
    y: @z.times(other.x).minus(@x.times(other.z)),
    z: @x.times(other.y).minus(@y.times(other.x)),
  }
}
