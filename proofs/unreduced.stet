// Why arithmetic on the numerators alone gives the right numbers.
part of unreduced

// Each of the vector's parts can be written over this denominator.
spec fn clears(bottom: Int, vector: Vector) -> Bool {
  bottom > 0
    and divides(vector.x.denominator.value(), bottom)
    and divides(vector.y.denominator.value(), bottom)
    and divides(vector.z.denominator.value(), bottom)
}

proof fn multiples_clear(bottom: Int, multiple: Int, vector: Vector) {
  require clears(bottom, vector), divides(bottom, multiple), multiple > 0
  claim clears(multiple, vector)
}

proof fn offsets_from_the_origin(at: Triple) {
  claim at.minus(zeros()) == at and zeros().minus(at) == at.negated()

  a = algebra.vector(at)
  same_vector(a.minus(raw_zeros()), a)
  same_vector(raw_zeros().minus(a), a.negated())
}

proof fn no_offset(direction: Triple, moment: Triple) {
  claim moment.plus(direction.cross(zeros())) == moment

  (d, m) = (algebra.vector(direction), algebra.vector(moment))
  same_vector(m.plus(d.cross(raw_zeros())), m)
}

proof fn is_zero_on_top(v: RawVector) {
  claim (v.value() == zeros()) == (v.x == 0 and v.y == 0 and v.z == 0)

  // Each part is zero just when its numerator is.
  rational.cross_multiply(v.x, v.bottom, 0, 1)
  rational.cross_multiply(v.y, v.bottom, 0, 1)
  rational.cross_multiply(v.z, v.bottom, 0, 1)
}

proof fn negating_tops(v: RawVector) {
  claim v.negated().value() == v.value().times(ratio(-1, 1))

  same_vector(v.negated(), v.times(RawScalar { top: -1, bottom: 1 }))
}

proof fn adding_tops(u: RawVector, v: RawVector, j: Int, k: Int, bottom: Int) {
  require bottom > 0, j * u.bottom == bottom, k * v.bottom == bottom

  spec sum = RawVector { x: u.x * j + v.x * k, y: u.y * j + v.y * k, z: u.z * j + v.z * k, bottom }

  claim sum.value() == u.value().plus(v.value())

  same_vector(sum, u.plus(v))
}

proof fn scaling_tops(v: RawVector, factor: Int, bottom: Int) {
  require bottom > 0

  spec scaled = RawVector { x: v.x * factor, y: v.y * factor, z: v.z * factor, bottom }

  claim scaled.value() == v.value().times(ratio(factor * v.bottom, bottom))

  same_vector(scaled, v.times(RawScalar { top: factor * v.bottom, bottom }))
}

proof fn shifting_tops(d: RawVector, m: RawVector, arm: RawVector) {
  require m.bottom == d.bottom

  spec k = arm.bottom
  spec turn = d.cross(arm)
  spec direction = RawVector { x: d.x * k, y: d.y * k, z: d.z * k, bottom: turn.bottom }
  spec moment = RawVector {
    x: m.x * k + turn.x,
    y: m.y * k + turn.y,
    z: m.z * k + turn.z,
    bottom: turn.bottom,
  }

  claim direction.value() == d.value()
  claim moment.value() == m.value().plus(d.value().cross(arm.value()))

  same_vector(direction, d)
  same_vector(moment, m.plus(turn))
}

// The product is `top` over both denominators.
spec fn Unreduced.has_product(self, other: Unreduced, top: Int) -> Bool {
  @value().product(other.value()) == ratio(top, @denominator.value() * other.denominator.value())
}

proof fn multiplying_tops(d: RawVector, m: RawVector, e: RawVector, n: RawVector) {
  require m.bottom == d.bottom, n.bottom == e.bottom

  spec product = RawScalar { top: d.dot(n).top + m.dot(e).top, bottom: d.bottom * e.bottom }

  claim product.value() == d.value().dot(n.value()).plus(m.value().dot(e.value()))

  same_scalar(product, d.dot(n).plus(m.dot(e)))
}

proof fn share_from_tops(
  part: Motor,
  other: Motor,
  screw: Motor,
  own: Int,
  top: Int,
  m: Int,
  n: Int,
  s: Int,
) {
  require own > 0, m > 0, n > 0, s > 0
  require part.product(screw) == ratio(own, m * s), other.product(screw) == ratio(top, n * s)
  claim cancelling_share(part, other, screw) == ratio(-top * m, n * own)

  minors.share_cancels_product(part, other, screw)
  (k, p, o) = (
    scalar(cancelling_share(part, other, screw)),
    RawScalar { top: own, bottom: m * s },
    RawScalar { top, bottom: n * s },
  )
  inverse = RawScalar { top: m * s, bottom: own }
  same_scalar(k.times(p).times(inverse), k)
  same_scalar(o.negated().times(inverse), RawScalar { top: -top * m, bottom: n * own })
}

proof fn minor_from_tops(
  a: Unreduced,
  b: Unreduced,
  x: Unreduced,
  y: Unreduced,
  ax: Int,
  ay: Int,
  bx: Int,
  b_y: Int,
) {
  require a.has_product(x, ax), a.has_product(y, ay), b.has_product(x, bx), b.has_product(y, b_y)
  claim minor(a.value(), b.value(), x.value(), y.value()).sign() == (ax * b_y - ay * bx).sign()

  (m, n, p, q) =
    (a.denominator.value(), b.denominator.value(), x.denominator.value(), y.denominator.value())
  first = RawScalar { top: ax, bottom: m * p }.times(RawScalar { top: b_y, bottom: n * q })
  second = RawScalar { top: ay, bottom: m * q }.times(RawScalar { top: bx, bottom: n * p })
  difference = RawScalar { top: first.top - second.top, bottom: first.bottom }
  same_scalar(first.minus(second), difference)
  signs.of_ratio(difference.top, difference.bottom)
}
