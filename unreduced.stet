// A screw's six numbers over one denominator, for a body's work on loads that may be very long.
// shapes.stet says where it's used.
//
// A sum of two long Fractions has to search for a common divisor, which takes thousands of times as
// long as multiplying one by a short number. Here nothing is cancelled until it's made into
// Fractions again, so keep the functions that do that out of loops.
part numerators, proofs/unreduced

import big { Integer }
import ./factors { common_factor, common_multiple, divide_exactly }
import ./fraction { Fraction, cancelled, in_lowest_terms }
import ./motor { Motor, no_motor }
import ./proofs/algebra { RawScalar, RawVector, raw_zeros, same_scalar, same_vector, scalar }
import ./proofs/divisors { divides }
import ./proofs/minors { cancelling_share, minor }
import ./proofs/shifts
import ./proofs/signs
import ./rational { ratio, zero }
import ./screw { Screw }
import ./shapes { SixNumbers }
import ./triple { Triple, zeros }
import ./twist { Twist }
import ./vector { Vector }
import ./wrench { Wrench }

internal type Unreduced { direction: Numerators, moment: Numerators, denominator: Integer }
  where denominator.sign() > 0

pub Unreduced is SixNumbers {
  spec fn value(self) -> Motor {
    Motor {
      direction: @direction.over(@denominator.value()).value(),
      moment: @moment.over(@denominator.value()).value(),
    }
  }
}

internal fn Unreduced.new(screw: Screw) -> Unreduced {
  claim result.value() == screw.value()

  of_vectors(screw.direction, screw.moment)
}

internal fn Unreduced.zero() -> Unreduced {
  claim result.value() == no_motor()

  of_vectors(Vector.zero(), Vector.zero())
}

internal fn Unreduced.of_load(load: Wrench) -> Unreduced {
  claim result.value() == load.value_at(zeros())

  proof offsets_from_the_origin(load.at.value())
  of_vectors(load.force, load.moment).shifted_by(load.at.neg())
}

internal fn Unreduced.of_motion(motion: Twist) -> Unreduced {
  claim result.value() == motion.value_at(zeros())

  proof offsets_from_the_origin(motion.at.value())
  of_vectors(motion.spin, motion.velocity).shifted_by(motion.at.neg())
}

internal fn Unreduced.reduced(self) -> Screw {
  claim result.value() == @value()

  numerators = [@direction.x, @direction.y, @direction.z, @moment.x, @moment.y, @moment.z]
  parts = fractions_over(numerators, @denominator)
  Screw {
    direction: Vector { x: parts[0], y: parts[1], z: parts[2] },
    moment: Vector { x: parts[3], y: parts[4], z: parts[5] },
  }
}

internal fn Unreduced.load_at(self, at: Vector) -> Wrench {
  claim result.at == at and result.value_at(zeros()) == @value()

  proof offsets_from_the_origin(at.value())
  proof shifts.shift_back(@value(), zeros(), at.value())
  Screw { direction, moment } = @shifted_by(at).reduced()
  Wrench { at, force: direction, moment }
}

internal fn Unreduced.motion_at(self, at: Vector) -> Twist {
  claim result.at == at and result.value_at(zeros()) == @value()

  proof offsets_from_the_origin(at.value())
  proof shifts.shift_back(@value(), zeros(), at.value())
  Screw { direction, moment } = @shifted_by(at).reduced()
  Twist { at, spin: direction, velocity: moment }
}

internal fn Unreduced.is_zero(self) -> Bool {
  claim result == (@value() == no_motor())

  proof is_zero_on_top(@direction.over(@denominator.value()))
  proof is_zero_on_top(@moment.over(@denominator.value()))
  @direction.is_zero() and @moment.is_zero()
}

internal fn Unreduced.neg(self) -> Unreduced {
  claim result.value() == @value().negated()

  proof negating_tops(@direction.over(@denominator.value()))
  proof negating_tops(@moment.over(@denominator.value()))
  Unreduced { direction: @direction.neg(), moment: @moment.neg(), denominator: @denominator }
}

// This is quick if the denominators differ only by short factors, as they do when both come from
// one long load.
internal fn Unreduced.add(self, other: Unreduced) -> Unreduced {
  claim result.value() == @value().plus(other.value())

  denominator = common_multiple(@denominator, other.denominator)
  mine = divide_exactly(denominator, @denominator)
  theirs = divide_exactly(denominator, other.denominator)
  spec (m, n, j, k) =
    (@denominator.value(), other.denominator.value(), mine.value(), theirs.value())
  proof adding_tops(@direction.over(m), other.direction.over(n), j, k, denominator.value())
  proof adding_tops(@moment.over(m), other.moment.over(n), j, k, denominator.value())
  Unreduced {
    direction: @direction.scale(mine).add(other.direction.scale(theirs)),
    moment: @moment.scale(mine).add(other.moment.scale(theirs)),
    denominator,
  }
}

// Returns as much of this as, added to `other`, makes it reciprocal to `screw`.
internal fn Unreduced.cancelling(self, other: Unreduced, screw: Unreduced) -> Unreduced {
  proved require @value().product(screw.value()).sign() > 0
  claim result.value() == @value().times(cancelling_share(@value(), other.value(), screw.value()))

  (factor, own) = (other.product_numerator(screw).neg(), @product_numerator(screw))
  denominator = other.denominator.mul(own)

  spec (m, n, s) = (@denominator.value(), other.denominator.value(), screw.denominator.value())
  proof signs.of_ratio(own.value(), m * s)
  proof share_from_tops(
    @value(),
    other.value(),
    screw.value(),
    own.value(),
    -factor.value(),
    m,
    n,
    s,
  )
  proof scaling_tops(@direction.over(m), factor.value(), denominator.value())
  proof scaling_tops(@moment.over(m), factor.value(), denominator.value())
  Unreduced { direction: @direction.scale(factor), moment: @moment.scale(factor), denominator }
}

// The reciprocal product, which for a wrench and a twist is the power.
internal fn Unreduced.product(self, other: Unreduced) -> Fraction {
  claim result.value() == @value().product(other.value())

  in_lowest_terms(@product_numerator(other), @denominator.mul(other.denominator))
}

internal fn Unreduced.product_sign(self, other: Unreduced) -> Int {
  claim result == @value().product(other.value()).sign()

  numerator = @product_numerator(other)
  proof signs.of_ratio(numerator.value(), @denominator.value() * other.denominator.value())
  numerator.sign()
}

// The product, times a positive number that depends only on `other`. It's quick if this screw is
// short, so it suits ranking short screws by their products with a long one.
internal fn Unreduced.scaled_product(self, other: Unreduced) -> Fraction {
  in_lowest_terms(@product_numerator(other), @denominator)
}

// Returns the sign of (a · x)(b · y) - (a · y)(b · x). If `a` and `b` are long, that's only two
// products of long numbers.
internal fn minor_sign(a: Unreduced, b: Unreduced, x: Unreduced, y: Unreduced) -> Int {
  claim result == minor(a.value(), b.value(), x.value(), y.value()).sign()

  (ax, ay) = (a.product_numerator(x), a.product_numerator(y))
  (bx, b_y) = (b.product_numerator(x), b.product_numerator(y))
  proof minor_from_tops(a, b, x, y, ax.value(), ay.value(), bx.value(), b_y.value())
  ax.mul(b_y).compare(ay.mul(bx))
}

// The product, times both denominators.
fn Unreduced.product_numerator(self, other: Unreduced) -> Integer {
  claim @has_product(other, result.value())

  spec (m, n) = (@denominator.value(), other.denominator.value())
  proof multiplying_tops(
    @direction.over(m),
    @moment.over(m),
    other.direction.over(n),
    other.moment.over(n),
  )
  @direction.dot(other.moment).add(@moment.dot(other.direction))
}

// Moves the reference point.
fn Unreduced.shifted_by(take self, offset: Vector) -> Unreduced {
  claim result.value() == Motor {
    direction: @value().direction,
    moment: @value().moment.plus(@value().direction.cross(offset.value())),
  }

  proof no_offset(@value().direction, @value().moment)
  if offset.is_zero() { return self }

  factor = denominator_of(offset)
  arm = Numerators.of(offset, factor)
  proof shifting_tops(
    @direction.over(@denominator.value()),
    @moment.over(@denominator.value()),
    arm.over(factor.value()),
  )
  Unreduced {
    direction: @direction.scale(factor),
    moment: @moment.scale(factor).add(@direction.cross(arm)),
    denominator: @denominator.mul(factor),
  }
}

// The denominator is the least that will do.
fn of_vectors(direction: Vector, moment: Vector) -> Unreduced {
  claim result.value() == Motor { direction: direction.value(), moment: moment.value() }

  (first, second) = (denominator_of(direction), denominator_of(moment))
  denominator = common_multiple(first, second)
  proof multiples_clear(first.value(), denominator.value(), direction)
  proof multiples_clear(second.value(), denominator.value(), moment)
  Unreduced {
    direction: Numerators.of(direction, denominator),
    moment: Numerators.of(moment, denominator),
    denominator,
  }
}
