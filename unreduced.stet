// A screw's six numbers over one denominator, for work that's repeated on numbers that may be long.
//
// A sum of two long Fractions has to search for a common divisor, which takes thousands of times as
// long as multiplying one by a short number. Here nothing is cancelled, so only a function that
// returns Fractions makes that search. But each `eliminated` lengthens the numbers.
import big { Integer }
import ./fraction { Fraction, common_multiple }
import ./motor { Motor }
import ./proofs/algebra { RawVector }
import ./proofs/divisors { divides }
import ./proofs/elimination
import ./proofs/minors { minor }
import ./rational { zero }
import ./screw { Screw }
import ./vector { Vector }

internal type Unreduced { direction: Numerators, moment: Numerators, denominator: Integer }
  where denominator.sign() > 0

data Numerators { x: Integer, y: Integer, z: Integer }

internal spec fn Unreduced.value(self) -> Motor {
  Motor {
    direction: @direction.over(@denominator.value()).value(),
    moment: @moment.over(@denominator.value()).value(),
  }
}

inline spec fn Numerators.over(self, bottom: Int) -> RawVector {
  require bottom > 0

  RawVector { x: @x.value(), y: @y.value(), z: @z.value(), bottom }
}

// The denominator is the least that will do.
internal fn Unreduced.new(screw: Screw) -> Unreduced {
  claim result.value() == screw.value()

  denominator = common_multiple(denominator_of(screw.direction), denominator_of(screw.moment))
  Unreduced {
    direction: Numerators.of(screw.direction, denominator),
    moment: Numerators.of(screw.moment, denominator),
    denominator,
  }
}

internal fn Unreduced.reduced(self) -> Screw {
  claim result.value() == @value()

  Screw { direction: @direction.divided_by(@denominator), moment: @moment.divided_by(@denominator) }
}

internal fn Unreduced.neg(self) -> Unreduced {
  claim result.value() == @value().negated()

  Unreduced { direction: @direction.neg(), moment: @moment.neg(), denominator: @denominator }
}

// The reciprocal product. It's slow if either screw is long, so keep it out of loops.
internal fn Unreduced.product(self, other: Unreduced) -> Fraction {
  claim result.value() == @value().product(other.value())

  fraction_of(@product_numerator(other), @denominator.mul(other.denominator))
}

internal fn Unreduced.product_sign(self, other: Unreduced) -> Int {
  claim result == @value().product(other.value()).sign()

  @product_numerator(other).sign()
}

// The product, times a positive number that depends only on `other`. It's for ranking screws by
// their products with a long one.
internal fn Unreduced.scaled_product(self, other: Unreduced) -> Fraction {
  fraction_of(@product_numerator(other), @denominator)
}

// Subtracts as much of `pivot` as makes this reciprocal to `screw`.
internal fn Unreduced.eliminated(self, pivot: Unreduced, screw: Unreduced) -> Unreduced {
  proved require pivot.value().product(screw.value()).sign() > 0
  claim result.value() == elimination.eliminated(@value(), pivot.value(), screw.value())

  (kept, taken) = (pivot.product_numerator(screw), @product_numerator(screw))
  Unreduced {
    direction: @direction.scale(kept).sub(pivot.direction.scale(taken)),
    moment: @moment.scale(kept).sub(pivot.moment.scale(taken)),
    denominator: @denominator.mul(kept),
  }
}

// Returns the sign of (a · x)(b · y) - (a · y)(b · x). If `a` and `b` are long, that's only two
// products of long numbers.
internal fn minor_sign(a: Unreduced, b: Unreduced, x: Unreduced, y: Unreduced) -> Int {
  claim result == minor(a.value(), b.value(), x.value(), y.value()).sign()

  first = a.product_numerator(x).mul(b.product_numerator(y))
  first.compare(a.product_numerator(y).mul(b.product_numerator(x)))
}

// The product, times both denominators.
fn Unreduced.product_numerator(self, other: Unreduced) -> Integer {
  @direction.dot(other.moment).add(@moment.dot(other.direction))
}

fn denominator_of(vector: Vector) -> Integer {
  common_multiple(common_multiple(vector.x.denominator, vector.y.denominator), vector.z.denominator)
}

fn fraction_of(numerator: Integer, denominator: Integer) -> Fraction {
  Fraction.of_integers(numerator, denominator) else panic("a denominator is positive")
}

fn Numerators.of(vector: Vector, denominator: Integer) -> Numerators {
  Numerators {
    x: vector.x.numerator_over(denominator),
    y: vector.y.numerator_over(denominator),
    z: vector.z.numerator_over(denominator),
  }
}

fn Numerators.divided_by(self, denominator: Integer) -> Vector {
  Vector {
    x: fraction_of(@x, denominator),
    y: fraction_of(@y, denominator),
    z: fraction_of(@z, denominator),
  }
}

fn Numerators.neg(self) -> Numerators { Numerators { x: @x.neg(), y: @y.neg(), z: @z.neg() } }

fn Numerators.sub(self, other: Numerators) -> Numerators {
  Numerators { x: @x.sub(other.x), y: @y.sub(other.y), z: @z.sub(other.z) }
}

fn Numerators.scale(self, factor: Integer) -> Numerators {
  Numerators { x: @x.mul(factor), y: @y.mul(factor), z: @z.mul(factor) }
}

fn Numerators.dot(self, other: Numerators) -> Integer {
  @x.mul(other.x).add(@y.mul(other.y)).add(@z.mul(other.z))
}
