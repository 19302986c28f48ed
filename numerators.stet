// Putting fractions over one denominator and taking them off it again, and the arithmetic on their
// numerators in between.
part of unreduced

data Numerators { x: Integer, y: Integer, z: Integer }

inline spec fn Numerators.over(self, bottom: Int) -> RawVector {
  require bottom > 0

  RawVector { x: @x.value(), y: @y.value(), z: @z.value(), bottom }
}

fn denominator_of(vector: Vector) -> Integer {
  claim clears(result.value(), vector)

  partial = common_multiple(vector.x.denominator, vector.y.denominator)
  multiple = common_multiple(partial, vector.z.denominator)

  // A multiple of `partial` is a multiple of the first two denominators.
  proof divisors.divides_in_turn(vector.x.denominator.value(), partial.value(), multiple.value())
  proof divisors.divides_in_turn(vector.y.denominator.value(), partial.value(), multiple.value())
  multiple
}

fn Numerators.of(vector: Vector, denominator: Integer) -> Numerators {
  proved require clears(denominator.value(), vector)
  claim result.over(denominator.value()).value() == vector.value()

  Numerators {
    x: numerator_over(vector.x, denominator),
    y: numerator_over(vector.y, denominator),
    z: numerator_over(vector.z, denominator),
  }
}

// Returns the numerator that a fraction has over a multiple of its denominator.
fn numerator_over(fraction: Fraction, denominator: Integer) -> Integer {
  proved require divisors.divides(fraction.denominator.value(), denominator.value())
  proved require denominator.value() > 0
  claim ratio(result.value(), denominator.value()) == fraction.value() by {
    rational.cross_multiply(
      result.value(),
      denominator.value(),
      fraction.numerator.value(),
      fraction.denominator.value(),
    )
  }

  if fraction.is_zero() or fraction.denominator == denominator { return fraction.numerator }
  fraction.numerator.mul(divide_exactly(denominator, fraction.denominator))
}

// Returns each numerator over the denominator. Only a factor that their product shares with it can
// cancel, and that's usually short, so there's just one search among long numbers.
fn fractions_over(numerators: [Integer], denominator: Integer) -> List<Fraction> {
  proved require denominator.value() > 0
  claim result.size == numerators.size
  claim every i in 0..result.size {
    result[i].value() == ratio(numerators[i].value(), denominator.value())
  }

  var product = Integer.from_int(1)
  for at, numerator in numerators {
    invariant every i in 0..at {
      numerators[i].value() == 0 or divisors.divides(numerators[i].value(), product.value())
    }

    if numerator.is_zero() { continue }
    proof divisors.divisors_of_a_product(product.value(), numerator.value())
    product = product.mul(numerator)
  }

  shared = common_factor(product, denominator)
  numerators.map(numerator => {
    proof rational.cross_multiply(0, denominator.value(), 0, 1)
    if numerator.is_zero() { return Fraction(0) }
    proof divisors.only_the_shared_cancels(numerator.value(), product.value(), denominator.value())
    cancelled(numerator, denominator, common_factor(numerator, shared))
  })
}

fn Numerators.is_zero(self) -> Bool { @x.is_zero() and @y.is_zero() and @z.is_zero() }
fn Numerators.neg(self) -> Numerators { Numerators { x: @x.neg(), y: @y.neg(), z: @z.neg() } }

fn Numerators.add(self, other: Numerators) -> Numerators {
  Numerators { x: @x.add(other.x), y: @y.add(other.y), z: @z.add(other.z) }
}

fn Numerators.scale(self, factor: Integer) -> Numerators {
  Numerators { x: @x.mul(factor), y: @y.mul(factor), z: @z.mul(factor) }
}

fn Numerators.dot(self, other: Numerators) -> Integer {
  @x.mul(other.x).add(@y.mul(other.y)).add(@z.mul(other.z))
}

fn Numerators.cross(self, other: Numerators) -> Numerators {
  Numerators {
    x: @y.mul(other.z).sub(@z.mul(other.y)),
    y: @z.mul(other.x).sub(@x.mul(other.z)),
    z: @x.mul(other.y).sub(@y.mul(other.x)),
  }
}
