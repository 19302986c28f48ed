// The six numbers of a twist or a wrench at one point, which the package's claims are stated in.
// Nothing here is compiled.
import ./rational { Rational, ratio, zero }
import ./triple { Triple, zeros }

// The direction is the spin or the force, and the moment is the velocity or the moment.
pub spec data Motor { direction: Triple, moment: Triple }

// No load, or no motion.
pub spec fn no_motor() -> Motor { Motor { direction: zeros(), moment: zeros() } }

// One of the six numbers, which are counted from 0 with the direction's first.
pub spec fn Motor.number(self, at: Int) -> Rational {
  opaque

  match at {
    0 => @direction.x
    1 => @direction.y
    2 => @direction.z
    3 => @moment.x
    4 => @moment.y
    5 => @moment.z
    else => zero()
  }
}

// Where the first number that isn't zero is, or 6 if there's none.
pub spec fn Motor.lead(self) -> Int {
  opaque

  claim 0 <= result <= 6 and every at in 0..result { @number(at) == zero() }
  claim if result < 6 { @number(result) != zero() }

  range_list(0, 6).find_where(at => @number(at) != zero()) else 6
}

// The numbers at `to`, given that these are the numbers at `from`.
pub spec fn Motor.shifted(self, from: Triple, to: Triple) -> Motor {
  Motor { direction: @direction, moment: @moment.plus(@direction.cross(to.minus(from))) }
}

pub spec fn Motor.plus(self, other: Motor) -> Motor {
  Motor { direction: @direction.plus(other.direction), moment: @moment.plus(other.moment) }
}

pub spec fn Motor.times(self, factor: Rational) -> Motor {
  Motor { direction: @direction.times(factor), moment: @moment.times(factor) }
}

pub spec fn Motor.negated(self) -> Motor { @times(ratio(-1, 1)) }

// For a wrench and a twist at one point, this is force · velocity + moment · spin.
pub spec fn Motor.product(self, other: Motor) -> Rational {
  @direction.dot(other.moment).plus(@moment.dot(other.direction))
}

internal proof fn products_commute() {
  claim every a: Motor {
    every b: Motor { a.product(b) == b.product(a) }
  }
}

// Two motors are *reciprocal* if their product is zero. This says that `motor` is to all of these.
internal spec fn is_reciprocal(motor: Motor, parts: [Motor]) -> Bool {
  every part in parts { motor.product(part) == zero() }
}

// Whatever is reciprocal to the parts is so to the motor. proofs/spans.stet shows that this is the
// same as `is_combination`, and it's easier to reason with.
internal spec fn is_in_span(motor: Motor, parts: [Motor]) -> Bool {
  every other: Motor {
    if is_reciprocal(other, parts) { other.product(motor) == zero() }
  }
}

// Says that this is a sum of multiples of the parts.
pub spec fn Motor.is_combination(self, parts: [Motor]) -> Bool {
  opaque

  any amounts: Amounts {
    amounts.items.size == parts.size and self == weighted_sum(parts, amounts.items)
  }
}

pub spec data Amounts { items: List<Rational> }

// Each part times its amount, added up.
pub spec fn weighted_sum(parts: [Motor], amounts: [Rational]) -> Motor {
  require amounts.size == parts.size
  decreases parts.size

  if parts.is_empty() { return no_motor() }
  last = parts.size - 1
  weighted_sum(parts[..last], amounts[..last]).plus(parts[last].times(amounts[last]))
}

pub spec data Motors { items: List<Motor> }

pub spec fn total(parts: [Motor]) -> Motor {
  decreases parts.size

  if parts.is_empty() { return no_motor() }
  total(parts[..parts.size - 1]).plus(parts[parts.size - 1])
}
