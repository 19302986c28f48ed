// Factors and multiples of whole numbers.
import big { Integer }
import ./gcd { gcd }
import ./proofs/divisors { greatest_divisor }

// This takes time in proportion to the product of the two lengths. So cancel before multiplying,
// while one of the two may still be short.
internal fn common_factor(x: Integer, y: Integer) -> Integer {
  claim result.value() == greatest_divisor(x.value(), y.value())
  claim divisors.divides(result.value(), x.value()) and divisors.divides(result.value(), y.value())
  claim if y.value() != 0 { result.value() > 0 }

  proof divisors.signs_are_ignored(x.value(), y.value())
  proof divisors.divides_both(x.value(), y.value())
  gcd(x.magnitude, y.magnitude).to_integer()
}

internal fn divide_exactly(number: Integer, factor: Integer) -> Integer {
  proved require factor.value() != 0 and divisors.divides(factor.value(), number.value())
  claim result.value() * factor.value() == number.value()

  if factor.to_int() == 1 { return number }
  division = number.div_rem_truncated(factor) else panic("a common divisor isn't zero")
  take division.quotient
}

// Returns the least common multiple.
internal fn common_multiple(x: Integer, y: Integer) -> Integer {
  proved require x.value() > 0 and y.value() > 0
  claim result.value() > 0
  claim divisors.divides(x.value(), result.value()) and divisors.divides(y.value(), result.value())

  if x == y { x } else { x.mul(divide_exactly(y, common_factor(x, y))) }
}
