// Common divisors of whole numbers.

// The greatest common divisor, by Euclid's algorithm.
pub spec fn greatest_divisor(a: Int, b: Int) -> Int {
  opaque

  decreases max(b, -b)
  claim result >= 0

  if b == 0 { return max(a, -a) }
  size = max(b, -b)
  greatest_divisor(size, a - a.floor_div(size) * size)
}

pub spec fn divides(divisor: Int, number: Int) -> Bool {
  opaque

  if divisor == 0 { number == 0 } else { number % divisor == 0 }
}

// How many times the divisor goes into the number.
spec fn share(number: Int, divisor: Int) -> Int {
  opaque

  require divides(divisor, number)
  claim result * divisor == number

  if divisor == 0 { 0 } else { number / divisor }
}

proof fn divides_multiple(divisor: Int, times: Int) { claim divides(divisor, times * divisor) }

pub proof fn divides_in_turn(x: Int, y: Int, z: Int) {
  claim if divides(x, y) and divides(y, z) { divides(x, z) }
}

pub proof fn divisors_of_a_product(x: Int, y: Int) {
  claim divides(y, x * y)
  claim every divisor: Int {
    if divides(divisor, x) { divides(divisor, x * y) }
  }
}

proof fn divides_combination(divisor: Int, x: Int, y: Int, a: Int, b: Int) {
  require divides(divisor, x), divides(divisor, y)
  claim divides(divisor, a * x + b * y)
}

// The common divisors are just the divisors of the greatest.
proof fn common_divisors(divisor: Int, x: Int, y: Int) {
  decreases max(y, -y)
  claim (divides(divisor, x) and divides(divisor, y)) == divides(divisor, greatest_divisor(x, y))

  if y == 0 { return }
  size = max(y, -y)
  whole = x.floor_div(size)
  rest = x - whole * size
  common_divisors(divisor, size, rest)
  if divides(divisor, size) and divides(divisor, x) {
    divides_combination(divisor, x, size, 1, -whole)
  }

  // The other way round, what divides the remainder and `size` divides x.
  if divides(divisor, size) and divides(divisor, rest) {
    divides_combination(divisor, rest, size, 1, whole)
  }
}

pub proof fn divides_both(x: Int, y: Int) {
  claim if y != 0 { greatest_divisor(x, y) > 0 }
  claim divides(greatest_divisor(x, y), x) and divides(greatest_divisor(x, y), y)

  common_divisors(greatest_divisor(x, y), x, y)
}

proof fn divides_combinations(x: Int, y: Int, a: Int, b: Int, c: Int, d: Int) {
  claim divides(greatest_divisor(x, y), greatest_divisor(a * x + b * y, c * x + d * y))

  divisor = greatest_divisor(x, y)
  divides_both(x, y)
  divides_combination(divisor, x, y, a, b)
  divides_combination(divisor, x, y, c, d)
  common_divisors(divisor, a * x + b * y, c * x + d * y)
}

pub proof fn steps_keep_divisor(x: Int, y: Int, a: Int, b: Int, c: Int, d: Int) {
  require a * d - b * c == 1 or a * d - b * c == -1
  claim greatest_divisor(a * x + b * y, c * x + d * y) == greatest_divisor(x, y)

  (u, v, sign) = (a * x + b * y, c * x + d * y, a * d - b * c)
  divides_combinations(x, y, a, b, c, d)

  // These are the steps that undo them.
  divides_combinations(u, v, sign * d, -sign * b, -sign * c, sign * a)
  prove sign * d * u + -sign * b * v == x
  prove -sign * c * u + sign * a * v == y
}

pub proof fn order_is_ignored(x: Int, y: Int) {
  claim greatest_divisor(y, x) == greatest_divisor(x, y)

  steps_keep_divisor(x, y, 0, 1, 1, 0)
}

// What `Int.gcd` claims of its result is enough.
pub proof fn is_greatest(divisor: Int, x: Int, y: Int) {
  spec greatest = greatest_divisor(x, y)

  claim greatest <= max(max(x, -x), max(y, -y))
  claim if greatest > 0 { x % greatest == 0 and y % greatest == 0 } else { x == 0 and y == 0 }
  claim if divisor > 0
      and greatest > 0
      and x % divisor == 0
      and y % divisor == 0
      and divisor % greatest == 0 {
    divisor == greatest
  }

  divides_both(x, y)
  common_divisors(divisor, x, y)
}

pub proof fn signs_are_ignored(x: Int, y: Int) {
  claim greatest_divisor(-x, y) == greatest_divisor(x, y)
  claim greatest_divisor(x, -y) == greatest_divisor(x, y)
  claim greatest_divisor(-x, -y) == greatest_divisor(x, y)

  steps_keep_divisor(x, y, -1, 0, 0, 1)
}

// What `x` has in common with `y` is part of what any multiple of it does.
pub proof fn only_the_shared_cancels(x: Int, multiple: Int, y: Int) {
  spec shared = greatest_divisor(multiple, y)

  require divides(x, multiple), y != 0

  claim greatest_divisor(x, shared) == greatest_divisor(x, y)

  (part, whole) = (greatest_divisor(x, shared), greatest_divisor(x, y))
  divides_both(multiple, y)
  divides_both(x, shared)
  divides_both(x, y)

  // Each of the two divides the other.
  divides_in_turn(part, shared, y)
  common_divisors(part, x, y)
  divides_in_turn(whole, x, multiple)
  common_divisors(whole, multiple, y)
  common_divisors(whole, x, shared)
}

// Once the greatest divisor has been cancelled, there's no other.
pub proof fn nothing_is_left(x: Int, y: Int, factor: Int) {
  require factor != 0, greatest_divisor(x * factor, y * factor) == max(factor, -factor)
  claim greatest_divisor(x, y) == 1

  (divisor, size) = (greatest_divisor(x, y), max(factor, -factor))
  divides_both(x, y)
  divides_multiple(divisor * factor, share(x, divisor))
  divides_multiple(divisor * factor, share(y, divisor))
  common_divisors(divisor * factor, x * factor, y * factor)
  prove share(size, divisor * factor) * divisor * factor == size
}

// Bézout's identity: the greatest divisor is a sum of multiples of the two numbers.
spec fn multipliers(x: Int, y: Int) -> (Int, Int) {
  opaque

  decreases max(y, -y)
  claim result.0 * x + result.1 * y == greatest_divisor(x, y)

  if y == 0 {
    return (if x < 0 { -1 } else { 1 }, 0)
  }

  size = max(y, -y)
  whole = x.floor_div(size)
  (a, b) = multipliers(size, x - whole * size)
  (b, if y < 0 { b * whole - a } else { a - b * whole })
}

// Two numbers are *coprime* if their greatest divisor is 1.
proof fn are_coprime(x: Int, y: Int, a: Int, b: Int) {
  require a * x + b * y == 1
  claim greatest_divisor(x, y) == 1

  divides_both(x, y)
  divides_combination(greatest_divisor(x, y), x, y, a, b)
}

pub proof fn parts_are_coprime(x: Int, y: Int, x_part: Int, y_part: Int) {
  require greatest_divisor(x, y) == 1, divides(x_part, x), divides(y_part, y)
  claim greatest_divisor(x_part, y_part) == 1

  (a, b) = multipliers(x, y)
  are_coprime(x_part, y_part, a * share(x, x_part), b * share(y, y_part))
}

proof fn product_is_coprime(x: Int, y: Int, z: Int) {
  require greatest_divisor(x, y) == 1, greatest_divisor(x, z) == 1
  claim greatest_divisor(x, y * z) == 1

  ((a, b), (c, d)) = (multipliers(x, y), multipliers(x, z))
  are_coprime(x, y * z, a + b * y * c, b * d)
}

pub proof fn products_are_coprime(w: Int, x: Int, y: Int, z: Int) {
  require greatest_divisor(w, y) == 1, greatest_divisor(w, z) == 1
  require greatest_divisor(x, y) == 1, greatest_divisor(x, z) == 1
  claim greatest_divisor(w * x, y * z) == 1

  // Each of w and x is coprime to y z, and so their product is.
  product_is_coprime(w, y, z)
  product_is_coprime(x, y, z)
  order_is_ignored(w, y * z)
  order_is_ignored(x, y * z)
  product_is_coprime(y * z, w, x)
  order_is_ignored(y * z, w * x)
}

// In x / (left common) + y / (right common), the numerator is coprime to `left`.
proof fn sum_is_coprime_to_one(x: Int, y: Int, left: Int, right: Int, common: Int, top: Int) {
  require greatest_divisor(x, left * common) == 1, greatest_divisor(left, right) == 1
  require divides(top, x * right + y * left)
  claim greatest_divisor(top, left) == 1

  ((a, b), (c, d)) = (multipliers(x, left * common), multipliers(left, right))
  times = share(x * right + y * left, top)
  are_coprime(top, left, a * d * times, b * common + a * x * c - a * d * y)
}

// So once it's been cancelled with `common`, leaving top / bottom, nothing else can cancel.
pub proof fn sum_is_coprime(
  x: Int,
  y: Int,
  left: Int,
  right: Int,
  common: Int,
  top: Int,
  bottom: Int,
) {
  require greatest_divisor(x, left * common) == 1, greatest_divisor(y, right * common) == 1
  require greatest_divisor(left, right) == 1, greatest_divisor(top, bottom) == 1
  require divides(top, x * right + y * left)
  claim greatest_divisor(top, bottom * left * right) == 1

  order_is_ignored(left, right)
  sum_is_coprime_to_one(x, y, left, right, common, top)
  sum_is_coprime_to_one(y, x, right, left, common, top)

  // The denominator is built up one factor at a time.
  product_is_coprime(top, bottom, left)
  product_is_coprime(top, bottom * left, right)
}
