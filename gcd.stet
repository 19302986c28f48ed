// The greatest common divisor, by Lehmer's method. `big` has one too, but it isn't proved, and
// every `==` in this package relies on the answer.
import big { Nat, limbs_value, place_value }
import ./proofs/divisors { greatest_divisor }

internal fn gcd(first: Nat, second: Nat) -> Nat {
  spec expected = greatest_divisor(first.value(), second.value())

  claim result.value() == expected
  claim terminates

  if word_gcd(first, second) is some(divisor) { return divisor }

  var x = copy first, y = copy second
  loop {
    invariant greatest_divisor(x.value(), y.value()) == expected
    decreases x.value() + y.value()

    proof divisors.order_is_ignored(x.value(), y.value())
    if x.compare(y) < 0 { swap(edit x, edit y) }

    if take leap(x, y) is some(smaller) {
      (x, y) = take smaller
    } else {
      division = x.div_rem(y) else return x
      proof divisors.steps_keep_divisor(x.value(), y.value(), 0, 1, 1, -division.quotient.value())
      x = replace(edit y, take division.remainder)
    }

    if word_gcd(x, y) is some(divisor) { return divisor }
  }
}

// Returns none if either number is too large for an Int.
fn word_gcd(first: Nat, second: Nat) -> Nat? {
  claim if result is some(divisor) {
    divisor.value() == greatest_divisor(first.value(), second.value())
  }

  (x, y) = (try Int.of(try first.to_u64()), try Int.of(try second.to_u64()))
  divisor = x.gcd(y)
  proof divisors.is_greatest(divisor, x, y)
  Nat.from_u64(u64(divisor))
}

// Takes several steps of Euclid's algorithm at once, where `x` is the larger number. Returns none
// if the leading bits don't say what those steps are.
fn leap(x: Nat, y: Nat) -> (Nat, Nat)? {
  claim if result is some((u, v)) {
    greatest_divisor(u.value(), v.value()) == greatest_divisor(x.value(), y.value())
      and u.value() + v.value() < x.value() + y.value()
  }

  shift = max(x.bit_length() - 63, 0)
  steps = try leading_steps(bits_from(x, shift), bits_from(y, shift))
  proof divisors.steps_keep_divisor(x.value(), y.value(), steps.a, steps.b, steps.c, steps.d)
  (u, v) = (try combination(steps.a, x, steps.b, y), try combination(steps.c, x, steps.d, y))
  if u.compare(x) < 0 and v.compare(y) < 0 { (u, v) } else { none }
}

// Returns the 64 bits that start at bit `shift`.
fn bits_from(number: Nat, shift: Size) -> u64 {
  (at, offset) = (shift / 64, shift % 64)
  (low, high) = (number.limbs.get(at) else 0, number.limbs.get(at + 1) else 0)
  if offset == 0 { low } else { (low >> offset) | (high <<% (64 - offset)) }
}

// Steps of Euclid's algorithm, which take (x, y) to (a x + b y, c x + d y).
type Steps { a: i32, b: i32, c: i32, d: i32 }
  // They can be undone in whole numbers, so even a wrong guess keeps the common divisors.
  claim @a * @d - @b * @c == 1 or @a * @d - @b * @c == -1

// Runs Euclid's algorithm on 63 leading bits until half of them are used up, since the bits that
// were left out would then begin to matter. Returns none if that isn't even one step.
fn leading_steps(x: u64, y: u64) -> Steps? {
  var high = x, low = y, steps = Steps { a: 1, b: 0, c: 0, d: 1 }
  while low >= 1 << 32 and high % low >= 1 << 32 {
    decreases low

    times = i128(high / low)
    (c, d) = (try i32.of(steps.a - times * steps.c), try i32.of(steps.b - times * steps.d))
    steps = Steps { a: steps.c, b: steps.d, c, d }
    (high, low) = (low, high % low)
  }

  if steps.b == 0 { none } else { steps }
}

// Returns a x + b y, in one pass. Returns none if that's negative, or if it or `y` has more limbs
// than `x`.
fn combination(a: i32, x: Nat, b: i32, y: Nat) -> Nat? {
  claim if result is some(sum) { sum.value() == a * x.value() + b * y.value() }

  if y.limbs.size > x.limbs.size { return none }

  var limbs = List<u64>(), carry: i128 = 0
  limbs.reserve(x.limbs.size)
  for at, limb in x.limbs {
    invariant limbs.size == at and -(1 << 33) <= carry <= 1 << 33
    invariant limbs_value(limbs) + place_value(2 * at) * carry
      == a * limbs_value(x.limbs[..at]) + b * limbs_value(y.limbs[..min(at, y.limbs.size)])

    total = i128(a) * i128(limb) + i128(b) * i128(y.limbs.get(at) else 0) + carry
    proof big.prefix_value_step(x.limbs, at)
    if at < y.limbs.size {
      proof big.prefix_value_step(y.limbs, at)
    }

    proof big.value_after_push(limbs, u64.wrap(total))
    proof big.limb_and_carry_value(at, u64.wrap(total), total >> 64, total)
    limbs.push(u64.wrap(total))
    carry = total >> 64
  }

  if carry == 0 { Nat.from_limbs(limbs) } else { none }
}
