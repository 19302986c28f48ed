// The answer is proved. These tests compare it with another gcd, in case the claim is wrong.

fn agrees_with_big(x: Nat, y: Nat) -> Bool { gcd(x, y) == x.gcd(y) and gcd(y, x) == x.gcd(y) }

test "numbers with and without a common factor" (a: [u64], b: [u64], common: [u64]) {
  (x, y, factor) = (Nat.from_limbs(a), Nat.from_limbs(b), Nat.from_limbs(common))
  expect agrees_with_big(x, y)
  expect agrees_with_big(x.mul(factor), y.mul(factor))
}

test "numbers on each side of a word's limits" {
  one = Nat.from_u64(1)
  powers = [0, 30, 31, 32, 33, 62, 63, 64, 65, 94, 95, 96, 126, 127, 128, 200].map(n => one.shl(n))
  below = powers.filter_map(power => power.checked_sub(one))
  numbers = below + powers + powers.map(power => power.add(one))
  for at, x in numbers {
    for y in numbers[at..] { expect agrees_with_big(x, y) }
  }
}

test "neighboring Fibonacci numbers, which take the most steps" {
  var x = Nat.zero(), y = Nat.from_u64(1)
  for _ in 0..600 {
    (x, y) = (y, x.add(y))
    expect gcd(x, y) == Nat.from_u64(1)
  }
}

test "numbers of thousands of digits" {
  common = Nat.from_u64(7).pow(2000)
  (x, y) = (Nat.from_u64(3).pow(9001), Nat.from_u64(5).pow(each(1, 6000, 9000)))
  expect gcd(x.mul(common), y.mul(common)) == common
}

// Otherwise the answer would still be right, but many times slower.
test "a leap takes off about half a word" {
  (x, y) = (Nat.from_u64(5).pow(1000), Nat.from_u64(3).pow(1464))
  expect leap(x, y) is some((u, v)) and v.compare(u) < 0 and u.bit_length() < x.bit_length() - 24
}
