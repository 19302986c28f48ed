import big { Nat }
import random

type Denominator = i16 where it != 0

test "a fraction is kept in lowest terms, with its sign on top" {
  expect "{Fraction(6, 8)}" == "3/4"
  expect "{Fraction(6, -8)}" == "-3/4"
  expect "{Fraction(-6, -3)}" == "2"
  expect "{Fraction(0, -5)}" == "0"
}

test "equal values are equal fractions" (top: i16, bottom: Denominator, factor: Denominator) {
  expect Fraction(Int(top) * factor, Int(bottom) * factor) == Fraction(top, bottom)
}

test "arithmetic follows the school rules" (a: i16, b: Denominator, c: i16, d: Denominator) {
  left = Fraction(a, b)
  right = Fraction(c, d)
  expect left.add(right) == Fraction(Int(a) * d + Int(c) * b, Int(b) * d)
  expect left.sub(right) == Fraction(Int(a) * d - Int(c) * b, Int(b) * d)
  expect left.mul(right) == Fraction(Int(a) * c, Int(b) * d)
  expect left.div(right) == if c == 0 { none } else { some(Fraction(Int(a) * d, Int(b) * c)) }
  expect left.compare(right) == left.sub(right).numerator.sign()
  expect left.is_zero() == (a == 0)
}

test "nothing overflows or rounds" {
  expect "{Fraction(Int.min_value(), -1)}" == "9223372036854775808"
  expect Fraction(1, 10).add(Fraction(2, 10)) == Fraction(3, 10)

  tiny = Fraction(1, Int.max_value())
  expect "{tiny.mul(tiny)}" == "1/85070591730234615847396907784232501249"
  expect Fraction(1).add(tiny.mul(tiny)).sub(Fraction(1)).div(tiny) == tiny
}

// An odd number over a power of two, with more than a million digits in each.
fn long_fraction() -> Fraction {
  var rng = random.new(1)
  limbs = List.filled_by(60_000, _ => u64(rng.below(Int.max_value())) | 1)
  Fraction {
    numerator: Nat.from_limbs(limbs).to_integer(),
    denominator: Integer.from_int(1).shl(64 * limbs.size),
  }
}

// A running total meets one short number after another. A few passes over these digits take
// milliseconds, while a step that takes time in proportion to their square outlasts the test.
test "every operation on a long fraction and a short one is quick" (top: Int, bottom: Denominator) {
  (long, short) = (long_fraction(), Fraction(top, bottom))
  expect short.add(long).sub(short) == long
  expect short.sub(long).neg().add(short) == long
  expect long.add(short).compare(Fraction(0)) == long.compare(short.neg())
  if short.is_zero() { return }
  expect short.mul(long).div(short) == long
  expect short.div(long) is some(share) and short.div(share) == long
}

fn power_of_ten(exponent: Size) -> Fraction {
  Fraction { numerator: Integer.from_int(10).pow(exponent), denominator: Integer.from_int(1) }
}

// A float has about 16 digits, and no number beyond 10^309 or nearer to zero than 10^-324.
test "fractions compare exactly where floats couldn't" (top: i16, bottom: Denominator) {
  hair = Fraction(1).div(power_of_ten(each(30, 400))) else panic("a power of ten isn't zero")
  lower = Fraction(top, bottom).mul(each(Fraction(1), hair, power_of_ten(400)))
  higher = lower.add(hair)
  expect lower.compare(higher) == -1 and higher.compare(lower) == 1
  expect higher.compare(higher) == 0 and higher != lower
}

test "one is less than one and a hair" {
  expect Fraction.parse("1.000000000000000000000000000001") is some(more)
    and Fraction(1).compare(more) == -1
}

test "a zero denominator is refused" {
  expect Fraction.of_integers(Integer.from_int(1), Integer.from_int(0)) is none
  expect Fraction(0).div(Fraction(0)) is none
}

test "a fraction converts to the nearest float" {
  expect Fraction(-3, 4).to_float() == -0.75
  huge = Fraction.of_integers(Integer.from_int(10).pow(400), Integer.from_int(3))
  expect huge is some(fraction) and fraction.to_float() is none
}

// The exact value of a float that isn't negative. Infinity's bits give 2^1024.
fn value_of_float(bits: u64) -> Fraction {
  (exponent, digits) = (Int(bits >> 52), Int(bits & ((1 << 52) - 1)))
  if exponent == 0 { return Fraction(digits).mul(power_of_two(-1074)) }
  Fraction(digits + (1 << 52)).mul(power_of_two(exponent - 1075))
}

fn power_of_two(exponent: Int) -> Fraction {
  one = Integer.from_int(1)
  Fraction { numerator: one.shl(max(exponent, 0)), denominator: one.shl(max(-exponent, 0)) }
}

type FiniteBits = u64 where it < 0x7ff0_0000_0000_0000

test "a fraction rounds once, to the nearer float, or to the even one in a tie" (
  drawn: FiniteBits,
) {
  // These are zero, the last float below the normal ones, and the largest.
  bits: u64 = each(drawn, 0, 0x000f_ffff_ffff_ffff, 0x7fef_ffff_ffff_ffff)
  (low, high) = (value_of_float(bits), value_of_float(bits + 1))
  tie = low.add(high).mul(Fraction(1, 2))
  hair = high.sub(low).mul(Fraction(1, Int.max_value()))
  cases = [(low, bits), (tie.sub(hair), bits), (tie, bits + bits % 2), (tie.add(hair), bits + 1)]
  for (fraction, nearest) in cases {
    float = F64.from_bits(nearest)
    expected = if float.is_finite() { some(float) } else { none }
    expect fraction.to_float() == expected and fraction.neg().to_float() == expected.map(x => -x)
  }
}

test "a fraction converts even if neither of its parts would" {
  huge = power_of_ten(400)
  expect huge.add(Fraction(1)).div(huge.mul(Fraction(-3)))?.to_float() == -1.0 / 3.0
}

test "whole numbers, fractions and decimals are read exactly" {
  expect Fraction.parse("+7") == Fraction(7)
  expect Fraction.parse("-6/8") == Fraction(-3, 4)
  expect Fraction.parse("0.1") == Fraction(1, 10)
  expect Fraction.parse("-0.125") == Fraction(-1, 8)
  expect Fraction.parse("-.5") == Fraction(-1, 2)
  expect Fraction.parse("-0") == Fraction(0)
}

test "a plus sign and leading zeros are taken, but no spelling of a zero denominator is" {
  expect Fraction.parse(each("+.5", "007/014")) == Fraction(1, 2)
  expect Fraction.parse("-0/5") == Fraction(0)
  expect Fraction.parse(each("0/0", "1/00")) is none
}

test "every digit of a long decimal counts" (whole: Int, places: u32) {
  text = "{whole}.{"0".repeat(390)}{Int(places).zero_pad(10)}"
  rest = Fraction(if whole < 0 { -Int(places) } else { Int(places) })
  scale = power_of_ten(400)
  expect Fraction.parse(text)?.mul(scale) == Fraction(whole).mul(scale).add(rest)
}

test "other text is refused" {
  text = each(
    "",
    "-",
    ".",
    "1.",
    ".-5",
    "1.2.3",
    "1/0",
    "1/",
    "/2",
    "1/-2",
    "1/2/3",
    "0.5/2",
    " 1",
    "1e3",
    "1 ",
    "+-1",
    "1/+2",
    "1.+5",
    "1/2.5",
    "1_000",
  )
  expect Fraction.parse(text) is none
}

test "a printed fraction reads back" (top: Int, bottom: Denominator) {
  expect Fraction.parse("{Fraction(top, bottom)}") == Fraction(top, bottom)
}

test "a fraction may have any number of digits" {
  digits = "7".repeat(6000)
  text = each("1/{digits}", "-{digits}/2", digits)
  expect Fraction.parse(text) is some(fraction) and "{fraction}" == text
}
