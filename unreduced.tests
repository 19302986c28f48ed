// Each operation is compared with the same one on wrenches and twists.
import ./samples { Arrow, SixParts }

fn SixParts.load(self) -> Unreduced { Unreduced.of_load(@wrench()) }
fn SixParts.motion(self) -> Unreduced { Unreduced.of_motion(@twist()) }

test "the denominator is the least that the six numbers share" {
  direction = Vector { x: Fraction(1, 4), y: Fraction(-5, 6), z: Fraction(0) }
  moment = Vector { x: Fraction(7), y: Fraction(3, 10), z: Fraction(1, 15) }
  expect Unreduced(Screw { direction, moment }).denominator.to_int() == 60
  expect Unreduced.zero().denominator.to_int() == 1
}

test "numerators over one denominator each cancel as they would alone" (tops: [i8], bottom: u8) {
  if bottom == 0 { return }
  scale = Integer.from_int(3).pow(each(0, 100))
  expect fractions_over(tops.map(top => scale.mul_int(top)), scale.mul_int(bottom))
    == tops.map(top => Fraction(top, bottom))
}

test "a screw and its reverse come back as they were" (direction: Arrow, moment: Arrow) {
  screw = Screw { direction: direction.vector(), moment: moment.vector() }
  expect Unreduced(screw).reduced() == screw
  expect Unreduced(screw).neg().reduced()
    == Screw { direction: screw.direction.neg(), moment: screw.moment.neg() }
}

test "a load or a motion is measured anywhere as shifting does it" (parts: SixParts, to: Arrow) {
  at = each(to.vector(), Vector.zero())
  expect parts.load().load_at(at) == parts.wrench().shifted_to(at)
  expect parts.motion().motion_at(at) == parts.twist().shifted_to(at)
}

test "a sum is the loads' sum, and may be zero" (parts: SixParts, more: SixParts) {
  other = each(more.wrench(), parts.wrench().neg())
  (sum, expected) = (parts.load().add(Unreduced.of_load(other)), parts.wrench().add(other))
  expect sum.load_at(expected.at) == expected and sum.is_zero() == (expected.kind() == :nothing)
}

test "a product is the power" (a: SixParts, x: SixParts) {
  expected = a.wrench().power(x.twist())
  expect a.load().product(x.motion()) == expected
  expect a.load().product_sign(x.motion()) == expected.sign()
}

test "scaled products are in the same order as powers" (a: SixParts, b: SixParts, x: SixParts) {
  expect a.load().scaled_product(x.motion()).compare(b.load().scaled_product(x.motion()))
    == a.wrench().power(x.twist()).compare(b.wrench().power(x.twist()))
}

test "just enough of one load cancels another's power" (a: SixParts, b: SixParts, x: SixParts) {
  part = if a.wrench().power(x.twist()).sign() < 0 { a.wrench().neg() } else { a.wrench() }
  share = b.wrench().power(x.twist()).div(part.power(x.twist())) else return
  expect Unreduced.of_load(part).cancelling(b.load(), x.motion()).load_at(part.at)
    == part.scale(share.neg())
}

test "a minor has the sign of the powers'" (p: SixParts, q: SixParts, r: SixParts, s: SixParts) {
  (a, b) = (p.wrench(), each(q.wrench(), p.wrench().scale(Fraction(2, 3))))
  (x, y) = (r.twist(), s.twist())
  expect minor_sign(p.load(), Unreduced.of_load(b), r.motion(), s.motion())
    == a.power(x).mul(b.power(y)).compare(a.power(y).mul(b.power(x)))
}
