// Each operation is compared with the same one on Fractions.
import ./samples { SixParts }

fn SixParts.screw(self) -> Screw {
  Screw { direction: @direction.vector(), moment: @moment.vector() }
}

test "the denominator is the least that the six numbers share" {
  direction = Vector { x: Fraction(1, 4), y: Fraction(-5, 6), z: Fraction(0) }
  moment = Vector { x: Fraction(7), y: Fraction(3, 10), z: Fraction(1, 15) }
  expect Unreduced(Screw { direction, moment }).denominator.to_int() == 60
  expect Unreduced(Screw.zero()).denominator.to_int() == 1
}

test "a screw and its reverse come back as they were" (parts: SixParts) {
  expect Unreduced(parts.screw()).reduced() == parts.screw()
  expect Unreduced(parts.screw()).neg().reduced() == parts.screw().neg()
}

test "a product and its sign are the fractions'" (a: SixParts, b: SixParts) {
  expected = a.screw().product(b.screw())
  expect Unreduced(a.screw()).product(Unreduced(b.screw())) == expected
  expect Unreduced(a.screw()).product_sign(Unreduced(b.screw())) == expected.sign()
}

test "scaled products are in the same order as products" (a: SixParts, b: SixParts, c: SixParts) {
  other = Unreduced(c.screw())
  (left, right) = (Unreduced(a.screw()), Unreduced(b.screw()))
  expect left.scaled_product(other).compare(right.scaled_product(other))
    == left.product(other).compare(right.product(other))
}

test "eliminating takes away just a multiple of the pivot" (a: SixParts, b: SixParts, c: SixParts) {
  (row, screw) = (a.screw(), c.screw())
  pivot = if b.screw().product(screw).sign() < 0 { b.screw().neg() } else { b.screw() }
  share = row.product(screw).div(pivot.product(screw)) else return
  expect Unreduced(row).eliminated(Unreduced(pivot), Unreduced(screw)).reduced()
    == row.add(pivot.scale(share.neg()))
}

test "a minor's sign is the fractions'" (p: SixParts, q: SixParts, r: SixParts, s: SixParts) {
  (a, b, x, y) = (p.screw(), each(q.screw(), p.screw().scale(Fraction(2, 3))), r.screw(), s.screw())
  expect minor_sign(Unreduced(a), Unreduced(b), Unreduced(x), Unreduced(y))
    == a.product(x).mul(b.product(y)).compare(a.product(y).mul(b.product(x)))
}
