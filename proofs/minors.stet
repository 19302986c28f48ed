// Two-by-two determinants of products, which compare two motions under two loads without dividing.
import ../motor { Motor, products_commute }
import ../rational { Rational, zero }
import ./algebra { raw_one, raw_zero, same_scalar, scalar }
import ./linear
import ./signs

pub spec fn minor(a: Motor, b: Motor, x: Motor, y: Motor) -> Rational {
  opaque

  a.product(x).times(b.product(y)).minus(a.product(y).times(b.product(x)))
}

// The mix of `x` and `y` whose product with `b` is zero.
pub spec fn blend(b: Motor, x: Motor, y: Motor) -> Motor {
  opaque

  x.times(b.product(y)).plus(y.times(b.product(x)).negated())
}

// How much of `part` has to be added to `other` to make its product with `screw` zero.
pub spec fn cancelling_share(part: Motor, other: Motor, screw: Motor) -> Rational {
  opaque

  if part.product(screw) == zero() { return zero() }
  other.product(screw).times(part.product(screw).inverse()).negated()
}

pub proof fn share_cancels_product(part: Motor, other: Motor, screw: Motor) {
  spec share = cancelling_share(part, other, screw)

  require part.product(screw).sign() > 0

  claim other.plus(part.times(share)).product(screw) == zero()
  claim share.sign() == -other.product(screw).sign()
  claim share.times(part.product(screw)) == other.product(screw).negated()

  signs.of_zero()
  linear.product_of_sum(other, part.times(share), screw)
  linear.product_of_multiple(part, share, screw)
  (o, p, k) = (
    scalar(other.product(screw)),
    scalar(part.product(screw)),
    scalar(part.product(screw).inverse()),
  )
  same_scalar(o.times(k).negated().times(p), o.times(k.times(p)).negated())
  same_scalar(o.times(raw_one()), o)
  same_scalar(p.times(scalar(share)), scalar(share).times(p))
  same_scalar(o.plus(o.negated()), raw_zero())
  signs.of_product(share, part.product(screw))
  signs.of_negated(other.product(screw))
}

// `x`, with as much of `y` as leaves its product with `b` zero, is a positive multiple of their
// blend.
pub proof fn cancelled_is_a_blend(a: Motor, b: Motor, x: Motor, y: Motor) {
  spec share = cancelling_share(y, x, b)
  spec cancelled = x.plus(y.times(share))

  require b.product(y).sign() > 0

  claim a.product(cancelled).sign() == minor(a, b, x, y).sign()

  products_commute()
  share_cancels_product(y, x, b)
  linear.product_of_sum(x, y.times(share), a)
  linear.product_of_multiple(y, share, a)
  (ax, ay, bx, b_y) =
    (scalar(a.product(x)), scalar(a.product(y)), scalar(b.product(x)), scalar(b.product(y)))
  k = scalar(share)
  same_scalar(ax.plus(ay.times(k)).times(b_y), ax.times(b_y).plus(ay.times(k.times(b_y))))
  same_scalar(ay.times(bx.negated()), ay.times(bx).negated())
  prove a.product(cancelled).times(b.product(y)) == minor(a, b, x, y)
  signs.of_product(a.product(cancelled), b.product(y))
}

pub proof fn product_of_blend(a: Motor, b: Motor, x: Motor, y: Motor) {
  claim a.product(blend(b, x, y)) == minor(a, b, x, y)
  claim blend(b, x, y).product(a) == minor(x, y, a, b)

  linear.product_of_sum(x.times(b.product(y)), y.times(b.product(x)).negated(), a)
  linear.product_of_reverse(y.times(b.product(x)), a)
  linear.product_of_multiple(x, b.product(y), a)
  linear.product_of_multiple(y, b.product(x), a)
  products_commute()
}

spec fn sign_of_term(a: Rational, b: Rational) -> Int {
  if b.sign() > 0 { a.sign() } else if b.sign() < 0 { -a.sign() } else { 0 }
}

// A minor's sign is known unless its two terms have the same one.
pub proof fn sign(a: Motor, b: Motor, x: Motor, y: Motor) {
  spec first = sign_of_term(a.product(x), b.product(y))
  spec second = sign_of_term(a.product(y), b.product(x))

  claim if first != second or first == 0 { minor(a, b, x, y).sign() == (first - second).sign() }

  (left, right) = (a.product(x).times(b.product(y)), a.product(y).times(b.product(x)))
  signs.of_product(a.product(x), b.product(y))
  signs.of_negated(right)
  signs.of_sum(left, right.negated())
}

pub proof fn swapped(a: Motor, b: Motor, x: Motor, y: Motor) {
  claim minor(a, b, y, x) == minor(b, a, x, y)
  claim minor(a, b, x, y).sign() == -minor(a, b, y, x).sign()

  left = scalar(a.product(x).times(b.product(y)))
  right = scalar(a.product(y).times(b.product(x)))
  same_scalar(left.minus(right), right.minus(left).negated())
  signs.of_negated(minor(a, b, y, x))
  (ax, ay) = (scalar(a.product(x)), scalar(a.product(y)))
  (bx, b_y) = (scalar(b.product(x)), scalar(b.product(y)))
  same_scalar(ax.times(b_y), b_y.times(ax))
  same_scalar(ay.times(bx), bx.times(ay))
}

pub proof fn repeated(b: Motor, x: Motor, y: Motor) {
  claim minor(b, b, x, y) == zero()

  (p, q) = (scalar(b.product(x)), scalar(b.product(y)))
  same_scalar(p.times(q).minus(q.times(p)), raw_zero())
}
