// Asks a body on 200 supports about sums of 5,000 loads, whose denominators have up to 28,000
// digits. Each answer has to be right, and to come within a second.
import twists { Body, Fraction, Placement, Support, Vector, Wrench }
import ../test/checks { cancels, ensure, timed }
import ../test/vectors { over }

fn point(i: Int) -> Vector {
  (x, y, z) = (7919 * i * i % 20011, 6007 * i * i % 20021, 4001 * i * i % 20023)
  over(1000, x - 10_000, y - 10_000, z - 10_000)
}

// A force toward (30, 0, 0), which weakens with distance.
fn pull(k: Int) -> Wrench {
  at = point(k + 400)
  d = Vector(30, 0, 0).sub(at)
  Wrench.of_force(d.scale(Fraction(1).div(d.dot(d)) else panic("no point is that far out")), at)
}

// A force along the x axis of a part, each of which is placed at its own angle.
fn push(k: Int) -> Wrench {
  (top, bottom) = (k + 1, 10_007)
  (c, s) = (bottom * bottom - top * top, 2 * top * bottom)
  length = bottom * bottom + top * top
  (x, y) = (over(length, c, s, 0), over(length, -s, c, 0))
  placement = Placement(point(k + 400), x, y, Vector(0, 0, 1)) catch e { panic("{e}") }
  placement.place_load(Wrench.of_force(Vector(1, 0, 0), at: Vector.zero()))
}

fn sum_of(load: fn(Int) -> Wrench) -> Wrench {
  var total = Wrench.of_turn(Vector.zero())
  for k in 0..5000 { total = total.add(load(k)) }
  total
}

fn six_places(number: Fraction) -> Text { (number.to_float() else panic("it's small")).to_fixed(6) }

fn ensure_held(body: Body, load: Wrench, greatest_share: Str, name: Str) {
  ensure(timed("holding {name}", () => body.holds(load)), "holding {name}")

  response = timed("the response to {name}", () => body.response(load))
  ensure(response is :indeterminate(reactions) and cancels(reactions, load), "reactions to {name}")

  range = timed("the shares of {name}", () => body.share_range(load, 0) catch e { panic("{e}") })
  ensure(range.least.is_zero(), "the least share of {name}")
  ensure(range.greatest is some(most) and six_places(most) == greatest_share, "shares of {name}")
}

// Returns the limit, once its motion has been checked.
fn limit(body: Body, standing: Wrench, extra: Wrench, name: Str) -> Fraction {
  :limited(multiple, motion) =
    timed("the limit of {name}", () => body.limit(standing, extra)) else panic("no limit of {name}")
  power = extra.power(motion)
  ensure(body.allows(motion) and power.compare(Fraction(0)) > 0, "the motion under {name}")
  ensure(standing.power(motion) == power.mul(multiple).neg(), "the power at the limit of {name}")
  multiple
}

fn main() {
  body = Body(List.filled_by(200, i => {
    Support.one_way(point(i), point(i + 200).add(Vector(0, 0, 11)))
  }))

  weight = Wrench.of_force(Vector(0, 0, -1000), at: Vector.zero())
  (pulls, pushes) = (sum_of(k => pull(k)), sum_of(k => push(k)))
  (pulled, pushed) = (weight.add(pulls), weight.add(pushes))

  ensure_held(body, pulled, "33.985220", "the weight and the pulls")
  ensure_held(body, pushed, "1.613624", "the weight and the pushes")

  :escape(motion) = timed("the pulls alone", () => body.response(pulls)) else panic("no escape")
  ensure(body.allows(motion) and pulls.power(motion).compare(Fraction(0)) > 0, "the pulls' escape")

  most = limit(body, weight, pulls, "the pulls")
  ensure(six_places(most) == "19.698150", "the limit of the pulls")
  ensure(limit(body, pulled, pulls, "more pulls") == most.sub(Fraction(1)), "more pulls")

  nudge = Wrench.of_force(Vector(1, 0, 0), at: Vector.zero())
  ensure(six_places(limit(body, pulled, nudge, "a nudge")) == "3005.949703", "a nudge")
  ensure(six_places(limit(body, weight, pushes, "the pushes")) == "1.045454", "the pushes")

  // The two sums' denominators have little in common.
  _ = limit(body, pulled, pushes, "the pushes after the pulls")
}
