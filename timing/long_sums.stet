// Asks a body on 200 supports about sums of 5,000 loads, whose denominators have up to 28,000
// digits.
import twists { Body, Fraction, Placement, Support, Vector, Wrench }
import ../test/vectors { over }
import ./questions { Exam, Findings, ensure }

fn point(i: Int) -> Vector {
  (x, y, z) = (7919 * i * i % 20011, 6007 * i * i % 20021, 4001 * i * i % 20023)
  over(1000, x - 10_000, y - 10_000, z - 10_000)
}

// A force toward (30, 0, 0), which weakens with distance.
fn pull(k: Int) -> Wrench {
  at = point(k + 400)
  d = Vector(30, 0, 0).sub(at)
  Wrench.of_force(d.scale(Fraction(1).div(d.dot(d)) else panic("no point is that far out")), at)
}

// A force along the x axis of a part, each of which is placed at its own angle.
fn push(k: Int) -> Wrench {
  (top, bottom) = (k + 1, 10_007)
  (c, s) = (bottom * bottom - top * top, 2 * top * bottom)
  length = bottom * bottom + top * top
  (x, y) = (over(length, c, s, 0), over(length, -s, c, 0))
  placement = Placement(point(k + 400), x, y, Vector(0, 0, 1)) catch e { panic("{e}") }
  placement.place_load(Wrench.of_force(Vector(1, 0, 0), at: Vector.zero()))
}

fn sum_of(load: fn(Int) -> Wrench) -> Wrench {
  var total = Wrench.of_turn(Vector.zero())
  for k in 0..5000 { total = total.add(load(k)) }
  total
}

fn six_places(number: Fraction?) -> Text { number?.to_float()?.to_fixed(6) else "none" }

fn main() {
  exam = Exam.with_long_loads(Body(List.filled_by(200, i => {
    Support.one_way(point(i), point(i + 200).add(Vector(0, 0, 11)))
  })))

  weight = Wrench.of_force(Vector(0, 0, -1000), at: Vector.zero())
  (pulls, pushes) = (sum_of(k => pull(k)), sum_of(k => push(k)))
  (pulled, pushed) = (weight.add(pulls), weight.add(pushes))

  for (load, greatest, name) in [(pulled, "33.985220", "pulled"), (pushed, "1.613624", "pushed")] {
    Findings { is_determinate, shares } = exam.ask_about_load(load, name)
    ensure(not is_determinate, "the only reactions ({name})")
    ensure(shares.least.is_zero() and six_places(shares.greatest) == greatest, "shares ({name})")
  }

  exam.ask_for_escape(pulls, "the pulls alone")

  most = exam.ask_for_limit(weight, pulls, "the pulls")
  ensure(six_places(most) == "19.698150", "the pulls")
  ensure(exam.ask_for_limit(pulled, pulls, "more pulls") == most?.sub(Fraction(1)), "more pulls")

  nudge = Wrench.of_force(Vector(1, 0, 0), at: Vector.zero())
  ensure(six_places(exam.ask_for_limit(pulled, nudge, "a nudge")) == "3005.949703", "a nudge")
  ensure(six_places(exam.ask_for_limit(weight, pushes, "the pushes")) == "1.045454", "the pushes")

  // The two sums' denominators have little in common.
  ensure(exam.ask_for_limit(pulled, pushes, "both sums") is not none, "both sums")
}
