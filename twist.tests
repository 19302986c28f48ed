import ./samples { Arrow, Number, SixParts }

test "the top of a rolling wheel moves twice as fast as its hub" {
  rolling = Twist.of_spin(Vector(0, 3, 0), at: Vector.zero())
  expect "{rolling.shifted_to(Vector(0, 0, 1))}"
    == "spin (0, 3, 0), velocity (3, 0, 0) at (0, 0, 1)"
  expect rolling.shifted_to(Vector(0, 0, 2)).velocity == Vector(6, 0, 0)
}

test "rolling is a spin about the hub plus a slide" {
  about_hub = Twist.of_spin(Vector(0, 3, 0), at: Vector(0, 0, 1))
  rolling = Twist.of_spin(Vector(0, 3, 0), at: Vector.zero())
  expect about_hub.add(Twist.of_slide(Vector(3, 0, 0))).is_same_motion(rolling)
  expect not about_hub.is_same_motion(rolling)
}

test "no two points of the body move closer or further apart" (
  motion: SixParts,
  p: Arrow,
  q: Arrow,
) {
  (here, there) = (motion.twist().shifted_to(p.vector()), motion.twist().shifted_to(q.vector()))
  expect here.velocity.sub(there.velocity).dot(here.at.sub(there.at)).is_zero()
  expect here.shifted_to(there.at) == there
}

test "velocities add and scale at every point" (a: SixParts, b: SixParts, n: Number, p: Arrow) {
  (first, second, point) = (a.twist(), b.twist(), p.vector())
  expected =
    first.shifted_to(point).velocity.scale(n.fraction()).sub(second.shifted_to(point).velocity)
  expect first.scale(n.fraction()).add(second.neg()).shifted_to(point).velocity == expected
}
