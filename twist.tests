import ./samples { Arrow, Number, SixParts }

test "the top of a rolling wheel moves twice as fast as its hub" {
  rolling = Twist.of_spin(Vector(0, 3, 0), at: Vector.zero())
  expect "{rolling.shifted_to(Vector(0, 0, 1))}"
    == "spin (0, 3, 0), velocity (3, 0, 0) at (0, 0, 1)"
  expect rolling.shifted_to(Vector(0, 0, 2)).velocity == Vector(6, 0, 0)
}

test "rolling is a spin about the hub plus a slide" {
  about_hub = Twist.of_spin(Vector(0, 3, 0), at: Vector(0, 0, 1))
  rolling = Twist.of_spin(Vector(0, 3, 0), at: Vector.zero())
  expect about_hub.add(Twist.of_slide(Vector(3, 0, 0))).is_same_motion(rolling)
  expect not about_hub.is_same_motion(rolling)
}

test "two different spins about one point aren't the same motion" {
  at = Vector(0, 0, 1)
  other = each(Vector(0, 4, 0), Vector(0, -3, 0), Vector(3, 0, 0), Vector.zero())
  expect not Twist.of_spin(Vector(0, 3, 0), at).is_same_motion(Twist.of_spin(other, at))
}

test "adding any motion at all makes a different one" (motion: SixParts, extra: Arrow, p: Arrow) {
  twist = motion.twist()
  added = each(Twist.of_spin(extra.vector(), twist.at), Twist.of_slide(extra.vector()))
  sum = twist.add(added).shifted_to(p.vector())
  expect twist.is_same_motion(sum) == extra.vector().is_zero()
}

test "a spin is measured on its axis, and a slide at the origin" (size: Arrow, point: Arrow) {
  (vector, at, zero) = (size.vector(), point.vector(), Vector.zero())
  expect Twist.of_spin(vector, at) == Twist { at, spin: vector, velocity: zero }
  expect Twist.of_slide(vector) == Twist { at: zero, spin: zero, velocity: vector }
}

test "no two points of the body move closer or further apart" (
  motion: SixParts,
  p: Arrow,
  q: Arrow,
) {
  (here, there) = (motion.twist().shifted_to(p.vector()), motion.twist().shifted_to(q.vector()))
  expect here.velocity.sub(there.velocity).dot(here.at.sub(there.at)).is_zero()
  expect here.shifted_to(there.at) == there
}

test "velocities add and scale at every point" (a: SixParts, b: SixParts, n: Number, p: Arrow) {
  (first, second, point) = (a.twist(), b.twist(), p.vector())
  expected =
    first.shifted_to(point).velocity.scale(n.fraction()).sub(second.shifted_to(point).velocity)
  expect first.scale(n.fraction()).add(second.neg()).shifted_to(point).velocity == expected
}

test "each kind of motion is recognized from any point" (point: Arrow) {
  spin = Twist.of_spin(Vector(0, 0, 4), at: Vector(1, 2, 3))
  slide = Twist.of_slide(Vector(0, 0, -2))
  expect spin.add(spin.neg()).shifted_to(point.vector()).kind() == :still
  expect spin.shifted_to(point.vector()).kind() == :pure_spin
  expect slide.shifted_to(point.vector()).kind() == :pure_slide
  expect spin.add(slide).shifted_to(point.vector()).kind() == :screw
}

test "a rolling wheel turns about the line where it touches the road" {
  wheel = Twist { at: Vector(5, 0, 1), spin: Vector(0, 3, 0), velocity: Vector(3, 0, 0) }
  expect wheel.central_axis() is some(line)
    and "{line}" == "through (5, 0, 0) along (0, 3, 0), pitch 0"
}

test "a motion is a spin about its axis and a slide along it" (motion: SixParts) {
  twist = motion.twist()
  if twist.central_axis() is some(line) {
    slide = Twist.of_slide(line.direction.scale(line.pitch))
    expect Twist.of_spin(line.direction, line.point).add(slide).is_same_motion(twist)
    expect twist.kind() == if line.pitch.is_zero() { :pure_spin } else { :screw }
  } else {
    expect twist.spin.is_zero()
  }
}
