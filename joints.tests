import ./samples { Arrow, Number }
import ./test/vectors { up }

test "each joint has the textbook's freedoms" (point: Arrow, direction: Arrow, pitch: Number) {
  (at, axis) = (point.vector(), direction.vector())
  expect fixed().count() == 0 and free().count() == 6
  expect ball(at).count() == 3 and rough_contact(at).count() == 3
  if axis.is_zero() { return }
  expect hinge(at, axis).count() == 1 and slider(axis).count() == 1
  expect screw(at, axis, pitch.fraction()).count() == 1
  expect cylinder(at, axis).count() == 2 and soft_contact(at, axis).count() == 2
  expect planar(axis).count() == 3 and smooth_contact(at, axis).count() == 5
}

test "each joint moves as its name says" (point: Arrow, direction: Arrow, pitch: Number) {
  (at, axis) = (point.vector(), direction.vector())
  expect ball(at).motions().all(motion => motion.shifted_to(at).velocity.is_zero())
  expect rough_contact(at).resists(Wrench.of_force(axis, at))
  if axis.is_zero() { return }
  (spin, slide) = (Twist.of_spin(axis, at), Twist.of_slide(axis))
  expect hinge(at, axis).allows(spin) and slider(axis).allows(slide)
  expect screw(at, axis, pitch.fraction()).allows(spin.add(slide.scale(pitch.fraction())))
  expect cylinder(at, axis).allows(spin) and cylinder(at, axis).allows(slide)
  for motion in planar(axis).motions() {
    expect motion.spin.cross(axis).is_zero() and motion.velocity.dot(axis).is_zero()
  }

  for motion in smooth_contact(at, axis).motions() {
    expect motion.shifted_to(at).velocity.dot(axis).is_zero()
  }

  for motion in soft_contact(at, axis).motions() {
    expect motion.shifted_to(at).velocity.is_zero() and motion.spin.dot(axis).is_zero()
  }
}

test "a zero direction is refused" {
  (at, zero) = (Vector(1, 2, 3), Vector.zero())
  expect hinge(at, zero) fails ZeroDirection {}
  expect slider(zero) fails ZeroDirection {}
  expect screw(at, zero, Fraction(1)) fails ZeroDirection {}
  expect cylinder(at, zero) fails ZeroDirection {}
  expect planar(zero) fails ZeroDirection {}
  expect smooth_contact(at, zero) fails ZeroDirection {}
  expect soft_contact(at, zero) fails ZeroDirection {}
  expect "{ZeroDirection {}}" == "an axis or a normal can't be the zero vector"
}

test "a door's two hinges have to line up exactly" {
  lower = hinge(Vector(0, 0, 0), up())
  expect Freedom.in_parallel([lower, hinge(Vector(0, 0, 2), up().neg())]) == lower
  hair = Vector { x: Fraction(1, Int.max_value()), y: Fraction(0), z: Fraction(2) }
  expect Freedom.in_parallel([lower, hinge(hair, up())]) == fixed()
}

test "two ball joints make a hinge, and three hinges through a point make a ball" {
  (near, far) = (Vector(1, 1, 1), Vector(2, 3, 4))
  expect Freedom.in_parallel([ball(near), ball(far)]) == hinge(near, far.sub(near))
  expect Freedom.in_series(axes().map(axis => hinge(near, axis))) == ball(near)
}

test "a rod between two ball joints has five freedoms at its end, and not six" {
  (near, far) = (Vector(1, 1, 1), Vector(2, 3, 4))
  expect Freedom.in_series([ball(near), ball(far)]) == smooth_contact(far, far.sub(near))
}

test "a flat arm loses a freedom when it's stretched straight" {
  (shoulder, wrist) = (hinge(Vector(0, 0, 0), up()), hinge(Vector(4, 0, 0), up()))
  expect Freedom.in_series([shoulder, hinge(Vector(2, 1, 0), up()), wrist]) == planar(up())
  expect Freedom.in_series([shoulder, hinge(Vector(2, 0, 0), up()), wrist]).count() == 2
}

test "a Sarrus linkage slides in a straight line, though it only has hinges" {
  (east, north) = (Vector(1, 0, 0), Vector(0, 1, 0))
  front = [Vector(0, 1, 0), Vector(0, 2, 1), Vector(0, 1, 2)].map(at => hinge(at, east))
  side = [Vector(1, 0, 0), Vector(2, 0, 1), Vector(1, 0, 2)].map(at => hinge(at, north))
  expect Freedom.in_parallel([Freedom.in_series(front), Freedom.in_series(side)]) == slider(up())
}

test "three, two and one contacts locate a block, each taking one freedom" {
  contacts = [
    smooth_contact(Vector(1, 1, 0), up()),
    smooth_contact(Vector(3, 1, 0), up()),
    smooth_contact(Vector(2, 3, 0), up()),
    smooth_contact(Vector(1, 0, 1), Vector(0, 1, 0)),
    smooth_contact(Vector(3, 0, 1), Vector(0, 1, 0)),
    smooth_contact(Vector(0, 2, 1), Vector(1, 0, 0)),
  ]

  for n in 0..=6 { expect Freedom.in_parallel(contacts[..n]).count() == 6 - n }
  expect Freedom.in_parallel(contacts[..3]) == planar(up())
  expect Freedom.in_parallel(contacts[..5]) == slider(Vector(1, 0, 0))
}

test "no number of smooth contacts stops a sphere from spinning" (normals: List<Arrow>) {
  center = Vector(1, 2, 3)
  directions =
    normals.map(normal => normal.vector()).filter(normal => not normal.is_zero()) + axes()
  contacts = directions.map(normal => smooth_contact(center.add(normal), normal))
  expect Freedom.in_parallel(contacts) == ball(center)
}

test "hundreds of contacts with huge coordinates still leave a shaft its two freedoms" {
  center = Vector(Int.max_value(), Int.min_value(), 1).scale(Fraction(1, Int.max_value() - 1))
  axis = Vector(3, Int.max_value(), -7)
  contacts = List.filled_by(300, i => {
    normal = axis.cross(Vector(i * i, 1, -i)).scale(Fraction(1, i + 1))
    smooth_contact(center.add(axis.scale(Fraction(i % 17, 13))).add(normal), normal)
  })

  expect Freedom.in_parallel(contacts) == cylinder(center, axis)
}
