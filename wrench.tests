import ./samples { Arrow, Number, SixParts }

test "a push on a door's handle turns the door about its hinge" {
  push = Wrench.of_force(Vector(0, 10, 0), at: Vector(2, 0, 0))
  at_hinge = push.shifted_to(Vector.zero())
  expect "{at_hinge}" == "force (0, 10, 0), moment (0, 0, 20) about (0, 0, 0)"
  expect at_hinge != push and at_hinge.is_same_load(push)
}

test "a force can slide along its line, but not off it" {
  push = Wrench.of_force(Vector(0, 10, 0), at: Vector(2, 0, 0))
  expect push.is_same_load(Wrench.of_force(Vector(0, 10, 0), at: Vector(2, 7, 0)))
  expect not push.is_same_load(Wrench.of_force(Vector(0, 10, 0), at: Vector(3, 0, 0)))
}

test "two hands on a steering wheel add up to a pure turn" {
  right = Wrench.of_force(Vector(0, 5, 0), at: Vector(1, 0, 0))
  left = Wrench.of_force(Vector(0, -5, 0), at: Vector(-1, 0, 0))
  expect right.add(left).at == right.at
  expect right.add(left).is_same_load(Wrench.of_turn(Vector(0, 0, 10)))
}

test "forces add up by the law of the lever" (pushes: List<(Arrow, Arrow)>, pivot: Arrow) {
  var total = Wrench.of_force(Vector.zero(), pivot.vector()), moment = Vector.zero()
  for (force, point) in pushes {
    total = total.add(Wrench.of_force(force.vector(), point.vector()))
    moment = moment.add(point.vector().sub(pivot.vector()).cross(force.vector()))
  }

  expect total.moment == moment
}

test "a shift doesn't depend on its route" (load: SixParts, via: Arrow, end: Arrow) {
  wrench = load.wrench()
  expect wrench.shifted_to(via.vector()).shifted_to(end.vector()) == wrench.shifted_to(end.vector())
  expect wrench.shifted_to(via.vector()).shifted_to(wrench.at) == wrench
}

test "sums and multiples behave as they do for numbers" (a: SixParts, b: SixParts, n: Number) {
  (first, second, factor) = (a.wrench(), b.wrench(), n.fraction())
  expect first.add(second).is_same_load(second.add(first))
  expect first.add(second).add(second.neg()) == first
  expect first.add(second).scale(factor) == first.scale(factor).add(second.scale(factor))
}

test "only the part of a push that swings a door does work" {
  swing = Twist.of_spin(Vector(0, 0, 3), at: Vector.zero())
  handle = Vector(2, 0, 1)
  expect Wrench.of_force(Vector(0, 10, 0), handle).power(swing) == Fraction(60)
  expect Wrench.of_force(Vector(0, -10, 0), handle).power(swing) == Fraction(-60)
  expect Wrench.of_force(Vector(7, 0, -9), handle).power(swing) == Fraction(0)
  expect Wrench.of_turn(Vector(1, 1, 5)).power(swing) == Fraction(15)
}

test "power is the same at every point" (load: SixParts, motion: SixParts, p: Arrow, q: Arrow) {
  (wrench, twist) = (load.wrench(), motion.twist())
  expect wrench.shifted_to(p.vector()).power(twist.shifted_to(q.vector())) == wrench.power(twist)
}
