import ./samples { Arrow, Number, SixParts }

test "a push on a door's handle turns the door about its hinge" {
  push = Wrench.of_force(Vector(0, 10, 0), at: Vector(2, 0, 0))
  at_hinge = push.shifted_to(Vector.zero())
  expect "{at_hinge}" == "force (0, 10, 0), moment (0, 0, 20) about (0, 0, 0)"
  expect at_hinge != push and at_hinge.is_same_load(push)
}

test "a force can slide along its line, but not off it" {
  push = Wrench.of_force(Vector(0, 10, 0), at: Vector(2, 0, 0))
  expect push.is_same_load(Wrench.of_force(Vector(0, 10, 0), at: Vector(2, 7, 0)))
  expect not push.is_same_load(Wrench.of_force(Vector(0, 10, 0), at: Vector(3, 0, 0)))
}

test "two different forces through one point aren't the same load" {
  at = Vector(2, 0, 0)
  other = each(Vector(0, 11, 0), Vector(0, -10, 0), Vector(10, 0, 0), Vector.zero())
  expect not Wrench.of_force(Vector(0, 10, 0), at).is_same_load(Wrench.of_force(other, at))
}

test "adding any load at all makes a different one" (load: SixParts, extra: Arrow, point: Arrow) {
  wrench = load.wrench()
  added = each(Wrench.of_force(extra.vector(), wrench.at), Wrench.of_turn(extra.vector()))
  sum = wrench.add(added).shifted_to(point.vector())
  expect wrench.is_same_load(sum) == extra.vector().is_zero()
}

test "a force is measured where it acts, and a turn at the origin" (size: Arrow, point: Arrow) {
  (vector, at, zero) = (size.vector(), point.vector(), Vector.zero())
  expect Wrench.of_force(vector, at) == Wrench { at, force: vector, moment: zero }
  expect Wrench.of_turn(vector) == Wrench { at: zero, force: zero, moment: vector }
}

test "two hands on a steering wheel add up to a pure turn" {
  right = Wrench.of_force(Vector(0, 5, 0), at: Vector(1, 0, 0))
  left = Wrench.of_force(Vector(0, -5, 0), at: Vector(-1, 0, 0))
  expect right.add(left).at == right.at
  expect right.add(left).is_same_load(Wrench.of_turn(Vector(0, 0, 10)))
}

test "forces add up by the law of the lever" (pushes: List<(Arrow, Arrow)>, pivot: Arrow) {
  var total = Wrench.of_force(Vector.zero(), pivot.vector()), moment = Vector.zero()
  for (force, point) in pushes {
    total = total.add(Wrench.of_force(force.vector(), point.vector()))
    moment = moment.add(point.vector().sub(pivot.vector()).cross(force.vector()))
  }

  expect total.moment == moment
}

// The total grows to some 20,000 digits. The test would run out of time if each sum took time in
// proportion to the square of that.
test "thousands of loads add up, though their denominators all differ" {
  pushes = List.filled_by(2000, i => {
    force = Vector(0, 1, 0).scale(Fraction(1, 1_000_000_000_000 + i))
    Wrench.of_force(force, at: Vector(i, 0, 0))
  })

  var total = Wrench.of_turn(Vector.zero())
  for push in pushes { total = total.add(push) }
  expect total.force.y.denominator.magnitude.bit_length() > 60_000
  for push in pushes { total = total.add(push.neg()) }
  expect total.kind() == :nothing
}

test "a shift doesn't depend on its route" (load: SixParts, via: Arrow, end: Arrow) {
  wrench = load.wrench()
  expect wrench.shifted_to(via.vector()).shifted_to(end.vector()) == wrench.shifted_to(end.vector())
  expect wrench.shifted_to(via.vector()).shifted_to(wrench.at) == wrench
}

test "sums and multiples behave as they do for numbers" (a: SixParts, b: SixParts, n: Number) {
  (first, second, factor) = (a.wrench(), b.wrench(), n.fraction())
  expect first.add(second).is_same_load(second.add(first))
  expect first.add(second).add(second.neg()) == first
  expect first.add(second).scale(factor) == first.scale(factor).add(second.scale(factor))
}

test "only the part of a push that swings a door does work" {
  swing = Twist.of_spin(Vector(0, 0, 3), at: Vector.zero())
  handle = Vector(2, 0, 1)
  expect Wrench.of_force(Vector(0, 10, 0), handle).power(swing) == Fraction(60)
  expect Wrench.of_force(Vector(0, -10, 0), handle).power(swing) == Fraction(-60)
  expect Wrench.of_force(Vector(7, 0, -9), handle).power(swing) == Fraction(0)
  expect Wrench.of_turn(Vector(1, 1, 5)).power(swing) == Fraction(15)
}

test "power is the same at every point" (load: SixParts, motion: SixParts, p: Arrow, q: Arrow) {
  (wrench, twist) = (load.wrench(), motion.twist())
  expect wrench.shifted_to(p.vector()).power(twist.shifted_to(q.vector())) == wrench.power(twist)
}

test "each kind of load is recognized from any point" (point: Arrow) {
  push = Wrench.of_force(Vector(0, 0, 4), at: Vector(1, 2, 3))
  turn = Wrench.of_turn(Vector(0, 0, -2))
  expect push.add(push.neg()).shifted_to(point.vector()).kind() == :nothing
  expect push.shifted_to(point.vector()).kind() == :pure_force
  expect turn.shifted_to(point.vector()).kind() == :pure_turn
  expect push.add(turn).shifted_to(point.vector()).kind() == :mixture
}

test "a turn across a force only moves its line" {
  load = Wrench.of_force(Vector(0, 0, 4), at: Vector.zero()).add(Wrench.of_turn(Vector(2, 0, 0)))
  expect load.kind() == :pure_force
  expect load.central_axis() is some(line)
    and "{line}" == "through (0, 1/2, 0) along (0, 0, 4), pitch 0"
}

test "two forces on skew lines are a mixture" {
  lower = Wrench.of_force(Vector(1, 0, 0), at: Vector(0, 0, 0))
  upper = Wrench.of_force(Vector(0, 1, 0), at: Vector(0, 0, 1))
  expect lower.add(upper).kind() == :mixture
  expect lower.add(upper).central_axis() is some(line)
    and "{line}" == "through (0, 0, 1/2) along (1, 1, 0), pitch -1/2"
}

test "the faintest turn along a force makes a mixture" {
  faint = Wrench.of_turn(Vector(0, 0, 1).scale(Fraction(1, Int.max_value())))
  push = Wrench.of_force(Vector(1, 1, Int.max_value()), at: Vector(Int.min_value(), 5, 7))
  expect push.add(faint).kind() == :mixture
}

test "a load is a force along its axis and a turn about it" (load: SixParts, point: Arrow) {
  wrench = load.wrench()
  expect wrench.shifted_to(point.vector()).central_axis() == wrench.central_axis()
  if wrench.central_axis() is some(line) {
    turn = Wrench.of_turn(line.direction.scale(line.pitch))
    expect Wrench.of_force(line.direction, line.point).add(turn).is_same_load(wrench)
    expect line.point.dot(line.direction).is_zero()
    expect wrench.kind() == if line.pitch.is_zero() { :pure_force } else { :mixture }
  } else {
    expect wrench.force.is_zero()
  }
}
