import ./fraction { Fraction }
import ./freedom_model
import ./samples { Number, Several, SixParts }

test "a door swings on its hinge, and resists all that doesn't swing it" {
  swing = Twist.of_spin(Vector(0, 0, 5), at: Vector(1, 0, 9))
  door = Freedom.allowing([swing])
  expect door.count() == 1
  expect door.motions()
    == [Twist { at: Vector.zero(), spin: Vector(0, 0, 1), velocity: Vector(0, -1, 0) }]
  expect door.allows(swing.neg())
  expect not door.allows(Twist.of_spin(Vector(0, 0, 5), at: Vector.zero()))
  expect door.resists(Wrench.of_force(Vector(3, 0, -9), at: Vector(4, 0, 1)))
  expect not door.resists(Wrench.of_force(Vector(0, 1, 0), at: Vector(4, 0, 1)))
}

test "empty lists and zeros add nothing" {
  (still, no_load) = (Twist.of_slide(Vector.zero()), Wrench.of_turn(Vector.zero()))
  expect Freedom.allowing([]).count() == 0 and Freedom.allowing([still]).count() == 0
  expect Freedom.resisting([]).count() == 6 and Freedom.resisting([no_load]).count() == 6
  expect Freedom.allowing([]).allows(still) and Freedom.resisting([]).resists(no_load)
}

test "a set has one form, however it's described" (parts: Several, n: Number) {
  motions = parts.map(part => part.twist())
  freedom = Freedom.allowing(motions)
  expect Freedom.allowing(motions.reversed() + motions.map(m => m.scale(n.fraction()))) == freedom
  expect Freedom.allowing(freedom.motions()) == freedom
  expect Freedom.resisting(freedom.resisted_loads()) == freedom
}

test "the spins are listed before the slides, and the forces before the turns" (parts: Several) {
  freedom = Freedom.allowing(parts.map(part => part.twist()))
  expect freedom.motions().map(motion => motion.spin.is_zero()).is_sorted()
  expect freedom.resisted_loads().map(load => load.force.is_zero()).is_sorted()
}

test "each listed item is measured at the origin, and starts with a 1" (parts: Several) {
  freedom = Freedom.allowing(parts.map(part => part.twist()))
  items = freedom.motions().map(motion => (motion.at, motion.spin, motion.velocity))
    + freedom.resisted_loads().map(load => (load.at, load.force, load.moment))
  for (at, a, b) in items {
    expect at == Vector.zero()
    expect [a.x, a.y, a.z, b.x, b.y, b.z].first_where(n => not n.is_zero()) == Fraction(1)
  }
}

test "two sets are equal only if they allow the same motions" (parts: Several, other: SixParts) {
  motions = parts.map(part => part.twist())
  changed = motions.last_items(max(0, motions.size - 1)) + [other.twist()]
  expect (Freedom.allowing(motions) == Freedom.allowing(changed))
    == freedom_model.span_alike(motions, changed)
}

test "a set allows what its motions span, by the model" (parts: Several, other: SixParts) {
  motions = parts.map(part => part.twist())
  freedom = Freedom.allowing(motions)
  expect freedom.count() == freedom_model.rank(motions)
  expect freedom_model.span_alike(freedom.motions(), motions)
  expect freedom.allows(other.twist())
    == freedom_model.span_alike(motions + [other.twist()], motions)
  expect freedom.resists(other.wrench()) == motions.all(m => other.wrench().power(m).is_zero())
}

test "the resisted loads do no work, and make up the rest of the six" (parts: Several) {
  loads = parts.map(part => part.wrench())
  freedom = Freedom.resisting(loads)
  for load in loads + freedom.resisted_loads() {
    expect freedom.resists(load)
    expect freedom.motions().all(motion => load.power(motion).is_zero())
  }

  expect freedom.resisted_loads().size == 6 - freedom.count()
  expect freedom.count() == 6 - freedom_model.rank(parts.map(part => part.twist()))
}

fn allowing(parts: [SixParts]) -> Freedom { Freedom.allowing(parts.map(part => part.twist())) }

test "no joints in series are rigid, and none in parallel are free" {
  expect Freedom.in_series([]).count() == 0
  expect Freedom.in_parallel([]).count() == 6
}

test "a joint that's repeated changes nothing" (parts: Several) {
  joint = allowing(parts)
  expect Freedom.in_series([joint, joint, joint]) == joint
  expect Freedom.in_parallel([joint, joint, joint]) == joint
}

// Random joints seldom overlap, so these two tests give them some motions in common.
type Few = List<SixParts> where it.size <= 3

test "joints in series span all their motions, by the model" (a: Few, b: Few, common: Few) {
  chain = Freedom.in_series([allowing(a + common), allowing(common + b)])
  motions = (a + b + common).map(part => part.twist())
  expect freedom_model.span_alike(chain.motions(), motions)
  expect chain.count() == freedom_model.rank(motions)
}

test "joints in parallel keep the motions that they share, by the model" (
  a: Few,
  b: Few,
  common: Few,
) {
  (left, right) = ((a + common).map(part => part.twist()), (common + b).map(part => part.twist()))
  shared_motions = Freedom.in_parallel([Freedom.allowing(left), Freedom.allowing(right)]).motions()
  expect freedom_model.span_alike(left + shared_motions, left)
  expect freedom_model.span_alike(right + shared_motions, right)

  // This is Grassmann's formula for the dimension of an intersection.
  expected_count =
    freedom_model.rank(left) + freedom_model.rank(right) - freedom_model.rank(left + right)
  expect shared_motions.size == expected_count
    and freedom_model.rank(shared_motions) == expected_count
}
