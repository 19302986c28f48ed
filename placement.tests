import ./body { Body }
import ./freedom_model
import ./furniture { flap, goes_like, weight }
import ./joints
import ./samples { Arrow, Several, SixParts, body_on }
import ./test/vectors { over, up }

fn axes() -> [Vector; 3] { [Vector(1, 0, 0), Vector(0, 1, 0), Vector(0, 0, 1)] }
fn in_place() -> Placement { Placement(Vector.zero(), axes()[0], axes()[1], axes()[2]) }

// Turned a right angle about the z axis.
fn quarter_turn() -> Placement {
  Placement(Vector(10, 0, 0), Vector(0, 1, 0), Vector(-1, 0, 0), Vector(0, 0, 1))
}

// Turned about the z axis, by an angle of a 3-4-5 triangle.
fn slanted() -> Placement {
  Placement(Vector(1, 2, 3), over(5, 3, 4, 0), over(5, -4, 3, 0), Vector(0, 0, 1))
}

// Turned about (1, 1, 1), so that no axis stays parallel to one of the assembly's.
fn tilted() -> Placement {
  Placement(Vector(0, 0, 1), over(3, 2, 2, -1), over(3, -1, 2, 2), over(3, 2, -1, 2))
}

// Every exact rotation comes from a quaternion of whole numbers, by the formula of Euler and
// Rodrigues.
type Coefficient = Int where -4 <= it <= 4
data Pose { origin: Arrow, a: Coefficient, b: Coefficient, c: Coefficient, d: Coefficient }

fn Pose.axes(self) -> [Vector; 3] {
  (a, b, c, d) = (@a, @b, @c, @d)
  norm = a * a + b * b + c * c + d * d
  if norm == 0 { return axes() }
  [
    over(norm, a * a + b * b - c * c - d * d, 2 * (b * c + a * d), 2 * (b * d - a * c)),
    over(norm, 2 * (b * c - a * d), a * a - b * b + c * c - d * d, 2 * (c * d + a * b)),
    over(norm, 2 * (b * d + a * c), 2 * (c * d - a * b), a * a - b * b - c * c + d * d),
  ]
}

fn Pose.placement(self) -> Placement {
  [x, y, z] = @axes()
  Placement(@origin.vector(), x, y, z)
}

test "rounded, scaled, skewed and missing axes are refused at any origin" (origin: Arrow) {
  (at, [x, y, z]) = (origin.vector(), axes())
  expect Placement(
    at,
    over(1000, 707, 707, 0),
    over(1000, -707, 707, 0),
    z,
  ) fails :not_of_length_one(:x)
  expect Placement(at, Vector(2, 0, 0), Vector(0, 2, 0), Vector(0, 0, 2)) fails :not_of_length_one(
    :x
  )
  expect Placement(at, x, over(5, 3, 4, 0), z) fails :not_square(:x, :y)
  expect Placement(at, x, y, Vector.zero()) fails :not_of_length_one(:z)
}

test "the error names the axes that are at fault" {
  (at, [x, y, z]) = (Vector.zero(), axes())
  nearly_y = over(1_000_000_000_000_000_000, 1, 1_000_000_000_000_000_000, 0)
  expect Placement(at, x, nearly_y, z) fails :not_of_length_one(:y)
  expect Placement(at, x, y, x.neg()) fails :not_square(:x, :z)
  expect Placement(at, x, y, over(5, 0, 3, 4)) fails :not_square(:y, :z)

  expect "{PlacementError.not_of_length_one(:y)}" == "the y axis isn't exactly of length 1"
  expect "{PlacementError.not_square(:x, :z)}" == "the x and z axes aren't square to each other"
  expect "{PlacementError.left_handed}" == "the axes are left-handed, so they would mirror the part"
}

test "of several faults, the error names the first" {
  (at, [x, y, _]) = (Vector.zero(), axes())
  expect Placement(at, x, x, Vector(0, 0, 2)) fails :not_of_length_one(:z)
  expect Placement(at, x, x, x) fails :not_square(:x, :y)
  expect Placement(at, x, y, over(5, 3, 4, 0)) fails :not_square(:x, :z)
}

test "reversing one axis or swapping two mirrors the part, and doing both doesn't" (pose: Pose) {
  (at, [x, y, z]) = (pose.origin.vector(), pose.axes())
  expect Placement(at, x, y, z.neg()) fails :left_handed
  expect Placement(at, y, x, z) fails :left_handed
  expect Placement(at, x.neg(), y.neg(), z.neg()) fails :left_handed
  expect Placement(at, y, x, z.neg()).place_point(Vector(1, 0, 0)) == at.add(y)
}

test "a point is placed, and can be placed again" {
  expect quarter_turn().place_point(Vector(1, 2, 3)) == Vector(8, 1, 3)
  expect quarter_turn().place_point(Vector(8, 1, 3)) == Vector(9, 8, 3)
  expect slanted().place_point(Vector(5, 0, 0)) == Vector(4, 6, 3)
  expect tilted().place_point(Vector(0, 3, 0)) == Vector(-1, 2, 3)
}

test "placed points stay as far apart" (pose: Pose, a: Arrow, b: Arrow) {
  placement = pose.placement()
  before = a.vector().sub(b.vector())
  after = placement.place_point(a.vector()).sub(placement.place_point(b.vector()))
  expect after.dot(after) == before.dot(before)
}

test "the assembly's own origin and axes leave a point alone" (point: Arrow) {
  expect in_place().place_point(point.vector()) == point.vector()
}

test "a load's point is placed, and its force and moment are turned" {
  expect quarter_turn().place_load(Wrench.of_force(Vector(5, 0, 0), at: Vector(1, 2, 3)))
    == Wrench.of_force(Vector(0, 5, 0), at: Vector(8, 1, 3))

  load = Wrench { at: Vector(5, 0, 0), force: Vector(5, 0, 0), moment: Vector(10, 5, 1) }
  expect slanted().place_load(load)
    == Wrench { at: Vector(4, 6, 3), force: Vector(3, 4, 0), moment: Vector(2, 11, 1) }
  expect slanted().place_load(Wrench.of_turn(Vector(0, 5, 0)))
    == Wrench { at: Vector(1, 2, 3), force: Vector.zero(), moment: Vector(-4, 3, 0) }
}

test "a motion's point is placed, and its spin and velocity are turned" {
  motion = Twist { at: Vector(0, 3, 0), spin: Vector(3, 0, 0), velocity: Vector(0, 0, 6) }
  expect tilted().place_motion(motion)
    == Twist { at: Vector(-1, 2, 3), spin: Vector(2, 2, -1), velocity: Vector(4, -2, 4) }
}

test "a load or a motion is placed alike wherever it's measured" (
  pose: Pose,
  parts: SixParts,
  point: Arrow,
) {
  (placement, load, motion, at) = (pose.placement(), parts.wrench(), parts.twist(), point.vector())
  expect placement.place_load(load.shifted_to(at)).is_same_load(placement.place_load(load))
  expect placement.place_motion(motion.shifted_to(at))
    .is_same_motion(placement.place_motion(motion))
}

test "placing keeps the power, the kinds and the pitch" (pose: Pose, a: SixParts, b: SixParts) {
  (load, motion) =
    (pose.placement().place_load(a.wrench()), pose.placement().place_motion(b.twist()))
  expect load.power(motion) == a.wrench().power(b.twist())
  expect load.kind() == a.wrench().kind() and motion.kind() == b.twist().kind()
  expect load.central_axis()?.pitch == a.wrench().central_axis()?.pitch
  expect motion.central_axis()?.pitch == b.twist().central_axis()?.pitch
}

test "the assembly's own origin and axes leave a load and a motion alone" (parts: SixParts) {
  expect in_place().place_load(parts.wrench()) == parts.wrench()
  expect in_place().place_motion(parts.twist()) == parts.twist()
}

test "a hinge and a screw are placed on their new line, with the same thread" {
  (at, axis) = (Vector(0, 2, 0), Vector(1, 0, 0))
  (new_at, new_axis) = (Vector(8, 0, 0), Vector(0, 1, 0))
  expect quarter_turn().place_freedom(joints.hinge(at, axis)) == joints.hinge(new_at, new_axis)
  expect quarter_turn().place_freedom(joints.screw(at, axis, Fraction(2)))
    == joints.screw(new_at, new_axis, Fraction(2))
}

test "a fixed joint stays fixed, and a free one stays free" {
  expect tilted().place_freedom(joints.fixed()) == joints.fixed()
  expect tilted().place_freedom(joints.free()) == joints.free()
}

test "a placed set spans the placed motions, by the model" (pose: Pose, parts: Several) {
  (placement, motions) = (pose.placement(), parts.map(part => part.twist()))
  placed = placement.place_freedom(Freedom.allowing(motions))
  expect freedom_model.span_alike(
    placed.motions(),
    motions.map(motion => placement.place_motion(motion)),
  )
  expect placed.count() == freedom_model.rank(motions)
}

test "a placed set resists just the placed loads" (pose: Pose, parts: Several) {
  (placement, loads) = (pose.placement(), parts.map(part => part.wrench()))
  expect placement.place_freedom(Freedom.resisting(loads))
    == Freedom.resisting(loads.map(load => placement.place_load(load)))
}

test "the assembly's own origin and axes leave a set alone" (parts: Several) {
  freedom = Freedom.allowing(parts.map(part => part.twist()))
  expect in_place().place_freedom(freedom) == freedom
}

fn Placement.place_body(self, body: Body) -> Body {
  Body(body.supports.map(support => @place_support(support)))
}

test "a placed flap hangs on its placed hinge and cable" {
  placed = quarter_turn().place_body(flap())
  load = quarter_turn().place_load(weight(30, Vector(2, 1, 0)))

  :determinate(reactions) = placed.response(load) else panic("only one set of reactions holds it")
  expect reactions == [
    Wrench { at: Vector(9, 2, 0), force: Vector(0, 20, 15), moment: Vector(-30, 15, 20) },
    Wrench.of_force(Vector(0, -20, 15), at: Vector(10, 4, 0)),
  ]

  shares = placed.share_range(load, 1)
  expect shares.least == Fraction(5) and shares.greatest == Fraction(5)
}

test "a placed flap's cable goes slack at the same limit, and the flap rises the placed way" {
  (placement, lift) = (quarter_turn(), Wrench.of_force(up(), at: Vector(4, 0, 0)))
  (placed, standing) =
    (placement.place_body(flap()), placement.place_load(weight(30, Vector(2, 1, 0))))
  rising = Twist { at: Vector(9, 2, 0), spin: Vector(1, 0, 0), velocity: Vector(0, 0, 2) }
  limit = placed.limit(standing, placement.place_load(lift))
  :limited(multiple, motion) = limit else panic("a cable can't push")
  expect multiple == Fraction(15) and goes_like(motion, rising)
}

test "a one-way support's point is placed, and its direction is only turned" {
  expect slanted().place_support(Support.one_way(Vector(5, 0, 0), Vector(0, 10, 0)))
    == Support.one_way(Vector(4, 6, 3), Vector(-8, 6, 0))
}

test "a body that's placed with its loads gives the same answers" (pose: Pose, seed: u64) {
  (placement, trial) = (pose.placement(), samples.trial(seed))
  body = body_on(trial.props)
  placed = placement.place_body(body)
  (load, extra) = (placement.place_load(trial.load), placement.place_load(trial.extra))

  expect match (body.response(trial.load), placed.response(load)) {
    (:determinate(before), :determinate(after)) =>
      after == before.map(reaction => placement.place_load(reaction))
    (:indeterminate(_), :indeterminate(_)) => true
    (:escape(motion), :escape(_)) => placed.allows(placement.place_motion(motion))
    else => false
  }

  expect match (body.limit(trial.load, trial.extra), placed.limit(load, extra)) {
    (:limited(before, _), :limited(after, _)) => after == before
    (:unlimited, :unlimited) | (:not_held(_), :not_held(_)) => true
    else => false
  }

  expect (placed.free_motion() is none) == (body.free_motion() is none)
  if body.holds(trial.load) and trial.props.find_where(prop => prop is :one_way(_)) is some(pin) {
    expect placed.share_range(load, pin) == body.share_range(trial.load, pin)
  }
}

test "the assembly's own origin and axes leave a support alone" (seed: u64) {
  body = body_on(samples.trial(seed).props)
  expect in_place().place_body(body) == body
}
