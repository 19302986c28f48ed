// The rules that compare several calls of the package. This file is only here for its proofs.

must not panic

import big { Integer }
import ./freedom { loads_at }
import ./joints
import ./motor { Motor }
import ./numeral
import ./proofs/frames
import ./proofs/joints as lemmas
import ./proofs/linear
import ./proofs/orders
import ./proofs/shifts
import ./proofs/signs
import ./rational { Rational, zero }
import ./triple { zeros }
import ./twists { Body, Fraction, Freedom, Limit, Placement, Support, Twist, Vector, Wrench }

// A fraction that's been printed reads back as itself, however long it is.
pub proof fn printed_fractions_read_back(fraction: Fraction) {
  claim Fraction.parse(fraction.text()) == fraction

  numeral.printing_spells(fraction.numerator.value(), fraction.denominator.value())
  if Fraction.parse(fraction.text()) is some(again) { again.equals_by_value(fraction) }
}

// Shifting a load and a motion, even to different points, doesn't change the power.
pub fn powers(load: Wrench, motion: Twist, p: Vector, q: Vector) -> (Fraction, Fraction) {
  claim result.0 == result.1

  (here, there) = (load.power(motion), load.shifted_to(p).power(motion.shifted_to(q)))
  proof here.equals_by_value(there)
  (here, there)
}

// A resisted load does no work on an allowed motion, wherever each of them is measured.
pub fn resisted_loads_do_no_work(freedom: Freedom, load: Wrench, motion: Twist) -> Bool {
  claim result

  if not freedom.resists(load) or not freedom.allows(motion) { return true }
  load.power(motion).is_zero()
}

// Loads that are called the same do the same work, on motions that are called the same.
pub fn the_same_do_the_same_work(a: Wrench, b: Wrench, first: Twist, second: Twist) -> Bool {
  claim result

  if not a.is_same_load(b) or not first.is_same_motion(second) { return true }
  a.power(first).compare(b.power(second)) == 0
}

// A set that's made again from what it lists is the same set.
pub fn the_lists_describe_the_set(freedom: Freedom) -> Bool {
  claim result

  from_motions = Freedom.allowing(freedom.motions())
  from_loads = Freedom.resisting(freedom.resisted_loads())
  proof freedom.equals_by_value(from_motions)
  proof freedom.equals_by_value(from_loads)
  from_motions == freedom and from_loads == freedom
}

// The order of joints doesn't matter, and repeating one adds no freedom and takes none away.
pub fn repeated_joints_change_nothing(a: Freedom, b: Freedom) -> Bool {
  claim result

  (chain, longer) = (Freedom.in_series([a, b]), Freedom.in_series([b, a, b]))
  (pair, wider) = (Freedom.in_parallel([a, b]), Freedom.in_parallel([b, a, b]))
  proof chain.equals_by_value(longer)
  proof pair.equals_by_value(wider)
  chain == longer and pair == wider
}

// A door turns on its hinge, and no push on the hinge itself can swing it.
pub fn a_hinge_turns_and_holds(at: Vector, axis: Vector, rate: Fraction, force: Vector) -> Bool {
  claim result

  hinge = joints.hinge(at, axis) catch _ { return axis.is_zero() }
  (swing, push) = (Twist.of_spin(axis.scale(rate), at), Wrench.of_force(force, at))
  proof lemmas.a_force_at_a_still_point(at.value(), force.value())
  prove every motion: Motor {
    if hinge.permits(motion) { push.value_at(zeros()).product(motion) == zero() }
  } by {
    prove hinge.permits_at(motion.shifted(zeros(), at.value()), at.value())
  }

  hinge.allows(swing) and hinge.resists(push)
}

// No allowed motion moves the touching point into the surface or off it, whatever else holds the
// body.
pub fn a_contact_stays_closed(at: Vector, normal: Vector, others: Freedom, motion: Twist) -> Bool {
  claim result

  contact = joints.smooth_contact(at, normal) catch _ { return normal.is_zero() }
  if not Freedom.in_parallel([others, contact]).allows(motion) { return true }
  proof shifts.shift_twice(motion.value(), motion.at.value(), at.value(), zeros())
  motion.shifted_to(at).velocity.dot(normal).is_zero()
}

// The other claims would still hold on mirrored axes, if `Triple.cross` were mirrored too.
pub fn the_axes_are_right_handed() -> Bool {
  claim result

  (x, y, z) = (Vector(1, 0, 0), Vector(0, 1, 0), Vector(0, 0, 1))
  proof lemmas.axes_are_right_handed()
  (xy, yz, zx) = (x.cross(y), y.cross(z), z.cross(x))
  proof xy.equals_by_value(z)
  proof yz.equals_by_value(x)
  proof zx.equals_by_value(y)
  xy == z and yz == x and zx == y
}

// With joints alone, a load is held just when those joints in parallel resist it.
pub fn joints_hold_what_they_resist(freedoms: [Freedom], load: Wrench) -> Bool {
  claim result

  (body, together) =
    (Body(freedoms.map(joint => Support.joint(joint))), Freedom.in_parallel(freedoms))
  proof orders.joints_act_both_ways(body, together, load.value_at(zeros()))
  body.holds(load) == together.resists(load)
}

// Whatever else holds the body, a pin only ever pushes along its own direction, at its own point.
pub fn a_pin_never_pulls(
  at: Vector,
  direction: Vector,
  others: [Support],
  load: Wrench,
) -> ProofOnly<Bool> {
  claim result

  pin = Support.one_way(at, direction) catch _ { return proof_only(direction.value() == zeros()) }
  match Body([copy pin] + others).response(load) {
    :escape(_) => proof_only(true)
    :determinate(reactions) | :indeterminate(reactions) => {
      proof shifts.shift_back(reactions[0].value(), at.value(), zeros())
      prove pin.can_exert(loads_at(reactions, zeros())[0])
      proof_only(
        reactions[0].at == at and reactions[0].moment.value() == zeros() and any share: Rational {
          share.sign() >= 0 and reactions[0].force.value() == direction.value().times(share)
        }
      )
    }
  }
}

// The next three swap two supports, which is enough to reach any order, and measure the loads at
// other points. That changes no verdict, no range of shares and no limit.

pub fn verdicts_stay(body: Body, i: Size, j: Size, load: Wrench, point: Vector) -> Bool {
  claim result

  other = swapped(body, i, j) else return true
  (before, after) = (body.response(load), other.response(load.shifted_to(point)))
  proof orders.swap_keeps_only(body, other, i, j, load.value_at(zeros()))
  (before is :escape(_)) == (after is :escape(_))
    and (before is :determinate(_)) == (after is :determinate(_))
    and body.holds(load) == other.holds(load.shifted_to(point))
    and (body.free_motion() is none) == (other.free_motion() is none)
}

pub fn shares_stay(body: Body, i: Size, j: Size, load: Wrench, point: Vector, index: Size) -> Bool {
  claim result

  other = swapped(body, i, j) else return true
  moved = if index == i { j } else if index == j { i } else { index }
  before = body.share_range(load, index) catch error {
    _ = other.share_range(load.shifted_to(point), moved) catch again { return again == error }
    return false
  }

  after = other.share_range(load.shifted_to(point), moved) catch _ { return false }
  proof orders.swap_keeps_others(body, other, i, j, index)
  proof orders.ranges_are_equal(before, after)
  before == after
}

pub fn limits_stay(
  body: Body,
  i: Size,
  j: Size,
  standing: Wrench,
  extra: Wrench,
  p: Vector,
  q: Vector,
) -> Bool {
  claim result

  other = swapped(body, i, j) else return true
  (before, after) =
    (body.limit(standing, extra), other.limit(standing.shifted_to(p), extra.shifted_to(q)))
  proof if before is :limited(most, _) { orders.something_is_greater(most.value()) }
  proof if after is :limited(most, _) { orders.something_is_greater(most.value()) }
  match (before, after) {
    (:limited(a, _), :limited(b, _)) => {
      proof signs.of_difference(a.value(), b.value())
      a.compare(b) == 0
    }
    (:unlimited, :unlimited) | (:not_held(_), :not_held(_)) => true
    else => false
  }
}

fn swapped(body: Body, i: Size, j: Size) -> Body? {
  claim if result is some(other) {
    orders.is_swap(body, other, i, j)
      and (every motion: Motor { other.permits(motion) == body.permits(motion) })
      and every load: Motor { other.withstands(load) == body.withstands(load) }
  } else {
    max(i, j) >= body.supports.size
  }

  if max(i, j) >= body.supports.size { return none }
  var other = copy body
  other.supports.swap(i, j)
  other
}

// Placing never stretches a part.
pub fn placed_points_stay_as_far_apart(placement: Placement, a: Vector, b: Vector) -> Bool {
  claim result

  (before, after) = (a.sub(b), placement.place_point(a).sub(placement.place_point(b)))
  proof frames.distances_stay(placement.value(), a.value(), b.value())
  after.dot(after).compare(before.dot(before)) == 0
}

// A load and a motion that are placed together keep their power, wherever each is measured.
pub fn placing_keeps_power(placement: Placement, load: Wrench, motion: Twist) -> Bool {
  claim result

  proof frames.products_stay(placement.value(), load.value_at(zeros()), motion.value_at(zeros()))
  placement.place_load(load).power(placement.place_motion(motion)).compare(load.power(motion)) == 0
}

// Every load or motion in the assembly is one of the part's, placed. So the claims about placed
// ones leave none out, and a placed set or support allows nothing else.
pub proof fn everything_is_something_placed(placement: Placement, motor: Motor) {
  claim any original: Motor { motor == placement.value().placed_motor(original) }

  frames.placing_is_onto(placement.value(), motor)
}

// A body that's placed together with its load neither falls if it stood, nor stands if it fell.
pub fn placing_keeps_verdicts(
  placement: Placement,
  body: Body,
  load: Wrench,
  motion: Twist,
) -> Bool {
  claim result

  placed = Body(body.supports.map(support => placement.place_support(support)))
  proof frames.verdicts_are_placed(placement.value(), body, placed, load.value_at(zeros()))
  placed.holds(placement.place_load(load)) == body.holds(load)
    and placed.allows(placement.place_motion(motion)) == body.allows(motion)
}

// The next four place things on the assembly's own origin and axes, which changes nothing.

pub fn points_stay_at_home(point: Vector) -> Bool {
  claim result

  placed = home().place_point(point)
  proof frames.home_changes_nothing()
  proof placed.equals_by_value(point)
  placed == point
}

pub fn loads_stay_at_home(load: Wrench) -> Bool {
  claim result

  placed = home().place_load(load)
  proof frames.home_changes_nothing()
  prove placed.at.value() == load.at.value() and placed.value() == load.value()
  proof placed.at.equals_by_value(load.at)
  proof placed.force.equals_by_value(load.force)
  proof placed.moment.equals_by_value(load.moment)
  placed == load
}

pub fn motions_stay_at_home(motion: Twist) -> Bool {
  claim result

  placed = home().place_motion(motion)
  proof frames.home_changes_nothing()
  prove placed.at.value() == motion.at.value() and placed.value() == motion.value()
  proof placed.at.equals_by_value(motion.at)
  proof placed.spin.equals_by_value(motion.spin)
  proof placed.velocity.equals_by_value(motion.velocity)
  placed == motion
}

pub fn sets_and_supports_stay_at_home(freedom: Freedom, support: Support) -> Bool {
  claim result

  (placed_freedom, placed_support) = (home().place_freedom(freedom), home().place_support(support))
  proof frames.home_changes_nothing()
  proof freedom.equals_by_value(placed_freedom)
  proof support.equals_by_value(placed_support, Wrench.of_turn(Vector.zero()))
  placed_freedom == freedom and placed_support == support
}

fn home() -> Placement {
  claim result.value() == frames.home()

  proof frames.home_changes_nothing()
  Placement(Vector(0, 0, 0), Vector(1, 0, 0), Vector(0, 1, 0), Vector(0, 0, 1)) catch _ {
    panic("the assembly's own axes are taken")
  }
}

// A public function could turn away some input with a `require`, and its claims would then skip
// that input. So these make each public call with any arguments at all, under this file's
// `must not panic`. Add a new public function here too.

pub fn any_fractions_are_taken(a: Fraction, b: Fraction, top: Integer, bottom: Integer, text: Str) {
  _ = (Fraction.of_integers(top, bottom), Fraction.parse(text), a.text(), a.to_float())
  _ = (a.is_zero(), a.neg(), a.add(b), a.sub(b), a.mul(b), a.div(b), a.compare(b))
}

pub fn any_whole_numbers_are_taken(x: Int, y: Int, z: Int) {
  if y != 0 { _ = Fraction(x, y) }
  _ = Vector(x, y, z)
}

pub fn any_vectors_are_taken(a: Vector, b: Vector, factor: Fraction) {
  _ = (a.is_zero(), a.neg(), a.add(b), a.sub(b), a.scale(factor), a.dot(b), a.cross(b), a.text())
  _ = (Wrench.of_force(a, b), Wrench.of_turn(a), Twist.of_spin(a, b), Twist.of_slide(a))
}

pub fn any_loads_are_taken(a: Wrench, b: Wrench, motion: Twist, point: Vector, factor: Fraction) {
  _ = (a.shifted_to(point), a.add(b), a.scale(factor), a.neg(), a.is_same_load(b))
  _ = (a.power(motion), a.kind(), a.central_axis()?.text(), a.text())
}

pub fn any_motions_are_taken(a: Twist, b: Twist, point: Vector, factor: Fraction) {
  _ = (a.shifted_to(point), a.add(b), a.scale(factor), a.neg(), a.is_same_motion(b))
  _ = (a.kind(), a.central_axis()?.text(), a.text())
}

pub fn any_lists_are_taken(motions: [Twist], loads: [Wrench], freedoms: [Freedom]) {
  _ = (Freedom.allowing(motions), Freedom.resisting(loads))
  _ = (Freedom.in_series(freedoms), Freedom.in_parallel(freedoms))
}

pub fn any_freedom_is_taken(freedom: Freedom, motion: Twist, load: Wrench) {
  _ = (freedom.count(), freedom.motions(), freedom.resisted_loads())
  _ = (freedom.allows(motion), freedom.resists(load))
}

pub fn any_joints_are_taken(at: Vector, axis: Vector, pitch: Fraction) {
  _ = (joints.ball(at), joints.rough_contact(at))
  _ = joints.hinge(at, axis) catch _ {}
  _ = joints.slider(axis) catch _ {}
  _ = joints.screw(at, axis, pitch) catch _ {}
  _ = joints.cylinder(at, axis) catch _ {}
  _ = joints.planar(axis) catch _ {}
  _ = joints.smooth_contact(at, axis) catch _ {}
  _ = joints.soft_contact(at, axis) catch _ {}
}

pub fn any_supports_are_taken(
  supports: [Support],
  freedom: Freedom,
  at: Vector,
  direction: Vector,
) {
  _ = (Body(supports), Support.joint(freedom))
  _ = Support.one_way(at, direction) catch _ {}
}

pub fn any_body_is_taken(body: Body, motion: Twist, load: Wrench, extra: Wrench, index: Int) {
  _ = (body.allows(motion), body.holds(load), body.response(load))
  _ = (body.limit(load, extra), body.free_motion())
  _ = body.share_range(load, index) catch error { _ = error.text() }
}

pub fn any_axes_are_taken(origin: Vector, x: Vector, y: Vector, z: Vector) {
  _ = Placement(origin, x, y, z) catch error { _ = error.text() }
}

pub fn anything_is_placed(
  placement: Placement,
  load: Wrench,
  motion: Twist,
  freedom: Freedom,
  support: Support,
  point: Vector,
) {
  _ = (placement.place_point(point), placement.place_load(load), placement.place_motion(motion))
  _ = (placement.place_freedom(freedom), placement.place_support(support))
}
