import ./body_model
import ./freedom { Freedom }
import ./furniture { flap, goes_like, weight }
import ./joints { ZeroDirection }
import ./samples { Arrow, Prop, SixParts, Trial, body_on }
import ./test/vectors { up }

fn pins(points: [Vector]) -> List<Support> { points.map(at => Support.one_way(at, up())) }
fn three_points() -> List<Vector> { [Vector(1, 1, 0), Vector(3, 1, 0), Vector(2, 3, 0)] }
fn three_pins() -> Body { Body(pins(three_points())) }

fn flap_with_stop() -> Body { flap().with_pin(Vector(4, 0, 0), up().neg()) }

fn Body.with_pin(self, at: Vector, direction: Vector) -> Body {
  Body(@supports + [Support.one_way(at, direction)])
}

fn long_third_pin() -> Body {
  Body(pins(three_points()[..2])).with_pin(Vector(2, 3, 0), Vector(0, 0, 2))
}

fn table_legs() -> List<Vector> {
  [Vector(0, 0, 0), Vector(4, 0, 0), Vector(4, 2, 0), Vector(0, 2, 0)]
}

fn table_on_legs() -> Body { Body(pins(table_legs())) }

fn fixture() -> Body {
  wall = [Vector(1, 0, 1), Vector(3, 0, 1)].map(at => Support.one_way(at, Vector(0, 1, 0)))
  Body(pins(three_points()) + wall + [Support.one_way(Vector(0, 2, 1), Vector(1, 0, 0))])
}

fn door() -> Body {
  Body([Vector(0, 0, 0), Vector(0, 0, 2)].map(at => Support.joint(joints.hinge(at, up()))))
}

fn no_load() -> Wrench { Wrench.of_turn(Vector.zero()) }
fn upward(sizes: [Int]) -> List<Vector> { sizes.map(size => Vector(0, 0, size)) }

fn Body.reactions(self, load: Wrench) -> List<Wrench> {
  match @response(load) {
    :determinate(reactions) | :indeterminate(reactions) => reactions
    :escape(_) => panic("the load isn't held")
  }
}

fn Body.forces(self, load: Wrench) -> List<Vector> {
  @reactions(load).map(reaction => reaction.force)
}

fn Body.is_escape(self, motion: Twist, load: Wrench) -> Bool {
  motion.at == load.at and @allows(motion) and load.power(motion).sign() > 0
}

fn Body.has_escape(self, load: Wrench) -> Bool {
  not @holds(load) and @response(load) is :escape(motion) and @is_escape(motion, load)
}

test "a block may lift off its pins or slide on them, but not sink" {
  expect three_pins().allows(Twist.of_slide(up()))
  expect three_pins().allows(Twist.of_slide(Vector(1, 0, 0)))
  expect not three_pins().allows(Twist.of_slide(up().neg()))
}

test "a block may tip over an edge, but only outward" {
  tipping = Twist.of_spin(Vector(1, 0, 0), at: Vector(7, 1, 0))
  expect three_pins().allows(tipping)
  expect not three_pins().allows(tipping.neg())
}

test "a motion has to suit the joints as well as the one-way supports" {
  raising = Twist.of_spin(Vector(0, -1, 0), at: Vector.zero())
  expect flap().allows(raising)
  expect not flap().allows(raising.neg())
  expect not flap().allows(Twist.of_slide(up()))
  expect Body([]).allows(raising)
}

test "a one-way support needs a direction" {
  expect Support.one_way(Vector(1, 2, 3), Vector.zero()) fails ZeroDirection {}
}

test "three pins share a weight, even on the edge of tipping" {
  expect three_pins().reactions(weight(12, Vector(2, 2, 5))) == [
    Wrench.of_force(Vector(0, 0, 3), at: Vector(1, 1, 0)),
    Wrench.of_force(Vector(0, 0, 3), at: Vector(3, 1, 0)),
    Wrench.of_force(Vector(0, 0, 6), at: Vector(2, 3, 0)),
  ]

  expect three_pins().forces(weight(12, Vector(2, 1, 5))) == upward([6, 6, 0])
  expect table_on_legs().forces(weight(100, Vector(4, 1, 1))) == upward([0, 50, 50, 0])
}

test "pins let a block tip, lift or slide, where closed contacts stop the first two" {
  closed = Freedom.in_parallel(three_points().map(at => joints.smooth_contact(at, up())))
  for load in [weight(12, Vector(50, 2, 0)), Wrench.of_force(up(), at: Vector(2, 2, 0))] {
    expect three_pins().has_escape(load) and closed.resists(load)
  }

  expect three_pins().has_escape(Wrench.of_force(Vector(1, 0, -12), at: Vector(2, 2, 0)))
}

test "a cable holds a flap up, but not down" {
  load = weight(30, Vector(2, 1, 0))
  expect flap().reactions(load) == [
    Wrench { at: Vector(2, 1, 0), force: Vector(20, 0, 15), moment: Vector(15, 30, 20) },
    Wrench.of_force(Vector(-20, 0, 15), at: Vector(4, 0, 0)),
  ]

  :escape(motion) = flap().response(load.neg()) else panic("a cable can't push")
  rate = motion.spin.y.neg()
  expect rate.sign() > 0 and motion.at == load.at
  expect motion.is_same_motion(Twist.of_spin(Vector(0, -1, 0).scale(rate), at: Vector.zero()))
}

test "six pins locate a part" {
  expect fixture().forces(Wrench.of_force(Vector(-12, -12, -12), at: Vector(3, 3, 2)))
    == upward([3, 3, 6]) + [Vector(0, 6, 0), Vector(0, 6, 0), Vector(12, 0, 0)]
}

test "a door's hinges hold its weight, but not a push" {
  expect door().holds(weight(30, Vector(1, 0, 1)))
  expect door().has_escape(Wrench.of_force(Vector(0, 10, 0), at: Vector(1, 0, 1)))
}

test "with no supports, only the zero load is held" (parts: SixParts) {
  expect Body([]).reactions(no_load()) == []
  expect Body([]).has_escape(parts.wrench()) == (parts.wrench().kind() != :nothing)
}

test "a load gets possible reactions that cancel it, or else a true escape" (seed: u64) {
  Trial { props, load, .. } = samples.trial(seed)
  body = body_on(props)
  expect body.holds(load) == body_model.is_held(props, load)
  if body.has_escape(load) { return }

  reactions = body.reactions(load)
  expect reactions.size == props.size
  var total = load
  for at, reaction in reactions {
    expect body_model.is_possible(props[at], reaction)
    expect reaction.at == if props[at] is :one_way(unit) { unit.at } else { load.at }
    total = total.add(reaction)
  }

  expect total.kind() == :nothing
}

test "a table tips over the edge that's nearest to an extra weight" {
  limit = table_on_legs().limit(weight(100, Vector(2, 1, 1)), weight(1, Vector(7, 1, 1)))
  :limited(multiple, motion) = limit else panic("the weight is outside the legs")
  expect multiple == Fraction(200, 3)
  expect table_legs().map(leg => motion.shifted_to(leg).velocity.z.sign()) == [1, 0, 0, 1]
}

test "a table takes any weight between its legs, and no sideways push" {
  (stand, standing) = (table_on_legs(), weight(100, Vector(2, 1, 1)))
  expect stand.limit(standing, weight(1, Vector(3, 1, 1))) == :unlimited
  expect stand.limit(standing, no_load()) == :unlimited

  push = Wrench.of_force(Vector(1, 0, 0), at: Vector(2, 1, 1))
  expect stand.limit(standing, push) is :limited(multiple, _) and multiple.is_zero()
}

test "a standing load has to be held by itself, even if the extra would steady it" {
  (stand, standing) = (table_on_legs(), weight(100, Vector(5, 1, 1)))
  expect stand.holds(standing.add(weight(100, Vector(0, 1, 1))))
  expect stand.limit(standing, weight(1, Vector(0, 1, 1))) is :not_held(motion)
    and stand.is_escape(motion, standing)
}

test "a limit is the model's, and its motion is the way the body goes" (seed: u64) {
  Trial { props, load: standing, extra } = samples.trial(seed)
  body = body_on(props)
  match body.limit(standing, extra) {
    :not_held(motion) => expect body.is_escape(motion, standing)
    :unlimited =>
      expect body.holds(standing) and body_model.held_multiples(props, standing, extra).1 is none
    :limited(multiple, motion) => {
      expect body_model.held_multiples(props, standing, extra) == (Fraction(0), multiple)
      expect body.is_escape(motion, extra.shifted_to(standing.at))
      expect standing.add(extra.scale(multiple)).power(motion).is_zero()
    }
  }
}

fn between(least: Int, greatest: Int?) -> ShareRange {
  ShareRange { least: Fraction(least), greatest: greatest.map(share => Fraction(share)) }
}

test "each of a table's four legs has a range of shares" {
  load = weight(100, Vector(3, 1, 1))
  expect [0, 1, 2, 3].map(leg => table_on_legs().share_range(load, leg))
    == [between(0, 25), between(25, 50), between(25, 50), between(0, 25)]
}

test "a share is a multiple of the direction as it was given" {
  load = weight(12, Vector(2, 2, 5))
  expect long_third_pin().forces(load) == upward([3, 3, 6])
  expect long_third_pin().share_range(load, 2) == between(3, 3)
  expect flap().share_range(weight(30, Vector(2, 1, 0)), 1) == between(5, 5)
}

test "a cable can be tightened against a stop without limit" {
  load = weight(30, Vector(2, 1, 0))
  expect flap_with_stop().share_range(load, 1) == between(5, none)
  expect flap_with_stop().share_range(load, 2) == between(0, none)
}

test "a joint, a missing support and a load that isn't held have no shares" {
  load = weight(30, Vector(2, 1, 0))
  expect flap().share_range(load.neg(), 1) fails :not_held
  for either in [load, load.neg()] {
    expect flap().share_range(either, 0) fails :is_a_joint
    expect flap().share_range(either, each(-1, 2, Int.min_value())) fails :no_such_support
  }

  expect Body([]).share_range(no_load(), 0) fails :no_such_support
}

test "the least and the greatest shares are the model's" (seed: u64) {
  Trial { props, load, .. } = samples.trial(seed)
  body = body_on(props)
  if not body.holds(load) { return }
  for at, prop in props {
    :one_way(unit) = prop else continue
    (least, greatest) = body_model.held_multiples(props[..at] + props[at + 1..], load, unit)
    expect body.share_range(load, at) == ShareRange { least, greatest }
  }
}

test "three legs, a hinge with a cable, or no supports at all have only one set of reactions" {
  expect three_pins().response(weight(12, each(Vector(2, 2, 5), Vector(2, 1, 5))))
    is :determinate(_)
  expect flap().response(weight(30, Vector(2, 1, 0))) is :determinate(_)
  expect Body([]).response(no_load()) == :determinate([])
}

test "four legs, two hinges, or a cable against a stop have many" {
  expect table_on_legs().response(weight(100, Vector(3, 1, 1))) is :indeterminate(_)
  expect door().response(weight(30, Vector(1, 0, 1))) is :indeterminate(_)
  expect door().response(no_load()) is :indeterminate(_)
  expect flap_with_stop().response(no_load()) is :indeterminate(_)
}

test "four legs have only one set of reactions on the edge of tipping, or with no load" {
  load = each(weight(100, Vector(4, 1, 1)), weight(100, Vector(4, 2, 1)), no_load())
  expect table_on_legs().response(load) is :determinate(_)
}

test "a repeated pin only leaves a choice if it bears something" {
  doubled = three_pins().with_pin(Vector(2, 3, -1), up())
  expect doubled.response(weight(12, Vector(2, 1, 5))) is :determinate(_)
  expect doubled.response(weight(12, Vector(2, 2, 5))) is :indeterminate(_)
}

test "a fourth closed contact leaves a choice, even on the edge" {
  legs = table_on_legs().supports.map(leg => Support.joint(leg.closed()))
  expect Body(legs[..3]).response(weight(100, Vector(4, 1, 1))) is :determinate(_)
  expect Body(legs).response(weight(100, Vector(4, 1, 1))) is :indeterminate(_)
}

test "reactions are the only ones just when the model says so" (seed: u64) {
  Trial { props, load, .. } = samples.trial(seed)
  match body_on(props).response(load) {
    :determinate(_) => expect body_model.is_determinate(props, load)
    :indeterminate(_) => expect not body_model.is_determinate(props, load)
    :escape(_) => expect not body_model.is_held(props, load)
  }
}

fn Body.is_loose(self) -> Bool {
  @free_motion() is some(motion)
    and @allows(motion)
    and motion.kind() != :still
    and motion.at.is_zero()
}

test "a flap is clamped once it has a stop as well as a cable" {
  expect flap().is_loose()
  expect flap_with_stop().free_motion() is none
}

test "a seventh pin clamps a part, but only if it presses it against all of the other six" {
  expect fixture().is_loose()
  expect fixture().with_pin(Vector(3, 3, 2), Vector(-1, -1, -1)).free_motion() is none
  expect fixture().with_pin(Vector(2, 2, 2), up().neg()).is_loose()
}

test "a body that can't lift off anything may still slide or swing" {
  expect Body([]).is_loose() and door().is_loose()
  expect three_pins().with_pin(Vector(2, 2, 1), up().neg()).is_loose()
  expect Body([Support.joint(joints.fixed())]).free_motion() is none
}

test "a body has no free motion just when it holds each force and turn, by the model" (seed: u64) {
  props = samples.trial(seed).props
  units = joints.fixed().resisted_loads()
  if units.all(unit => body_model.is_held(props, unit) and body_model.is_held(props, unit.neg())) {
    expect body_on(props).free_motion() is none
  } else {
    expect body_on(props).is_loose()
  }
}

fn Body.verdict(self, load: Wrench) -> Text {
  match @response(load) {
    :determinate(_) => "determinate"
    :indeterminate(_) => "indeterminate"
    :escape(_) => "escape"
  }
}

fn Body.most(self, standing: Wrench, extra: Wrench) -> Text {
  match @limit(standing, extra) {
    :unlimited => "unlimited"
    :limited(multiple, _) => "{multiple}"
    :not_held(_) => "not held"
  }
}

test "answers don't depend on the supports' order, or on reference points" (
  seed: u64,
  p: Arrow,
  q: Arrow,
) {
  Trial { props, load, extra } = samples.trial(seed)
  (body, reversed, shifted) =
    (body_on(props), body_on(props.reversed()), load.shifted_to(p.vector()))
  expect reversed.verdict(shifted) == body.verdict(load)
  expect reversed.most(shifted, extra.shifted_to(q.vector())) == body.most(load, extra)
  expect reversed.is_loose() == body.is_loose()
  for at, prop in props {
    if prop is :joint(_) or not body.holds(load) { continue }
    expect reversed.share_range(shifted, props.size - 1 - at) == body.share_range(load, at)
  }
}

test "joints alone hold just what they resist in parallel" (seed: u64) {
  Trial { props, load, .. } = samples.trial(seed)
  freedoms = props.map(prop => Freedom.resisting(prop.unit_reactions()))
  expect Body(freedoms.map(joint => Support.joint(joint))).holds(load)
    == Freedom.in_parallel(freedoms).resists(load)
}

test "each refusal of a share says what's wrong" {
  expect ShareError.all.map(error => "{error}") == [
    "there's no support with that index",
    "only a one-way support has a share, and that's a joint",
    "the load isn't held",
  ]
}

fn guyed_mast() -> Body {
  guys = [Vector(3, 0, -4), Vector(-3, 3, -4), Vector(-3, -3, -4)].map(
    direction => Support.one_way(Vector(0, 0, 4), direction)
  )
  Body([Support.joint(joints.ball(Vector.zero()))] + guys)
}

test "a mast's guys hold it against a wind, and can be tightened without limit" {
  wind = Wrench.of_force(Vector(-6, 0, 0), at: Vector(0, 0, 4))
  expect guyed_mast().response(wind) is :indeterminate(_)
  expect [1, 2, 3].map(guy => guyed_mast().share_range(wind, guy))
    == [between(2, none), between(0, none), between(0, none)]
}

test "a mast's guys don't stop it from spinning" {
  expect guyed_mast().response(Wrench.of_turn(up())) is :escape(motion)
    and goes_like(motion, Twist.of_spin(up(), at: Vector.zero()))
}

fn screw_jack(pitch: Fraction) -> Body {
  thread = Support.joint(joints.screw(Vector.zero(), up(), pitch))
  Body([thread, Support.one_way(Vector(2, 0, 0), Vector(0, 1, 0))])
}

test "a pin at a jack's handle stops it from unwinding, unless the thread runs the other way" {
  load = weight(12, Vector.zero())
  expect screw_jack(Fraction(1, 2)).response(load) == :determinate([
    Wrench { at: Vector.zero(), force: Vector(0, -3, 12), moment: Vector(0, 0, -6) },
    Wrench.of_force(Vector(0, 3, 0), at: Vector(2, 0, 0)),
  ])

  unwinding = Twist { at: Vector.zero(), spin: up(), velocity: up().scale(Fraction(-1, 2)) }
  expect screw_jack(Fraction(-1, 2)).response(load) is :escape(motion)
    and goes_like(motion, unwinding)
}

fn hair() -> Fraction {
  Fraction.parse("1/1{"0".repeat(1000)}") else panic("it's a fraction")
}

test "a weight is held a hair inside an edge, and tips a hair outside it" {
  (edge, inward) = (Vector(2, 1, 5), Vector(0, 1, 0).scale(hair()))
  (near, far) = (Fraction(6).sub(Fraction(3).mul(hair())), Fraction(6).mul(hair()))
  expect three_pins().response(weight(12, edge.add(inward))) is :determinate(_)
  expect three_pins().forces(weight(12, edge.add(inward)))
    == [near, near, far].map(share => up().scale(share))
  expect three_pins().has_escape(weight(12, edge.sub(inward)))
}

test "a block may slide a hair upward, but not a hair downward" {
  (level, rise) = (Vector(1, 0, 0), up().scale(hair()))
  expect three_pins().allows(Twist.of_slide(level.add(rise)))
  expect not three_pins().allows(Twist.of_slide(level.sub(rise)))
}

test "a flap's cable goes slack when the flap is lifted hard enough" {
  (standing, lift) = (weight(30, Vector(2, 1, 0)), Wrench.of_force(up(), at: Vector(4, 0, 0)))
  rising = Twist { at: Vector(2, 1, 0), spin: Vector(0, -1, 0), velocity: Vector(0, 0, 2) }
  :limited(multiple, motion) = flap().limit(standing, lift) else panic("a cable can't push")
  expect multiple == Fraction(15) and goes_like(motion, rising)
}
