// Asks each question of 200 supports with three-decimal coordinates, under short loads and under
// the longest that README.md promises. Each answer has to be right, and to come within a second.
import big { Integer, Nat }
import math { pi }
import random
import twists { Body, Fraction, Support, Vector, Wrench }
import twists/joints
import ./checks { cancels, ensure, timed }

// The rings and the curve come in order, which tempts a search to creep along them.
type Layout = scattered | leaning | ring | twisted_ring | curve | repeated | hinges | contacts

fn thousandths(x: Int, y: Int, z: Int) -> Vector { Vector(x, y, z).scale(Fraction(1, 1000)) }

fn scattered(edit rng: random.Rng, reach: Int) -> Vector {
  [x, y, z] = List.filled_by(3, _ => rng.below(2 * reach + 1) - reach) else panic("there are three")
  thousandths(x, y, z)
}

fn on_ring(angle: F64, height: F64) -> Vector {
  [x, y, z] = [angle.cos(), angle.sin(), height].map(n => (n * 1e4).to_int() else panic("finite"))
    else panic("there are three")
  thousandths(x, y, z)
}

// Returns the reaction of support `i` at a share of 1.
fn unit_reaction(layout: Layout, i: Int, edit rng: random.Rng) -> Wrench {
  (up, angle) = (Vector(0, 0, 5), F64(i) * pi / 100.0)
  (at, direction) = match layout {
    :scattered | :hinges | :contacts => (scattered(edit rng, 100_000), scattered(edit rng, 100_000))
    :leaning => (scattered(edit rng, 100_000), scattered(edit rng, 3000).add(up))
    :ring => (on_ring(angle, 0.0), up)
    :twisted_ring => (on_ring(2.0 * angle, (3.0 * angle).sin()), on_ring(angle, 1.0))
    :curve => (thousandths(i * i * i, 0, i * i), thousandths(1, i, i * i))
    :repeated => (scattered(edit rng, 1), thousandths(rng.below(3) - 1, rng.below(3) - 1, 1))
  }

  Wrench.of_force(direction, at)
}

// Support 0 is always one-way, so that it has a share.
fn support(layout: Layout, i: Int, unit: Wrench) -> Support fails joints.ZeroDirection {
  match layout {
    :hinges if i > 0 => Support.joint(joints.hinge(unit.at, unit.force))
    :contacts if i > 0 => Support.joint(joints.smooth_contact(unit.at, unit.force))
    else => Support.one_way(unit.at, unit.force)
  }
}

// Draws a number of just under 30,000 digits, which leaves room for the supports' own.
fn long_number(edit rng: random.Rng) -> Integer {
  Nat.from_limbs(List.filled_by(1555, _ => u64(rng.below(Int.max_value())))).to_integer()
}

// Returns what cancels the reactions, each at a long share. The shares have one long denominator.
fn long_load(reactions: [Wrench], edit rng: random.Rng) -> Wrench {
  one = Integer.from_int(1)
  var load = Wrench.of_force(Vector.zero(), at: scattered(edit rng, 100_000))
  for reaction in reactions {
    share = Fraction.of_integers(long_number(edit rng), one) else panic("one isn't zero")
    load = load.add(reaction.scale(share.neg()))
  }

  load.scale(Fraction.of_integers(one, long_number(edit rng)) else panic("it isn't zero"))
}

// The load is one that support 0 holds with a share of 1, together with some others.
fn ask_about_load(body: Body, load: Wrench, name: Str) {
  ensure(timed("holding on {name}", () => body.holds(load)), "holding on {name}")

  match timed("the response on {name}", () => body.response(load)) {
    :determinate(reactions) | :indeterminate(reactions) =>
      ensure(cancels(reactions, load), "reactions on {name}")
    :escape(_) => ensure(false, "an escape on {name}")
  }

  range = timed("the share range on {name}", () => {
    body.share_range(load, 0) catch e { panic("no shares on {name}: {e}") }
  })

  ensure(range.least.compare(Fraction(1)) <= 0, "the least share on {name}")
  ensure((range.greatest?.compare(Fraction(1)) else 1) >= 0, "the greatest share on {name}")
}

// The standing load is one that's held.
fn ask_for_limit(body: Body, standing: Wrench, extra: Wrench, name: Str) {
  match timed("the limit on {name}", () => body.limit(standing, extra)) {
    :limited(multiple, motion) => {
      ensure(body.allows(motion), "the motion on {name}")
      ensure(standing.power(motion).neg().div(extra.power(motion)) == multiple, "power on {name}")
    }
    :unlimited => ensure(body.holds(extra), "no limit on {name}")
    :not_held(_) => ensure(false, "not held on {name}")
  }
}

fn ask_about_short_loads(body: Body, units: [Wrench], name: Str, edit rng: random.Rng) {
  for others in [0, 1, 5, 50] {
    var load = units[0].neg()
    for _ in 0..others { load = load.add(units[rng.below(200)].neg()) }
    extra = Wrench.of_force(scattered(edit rng, 100_000), at: scattered(edit rng, 100_000))
    ask_about_load(body, load, name)
    ask_for_limit(body, load, extra, name)
    ask_for_limit(body, load, units[rng.below(200)], name)
  }
}

// A load that few supports bear is on the very edge of tipping, where its last digit decides. A
// load and its own reverse tie on every motion.
fn ask_about_long_loads(body: Body, units: [Wrench], name: Str, edit rng: random.Rng) {
  short = units[0].neg()
  stray = long_load(joints.fixed().resisted_loads(), edit rng)
  ask_for_limit(body, short, stray, name)
  for others in [2, 50] {
    bearing = List.filled_by(others, _ => units[rng.below(200)])
    load = long_load(bearing, edit rng).add(short)
    ask_about_load(body, load, name)
    ask_for_limit(body, load, stray, name)
    ask_for_limit(body, load, load.neg(), name)
  }
}

// An allowed motion has to be tried on every support, so it takes the longest.
fn ask_about_motions(body: Body, name: Str, edit rng: random.Rng) {
  motion = timed("the free motion on {name}", () => body.free_motion()) else return
  long = Fraction.of_integers(long_number(edit rng), long_number(edit rng)) else panic("not zero")
  for each in [motion, motion.scale(long).shifted_to(scattered(edit rng, 100_000))] {
    ensure(timed("allowing on {name}", () => body.allows(each)), "freedom on {name}")
  }
}

fn main() {
  var rng = random.new(1), digits = random.new(2)
  for layout in Layout.all {
    units = List.filled_by(200, i => unit_reaction(layout, i, edit rng))
    body = Body(List.filled_by(200, i => support(layout, i, units[i])))
    ask_about_short_loads(body, units, layout.name, edit rng)
    ask_about_long_loads(body, units, "{layout.name}, under a long load", edit digits)
    ask_about_motions(body, layout.name, edit digits)
  }
}
