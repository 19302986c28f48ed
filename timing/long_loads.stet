// Asks each question of each layout of 200 supports, under the longest loads that README.md's
// promise covers. Each answer has to be right, and to come within a second.
import big { Integer, Nat }
import random
import twists { Body, Fraction, Vector, Wrench }
import twists/joints
import ../test/checks { ensure, timed }
import ../test/two_hundred_supports { Layout, ask_about_load, ask_for_limit, draw_body, scattered }

// Draws a number of just under 30,000 digits, which leaves room for the supports' own.
fn long_number(edit rng: random.Rng) -> Integer {
  Nat.from_limbs(List.filled_by(1555, _ => u64(rng.below(Int.max_value())))).to_integer()
}

// Returns what cancels the reactions, each at a long share. The shares have one long denominator.
fn long_load(reactions: [Wrench], edit rng: random.Rng) -> Wrench {
  one = Integer.from_int(1)
  var load = Wrench.of_force(Vector.zero(), at: scattered(edit rng, 100_000))
  for reaction in reactions {
    share = Fraction.of_integers(long_number(edit rng), one) else panic("one isn't zero")
    load = load.add(reaction.scale(share.neg()))
  }

  load.scale(Fraction.of_integers(one, long_number(edit rng)) else panic("it isn't zero"))
}

// A load that few supports bear is on the very edge of tipping, where its last digit decides. A
// load and its own reverse tie on every motion.
fn ask_about_long_loads(body: Body, units: [Wrench], name: Str, edit rng: random.Rng) {
  short = units[0].neg()
  stray = long_load(joints.fixed().resisted_loads(), edit rng)
  ask_for_limit(body, short, stray, name)
  for others in [2, 50] {
    bearing = List.filled_by(others, _ => units[rng.below(200)])
    load = long_load(bearing, edit rng).add(short)
    ask_about_load(body, load, name)
    ask_for_limit(body, load, stray, name)
    ask_for_limit(body, load, load.neg(), name)
  }
}

// An allowed motion has to be tried on every support, so it takes the longest.
fn ask_about_long_motion(body: Body, name: Str, edit rng: random.Rng) {
  short = body.free_motion() else return
  factor = Fraction.of_integers(long_number(edit rng), long_number(edit rng)) else panic("not zero")
  motion = short.scale(factor).shifted_to(scattered(edit rng, 100_000))
  ensure(timed("allowing on {name}", () => body.allows(motion)), "freedom on {name}")
}

fn main() {
  var rng = random.new(2)
  for layout in Layout.all {
    (body, units) = draw_body(layout, edit rng)
    ask_about_long_loads(body, units, layout.name, edit rng)
    ask_about_long_motion(body, layout.name, edit rng)
  }
}
