// Asks each question of each layout of 200 supports, under the longest loads that README.md's
// promise covers.
import big { Integer, Nat }
import random
import twists { Fraction, Vector, Wrench }
import twists/joints
import ./layouts { Layout, draw_body, draw_vector }
import ./questions { Exam, ensure }

// Draws a number of just under 30,000 digits, which leaves room for the supports' own.
fn long_number(edit rng: random.Rng) -> Integer {
  Nat.from_limbs(List.filled_by(1555, _ => u64(rng.below(Int.max_value())))).to_integer()
}

// Returns what cancels the reactions, each at a long share. The shares have one long denominator.
fn long_load(reactions: [Wrench], edit rng: random.Rng) -> Wrench {
  one = Integer.from_int(1)
  var load = Wrench.of_force(Vector.zero(), at: draw_vector(edit rng, 100_000))
  for reaction in reactions {
    share = Fraction.of_integers(long_number(edit rng), one) else panic("one isn't zero")
    load = load.add(reaction.scale(share.neg()))
  }

  load.scale(Fraction.of_integers(one, long_number(edit rng)) else panic("it isn't zero"))
}

// A load that few supports bear is on the very edge of tipping, where its last digit decides. A
// load and its own reverse tie on every motion.
fn ask_about_long_loads(exam: Exam, units: [Wrench], name: Str, edit rng: random.Rng) {
  short = units[0].neg()
  stray = long_load(joints.fixed().resisted_loads(), edit rng)
  _ = exam.ask_for_limit(short, stray, name)
  for others in [2, 50] {
    bearing = List.filled_by(others, _ => units[rng.below(200)])
    load = long_load(bearing, edit rng).add(short)
    ensure(exam.ask_about_load(load, name).admit(Fraction(1)), "the shares ({name})")
    _ = exam.ask_for_limit(load, stray, name)
    _ = exam.ask_for_limit(load, load.neg(), name)
  }
}

fn ask_about_long_motion(exam: Exam, name: Str, edit rng: random.Rng) {
  short = exam.ask_for_free_motion(name) else return
  factor = Fraction.of_integers(long_number(edit rng), long_number(edit rng)) else panic("not zero")
  motion = short.scale(factor).shifted_to(draw_vector(edit rng, 100_000))
  exam.ask_about_motion(motion, name)
}

fn main() {
  var rng = random.new(2)
  for layout in Layout.all {
    (body, units) = draw_body(layout, edit rng)
    exam = Exam.with_long_loads(body)
    ask_about_long_loads(exam, units, layout.name, edit rng)
    ask_about_long_motion(exam, layout.name, edit rng)
  }
}
