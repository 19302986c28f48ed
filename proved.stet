// The rules that compare several calls of the package. This file is only here for its proofs.
import ./twists { Fraction, Freedom, Twist, Vector, Wrench }

// Shifting a load and a motion, even to different points, doesn't change the power.
pub fn powers(load: Wrench, motion: Twist, p: Vector, q: Vector) -> (Fraction, Fraction) {
  claim result.0.value() == result.1.value()

  (load.power(motion), load.shifted_to(p).power(motion.shifted_to(q)))
}

// A resisted load does no work on an allowed motion, wherever each of them is measured.
pub fn resisted_loads_do_no_work(freedom: Freedom, load: Wrench, motion: Twist) -> Bool {
  claim result

  if not freedom.resists(load) or not freedom.allows(motion) { return true }
  load.power(motion).is_zero()
}
