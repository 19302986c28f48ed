// The motions that a joint or a contact allows, and the loads that it resists.
import ./screw { Screw, reciprocal_basis }
import ./twist { Twist }
import ./vector { Vector }
import ./wrench { Wrench }

// A set of allowed motions, which has every sum and multiple of its members. Each set has just one
// form, so `==` says whether two allow the same motions.
pub type Freedom { allowed: List<Screw>, resisted: List<Screw> }

pub Freedom is Equal

// Allows these motions, all their sums and multiples, and nothing else.
pub fn Freedom.allowing(motions: [Twist]) -> Freedom {
  spanned_by(motions.map(motion => screw_of_motion(motion)))
}

// Allows just the motions on which none of these loads does work.
pub fn Freedom.resisting(loads: [Wrench]) -> Freedom {
  constrained_by(loads.map(load => screw_of_load(load)))
}

// Joints one after another, as in an arm: the last link can make any sum of their motions. With no
// joints, it can't move.
pub fn Freedom.in_series(joints: [Freedom]) -> Freedom {
  spanned_by(joints.flat_map(joint => joint.allowed))
}

// Joints or contacts side by side between the same two bodies: a motion has to suit them all. With
// none, the body is free.
pub fn Freedom.in_parallel(joints: [Freedom]) -> Freedom {
  constrained_by(joints.flat_map(joint => joint.resisted))
}

// Returns the number of degrees of freedom, from 0 to 6.
pub fn Freedom.count(self) -> Int { @allowed.size }

pub fn Freedom.allows(self, motion: Twist) -> Bool {
  screw_of_motion(motion).is_reciprocal_to_all(@resisted)
}

// Returns true if the load is held in full, so that it does no work on any allowed motion.
pub fn Freedom.resists(self, load: Wrench) -> Bool {
  screw_of_load(load).is_reciprocal_to_all(@allowed)
}

// Returns one motion for each degree of freedom, measured at the origin. The allowed motions are
// their sums and multiples. Those with spin come first, and then the pure slides.
pub fn Freedom.motions(self) -> List<Twist> {
  @allowed.map(row => Twist { at: Vector.zero(), spin: row.direction, velocity: row.moment })
}

// Returns `6 - count()` loads, measured at the origin. The resisted loads are their sums and
// multiples. Those with force come first, and then the pure turns.
pub fn Freedom.resisted_loads(self) -> List<Wrench> {
  @resisted.map(row => Wrench { at: Vector.zero(), force: row.direction, moment: row.moment })
}

fn spanned_by(motions: [Screw]) -> Freedom {
  resisted = reciprocal_basis(motions)
  Freedom { allowed: reciprocal_basis(resisted), resisted }
}

fn constrained_by(loads: [Screw]) -> Freedom {
  allowed = reciprocal_basis(loads)
  Freedom { resisted: reciprocal_basis(allowed), allowed }
}

fn screw_of_motion(motion: Twist) -> Screw {
  Screw { direction: motion.spin, moment: motion.shifted_to(Vector.zero()).velocity }
}

fn screw_of_load(load: Wrench) -> Screw {
  Screw { direction: load.force, moment: load.shifted_to(Vector.zero()).moment }
}
