// The motions that a joint or a contact allows, and the loads that it resists.
part proofs/freedom

import ./motor { Amounts, Motor, is_in_span, is_reciprocal, no_motor, weighted_sum }
import ./proofs/elimination
import ./proofs/linear
import ./proofs/shifts
import ./proofs/spans
import ./rational { Rational, one, zero }
import ./screw {
  Screw, are_complements, are_independent, complement_twice, is_echelon, reciprocal_basis,
  singles_out,
}
import ./shapes { values_of }
import ./triple { Triple, zeros }
import ./twist { Twist }
import ./vector { Vector }
import ./wrench { Wrench }

// A set of allowed motions, which has every sum and multiple of its members. Each set has just one
// form, so `==` says whether two allow the same motions.
pub type Freedom { allowed: List<Screw>, internal readonly resisted: List<Screw> }
  claim are_complements(values_of(@allowed), values_of(@resisted))
    and are_complements(values_of(@resisted), values_of(@allowed))
  claim are_independent(values_of(@allowed)) and are_independent(values_of(@resisted))
  claim @allowed.size + @resisted.size == 6
  claim is_echelon(values_of(@allowed)) and is_echelon(values_of(@resisted))

pub Freedom is Equal

// What `allows` and `resists` answer, for any six numbers at the origin. These are for claims.
pub spec fn Freedom.permits(self, motion: Motor) -> Bool {
  is_reciprocal(motion, values_of(@resisted))
}

pub spec fn Freedom.withstands(self, load: Motor) -> Bool {
  is_reciprocal(load, values_of(@allowed))
}

// What `allows` answers, for the six numbers at any point.
pub spec fn Freedom.permits_at(self, motion: Motor, point: Triple) -> Bool {
  @permits(motion.shifted(point, zeros()))
}

// Two sets are `==` exactly when they allow the same motions, and exactly when they resist the same
// loads.
pub proof fn Freedom.equals_by_value(self, other: Freedom) {
  spec allow_alike = every motion: Motor { @permits(motion) == other.permits(motion) }
  spec resist_alike = every load: Motor { @withstands(load) == other.withstands(load) }

  claim (self == other) == allow_alike
  claim (self == other) == resist_alike

  (motions, loads) = (values_of(@allowed), values_of(@resisted))

  // Sets that allow alike resist alike, and the other way round.
  screw.complements_span_alike(motions, loads, values_of(other.allowed), values_of(other.resisted))
  if allow_alike or resist_alike {
    screw.echelon_is_unique(motions, values_of(other.allowed))
    screw.echelon_is_unique(loads, values_of(other.resisted))
    screw.are_equal_by_value(@allowed, other.allowed)
    screw.are_equal_by_value(@resisted, other.resisted)
  }
}

// The numbers of each motion at a point.
pub spec fn motions_at(motions: [Twist], point: Triple) -> [Motor] {
  opaque

  claim result.size == motions.size
  claim every i in 0..motions.size { result[i] == motions[i].value_at(point) }

  motions.map(motion => motion.value_at(point))
}

// The numbers of each load at a point.
pub spec fn loads_at(loads: [Wrench], point: Triple) -> [Motor] {
  opaque

  claim result.size == loads.size
  claim every i in 0..loads.size { result[i] == loads[i].value_at(point) }

  loads.map(load => load.value_at(point))
}

// Says that a load does no work on any of these motions. Its numbers are those at the origin.
pub spec fn works_on_none(load: Motor, motions: [Twist]) -> Bool {
  every motion in motions { load.product(motion.value_at(zeros())) == zero() }
}

// Says that none of these loads does work on a motion. Its numbers are those at the origin.
pub spec fn is_worked_by_none(motion: Motor, loads: [Wrench]) -> Bool {
  every load in loads { motion.product(load.value_at(zeros())) == zero() }
}

// Says that a load does work on the motion at `at`, and on no other. Its numbers are those at the
// origin.
pub spec fn works_only_on(load: Motor, motions: [Twist], at: Int) -> Bool {
  every i in 0..motions.size {
    (load.product(motions[i].value_at(zeros())) != zero()) == (i == at)
  }
}

// Says that the load at `at` does work on a motion, and that no other does. Its numbers are those
// at the origin.
pub spec fn is_worked_only_by(motion: Motor, loads: [Wrench], at: Int) -> Bool {
  every i in 0..loads.size {
    (motion.product(loads[i].value_at(zeros())) != zero()) == (i == at)
  }
}

// Says that each item's first nonzero number is 1, and is further along than in the item before. So
// those with a direction come first.
pub spec fn are_in_order(items: [Motor]) -> Bool {
  (every item in items { item.number(item.lead()) == one() })
    and every i in 1..items.size { items[i - 1].lead() < items[i].lead() }
}

// Allows these motions, all their sums and multiples, and nothing else.
pub fn Freedom.allowing(motions: [Twist]) -> Freedom {
  claim every load: Motor { result.withstands(load) == works_on_none(load, motions) }
  claim every p: Triple {
    every motion: Motor {
      result.permits_at(motion, p) == motion.is_combination(motions_at(motions, p))
    }
  } by {
    permits_combinations(result, motions, motion, p)
  }

  spanned_by(motions.map(motion => screw_of_motion(motion)))
}

// Allows just the motions on which none of these loads does work.
pub fn Freedom.resisting(loads: [Wrench]) -> Freedom {
  claim every motion: Motor { result.permits(motion) == is_worked_by_none(motion, loads) }
  claim every load: Motor {
    result.withstands(load) == load.is_combination(loads_at(loads, zeros()))
  } by {
    withstands_combinations(result, loads, load)
  }

  constrained_by(loads.map(load => screw_of_load(load)))
}

// Joints one after another, as in an arm: the last link can make any sum of their motions. With no
// joints, it can't move.
pub fn Freedom.in_series(joints: [Freedom]) -> Freedom {
  claim every load: Motor {
    result.withstands(load) == every joint in joints { joint.withstands(load) }
  }

  spanned_by(joints.flat_map(joint => joint.allowed))
}

// Joints or contacts side by side between the same two bodies: a motion has to suit them all. With
// none, the body is free.
pub fn Freedom.in_parallel(joints: [Freedom]) -> Freedom {
  claim every motion: Motor {
    result.permits(motion) == every joint in joints { joint.permits(motion) }
  }

  loads = joints.flat_map(joint => joint.resisted)
  prove every load in values_of(loads) {
    any joint in joints { values_of(joint.resisted).has(load) }
  }

  constrained_by(loads)
}

// Returns the number of degrees of freedom, from 0 to 6.
pub fn Freedom.count(self) -> Int {
  claim 0 <= result <= 6

  @allowed.size
}

pub fn Freedom.allows(self, motion: Twist) -> Bool {
  spec numbers = motion.value_at(zeros())

  claim result == @permits(numbers)
  claim every p: Triple { result == @permits_at(motion.value_at(p), p) } by {
    shifts.shift_twice(motion.value(), motion.at.value(), p, zeros())
  }

  claim result == every load: Motor {
    if @withstands(load) { numbers.product(load) == zero() }
  }

  screw_of_motion(motion).is_reciprocal_to_all(@resisted)
}

// Returns true if the load is held in full, so that it does no work on any allowed motion.
pub fn Freedom.resists(self, load: Wrench) -> Bool {
  spec numbers = load.value_at(zeros())

  claim result == @withstands(numbers)
  claim result == every motion: Motor {
    if @permits(motion) { numbers.product(motion) == zero() }
  }

  screw_of_load(load).is_reciprocal_to_all(@allowed)
}

// Returns one motion for each degree of freedom, measured at the origin. The allowed motions are
// their sums and multiples. Those with spin come first, and then the pure slides.
pub fn Freedom.motions(self) -> List<Twist> {
  claim result.size == @count()
  claim every motion in result { motion.at.value() == zeros() }
  claim are_in_order(result.map(motion => motion.value())) by {
    echelon_is_in_order(values_of(@allowed), result.map(motion => motion.value()))
  }

  claim every motion in result { @permits(motion.value_at(zeros())) }
  claim every load: Motor { @withstands(load) == works_on_none(load, result) }
  claim every p: Triple {
    every motion: Motor {
      @permits_at(motion, p) == motion.is_combination(motions_at(result, p))
    }
  } by {
    permits_combinations(self, result, motion, p)
  }

  // No freedom is counted twice.
  claim every at in 0..result.size {
    any load: Motor { works_only_on(load, result, at) }
  } by {
    prove every load: Motor {
      if singles_out(load, values_of(@allowed), at) { works_only_on(load, result, at) }
    }
  }

  proof shifts.shift_any_nowhere(zeros())

  motions =
    @allowed.map(row => Twist { at: Vector.zero(), spin: row.direction, velocity: row.moment })
  prove motions_at(motions, zeros()) == values_of(@allowed)
  motions
}

// Returns `6 - count()` loads, measured at the origin. The resisted loads are their sums and
// multiples. Those with force come first, and then the pure turns.
pub fn Freedom.resisted_loads(self) -> List<Wrench> {
  claim result.size == 6 - @count()
  claim every load in result { load.at.value() == zeros() }
  claim are_in_order(result.map(load => load.value())) by {
    echelon_is_in_order(values_of(@resisted), result.map(load => load.value()))
  }

  claim every load in result { @withstands(load.value_at(zeros())) }
  claim every motion: Motor { @permits(motion) == is_worked_by_none(motion, result) }
  claim every load: Motor {
    @withstands(load) == load.is_combination(loads_at(result, zeros()))
  } by {
    withstands_combinations(self, result, load)
  }

  // No load is counted twice.
  claim every at in 0..result.size {
    any motion: Motor { is_worked_only_by(motion, result, at) }
  } by {
    prove every motion: Motor {
      if singles_out(motion, values_of(@resisted), at) { is_worked_only_by(motion, result, at) }
    }
  }

  proof shifts.shift_any_nowhere(zeros())

  loads =
    @resisted.map(row => Wrench { at: Vector.zero(), force: row.direction, moment: row.moment })
  prove loads_at(loads, zeros()) == values_of(@resisted)
  loads
}

fn spanned_by(motions: [Screw]) -> Freedom {
  claim every load: Motor {
    result.withstands(load) == is_reciprocal(load, values_of(motions))
  }

  resisted = reciprocal_basis(motions)
  allowed = reciprocal_basis(resisted)
  proof complement_twice(values_of(motions), values_of(resisted), values_of(allowed))
  Freedom { allowed, resisted }
}

fn constrained_by(loads: [Screw]) -> Freedom {
  claim every motion: Motor {
    result.permits(motion) == is_reciprocal(motion, values_of(loads))
  }

  allowed = reciprocal_basis(loads)
  resisted = reciprocal_basis(allowed)
  proof complement_twice(values_of(loads), values_of(allowed), values_of(resisted))
  Freedom { allowed, resisted }
}

fn screw_of_motion(motion: Twist) -> Screw {
  claim result.value() == motion.value_at(zeros())

  Screw { direction: motion.spin, moment: motion.shifted_to(Vector.zero()).velocity }
}

fn screw_of_load(load: Wrench) -> Screw {
  claim result.value() == load.value_at(zeros())

  Screw { direction: load.force, moment: load.shifted_to(Vector.zero()).moment }
}
