// What a body can rest on or hang from: joints, and supports that act only one way.
//
// A support is kept as it was given, and is made Unreduced here for each of a body's questions.
part proofs/support

import ./directions { ZeroDirection, check_direction }
import ./frame { Frame }
import ./freedom { Freedom, loads_at }
import ./motor { Motor, no_motor, products_commute }
import ./proofs/algebra { RawScalar, raw_zero, raw_zeros, same_scalar, same_vector, scalar }
import ./proofs/joints as lemmas
import ./proofs/linear
import ./proofs/shifts
import ./proofs/signs
import ./rational { Rational, one, ratio, zero }
import ./triple { Triple, zeros }
import ./unreduced { Unreduced }
import ./vector { Vector }
import ./wrench { Wrench }

pub type Support { internal readonly kind: Kind }
  claim if @kind is :one_way(unit) { unit.force.value() != zeros() }

// A one-way support is kept as its reaction at a share of 1, measured at its own point.
internal type Kind = joint(Freedom) | one_way(Wrench)

// The next six are for claims, and the numbers of a motion or a load in them are those at the
// origin.
pub spec fn Support.is_joint(self) -> Bool { @kind is :joint(_) }

// A one-way support's reaction at this share.
pub spec fn Support.reaction_at(self, share: Rational) -> Motor { @unit().times(share) }

pub spec fn Support.permits(self, motion: Motor) -> Bool {
  match @kind {
    :joint(freedom) => freedom.permits(motion)
    :one_way(_) => @unit().product(motion).sign() >= 0
  }
}

pub spec fn Support.can_exert(self, load: Motor) -> Bool {
  match @kind {
    :joint(freedom) => freedom.withstands(load)
    :one_way(_) => any share: Rational { share.sign() >= 0 and load == @reaction_at(share) }
  }
}

// Where the support's reaction to `load` is measured.
pub spec fn Support.point_for(self, load: Wrench) -> Vector {
  if @kind is :one_way(unit) { unit.at } else { load.at }
}

// The other support has just this one's motions and reactions, each one placed.
pub spec fn Support.is_placed_as(self, other: Support, frame: Frame) -> Bool {
  other.is_joint() == @is_joint()
    and (every motion: Motor {
      other.permits(frame.placed_motor(motion)) == @permits(motion)
    })
    and (every load: Motor {
      other.can_exert(frame.placed_motor(load)) == @can_exert(load)
    })
    and (@is_joint() or every share: Rational {
      other.reaction_at(share) == frame.placed_motor(@reaction_at(share))
    })
}

internal spec fn Support.unit(self) -> Motor {
  if @kind is :one_way(unit) { unit.value_at(zeros()) } else { no_motor() }
}

// A support whose reaction is any load that `freedom` resists.
pub fn Support.joint(freedom: Freedom) -> Support {
  claim result.is_joint() and every load: Wrench { result.point_for(load) == load.at }
  claim every motion: Motor { result.permits(motion) == freedom.permits(motion) }
  claim every load: Motor { result.can_exert(load) == freedom.withstands(load) }

  Support { kind: :joint(freedom) }
}

// A frictionless pin that pushes, or a cable that pulls. Its reaction on the body is a force at
// `at`, which is `direction` times a share of zero or more.
pub fn Support.one_way(at: Vector, direction: Vector) -> Support fails ZeroDirection {
  claim fails == (direction.value() == zeros())
  claim if succeeds {
    not result.is_joint() and every load: Wrench { result.point_for(load) == at }
  }

  claim if succeeds {
    every share: Rational {
      result.reaction_at(share).shifted(zeros(), at.value())
        == Motor { direction: direction.value().times(share), moment: zeros() }
    }
  }

  // Its point may not move against its direction.
  claim if succeeds {
    every motion: Motor {
      result.permits(motion)
        == (direction.value().dot(motion.shifted(zeros(), at.value()).moment).sign() >= 0)
    }
  }

  check_direction(direction)
  proof force_at_a_point(at.value(), direction.value())
  Support { kind: :one_way(Wrench.of_force(direction, at)) }
}

// Makes a one-way support from its reaction at a share of 1.
internal fn Support.of_unit(take unit: Wrench) -> Support {
  proved require unit.force.value() != zeros()
  claim not result.is_joint() and result.unit() == unit.value_at(zeros())
  claim every load: Wrench { result.point_for(load) == unit.at }

  Support { kind: :one_way(unit) }
}

internal fn Support.is_one_way(self) -> Bool {
  claim result == not @is_joint()

  @kind is :one_way(_)
}

internal fn Support.allows(self, motion: Unreduced) -> Bool {
  claim result == @permits(motion.value())

  match @kind {
    :joint(freedom) => freedom.resisted.all(load => motion.product_sign(Unreduced(load)) == 0)
    :one_way(unit) => Unreduced.of_load(unit).product_sign(motion) >= 0
  }
}

// The support's reactions are the sums of these loads, each taken zero or more times.
internal fn Support.stop_loads(self) -> List<Unreduced> {
  claim every load in result { @can_exert(load.value()) }
  claim every motion: Motor {
    @permits(motion) == every load in result { load.value().product(motion).sign() >= 0 }
  }

  match @kind {
    :joint(freedom) => {
      loads = freedom.resisted.map(load => Unreduced(load))
      opposites = loads.map(load => load.neg())
      proof pairs_make_a_joint(freedom, loads, opposites)
      loads + opposites
    }
    :one_way(unit) => {
      proof @exerts_its_unit()
      [Unreduced.of_load(unit)]
    }
  }
}

// Returns the motions that are left if the support acts both ways.
internal fn Support.closed(self) -> Freedom {
  claim every load: Motor { result.withstands(load) == @can_exert_either_way(load) }

  proof if @kind is :one_way(unit) { lemmas.one_part(loads_at([unit], zeros())) }
  match @kind {
    :joint(freedom) => freedom
    :one_way(unit) => Freedom.resisting([unit])
  }
}

// Returns a one-way support's reaction at a share of 1, or none for a joint.
internal fn Support.unit_reaction(self) -> Unreduced? {
  claim if result is some(unit) { not @is_joint() and unit.value() == @unit() } else { @is_joint() }

  if @kind is :one_way(unit) { Unreduced.of_load(unit) } else { none }
}

// Measures a reaction to `load` at the point where it's reported.
internal fn Support.measured(self, reaction: Unreduced, load: Wrench) -> Wrench {
  claim result.at == @point_for(load) and result.value_at(zeros()) == reaction.value()

  match @kind {
    :joint(_) => reaction.load_at(load.at)
    :one_way(unit) => reaction.load_at(unit.at)
  }
}
