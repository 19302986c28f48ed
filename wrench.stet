// Loads on a rigid body.
import ./axis { Axis }
import ./fraction { Fraction }
import ./motor { Motor, no_motor }
import ./proofs/axes
import ./proofs/shifts
import ./triple { Triple, zeros }
import ./twist { Twist }
import ./vector { Vector }

// A load: a force, and the moment of the whole load about the reference point `at`. `==` compares
// these numbers, so use `is_same_load` for loads that may be measured at different points.
pub data Wrench { at: Vector, force: Vector, moment: Vector }

// What a load comes to once it's made as simple as it can be.
pub type LoadKind = nothing | pure_force | pure_turn | mixture

// The load's six numbers as they're stored, for use in claims.
pub spec fn Wrench.value(self) -> Motor {
  Motor { direction: @force.value(), moment: @moment.value() }
}

// What those numbers would be at any point, for use in claims.
pub spec fn Wrench.value_at(self, point: Triple) -> Motor { @value().shifted(@at.value(), point) }

pub Wrench is Shown {
  fn text(self) -> Text { "force {@force}, moment {@moment} about {@at}" }
}

// A force that acts through a point.
pub fn Wrench.of_force(force: Vector, at: Vector) -> Wrench {
  claim result.at == at and result.value() == Motor { direction: force.value(), moment: zeros() }

  // This is the law of the lever: the moment about any point is the arm × the force.
  claim every p: Triple {
    result.value_at(p).moment == at.value().minus(p).cross(force.value())
  } by {
    shifts.shift_without_moment(force.value(), at.value(), p)
  }

  Wrench { at, force, moment: Vector.zero() }
}

// A pure turn, or couple, which has the same moment about every point.
pub fn Wrench.of_turn(moment: Vector) -> Wrench {
  spec turn = Motor { direction: zeros(), moment: moment.value() }

  claim result.at.value() == zeros() and result.value() == turn
  claim every p: Triple { result.value_at(p) == turn } by {
    shifts.shift_without_direction(turn, zeros(), p)
  }

  Wrench { at: Vector.zero(), force: Vector.zero(), moment }
}

// Returns the same load, measured at another point.
pub fn Wrench.shifted_to(self, point: Vector) -> Wrench {
  claim result.at == point and result.value() == @value_at(point.value())
  claim every p: Triple { result.value_at(p) == @value_at(p) } by {
    shifts.shift_twice(@value(), @at.value(), point.value(), p)
  }

  Wrench { at: point, force: @force, moment: @moment.add(@force.cross(point.sub(@at))) }
}

// Returns both loads acting together, measured at this one's reference point.
pub fn Wrench.add(self, other: Wrench) -> Wrench {
  claim result.at == @at
  claim every p: Triple { result.value_at(p) == @value_at(p).plus(other.value_at(p)) } by {
    shifts.shift_sum(@value(), other.value_at(@at.value()), @at.value(), p)
  }

  moment = @moment.add(other.shifted_to(@at).moment)
  Wrench { at: @at, force: @force.add(other.force), moment }
}

pub fn Wrench.scale(self, factor: Fraction) -> Wrench {
  claim result.at == @at
  claim every p: Triple { result.value_at(p) == @value_at(p).times(factor.value()) } by {
    shifts.shift_multiple(@value(), factor.value(), @at.value(), p)
  }

  Wrench { at: @at, force: @force.scale(factor), moment: @moment.scale(factor) }
}

// Returns the load that balances this one.
pub fn Wrench.neg(self) -> Wrench {
  claim result.at == @at
  claim every p: Triple { @value_at(p).plus(result.value_at(p)) == no_motor() } by {
    shifts.reverse_cancels(@value_at(p))
  }

  @scale(Fraction(-1))
}

// Returns true if the two have the same effect on a rigid body, wherever each is measured.
pub fn Wrench.is_same_load(self, other: Wrench) -> Bool {
  claim result == every p: Triple { @value_at(p) == other.value_at(p) }

  shifted = other.shifted_to(@at)
  proof shifts.shift_any_nowhere(@at.value())
  proof @force.equals_by_value(shifted.force)
  proof @moment.equals_by_value(shifted.moment)
  self == shifted
}

// Returns the rate at which the load does work on a body that moves like this. The two may be
// measured at different points.
pub fn Wrench.power(self, motion: Twist) -> Fraction {
  // It's force · velocity + moment · spin, at whichever point both are measured.
  claim every p: Triple { result.value() == @value_at(p).product(motion.value_at(p)) } by {
    shifts.shift_product(@value(), motion.value_at(@at.value()), @at.value(), p)
  }

  @force.dot(motion.shifted_to(@at).velocity).add(@moment.dot(motion.spin))
}

// A load is a pure force if it has no moment about some point, which needn't be `at`.
pub fn Wrench.kind(self) -> LoadKind {
  spec has_force = @force.value() != zeros()
  spec has_no_moment_somewhere = any p: Triple { @value_at(p).moment == zeros() }

  claim (result == :nothing) == (not has_force and has_no_moment_somewhere)
  claim (result == :pure_force) == (has_force and has_no_moment_somewhere)
  claim (result == :pure_turn) == (not has_force and not has_no_moment_somewhere)
  claim (result == :mixture) == (has_force and not has_no_moment_somewhere)

  proof axes.when_moment_vanishes(@value(), @at.value())

  if @force.is_zero() {
    return if @moment.is_zero() { :nothing } else { :pure_turn }
  }

  if @force.dot(@moment).is_zero() { :pure_force } else { :mixture }
}

// Returns the line on which the moment is parallel to the force. For a pure force, that's its line
// of action. A load with no force is the same at every point, and has none.
pub fn Wrench.central_axis(self) -> Axis? {
  claim (result is none) == (@force.value() == zeros())
  claim if result is some(line) { line.is_central(@value(), @at.value()) }

  prove every p: Triple { @value_at(zeros()).shifted(zeros(), p) == @value_at(p) } by {
    shifts.shift_twice(@value(), @at.value(), zeros(), p)
  }

  axis.central(@force, @shifted_to(Vector.zero()).moment)
}
