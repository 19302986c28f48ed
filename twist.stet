// Motions of a rigid body.
import ./axis { Axis }
import ./fraction { Fraction }
import ./motor { Motor, no_motor }
import ./proofs/axes
import ./proofs/shifts
import ./triple { Triple, zeros }
import ./vector { Vector }

// A motion at one instant: the body's angular velocity, and the velocity of the point of the body
// that's at the reference point `at`. `==` compares these numbers, so use `is_same_motion` for
// motions that may be measured at different points.
pub data Twist { at: Vector, spin: Vector, velocity: Vector }

// What a motion comes to once it's made as simple as it can be.
pub type MotionKind = still | pure_spin | pure_slide | screw

// The motion's six numbers as they're stored, for use in claims.
pub spec fn Twist.value(self) -> Motor {
  Motor { direction: @spin.value(), moment: @velocity.value() }
}

// What those numbers would be at any point, for use in claims.
pub spec fn Twist.value_at(self, point: Triple) -> Motor { @value().shifted(@at.value(), point) }

pub Twist is Shown {
  fn text(self) -> Text { "spin {@spin}, velocity {@velocity} at {@at}" }
}

// A spin about an axis through a point.
pub fn Twist.of_spin(spin: Vector, at: Vector) -> Twist {
  claim result.at == at and result.value() == Motor { direction: spin.value(), moment: zeros() }

  // Each point goes round the axis, counterclockwise if the spin points at you.
  claim every p: Triple {
    result.value_at(p).moment == spin.value().cross(p.minus(at.value()))
  } by {
    shifts.shift_without_moment(spin.value(), at.value(), p)
  }

  Twist { at, spin, velocity: Vector.zero() }
}

// A pure slide, in which every point has the same velocity.
pub fn Twist.of_slide(velocity: Vector) -> Twist {
  spec slide = Motor { direction: zeros(), moment: velocity.value() }

  claim result.at.value() == zeros() and result.value() == slide
  claim every p: Triple { result.value_at(p) == slide } by {
    shifts.shift_without_direction(slide, zeros(), p)
  }

  Twist { at: Vector.zero(), spin: Vector.zero(), velocity }
}

// Returns the same motion, measured at another point.
pub fn Twist.shifted_to(self, point: Vector) -> Twist {
  claim result.at == point and result.value() == @value_at(point.value())
  claim every p: Triple { result.value_at(p) == @value_at(p) } by {
    shifts.shift_twice(@value(), @at.value(), point.value(), p)
  }

  Twist { at: point, spin: @spin, velocity: @velocity.add(@spin.cross(point.sub(@at))) }
}

// Returns both motions happening together, measured at this one's reference point.
pub fn Twist.add(self, other: Twist) -> Twist {
  claim result.at == @at
  claim every p: Triple { result.value_at(p) == @value_at(p).plus(other.value_at(p)) } by {
    shifts.shift_sum(@value(), other.value_at(@at.value()), @at.value(), p)
  }

  velocity = @velocity.add(other.shifted_to(@at).velocity)
  Twist { at: @at, spin: @spin.add(other.spin), velocity }
}

pub fn Twist.scale(self, factor: Fraction) -> Twist {
  claim result.at == @at
  claim every p: Triple { result.value_at(p) == @value_at(p).times(factor.value()) } by {
    shifts.shift_multiple(@value(), factor.value(), @at.value(), p)
  }

  Twist { at: @at, spin: @spin.scale(factor), velocity: @velocity.scale(factor) }
}

// Returns the motion in reverse.
pub fn Twist.neg(self) -> Twist {
  claim result.at == @at
  claim every p: Triple { @value_at(p).plus(result.value_at(p)) == no_motor() } by {
    shifts.reverse_cancels(@value_at(p))
  }

  @scale(Fraction(-1))
}

// Returns true if the two move every point alike, wherever each is measured.
pub fn Twist.is_same_motion(self, other: Twist) -> Bool {
  claim result == every p: Triple { @value_at(p) == other.value_at(p) }

  shifted = other.shifted_to(@at)
  proof shifts.shift_any_nowhere(@at.value())
  proof @spin.equals_by_value(shifted.spin)
  proof @velocity.equals_by_value(shifted.velocity)
  self == shifted
}

// A motion is a pure spin if some point stands still, which needn't be `at`.
pub fn Twist.kind(self) -> MotionKind {
  spec has_spin = @spin.value() != zeros()
  spec is_still_somewhere = any p: Triple { @value_at(p).moment == zeros() }

  claim (result == :still) == (not has_spin and is_still_somewhere)
  claim (result == :pure_spin) == (has_spin and is_still_somewhere)
  claim (result == :pure_slide) == (not has_spin and not is_still_somewhere)
  claim (result == :screw) == (has_spin and not is_still_somewhere)

  proof axes.when_moment_vanishes(@value(), @at.value())

  if @spin.is_zero() {
    return if @velocity.is_zero() { :still } else { :pure_slide }
  }

  if @spin.dot(@velocity).is_zero() { :pure_spin } else { :screw }
}

// Returns the line on which the velocity is parallel to the spin. For a pure spin, that's the line
// that stands still. A motion with no spin is the same at every point, and has none.
pub fn Twist.central_axis(self) -> Axis? {
  claim (result is none) == (@spin.value() == zeros())
  claim if result is some(line) { line.is_central(@value(), @at.value()) }

  prove every p: Triple { @value_at(zeros()).shifted(zeros(), p) == @value_at(p) } by {
    shifts.shift_twice(@value(), @at.value(), zeros(), p)
  }

  axis.central(@spin, @shifted_to(Vector.zero()).velocity)
}
