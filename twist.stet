// Motions of a rigid body.
import ./axis { Axis }
import ./fraction { Fraction }
import ./vector { Vector }

// A motion at one instant: the body's angular velocity, and the velocity of the point of the body
// that's at the reference point `at`. `==` compares these numbers, so use `is_same_motion` for
// motions that may be measured at different points.
pub data Twist { at: Vector, spin: Vector, velocity: Vector }

// What a motion comes to once it's made as simple as it can be.
pub type MotionKind = still | pure_spin | pure_slide | screw

pub Twist is Shown {
  fn text(self) -> Text { "spin {@spin}, velocity {@velocity} at {@at}" }
}

// A spin about an axis through a point.
pub fn Twist.of_spin(spin: Vector, at: Vector) -> Twist {
  Twist { at, spin, velocity: Vector.zero() }
}

// A pure slide, in which every point has the same velocity.
pub fn Twist.of_slide(velocity: Vector) -> Twist {
  Twist { at: Vector.zero(), spin: Vector.zero(), velocity }
}

// Returns the same motion, measured at another point.
pub fn Twist.shifted_to(self, point: Vector) -> Twist {
  Twist { at: point, spin: @spin, velocity: @velocity.add(@spin.cross(point.sub(@at))) }
}

// Returns both motions happening together, measured at this one's reference point.
pub fn Twist.add(self, other: Twist) -> Twist {
  velocity = @velocity.add(other.shifted_to(@at).velocity)
  Twist { at: @at, spin: @spin.add(other.spin), velocity }
}

pub fn Twist.scale(self, factor: Fraction) -> Twist {
  Twist { at: @at, spin: @spin.scale(factor), velocity: @velocity.scale(factor) }
}

// Returns the motion in reverse.
pub fn Twist.neg(self) -> Twist { @scale(Fraction(-1)) }

// Returns true if the two move every point alike, wherever each is measured.
pub fn Twist.is_same_motion(self, other: Twist) -> Bool { self == other.shifted_to(@at) }

// A motion is a pure spin if some point stands still, which needn't be `at`.
pub fn Twist.kind(self) -> MotionKind {
  if @spin.is_zero() {
    return if @velocity.is_zero() { :still } else { :pure_slide }
  }

  if @spin.dot(@velocity).is_zero() { :pure_spin } else { :screw }
}

// Returns the line on which the velocity is parallel to the spin. For a pure spin, that's the line
// that stands still. A motion with no spin is the same at every point, and has none.
pub fn Twist.central_axis(self) -> Axis? {
  axis.central(@spin, @shifted_to(Vector.zero()).velocity)
}
