// What the tests of bodies and of placements share.
import ./body { Body }
import ./joints
import ./support { Support }
import ./twist { Twist }
import ./vector { Vector }
import ./wrench { Wrench }

pub fn weight(size: Int, at: Vector) -> Wrench { Wrench.of_force(Vector(0, 0, -size), at) }

// A flap on a hinge along the y axis, with a cable that holds up its far edge.
pub fn flap() -> Body {
  hinge = joints.hinge(Vector.zero(), Vector(0, 1, 0))
  Body([Support.joint(hinge), Support.one_way(Vector(4, 0, 0), Vector(-4, 0, 3))])
}

// Returns true if the motion is a positive multiple of the other, and is measured at its point.
pub fn goes_like(motion: Twist, other: Twist) -> Bool {
  rate = motion.spin.dot(other.spin).div(other.spin.dot(other.spin)) else panic("the other spins")
  rate.sign() > 0 and motion == other.scale(rate)
}
