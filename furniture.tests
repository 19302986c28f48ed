// The bodies and loads that the tests of bodies and of placements share.
import ./body { Body }
import ./joints
import ./support { Support }
import ./vector { Vector }
import ./wrench { Wrench }

pub fn weight(size: Int, at: Vector) -> Wrench { Wrench.of_force(Vector(0, 0, -size), at) }

// A flap on a hinge along the y axis, with a cable that holds up its far edge.
pub fn flap() -> Body {
  hinge = joints.hinge(Vector.zero(), Vector(0, 1, 0))
  Body([Support.joint(hinge), Support.one_way(Vector(4, 0, 0), Vector(-4, 0, 3))])
}
