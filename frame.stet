// A part's origin and axes, which the claims about placements are stated in. Nothing here is
// compiled.
import ./motor { Motor }
import ./rational { one, zero }
import ./triple { Triple, zeros }

pub spec data Frame { origin: Triple, x: Triple, y: Triple, z: Triple }

// The axes are of length 1, square to each other and right-handed.
pub spec fn Frame.is_rigid(self) -> Bool {
  (@x.dot(@x) == one() and @y.dot(@y) == one() and @z.dot(@z) == one())
    and (@x.dot(@y) == zero() and @x.dot(@z) == zero() and @y.dot(@z) == zero())
    and @x.cross(@y) == @z
}

pub spec fn Frame.turned(self, vector: Triple) -> Triple {
  opaque

  @x.times(vector.x).plus(@y.times(vector.y)).plus(@z.times(vector.z))
}

pub spec fn Frame.placed(self, point: Triple) -> Triple { @origin.plus(@turned(point)) }

// Given a load's or a motion's numbers at a point, the placed one's numbers at the placed point.
pub spec fn Frame.turned_motor(self, motor: Motor) -> Motor {
  Motor { direction: @turned(motor.direction), moment: @turned(motor.moment) }
}

// Given its numbers at the part's origin, the placed one's numbers at the assembly's origin.
pub spec fn Frame.placed_motor(self, motor: Motor) -> Motor {
  @turned_motor(motor).shifted(@origin, zeros())
}
