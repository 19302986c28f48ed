// Where a part sits in its assembly: turned and moved, but never stretched or mirrored.
part proofs/placement

import ./fraction { Fraction }
import ./frame { Frame }
import ./freedom { Freedom }
import ./motor { Motor }
import ./proofs/frames
import ./rational { Rational, one, zero }
import ./support { Support }
import ./triple { Triple, zeros }
import ./twist { Twist }
import ./vector { Vector }
import ./wrench { Wrench }

// The part's origin and axes, as they're given on the assembly's axes.
pub type Placement { origin: Vector, x_axis: Vector, y_axis: Vector, z_axis: Vector }
  claim @value().is_rigid()

// The origin and the axes that this stands for, for use in claims.
pub spec fn Placement.value(self) -> Frame {
  Frame { origin: @origin.value(), x: @x_axis.value(), y: @y_axis.value(), z: @z_axis.value() }
}

pub type AxisName = x | y | z

pub type PlacementError = not_of_length_one(AxisName) | not_square(AxisName, AxisName) | left_handed

pub PlacementError is Shown {
  fn text(self) -> Text {
    match self {
      :not_of_length_one(axis) => "the {axis.name} axis isn't exactly of length 1"
      :not_square(a, b) => "the {a.name} and {b.name} axes aren't square to each other"
      :left_handed => "the axes are left-handed, so they would mirror the part"
    }
  }
}

// The axes have to be exactly of length 1, square to each other and right-handed.
pub fn Placement.new(origin: Vector, x_axis: Vector, y_axis: Vector, z_axis: Vector) -> Placement
    fails PlacementError {
  spec x = x_axis.value()
  spec y = y_axis.value()
  spec z = z_axis.value()

  claim if x.dot(x) != one() {
    fails :not_of_length_one(:x)
  } else if y.dot(y) != one() {
    fails :not_of_length_one(:y)
  } else if z.dot(z) != one() {
    fails :not_of_length_one(:z)
  } else if x.dot(y) != zero() {
    fails :not_square(:x, :y)
  } else if x.dot(z) != zero() {
    fails :not_square(:x, :z)
  } else if y.dot(z) != zero() {
    fails :not_square(:y, :z)
  } else if x.cross(y) != z {
    fails :left_handed
  } else {
    succeeds and result.value() == Frame { origin: origin.value(), x, y, z }
  }

  if not has_length_one(x_axis) { fail :not_of_length_one(:x) }
  if not has_length_one(y_axis) { fail :not_of_length_one(:y) }
  if not has_length_one(z_axis) { fail :not_of_length_one(:z) }
  if not x_axis.dot(y_axis).is_zero() { fail :not_square(:x, :y) }
  if not x_axis.dot(z_axis).is_zero() { fail :not_square(:x, :z) }
  if not y_axis.dot(z_axis).is_zero() { fail :not_square(:y, :z) }

  // A mirror reverses cross products. So one load, measured at two points, would be placed as two
  // different loads.
  third = x_axis.cross(y_axis)
  proof third.equals_by_value(z_axis)
  if third != z_axis { fail :left_handed }

  Placement { origin, x_axis, y_axis, z_axis }
}

// Returns where a point of the part is in the assembly.
pub fn Placement.place_point(self, point: Vector) -> Vector {
  claim result.value() == @value().placed(point.value())

  @origin.add(@turn(point))
}

// Places the load's reference point, and turns its force and its moment.
pub fn Placement.place_load(self, load: Wrench) -> Wrench {
  spec frame = @value()

  claim result.at.value() == frame.placed(load.at.value())
  claim result.value() == frame.turned_motor(load.value())

  // It doesn't matter where the load was measured.
  claim every p: Triple {
    result.value_at(frame.placed(p)) == frame.turned_motor(load.value_at(p))
  } by {
    frames.shift_is_placed(frame, load.value(), load.at.value(), p)
  }

  claim result.value_at(zeros()) == frame.placed_motor(load.value_at(zeros())) by {
    frames.placed_at_origin(frame, load.value(), load.at.value())
  }

  Wrench { at: @place_point(load.at), force: @turn(load.force), moment: @turn(load.moment) }
}

// Places the motion's reference point, and turns its spin and its velocity.
pub fn Placement.place_motion(self, motion: Twist) -> Twist {
  spec frame = @value()

  claim result.at.value() == frame.placed(motion.at.value())
  claim result.value() == frame.turned_motor(motion.value())

  // It doesn't matter where the motion was measured.
  claim every p: Triple {
    result.value_at(frame.placed(p)) == frame.turned_motor(motion.value_at(p))
  } by {
    frames.shift_is_placed(frame, motion.value(), motion.at.value(), p)
  }

  claim result.value_at(zeros()) == frame.placed_motor(motion.value_at(zeros())) by {
    frames.placed_at_origin(frame, motion.value(), motion.at.value())
  }

  Twist { at: @place_point(motion.at), spin: @turn(motion.spin), velocity: @turn(motion.velocity) }
}

// Returns the set that allows just the motions that this one does, each one placed.
pub fn Placement.place_freedom(self, freedom: Freedom) -> Freedom {
  spec frame = @value()

  claim every load: Motor {
    result.withstands(frame.placed_motor(load)) == freedom.withstands(load)
  }

  claim every motion: Motor {
    result.permits(frame.placed_motor(motion)) == freedom.permits(motion)
  } by {
    frames.motions_follow_loads(frame, freedom, result, motion)
  }

  motions = freedom.motions()
  placed = motions.map(motion => @place_motion(motion))
  proof frames.work_stays(frame, motions, placed)
  Freedom.allowing(placed)
}

// Places a joint's freedoms. For a one-way support, places its point and turns its direction, so a
// share means what it did.
pub fn Placement.place_support(self, support: Support) -> Support {
  claim support.is_placed_as(result, @value())
  claim support.is_joint() or every load: Wrench {
    result.point_for(load).value() == @value().placed(support.point_for(load).value())
  }

  match support.kind {
    :joint(freedom) => Support.joint(@place_freedom(freedom))
    :one_way(unit) => {
      proof frames.directions_stay(@value(), unit.force.value())
      placed = Support.of_unit(@place_load(unit))
      proof support_follows_its_unit(support, @value(), placed)
      placed
    }
  }
}

fn Placement.turn(self, vector: Vector) -> Vector {
  claim result.value() == @value().turned(vector.value())

  @x_axis.scale(vector.x).add(@y_axis.scale(vector.y)).add(@z_axis.scale(vector.z))
}

fn has_length_one(axis: Vector) -> Bool { axis.dot(axis).compare(Fraction(1)) == 0 }
