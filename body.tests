import ./joints { ZeroDirection }
import ./vector { Vector }

fn up() -> Vector { Vector(0, 0, 1) }
fn pins(points: [Vector]) -> List<Support> { points.map(at => Support.one_way(at, up())) }
fn three_points() -> List<Vector> { [Vector(1, 1, 0), Vector(3, 1, 0), Vector(2, 3, 0)] }
fn three_pins() -> Body { Body(pins(three_points())) }

fn flap() -> Body {
  hinge = joints.hinge(Vector.zero(), Vector(0, 1, 0))
  Body([Support.joint(hinge), Support.one_way(Vector(4, 0, 0), Vector(-4, 0, 3))])
}

test "a block may lift off its pins or slide on them, but not sink" {
  expect three_pins().allows(Twist.of_slide(up()))
  expect three_pins().allows(Twist.of_slide(Vector(1, 0, 0)))
  expect not three_pins().allows(Twist.of_slide(up().neg()))
}

test "a block may tip over an edge, but only outward" {
  tipping = Twist.of_spin(Vector(1, 0, 0), at: Vector(7, 1, 0))
  expect three_pins().allows(tipping)
  expect not three_pins().allows(tipping.neg())
}

test "a motion has to suit the joints as well as the one-way supports" {
  raising = Twist.of_spin(Vector(0, -1, 0), at: Vector.zero())
  expect flap().allows(raising)
  expect not flap().allows(raising.neg())
  expect not flap().allows(Twist.of_slide(up()))
  expect Body([]).allows(raising)
}

test "a one-way support needs a direction" {
  expect Support.one_way(Vector(1, 2, 3), Vector.zero()) fails ZeroDirection {}
}
