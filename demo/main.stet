// A program that uses the package: a push on a door, and a block that's located contact by contact.
// The z axis points up.
import twists { Fraction, Freedom, Twist, Vector, Wrench }
import twists/joints

fn push_a_door() {
  up = Vector(0, 0, 1)
  hinges = [joints.hinge(Vector(0, 0, 0), up), joints.hinge(Vector(0, 0, 2), up)]
  door = Freedom.in_parallel(hinges)
  Console.print("A door on two hinges has {door.count().with_noun("freedom", "freedoms")}.")

  handle = Vector { x: Fraction(4, 5), y: Fraction(0), z: Fraction(1) }
  push = Wrench.of_force(Vector(0, 12, 0), at: handle)
  at_hinge = push.shifted_to(Vector.zero())
  swing = Twist.of_spin(up.scale(Fraction(1, 2)), at: Vector.zero())
  Console.print("  At the handle, a push is {push}, with power {push.power(swing)}.")
  Console.print("  At the hinge, it's {at_hinge}, with power {at_hinge.power(swing)}.")

  weight = Wrench.of_force(Vector(0, 0, -200), at: handle.scale(Fraction(1, 2)))
  Console.print("  The hinges resist the push: {door.resists(push)}")
  Console.print("  The hinges resist the door's weight: {door.resists(weight)}")

  total = push.add(weight)
  Console.print("  The push is a {push.kind().name}, and with the weight a {total.kind().name}.")
  if total.central_axis() is some(axis) { Console.print("  Their central axis is {axis}.") }
}

fn locate_a_block() {
  floor = [Vector(1, 1, 0), Vector(3, 1, 0), Vector(2, 3, 0)]
  wall = [Vector(1, 0, 1), Vector(3, 0, 1)]

  on_floor = Freedom.in_parallel(floor.map(at => joints.smooth_contact(at, Vector(0, 0, 1))))
  print_motions("A block on three smooth pins", on_floor)

  on_wall = Freedom.in_parallel(wall.map(at => joints.smooth_contact(at, Vector(0, 1, 0))))
  print_motions("With two more at its side, it", Freedom.in_parallel([on_floor, on_wall]))
}

fn print_motions(subject: Str, freedom: Freedom) {
  Console.print("{subject} has {freedom.count().with_noun("freedom", "freedoms")}.")
  for motion in freedom.motions() { Console.print("  {motion.kind().name}: {motion}") }
}

fn main() {
  push_a_door()
  locate_a_block()
}
