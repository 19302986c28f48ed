// The check that joints and one-way supports both make of the directions that they're given.
import ./vector { Vector }

// An axis or a normal was the zero vector. Accepting one would quietly turn a hinge into a weld,
// or leave a contact out.
pub data ZeroDirection {}

pub ZeroDirection is Shown {
  fn text(self) -> Text { "an axis or a normal can't be the zero vector" }
}

internal fn check_direction(direction: Vector) {
  if direction.is_zero() { fail ZeroDirection {} }
}
