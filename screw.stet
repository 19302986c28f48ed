// Six numbers as Fractions, which is how a Freedom keeps them. basis.stet says why there are
// two shapes.
import ./basis { Row, values_of }
import ./fraction { Fraction }
import ./motor { Motor, is_reciprocal }
import ./proofs/elimination
import ./vector { Vector }

// A twist or a wrench, measured at the origin. The direction is its spin or force, and the moment
// is its velocity or moment.
internal data Screw { direction: Vector, moment: Vector }

pub Screw is Row {
  spec fn value(self) -> Motor {
    Motor { direction: @direction.value(), moment: @moment.value() }
  }

  fn units() -> List<Screw> {
    (x, y, z, no_part) = (Vector(1, 0, 0), Vector(0, 1, 0), Vector(0, 0, 1), Vector.zero())
    [
      Screw { direction: x, moment: no_part },
      Screw { direction: y, moment: no_part },
      Screw { direction: z, moment: no_part },
      Screw { direction: no_part, moment: x },
      Screw { direction: no_part, moment: y },
      Screw { direction: no_part, moment: z },
    ]
  }

  fn is_reciprocal_to(self, other: Screw) -> Bool { @product(other).is_zero() }

  fn eliminated(self, pivot: Screw, screw: Screw) -> Screw {
    share = @product(screw).div(pivot.product(screw)) else panic("a pivot isn't reciprocal")
    proof elimination.share_is_unique(@value(), pivot.value(), screw.value(), share.value())
    Screw {
      direction: @direction.sub(pivot.direction.scale(share)),
      moment: @moment.sub(pivot.moment.scale(share)),
    }
  }
}

internal fn Screw.is_reciprocal_to_all(self, others: [Screw]) -> Bool {
  claim result == is_reciprocal(@value(), values_of(others))

  others.all(other => @is_reciprocal_to(other))
}

// The reciprocal product, which for a wrench and a twist is the power.
fn Screw.product(self, other: Screw) -> Fraction {
  claim result.value() == @value().product(other.value())

  @direction.dot(other.moment).add(@moment.dot(other.direction))
}

// Screws are `==` if they stand for the same numbers.
internal proof fn are_equal_by_value(left: [Screw], right: [Screw]) {
  require values_of(left) == values_of(right)
  claim left == right

  prove every i in 0..left.size { left[i] == right[i] } by {
    left[i].direction.equals_by_value(right[i].direction)
    left[i].moment.equals_by_value(right[i].moment)
  }
}
