// The linear algebra that twists and wrenches share.
import ./fraction { Fraction }
import ./vector { Vector }

// A twist or a wrench, measured at the origin. The direction is its spin or force, and the moment
// is its velocity or moment.
internal data Screw { direction: Vector, moment: Vector }

// The reciprocal product, which for a wrench and a twist is the power.
internal fn Screw.product(self, other: Screw) -> Fraction {
  @direction.dot(other.moment).add(@moment.dot(other.direction))
}

// Two screws are *reciprocal* if their product is zero.
internal fn Screw.is_reciprocal_to_all(self, others: [Screw]) -> Bool {
  others.all(other => @product(other).is_zero())
}

// Returns a basis of the screws that are reciprocal to all of these. It's in reduced row echelon
// form, so it depends only on what they span, and not on their order or scale.
internal fn reciprocal_basis(screws: [Screw]) -> List<Screw> {
  var basis = unit_screws()
  for screw in screws { basis = narrowed(basis, screw) }
  basis
}

// Returns a basis of those combinations of `basis` that are reciprocal to `screw`.
fn narrowed(take basis: List<Screw>, screw: Screw) -> List<Screw> {
  // Taking the last row that will do, and no other, is what keeps the echelon form.
  at = basis.find_last_where(row => not row.product(screw).is_zero()) else return basis
  pivot = basis.remove(at)
  basis.map(row => row.eliminated(pivot, screw))
}

// Subtracts as much of `pivot` as makes this row reciprocal to `screw`.
fn Screw.eliminated(self, pivot: Screw, screw: Screw) -> Screw {
  share = @product(screw).div(pivot.product(screw)) else panic("a pivot isn't reciprocal")
  Screw {
    direction: @direction.sub(pivot.direction.scale(share)),
    moment: @moment.sub(pivot.moment.scale(share)),
  }
}

fn unit_screws() -> List<Screw> {
  (x, y, z, zero) = (Vector(1, 0, 0), Vector(0, 1, 0), Vector(0, 0, 1), Vector.zero())
  [
    Screw { direction: x, moment: zero },
    Screw { direction: y, moment: zero },
    Screw { direction: z, moment: zero },
    Screw { direction: zero, moment: x },
    Screw { direction: zero, moment: y },
    Screw { direction: zero, moment: z },
  ]
}
