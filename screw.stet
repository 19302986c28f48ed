// The linear algebra that twists and wrenches share.
part proofs/echelon, proofs/one_form, proofs/screw

import ./fraction { Fraction }
import ./motor { Motor, no_motor }
import ./proofs/elimination
import ./proofs/linear
import ./rational { one, zero }
import ./vector { Vector }

// A twist or a wrench, measured at the origin. The direction is its spin or force, and the moment
// is its velocity or moment.
internal data Screw { direction: Vector, moment: Vector }

internal spec fn Screw.value(self) -> Motor {
  Motor { direction: @direction.value(), moment: @moment.value() }
}

// Two screws are *reciprocal* if their product is zero. This says that `motor` is to all of these.
internal spec fn is_reciprocal(motor: Motor, screws: [Screw]) -> Bool {
  every screw in screws { motor.product(screw.value()) == zero() }
}

// The motor is a combination of the screws, since whatever is reciprocal to them is so to it.
internal spec fn spans(screws: [Screw], motor: Motor) -> Bool {
  every other: Motor {
    if is_reciprocal(other, screws) { other.product(motor) == zero() }
  }
}

// Each list spans exactly what's reciprocal to the other.
internal spec fn are_complements(left: [Screw], right: [Screw]) -> Bool {
  (every screw in right { is_reciprocal(screw.value(), left) }) and leave_no_gap(left, right)
}

spec fn leave_no_gap(left: [Screw], right: [Screw]) -> Bool {
  every a: Motor {
    every b: Motor {
      if is_reciprocal(a, left) and is_reciprocal(b, right) { a.product(b) == zero() }
    }
  }
}

// No screw in the list is a combination of the others, since some motor tells it from them all.
internal spec fn are_independent(screws: [Screw]) -> Bool {
  every at in 0..screws.size {
    any probe: Motor { singles_out(probe, screws, at) }
  }
}

internal spec fn singles_out(probe: Motor, screws: [Screw], at: Int) -> Bool {
  every i in 0..screws.size { (probe.product(screws[i].value()) != zero()) == (i == at) }
}

// Reduced row echelon form: each row starts with a 1, further along than the row before it does,
// and the other rows have a 0 there.
internal spec fn is_echelon(rows: [Screw]) -> Bool {
  every i in 0..rows.size {
    rows[i].value().lead() < 6 and every j in 0..rows.size {
      (if i < j { rows[i].value().lead() < rows[j].value().lead() })
        and rows[j].value().number(rows[i].value().lead()) == if i == j { one() } else { zero() }
    }
  }
}

// The reciprocal product, which for a wrench and a twist is the power.
internal fn Screw.product(self, other: Screw) -> Fraction {
  claim result.value() == @value().product(other.value())

  @direction.dot(other.moment).add(@moment.dot(other.direction))
}

internal fn Screw.is_reciprocal_to_all(self, others: [Screw]) -> Bool {
  claim result == is_reciprocal(@value(), others)

  others.all(other => @product(other).is_zero())
}

// Returns a basis of the screws that are reciprocal to all of these. It's in reduced row echelon
// form, so it depends only on what they span, and not on their order or scale.
internal fn reciprocal_basis(screws: [Screw]) -> List<Screw> {
  claim are_complements(screws, result)
  claim are_independent(result) and is_echelon(result)
  claim if are_independent(screws) { result.size == 6 - screws.size }

  var basis = unit_screws()
  proof units_span_all(basis)
  proof units_are_independent(basis)
  proof units_are_echelon(basis)
  for at, screw in screws {
    // The basis is already the answer for the screws so far.
    invariant are_complements(screws[..at], basis) and are_independent(basis)

    // It stays in echelon form.
    invariant is_echelon(basis)

    // Each independent screw has taken one row from it.
    invariant if are_independent(screws) { basis.size == 6 - at }

    proof independent_screws_narrow(screws, at, basis)
    spec before = basis
    basis = narrowed(basis, screw)
    proof narrowing_keeps_complements(screws[..at], screw, before, basis)
  }

  basis
}

// Returns a basis of those combinations of `basis` that are reciprocal to `screw`.
internal fn narrowed(take basis: List<Screw>, screw: Screw) -> List<Screw> {
  claim is_narrowing(basis, screw, result)
  claim if are_independent(basis) { are_independent(result) }
  claim if is_echelon(basis) { is_echelon(result) }
  claim result.size == if is_reciprocal(screw.value(), basis) { basis.size } else { basis.size - 1 }

  at = last_pivot(basis, screw) else return basis
  proof elimination.product_commutes(basis[at].value(), screw.value())
  pivot = basis.remove(at)
  rows = basis.map(row => row.eliminated(pivot, screw))
  proof elimination_narrows(old basis, at, screw, rows)
  proof elimination_keeps_independence(old basis, at, screw, rows)
  proof elimination_keeps_echelon(old basis, at, screw, rows)
  rows
}

// Finds a row that isn't reciprocal to `screw`. Taking the last is what keeps the echelon form.
fn last_pivot(basis: [Screw], screw: Screw) -> Size? {
  claim if result is some(at) {
    at < basis.size
      and screw.value().product(basis[at].value()) != zero()
      and every later in at + 1..basis.size {
        screw.value().product(basis[later].value()) == zero()
      }
  } else {
    is_reciprocal(screw.value(), basis)
  }

  for at, row in reverse basis {
    if not screw.product(row).is_zero() { return at }
  }

  none
}

// Subtracts as much of `pivot` as makes this row reciprocal to `screw`.
fn Screw.eliminated(self, pivot: Screw, screw: Screw) -> Screw {
  proved require pivot.value().product(screw.value()) != zero()
  claim result.value() == elimination.eliminated(@value(), pivot.value(), screw.value())

  share = @product(screw).div(pivot.product(screw)) else panic("a pivot isn't reciprocal")
  proof elimination.share_is_unique(@value(), pivot.value(), screw.value(), share.value())
  Screw {
    direction: @direction.sub(pivot.direction.scale(share)),
    moment: @moment.sub(pivot.moment.scale(share)),
  }
}

internal fn unit_screws() -> List<Screw> {
  claim are_units(result)

  (x, y, z, no_part) = (Vector(1, 0, 0), Vector(0, 1, 0), Vector(0, 0, 1), Vector.zero())
  [
    Screw { direction: x, moment: no_part },
    Screw { direction: y, moment: no_part },
    Screw { direction: z, moment: no_part },
    Screw { direction: no_part, moment: x },
    Screw { direction: no_part, moment: y },
    Screw { direction: no_part, moment: z },
  ]
}
