// Six numbers as Fractions, and Gaussian elimination on them. shapes.stet says where it's used.
part proofs/echelon, proofs/one_form, proofs/screw

import ./fraction { Fraction }
import ./motor { Motor, is_in_span, is_reciprocal, no_motor, products_commute }
import ./proofs/elimination
import ./proofs/linear
import ./rational { one, zero }
import ./shapes { SixNumbers, values_of }
import ./vector { Vector }

// A twist or a wrench, measured at the origin. The direction is its spin or force, and the moment
// is its velocity or moment.
internal data Screw { direction: Vector, moment: Vector }

pub Screw is SixNumbers {
  spec fn value(self) -> Motor {
    Motor { direction: @direction.value(), moment: @moment.value() }
  }
}

// Each list spans exactly what's reciprocal to the other.
internal spec fn are_complements(left: [Motor], right: [Motor]) -> Bool {
  (every screw in right { is_reciprocal(screw, left) }) and leave_no_gap(left, right)
}

spec fn leave_no_gap(left: [Motor], right: [Motor]) -> Bool {
  every a: Motor {
    every b: Motor {
      if is_reciprocal(a, left) and is_reciprocal(b, right) { a.product(b) == zero() }
    }
  }
}

// No screw in the list is a combination of the others, since some motor tells it from them all.
internal spec fn are_independent(screws: [Motor]) -> Bool {
  every at in 0..screws.size {
    any probe: Motor { singles_out(probe, screws, at) }
  }
}

internal spec fn singles_out(probe: Motor, screws: [Motor], at: Int) -> Bool {
  every i in 0..screws.size { (probe.product(screws[i]) != zero()) == (i == at) }
}

// Reduced row echelon form: each row starts with a 1, further along than the row before it does,
// and the other rows have a 0 there.
internal spec fn is_echelon(rows: [Motor]) -> Bool {
  every i in 0..rows.size {
    rows[i].lead() < 6 and every j in 0..rows.size {
      (if i < j { rows[i].lead() < rows[j].lead() })
        and rows[j].number(rows[i].lead()) == if i == j { one() } else { zero() }
    }
  }
}

// The reciprocal product, which for a wrench and a twist is the power.
internal fn Screw.product(self, other: Screw) -> Fraction {
  claim result.value() == @value().product(other.value())

  @direction.dot(other.moment).add(@moment.dot(other.direction))
}

internal fn Screw.is_reciprocal_to_all(self, others: [Screw]) -> Bool {
  claim result == is_reciprocal(@value(), values_of(others))

  others.all(other => @product(other).is_zero())
}

// Returns a basis of the screws that are reciprocal to all of these. It's in reduced row echelon
// form, so it depends only on what they span, and not on their order or scale.
internal fn reciprocal_basis(screws: [Screw]) -> List<Screw> {
  spec given = values_of(screws)

  claim are_complements(given, values_of(result))
  claim are_independent(values_of(result)) and is_echelon(values_of(result))
  claim if are_independent(given) { result.size == 6 - screws.size }

  var basis = unit_screws()
  proof units_span_all(values_of(basis))
  proof units_are_independent(values_of(basis))
  proof units_are_echelon(values_of(basis))
  for at, screw in screws {
    // The basis is already the answer for the screws so far.
    invariant are_complements(given[..at], values_of(basis)) and are_independent(values_of(basis))

    // It stays in echelon form.
    invariant is_echelon(values_of(basis))

    // Each independent screw has taken one row from it.
    invariant if are_independent(given) { basis.size == 6 - at }

    spec before = values_of(basis)
    proof independent_screws_narrow(given, at, before)
    basis = narrowed(basis, screw)
    proof narrowing_keeps_complements(given[..at], screw.value(), before, values_of(basis))
  }

  basis
}

// Returns a basis of those combinations of `basis` that are reciprocal to `screw`.
internal fn narrowed(take basis: List<Screw>, screw: Screw) -> List<Screw> {
  spec before = values_of(old basis)

  claim is_narrowing(before, screw.value(), values_of(result))
  claim if are_independent(before) { are_independent(values_of(result)) }
  claim if is_echelon(before) { is_echelon(values_of(result)) }
  claim result.size
    == if is_reciprocal(screw.value(), before) { basis.size } else { basis.size - 1 }

  at = last_pivot(basis, screw) else return basis
  proof products_commute()
  pivot = basis.remove(at)
  rows = basis.map(row => row.eliminated(pivot, screw))
  proof elimination_narrows(before, at, screw.value(), values_of(rows))
  proof elimination_keeps_independence(before, at, screw.value(), values_of(rows))
  proof elimination_keeps_echelon(before, at, screw.value(), values_of(rows))
  rows
}

// Finds a row that isn't reciprocal to `screw`. Taking the last is what keeps the echelon form.
fn last_pivot(basis: [Screw], screw: Screw) -> Size? {
  claim if result is some(at) {
    at < basis.size
      and screw.value().product(basis[at].value()) != zero()
      and every later in at + 1..basis.size {
        screw.value().product(basis[later].value()) == zero()
      }
  } else {
    is_reciprocal(screw.value(), values_of(basis))
  }

  for at, row in reverse basis {
    if not screw.product(row).is_zero() { return at }
  }

  none
}

// Subtracts as much of `pivot` as makes this row reciprocal to `screw`.
fn Screw.eliminated(self, pivot: Screw, screw: Screw) -> Screw {
  proved require pivot.value().product(screw.value()) != zero()
  claim result.value() == elimination.eliminated(@value(), pivot.value(), screw.value())

  share = @product(screw).div(pivot.product(screw)) else panic("a pivot isn't reciprocal")
  proof elimination.share_is_unique(@value(), pivot.value(), screw.value(), share.value())
  Screw {
    direction: @direction.sub(pivot.direction.scale(share)),
    moment: @moment.sub(pivot.moment.scale(share)),
  }
}

internal fn unit_screws() -> List<Screw> {
  claim are_units(values_of(result))

  (x, y, z, no_part) = (Vector(1, 0, 0), Vector(0, 1, 0), Vector(0, 0, 1), Vector.zero())
  [
    Screw { direction: x, moment: no_part },
    Screw { direction: y, moment: no_part },
    Screw { direction: z, moment: no_part },
    Screw { direction: no_part, moment: x },
    Screw { direction: no_part, moment: y },
    Screw { direction: no_part, moment: z },
  ]
}
