// Gaussian elimination on rows of six numbers, which are twists or wrenches measured at the origin.
part proofs/basis, proofs/echelon, proofs/one_form

import ./motor { Motor, is_in_span, is_reciprocal, no_motor, products_commute }
import ./proofs/elimination
import ./proofs/linear
import ./rational { one, zero }

// Six numbers come in two shapes, because neither is quick for every job.
//
// - A Screw is six Fractions. It has just one form, which `==` on Freedoms relies on. It also needs
//   no common denominator, which is slow to find for the sake of a few products. freedom.stet uses
//   only this.
// - An Unreduced is six numerators over one denominator, and is quick where a long load goes into
//   thousands of sums and products. body.stet and search.stet use only this.
//
// support.stet turns the first into the second. Claims know neither, and use the Motor that a row
// stands for.
internal trait Row: Owned + Copy {
  spec value(self) -> Motor

  // The six rows that each have a 1 and five zeros, in order.
  units() -> List<Self>
    claim are_units(values_of(result))

  is_reciprocal_to(self, other: Self) -> Bool
    claim result == (@value().product(other.value()) == zero())

  // Subtracts as much of `pivot` as makes this row reciprocal to `screw`.
  eliminated(self, pivot: Self, screw: Self) -> Self
    proved require pivot.value().product(screw.value()) != zero()
    claim result.value() == elimination.eliminated(@value(), pivot.value(), screw.value())
}

internal spec fn values_of<R: Row>(rows: [R]) -> [Motor] {
  opaque

  claim result.size == rows.size
  claim every i in 0..rows.size { result[i] == rows[i].value() }

  rows.map(row => row.value())
}

// Each list spans exactly what's reciprocal to the other.
internal spec fn are_complements(left: [Motor], right: [Motor]) -> Bool {
  (every screw in right { is_reciprocal(screw, left) }) and leave_no_gap(left, right)
}

spec fn leave_no_gap(left: [Motor], right: [Motor]) -> Bool {
  every a: Motor {
    every b: Motor {
      if is_reciprocal(a, left) and is_reciprocal(b, right) { a.product(b) == zero() }
    }
  }
}

// No screw in the list is a combination of the others, since some motor tells it from them all.
internal spec fn are_independent(screws: [Motor]) -> Bool {
  every at in 0..screws.size {
    any probe: Motor { singles_out(probe, screws, at) }
  }
}

internal spec fn singles_out(probe: Motor, screws: [Motor], at: Int) -> Bool {
  every i in 0..screws.size { (probe.product(screws[i]) != zero()) == (i == at) }
}

// Reduced row echelon form: each row starts with a 1, further along than the row before it does,
// and the other rows have a 0 there.
internal spec fn is_echelon(rows: [Motor]) -> Bool {
  every i in 0..rows.size {
    rows[i].lead() < 6 and every j in 0..rows.size {
      (if i < j { rows[i].lead() < rows[j].lead() })
        and rows[j].number(rows[i].lead()) == if i == j { one() } else { zero() }
    }
  }
}

// Returns a basis of the screws that are reciprocal to all of these. It's in reduced row echelon
// form, so it depends only on what they span, and not on their order or scale.
internal fn reciprocal_basis<R: Row>(screws: [R]) -> List<R> {
  spec given = values_of(screws)

  claim are_complements(given, values_of(result))
  claim are_independent(values_of(result)) and is_echelon(values_of(result))
  claim if are_independent(given) { result.size == 6 - screws.size }

  var basis = R.units()
  proof units_span_all(values_of(basis))
  proof units_are_independent(values_of(basis))
  proof units_are_echelon(values_of(basis))
  for at, screw in screws {
    // The basis is already the answer for the screws so far.
    invariant are_complements(given[..at], values_of(basis)) and are_independent(values_of(basis))

    // It stays in echelon form.
    invariant is_echelon(values_of(basis))

    // Each independent screw has taken one row from it.
    invariant if are_independent(given) { basis.size == 6 - at }

    spec before = values_of(basis)
    proof independent_screws_narrow(given, at, before)
    basis = narrowed(basis, screw)
    proof narrowing_keeps_complements(given[..at], screw.value(), before, values_of(basis))
  }

  basis
}

// Returns a basis of those combinations of `basis` that are reciprocal to `screw`.
internal fn narrowed<R: Row>(take basis: List<R>, screw: R) -> List<R> {
  spec before = values_of(old basis)

  claim is_narrowing(before, screw.value(), values_of(result))
  claim if are_independent(before) { are_independent(values_of(result)) }
  claim if is_echelon(before) { is_echelon(values_of(result)) }
  claim result.size
    == if is_reciprocal(screw.value(), before) { basis.size } else { basis.size - 1 }

  at = last_pivot(basis, screw) else return basis
  proof products_commute()
  pivot = basis.remove(at)
  rows = basis.map(row => row.eliminated(pivot, screw))
  proof elimination_narrows(before, at, screw.value(), values_of(rows))
  proof elimination_keeps_independence(before, at, screw.value(), values_of(rows))
  proof elimination_keeps_echelon(before, at, screw.value(), values_of(rows))
  rows
}

// Finds a row that isn't reciprocal to `screw`. Taking the last is what keeps the echelon form.
fn last_pivot<R: Row>(basis: [R], screw: R) -> Size? {
  claim if result is some(at) {
    at < basis.size
      and screw.value().product(basis[at].value()) != zero()
      and every later in at + 1..basis.size {
        screw.value().product(basis[later].value()) == zero()
      }
  } else {
    is_reciprocal(screw.value(), values_of(basis))
  }

  for at, row in reverse basis {
    if not screw.is_reciprocal_to(row) { return at }
  }

  none
}
