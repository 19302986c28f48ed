// Why `reciprocal_basis` finds all that's reciprocal to its screws, nothing else, and nothing
// twice.
part of screw

spec fn are_units(rows: [Motor]) -> Bool {
  rows.size == 6
    and rows[0] == elimination.whole(1, 0, 0, 0, 0, 0)
    and rows[1] == elimination.whole(0, 1, 0, 0, 0, 0)
    and rows[2] == elimination.whole(0, 0, 1, 0, 0, 0)
    and rows[3] == elimination.whole(0, 0, 0, 1, 0, 0)
    and rows[4] == elimination.whole(0, 0, 0, 0, 1, 0)
    and rows[5] == elimination.whole(0, 0, 0, 0, 0, 1)
}

proof fn units_span_all(rows: [Motor]) {
  require are_units(rows)
  claim are_complements([], rows)

  prove every b: Motor {
    if is_reciprocal(b, rows) { b == elimination.whole(0, 0, 0, 0, 0, 0) }
  } by {
    elimination.products_with_units(b)
  }

  prove every a: Motor { a.product(elimination.whole(0, 0, 0, 0, 0, 0)) == zero() }
}

// `after` spans those combinations of `before` that are reciprocal to `screw`.
spec fn is_narrowing(before: [Motor], screw: Motor, after: [Motor]) -> Bool {
  is_reciprocal(screw, after)
    and (every a: Motor {
      if is_reciprocal(a, before) { is_reciprocal(a, after) }
    })
    and every b: Motor {
      if is_reciprocal(b, after) { has_stand_in(b, screw, before) }
    }
}

// Some motor is reciprocal to `rows`, and differs from this one only by a multiple of `screw`.
spec fn has_stand_in(motor: Motor, screw: Motor, rows: [Motor]) -> Bool {
  any stand_in: Motor {
    is_reciprocal(stand_in, rows) and look_alike(stand_in, motor, screw)
  }
}

spec fn look_alike(a: Motor, b: Motor, screw: Motor) -> Bool {
  every other: Motor {
    if other.product(screw) == zero() { other.product(a) == other.product(b) }
  }
}

// `after` is the rows of `before` but the pivot, which is the one at `at`, each eliminated by it.
spec fn is_elimination(before: [Motor], at: Int, screw: Motor, after: [Motor]) -> Bool {
  0 <= at < before.size
    and before[at].product(screw) != zero()
    and after.size == before.size - 1
    and every i in 0..after.size {
      after[i] == elimination.eliminated(before[source(i, at)], before[at], screw)
    }
}

// Where a row was before the one at `removed` was taken out.
spec fn source(row: Int, removed: Int) -> Int {
  if row < removed { row } else { row + 1 }
}

proof fn elimination_narrows(before: [Motor], at: Int, screw: Motor, after: [Motor]) {
  require is_elimination(before, at, screw, after)
  claim is_narrowing(before, screw, after)

  (pivot, s) = (before[at], screw)
  products_commute()
  prove every i in 0..after.size { s.product(after[i]) == zero() } by {
    elimination.elimination_works(before[source(i, at)], pivot, s)
  }

  prove every a: Motor {
    if is_reciprocal(a, before) { is_reciprocal(a, after) }
  } by {
    prove every i in 0..after.size { a.product(after[i]) == zero() } by {
      elimination.elimination_is_unseen(before[source(i, at)], pivot, s, a)
    }
  }

  prove every b: Motor {
    if is_reciprocal(b, after) { has_stand_in(b, screw, before) }
  } by {
    // Subtracting some of the screw from b makes it reciprocal to the pivot, and so to every row.
    stand_in = elimination.eliminated(b, s, pivot)
    prove every i in 0..before.size { stand_in.product(before[i]) == zero() } by {
      elimination.elimination_changes_sides(before[i], pivot, s, b)
      if i != at {
        prove b.product(after[if i < at { i } else { i - 1 }]) == zero()
      }
    }

    prove every other: Motor {
      if other.product(s) == zero() { other.product(stand_in) == other.product(b) }
    } by {
      elimination.elimination_is_unseen(b, s, pivot, other)
    }
  }
}

proof fn narrowing_keeps_complements(done: [Motor], screw: Motor, before: [Motor], after: [Motor]) {
  require are_complements(done, before), is_narrowing(before, screw, after)
  claim are_complements(done + [screw], after)

  complements_commute(done, before)
  prove every row in after { is_reciprocal(row, done + [screw]) } by { products_commute() }
}

// The complement of a complement spans what the first list does.
internal proof fn complement_twice(first: [Motor], second: [Motor], third: [Motor]) {
  require are_complements(first, second), are_complements(second, third)
  claim are_complements(third, second)
  claim every motor: Motor { is_reciprocal(motor, third) == is_reciprocal(motor, first) }

  complements_commute(first, second)
}

proof fn complements_commute(left: [Motor], right: [Motor]) {
  require are_complements(left, right)
  claim are_complements(right, left)

  products_commute()
}

proof fn units_are_independent(rows: [Motor]) {
  require are_units(rows)
  claim are_independent(rows)

  prove every at in 0..6 {
    any probe: Motor { singles_out(probe, rows, at) }
  } by {
    partner = rows[(at + 3) % 6]
    elimination.products_with_units(partner)
  }
}

// A probe for one row is reciprocal to the pivot, so it still works afterward.
proof fn elimination_keeps_independence(before: [Motor], at: Int, screw: Motor, after: [Motor]) {
  require is_elimination(before, at, screw, after)
  claim if are_independent(before) { are_independent(after) }

  prove every row in 0..after.size {
    every probe: Motor {
      if singles_out(probe, before, source(row, at)) { singles_out(probe, after, row) }
    }
  } by {
    prove every i in 0..after.size {
      probe.product(after[i]) == probe.product(before[source(i, at)])
    } by {
      elimination.elimination_is_unseen(before[source(i, at)], before[at], screw, probe)
    }
  }
}

// A screw that's no combination of the ones before it isn't reciprocal to all that they leave.
proof fn independent_screws_narrow(screws: [Motor], at: Int, basis: [Motor]) {
  require 0 <= at < screws.size, are_complements(screws[..at], basis)
  claim if are_independent(screws) { not is_reciprocal(screws[at], basis) }
}

internal proof fn units_span_each(rows: [Motor]) {
  require are_units(rows)
  claim every motor: Motor { is_in_span(motor, rows) } by { products_commute() }

  units_span_all(rows)
}

// `after` spans those of the motors of `before` that are reciprocal to `screw`.
internal spec fn is_narrowed(before: [Motor], screw: Motor, after: [Motor]) -> Bool {
  every motor: Motor {
    is_in_span(motor, after) == (is_in_span(motor, before) and screw.product(motor) == zero())
  }
}

internal proof fn narrowing_narrows(before: [Motor], screw: Motor, after: [Motor]) {
  require is_narrowing(before, screw, after)
  claim is_narrowed(before, screw, after)

  products_commute()
}

// An independent row isn't zero, and if there are no rows then only zero is reciprocal to `given`.
internal proof fn complement_starts_with_a_motion(given: [Motor], rows: [Motor]) {
  require are_complements(given, rows), are_independent(rows)
  claim if rows.is_empty() {
    every motion: Motor {
      if is_reciprocal(motion, given) { motion == no_motor() }
    }
  } else {
    rows[0] != no_motor()
  }

  prove every other: Motor {
    no_motor().product(other) == zero() and other.product(no_motor()) == zero()
  } by {
    linear.product_of_nothing(other)
  }

  if not rows.is_empty() {
    prove any probe: Motor { singles_out(probe, rows, 0) }
    return
  }

  prove every motion: Motor {
    if is_reciprocal(motion, given) { motion == no_motor() }
  } by {
    linear.same_products(motion, no_motor())
  }
}
