// Why `reciprocal_basis` finds all that's reciprocal to its screws, and nothing else.
part of screw

spec fn are_units(rows: [Screw]) -> Bool {
  rows.size == 6
    and rows[0].value() == elimination.whole(1, 0, 0, 0, 0, 0)
    and rows[1].value() == elimination.whole(0, 1, 0, 0, 0, 0)
    and rows[2].value() == elimination.whole(0, 0, 1, 0, 0, 0)
    and rows[3].value() == elimination.whole(0, 0, 0, 1, 0, 0)
    and rows[4].value() == elimination.whole(0, 0, 0, 0, 1, 0)
    and rows[5].value() == elimination.whole(0, 0, 0, 0, 0, 1)
}

proof fn units_span_all(rows: [Screw]) {
  require are_units(rows)
  claim are_complements([], rows)

  prove every b: Motor {
    if is_reciprocal(b, rows) { b == elimination.whole(0, 0, 0, 0, 0, 0) }
  } by {
    elimination.products_with_units(b)
  }

  prove every a: Motor { a.product(elimination.whole(0, 0, 0, 0, 0, 0)) == zero() } by {
    elimination.products_with_units(a)
  }
}

// `after` spans those combinations of `before` that are reciprocal to `screw`.
spec fn is_narrowing(before: [Screw], screw: Screw, after: [Screw]) -> Bool {
  is_reciprocal(screw.value(), after)
    and (every a: Motor {
      if is_reciprocal(a, before) { is_reciprocal(a, after) }
    })
    and every b: Motor {
      if is_reciprocal(b, after) { has_stand_in(b, screw, before) }
    }
}

// Some motor is reciprocal to `rows`, and differs from this one only by a multiple of `screw`.
spec fn has_stand_in(motor: Motor, screw: Screw, rows: [Screw]) -> Bool {
  any stand_in: Motor {
    is_reciprocal(stand_in, rows) and look_alike(stand_in, motor, screw)
  }
}

spec fn look_alike(a: Motor, b: Motor, screw: Screw) -> Bool {
  every other: Motor {
    if other.product(screw.value()) == zero() { other.product(a) == other.product(b) }
  }
}

proof fn elimination_narrows(before: [Screw], at: Int, screw: Screw, after: [Screw]) {
  require 0 <= at < before.size, before[at].value().product(screw.value()) != zero()
  require after.size == before.size - 1
  require every i in 0..after.size {
    after[i].value() == elimination.eliminated(
      before[if i < at { i } else { i + 1 }].value(),
      before[at].value(),
      screw.value(),
    )
  }

  claim is_narrowing(before, screw, after)

  (pivot, s) = (before[at].value(), screw.value())
  elimination.product_commutes(pivot, s)
  prove every i in 0..after.size { s.product(after[i].value()) == zero() } by {
    elimination.elimination_works(before[if i < at { i } else { i + 1 }].value(), pivot, s)
    elimination.product_commutes(after[i].value(), s)
  }

  prove every a: Motor {
    if is_reciprocal(a, before) { is_reciprocal(a, after) }
  } by {
    prove every i in 0..after.size { a.product(after[i].value()) == zero() } by {
      elimination.elimination_is_unseen(before[if i < at { i } else { i + 1 }].value(), pivot, s, a)
    }
  }

  prove every b: Motor {
    if is_reciprocal(b, after) { has_stand_in(b, screw, before) }
  } by {
    stand_in = elimination.eliminated(b, s, pivot)
    elimination.elimination_works(b, s, pivot)
    prove every i in 0..before.size { stand_in.product(before[i].value()) == zero() } by {
      elimination.elimination_changes_sides(before[i].value(), pivot, s, b)
      if i != at {
        prove b.product(after[if i < at { i } else { i - 1 }].value()) == zero()
      }
    }

    prove every other: Motor {
      if other.product(s) == zero() { other.product(stand_in) == other.product(b) }
    } by {
      elimination.elimination_is_unseen(b, s, pivot, other)
    }

    prove is_reciprocal(stand_in, before) and look_alike(stand_in, b, screw)
  }
}

proof fn narrowing_keeps_complements(done: [Screw], screw: Screw, before: [Screw], after: [Screw]) {
  require are_complements(done, before), is_narrowing(before, screw, after)
  claim are_complements(done + [screw], after)

  complements_commute(done, before)
  prove every other in done + [screw] { is_reciprocal(other.value(), after) }
  reciprocity_commutes(after, done + [screw])
  prove every a: Motor {
    if is_reciprocal(a, done + [screw]) {
      is_reciprocal(a, done) and a.product(screw.value()) == zero()
    }
  }
}

// The complement of a complement spans what the first list does.
internal proof fn complement_twice(first: [Screw], second: [Screw], third: [Screw]) {
  require are_complements(first, second), are_complements(second, third)
  claim are_complements(third, second)
  claim every motor: Motor { is_reciprocal(motor, third) == is_reciprocal(motor, first) }

  complements_commute(first, second)
  complements_commute(second, third)
}

proof fn complements_commute(left: [Screw], right: [Screw]) {
  require are_complements(left, right)
  claim are_complements(right, left)

  reciprocity_commutes(left, right)
  prove every a: Motor {
    every b: Motor { a.product(b) == b.product(a) }
  } by {
    elimination.product_commutes(a, b)
  }
}

proof fn reciprocity_commutes(left: [Screw], right: [Screw]) {
  require every screw in right { is_reciprocal(screw.value(), left) }
  claim every screw in left { is_reciprocal(screw.value(), right) }

  prove every a: Motor {
    every b: Motor { a.product(b) == b.product(a) }
  } by {
    elimination.product_commutes(a, b)
  }
}
