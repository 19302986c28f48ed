// Why `reciprocal_basis` keeps its rows in reduced row echelon form.
part of screw

proof fn units_are_echelon(rows: [Motor]) {
  require are_units(rows)
  claim is_echelon(rows)

  rational.cross_multiply(1, 1, 0, 1)
  prove every i in 0..6 { rows[i].lead() == i } by { cases i }
}

// The rows after the pivot don't change, and the pivot is zero wherever another row has its lead.
proof fn elimination_keeps_echelon(before: [Motor], at: Int, screw: Motor, after: [Motor]) {
  require is_elimination(before, at, screw, after)
  require every i in at + 1..before.size { screw.product(before[i]) == zero() }
  claim if is_echelon(before) { is_echelon(after) }

  if not is_echelon(before) { return }
  (pivot, s) = (before[at], screw)
  prove every i in 0..after.size { after[i].lead() == before[source(i, at)].lead() } by {
    elimination.elimination_keeps_lead(before[source(i, at)], pivot, s)
  }

  prove every i in 0..after.size {
    every j in 0..after.size {
      after[i].number(after[j].lead()) == before[source(i, at)].number(after[j].lead())
    }
  } by {
    elimination.elimination_keeps_number(before[source(i, at)], pivot, s, after[j].lead())
  }
}
