// Why `reciprocal_basis` keeps its rows in reduced row echelon form.
part of screw

proof fn units_are_echelon(rows: [Screw]) {
  require are_units(rows)
  claim is_echelon(rows)

  rational.cross_multiply(1, 1, 0, 1)
  prove every i in 0..6 { rows[i].value().lead() == i } by { cases i }
}

// The rows after the pivot don't change, and the pivot is zero wherever another row has its lead.
proof fn elimination_keeps_echelon(before: [Screw], at: Int, screw: Screw, after: [Screw]) {
  require is_elimination(before, at, screw, after)
  require every i in at + 1..before.size { screw.value().product(before[i].value()) == zero() }
  claim if is_echelon(before) { is_echelon(after) }

  if not is_echelon(before) { return }
  (pivot, s) = (before[at].value(), screw.value())
  prove every i in 0..after.size {
    after[i].value().lead() == before[source(i, at)].value().lead()
  } by {
    elimination.elimination_keeps_lead(before[source(i, at)].value(), pivot, s)
  }

  prove every i in 0..after.size {
    every j in 0..after.size {
      after[i].value().number(after[j].value().lead())
        == before[source(i, at)].value().number(after[j].value().lead())
    }
  } by {
    elimination.elimination_keeps_number(
      before[source(i, at)].value(),
      pivot,
      s,
      after[j].value().lead(),
    )
  }
}
