// Why two lists in echelon form are equal if they span the same motors.
part of screw

internal spec fn span_alike(left: [Motor], right: [Motor]) -> Bool {
  every motor: Motor { is_reciprocal(motor, left) == is_reciprocal(motor, right) }
}

internal proof fn echelon_is_unique(left: [Motor], right: [Motor]) {
  require is_echelon(left), is_echelon(right), span_alike(left, right)
  claim left == right

  leads_are_shared(left, right)
  leads_are_shared(right, left)
  same_leads(left, right, max(left.size, right.size))
  prove every i in 0..left.size { left[i] == right[i] } by { same_row(left, right, i) }
}

// Screws are `==` if they stand for the same numbers.
internal proof fn are_equal_by_value(left: [Screw], right: [Screw]) {
  require values_of(left) == values_of(right)
  claim left == right

  prove every i in 0..left.size { left[i] == right[i] } by {
    left[i].direction.equals_by_value(right[i].direction)
    left[i].moment.equals_by_value(right[i].moment)
  }
}

internal proof fn complements_span_alike(a: [Motor], b: [Motor], c: [Motor], d: [Motor]) {
  require are_complements(a, b), are_complements(c, d)
  claim if span_alike(a, c) { span_alike(b, d) }

  complements_commute(a, b)
}

spec fn has_lead(rows: [Motor], lead: Int) -> Bool {
  any row in rows { row.lead() == lead }
}

// `probe`, changed only in what it makes of the leads of the first `count` rows, so as to be
// reciprocal to those rows.
spec fn cleared(probe: Motor, rows: [Motor], count: Int) -> Motor {
  opaque

  require 0 <= count <= rows.size
  decreases count

  if count == 0 { return probe }
  row = rows[count - 1]
  elimination.less(
    cleared(probe, rows, count - 1),
    elimination.picker(row.lead()),
    probe.product(row),
  )
}

proof fn clearing_is_unseen(probe: Motor, rows: [Motor], count: Int, motor: Motor) {
  require 0 <= count <= rows.size
  require every i in 0..count {
    probe.product(rows[i]) == zero() or motor.number(rows[i].lead()) == zero()
  }

  decreases count
  claim cleared(probe, rows, count).product(motor) == probe.product(motor)

  if count == 0 { return }
  row = rows[count - 1]
  clearing_is_unseen(probe, rows, count - 1, motor)
  elimination.less_a_picker(cleared(probe, rows, count - 1), row.lead(), probe.product(row), motor)
}

proof fn clearing_works(probe: Motor, rows: [Motor], count: Int, at: Int) {
  require is_echelon(rows), 0 <= at < count <= rows.size
  decreases count
  claim cleared(probe, rows, count).product(rows[at]) == zero()

  (row, last) = (rows[at], rows[count - 1])
  elimination.less_a_picker(cleared(probe, rows, count - 1), last.lead(), probe.product(last), row)
  if at == count - 1 {
    clearing_is_unseen(probe, rows, at, row)
  } else {
    clearing_works(probe, rows, count - 1, at)
  }
}

// A motor in the span has as much of each row as its number at that row's lead says. So if the rows
// that it has any of are all zero at `at`, it is too.
proof fn leads_decide(motor: Motor, rows: [Motor], at: Int) {
  require is_echelon(rows), is_in_span(motor, rows)
  require every row in rows {
    row.number(at) == zero() or motor.number(row.lead()) == zero()
  }

  claim motor.number(at) == zero()

  probe = elimination.picker(at)
  prove every other: Motor { probe.product(other) == other.number(at) } by {
    elimination.picker_picks(at, other)
  }

  clearing_is_unseen(probe, rows, rows.size, motor)
  prove every i in 0..rows.size { cleared(probe, rows, rows.size).product(rows[i]) == zero() } by {
    clearing_works(probe, rows, rows.size, i)
  }
}

proof fn leads_are_shared(left: [Motor], right: [Motor]) {
  require is_echelon(left), is_echelon(right), span_alike(left, right)
  claim every row in left { has_lead(right, row.lead()) } by {
    if not has_lead(right, row.lead()) { leads_decide(row, right, row.lead()) }
  }
}

// Both lists of leads rise, so if they have the same members, they have them in the same places.
proof fn same_leads(left: [Motor], right: [Motor], count: Int) {
  require is_echelon(left), is_echelon(right), count >= 0
  require every row in left { has_lead(right, row.lead()) }
  require every row in right { has_lead(left, row.lead()) }
  decreases count
  claim min(left.size, count) == min(right.size, count)
  claim every i in 0..min(left.size, count) { left[i].lead() == right[i].lead() }

  if count == 0 { return }
  at = count - 1
  same_leads(left, right, at)

  // Each list's next lead is somewhere in the other.
  prove if at < left.size { has_lead(right, left[at].lead()) }
  prove if at < right.size { has_lead(left, right[at].lead()) }
}

// The difference of the two rows is in the span, and is zero at every lead.
proof fn same_row(left: [Motor], right: [Motor], at: Int) {
  require is_echelon(left), is_echelon(right), span_alike(left, right)
  require 0 <= at < left.size, left.size == right.size
  require every i in 0..left.size { left[i].lead() == right[i].lead() }
  claim left[at] == right[at]

  (a, b) = (left[at], right[at])
  difference = elimination.less(a, b, one())
  prove every other: Motor {
    if is_reciprocal(other, left) { other.product(difference) == zero() }
  } by {
    elimination.less_is_unseen(a, b, one(), other)
  }

  prove every k in 0..6 {
    (difference.number(k) == zero()) == (a.number(k) == b.number(k))
  } by {
    elimination.numbers_differ(a, b, k)
  }

  prove every k in 0..6 { a.number(k) == b.number(k) } by { leads_decide(difference, left, k) }
  elimination.same_numbers(a, b)
}
