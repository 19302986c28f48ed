// Why a set that's known by what it resists allows just the sums and multiples of its motions, and
// the other way round.
part of freedom

proof fn permits_combinations(freedom: Freedom, motions: [Twist], motion: Motor, point: Triple) {
  spec at_point = motions_at(motions, point)

  require every load: Motor { freedom.withstands(load) == works_on_none(load, motions) }

  claim freedom.permits_at(motion, point) == motion.is_combination(at_point)

  (at_origin, numbers) = (motions_at(motions, zeros()), motion.shifted(point, zeros()))

  reciprocal_is_in_span(values_of(freedom.resisted), values_of(freedom.allowed), at_origin, numbers)

  prove every i in 0..motions.size {
    at_point[i] == at_origin[i].shifted(zeros(), point)
      and at_origin[i] == at_point[i].shifted(point, zeros())
  } by {
    shifts.shift_twice(motions[i].value(), motions[i].at.value(), zeros(), point)
    shifts.shift_twice(motions[i].value(), motions[i].at.value(), point, zeros())
  }

  // The motion is in the span at the point exactly when it is at the origin.
  spans.shift_span(motion, at_point, at_origin, point, zeros())
  spans.shift_span(numbers, at_origin, at_point, zeros(), point)
  shifts.shift_back(motion, point, zeros())
  spans.span_is_combinations(motion, at_point)
}

proof fn withstands_combinations(freedom: Freedom, loads: [Wrench], load: Motor) {
  spec parts = loads_at(loads, zeros())

  require every motion: Motor { freedom.permits(motion) == is_worked_by_none(motion, loads) }

  claim freedom.withstands(load) == load.is_combination(parts)

  reciprocal_is_in_span(values_of(freedom.allowed), values_of(freedom.resisted), parts, load)
  spans.span_is_combinations(load, parts)
}

proof fn reciprocal_is_in_span(left: [Motor], right: [Motor], parts: [Motor], motor: Motor) {
  require are_complements(left, right), are_complements(right, left)
  require every other: Motor { is_reciprocal(other, right) == is_reciprocal(other, parts) }

  claim is_reciprocal(motor, left) == is_in_span(motor, parts)

  prove every row in left { motor.product(row) == row.product(motor) }
}

proof fn echelon_is_in_order(rows: [Motor], items: [Motor]) {
  require is_echelon(rows), items.size == rows.size
  require every i in 0..rows.size { items[i] == rows[i] }
  claim are_in_order(items)
}

internal proof fn Freedom.withstands_sums(self, a: Motor, b: Motor) {
  require @withstands(a), @withstands(b)
  claim @withstands(a.plus(b))

  rational.zero_is_trivial(zero())
  prove every row in values_of(@allowed) { a.plus(b).product(row) == zero() } by {
    linear.product_of_sum(a, b, row)
  }
}

internal proof fn Freedom.withstands_multiples(self, load: Motor, factor: Rational) {
  require @withstands(load)
  claim @withstands(load.times(factor))

  rational.zero_is_trivial(factor)
  prove every row in values_of(@allowed) { load.times(factor).product(row) == zero() } by {
    linear.product_of_multiple(load, factor, row)
  }
}

internal proof fn Freedom.count_is_six(self) {
  claim (@count() < 6) == any load: Motor { @withstands(load) and load != no_motor() }

  prove every other: Motor {
    no_motor().product(other) == zero() and other.product(no_motor()) == zero()
  } by {
    linear.product_of_nothing(other)
  }

  if not @resisted.is_empty() {
    prove any probe: Motor { singles_out(probe, values_of(@resisted), 0) }
    prove @withstands(@resisted[0].value()) and @resisted[0].value() != no_motor()
    return
  }

  prove every load: Motor {
    if @withstands(load) { load == no_motor() }
  } by {
    linear.same_products(load, no_motor())
  }
}

// The load is the sum of one that each of the two resists.
internal spec fn is_shared(load: Motor, first: Freedom, second: Freedom) -> Bool {
  any a: Motor {
    any b: Motor {
      first.withstands(a) and second.withstands(b) and load == a.plus(b)
    }
  }
}

internal proof fn Freedom.parallel_loads_are_sums(self, other: Freedom, both: Freedom) {
  require every motion: Motor {
    both.permits(motion) == (@permits(motion) and other.permits(motion))
  }

  claim every load: Motor { both.withstands(load) == is_shared(load, self, other) }

  parts = values_of(@resisted) + values_of(other.resisted)
  prove every motion: Motor { both.permits(motion) == is_reciprocal(motion, parts) }
  prove every part in parts { @withstands(part) or other.withstands(part) }
  prove every load: Motor {
    if both.withstands(load) { is_shared(load, self, other) }
  } by {
    spans.span_is_combinations(load, parts)
    prove every amounts: Amounts {
      if amounts.items.size == parts.size {
        is_shared(weighted_sum(parts, amounts.items), self, other)
      }
    } by {
      combinations_are_shared(parts, amounts.items, self, other)
    }
  }

  prove every a: Motor {
    every b: Motor {
      if @withstands(a) and other.withstands(b) { both.withstands(a.plus(b)) }
    }
  } by {
    prove every row in values_of(both.allowed) { both.permits(row) }
    both.withstands_sums(a, b)
  }
}

proof fn combinations_are_shared(
  parts: [Motor],
  amounts: [Rational],
  first: Freedom,
  second: Freedom,
) {
  require amounts.size == parts.size,
    every part in parts { first.withstands(part) or second.withstands(part) }
  decreases parts.size
  claim is_shared(weighted_sum(parts, amounts), first, second)

  if parts.is_empty() {
    prove every other: Motor { no_motor().product(other) == zero() } by {
      linear.product_of_nothing(other)
    }

    linear.nothing_is_added(no_motor())
    return
  }

  last = parts.size - 1
  added = parts[last].times(amounts[last])
  combinations_are_shared(parts[..last], amounts[..last], first, second)
  prove every a: Motor {
    every b: Motor {
      if first.withstands(a) and second.withstands(b) {
        is_shared(a.plus(b).plus(added), first, second)
      }
    }
  } by {
    linear.sums_regroup(a, b, added)

    // The last part goes to whichever of the two resists it.
    if first.withstands(parts[last]) {
      first.withstands_multiples(parts[last], amounts[last])
      first.withstands_sums(a, added)
    } else {
      second.withstands_multiples(parts[last], amounts[last])
      second.withstands_sums(b, added)
    }
  }
}

internal proof fn Freedom.permits_multiples(self, motion: Motor, factor: Rational) {
  require @permits(motion)
  claim @permits(motion.times(factor))

  rational.zero_is_trivial(factor)
  prove every row in values_of(@resisted) { motion.times(factor).product(row) == zero() } by {
    linear.product_of_multiple(motion, factor, row)
  }
}

internal proof fn Freedom.permits_what_is_unresisted(self, motion: Motor) {
  claim @permits(motion) == every load: Motor {
    if @withstands(load) { motion.product(load) == zero() }
  }
}
