// Why a set that's known by what it resists allows just the sums and multiples of its motions, and
// the other way round.
part of freedom

proof fn permits_combinations(freedom: Freedom, motions: [Twist], motion: Motor, point: Triple) {
  spec at_point = motions_at(motions, point)

  require every load: Motor { freedom.withstands(load) == works_on_none(load, motions) }

  claim freedom.permits_at(motion, point) == motion.is_combination(at_point)

  (at_origin, numbers) = (motions_at(motions, zeros()), motion.shifted(point, zeros()))

  reciprocal_is_in_span(freedom.resisted, freedom.allowed, at_origin, numbers)

  prove every i in 0..motions.size {
    at_point[i] == at_origin[i].shifted(zeros(), point)
      and at_origin[i] == at_point[i].shifted(point, zeros())
  } by {
    shifts.shift_twice(motions[i].value(), motions[i].at.value(), zeros(), point)
    shifts.shift_twice(motions[i].value(), motions[i].at.value(), point, zeros())
  }

  // The motion is in the span at the point exactly when it is at the origin.
  spans.shift_span(motion, at_point, at_origin, point, zeros())
  spans.shift_span(numbers, at_origin, at_point, zeros(), point)
  shifts.shift_back(motion, point, zeros())
  spans.span_is_combinations(motion, at_point)
}

proof fn withstands_combinations(freedom: Freedom, loads: [Wrench], load: Motor) {
  spec parts = loads_at(loads, zeros())

  require every motion: Motor { freedom.permits(motion) == is_worked_by_none(motion, loads) }

  claim freedom.withstands(load) == load.is_combination(parts)

  prove every motion: Motor {
    is_reciprocal(motion, freedom.resisted) == is_reciprocal_to(motion, parts)
  }

  spans.span_is_combinations(load, parts)
}

proof fn reciprocal_is_in_span(left: [Screw], right: [Screw], parts: [Motor], motor: Motor) {
  require are_complements(left, right), are_complements(right, left)
  require every other: Motor {
    is_reciprocal(other, right) == is_reciprocal_to(other, parts)
  }

  claim is_reciprocal(motor, left) == is_in_span(motor, parts)

  prove every row in left { motor.product(row.value()) == row.value().product(motor) }
}

proof fn echelon_is_in_order(rows: [Screw], items: [Motor]) {
  require is_echelon(rows), items.size == rows.size
  require every i in 0..rows.size { items[i] == rows[i].value() }
  claim are_in_order(items)
}

internal proof fn Freedom.withstands_sums(self, a: Motor, b: Motor) {
  require @withstands(a), @withstands(b)
  claim @withstands(a.plus(b))

  rational.zero_is_trivial(zero())
  prove every row in @allowed { a.plus(b).product(row.value()) == zero() } by {
    linear.product_of_sum(a, b, row.value())
  }
}

internal proof fn Freedom.withstands_multiples(self, load: Motor, factor: Rational) {
  require @withstands(load)
  claim @withstands(load.times(factor))

  rational.zero_is_trivial(factor)
  prove every row in @allowed { load.times(factor).product(row.value()) == zero() } by {
    linear.product_of_multiple(load, factor, row.value())
  }
}
