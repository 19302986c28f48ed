// The sums of multiples of some motors are just what no reciprocal motor can tell from them.
import ../motor {
  Amounts, Motor, is_in_span, is_reciprocal, no_motor, products_commute, weighted_sum,
}
import ../rational { Rational, zero }
import ../triple { Triple }
import ./algebra { same_vector, vector }
import ./elimination { eliminated, less }
import ./shifts

pub proof fn span_is_combinations(motor: Motor, parts: [Motor]) {
  claim is_in_span(motor, parts) == motor.is_combination(parts)

  if is_in_span(motor, parts) { span_has_no_more(motor, parts) }
  if motor.is_combination(parts) { span_has_combinations(motor, parts) }
}

// Taking some amount of the last part from a combination leaves a combination of the rest.
pub proof fn peel(motor: Motor, parts: [Motor]) {
  spec end = parts.size - 1

  claim if parts.is_empty() { motor.is_combination(parts) == (motor == no_motor()) }
  claim if not parts.is_empty() {
    motor.is_combination(parts)
      == any amount: Rational { less(motor, parts[end], amount).is_combination(parts[..end]) }
  }

  if parts.is_empty() {
    is_weighted_sum(parts, [])
    return
  }

  (rest, last) = (parts[..end], parts[end])
  prove every amounts: Amounts {
    if amounts.items.size == parts.size and motor == weighted_sum(parts, amounts.items) {
      less(motor, last, amounts.items[end]).is_combination(rest)
    }
  } by {
    less_is_undone(motor, last, amounts.items[end], weighted_sum(rest, amounts.items[..end]))
  }

  prove every amount: Rational {
    every amounts: Amounts {
      if amounts.items.size == end
          and less(motor, last, amount) == weighted_sum(rest, amounts.items) {
        motor.is_combination(parts)
      }
    }
  } by {
    less_is_undone(motor, last, amount, weighted_sum(rest, amounts.items))
    is_weighted_sum(parts, amounts.items + [amount])
  }
}

pub proof fn is_weighted_sum(parts: [Motor], items: [Rational]) {
  require items.size == parts.size
  claim weighted_sum(parts, items).is_combination(parts)
}

proof fn less_is_undone(motor: Motor, part: Motor, amount: Rational, rest: Motor) {
  claim (less(motor, part, amount) == rest) == (motor == rest.plus(part.times(amount)))

  minus_is_undone(motor.direction, part.direction.times(amount), rest.direction)
  minus_is_undone(motor.moment, part.moment.times(amount), rest.moment)
}

proof fn minus_is_undone(total: Triple, part: Triple, rest: Triple) {
  claim (total.minus(part) == rest) == (total == rest.plus(part))

  (t, p, r) = (vector(total), vector(part), vector(rest))
  same_vector(t.minus(p).plus(p), t)
  same_vector(r.plus(p).minus(p), r)
}

proof fn span_has_combinations(motor: Motor, parts: [Motor]) {
  require motor.is_combination(parts)
  decreases parts.size
  claim is_in_span(motor, parts)

  peel(motor, parts)
  if parts.is_empty() {
    prove every other: Motor { other.product(no_motor()) == zero() } by {
      elimination.products_with_units(other)
    }

    return
  }

  (rest, last) = (parts[..parts.size - 1], parts[parts.size - 1])
  prove every amount: Rational {
    if less(motor, last, amount).is_combination(rest) { is_in_span(motor, parts) }
  } by {
    span_has_combinations(less(motor, last, amount), rest)
    prove every other: Motor {
      if is_reciprocal(other, parts) { other.product(motor) == zero() }
    } by {
      elimination.less_is_unseen(motor, last, amount, other)
    }
  }
}

proof fn span_has_no_more(motor: Motor, parts: [Motor]) {
  require is_in_span(motor, parts)
  decreases parts.size
  claim motor.is_combination(parts)

  peel(motor, parts)
  if parts.is_empty() {
    prove every at in 0..6 { motor.number(at) == no_motor().number(at) } by {
      elimination.picker_picks(at, motor)
    }

    return
  }

  (rest, last) = (parts[..parts.size - 1], parts[parts.size - 1])
  last_part_goes(motor, rest, last)
  prove every amount: Rational {
    if is_in_span(less(motor, last, amount), rest) {
      less(motor, last, amount).is_combination(rest)
    }
  } by {
    span_has_no_more(less(motor, last, amount), rest)
  }
}

// If some probe tells the last part from the rest, it measures how much of that part the motor has.
// Otherwise the rest will do without it.
proof fn last_part_goes(motor: Motor, rest: [Motor], last: Motor) {
  spec goes = any amount: Rational { is_in_span(less(motor, last, amount), rest) }

  require is_in_span(motor, rest + [last])

  claim goes

  if is_in_span(last, rest) {
    prove every other: Motor {
      if is_reciprocal(other, rest) { other.product(less(motor, last, zero())) == zero() }
    } by {
      elimination.less_is_unseen(motor, last, zero(), other)
    }

    return
  }

  prove every probe: Motor {
    if is_reciprocal(probe, rest) and probe.product(last) != zero() { goes }
  } by {
    products_commute()
    probe_measures(motor, rest, last, probe)
  }
}

proof fn probe_measures(motor: Motor, rest: [Motor], last: Motor, probe: Motor) {
  require is_in_span(motor, rest + [last]), is_reciprocal(probe, rest)
  require probe.product(last) != zero(), last.product(probe) != zero()
  claim is_in_span(eliminated(motor, last, probe), rest)

  prove every other: Motor {
    if is_reciprocal(other, rest) { other.product(eliminated(motor, last, probe)) == zero() }
  } by {
    stand_in = eliminated(other, probe, last)
    elimination.elimination_changes_sides(motor, last, probe, other)
    elimination.elimination_works(other, probe, last)
    prove every part in rest { stand_in.product(part) == zero() } by {
      products_commute()
      elimination.elimination_is_unseen(other, probe, last, part)
    }
  }
}

// A span is the same wherever it's measured.
pub proof fn shift_span(motor: Motor, parts: [Motor], moved: [Motor], from: Triple, to: Triple) {
  require moved.size == parts.size
  require every i in 0..parts.size { moved[i] == parts[i].shifted(from, to) }
  claim if is_in_span(motor, parts) { is_in_span(motor.shifted(from, to), moved) }

  prove every other: Motor {
    if is_in_span(motor, parts) and is_reciprocal(other, moved) {
      other.product(motor.shifted(from, to)) == zero()
    }
  } by {
    back = other.shifted(to, from)
    shifts.shift_back(other, to, from)
    prove every i in 0..parts.size { back.product(parts[i]) == zero() } by {
      shifts.shift_product(back, parts[i], from, to)
    }

    shifts.shift_product(back, motor, from, to)
  }
}
