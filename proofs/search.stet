// Why the search's answers are right.
part of search

// The body can make this motion, and no stop blocks it.
spec fn is_open(basis: [Motor], stops: [Stop], motion: Motor) -> Bool {
  is_in_span(motion, basis) and is_unblocked(stops, motion)
}

// As more of `extra` is added to `standing`, no open motion gets positive power before this does.
spec fn goes_first(
  basis: [Motor],
  stops: [Stop],
  standing: Motor,
  extra: Motor,
  motion: Motor,
) -> Bool {
  is_open(basis, stops, motion)
    and if extra.product(motion).sign() == 0 {
      standing.product(motion).sign() > 0
    } else {
      extra.product(motion).sign() > 0 and every other: Motor {
        if is_open(basis, stops, other) { minor(extra, standing, other, motion).sign() >= 0 }
      }
    }
}

// The stop at `picked` blocks the motion, and there's none only if no stop does.
spec fn picks_a_blocker(stops: [Stop], motion: Motor, picked: Size?) -> Bool {
  if picked is some(at) {
    at < stops.size and stops[at].load.value().product(motion).sign() < 0
  } else {
    is_unblocked(stops, motion)
  }
}

spec fn is_balance(basis: [Motor], stops: [Stop], load: Motor, balance: Balance) -> Bool {
  balance.rest.value() == total(loads_of(balance.reactions)).plus(load)
    and is_reciprocal(balance.rest.value(), basis)
    and are_multiples(balance.reactions, stops)
}

// Between two motions there's one on which the load has no power.
proof fn blend_is_narrowed(basis: [Motor], load: Motor, narrow: [Motor], x: Motor, y: Motor) {
  require is_narrowed(basis, load, narrow), is_in_span(x, basis), is_in_span(y, basis)
  claim is_in_span(blend(load, x, y), narrow)

  signs.of_zero()
  minors.product_of_blend(load, load, x, y)
  minors.repeated(load, x, y)
  prove every other: Motor {
    if is_reciprocal(other, basis) { other.product(blend(load, x, y)) == zero() }
  } by {
    minors.product_of_blend(other, load, x, y)
    minors.sign(other, load, x, y)
  }
}

proof fn reverse_has_opposite_powers(motion: Motor) {
  claim every load: Motor {
    load.product(motion.negated()).sign() == -load.product(motion).sign()
      and motion.negated().product(load) == load.product(motion.negated())
      and motion.product(load) == load.product(motion)
  } by {
    linear.product_of_reverse(motion, load)
    products_commute()
  }
}

// The standing load drives the motion whatever the extra is, or else the motion ties with every
// row.
spec fn starts(basis: [Motor], standing: Motor, extra: Motor, motion: Motor) -> Bool {
  is_in_span(motion, basis)
    and if extra.product(motion).sign() == 0 {
      standing.product(motion).sign() > 0
    } else {
      extra.product(motion).sign() > 0
        and every row in basis { minor(standing, extra, row, motion).sign() == 0 }
    }
}

proof fn pivot_ties(standing: Motor, extra: Motor, row: Motor, driven: Motor) {
  require driven == row or driven == row.negated()
  claim minor(standing, extra, row, driven).sign() == 0

  (s, e) = (scalar(standing.product(row)), scalar(extra.product(row)))
  products_commute()
  linear.product_of_reverse(row, standing)
  linear.product_of_reverse(row, extra)
  same_scalar(s.times(e).minus(s.times(e)), raw_zero())
  same_scalar(s.times(e.negated()).minus(s.negated().times(e)), raw_zero())
  signs.of_zero()
}

proof fn unworked_starts(basis: [Motor], at: Int, standing: Motor, extra: Motor, driven: Motor) {
  require 0 <= at < basis.size, is_in_span(driven, basis), extra.product(driven).sign() > 0

  spec row = basis[at]
  spec unworked = row.plus(driven.times(cancelling_share(driven, row, extra)))
  spec sign = minor(standing, extra, row, driven).sign()

  claim if sign > 0 { starts(basis, standing, extra, unworked) }
  claim if sign < 0 { starts(basis, standing, extra, unworked.negated()) }

  signs.of_zero()
  reverse_has_opposite_powers(unworked)
  minors.cancelled_is_a_blend(standing, extra, row, driven)
  minors.cancelled_is_a_blend(extra, extra, row, driven)
  minors.repeated(extra, row, driven)
  prove every load: Motor {
    if is_reciprocal(load, basis) { load.product(unworked).sign() == 0 }
  } by {
    minors.cancelled_is_a_blend(load, extra, row, driven)
    minors.sign(load, extra, row, driven)
  }
}

proof fn first_of_all(basis: [Motor], standing: Motor, extra: Motor, motion: Motor) {
  require starts(basis, standing, extra, motion)
  claim goes_first(basis, [], standing, extra, motion)

  if extra.product(motion).sign() == 0 { return }

  // This load has power on just those motions that don't tie with this one.
  margin = blend(motion, extra, standing)
  signs.of_zero()
  prove every other: Motor {
    margin.product(other) == minor(extra, standing, other, motion)
      and margin.product(other).sign() == -minor(standing, extra, other, motion).sign()
  } by {
    minors.product_of_blend(other, motion, extra, standing)
    minors.swapped(extra, standing, other, motion)
  }

  // It has none on any row, and so none on their combinations.
  prove is_reciprocal(margin, basis)
}

// Some combination of the basis lifts off the stop, and the rest has no positive power on any that
// does.
spec fn presses_on(basis: [Motor], stop_load: Motor, rest: Motor) -> Bool {
  not is_reciprocal(stop_load, basis) and every motion: Motor {
    if is_in_span(motion, basis) and stop_load.product(motion).sign() > 0 {
      rest.product(motion).sign() <= 0
    }
  }
}

proof fn rest_presses(
  basis: [Motor],
  narrow: [Motor],
  stop_load: Motor,
  rest: Motor,
  blocked: Motor,
) {
  require is_narrowed(basis, stop_load, narrow), is_reciprocal(rest, narrow)
  require is_in_span(blocked, basis),
    stop_load.product(blocked).sign() < 0,
    rest.product(blocked).sign() >= 0
  claim not is_reciprocal(stop_load, basis)
  claim every motion: Motor {
    if is_in_span(motion, basis) and stop_load.product(motion).sign() > 0 {
      rest.product(motion).sign() <= 0
    }
  } by {
    blend_is_narrowed(basis, stop_load, narrow, blocked, motion)
    minors.product_of_blend(rest, stop_load, blocked, motion)
    minors.sign(rest, stop_load, blocked, motion)
  }
}

proof fn blocker_narrows(basis: [Motor], stop_load: Motor, blocked: Motor) {
  require is_in_span(blocked, basis), stop_load.product(blocked).sign() < 0
  claim not is_reciprocal(stop_load, basis)
}

// If a stop blocks the motion that went first, then one that slides along that stop goes first now.
proof fn next_motion(
  basis: [Motor],
  narrow: [Motor],
  met: [Stop],
  stop: Stop,
  standing: Motor,
  extra: Motor,
  blocked: Motor,
  next: Motor,
) {
  spec stop_load = stop.load.value()

  require is_narrowed(basis, stop_load, narrow), stop_load.product(blocked).sign() < 0
  require goes_first(basis, met, standing, extra, blocked)
  require goes_first(narrow, met, standing, extra, next)

  claim goes_first(basis, [stop] + met, standing, extra, next)

  prove is_open(basis, met, next) and is_open(basis, [stop] + met, next)
  if extra.product(next).sign() == 0 { return }

  // This load has negative power on just those motions that go sooner than `next`.
  margin = blend(next, extra, standing)
  prove every motion: Motor {
    margin.product(motion) == minor(extra, standing, motion, next)
  } by {
    minors.product_of_blend(motion, next, extra, standing)
  }

  minors.swapped(extra, standing, blocked, next)
  minors.sign(extra, standing, blocked, next)

  // The blocked motion went no later, so one that goes sooner would have a blend that does too.
  prove margin.product(blocked).sign() <= 0

  prove every other: Motor {
    if is_open(basis, [stop] + met, other) { minor(extra, standing, other, next).sign() >= 0 }
  } by {
    blend_is_narrowed(basis, stop_load, narrow, blocked, other)
    blend_is_unblocked(met, stop_load, blocked, other)
    minors.product_of_blend(margin, stop_load, blocked, other)
    minors.sign(margin, stop_load, blocked, other)
  }
}

proof fn blend_is_unblocked(stops: [Stop], stop_load: Motor, x: Motor, y: Motor) {
  require is_unblocked(stops, x), is_unblocked(stops, y)
  require stop_load.product(x).sign() < 0, stop_load.product(y).sign() >= 0
  claim is_unblocked(stops, blend(stop_load, x, y))

  prove every stop in stops {
    stop.load.value().product(blend(stop_load, x, y)).sign() >= 0
  } by {
    minors.product_of_blend(stop.load.value(), stop_load, x, y)
    minors.sign(stop.load.value(), stop_load, x, y)
  }
}

proof fn more_stops_are_open(
  basis: [Motor],
  few: [Stop],
  many: [Stop],
  standing: Motor,
  extra: Motor,
  motion: Motor,
) {
  require goes_first(basis, few, standing, extra, motion)
  require is_unblocked(many, motion), every stop in few { many.has(stop) }
  claim goes_first(basis, many, standing, extra, motion)
}

// Reactions never take power from a motion that their stops don't block.
proof fn reactions_add_power(reactions: [Stop], stops: [Stop], load: Motor, motion: Motor) {
  spec sum = total(loads_of(reactions)).plus(load)

  require are_multiples(reactions, stops), is_unblocked(stops, motion)

  claim sum.product(motion).sign() >= load.product(motion).sign()

  prove every reaction in reactions { reaction.load.value().product(motion).sign() >= 0 } by {
    prove every stop in stops {
      every share: Rational {
        if share.sign() >= 0 { stop.load.value().times(share).product(motion).sign() >= 0 }
      }
    } by {
      linear.product_of_multiple(stop.load.value(), share, motion)
      signs.of_product(stop.load.value().product(motion), share)
    }
  }

  linear.power_of_total(loads_of(reactions), motion)
  linear.product_of_sum(total(loads_of(reactions)), load, motion)
  signs.of_sum(total(loads_of(reactions)).product(motion), load.product(motion))
}

spec fn adds_reaction(before: Balance, stop: Stop, lifting: Motor, after: Balance) -> Bool {
  after.reactions.size == before.reactions.size + 1
    and after.reactions[..before.reactions.size] == before.reactions
    and after.rest.value()
      == before.rest.value().plus(after.reactions[before.reactions.size].load.value())
    and after.rest.value().product(lifting) == zero()
    and is_multiple(after.reactions[before.reactions.size], stop)
}

proof fn share_cancels(rest: Motor, stop_load: Motor, blocked: Motor, ratio: Rational) {
  require ratio.times(stop_load.product(blocked)) == rest.product(blocked)
  claim rest.plus(stop_load.times(ratio.negated())).product(blocked) == zero()

  linear.product_of_sum(rest, stop_load.times(ratio.negated()), blocked)
  linear.product_of_multiple(stop_load, ratio.negated(), blocked)
  (k, w) = (scalar(ratio), scalar(stop_load.product(blocked)))
  same_scalar(k.times(w).plus(w.times(k.negated())), raw_zero())
}

proof fn next_balance(
  basis: [Motor],
  narrow: [Motor],
  met: [Stop],
  stops: [Stop],
  stop: Stop,
  load: Motor,
  lifting: Motor,
  before: Balance,
  after: Balance,
) {
  spec stop_load = stop.load.value()

  require is_narrowed(basis, stop_load, narrow),
    is_in_span(lifting, basis),
    stop_load.product(lifting).sign() > 0
  require stops.has(stop), every earlier in met { stops.has(earlier) }
  require is_balance(narrow, met, load, before), adds_reaction(before, stop, lifting, after)

  claim is_balance(basis, stops, load, after)

  (rest, added) = (after.rest.value(), after.reactions[before.reactions.size].load.value())
  prove loads_of(after.reactions) == loads_of(before.reactions) + [added]
  linear.sums_regroup(total(loads_of(before.reactions)), load, added)
  prove every i in 0..after.reactions.size {
    any source in stops { is_multiple(after.reactions[i], source) }
  } by {
    if i < before.reactions.size { prove after.reactions[i] == before.reactions[i] }
  }

  signs.of_zero()
  prove every row in basis { rest.product(row) == zero() } by {
    between = blend(stop_load, lifting, row)
    blend_is_narrowed(basis, stop_load, narrow, lifting, row)
    prove every share: Rational { stop_load.times(share).product(between).sign() == 0 } by {
      linear.product_of_multiple(stop_load, share, between)
      signs.of_product(stop_load.product(between), share)
    }

    linear.product_of_sum(before.rest.value(), added, between)
    signs.of_sum(before.rest.value().product(between), added.product(between))
    minors.product_of_blend(rest, stop_load, lifting, row)
    minors.sign(rest, stop_load, lifting, row)
  }
}

// It doesn't matter which motion the reaction was worked out from.
proof fn balance_widens(
  basis: [Motor],
  narrow: [Motor],
  met: [Stop],
  stops: [Stop],
  stop: Stop,
  load: Motor,
  before: Balance,
  after: Balance,
) {
  spec stop_load = stop.load.value()

  require is_narrowed(basis, stop_load, narrow)
  require stops.has(stop), every earlier in met { stops.has(earlier) }
  require is_balance(narrow, met, load, before)
  require any lifting: Motor {
    is_in_span(lifting, basis)
      and stop_load.product(lifting).sign() > 0
      and adds_reaction(before, stop, lifting, after)
  }

  claim is_balance(basis, stops, load, after)

  prove every lifting: Motor {
    if is_in_span(lifting, basis)
        and stop_load.product(lifting).sign() > 0
        and adds_reaction(before, stop, lifting, after) {
      is_balance(basis, stops, load, after)
    }
  } by {
    next_balance(basis, narrow, met, stops, stop, load, lifting, before, after)
  }
}

// The power that `standing` and `times` the extra have together rises or falls as the extra's does.
proof fn power_is_monotonic(
  standing: Motor,
  extra: Motor,
  low: Rational,
  high: Rational,
  motion: Motor,
) {
  spec at_low = standing.plus(extra.times(low)).product(motion).sign()
  spec at_high = standing.plus(extra.times(high)).product(motion).sign()

  require low.is_at_most(high)

  claim if extra.product(motion).sign() >= 0 { at_low <= at_high }
  claim if extra.product(motion).sign() <= 0 { at_low >= at_high }
  claim if extra.product(motion).sign() > 0 and at_low == 0 and low != high { at_high > 0 }

  power_is_linear(standing, extra, low, motion)
  power_is_linear(standing, extra, high, motion)
  (s, e) = (scalar(standing.product(motion)), scalar(extra.product(motion)))
  (a, b) = (scalar(low), scalar(high))
  same_scalar(s.plus(e.times(a)), s.plus(e.times(b)).plus(e.times(a.minus(b))))
  signs.of_difference(low, high)
  signs.of_product(e.value(), low.minus(high))
  signs.of_sum(s.plus(e.times(b)).value(), e.value().times(low.minus(high)))
}

proof fn power_is_linear(standing: Motor, extra: Motor, multiple: Rational, motion: Motor) {
  claim standing.plus(extra.times(multiple)).product(motion)
    == standing.product(motion).plus(extra.product(motion).times(multiple))

  linear.product_of_sum(standing, extra.times(multiple), motion)
  linear.product_of_multiple(extra, multiple, motion)
}

// A motion that the extra doesn't work on has the same power at every multiple.
proof fn held_somewhere(stops: [Stop], standing: Motor, extra: Motor, motion: Motor) {
  require any multiple: Rational { can_hold(stops, standing.plus(extra.times(multiple))) }
  require is_unblocked(stops, motion)
  claim if extra.product(motion).sign() == 0 { standing.product(motion).sign() <= 0 }

  prove every multiple: Rational {
    if extra.product(motion).sign() == 0 {
      standing.plus(extra.times(multiple)).product(motion).sign() == standing.product(motion).sign()
    }
  } by {
    power_is_linear(standing, extra, multiple, motion)
    signs.of_product(extra.product(motion), multiple)
    signs.of_sum(standing.product(motion), extra.product(motion).times(multiple))
  }
}

proof fn no_limit(stops: [Stop], standing: Motor, extra: Motor) {
  require can_hold(stops, extra)
  claim is_held_up_to(stops, standing, extra, none)

  prove every start: Rational {
    every multiple: Rational {
      if can_hold(stops, standing.plus(extra.times(start))) and start.is_at_most(multiple) {
        can_hold(stops, standing.plus(extra.times(multiple)))
      }
    }
  } by {
    prove every motion: Motor {
      if is_unblocked(stops, motion) {
        standing.plus(extra.times(multiple)).product(motion).sign() <= 0
      }
    } by {
      power_is_monotonic(standing, extra, start, multiple, motion)
    }
  }
}

proof fn limit_is_held(
  stops: [Stop],
  standing: Motor,
  extra: Motor,
  first: Motor,
  ratio: Rational,
) {
  spec load = standing.plus(extra.times(ratio.negated()))

  require extra.product(first).sign() > 0,
    ratio.times(extra.product(first)) == standing.product(first)
  require every other: Motor {
    if is_unblocked(stops, other) { minor(extra, standing, other, first).sign() >= 0 }
  }

  claim can_hold(stops, load) and load.product(first) == zero()

  share_cancels(standing, extra, first, ratio)
  prove every other: Motor {
    if is_unblocked(stops, other) { load.product(other).sign() <= 0 }
  } by {
    power_is_linear(standing, extra, ratio.negated(), other)
    (s, e) = (scalar(standing.product(other)), scalar(extra.product(other)))
    (k, f) = (scalar(ratio), scalar(extra.product(first)))
    same_scalar(
      e.times(k.times(f)).minus(f.times(s)),
      s.plus(e.times(k.negated())).times(f).negated(),
    )
    prove minor(extra, standing, other, first)
      == load.product(other).times(extra.product(first)).negated()
    signs.of_product(load.product(other), extra.product(first))
    signs.of_negated(load.product(other).times(extra.product(first)))
  }
}

proof fn limit_is_greatest(
  stops: [Stop],
  standing: Motor,
  extra: Motor,
  first: Motor,
  limit: Rational,
) {
  spec load = standing.plus(extra.times(limit))

  require is_unblocked(stops, first), extra.product(first).sign() > 0
  require can_hold(stops, load), load.product(first) == zero()

  claim is_held_up_to(stops, standing, extra, limit)

  signs.of_zero()
  prove every start: Rational {
    every multiple: Rational {
      if can_hold(stops, standing.plus(extra.times(start))) and start.is_at_most(multiple) {
        can_hold(stops, standing.plus(extra.times(multiple))) == multiple.is_at_most(limit)
      }
    }
  } by {
    if multiple.is_at_most(limit) {
      prove every motion: Motor {
        if is_unblocked(stops, motion) {
          standing.plus(extra.times(multiple)).product(motion).sign() <= 0
        }
      } by {
        power_is_monotonic(standing, extra, start, multiple, motion)
        power_is_monotonic(standing, extra, multiple, limit, motion)
      }
    } else {
      power_is_monotonic(standing, extra, limit, multiple, first)
    }
  }
}

proof fn balance_holds(units: [Motor], stops: [Stop], load: Motor, balance: Balance) {
  require is_balance(units, stops, load, balance), every motion: Motor { is_in_span(motion, units) }
  claim total(loads_of(balance.reactions)).plus(load) == no_motor() and can_hold(stops, load)

  prove every motion: Motor {
    balance.rest.value().product(motion) == no_motor().product(motion)
  } by {
    linear.product_of_nothing(motion)
  }

  linear.same_products(balance.rest.value(), no_motor())
  prove every motion: Motor {
    if is_unblocked(stops, motion) { load.product(motion).sign() <= 0 }
  } by {
    reactions_add_power(balance.reactions, stops, load, motion)
  }
}

// If the stops' sum is held, no motion can lift off any of them.
proof fn only_slides_are_left(stops: [Stop]) {
  require can_hold(stops, total(loads_of(stops)))
  claim every motion: Motor {
    is_unblocked(stops, motion) == is_reciprocal(motion, loads_of(stops))
  } by {
    signs.of_zero()
    products_commute()
    if is_unblocked(stops, motion) { linear.power_of_total(loads_of(stops), motion) }
  }
}
