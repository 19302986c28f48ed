// Why the answers about a body's stops are answers about its supports.
part of body

spec fn Body.exerts_each(self, stops: [Stop]) -> Bool {
  every stop in stops {
    stop.support < @supports.size and @supports[stop.support].can_exert(stop.load.value())
  }
}

proof fn Body.exerts_multiples(self, stops: [Stop], reactions: [Stop]) {
  require @exerts_each(stops), are_multiples(reactions, stops)
  claim @exerts_each(reactions)

  prove every stop in stops {
    every share: Rational {
      if share.sign() >= 0 {
        @supports[stop.support].can_exert(stop.load.value().times(share))
      }
    }
  } by {
    @supports[stop.support].exerts_multiples(stop.load.value(), share)
  }
}

proof fn Body.reactions_never_take_power(self, reactions: [Motor], motion: Motor) {
  require @can_exert(reactions), @permits(motion)
  claim total(reactions).product(motion).sign() >= 0
  claim if total(reactions).product(motion).sign() == 0 {
    every reaction in reactions { reaction.product(motion).sign() == 0 }
  }

  prove every i in 0..reactions.size { reactions[i].product(motion).sign() >= 0 } by {
    @supports[i].never_takes_power(reactions[i], motion)
  }

  linear.power_of_total(reactions, motion)
}

// Any motion that isn't still has some load that drives it.
proof fn Body.clamped_is_still(self) {
  spec holds_all = every load: Motor { @withstands(load) }

  claim holds_all == every motion: Motor {
    if @permits(motion) { motion == no_motor() }
  }

  signs.of_zero()
  prove every load: Motor { load.product(no_motor()) == zero() } by {
    linear.product_of_nothing(load)
  }

  prove every motion: Motor {
    if holds_all and @permits(motion) { motion == no_motor() }
  } by {
    prove every load: Motor { motion.product(load) == no_motor().product(load) } by {
      linear.product_of_reverse(load, motion)
    }

    linear.same_products(motion, no_motor())
  }
}

spec fn holds_a_share(stops: [Stop], load: Motor, unit: Motor) -> Bool {
  any share: Rational {
    share.sign() >= 0 and can_hold(stops, load.plus(unit.times(share)))
  }
}

proof fn Body.some_share_is_held(self, stops: [Stop], load: Motor, reactions: [Motor], index: Int) {
  require @balances(load, reactions), 0 <= index < @supports.size, not @supports[index].is_joint()
  require every motion: Motor { is_unblocked(stops, motion) == @others_permit(index, motion) }

  spec unit = @supports[index].unit()

  claim holds_a_share(stops, load, unit)
  claim any times: Rational { can_hold(stops, load.plus(unit.negated().times(times))) }

  prove every share: Rational {
    if share.sign() >= 0 and reactions[index] == @supports[index].reaction_at(share) {
      can_hold(stops, load.plus(unit.times(share)))
        and can_hold(stops, load.plus(unit.negated().times(share.negated())))
    }
  } by {
    @shares_are_admitted(load, reactions, index, share)
    linear.reverses_cancel(unit, share)
  }
}

// From a share that's held, the others run up to one tipping point and down to the other.
proof fn shares_are_between(
  stops: [Stop],
  load: Motor,
  unit: Motor,
  eased: Rational?,
  range: ShareRange,
) {
  spec least = range.least.value()
  spec is_exact = range.has(least) and every share: Rational {
    range.has(share) == (share.sign() >= 0 and can_hold(stops, load.plus(unit.times(share))))
  }

  require holds_a_share(stops, load, unit)
  require is_held_up_to(stops, load, unit, range.greatest?.value())
  require is_held_up_to(stops, load, unit.negated(), eased)
  require least == if eased is some(end) and end.sign() < 0 { end.negated() } else { zero() }

  claim is_exact

  prove every start: Rational {
    if start.sign() >= 0 and can_hold(stops, load.plus(unit.times(start))) { is_exact }
  } by {
    prove every share: Rational {
      range.has(share) == (share.sign() >= 0 and can_hold(stops, load.plus(unit.times(share))))
    } by {
      signs.of_difference(start, share)
      least_is_eased(stops, load, unit, eased, least, start, start)
      least_is_eased(stops, load, unit, eased, least, start, share)
      signs.from_zero()
      signs.order_is_transitive(zero(), start, share)
    }
  }
}

proof fn least_is_eased(
  stops: [Stop],
  load: Motor,
  unit: Motor,
  eased: Rational?,
  least: Rational,
  start: Rational,
  share: Rational,
) {
  require is_held_up_to(stops, load, unit.negated(), eased)
  require least == if eased is some(end) and end.sign() < 0 { end.negated() } else { zero() }
  require can_hold(stops, load.plus(unit.times(start)))
  claim if share.is_at_most(start) {
    least.is_at_most(share) == (share.sign() >= 0 and can_hold(stops, load.plus(unit.times(share))))
  }

  linear.reverses_cancel(unit, start)
  signs.negating_reverses(share, start)
  signs.from_zero()
  if eased is some(end) {
    signs.negating_reverses(end, share)
    signs.negating_reverses(end.negated(), share)
    signs.of_negated(end)
    signs.order_is_transitive(zero(), end.negated(), share)
    signs.order_is_transitive(end.negated(), zero(), share)
  }
}
