// Why the answers about a body's stops are answers about its supports.
part of body

spec fn values_of(screws: [Screw]) -> [Motor] {
  opaque

  claim result.size == screws.size
  claim every i in 0..screws.size { result[i] == screws[i].value() }

  screws.map(screw => screw.value())
}

spec fn Body.exerts_each(self, stops: [Stop]) -> Bool {
  every stop in stops {
    stop.support < @supports.size and @supports[stop.support].can_exert(stop.load.value())
  }
}

proof fn stops_join(first: [Stop], second: [Stop]) {
  claim every motion: Motor {
    is_unblocked(first + second, motion)
      == (is_unblocked(first, motion) and is_unblocked(second, motion))
  }
}

proof fn Body.exerts_multiples(self, stops: [Stop], reactions: [Stop]) {
  require @exerts_each(stops), are_multiples(reactions, stops)
  claim @exerts_each(reactions)

  prove every stop in stops {
    every share: Rational {
      if share.sign() >= 0 {
        @supports[stop.support].can_exert(stop.load.value().times(share))
      }
    }
  } by {
    @supports[stop.support].exerts_multiples(stop.load.value(), share)
  }
}

proof fn Body.reactions_never_take_power(self, reactions: [Motor], motion: Motor) {
  require @can_exert(reactions), @permits(motion)
  claim total(reactions).product(motion).sign() >= 0
  claim if total(reactions).product(motion).sign() == 0 {
    every reaction in reactions { reaction.product(motion).sign() == 0 }
  }

  prove every i in 0..reactions.size { reactions[i].product(motion).sign() >= 0 } by {
    @supports[i].never_takes_power(reactions[i], motion)
  }

  linear.power_of_total(reactions, motion)
}

// Any motion that isn't still has some load that drives it.
proof fn Body.clamped_is_still(self) {
  spec holds_all = every load: Motor { @withstands(load) }

  claim holds_all == every motion: Motor {
    if @permits(motion) { motion == no_motor() }
  }

  signs.of_zero()
  prove every load: Motor { load.product(no_motor()) == zero() } by {
    linear.product_of_nothing(load)
  }

  prove every motion: Motor {
    if holds_all and @permits(motion) { motion == no_motor() }
  } by {
    prove every load: Motor { motion.product(load) == no_motor().product(load) } by {
      prove @withstands(load) and @withstands(load.negated())
      linear.product_of_reverse(load, motion)
      linear.products_commute()
    }

    linear.same_products(motion, no_motor())
  }
}
