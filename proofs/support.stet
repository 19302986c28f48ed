// What a support's reactions have in common.
part of support

proof fn force_at_a_point(at: Triple, direction: Triple) {
  spec force = Motor { direction, moment: zeros() }

  claim every share: Rational {
    force.shifted(at, zeros()).times(share).shifted(zeros(), at)
      == Motor { direction: direction.times(share), moment: zeros() }
  } by {
    shifts.shift_multiple(force.shifted(at, zeros()), share, zeros(), at)
    shifts.shift_back(force, at, zeros())
    same_vector(raw_zeros().times(scalar(share)), raw_zeros())
  }

  claim every motion: Motor {
    force.shifted(at, zeros()).product(motion) == direction.dot(motion.shifted(zeros(), at).moment)
  } by {
    shifts.shift_product(force.shifted(at, zeros()), motion, zeros(), at)
    shifts.shift_back(force, at, zeros())
    power = scalar(direction.dot(motion.shifted(zeros(), at).moment))
    same_scalar(power.plus(raw_zeros().dot(algebra.vector(motion.direction))), power)
  }
}

proof fn Support.exerts_its_unit(self) {
  require not @is_joint()
  claim @can_exert(@unit())

  signs.of_ratio(1, 1)
  linear.one_changes_nothing(@unit())
  prove @reaction_at(one()) == @unit()
}

proof fn pairs_make_a_joint(freedom: Freedom, loads: [Screw], opposites: [Screw]) {
  require opposites.size == loads.size
  require every i in 0..loads.size { opposites[i].value() == loads[i].value().negated() }
  require every load in loads { freedom.withstands(load.value()) }
  require every motion: Motor {
    freedom.permits(motion) == screw.is_reciprocal(motion, loads)
  }

  claim every load in loads + opposites { freedom.withstands(load.value()) }
  claim every motion: Motor {
    freedom.permits(motion)
      == every load in loads + opposites { load.value().product(motion).sign() >= 0 }
  } by {
    signs.of_zero()
    prove every i in 0..loads.size {
      (loads + opposites)[i] == loads[i]
        and (loads + opposites)[loads.size + i] == opposites[i]
        and motion.product(loads[i].value()) == loads[i].value().product(motion)
        and opposites[i].value().product(motion).sign() == -loads[i].value().product(motion).sign()
    } by {
      linear.product_of_reverse(loads[i].value(), motion)
      linear.products_commute()
    }
  }

  prove every i in 0..loads.size { freedom.withstands(opposites[i].value()) } by {
    freedom.withstands_multiples(loads[i].value(), ratio(-1, 1))
  }
}

internal proof fn Support.exerts_nothing(self) {
  claim @can_exert(no_motor())

  signs.of_zero()
  linear.nothing_is_added(@unit())
  prove @reaction_at(zero()) == no_motor()
  prove every other: Motor { no_motor().product(other) == zero() } by {
    linear.product_of_nothing(other)
  }
}

internal proof fn Support.exerts_multiples(self, load: Motor, factor: Rational) {
  require @can_exert(load), factor.sign() >= 0
  claim @can_exert(load.times(factor))

  if @kind is :joint(freedom) {
    freedom.withstands_multiples(load, factor)
    return
  }

  prove every share: Rational {
    if share.sign() >= 0 and load == @reaction_at(share) { @can_exert(load.times(factor)) }
  } by {
    linear.factors_combine(@unit(), share, factor)
    signs.of_product(share, factor)
    prove load.times(factor) == @reaction_at(share.times(factor))
  }
}

internal proof fn Support.exerts_sums(self, a: Motor, b: Motor) {
  require @can_exert(a), @can_exert(b)
  claim @can_exert(a.plus(b))

  if @kind is :joint(freedom) {
    freedom.withstands_sums(a, b)
    return
  }

  prove every x: Rational {
    every y: Rational {
      if x.sign() >= 0 and y.sign() >= 0 and a == @reaction_at(x) and b == @reaction_at(y) {
        @can_exert(a.plus(b))
      }
    }
  } by {
    linear.factors_combine(@unit(), x, y)
    signs.of_sum(x, y)
    prove a.plus(b) == @reaction_at(x.plus(y))
  }
}

// A reaction never has negative power on a motion that its support allows, and a joint's has none.
internal proof fn Support.never_takes_power(self, load: Motor, motion: Motor) {
  require @can_exert(load), @permits(motion)
  claim load.product(motion).sign() >= 0
  claim if @is_joint() { load.product(motion).sign() == 0 }

  signs.of_zero()
  if @is_joint() { return }
  prove every share: Rational {
    if share.sign() >= 0 { @reaction_at(share).product(motion).sign() >= 0 }
  } by {
    linear.product_of_multiple(@unit(), share, motion)
    signs.of_product(@unit().product(motion), share)
  }
}
