// What a support's reactions have in common.
part of support

proof fn force_at_a_point(at: Triple, direction: Triple) {
  spec force = Motor { direction, moment: zeros() }

  claim every share: Rational {
    force.shifted(at, zeros()).times(share).shifted(zeros(), at)
      == Motor { direction: direction.times(share), moment: zeros() }
  } by {
    shifts.shift_multiple(force.shifted(at, zeros()), share, zeros(), at)
    shifts.shift_back(force, at, zeros())
    same_vector(raw_zeros().times(scalar(share)), raw_zeros())
  }

  claim every motion: Motor {
    force.shifted(at, zeros()).product(motion) == direction.dot(motion.shifted(zeros(), at).moment)
  } by {
    shifts.shift_product(force.shifted(at, zeros()), motion, zeros(), at)
    power = scalar(direction.dot(motion.shifted(zeros(), at).moment))
    same_scalar(power.plus(raw_zeros().dot(algebra.vector(motion.direction))), power)
  }
}

proof fn Support.exerts_its_unit(self) {
  require not @is_joint()
  claim @can_exert(@unit())

  linear.one_changes_nothing(@unit())
}

proof fn pairs_make_a_joint(freedom: Freedom, loads: [Unreduced], opposites: [Unreduced]) {
  require opposites.size == loads.size
  require every i in 0..loads.size { opposites[i].value() == loads[i].value().negated() }
  require every load in loads { freedom.withstands(load.value()) }
  require every motion: Motor {
    freedom.permits(motion) == every load in loads { motion.product(load.value()) == zero() }
  }

  claim every load in loads + opposites { freedom.withstands(load.value()) }
  claim every motion: Motor {
    freedom.permits(motion)
      == every load in loads + opposites { load.value().product(motion).sign() >= 0 }
  } by {
    signs.of_zero()
    prove every i in 0..loads.size {
      (loads + opposites)[i] == loads[i]
        and (loads + opposites)[loads.size + i] == opposites[i]
        and motion.product(loads[i].value()) == loads[i].value().product(motion)
        and opposites[i].value().product(motion).sign() == -loads[i].value().product(motion).sign()
    } by {
      linear.product_of_reverse(loads[i].value(), motion)
      products_commute()
    }
  }

  prove every i in 0..loads.size { freedom.withstands(opposites[i].value()) } by {
    freedom.withstands_multiples(loads[i].value(), ratio(-1, 1))
  }
}

internal proof fn Support.exerts_nothing(self) {
  claim @can_exert(no_motor())

  linear.nothing_is_added(@unit())
  prove every other: Motor { no_motor().product(other) == zero() } by {
    linear.product_of_nothing(other)
  }
}

internal proof fn Support.exerts_multiples(self, load: Motor, factor: Rational) {
  require @can_exert(load), factor.sign() >= 0
  claim @can_exert(load.times(factor))

  if @kind is :joint(freedom) {
    freedom.withstands_multiples(load, factor)
    return
  }

  prove every share: Rational {
    if share.sign() >= 0 and load == @reaction_at(share) { @can_exert(load.times(factor)) }
  } by {
    linear.factors_combine(@unit(), share, factor)
    signs.of_product(share, factor)
  }
}

internal proof fn Support.exerts_sums(self, a: Motor, b: Motor) {
  require @can_exert(a), @can_exert(b)
  claim @can_exert(a.plus(b))

  if @kind is :joint(freedom) {
    freedom.withstands_sums(a, b)
    return
  }

  prove every x: Rational {
    every y: Rational {
      if x.sign() >= 0 and y.sign() >= 0 and a == @reaction_at(x) and b == @reaction_at(y) {
        @can_exert(a.plus(b))
      }
    }
  } by {
    linear.factors_combine(@unit(), x, y)
    signs.of_sum(x, y)
  }
}

// A reaction never has negative power on a motion that its support allows, and a joint's has none.
internal proof fn Support.never_takes_power(self, load: Motor, motion: Motor) {
  require @can_exert(load), @permits(motion)
  claim load.product(motion).sign() >= 0
  claim if @is_joint() { load.product(motion).sign() == 0 }

  signs.of_zero()
  if @is_joint() { return }
  prove every share: Rational {
    if share.sign() >= 0 { @reaction_at(share).product(motion).sign() >= 0 }
  } by {
    linear.product_of_multiple(@unit(), share, motion)
    signs.of_product(@unit().product(motion), share)
  }
}

proof fn Support.is_zero_at(self, share: Rational) {
  require not @is_joint()
  claim (@reaction_at(share) == no_motor()) == (share.sign() == 0)

  signs.of_zero()
  if share.sign() != 0 { linear.step_is_seen(no_motor(), @unit(), share) }
}

internal proof fn Support.lifted_bears_nothing(self, load: Motor, motion: Motor) {
  require not @is_joint(), @can_exert(load)
  require @unit().product(motion).sign() > 0, load.product(motion).sign() == 0
  claim load == no_motor()

  prove every share: Rational {
    if load == @reaction_at(share) { load == no_motor() }
  } by {
    linear.product_of_multiple(@unit(), share, motion)
    signs.of_product(@unit().product(motion), share)
    @is_zero_at(share)
  }
}

internal proof fn Support.exerts_more(self, load: Motor) {
  require not @is_joint(), @can_exert(load)
  claim @can_exert(load.plus(@unit())) and load.plus(@unit()) != no_motor()

  @exerts_its_unit()
  @exerts_sums(load, @unit())
  prove every share: Rational {
    if share.sign() >= 0 { @reaction_at(share).plus(@unit()) != no_motor() }
  } by {
    linear.one_changes_nothing(@unit())
    linear.factors_combine(@unit(), share, one())
    signs.of_sum(share, one())
    @is_zero_at(share.plus(one()))
  }
}

internal spec fn Support.can_exert_either_way(self, load: Motor) -> Bool {
  if @is_joint() {
    @can_exert(load)
  } else {
    any share: Rational { load == @reaction_at(share) }
  }
}

// The reaction can start to change by this load.
internal spec fn Support.can_change(self, reaction: Motor, load: Motor) -> Bool {
  if reaction == no_motor() { @can_exert(load) } else { @can_exert_either_way(load) }
}

// The reaction can change by any multiple of the load up to `most`.
internal spec fn Support.has_room(self, reaction: Motor, load: Motor, most: Rational) -> Bool {
  every step: Rational {
    if step.sign() > 0 and step.is_at_most(most) { @can_exert(reaction.plus(load.times(step))) }
  }
}

internal proof fn Support.changes_to(self, reaction: Motor, other: Motor) {
  require @can_exert(reaction), @can_exert(other)
  claim @can_change(reaction, other.plus(reaction.negated()))

  if @kind is :joint(freedom) {
    freedom.withstands_multiples(reaction, ratio(-1, 1))
    freedom.withstands_sums(other, reaction.negated())
    return
  }

  linear.step_is_seen(other, reaction, ratio(-1, 1))
  prove every x: Rational {
    every y: Rational {
      if other == @reaction_at(x) and reaction == @reaction_at(y) {
        other.plus(reaction.negated()) == @reaction_at(x.plus(y.times(ratio(-1, 1))))
      }
    }
  } by {
    @shares_add(x, y, ratio(-1, 1))
  }
}

proof fn Support.shares_add(self, share: Rational, change: Rational, step: Rational) {
  claim @reaction_at(share).plus(@reaction_at(change).times(step))
    == @reaction_at(share.plus(change.times(step)))

  linear.factors_combine(@unit(), change, step)
  linear.factors_combine(@unit(), share, change.times(step))
}

internal proof fn Support.has_some_room(self, reaction: Motor, load: Motor) {
  spec fits = any most: Rational { most.sign() > 0 and @has_room(reaction, load, most) }

  require @can_exert(reaction), @can_change(reaction, load)

  claim fits

  if @can_exert(load) {
    signs.of_ratio(1, 1)
    prove every step: Rational {
      if step.sign() > 0 { @can_exert(reaction.plus(load.times(step))) }
    } by {
      @exerts_multiples(load, step)
      @exerts_sums(reaction, load.times(step))
    }

    return
  }

  // The share is falling, and there's room until it reaches zero.
  prove every share: Rational {
    every change: Rational {
      if share.sign() >= 0 and reaction == @reaction_at(share) and load == @reaction_at(change) {
        fits
      }
    }
  } by {
    @is_zero_at(share)
    most = share.times(change.inverse()).negated()
    signs.falls_to_zero(share, change, most)
    prove every step: Rational {
      if step.is_at_most(most) { @can_exert(reaction.plus(load.times(step))) }
    } by {
      @shares_add(share, change, step)
    }
  }
}

// Two supports are `==` if they allow the same motions, and react alike at the same point.
internal proof fn Support.equals_by_value(self, other: Support, load: Wrench) {
  require other.is_joint() == @is_joint()
  require every motion: Motor { other.permits(motion) == @permits(motion) }
  require @is_joint() or other.reaction_at(one()) == @reaction_at(one())
  require @is_joint() or other.point_for(load).value() == @point_for(load).value()
  claim self == other

  if @kind is :joint(a) and other.kind is :joint(b) { a.equals_by_value(b) }
  if @kind is :one_way(a) and other.kind is :one_way(b) {
    linear.one_changes_nothing(@unit())
    linear.one_changes_nothing(other.unit())
    shifts.shift_back(a.value(), a.at.value(), zeros())
    shifts.shift_back(b.value(), b.at.value(), zeros())
    a.at.equals_by_value(b.at)
    a.force.equals_by_value(b.force)
    a.moment.equals_by_value(b.moment)
  }
}
