// Why reactions are the only ones just when the changes to them have no preload.
part of body

// No other reactions have the same total.
spec fn Body.is_alone(self, reactions: [Motor]) -> Bool {
  every other: Motors {
    if @can_exert(other.items) and total(other.items) == total(reactions) {
      other.items == reactions
    }
  }
}

spec fn Body.cancels_out(self, loads: [Motor]) -> Bool {
  @can_exert(loads) and total(loads) == no_motor()
}

spec fn are_nothing(loads: [Motor]) -> Bool {
  every load in loads { load == no_motor() }
}

spec fn Body.has_no_preload(self) -> Bool {
  every loads: Motors {
    if @cancels_out(loads.items) { are_nothing(loads.items) }
  }
}

// Only the joints among the first `count` supports have reactions.
spec fn Body.first_joints_exert(self, count: Int, loads: [Motor]) -> Bool {
  @can_exert(loads) and every i in 0..loads.size {
    (i < count and @supports[i].is_joint()) or loads[i] == no_motor()
  }
}

spec fn Body.first_joints_are_independent(self, count: Int) -> Bool {
  every loads: Motors {
    if @first_joints_exert(count, loads.items) and total(loads.items) == no_motor() {
      are_nothing(loads.items)
    }
  }
}

spec fn Body.first_joints_reach(self, count: Int, load: Motor) -> Bool {
  any loads: Motors {
    @first_joints_exert(count, loads.items) and total(loads.items) == load
  }
}

spec fn Body.first_joints_come_to(self, count: Int, freedom: Freedom) -> Bool {
  every load: Motor { freedom.withstands(load) == @first_joints_reach(count, load) }
}

// No preload presses on a one-way support among the first `count`.
spec fn Body.first_are_unloaded(self, count: Int) -> Bool {
  every loads: Motors {
    if @cancels_out(loads.items) {
      every i in 0..loads.items.size {
        i >= count or @supports[i].is_joint() or loads.items[i] == no_motor()
      }
    }
  }
}

proof fn Body.no_joints_yet(self, free: Freedom) {
  require every load: Motor {
    free.withstands(load) == load.is_combination(loads_at([], zeros()))
  }

  claim @first_joints_come_to(0, free) and @first_joints_are_independent(0)

  nothing = Motors { items: @supports.map(_ => no_motor()) }
  prove every support in @supports { support.can_exert(no_motor()) } by { support.exerts_nothing() }
  prove @first_joints_exert(0, nothing.items)
  prove every loads: Motors {
    if @first_joints_exert(0, loads.items) { total(loads.items) == no_motor() }
  } by {
    linear.total_of_nothing(loads.items)
  }

  prove every load: Motor { free.withstands(load) == (load == no_motor()) } by {
    spans.peel(load, loads_at([], zeros()))
  }
}

// Gives the joint at `at` a reaction, beside those of the joints before it.
proof fn Body.add_joint(self, at: Int, earlier: [Motor], load: Motor) {
  spec loads = Motors { items: earlier.with_item_at(at, load) }

  require 0 <= at < @supports.size, @supports[at].is_joint(), @supports[at].can_exert(load)
  require @first_joints_exert(at, earlier)

  claim @first_joints_exert(at + 1, loads.items) and total(loads.items) == total(earlier).plus(load)
  claim @first_joints_reach(at + 1, total(earlier).plus(load))

  linear.nothing_is_added(load)
  linear.total_after_adding(earlier, at, load, loads.items)
}

proof fn Body.drop_joint(self, at: Int, loads: [Motor]) {
  spec earlier = Motors { items: loads.with_item_at(at, no_motor()) }

  require 0 <= at < @supports.size, @first_joints_exert(at + 1, loads)

  claim @first_joints_exert(at, earlier.items)
    and total(loads) == total(earlier.items).plus(loads[at])
  claim @first_joints_reach(at, total(earlier.items))

  @supports[at].exerts_nothing()
  linear.nothing_is_added(loads[at])
  linear.total_after_adding(earlier.items, at, loads[at], loads)
}

proof fn Body.next_joint_is_added(self, at: Int, before: Freedom, joint: Freedom, after: Freedom) {
  require 0 <= at < @supports.size, @supports[at].is_joint(), @first_joints_come_to(at, before)
  require every load: Motor { joint.withstands(load) == @supports[at].can_exert(load) }
  require every load: Motor { after.withstands(load) == is_shared(load, before, joint) }
  claim @first_joints_come_to(at + 1, after)

  prove every loads: Motors {
    if @first_joints_exert(at + 1, loads.items) { is_shared(total(loads.items), before, joint) }
  } by {
    @drop_joint(at, loads.items)
  }

  prove every earlier: Motors {
    every load: Motor {
      if @first_joints_exert(at, earlier.items) and joint.withstands(load) {
        @first_joints_reach(at + 1, total(earlier.items).plus(load))
      }
    }
  } by {
    @add_joint(at, earlier.items, load)
  }
}

proof fn Body.next_joint_is_independent(self, at: Int, before: Freedom, both: Freedom) {
  spec overlaps = any load: Motor { both.withstands(load) and load != no_motor() }

  require 0 <= at < @supports.size, @supports[at].is_joint()
  require @first_joints_come_to(at, before), @first_joints_are_independent(at)
  require every load: Motor {
    both.withstands(load) == (before.withstands(load) and @supports[at].can_exert(load))
  }

  claim if overlaps {
    not @first_joints_are_independent(@supports.size) and not @has_no_preload()
  }

  claim if not overlaps { @first_joints_are_independent(at + 1) }

  prove every load: Motor {
    if both.withstands(load) and load != no_motor() {
      not @first_joints_are_independent(@supports.size) and not @has_no_preload()
    }
  } by {
    before.withstands_multiples(load, ratio(-1, 1))
    prove every earlier: Motors {
      if @first_joints_exert(at, earlier.items) and total(earlier.items) == load.negated() {
        not @first_joints_are_independent(@supports.size) and not @has_no_preload()
      }
    } by {
      @add_joint(at, earlier.items, load)
      linear.opposites_cancel(load.negated(), load)
    }
  }

  if overlaps { return }
  prove every loads: Motors {
    if @first_joints_exert(at + 1, loads.items) and total(loads.items) == no_motor() {
      are_nothing(loads.items)
    }
  } by {
    (earlier, load) = (Motors { items: loads.items.with_item_at(at, no_motor()) }, loads.items[at])
    @drop_joint(at, loads.items)
    before.withstands_multiples(total(earlier.items), ratio(-1, 1))
  }
}

// A preload does no work on an allowed motion, so it's zero wherever that motion lifts off.
proof fn Body.lifting_unloads(self, at: Int) {
  require 0 <= at < @supports.size, not @supports[at].is_joint(), @first_are_unloaded(at)
  claim every motion: Motor {
    if @permits(motion) and @supports[at].unit().product(motion).sign() > 0 {
      @first_are_unloaded(at + 1)
    }
  } by {
    prove every loads: Motors {
      if @cancels_out(loads.items) { loads.items[at] == no_motor() }
    } by {
      @reactions_never_take_power(loads.items, motion)
      linear.product_of_nothing(motion)
      @supports[at].lifted_bears_nothing(loads.items[at], motion)
    }
  }
}

proof fn Body.held_unit_is_a_preload(self, at: Int, reactions: [Motor]) {
  require 0 <= at < @supports.size, not @supports[at].is_joint()
  require @balances(@supports[at].unit(), reactions)
  claim not @has_no_preload()

  unit = @supports[at].unit()
  loads = Motors { items: reactions.with_item_at(at, reactions[at].plus(unit)) }
  @supports[at].exerts_more(reactions[at])
  linear.total_after_adding(reactions, at, unit, loads.items)
}

spec fn Body.has_changes(self, reactions: [Motor], changes: Body) -> Bool {
  changes.supports.size == @supports.size
    and reactions.size == @supports.size
    and every i in 0..reactions.size {
      every load: Motor {
        changes.supports[i].can_exert(load) == @supports[i].can_change(reactions[i], load)
      }
    }
}

proof fn Body.others_are_preloads(self, reactions: [Motor], changes: Body) {
  require @can_exert(reactions), @has_changes(reactions, changes)
  claim @is_alone(reactions) == changes.has_no_preload()

  if changes.has_no_preload() {
    prove every other: Motors {
      if @can_exert(other.items) and total(other.items) == total(reactions) {
        other.items == reactions
      }
    } by {
      @difference_is_a_preload(reactions, changes, other.items)
    }
  } else {
    prove every loads: Motors {
      if changes.cancels_out(loads.items) and not are_nothing(loads.items) {
        not @is_alone(reactions)
      }
    } by {
      @preload_gives_others(reactions, changes, loads.items)
    }
  }
}

proof fn Body.difference_is_a_preload(self, reactions: [Motor], changes: Body, other: [Motor]) {
  require @can_exert(reactions), @has_changes(reactions, changes), changes.has_no_preload()
  require @can_exert(other), total(other) == total(reactions)
  claim other == reactions

  difference = Motors { items: linear.mixed(other, reactions, ratio(-1, 1)) }
  linear.total_of_mix(other, reactions, ratio(-1, 1))
  linear.differences(total(other), total(reactions))
  prove every i in 0..other.size { changes.supports[i].can_exert(difference.items[i]) } by {
    @supports[i].changes_to(reactions[i], other[i])
  }

  prove every i in 0..other.size { other[i] == reactions[i] } by {
    linear.differences(other[i], reactions[i])
  }
}

// A small enough part of a preload leaves every share at zero or more.
proof fn Body.preload_gives_others(self, reactions: [Motor], changes: Body, loads: [Motor]) {
  require @can_exert(reactions), @has_changes(reactions, changes)
  require changes.cancels_out(loads), not are_nothing(loads)
  claim not @is_alone(reactions)

  @some_step_fits(reactions, loads, loads.size)
  prove every step: Rational {
    if @first_have_room(reactions, loads, loads.size, step) { not @is_alone(reactions) }
  } by {
    other = Motors { items: linear.mixed(reactions, loads, step) }
    signs.of_difference(step, step)
    prove @can_exert(other.items)
    linear.total_of_mix(reactions, loads, step)
    linear.step_is_seen(total(reactions), no_motor(), step)
    prove every i in 0..loads.size {
      (other.items[i] == reactions[i]) == (loads[i] == no_motor())
    } by {
      linear.step_is_seen(reactions[i], loads[i], step)
    }
  }
}

spec fn Body.first_have_room(
  self,
  reactions: [Motor],
  loads: [Motor],
  count: Int,
  step: Rational,
) -> Bool {
  require count <= @supports.size, count <= reactions.size, count <= loads.size

  step.sign() > 0 and every i in 0..count { @supports[i].has_room(reactions[i], loads[i], step) }
}

proof fn Body.some_step_fits(self, reactions: [Motor], loads: [Motor], count: Int) {
  require @can_exert(reactions), loads.size == reactions.size, 0 <= count <= loads.size
  require every i in 0..loads.size { @supports[i].can_change(reactions[i], loads[i]) }
  decreases count

  spec fits = any step: Rational { @first_have_room(reactions, loads, count, step) }

  claim fits

  if count == 0 {
    signs.of_ratio(1, 1)
    return
  }

  last = count - 1
  @some_step_fits(reactions, loads, last)
  @supports[last].has_some_room(reactions[last], loads[last])
  prove every a: Rational {
    every b: Rational {
      if @first_have_room(reactions, loads, last, a)
          and b.sign() > 0
          and @supports[last].has_room(reactions[last], loads[last], b) {
        fits
      }
    }
  } by {
    smaller = if a.is_at_most(b) { a } else { b }
    prove every step: Rational {
      if step.is_at_most(smaller) { step.is_at_most(a) and step.is_at_most(b) }
    } by {
      signs.order_is_transitive(step, a, b)
    }
  }
}
