// One rigid body on a list of supports: whether it stays put, and what each support bears.
part preload, proofs/body, proofs/preload

import ./fraction { Fraction }
import ./freedom { Freedom, is_shared, loads_at }
import ./motor { Motor, Motors, no_motor, total }
import ./proofs/linear
import ./proofs/signs
import ./proofs/spans
import ./rational { Rational, ratio, zero }
import ./search {
  Stop, are_multiples, can_hold, is_held_up_to, is_unblocked, loads_of, search, tipping_point,
  unblocked_motion,
}
import ./shapes { values_of }
import ./support { Support }
import ./triple { zeros }
import ./twist { Twist }
import ./unreduced { Unreduced }
import ./vector { Vector }
import ./wrench { Wrench }

pub data Body { supports: List<Support> }

// What comes of a load. There's one reaction for each support, in order.
pub type Response =
  | determinate(List<Wrench>)    // These reactions hold it, and no others do.
  | indeterminate(List<Wrench>)  // These hold it, but they're only one possibility among many.
  | escape(Twist)                // It isn't held, and has positive power on this allowed motion.

// How much of an extra load a body can take. With a limit come the greatest multiple of the extra
// that's held, and the way that the body starts to go: an allowed motion on which that total has
// zero power, and the extra has positive power. `not_held` has the standing load's escape.
pub type Limit = unlimited | limited(Fraction, Twist) | not_held(Twist)

// The shares that a one-way support can have. `greatest` is none if they have no limit.
pub data ShareRange { least: Fraction, greatest: Fraction? }

pub type ShareError = no_such_support | is_a_joint | not_held

pub ShareError is Shown {
  fn text(self) -> Text {
    match self {
      :no_such_support => "there's no support with that index"
      :is_a_joint => "only a one-way support has a share, and that's a joint"
      :not_held => "the load isn't held"
    }
  }
}

// The spec functions are for claims, and a Motor in them is the six numbers at the origin.
pub spec fn Body.permits(self, motion: Motor) -> Bool {
  every support in @supports { support.permits(motion) }
}

// What `holds` answers: the load has no escape.
pub spec fn Body.withstands(self, load: Motor) -> Bool {
  every motion: Motor {
    if @permits(motion) { load.product(motion).sign() <= 0 }
  }
}

pub spec fn Body.can_exert(self, reactions: [Motor]) -> Bool {
  reactions.size == @supports.size
    and every i in 0..reactions.size { @supports[i].can_exert(reactions[i]) }
}

// Each reaction is possible for its support, and with the load they add up to nothing.
pub spec fn Body.balances(self, load: Motor, reactions: [Motor]) -> Bool {
  @can_exert(reactions) and total(reactions).plus(load) == no_motor()
}

pub spec fn Body.has_only(self, load: Motor, reactions: [Motor]) -> Bool {
  every other: Motors {
    if @balances(load, other.items) { other.items == reactions }
  }
}

pub spec fn Body.is_escape_for(self, load: Wrench, motion: Twist) -> Bool {
  motion.at == load.at
    and @permits(motion.value_at(zeros()))
    and load.value_at(zeros()).product(motion.value_at(zeros())).sign() > 0
}

// The other supports hold the load together with this one's reaction at this share.
pub spec fn Body.admits_share(self, load: Motor, index: Int, share: Rational) -> Bool {
  require 0 <= index < @supports.size

  share.sign() >= 0 and every motion: Motor {
    if @others_permit(index, motion) {
      load.plus(@supports[index].reaction_at(share)).product(motion).sign() <= 0
    }
  }
}

pub spec fn Body.others_permit(self, index: Int, motion: Motor) -> Bool {
  every i in 0..@supports.size { i == index or @supports[i].permits(motion) }
}

pub spec fn ShareRange.has(self, share: Rational) -> Bool {
  @least.value().is_at_most(share)
    and (@greatest is not some(most) or share.is_at_most(most.value()))
}

// A load that any reactions cancel has no escape.
pub proof fn Body.no_load_has_both(self, load: Motor, reactions: [Motor]) {
  require @balances(load, reactions)
  claim @withstands(load)

  prove every motion: Motor {
    if @permits(motion) { load.product(motion).sign() <= 0 }
  } by {
    @reactions_never_take_power(reactions, motion)
    linear.product_of_sum(total(reactions), load, motion)
    linear.product_of_nothing(motion)
    signs.of_sum(total(reactions).product(motion), load.product(motion))
  }
}

// Whatever reactions cancel a load, the share that each one-way support has in them is admitted.
pub proof fn Body.shares_are_admitted(
  self,
  load: Motor,
  reactions: [Motor],
  index: Int,
  share: Rational,
) {
  require @balances(load, reactions), 0 <= index < @supports.size
  require share.sign() >= 0, reactions[index] == @supports[index].reaction_at(share)
  claim @admits_share(load, index, share)

  others = reactions.with_item_at(index, no_motor())
  linear.nothing_is_added(reactions[index])
  linear.total_after_adding(others, index, reactions[index], reactions)
  linear.sums_regroup(total(others), load, reactions[index])
  prove every motion: Motor {
    if @others_permit(index, motion) { load.plus(reactions[index]).product(motion).sign() <= 0 }
  } by {
    linear.product_of_nothing(motion)
    prove every i in 0..others.size { others[i].product(motion).sign() >= 0 } by {
      if i != index { @supports[i].never_takes_power(reactions[i], motion) }
    }

    linear.power_of_total(others, motion)
    linear.product_of_sum(total(others), load.plus(reactions[index]), motion)
    signs.of_sum(total(others).product(motion), load.plus(reactions[index]).product(motion))
  }
}

// The supports may repeat, line up or oppose each other, and there may be none.
pub fn Body.new(take supports: List<Support>) -> Body { Body { supports } }

// Returns true if every joint allows the motion, and no one-way support's point moves against that
// support's direction. Lifting off is allowed.
pub fn Body.allows(self, motion: Twist) -> Bool {
  claim result == @permits(motion.value_at(zeros()))

  numbers = Unreduced.of_motion(motion)
  @supports.all(support => support.allows(numbers))
}

// Returns true if some reactions cancel the load, even on the very edge of tipping.
pub fn Body.holds(self, load: Wrench) -> Bool {
  claim result == @withstands(load.value_at(zeros()))

  search(@stops(), Unreduced.of_load(load)) is :held(_)
}

// Returns reactions that cancel the load, or else an escape. A one-way support's reaction is
// measured at its own point. A joint's, and an escape, are measured at the load's reference point.
pub fn Body.response(self, load: Wrench) -> Response {
  spec numbers = load.value_at(zeros())

  claim (result is :escape(_)) == not @withstands(numbers)
  claim match result {
    :escape(motion) => @is_escape_for(load, motion)
    :determinate(reactions) | :indeterminate(reactions) => {
      @balances(numbers, loads_at(reactions, zeros()))
        and every i in 0..reactions.size { reactions[i].at == @supports[i].point_for(load) }
    }
  }

  claim if result is :determinate(reactions) { @has_only(numbers, loads_at(reactions, zeros())) }
  claim if result is :indeterminate(reactions) {
    not @has_only(numbers, loads_at(reactions, zeros()))
  }

  match @solve(Unreduced.of_load(load)) {
    :escape(motion) => :escape(motion.motion_at(load.at))
    :reactions(reactions) => {
      measured = List.filled_by(@supports.size, i => @supports[i].measured(reactions[i], load))
      prove loads_at(measured, zeros()) == values_of(reactions)
      prove every sum: Motor {
        (sum.plus(numbers) == no_motor()) == (sum == numbers.negated())
      } by {
        linear.opposites_cancel(sum, numbers)
      }

      if @has_no_others(reactions) { :determinate(measured) } else { :indeterminate(measured) }
    }
  }
}

// Returns the least and the greatest share of the one-way support at `index`, over all the
// reactions that hold the load.
pub fn Body.share_range(self, load: Wrench, index: Int) -> ShareRange fails ShareError {
  spec numbers = load.value_at(zeros())

  claim if not 0 <= index < @supports.size {
    fails :no_such_support
  } else if @supports[index].is_joint() {
    fails :is_a_joint
  } else if not @withstands(numbers) {
    fails :not_held
  } else {
    succeeds
      and result.has(result.least.value())
      and every share: Rational { result.has(share) == @admits_share(numbers, index, share) }
  }

  support = @supports.get(index) else fail :no_such_support
  unit = support.unit_reaction() else fail :is_a_joint
  :reactions(reactions) = @solve(Unreduced.of_load(load)) else fail :not_held

  // To the other supports, this one's reaction is just an extra load.
  (stops, standing) = (@without(index).stops(), Unreduced.of_load(load))
  proof @some_share_is_held(stops, numbers, values_of(reactions), index)
  (easing, pressing) =
    (tipping_point(stops, standing, unit.neg()), tipping_point(stops, standing, unit))
  range = ShareRange {
    least: if easing is some(end) and end.multiple.sign() < 0 {
      end.multiple.neg()
    } else {
      Fraction(0)
    },
    greatest: pressing?.multiple,
  }

  proof shares_are_between(stops, numbers, unit.value(), easing?.multiple.value(), range)
  range
}

// Returns how many times `extra` can be added to `standing`. The standing load has to be held by
// itself, even if the extra would steady it. Motions are measured at its reference point.
pub fn Body.limit(self, standing: Wrench, extra: Wrench) -> Limit {
  spec base = standing.value_at(zeros())
  spec step = extra.value_at(zeros())

  claim (result is :not_held(_)) == not @withstands(base)
  claim if result is :not_held(motion) { @is_escape_for(standing, motion) }

  // The multiples that are held are just those up to the limit.
  claim if @withstands(base) {
    every times: Rational {
      if times.sign() >= 0 {
        @withstands(base.plus(step.times(times)))
          == (result is not :limited(most, _) or times.is_at_most(most.value()))
      }
    }
  }

  claim if result is :limited(most, motion) {
    most.value().sign() >= 0
      and motion.at == standing.at
      and @permits(motion.value_at(zeros()))
      and base.plus(step.times(most.value())).product(motion.value_at(zeros())) == zero()
      and step.product(motion.value_at(zeros())).sign() > 0
  }

  (stops, load) = (@stops(), Unreduced.of_load(standing))
  if search(stops, load) is :moves(escape) { return :not_held(escape.motion_at(standing.at)) }

  proof linear.nothing_is_added(step)
  proof linear.nothing_is_added(base)
  proof signs.from_zero()
  prove can_hold(stops, base.plus(step.times(zero())))
  tipping = tipping_point(stops, load, Unreduced.of_load(extra)) else return :unlimited
  :limited(tipping.multiple, tipping.motion.motion_at(standing.at))
}

// Returns an allowed motion that isn't still, measured at the origin. There's none just when the
// body is clamped, so that it holds every load.
pub fn Body.free_motion(self) -> Twist? {
  claim (result is none) == every load: Motor { @withstands(load) }
  claim if result is some(motion) {
    motion.at.value() == zeros()
      and @permits(motion.value_at(zeros()))
      and motion.value_at(zeros()) != no_motor()
  }

  proof @clamped_is_still()
  unblocked_motion(@stops())?.motion_at(Vector.zero())
}

// A load for each support, or a motion.
type Solution = reactions(List<Unreduced>) | escape(Unreduced)

fn Body.solve(self, load: Unreduced) -> Solution {
  spec numbers = load.value()

  claim match result {
    :reactions(reactions) => @withstands(numbers) and @balances(numbers, values_of(reactions))
    :escape(motion) => @permits(motion.value()) and numbers.product(motion.value()).sign() > 0
  }

  stops = @stops()
  match search(stops, load) {
    :moves(motion) => :escape(motion)
    :held(balance) => {
      proof @exerts_multiples(stops, balance.reactions)
      :reactions(@sum_by_support(balance.reactions))
    }
  }
}

// Returns the body on all its supports but one.
fn Body.without(self, index: Size) -> Body {
  proved require index < @supports.size
  claim every motion: Motor { result.permits(motion) == @others_permit(index, motion) }

  var others = copy self
  _ = others.supports.remove(index)

  others
}

fn Body.stops(self) -> List<Stop> {
  claim @exerts_each(result)
  claim every motion: Motor { is_unblocked(result, motion) == @permits(motion) }
  claim every load: Motor { can_hold(result, load) == @withstands(load) }

  var stops = List<Stop>()
  for at, support in @supports {
    invariant every motion: Motor {
      is_unblocked(stops, motion) == every i in 0..at { @supports[i].permits(motion) }
    }

    added = support.stop_loads().map(load => Stop { support: at, load })
    stops.append(added)
  }

  stops
}

fn Body.sum_by_support(self, parts: [Stop]) -> List<Unreduced> {
  proved require @exerts_each(parts)
  claim @can_exert(values_of(result)) and total(values_of(result)) == total(loads_of(parts))

  var sums = List.filled(@supports.size, Unreduced.zero())
  proof linear.total_of_nothing(values_of(sums))
  prove every support in @supports { support.can_exert(no_motor()) } by { support.exerts_nothing() }
  for at, part in parts {
    invariant @can_exert(values_of(sums)) and total(values_of(sums)) == total(loads_of(parts)[..at])

    spec before = values_of(sums)
    sums[part.support] = sums[part.support].add(part.load)
    proof @supports[part.support].exerts_sums(before[part.support], part.load.value())
    proof linear.total_after_adding(before, part.support, part.load.value(), values_of(sums))
  }

  sums
}
