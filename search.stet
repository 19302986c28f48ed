// The search for reactions that hold a load, or else for a motion that it drives.
//
// It proposes a motion, and looks for a stop that blocks it. If there is one, the body has to slide
// along that stop, which is the same problem with one freedom fewer. So the recursion is at most
// six deep, and no tie between stops can make it go round in circles. This is Seidel's method for
// linear programs with few unknowns.
//
// To find a limit, it has a standing load and an extra one, and proposes the motion that *goes
// first*. Think of the multiple of the extra as rising from far below zero. The motion that goes
// first is the one on which the total gets positive power soonest. A search for reactions is the
// same, with no standing load.
//
// A load's numbers may be very long, and the search takes thousands of products, so everything here
// is Unreduced. The basis comes only from the stops, and so it stays short.
part proofs/search

import ./basis { Basis, motion_along_all }
import ./fraction { Fraction }
import ./motor { Motor, is_in_span, is_reciprocal, no_motor, products_commute, total }
import ./proofs/algebra { raw_zero, same_scalar, scalar }
import ./proofs/linear
import ./proofs/minors { blend, cancelling_share, minor }
import ./proofs/signs
import ./rational { Rational, zero }
import ./screw { is_narrowed }
import ./shapes { values_of }
import ./unreduced { Unreduced, minor_sign }

// A load that a support can put on the body, as it can any multiple of it from zero up. It blocks
// the motions on which it has negative power. A joint is pairs of opposite stops.
internal data Stop { support: Size, load: Unreduced }

// The reactions are multiples of stops, and `rest` is their sum with the load.
internal data Balance { reactions: List<Stop>, rest: Unreduced }

internal type Outcome = held(Balance) | moves(Unreduced)

// The most of an extra load that's held, and the way that the body then starts to go.
internal data Tipping { multiple: Fraction, motion: Unreduced }

internal spec fn is_unblocked(stops: [Stop], motion: Motor) -> Bool {
  every stop in stops { stop.load.value().product(motion).sign() >= 0 }
}

// The load has positive power only on motions that are blocked.
internal spec fn can_hold(stops: [Stop], load: Motor) -> Bool {
  every motion: Motor {
    if is_unblocked(stops, motion) { load.product(motion).sign() <= 0 }
  }
}

// Going up from any multiple of the extra that's held, just those up to the limit are.
internal spec fn is_held_up_to(
  stops: [Stop],
  standing: Motor,
  extra: Motor,
  limit: Rational?,
) -> Bool {
  every start: Rational {
    every multiple: Rational {
      if can_hold(stops, standing.plus(extra.times(start))) and start.is_at_most(multiple) {
        can_hold(stops, standing.plus(extra.times(multiple)))
          == (limit is not some(most) or multiple.is_at_most(most))
      }
    }
  }
}

internal spec fn is_multiple(reaction: Stop, stop: Stop) -> Bool {
  reaction.support == stop.support and any share: Rational {
    share.sign() >= 0 and reaction.load.value() == stop.load.value().times(share)
  }
}

internal spec fn are_multiples(reactions: [Stop], stops: [Stop]) -> Bool {
  every reaction in reactions {
    any stop in stops { is_multiple(reaction, stop) }
  }
}

internal spec fn loads_of(stops: [Stop]) -> [Motor] {
  opaque

  claim result.size == stops.size
  claim every i in 0..stops.size { result[i] == stops[i].load.value() }

  stops.map(stop => stop.load.value())
}

// Finds reactions that leave no rest, or else a motion that no stop blocks and on which the load
// has positive power.
internal fn search(stops: [Stop], load: Unreduced) -> Outcome {
  claim (result is :held(_)) == can_hold(stops, load.value())
  claim match result {
    :held(balance) => are_multiples(balance.reactions, stops)
      and total(loads_of(balance.reactions)).plus(load.value()) == no_motor()
    :moves(motion) =>
      is_unblocked(stops, motion.value()) and load.value().product(motion.value()).sign() > 0
  }

  basis = Basis.of_every_motion()
  outcome = search_within(basis, stops, Unreduced.zero(), load, hardest_blocker)
  proof signs.of_zero()
  proof if outcome is :held(balance) { balance_holds(basis.value(), stops, load.value(), balance) }

  proof if outcome is :moves(motion) { linear.product_of_nothing(motion.value()) }

  outcome
}

// Returns the greatest multiple of `extra` that's held together with `standing`, or none if there's
// no greatest. Some multiple has to be held, though it may be negative.
internal fn tipping_point(stops: [Stop], standing: Unreduced, extra: Unreduced) -> Tipping? {
  spec base = standing.value()
  spec step = extra.value()

  proved require any multiple: Rational { can_hold(stops, base.plus(step.times(multiple))) }
  claim is_held_up_to(stops, base, step, result?.multiple.value())
  claim if result is some(Tipping { multiple, motion }) {
    is_unblocked(stops, motion.value())
      and step.product(motion.value()).sign() > 0
      and base.plus(step.times(multiple.value())).product(motion.value()) == zero()
  }

  basis = Basis.of_every_motion()
  proof signs.of_zero()
  match search_within(basis, stops, standing, extra, hardest_blocker) {
    :held(balance) => {
      proof balance_holds(basis.value(), stops, step, balance)
      proof no_limit(stops, base, step)
      none
    }
    :moves(motion) => {
      proof held_somewhere(stops, base, step, motion.value())
      ratio =
        standing.product(motion).div(extra.product(motion)) else panic("some multiple is held")
      proof limit_is_held(stops, base, step, motion.value(), ratio.value())
      proof limit_is_greatest(stops, base, step, motion.value(), ratio.value().negated())
      Tipping { multiple: ratio.neg(), motion }
    }
  }
}

// Returns a motion that isn't still and that no stop blocks, if there is one.
internal fn unblocked_motion(stops: [Stop]) -> Unreduced? {
  claim if result is some(motion) {
    is_unblocked(stops, motion.value()) and motion.value() != no_motor()
  } else {
    every motion: Motor {
      if is_unblocked(stops, motion) { motion == no_motor() }
    }
  }

  // If such a motion lifts off any stop, then their sum has positive power on it.
  var sum = Unreduced.zero()
  for at, stop in stops {
    invariant sum.value() == total(loads_of(stops)[..at])

    sum = sum.add(stop.load)
  }

  proof linear.product_of_nothing(sum.value())
  if search(stops, sum) is :moves(motion) { return motion }

  // Otherwise it has to slide along them all.
  loads = stops.map(stop => stop.load)
  prove values_of(loads) == loads_of(stops)
  proof only_slides_are_left(stops)
  motion_along_all(loads)
}

// Finds reactions that hold `extra`, or else the motion that goes first as more and more of it is
// added to `standing`. The body can only make combinations of the motions in `basis`, so the rest
// only has to do no work on those.
//
// `next_blocker` picks a stop that blocks a motion. Any would give a right answer, but the choice
// decides the speed, and which answer is given where several are right.
fn search_within(
  basis: Basis,
  stops: [Stop],
  standing: Unreduced,
  extra: Unreduced,
  next_blocker: pure fn([Stop], Unreduced) -> Size?,
) -> Outcome {
  spec base = standing.value()
  spec step = extra.value()
  spec free = basis.value()

  require basis.rows.size <= 6
  decreases basis.rows.size
  claim terminates
  claim match result {
    :held(balance) => is_balance(free, stops, step, balance)
    :moves(motion) => goes_first(free, stops, base, step, motion.value())
  }

  proof linear.nothing_is_added(step)
  var motion = first_motion(basis.rows, standing, extra)
    else return :held(Balance { reactions: [], rest: copy extra })
  proof first_of_all(free, base, step, motion.value())

  var unmet = copy stops, met = List<Stop>()
  while next_blocker(unmet, motion) is some(at) {
    invariant goes_first(free, met, base, step, motion.value())
    invariant every stop in stops { met.has(stop) or unmet.has(stop) }
    decreases unmet.size

    stop = unmet.remove(at)
    along = basis.along(stop.load)

    // This can't fail. It's what shows `must not panic` that the recursion is shallow.
    proof blocker_narrows(free, stop.load.value(), motion.value())
    if along.rows.size >= basis.rows.size {
      panic("a stop that blocks a motion takes a freedom away")
    }

    spec blocked = motion.value()
    match take search_within(along, met, standing, extra, first_blocker) {
      :held(balance) => {
        proof reactions_add_power(balance.reactions, met, step, blocked)
        proof rest_presses(free, along.value(), stop.load.value(), balance.rest.value(), blocked)
        widened = balance.with_reaction(stop, basis.rows)
        proof balance_widens(free, along.value(), met, stops, stop, step, balance, widened)
        return :held(widened)
      }
      :moves(next) => motion = next
    }

    proof next_motion(free, along.value(), met, stop, base, step, blocked, motion.value())
    spec unsorted = [stop] + met
    met = touching_first([stop] + met, motion)
    proof more_stops_are_open(free, unsorted, met, base, step, motion.value())
  }

  proof more_stops_are_open(free, met, stops, base, step, motion.value())
  :moves(motion)
}

// Returns the combination of `rows` that goes first when there are no stops, or none if `extra`
// does no work on any.
//
// A motion on which the extra does no work and the standing load has positive power is driven at
// every multiple, so nothing goes sooner. If there's no such motion, then all those that the extra
// drives get positive power at the same multiple, and any of them will do.
fn first_motion(rows: [Unreduced], standing: Unreduced, extra: Unreduced) -> Unreduced? {
  spec base = standing.value()
  spec step = extra.value()

  claim if result is some(motion) {
    starts(values_of(rows), base, step, motion.value())
  } else {
    is_reciprocal(step, values_of(rows))
  }

  (pivot, driven) = try driven_row(rows, extra)
  proof pivot_ties(base, step, rows[pivot].value(), driven.value())

  // Each other row can be mixed with `driven` so that the extra does no work on it. The standing
  // load's power on that mix has the sign of the *minor*, which is the determinant of the two
  // loads' powers on the two motions. If both loads are long, that's far quicker to find than the
  // mix.
  for at, row in reverse rows {
    invariant every i in at..rows.size {
      minor(base, step, rows[i].value(), driven.value()).sign() == 0
    }

    if at == pivot { continue }
    sign = minor_sign(standing, extra, row, driven)
    if sign == 0 { continue }
    proof unworked_starts(values_of(rows), at, base, step, driven.value())
    unworked = row.add(driven.cancelling(row, extra))
    return if sign > 0 { unworked } else { unworked.neg() }
  }

  driven
}

// Finds a row that the load works on, and points it the way in which that power is positive.
fn driven_row(rows: [Unreduced], load: Unreduced) -> (Size, Unreduced)? {
  claim if result is some((at, motion)) {
    at < rows.size
      and (motion.value() == rows[at].value() or motion.value() == rows[at].value().negated())
      and is_in_span(motion.value(), values_of(rows))
      and load.value().product(motion.value()).sign() > 0
      and motion.value().product(load.value()).sign() > 0
  } else {
    is_reciprocal(load.value(), values_of(rows))
  }

  proof signs.of_zero()
  for at, row in reverse rows {
    proof reverse_has_opposite_powers(row.value())
    sign = load.product_sign(row)
    if sign != 0 {
      return (at, if sign > 0 { row } else { row.neg() })
    }
  }

  none
}

// Adds as much of a stop as leaves the rest with no power on `rows`, where it already has none on
// those of their combinations that slide along the stop.
fn Balance.with_reaction(self, stop: Stop, rows: [Unreduced]) -> Balance {
  proved require presses_on(values_of(rows), stop.load.value(), @rest.value())
  claim any motion: Motor {
    is_in_span(motion, values_of(rows))
      and stop.load.value().product(motion).sign() > 0
      and adds_reaction(self, stop, motion, result)
  }

  // Any motion that lifts off the stop gives the same share, and a row is short.
  (_, lifting) =
    driven_row(rows, stop.load) else panic("the stop blocks some combination of the basis")
  reaction = Stop { support: stop.support, load: stop.load.cancelling(@rest, lifting) }
  proof minors.share_cancels_product(stop.load.value(), @rest.value(), lifting.value())
  widened = Balance { reactions: @reactions + [reaction], rest: @rest.add(reaction.load) }
  prove adds_reaction(self, stop, lifting.value(), widened)
  widened
}

// The user's order may creep round a curve, so the search begins with the stop that's hit hardest.
fn hardest_blocker(stops: [Stop], motion: Unreduced) -> Size? {
  claim picks_a_blocker(stops, motion.value(), result)

  var hardest: Size? = none, lowest = Fraction(0)
  for at, stop in stops {
    if stop.load.product_sign(motion) >= 0 { continue }
    power = stop.load.scaled_product(motion)
    if hardest is none or power.compare(lowest) < 0 { (hardest, lowest) = (at, power) }
  }

  hardest
}

// This suits stops that `touching_first` has put in order.
fn first_blocker(stops: [Stop], motion: Unreduced) -> Size? {
  claim picks_a_blocker(stops, motion.value(), result)

  stops.find_where(stop => stop.load.product_sign(motion) < 0)
}

// The stops that one motion slides along are the likeliest to block the next.
fn touching_first(take stops: List<Stop>, motion: Unreduced) -> List<Stop> {
  claim (every stop in stops { result.has(stop) }) and every stop in result { stops.has(stop) }

  var touching = List<Stop>(), clear = List<Stop>()
  for stop in take stops {
    if stop.load.product_sign(motion) == 0 { touching.push(stop) } else { clear.push(stop) }
  }

  touching + clear
}
