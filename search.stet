// The search for reactions that hold a load, or else for a motion that it drives.
//
// It proposes a motion, and looks for a stop that blocks it. If there is one, the body has to slide
// along that stop, which is the same problem with one freedom fewer. So the recursion is at most
// six deep, and no tie between stops can make it go round in circles. This is Seidel's method for
// linear programs with few unknowns.
import ./fraction { Fraction }
import ./screw { Screw, last_pivot, narrowed, reciprocal_basis, unit_screws }

// A load that a support can put on the body, as it can any multiple of it from zero up. It blocks
// the motions on which it has negative power. A joint is pairs of opposite stops.
internal data Stop { support: Size, load: Screw }

// The reactions are multiples of stops, and `rest` is their sum with the load.
internal data Balance { reactions: List<Stop>, rest: Screw }

internal type Outcome = held(Balance) | moves(Screw)

// The most of an extra load that's held, and the way that the body then starts to go.
internal data Tipping { multiple: Fraction, motion: Screw }

// Finds reactions that leave no rest, or else a motion that no stop blocks and on which the load
// has positive power.
internal fn search(stops: [Stop], load: Screw) -> Outcome {
  search_within(unit_screws(), stops, Screw.zero(), load)
}

// Returns the greatest multiple of `extra` that's held together with `standing`, or none if there's
// no greatest. Some multiple has to be held, though it may be negative.
internal fn tipping_point(stops: [Stop], standing: Screw, extra: Screw) -> Tipping? {
  :moves(motion) = search_within(unit_screws(), stops, standing, extra) else return none
  ratio = standing.product(motion).div(extra.product(motion)) else panic("some multiple is held")
  Tipping { multiple: ratio.neg(), motion }
}

// Returns a motion that isn't still and that no stop blocks, if there is one.
internal fn unblocked_motion(stops: [Stop]) -> Screw? {
  // If such a motion lifts off any stop, then their total has positive power on it.
  var total = Screw.zero()
  for stop in stops { total = total.add(stop.load) }
  if search(stops, total) is :moves(motion) { return motion }

  // Otherwise it has to slide along them all.
  reciprocal_basis(stops.map(stop => stop.load)).first()
}

// Finds reactions that hold `extra`, or else the motion that goes first as more and more of it is
// added to `standing`. The body can only make combinations of the motions in `basis`, so the rest
// only has to do no work on those.
fn search_within(basis: [Screw], stops: [Stop], standing: Screw, extra: Screw) -> Outcome {
  driven = driven_motion(basis, extra) else return :held(Balance { reactions: [], rest: extra })

  // Nothing goes sooner than a motion that the standing load drives whatever the extra is.
  var motion = driven_motion(narrowed(basis, extra), standing) else driven
  var unmet = copy stops, met = List<Stop>()
  while next_blocker(unmet, motion, is_outermost: basis.size == 6) is some(at) {
    stop = unmet.remove(at)
    match take search_within(narrowed(basis, stop.load), met, standing, extra) {
      :held(balance) => return :held(balance.with_reaction(stop, motion))
      :moves(next) => motion = next
    }

    met = touching_first([stop] + met, motion)
  }

  :moves(motion)
}

// Returns a combination of `basis` on which the load has positive power, if there is one.
fn driven_motion(basis: [Screw], load: Screw) -> Screw? {
  motion = basis[try last_pivot(basis, load)]
  if load.product(motion).sign() > 0 { motion } else { motion.neg() }
}

// Adds as much of a stop as leaves the rest with no power on a motion that the stop blocks.
fn Balance.with_reaction(self, stop: Stop, blocked: Screw) -> Balance {
  share = @rest.product(blocked).div(stop.load.product(blocked)) else panic("it blocks the motion")
  reaction = Stop { support: stop.support, load: stop.load.scale(share.neg()) }
  Balance { reactions: @reactions + [reaction], rest: @rest.add(reaction.load) }
}

// Finds a stop that blocks the motion. Any would give a right answer, but the choice decides the
// speed. The user's order may creep round a curve, so the outermost search takes the stop that's
// hit hardest. The others take the first, since `touching_first` has sorted theirs.
fn next_blocker(stops: [Stop], motion: Screw, is_outermost: Bool) -> Size? {
  var hardest: Size? = none, lowest = Fraction(0)
  for at, stop in stops {
    power = stop.load.product(motion)
    if power.compare(lowest) >= 0 { continue }
    if not is_outermost { return at }
    (hardest, lowest) = (at, power)
  }

  hardest
}

// The stops that one motion slides along are the likeliest to block the next.
fn touching_first(take stops: List<Stop>, motion: Screw) -> List<Stop> {
  var touching = List<Stop>(), clear = List<Stop>()
  for stop in take stops {
    if stop.load.product(motion).is_zero() { touching.push(stop) } else { clear.push(stop) }
  }

  touching + clear
}
