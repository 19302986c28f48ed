// A plain model of a body on supports. It writes down the equations of balance, with an unknown for
// each share, and eliminates the unknowns one by one as Fourier and Motzkin did. It shares none of
// the package's search.
import ./fraction { Fraction }
import ./samples { Prop }
import ./wrench { Wrench }

// Says that `constant`, plus each unknown times its factor, is zero or more. An equation says that
// it's exactly zero.
data Condition { factors: List<Fraction>, constant: Fraction, is_equation: Bool }

data Unknown { load: Wrench, may_be_negative: Bool }

pub fn is_held(props: [Prop], load: Wrench) -> Bool {
  unknowns = unknowns_of(props)
  var conditions = balance(unknowns, load)
  for at in 0..unknowns.size { conditions = eliminate(conditions, at) }
  conditions.all(condition => condition.is_met())
}

// Returns true if the support can have this reaction.
pub fn is_possible(prop: Prop, reaction: Wrench) -> Bool { is_held([prop], reaction.neg()) }

// Returns the least and the greatest multiple of `extra`, from zero up, that's held together with
// `standing`. Some multiple has to be.
pub fn held_multiples(props: [Prop], standing: Wrench, extra: Wrench) -> (Fraction, Fraction?) {
  range_of(unknowns_of(props) + [Unknown { load: extra, may_be_negative: false }], standing)
    else panic("a multiple that's never negative has a least value")
}

// Returns true if a held load leaves each unknown just one value.
pub fn is_determinate(props: [Prop], load: Wrench) -> Bool {
  unknowns = unknowns_of(props)
  for at, unknown in unknowns {
    others = unknowns[..at] + unknowns[at + 1..]
    (least, greatest) = range_of(others + [unknown], load) else return false
    if greatest != least { return false }
  }

  true
}

// Returns the least and the greatest value of the last unknown, or none if it has no least.
fn range_of(unknowns: [Unknown], load: Wrench) -> (Fraction, Fraction?)? {
  last = unknowns.size - 1
  var conditions = balance(unknowns, load)
  for at in 0..last { conditions = eliminate(conditions, at) }

  var least: Fraction? = none, greatest: Fraction? = none
  for condition in conditions {
    bound = condition.constant.neg().div(condition.factors[last]) else continue
    if condition.is_equation { return (bound, bound) }
    if condition.sign(last) > 0 {
      if (least?.compare(bound) else -1) < 0 { least = bound }
    } else if (greatest?.compare(bound) else 1) > 0 {
      greatest = bound
    }
  }

  (try least, greatest)
}

fn unknowns_of(props: [Prop]) -> List<Unknown> {
  props.flat_map(prop => {
    prop.unit_reactions().map(load => Unknown { load, may_be_negative: prop is :joint(_) })
  })
}

fn balance(unknowns: [Unknown], load: Wrench) -> List<Condition> {
  columns = unknowns.map(unknown => six_numbers(unknown.load))
  var conditions = List<Condition>()
  for row, constant in six_numbers(load) {
    factors = columns.map(column => column[row])
    conditions.push(Condition { factors, constant, is_equation: true })
  }

  for at, unknown in unknowns {
    if unknown.may_be_negative { continue }
    factors = List.filled_by(unknowns.size, i => Fraction(if i == at { 1 } else { 0 }))
    conditions.push(Condition { factors, constant: Fraction(0), is_equation: false })
  }

  conditions
}

// Returns what the other unknowns must meet for this one to have any value.
fn eliminate(conditions: [Condition], at: Size) -> List<Condition> {
  if conditions.first_where(c => c.is_equation and c.sign(at) != 0) is some(equation) {
    return conditions.map(condition => condition.cancelled(equation, at))
  }

  var kept = conditions.filter(condition => condition.sign(at) == 0)
  for lower in conditions.filter(condition => condition.sign(at) > 0) {
    for upper in conditions.filter(condition => condition.sign(at) < 0) {
      kept.push_unique(lower.cancelled(upper, at))
    }
  }

  kept
}

fn Condition.sign(self, at: Size) -> Int { @factors[at].compare(Fraction(0)) }

// Subtracts as much of `other` as leaves out one unknown.
fn Condition.cancelled(self, other: Condition, at: Size) -> Condition {
  times = @factors[at].div(other.factors[at]) else panic("`other` has the unknown")
  Condition {
    factors: List.filled_by(@factors.size, i => @factors[i].sub(other.factors[i].mul(times))),
    constant: @constant.sub(other.constant.mul(times)),
    is_equation: @is_equation,
  }
}

// This is for a condition that has no unknowns left.
fn Condition.is_met(self) -> Bool {
  sign = @constant.compare(Fraction(0))
  sign == 0 or (sign > 0 and not @is_equation)
}

fn six_numbers(load: Wrench) -> List<Fraction> {
  moment = load.moment.add(load.at.cross(load.force))
  [load.force.x, load.force.y, load.force.z, moment.x, moment.y, moment.z]
}
