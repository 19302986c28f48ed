// Inputs for generated tests. The numbers are few and small, so that zeros, right angles and
// parallel lines, which are the special cases of this subject, come up often.
import random
import ./body { Body }
import ./fraction { Fraction }
import ./freedom { Freedom }
import ./support { Support }
import ./twist { Twist }
import ./vector { Vector }
import ./wrench { Wrench }

pub type Numerator = Int where -2 <= it <= 2
pub type Denominator = Int where 1 <= it <= 3
pub data Number { numerator: Numerator, denominator: Denominator }
pub data Arrow { x: Number, y: Number, z: Number }
pub data SixParts { at: Arrow, direction: Arrow, moment: Arrow }
pub type Several = List<SixParts> where it.size <= 7

pub fn Number.fraction(self) -> Fraction { Fraction(@numerator, @denominator) }

pub fn Arrow.vector(self) -> Vector {
  Vector { x: @x.fraction(), y: @y.fraction(), z: @z.fraction() }
}

pub fn SixParts.wrench(self) -> Wrench {
  Wrench { at: @at.vector(), force: @direction.vector(), moment: @moment.vector() }
}

pub fn SixParts.twist(self) -> Twist {
  Twist { at: @at.vector(), spin: @direction.vector(), velocity: @moment.vector() }
}

// A support, described so that a model can see inside it.
pub type Prop = joint(Freedom) | one_way(Wrench)

pub fn Prop.unit_reactions(self) -> List<Wrench> {
  match self {
    :joint(freedom) => freedom.resisted_loads()
    :one_way(unit) => [unit]
  }
}

pub fn body_on(props: [Prop]) -> Body {
  Body(props.map(prop => match prop {
    :joint(freedom) => Support.joint(freedom)
    :one_way(unit) => Support.one_way(unit.at, unit.force)
  }))
}

// Supports, and two loads to try on them.
pub data Trial { props: List<Prop>, load: Wrench, extra: Wrench }

// Generated lists of supports are mostly short, and seldom overlap or hold a load. So a trial is
// drawn from a seed, with up to nine supports on a small grid.
pub fn trial(seed: u64) -> Trial {
  var rng = random.new(seed), props = List<Prop>()
  is_flat = rng.below(2) == 0
  for _ in 0..rng.below(10) {
    (at, direction) = (grid_point(edit rng), grid_point(edit rng))
    unit =
      Wrench.of_force(if is_flat or direction.is_zero() { Vector(0, 0, 1) } else { direction }, at)
    earlier = rng.choice(props) else Prop.one_way(unit)
    props.push(match rng.below(12) {
      0 => earlier
      1 => if earlier is :one_way(opposed) { :one_way(opposed.neg()) } else { earlier }
      2 => :joint(Freedom.resisting([unit]))
      3 => :joint(Freedom.resisting(List.filled_by(rng.below(6), _ => stray_load(edit rng))))
      else => :one_way(unit)
    })
  }

  Trial { load: borne_load(edit rng, props, 0), extra: borne_load(edit rng, props, -1), props }
}

// Returns what the supports bear at shares from `least` to 2, sometimes with a stray load on top.
fn borne_load(edit rng: random.Rng, props: [Prop], least: Int) -> Wrench {
  var load = stray_load(edit rng).scale(Fraction(if rng.below(4) == 0 { 1 } else { 0 }))
  for unit in props.flat_map(prop => prop.unit_reactions()) {
    if rng.below(2) == 0 {
      load = load.add(unit.scale(Fraction(-least - rng.below(3 - least))))
    }
  }

  load
}

fn stray_load(edit rng: random.Rng) -> Wrench {
  Wrench { at: grid_point(edit rng), force: grid_point(edit rng), moment: grid_point(edit rng) }
}

fn grid_point(edit rng: random.Rng) -> Vector {
  Vector(rng.below(3) - 1, rng.below(3) - 1, rng.below(3) - 1).scale(Fraction(1, 2))
}
