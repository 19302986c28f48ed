// Inputs for generated tests. The numbers are few and small, so that zeros, right angles and
// parallel lines, which are the special cases of this subject, come up often.
import ./body { Body }
import ./fraction { Fraction }
import ./freedom { Freedom }
import ./support { Support }
import ./twist { Twist }
import ./vector { Vector }
import ./wrench { Wrench }

pub type Numerator = Int where -2 <= it <= 2
pub type Denominator = Int where 1 <= it <= 3
pub data Number { numerator: Numerator, denominator: Denominator }
pub data Arrow { x: Number, y: Number, z: Number }
pub data SixParts { at: Arrow, direction: Arrow, moment: Arrow }
pub type Several = List<SixParts> where it.size <= 7

pub fn Number.fraction(self) -> Fraction { Fraction(@numerator, @denominator) }

pub fn Arrow.vector(self) -> Vector {
  Vector { x: @x.fraction(), y: @y.fraction(), z: @z.fraction() }
}

pub fn SixParts.wrench(self) -> Wrench {
  Wrench { at: @at.vector(), force: @direction.vector(), moment: @moment.vector() }
}

pub fn SixParts.twist(self) -> Twist {
  Twist { at: @at.vector(), spin: @direction.vector(), velocity: @moment.vector() }
}

// A support, described so that a model can see inside it.
pub type Prop = joint(Freedom) | one_way(Wrench)

pub fn Prop.unit_reactions(self) -> List<Wrench> {
  match self {
    :joint(freedom) => freedom.resisted_loads()
    :one_way(unit) => [unit]
  }
}

pub fn body_on(props: [Prop]) -> Body {
  Body(props.map(prop => match prop {
    :joint(freedom) => Support.joint(freedom)
    :one_way(unit) => Support.one_way(unit.at, unit.force)
  }))
}

// Legs all stand on one floor, so that a few of them are already more than enough. An opposite
// faces the support before it, and a repeat is that support again.
pub type Piece = pin(Arrow, Arrow) | leg(Number, Number) | joint(Several) | opposite | repeat
pub type Amount = Int where 0 <= it <= 2
pub type Unused = Int where 0 <= it <= 8

// Random loads are seldom held. So this one is what the supports bear at these amounts, perhaps
// with a stray load on top. The pieces are an array, since generated lists are mostly short.
pub data Trial { pieces: [(Piece, Amount); 8], unused: Unused, stray: SixParts?, at: Arrow }

pub fn Trial.props(self) -> List<Prop> {
  var props = List<Prop>()
  for (piece, _) in @pieces[..8 - @unused] {
    before = props.last() else one_way(Vector.zero(), Vector.zero())
    props.push(match piece {
      :pin(at, direction) => one_way(at.vector(), direction.vector())
      :leg(x, y) => {
        one_way(Vector { x: x.fraction(), y: y.fraction(), z: Fraction(0) }, Vector(0, 0, 1))
      }
      :joint(loads) => :joint(Freedom.resisting(loads.map(load => load.wrench())))
      :opposite => if before is :one_way(unit) { :one_way(unit.neg()) } else { before }
      :repeat => before
    })
  }

  props
}

pub fn Trial.load(self) -> Wrench {
  var load = @stray?.wrench() else Wrench.of_turn(Vector.zero())
  for at, prop in @props() {
    for unit in prop.unit_reactions() { load = load.add(unit.scale(Fraction(-@pieces[at].1))) }
  }

  load.shifted_to(@at.vector())
}

// A zero direction is refused, so up stands in for it.
fn one_way(at: Vector, direction: Vector) -> Prop {
  :one_way(Wrench.of_force(if direction.is_zero() { Vector(0, 0, 1) } else { direction }, at))
}
