// What a body can rest on or hang from: joints, and supports that act only one way.
import ./freedom { Freedom, load_of_screw, screw_of_load }
import ./joints { ZeroDirection }
import ./screw { Screw }
import ./twist { Twist }
import ./vector { Vector }
import ./wrench { Wrench }

pub type Support { kind: Kind }

// A one-way support is kept as its reaction at a share of 1, measured at its own point.
type Kind = joint(Freedom) | one_way(Wrench)

// A support whose reaction is any load that `freedom` resists.
pub fn Support.joint(freedom: Freedom) -> Support { Support { kind: :joint(freedom) } }

// A frictionless pin that pushes, or a cable that pulls. Its reaction on the body is a force at
// `at`, which is `direction` times a share of zero or more.
pub fn Support.one_way(at: Vector, direction: Vector) -> Support fails ZeroDirection {
  joints.check_direction(direction)
  Support { kind: :one_way(Wrench.of_force(direction, at)) }
}

internal fn Support.allows(self, motion: Twist) -> Bool {
  match @kind {
    :joint(freedom) => freedom.allows(motion)
    :one_way(unit) => unit.power(motion).sign() >= 0
  }
}

// The support's reactions are the sums of these loads, each taken zero or more times.
internal fn Support.stop_loads(self) -> List<Screw> {
  match @kind {
    :joint(freedom) => {
      loads = freedom.resisted_loads().map(load => screw_of_load(load))
      loads + loads.map(load => load.neg())
    }
    :one_way(unit) => [screw_of_load(unit)]
  }
}

// Returns the motions that are left if the support acts both ways.
internal fn Support.closed(self) -> Freedom {
  match @kind {
    :joint(freedom) => freedom
    :one_way(unit) => Freedom.resisting([unit])
  }
}

// Returns a one-way support's reaction at a share of 1, or none for a joint.
internal fn Support.unit_reaction(self) -> Screw? {
  if @kind is :one_way(unit) { screw_of_load(unit) } else { none }
}

// Measures a reaction to `load` at the point where it's reported.
internal fn Support.measured(self, reaction: Screw, load: Wrench) -> Wrench {
  match @kind {
    :joint(_) => load_of_screw(reaction, load.at)
    :one_way(unit) => load_of_screw(reaction, unit.at)
  }
}
