// The motions that are left to a body as it slides along more and more stops.
//
// The search takes products with them, which is quick on Unreduced rows. But finding them takes
// elimination. On Unreduced rows that's often quicker too, yet over twice as slow for some supports
// that have long numbers. So the motions are kept in both shapes, and only the rows are shown.
import ./motor { Motor, is_in_span, is_reciprocal, no_motor }
import ./screw { Screw, is_narrowed, narrowed, reciprocal_basis, unit_screws }
import ./shapes { values_of }
import ./unreduced { Unreduced }

internal type Basis { internal readonly rows: List<Unreduced>, screws: List<Screw> }
  claim values_of(@rows) == values_of(@screws)

internal spec fn Basis.value(self) -> [Motor] { values_of(@rows) }

internal fn Basis.of_every_motion() -> Basis {
  claim result.rows.size == 6 and every motion: Motor { is_in_span(motion, result.value()) }

  units = unit_screws()
  proof screw.units_span_each(values_of(units))
  Basis.of(units)
}

// Returns a basis of those combinations of these motions on which the load does no work.
internal fn Basis.along(self, load: Unreduced) -> Basis {
  claim is_narrowed(@value(), load.value(), result.value())
  claim result.rows.size
    == if is_reciprocal(load.value(), @value()) { @rows.size } else { @rows.size - 1 }

  screws = narrowed(copy @screws, load.reduced())
  proof screw.narrowing_narrows(@value(), load.value(), values_of(screws))
  Basis.of(screws)
}

// Returns a motion that isn't still and on which none of the loads does work, if there is one.
internal fn motion_along_all(loads: [Unreduced]) -> Unreduced? {
  claim if result is some(motion) {
    is_reciprocal(motion.value(), values_of(loads)) and motion.value() != no_motor()
  } else {
    every motion: Motor {
      if is_reciprocal(motion, values_of(loads)) { motion == no_motor() }
    }
  }

  screws = loads.map(load => load.reduced())
  motions = reciprocal_basis(screws)
  proof screw.complement_starts_with_a_motion(values_of(loads), values_of(motions))
  Unreduced(try motions.first())
}

fn Basis.of(take screws: List<Screw>) -> Basis {
  claim result.value() == values_of(screws) and result.rows.size == screws.size

  Basis { rows: screws.map(screw => Unreduced(screw)), screws }
}
