// Bodies on 200 supports with three-decimal coordinates, for the timing tests.
import math { pi }
import random
import twists { Body, Support, Vector, Wrench }
import twists/joints
import ../test/vectors { over }

// The rings and the curve come in order, which tempts a search to creep along them.
pub type Layout = scattered | leaning | ring | twisted_ring | curve | repeated | hinges | contacts

// Each part is at most `reach` thousandths from zero.
pub fn draw_vector(edit rng: random.Rng, reach: Int) -> Vector {
  [x, y, z] = List.filled_by(3, _ => rng.below(2 * reach + 1) - reach) else panic("there are three")
  over(1000, x, y, z)
}

fn on_ring(angle: F64, height: F64) -> Vector {
  [x, y, z] = [angle.cos(), angle.sin(), height].map(n => (n * 1e4).to_int() else panic("finite"))
    else panic("there are three")
  over(1000, x, y, z)
}

// Returns the reaction of support `i` at a share of 1.
fn unit_reaction(layout: Layout, i: Int, edit rng: random.Rng) -> Wrench {
  (up, angle) = (Vector(0, 0, 5), F64(i) * pi / 100.0)
  (at, direction) = match layout {
    :scattered | :hinges | :contacts =>
      (draw_vector(edit rng, 100_000), draw_vector(edit rng, 100_000))
    :leaning => (draw_vector(edit rng, 100_000), draw_vector(edit rng, 3000).add(up))
    :ring => (on_ring(angle, 0.0), up)
    :twisted_ring => (on_ring(2.0 * angle, (3.0 * angle).sin()), on_ring(angle, 1.0))
    :curve => (over(1000, i * i * i, 0, i * i), over(1000, 1, i, i * i))
    :repeated => (draw_vector(edit rng, 1), over(1000, rng.below(3) - 1, rng.below(3) - 1, 1))
  }

  Wrench.of_force(direction, at)
}

// Returns a body, and the reaction of each support at a share of 1. Support 0 is always one-way.
pub fn draw_body(layout: Layout, edit rng: random.Rng) -> (Body, List<Wrench>) {
  units = List.filled_by(200, i => unit_reaction(layout, i, edit rng))
  supports = List.filled_by(200, i => match layout {
    :hinges if i > 0 => Support.joint(joints.hinge(units[i].at, units[i].force))
    :contacts if i > 0 => Support.joint(joints.smooth_contact(units[i].at, units[i].force))
    else => Support.one_way(units[i].at, units[i].force)
  })

  (Body(supports), units)
}
