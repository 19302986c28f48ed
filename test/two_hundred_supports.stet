// Asks each question of 200 supports with three-decimal coordinates. Each answer has to be right,
// and to come within a second.
import math { pi }
import random
import twists { Body, Fraction, Support, Vector, Wrench }
import twists/joints
import ./checks { cancels, ensure, timed }

// The rings and the curve come in order, which tempts a search to creep along them.
type Layout = scattered | leaning | ring | twisted_ring | curve | repeated | hinges

fn thousandths(x: Int, y: Int, z: Int) -> Vector { Vector(x, y, z).scale(Fraction(1, 1000)) }

fn scattered(edit rng: random.Rng, reach: Int) -> Vector {
  [x, y, z] = List.filled_by(3, _ => rng.below(2 * reach + 1) - reach) else panic("there are three")
  thousandths(x, y, z)
}

fn on_ring(angle: F64, height: F64) -> Vector {
  [x, y, z] = [angle.cos(), angle.sin(), height].map(n => (n * 1e4).to_int() else panic("finite"))
    else panic("there are three")
  thousandths(x, y, z)
}

// Returns the reaction of support `i` at a share of 1.
fn unit_reaction(layout: Layout, i: Int, edit rng: random.Rng) -> Wrench {
  (up, angle) = (Vector(0, 0, 5), F64(i) * pi / 100.0)
  (at, direction) = match layout {
    :scattered | :hinges => (scattered(edit rng, 100_000), scattered(edit rng, 100_000))
    :leaning => (scattered(edit rng, 100_000), scattered(edit rng, 3000).add(up))
    :ring => (on_ring(angle, 0.0), up)
    :twisted_ring => (on_ring(2.0 * angle, (3.0 * angle).sin()), on_ring(angle, 1.0))
    :curve => (thousandths(i * i * i, 0, i * i), thousandths(1, i, i * i))
    :repeated => (scattered(edit rng, 1), thousandths(rng.below(3) - 1, rng.below(3) - 1, 1))
  }

  Wrench.of_force(direction, at)
}

// The load is one that support 0 holds with a share of 1, together with some others.
fn ask(body: Body, load: Wrench, extra: Wrench, name: Str) {
  timed("the response on {name}", () => match body.response(load) {
    :determinate(reactions) | :indeterminate(reactions) =>
      ensure(cancels(reactions, load), "reactions on {name}")
    :escape(_) => ensure(false, "an escape on {name}")
  })

  timed("the share range on {name}", () => {
    range = body.share_range(load, 0) catch e { panic("no shares on {name}: {e}") }
    ensure(range.least.compare(Fraction(1)) <= 0, "the least share on {name}")
    ensure((range.greatest?.compare(Fraction(1)) else 1) >= 0, "the greatest share on {name}")
  })

  timed("the limit on {name}", () => match body.limit(load, extra) {
    :limited(multiple, motion) => {
      total = load.add(extra.scale(multiple))
      ensure(body.allows(motion) and total.power(motion).is_zero(), "the motion on {name}")
    }
    :unlimited => ensure(body.holds(extra), "no limit on {name}")
    :not_held(_) => ensure(false, "not held on {name}")
  })

  timed("the free motion on {name}", () => {
    if body.free_motion() is some(motion) { ensure(body.allows(motion), "freedom on {name}") }
  })
}

fn main() {
  var rng = random.new(1)
  for layout in Layout.all {
    units = List.filled_by(200, i => unit_reaction(layout, i, edit rng))
    var supports = units.map(unit => Support.one_way(unit.at, unit.force))
    if layout == :hinges {
      for i in 1..200 {
        supports[i] = Support.joint(joints.hinge(units[i].at, units[i].force))
      }
    }

    body = Body(supports)
    for others in [0, 1, 5, 50] {
      var load = units[0].neg()
      for _ in 0..others { load = load.add(units[rng.below(200)].neg()) }
      extra = Wrench.of_force(scattered(edit rng, 100_000), at: scattered(edit rng, 100_000))
      ask(body, load, extra, layout.name)
      ask(body, load, units[rng.below(200)], layout.name)
    }
  }
}
