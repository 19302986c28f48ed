// Asks each question of 200 supports with three-decimal coordinates. Each answer has to be right,
// and to come within a second.
import math { pi }
import random
import twists { Body, Fraction, Support, Vector, Wrench }
import twists/joints
import ./checks { cancels, ensure, timed }
import ./vectors { over }

// The rings and the curve come in order, which tempts a search to creep along them.
pub type Layout = scattered | leaning | ring | twisted_ring | curve | repeated | hinges | contacts

pub fn scattered(edit rng: random.Rng, reach: Int) -> Vector {
  [x, y, z] = List.filled_by(3, _ => rng.below(2 * reach + 1) - reach) else panic("there are three")
  over(1000, x, y, z)
}

fn on_ring(angle: F64, height: F64) -> Vector {
  [x, y, z] = [angle.cos(), angle.sin(), height].map(n => (n * 1e4).to_int() else panic("finite"))
    else panic("there are three")
  over(1000, x, y, z)
}

// Returns the reaction of support `i` at a share of 1.
fn unit_reaction(layout: Layout, i: Int, edit rng: random.Rng) -> Wrench {
  (up, angle) = (Vector(0, 0, 5), F64(i) * pi / 100.0)
  (at, direction) = match layout {
    :scattered | :hinges | :contacts => (scattered(edit rng, 100_000), scattered(edit rng, 100_000))
    :leaning => (scattered(edit rng, 100_000), scattered(edit rng, 3000).add(up))
    :ring => (on_ring(angle, 0.0), up)
    :twisted_ring => (on_ring(2.0 * angle, (3.0 * angle).sin()), on_ring(angle, 1.0))
    :curve => (over(1000, i * i * i, 0, i * i), over(1000, 1, i, i * i))
    :repeated => (scattered(edit rng, 1), over(1000, rng.below(3) - 1, rng.below(3) - 1, 1))
  }

  Wrench.of_force(direction, at)
}

// Returns a body, and the reaction of each support at a share of 1. Support 0 is always one-way.
pub fn draw_body(layout: Layout, edit rng: random.Rng) -> (Body, List<Wrench>) {
  units = List.filled_by(200, i => unit_reaction(layout, i, edit rng))
  supports = List.filled_by(200, i => match layout {
    :hinges if i > 0 => Support.joint(joints.hinge(units[i].at, units[i].force))
    :contacts if i > 0 => Support.joint(joints.smooth_contact(units[i].at, units[i].force))
    else => Support.one_way(units[i].at, units[i].force)
  })

  (Body(supports), units)
}

// The load is one that support 0 holds with a share of 1, together with some others.
pub fn ask_about_load(body: Body, load: Wrench, name: Str) {
  ensure(timed("holding on {name}", () => body.holds(load)), "holding on {name}")

  match timed("the response on {name}", () => body.response(load)) {
    :determinate(reactions) | :indeterminate(reactions) =>
      ensure(cancels(reactions, load), "reactions on {name}")
    :escape(_) => ensure(false, "an escape on {name}")
  }

  range = timed("the share range on {name}", () => {
    body.share_range(load, 0) catch e { panic("no shares on {name}: {e}") }
  })

  ensure(range.least.compare(Fraction(1)) <= 0, "the least share on {name}")
  ensure((range.greatest?.compare(Fraction(1)) else 1) >= 0, "the greatest share on {name}")
}

// The standing load is one that's held.
pub fn ask_for_limit(body: Body, standing: Wrench, extra: Wrench, name: Str) {
  match timed("the limit on {name}", () => body.limit(standing, extra)) {
    :limited(multiple, motion) => {
      ensure(body.allows(motion), "the motion on {name}")
      ensure(standing.power(motion).neg().div(extra.power(motion)) == multiple, "power on {name}")
    }
    :unlimited => ensure(body.holds(extra), "no limit on {name}")
    :not_held(_) => ensure(false, "not held on {name}")
  }
}

fn ask_about_short_loads(body: Body, units: [Wrench], name: Str, edit rng: random.Rng) {
  for others in [0, 1, 5, 50] {
    var load = units[0].neg()
    for _ in 0..others { load = load.add(units[rng.below(200)].neg()) }
    extra = Wrench.of_force(scattered(edit rng, 100_000), at: scattered(edit rng, 100_000))
    ask_about_load(body, load, name)
    ask_for_limit(body, load, extra, name)
    ask_for_limit(body, load, units[rng.below(200)], name)
  }
}

fn main() {
  var rng = random.new(1)
  for layout in Layout.all {
    (body, units) = draw_body(layout, edit rng)
    ask_about_short_loads(body, units, layout.name, edit rng)
    if timed("the free motion on {layout.name}", () => body.free_motion()) is some(motion) {
      ensure(
        timed("allowing on {layout.name}", () => body.allows(motion)),
        "freedom on {layout.name}",
      )
    }
  }
}
