// Asks each question of each layout of 200 supports, under loads as short as the supports' own.
import random
import twists { Fraction, Wrench }
import ./layouts { Layout, draw_body, draw_vector }
import ./questions { Exam, ensure }

// Support 0 holds each load with a share of 1, together with some others.
fn ask_about_short_loads(exam: Exam, units: [Wrench], name: Str, edit rng: random.Rng) {
  for others in [0, 1, 5, 50] {
    var load = units[0].neg()
    for _ in 0..others { load = load.add(units[rng.below(200)].neg()) }
    extra = Wrench.of_force(draw_vector(edit rng, 100_000), at: draw_vector(edit rng, 100_000))
    ensure(exam.ask_about_load(load, name).admit(Fraction(1)), "the shares ({name})")
    _ = exam.ask_for_limit(load, extra, name)
    _ = exam.ask_for_limit(load, units[rng.below(200)], name)
  }
}

fn main() {
  var rng = random.new(1)
  for layout in Layout.all {
    (body, units) = draw_body(layout, edit rng)
    exam = Exam.with_short_loads(body)
    ask_about_short_loads(exam, units, layout.name, edit rng)
    motion = exam.ask_for_free_motion(layout.name) else continue
    exam.ask_about_motion(motion, layout.name)
  }
}
