// What the timing tests ask of each answer: that it's right, and comes within a second.
import twists { Wrench }

pub fn ensure(is_right: Bool, what: Str) {
  if not is_right { panic("wrong answer: {what}") }
}

// A busy machine can double one call's time, so the question gets three tries.
pub fn timed<Answer>(what: Str, question: fn() -> Answer) -> Answer {
  for _ in 0..3 {
    start = Clock.monotonic()
    answer = question()
    elapsed = Clock.monotonic() - start
    if elapsed <= 1s { return answer }
    Log.line("{what} took {elapsed}")
  }

  panic("too slow")
}

pub fn cancels(reactions: [Wrench], load: Wrench) -> Bool {
  var total = copy load
  for reaction in reactions { total = total.add(reaction) }
  total.kind() == :nothing
}
