// What the scripts beside this file ask of each answer: that it's right, and comes within a second.
import twists { Wrench }

pub fn ensure(is_right: Bool, what: Str) {
  if not is_right { panic("wrong answer: {what}") }
}

pub fn timed<Answer>(what: Str, question: fn() -> Answer) -> Answer {
  start = Clock.monotonic()
  answer = question()
  elapsed = Clock.monotonic() - start
  if elapsed > 1s { panic("{what} took {elapsed}") }
  answer
}

pub fn cancels(reactions: [Wrench], load: Wrench) -> Bool {
  var total = copy load
  for reaction in reactions { total = total.add(reaction) }
  total.kind() == :nothing
}
