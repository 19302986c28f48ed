// The questions that the timing tests ask of a body. Each answer has to be right, and to come
// within a second.
import twists { Body, Fraction, ShareRange, Twist, Wrench }

// `tries` is how often a question may be asked before it counts as too slow.
pub type Exam { body: Body, tries: Int }

// These take hundredths of a second, which leaves room enough for a busy machine.
pub fn Exam.with_short_loads(take body: Body) -> Exam { Exam { body, tries: 1 } }

// These take tenths of a second, and a busy machine can double that.
pub fn Exam.with_long_loads(take body: Body) -> Exam { Exam { body, tries: 3 } }

// The answers about a held load that only the caller can judge. The shares are support 0's.
pub data Findings { is_determinate: Bool, shares: ShareRange }

pub fn Findings.admit(self, share: Fraction) -> Bool {
  @shares.least.compare(share) <= 0 and (@shares.greatest?.compare(share) else 1) >= 0
}

pub fn ensure(is_right: Bool, what: Str) {
  if not is_right { panic("wrong answer: {what}") }
}

// The load is one that's held, and support 0 is one-way.
pub fn Exam.ask_about_load(self, load: Wrench, name: Str) -> Findings {
  ensure(@timed("holding ({name})", () => @body.holds(load)), "holding ({name})")

  response = @timed("the response ({name})", () => @body.response(load))
  match response {
    :determinate(reactions) | :indeterminate(reactions) =>
      ensure(cancels(reactions, load), "the reactions ({name})")
    :escape(_) => ensure(false, "an escape ({name})")
  }

  shares = @timed("the shares ({name})", () => {
    @body.share_range(load, 0) catch e { panic("no shares ({name}): {e}") }
  })

  Findings { is_determinate: response is :determinate(_), shares }
}

// The load is one that isn't held.
pub fn Exam.ask_for_escape(self, load: Wrench, name: Str) {
  response = @timed("the escape ({name})", () => @body.response(load))
  ensure(response is :escape(motion) and @is_escape(motion, load), "the escape ({name})")
}

// Returns the limit, or none if there's none. The standing load is one that's held.
pub fn Exam.ask_for_limit(self, standing: Wrench, extra: Wrench, name: Str) -> Fraction? {
  match @timed("the limit ({name})", () => @body.limit(standing, extra)) {
    :limited(multiple, motion) => {
      ensure(@is_escape(motion, extra), "the limit's motion ({name})")
      ensure(
        standing.power(motion) == extra.power(motion).mul(multiple).neg(),
        "the power at the limit ({name})",
      )
      multiple
    }
    :unlimited => {
      ensure(@body.holds(extra), "no limit ({name})")
      none
    }
    :not_held(_) => panic("wrong answer: the standing load isn't held ({name})")
  }
}

pub fn Exam.ask_for_free_motion(self, name: Str) -> Twist? {
  @timed("the free motion ({name})", () => @body.free_motion())
}

// The motion is one that's allowed. That has to be tried on every support, so it takes the longest.
pub fn Exam.ask_about_motion(self, motion: Twist, name: Str) {
  ensure(@timed("allowing ({name})", () => @body.allows(motion)), "allowing ({name})")
}

fn Exam.timed<Answer>(self, what: Str, question: fn() -> Answer) -> Answer {
  for _ in 0..@tries {
    start = Clock.monotonic()
    answer = question()
    elapsed = Clock.monotonic() - start
    if elapsed <= 1s { return answer }
    Log.line("{what} took {elapsed}")
  }

  panic("too slow")
}

fn Exam.is_escape(self, motion: Twist, load: Wrench) -> Bool {
  @body.allows(motion) and load.power(motion).compare(Fraction(0)) > 0
}

fn cancels(reactions: [Wrench], load: Wrench) -> Bool {
  var total = copy load
  for reaction in reactions { total = total.add(reaction) }
  total.kind() == :nothing
}
