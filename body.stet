// One rigid body on a list of supports: whether it stays put, and what each support bears.
import ./freedom { motion_of_screw, screw_of_load }
import ./screw { Screw }
import ./search { Stop, search }
import ./support { Support }
import ./twist { Twist }
import ./wrench { Wrench }

pub data Body { supports: List<Support> }

// What comes of a load. There's one reaction for each support, in order. An escape is an allowed
// motion on which the load has positive power.
pub type Response = held(List<Wrench>) | escape(Twist)

// The supports may repeat, line up or oppose each other, and there may be none.
pub fn Body.new(take supports: List<Support>) -> Body { Body { supports } }

// Returns true if every joint allows the motion, and no one-way support's point moves against that
// support's direction. Lifting off is allowed.
pub fn Body.allows(self, motion: Twist) -> Bool { @supports.all(support => support.allows(motion)) }

// Returns true if some reactions cancel the load, even on the very edge of tipping.
pub fn Body.holds(self, load: Wrench) -> Bool { search(@stops(), screw_of_load(load)) is :held(_) }

// Returns reactions that cancel the load, or else an escape. A one-way support's reaction is
// measured at its own point. A joint's, and an escape, are measured at the load's reference point.
pub fn Body.response(self, load: Wrench) -> Response {
  match search(@stops(), screw_of_load(load)) {
    :moves(motion) => :escape(motion_of_screw(motion, load.at))
    :held(balance) => {
      reactions = @sum_by_support(balance.reactions)
      :held(List.filled_by(@supports.size, i => @supports[i].measured(reactions[i], load)))
    }
  }
}

fn Body.stops(self) -> List<Stop> {
  var stops = List<Stop>()
  for at, support in @supports {
    stops.append(support.stop_loads().map(load => Stop { support: at, load }))
  }

  stops
}

fn Body.sum_by_support(self, parts: [Stop]) -> List<Screw> {
  var sums = List.filled(@supports.size, Screw.zero())
  for part in parts { sums[part.support] = sums[part.support].add(part.load) }
  sums
}
