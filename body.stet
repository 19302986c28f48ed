// One rigid body on a list of supports: whether it stays put, and what each support bears.
import ./support { Support }
import ./twist { Twist }

pub data Body { supports: List<Support> }

// The supports may repeat, line up or oppose each other, and there may be none.
pub fn Body.new(take supports: List<Support>) -> Body { Body { supports } }

// Returns true if every joint allows the motion, and no one-way support's point moves against that
// support's direction. Lifting off is allowed.
pub fn Body.allows(self, motion: Twist) -> Bool { @supports.all(support => support.allows(motion)) }
