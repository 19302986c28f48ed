// Rigid motions (twists) and loads (wrenches) in exact fractions.

pub module

import ./fraction
import ./rational
import ./twist
import ./vector
import ./wrench

// The claims are stated in this type, which only proofs can use.
pub type Rational = rational.Rational

pub type Fraction = fraction.Fraction
pub type Vector = vector.Vector
pub type Twist = twist.Twist
pub type Wrench = wrench.Wrench
