// Rigid motions (twists) and loads (wrenches) in exact fractions.

pub module

// The other claims are about calls that return, so they would miss a panic.
must not panic

import ./axis
import ./body
import ./directions
import ./fraction
import ./frame
import ./freedom
import ./motor
import ./placement
import ./rational
import ./support
import ./triple
import ./twist
import ./vector
import ./wrench

pub type Fraction = fraction.Fraction
pub type Vector = vector.Vector
pub type Twist = twist.Twist
pub type MotionKind = twist.MotionKind
pub type Wrench = wrench.Wrench
pub type LoadKind = wrench.LoadKind
pub type Axis = axis.Axis
pub type Freedom = freedom.Freedom
pub type ZeroDirection = directions.ZeroDirection
pub type Support = support.Support
pub type Body = body.Body
pub type Response = body.Response
pub type ShareRange = body.ShareRange
pub type ShareError = body.ShareError
pub type Limit = body.Limit
pub type Placement = placement.Placement
pub type PlacementError = placement.PlacementError
pub type AxisName = placement.AxisName

// The claims are stated in these types, which only proofs can use.
pub type Rational = rational.Rational
pub type Triple = triple.Triple
pub type Motor = motor.Motor
pub type Frame = frame.Frame
