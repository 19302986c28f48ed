// Rigid motions (twists) and loads (wrenches) in exact fractions.

pub module

import ./fraction

pub type Fraction = fraction.Fraction
