// Rigid motions (twists) and loads (wrenches) in exact fractions.

pub module
