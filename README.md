# twists

Rigid motions (twists) and loads (wrenches) in exact fractions, as a Stet package. SPEC.md describes it.
