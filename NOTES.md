# Notes

## Open questions about the spec
- **Can a contact open?** A real table leg pushes but can't pull. The spec says that a resisted load does *no* work on any allowed motion, which is only true of contacts that stay closed. So here a contact holds both ways, and lifting off isn't one of the movements that it leaves free.
- **What's the central axis of a pure turn or a pure slide?** No line is singled out, so there's none. The same goes for no load and no motion.

## Rules that must always hold
1. No number is ever rounded, and none overflows.
2. The power of a load on a motion is exactly the same at every reference point.
3. Each load is correctly classed as nothing, a pure force, a pure turn or a mixture, wherever it's measured.
4. On a load's central axis, all the turning that's left is about that axis. On a motion's, all the sliding is along it.
5. A resisted load does no work on any allowed motion, and a load that does no work on any of them is resisted.
6. Joints in parallel allow just the motions that all of them allow. Joints in series resist just the loads that all of them resist.
7. A freedom is never counted twice, however many joints or contacts repeat each other.
8. The freedoms and the resisted loads number six between them.
9. Two fractions are `==` just when they're the same number, and two Freedoms just when they allow the same motions. Two loads or two motions are the same just when they agree at every point.

## Other rules
- A sum is measured at the reference point of the value that `add` is called on.
- `of_turn` and `of_slide` are measured at the origin, and so is all that `motions()` and `resisted_loads()` list.
- Those two lists depend only on the set, and not on how it was described. Each item's first nonzero number is 1, and items with a spin or a force come first.
- An axis's direction is the force or the spin itself, and isn't scaled to length 1.
- A pitch is per radian, and is positive for a right-handed thread.
- No joints in series allow nothing, and no joints in parallel allow everything.
- A zero twist or wrench in `allowing` or `resisting` adds nothing, and isn't an error.
- `Fraction.parse` takes a sign only at the front, no spaces or exponents, and any number of digits.
