# Notes

## Open questions about the spec
None.

## Rules that must always hold
1. No number is ever rounded, and none overflows.
2. The power of a load on a motion is exactly the same at every reference point.
3. Each load is correctly classed as nothing, a pure force, a pure turn or a mixture, wherever it's measured.
4. On a load's central axis, all the turning that's left is about that axis. On a motion's, all the sliding is along it.
5. A load that a Freedom resists does no work on any motion that it allows, and a load that does no work on any of them is resisted.
6. Joints in parallel allow just the motions that all of them allow. Joints in series resist just the loads that all of them resist.
7. A freedom is never counted twice, however many joints or contacts repeat each other.
8. The freedoms and the resisted loads number six between them.
9. Two fractions are `==` just when they're the same number, and two Freedoms just when they allow the same motions. Two loads or two motions are the same just when they agree at every point.
10. On a list of supports, every load gets either reactions that cancel it exactly, each one possible for its support, or an escape: an allowed motion on which it has positive power. No load has both.
11. Verdicts, least and greatest shares, and limits don't depend on reference points or on the supports' order.
12. With joints alone, a load is held just when those joints in parallel resist it.
13. Reactions are called the only ones just when no others hold the load.
14. Every question about supports is answered, even if they repeat, line up or oppose each other, or there are none. On 200 supports with three-decimal coordinates, each takes about a second at most, for loads and motions of up to 30,000 digits as README.md counts them.
15. A placement's axes are exactly of length 1, square to each other and right-handed.
16. Placing at the origin, on the axes (1, 0, 0), (0, 1, 0) and (0, 0, 1), changes nothing.
17. Placing is rigid. A load or a motion is placed alike wherever it's measured, and things that are placed together keep their power, and stay allowed, resisted or held just if they were.

## Other rules
- A sum is measured at the reference point of the value that `add` is called on.
- `of_turn` and `of_slide` are measured at the origin, and so is all that `motions()` and `resisted_loads()` list.
- Those two lists depend only on the set, and not on how it was described. Each item's first nonzero number is 1, and items with a spin or a force come first.
- An axis's direction is the force or the spin itself, and isn't scaled to length 1.
- A pitch is per radian, and is positive for a right-handed thread.
- No joints in series allow nothing, and no joints in parallel allow everything.
- A zero twist or wrench in `allowing` or `resisting` adds nothing, and isn't an error.
- `Fraction.parse` takes a sign only at the front, no spaces or exponents, and any number of digits.
- A one-way support's reaction is its direction, unscaled, times a share of zero or more. A load on the very edge of tipping is held.
- A limit's motion, and the escape of a standing load that isn't held, are measured at the standing load's reference point. The motion that shows that not every load is held is measured at the origin.
- Supports are numbered from 0. Asking for the share of a joint or of no support is refused as that, whether or not the load is held.
- If a placement's axes have several faults, the error names the first: the lengths of x, y and z, then the pairs x and y, x and z, y and z, and then the handedness.
