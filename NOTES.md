# Notes

## Open questions about the spec
None.

## Rules that must always hold
1. No number is ever rounded, and none overflows.
2. Two fractions are `==` just when they're the same number, and two Freedoms just when they allow the same motions. Two loads or two motions are the same just when they agree at every point.
3. Where a load or a motion is measured changes no power, kind, verdict, least or greatest share, or limit. Nor does the order of a body's supports.
4. Each load is correctly classed as nothing, a pure force, a pure turn or a mixture.
5. On a load's central axis, all the turning that's left is about that axis. On a motion's, all the sliding is along it.
6. A Freedom resists just the loads that do no work on any motion that it allows. Its freedoms and its resisted loads number six between them, and none is counted twice, however many joints or contacts repeat each other.
7. Joints in series resist just the loads that all of them resist. Joints in parallel allow just the motions that all of them allow, and a body on those joints alone holds just the loads that they then resist.
8. On a list of supports, every load gets either reactions that cancel it exactly, each one possible for its support, or an escape: an allowed motion on which it has positive power. No load has both. Reactions are called the only ones just when no others hold the load.
9. Every question about supports is answered, even if they repeat, line up or oppose each other, or there are none. On 200 supports with three-decimal coordinates, each takes about a second at most, for loads and motions of up to 30,000 digits as README.md counts them.
10. Placing is rigid. The axes are exactly of length 1, square to each other and right-handed, and the assembly's own origin and axes change nothing. A load or a motion is placed alike wherever it's measured, and things that are placed together keep their power, and stay allowed, resisted or held just if they were.

## Other rules
- A sum is measured at the reference point of the value that `add` is called on.
- What `motions()` and `resisted_loads()` list depends only on the set, and not on how it was described.
- A central axis's direction is the force or the spin itself, and isn't scaled to length 1.
- A pitch is per radian, and is positive for a right-handed thread.
- No joints in series allow nothing, and no joints in parallel allow everything.
- A zero twist or wrench in `allowing` or `resisting` adds nothing, and isn't an error.
- A limit's motion, and the escape of a standing load that isn't held, are measured at the standing load's reference point. The motion from `free_motion` is measured at the origin.
- Supports are numbered from 0. Asking for the share of a joint or of no support is refused as that, whether or not the load is held.
- If a placement's axes have several faults, the error names the first: the lengths of x, y and z, then the pairs x and y, x and z, y and z, and then the handedness.
