# twists
This Stet package works out the forces on a rigid body, and the ways that it can move. Use it to find which motions a set of joints leaves free, whether a body on pins, cables and joints holds a load, and what each support bears. Every number is an exact fraction of any size, so nothing is ever rounded.

A load is called a *wrench*, which is a force together with a turning effect, or moment. A motion is called a *twist*, which is a spin together with a sliding velocity. Both are measured at a reference point.

To use the package, run `stet add PATH/TO/THIS/FOLDER local/twists` in your project. This program pushes on a door that hangs on two hinges. Put it in src/main.stet and run `stet run`, and it prints what its comments say.

```stet
import local/twists { Freedom, Twist, Vector, Wrench }
import local/twists/joints

fn main() {
  up = Vector(0, 0, 1)
  hinges = [joints.hinge(Vector(0, 0, 0), up), joints.hinge(Vector(0, 0, 2), up)]
  door = Freedom.in_parallel(hinges)
  push = Wrench.of_force(Vector(0, 10, 0), at: Vector(1, 0, 1))
  swing = Twist.of_spin(up, at: Vector.zero())

  Console.print("{push.shifted_to(Vector.zero()).moment}")  // (-10, 0, 10)
  Console.print("{push.kind().name}")  // pure_force
  Console.print("{push.power(swing)}")  // 10
  Console.print("{door.count()}")  // 1
  Console.print("{door.allows(swing)} {door.resists(push)}")  // true false
}
```

demo/main.stet is a longer example, with a central axis and a set of contacts.

## The calls
Everything is given on one set of right-handed axes, in any consistent units. A twist or a wrench carries its own reference point, so you can combine two that were measured at different points.

| Type | To make one | What it does |
|-|-|-|
| `Fraction` | `Fraction(3)`, `Fraction(3, 4)`, `parse("-0.75")`, `of_integers` | `add`, `sub`, `mul`, `div`, `neg`, `compare`, `is_zero`, `to_float` |
| `Vector` | `Vector(1, 2, 3)`, `Vector { x, y, z }`, `zero()` | `add`, `sub`, `scale`, `neg`, `dot`, `cross`, `is_zero` |
| `Wrench` | `of_force(force, at)`, `of_turn(moment)`, `Wrench { at, force, moment }` | `shifted_to(point)`, `add`, `scale`, `neg`, `kind`, `central_axis`, `is_same_load`, `power(twist)` |
| `Twist` | `of_spin(spin, at)`, `of_slide(velocity)`, `Twist { at, spin, velocity }` | `shifted_to(point)`, `add`, `scale`, `neg`, `kind`, `central_axis`, `is_same_motion` |
| `Freedom` | `allowing(twists)`, `resisting(wrenches)`, `in_series(joints)`, `in_parallel(joints)` | `count`, `allows(twist)`, `resists(wrench)`, `motions`, `resisted_loads`, `==` |

- A fraction is kept in lowest terms, and prints as `-3/4`, or as `7` if it's whole. `div`, `parse` and `of_integers` return none instead of dividing by zero, but `Fraction(n, 0)` panics.
- `parse` takes an optional sign and then a whole number, a fraction, or a decimal with digits after its point. It takes nothing else, such as a space or an exponent.
- `of_force` and `of_spin` are measured at the point that you give. `of_turn` and `of_slide` are the same everywhere, and are measured at the origin.
- A load's `kind` is `nothing`, `pure_force`, `pure_turn` or `mixture`. A motion's is `still`, `pure_spin`, `pure_slide` or `screw`.
- `central_axis` gives the line's `point` nearest the origin, its `direction` and the `pitch`, or none if there's no force or no spin.
- `==` on twists and wrenches compares their reference points too. `is_same_motion` and `is_same_load` ask only whether the two agree at every point.
- In a long sum, write `total.add(load)`. The other way round shifts the whole total each time, which is much slower once its numbers are long.
- **Reading a very long number is slow:** `parse` took 13 s on a decimal of a million digits. It takes any number of digits, so limit the size of text that you don't trust.

## Joints and freedoms
A `Freedom` is the set of motions that a joint allows. It *resists* the loads that do no work on any of them. These functions in `twists/joints` make the usual joints and contacts.

| Joint | The spin that it allows | The velocity that it allows, at the joint's point |
|-|-|-|
| `fixed()` | zero | zero |
| `free()` | any | any |
| `hinge(at, axis)` | along the axis | zero |
| `slider(direction)` | zero | along the direction |
| `screw(at, axis, pitch)` | along the axis | the pitch times the spin |
| `cylinder(at, axis)` | along the axis | along the axis |
| `ball(at)`, `rough_contact(at)` | any | zero |
| `planar(normal)` | along the normal | square to the normal |
| `smooth_contact(at, normal)` | any | square to the normal |
| `soft_contact(at, normal)` | square to the normal | zero |

A spin or a velocity of zero counts as both "along" and "square to" any line. A joint fails with `ZeroDirection` just when its axis, direction or normal is zero.

- For any other joint, `allowing` allows just the sums and multiples of the motions that you give, and `resisting` resists just those of the loads.
- Joints `in_parallel`, like a door's hinges, allow just the motions that all of them allow. Joints `in_series`, like an arm's, resist just the loads that all of them resist.
- `motions()` lists `count()` motions, and `resisted_loads()` lists `6 - count()` loads. They're measured at the origin, each one's first nonzero number is 1, and those with a spin or a force come first.
- Two Freedoms are `==` just when they allow the same motions, however each was made.
- A contact stays closed, so it holds against a pull as well as a push. For one that can lift off, use a one-way support.
- A Freedom describes one instant. A linkage that has moved needs a new one, made from its joints' new positions.

## Supports that only push
A `Body` rests on a list of supports, of two kinds:
- `Support.joint(freedom)` reacts with any load that the Freedom resists.
- `Support.one_way(at, direction)` is a pin that pushes or a cable that pulls. It reacts with a force at its point, which is the direction times a *share* of zero or more. The direction isn't scaled to length 1, and a zero one fails with `ZeroDirection`.

**Friction and flexing aren't modelled.** So the least sideways push slides a table across the floor. And where several sets of reactions would do, which one a real structure takes depends on how it flexes, so design for the whole range.

```stet
import local/twists { Body, Support, Vector, Wrench }

fn main() {
  feet = [Vector(0, 0, 0), Vector(4, 0, 0), Vector(4, 2, 0), Vector(0, 2, 0)]
  stand = Body(feet.map(at => Support.one_way(at, Vector(0, 0, 1))))
  weight = Wrench.of_force(Vector(0, 0, -100), at: Vector(3, 1, 1))

  match stand.response(weight) {
    :determinate(reactions) => Console.print("only {reactions.map(each => each.force.z)}")
    :indeterminate(reactions) => Console.print("perhaps {reactions.map(each => each.force.z)}")
    :escape(motion) => Console.print("it goes with {motion}")
  }  // perhaps [25, 25, 50, 0]

  shares = stand.share_range(weight, 1)
  if shares.greatest is some(most) { Console.print("{shares.least} to {most}") }  // 25 to 50

  overhang = Wrench.of_force(Vector(0, 0, -1), at: Vector(7, 1, 1))
  if stand.limit(weight, overhang) is :limited(multiple, motion) {
    Console.print("tips at {multiple}, about {motion.spin}")  // tips at 100/3, about (0, 1, 0)
  }

  Console.print("{stand.free_motion() is none}")  // false, since it isn't clamped
}
```

| Question | Call | Answer |
|-|-|-|
| Is this motion allowed? | `allows(motion)` | True if every joint allows it, and no one-way support's point moves against its direction |
| Is this load held? | `holds(load)` | True if some reactions cancel it, even on the very edge of tipping |
| By what reactions, and are they the only ones? | `response(load)` | `:determinate(reactions)` if they are, `:indeterminate(reactions)` if they're one possibility, or `:escape(motion)` |
| What shares can one support have? | `share_range(load, index)` | Every share from its `least` to its `greatest`, which is none if there's no end. Fails with `:no_such_support`, `:is_a_joint` or `:not_held` |
| How much more can it take? | `limit(standing, extra)` | `:limited(multiple, motion)` if it holds the standing load plus any multiple of the extra from zero up to that one and no more, `:unlimited`, or `:not_held(escape)` if the standing load alone isn't held |
| Does it hold every load? | `free_motion()` | None if it does, or else an allowed motion that isn't still |

- There's one reaction for each support, in your order. A one-way support's is measured at its own point, and a joint's at the load's reference point.
- An *escape* is an allowed motion on which the load has positive power. It's measured at the load's reference point.
- A limit's motion is the way the body starts to go. The total at the limit has zero power on it, and the extra has positive power.
- Where several answers are right, the same input always gives the same one. Reordering the supports, or placing the body, may give another. So a placed body's `:indeterminate` reactions needn't be the earlier ones, placed.

### How long a question takes
On 200 supports with three-decimal coordinates, each question takes about a second at most, for loads of up to **30,000 digits**. Nothing is rounded.
- To count a load's digits, write the six numbers of its force and moment over their least common denominator. That denominator, and each numerator, may have up to 30,000 digits. The reference point should be short, like the supports' own.
- That covers the load, the standing load, the extra or both, and the motion that you give to `allows`.
- A sum grows with each new denominator. 5,000 pulls that weaken with distance come to about 28,000 digits, and one force from each of 5,000 parts at different angles to about 26,000.
- Longer loads are still answered exactly, but twice the digits can take four times as long.
- The times are for an optimized build, as from `stet build` or `stet release`.

## Placing a part in its assembly
`Placement(origin, x_axis, y_axis, z_axis)` takes the part's origin O and its axes X, Y and Z, as the assembly drawing gives them. The part's vector (a, b, c) is *turned* to aX + bY + cZ, and its point (a, b, c) is *placed* at O + aX + bY + cZ.

**The axes have to be exact.** Axes such as (0.707, 0.707, 0) are refused, since that one isn't quite of length 1, and no fractions give a turn of exactly 45°. Slanted ones such as (3/5, 4/5, 0), (-4/5, 3/5, 0) and (0, 0, 1) are taken, and so are (2/3, 2/3, -1/3), (-1/3, 2/3, 2/3) and (2/3, -1/3, 2/3).

```stet
import local/twists { Fraction, Placement, Vector, Wrench }

fn main() {
  (origin, up) = (Vector(1, 2, 3), Vector(0, 0, 1))
  (x, y) = (Vector(3, 4, 0).scale(Fraction(1, 5)), Vector(-4, 3, 0).scale(Fraction(1, 5)))
  bracket = Placement(origin, x, y, up)

  push = Wrench.of_force(Vector(5, 0, 0), at: Vector(5, 0, 0))
  Console.print("{bracket.place_load(push)}")  // force (3, 4, 0), moment (0, 0, 0) about (4, 6, 3)

  rounded = Fraction(707, 1000)
  (rough_x, rough_y) = (Vector(1, 1, 0).scale(rounded), Vector(-1, 1, 0).scale(rounded))
  _ = Placement(origin, rough_x, rough_y, up) catch e {
    Console.print("{e}")  // the x axis isn't exactly of length 1
  }
}
```

| Call | What comes back |
|-|-|
| `place_point(point)` | The point, placed. Don't use it for a direction, since it adds the origin |
| `place_load(wrench)` | Its reference point is placed, and its force and moment are turned |
| `place_motion(twist)` | Its reference point is placed, and its spin and velocity are turned |
| `place_freedom(freedom)` | It allows just the motions and resists just the loads that it did, each one placed |
| `place_support(support)` | A joint's freedoms are placed. A one-way support's point is placed, and its direction is turned, so a share means what it did |

- What comes back is an ordinary value, which you can use with everything else, or place again. It doesn't matter where a load or a motion was measured.
- Making a placement fails with a `PlacementError`: `:not_of_length_one(axis)`, `:not_square(axis, axis)` or `:left_handed`. An axis is `:x`, `:y` or `:z`.
- Left-handed axes, such as (1, 0, 0), (0, 1, 0) and (0, 0, -1), are refused because they would mirror the part. Z has to be X × Y.

## What's proved
These hold for numbers of any size.

- **Numbers.** Arithmetic on fractions and vectors is exact, and so are `==` and `compare`. `parse` takes just the forms given above and reads every digit, and a printed fraction reads back as itself.
- **Loads and motions.** Making, shifting, adding, scaling and comparing them follows the laws of rigid bodies, on right-handed axes. Power is the same at every reference point, and every kind and central axis is right.
- **Freedoms.** A load is resisted just when it does no work on any allowed motion. `allowing`, `resisting`, series, parallel, the two lists and `==` do as described above, and no freedom is missed or counted twice. Each joint allows exactly the motions in its row of the table.
- **Bodies.** Every load gets either possible reactions that cancel it exactly or an escape, and never both. Each question is answered as its table says, with exact ranges of shares and exact limits. No verdict, range or limit depends on the supports' order, or on where a load is measured. Joints alone hold just what they resist in parallel.
- **Placements.** Just the faulty axes are refused, and each thing is placed as its table says. Placing keeps distances and power, and whether a load is held or a motion is allowed. The assembly's own origin and axes change nothing.
- **No call panics,** except `Fraction(n, 0)`, whose denominator is checked at run time.
- **Every loop ends.** `stet add` says that one may not, because it runs no proofs: that loop is the search for a common divisor, and `stet prove deps` proves that it ends.

The proofs rely on the claims of Stet's `big` and of `Int.gcd`, but not on the unproved gcd in `big`. They say nothing about time, about running out of memory or stack, or about which answer you get where several are right. They're stated in the package's own definitions of numbers, vectors and loads, so a wrong definition could hide the same slip in the code. Tests of doors, wheels, tables and textbook linkages guard against that.

## What's only tested
- The result of `to_float` is only tested, and so is how vectors, loads, motions, axes and errors print.
- Tests show that placing keeps kinds, pitches and the count of freedoms. They also show that it keeps a body's ranges of shares, its limits and whether its reactions are the only ones.
- All times are only tested. test/timing.sh times nine layouts of 200 supports, with loads of up to 30,000 digits. Another test checks that arithmetic on a long fraction and a short one is quick even at a million digits.

As a check on the claims, Freedoms and bodies are also compared with slow, plain models, and the package's gcd with the one in `big`.
