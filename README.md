# twists
A Stet package for rigid motions (*twists*) and loads (*wrenches*), in exact fractions of any size. It adds them, shifts their reference points, finds their central axes, and works out which motions a set of joints or contacts leaves free and which loads it resists. For a body on pins, cables and joints, it says whether a load is held, and what each support bears. A part that's described on its own axes can be placed in its assembly.

Add it to your program with `stet add PATH/TO/THIS/FOLDER local/twists`, and then:

```stet
import local/twists { Freedom, Twist, Vector, Wrench }
import local/twists/joints

fn main() {
  up = Vector(0, 0, 1)
  hinges = [joints.hinge(Vector(0, 0, 0), up), joints.hinge(Vector(0, 0, 2), up)]
  door = Freedom.in_parallel(hinges)
  push = Wrench.of_force(Vector(0, 10, 0), at: Vector(1, 0, 1))
  swing = Twist.of_spin(up, at: Vector.zero())

  Console.print("{push.shifted_to(Vector.zero()).moment}")  // (-10, 0, 10)
  Console.print("{push.kind().name}")  // pure_force
  Console.print("{push.power(swing)}")  // 10
  Console.print("{door.count()}")  // 1
  Console.print("{door.allows(swing)} {door.resists(push)}")  // true false
}
```

demo/main.stet is a longer example, with a central axis and a set of contacts.

## The calls
Everything is given on one set of right-handed axes, in any consistent units. A twist or a wrench carries its own reference point, so you can combine two that were measured at different points.

| Type | To make one | What it does |
|-|-|-|
| `Fraction` | `Fraction(3)`, `Fraction(3, 4)`, `parse("-0.75")`, `of_integers` | `add`, `sub`, `mul`, `div`, `neg`, `compare`, `is_zero`, `to_float` |
| `Vector` | `Vector(1, 2, 3)`, `Vector { x, y, z }`, `zero()` | `add`, `sub`, `scale`, `neg`, `dot`, `cross`, `is_zero` |
| `Wrench` | `of_force(force, at)`, `of_turn(moment)`, `Wrench { at, force, moment }` | `shifted_to(point)`, `add`, `scale`, `neg`, `kind`, `central_axis`, `is_same_load`, `power(twist)` |
| `Twist` | `of_spin(spin, at)`, `of_slide(velocity)`, `Twist { at, spin, velocity }` | `shifted_to(point)`, `add`, `scale`, `neg`, `kind`, `central_axis`, `is_same_motion` |
| `Freedom` | `allowing(twists)`, `resisting(wrenches)`, `in_series(joints)`, `in_parallel(joints)` | `count`, `allows(twist)`, `resists(wrench)`, `motions`, `resisted_loads`, `==` |

- A load's `kind` is `nothing`, `pure_force`, `pure_turn` or `mixture`. A motion's is `still`, `pure_spin`, `pure_slide` or `screw`.
- `central_axis` gives the line's `point` nearest the origin, its `direction` and the `pitch`, or none if there's no force or no spin.
- `==` on twists and wrenches compares their reference points too. `is_same_motion` and `is_same_load` don't.
- `twists/joints` makes the usual Freedoms: `fixed`, `free`, `hinge`, `slider`, `screw`, `cylinder`, `ball`, `planar`, `smooth_contact`, `rough_contact` and `soft_contact`. They fail with `ZeroDirection` if an axis or a normal is zero.
- In a long sum, write `total.add(load)`. The other way round shifts the whole total each time, which is much slower once its numbers are long.
- **Reading a very long number is slow:** `parse` took 13 s on a decimal of a million digits. It takes any number of digits, so limit the size of text that you don't trust.
- A contact stays closed, so it holds against a pull as well as a push. For one that can lift off, use a one-way support.
- A Freedom describes one instant. A linkage that has moved needs a new one, made from its joints' new positions.

## Supports that only push
A `Body` rests on a list of supports, of two kinds:
- `Support.joint(freedom)` reacts with any load that the Freedom resists.
- `Support.one_way(at, direction)` is a pin that pushes or a cable that pulls. It reacts with a force at its point, which is the direction times a *share* of zero or more. The direction isn't scaled to length 1, and a zero one fails with `ZeroDirection`.

**Friction and flexing aren't modelled.** So the least sideways push slides a table across the floor. And where several sets of reactions would do, which one a real structure takes depends on how it flexes, so design for the whole range.

```stet
import local/twists { Body, Support, Vector, Wrench }

fn main() {
  feet = [Vector(0, 0, 0), Vector(4, 0, 0), Vector(4, 2, 0), Vector(0, 2, 0)]
  stand = Body(feet.map(at => Support.one_way(at, Vector(0, 0, 1))))
  weight = Wrench.of_force(Vector(0, 0, -100), at: Vector(3, 1, 1))

  match stand.response(weight) {
    :determinate(reactions) => Console.print("only {reactions.map(each => each.force.z)}")
    :indeterminate(reactions) => Console.print("perhaps {reactions.map(each => each.force.z)}")
    :escape(motion) => Console.print("it goes with {motion}")
  }  // perhaps [25, 25, 50, 0]

  shares = stand.share_range(weight, 1)
  if shares.greatest is some(most) { Console.print("{shares.least} to {most}") }  // 25 to 50

  overhang = Wrench.of_force(Vector(0, 0, -1), at: Vector(7, 1, 1))
  if stand.limit(weight, overhang) is :limited(multiple, motion) {
    Console.print("tips at {multiple}, about {motion.spin}")  // tips at 100/3, about (0, 1, 0)
  }

  Console.print("{stand.free_motion() is none}")  // false, since it isn't clamped
}
```

| Question | Call | Answer |
|-|-|-|
| Is this motion allowed? | `allows(motion)` | True if every joint allows it, and no one-way support's point moves against its direction |
| Is this load held? | `holds(load)` | True if some reactions cancel it, even on the very edge of tipping |
| By what reactions, and are they the only ones? | `response(load)` | `:determinate(reactions)` if they are, `:indeterminate(reactions)` if they're one possibility, or `:escape(motion)` |
| What shares can one support have? | `share_range(load, index)` | Its `least`, and its `greatest` or none. Fails with `:no_such_support`, `:is_a_joint` or `:not_held` |
| How much more can it take? | `limit(standing, extra)` | `:limited(multiple, motion)`, `:unlimited`, or `:not_held(escape)` if the standing load alone isn't held |
| Does it hold every load? | `free_motion()` | None if it does, or else an allowed motion that isn't still |

- There's one reaction for each support, in your order. A one-way support's is measured at its own point, and a joint's at the load's reference point.
- An *escape* is an allowed motion on which the load has positive power. It's measured at the load's reference point.
- A limit's motion is the way the body starts to go. The total at the limit has zero power on it, and the extra has positive power.
- Where several answers are right, the same input always gives the same one. Reordering the supports, or placing the body, may give another.

### How long a question takes
On 200 supports with three-decimal coordinates, each question takes about a second at most, for loads of up to **30,000 digits**. Nothing is rounded.
- To count a load's digits, write the six numbers of its force and moment over their least common denominator. That denominator, and each numerator, may have up to 30,000 digits. The reference point should be short, like the supports' own.
- That covers the load, the standing load, the extra or both, and the motion that you give to `allows`.
- A sum grows with each new denominator. 5,000 pulls that weaken with distance come to about 28,000 digits, and one force from each of 5,000 parts at different angles to about 26,000.
- Longer loads are still answered exactly, but twice the digits can take four times as long.
- The times are for an optimized build, as from `stet build` or `stet release`.

## Placing a part in its assembly
`Placement(origin, x_axis, y_axis, z_axis)` takes the part's origin O and its axes X, Y and Z, as the assembly drawing gives them. The part's vector (a, b, c) is *turned* to aX + bY + cZ, and its point (a, b, c) is *placed* at O + aX + bY + cZ.

**The axes have to be exact.** Axes such as (0.707, 0.707, 0) are refused, since that one isn't quite of length 1, and no fractions give a turn of exactly 45°. Slanted ones such as (3/5, 4/5, 0), (-4/5, 3/5, 0) and (0, 0, 1) are taken, and so are (2/3, 2/3, -1/3), (-1/3, 2/3, 2/3) and (2/3, -1/3, 2/3).

```stet
import local/twists { Fraction, Placement, Vector, Wrench }

fn main() {
  (origin, up) = (Vector(1, 2, 3), Vector(0, 0, 1))
  (x, y) = (Vector(3, 4, 0).scale(Fraction(1, 5)), Vector(-4, 3, 0).scale(Fraction(1, 5)))
  bracket = Placement(origin, x, y, up)

  push = Wrench.of_force(Vector(5, 0, 0), at: Vector(5, 0, 0))
  Console.print("{bracket.place_load(push)}")  // force (3, 4, 0), moment (0, 0, 0) about (4, 6, 3)

  rounded = Fraction(707, 1000)
  (rough_x, rough_y) = (Vector(1, 1, 0).scale(rounded), Vector(-1, 1, 0).scale(rounded))
  _ = Placement(origin, rough_x, rough_y, up) catch e {
    Console.print("{e}")  // the x axis isn't exactly of length 1
  }
}
```

| Call | What comes back |
|-|-|
| `place_point(point)` | The point, placed. Don't use it for a direction, since it adds the origin |
| `place_load(wrench)` | Its reference point is placed, and its force and moment are turned |
| `place_motion(twist)` | Its reference point is placed, and its spin and velocity are turned |
| `place_freedom(freedom)` | It allows just the motions that it did, each one placed |
| `place_support(support)` | A joint's freedoms are placed. A one-way support's point is placed, and its direction is turned |

- What comes back is an ordinary value, which you can use with everything else, or place again.
- Making a placement fails with a `PlacementError`: `:not_of_length_one(axis)`, `:not_square(axis, axis)` or `:left_handed`. An axis is `:x`, `:y` or `:z`.
- Left-handed axes, such as (1, 0, 0), (0, 1, 0) and (0, 0, -1), are refused because they would mirror the part. Z has to be X × Y.

## What's proved
These hold for numbers of any size.

**Fractions and vectors**
- Adding, subtracting, multiplying, dividing and comparing fractions is exact, and so is vector arithmetic. Cross products follow the right-hand rule.
- A fraction is always in lowest terms, and `==` on fractions and vectors is true just when they're the same number or vector.
- `parse` takes just an optional sign and then a whole number, a fraction whose denominator isn't zero, or a decimal with digits after its point. It reads every digit exactly.
- A fraction prints as its numerator and, unless it's whole, a slash and its denominator. That text reads back as the same fraction.

**Loads and motions**
- `of_force` follows the law of the lever, and `of_spin` takes every point round its axis. Both are measured at the point that you give. `of_turn` and `of_slide` are the same everywhere, and are measured at the origin.
- A shift doesn't change a load or a motion. At every point, a sum or a multiple is the sum or the multiple of the numbers there, and `neg` cancels what it's called on.
- `is_same_load` and `is_same_motion` are true just when all six numbers agree at every point.
- The power of a load on a motion is exactly the same at every reference point.
- Each load is correctly classed, by whether it has a force and whether there's any point about which it has no moment. The same goes for motions.
- All along a central axis, the moment is the pitch times the force, or the velocity is the pitch times the spin. There's an axis exactly when there's a force or a spin.

**Freedoms**
- `allowing` allows just the sums and multiples of its motions, and `resisting` resists just those of its loads.
- A resisted load does no work on any allowed motion, and a load that does no work on any of them is resisted.
- Joints in parallel allow just the motions that all of them allow. Joints in series resist just the loads that all of them resist.
- `motions()` lists `count()` motions and `resisted_loads()` lists `6 - count()` loads, with none missing or counted twice. They're measured at the origin, each one's first nonzero number is 1, and those with a spin or a force come first.
- Two Freedoms are `==` just when they allow the same motions, however each was made.

**Joints and contacts.** Each fails just when its axis, direction or normal is zero, and otherwise allows exactly these motions. A spin or a velocity of zero counts as both "along" and "square to" any line.

| Joint | Its spin | Its velocity, at the joint's point |
|-|-|-|
| `fixed` | zero | zero |
| `free` | any | any |
| `hinge` | along the axis | zero |
| `slider` | zero | along the direction |
| `screw` | along the axis | the pitch times the spin |
| `cylinder` | along the axis | along the axis |
| `ball`, `rough_contact` | any | zero |
| `planar` | along the normal | square to the normal |
| `smooth_contact` | any | square to the normal |
| `soft_contact` | square to the normal | zero |

**Bodies on supports**
- `allows` is true just when every joint allows the motion and no one-way support's point moves against its direction. `one_way` fails just when the direction is zero.
- Every load gets either reactions that cancel it exactly, each one possible for its support, or an escape. No load has both, and `holds` says which it has.
- A one-way support's reaction is measured at its own point. A joint's reaction, and an escape, are measured at the load's reference point.
- Reactions are `determinate` just when no others hold the load.
- `share_range` covers exactly the shares that a support can have while the load is held, including the least and any greatest. It fails just when there's no such support, it's a joint, or the load isn't held.
- `limit` is exact: the body holds the standing load plus any multiple of the extra from zero up to the limit, and no more. The limit's motion is allowed, the total at the limit has zero power on it, and the extra has positive power. If the standing load alone isn't held, the answer is its escape.
- `free_motion` is none just when every load is held, and otherwise is allowed and isn't still.
- Reordering the supports, or measuring a load at another point, doesn't change whether it's held, whether its reactions are the only ones, or any range of shares or limit. Nor does it change whether the body holds every load.
- With joints alone, a load is held just when those joints in parallel resist it.

**Placements**
- Making one fails just when an axis isn't of length 1, two aren't square to each other, or Z isn't X × Y. The error names a fault that the axes have.
- Points, loads and motions are placed by the formulas above, and it doesn't matter where a load or a motion was measured.
- A placed set allows just the placed motions, and resists just the placed loads.
- A placed support allows just the placed motions, and its possible reactions are just the placed ones. A one-way support reacts at its placed point, and a share means what it did.
- Placing keeps the distance between two points, and the power of a load on a motion. A body that's placed together with a load or a motion holds that load, or allows that motion, just if it did before.
- Placing at the origin, on the axes (1, 0, 0), (0, 1, 0) and (0, 0, 1), changes nothing.

**No call panics,** except `Fraction(n, 0)`, whose denominator is **checked at run time**. `div`, `parse` and `of_integers` return none instead of dividing by zero. The package's only open-ended loops, the searches for a common divisor and for reactions, are proved to end.

### Where the proofs stop
- They rely on the claims of Stet's `big` and of `Int.gcd`. They don't use the gcd in `big`, which isn't proved.
- Where several reactions or motions are right, they don't say which you get. So a placed body's `:indeterminate` reactions needn't be the earlier ones, placed.
- They say nothing about time, or about running out of memory or stack. Exact numbers can grow very long.
- The claims are stated in the terms of rational.stet, numeral.stet, triple.stet, motor.stet and frame.stet, and of the spec functions beside the code, so a wrong definition there could hide the same slip in the code. Tests of doors, wheels, tables and textbook linkages guard against that.

The claims stand beside the code and in proved.stet, and their lemmas are in proofs/.

## What's only tested
- What `to_float` gives, and how vectors, loads, motions, axes and errors print.
- That arithmetic on a long fraction and a short one, as in a running total, is quick even at a million digits.
- That placing keeps kinds, pitches and the count of freedoms, and a body's ranges of shares, its limits and whether its reactions are the only ones.
- That each question about 200 supports with three-decimal coordinates takes about a second at most. test/timing.sh times eight layouts under short loads and loads of 30,000 digits, and one more under sums of 5,000 loads.

As a check on the claims, Freedoms are also compared with a plain Gaussian elimination in freedom_model.tests, bodies with a Fourier-Motzkin elimination in body_model.tests, and the gcd with the one in `big`.
