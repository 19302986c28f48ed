# Reviews

## 2027-01-09, at 7a62d58
**No bug found.** All of this was tried through a separate program that imports the package.

- README's three examples and the placement ticket's cases print what they should.
- 3,000 random bodies, each placed by a random exact rotation, had up to 11 pins, contacts, balls and hinges, on small grids so that many repeat or line up. Their reactions, escapes, determinacy, ranges of shares, limits and free motions all passed checks by an independent exact simplex method.
- `to_float` matched Python on 20,000 fractions, including ties, the tiniest floats and the edge of overflow. `parse` took or refused 25 odd texts as README says. The least Int is safe as a numerator, a denominator or an index.
- About 1,600 bodies of 200 supports were timed, in 14 layouts, sorted and shuffled, placed and not. With directions of like lengths, no question took over about half a second. On 20,000 supports it took 9 s. Placing one joint 1,000 times over took 0.5 s.

### For the owner to decide
None of these breaks a rule, but each could catch a user out.

1. **Left-handed axes are refused,** though the ticket doesn't list that fault. (1, 0, 0), (0, 1, 0) and (0, 0, -1) fail with `:left_handed`, so a mirror-image part has to be described again by hand. This is the open question in NOTES.md. Refusing is the safer choice, since the ticket's formulas would give wrong moments there.
2. **Placing can change which indeterminate reactions are given.** Pins push up at (3, 0, 0), (4, 0, 0), (1, 2, 0) and (0, 2, 0), under a weight of 100 at (2, 1, 1). `response` gives the shares 0, 50, 0, 50. With everything placed by the ticket's P, it gives 50, 0, 50, 0. Both are right, and both are marked `:indeterminate`. Reordering the supports can do the same.
3. **No call turns a bare direction.** `place_point` adds the origin, as README warns, so P takes (1, 2, 3) to (8, 1, 3) where the direction would be (-2, 1, 3). Nor can a caller read a placed support's point or direction, or compare two supports with `==`.
4. **Very long numbers can be slow.**
   - Summing 4,000 loads whose denominators all differ took 65 ms as `total.add(load)`, and 4.2 s as `load.add(total)`. README warns of this.
   - `parse` took 0.26 s on a decimal of 100,000 random digits, and 23 s on a million. Only the comment on `parse` says to limit text that isn't trusted.
   - `share_range` slows down when the directions' lengths grow steadily along the list. On 200 pins round a bowl, it took 0.5 to 1.3 s when each was 1.07 times as long as the last, and 1.3 to 2.2 s at 1.5 times, which ends in 35-digit numbers. The higher times were on a busy machine.

## 2027-01-09, at d61b509
**One bug, of speed. No wrong answer was found.** This review looked where the last one didn't, again through a separate program that imports the package.

### Bug: a body takes up to a minute and a half to answer for a sum of many loads
**Input.** With whole-number arithmetic, let

    p(i) = (7919 i² % 20011 - 10000, 6007 i² % 20021 - 10000, 4001 i² % 20023 - 10000) / 1000

so every point has three decimals and is within about 10 of the origin on each axis.
- The body has 200 one-way supports. For i from 0 to 199, one is at p(i), with direction p(i + 200) + (0, 0, 11).
- `weight` is the force (0, 0, -1000) at the origin.
- `total` is n pulls toward (30, 0, 0), which weaken with distance. For k from 0 to n - 1, the pull at p(k + 400) is the force d / (d · d), where d = (30, 0, 0) - p(k + 400). They're added as README says, by `total.add(load)`, starting from a zero load at the origin.

**The right answer** comes in about a second. The supports ticket and rule 14 in NOTES.md promise that for each question on 200 supports with three-decimal coordinates. Neither sets a limit on the load, and README and wrench.tests treat long sums as ordinary use. A plain exact simplex method in Python gives the same answer in under a second in every case below.

**What the program did.** Its answers are right, but an optimized build took these times, with nothing else running. Python's are in brackets.

| n | Digits in `total`'s denominators | Making the sum | `holds(weight.add(total))` | `share_range(weight.add(total), 0)` | `limit(weight, total)` |
|-|-|-|-|-|-|
| 1,000 | 6,400 | 0.02 s | 0.8 s (0.05) | 2.7 s (0.2) | 5.4 s (0.2) |
| 2,000 | 12,000 | 0.07 s | 2.7 s (0.07) | 10 s (0.3) | 21 s (0.2) |
| 5,000 | 28,000 | 0.4 s | 13 s (0.3) | 42 s (0.9) | 87 s (0.8) |

At n = 5,000 the load is held, the shares run from 0 to about 33.98522, and the limit is about 19.69815. With that `total` rounded to three decimals, `limit` takes 0.03 s.

Placing parts leads to such sums too. With one load from each of 5,000 parts, each at its own exact angle, `limit` on 200 scattered supports took 11 s. With 20,000 parts it took 135 s. Sums of 200 loads took half a second at most.

### What passed
- 6,000 nested Freedoms, made of every joint, `allowing`, `resisting`, series, parallel and placements, matched an independent elimination in their counts, printed lists, `allows`, `resists` and `==`.
- 20,000 sets of loads and motions matched in their kinds, central axes, sums, shifts, power, sameness and printed text.
- 30,000 pairs of fractions matched Python's arithmetic. Some had 20,000 bits or more, and they included shared factors, Fibonacci numbers and the edges of 32- and 64-bit words.
- 2,500 bodies on pins and those Freedoms, most with a load built from known reactions, passed an independent simplex method's checks of `response`, `share_range`, `limit` and `free_motion`.
- Under short loads, 200 supports were quick when they were joints of any kind, chains of up to five joints, or pins each placed at its own angle. A search for slow layouts tried about 14,000. The worst that it found took 0.4 s alone, and 1.8 s while three searches shared the machine.
- In a caller's project, `stet prove deps` and `stet release` pass, and a Fraction can't be built out of lowest terms.

The last review's four points for the owner are still open, and this one adds none.

## Since those reviews
The bug of speed is fixed. The owner has settled the first three points as they stand. For the fourth, README.md now says how long a load the promise of a second covers, and warns that `parse` is slow on very long numbers.
