# Reviews

## 2027-01-09, at 7a62d58
**No bug found.** All of this was tried through a separate program that imports the package.

- README's three examples and the placement ticket's cases print what they should.
- 3,000 random bodies, each placed by a random exact rotation, had up to 11 pins, contacts, balls and hinges, on small grids so that many repeat or line up. Their reactions, escapes, determinacy, ranges of shares, limits and free motions all passed checks by an independent exact simplex method.
- `to_float` matched Python on 20,000 fractions, including ties, the tiniest floats and the edge of overflow. `parse` took or refused 25 odd texts as README says. The least Int is safe as a numerator, a denominator or an index.
- About 1,600 bodies of 200 supports were timed, in 14 layouts, sorted and shuffled, placed and not. With directions of like lengths, no question took over about half a second. On 20,000 supports it took 9 s. Placing one joint 1,000 times over took 0.5 s.

### For the owner to decide
None of these breaks a rule, but each could catch a user out.

1. **Left-handed axes are refused,** though the ticket doesn't list that fault. (1, 0, 0), (0, 1, 0) and (0, 0, -1) fail with `:left_handed`, so a mirror-image part has to be described again by hand. This is the open question in NOTES.md. Refusing is the safer choice, since the ticket's formulas would give wrong moments there.
2. **Placing can change which indeterminate reactions are given.** Pins push up at (3, 0, 0), (4, 0, 0), (1, 2, 0) and (0, 2, 0), under a weight of 100 at (2, 1, 1). `response` gives the shares 0, 50, 0, 50. With everything placed by the ticket's P, it gives 50, 0, 50, 0. Both are right, and both are marked `:indeterminate`. Reordering the supports can do the same.
3. **No call turns a bare direction.** `place_point` adds the origin, as README warns, so P takes (1, 2, 3) to (8, 1, 3) where the direction would be (-2, 1, 3). Nor can a caller read a placed support's point or direction, or compare two supports with `==`.
4. **Very long numbers can be slow.**
   - Summing 4,000 loads whose denominators all differ took 65 ms as `total.add(load)`, and 4.2 s as `load.add(total)`. README warns of this.
   - `parse` took 0.26 s on a decimal of 100,000 random digits, and 23 s on a million. Only the comment on `parse` says to limit text that isn't trusted.
   - `share_range` slows down when the directions' lengths grow steadily along the list. On 200 pins round a bowl, it took 0.5 to 1.3 s when each was 1.07 times as long as the last, and 1.3 to 2.2 s at 1.5 times, which ends in 35-digit numbers. The higher times were on a busy machine.
