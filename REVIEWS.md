# Reviews

## 2027-01-07, at b8fe50f
**No bug found.**

### What I tried
- About 100,000 random adds, withdrawals, corrections, reloads and trims, from a program that imports the package, at capacities 1, 5, 20 and 300. The last three aren't among those proved. A separate model in exact fractions agreed on every message, span, list, factor, price, quote and bar.
- Those runs had all three bases, the least and greatest times, terms up to 2^64 - 1, repeats, splits that cancel, negative prices, half ticks, and prices on each side of overflow and of the fast path's limit.
- Paths of 1,000 to 1,000,000 splits, and each gap that README.md and NOTES.md name, as below.
- Two faults planted in a copy. The package's proof caught an allocation at capacity 8, and an importer's own claim caught a wrong price at capacity 20.

### For the owner to decide
README.md or NOTES.md allows each of these, but each could hurt a user.

1. **A trim keeps splits that the ticket says it drops, if they're after the basis.** This is NOTES.md's open question. On an `:original` path with 103 for 100 at times 1 to 9, `trim(5)` returns 0, not 5, and the tenth dividend is still refused.
2. **A repeat of a trimmed split is accepted, and can change live prices.** An `:original` path has 2 for 1 at 10 and 1 for 2 at 20, and `trim(25)` drops both. If the feed repeats the first, it's no longer a `:duplicate`, and 600 at time 30 goes from 600 to 1,200 with no error. On `:latest`, repeats only take back the room that the trim freed, so the next real split can be refused.
3. **A price from before the cutoff is wrong, with no error.** A `:latest` path has 2 for 1 at 10 and 3 for 1 at 20. After `trim(15)`, 600 at time 5 is 200, not 100. The ticket asks for this.
4. **A trimmed path's `splits()` can give wrong prices on another basis, even after the cutoff.** README.md offers that list for building a path on another basis, and only warns of earlier prices. Reload item 3's list into an `:original` path, and 600 at time 25 is 1,800, where the whole list gives 3,600.
5. **A trimmed split can't be corrected.** After item 3's trim, postponing 2 for 1 from 10 to 17 is refused as `:not_held`. The caller has to know to add it instead, or 600 at time 15 stays 200 and not 100.
6. **Some real actions are refused, and the path goes on adjusting without them.** The tenth 3% stock dividend overflows a factor, and a 21 for 20 dividend on the day of another split is a `:conflict`. A split is also refused while a bar of `history` overflows, even if it doesn't affect that bar.
7. **A price can round to 0 with no error.** 499 ticks before a 1,000 for 1 split is 0.
8. **Very large paths are slow or panic.** Reloading 200,000 splits took 56 ms with the oldest first, and 27 s with the newest first. At capacity 1,000,000, `reload` ran out of stack and panicked. No real instrument comes near either.
