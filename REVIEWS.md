# Reviews

## 2027-01-07, at b8fe50f
**No bug found.**

### What I tried
- About 100,000 random adds, withdrawals, corrections, reloads and trims, from a program that imports the package, at capacities 1, 5, 20 and 300. The last three aren't among those proved. A separate model in exact fractions agreed on every message, span, list, factor, price, quote and bar.
- Those runs had all three bases, the least and greatest times, terms up to 2^64 - 1, repeats, splits that cancel, negative prices, half ticks, and prices on each side of overflow and of the fast path's limit.
- Paths of 1,000 to 1,000,000 splits, and each gap that README.md and NOTES.md name, as below.
- Two faults planted in a copy. The package's proof caught an allocation at capacity 8, and an importer's own claim caught a wrong price at capacity 20.

### For the owner to decide
README.md or NOTES.md allows each of these, but each could hurt a user.

1. **A trim keeps splits that the ticket says it drops, if they're after the basis.** This is NOTES.md's open question. On an `:original` path with 103 for 100 at times 1 to 9, `trim(5)` returns 0, not 5, and the tenth dividend is still refused.
2. **A repeat of a trimmed split is accepted, and can change live prices.** An `:original` path has 2 for 1 at 10 and 1 for 2 at 20, and `trim(25)` drops both. If the feed repeats the first, it's no longer a `:duplicate`, and 600 at time 30 goes from 600 to 1,200 with no error. On `:latest`, repeats only take back the room that the trim freed, so the next real split can be refused.
3. **A price from before the cutoff is wrong, with no error.** A `:latest` path has 2 for 1 at 10 and 3 for 1 at 20. After `trim(15)`, 600 at time 5 is 200, not 100. The ticket asks for this.
4. **A trimmed path's `splits()` can give wrong prices on another basis, even after the cutoff.** README.md offers that list for building a path on another basis, and only warns of earlier prices. Reload item 3's list into an `:original` path, and 600 at time 25 is 1,800, where the whole list gives 3,600.
5. **A trimmed split can't be corrected.** After item 3's trim, postponing 2 for 1 from 10 to 17 is refused as `:not_held`. The caller has to know to add it instead, or 600 at time 15 stays 200 and not 100.
6. **Some real actions are refused, and the path goes on adjusting without them.** The tenth 3% stock dividend overflows a factor, and a 21 for 20 dividend on the day of another split is a `:conflict`. A split is also refused while a bar of `history` overflows, even if it doesn't affect that bar.
7. **A price can round to 0 with no error.** 499 ticks before a 1,000 for 1 split is 0.
8. **Very large paths are slow or panic.** Reloading 200,000 splits took 56 ms with the oldest first, and 27 s with the newest first. At capacity 1,000,000, `reload` ran out of stack and panicked. No real instrument comes near either.

## 2027-01-07, at 6817a5c
**Two bugs found.** Both stop a program that imports the package from being released. I found no wrong price.

### Bugs
1. **A program that calls `withdraw`, `correct`, `reload` or `trim` can't be released.**
   - Input: run `stet new app tool empty`, and there `stet add PATH_TO_THIS_FOLDER market/splitadjust`. Put README.md's second or third example in src/main.stet, unedited, and run `stet release`.
   - Right answer: it writes out/main, as it does for the first example. The package is there for other programs to import, these are its own examples, and README.md says that no call panics at their capacity of 16.
   - What it did: it exited with 1 and built nothing. The second example gave ``changes.stet:261:61: error: unproved: This index may be out of range, and `must not panic` covers it. This is in package `market/splitadjust`. Its author needs to fix it.`` A small program that makes just one of the calls gave these errors in changes.stet:

     | Call | Unproved at |
     |-|-|
     | `withdraw` or `correct` | 261:61 |
     | `reload` | 145:19 and 261:61 |
     | `trim` | 186:3 and 190:3 |

   - The third example fails in the same way at capacities 4 and 20. So does demo/main.stet as an importer, and so does the program that test/importer.sh proves, though it has claims on each call. Running `stet prove deps` first doesn't help.
   - Nothing warns of it earlier. The package's own `stet release` passes, and so do the importer's `stet run` and `stet prove --thorough`.
2. **A program that says `must not panic` can't be released if it calls `adjust_bars`.**
   - Input: the same project, with the line `must not panic` above README.md's first example, and `stet release`.
   - Right answer: it's released. README.md says that it's proved that no call panics, given an `out` as long as `bars`, and here `out` is a copy of `bars`. A program with that line that only calls `add` and `adjust_price` is released.
   - What it did: it failed with ``error: unproved: `adjust_bars` may panic``, for an unproved guard at periods.stet:206. With that line, the second example also gets the same error for `correct`, at periods.stet:113 and four other places. The first example is released under the weaker `must only panic explicitly`.

I saw none of these guards fail at run time.

### What I tried
- Releasing the package, and programs that import it, as above.
- Four builds of an importer at capacity 12: optimized, development, JavaScript and Wasm. Each ran 45,000 random changes, and agreed with a new model in exact fractions on every message, span, list, factor, price, quote and bar. Times, terms and prices were often near 2^31, 2^53 or their limits. The runs also called `Factor`'s own methods, and checked what a failed `adjust_bars` leaves in `out`.
- Saving a path as JSON through a record of the caller's own, and restoring it at another capacity, on all three bases.
- Forging a `Factor`, setting a path's fields, and passing `adjust_bars` slices that overlap. The compiler refuses each. Adjusting a whole list into itself gives the right prices.
- Four tasks at once, each changing its own path, at capacities up to 100,000, and a reload of five million entries that were nearly all repeats (84 ms).

### For the owner to decide
1. **`splits()` can't be saved as it is.** README.md offers it "to save them", but Stet's JSON and binary formats both refuse a `Split` at compile time, even inside the caller's own record. The caller has to copy each one into a type of their own, and has to save the basis too.
2. **Reloading an empty list drops every split, with no error.** If a feed's nightly list comes back empty, a price of 600 before two 2 for 1 splits goes from 150 to 600. Only the returned span shows it.
3. **A split that's repeated with a new date is applied twice.** Adding 2 for 1 at 10 and again at 11 takes 600 at time 5 to 150. The caller has to know that it's a postponement, and call `correct`.
4. **Ordinary prices can need division, though README.md says that they don't.** A million bars near 50,000 ticks took 24 ms behind six 3% stock dividends, and 66 ms behind seven. Negative prices were about as slow.
