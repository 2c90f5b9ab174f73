# Notes

## Open questions
None.

## Rules that must always hold
1. Every factor is the exact product of its splits, in lowest terms.
2. A factor or a price that doesn't fit in 64 bits is refused, and never wrapped or rounded to fit. One that fits is never refused as too large, so no change is refused for an overflow that its result wouldn't have.
3. An adjusted price is the nearest tick to the exact one, and a half goes away from zero.
4. One composed factor gives the same price as each split in turn, whenever both are exact.
5. A refused change (adding, withdrawing, correcting or reloading) changes nothing, and the refusal names a split.
6. Adjusting never turns prices upside down: a bid stays at or below its ask, and a low at or below its high.
7. Adjusting a quote or changing a path never allocates or frees memory.
8. A path's factors and prices depend only on its basis and the splits that it holds, however it came to hold them.
9. No adjusted price changes outside the span that a withdrawal, a correction or a reload returns.
10. Trimming changes no factor or adjusted price from the cutoff on.
11. A program that imports the package can be released, whichever calls it makes, even if it declares that it must not panic. So the package leaves no guard in an importer, even one that its own claims would prove.
12. Saving a path's basis and splits, as JSON or as bytes, and restoring them gives the same splits and prices.

## Other rules
These are the ones that neither SPEC.md nor README.md gives.

**What's refused**
- The adjusted history can "no longer be represented exactly" only when a factor, or an adjusted price of a bar that the caller passes, would need more than 64 bits. Rounding is no reason to refuse.
- A bar that overflows already blocks any change that leaves it overflowing, even one that doesn't affect it or changes no factor.
- Each added split has to fit with those that are already there, in its factors and in the history, so near the 64-bit limit the same splits can be accepted in one order and refused in another.
- A 1 for 1 split is accepted, and uses a place in the path.

**Which reason a refusal gives**
- A split that could be refused for several reasons gets the first that `Reason` lists. So overflow is judged last, with factors before history, and a repeated split is a `:duplicate` even when the path is full.
- A correction checks the old split before the replacement. A replacement at another held split's time is a `:conflict`, whatever its ratio.
- A `:history_overflow` gives the first bar that wouldn't fit.

**Which split a refusal names**
- A refusal has the split as the caller wrote it, so 6 for 2 and not the 3 for 1 that it matched.
- A correction names the old split if that fails its check, and otherwise the replacement.
- A reload names its first entry that's `:invalid`, is a `:conflict` with the first entry at its time, or finds the path `:full`. For a factor, it names the first split, going outward from the basis, beyond which the factor doesn't fit, and the earlier in time if there's one on each side. For history, it names the split nearest the bar, of those between that bar and the basis.
