# Notes

## Open questions
None.

## Rules that must always hold
1. Every factor is the exact product of its splits, in lowest terms.
2. A factor or a price that doesn't fit in 64 bits is refused, and never wrapped or rounded to fit. One that fits is never refused as too large.
3. An adjusted price is the nearest tick to the exact one, and a half goes away from zero.
4. One composed factor gives the same price as each split in turn, whenever both are exact.
5. A refused change (adding, withdrawing, correcting or reloading) changes nothing, and the refusal names a split. No change is refused for an overflow that its result wouldn't have.
6. Adjusting never turns prices upside down: a bid stays at or below its ask, and a low at or below its high.
7. Adjusting a quote or changing a path never allocates or frees memory.
8. A path's factors and prices depend only on its basis and the splits that it holds, however it came to hold them.
9. No adjusted price changes outside the span that a withdrawal, a correction or a reload returns.
10. Trimming changes no factor or adjusted price from the cutoff on.
11. A program that imports the package can be released, whichever calls it makes, even if it declares that it must not panic. So the package leaves no guard in an importer, even one that its own claims would prove.
12. Saving a path's basis and splits, as JSON or as bytes, and restoring them gives the same splits and prices.

## Other rules
**Limits**
- The adjusted history can "no longer be represented exactly" only when a factor, or an adjusted price of a bar that the caller passes, would need more than 64 bits. Rounding, even to 0 ticks, is no reason to refuse.
- Factors stay at 64 bits, so the tenth 3% stock dividend on one side of the basis is refused, as is the fifteenth 5% one.
- A bar that overflows already blocks any change that leaves it overflowing, even one that doesn't affect it or changes no factor.
- The caller chooses each instrument's basis, and no change moves it.
- There's one split at each time. Two real actions at one time have to be given as one ratio.
- A split may be dated the greatest Int but not the least, which has no time before it.
- A 1 for 1 split is accepted, and uses a place in the path.

**Adding**
- When a split could be refused for several reasons, it gets the first that `Reason` lists. So a repeated split is a `:duplicate` even when the path is full. A `:history_overflow` names the first bar that wouldn't fit.
- Each added split has to fit with those that are already there, in its factors and in `history`, so near the 64-bit limit the same splits can be accepted in one order and refused in another.

**Withdrawing, correcting and reloading**
- A withdrawal matches by time and ratio, and frees a place. It's refused as `:invalid` if adding the split would be, as `:not_held` if there's no split at that time, and as a `:conflict` with the held split if the ratio differs. Every refusal names the split as the caller wrote it, so 6 for 2 and not the 3 for 1 that it matched.
- A correction is one step, and works on a full path. The old split is checked first, as for a withdrawal, and those refusals name it. The rest name the replacement: it's `:invalid`, another held split is at its time (a `:conflict`, whatever the ratio), or something overflows. The replacement is kept as given.
- A reload leaves just the list's splits, in whatever order they came. An entry with an earlier entry's time and ratio is skipped, and takes no room. The first entry that's `:invalid`, is a `:conflict` with the first entry at its time, or finds the path `:full` refuses the whole reload, and is named.
- None of the three is ever refused as a `:duplicate`.
- Overflow is judged after those checks, factors before history, and only on the splits that the path would end up with.
- For a factor, a reload names the first split, going outward from the basis, beyond which the factor doesn't fit. If there's one on each side, it names the earlier in time. For history, it names the first bar that wouldn't fit, and the split nearest that bar of those between it and the basis.
- Each returns the first and last times, both included, whose factor differs from before, or none. Some times between them may be unchanged. A span with no start begins at the least Int, and one with no end stops at the greatest.
- A refusal's message says which kind of change was refused, the split and the reason.

**Trimming**
- Any time can be a cutoff, and trimming is never refused. It drops the splits at or before the cutoff, frees their places, and returns how many there were.
- Where that would break rule 10, it drops only as many of the oldest as it can without doing so. That's just when the cutoff is after the basis and its factor isn't 1. The splits up to the basis still go, and so does a run of the next ones whose ratios multiply to 1.
- A price from before the cutoff is still adjusted, without the dropped splits.
- A path doesn't remember the cutoff. A dropped split is `:not_held`, and adding or reloading can bring it back.
