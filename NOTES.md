# Notes

## Open questions
- **When can the adjusted history "no longer be represented exactly"?** We take it to mean that a composed factor, or an adjusted price of one of the bars that the caller passes with the split, would need more than 64 bits. Rounding to a tick isn't a reason to refuse, since the spec asks for it. So after enough splits an old price can round to 0 ticks, and a caller who minds should use finer ticks.
- **Which basis is the "one basis"?** The spec doesn't say, so the caller chooses it for each instrument.
- **Can an instrument have two splits at the same time?** We refuse the second. It's more likely a repeat or a correction than a new action, and composing it would put every price on one side of it out by its ratio. Two real actions at one time have to be given as one ratio.

## Rules that must always hold
1. Every factor is the exact product of its splits, in lowest terms.
2. A factor or a price that doesn't fit in 64 bits is refused, and never wrapped or rounded to fit. One that fits is never refused as too large.
3. An adjusted price is the nearest tick to the exact one, and a half goes away from zero.
4. One composed factor gives the same price as each split in turn, whenever both are exact.
5. A refused split changes nothing, and the refusal says which split it was.
6. Adjusting never turns prices upside down: a bid stays at or below its ask, and a low at or below its high.
7. Adjusting a quote never allocates or frees memory.

## Other rules
- When a split could be refused for several reasons, it gets the first that `Reason` lists. So a repeated split is a `:duplicate` even when the path is full. A `:history_overflow` names the first bar that wouldn't fit.
- A split may be dated the greatest Int but not the least, which has no time before it.
- Each split has to fit with those that are already there, in its factors and in `history`, so near the 64-bit limit the same splits can be accepted in one order and refused in another.
- A 1 for 1 split is accepted, and uses a place in the path.
