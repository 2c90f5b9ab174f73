# Notes

## Open questions
- **When can the adjusted history "no longer be represented exactly"?** We take it to mean that a composed factor, or an adjusted price of one of the bars that the caller passes with the split, would need more than 64 bits. Rounding to a tick isn't a reason to refuse, since the spec asks for it. So a price can lose most of its digits, or round to 0 ticks, with no warning. In cents, after splits that come to 480 for 1, $17.00 and $21.50 both become 4 ticks, and $2.00 becomes 0. On `:original`, reverse splits do that to live quotes. The alternative is to refuse a split that takes a bar's price to 0, though that leaves the path without the split.
- **Is 64 bits enough for stocks that pay dividends in shares?** The tenth 3% dividend (103 for 100) or the fifteenth 5% one overflows a factor, and we refuse it as the spec says. Such a history can't be put on `:latest` or `:original`. The alternative is wider factors.
- **Should a bar that overflows already block a new split?** We refuse the split and name the bar, even if the split doesn't affect that bar, so that an accepted split always means that all of `history` can be adjusted. A feed that marks a missing price with the greatest Int would meet this. The alternative is to count only the bars that fitted before.
- **Which basis is the "one basis"?** The spec doesn't say, so the caller chooses it for each instrument.
- **Can an instrument have two splits at the same time?** We refuse the second. It's more likely a repeat or a correction than a new action, and composing it would put every price on one side of it out by its ratio. Two real actions at one time, such as a 1 for 100 and then a 100 for 1, have to be given as one ratio. A correction or a cancellation means building a new path.

## Rules that must always hold
1. Every factor is the exact product of its splits, in lowest terms.
2. A factor or a price that doesn't fit in 64 bits is refused, and never wrapped or rounded to fit. One that fits is never refused as too large.
3. An adjusted price is the nearest tick to the exact one, and a half goes away from zero.
4. One composed factor gives the same price as each split in turn, whenever both are exact.
5. A refused split changes nothing, and the refusal says which split it was.
6. Adjusting never turns prices upside down: a bid stays at or below its ask, and a low at or below its high.
7. Adjusting a quote never allocates or frees memory.

## Other rules
- When a split could be refused for several reasons, it gets the first that `Reason` lists. So a repeated split is a `:duplicate` even when the path is full. A `:history_overflow` names the first bar that wouldn't fit.
- A split may be dated the greatest Int but not the least, which has no time before it.
- Each split has to fit with those that are already there, in its factors and in `history`, so near the 64-bit limit the same splits can be accepted in one order and refused in another.
- A 1 for 1 split is accepted, and uses a place in the path.
