# splitadjust
Adjusts live and historical prices for splits and reverse splits, so that they read continuously. Splits are exact ratios, prices are 64-bit integer ticks, and anything that would overflow is refused.

Add it to a Stet program with `stet add PATH_TO_THIS_FOLDER market/splitadjust`, and keep a `PricePath` for each instrument:

```stet
import market/splitadjust { Bar, PricePath, Quote, Split }

fn main() {
  raw = [Bar { time: 1, open: 298_00, high: 302_50, low: 297_10, close: 301_00 }]

  // Room for 16 splits, with every price in the shares that there are after the last one.
  var path = PricePath<16>(:latest)
  path.add(Split { effective: 5, new_shares: 3, old_shares: 1 }, raw) catch refused {
    Log.line("{refused}")  // This says which split it was, and why.
  }

  var adjusted = copy raw
  path.adjust_bars(raw, edit adjusted)
  quote = path.adjust_quote(Quote { time: 4, bid: 300_01, ask: 300_05 })
  Console.print("{adjusted[0].close} {quote.bid} {quote.ask}")  // 10033 10000 10002
}
```

demo/main.stet is a longer example. Build it with `stet build demo/main.stet -o tmp/demo`.

| Call | What it does |
|-|-|
| `PricePath<n>(basis)` | Makes a path with room for n splits, at 64 bytes each, in the value itself. Prices come out in the `:original` shares, the `:latest`, or those `:as_of(time)`. |
| `add(split, history)` | Composes a split onto the path, in any order of time. It fails with `Refused { split, reason }` if a factor or a bar of `history` would overflow, the path is full or has a split at that time, or the split is invalid. Pass `[]` if you keep no bars. |
| `adjust_quote(quote)`, `adjust_price(time, price)` | Adjusts a raw quote or price, or fails with `PriceOverflow`. |
| `adjust_bars(bars, edit out)` | Adjusts raw bars, in any order, into a buffer of the same size. It stops with `BarOverflow { index }` at the first that doesn't fit. |
| `factor_at(time)` | Returns the exact `Factor`, which has `numerator`, `denominator`, `compose`, `inverse` and `apply`. To adjust a volume, apply its inverse. |
| `splits()` | Returns a new list of the splits, oldest first, to save them or to build a path on another basis. |

- A time is an Int in any unit. A price at a split's `effective` time is already in the new shares, and a bar mustn't span a split.
- A factor's terms are unsigned 64-bit integers. Prices are signed, and round half away from zero.
- Keep your raw prices, and adjust from those after each new split, so that nothing is rounded twice.

## Speed
Ordinary prices take two multiplications and no division. bench/main.stet measured these on one core of a shared 2.7 GHz Xeon, whose speed varied between runs:

| Work | Time |
|-|-|
| A quote, for one instrument | 3 to 6 ns |
| A quote, for any of 10,000 instruments | 10 to 18 ns |
| 30 years of daily bars (7,560) | 20 to 50 µs |
| 10 years of minute bars (982,800) | 7 to 9 ms |

## What's proved
- Every factor is in lowest terms. Composing two gives their exact product, and fails only if no 64-bit ratio equals it.
- A new path's factor is 1. An accepted split multiplies it by exactly that split's ratio, at just the times on the other side of the split from the basis, and leaves every bar of `history` in range.
- A refused split changes nothing, and the refusal names it. A second split at one time is always refused, and no split is refused for an overflow that wouldn't happen.
- Each adjusted price of a quote or a bar is the nearest tick, with a half going away from zero. Adjusting fails just when that tick doesn't fit in 64 bits.
- For any number of factors, the composed one gives the same price as each in turn, if it fits and no step has to round.
- A bid that was at or below its ask stays so, and a bar's open and close stay between its low and high.
- Adjusting a quote, a price or bars, and adding a split, never allocates or frees memory.
- No call panics, given arguments of the right types and an `out` as long as `bars`. That size, and that a `Factor`'s terms aren't zero, are checked at run time where the caller hasn't proved them.

The arithmetic and the work on periods are proved for any number of splits. `PricePath`, which holds their buffer, is proved at capacity 16 and a few small ones.

These are only tested: which time `:original`, `:latest` and `:as_of` stand for, which splits are invalid, telling a duplicate from a conflict, `splits()`, the time in a `PriceOverflow`, and the messages. The tests also compare factors, refusals and prices with a plain model in big integers.
