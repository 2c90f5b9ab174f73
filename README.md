# splitadjust
This package adjusts live and historical prices for stock splits and reverse splits, so that a chart or a backtest reads continuously across them. After a 3 for 1 split, for example, an earlier price of 300 reads as 100. Splits are exact ratios, prices are whole numbers of ticks, and anything that would overflow 64 bits is refused.

It uses these words:
- A **path** holds one instrument's splits, and adjusts its prices. A **raw** price is one as it traded.
- A path's **basis** is the shares that its adjusted prices are for. That's `:latest` for those after every split, `:original` for those before every split, or `:as_of(time)` for those that traded at that time.
- A **factor** is the exact ratio that takes a raw price to the basis. It's the product of the splits between the price's time and the basis.
- The **history** is the raw bars that you keep. You pass it when you change a path, and the change is refused if one of them would overflow once it's adjusted. Pass `[]` if you keep none.
- A **time** is an Int, in any unit. A price at a split's `effective` time is already in the new shares.

## Adjusting prices
Add the package to a Stet program with `stet add PATH_TO_THIS_FOLDER market/splitadjust`. Then keep a `PricePath` for each instrument, add its splits as they arrive, and pass it raw bars and quotes. Here ticks are cents:

```stet
import market/splitadjust { Bar, PricePath, Quote, Split }

fn main() {
  raw = [Bar { time: 1, open: 298_00, high: 302_50, low: 297_10, close: 301_00 }]

  // Room for 16 splits, with every price in the shares that there are after the last one.
  var path = PricePath<16>(:latest)

  // A 3 for 1 split at time 5. The feed may repeat it, and any other refusal stops the program.
  path.add(Split { effective: 5, new_shares: 3, old_shares: 1 }, raw) catch refused {
    if refused.reason is not :duplicate { fail refused }
    Log.line("{refused}")
  }

  var adjusted = copy raw
  path.adjust_bars(raw, edit adjusted)
  quote = path.adjust_quote(Quote { time: 4, bid: 300_01, ask: 300_05 })
  Console.print("{adjusted[0].close} {quote.bid} {quote.ask}")  // 10033 10000 10002
}
```

Read "Warnings and limits" before you rely on the prices. demo/main.stet is a longer example, which you can build with `stet build demo/main.stet -o tmp/demo`.

## Calls
| Call | What it does |
|-|-|
| `PricePath<n>(basis)` | Makes a path with room for n splits, at 64 bytes each, in the value itself. |
| `add(split, history)` | Adds a split. Splits may come in any order of time. |
| `withdraw(split, history)` | Removes the split with that time and ratio, so 6 for 2 withdraws 3 for 1, and frees its place. |
| `correct(split, replacement, history)` | Changes a split's time, its ratio or both in one step, even on a full path. `split` is matched as for `withdraw`. |
| `reload(splits, history)` | Leaves the path with just these splits, given in any order. It skips repeats, which take no room. |
| `trim(cutoff)` | Takes the earliest time that you still have prices for. It drops the splits at or before then that later prices don't need, and returns how many it dropped. It's never refused. |
| `adjust_quote(quote)`, `adjust_price(time, price)` | Adjusts a raw quote or price, or fails with `PriceOverflow`. |
| `adjust_bars(bars, edit out)` | Adjusts raw bars, in any order, into a buffer of the same size. It stops with `BarOverflow { index }` at the first that doesn't fit. |
| `factor_at(time)` | Returns the exact `Factor`, which has `numerator`, `denominator`, `compose`, `inverse` and `apply`. To adjust a volume, apply its inverse. |
| `splits()` | Returns a new list of the splits, oldest first, to save them or to build a path on another basis. |

`withdraw`, `correct` and `reload` return a `Span { first, last }` of the first and last times whose factor changed, or none if none did. It includes both ends, and some times between them may be unchanged.

Those three and `add` can fail with `Refused { split, reason, change }`, whose message gives the kind of change, the split and the reason. NOTES.md says which split a refusal names. These are the reasons:

| Reason | When it's given |
|-|-|
| `:invalid` | The split has no shares on one side, or is dated the least Int. |
| `:not_held` | The path has no split at that time to withdraw or correct. |
| `:duplicate` | The path already has that ratio at that time. Only `add` gives this. |
| `:conflict(other)` | The path has a different split at that time, or an earlier entry of a reload does. |
| `:full` | The path has no room for another split. |
| `:factor_overflow` | A factor would overflow under the splits that the change would leave. |
| `:history_overflow(bar)` | A bar of the history would overflow under those splits. |

## More examples
### Following a change
When a feed changes a split, the span says which bars to rebuild. Here a split is postponed by a week:

```stet
import market/splitadjust { Bar, PricePath, Split }

fn main() {
  // Ten years of daily bars, in order of time.
  raw = List.filled_by(3650, day => Bar { time: day, open: 600, high: 600, low: 600, close: 600 })
  announced = Split { effective: 3640, new_shares: 3, old_shares: 1 }
  var path = PricePath<16>(:latest), adjusted = copy raw
  path.add(announced, raw)
  path.adjust_bars(raw, edit adjusted)

  postponed = Split { ..announced, effective: 3647 }
  if path.correct(announced, postponed, raw) is some(span) {
    start = raw.partition_point(bar => bar.time < span.first)
    end = raw.partition_point(bar => bar.time <= span.last)
    path.adjust_bars(raw[start..end], edit adjusted[start..end])
    Console.print("{end - start} {adjusted[3646].close} {adjusted[3647].close}")  // 7 200 600
  }
}
```

### Trimming old splits
When you delete old prices, trim the splits that are older than those you still have. That frees their places, and their share of each factor's 64 bits, and leaves you nothing to rebuild:

```stet
import market/splitadjust { PricePath, Split }

fn main() {
  // A 3% stock dividend each year. The one in year 10 only fits after the trim.
  dividend = Split { effective: 10, new_shares: 103, old_shares: 100 }
  var path = PricePath<16>(:latest)
  for year in 1..=9 { path.add(Split { ..dividend, effective: year }, []) }

  // The oldest price that's still kept is from year 5.
  dropped = path.trim(5)
  unchanged = path.adjust_price(5, 100_00)
  path.add(dividend, [])
  Console.print("{dropped} {unchanged} {path.adjust_price(5, 100_00)}")  // 5 8885 8626
}
```

### Saving a path
To save a path, put its basis and its splits in a record of your own. To restore it, reload them. Reading fails if the text is damaged, while an invalid split is read, and the reload refuses it.

```stet
import json { Json }
import market/splitadjust { Basis, PricePath, Split }

data Saved is Json { basis: Basis, splits: List<Split> }

fn main() {
  var path = PricePath<16>(:as_of(25))
  path.add(Split { effective: 20, new_shares: 6, old_shares: 2 }, [])

  // {"basis":{"as_of":25},"splits":[{"effective":20,"new_shares":6,"old_shares":2}]}
  text = json.encode(Saved { basis: path.basis, splits: path.splits() })

  saved = json.decode<Saved>(text)
  var restored = PricePath<16>(saved.basis)
  _ = restored.reload(saved.splits, [])
  Console.print("{restored.splits()} {restored.adjust_price(12, 100)}")  // [6 for 2 at time 20] 33
}
```

Stet's binary format works too. Import `bytes { Bytes }`, write `Saved is Bytes`, and run `stet accept` before you release.

### Proving your own calls
Put claims on your own function, and `stet prove` checks them in your build and at your capacity:

```stet
import market/splitadjust { PricePath, Quote, Split }

fn on_quote(path: PricePath<20>, quote: Quote) -> Quote {
  claim never allocates
  claim never frees
  claim if succeeds { path.factor_at(quote.time).rounds_to(quote.bid, result.bid) }

  path.adjust_quote(quote)
}

fn main() {
  var path = PricePath<20>(:latest)
  path.add(Split { effective: 10, new_shares: 2, old_shares: 1 }, [])
  quote = on_quote(path, Quote { time: 9, bid: 301, ask: 304 })
  Console.print("{quote.bid} {quote.ask}")  // 151 152
}
```

Your program can also say `must not panic`, and make any of the calls. It then has to prove its own code, such as the slices in "Following a change", and that `out` is as long as `bars`.

## Warnings and limits
### Prices
- Keep your raw prices, and adjust from those after each change, so that nothing is rounded twice.
- Prices are signed, and round half away from zero, even to 0. Choose ticks that are fine enough for the smallest adjusted price.
- A bar mustn't span a split. The package can't tell whether one does, or whether your times are right.

### Changes
- **After any refusal but a `:duplicate`, stop using that instrument's prices until you've dealt with it.** A path doesn't remember a refusal, and goes on adjusting with the splits that it had, so prices can be out by the refused split's ratio.
- A change only protects the bars that you pass it as history.
- A factor's terms are unsigned 64-bit integers. That's room for nine 3% stock dividends on one side of the basis and not ten, or for fourteen 5% ones.
- A path has one split at each time, so give two real actions at one time as one ratio.
- A span with no start begins at the least Int, and one with no end stops at the greatest, so don't add to its ends.
- Every change but a trim builds a second copy of the path on the stack, so at a huge capacity, such as 400,000, it can run out and panic. At a million, a release refuses a function that holds a path, as too large for the stack.

### Trimming
- **After a trim, don't adjust a price from before the cutoff.** It's adjusted without the dropped splits, so it's out by their ratios. You get no error, since the path doesn't remember the cutoff.
- **A trimmed path's `splits()` is only good for its own basis, for `:latest`, and for `:as_of` a time at or after the cutoff.** On `:original` or an earlier `:as_of`, prices after the cutoff can be out by the dropped ratios too, again with no error. To build a path on one of those, keep the list from before the trim.
- A trimmed split is `:not_held`, and adding or reloading brings it back. So if your feed repeats old splits, leave out those that you've trimmed.
- A split after the basis is part of every later factor. So if the cutoff is after the basis, `trim` drops the splits up to the basis, and the next ones only as far as their ratios multiply to 1. It seldom frees anything on an `:original` path. This never arises on `:latest`.

### Saving
- Save the basis as well as the splits, since the same splits give other prices on another basis.
- Both formats keep all 64 bits of each number, but some other JSON readers round those above 2^53.

## Speed
A raw price from 0 up to a limit takes two multiplications and no division. The limit is about 2^62 divided by its factor's denominator, or by the factor itself if that's greater. **A price above the limit, or any negative price, takes a division, and is about 3 to 8 times slower.** The answer is just as exact.

Splits such as 3 for 1 leave the limit far above any real price, but each stock dividend cuts it. On `:latest`, it's 3,862,214 ticks behind six 3% dividends, 37,497 behind seven and 364 behind eight.

bench/main.stet measured these on one core of a shared 2.7 GHz Xeon, whose speed varied between runs:

| Work | Time | If every price takes a division |
|-|-|-|
| A quote, for one instrument | 3 to 6 ns | about 17 ns |
| A quote, for any of 10,000 instruments | 10 to 18 ns | |
| 30 years of daily bars (7,560) | 20 to 50 µs | about 220 µs |
| 10 years of minute bars (982,800) | 7 to 9 ms | about 30 ms |
| Withdrawing, correcting or reloading, with 6 splits | 0.3 to 0.5 µs | |
| The same, with those minute bars as the history | 7 to 10 ms | |
| Copying a path with 6 splits, and trimming it | 40 ns | |

A change adjusts each bar of the history to check it, so division slows that too.

A reload sorts its list by insertion, so one of many thousands of splits is much faster with the oldest first.

## What's proved
The compiler proves each of these for every input. proved.stet has the laws that span several calls, under the same headings.

### Factors
- Every factor is in lowest terms. Composing two gives their exact product, and fails only if no 64-bit ratio equals it.
- At every time, a path's factor is the exact product of the splits that `splits()` lists, on the path's basis.
- `splits()` lists every split that's held just as it was given, with the oldest first.
- Two paths of one capacity with the same basis and splits have the same factors and prices, however they came to hold them.

### Changes
- Adding puts in just that split. A withdrawal removes just the split that matches, and a correction puts its replacement there instead. A reload leaves the first entry at each time, and nothing else. The basis stays, and every bar of the history is in range afterward.
- A refused change changes nothing. The refusal has the kind of change, and the reason and the split that NOTES.md gives. An overflow is always one that the resulting splits would have. If there's no such reason, the change is accepted.
- Adding a second split at one time is always refused. A valid one is a `:duplicate` if its ratio is exactly that of the first, and otherwise a `:conflict` that names the first. No other change is refused as a `:duplicate`.
- The span runs from the first time whose factor changed to the last. No adjusted price outside it changes.
- Reloading the splits of a path with the same basis and capacity restores them. That's refused only if a bar of the history overflows on that path too.

### Trimming
- No factor or adjusted price changes from the cutoff on, on any basis.
- A trim drops splits from the oldest on, none of them after the cutoff, and returns how many. The other splits and the basis stay.
- On `:latest`, it drops every split at or before the cutoff. On another basis, it drops as many of the oldest as it can without changing the cutoff's factor, and any that it has to keep are after the basis.

### Saving
- A record of a basis and a list of splits reads back just as it was written, in JSON and in the binary format.

### Prices
- Each adjusted price of a quote or a bar is the nearest tick, with a half going away from zero. Adjusting fails just when that tick doesn't fit in 64 bits, and the failure has the price's time, or the index of the first such bar.
- A price that's already on the basis is unchanged. For `:latest` that's from the last split on, for `:original` it's before the first, and for `:as_of` it's between the same splits as that time.
- A split makes no jump in adjusted prices. If a raw price goes from 300 to 100 at a 3 for 1 split, both adjust to the same price, and likewise for any ratio.
- A path gives the same price as applying its splits one at a time, in any order in which no step has to round. So does composing a list of `Factor`s yourself, if nothing overflows on the way.
- A bid that was at or below its ask stays so, and a bar's open and close stay between its low and high.

### Running
- Adjusting, adding, withdrawing, correcting, reloading and trimming never allocate or free memory. The compiler checks that in this package's native build, and not for JavaScript.
- No call panics, given arguments of the right types and an `out` as long as `bars`. That size, and that a `Factor`'s terms aren't zero, are checked at run time where the caller hasn't proved them.
- Changing a path and adjusting always come to an end.

### Where the proofs stop
What's said above about a path is proved at capacities **0, 1, 2, 3, 4, 8, 16, 32, 64 and 128**. Any other capacity runs the same source, and the arithmetic underneath is proved for any number of splits. "Proving your own calls" shows how to have a call proved at yours.

The proofs assume that there's enough stack, and take the claims of Stet's standard library as given.

## What's only tested
- The words of the messages are only tested, as is how a `Factor` or a `Split` prints.
- So are the examples above, a split's form in JSON, and that bytes which an earlier version saved still read.
- So is the advice on which other bases a trimmed list is good for.
- That a program which imports the package can be released is tested with every call and `must not panic`, at capacities 0, 1, 5, 16 and 1,000.

The tests also compare factors, refusals, spans, trims and prices with a plain model in big integers, at capacities 4, 6 and 100.
