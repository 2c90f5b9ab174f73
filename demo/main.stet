// Follows one stock through a split and a reverse split. Times are dates, and ticks are cents.
import splitadjust { Bar, PricePath, Quote, Span, Split }

const raw_bars = [
  Bar { time: 2026_03_05, open: 298_00, high: 302_50, low: 297_10, close: 301_00 },
  Bar { time: 2026_03_06, open: 100_40, high: 101_00, low: 99_20, close: 99_50 },
  Bar { time: 2026_03_09, open: 996_00, high: 1004_00, low: 990_00, close: 1001_00 },
]

fn main() {
  // Room for 16 splits, with every price in the shares that there are after the last one.
  var path = PricePath<16>(:latest)
  path.add(Split { effective: 2026_03_06, new_shares: 3, old_shares: 1 }, raw_bars)
  path.add(Split { effective: 2026_03_09, new_shares: 1, old_shares: 10 }, raw_bars)

  // A batch job rebuilds the history into a buffer of its own.
  var adjusted = raw_bars
  path.adjust_bars(raw_bars, edit adjusted)
  for i, bar in raw_bars {
    Console.print(
      "{bar.time}: close {bar.close} x {path.factor_at(bar.time)} = {adjusted[i].close}"
    )
  }

  // A split has been announced, so a handler puts today's prices in the new shares too.
  announced = Split { effective: 2026_04_01, new_shares: 2, old_shares: 1 }
  path.add(announced, raw_bars)
  quote = path.adjust_quote(Quote { time: 2026_03_10, bid: 1000_01, ask: 1000_05 })
  trade = path.adjust_price(2026_03_10, 1000_04)
  Console.print("live: bid {quote.bid}, ask {quote.ask}, trade {trade}")

  // The feed sends a ratio that would take the history out of range.
  absurd = Split { effective: 2026_05_01, new_shares: 1, old_shares: 1_000_000_000_000_000 }
  path.add(absurd, raw_bars) catch refused { Console.print("{refused}") }

  // The announced split is postponed and then canceled, and that night's list agrees.
  postponed = Split { ..announced, effective: 2026_04_08 }
  report("postponed", path.correct(announced, postponed, raw_bars))
  report("canceled", path.withdraw(postponed, raw_bars))
  nightly = [
    Split { effective: 2026_03_09, new_shares: 1, old_shares: 10 },
    Split { effective: 2026_03_06, new_shares: 3, old_shares: 1 },
  ]

  report("reloaded", path.reload(nightly, raw_bars))

  // Once the first bar has been deleted, the 3 for 1 split has no price left to adjust.
  oldest = raw_bars[1]
  dropped = path.trim(oldest.time)
  Console.print("trimmed {dropped}: close {path.adjust_price(oldest.time, oldest.close)}")
}

fn report(change: Str, changed: Span?) {
  if changed is some(span) {
    first = if span.first == Int.min_value() { "the start" } else { "{span.first}" }
    Console.print("{change}: rebuild from {first} to {span.last}")
  } else {
    Console.print("{change}: nothing to rebuild")
  }
}
