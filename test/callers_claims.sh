#!/bin/sh
# Proves a caller's own claims about each call, at a capacity that capacities.stet doesn't list, and
# releases them. An importer's proof is stricter than the package's own, so it can fail where
# `stet prove` passes here.
. test/support/project.sh

cat > src/main.stet <<'STET'
import market/splitadjust { Bar, PricePath, Quote, Split }

fn main() {
  raw = [Bar { time: 1, open: 298_00, high: 302_50, low: 297_10, close: 301_00 }]
  var path = PricePath<16>(:latest), adjusted = copy raw
  path.add(Split { effective: 5, new_shares: 3, old_shares: 1 }, raw)
  path.adjust_bars(raw, edit adjusted)
  quote = path.adjust_quote(Quote { time: 4, bid: 300_01, ask: 300_05 })
  Console.print("{adjusted[0].close} {quote.bid} {quote.ask}")
}

pub fn record(edit path: PricePath<20>, split: Split) {
  claim never allocates
  claim never frees
  claim if succeeds { path.splits().has(split) }
  claim if fails { identical(path, old path) }

  path.add(split, [])
}

pub fn cancel(edit path: PricePath<20>, split: Split, history: [Bar]) {
  claim never allocates
  claim never frees
  claim if succeeds { not path.splits().has(split) }
  claim if fails { identical(path, old path) }

  _ = path.withdraw(split, history)
}

pub fn restate(edit path: PricePath<20>, split: Split, replacement: Split, history: [Bar]) {
  claim never allocates
  claim never frees
  claim if succeeds { path.splits().has(replacement) }
  claim if fails { identical(path, old path) }

  _ = path.correct(split, replacement, history)
}

pub fn nightly(edit path: PricePath<20>, entries: [Split], history: [Bar]) {
  claim never allocates
  claim never frees
  claim if succeeds { every held in path.splits() { entries.has(held) } }
  claim if fails { identical(path, old path) }

  _ = path.reload(entries, history)
}

pub fn forget(edit path: PricePath<20>, cutoff: Int) {
  claim never allocates
  claim never frees
  claim path.factor_at(cutoff) == (old path).factor_at(cutoff)

  _ = path.trim(cutoff)
}

pub fn trade(path: PricePath<20>, time: Int, price: Int) -> Int {
  claim never allocates
  claim never frees
  claim fails == path.factor_at(time).overflows(price)
  claim if succeeds { path.factor_at(time).rounds_to(price, result) }

  path.adjust_price(time, price)
}

pub fn on_quote(path: PricePath<20>, quote: Quote) -> Quote {
  claim never allocates
  claim never frees

  path.adjust_quote(quote)
}

pub fn rebuild(path: PricePath<20>, bars: [Bar], edit out: [Bar]) {
  require out.size == bars.size
  claim never allocates
  claim never frees

  path.adjust_bars(bars, edit out)
}
STET

stet prove
expect_release "The program with a caller's claims" '10033 10000 10002'
