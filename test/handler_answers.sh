#!/bin/sh
# Releases a market-data handler that must not panic, and checks its answers at three capacities.
# It has no claims of its own, so its release gets no help from them.
. test/support/project.sh

cat > "$work/handler" <<'STET'
must not panic

import market/splitadjust { Bar, PricePath, Quote, Span, Split }

fn show(changed: Span?) {
  Console.print(if changed is some(span) { "{span.first} to {span.last}" } else { "none" })
}

fn main() {
  history = [Bar { time: 10, open: 600, high: 660, low: 540, close: 630 }]
  first = Split { effective: 10, new_shares: 2, old_shares: 1 }
  second = Split { effective: 20, new_shares: 3, old_shares: 1 }
  postponed = Split { ..second, effective: 25 }
  third = Split { effective: 30, new_shares: 1, old_shares: 10 }

  var path = PricePath<CAPACITY>(:latest), adjusted = copy history
  path.add(first, history)
  path.add(second, history)
  show(path.correct(second, postponed, history))
  show(path.withdraw(first, history))
  show(path.reload([postponed, first, third], history))
  Console.print("trimmed {path.trim(10)}")

  quote = path.adjust_quote(Quote { time: 25, bid: 600, ask: 601 })
  Console.print("price {path.adjust_price(10, 600)}, quote {quote.bid} {quote.ask}")
  path.adjust_bars(history, edit adjusted)
  for bar in adjusted { Console.print("bar {bar.open} {bar.high} {bar.low} {bar.close}") }
}
STET

for capacity in 4 16 20; do
  sed "s/CAPACITY/$capacity/" "$work/handler" > src/main.stet
  expect_release "The handler with room for $capacity" '20 to 24
-9223372036854775808 to 9
-9223372036854775808 to 29
trimmed 1
price 2000, quote 6000 6010
bar 2000 2200 1800 2100'
done
