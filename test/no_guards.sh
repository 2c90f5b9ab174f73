#!/bin/sh
# Checks that no public call leaves a guard in an importer, at capacities that capacities.stet lists
# and at some that it doesn't. The program has claims of its own, must not panic, and is released.
. test/support/project.sh

cat > src/main.stet <<'STET'
must not panic

import market/splitadjust { Bar, Factor, PricePath, Quote, Split }

// Returns the adjusted close of each bar, after each kind of change.
fn use_path<capacity>(split: Split, cutoff: Int, bars: [Bar]) -> Text {
  var path = PricePath<capacity>.new(:latest), adjusted = copy bars
  change(edit path, split, cutoff, bars) catch refused { return "{refused.reason}" }
  path.adjust_bars(bars, edit adjusted)
  _ = path.adjust_price(cutoff, 600)
  _ = path.adjust_quote(Quote { time: cutoff, bid: 600, ask: 601 })
  _ = Factor.new(2, 3).compose(path.factor_at(cutoff))?.apply(600)
  _ = Factor.one().inverse()
  _ = path.splits()
  "{adjusted.map(bar => bar.close)}"
}

fn change<capacity>(edit path: PricePath<capacity>, split: Split, cutoff: Int, history: [Bar]) {
  claim never allocates
  claim never frees

  path.add(split, history)
  _ = path.correct(split, split, history)
  _ = path.withdraw(split, history)
  _ = path.reload([split], history)
  _ = path.trim(cutoff)
}

fn main() {
  split = Split { effective: 10, new_shares: 2, old_shares: 1 }
  bars = [Bar { time: 5, open: 600, high: 660, low: 540, close: 630 }]
  answers = [
    use_path<0>(split, 5, bars),
    use_path<1>(split, 5, bars),
    use_path<5>(split, 5, bars),
    use_path<16>(split, 5, bars),
    use_path<1000>(split, 5, bars),
  ]

  Console.print(answers.join(" "))
}
STET

# A method that's added to the package has to be called above.
for name in $(sed -nE 's/^pub (inline )?fn (PricePath|Factor)\.([a-z_]+).*/\3/p' "$package"/*.stet); do
  grep -q "\.$name(" src/main.stet || fail "The program never calls $name"
done

# The package's own proof may show that a guard never fails, but an importer can't count on that.
stet check -v > "$work/guards"
if grep '^deps/' "$work/guards"; then
  fail "The package leaves those guards in an importer"
fi

expect_release 'The program that makes every call' 'full [315] [315] [315] [315]'
