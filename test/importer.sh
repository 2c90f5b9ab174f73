#!/bin/sh
# Adds the package to a new project, and runs README.md's examples there. Then it proves a caller's
# own claims at a capacity that proved.stet doesn't list, and releases them. An importer's proof is
# stricter than the package's own, so it can fail where `stet prove` passes here.
. test/support/project.sh

# Takes README.md's nth example as the one to run.
use_example() { readme_example "$1" > "$work/example"; }

# Runs the example after a sed edit, and checks its exit code, its output and the reason that it logs.
expect_example() {
  sed "$1" "$work/example" > src/main.stet
  stet build --dev -o "$work/main" > /dev/null
  code=0
  printed=$("$work/main" 2> "$work/log") || code=$?
  logged=$(head -n 1 "$work/log" | sed 's/.*: //; s/"$//')
  if [ "$code|$printed|$logged" != "$2|$3|$4" ]; then
    echo "After '$1', README.md's example exited with $code, printed '$printed' and logged '$logged'"
    failed=1
  fi
}

# These make an edit that runs a statement before the example's split, or changes that split's ratio.
earlier() { echo "s/^  var path = .*/&; $1/"; }
ratio() { echo "s/new_shares: 3, old_shares: 1/new_shares: $1, old_shares: $2/"; }

# The postponement rebuilds a week, and so does bringing the split forward. A refusal stops it.
use_example 2
expect_example '' 0 '7 200 600' ''
expect_example 's/effective: 3647/effective: 3633/' 0 '7 600 600' ''
expect_example 's/correct(announced,/correct(postponed,/' 1 '' 'the path has no split at that time'

# The trim makes room for the tenth dividend. With nothing trimmed, that's refused.
use_example 3
expect_example '' 0 '5 8885 8626' ''
expect_example 's/trim(5)/trim(0)/' 1 '' 'a composed factor would overflow 64 bits'

use_example 1
expect_example '' 0 '10033 10000 10002' ''

# Callers copy the example, so it has to give prices just when the path has its split. That's so
# after a repeat, and after no other refusal. There's a case here for each Reason that `add` gives.
expect_example "$(earlier 'path.add(Split { effective: 5, new_shares: 6, old_shares: 2 }, raw)')" \
  0 '10033 10000 10002' 'it has already been added'
expect_example "$(ratio 0 1)" 1 '' 'it needs shares on both sides, and a time after the earliest'
expect_example "$(earlier 'path.add(Split { effective: 5, new_shares: 1, old_shares: 100 }, raw)')" \
  1 '' 'it conflicts with 1 for 100 at time 5'
expect_example 's/PricePath<16>/PricePath<0>/' 1 '' "the path's capacity is used up"
expect_example "$(earlier 'path.add(Split { effective: 9, new_shares: 1 << 63, old_shares: 1 }, raw)')" \
  1 '' 'a composed factor would overflow 64 bits'
expect_example "$(ratio 1 '1 << 62')" 1 '' 'an adjusted price of bar 0 would overflow 64 bits'

[ "$failed" = 0 ]

cp "$work/example" src/main.stet
cat >> src/main.stet <<'STET'

pub fn record(edit path: PricePath<20>, split: Split) {
  claim never allocates
  claim never frees
  claim if succeeds { path.splits().has(split) }
  claim if fails { identical(path, old path) }

  path.add(split, [])
}

pub fn cancel(edit path: PricePath<20>, split: Split, history: [Bar]) {
  claim never allocates
  claim never frees
  claim if succeeds { not path.splits().has(split) }
  claim if fails { identical(path, old path) }

  _ = path.withdraw(split, history)
}

pub fn restate(edit path: PricePath<20>, split: Split, replacement: Split, history: [Bar]) {
  claim never allocates
  claim never frees
  claim if succeeds { path.splits().has(replacement) }
  claim if fails { identical(path, old path) }

  _ = path.correct(split, replacement, history)
}

pub fn nightly(edit path: PricePath<20>, entries: [Split], history: [Bar]) {
  claim never allocates
  claim never frees
  claim if succeeds { every held in path.splits() { entries.has(held) } }
  claim if fails { identical(path, old path) }

  _ = path.reload(entries, history)
}

pub fn forget(edit path: PricePath<20>, cutoff: Int) {
  claim never allocates
  claim never frees
  claim path.factor_at(cutoff) == (old path).factor_at(cutoff)

  _ = path.trim(cutoff)
}

pub fn trade(path: PricePath<20>, time: Int, price: Int) -> Int {
  claim never allocates
  claim never frees
  claim fails == path.factor_at(time).overflows(price)
  claim if succeeds { path.factor_at(time).rounds_to(price, result) }

  path.adjust_price(time, price)
}

pub fn on_quote(path: PricePath<20>, quote: Quote) -> Quote {
  claim never allocates
  claim never frees

  path.adjust_quote(quote)
}

pub fn rebuild(path: PricePath<20>, bars: [Bar], edit out: [Bar]) {
  require out.size == bars.size
  claim never allocates
  claim never frees

  path.adjust_bars(bars, edit out)
}
STET

stet prove
expect_release "The example with a caller's claims" '10033 10000 10002'

[ "$failed" = 0 ]
