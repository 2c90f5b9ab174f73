#!/bin/sh
# Adds the package to a new project, and runs README.md's example there. Then it proves a caller's
# own claims at a capacity that proved.stet doesn't list. An importer's proof is stricter than the
# package's own, so it can fail where `stet prove` passes here.
set -eu

package=$PWD
work=$(mktemp -d)
trap 'rm -rf "$work"' EXIT

stet new "$work/importer" tool empty
cd "$work/importer"
stet add "$package" market/splitadjust

sed -n '/^```stet$/,/^```$/p' "$package/README.md" | grep -v '^```' > src/main.stet
printed=$(stet run src/main.stet)
if [ "$printed" != "10033 10000 10002" ]; then
  echo "README.md's example printed: $printed"
  exit 1
fi

cat >> src/main.stet <<'STET'

pub fn record(edit path: PricePath<20>, split: Split) {
  claim if succeeds { path.splits().has(split) }
  claim if fails { identical(path, old path) }

  path.add(split, [])
}

pub fn trade(path: PricePath<20>, time: Int, price: Int) -> Int {
  claim fails == path.factor_at(time).overflows(price)
  claim if succeeds { path.factor_at(time).rounds_to(price, result) }

  path.adjust_price(time, price)
}
STET

stet prove
