#!/bin/sh
# Releases a program that saves a path in a record of its own and restores it, in both formats.
. test/support/project.sh

cat > src/main.stet <<'STET'
must not panic

import bytes { Bytes }
import json { Json }
import market/splitadjust { Basis, PricePath, Split }

data Saved is Json, Bytes { basis: Basis, splits: List<Split> }

fn restore(read_back: Saved?) {
  saved = read_back else return Console.print("unreadable")
  var path = PricePath<16>(saved.basis)
  _ = path.reload(saved.splits, [])
  Console.print("{path.splits()} {[5, 12, 25, 30].map(time => path.adjust_price(time, 100))}")
}

fn main() {
  var path = PricePath<16>(:as_of(25))
  path.add(Split { effective: 10, new_shares: 2, old_shares: 1 }, [])
  path.add(Split { effective: 20, new_shares: 6, old_shares: 2 }, [])
  path.add(Split { effective: 30, new_shares: 1, old_shares: 10 }, [])

  saved = Saved { basis: path.basis, splits: path.splits() }
  restore(json.try_decode<Saved>(json.encode(saved)))
  restore(bytes.try_decode<Saved>(bytes.encode(saved)))
}
STET

# Any program that has a binary type of its own has to record it before a release.
stet accept

restored='[2 for 1 at time 10, 6 for 2 at time 20, 1 for 10 at time 30] [17, 33, 100, 10]'
expect_release 'The program that saves a path' "$restored
$restored"
