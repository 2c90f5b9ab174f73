#!/bin/sh
# Releases README.md's examples as they're shown, and then tries them with some edits. A release
# rejects guards that an ordinary build keeps, so it can fail where a build would pass.
. test/support/project.sh

# Makes README.md's nth example the program, after any sed edit.
use_example() {
  awk -v n="$1" '/^```/ { inside = /stet/ && ++seen == n; next } inside' "$package/README.md" |
    sed "${2:-}" > src/main.stet
}

# Builds the nth example after a sed edit, and checks its exit code, its output and the reason that
# it logs.
expect_edited() {
  use_example "$1" "$2"
  stet build --dev -o "$work/main" > /dev/null
  code=0
  printed=$("$work/main" 2> "$work/log") || code=$?
  logged=$(head -n 1 "$work/log" | sed 's/.*: //; s/"$//')
  [ "$code|$printed|$logged" = "$3|$4|$5" ] ||
    fail "After '$2', example $1 exited with $code, printed '$printed' and logged '$logged'"
}

# These make edits. One runs a statement before the example's split, and one changes its ratio.
earlier() { echo "s/^  var path = .*/&; $1/"; }
ratio() { echo "s/new_shares: 3, old_shares: 1/new_shares: $1, old_shares: $2/"; }
no_panics='1i\
must not panic'

use_example 1
expect_release 'Example 1' '10033 10000 10002'
use_example 1 "$no_panics"
expect_release "Example 1, under 'must not panic'," '10033 10000 10002'

# Callers copy the example, so it has to give prices just when the path has its split. That's so
# after a repeat, and after no other refusal. There's a case here for each Reason that `add` gives.
expect_edited 1 "$(earlier 'path.add(Split { effective: 5, new_shares: 6, old_shares: 2 }, raw)')" \
  0 '10033 10000 10002' 'it has already been added'
expect_edited 1 "$(ratio 0 1)" 1 '' 'it needs shares on both sides, and a time after the earliest'
expect_edited 1 "$(earlier 'path.add(Split { effective: 5, new_shares: 1, old_shares: 100 }, raw)')" \
  1 '' 'it conflicts with 1 for 100 at time 5'
expect_edited 1 's/PricePath<16>/PricePath<0>/' 1 '' "the path's capacity is used up"
expect_edited 1 "$(earlier 'path.add(Split { effective: 9, new_shares: 1 << 63, old_shares: 1 }, raw)')" \
  1 '' 'a composed factor would overflow 64 bits'
expect_edited 1 "$(ratio 1 '1 << 62')" 1 '' 'an adjusted price of bar 0 would overflow 64 bits'

# The postponement rebuilds a week, and so does bringing the split forward. A refusal stops it.
use_example 2
expect_release 'Example 2' '7 200 600'
expect_edited 2 's/effective: 3647/effective: 3633/' 0 '7 600 600' ''
expect_edited 2 's/correct(announced,/correct(postponed,/' 1 '' 'the path has no split at that time'

# The trim makes room for the tenth dividend. With nothing trimmed, that's refused.
use_example 3
expect_release 'Example 3' '5 8885 8626'
use_example 3 "$no_panics"
expect_release "Example 3, under 'must not panic'," '5 8885 8626'
expect_edited 3 's/trim(5)/trim(0)/' 1 '' 'a composed factor would overflow 64 bits'

use_example 4
expect_release 'Example 4' '[6 for 2 at time 20] 33'

# A release proves this one's claims.
use_example 5
expect_release 'Example 5' '151 152'
