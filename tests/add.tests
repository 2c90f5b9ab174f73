// Tests of `add`, and of the `splits` that it leaves.
import splitadjust { BarOverflow, Basis, Factor, PricePath, Split }
import ./support/checks { expect_factor, flat_bar, path_of, refusal_of, split, try_add, two_splits }
import ./support/draws { Day, DrawnBar, DrawnSplit, addable }
import ./support/model { edges }

test "splits are listed as they were given, with the oldest first" {
  var path = PricePath<3>(:latest)
  expect path.splits().is_empty()
  for given in [split(6, 4, 20), split(5, 5, 30), split(10, 100, -10)] { path.add(given, []) }
  expect try_add(edit path, split(3, 2, 20)) == :duplicate
  expect path.splits() == [split(10, 100, -10), split(6, 4, 20), split(5, 5, 30)]
}

test "a repeated, conflicting or invalid split is refused" {
  var path = path_of<4>(two_splits)
  expect try_add(edit path, split(6, 2, 10)) == :duplicate
  expect try_add(edit path, split(2, 1, 10)) == :conflict(split(3, 1, 10))
  expect try_add(edit path, split(0, 1, 30)) == :invalid
  expect try_add(edit path, split(1, 0, 30)) == :invalid
  expect try_add(edit path, split(2, 1, Int.min_value())) == :invalid
}

test "a correction isn't taken for a repeat when only one word of the cross products differs" {
  (kept, correction) = each(
    // These give 2^65 and 2^64, which have the same low word.
    (split(1 << 32, 1 << 31, 10), split(1 << 33, 1 << 33, 10)),
    // These give 2^32 and 1, which have the same high word.
    (split(1 << 32, 1, 10), split(1, 1, 10)),
  )

  var path = PricePath<2>(:latest)
  path.add(kept, [])
  expect try_add(edit path, correction) == :conflict(kept)
}

test "a repeat is recognized when its cross products need more than 64 bits" {
  var path = PricePath<2>(:latest)
  path.add(split(3 << 40, 1 << 40, 10), [])
  expect try_add(edit path, split(3 << 62, 1 << 62, 10)) == :duplicate
}

test "a path holds as many splits as its capacity" {
  var path = path_of<4>(two_splits), empty = PricePath<0>(:latest)
  path.add(split(2, 1, Int.max_value()), [])
  path.add(split(2, 1, Int.min_value() + 1), [])
  expect try_add(edit path, split(2, 1, 30)) == :full
  expect try_add(edit path, split(3, 1, 10)) == :duplicate
  expect try_add(edit empty, split(2, 1, 30)) == :full
}

test "a split that would overflow a factor is refused, and later ones still work" {
  var path = PricePath<80>(each(Basis.original, Basis.latest))
  for time in 0..63 { path.add(split(2, 1, time), []) }
  expect try_add(edit path, split(2, 1, 63)) == :factor_overflow
  expect try_add(edit path, split(1, 2, 64)) is none
}

test "a run of small stock dividends overflows a factor" {
  (new_shares, old_shares, fitting) = each((u64(103), u64(100), 9), (u64(21), u64(20), 14))
  var path = PricePath<16>(each(Basis.original, Basis.latest))
  for year in 0..fitting { path.add(split(new_shares, old_shares, year), []) }
  expect try_add(edit path, split(new_shares, old_shares, fitting)) == :factor_overflow
}

test "a factor in the middle of the path can be the one that overflows" {
  var path = PricePath<4>(:latest)
  path.add(split(1, 1 << 40, 10), [])
  path.add(split(1 << 40, 1, 20), [])
  expect path.factor_at(0) == Factor.one()
  expect try_add(edit path, split(1 << 40, 1, 30)) == :factor_overflow
}

test "near the limit, the order in which splits are added can decide whether they fit" {
  newest_first = [split(1, 1 << 40, 30), split(1 << 40, 1, 20), split(1 << 40, 1, 10)]
  var path = PricePath<3>(:latest), again = PricePath<3>(:latest)
  for given in newest_first { path.add(given, []) }
  expect path.factor_at(0) == Factor(1, 1 << 40)

  // Without the reverse split, the other two need 80 bits.
  saved = path.splits()
  again.add(saved[0], [])
  expect try_add(edit again, saved[1]) == :factor_overflow
}

test "a split is refused if the history would no longer fit" {
  var path = PricePath<2>(:latest)
  history = [flat_bar(1, 1), flat_bar(2, 1 << 62)]
  expect try_add(edit path, split(1, 2, 3), history) == :history_overflow(BarOverflow { index: 1 })

  // The large bar is already in the new shares here.
  expect try_add(edit path, split(1, 2, 2), history) is none
}

test "a bar that overflows already blocks a split that doesn't affect it" {
  var path = PricePath<2>(:latest)
  path.add(split(1, 10, 20), [])
  expect try_add(edit path, split(2, 1, 5), [flat_bar(10, Int.max_value())])
    == :history_overflow(BarOverflow { index: 0 })
}

test "a split is accepted even if it rounds a price to 0 ticks" {
  var latest = PricePath<1>(:latest), original = PricePath<1>(:original)
  latest.add(split(480, 1, 10), [flat_bar(0, 2_00)])
  expect [2_00, 17_00, 21_50].map(price => latest.adjust_price(0, price)) == [0, 4, 4]

  // On the original basis, it's live prices that shrink.
  original.add(split(1, 480, 10), [flat_bar(10, 2_00)])
  expect original.adjust_price(10, 2_00) == 0
}

test "a split with several faults is refused for the first that Reason lists" {
  history = [flat_bar(1, 1), flat_bar(1, 1 << 20), flat_bar(1, 1 << 21)]
  var path = PricePath<2>(:latest)
  path.add(split(1, 1 << 40, 10), history)
  expect try_add(edit path, split(0, 1, 10), history) == :invalid
  expect try_add(edit path, split(1, 1 << 40, 10), history) == :duplicate
  expect try_add(edit path, split(1, 1 << 40, 20), history) == :factor_overflow
  expect try_add(edit path, split(1, 8, 20), history) == :history_overflow(BarOverflow { index: 1 })

  // A 1 for 1 split takes the last place.
  path.add(split(1, 1, 30), history)
  expect try_add(edit path, split(0, 1, 20), history) == :invalid
  expect try_add(edit path, split(1, 1 << 40, 30), history) == :conflict(split(1, 1, 30))
  expect try_add(edit path, split(1, 1 << 40, 20), history) == :full
}

test "a path can be rebuilt from its splits, by adding them outward from the basis" (
  then: Day,
  drawn: List<DrawnSplit>,
) {
  (basis, origin) = each(
    (Basis.original, Int.min_value()),
    (Basis.latest, Int.max_value()),
    (Basis.as_of(then), Int(then)),
  )

  path = path_of<6>(addable(drawn, basis), basis)
  var again = PricePath<6>(basis)
  for saved in path.splits().sorted_by(s => (i128(s.effective) - origin).abs()) {
    again.add(saved, [])
  }

  expect again == path
}

test "a path that's rebuilt outward can be refused for a history that it had accepted" {
  history = [flat_bar(0, 1 << 62)]
  var path = PricePath<2>(:latest), again = PricePath<2>(:latest)
  path.add(split(4, 1, 10), history)
  path.add(split(1, 4, 20), history)

  // The reverse split comes first now, with nothing yet to cancel it.
  expect try_add(edit again, split(1, 4, 20), history)
    == :history_overflow(BarOverflow { index: 0 })
  for saved in path.splits().reversed() { again.add(saved, []) }
  expect again == path
}

test "a path agrees with the model, in any order of splits" (
  basis: Basis,
  drawn: List<DrawnSplit>,
  drawn_bars: [DrawnBar; 2],
) {
  history = drawn_bars[..each(0, 2)].map(one => one.bar())
  var path = PricePath<6>(basis), accepted = List<Split>()
  for given in drawn.map(one => one.split()) {
    accepted = model.splits_after(:add(given), accepted, basis, 6, history) catch expected {
      expect refusal_of(path, :add(given), history) == expected
      continue
    }

    path.add(given, history)
  }

  expect path.splits() == accepted and path.basis == basis
  for time in edges(accepted) { expect_factor(path, accepted, time) }
}
