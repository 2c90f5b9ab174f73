// The law says nothing when its function returns none, so these check that it has real cases.
expect in_turn_and_composed([Factor(1, 3), Factor(10, 1), Factor(2, 5)], 300) == (400, some(400))
expect in_turn_and_composed([Factor(1, 3), Factor(10, 1)], 100) is none

test "a price that moves by a split's ratio is flat, even where it has to be rounded" {
  var path = PricePath<2>(:latest)
  path.add(Split { effective: 10, new_shares: 3, old_shares: 2 }, [])
  path.add(Split { effective: 20, new_shares: 7, old_shares: 1 }, [])
  expect adjusted(path, 9, 150) == 14 and adjusted(path, 10, 100) == 14
}

test "the laws about quotes have cases that succeed" {
  var path = PricePath<2>(:latest)
  path.add(Split { effective: 10, new_shares: 3, old_shares: 1 }, [])

  // Rounding may close a spread, but doesn't cross it.
  raw = Quote { time: 9, bid: 299, ask: 301 }
  expect quote_stays_sane(path, raw) == Quote { time: 9, bid: 100, ask: 100 }
  expect trade_matches_quote(path, raw)
}
