// Tests of `reload`.
import splitadjust { BarOverflow, Basis, PricePath, Reason, Span }
import ./support/checks { dividends, flat_bar, greatest, least, path_of, refusal_of, split }
import ./support/draws { DrawnSplit, addable }
import ./support/model { refused }

test "a reload leaves just its list's splits, and skips repeats" {
  var path = path_of<2>([split(2, 1, 10)])
  entries = [split(3, 1, 20), split(2, 1, 10), split(6, 2, 20)]
  expect path.reload(entries, []) == Span { first: least, last: 19 }
  expect path.splits() == [split(2, 1, 10), split(3, 1, 20)]
  expect path.reload(entries, []) is none

  expect refusal_of(path, :reload([split(5, 1, 10), split(3, 1, 10), split(0, 1, 5)]))
    == refused(:reload, split(3, 1, 10), :conflict(split(5, 1, 10)))
  expect refusal_of(path, :reload([split(2, 1, 30), split(2, 1, 20), split(2, 1, 10)]))
    == refused(:reload, split(2, 1, 10), :full)

  expect path.reload([], []) == Span { first: least, last: 19 }
  expect path.splits().is_empty() and path == PricePath<2>(:latest)
}

test "a reload's span may have unchanged times inside it" {
  var path = path_of<16>([split(2, 1, 10), split(3, 1, 30)])
  expect [11, 20, 32].map(time => path.adjust_price(time, 600)) == [200, 200, 600]
  expect path.reload([split(2, 1, 12), split(3, 1, 33)], []) == Span { first: 10, last: 32 }
  expect [11, 20, 32].map(time => path.adjust_price(time, 600)) == [100, 200, 200]
}

test "a reload's entry is checked before it needs room, and its list before any overflow" {
  (entry, reason) = each(
    (split(0, 0, 10), Reason.invalid),
    (split(2, 1, least), Reason.invalid),
    (split(3, 1, 10), Reason.conflict(split(1 << 40, 1, 10))),
    (split(1, 1, 30), Reason.full),
  )

  entries = [split(1 << 40, 1, 10), split(1 << 41, 2, 10), split(1 << 40, 1, 20), entry]
  expect refusal_of(PricePath<2>(:latest), :reload(entries)) == refused(:reload, entry, reason)
}

test "a reload's history only has to fit with all of its splits" {
  var path = PricePath<16>(:latest)
  entries = each([split(1, 4, 20), split(4, 1, 10)], [split(4, 1, 10), split(1, 4, 20)])
  expect path.reload(entries, [flat_bar(0, 1 << 62)]) == Span { first: 10, last: 19 }
}

test "a reload names the first split outward from the basis whose factor overflows" {
  expect refusal_of(PricePath<16>(:latest), :reload(dividends(11)))
    == refused(:reload, split(103, 100, 2), :factor_overflow)
  expect refusal_of(PricePath<16>(:original), :reload(dividends(11)))
    == refused(:reload, split(103, 100, 10), :factor_overflow)

  var path = PricePath<16>(:as_of(5))
  expect path.reload(dividends(11), []) == Span { first: least, last: greatest }
  expect refusal_of(PricePath<16>(:as_of(11)), :reload(dividends(22)))
    == refused(:reload, split(103, 100, 17), :full)

  // With one on each side it's the earlier in time, wherever that is in the list.
  entries = each(dividends(22), dividends(22).reversed())
  expect refusal_of(PricePath<32>(:as_of(11)), :reload(entries))
    == refused(:reload, split(103, 100, 2), :factor_overflow)
}

test "a reload names the first bar that overflows, and its nearest split toward the basis" {
  expect refusal_of(
    PricePath<16>(:latest),
    :reload([split(1, 2, 10), split(1, 2, 20), split(1, 2, 30)]),
    [flat_bar(35, 1 << 62), flat_bar(15, 1 << 62)],
  ) == refused(:reload, split(1, 2, 20), :history_overflow(BarOverflow { index: 1 }))

  // A bar at a split's own time is already past it.
  entries = [split(1, 2, 10), split(1, 2, 20), split(2, 1, 30), split(2, 1, 40)]
  (time, nearest) = each((9, 0), (10, 1), (19, 1), (30, 2), (39, 2), (40, 3))
  expect refusal_of(PricePath<4>(:as_of(20)), :reload(entries), [flat_bar(time, 1 << 62)])
    == refused(:reload, entries[nearest], :history_overflow(BarOverflow { index: 0 }))
}

test "reloading a path's own splits restores it" (
  basis: Basis,
  drawn: List<DrawnSplit>,
  others: List<DrawnSplit>,
) {
  path = path_of<6>(addable(drawn, basis), basis)
  var again = path_of<6>(addable(others, basis), basis)
  _ = again.reload(path.splits(), [])
  expect again == path
}
