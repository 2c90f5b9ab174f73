// Tests of `withdraw`.
import splitadjust { BarOverflow, Basis, PricePath, Reason, Span }
import ./support/checks { flat_bar, greatest, least, path_of, refusal_of, split, try_add }
import ./support/model { refused }

test "a withdrawal matches by time and ratio, and frees a place" {
  var path = path_of<2>([split(2, 1, 10), split(3, 1, 20)])
  expect path.adjust_price(5, 600) == 100
  expect path.withdraw(split(6, 2, 20), []) == Span { first: least, last: 19 }
  expect path.adjust_price(5, 600) == 300
  expect path == path_of<2>([split(2, 1, 10)])

  for (given, reason) in [
    (split(6, 2, 20), Reason.not_held),
    (split(3, 1, 10), Reason.conflict(split(2, 1, 10))),
    (split(0, 0, 10), Reason.invalid),
    (split(1, 1, least), Reason.invalid),
  ] {
    expect refusal_of(path, :withdraw(given)) == refused(:withdraw, given, reason)
  }

  expect try_add(edit path, split(5, 1, 40)) is none
}

test "a withdrawal is refused if the other splits overflow a factor without it" {
  path = path_of<16>([split(1 << 40, 1, 10), split(1, 1 << 40, 20), split(1 << 40, 1, 30)])

  // The refusal has the split as the caller wrote it.
  given = each(split(1, 1 << 40, 20), split(2, 1 << 41, 20))
  expect refusal_of(path, :withdraw(given)) == refused(:withdraw, given, :factor_overflow)
}

test "a withdrawal is refused if the history overflows without it" {
  var path = path_of<16>([split(4, 1, 10), split(1, 4, 20)])
  expect refusal_of(path, :withdraw(split(4, 1, 10)), [flat_bar(0, 1 << 62)])
    == refused(:withdraw, split(4, 1, 10), :history_overflow(BarOverflow { index: 0 }))
  expect path.withdraw(split(4, 1, 10), []) == Span { first: least, last: 9 }
}

test "a bar that overflows already blocks only a withdrawal that leaves it overflowing" {
  history = [flat_bar(10, Int.max_value())]
  path = path_of<2>([split(2, 1, 5), split(1, 10, 20)])
  expect refusal_of(path, :withdraw(split(2, 1, 5)), history)
    == refused(:withdraw, split(2, 1, 5), :history_overflow(BarOverflow { index: 0 }))
  expect refusal_of(path, :withdraw(split(1, 10, 20)), history) is none
}

test "a withdrawal's span is the side of the split that's away from the basis" {
  (basis, effective, first, last) = each(
    (Basis.latest, least + 1, least, least),
    (Basis.latest, greatest, least, greatest - 1),
    (Basis.original, least + 1, least + 1, greatest),
    (Basis.original, greatest, greatest, greatest),
    (Basis.as_of(10), 10, least, 9),
    (Basis.as_of(9), 10, 10, greatest),
  )

  var path = path_of<2>([split(2, 1, effective), split(5, 5, 0)], basis)
  expect path.withdraw(split(2, 1, effective), []) == Span { first, last }
  expect path.withdraw(split(1, 1, 0), []) is none
  expect path == PricePath<2>(basis)
}
