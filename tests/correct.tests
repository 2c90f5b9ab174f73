// Tests of `correct`.
import splitadjust { BarOverflow, Reason, Span }
import ./support/checks { flat_bar, greatest, least, path_of, refusal_of, split }
import ./support/model { refused }

test "a correction moves or restates a split on a full path" {
  var path = path_of<2>([split(2, 1, 10), split(3, 1, 20)])
  expect path.adjust_price(22, 600) == 600
  expect path.correct(split(3, 1, 20), split(3, 1, 27), []) == Span { first: 20, last: 26 }
  expect path.adjust_price(22, 600) == 200 and path.adjust_price(5, 600) == 100

  expect path.correct(split(3, 1, 27), split(6, 2, 27), []) is none
  expect path.splits() == [split(2, 1, 10), split(6, 2, 27)]

  // It may pass another split.
  expect path.correct(split(3, 1, 27), split(5, 1, 4), []) == Span { first: least, last: 26 }
  expect path == path_of<2>([split(5, 1, 4), split(2, 1, 10)])
}

test "a correction's refusal names the old split if that isn't held, and otherwise the replacement" {
  path = path_of<2>([split(2, 1, 10), split(6, 2, 27)])
  (given, reason) = each(
    (split(3, 1, 20), Reason.not_held),
    (split(0, 1, 27), Reason.invalid),
    (split(4, 1, 27), Reason.conflict(split(6, 2, 27))),
  )

  expect refusal_of(path, :correct(given, split(0, 1, 30))) == refused(:correct, given, reason)

  for (replacement, why) in [
    (split(0, 1, 10), Reason.invalid),
    (split(4, 2, 10), Reason.conflict(split(2, 1, 10))),
    (split(1 << 63, 1, 27), Reason.factor_overflow),
    (split(1, 4, 27), Reason.history_overflow(BarOverflow { index: 0 })),
  ] {
    expect refusal_of(path, :correct(split(6, 2, 27), replacement), [flat_bar(0, 1 << 62)])
      == refused(:correct, replacement, why)
  }
}

test "a correction can take a split across the basis" {
  var path = path_of<16>([split(2, 1, 20)], :as_of(25))
  expect [19, 25, 30].map(time => path.adjust_price(time, 101)) == [51, 101, 101]
  expect path.correct(split(2, 1, 20), split(2, 1, 30), []) == Span { first: least, last: greatest }
  expect [19, 25, 30].map(time => path.adjust_price(time, 101)) == [101, 101, 202]
  expect path.withdraw(split(2, 1, 30), []) == Span { first: 30, last: greatest }
}

test "a correction is accepted where withdrawing the old split first would overflow" {
  var path = path_of<16>([split(1 << 40, 1, 10), split(1, 1 << 40, 20), split(1 << 40, 1, 30)])
  expect path.correct(split(1, 1 << 40, 20), split(1, 1 << 40, 25), [])
    == Span { first: 20, last: 24 }
}
