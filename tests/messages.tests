// Tests of how refusals and overflows print.
import splitadjust { BarOverflow, Change, PriceOverflow, Reason, Refused }
import ./support/checks { split }

// The matches have no `else`, so a new reason or change won't compile until its message is tested.
test "a refusal's message says which split it was, and why" {
  reason = each(
    Reason.invalid,
    Reason.not_held,
    Reason.duplicate,
    Reason.conflict(split(3, 2, 20)),
    Reason.full,
    Reason.factor_overflow,
    Reason.history_overflow(BarOverflow { index: 7 }),
  )

  why = match reason {
    :invalid => "it needs shares on both sides, and a time after the earliest"
    :not_held => "the path has no split at that time"
    :duplicate => "it has already been added"
    :conflict(_) => "it conflicts with 3 for 2 at time 20"
    :full => "the path's capacity is used up"
    :factor_overflow => "a composed factor would overflow 64 bits"
    :history_overflow(_) => "an adjusted price of bar 7 would overflow 64 bits"
  }

  refusal = Refused { split: split(1, 10, 20), reason }
  expect "{refusal}" == "refused the split of 1 for 10 at time 20: {why}"

  change = each(Change.all)
  what = match change {
    :add => "the split of"
    :withdraw => "the withdrawal of"
    :correct => "the correction because of"
    :reload => "the reload because of"
  }

  expect "{Refused { ..refusal, change }}" == "refused {what} 1 for 10 at time 20: {why}"
}

test "an overflow's message says which price it was" {
  expect "{PriceOverflow { time: 12 }}" == "an adjusted price at time 12 would overflow 64 bits"
  expect "{PriceOverflow { time: -5 }}" == "an adjusted price at time -5 would overflow 64 bits"
  expect "{BarOverflow { index: 3 }}" == "an adjusted price of bar 3 would overflow 64 bits"
}

test "a message has all 64 bits of a split's numbers" {
  expect "{split(u64.max_value(), 1 << 63, Int.min_value())}"
    == "18446744073709551615 for 9223372036854775808 at time -9223372036854775808"
}
