import bytes { Bytes }
import codec
import json { Json }
import ./model { Request, edges, refused }

fn split(new_shares: u64, old_shares: u64, effective: Time) -> Split {
  Split { effective, new_shares, old_shares }
}

// A 3 for 1 split at time 10, and a 1 for 10 reverse split at time 20.
const two_splits = [split(3, 1, 10), split(1, 10, 20)]

fn factors_around_splits(basis: Basis) -> Text {
  path = path_of<4>(two_splits, basis)
  [9, 10, 19, 20].map(time => "{path.factor_at(time)}").join(" ")
}

expect factors_around_splits(:latest) == "10/3 10/1 10/1 1/1"
expect factors_around_splits(:original) == "1/1 3/1 3/1 3/10"
expect factors_around_splits(:as_of(10)) == "1/3 1/1 1/1 1/10"

// Adds a split, or returns why it's refused, after checking that the refusal names it.
fn try_add<capacity>(edit path: PricePath<capacity>, given: Split, history: [Bar] = []) -> Reason? {
  if refusal_of(path, :add(given), history) is some(refusal) {
    expect refusal.split == given and refusal.change == :add
    return refusal.reason
  }

  path.add(given, history)
  none
}

test "a split that would overflow a factor is refused, and later ones still work" {
  var path = PricePath<80>(each(Basis.original, Basis.latest))
  for time in 0..63 { path.add(split(2, 1, time), []) }
  expect try_add(edit path, split(2, 1, 63)) == :factor_overflow
  expect try_add(edit path, split(1, 2, 64)) is none
}

test "a run of small stock dividends overflows a factor" {
  (new_shares, old_shares, fitting) = each((u64(103), u64(100), 9), (u64(21), u64(20), 14))
  var path = PricePath<16>(each(Basis.original, Basis.latest))
  for year in 0..fitting { path.add(split(new_shares, old_shares, year), []) }
  expect try_add(edit path, split(new_shares, old_shares, fitting)) == :factor_overflow
}

test "a factor in the middle of the path can be the one that overflows" {
  var path = PricePath<4>(:latest)
  path.add(split(1, 1 << 40, 10), [])
  path.add(split(1 << 40, 1, 20), [])
  expect path.factor_at(0) == Factor.one()
  expect try_add(edit path, split(1 << 40, 1, 30)) == :factor_overflow
}

test "near the limit, the order in which splits are added can decide whether they fit" {
  newest_first = [split(1, 1 << 40, 30), split(1 << 40, 1, 20), split(1 << 40, 1, 10)]
  var path = PricePath<3>(:latest), again = PricePath<3>(:latest)
  for given in newest_first { path.add(given, []) }
  expect path.factor_at(0) == Factor(1, 1 << 40)

  // Without the reverse split, the other two need 80 bits.
  saved = path.splits()
  again.add(saved[0], [])
  expect try_add(edit again, saved[1]) == :factor_overflow
}

test "a repeated, conflicting or invalid split is refused" {
  var path = path_of<4>(two_splits)
  expect try_add(edit path, split(6, 2, 10)) == :duplicate
  expect try_add(edit path, split(2, 1, 10)) == :conflict(split(3, 1, 10))
  expect try_add(edit path, split(0, 1, 30)) == :invalid
  expect try_add(edit path, split(1, 0, 30)) == :invalid
  expect try_add(edit path, split(2, 1, Int.min_value())) == :invalid
}

test "a correction isn't taken for a repeat when only one word of the cross products differs" {
  (kept, correction) = each(
    // These give 2^65 and 2^64, which have the same low word.
    (split(1 << 32, 1 << 31, 10), split(1 << 33, 1 << 33, 10)),
    // These give 2^32 and 1, which have the same high word.
    (split(1 << 32, 1, 10), split(1, 1, 10)),
  )

  var path = PricePath<2>(:latest)
  path.add(kept, [])
  expect try_add(edit path, correction) == :conflict(kept)
}

test "a repeat is recognized when its cross products need more than 64 bits" {
  var path = PricePath<2>(:latest)
  path.add(split(3 << 40, 1 << 40, 10), [])
  expect try_add(edit path, split(3 << 62, 1 << 62, 10)) == :duplicate
}

test "a path holds as many splits as its capacity" {
  var path = path_of<4>(two_splits), empty = PricePath<0>(:latest)
  path.add(split(2, 1, Int.max_value()), [])
  path.add(split(2, 1, Int.min_value() + 1), [])
  expect try_add(edit path, split(2, 1, 30)) == :full
  expect try_add(edit path, split(3, 1, 10)) == :duplicate
  expect try_add(edit empty, split(2, 1, 30)) == :full
}

test "a split with several faults is refused for the first that Reason lists" {
  history = [flat_bar(1, 1), flat_bar(1, 1 << 20), flat_bar(1, 1 << 21)]
  var path = PricePath<2>(:latest)
  path.add(split(1, 1 << 40, 10), history)
  expect try_add(edit path, split(0, 1, 10), history) == :invalid
  expect try_add(edit path, split(1, 1 << 40, 10), history) == :duplicate
  expect try_add(edit path, split(1, 1 << 40, 20), history) == :factor_overflow
  expect try_add(edit path, split(1, 8, 20), history) == :history_overflow(BarOverflow { index: 1 })

  // A 1 for 1 split takes the last place.
  path.add(split(1, 1, 30), history)
  expect try_add(edit path, split(0, 1, 20), history) == :invalid
  expect try_add(edit path, split(1, 1 << 40, 30), history) == :conflict(split(1, 1, 30))
  expect try_add(edit path, split(1, 1 << 40, 20), history) == :full
}

test "splits are listed as they were given, with the oldest first" {
  var path = PricePath<3>(:latest)
  expect path.splits().is_empty()
  for given in [split(6, 4, 20), split(5, 5, 30), split(10, 100, -10)] { path.add(given, []) }
  expect try_add(edit path, split(3, 2, 20)) == :duplicate
  expect path.splits() == [split(10, 100, -10), split(6, 4, 20), split(5, 5, 30)]
}

// The matches have no `else`, so a new reason or change won't compile until its message is tested.
test "a refusal's message says which split it was, and why" {
  reason = each(
    Reason.invalid,
    Reason.not_held,
    Reason.duplicate,
    Reason.conflict(split(3, 2, 20)),
    Reason.full,
    Reason.factor_overflow,
    Reason.history_overflow(BarOverflow { index: 7 }),
  )

  why = match reason {
    :invalid => "it needs shares on both sides, and a time after the earliest"
    :not_held => "the path has no split at that time"
    :duplicate => "it has already been added"
    :conflict(_) => "it conflicts with 3 for 2 at time 20"
    :full => "the path's capacity is used up"
    :factor_overflow => "a composed factor would overflow 64 bits"
    :history_overflow(_) => "an adjusted price of bar 7 would overflow 64 bits"
  }

  refusal = Refused { split: split(1, 10, 20), reason }
  expect "{refusal}" == "refused the split of 1 for 10 at time 20: {why}"

  change = each(Change.all)
  what = match change {
    :add => "the split of"
    :withdraw => "the withdrawal of"
    :correct => "the correction because of"
    :reload => "the reload because of"
  }

  expect "{Refused { ..refusal, change }}" == "refused {what} 1 for 10 at time 20: {why}"
}

test "an overflow's message says which price it was" {
  expect "{PriceOverflow { time: 12 }}" == "an adjusted price at time 12 would overflow 64 bits"
  expect "{PriceOverflow { time: -5 }}" == "an adjusted price at time -5 would overflow 64 bits"
  expect "{BarOverflow { index: 3 }}" == "an adjusted price of bar 3 would overflow 64 bits"
}

test "a message has all 64 bits of a split's numbers" {
  expect "{split(u64.max_value(), 1 << 63, Int.min_value())}"
    == "18446744073709551615 for 9223372036854775808 at time -9223372036854775808"
}

// With few times, splits often meet each other and the basis.
type Day = Int where 0 <= it <= 8
type SmallShares = u64 where 1 <= it <= 12
type Shift = Int where 0 <= it <= 4

type DrawnSplit =
  | small(SmallShares, SmallShares, Day)  // These often have matching ratios.
  | power(Shift, Shift, Day)  // Powers of two cancel each other, and a few of them overflow.
  | large(u64, u64, Day)
  | wild(Split)

type DrawnSplits = List<DrawnSplit> where it.size <= 7

// Six small splits can't overflow a factor, on any basis.
type SmallSplit = DrawnSplit where it is :small(_, _, _)
type SmallSplits = List<SmallSplit> where it.size <= 6

fn DrawnSplit.split(self) -> Split {
  match self {
    :small(new_shares, old_shares, day) => split(new_shares, old_shares, day)
    :power(up, down, day) => split(u64(1) << (up * 13), u64(1) << (down * 13), day)
    :large(new_shares, old_shares, day) => split(new_shares, old_shares, day)
    :wild(given) => given
  }
}

// Checks a path's factor at this time against the one that the model gives for these splits.
fn expect_factor<capacity>(path: PricePath<capacity>, splits: [Split], time: Time) {
  factor = path.factor_at(time)
  expect model.factor_at(splits, path.basis, time).lowest_terms()
    == (u64(factor.numerator), u64(factor.denominator))
}

test "a path agrees with the model, in any order of splits" (
  basis: Basis,
  drawn: List<DrawnSplit>,
  drawn_bars: [DrawnBar; 2],
) {
  history = drawn_bars[..each(0, 2)].map(one => one.bar())
  var path = PricePath<6>(basis), accepted = List<Split>()
  for given in drawn.map(one => one.split()) {
    accepted = model.splits_after(:add(given), accepted, basis, 6, history) catch expected {
      expect refusal_of(path, :add(given), history) == expected
      continue
    }

    path.add(given, history)
  }

  expect path.splits() == accepted and path.basis == basis
  for time in edges(accepted) { expect_factor(path, accepted, time) }
}

test "a quote is adjusted for a split from the moment that it's effective" {
  path = path_of<4>(two_splits, :original)
  expect path.adjust_quote(Quote { time: 9, bid: 299, ask: 301 })
    == Quote { time: 9, bid: 299, ask: 301 }
  expect path.adjust_quote(Quote { time: 10, bid: 99, ask: 101 })
    == Quote { time: 10, bid: 297, ask: 303 }
}

test "a price is rounded once, and not at each split" {
  // Rounding 100 / 3 first would give 330.
  expect path_of<4>(two_splits).adjust_price(0, 100) == 333
}

test "a split is accepted even if it rounds a price to 0 ticks" {
  var latest = PricePath<1>(:latest), original = PricePath<1>(:original)
  latest.add(split(480, 1, 10), [flat_bar(0, 2_00)])
  expect [2_00, 17_00, 21_50].map(price => latest.adjust_price(0, price)) == [0, 4, 4]

  // On the original basis, it's live prices that shrink.
  original.add(split(1, 480, 10), [flat_bar(10, 2_00)])
  expect original.adjust_price(10, 2_00) == 0
}

test "a path gives the price of each split in turn, when no step has to round" (
  basis: Basis,
  drawn: SmallSplits,
  time: Day,
  lots: i16,
) {
  held = addable(drawn, basis)
  path = path_of<6>(held, basis)
  steps = held.map(one => path_of<1>([one], basis))

  // The raw price is a multiple of each step's denominator, so that no step has to round.
  var raw = Int(lots)
  for step in steps { raw *= Int(step.factor_at(time).denominator) }

  var in_turn = raw
  for step in steps { in_turn = step.adjust_price(time, in_turn) }
  expect path.adjust_price(time, raw) == in_turn
  expect path.adjust_quote(Quote { time, bid: raw, ask: raw })
    == Quote { time, bid: in_turn, ask: in_turn }

  var out = [flat_bar(0, 0)]
  path.adjust_bars([flat_bar(time, raw)], edit out)
  expect out == [flat_bar(time, in_turn)]
}

test "a price is adjusted even if one split alone would take it out of range" {
  var path = PricePath<2>(:latest)
  path.add(split(1, 4, 10), [])
  path.add(split(4, 1, 20), [])
  expect path.adjust_price(0, Int.max_value()) == Int.max_value()
}

test "a quote fails if either side would overflow" {
  path = path_of<4>(two_splits, :original)
  expect path.adjust_quote(Quote { time: 10, bid: 1, ask: 1 << 62 }) fails PriceOverflow {
    time: 10,
  }

  expect path.adjust_quote(Quote { time: 11, bid: -(1 << 62), ask: 1 }) fails PriceOverflow {
    time: 11,
  }

  expect path.adjust_price(12, 1 << 62) fails PriceOverflow { time: 12 }
}

// Returns those of the drawn splits that a path with room for 6 should accept, in the order drawn.
fn addable(drawn: [DrawnSplit], basis: Basis) -> List<Split> {
  var accepted = List<Split>()
  for given in drawn.map(one => one.split()) {
    _ = model.splits_after(:add(given), accepted, basis, 6, []) catch _ { continue }
    accepted.push(given)
  }

  accepted
}

test "a path can be rebuilt from its splits, by adding them outward from the basis" (
  then: Day,
  drawn: List<DrawnSplit>,
) {
  (basis, origin) = each(
    (Basis.original, Int.min_value()),
    (Basis.latest, Int.max_value()),
    (Basis.as_of(then), Int(then)),
  )

  path = path_of<6>(addable(drawn, basis), basis)
  var again = PricePath<6>(basis)
  for saved in path.splits().sorted_by(s => (i128(s.effective) - origin).abs()) {
    again.add(saved, [])
  }

  expect again == path
}

test "a path that's rebuilt outward can be refused for a history that it had accepted" {
  history = [flat_bar(0, 1 << 62)]
  var path = PricePath<2>(:latest), again = PricePath<2>(:latest)
  path.add(split(4, 1, 10), history)
  path.add(split(1, 4, 20), history)

  // The reverse split comes first now, with nothing yet to cancel it.
  expect try_add(edit again, split(1, 4, 20), history)
    == :history_overflow(BarOverflow { index: 0 })
  for saved in path.splits().reversed() { again.add(saved, []) }
  expect again == path
}

test "quotes agree with the model" (basis: Basis, drawn: List<DrawnSplit>, bid: Ticks, ask: Ticks) {
  path = path_of<6>(addable(drawn, basis), basis)
  for time in edges(path.splits()) {
    factor = model.factor_at(path.splits(), basis, time)
    expect (some(path.adjust_price(time, bid)) catch _ { none }) == factor.adjust(bid)
    if factor.adjust(bid) is some(new_bid) and factor.adjust(ask) is some(new_ask) {
      expect path.adjust_quote(Quote { time, bid, ask })
        == Quote { time, bid: new_bid, ask: new_ask }
    } else {
      expect path.adjust_quote(Quote { time, bid, ask }) fails PriceOverflow { .. }
    }
  }
}

test "a price that's already on the basis is unchanged" (
  drawn: List<DrawnSplit>,
  then: Day,
  price: Ticks,
) {
  latest = path_of<6>(addable(drawn, :latest), :latest)
  last = latest.splits().last()?.effective else 0
  for time in [last, Int.max_value()] { expect latest.adjust_price(time, price) == price }

  original = path_of<6>(addable(drawn, :original), :original)
  first = original.splits().first()?.effective else 0
  for time in [Int.min_value(), first - 1] { expect original.adjust_price(time, price) == price }

  expect path_of<6>(addable(drawn, :as_of(then)), :as_of(then)).adjust_price(then, price) == price
}

test "the bases hold at the ends of time" {
  for (basis, expected) in [
    (Basis.original, [600, 1200, 1200, 3600]),
    (:as_of(Int.min_value()), [600, 1200, 1200, 3600]),
    (:as_of(Int.max_value() - 1), [300, 600, 600, 1800]),
    (:as_of(Int.max_value()), [100, 200, 200, 600]),
    (:latest, [100, 200, 200, 600]),
  ] {
    var path = PricePath<2>(basis)
    path.add(split(2, 1, Int.min_value() + 1), [])
    path.add(split(3, 1, Int.max_value()), [])
    times = [Int.min_value(), Int.min_value() + 1, Int.max_value() - 1, Int.max_value()]
    expect times.map(time => path.adjust_price(time, 600)) == expected
  }
}

fn flat_bar(time: Time, price: Ticks) -> Bar {
  Bar { time, open: price, high: price, low: price, close: price }
}

test "bars on both sides of a split read continuously" {
  bars = [
    Bar { time: 9, open: 300, high: 310, low: 290, close: 303 },
    flat_bar(10, 101),
    flat_bar(20, 1010),
  ]
  var out = [flat_bar(0, 0); 3]
  path_of<4>(two_splits).adjust_bars(bars, edit out)
  expect out == [
    Bar { time: 9, open: 1000, high: 1033, low: 967, close: 1010 },
    flat_bar(10, 1010),
    flat_bar(20, 1010),
  ]
}

test "a batch stops at the first bar that would overflow, whichever price it is" {
  huge = each(1 << 62, -(1 << 62))
  bar = flat_bar(10, 1)
  bad = each(
    Bar { ..bar, open: huge },
    Bar { ..bar, high: huge },
    Bar { ..bar, low: huge },
    Bar { ..bar, close: huge },
  )
  var out = [flat_bar(0, 0); 3]
  expect path_of<4>(two_splits).adjust_bars([bar, bad, bar], edit out) fails BarOverflow {
    index: 1,
  }

  expect out == [flat_bar(10, 10), flat_bar(0, 0), flat_bar(0, 0)]
}

test "a split is refused if the history would no longer fit" {
  var path = PricePath<2>(:latest)
  history = [flat_bar(1, 1), flat_bar(2, 1 << 62)]
  expect try_add(edit path, split(1, 2, 3), history) == :history_overflow(BarOverflow { index: 1 })

  // The large bar is already in the new shares here.
  expect try_add(edit path, split(1, 2, 2), history) is none
}

test "a bar that overflows already blocks a split that doesn't affect it" {
  var path = PricePath<2>(:latest)
  path.add(split(1, 10, 20), [])
  expect try_add(edit path, split(2, 1, 5), [flat_bar(10, Int.max_value())])
    == :history_overflow(BarOverflow { index: 0 })
}

// Most are ordinary, so that a batch gets past its first few.
type DrawnBar = ordinary(Day, u16, u16, u16, u16) | flat(Day, Ticks) | wild(Bar)

fn DrawnBar.bar(self) -> Bar {
  match self {
    :ordinary(time, open, high, low, close) => Bar { time, open, high, low, close }
    :flat(time, price) => flat_bar(time, price)
    :wild(bar) => bar
  }
}

test "bars agree with the model" (
  basis: Basis,
  drawn: List<DrawnSplit>,
  drawn_bars: List<DrawnBar>,
) {
  path = path_of<6>(addable(drawn, basis), basis)
  bars = drawn_bars.map(one => one.bar())
  expected = bars.map(bar => model.adjusted_bar(path.splits(), basis, bar))
  var out = copy bars
  written = {
    path.adjust_bars(bars, edit out)
    bars.size
  } catch overflow {
    overflow.index
  }

  expect written == (expected.find_where(bar => bar is none) else bars.size)
  for index, bar in out {
    expect some(bar) == if index < written { expected[index] } else { some(bars[index]) }
  }
}

test "thirty years of daily bars with a hundred splits agree with the model, in either order" {
  set_time_limit(120s)
  days = 30 * 252
  var bars = List.filled_by(days, day => {
    low = 1_000_000 + day * 7919 % 100_003
    Bar { time: day, open: low + 3, high: low + 11, low, close: low + 8 }
  })

  if each(false, true) { bars.reverse() }
  var path = PricePath<100>(:as_of(days / 2))
  ratios = [(u64(3), u64(2)), (7, 1), (1, 10), (5, 4), (2, 3), (4, 5), (2, 1)]
  for i in 0..100 {
    (new_shares, old_shares) = ratios[i % ratios.size]
    path.add(split(new_shares, old_shares, 75 * i + 1), bars)
  }

  var out = copy bars
  path.adjust_bars(bars, edit out)
  accepted = path.splits()
  for i, bar in bars {
    expect some(out[i]) == model.adjusted_bar(accepted, path.basis, bar)
  }
}

const least = Int.min_value()
const greatest = Int.max_value()

fn path_of<capacity>(held: [Split], basis: Basis = :latest) -> PricePath<capacity> {
  var path = PricePath<capacity>(basis)
  for given in held { path.add(given, []) }
  path
}

// Tries a change on a copy of the path. Returns any refusal, after checking that it changed
// nothing.
fn refusal_of<capacity>(
  path: PricePath<capacity>,
  request: Request,
  history: [Bar] = [],
) -> Refused? {
  var changed = copy path
  _ = request.apply(edit changed, history) catch refused {
    expect changed == path
    return refused
  }

  none
}

fn Request.apply<capacity>(self, edit path: PricePath<capacity>, history: [Bar]) -> Span? {
  match self {
    :add(given) => {
      path.add(given, history)
      none
    }
    :withdraw(given) => path.withdraw(given, history)
    :correct(given, replacement) => path.correct(given, replacement, history)
    :reload(entries) => path.reload(entries, history)
  }
}

test "a withdrawal matches by time and ratio, and frees a place" {
  var path = path_of<2>([split(2, 1, 10), split(3, 1, 20)])
  expect path.adjust_price(5, 600) == 100
  expect path.withdraw(split(6, 2, 20), []) == Span { first: least, last: 19 }
  expect path.adjust_price(5, 600) == 300
  expect path == path_of<2>([split(2, 1, 10)])

  for (given, reason) in [
    (split(6, 2, 20), Reason.not_held),
    (split(3, 1, 10), Reason.conflict(split(2, 1, 10))),
    (split(0, 0, 10), Reason.invalid),
    (split(1, 1, least), Reason.invalid),
  ] {
    expect refusal_of(path, :withdraw(given)) == refused(:withdraw, given, reason)
  }

  expect try_add(edit path, split(5, 1, 40)) is none
}

test "a withdrawal is refused if the other splits overflow a factor without it" {
  path = path_of<16>([split(1 << 40, 1, 10), split(1, 1 << 40, 20), split(1 << 40, 1, 30)])

  // The refusal has the split as the caller wrote it.
  given = each(split(1, 1 << 40, 20), split(2, 1 << 41, 20))
  expect refusal_of(path, :withdraw(given)) == refused(:withdraw, given, :factor_overflow)
}

test "a withdrawal is refused if the history overflows without it" {
  var path = path_of<16>([split(4, 1, 10), split(1, 4, 20)])
  expect refusal_of(path, :withdraw(split(4, 1, 10)), [flat_bar(0, 1 << 62)])
    == refused(:withdraw, split(4, 1, 10), :history_overflow(BarOverflow { index: 0 }))
  expect path.withdraw(split(4, 1, 10), []) == Span { first: least, last: 9 }
}

test "a bar that overflows already blocks only a withdrawal that leaves it overflowing" {
  history = [flat_bar(10, Int.max_value())]
  path = path_of<2>([split(2, 1, 5), split(1, 10, 20)])
  expect refusal_of(path, :withdraw(split(2, 1, 5)), history)
    == refused(:withdraw, split(2, 1, 5), :history_overflow(BarOverflow { index: 0 }))
  expect refusal_of(path, :withdraw(split(1, 10, 20)), history) is none
}

test "a withdrawal's span is the side of the split that's away from the basis" {
  (basis, effective, first, last) = each(
    (Basis.latest, least + 1, least, least),
    (Basis.latest, greatest, least, greatest - 1),
    (Basis.original, least + 1, least + 1, greatest),
    (Basis.original, greatest, greatest, greatest),
    (Basis.as_of(10), 10, least, 9),
    (Basis.as_of(9), 10, 10, greatest),
  )

  var path = path_of<2>([split(2, 1, effective), split(5, 5, 0)], basis)
  expect path.withdraw(split(2, 1, effective), []) == Span { first, last }
  expect path.withdraw(split(1, 1, 0), []) is none
  expect path == PricePath<2>(basis)
}

test "a correction moves or restates a split on a full path" {
  var path = path_of<2>([split(2, 1, 10), split(3, 1, 20)])
  expect path.adjust_price(22, 600) == 600
  expect path.correct(split(3, 1, 20), split(3, 1, 27), []) == Span { first: 20, last: 26 }
  expect path.adjust_price(22, 600) == 200 and path.adjust_price(5, 600) == 100

  expect path.correct(split(3, 1, 27), split(6, 2, 27), []) is none
  expect path.splits() == [split(2, 1, 10), split(6, 2, 27)]

  // It may pass another split.
  expect path.correct(split(3, 1, 27), split(5, 1, 4), []) == Span { first: least, last: 26 }
  expect path == path_of<2>([split(5, 1, 4), split(2, 1, 10)])
}

test "a correction's refusal names the old split if that isn't held, and otherwise the replacement" {
  path = path_of<2>([split(2, 1, 10), split(6, 2, 27)])
  (given, reason) = each(
    (split(3, 1, 20), Reason.not_held),
    (split(0, 1, 27), Reason.invalid),
    (split(4, 1, 27), Reason.conflict(split(6, 2, 27))),
  )

  expect refusal_of(path, :correct(given, split(0, 1, 30))) == refused(:correct, given, reason)

  for (replacement, why) in [
    (split(0, 1, 10), Reason.invalid),
    (split(4, 2, 10), Reason.conflict(split(2, 1, 10))),
    (split(1 << 63, 1, 27), Reason.factor_overflow),
    (split(1, 4, 27), Reason.history_overflow(BarOverflow { index: 0 })),
  ] {
    expect refusal_of(path, :correct(split(6, 2, 27), replacement), [flat_bar(0, 1 << 62)])
      == refused(:correct, replacement, why)
  }
}

test "a correction can take a split across the basis" {
  var path = path_of<16>([split(2, 1, 20)], :as_of(25))
  expect [19, 25, 30].map(time => path.adjust_price(time, 101)) == [51, 101, 101]
  expect path.correct(split(2, 1, 20), split(2, 1, 30), []) == Span { first: least, last: greatest }
  expect [19, 25, 30].map(time => path.adjust_price(time, 101)) == [101, 101, 202]
  expect path.withdraw(split(2, 1, 30), []) == Span { first: 30, last: greatest }
}

test "a correction is accepted where withdrawing the old split first would overflow" {
  var path = path_of<16>([split(1 << 40, 1, 10), split(1, 1 << 40, 20), split(1 << 40, 1, 30)])
  expect path.correct(split(1, 1 << 40, 20), split(1, 1 << 40, 25), [])
    == Span { first: 20, last: 24 }
}

test "a reload leaves just its list's splits, and skips repeats" {
  var path = path_of<2>([split(2, 1, 10)])
  entries = [split(3, 1, 20), split(2, 1, 10), split(6, 2, 20)]
  expect path.reload(entries, []) == Span { first: least, last: 19 }
  expect path.splits() == [split(2, 1, 10), split(3, 1, 20)]
  expect path.reload(entries, []) is none

  expect refusal_of(path, :reload([split(5, 1, 10), split(3, 1, 10), split(0, 1, 5)]))
    == refused(:reload, split(3, 1, 10), :conflict(split(5, 1, 10)))
  expect refusal_of(path, :reload([split(2, 1, 30), split(2, 1, 20), split(2, 1, 10)]))
    == refused(:reload, split(2, 1, 10), :full)

  expect path.reload([], []) == Span { first: least, last: 19 }
  expect path.splits().is_empty() and path == PricePath<2>(:latest)
}

test "a reload's entry is checked before it needs room, and its list before any overflow" {
  (entry, reason) = each(
    (split(0, 0, 10), Reason.invalid),
    (split(2, 1, least), Reason.invalid),
    (split(3, 1, 10), Reason.conflict(split(1 << 40, 1, 10))),
    (split(1, 1, 30), Reason.full),
  )

  entries = [split(1 << 40, 1, 10), split(1 << 41, 2, 10), split(1 << 40, 1, 20), entry]
  expect refusal_of(PricePath<2>(:latest), :reload(entries)) == refused(:reload, entry, reason)
}

test "a path with no room can be reloaded with nothing, and has nothing to take out" {
  var path = PricePath<0>(:latest)
  given = split(2, 1, 10)
  expect path.reload([], []) is none
  expect refusal_of(path, :reload([given])) == refused(:reload, given, :full)
  expect refusal_of(path, :withdraw(given)) == refused(:withdraw, given, :not_held)
  expect refusal_of(path, :correct(given, given)) == refused(:correct, given, :not_held)
}

test "a reload's history only has to fit with all of its splits" {
  var path = PricePath<16>(:latest)
  entries = each([split(1, 4, 20), split(4, 1, 10)], [split(4, 1, 10), split(1, 4, 20)])
  expect path.reload(entries, [flat_bar(0, 1 << 62)]) == Span { first: 10, last: 19 }
}

// A 3% stock dividend at each time from 1 to `last`.
fn dividends(last: Size) -> List<Split> { List.filled_by(last, i => split(103, 100, i + 1)) }

test "a reload names the first split outward from the basis whose factor overflows" {
  expect refusal_of(PricePath<16>(:latest), :reload(dividends(11)))
    == refused(:reload, split(103, 100, 2), :factor_overflow)
  expect refusal_of(PricePath<16>(:original), :reload(dividends(11)))
    == refused(:reload, split(103, 100, 10), :factor_overflow)

  var path = PricePath<16>(:as_of(5))
  expect path.reload(dividends(11), []) == Span { first: least, last: greatest }
  expect refusal_of(PricePath<16>(:as_of(11)), :reload(dividends(22)))
    == refused(:reload, split(103, 100, 17), :full)

  // With one on each side it's the earlier in time, wherever that is in the list.
  entries = each(dividends(22), dividends(22).reversed())
  expect refusal_of(PricePath<32>(:as_of(11)), :reload(entries))
    == refused(:reload, split(103, 100, 2), :factor_overflow)
}

test "a reload names the first bar that overflows, and its nearest split toward the basis" {
  expect refusal_of(
    PricePath<16>(:latest),
    :reload([split(1, 2, 10), split(1, 2, 20), split(1, 2, 30)]),
    [flat_bar(35, 1 << 62), flat_bar(15, 1 << 62)],
  ) == refused(:reload, split(1, 2, 20), :history_overflow(BarOverflow { index: 1 }))

  // A bar at a split's own time is already past it.
  entries = [split(1, 2, 10), split(1, 2, 20), split(2, 1, 30), split(2, 1, 40)]
  (time, nearest) = each((9, 0), (10, 1), (19, 1), (30, 2), (39, 2), (40, 3))
  expect refusal_of(PricePath<4>(:as_of(20)), :reload(entries), [flat_bar(time, 1 << 62)])
    == refused(:reload, entries[nearest], :history_overflow(BarOverflow { index: 0 }))
}

test "a bar that overflows already blocks even a change that would leave every factor alone" {
  held = split(1, 10, 20)
  (change, request) =
    each((Change.correct, Request.correct(held, held)), (Change.reload, Request.reload([held])))

  expect refusal_of(path_of<1>([held]), request, [flat_bar(10, Int.max_value())])
    == refused(change, held, :history_overflow(BarOverflow { index: 0 }))
}

test "reloading a path's own splits restores it" (
  basis: Basis,
  drawn: List<DrawnSplit>,
  others: List<DrawnSplit>,
) {
  path = path_of<6>(addable(drawn, basis), basis)
  var again = path_of<6>(addable(others, basis), basis)
  _ = again.reload(path.splits(), [])
  expect again == path
}

test "trimming frees a place" {
  var path = path_of<2>([split(2, 1, 10), split(3, 1, 20)])
  expect try_add(edit path, split(5, 1, 30)) == :full
  expect path.adjust_price(15, 600) == 200
  expect path.trim(15) == 1
  expect path.splits() == [split(3, 1, 20)] and path.split_count == 1
  expect path.adjust_price(15, 600) == 200
  expect try_add(edit path, split(5, 1, 30)) is none
  expect path.adjust_price(15, 600) == 40
}

test "trimming drops a split at just the cutoff, and none after it" {
  var path = path_of<16>([split(2, 1, 10), split(3, 1, 20)])
  expect path.adjust_price(20, 600) == 600
  for (cutoff, dropped) in [(9, 0), (19, 1), (19, 0), (20, 1)] {
    expect path.trim(cutoff) == dropped
    expect path.adjust_price(20, 600) == 600
  }

  expect path.splits().is_empty() and path == PricePath<16>(:latest)
}

test "trimming makes room in the factors for another stock dividend" {
  var path = path_of<16>(dividends(9))
  expect try_add(edit path, split(103, 100, 10)) == :factor_overflow
  expect path.adjust_price(5, 10_000) == 8_885
  expect path.trim(5) == 5
  expect path.adjust_price(5, 10_000) == 8_885
  expect try_add(edit path, split(103, 100, 10)) is none
  expect path.adjust_price(5, 10_000) == 8_626
}

test "trimming leaves the basis and the other splits, and changes only earlier prices" {
  var path = path_of<16>([split(2, 1, 10), split(6, 2, 20), split(1, 10, 30)], :as_of(25))
  expect [5, 12, 25, 30].map(time => path.adjust_price(time, 100)) == [17, 33, 100, 10]
  expect path.trim(12) == 1
  expect path.splits() == [split(6, 2, 20), split(1, 10, 30)] and path.basis == :as_of(25)
  expect [5, 12, 25, 30].map(time => path.adjust_price(time, 100)) == [33, 33, 100, 10]
}

test "a trimmed split isn't held, and reloading or adding brings it back" {
  both = [split(2, 1, 10), split(3, 1, 20)]
  var path = path_of<16>(both)
  expect path.trim(10) == 1
  expect refusal_of(path, :withdraw(both[0])) == refused(:withdraw, both[0], :not_held)
  expect path.reload(both, []) == Span { first: least, last: 9 }
  expect path.adjust_price(5, 600) == 100

  expect path.trim(10) == 1
  expect try_add(edit path, both[0]) is none
  expect path == path_of<16>(both)
}

test "a cutoff may be the least or the greatest time" {
  var path = path_of<16>([split(2, 1, least + 1), split(3, 1, greatest)])
  expect path.trim(least) == 0
  expect path.trim(greatest) == 2
  expect path.splits().is_empty()
  expect path.trim(greatest) == 0

  var no_room = PricePath<0>(:latest)
  expect no_room.trim(each(least, greatest)) == 0
}

test "trimming keeps the splits after the basis that later prices need" {
  held = [split(2, 1, 10), split(3, 1, 20), split(5, 1, 30)]
  (basis, dropped, price) = each(
    (Basis.original, 0, 3600),
    (Basis.as_of(9), 0, 3600),
    (Basis.as_of(10), 1, 1800),
    (Basis.as_of(19), 1, 1800),
    (Basis.as_of(20), 2, 600),
  )

  var path = path_of<3>(held, basis)
  expect path.adjust_price(25, 600) == price
  expect path.trim(25) == dropped
  expect path.adjust_price(25, 600) == price
  expect path == path_of<3>(held[dropped..], basis)
}

test "trimming drops splits after the basis as far as they multiply to 1" {
  held = [split(5, 5, 10), split(2, 1, 20), split(3, 6, 30), split(3, 1, 40), split(1, 1, 50)]
  (cutoff, dropped) = each((9, 0), (10, 1), (29, 1), (30, 3), (40, 3), (greatest, 3))
  var path = path_of<16>(held, :original)
  price = path.adjust_price(cutoff, 600)
  expect path.trim(cutoff) == dropped
  expect path.adjust_price(cutoff, 600) == price
  expect path == path_of<16>(held[dropped..], :original)
}

// A drawn split is seldom one that the path holds, so a step can pick one by its position.
type Target = held(u8) | other(DrawnSplit)

type Step =
  | add(DrawnSplit)
  | withdraw(Target)
  | correct(Target, DrawnSplit)
  | move(u8, Day)
  | reload(DrawnSplits)
  | trim(Day)

type Steps = List<Step> where it.size <= 12

fn Target.split(self, held: [Split]) -> Split {
  match self {
    :held(at) => if held.is_empty() { split(2, 1, 0) } else { held[Int(at) % held.size] }
    :other(entry) => entry.split()
  }
}

// Trims a path, and checks it against the model. From the cutoff on, that's with the splits that it
// had before.
fn expect_trim<capacity>(edit path: PricePath<capacity>, cutoff: Time) {
  before = copy path
  held = before.splits()
  after = model.splits_after_trim(held, before.basis, cutoff)
  expect path.trim(cutoff) == held.size - after.size
  expect path.splits() == after and path.basis == before.basis
  for time in edges(held) + [cutoff] {
    splits = if time >= cutoff { held } else { after }
    expect_factor(path, splits, time)
    expect (some(path.adjust_price(time, 1_000_003)) catch _ { none })
      == model.factor_at(splits, before.basis, time).adjust(1_000_003)
  }
}

test "trimming agrees with the model, at a cutoff on each side of every split" (
  then: Day,
  drawn: DrawnSplits,
) {
  basis = each(Basis.original, Basis.latest, Basis.as_of(then))
  path = path_of<6>(addable(drawn, basis), basis)
  for cutoff in edges(path.splits()) {
    var trimmed = copy path
    expect_trim(edit trimmed, cutoff)
    expect trimmed.trim(cutoff) == 0
  }
}

test "trimming agrees with the model on every short run of splits that can cancel" {
  var path = PricePath<4>(each(Basis.original, Basis.as_of(1), Basis.as_of(2)))
  for time in 1..=4 {
    (new_shares, old_shares) = each((u64(2), u64(1)), (u64(1), u64(2)), (u64(1), u64(1)))
    path.add(split(new_shares, old_shares, time), [])
  }

  for cutoff in 0..=4 {
    var trimmed = copy path
    expect_trim(edit trimmed, cutoff)
  }
}

test "a trimmed list gives other prices on a basis that's before a dropped split" {
  both = [split(2, 1, 10), split(3, 1, 20)]
  var path = path_of<16>(both)
  expect path.trim(15) == 1
  (basis, with_both, trimmed_price) = each(
    (Basis.latest, 600, 600),
    (Basis.as_of(15), 1800, 1800),
    (Basis.as_of(9), 3600, 1800),
    (Basis.original, 3600, 1800),
  )

  var rebased = PricePath<16>(basis)
  _ = rebased.reload(path.splits(), [])
  expect path_of<16>(both, basis).adjust_price(25, 600) == with_both
  expect rebased.adjust_price(25, 600) == trimmed_price
}

test "a trimmed list is as good as the whole one from the cutoff on, on the bases in README.md" (
  then: Day,
  drawn: SmallSplits,
  cutoff: Day,
  delay: Day,
) {
  own_basis = each(Basis.original, Basis.latest, Basis.as_of(then))
  var path = path_of<6>(addable(drawn, own_basis), own_basis)
  whole = path.splits()
  _ = path.trim(cutoff)
  basis = each(own_basis, Basis.latest, Basis.as_of(cutoff + delay))
  var rebased = PricePath<6>(basis)
  _ = rebased.reload(path.splits(), [])
  expect rebased.basis == basis
  for time in cutoff..=8 { expect_factor(rebased, whole, time) }
}

test "any run of changes agrees with the model" (
  any_basis: Basis,
  then: Day,
  steps: Steps,
  drawn_bars: [DrawnBar; 2],
) {
  basis = each(any_basis, Basis.as_of(then))
  history = drawn_bars[..each(0, 2)].map(one => one.bar())
  var path = PricePath<4>(basis)
  for step in steps {
    held = path.splits()
    request: Request = match step {
      :add(entry) => :add(entry.split())
      :withdraw(target) => :withdraw(target.split(held))
      :correct(target, entry) => :correct(target.split(held), entry.split())
      :move(at, day) => {
        given = Target.held(at).split(held)
        :correct(given, Split { ..given, effective: day })
      }
      :reload(entries) => :reload(entries.map(entry => entry.split()))
      :trim(cutoff) => {
        expect_trim(edit path, cutoff)
        continue
      }
    }

    after = model.splits_after(request, held, basis, 4, history) catch expected {
      expect refusal_of(path, request, history) == expected
      continue
    }

    changed = request.apply(edit path, history)
    if request is not :add(_) { expect changed == model.changed_span(held, after, basis) }
    expect path.splits() == after and path.basis == basis
    for time in edges(held + after) { expect_factor(path, after, time) }
  }
}

data Saved is Json, Bytes { basis: Basis, splits: List<Split> }

// Saves a path in each format, reads it back, and reloads it into a new one.
fn saved_and_restored<capacity>(path: PricePath<capacity>) -> PricePath<capacity> {
  saved = Saved { basis: path.basis, splits: path.splits() }
  read_back = each(
    json.try_decode<Saved>(json.encode(saved)),
    bytes.try_decode<Saved>(bytes.encode(saved)),
  ) else panic("what was saved can't be read")

  var restored = PricePath<capacity>(read_back.basis)
  _ = restored.reload(read_back.splits, [])
  restored
}

test "a saved path is restored with its basis, and its splits as they were given" {
  given = [split(2, 1, 10), split(6, 2, 20), split(1, 10, 30)]
  path = saved_and_restored(path_of<16>(given, :as_of(25)))
  expect path.splits() == given and path.basis == :as_of(25)
  expect [5, 12, 25, 30].map(time => path.adjust_price(time, 100)) == [17, 33, 100, 10]
  expect json.encode(path.splits()[1]) == `{"effective":20,"new_shares":6,"old_shares":2}`
  expect "{path.splits()[1]}" == "6 for 2 at time 20"
}

test "saving keeps all 64 bits of a split's numbers" {
  given = [split(2, 1, least + 1), split(u64.max_value(), u64.max_value(), greatest)]
  path = saved_and_restored(path_of<16>(given))
  expect path.splits() == given
  expect path.adjust_price(least, 600) == 300 and path.adjust_price(0, 600) == 600
}

test "an invalid split can be read and is then refused, and negative shares can't be read" {
  text = `{"basis":"latest","splits":[{"effective":10,"new_shares":0,"old_shares":1}]}`
  saved = json.decode<Saved>(text)
  expect refusal_of(path_of<16>([]), :reload(saved.splits))
    == refused(:reload, split(0, 1, 10), :invalid)
  expect json.decode<Saved>(text.replace(":0,", ":-1,")) fails json.Error {
    path: "splits[0].new_shares",
    ..,
  }
}

test "any path is the same once it's been saved and restored, trimmed or not" (
  basis: Basis,
  drawn: List<DrawnSplit>,
  cutoff: Day?,
) {
  var path = path_of<6>(addable(drawn, basis), basis)
  if cutoff is some(day) { _ = path.trim(day) }
  expect saved_and_restored(path) == path
}

test "negative prices round half away from zero" {
  path = path_of<16>([split(2, 1, 10)])
  expect path.adjust_quote(Quote { time: 9, bid: -301, ask: -299 })
    == Quote { time: 9, bid: -151, ask: -150 }
  expect path.adjust_price(9, -1) == -1
  expect path.adjust_price(10, -301) == -301
}

test "one batch may mix prices that need a division with those that don't" {
  // Behind all seven dividends, 37,497 is the last price that needs none.
  bars = [
    flat_bar(0, 37_497),
    Bar { time: 0, open: 37_497, high: 37_498, low: -37_498, close: 364 },
    flat_bar(7, 500),
    flat_bar(6, 500),
  ]

  var out = [flat_bar(0, 0); 4]
  path_of<16>(dividends(7)).adjust_bars(bars, edit out)
  expect out == [
    flat_bar(0, 30_488),
    Bar { time: 0, open: 30_488, high: 30_489, low: -30_489, close: 296 },
    flat_bar(7, 500),
    flat_bar(6, 485),
  ]
}

test "a factor's inverse adjusts a volume" {
  factor = path_of<16>([split(3, 2, 10), split(1, 10, 20)]).factor_at(5)
  expect "{factor} {factor.inverse()}" == "20/3 3/20"
  expect factor.inverse().apply(1_010) == 152
}

test "a factor's overflow is put down to the added split, or to a reload's furthest" {
  path = path_of<16>(dividends(9))
  expect refusal_of(path, :add(split(103, 100, 10))).map(refusal => "{refusal}")
    == "refused the split of 103 for 100 at time 10: a composed factor would overflow 64 bits"
  expect refusal_of(path, :reload(dividends(10))).map(refusal => "{refusal}")
    == "refused the reload because of 103 for 100 at time 1: a composed factor would overflow 64 bits"
}

test "a bar's overflow is put down to the added split, or to a reload's nearest" {
  history = [flat_bar(5, 1 << 61)]
  reason = Reason.history_overflow(BarOverflow { index: 0 })
  var path = PricePath<16>(:latest)
  expect try_add(edit path, split(1, 2, 10), history) is none
  expect try_add(edit path, split(1, 2, 30), history) == reason
  expect refusal_of(path, :reload([split(1, 2, 10), split(1, 2, 30)]), history)
    == refused(:reload, split(1, 2, 10), reason)
}

test "a reload's span may have unchanged times inside it" {
  var path = path_of<16>([split(2, 1, 10), split(3, 1, 30)])
  expect [11, 20, 32].map(time => path.adjust_price(time, 600)) == [200, 200, 600]
  expect path.reload([split(2, 1, 12), split(3, 1, 33)], []) == Span { first: 10, last: 32 }
  expect [11, 20, 32].map(time => path.adjust_price(time, 600)) == [100, 200, 200]
}

test "the bytes that an earlier version wrote still read, and restore where there's room" {
  written = codec.from_hex("82580e5f8fc1530e1819a303fc440b9551dc010a020214060a181e01")
    else panic("that's hex")
  saved = bytes.try_decode<Saved>(written) else panic("what was saved can't be read")
  expect saved.basis == :as_of(25)
  expect saved.splits == [split(2, 1, 10), split(6, 2, 20), split(1, 10, 30)]

  var path = PricePath<3>(saved.basis)
  _ = path.reload(saved.splits, [])
  expect path.adjust_price(5, 100) == 17
  expect refusal_of(PricePath<2>(saved.basis), :reload(saved.splits))
    == refused(:reload, split(1, 10, 30), :full)
}

test "an empty path is written as JSON with its basis" {
  path = PricePath<16>(:original)
  expect json.encode(Saved { basis: path.basis, splits: path.splits() })
    == `{"basis":"original","splits":[]}`
}

test "a split in JSON may have its fields in any order, but needs three that fit" {
  expect json.decode<Split>(`{"old_shares":1,"new_shares":2,"effective":10}`) == split(2, 1, 10)
  damaged = each(
    `{"new_shares":2,"effective":10}`,
    `{"old_shares":1,"new_shares":1.5,"effective":10}`,
    `{"old_shares":1,"new_shares":18446744073709551616,"effective":10}`,
  )

  expect json.try_decode<Split>(damaged) is none
}
