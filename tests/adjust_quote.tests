// Tests of `adjust_quote` and `adjust_price`.
import splitadjust { Basis, PriceOverflow, PricePath, Quote, Ticks }
import ./support/checks { flat_bar, path_of, split, two_splits }
import ./support/draws { Day, DrawnSplit, SmallSplits, addable }
import ./support/model { edges }

test "a quote is adjusted for a split from the moment that it's effective" {
  path = path_of<4>(two_splits, :original)
  expect path.adjust_quote(Quote { time: 9, bid: 299, ask: 301 })
    == Quote { time: 9, bid: 299, ask: 301 }
  expect path.adjust_quote(Quote { time: 10, bid: 99, ask: 101 })
    == Quote { time: 10, bid: 297, ask: 303 }
}

test "a price is rounded once, and not at each split" {
  // Rounding 100 / 3 first would give 330.
  expect path_of<4>(two_splits).adjust_price(0, 100) == 333
}

test "negative prices round half away from zero" {
  path = path_of<16>([split(2, 1, 10)])
  expect path.adjust_quote(Quote { time: 9, bid: -301, ask: -299 })
    == Quote { time: 9, bid: -151, ask: -150 }
  expect path.adjust_price(9, -1) == -1
  expect path.adjust_price(10, -301) == -301
}

test "a price is adjusted even if one split alone would take it out of range" {
  var path = PricePath<2>(:latest)
  path.add(split(1, 4, 10), [])
  path.add(split(4, 1, 20), [])
  expect path.adjust_price(0, Int.max_value()) == Int.max_value()
}

test "a quote fails if either side would overflow" {
  path = path_of<4>(two_splits, :original)
  expect path.adjust_quote(Quote { time: 10, bid: 1, ask: 1 << 62 }) fails PriceOverflow {
    time: 10,
  }

  expect path.adjust_quote(Quote { time: 11, bid: -(1 << 62), ask: 1 }) fails PriceOverflow {
    time: 11,
  }

  expect path.adjust_price(12, 1 << 62) fails PriceOverflow { time: 12 }
}

test "the bases hold at the ends of time" {
  for (basis, expected) in [
    (Basis.original, [600, 1200, 1200, 3600]),
    (:as_of(Int.min_value()), [600, 1200, 1200, 3600]),
    (:as_of(Int.max_value() - 1), [300, 600, 600, 1800]),
    (:as_of(Int.max_value()), [100, 200, 200, 600]),
    (:latest, [100, 200, 200, 600]),
  ] {
    var path = PricePath<2>(basis)
    path.add(split(2, 1, Int.min_value() + 1), [])
    path.add(split(3, 1, Int.max_value()), [])
    times = [Int.min_value(), Int.min_value() + 1, Int.max_value() - 1, Int.max_value()]
    expect times.map(time => path.adjust_price(time, 600)) == expected
  }
}

test "a price that's already on the basis is unchanged" (
  drawn: List<DrawnSplit>,
  then: Day,
  price: Ticks,
) {
  latest = path_of<6>(addable(drawn, :latest), :latest)
  last = latest.splits().last()?.effective else 0
  for time in [last, Int.max_value()] { expect latest.adjust_price(time, price) == price }

  original = path_of<6>(addable(drawn, :original), :original)
  first = original.splits().first()?.effective else 0
  for time in [Int.min_value(), first - 1] { expect original.adjust_price(time, price) == price }

  expect path_of<6>(addable(drawn, :as_of(then)), :as_of(then)).adjust_price(then, price) == price
}

test "a path gives the price of each split in turn, when no step has to round" (
  basis: Basis,
  drawn: SmallSplits,
  time: Day,
  lots: i16,
) {
  held = addable(drawn, basis)
  path = path_of<6>(held, basis)
  steps = held.map(one => path_of<1>([one], basis))

  // The raw price is a multiple of each step's denominator, so that no step has to round.
  var raw = Int(lots)
  for step in steps { raw *= Int(step.factor_at(time).denominator) }

  var in_turn = raw
  for step in steps { in_turn = step.adjust_price(time, in_turn) }
  expect path.adjust_price(time, raw) == in_turn
  expect path.adjust_quote(Quote { time, bid: raw, ask: raw })
    == Quote { time, bid: in_turn, ask: in_turn }

  var out = [flat_bar(0, 0)]
  path.adjust_bars([flat_bar(time, raw)], edit out)
  expect out == [flat_bar(time, in_turn)]
}

test "quotes agree with the model" (basis: Basis, drawn: List<DrawnSplit>, bid: Ticks, ask: Ticks) {
  path = path_of<6>(addable(drawn, basis), basis)
  for time in edges(path.splits()) {
    factor = model.factor_at(path.splits(), basis, time)
    expect (some(path.adjust_price(time, bid)) catch _ { none }) == factor.adjust(bid)
    if factor.adjust(bid) is some(new_bid) and factor.adjust(ask) is some(new_ask) {
      expect path.adjust_quote(Quote { time, bid, ask })
        == Quote { time, bid: new_bid, ask: new_ask }
    } else {
      expect path.adjust_quote(Quote { time, bid, ask }) fails PriceOverflow { .. }
    }
  }
}
