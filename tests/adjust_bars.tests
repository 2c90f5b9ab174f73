// Tests of `adjust_bars`.
import splitadjust { Bar, BarOverflow, Basis, PricePath }
import ./support/checks { dividends, flat_bar, path_of, split, two_splits }
import ./support/draws { DrawnBar, DrawnSplit, addable }
import ./support/model

test "bars on both sides of a split read continuously" {
  bars = [
    Bar { time: 9, open: 300, high: 310, low: 290, close: 303 },
    flat_bar(10, 101),
    flat_bar(20, 1010),
  ]
  var out = [flat_bar(0, 0); 3]
  path_of<4>(two_splits).adjust_bars(bars, edit out)
  expect out == [
    Bar { time: 9, open: 1000, high: 1033, low: 967, close: 1010 },
    flat_bar(10, 1010),
    flat_bar(20, 1010),
  ]
}

test "one batch may mix prices that need a division with those that don't" {
  // Behind all seven dividends, 37,497 is the last price that needs none.
  bars = [
    flat_bar(0, 37_497),
    Bar { time: 0, open: 37_497, high: 37_498, low: -37_498, close: 364 },
    flat_bar(7, 500),
    flat_bar(6, 500),
  ]

  var out = [flat_bar(0, 0); 4]
  path_of<16>(dividends(7)).adjust_bars(bars, edit out)
  expect out == [
    flat_bar(0, 30_488),
    Bar { time: 0, open: 30_488, high: 30_489, low: -30_489, close: 296 },
    flat_bar(7, 500),
    flat_bar(6, 485),
  ]
}

test "a batch stops at the first bar that would overflow, whichever price it is" {
  huge = each(1 << 62, -(1 << 62))
  bar = flat_bar(10, 1)
  bad = each(
    Bar { ..bar, open: huge },
    Bar { ..bar, high: huge },
    Bar { ..bar, low: huge },
    Bar { ..bar, close: huge },
  )
  var out = [flat_bar(0, 0); 3]
  expect path_of<4>(two_splits).adjust_bars([bar, bad, bar], edit out) fails BarOverflow {
    index: 1,
  }

  expect out == [flat_bar(10, 10), flat_bar(0, 0), flat_bar(0, 0)]
}

test "bars agree with the model" (
  basis: Basis,
  drawn: List<DrawnSplit>,
  drawn_bars: List<DrawnBar>,
) {
  path = path_of<6>(addable(drawn, basis), basis)
  bars = drawn_bars.map(one => one.bar())
  expected = bars.map(bar => model.adjusted_bar(path.splits(), basis, bar))
  var out = copy bars
  written = {
    path.adjust_bars(bars, edit out)
    bars.size
  } catch overflow {
    overflow.index
  }

  expect written == (expected.find_where(bar => bar is none) else bars.size)
  for index, bar in out {
    expect some(bar) == if index < written { expected[index] } else { some(bars[index]) }
  }
}

test "thirty years of daily bars with a hundred splits agree with the model, in either order" {
  set_time_limit(120s)
  days = 30 * 252
  var bars = List.filled_by(days, day => {
    low = 1_000_000 + day * 7919 % 100_003
    Bar { time: day, open: low + 3, high: low + 11, low, close: low + 8 }
  })

  if each(false, true) { bars.reverse() }
  var path = PricePath<100>(:as_of(days / 2))
  ratios = [(u64(3), u64(2)), (7, 1), (1, 10), (5, 4), (2, 3), (4, 5), (2, 1)]
  for i in 0..100 {
    (new_shares, old_shares) = ratios[i % ratios.size]
    path.add(split(new_shares, old_shares, 75 * i + 1), bars)
  }

  var out = copy bars
  path.adjust_bars(bars, edit out)
  accepted = path.splits()
  for i, bar in bars {
    expect some(out[i]) == model.adjusted_bar(accepted, path.basis, bar)
  }
}
