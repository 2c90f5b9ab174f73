// Takes a batch of bars through a path's periods, to adjust them or to see whether they'd fit.
import ./holding
import ./periods { Period, factor_at, find, has_exact_factors, is_ordered, splits_of }
import ./prices { Bar }
import ./split { Basis, Time }

// Adjusts bars into `out`. Stops at the first that would overflow, and returns its index.
pub fn adjust_bars(periods: [Period], bars: [Bar], edit out: [Bar]) -> Size? {
  require periods.size >= 1, out.size == bars.size
  proved require is_ordered(periods)
  spec written = result else bars.size
  claim if result is some(bad) { bad < bars.size }
  claim if result is some(bad) { bars[bad].overflows(factor_at(periods, bars[bad].time)) }
  claim every i in 0..written {
    out[i].is_adjusted(bars[i], factor_at(periods, bars[i].time))
  }

  claim out[written..] == (old out)[written..]

  var index: Size = 0
  while index < bars.size {
    at = find(periods, bars[index].time)
    first = periods[at].opening.effective
    last = if at == 0 { Int.max_value() } else { periods[at - 1].opening.effective - 1 }
    multiplier = periods[at].multiplier

    out[index] = bars[index].scaled(multiplier) else return index
    index += 1

    // Bars usually come in order, so one search serves a long run of them.
    index += prices.scale_run(bars[index..], first, last, multiplier, edit out[index..])
  }

  none
}

// Returns the index of the first bar that would overflow if it were adjusted.
pub fn find_overflow(periods: [Period], bars: [Bar]) -> Size? {
  require periods.size >= 1

  // For importers: `replace_splits` looks up the bar that overflowed.
  claim if result is some(bad) { bad < bars.size }

  claim if result is some(bad) { bars[bad].overflows(factor_at(periods, bars[bad].time)) }
  claim every i in 0..(result else bars.size) {
    not bars[i].overflows(factor_at(periods, bars[i].time))
  }

  bars.find_where(bar => bar.scaled(periods[find(periods, bar.time)].multiplier) is none)
}

// The first bar that overflows in these periods is the first that their splits take out of range.
pub proof fn overflow_is_first(periods: [Period], basis: Basis, bars: [Bar], index: Int) {
  spec splits = splits_of(periods)

  require periods.size <= Size.max_items(), is_ordered(periods), has_exact_factors(periods, basis)
  require 0 <= index < bars.size, bars[index].overflows(factor_at(periods, bars[index].time))
  require every i in 0..index { not bars[i].overflows(factor_at(periods, bars[i].time)) }

  claim every time: Time { holding.has_factor(splits, basis, time) }

  claim holding.overflows_bar(splits, basis, bars[index])
  claim every i in 0..index { not holding.overflows_bar(splits, basis, bars[i]) } by {
    holding.factor_is_unique(factor_at(periods, bars[i].time), splits, basis, bars[i].time)
  }

  // No bar overflows at the factor of the basis, which is 1.
  claim find(periods, bars[index].time) != find(periods, basis.time())

  count = splits.size - find(periods, basis.time())
  holding.basis_has_factor_one(splits, basis, count)
  holding.factor_is_unique(factor_at(periods, basis.time()), splits, basis, basis.time())
}
