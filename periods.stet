// The stretches of time between an instrument's splits, each with its composed factor.
//
// A list of periods has the newest first, so that a live quote finds its own at once. It ends with
// the period before every split.
import ./factor { Factor }
import ./multiplier { Multiplier }
import ./prices { Bar }
import ./split { Split, Time }

// A period lasts from the split that opens it until the next one.
pub data Period { opening: Split, multiplier: Multiplier }

// Returns the only period of an instrument that has never split.
pub fn all_time() -> Period {
  Period {
    opening: Split { effective: Int.min_value(), new_shares: 1, old_shares: 1 },
    multiplier: Multiplier(Factor.one()),
  }
}

// Returns the position of the period that a time is in.
pub fn find(periods: [Period], time: Time) -> Size {
  require periods.size >= 1
  claim result < periods.size

  var at: Size = 0
  while at < periods.size - 1 and time < periods[at].opening.effective { at += 1 }
  at
}

// Writes to `out` the periods that there are after a new split, which cuts one of them in two and
// is composed onto their factors. Returns false if a factor would overflow.
pub fn compose_split(periods: [Period], split: Split, basis: Time, edit out: [Period]) -> Bool {
  require periods.size >= 1, out.size == periods.size + 1, split.is_valid()

  cut = find(periods, split.effective)
  for at in 0..out.size {
    source = periods[if at <= cut { at } else { at - 1 }]
    opening = if at == cut { split } else { source.opening }
    factor =
      source.multiplier.factor.compose(split.effect(opening.effective, basis)) else return false
    out[at] = Period { opening, multiplier: Multiplier(factor) }
  }

  true
}

// Adjusts bars into `out`. Stops at the first that would overflow, and returns its index.
pub fn adjust_bars(periods: [Period], bars: [Bar], edit out: [Bar]) -> Size? {
  require periods.size >= 1, out.size == bars.size

  var index: Size = 0
  while index < bars.size {
    at = find(periods, bars[index].time)
    first = periods[at].opening.effective
    last = if at == 0 { Int.max_value() } else { periods[at - 1].opening.effective - 1 }
    multiplier = periods[at].multiplier
    out[index] = bars[index].scaled(multiplier) else return index
    index += 1

    // Bars usually come in order, so one search serves a long run of them.
    index += prices.scale_run(bars[index..], first, last, multiplier, edit out[index..])
  }

  none
}

// Returns the index of the first bar that would overflow if it were adjusted.
pub fn find_overflow(periods: [Period], bars: [Bar]) -> Size? {
  require periods.size >= 1

  bars.find_where(bar => bar.scaled(periods[find(periods, bar.time)].multiplier) is none)
}
