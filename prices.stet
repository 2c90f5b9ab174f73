// The market data that gets adjusted.
import ./factor { Factor, Ticks }
import ./multiplier { Multiplier }
import ./split { Time }

pub data Quote { time: Time, bid: Ticks, ask: Ticks }

// Returns none if either price would overflow.
internal inline fn Quote.scaled(self, multiplier: Multiplier) -> Quote? {
  Quote { time: @time, bid: try multiplier.apply(@bid), ask: try multiplier.apply(@ask) }
}

// All four prices are taken to be in the shares that traded at `time`, so a bar mustn't span a
// split. Build weekly bars from adjusted daily ones.
pub data Bar { time: Time, open: Ticks, high: Ticks, low: Ticks, close: Ticks }

// Returns none if any price would overflow.
internal inline fn Bar.scaled(self, multiplier: Multiplier) -> Bar? {
  claim (result is none) == @overflows(multiplier.factor)
  claim if result is some(adjusted) { adjusted.is_adjusted(self, multiplier.factor) }

  Bar {
    time: @time,
    open: try multiplier.apply(@open),
    high: try multiplier.apply(@high),
    low: try multiplier.apply(@low),
    close: try multiplier.apply(@close),
  }
}

// Adjusts the leading bars that are from `first` to `last` in time and need no division, and
// returns how many there were. The loop has no calls, so the multiplier stays in registers.
pub fn scale_run(
  bars: [Bar],
  first: Time,
  last: Time,
  multiplier: Multiplier,
  edit out: [Bar],
) -> Size {
  require out.size == bars.size
  claim result <= bars.size and out[result..] == (old out)[result..]
  claim every i in 0..result {
    first <= bars[i].time <= last and out[i].is_adjusted(bars[i], multiplier.factor)
  }

  for index, bar in bars {
    if bar.time < first or bar.time > last { return index }
    if not multiplier.is_fast(bar.open) or not multiplier.is_fast(bar.high) { return index }
    if not multiplier.is_fast(bar.low) or not multiplier.is_fast(bar.close) { return index }
    out[index] = Bar {
      time: bar.time,
      open: multiplier.apply_fast(bar.open),
      high: multiplier.apply_fast(bar.high),
      low: multiplier.apply_fast(bar.low),
      close: multiplier.apply_fast(bar.close),
    }
  }

  bars.size
}

pub spec fn Bar.is_adjusted(self, raw: Bar, factor: Factor) -> Bool {
  @time == raw.time
    and factor.rounds_to(raw.open, @open)
    and factor.rounds_to(raw.high, @high)
    and factor.rounds_to(raw.low, @low)
    and factor.rounds_to(raw.close, @close)
}

pub spec fn Bar.overflows(self, factor: Factor) -> Bool {
  factor.overflows(@open)
    or factor.overflows(@high)
    or factor.overflows(@low)
    or factor.overflows(@close)
}
