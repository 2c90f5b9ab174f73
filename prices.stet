// The market data that gets adjusted.
import ./factor { Factor, Ticks }
import ./split { Time }

pub data Quote { time: Time, bid: Ticks, ask: Ticks }

// Returns none if either price would overflow.
pub fn Quote.scaled(self, factor: Factor) -> Quote? {
  Quote { time: @time, bid: try factor.apply(@bid), ask: try factor.apply(@ask) }
}

// All four prices are taken to be in the shares that traded at `time`, so a bar mustn't span a
// split. Build weekly bars from adjusted daily ones.
pub data Bar { time: Time, open: Ticks, high: Ticks, low: Ticks, close: Ticks }

// Returns none if any price would overflow.
pub fn Bar.scaled(self, factor: Factor) -> Bar? {
  Bar {
    time: @time,
    open: try factor.apply(@open),
    high: try factor.apply(@high),
    low: try factor.apply(@low),
    close: try factor.apply(@close),
  }
}
