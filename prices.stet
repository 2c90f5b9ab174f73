// The market data that gets adjusted.
import ./factor { Factor, Ticks }
import ./split { Time }

pub data Quote { time: Time, bid: Ticks, ask: Ticks }

// Returns none if either price would overflow.
pub fn Quote.scaled(self, factor: Factor) -> Quote? {
  Quote { time: @time, bid: try factor.apply(@bid), ask: try factor.apply(@ask) }
}
