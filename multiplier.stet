// A factor that's been prepared so that ordinary prices need no division.
import hint
import u128
import ./factor { Factor, Ticks }

// Two numbers up to this have a sum that fits in Ticks.
const half_range = (1 << 62) - 1

// `whole + fraction / 2^64` is the factor, rounded up by less than 2^-64.
//
// That is close enough to round a price up to `fast_limit` exactly. The true product is a multiple
// of 1 / denominator, so if it's below a half tick, it's below by at least 1 / (2 * denominator).
// The error is less than price / 2^64, which the limit keeps smaller than that.
pub type Multiplier { pub readonly factor: Factor, whole: u64, fraction: u64, fast_limit: u64 }
  where fast_limit <= half_range and fast_limit * whole <= half_range
  claim @fast_limit * @factor.denominator <= half_range
  claim 0
    <= (@whole * (1 << 64) + @fraction) * @factor.denominator - @factor.numerator * (1 << 64)
    < @factor.denominator

pub fn Multiplier.new(factor: Factor) -> Multiplier {
  whole = factor.numerator / factor.denominator
  (fraction, remainder) = (factor.numerator % factor.denominator).div_wide(0, factor.denominator)
  Multiplier {
    factor,
    whole,
    fraction: if remainder == 0 { fraction } else { fraction + 1 },
    fast_limit: half_range / max(whole, factor.denominator),
  }
}

// Whether `apply_fast` can take this price. A negative one has its top bit set, so as a u64 it's
// over any limit.
pub inline fn Multiplier.is_fast(self, price: Ticks) -> Bool { u64.wrap(price) <= @fast_limit }

pub inline fn Multiplier.apply_fast(self, price: Ticks) -> Ticks {
  require @is_fast(price)

  ticks = u64.wrap(price)
  part = u128.mul_wide(ticks, @fraction)

  // The top bit of the low word is the half tick.
  Int(ticks * @whole + part.high + (part.low >> 63))
}

pub inline fn Multiplier.apply(self, price: Ticks) -> Ticks? {
  tested claim result == @factor.apply(price)

  if @is_fast(price) { return @apply_fast(price) }
  hint.cold_path()
  @factor.apply(price)
}
