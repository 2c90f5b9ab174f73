// A factor that's been prepared so that prices from 0 up to a limit need no division.
import u128
import ./factor { Factor, Ticks }

// Two numbers up to this have a sum that fits in Ticks.
const half_range = (1 << 62) - 1

// `whole + fraction / 2^64` is the factor, rounded up by less than 2^-64.
//
// That is close enough to round a price up to `fast_limit` exactly. The true product is a multiple
// of 1 / denominator, so if it's below a half tick, it's below by at least 1 / (2 * denominator).
// The error is less than price / 2^64, which the limit keeps smaller than that.
pub type Multiplier { pub readonly factor: Factor, whole: u64, fraction: u64, fast_limit: u64 }
  where fast_limit <= half_range and fast_limit * whole <= half_range
  claim @fast_limit * @factor.denominator <= half_range
  claim 0
    <= (@whole * (1 << 64) + @fraction) * @factor.denominator - @factor.numerator * (1 << 64)
    < @factor.denominator

pub fn Multiplier.new(factor: Factor) -> Multiplier {
  whole = factor.numerator / factor.denominator
  (fraction, remainder) = (factor.numerator % factor.denominator).div_wide(0, factor.denominator)
  Multiplier {
    factor,
    whole,
    fraction: if remainder == 0 { fraction } else { fraction + 1 },
    fast_limit: half_range / max(whole, factor.denominator),
  }
}

// Whether `apply_fast` can take this price. A negative one has its top bit set, so as a u64 it's
// over any limit.
pub inline fn Multiplier.is_fast(self, price: Ticks) -> Bool { u64.wrap(price) <= @fast_limit }

pub inline fn Multiplier.apply_fast(self, price: Ticks) -> Ticks {
  require @is_fast(price)
  claim @factor.rounds_to(price, result)

  ticks = u64.wrap(price)
  part = u128.mul_wide(ticks, @fraction)

  // The top bit of the low word is the half tick.
  rounded = ticks * @whole + part.high + (part.low >> 63)
  proof fixed_point_is_exact(
    @whole * (1 << 64) + @fraction,
    @factor.numerator,
    @factor.denominator,
    price,
    rounded,
  )
  Int(rounded)
}

pub inline fn Multiplier.apply(self, price: Ticks) -> Ticks? {
  claim @factor.gives(price, result)

  if @is_fast(price) { @apply_fast(price) } else { @factor.apply(price) }
}

// Rounding `price * fixed / 2^64` gives the same ticks as rounding the true product.
proof fn fixed_point_is_exact(
  fixed: Int,
  numerator: Int,
  denominator: Int,
  price: Int,
  ticks: Int,
) {
  require 0 <= fixed * denominator - numerator * (1 << 64) < denominator
  require 0 <= price, price * denominator <= half_range
  require 0 <= price * fixed + (1 << 63) - ticks * (1 << 64) < 1 << 64
  claim -denominator < 2 * (ticks * denominator - price * numerator) <= denominator

  excess = fixed * denominator - numerator * (1 << 64)
  rest = price * fixed + (1 << 63) - ticks * (1 << 64)

  // Within the limit, the excess adds up to less than the 2^63 of one step in the equation below.
  prove 0 <= price * excess <= half_range
  prove 0 <= rest * denominator < denominator * (1 << 64)

  // So the bounds on `rest` carry over to the true error, which is a whole number of steps.
  prove rest * denominator
    == price * excess + (1 << 63) * (denominator - 2 * (ticks * denominator - price * numerator))
}
