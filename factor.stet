// Exact ratios of 64-bit integers, by which prices are multiplied.
import u128

// A price, as a whole number of ticks. It may be zero or negative.
pub type Ticks = Int

pub type Term = u64 where it >= 1

// A positive ratio in lowest terms, so two factors with the same value are equal.
pub type Factor { pub readonly numerator: Term, pub readonly denominator: Term }

pub Factor is Equal

pub Factor is Shown {
  fn text(self) -> Text { "{@numerator}/{@denominator}" }
}

pub fn Factor.one() -> Factor { Factor { numerator: 1, denominator: 1 } }

pub fn Factor.new(numerator: Term, denominator: Term) -> Factor {
  common = numerator.gcd(denominator)
  Factor { numerator: numerator / common, denominator: denominator / common }
}

pub fn Factor.inverse(self) -> Factor {
  Factor { numerator: @denominator, denominator: @numerator }
}

// Returns the exact product, or none if a term of it needs more than 64 bits in lowest terms.
pub fn Factor.compose(self, other: Factor) -> Factor? {
  // Both factors are in lowest terms, so only a numerator of one and the denominator of the other
  // can cancel. Doing that first means that a product only overflows if the answer does.
  left = Factor(@numerator, other.denominator)
  right = Factor(other.numerator, @denominator)
  numerator = u128.mul_wide(left.numerator, right.numerator)
  denominator = u128.mul_wide(left.denominator, right.denominator)
  if numerator.high != 0 or denominator.high != 0 { return none }
  Factor { numerator: numerator.low, denominator: denominator.low }
}

// Multiplies a price by the factor, and rounds half away from zero. Returns none if the answer
// doesn't fit in 64 bits.
pub fn Factor.apply(self, price: Ticks) -> Ticks? {
  claim @gives(price, result)

  product = u128.mul_wide(u64(i128(price).abs()), @numerator)
  if product.high >= @denominator { return none }
  (quotient, remainder) = product.high.div_wide(product.low, @denominator)
  rounded = i128(quotient) + Int(remainder >= @denominator - remainder)
  Int.of(if price < 0 { -rounded } else { rounded })
}

// Whether `ticks` is within half a tick of `price * self`, and is the further from zero in a tie.
pub spec fn Factor.rounds_to(self, price: Int, ticks: Int) -> Bool {
  twice_error = 2 * (ticks * @denominator - price * @numerator)
  if price >= 0 {
    -@denominator < twice_error <= @denominator
  } else {
    -@denominator <= twice_error < @denominator
  }
}

// Whether `price * self` is nearer to some number outside Ticks, or rounds to one in a tie.
pub spec fn Factor.overflows(self, price: Int) -> Bool {
  2 * price * @numerator >= (2 * Int.max_value() + 1) * @denominator
    or 2 * price * @numerator <= (2 * Int.min_value() - 1) * @denominator
}

// Whether `adjusted` is the right answer for a price, which is none just when that overflows.
pub spec fn Factor.gives(self, price: Int, adjusted: Ticks?) -> Bool {
  if adjusted is some(ticks) { @rounds_to(price, ticks) } else { @overflows(price) }
}
