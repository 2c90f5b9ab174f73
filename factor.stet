// Exact ratios of 64-bit integers, by which prices are multiplied.
import u128
import ./divisors { are_coprime, euclid }

// A price, as a whole number of ticks. It may be zero or negative.
pub type Ticks = Int

pub type Term = u64 where it >= 1

// A positive ratio in lowest terms, so two factors with the same value are equal.
pub type Factor { pub readonly numerator: Term, pub readonly denominator: Term }
  claim are_coprime(@numerator, @denominator)

pub Factor is Equal

pub Factor is Shown {
  fn text(self) -> Text { "{@numerator}/{@denominator}" }
}

pub fn Factor.one() -> Factor { Factor { numerator: 1, denominator: 1 } }

pub fn Factor.new(numerator: Term, denominator: Term) -> Factor {
  spec greatest = euclid(numerator, denominator).gcd
  claim result.numerator * greatest == numerator and result.denominator * greatest == denominator

  proof divisors.quotients_are_coprime(numerator, denominator)
  common = divisors.gcd(numerator, denominator)
  Factor { numerator: numerator / common, denominator: denominator / common }
}

pub fn Factor.inverse(self) -> Factor {
  claim result.numerator == @denominator and result.denominator == @numerator

  Factor { numerator: @denominator, denominator: @numerator }
}

// Returns the exact product, or none if a term of it needs more than 64 bits in lowest terms.
pub fn Factor.compose(self, other: Factor) -> Factor? {
  claim if result is some(product) {
    product.is_product(self, other)
  } else {
    not has_product(self, other)
  }

  // Both factors are in lowest terms, so only a numerator of one and the denominator of the other
  // can cancel. Doing that first means that a product only overflows if the answer does.
  left = Factor(@numerator, other.denominator)
  right = Factor(other.numerator, @denominator)
  numerator = u128.mul_wide(left.numerator, right.numerator)
  denominator = u128.mul_wide(left.denominator, right.denominator)
  proof cancelled_product(self, other, left, right)
  if numerator.high != 0 or denominator.high != 0 {
    prove every product: Factor {
      if product.is_product(self, other) { false }
    } by {
      divisors.lowest_terms_are_least(
        numerator.value(),
        denominator.value(),
        product.numerator,
        product.denominator,
      )
    }

    return none
  }

  Factor { numerator: numerator.low, denominator: denominator.low }
}

// Multiplies a price by the factor, and rounds half away from zero. Returns none if the answer
// doesn't fit in 64 bits.
pub fn Factor.apply(self, price: Ticks) -> Ticks? {
  claim @gives(price, result)

  product = u128.mul_wide(u64(i128(price).abs()), @numerator)
  if product.high >= @denominator { return none }
  (quotient, remainder) = product.high.div_wide(product.low, @denominator)
  rounded = i128(quotient) + Int(remainder >= @denominator - remainder)
  Int.of(if price < 0 { -rounded } else { rounded })
}

pub spec fn Factor.is_product(self, a: Factor, b: Factor) -> Bool {
  @numerator * a.denominator * b.denominator == @denominator * a.numerator * b.numerator
}

// Whether the product can be written exactly in 64-bit terms.
pub spec fn has_product(a: Factor, b: Factor) -> Bool {
  any product: Factor { product.is_product(a, b) }
}

// Whether `ticks` is within half a tick of `price * self`, and is the further from zero in a tie.
pub spec fn Factor.rounds_to(self, price: Int, ticks: Int) -> Bool {
  twice_error = 2 * (ticks * @denominator - price * @numerator)
  if price >= 0 {
    -@denominator < twice_error <= @denominator
  } else {
    -@denominator <= twice_error < @denominator
  }
}

// Whether `price * self` is nearer to some number outside Ticks, or rounds to one in a tie.
pub spec fn Factor.overflows(self, price: Int) -> Bool {
  2 * price * @numerator >= (2 * Int.max_value() + 1) * @denominator
    or 2 * price * @numerator <= (2 * Int.min_value() - 1) * @denominator
}

// Whether `adjusted` is the right answer for a price, which is none just when that overflows.
pub spec fn Factor.gives(self, price: Int, adjusted: Ticks?) -> Bool {
  if adjusted is some(ticks) {
    @rounds_to(price, ticks) and not @overflows(price)
  } else {
    @overflows(price)
  }
}

// Only one factor has the value `numerator / denominator`, so `==` compares values.
pub proof fn same_value_is_equal(a: Factor, b: Factor, numerator: Int, denominator: Int) {
  require denominator >= 1
  require a.numerator * denominator == a.denominator * numerator
  require b.numerator * denominator == b.denominator * numerator
  claim a == b

  // Each is in lowest terms, so neither has greater terms than the other.
  divisors.lowest_terms_are_least(a.numerator, a.denominator, b.numerator, b.denominator)
  divisors.lowest_terms_are_least(b.numerator, b.denominator, a.numerator, a.denominator)
}

// Once each numerator has been cancelled against the other denominator, what's left multiplies to
// the product in lowest terms.
proof fn cancelled_product(a: Factor, b: Factor, left: Factor, right: Factor) {
  spec left_gcd = euclid(a.numerator, b.denominator).gcd
  spec right_gcd = euclid(b.numerator, a.denominator).gcd
  spec numerator = left.numerator * right.numerator
  spec denominator = left.denominator * right.denominator

  require left.numerator * left_gcd == a.numerator, left.denominator * left_gcd == b.denominator
  require right.numerator * right_gcd == b.numerator, right.denominator * right_gcd == a.denominator

  claim are_coprime(numerator, denominator)
  claim every product: Factor {
    product.is_product(a, b) == (product.numerator * denominator == product.denominator * numerator)
  }

  divisors.divisors_are_coprime(left.numerator, right.denominator, left_gcd, right_gcd)
  divisors.divisors_are_coprime(right.numerator, left.denominator, right_gcd, left_gcd)
  divisors.products_are_coprime(
    left.numerator, right.numerator, left.denominator, right.denominator,
  )
}

// An adjusted price depends only on the exact value of the price times the factor.
pub proof fn equal_values_round_alike(
  a: Factor,
  a_price: Ticks,
  a_adjusted: Ticks?,
  b: Factor,
  b_price: Ticks,
  b_adjusted: Ticks?,
) {
  require a_price * a.numerator * b.denominator == b_price * b.numerator * a.denominator
  require a.gives(a_price, a_adjusted), b.gives(b_price, b_adjusted)
  claim a_adjusted == b_adjusted

  // Each test in `gives` compares the value with some number of half ticks.
  x = 2 * a_price * a.numerator
  y = 2 * b_price * b.numerator
  equal_ratios_compare_alike(x, a.denominator, y, b.denominator, 2 * Int.max_value() + 1)
  equal_ratios_compare_alike(x, a.denominator, y, b.denominator, 2 * Int.min_value() - 1)
  if a_adjusted is some(ticks) {
    equal_ratios_compare_alike(x, a.denominator, y, b.denominator, 2 * ticks - 1)
    equal_ratios_compare_alike(x, a.denominator, y, b.denominator, 2 * ticks + 1)
  }
}

proof fn equal_ratios_compare_alike(x: Int, x_unit: Int, y: Int, y_unit: Int, limit: Int) {
  require x_unit >= 1, y_unit >= 1, x * y_unit == y * x_unit
  claim (x < limit * x_unit) == (y < limit * y_unit)
  claim (x > limit * x_unit) == (y > limit * y_unit)
}
