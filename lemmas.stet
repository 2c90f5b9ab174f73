// The terms and steps that the laws in proved.stet use. None of these is a promise to users.
part of proved

// What `adjust_price` gives, or none if it fails.
pub fn adjusted<capacity>(path: PricePath<capacity>, time: Time, price: Ticks) -> Ticks? {
  some(path.adjust_price(time, price)) catch _ { none }
}

proof fn equal_factors_give_equal_prices<capacity>(
  path: PricePath<capacity>,
  other: PricePath<capacity>,
  time: Time,
  price: Ticks,
) {
  require path.factor_at(time) == other.factor_at(time)
  claim adjusted(path, time, price) == adjusted(other, time, price)

  factor.equal_values_round_alike(
    path.factor_at(time),
    price,
    adjusted(path, time, price),
    other.factor_at(time),
    price,
    adjusted(other, time, price),
  )
}

// Whether the factor takes a price to just this many ticks.
spec fn needs_no_rounding(factor: Factor, price: Int, ticks: Int) -> Bool {
  ticks * factor.denominator == price * factor.numerator
}

proof fn exact_steps_compose(
  a: Factor,
  b: Factor,
  product: Factor,
  price: Ticks,
  between: Ticks,
  last: Ticks,
) {
  require product.is_product(a, b),
    needs_no_rounding(a, price, between),
    needs_no_rounding(b, between, last)
  claim needs_no_rounding(product, price, last)
}

// A price that needs no rounding is given as it is, or not at all if it doesn't fit.
proof fn exact_price_is_given(factor: Factor, price: Int, exact: Int, given: Ticks?) {
  require needs_no_rounding(factor, price, exact), factor.gives(price, given)
  claim if given is some(ticks) { ticks == exact }
  claim factor.overflows(price) == not (Int.min_value() <= exact <= Int.max_value())
}

proof fn rounding_keeps_order(
  factor: Factor,
  low: Ticks,
  high: Ticks,
  new_low: Ticks,
  new_high: Ticks,
) {
  require factor.rounds_to(low, new_low), factor.rounds_to(high, new_high)
  claim if low <= high { new_low <= new_high }
}
