// Laws about several calls. This file is only here for its proofs, and users can't import it.
import ./factor { Factor, Ticks }
import ./splitadjust { Bar, PricePath, Quote }

// Applies the factors in turn, and also as one composed factor. Returns both prices, or none if a
// step had to round or something overflowed.
pub fn in_turn_and_composed(steps: [Factor], price: Ticks) -> (Ticks, Ticks?)? {
  claim if result is some((in_turn, at_once)) { at_once == in_turn }

  var in_turn = price, composed = Factor.one()
  for step in steps {
    // The factors so far, composed, take the first price exactly to the current one.
    invariant is_exact(composed, price, in_turn)

    next = try step.apply(in_turn)
    if i128(next) * step.denominator != i128(in_turn) * step.numerator { return none }
    product = try composed.compose(step)
    proof exact_steps_compose(composed, step, product, price, in_turn, next)
    (in_turn, composed) = (next, product)
  }

  proof exact_price_is_kept(composed, price, in_turn)
  (in_turn, composed.apply(price))
}

spec fn is_exact(factor: Factor, price: Ticks, adjusted: Ticks) -> Bool {
  adjusted * factor.denominator == price * factor.numerator
}

proof fn exact_steps_compose(
  a: Factor,
  b: Factor,
  product: Factor,
  price: Ticks,
  between: Ticks,
  last: Ticks,
) {
  require product.is_product(a, b), is_exact(a, price, between), is_exact(b, between, last)
  claim is_exact(product, price, last)
}

proof fn exact_price_is_kept(factor: Factor, price: Ticks, adjusted: Ticks) {
  require is_exact(factor, price, adjusted)
  require Int.min_value() <= price <= Int.max_value(),
    Int.min_value() <= adjusted <= Int.max_value()
  claim factor.apply(price) == adjusted
}

proof fn rounding_keeps_order(
  factor: Factor,
  low: Ticks,
  high: Ticks,
  new_low: Ticks,
  new_high: Ticks,
) {
  require factor.rounds_to(low, new_low), factor.rounds_to(high, new_high)
  claim if low <= high { new_low <= new_high }
}

// A handler never sees a crossed market, or a negative price, that the feed didn't send.
pub fn quote_stays_sane(path: PricePath<16>, raw: Quote) -> Quote {
  claim if succeeds and raw.bid <= raw.ask { result.bid <= result.ask }
  claim if succeeds and raw.bid >= 0 { result.bid >= 0 }
  claim if succeeds and raw.ask >= 0 { result.ask >= 0 }

  path.adjust_quote(raw)
}

// A trade at the bid is still at the bid, whichever call adjusts it.
pub fn trade_matches_quote(path: PricePath<16>, raw: Quote) -> Bool {
  claim if succeeds { result }

  quote = path.adjust_quote(raw)
  trade = path.adjust_price(raw.time, raw.bid)
  trade == quote.bid
}

// A bar's open and close stay between its low and its high.
pub proof fn bar_keeps_its_shape(factor: Factor, raw: Bar, bar: Bar) {
  require bar.is_adjusted(raw, factor)
  claim if raw.low <= raw.high { bar.low <= bar.high }
  claim if raw.low <= raw.open <= raw.high { bar.low <= bar.open <= bar.high }
  claim if raw.low <= raw.close <= raw.high { bar.low <= bar.close <= bar.high }

  // Each pair of prices keeps its order.
  rounding_keeps_order(factor, raw.low, raw.high, bar.low, bar.high)
  rounding_keeps_order(factor, raw.low, raw.open, bar.low, bar.open)
  rounding_keeps_order(factor, raw.open, raw.high, bar.open, bar.high)
  rounding_keeps_order(factor, raw.low, raw.close, bar.low, bar.close)
  rounding_keeps_order(factor, raw.close, raw.high, bar.close, bar.high)
}
