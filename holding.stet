// What a list of splits should do to prices, worked out from a holding of shares that goes through
// them all. This file is only for proofs, and knows nothing of how a path stores its factors.
import ./factor { Factor }
import ./split { Basis, Split, Time }

// Whether a factor is the exact product of these splits for a price at `time`: at the adjusted
// price, the holding on the basis is worth what the holding at that time was at the raw price.
pub spec fn is_factor_of(factor: Factor, splits: [Split], basis: Basis, time: Time) -> Bool {
  factor.numerator * shares_on(splits, basis) == factor.denominator * shares_at(splits, time)
}

// The holding starts as the product of every `old_shares`, so it's always a whole number.
pub spec fn shares_at(splits: [Split], time: Time) -> Int {
  product(splits.map(split => split.shares_at(time)))
}

pub spec fn shares_on(splits: [Split], basis: Basis) -> Int {
  product(splits.map(split => split.shares_on(basis)))
}

// Applies the splits to a price one at a time. Returns none if a step isn't a whole number of
// ticks.
pub spec fn in_turn(splits: [Split], basis: Basis, time: Time, price: Int) -> Int? {
  split = splits.last() else return price
  worth = (try in_turn(splits[..splits.size - 1], basis, time, price)) * split.shares_at(time)
  shares = split.shares_on(basis)
  if shares >= 1 and worth % shares == 0 { worth / shares } else { none }
}

pub spec fn product(numbers: [Int]) -> Int {
  last = numbers.last() else return 1
  product(numbers[..numbers.size - 1]) * last
}

// Whether `after` is `before` with the split put in somewhere.
pub spec fn is_inserted(after: [Split], before: [Split], split: Split) -> Bool {
  any at in 0..=before.size { after == before[..at] + [split] + before[at..] }
}

proof fn product_without(numbers: [Int], at: Int) {
  require 0 <= at < numbers.size
  claim product(numbers) == product(numbers.without(at)) * numbers[at]

  if at < numbers.size - 1 { product_without(numbers[..numbers.size - 1], at) }
}

// A split multiplies the holding in the same way wherever it goes in the list.
proof fn inserted_shares(after: [Split], before: [Split], split: Split, basis: Basis, time: Time) {
  require is_inserted(after, before, split)
  claim shares_at(after, time) == shares_at(before, time) * split.shares_at(time)
  claim shares_on(after, basis) == shares_on(before, basis) * split.shares_on(basis)

  prove every at in 0..=before.size {
    if after == before[..at] + [split] + before[at..] {
      shares_at(after, time) == shares_at(before, time) * split.shares_at(time)
        and shares_on(after, basis) == shares_on(before, basis) * split.shares_on(basis)
    }
  } by {
    product_without(after.map(each => each.shares_at(time)), at)
    product_without(after.map(each => each.shares_on(basis)), at)
    prove after.map(each => each.shares_at(time)).without(at)
      == before.map(each => each.shares_at(time))
    prove after.map(each => each.shares_on(basis)).without(at)
      == before.map(each => each.shares_on(basis))
  }
}

// Composing a split's effect onto the factor of some splits gives the factor of them all.
pub proof fn composed_is_factor(
  after: [Split],
  before: [Split],
  split: Split,
  basis: Basis,
  time: Time,
  composed: Factor,
  earlier: Factor,
) {
  require Int.min_value() <= time <= Int.max_value()
  require split.is_valid(), is_inserted(after, before, split)
  require is_factor_of(earlier, before, basis, time)
  require composed.is_product(earlier, split.effect(time, basis.time()))
  claim is_factor_of(composed, after, basis, time)

  inserted_shares(after, before, split, basis, time)
  ratios_multiply(
    composed,
    earlier,
    split.effect(time, basis.time()),
    shares_at(before, time),
    shares_on(before, basis),
    split.shares_at(time),
    split.shares_on(basis),
  )
}

proof fn ratios_multiply(
  composed: Factor,
  a: Factor,
  b: Factor,
  a_top: Int,
  a_bottom: Int,
  b_top: Int,
  b_bottom: Int,
) {
  require composed.is_product(a, b)
  require a.numerator * a_bottom == a.denominator * a_top
  require b.numerator * b_bottom == b.denominator * b_top
  claim composed.numerator * (a_bottom * b_bottom) == composed.denominator * (a_top * b_top)

  difference = composed.numerator * (a_bottom * b_bottom) - composed.denominator * (a_top * b_top)
  prove difference * (a.denominator * b.denominator) == 0
}

pub proof fn shares_are_positive(splits: [Split], basis: Basis) {
  require every split in splits { split.is_valid() }
  claim shares_on(splits, basis) >= 1
}

// As a split takes effect, the factor changes by just its ratio.
pub proof fn factor_steps_by_ratio(
  splits: [Split],
  basis: Basis,
  split: Split,
  earlier: Factor,
  later: Factor,
) {
  require splits.has(split), every each in splits { each.is_valid() }
  require every j in 0..splits.size {
    every i in 0..j { splits[i].effective < splits[j].effective }
  }

  require is_factor_of(earlier, splits, basis, split.effective - 1)
  require is_factor_of(later, splits, basis, split.effective)
  claim earlier.numerator * later.denominator * split.new_shares
    == later.numerator * earlier.denominator * split.old_shares

  // No other split takes effect at that time, so the two holdings differ only by this one.
  index = splits.find(split) else return
  before = splits.map(each => each.shares_at(split.effective - 1))
  after = splits.map(each => each.shares_at(split.effective))
  product_without(before, index)
  product_without(after, index)
  prove before.without(index) == after.without(index)
  prove product(before) * split.new_shares == product(after) * split.old_shares

  shares_are_positive(splits, basis)
}

proof fn in_turn_keeps_worth(splits: [Split], basis: Basis, time: Time, price: Int) {
  claim if in_turn(splits, basis, time, price) is some(ticks) {
    ticks * shares_on(splits, basis) == price * shares_at(splits, time)
  }

  split = splits.last() else return
  earlier = splits[..splits.size - 1]
  in_turn_keeps_worth(earlier, basis, time, price)
  inserted_shares(splits, earlier, split, basis, time)
  between = in_turn(earlier, basis, time, price) else return
  ticks = in_turn(splits, basis, time, price) else return
  prove ticks * split.shares_on(basis) == between * split.shares_at(time)
}

proof fn product_ignores_order(a: [Int], b: [Int]) {
  require is_permutation(a, b)
  claim product(a) == product(b)
  decreases a.size

  // Without one number that they share, the lists are still permutations of each other.
  last = a.last() else return
  at = b.find(last) else return
  product_without(b, at)
  product_ignores_order(a[..a.size - 1], b.without(at))
}

// The factor of some splits takes a price exactly to where they take it in turn, in any order.
pub proof fn factor_matches_in_turn(
  factor: Factor,
  splits: [Split],
  order: [Split],
  basis: Basis,
  time: Time,
  price: Int,
) {
  require is_factor_of(factor, splits, basis, time), every split in splits { split.is_valid() }
  require is_permutation(order, splits)
  claim if in_turn(order, basis, time, price) is some(ticks) {
    ticks * factor.denominator == price * factor.numerator
  }

  // The order doesn't change the holding at that time.
  product_ignores_order(
    order.map(split => split.shares_at(time)),
    splits.map(split => split.shares_at(time)),
  )

  // Nor does it change the holding on the basis.
  permutation_map(order, splits, split => split.shares_on(basis))
  product_ignores_order(
    order.map(split => split.shares_on(basis)),
    splits.map(split => split.shares_on(basis)),
  )

  in_turn_keeps_worth(order, basis, time, price)
  shares_are_positive(splits, basis)
}
