// What a list of splits should do to prices, worked out from a holding of shares that goes through
// them all. This file is only for proofs, and knows nothing of how a path stores its factors.
import ./factor { Factor }
import ./prices { Bar }
import ./split { Basis, Split, Time, effect_of }
import ./timeline { is_timeline }

// Whether a factor is the exact product of these splits for a price at `time`: at the adjusted
// price, the holding on the basis is worth what the holding at that time was at the raw price.
pub spec fn is_factor_of(factor: Factor, splits: [Split], basis: Basis, time: Time) -> Bool {
  factor.numerator * shares_on(splits, basis) == factor.denominator * shares_at(splits, time)
}

// Whether that product can be written in 64-bit terms.
pub spec fn has_factor(splits: [Split], basis: Basis, time: Time) -> Bool {
  any factor: Factor { is_factor_of(factor, splits, basis, time) }
}

// Whether a price of this bar would overflow under these splits.
pub spec fn overflows_bar(splits: [Split], basis: Basis, bar: Bar) -> Bool {
  any factor: Factor {
    is_factor_of(factor, splits, basis, bar.time) and bar.overflows(factor)
  }
}

// Whether a factor is right for all the time that follows just the first `count` splits.
pub spec fn is_factor_after(factor: Factor, splits: [Split], basis: Basis, count: Int) -> Bool {
  every time: Time {
    if is_after(splits, count, time) { is_factor_of(factor, splits, basis, time) }
  }
}

// Whether just the first `count` splits are in effect at this time.
pub spec fn is_after(splits: [Split], count: Int, time: Time) -> Bool {
  0 <= count <= splits.size
    and (count == 0 or splits[count - 1].effective <= time)
    and (count == splits.size or time < splits[count].effective)
}

// Whether the factor beyond this split doesn't fit, and it's the first such split going outward
// from the basis. One that's before the basis comes ahead of any that's after it.
pub spec fn is_first_overflow(named: Split, splits: [Split], basis: Basis) -> Bool {
  splits.has(named)
    and not has_factor(splits, basis, named.time_beyond(basis))
    and every other in splits {
      if named.effective < other.effective <= basis.time()
          or basis.time() < named.effective and other.effective < named.effective {
        has_factor(splits, basis, other.time_beyond(basis))
      }
    }
}

// The holding starts as the product of every `old_shares`, so it's always a whole number.
pub spec fn shares_at(splits: [Split], time: Time) -> Int {
  product(splits.map(split => split.shares_at(time)))
}

pub spec fn shares_on(splits: [Split], basis: Basis) -> Int {
  product(splits.map(split => split.shares_on(basis)))
}

// Applies the splits to a price one at a time. Returns none if a step isn't a whole number of
// ticks.
pub spec fn in_turn(splits: [Split], basis: Basis, time: Time, price: Int) -> Int? {
  split = splits.last() else return price
  worth = (try in_turn(splits[..splits.size - 1], basis, time, price)) * split.shares_at(time)
  shares = split.shares_on(basis)
  if shares >= 1 and worth % shares == 0 { worth / shares } else { none }
}

pub spec fn product(numbers: [Int]) -> Int {
  last = numbers.last() else return 1
  product(numbers[..numbers.size - 1]) * last
}

proof fn product_without(numbers: [Int], at: Int) {
  require 0 <= at < numbers.size
  claim product(numbers) == product(numbers.without(at)) * numbers[at]

  if at < numbers.size - 1 { product_without(numbers[..numbers.size - 1], at) }
}

// A split multiplies the holding in the same way wherever it is in the list.
proof fn shares_without(splits: [Split], at: Int, basis: Basis, time: Time) {
  spec others = splits.without(at)

  require 0 <= at < splits.size

  claim shares_at(splits, time) == shares_at(others, time) * splits[at].shares_at(time)
  claim shares_on(splits, basis) == shares_on(others, basis) * splits[at].shares_on(basis)

  at_time = splits.map(split => split.shares_at(time))
  product_without(at_time, at)
  prove at_time.without(at) == others.map(split => split.shares_at(time))

  on_basis = splits.map(split => split.shares_on(basis))
  product_without(on_basis, at)
  prove on_basis.without(at) == others.map(split => split.shares_on(basis))
}

// With a new split, the factor is the one without it times the split's effect, and no other.
pub proof fn new_split_composes(
  held: [Split],
  split: Split,
  basis: Basis,
  time: Time,
  earlier: Factor,
) {
  spec splits = timeline.with_split(held, split)
  spec effect = effect_of(split, time, basis.time())

  require Int.min_value() <= time <= Int.max_value()
  require is_timeline(held), split.is_valid(), is_factor_of(earlier, held, basis, time)

  claim every later: Factor {
    later.is_product(earlier, effect) == is_factor_of(later, splits, basis, time)
  } by {
    at = timeline.place_of(held, split.effective)
    prove splits.without(at) == held and splits[at] == split
    shares_without(splits, at, basis, time)
    shares_are_positive(held, basis)
    ratios_multiply(
      later,
      earlier,
      effect,
      shares_at(held, time),
      shares_on(held, basis),
      split.shares_at(time),
      split.shares_on(basis),
    )
  }
}

proof fn ratios_multiply(
  composed: Factor,
  a: Factor,
  b: Factor,
  a_top: Int,
  a_bottom: Int,
  b_top: Int,
  b_bottom: Int,
) {
  require a_bottom >= 1, a.numerator * a_bottom == a.denominator * a_top
  require b_bottom >= 1, b.numerator * b_bottom == b.denominator * b_top
  claim composed.is_product(a, b)
    == (composed.numerator * (a_bottom * b_bottom) == composed.denominator * (a_top * b_top))

  // Over one denominator, this is a step from the first ratio by the second.
  ratio_steps(composed, a, b, a_top * b_top, a_top * b_bottom, a_bottom * b_bottom, b_top, b_bottom)
}

pub proof fn shares_are_positive(splits: [Split], basis: Basis) {
  require every split in splits { split.is_valid() }
  claim shares_on(splits, basis) >= 1
}

// As a split takes effect, the factor changes by just its ratio.
pub proof fn factor_steps_by_ratio(
  splits: [Split],
  basis: Basis,
  split: Split,
  earlier: Factor,
  later: Factor,
) {
  require splits.has(split), every each in splits { each.is_valid() }
  require every j in 0..splits.size {
    every i in 0..j { splits[i].effective < splits[j].effective }
  }

  require is_factor_of(earlier, splits, basis, split.effective - 1)
  require is_factor_of(later, splits, basis, split.effective)
  claim earlier.numerator * later.denominator * split.new_shares
    == later.numerator * earlier.denominator * split.old_shares

  index = splits.find(split) else return
  shares_step_by_ratio(splits, index)
  shares_are_positive(splits, basis)
}

proof fn shares_step_by_ratio(splits: [Split], index: Int) {
  spec split = splits[index]

  require is_timeline(splits), 0 <= index < splits.size

  claim shares_at(splits, split.effective - 1) * split.new_shares
    == shares_at(splits, split.effective) * split.old_shares

  // No other split takes effect at that time, so the two holdings differ only by this one.
  before = splits.map(each => each.shares_at(split.effective - 1))
  after = splits.map(each => each.shares_at(split.effective))
  product_without(before, index)
  product_without(after, index)
  prove before.without(index) == after.without(index)
}

// The splits, the basis and the time leave no choice of factor.
pub proof fn factor_is_unique(found: Factor, splits: [Split], basis: Basis, time: Time) {
  require is_timeline(splits), is_factor_of(found, splits, basis, time)
  claim every other: Factor {
    if is_factor_of(other, splits, basis, time) { other == found }
  } by {
    shares_are_positive(splits, basis)
    factor.same_value_is_equal(other, found, shares_at(splits, time), shares_on(splits, basis))
  }
}

// A factor that's right at one time is right until the next split, and back to the last.
pub proof fn factor_lasts(found: Factor, splits: [Split], basis: Basis, count: Int, known: Time) {
  require is_timeline(splits), is_after(splits, count, known)
  require is_factor_of(found, splits, basis, known)
  claim is_factor_after(found, splits, basis, count)

  prove every time: Time {
    if is_after(splits, count, time) { shares_at(splits, time) == shares_at(splits, known) }
  } by {
    prove splits.map(split => split.shares_at(time)) == splits.map(split => split.shares_at(known))
  }
}

pub proof fn basis_has_factor_one(splits: [Split], basis: Basis, count: Int) {
  require is_timeline(splits), is_after(splits, count, basis.time())
  claim is_factor_after(Factor.one(), splits, basis, count)

  // At the basis's own time, the holding is the one on the basis.
  prove splits.map(split => split.shares_at(basis.time()))
    == splits.map(split => split.shares_on(basis))

  // So 1 is right at the basis's own time, and all through its period.
  factor_lasts(Factor.one(), splits, basis, count, basis.time())
}

// Beyond a split, the factor is the one on its basis side times the split's effect, and no other.
pub proof fn factor_steps_outward(splits: [Split], basis: Basis, at: Int, near: Factor) {
  spec split = splits[at]
  spec is_in_basis = split.effective <= basis.time()
  spec beyond = split.time_beyond(basis)
  spec effect = effect_of(split, beyond, basis.time())

  require is_timeline(splits), 0 <= at < splits.size
  require is_factor_after(near, splits, basis, if is_in_basis { at + 1 } else { at })

  claim every far: Factor {
    far.is_product(near, effect) == is_factor_of(far, splits, basis, beyond)
  } by {
    within = if is_in_basis { split.effective } else { split.effective - 1 }
    shares_step_by_ratio(splits, at)
    shares_are_positive(splits, basis)
    ratio_steps(
      far,
      near,
      effect,
      shares_at(splits, beyond),
      shares_at(splits, within),
      shares_on(splits, basis),
      split.shares_at(beyond),
      split.shares_at(within),
    )
  }

  claim every far: Factor {
    if is_factor_of(far, splits, basis, beyond) {
      is_factor_after(far, splits, basis, if is_in_basis { at } else { at + 1 })
    }
  } by {
    factor_lasts(far, splits, basis, if is_in_basis { at } else { at + 1 }, beyond)
  }
}

proof fn ratio_steps(
  far: Factor,
  near: Factor,
  step: Factor,
  far_top: Int,
  near_top: Int,
  bottom: Int,
  step_top: Int,
  step_bottom: Int,
) {
  require bottom >= 1, step_bottom >= 1, far_top * step_bottom == near_top * step_top
  require near.numerator * bottom == near.denominator * near_top
  require step.numerator * step_bottom == step.denominator * step_top
  claim far.is_product(near, step) == (far.numerator * bottom == far.denominator * far_top)

  prove far_top * step.denominator == near_top * step.numerator
  prove (
    far.numerator * near.denominator * step.denominator
      - far.denominator * near.numerator * step.numerator
  ) * bottom
    == (far.numerator * bottom - far.denominator * far_top) * (near.denominator * step.denominator)
}

proof fn product_of_parts(numbers: [Int], count: Int) {
  require 0 <= count <= numbers.size
  claim product(numbers) == product(numbers[..count]) * product(numbers[count..])

  if count < numbers.size { product_of_parts(numbers[..numbers.size - 1], count) }
}

proof fn shares_of_parts(splits: [Split], count: Int, basis: Basis, time: Time) {
  spec older = splits[..count]
  spec newer = splits[count..]

  require 0 <= count <= splits.size

  claim shares_at(splits, time) == shares_at(older, time) * shares_at(newer, time)
  claim shares_on(splits, basis) == shares_on(older, basis) * shares_on(newer, basis)

  at_time = splits.map(split => split.shares_at(time))
  product_of_parts(at_time, count)
  prove at_time[..count] == older.map(split => split.shares_at(time))
  prove at_time[count..] == newer.map(split => split.shares_at(time))

  on_basis = splits.map(split => split.shares_on(basis))
  product_of_parts(on_basis, count)
  prove on_basis[..count] == older.map(split => split.shares_on(basis))
  prove on_basis[count..] == newer.map(split => split.shares_on(basis))
}

// A factor is still right without the oldest splits just when they leave the holding as it is on
// the basis.
proof fn older_shares_cancel(found: Factor, splits: [Split], count: Int, basis: Basis, time: Time) {
  spec older = splits[..count]
  spec newer = splits[count..]

  require is_timeline(splits), 0 <= count <= splits.size, is_factor_of(found, splits, basis, time)

  claim is_factor_of(found, newer, basis, time)
    == (shares_at(older, time) == shares_on(older, basis))

  shares_of_parts(splits, count, basis, time)
  shares_are_positive(older, basis)
  equal_parts_cancel(
    found.numerator * shares_on(newer, basis),
    shares_on(older, basis),
    found.denominator * shares_at(newer, time),
    shares_at(older, time),
  )
}

proof fn equal_parts_cancel(a: Int, a_times: Int, b: Int, b_times: Int) {
  require a >= 1, a_times >= 1, a * a_times == b * b_times
  claim (a == b) == (a_times == b_times)
}

// The first `count` splits are in effect from `start`, which has the factor `first`. Any later
// factor is still right without them just when they're all in the basis, or `first` is 1.
pub proof fn factor_without_oldest(
  splits: [Split],
  basis: Basis,
  count: Int,
  start: Time,
  first: Factor,
  time: Time,
  found: Factor,
) {
  spec older = splits[..count]
  spec newer = splits[count..]

  require is_timeline(splits), is_after(splits, count, start), start <= time
  require start == if count == 0 { Int.min_value() } else { splits[count - 1].effective }
  require is_factor_of(first, splits, basis, start), is_factor_of(found, splits, basis, time)

  claim is_factor_of(found, newer, basis, time) == (start <= basis.time() or first == Factor.one())

  older_shares_cancel(found, splits, count, basis, time)
  older_shares_cancel(first, splits, count, basis, start)
  prove older.map(split => split.shares_at(time)) == older.map(split => split.shares_at(start))
  if start <= basis.time() {
    prove older.map(split => split.shares_at(time)) == older.map(split => split.shares_on(basis))
  } else {
    // With none of the newer splits between the basis and `start`, they'd give it the factor 1.
    basis_has_factor_one(newer, basis, 0)
    factor_is_unique(Factor.one(), newer, basis, start)
  }
}

proof fn in_turn_keeps_worth(splits: [Split], basis: Basis, time: Time, price: Int) {
  claim if in_turn(splits, basis, time, price) is some(ticks) {
    ticks * shares_on(splits, basis) == price * shares_at(splits, time)
  }

  split = splits.last() else return
  earlier = splits[..splits.size - 1]
  in_turn_keeps_worth(earlier, basis, time, price)
  shares_without(splits, splits.size - 1, basis, time)
  between = in_turn(earlier, basis, time, price) else return
  ticks = in_turn(splits, basis, time, price) else return
  prove ticks * split.shares_on(basis) == between * split.shares_at(time)
}

proof fn product_ignores_order(a: [Int], b: [Int]) {
  require is_permutation(a, b)
  claim product(a) == product(b)
  decreases a.size

  // Without one number that they share, the lists are still permutations of each other.
  last = a.last() else return
  at = b.find(last) else return
  product_without(b, at)
  product_ignores_order(a[..a.size - 1], b.without(at))
}

// The factor of some splits takes a price exactly to where they take it in turn, in any order.
pub proof fn factor_matches_in_turn(
  factor: Factor,
  splits: [Split],
  order: [Split],
  basis: Basis,
  time: Time,
  price: Int,
) {
  require is_factor_of(factor, splits, basis, time), every split in splits { split.is_valid() }
  require is_permutation(order, splits)
  claim if in_turn(order, basis, time, price) is some(ticks) {
    ticks * factor.denominator == price * factor.numerator
  }

  // The order doesn't change the holding at that time.
  product_ignores_order(
    order.map(split => split.shares_at(time)),
    splits.map(split => split.shares_at(time)),
  )

  // Nor does it change the holding on the basis.
  permutation_map(order, splits, split => split.shares_on(basis))
  product_ignores_order(
    order.map(split => split.shares_on(basis)),
    splits.map(split => split.shares_on(basis)),
  )

  in_turn_keeps_worth(order, basis, time, price)
  shares_are_positive(splits, basis)
}
