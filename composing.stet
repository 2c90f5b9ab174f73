// Works out the periods of a path, each with its composed factor.
import ./factor { Factor, has_product }
import ./holding { is_factor_after, is_inserted }
import ./multiplier { Multiplier }
import ./periods {
  Period, all_time, factor_at, find, has_exact_factors, has_split_at, is_ordered, splits_of,
}
import ./split { Basis, NonzeroSplit, Split, Time }
import ./timeline { is_timeline }

// Writes to `out` the periods of a whole list of splits, which has the oldest first. If a factor
// would overflow, returns the split beyond which it does.
//
// This works outward from the basis, so each product on the way is some period's own factor, and
// nothing overflows that the answer doesn't need.
pub fn compose_all(splits: [NonzeroSplit], basis: Basis, edit out: [Period]) -> Split? {
  require out.size == splits.size + 1
  proved require is_timeline(splits)
  claim if result is some(named) {
    holding.is_first_overflow(named, splits, basis)
  } else {
    is_ordered(out) and splits_of(out) == splits and has_exact_factors(out, basis)
  }

  in_basis = splits.partition_point(split => split.effective <= basis.time())
  var factor = Factor.one()
  proof holding.basis_has_factor_one(splits, basis, in_basis)
  out[splits.size - in_basis] = period_after(splits, in_basis, factor)
  for at in reverse 0..in_basis {
    // The running factor is that of the period that was written last.
    invariant is_factor_after(factor, splits, basis, at)
    invariant every done in splits.size - in_basis..splits.size - at + 1 {
      is_period_after(out[done], splits, basis, splits.size - done)
    }

    invariant every done in at..in_basis {
      holding.has_factor(splits, basis, splits[done].time_beyond(basis))
    }

    split = splits[at]
    proof holding.factor_steps_outward(splits, basis, at, factor)

    // A split has the same effect at every time before it.
    effect = split.effect(Int.min_value(), basis.time())
    prove effect == split.effect(split.time_beyond(basis), basis.time())
    factor = factor.compose(effect) else return split
    out[splits.size - at] = period_after(splits, at, factor)
  }

  factor = Factor.one()
  for at in in_basis..splits.size {
    invariant every done in splits.size - at..out.size {
      is_period_after(out[done], splits, basis, splits.size - done)
    }

    invariant every done in 0..at {
      holding.has_factor(splits, basis, splits[done].time_beyond(basis))
    }

    split = splits[at]
    proof holding.factor_steps_outward(splits, basis, at, factor)
    factor = factor.compose(split.effect(split.effective, basis.time())) else return split
    out[splits.size - at - 1] = period_after(splits, at + 1, factor)
  }

  proof periods_after_are_exact(out, splits, basis)
  none
}

// Returns the period that follows the first `count` splits.
fn period_after(splits: [NonzeroSplit], count: Size, factor: Factor) -> Period {
  require count <= splits.size

  opening = if count == 0 { all_time().opening } else { splits[count - 1] }
  Period { opening, multiplier: Multiplier(factor) }
}

// Whether `period` is what `compose_all` should write for the time after `count` splits.
spec fn is_period_after(period: Period, splits: [Split], basis: Basis, count: Int) -> Bool {
  0 <= count <= splits.size
    and period.opening == (if count == 0 { all_time().opening } else { splits[count - 1] })
    and is_factor_after(period.multiplier.factor, splits, basis, count)
}

proof fn periods_after_are_exact(periods: [Period], splits: [Split], basis: Basis) {
  require is_timeline(splits), periods.size == splits.size + 1, periods.size <= Size.max_items()
  require every at in 0..periods.size {
    is_period_after(periods[at], splits, basis, splits.size - at)
  }

  claim is_ordered(periods) and splits_of(periods) == splits and has_exact_factors(periods, basis)

  // A time's period follows just the splits that are in effect then.
  prove every time: Time {
    holding.is_factor_of(factor_at(periods, time), splits, basis, time)
  } by {
    at = find(periods, time)
    prove holding.is_after(splits, splits.size - at, time)
  }
}

// Writes to `out` the periods that there are after a new split, which cuts one of them in two and
// is composed onto their factors. Returns false if a factor would overflow.
pub fn compose_split(periods: [Period], split: Split, basis: Time, edit out: [Period]) -> Bool {
  require periods.size >= 1, out.size == periods.size + 1, split.is_valid()
  proved require is_ordered(periods), not has_split_at(periods, split.effective)
  claim if result { is_ordered(out) and is_composed(out, periods, split, basis) }
  claim if result {
    every time: Time {
      has_split_at(out, time) == (time == split.effective or has_split_at(periods, time))
    }
  }

  claim if result { is_inserted(splits_of(out), splits_of(periods), split) }
  claim if not result { overflows(periods, split, basis) }

  cut = find(periods, split.effective)
  for at in 0..out.size {
    // The split's effect is the same all through a new period, so its opening time stands for it.
    invariant every done in 0..at { is_piece(out[done], done, periods, split, basis) }

    source = periods[if at <= cut { at } else { at - 1 }]
    opening = if at == cut { split } else { source.opening }
    factor =
      source.multiplier.factor.compose(split.effect(opening.effective, basis)) else return false
    out[at] = Period { opening, multiplier: Multiplier(factor) }
  }

  proof pieces_are_composed(out, periods, split, basis)
  proof pieces_keep_their_splits(out, periods, split, basis)
  true
}

// Whether every time's factor is its earlier one, times the split's effect at that time.
pub spec fn is_composed(after: [Period], before: [Period], split: Split, basis: Time) -> Bool {
  every time: Time {
    factor_at(after, time).is_product(factor_at(before, time), split.effect(time, basis))
  }
}

// Whether that product needs more than 64 bits at some time.
pub spec fn overflows(periods: [Period], split: Split, basis: Time) -> Bool {
  any time: Time {
    not has_product(factor_at(periods, time), split.effect(time, basis))
  }
}

// Whether `piece` is what `compose_split` should write at this position.
spec fn is_piece(piece: Period, at: Int, before: [Period], split: Split, basis: Time) -> Bool {
  cut = find(before, split.effective)
  source = before[if at <= cut { at } else { at - 1 }]
  piece.opening == (if at == cut { split } else { source.opening })
    and piece.multiplier.factor.is_product(
      source.multiplier.factor,
      split.effect(piece.opening.effective, basis),
    )
}

proof fn pieces_are_composed(after: [Period], before: [Period], split: Split, basis: Time) {
  require is_ordered(before), split.is_valid(), not has_split_at(before, split.effective)
  require after.size == before.size + 1, after.size <= Size.max_items()
  require Int.min_value() <= basis <= Int.max_value()
  require every at in 0..after.size { is_piece(after[at], at, before, split, basis) }
  claim is_ordered(after) and is_composed(after, before, split, basis)
  claim every time: Time {
    has_split_at(after, time) == (time == split.effective or has_split_at(before, time))
  }

  cut = find(before, split.effective)
  prove is_ordered(after)
  prove every time: Time {
    factor_at(after, time).is_product(factor_at(before, time), split.effect(time, basis))
  } by {
    at = find(after, time)
    source = find(before, time)
    prove after[cut].opening == split
    prove is_piece(after[at], at, before, split, basis)
    prove is_piece(after[source], source, before, split, basis)
    prove is_piece(after[source + 1], source + 1, before, split, basis)
    prove source == if at <= cut { at } else { at - 1 }
    prove split.effect(time, basis) == split.effect(after[at].opening.effective, basis)
  }
}

proof fn pieces_keep_their_splits(after: [Period], before: [Period], split: Split, basis: Time) {
  require is_ordered(before), split.is_valid()
  require after.size == before.size + 1, after.size <= Size.max_items()
  require Int.min_value() <= basis <= Int.max_value()
  require every at in 0..after.size { is_piece(after[at], at, before, split, basis) }
  claim is_inserted(splits_of(after), splits_of(before), split)

  older = before.size - 1 - find(before, split.effective)
  prove splits_of(after) == splits_of(before)[..older] + [split] + splits_of(before)[older..]
}

pub proof fn composing_stays_exact(after: [Period], before: [Period], split: Split, basis: Basis) {
  require before.size <= Size.max_items(), after.size <= Size.max_items()
  require is_ordered(before), is_ordered(after), has_exact_factors(before, basis), split.is_valid()
  require is_inserted(splits_of(after), splits_of(before), split)
  require is_composed(after, before, split, basis.time())
  claim has_exact_factors(after, basis)

  prove every time: Time {
    holding.is_factor_of(factor_at(after, time), splits_of(after), basis, time)
  } by {
    holding.composed_is_factor(
      splits_of(after),
      splits_of(before),
      split,
      basis,
      time,
      factor_at(after, time),
      factor_at(before, time),
    )
  }
}
