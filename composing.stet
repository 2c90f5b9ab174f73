// Works out the periods of a path, each with its composed factor.
//
// There are two ways, only because adding is faster with its own. Both are proved to write the
// periods that `is_period_after` describes, so they agree.
import ./factor { Factor }
import ./holding { is_factor_after }
import ./multiplier { Multiplier }
import ./periods {
  Period, factor_at, find, has_exact_factors, is_ordered, splits_of, start_of_time,
}
import ./split { Basis, NonzeroSplit, Split, Time, effect_of, to_new_shares, to_old_shares }
import ./timeline { has_time, is_timeline, with_split }

// Writes to `out` the periods of a whole list of splits, which has the oldest first. If a factor
// would overflow, returns the split beyond which it does.
//
// This works outward from the basis, so each product on the way is some period's own factor, and
// nothing overflows that the answer doesn't need.
pub fn compose_all(splits: [NonzeroSplit], basis: Basis, edit out: [Period]) -> Split? {
  require out.size == splits.size + 1
  proved require is_timeline(splits)
  claim if result is some(named) {
    holding.is_first_overflow(named, splits, basis)
  } else {
    is_ordered(out) and splits_of(out) == splits and has_exact_factors(out, basis)
  }

  in_basis = splits.partition_point(split => split.effective <= basis.time())
  var factor = Factor.one()
  proof holding.basis_has_factor_one(splits, basis, in_basis)
  out[splits.size - in_basis] = period_after(splits, in_basis, factor)
  for at in reverse 0..in_basis {
    // The running factor is that of the period that was written last.
    invariant is_factor_after(factor, splits, basis, at)
    invariant every done in splits.size - in_basis..splits.size - at + 1 {
      is_period_after(out[done], splits, basis, splits.size - done)
    }

    invariant every done in at..in_basis {
      holding.has_factor(splits, basis, splits[done].time_beyond(basis))
    }

    split = splits[at]
    proof holding.factor_steps_outward(splits, basis, at, factor)
    factor = factor.compose(to_new_shares(split)) else return split
    out[splits.size - at] = period_after(splits, at, factor)
  }

  factor = Factor.one()
  for at in in_basis..splits.size {
    invariant every done in splits.size - at..out.size {
      is_period_after(out[done], splits, basis, splits.size - done)
    }

    invariant every done in 0..at {
      holding.has_factor(splits, basis, splits[done].time_beyond(basis))
    }

    split = splits[at]
    proof holding.factor_steps_outward(splits, basis, at, factor)
    factor = factor.compose(to_old_shares(split)) else return split
    out[splits.size - at - 1] = period_after(splits, at + 1, factor)
  }

  proof periods_after_are_exact(out, splits, basis)
  none
}

// Returns the period that follows the first `count` splits.
fn period_after(splits: [NonzeroSplit], count: Size, factor: Factor) -> Period {
  require count <= splits.size

  opening = if count == 0 { start_of_time() } else { splits[count - 1] }
  Period { opening, multiplier: Multiplier(factor) }
}

// Writes to `out` the periods that there are after a new split, which cuts one of them in two and
// is composed onto their factors. Returns false if a factor would overflow.
//
// `compose_all` would give the same, but adding took 8 to 30% more instructions that way. It needs
// the splits listed first, and it composes every one of them again, where this composes 1 onto each
// period that the new split doesn't affect.
pub fn compose_split(periods: [Period], split: Split, basis: Basis, edit out: [Period]) -> Bool {
  spec held = splits_of(periods)
  spec wanted = with_split(held, split)

  require periods.size >= 1, out.size == periods.size + 1, split.is_valid()
  proved require is_ordered(periods), has_exact_factors(periods, basis)
  proved require not has_time(held, split.effective)
  claim if result {
    is_ordered(out) and splits_of(out) == wanted and has_exact_factors(out, basis)
  } else {
    any time: Time { not holding.has_factor(wanted, basis, time) }
  }

  claim if result { is_composed(out, periods, split, basis.time()) }

  basis_time = basis.time()
  cut = find(periods, split.effective)
  prove wanted == held[..held.size - cut] + [split] + held[held.size - cut..]
  prove is_timeline(wanted)
  for at in 0..out.size {
    invariant every done in 0..at {
      is_period_after(out[done], wanted, basis, wanted.size - done)
    }

    source = periods[if at <= cut { at } else { at - 1 }]
    opening = if at == cut { split } else { source.opening }

    // The split's effect is the same all through a new period, so its opening time stands for it.
    time = opening.effective
    prove source.multiplier.factor == factor_at(periods, time)
    proof holding.new_split_composes(held, split, basis, time, source.multiplier.factor)
    factor = source.multiplier.factor.compose(effect_of(split, time, basis_time)) else return false
    proof holding.factor_lasts(factor, wanted, basis, wanted.size - at, time)
    out[at] = Period { opening, multiplier: Multiplier(factor) }
  }

  proof periods_after_are_exact(out, wanted, basis)
  prove every time: Time {
    factor_at(out, time).is_product(factor_at(periods, time), effect_of(split, time, basis_time))
  } by {
    holding.new_split_composes(held, split, basis, time, factor_at(periods, time))
  }

  true
}

// Whether every time's factor is its earlier one, times the split's effect at that time.
pub spec fn is_composed(after: [Period], before: [Period], split: Split, basis: Time) -> Bool {
  every time: Time {
    factor_at(after, time).is_product(factor_at(before, time), effect_of(split, time, basis))
  }
}

// Whether `period` is the right one for the time after `count` splits.
spec fn is_period_after(period: Period, splits: [Split], basis: Basis, count: Int) -> Bool {
  0 <= count <= splits.size
    and period.opening == (if count == 0 { start_of_time() } else { splits[count - 1] })
    and is_factor_after(period.multiplier.factor, splits, basis, count)
}

proof fn periods_after_are_exact(periods: [Period], splits: [Split], basis: Basis) {
  require is_timeline(splits), periods.size == splits.size + 1, periods.size <= Size.max_items()
  require every at in 0..periods.size {
    is_period_after(periods[at], splits, basis, splits.size - at)
  }

  claim is_ordered(periods) and splits_of(periods) == splits and has_exact_factors(periods, basis)

  prove every time: Time {
    holding.is_factor_of(factor_at(periods, time), splits, basis, time)
  } by {
    at = find(periods, time)

    // A time's period follows just the splits that are in effect then.
    prove holding.is_after(splits, splits.size - at, time)
  }
}
