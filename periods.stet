// The stretches of time between an instrument's splits, each with its composed factor.
//
// A list of periods has the newest first, so that a live quote finds its own at once. It ends with
// the period before every split.
//
// The bound on a position that's returned has a claim to itself. An importer's release proves the
// path's indexes again, and can't use a bound that shares its claim with a harder fact.
import ./factor { Factor, has_product }
import ./holding { is_factor_after, is_inserted }
import ./multiplier { Multiplier }
import ./prices { Bar }
import ./split { Basis, NonzeroSplit, Split, Time }
import ./timeline { is_timeline }

// A period lasts from the split that opens it until the next one.
pub data Period { opening: NonzeroSplit, multiplier: Multiplier }

// Returns the only period of an instrument that has never split.
pub fn all_time() -> Period {
  Period {
    opening: Split { effective: Int.min_value(), new_shares: 1, old_shares: 1 },
    multiplier: Multiplier(Factor.one()),
  }
}

// Returns the position of the period that a time is in.
pub fn find(periods: [Period], time: Time) -> Size {
  require periods.size >= 1
  claim result < periods.size
  claim result == 0 or time < periods[result - 1].opening.effective
  claim if is_ordered(periods) {
    periods[result].opening.effective <= time
      and every newer in 0..result { time < periods[newer].opening.effective }
  }

  if periods[0].opening.effective <= time { return 0 }
  var low: Size = 0, high: Size = periods.size - 1
  while low < high {
    decreases high - low

    middle = (low + high) / 2
    if time < periods[middle].opening.effective { low = middle + 1 } else { high = middle }
  }

  low
}

pub fn factor_at(periods: [Period], time: Time) -> Factor {
  require periods.size >= 1

  periods[find(periods, time)].multiplier.factor
}

// Writes to `out` the periods that there are after a new split, which cuts one of them in two and
// is composed onto their factors. Returns false if a factor would overflow.
pub fn compose_split(periods: [Period], split: Split, basis: Time, edit out: [Period]) -> Bool {
  require periods.size >= 1, out.size == periods.size + 1, split.is_valid()
  proved require is_ordered(periods), not has_split_at(periods, split.effective)
  claim if result { is_ordered(out) and is_composed(out, periods, split, basis) }
  claim if result {
    every time: Time {
      has_split_at(out, time) == (time == split.effective or has_split_at(periods, time))
    }
  }

  claim if result { is_inserted(splits_of(out), splits_of(periods), split) }
  claim if not result { overflows(periods, split, basis) }

  cut = find(periods, split.effective)
  for at in 0..out.size {
    // The split's effect is the same all through a new period, so its opening time stands for it.
    invariant every done in 0..at { is_piece(out[done], done, periods, split, basis) }

    source = periods[if at <= cut { at } else { at - 1 }]
    opening = if at == cut { split } else { source.opening }
    factor =
      source.multiplier.factor.compose(split.effect(opening.effective, basis)) else return false
    out[at] = Period { opening, multiplier: Multiplier(factor) }
  }

  proof pieces_are_composed(out, periods, split, basis)
  proof pieces_keep_their_splits(out, periods, split, basis)
  true
}

// Writes to `out` the periods of a whole list of splits, which has the oldest first. If a factor
// would overflow, returns the split beyond which it does.
//
// This works outward from the basis, so each product on the way is some period's own factor, and
// nothing overflows that the answer doesn't need.
pub fn compose_all(splits: [NonzeroSplit], basis: Basis, edit out: [Period]) -> Split? {
  require out.size == splits.size + 1
  proved require is_timeline(splits)
  claim if result is some(named) {
    holding.is_first_overflow(named, splits, basis)
  } else {
    is_ordered(out) and splits_of(out) == splits and is_exact(out, basis)
  }

  in_basis = splits.partition_point(split => split.effective <= basis.time())
  var factor = Factor.one()
  proof holding.basis_has_factor_one(splits, basis, in_basis)
  out[splits.size - in_basis] = period_after(splits, in_basis, factor)
  for at in reverse 0..in_basis {
    // The running factor is that of the period that was written last.
    invariant is_factor_after(factor, splits, basis, at)
    invariant every done in splits.size - in_basis..splits.size - at + 1 {
      is_period_after(out[done], splits, basis, splits.size - done)
    }

    invariant every done in at..in_basis {
      holding.has_factor(splits, basis, splits[done].time_beyond(basis))
    }

    split = splits[at]
    proof holding.factor_steps_outward(splits, basis, at, factor)

    // A split has the same effect at every time before it.
    effect = split.effect(Int.min_value(), basis.time())
    prove effect == split.effect(split.time_beyond(basis), basis.time())
    factor = factor.compose(effect) else return split
    out[splits.size - at] = period_after(splits, at, factor)
  }

  factor = Factor.one()
  for at in in_basis..splits.size {
    invariant every done in splits.size - at..out.size {
      is_period_after(out[done], splits, basis, splits.size - done)
    }

    invariant every done in 0..at {
      holding.has_factor(splits, basis, splits[done].time_beyond(basis))
    }

    split = splits[at]
    proof holding.factor_steps_outward(splits, basis, at, factor)
    factor = factor.compose(split.effect(split.effective, basis.time())) else return split
    out[splits.size - at - 1] = period_after(splits, at + 1, factor)
  }

  proof periods_after_are_exact(out, splits, basis)
  none
}

// Returns the period that follows the first `count` splits.
fn period_after(splits: [NonzeroSplit], count: Size, factor: Factor) -> Period {
  require count <= splits.size

  opening = if count == 0 { all_time().opening } else { splits[count - 1] }
  Period { opening, multiplier: Multiplier(factor) }
}

// Writes to `out` every split but the one at this time, with the oldest first.
pub fn list_others(periods: [Period], time: Time, edit out: [NonzeroSplit]) {
  require out.size == periods.size - 2
  proved require is_ordered(periods), timeline.has_time(splits_of(periods), time)
  claim out == timeline.without_time(splits_of(periods), time)

  older = out.size - find(periods, time)
  for at in 0..out.size {
    out[at] = periods[if at < older { out.size - at } else { out.size - at - 1 }].opening
  }
}

// Returns the position of the oldest period that a trim at this cutoff has to keep.
//
// That's the cutoff's own, unless it's opened by a split after the basis. Such splits are part of
// every later factor, so they can only go where they've multiplied out to 1.
pub fn oldest_needed(periods: [Period], cutoff: Time, basis: Time) -> Size {
  require periods.size >= 1
  proved require is_ordered(periods)
  claim result < periods.size
  claim find(periods, cutoff) <= result and periods[result].can_be_oldest(basis)
  claim every at in find(periods, cutoff)..result { not periods[at].can_be_oldest(basis) }

  for at in find(periods, cutoff)..periods.size - 1 {
    period = periods[at]
    if period.opening.effective <= basis or period.multiplier.factor == Factor.one() { return at }
  }

  periods.size - 1
}

// Returns the split nearest to a time, of those between it and the basis. There has to be one.
pub fn nearest_split(periods: [Period], time: Time, basis: Time) -> Split {
  require periods.size >= 1
  proved require is_ordered(periods), find(periods, time) != find(periods, basis)
  claim timeline.is_nearest(result, splits_of(periods), time, basis)

  at = find(periods, time)
  nearest = if at > find(periods, basis) { at - 1 } else { at }
  prove splits_of(periods)[periods.size - 2 - nearest] == periods[nearest].opening
  periods[nearest].opening
}

// Adjusts bars into `out`. Stops at the first that would overflow, and returns its index.
pub fn adjust_bars(periods: [Period], bars: [Bar], edit out: [Bar]) -> Size? {
  require periods.size >= 1, out.size == bars.size
  proved require is_ordered(periods)
  spec written = result else bars.size
  claim if result is some(bad) { bad < bars.size }
  claim if result is some(bad) { bars[bad].overflows(factor_at(periods, bars[bad].time)) }
  claim every i in 0..written {
    out[i].is_adjusted(bars[i], factor_at(periods, bars[i].time))
  }

  claim out[written..] == (old out)[written..]

  var index: Size = 0
  while index < bars.size {
    at = find(periods, bars[index].time)
    first = periods[at].opening.effective
    last = if at == 0 { Int.max_value() } else { periods[at - 1].opening.effective - 1 }
    multiplier = periods[at].multiplier

    out[index] = bars[index].scaled(multiplier) else return index
    index += 1

    // Bars usually come in order, so one search serves a long run of them.
    index += prices.scale_run(bars[index..], first, last, multiplier, edit out[index..])
  }

  none
}

// Returns the index of the first bar that would overflow if it were adjusted.
pub fn find_overflow(periods: [Period], bars: [Bar]) -> Size? {
  require periods.size >= 1
  claim if result is some(bad) { bad < bars.size }
  claim if result is some(bad) { bars[bad].overflows(factor_at(periods, bars[bad].time)) }
  claim every i in 0..(result else bars.size) {
    not bars[i].overflows(factor_at(periods, bars[i].time))
  }

  bars.find_where(bar => bar.scaled(periods[find(periods, bar.time)].multiplier) is none)
}

// Each period has some time in it, and together they cover all time.
pub spec fn is_ordered(periods: [Period]) -> Bool {
  periods.size >= 1
    and periods[periods.size - 1].opening.effective == Int.min_value()
    and every older in 0..periods.size {
      every newer in 0..older {
        periods[older].opening.effective < periods[newer].opening.effective
      }
    }
}

pub spec fn has_split_at(periods: [Period], time: Time) -> Bool {
  any period in periods { period.opening.effective == time }
}

// The splits that open the periods, with the oldest first.
pub spec fn splits_of(periods: [Period]) -> [Split] {
  range_list(0, periods.size - 1).map(i => periods[periods.size - 2 - i].opening)
}

// Whether the splits are valid, and the factor at every time is their exact product.
pub spec fn is_exact(periods: [Period], basis: Basis) -> Bool {
  every split in splits_of(periods) { split.is_valid() } and every time: Time {
    holding.is_factor_of(factor_at(periods, time), splits_of(periods), basis, time)
  }
}

// Whether every time's factor is its earlier one, times the split's effect at that time.
pub spec fn is_composed(after: [Period], before: [Period], split: Split, basis: Time) -> Bool {
  every time: Time {
    factor_at(after, time).is_product(factor_at(before, time), split.effect(time, basis))
  }
}

// Whether that product needs more than 64 bits at some time.
pub spec fn overflows(periods: [Period], split: Split, basis: Time) -> Bool {
  any time: Time {
    not has_product(factor_at(periods, time), split.effect(time, basis))
  }
}

// Whether the splits up to this period's own can go, as `dropping_keeps_factor` shows.
pub spec fn Period.can_be_oldest(self, basis: Time) -> Bool {
  @opening.effective <= basis or @multiplier.factor == Factor.one()
}

// Whether `piece` is what `compose_split` should write at this position.
spec fn is_piece(piece: Period, at: Int, before: [Period], split: Split, basis: Time) -> Bool {
  cut = find(before, split.effective)
  source = before[if at <= cut { at } else { at - 1 }]
  piece.opening == (if at == cut { split } else { source.opening })
    and piece.multiplier.factor.is_product(
      source.multiplier.factor,
      split.effect(piece.opening.effective, basis),
    )
}

// Whether `period` is what `compose_all` should write for the time after `count` splits.
spec fn is_period_after(period: Period, splits: [Split], basis: Basis, count: Int) -> Bool {
  0 <= count <= splits.size
    and period.opening == (if count == 0 { all_time().opening } else { splits[count - 1] })
    and is_factor_after(period.multiplier.factor, splits, basis, count)
}

proof fn periods_after_are_exact(periods: [Period], splits: [Split], basis: Basis) {
  require is_timeline(splits), periods.size == splits.size + 1, periods.size <= Size.max_items()
  require every at in 0..periods.size {
    is_period_after(periods[at], splits, basis, splits.size - at)
  }

  claim is_ordered(periods) and splits_of(periods) == splits and is_exact(periods, basis)

  // A time's period follows just the splits that are in effect then.
  prove every time: Time {
    holding.is_factor_of(factor_at(periods, time), splits, basis, time)
  } by {
    at = find(periods, time)
    prove holding.is_after(splits, splits.size - at, time)
  }
}

// The first bar that overflows in these periods is the first that their splits take out of range.
pub proof fn overflow_is_first(periods: [Period], basis: Basis, bars: [Bar], index: Int) {
  spec splits = splits_of(periods)

  require periods.size <= Size.max_items(), is_ordered(periods), is_exact(periods, basis)
  require 0 <= index < bars.size, bars[index].overflows(factor_at(periods, bars[index].time))
  require every i in 0..index { not bars[i].overflows(factor_at(periods, bars[i].time)) }

  claim every time: Time { holding.has_factor(splits, basis, time) }

  claim holding.overflows_bar(splits, basis, bars[index])
  claim every i in 0..index { not holding.overflows_bar(splits, basis, bars[i]) } by {
    holding.factor_is_unique(factor_at(periods, bars[i].time), splits, basis, bars[i].time)
  }

  // No bar overflows at the factor of the basis, which is 1.
  claim find(periods, bars[index].time) != find(periods, basis.time())

  count = splits.size - find(periods, basis.time())
  holding.basis_has_factor_one(splits, basis, count)
  holding.factor_is_unique(factor_at(periods, basis.time()), splits, basis, basis.time())
}

proof fn pieces_are_composed(after: [Period], before: [Period], split: Split, basis: Time) {
  require is_ordered(before), split.is_valid(), not has_split_at(before, split.effective)
  require after.size == before.size + 1, after.size <= Size.max_items()
  require Int.min_value() <= basis <= Int.max_value()
  require every at in 0..after.size { is_piece(after[at], at, before, split, basis) }
  claim is_ordered(after) and is_composed(after, before, split, basis)
  claim every time: Time {
    has_split_at(after, time) == (time == split.effective or has_split_at(before, time))
  }

  cut = find(before, split.effective)
  prove is_ordered(after)
  prove every time: Time {
    factor_at(after, time).is_product(factor_at(before, time), split.effect(time, basis))
  } by {
    at = find(after, time)
    source = find(before, time)
    prove after[cut].opening == split
    prove is_piece(after[at], at, before, split, basis)
    prove is_piece(after[source], source, before, split, basis)
    prove is_piece(after[source + 1], source + 1, before, split, basis)
    prove source == if at <= cut { at } else { at - 1 }
    prove split.effect(time, basis) == split.effect(after[at].opening.effective, basis)
  }
}

proof fn pieces_keep_their_splits(after: [Period], before: [Period], split: Split, basis: Time) {
  require is_ordered(before), split.is_valid()
  require after.size == before.size + 1, after.size <= Size.max_items()
  require Int.min_value() <= basis <= Int.max_value()
  require every at in 0..after.size { is_piece(after[at], at, before, split, basis) }
  claim is_inserted(splits_of(after), splits_of(before), split)

  older = before.size - 1 - find(before, split.effective)
  prove splits_of(after) == splits_of(before)[..older] + [split] + splits_of(before)[older..]
}

pub proof fn composing_stays_exact(after: [Period], before: [Period], split: Split, basis: Basis) {
  require before.size <= Size.max_items(), after.size <= Size.max_items()
  require is_ordered(before), is_ordered(after), is_exact(before, basis), split.is_valid()
  require is_inserted(splits_of(after), splits_of(before), split)
  require is_composed(after, before, split, basis.time())
  claim is_exact(after, basis)

  prove every time: Time {
    holding.is_factor_of(factor_at(after, time), splits_of(after), basis, time)
  } by {
    holding.composed_is_factor(
      splits_of(after),
      splits_of(before),
      split,
      basis,
      time,
      factor_at(after, time),
      factor_at(before, time),
    )
  }
}

// Without the splits up to a period's own, the factor at a later time is still right just when that
// period can be the oldest.
pub proof fn dropping_keeps_factor(periods: [Period], basis: Basis, at: Int, time: Time) {
  spec splits = splits_of(periods)
  spec start = periods[at].opening.effective

  require periods.size <= Size.max_items(), is_ordered(periods), is_exact(periods, basis)
  require 0 <= at < periods.size, start <= time <= Int.max_value()

  claim holding.is_factor_of(factor_at(periods, time), splits[splits.size - at..], basis, time)
    == periods[at].can_be_oldest(basis.time())

  holding.dropping_keeps_factor(
    splits,
    basis,
    splits.size - at,
    start,
    factor_at(periods, start),
    time,
    factor_at(periods, time),
  )
}

pub proof fn trimming_stays_exact(after: [Period], before: [Period], basis: Basis) {
  spec last = after.size - 1
  spec start = before[last].opening.effective

  require before.size <= Size.max_items(), is_ordered(before), is_exact(before, basis)
  require 1 <= after.size <= before.size, before[last].can_be_oldest(basis.time())
  require every at in 0..last { after[at] == before[at] }
  require after[last] == Period { ..before[last], opening: all_time().opening }

  claim is_ordered(after) and is_exact(after, basis)
  claim splits_of(after) == splits_of(before)[before.size - after.size..]
  claim every time: Time {
    factor_at(after, time) == factor_at(before, max(time, start))
  }

  prove splits_of(after) == splits_of(before)[before.size - after.size..]
  prove every time: Time { find(after, time) == find(before, max(time, start)) }
  prove every time: Time {
    holding.is_factor_of(factor_at(after, time), splits_of(after), basis, time)
  } by {
    prove factor_at(after, time) == factor_at(before, max(time, start))
    dropping_keeps_factor(before, basis, last, max(time, start))
    if time < start {
      holding.factor_lasts(factor_at(after, time), splits_of(after), basis, 0, start)
    }
  }
}
