// Which of a path's oldest periods can go, without changing a later factor.
import ./factor { Factor }
import ./holding
import ./periods {
  Period, factor_at, find, has_exact_factors, is_ordered, splits_of, start_of_time,
}
import ./split { Basis, Time }

// Returns the position of the oldest period that a trim at this cutoff has to keep.
//
// That's the cutoff's own, unless it's opened by a split after the basis. Such splits are part of
// every later factor, so they can only go where they've multiplied out to 1.
pub fn oldest_needed(periods: [Period], cutoff: Time, basis: Time) -> Size {
  require periods.size >= 1
  proved require is_ordered(periods)

  // For importers: `trim` indexes its slots by this position.
  claim result < periods.size

  claim find(periods, cutoff) <= result and can_be_oldest(periods[result], basis)
  claim every at in find(periods, cutoff)..result { not can_be_oldest(periods[at], basis) }

  for at in find(periods, cutoff)..periods.size - 1 {
    period = periods[at]
    if period.opening.effective <= basis or period.multiplier.factor == Factor.one() { return at }
  }

  periods.size - 1
}

// Whether the splits up to this period's own can go, as `can_be_oldest_is_right` shows.
pub spec fn can_be_oldest(period: Period, basis: Time) -> Bool {
  period.opening.effective <= basis or period.multiplier.factor == Factor.one()
}

// Without the splits up to a period's own, the factor at a later time is still right just when that
// period can be the oldest.
pub proof fn can_be_oldest_is_right(periods: [Period], basis: Basis, at: Int, time: Time) {
  spec splits = splits_of(periods)
  spec start = periods[at].opening.effective

  require periods.size <= Size.max_items(), is_ordered(periods), has_exact_factors(periods, basis)
  require 0 <= at < periods.size, start <= time <= Int.max_value()

  claim holding.is_factor_of(factor_at(periods, time), splits[splits.size - at..], basis, time)
    == can_be_oldest(periods[at], basis.time())

  holding.factor_without_oldest(
    splits,
    basis,
    splits.size - at,
    start,
    factor_at(periods, start),
    time,
    factor_at(periods, time),
  )
}

pub proof fn trimming_stays_exact(after: [Period], before: [Period], basis: Basis) {
  spec last = after.size - 1
  spec start = before[last].opening.effective

  require before.size <= Size.max_items(), is_ordered(before), has_exact_factors(before, basis)
  require 1 <= after.size <= before.size, can_be_oldest(before[last], basis.time())
  require every at in 0..last { after[at] == before[at] }
  require after[last] == Period { ..before[last], opening: start_of_time() }

  claim is_ordered(after) and has_exact_factors(after, basis)
  claim splits_of(after) == splits_of(before)[before.size - after.size..]
  claim every time: Time {
    factor_at(after, time) == factor_at(before, max(time, start))
  }

  prove splits_of(after) == splits_of(before)[before.size - after.size..]
  prove every time: Time { find(after, time) == find(before, max(time, start)) }
  prove every time: Time {
    holding.is_factor_of(factor_at(after, time), splits_of(after), basis, time)
  } by {
    prove factor_at(after, time) == factor_at(before, max(time, start))
    can_be_oldest_is_right(before, basis, last, max(time, start))
    if time < start {
      holding.factor_lasts(factor_at(after, time), splits_of(after), basis, 0, start)
    }
  }
}
