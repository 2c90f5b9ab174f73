// The stretches of time between an instrument's splits, each with its composed factor.
//
// A list of periods has the newest first, so that a live quote finds its own at once. It ends with
// the period before every split.
import ./factor { Factor }
import ./holding
import ./multiplier { Multiplier }
import ./split { Basis, NonzeroSplit, Split, Time }

// A period lasts from the split that opens it until the next one.
pub data Period { opening: NonzeroSplit, multiplier: Multiplier }

// Returns the opening of the oldest period, which marks it as the one before every split. No real
// split can be taken for it, since one at the least time is invalid.
pub fn start_of_time() -> NonzeroSplit {
  Split { effective: Int.min_value(), new_shares: 1, old_shares: 1 }
}

// Returns the only period of an instrument that has never split. It also fills a path's spare
// slots, so that two paths with the same splits are equal.
pub fn all_time() -> Period {
  Period { opening: start_of_time(), multiplier: Multiplier(Factor.one()) }
}

// Returns the position of the period that a time is in.
pub fn find(periods: [Period], time: Time) -> Size {
  require periods.size >= 1

  // For importers: the position is in range, and there's a time before the next period opens.
  claim result < periods.size
  claim result == 0 or time < periods[result - 1].opening.effective

  claim if is_ordered(periods) {
    periods[result].opening.effective <= time
      and every newer in 0..result { time < periods[newer].opening.effective }
  }

  if periods[0].opening.effective <= time { return 0 }
  var low: Size = 0, high: Size = periods.size - 1
  while low < high {
    decreases high - low

    middle = (low + high) / 2
    if time < periods[middle].opening.effective { low = middle + 1 } else { high = middle }
  }

  low
}

pub fn factor_at(periods: [Period], time: Time) -> Factor {
  require periods.size >= 1

  periods[find(periods, time)].multiplier.factor
}

// Each period has some time in it, and together they cover all time.
pub spec fn is_ordered(periods: [Period]) -> Bool {
  periods.size >= 1
    and periods[periods.size - 1].opening == start_of_time()
    and every older in 0..periods.size {
      every newer in 0..older {
        periods[older].opening.effective < periods[newer].opening.effective
      }
    }
}

// The splits that open the periods, with the oldest first.
pub spec fn splits_of(periods: [Period]) -> [Split] {
  range_list(0, periods.size - 1).map(i => periods[periods.size - 2 - i].opening)
}

// Whether the splits are valid, and the factor at every time is their exact product.
pub spec fn has_exact_factors(periods: [Period], basis: Basis) -> Bool {
  every split in splits_of(periods) { split.is_valid() } and every time: Time {
    holding.is_factor_of(factor_at(periods, time), splits_of(periods), basis, time)
  }
}
