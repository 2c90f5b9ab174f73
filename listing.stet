// Reads splits back out of a path's periods.
import ./periods { Period, find, is_ordered, splits_of }
import ./split { NonzeroSplit, Split, Time }
import ./timeline

// Writes to `out` every split but the one at this time, with the oldest first.
pub fn list_others(periods: [Period], time: Time, edit out: [NonzeroSplit]) {
  require out.size == periods.size - 2
  proved require is_ordered(periods), timeline.has_time(splits_of(periods), time)
  claim out == timeline.without_time(splits_of(periods), time)

  older = out.size - find(periods, time)
  for at in 0..out.size {
    out[at] = periods[if at < older { out.size - at } else { out.size - at - 1 }].opening
  }
}

// Returns the split nearest to a time, of those between it and the basis. There has to be one.
pub fn nearest_split(periods: [Period], time: Time, basis: Time) -> Split {
  require periods.size >= 1
  proved require is_ordered(periods), find(periods, time) != find(periods, basis)
  claim timeline.is_nearest(result, splits_of(periods), time, basis)

  // For importers: comparing positions, and not times, shows that `at - 1` is in range.
  at = find(periods, time)
  nearest = if at > find(periods, basis) { at - 1 } else { at }
  prove splits_of(periods)[periods.size - 2 - nearest] == periods[nearest].opening
  periods[nearest].opening
}
