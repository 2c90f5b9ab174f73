// The times whose factors a change has made different.
import ./periods { Period, factor_at, is_ordered }
import ./split { Time }

// The times from `first` to `last`, with both included.
pub data Span { first: Time, last: Time }

// Returns the first and last times whose factor isn't the same in both lists of periods, or none if
// there's no such time.
pub fn of_change(before: [Period], after: [Period]) -> Span? {
  require before.size >= 1, after.size >= 1
  proved require is_ordered(before), is_ordered(after)
  claim is_span_of(result, before, after)

  // This goes back through time, in stretches that have no split of either list inside them.
  var changed: Span? = none, last = Int.max_value()
  loop {
    invariant changed is not some(found) or last < found.first
    invariant changed is not some(found)
      or differ(before, after, found.first) and differ(before, after, found.last)
    invariant every time: Time {
      if time > last and differ(before, after, time) { covers(changed, time) }
    }

    decreases last - Int.min_value()

    was = before[periods.find(before, last)]
    now = after[periods.find(after, last)]
    first = max(was.opening.effective, now.opening.effective)
    prove every time: Time {
      if first <= time <= last {
        periods.find(before, time) == periods.find(before, last)
          and periods.find(after, time) == periods.find(after, last)
      }
    }

    if was.multiplier.factor != now.multiplier.factor {
      changed = Span { first, last: changed?.last else last }
    }

    if first == Int.min_value() { return changed }
    last = first - 1
  }
}

pub spec fn covers(span: Span?, time: Time) -> Bool {
  span is some(times) and times.first <= time <= times.last
}

// Whether a span has every time whose factor differs, and begins and ends with such a time.
pub spec fn is_span_of(span: Span?, before: [Period], after: [Period]) -> Bool {
  (span is not some(times)
      or differ(before, after, times.first) and differ(before, after, times.last))
    and every time: Time {
      if differ(before, after, time) { covers(span, time) }
    }
}

spec fn differ(before: [Period], after: [Period], time: Time) -> Bool {
  factor_at(before, time) != factor_at(after, time)
}
