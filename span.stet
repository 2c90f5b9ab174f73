// The times whose factors a change has made different.
import ./periods { Period, factor_at, is_ordered }
import ./split { Time }

// The times from `first` to `last`, with both included.
pub data Span { first: Time, last: Time }

// Returns the first and last times whose factor isn't the same in both lists of periods, or none if
// there's no such time.
pub fn of_change(before: [Period], after: [Period]) -> Span? {
  proved require is_ordered(before), is_ordered(after)
  claim is_span_of(result, before, after)

  // This goes back through time, in stretches that have no split of either list inside them.
  var changed: Span? = none, last = Int.max_value()
  var was_at: Size = 0, now_at: Size = 0
  while was_at < before.size and now_at < after.size {
    // Each position is that of the period which `last` is in.
    invariant was_at == periods.find(before, last) and now_at == periods.find(after, last)
    invariant changed is not some(found) or last < found.first
    invariant changed is not some(found)
      or differ(before, after, found.first) and differ(before, after, found.last)
    invariant every time: Time {
      if time > last and differ(before, after, time) { covers(changed, time) }
    }

    decreases before.size - was_at + after.size - now_at

    was = before[was_at]
    now = after[now_at]
    first = max(was.opening.effective, now.opening.effective)

    // The whole stretch is in these two periods, so one comparison does for all of it.
    prove every time: Time {
      if first <= time <= last {
        periods.find(before, time) == was_at and periods.find(after, time) == now_at
      }
    }

    if was.multiplier.factor != now.multiplier.factor {
      changed = Span { first, last: changed?.last else last }
    }

    if first == Int.min_value() { break }
    last = first - 1
    if was.opening.effective == first { was_at += 1 }
    if now.opening.effective == first { now_at += 1 }
  }

  changed
}

pub spec fn covers(span: Span?, time: Time) -> Bool {
  span is some(times) and times.first <= time <= times.last
}

// Whether a span has every time whose factor differs, and begins and ends with such a time.
pub spec fn is_span_of(span: Span?, before: [Period], after: [Period]) -> Bool {
  (span is not some(times)
      or differ(before, after, times.first) and differ(before, after, times.last))
    and every time: Time {
      if differ(before, after, time) { covers(span, time) }
    }
}

spec fn differ(before: [Period], after: [Period], time: Time) -> Bool {
  factor_at(before, time) != factor_at(after, time)
}
