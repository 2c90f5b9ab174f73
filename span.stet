// The times whose factors a change has made different.
import ./periods { Period }
import ./split { Time }

// The times from `first` to `last`, with both included.
pub data Span { first: Time, last: Time }

// Returns the first and last times whose factor isn't the same in both lists of periods, or none if
// there's no such time.
pub fn of_change(before: [Period], after: [Period]) -> Span? {
  require before.size >= 1, after.size >= 1

  // This goes back through time, in stretches that have no split of either list inside them.
  var changed: Span? = none, last = Int.max_value()
  loop {
    was = before[periods.find(before, last)]
    now = after[periods.find(after, last)]
    first = max(was.opening.effective, now.opening.effective)
    if was.multiplier.factor != now.multiplier.factor {
      changed = Span { first, last: changed?.last else last }
    }

    if first == Int.min_value() { return changed }
    last = first - 1
  }
}
