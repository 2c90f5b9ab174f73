// Changes to the splits that a path already holds.
//
// Each lists the splits that the path would end up with, and works out every factor again from
// those. So no overflow can come from a step on the way, and nothing is left of the old splits.
part of splitadjust

// Removes the split that has this time and ratio. Returns the first and last times whose factor has
// changed, or none if none has. A refusal changes nothing.
//
// `history` is the raw bars that have to stay adjustable, as it is for `add`.
pub fn PricePath.withdraw<capacity>(edit self, split: Split, history: [Bar]) -> Span?
    fails Refused {
  claim never allocates
  claim never frees

  if @mismatch(split) is some(reason) { fail Refused { change: :withdraw, split, reason } }

  var buffer = [split; capacity]
  edit kept = buffer[..@split_count - 1]
  periods.list_others(@periods(), split.effective, edit kept)
  @replace_splits(kept, history) catch overflow {
    fail Refused { change: :withdraw, split, reason: overflow.reason }
  }
}

// Puts `replacement` in place of the split that has the time and ratio of `split`, in one step.
// Returns the first and last times whose factor has changed, or none if none has. A refusal changes
// nothing. It names `split` if the path doesn't hold that, and otherwise the replacement.
pub fn PricePath.correct<capacity>(
  edit self,
  split: Split,
  replacement: Split,
  history: [Bar],
) -> Span? fails Refused {
  claim never allocates
  claim never frees

  if @mismatch(split) is some(reason) { fail Refused { change: :correct, split, reason } }
  if not replacement.is_valid() {
    fail Refused { change: :correct, split: replacement, reason: :invalid }
  }

  var buffer = [split; capacity]
  edit others = buffer[..@split_count - 1]
  periods.list_others(@periods(), split.effective, edit others)
  if timeline.find(others, replacement.effective) is some(other) {
    fail Refused { change: :correct, split: replacement, reason: :conflict(other) }
  }

  timeline.insert(edit buffer[..@split_count], replacement)
  @replace_splits(buffer[..@split_count], history) catch overflow {
    fail Refused { change: :correct, split: replacement, reason: overflow.reason }
  }
}

// Leaves the path with just the splits in this list, which may be in any order and have repeats.
// Returns the first and last times whose factor has changed, or none if none has. A refusal changes
// nothing.
pub fn PricePath.reload<capacity>(edit self, entries: [Split], history: [Bar]) -> Span?
    fails Refused {
  claim never allocates
  claim never frees

  var buffer = [periods.all_time().opening; capacity]
  count = collect(entries, edit buffer)
  @replace_splits(buffer[..count], history)
}

// Writes a reload's splits to the start of `buffer`, with the oldest first, and returns how many
// there are.
fn collect(entries: [Split], edit buffer: [Split]) -> Size fails Refused {
  var count: Size = 0
  for split in entries {
    if not split.is_valid() { fail Refused { change: :reload, split, reason: :invalid } }
    if timeline.find(buffer[..count], split.effective) is some(earlier) {
      if earlier.has_ratio_of(split) { continue }
      fail Refused { change: :reload, split, reason: :conflict(earlier) }
    }

    if count == buffer.size { fail Refused { change: :reload, split, reason: :full } }
    count += 1
    timeline.insert(edit buffer[..count], split)
  }

  count
}

// Returns why a split isn't one that the path holds, or none if it is.
fn PricePath.mismatch<capacity>(self, split: Split) -> Reason? {
  if not split.is_valid() { return :invalid }
  held = @period_at(split.effective).opening
  if held.effective != split.effective { return :not_held }
  if held.has_ratio_of(split) { none } else { :conflict(held) }
}

// Leaves the path with just these splits, which have the oldest first, unless something overflows.
// It refuses as a reload does, so the other changes put their own names on its refusal.
fn PricePath.replace_splits<capacity>(edit self, wanted: [Split], history: [Bar]) -> Span?
    fails Refused {
  require wanted.size <= capacity

  var slots = [periods.all_time(); capacity + 1]
  if periods.compose_all(wanted, @basis.time(), edit slots[..wanted.size + 1]) is some(split) {
    fail Refused { change: :reload, split, reason: :factor_overflow }
  }

  if periods.find_overflow(slots[..wanted.size + 1], history) is some(index) {
    split = periods.nearest_split(slots[..wanted.size + 1], history[index].time, @basis.time())
    fail Refused { change: :reload, split, reason: :history_overflow(BarOverflow { index }) }
  }

  changed = span.of_change(@periods(), slots[..wanted.size + 1])
  @slots = slots
  @split_count = wanted.size
  changed
}
