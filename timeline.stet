// Lists of splits that have the oldest first, in a buffer that the caller owns.
import ./split { Split, Time }

// Returns the split at this time, if there is one.
pub fn find(splits: [Split], time: Time) -> Split? {
  next = try splits.get(count_before(splits, time))
  if next.effective == time { next } else { none }
}

// Puts a split in its place. The last item of `splits` is spare, and is written over.
pub fn insert(edit splits: [Split], split: Split) {
  require splits.size >= 1

  at = count_before(splits[..splits.size - 1], split.effective)
  splits.copy_items(at, at + 1, splits.size - 1 - at)
  splits[at] = split
}

fn count_before(splits: [Split], time: Time) -> Size {
  splits.partition_point(split => split.effective < time)
}
