// Lists of splits that have the oldest first, in a buffer that the caller owns.
import ./split { NonzeroSplit, Split, Time }

// An array can't be left blank, so a new buffer is filled with this. It's never read.
pub const filler: NonzeroSplit = Split { effective: 0, new_shares: 1, old_shares: 1 }

// Returns the split at this time, if there is one.
pub fn find(splits: [Split], time: Time) -> Split? {
  proved require is_timeline(splits)
  claim if result is some(found) {
    splits.has(found) and found.effective == time
  } else {
    not has_time(splits, time)
  }

  next = try splits.get(count_before(splits, time))
  if next.effective == time { next } else { none }
}

// Puts a split in its place. The last item of `splits` is spare, and is written over.
pub fn insert(edit splits: [NonzeroSplit], split: NonzeroSplit) {
  spec before = (old splits)[..splits.size - 1]

  require splits.size >= 1
  proved require is_timeline(splits[..splits.size - 1]), split.is_valid()
  proved require not has_time(splits[..splits.size - 1], split.effective)
  claim splits == with_split(before, split) and is_timeline(splits)

  at = count_before(splits[..splits.size - 1], split.effective)
  splits.copy_items(at, at + 1, splits.size - 1 - at)
  splits[at] = split
}

fn count_before(splits: [Split], time: Time) -> Size {
  proved require is_timeline(splits)

  // For importers: `insert` moves the splits from this position on.
  claim result <= splits.size

  claim result == place_of(splits, time)

  splits.partition_point(split => split.effective < time)
}

// Whether the splits are valid, with the oldest first and no two at one time.
pub spec fn is_timeline(splits: [Split]) -> Bool {
  every split in splits { split.is_valid() } and every newer in 0..splits.size {
    every older in 0..newer { splits[older].effective < splits[newer].effective }
  }
}

pub spec fn has_time(splits: [Split], time: Time) -> Bool {
  any split in splits { split.effective == time }
}

// Whether a split is valid, and one of these has its time and ratio.
pub spec fn has_match(splits: [Split], split: Split) -> Bool {
  split.is_valid() and any held in splits {
    held.effective == split.effective and held.has_ratio_of(split)
  }
}

// The first entry at each time, with the oldest first.
pub spec fn of_entries(entries: [Split]) -> [Split] {
  claim every split in result { entries.has(split) }

  last = entries.last() else return []
  earlier = of_entries(entries[..entries.size - 1])
  if has_time(earlier, last.effective) { earlier } else { with_split(earlier, last) }
}

// The list with this split in its place.
pub spec fn with_split(splits: [Split], split: Split) -> [Split] {
  at = place_of(splits, split.effective)
  splits[..at] + [split] + splits[at..]
}

// The list without the split at this time.
pub spec fn without_time(splits: [Split], time: Time) -> [Split] {
  at = splits.find_where(split => split.effective == time) else return splits
  splits.without(at)
}

// Whether a split is the nearest to `time` of those between that time and the basis.
pub spec fn is_nearest(named: Split, splits: [Split], time: Time, basis: Time) -> Bool {
  splits.has(named) and is_between(named, time, basis) and every other in splits {
    if is_between(other, time, basis) {
      (named.effective - time).abs() <= (other.effective - time).abs()
    }
  }
}

spec fn is_between(split: Split, a: Time, b: Time) -> Bool {
  min(a, b) < split.effective <= max(a, b)
}

pub spec fn place_of(splits: [Split], time: Time) -> Int {
  splits.find_where(split => split.effective >= time) else splits.size
}

// Taking out the split at one time and putting in another leaves the rest alone.
pub proof fn replacing_keeps_others(splits: [Split], time: Time, replacement: Split) {
  spec rest = without_time(splits, time)

  require is_timeline(splits)

  claim every other: Split {
    with_split(rest, replacement).has(other)
      == (other == replacement or splits.has(other) and other.effective != time)
  }
}

pub proof fn entries_in_order_are_kept(entries: [Split]) {
  require is_timeline(entries)
  claim of_entries(entries) == entries

  if entries.size > 0 { entries_in_order_are_kept(entries[..entries.size - 1]) }
}
