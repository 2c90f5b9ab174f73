// Checks the entries of a reload, and puts them in order.
part of splitadjust

// Writes a reload's splits to the start of `buffer`, with the oldest first, and returns how many
// there are.
fn collect(entries: [Split], edit buffer: [NonzeroSplit]) -> Size fails Refused {
  // For importers: `reload` slices its buffer by the count.
  claim if succeeds { result <= buffer.size }

  claim if succeeds { buffer[..result] == timeline.of_entries(entries) }
  claim if succeeds {
    is_loadable(entries, buffer.size) and timeline.is_timeline(buffer[..result])
  }

  claim if fails Refused(refused) {
    refused.change is :reload and refused.is_first_bad_entry(entries, buffer.size)
  }

  var count: Size = 0
  for at, split in entries {
    invariant count <= buffer.size and buffer[..count] == timeline.of_entries(entries[..at])
    invariant timeline.is_timeline(buffer[..count])
    invariant is_loadable(entries[..at], buffer.size)

    if not split.is_valid() { fail Refused { change: :reload, split, reason: :invalid } }
    if timeline.find(buffer[..count], split.effective) is some(earlier) {
      if earlier.has_ratio_of(split) { continue }
      fail Refused { change: :reload, split, reason: :conflict(earlier) }
    }

    if count == buffer.size { fail Refused { change: :reload, split, reason: :full } }
    count += 1
    timeline.insert(edit buffer[..count], split)
  }

  count
}

// Whether every entry is valid and has the ratio of the first at its time, and there's room for
// them.
spec fn is_loadable(entries: [Split], room: Int) -> Bool {
  kept = timeline.of_entries(entries)
  kept.size <= room and every entry in entries { timeline.has_match(kept, entry) }
}

// Whether the refusal names the first entry that can't be loaded, and says why it can't.
spec fn Refused.is_first_bad_entry(self, entries: [Split], room: Int) -> Bool {
  any at in 0..entries.size {
    entries[at] == @split
      and is_loadable(entries[..at], room)
      and @is_bad_after(timeline.of_entries(entries[..at]), room)
  }
}

spec fn Refused.is_bad_after(self, kept: [Split], room: Int) -> Bool {
  match @reason {
    :invalid | :conflict(_) => @reason.is_mismatch_of(@split, kept)
    :full =>
      @split.is_valid() and not timeline.has_time(kept, @split.effective) and kept.size == room
    else => false
  }
}
