// The changes that can be made to a path's splits.
//
// Each but `trim` checks what it was given, and then builds the periods of the splits that it wants
// in a second buffer. The path only takes those if nothing overflows in them, so no overflow can
// come from a step on the way, and a refusal changes nothing.
part of splitadjust

// Composes a split onto the path. Splits may arrive in any order. A refusal changes nothing.
//
// `history` is the raw bars that have to stay adjustable, so the split is refused if one of them
// would overflow. A caller that keeps no bars passes `[]`.
pub fn PricePath.add<capacity>(edit self, split: Split, history: [Bar]) fails Refused {
  spec before = old self
  spec is_new = split.is_valid() and not timeline.has_time(before.splits(), split.effective)
  spec wanted = timeline.with_split(before.splits(), split)

  claim never allocates
  claim never frees
  claim terminates
  claim if fails { identical(self, before) }
  claim if succeeds { is_new and @is_result_of(before, wanted, history) }
  claim if fails Refused(refused) { refused.change is :add and refused.split == split }
  claim if fails Refused(refused) {
    if timeline.has_match(before.splits(), split) {
      refused.reason is :duplicate
    } else if not is_new {
      refused.reason.is_mismatch_of(split, before.splits())
    } else if before.split_count == capacity {
      refused.reason is :full
    } else {
      refused.reason.is_overflow_of(wanted, @basis, history)
    }
  }

  // The split is kept as it was given, and no other is lost or made up.
  claim if succeeds {
    @split_count == before.split_count + 1 and every other: Split {
      @splits().has(other) == (other == split or before.splits().has(other))
    }
  }

  // It's applied once, to the factor that each time had.
  claim if succeeds {
    composing.is_composed(@periods(), before.periods(), split, @basis.time())
  }

  // A new split is one that couldn't be taken out, for just the reason that it isn't held.
  reason: Reason = @mismatch(split) else :duplicate
  if reason is not :not_held { fail Refused { change: :add, split, reason } }
  if @split_count == capacity { fail Refused { change: :add, split, reason: :full } }

  // This doesn't go through `replace_splits`, which would be slower. `compose_split` says why.
  var slots = @slots
  if not composing.compose_split(@periods(), split, @basis, edit slots[..@split_count + 2]) {
    fail Refused { change: :add, split, reason: :factor_overflow }
  }

  if batch.find_overflow(slots[..@split_count + 2], history) is some(index) {
    proof batch.overflow_is_first(slots[..@split_count + 2], @basis, history, index)
    fail Refused { change: :add, split, reason: :history_overflow(BarOverflow { index }) }
  }

  @slots = slots
  @split_count += 1
}

// Removes the split that has this time and ratio. Returns the first and last times whose factor has
// changed, or none if none has. A refusal changes nothing.
//
// `history` is the raw bars that have to stay adjustable, as it is for `add`.
pub fn PricePath.withdraw<capacity>(edit self, split: Split, history: [Bar]) -> Span?
    fails Refused {
  spec before = old self
  spec is_held = timeline.has_match(before.splits(), split)
  spec wanted = timeline.without_time(before.splits(), split.effective)

  claim never allocates
  claim never frees
  claim terminates
  claim if fails { identical(self, before) }
  claim if succeeds { is_held and @is_result_of(before, wanted, history) }
  claim if succeeds { span.is_span_of(result, before.periods(), @periods()) }
  claim if fails Refused(refused) {
    refused.change is :withdraw
      and refused.split == split
      and if is_held {
        refused.reason.is_overflow_of(wanted, @basis, history)
      } else {
        refused.reason.is_mismatch_of(split, before.splits())
      }
  }

  // The split is gone, and no other is lost or made up.
  claim if succeeds {
    @split_count == before.split_count - 1 and every other: Split {
      @splits().has(other) == (before.splits().has(other) and other.effective != split.effective)
    }
  }

  if @mismatch(split) is some(reason) { fail Refused { change: :withdraw, split, reason } }

  var buffer = [timeline.filler; capacity]
  edit kept = buffer[..@split_count - 1]
  listing.list_others(@periods(), split.effective, edit kept)
  @replace_splits(kept, history) catch overflow {
    fail Refused { change: :withdraw, split, reason: overflow.reason }
  }
}

// Puts `replacement` in place of the split that has the time and ratio of `split`, in one step.
// Returns the first and last times whose factor has changed, or none if none has. A refusal changes
// nothing. It names `split` if the path doesn't hold that, and otherwise the replacement.
pub fn PricePath.correct<capacity>(
  edit self,
  split: Split,
  replacement: Split,
  history: [Bar],
) -> Span? fails Refused {
  spec before = old self
  spec is_held = timeline.has_match(before.splits(), split)
  spec rest = timeline.without_time(before.splits(), split.effective)
  spec wanted = timeline.with_split(rest, replacement)

  claim never allocates
  claim never frees
  claim terminates
  claim if fails { identical(self, before) }
  claim if succeeds { is_held and @is_result_of(before, wanted, history) }
  claim if succeeds { span.is_span_of(result, before.periods(), @periods()) }
  claim if fails Refused(refused) {
    refused.change is :correct and refused.split == if is_held { replacement } else { split }
  }

  claim if fails Refused(refused) {
    if not is_held {
      refused.reason.is_mismatch_of(split, before.splits())
    } else if not replacement.is_valid() {
      refused.reason is :invalid
    } else if timeline.has_time(rest, replacement.effective) {
      refused.reason is :conflict(other)
        and rest.has(other)
        and other.effective == replacement.effective
    } else {
      refused.reason.is_overflow_of(wanted, @basis, history)
    }
  }

  // The replacement is kept as it was given, and no other split is lost or made up.
  claim if succeeds {
    every other: Split {
      @splits().has(other)
        == (other == replacement
          or before.splits().has(other) and other.effective != split.effective)
    }
  }

  if @mismatch(split) is some(reason) { fail Refused { change: :correct, split, reason } }
  if not replacement.is_valid() {
    fail Refused { change: :correct, split: replacement, reason: :invalid }
  }

  var buffer = [timeline.filler; capacity]
  edit others = buffer[..@split_count - 1]
  listing.list_others(@periods(), split.effective, edit others)
  if timeline.find(others, replacement.effective) is some(other) {
    fail Refused { change: :correct, split: replacement, reason: :conflict(other) }
  }

  proof timeline.replacing_keeps_others(@splits(), split.effective, replacement)
  timeline.insert(edit buffer[..@split_count], replacement)
  @replace_splits(buffer[..@split_count], history) catch overflow {
    fail Refused { change: :correct, split: replacement, reason: overflow.reason }
  }
}

// Leaves the path with just the splits in this list, which may be in any order and have repeats.
// Returns the first and last times whose factor has changed, or none if none has. A refusal changes
// nothing.
pub fn PricePath.reload<capacity>(edit self, entries: [Split], history: [Bar]) -> Span?
    fails Refused {
  spec before = old self
  spec wanted = timeline.of_entries(entries)

  claim never allocates
  claim never frees
  claim terminates
  claim if fails { identical(self, before) }
  claim if succeeds {
    is_loadable(entries, capacity) and @is_result_of(before, wanted, history)
  }

  claim if succeeds { span.is_span_of(result, before.periods(), @periods()) }
  claim if fails Refused(refused) {
    refused.change is :reload
      and (refused.is_first_bad_entry(entries, capacity)
        or is_loadable(entries, capacity)
          and refused.reason.is_overflow_of(wanted, @basis, history)
          and is_cause(refused.split, refused.reason, wanted, @basis, history))
  }

  // No entry is lost, and nothing else is held.
  claim if succeeds {
    every entry in entries { timeline.has_match(@splits(), entry) }
      and every held in @splits() { entries.has(held) }
  }

  var buffer = [timeline.filler; capacity]
  count = collect(entries, edit buffer)
  @replace_splits(buffer[..count], history) catch overflow {
    fail Refused { change: :reload, split: overflow.cause, reason: overflow.reason }
  }
}

// Drops the splits at or before `cutoff`, which is the earliest time that the caller still has
// prices for, and returns how many it dropped. No factor or price changes from the cutoff on, but
// an earlier price is then adjusted without those splits.
//
// A split after the basis is part of every later factor. So if the cutoff is after the basis, this
// drops only as many of the oldest splits as it can without changing those factors.
pub fn PricePath.trim<capacity>(edit self, cutoff: Time) -> Size {
  spec before = old self
  spec held = before.splits()

  claim never allocates
  claim never frees
  claim terminates
  claim result <= held.size and @splits() == held[result..] and @basis == before.basis
  claim every split in held[..result] { split.effective <= cutoff }
  claim every time: Time {
    if time >= cutoff { @factor_at(time) == before.factor_at(time) }
  }

  // An old split only stays if it's after the basis, and the cutoff's factor isn't 1.
  claim every split in @splits() {
    if split.effective <= cutoff {
      split.effective > @basis.time() and before.factor_at(cutoff) != Factor.one()
    }
  }

  // Dropping any more of the old splits would change the factor at the cutoff.
  claim every count in result + 1..=held.size {
    if held[count - 1].effective <= cutoff {
      not holding.is_factor_of(before.factor_at(cutoff), held[count..], @basis, cutoff)
    }
  } by {
    trimming.can_be_oldest_is_right(before.periods(), @basis, held.size - count, cutoff)
  }

  // The periods that stay keep their factors, and the oldest now reaches back through all time.
  kept = trimming.oldest_needed(@periods(), cutoff, @basis.time())
  dropped = @split_count - kept
  @slots[kept].opening = periods.start_of_time()
  @slots[kept + 1..].fill(periods.all_time())
  @split_count = kept
  proof trimming.trimming_stays_exact(@slots[..kept + 1], before.periods(), @basis)
  dropped
}

// Returns why a split isn't one that the path holds, or none if it is.
fn PricePath.mismatch<capacity>(self, split: Split) -> Reason? {
  claim (result is none) == timeline.has_match(@splits(), split)
  claim if result is some(reason) { reason.is_mismatch_of(split, @splits()) }

  if not split.is_valid() { return :invalid }

  // For importers: this shows that there's a split to take out, even at capacity 0.
  if @split_count == 0 { return :not_held }
  held = @period_at(split.effective).opening
  if held.effective != split.effective { return :not_held }
  if held.has_ratio_of(split) { none } else { :conflict(held) }
}

// Whether this is why a split matches none of those that are held.
spec fn Reason.is_mismatch_of(self, split: Split, held: [Split]) -> Bool {
  match self {
    :invalid => not split.is_valid()
    :not_held => split.is_valid() and not timeline.has_time(held, split.effective)
    :conflict(other) => split.is_valid()
      and held.has(other)
      and other.effective == split.effective
      and not other.has_ratio_of(split)
    else => false
  }
}

// What would overflow under a list of splits, and which of them that's put down to. Only a reload
// names that one, since the other changes name the split that they were given.
type Overflow { cause: Split, reason: Reason }

// Leaves the path with just these splits, which have the oldest first, unless something overflows.
fn PricePath.replace_splits<capacity>(edit self, wanted: [NonzeroSplit], history: [Bar]) -> Span?
    fails Overflow {
  require wanted.size <= capacity
  proved require timeline.is_timeline(wanted)
  claim if fails { identical(self, old self) }
  claim if succeeds { @is_result_of(old self, wanted, history) }
  claim if succeeds { span.is_span_of(result, (old self).periods(), @periods()) }
  claim if fails Overflow { cause, reason } {
    reason.is_overflow_of(wanted, @basis, history)
      and is_cause(cause, reason, wanted, @basis, history)
  }

  var slots = [periods.all_time(); capacity + 1]
  if composing.compose_all(wanted, @basis, edit slots[..wanted.size + 1]) is some(cause) {
    fail Overflow { cause, reason: :factor_overflow }
  }

  if batch.find_overflow(slots[..wanted.size + 1], history) is some(index) {
    proof batch.overflow_is_first(slots[..wanted.size + 1], @basis, history, index)
    cause = listing.nearest_split(slots[..wanted.size + 1], history[index].time, @basis.time())
    fail Overflow { cause, reason: :history_overflow(BarOverflow { index }) }
  }

  changed = span.of_change(@periods(), slots[..wanted.size + 1])
  @slots = slots
  @split_count = wanted.size
  changed
}

// Whether a path now has just the wanted splits on its old basis, with all of the history in range.
spec fn PricePath.is_result_of<capacity>(
  self,
  before: PricePath<capacity>,
  wanted: [Split],
  history: [Bar],
) -> Bool {
  @basis == before.basis
    and @splits() == wanted
    and every bar in history { not bar.overflows(@factor_at(bar.time)) }
}

// Whether this is the first thing that overflows under these splits, with factors ahead of bars.
spec fn Reason.is_overflow_of(self, wanted: [Split], basis: Basis, history: [Bar]) -> Bool {
  factors_fit = every time: Time { holding.has_factor(wanted, basis, time) }
  match self {
    :factor_overflow => not factors_fit
    :history_overflow(overflow) => factors_fit
      and overflow.index < history.size
      and holding.overflows_bar(wanted, basis, history[overflow.index])
      and every i in 0..overflow.index { not holding.overflows_bar(wanted, basis, history[i]) }
    else => false
  }
}

// Whether this is the split that NOTES.md puts such an overflow down to.
spec fn is_cause(
  cause: Split,
  reason: Reason,
  wanted: [Split],
  basis: Basis,
  history: [Bar],
) -> Bool {
  if reason is :history_overflow(overflow) {
    overflow.index < history.size
      and timeline.is_nearest(cause, wanted, history[overflow.index].time, basis.time())
  } else {
    holding.is_first_overflow(cause, wanted, basis)
  }
}
