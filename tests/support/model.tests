// A slow and plain version of the spec, in integers of any size. It keeps splits in plain lists,
// and calls none of the package's functions.
import big { Integer, Nat }
import splitadjust { Bar, BarOverflow, Basis, Change, Reason, Refused, Span, Split, Time }

pub data Exact { numerator: Nat, denominator: Nat }

pub fn exact(numerator: u64, denominator: u64) -> Exact {
  Exact { numerator: Nat.from_u64(numerator), denominator: Nat.from_u64(denominator) }
}

pub fn Exact.times(self, other: Exact) -> Exact {
  Exact {
    numerator: @numerator.mul(other.numerator),
    denominator: @denominator.mul(other.denominator),
  }
}

// Returns none if either term needs more than 64 bits.
pub fn Exact.lowest_terms(self) -> (u64, u64)? {
  common = @numerator.gcd(@denominator)
  (try quotient(@numerator, common).to_u64(), try quotient(@denominator, common).to_u64())
}

// Returns none if the rounded price needs more than 64 bits.
pub fn Exact.adjust(self, price: Int) -> Int? {
  scaled = Integer.from_int(price).mul(@numerator.to_integer())
  (try scaled.div_rounded(@denominator.to_integer(), :half_up)).to_int()
}

fn quotient(a: Nat, b: Nat) -> Nat {
  a.div_rem(b)?.quotient else panic("a ratio has no zero term")
}

// A holding is worth the same in any shares, so a price is multiplied by the number of shares that
// one original share had become at its time, and divided by that number on the basis.
pub fn factor_at(splits: [Split], basis: Basis, time: Int) -> Exact {
  var factor = exact(1, 1)
  for split in splits {
    if split.effective <= time {
      factor = factor.times(exact(split.new_shares, split.old_shares))
    }

    is_in_basis = match basis {
      :original => false
      :latest => true
      :as_of(then) => split.effective <= then
    }

    if is_in_basis {
      factor = factor.times(exact(split.old_shares, split.new_shares))
    }
  }

  factor
}

// Returns none if a price would overflow.
pub fn adjusted_bar(splits: [Split], basis: Basis, bar: Bar) -> Bar? {
  factor = factor_at(splits, basis, bar.time)
  Bar {
    time: bar.time,
    open: try factor.adjust(bar.open),
    high: try factor.adjust(bar.high),
    low: try factor.adjust(bar.low),
    close: try factor.adjust(bar.close),
  }
}

// Returns a time on each side of every split.
pub fn edges(splits: [Split]) -> List<Time> {
  splits.flat_map(s => [s.effective - 1, s.effective]) + [Int.min_value(), Int.max_value()]
}

// A change that can be refused.
pub type Request = add(Split) | withdraw(Split) | correct(Split, Split) | reload(List<Split>)

// Returns the splits that a request leaves, with the oldest first.
pub fn splits_after(
  request: Request,
  held: [Split],
  basis: Basis,
  room: Int,
  history: [Bar],
) -> List<Split> fails Refused {
  after = match request {
    :add(split) => added(held, split, room)
    :withdraw(split) => without(held, split, :withdraw)
    :correct(split, replacement) => corrected(held, split, replacement)
    :reload(entries) => loaded(entries, room)
  }

  (named, reason) = overflow(after, basis, history) else return after.sorted_by(s => s.effective)
  fail match request {
    :add(split) => refused(:add, split, reason)
    :withdraw(split) => refused(:withdraw, split, reason)
    :correct(_, replacement) => refused(:correct, replacement, reason)
    :reload(_) => refused(:reload, named, reason)
  }
}

fn added(held: [Split], split: Split, room: Int) -> List<Split> fails Refused {
  if is_invalid(split) { fail refused(:add, split, :invalid) }
  if held.first_where(s => s.effective == split.effective) is some(other) {
    fail refused(
      :add,
      split,
      if is_same_ratio(other, split) { :duplicate } else { :conflict(other) },
    )
  }

  if held.size == room { fail refused(:add, split, :full) }
  held + [split]
}

fn without(held: [Split], split: Split, change: Change) -> List<Split> fails Refused {
  if is_invalid(split) { fail refused(change, split, :invalid) }
  other = held.first_where(s => s.effective == split.effective)
    else fail refused(change, split, :not_held)
  if not is_same_ratio(other, split) { fail refused(change, split, :conflict(other)) }
  held.filter(s => s != other)
}

fn corrected(held: [Split], split: Split, replacement: Split) -> List<Split> fails Refused {
  others = without(held, split, :correct)
  if is_invalid(replacement) { fail refused(:correct, replacement, :invalid) }
  if others.first_where(s => s.effective == replacement.effective) is some(other) {
    fail refused(:correct, replacement, :conflict(other))
  }

  others + [replacement]
}

fn loaded(entries: [Split], room: Int) -> List<Split> fails Refused {
  var kept = List<Split>()
  for entry in entries {
    if is_invalid(entry) { fail refused(:reload, entry, :invalid) }
    if kept.first_where(s => s.effective == entry.effective) is some(earlier) {
      if is_same_ratio(earlier, entry) { continue }
      fail refused(:reload, entry, :conflict(earlier))
    }

    if kept.size == room { fail refused(:reload, entry, :full) }
    kept.push(entry)
  }

  kept
}

// Returns the split that a reload would name for an overflow, and the reason.
fn overflow(after: [Split], basis: Basis, history: [Bar]) -> (Split, Reason)? {
  origin = match basis {
    :original => Int.min_value()
    :latest => Int.max_value()
    :as_of(then) => then
  }

  by_time = after.sorted_by(s => s.effective)
  earlier = by_time.filter(s => s.effective <= origin).reversed()
  later = by_time.filter(s => s.effective > origin)
  for (split, beyond) in earlier.map(s => (s, s.effective - 1)) + later.map(s => (s, s.effective)) {
    if factor_at(after, basis, beyond).lowest_terms() is none { return (split, :factor_overflow) }
  }

  index = try history.find_where(bar => adjusted_bar(after, basis, bar) is none)
  time = history[index].time
  between = after.filter(s => min(time, origin) < s.effective <= max(time, origin))
  nearest = between.min_by(s => (i128(s.effective) - time).abs()) else panic("a raw bar fits")
  (nearest, :history_overflow(BarOverflow { index }))
}

fn is_invalid(split: Split) -> Bool {
  split.new_shares == 0 or split.old_shares == 0 or split.effective == Int.min_value()
}

fn is_same_ratio(a: Split, b: Split) -> Bool {
  exact(a.new_shares, a.old_shares).lowest_terms()
    == exact(b.new_shares, b.old_shares).lowest_terms()
}

pub fn refused(change: Change, split: Split, reason: Reason) -> Refused {
  Refused { change, split, reason }
}

// Returns the first and last times whose factor isn't the same under both lists.
pub fn changed_span(before: [Split], after: [Split], basis: Basis) -> Span? {
  changed = edges(before + after).filter(time => {
    factor_at(before, basis, time).lowest_terms() != factor_at(after, basis, time).lowest_terms()
  })

  Span { first: try changed.min(), last: try changed.max() }
}

// Drops the splits at or before the cutoff, or as many of the oldest as leave later factors alone.
pub fn splits_after_trim(held: [Split], basis: Basis, cutoff: Time) -> List<Split> {
  by_time = held.sorted_by(s => s.effective)
  for dropped in reverse 1..by_time.count(s => s.effective <= cutoff) + 1 {
    changed = changed_span(held, by_time[dropped..], basis)
    if changed is not some(span) or span.last < cutoff { return by_time[dropped..] }
  }

  by_time
}
