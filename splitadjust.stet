// Adjusts live and historical prices for splits and reverse splits.
//
// Keep a PricePath for each instrument, add its splits as they arrive, and pass it raw prices.

pub module

part changes, entries

// No data from a feed may bring down a market-data handler.
must not panic

import ./batch
import ./composing
import ./factor as factors
import ./holding
import ./listing
import ./periods { Period }
import ./prices
import ./span
import ./split as splits { NonzeroSplit }
import ./timeline
import ./trimming

pub type Bar = prices.Bar
pub type Basis = splits.Basis
pub type Factor = factors.Factor
pub type Quote = prices.Quote
pub type Span = span.Span
pub type Split = splits.Split
pub type Term = factors.Term
pub type Ticks = factors.Ticks
pub type Time = splits.Time

// One instrument's splits, with room for `capacity` of them in the value itself.
pub type PricePath<capacity> {
  pub readonly basis: Basis,
  pub readonly split_count: Size,
  slots: [Period; capacity + 1],
} where split_count <= capacity
  claim periods.is_ordered(@slots[..@split_count + 1])
  claim periods.has_exact_factors(@slots[..@split_count + 1], @basis)

// Says which kind of change was refused, over which split, and why.
pub data Refused { split: Split, reason: Reason, change: Change = :add }

pub type Change = add | withdraw | correct | reload

pub type Reason =
  | invalid          // It has zero shares on one side, or its time is the least Int.
  | not_held         // The path has no split at that time to take out.
  | duplicate        // The path has the same ratio at that time already. Only `add` gives this.
  | conflict(Split)  // The path has this other split at that time, or a reload's list does.
  | full
  | factor_overflow
  | history_overflow(BarOverflow)

pub Refused is Shown {
  fn text(self) -> Text {
    why = match @reason {
      :invalid => "it needs shares on both sides, and a time after the earliest"
      :not_held => "the path has no split at that time"
      :duplicate => "it has already been added"
      :conflict(other) => "it conflicts with {other}"
      :full => "the path's capacity is used up"
      :factor_overflow => "a composed factor would overflow 64 bits"
      :history_overflow(overflow) => "{overflow}"
    }

    match @change {
      :add => "refused the split of {@split}: {why}"
      :withdraw => "refused the withdrawal of {@split}: {why}"
      :correct => "refused the correction because of {@split}: {why}"
      :reload => "refused the reload because of {@split}: {why}"
    }
  }
}

// The adjusted price of the data at this time doesn't fit in 64 bits.
pub data PriceOverflow { time: Time }

pub PriceOverflow is Shown {
  fn text(self) -> Text { "an adjusted price at time {@time} would overflow 64 bits" }
}

// An adjusted price of the bar at this index doesn't fit in 64 bits.
pub data BarOverflow { index: Size }

pub BarOverflow is Shown {
  fn text(self) -> Text { "an adjusted price of bar {@index} would overflow 64 bits" }
}

pub fn PricePath.new<capacity>(basis: Basis) -> PricePath<capacity> {
  claim result.basis == basis and result.split_count == 0 and result.splits().is_empty()
  claim every time: Time { result.factor_at(time) == Factor.one() }

  PricePath { basis, split_count: 0, slots: [periods.all_time(); capacity + 1] }
}

fn PricePath.periods<capacity>(self) -> [Period] { @slots[..@split_count + 1] }

fn PricePath.period_at<capacity>(self, time: Time) -> read Period {
  @slots[periods.find(@periods(), time)]
}

// Returns the exact factor that a raw price at this time is multiplied by.
pub fn PricePath.factor_at<capacity>(self, time: Time) -> Factor {
  claim holding.is_factor_of(result, @splits(), @basis, time)

  periods.factor_at(@periods(), time)
}

// Returns a new list of the splits as they were given, with the oldest first.
//
// After a trim, it's only good for this path's basis, `:latest`, or `:as_of` the cutoff or later.
pub fn PricePath.splits<capacity>(self) -> List<Split> {
  claim result == periods.splits_of(@periods()) and result.size == @split_count
  claim every i in 1..result.size { result[i - 1].effective < result[i].effective }
  claim every split in result { split.is_valid() }

  List.filled_by(@split_count, i => @slots[@split_count - 1 - i].opening)
}

// Composes a split onto the path. Splits may arrive in any order. A refusal changes nothing.
//
// `history` is the raw bars that have to stay adjustable, so the split is refused if one of them
// would overflow. A caller that keeps no bars passes `[]`.
pub fn PricePath.add<capacity>(edit self, split: Split, history: [Bar]) fails Refused {
  spec before = old self

  claim never allocates
  claim never frees
  claim terminates
  claim if fails { identical(self, before) }
  claim if fails Refused(refused) { refused.split == split and refused.change is :add }
  claim if succeeds {
    @basis == before.basis and @split_count == before.split_count + 1
  }

  // The split is kept just as it was given, and so are those that were there.
  claim if succeeds { holding.is_inserted(@splits(), before.splits(), split) }

  claim if succeeds {
    composing.is_composed(@periods(), before.periods(), split, @basis.time())
  }

  claim if succeeds {
    every bar in history { not bar.overflows(@factor_at(bar.time)) }
  }

  // No split is applied twice, and none is refused without a cause.
  claim if succeeds {
    not before.has_split_at(split.effective) and every time: Time {
      @has_split_at(time) == (time == split.effective or before.has_split_at(time))
    }
  }

  claim if fails Refused(refused) {
    match refused.reason {
      :invalid => not split.is_valid()
      :not_held => false
      :duplicate => any kept in before.splits() {
        kept.effective == split.effective and kept.has_ratio_of(split)
      }
      :conflict(kept) => before.splits().has(kept)
        and kept.effective == split.effective
        and not kept.has_ratio_of(split)
      :full => before.split_count == capacity
      :factor_overflow => composing.overflows(before.periods(), split, @basis.time())
      :history_overflow(overflow) => overflow.index < history.size
        and before.would_overflow(split, history[overflow.index])
        and every i in 0..overflow.index { not before.would_overflow(split, history[i]) }
    }
  }

  // Of several causes, a refusal gives the first that `Reason` lists.
  claim if not split.is_valid() {
    fails Refused { reason: :invalid, .. }
  } else if before.has_split_at(split.effective) {
    fails Refused { reason: :duplicate | :conflict(_), .. }
  } else if before.split_count == capacity {
    fails Refused { reason: :full, .. }
  } else if composing.overflows(before.periods(), split, @basis.time()) {
    fails Refused { reason: :factor_overflow, .. }
  }

  if not split.is_valid() { fail Refused { split, reason: :invalid } }
  previous = @period_at(split.effective).opening
  if previous.effective == split.effective {
    reason: Reason = if previous.has_ratio_of(split) { :duplicate } else { :conflict(previous) }
    fail Refused { split, reason }
  }

  if @split_count == capacity { fail Refused { split, reason: :full } }

  var slots = @slots
  if not composing.compose_split(@periods(), split, @basis.time(), edit slots[..@split_count + 2]) {
    fail Refused { split, reason: :factor_overflow }
  }

  if batch.find_overflow(slots[..@split_count + 2], history) is some(index) {
    prove every i in 0..index { not @would_overflow(split, history[i]) } by {
      factors.product_is_unique(
        periods.factor_at(slots[..@split_count + 2], history[i].time),
        @factor_at(history[i].time),
        split.effect(history[i].time, @basis.time()),
      )
    }

    fail Refused { split, reason: :history_overflow(BarOverflow { index }) }
  }

  proof composing.composing_stays_exact(slots[..@split_count + 2], @periods(), split, @basis)
  @slots = slots
  @split_count += 1
}

// Restates one raw price, such as a trade's, on the path's basis.
pub fn PricePath.adjust_price<capacity>(self, time: Time, price: Ticks) -> Ticks
    fails PriceOverflow {
  claim never allocates
  claim never frees
  claim terminates
  claim fails == @factor_at(time).overflows(price)
  claim if succeeds { @factor_at(time).rounds_to(price, result) }
  claim if fails PriceOverflow(overflow) { overflow.time == time }

  @period_at(time).multiplier.apply(price) else fail PriceOverflow { time }
}

// Restates a raw quote on the path's basis.
pub fn PricePath.adjust_quote<capacity>(self, quote: Quote) -> Quote fails PriceOverflow {
  claim never allocates
  claim never frees
  claim terminates
  spec factor = @factor_at(quote.time)
  claim fails == (factor.overflows(quote.bid) or factor.overflows(quote.ask))
  claim if succeeds {
    result.time == quote.time
      and factor.rounds_to(quote.bid, result.bid)
      and factor.rounds_to(quote.ask, result.ask)
  }

  claim if fails PriceOverflow(overflow) { overflow.time == quote.time }

  quote.scaled(@period_at(quote.time).multiplier) else fail PriceOverflow { time: quote.time }
}

// Restates raw bars on the path's basis, each into the same index of `out`. They may be in any
// order. If one would overflow, those before it have been written and the rest of `out` is as it
// was.
//
// Keep the raw bars, and rebuild from them after a new split, so that each price is rounded once.
pub fn PricePath.adjust_bars<capacity>(self, bars: [Bar], edit out: [Bar]) fails BarOverflow {
  require out.size == bars.size
  claim never allocates
  claim never frees
  claim terminates
  claim if succeeds {
    every i, bar in bars { out[i].is_adjusted(bar, @factor_at(bar.time)) }
  }

  claim if fails BarOverflow { index } {
    index < bars.size
      and bars[index].overflows(@factor_at(bars[index].time))
      and out[index..] == (old out)[index..]
      and every i in 0..index { out[i].is_adjusted(bars[i], @factor_at(bars[i].time)) }
  }

  if batch.adjust_bars(@periods(), bars, edit out) is some(index) { fail BarOverflow { index } }
}

spec fn PricePath.has_split_at<capacity>(self, time: Time) -> Bool {
  periods.has_split_at(@periods(), time)
}

// Whether a bar would overflow once the split had been composed onto its factor.
spec fn PricePath.would_overflow<capacity>(self, split: Split, bar: Bar) -> Bool {
  split.is_valid() and any factor: Factor {
    factor.is_product(@factor_at(bar.time), split.effect(bar.time, @basis.time()))
      and bar.overflows(factor)
  }
}
