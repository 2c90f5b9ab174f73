// Adjusts live and historical prices for splits and reverse splits.
//
// Keep a PricePath for each instrument, add its splits as they arrive, and pass it raw prices.

pub module

part changes, entries

// No data from a feed may bring down a market-data handler.
//
// An importer's release proves each index and division in this package again, from types and short
// claims alone. It can't use a `proved require`, a recursive spec, or a bound that shares its claim
// with a harder fact. So some bounds are stated on their own, and marked "For importers". Every
// proof here may pass without one, while a caller's release fails. test/no_guards.sh checks that.
must not panic

import ./batch
import ./composing
import ./factor as factors
import ./holding
import ./listing
import ./periods { Period }
import ./prices
import ./span
import ./split as splits { NonzeroSplit }
import ./timeline
import ./trimming

pub type Bar = prices.Bar
pub type Basis = splits.Basis
pub type Factor = factors.Factor
pub type Quote = prices.Quote
pub type Span = span.Span
pub type Split = splits.Split
pub type Term = factors.Term
pub type Ticks = factors.Ticks
pub type Time = splits.Time

// One instrument's splits, with room for `capacity` of them in the value itself.
pub type PricePath<capacity> {
  pub readonly basis: Basis,
  pub readonly split_count: Size,
  slots: [Period; capacity + 1],
} where split_count <= capacity
  claim periods.is_ordered(@slots[..@split_count + 1])
  claim periods.has_exact_factors(@slots[..@split_count + 1], @basis)

// Says which kind of change was refused, over which split, and why.
pub data Refused { split: Split, reason: Reason, change: Change = :add }

pub type Change = add | withdraw | correct | reload

pub type Reason =
  | invalid          // It has zero shares on one side, or its time is the least Int.
  | not_held         // The path has no split at that time to take out.
  | duplicate        // The path has the same ratio at that time already. Only `add` gives this.
  | conflict(Split)  // The path has this other split at that time, or a reload's list does.
  | full
  | factor_overflow
  | history_overflow(BarOverflow)

pub Refused is Shown {
  fn text(self) -> Text {
    why = match @reason {
      :invalid => "it needs shares on both sides, and a time after the earliest"
      :not_held => "the path has no split at that time"
      :duplicate => "it has already been added"
      :conflict(other) => "it conflicts with {other}"
      :full => "the path's capacity is used up"
      :factor_overflow => "a composed factor would overflow 64 bits"
      :history_overflow(overflow) => "{overflow}"
    }

    match @change {
      :add => "refused the split of {@split}: {why}"
      :withdraw => "refused the withdrawal of {@split}: {why}"
      :correct => "refused the correction because of {@split}: {why}"
      :reload => "refused the reload because of {@split}: {why}"
    }
  }
}

// The adjusted price of the data at this time doesn't fit in 64 bits.
pub data PriceOverflow { time: Time }

pub PriceOverflow is Shown {
  fn text(self) -> Text { "an adjusted price at time {@time} would overflow 64 bits" }
}

// An adjusted price of the bar at this index doesn't fit in 64 bits.
pub data BarOverflow { index: Size }

pub BarOverflow is Shown {
  fn text(self) -> Text { "an adjusted price of bar {@index} would overflow 64 bits" }
}

pub fn PricePath.new<capacity>(basis: Basis) -> PricePath<capacity> {
  claim result.basis == basis and result.split_count == 0 and result.splits().is_empty()
  claim every time: Time { result.factor_at(time) == Factor.one() }

  PricePath { basis, split_count: 0, slots: [periods.all_time(); capacity + 1] }
}

fn PricePath.periods<capacity>(self) -> [Period] { @slots[..@split_count + 1] }

fn PricePath.period_at<capacity>(self, time: Time) -> read Period {
  @slots[periods.find(@periods(), time)]
}

// Returns the exact factor that a raw price at this time is multiplied by.
pub fn PricePath.factor_at<capacity>(self, time: Time) -> Factor {
  claim holding.is_factor_of(result, @splits(), @basis, time)

  periods.factor_at(@periods(), time)
}

// Returns a new list of the splits as they were given, with the oldest first.
//
// After a trim, it's only good for this path's basis, `:latest`, or `:as_of` the cutoff or later.
pub fn PricePath.splits<capacity>(self) -> List<Split> {
  claim result == periods.splits_of(@periods()) and result.size == @split_count
  claim every i in 1..result.size { result[i - 1].effective < result[i].effective }
  claim every split in result { split.is_valid() }

  List.filled_by(@split_count, i => @slots[@split_count - 1 - i].opening)
}

// Restates one raw price, such as a trade's, on the path's basis.
pub fn PricePath.adjust_price<capacity>(self, time: Time, price: Ticks) -> Ticks
    fails PriceOverflow {
  claim never allocates
  claim never frees
  claim terminates
  claim fails == @factor_at(time).overflows(price)
  claim if succeeds { @factor_at(time).rounds_to(price, result) }
  claim if fails PriceOverflow(overflow) { overflow.time == time }

  @period_at(time).multiplier.apply(price) else fail PriceOverflow { time }
}

// Restates a raw quote on the path's basis.
pub fn PricePath.adjust_quote<capacity>(self, quote: Quote) -> Quote fails PriceOverflow {
  claim never allocates
  claim never frees
  claim terminates
  spec factor = @factor_at(quote.time)
  claim fails == (factor.overflows(quote.bid) or factor.overflows(quote.ask))
  claim if succeeds {
    result.time == quote.time
      and factor.rounds_to(quote.bid, result.bid)
      and factor.rounds_to(quote.ask, result.ask)
  }

  claim if fails PriceOverflow(overflow) { overflow.time == quote.time }

  quote.scaled(@period_at(quote.time).multiplier) else fail PriceOverflow { time: quote.time }
}

// Restates raw bars on the path's basis, each into the same index of `out`. They may be in any
// order. If one would overflow, those before it have been written and the rest of `out` is as it
// was.
//
// Keep the raw bars, and rebuild from them after a new split, so that each price is rounded once.
pub fn PricePath.adjust_bars<capacity>(self, bars: [Bar], edit out: [Bar]) fails BarOverflow {
  require out.size == bars.size
  claim never allocates
  claim never frees
  claim terminates
  claim if succeeds {
    every i, bar in bars { out[i].is_adjusted(bar, @factor_at(bar.time)) }
  }

  claim if fails BarOverflow { index } {
    index < bars.size
      and bars[index].overflows(@factor_at(bars[index].time))
      and out[index..] == (old out)[index..]
      and every i in 0..index { out[i].is_adjusted(bars[i], @factor_at(bars[i].time)) }
  }

  if batch.adjust_bars(@periods(), bars, edit out) is some(index) { fail BarOverflow { index } }
}
