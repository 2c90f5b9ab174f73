// Laws about several calls, in the order of README.md's "What's proved", and under its headings.
// The rest of what it lists is claimed on the calls themselves. This module is only here for its
// proofs, and users can't import it.
part capacities, lemmas

import bytes { Bytes }
import json { Json }
import ./factor { Factor, Ticks }
import ./holding
import ./span
import ./splitadjust { Bar, Basis, PricePath, Quote, Refused, Span, Split, Time }
import ./timeline

// ---- Factors ----

// A path keeps no trace of how it came by its splits.
pub proof fn same_splits_give_same_prices<capacity>(
  path: PricePath<capacity>,
  other: PricePath<capacity>,
  time: Time,
  price: Ticks,
) {
  require path.basis == other.basis, path.splits() == other.splits()
  claim path.factor_at(time) == other.factor_at(time)
  claim adjusted(path, time, price) == adjusted(other, time, price)

  holding.factor_is_unique(path.factor_at(time), path.splits(), path.basis, time)
  equal_factors_give_equal_prices(path, other, time, price)
}

// ---- Changes ----

pub type Request = withdraw(Split) | correct(Split, Split) | reload(List<Split>)

// A batch job that rebuilds only the span is left with no stale price, and a handler that ignores
// duplicates misses no refusal.
pub fn change_is_safe_to_follow<capacity>(
  edit path: PricePath<capacity>,
  request: Request,
  history: [Bar],
  time: Time,
  price: Ticks,
) -> Span? {
  claim if succeeds and not span.covers(result, time) {
    adjusted(path, time, price) == adjusted(old path, time, price)
  }

  claim if fails Refused(refused) { refused.reason is not :duplicate }

  spec before = path
  changed = match request {
    :withdraw(split) => path.withdraw(split, history)
    :correct(split, replacement) => path.correct(split, replacement, history)
    :reload(entries) => path.reload(entries, history)
  }

  prove if not span.covers(changed, time) {
    adjusted(path, time, price) == adjusted(before, time, price)
  } by {
    equal_factors_give_equal_prices(path, before, time, price)
  }

  changed
}

// Reloading a saved path's splits restores it, whatever the path held, and isn't refused unless a
// bar overflowed on the saved path too.
pub fn reload_restores<capacity>(
  edit path: PricePath<capacity>,
  saved: PricePath<capacity>,
  history: [Bar],
) {
  proved require path.basis == saved.basis
  claim succeeds == every bar in history { not bar.overflows(saved.factor_at(bar.time)) }
  claim if succeeds { path.splits() == saved.splits() }

  splits = saved.splits()
  prove every count in 0..=splits.size {
    timeline.of_entries(splits[..count]) == splits[..count]
  } by {
    timeline.entries_in_order_are_kept(splits[..count])
  }

  prove every time: Time { holding.has_factor(splits, saved.basis, time) } by {
    prove holding.is_factor_of(saved.factor_at(time), splits, saved.basis, time)
  }

  prove every bar in history {
    holding.overflows_bar(splits, saved.basis, bar) == bar.overflows(saved.factor_at(bar.time))
  } by {
    holding.factor_is_unique(saved.factor_at(bar.time), splits, saved.basis, bar.time)
  }

  prove timeline.of_entries(splits) == splits
  _ = path.reload(splits, history)
  prove path.splits() == splits
  prove every bar in history { not bar.overflows(saved.factor_at(bar.time)) } by {
    same_splits_give_same_prices(path, saved, bar.time, 0)
  }
}

// ---- Trimming ----

// A handler that trims has nothing to rebuild: each price that it still has is adjusted as it was,
// on any basis.
pub fn trim_keeps_prices<capacity>(
  edit path: PricePath<capacity>,
  cutoff: Time,
  time: Time,
  price: Ticks,
) {
  claim if time >= cutoff {
    adjusted(path, time, price) == adjusted(old path, time, price)
  }

  // On the latest basis, no old split is left to use up a place.
  claim if path.basis is :latest {
    every split in path.splits() { split.effective > cutoff }
  }

  spec before = path
  _ = path.trim(cutoff)
  prove if time >= cutoff { adjusted(path, time, price) == adjusted(before, time, price) } by {
    equal_factors_give_equal_prices(path, before, time, price)
  }
}

// ---- Saving ----

// This stands for the record that a caller saves a path in.
pub data Saved is Json, Bytes { basis: Basis, splits: List<Split> }

// Neither format loses or alters a basis or a split, valid or not. So `reload_restores` holds for
// what's read back too.
pub proof fn saving_loses_nothing(saved: Saved) {
  claim json.try_decode<Saved>(json.encode(saved)) == saved
  claim bytes.try_decode<Saved>(bytes.encode(saved)) == saved
}

// ---- Prices ----

// Prices that are already in the shares of the basis come back as they were.
pub proof fn basis_is_unchanged<capacity>(path: PricePath<capacity>, time: Time, price: Ticks) {
  require every split in path.splits() {
    match path.basis {
      :original => time < split.effective
      :latest => time >= split.effective
      :as_of(then) => (time < split.effective) == (then < split.effective)
    }
  }

  claim path.factor_at(time) == Factor.one()
  claim path.adjust_price(time, price) == price

  splits = path.splits()
  prove splits.map(split => split.shares_at(time))
    == splits.map(split => split.shares_on(path.basis))
  holding.shares_are_positive(splits, path.basis)
  shares = holding.shares_on(splits, path.basis)
  factor.same_value_is_equal(path.factor_at(time), Factor.one(), shares, shares)
}

// A chart never jumps at a split: a raw price that moves by just the split's ratio is flat once
// it's adjusted, whatever other splits there are.
pub proof fn no_jump_at_a_split<capacity>(
  path: PricePath<capacity>,
  split: Split,
  before: Ticks,
  after: Ticks,
) {
  require path.splits().has(split), before * split.old_shares == after * split.new_shares
  claim adjusted(path, split.effective - 1, before) == adjusted(path, split.effective, after)

  earlier = path.factor_at(split.effective - 1)
  later = path.factor_at(split.effective)
  holding.factor_steps_by_ratio(path.splits(), path.basis, split, earlier, later)
  factor.equal_values_round_alike(
    earlier,
    before,
    adjusted(path, split.effective - 1, before),
    later,
    after,
    adjusted(path, split.effective, after),
  )
}

// A path gives the same price as its splits do one at a time, in any order in which no step has to
// round. It only fails if that price doesn't fit, however large the steps on the way were.
pub proof fn path_matches_in_turn<capacity>(
  path: PricePath<capacity>,
  order: [Split],
  time: Time,
  price: Ticks,
) {
  require is_permutation(order, path.splits())
  claim if holding.in_turn(order, path.basis, time, price) is some(ticks) {
    if Int.min_value() <= ticks <= Int.max_value() {
      path.adjust_price(time, price) == ticks
    } else {
      adjusted(path, time, price) is none
    }
  }

  holding.factor_matches_in_turn(
    path.factor_at(time),
    path.splits(),
    order,
    path.basis,
    time,
    price,
  )
  ticks = holding.in_turn(order, path.basis, time, price) else return
  exact_price_is_given(path.factor_at(time), price, ticks, adjusted(path, time, price))
}

// That law says nothing where `in_turn` is none, so this shows that it has real cases.
pub proof fn in_turn_has_cases() {
  spec forward = Split { effective: 10, new_shares: 3, old_shares: 1 }
  spec backward = Split { effective: 20, new_shares: 1, old_shares: 10 }
  claim holding.in_turn([forward, backward], :latest, 0, 300) == 1000
  claim holding.in_turn([backward, forward], :original, 20, 1000) == 300
  claim holding.in_turn([forward, backward], :latest, 0, 100) is none
}

// Applies the factors in turn, and also as one composed factor. Returns both prices, or none if a
// step had to round or something overflowed.
pub fn in_turn_and_composed(steps: [Factor], price: Ticks) -> (Ticks, Ticks?)? {
  claim if result is some((in_turn, at_once)) { at_once == in_turn }

  var in_turn = price, composed = Factor.one()
  for step in steps {
    // The factors so far, composed, take the first price exactly to the current one.
    invariant needs_no_rounding(composed, price, in_turn)

    next = try step.apply(in_turn)
    if i128(next) * step.denominator != i128(in_turn) * step.numerator { return none }
    product = try composed.compose(step)
    proof exact_steps_compose(composed, step, product, price, in_turn, next)
    (in_turn, composed) = (next, product)
  }

  proof exact_price_is_given(composed, price, in_turn, composed.apply(price))
  (in_turn, composed.apply(price))
}

// A handler never sees a crossed market, or a negative price, that the feed didn't send.
pub fn quote_stays_sane<capacity>(path: PricePath<capacity>, raw: Quote) -> Quote {
  claim if succeeds and raw.bid <= raw.ask { result.bid <= result.ask }
  claim if succeeds and raw.bid >= 0 { result.bid >= 0 }
  claim if succeeds and raw.ask >= 0 { result.ask >= 0 }

  path.adjust_quote(raw)
}

// A bar's open and close stay between its low and its high.
pub proof fn bar_keeps_its_shape(factor: Factor, raw: Bar, bar: Bar) {
  require bar.is_adjusted(raw, factor)
  claim if raw.low <= raw.high { bar.low <= bar.high }
  claim if raw.low <= raw.open <= raw.high { bar.low <= bar.open <= bar.high }
  claim if raw.low <= raw.close <= raw.high { bar.low <= bar.close <= bar.high }

  // The low and the high keep their order.
  rounding_keeps_order(factor, raw.low, raw.high, bar.low, bar.high)

  // So does the open with each of them.
  rounding_keeps_order(factor, raw.low, raw.open, bar.low, bar.open)
  rounding_keeps_order(factor, raw.open, raw.high, bar.open, bar.high)

  // So does the close.
  rounding_keeps_order(factor, raw.low, raw.close, bar.low, bar.close)
  rounding_keeps_order(factor, raw.close, raw.high, bar.close, bar.high)
}

// A trade at the bid is still at the bid, whichever call adjusts it.
pub fn trade_matches_quote<capacity>(path: PricePath<capacity>, raw: Quote) -> Bool {
  claim if succeeds { result }

  quote = path.adjust_quote(raw)
  trade = path.adjust_price(raw.time, raw.bid)
  trade == quote.bid
}
