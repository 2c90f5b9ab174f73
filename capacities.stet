// Has the package and its laws proved at each of a list of capacities.
part of proved

// A generic function is only proved at the sizes that something calls it with. So this list is the
// capacities at which `PricePath` and the laws are proved, and README.md repeats it.
pub fn proved_capacities(
  basis: Basis,
  splits: [Split],
  request: Request,
  quote: Quote,
  bars: [Bar],
) {
  use_everything<0>(basis, splits, request, quote, bars)
  use_everything<1>(basis, splits, request, quote, bars)
  use_everything<2>(basis, splits, request, quote, bars)
  use_everything<3>(basis, splits, request, quote, bars)
  use_everything<4>(basis, splits, request, quote, bars)
  use_everything<8>(basis, splits, request, quote, bars)
  use_everything<16>(basis, splits, request, quote, bars)
  use_everything<32>(basis, splits, request, quote, bars)
  use_everything<64>(basis, splits, request, quote, bars)
  use_everything<128>(basis, splits, request, quote, bars)
}

// A new method or law has to be called here, or it won't be proved at those capacities.
fn use_everything<capacity>(
  basis: Basis,
  splits: [Split],
  request: Request,
  quote: Quote,
  bars: [Bar],
) {
  // Nothing that a feed sends can crash a handler, or hang it.
  claim never panics
  claim terminates

  var path = PricePath<capacity>(basis), out = copy bars
  for split in splits { path.add(split, bars) }
  saved = copy path
  _ = change_is_safe_to_follow(edit path, request, bars, quote.time, quote.bid)
  trim_keeps_prices(edit path, quote.time, quote.time, quote.bid)
  reload_restores(edit path, saved, bars)
  _ = path.splits()
  _ = path.factor_at(quote.time)
  _ = adjusted(path, quote.time, quote.bid)
  _ = quote_stays_sane(path, quote)
  _ = trade_matches_quote(path, quote)
  path.adjust_bars(bars, edit out)

  // These steps prove nothing here. They're what has each law proved at this capacity.
  proof path_matches_in_turn(path, path.splits(), quote.time, quote.bid)

  // Any path has the same splits as itself.
  proof same_splits_give_same_prices(path, path, quote.time, quote.bid)

  // An `as_of` path's own time is always on its basis.
  if basis is :as_of(then) {
    proof basis_is_unchanged(path, then, quote.bid)
  }

  // A price of 0 has moved by any ratio.
  for split in path.splits() {
    proof no_jump_at_a_split(path, split, 0, 0)
  }
}
