// Builds paths for the tests, and makes the checks that several of them share.
import splitadjust { Bar, Basis, PricePath, Reason, Refused, Span, Split, Ticks, Time }
import ./model { Request, edges }

pub const least = Int.min_value()
pub const greatest = Int.max_value()

pub fn split(new_shares: u64, old_shares: u64, effective: Time) -> Split {
  Split { effective, new_shares, old_shares }
}

// A 3 for 1 split at time 10, and a 1 for 10 reverse split at time 20.
pub const two_splits = [split(3, 1, 10), split(1, 10, 20)]

// A 3% stock dividend at each time from 1 to `last`.
pub fn dividends(last: Size) -> List<Split> { List.filled_by(last, i => split(103, 100, i + 1)) }

pub fn flat_bar(time: Time, price: Ticks) -> Bar {
  Bar { time, open: price, high: price, low: price, close: price }
}

pub fn path_of<capacity>(held: [Split], basis: Basis = :latest) -> PricePath<capacity> {
  var path = PricePath<capacity>(basis)
  for given in held { path.add(given, []) }
  path
}

pub fn apply<capacity>(edit path: PricePath<capacity>, request: Request, history: [Bar]) -> Span? {
  match request {
    :add(given) => {
      path.add(given, history)
      none
    }
    :withdraw(given) => path.withdraw(given, history)
    :correct(given, replacement) => path.correct(given, replacement, history)
    :reload(entries) => path.reload(entries, history)
  }
}

// Tries a change on a copy of the path. Returns any refusal, after checking that it changed
// nothing.
pub fn refusal_of<capacity>(
  path: PricePath<capacity>,
  request: Request,
  history: [Bar] = [],
) -> Refused? {
  var changed = copy path
  _ = apply(edit changed, request, history) catch refused {
    expect changed == path
    return refused
  }

  none
}

// Adds a split, or returns why it's refused, after checking that the refusal names it.
pub fn try_add<capacity>(
  edit path: PricePath<capacity>,
  given: Split,
  history: [Bar] = [],
) -> Reason? {
  if refusal_of(path, :add(given), history) is some(refusal) {
    expect refusal.split == given and refusal.change == :add
    return refusal.reason
  }

  path.add(given, history)
  none
}

// Checks a path's factor at this time against the one that the model gives for these splits.
pub fn expect_factor<capacity>(path: PricePath<capacity>, splits: [Split], time: Time) {
  factor = path.factor_at(time)
  expect model.factor_at(splits, path.basis, time).lowest_terms()
    == (u64(factor.numerator), u64(factor.denominator))
}

// Trims a path, and checks it against the model. From the cutoff on, that's with the splits that it
// had before.
pub fn expect_trim<capacity>(edit path: PricePath<capacity>, cutoff: Time) {
  before = copy path
  held = before.splits()
  after = model.splits_after_trim(held, before.basis, cutoff)
  expect path.trim(cutoff) == held.size - after.size
  expect path.splits() == after and path.basis == before.basis
  for time in edges(held) + [cutoff] {
    splits = if time >= cutoff { held } else { after }
    expect_factor(path, splits, time)
    expect (some(path.adjust_price(time, 1_000_003)) catch _ { none })
      == model.factor_at(splits, before.basis, time).adjust(1_000_003)
  }
}
