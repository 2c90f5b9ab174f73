import ./model { exact }

fn split(new_shares: u64, old_shares: u64, effective: Time) -> Split {
  Split { effective, new_shares, old_shares }
}

// A 3 for 1 split at time 10, and a 1 for 10 reverse split at time 20.
fn sample_path(basis: Basis) -> PricePath<4> {
  var path = PricePath<4>(basis)
  path.add(split(3, 1, 10))
  path.add(split(1, 10, 20))
  path
}

fn factors_around_splits(basis: Basis) -> Text {
  path = sample_path(basis)
  [9, 10, 19, 20].map(time => "{path.factor_at(time)}").join(" ")
}

expect factors_around_splits(:latest) == "10/3 10/1 10/1 1/1"
expect factors_around_splits(:original) == "1/1 3/1 3/1 3/10"
expect factors_around_splits(:as_of(10)) == "1/3 1/1 1/1 1/10"

// Returns why a split was refused, after checking that the refusal names it and changed nothing.
fn try_add<capacity>(edit path: PricePath<capacity>, action: Split) -> Reason? {
  before = copy path
  path.add(action) catch refused {
    expect refused.split == action and path == before
    return refused.reason
  }

  none
}

test "a split that would overflow a factor is refused, and later ones still work" {
  var path = PricePath<80>(each(Basis.original, Basis.latest))
  for time in 0..63 { path.add(split(2, 1, time)) }
  expect try_add(edit path, split(2, 1, 63)) == :factor_overflow
  expect try_add(edit path, split(1, 2, 64)) is none
}

test "a factor in the middle of the path can be the one that overflows" {
  var path = PricePath<4>(:latest)
  path.add(split(1, 1 << 40, 10))
  path.add(split(1 << 40, 1, 20))
  expect path.factor_at(0) == Factor.one()
  expect try_add(edit path, split(1 << 40, 1, 30)) == :factor_overflow
}

test "a repeated, conflicting or invalid split is refused" {
  var path = sample_path(:latest)
  expect try_add(edit path, split(6, 2, 10)) == :duplicate
  expect try_add(edit path, split(2, 1, 10)) == :conflict(split(3, 1, 10))
  expect try_add(edit path, split(0, 1, 30)) == :invalid
  expect try_add(edit path, split(1, 0, 30)) == :invalid
  expect try_add(edit path, split(2, 1, Int.min_value())) == :invalid
}

test "a path holds as many splits as its capacity" {
  var path = sample_path(:latest), empty = PricePath<0>(:latest)
  path.add(split(2, 1, Int.max_value()))
  path.add(split(2, 1, Int.min_value() + 1))
  expect try_add(edit path, split(2, 1, 30)) == :full
  expect try_add(edit path, split(3, 1, 10)) == :duplicate
  expect try_add(edit empty, split(2, 1, 30)) == :full
}

test "a refusal's message says which split it was" {
  refused = Refused { split: split(1, 10, 20), reason: :factor_overflow }
  expect "{refused}"
    == "refused the split of 1 for 10 at time 20: a composed factor would overflow 64 bits"
}

// With few times, splits often meet each other and the basis.
type Day = Int where 0 <= it <= 8
type SmallShares = u64 where 1 <= it <= 12
type Action = small(SmallShares, SmallShares, Day) | large(u64, u64, Day) | wild(Split)

fn Action.split(self) -> Split {
  match self {
    :small(new_shares, old_shares, day) => split(new_shares, old_shares, day)
    :large(new_shares, old_shares, day) => split(new_shares, old_shares, day)
    :wild(action) => action
  }
}

// Returns a time on each side of every split.
fn edges(accepted: [Split]) -> List<Time> {
  accepted.flat_map(s => [s.effective - 1, s.effective]) + [Int.min_value(), Int.max_value()]
}

fn expected_refusal(accepted: [Split], basis: Basis, room: Int, action: Split) -> Reason? {
  if action.new_shares == 0 or action.old_shares == 0 { return :invalid }
  if action.effective == Int.min_value() { return :invalid }
  if accepted.first_where(s => s.effective == action.effective) is some(other) {
    is_same = exact(other.new_shares, other.old_shares).lowest_terms()
      == exact(action.new_shares, action.old_shares).lowest_terms()

    return if is_same { :duplicate } else { :conflict(other) }
  }

  if accepted.size == room { return :full }
  after = accepted + [action]
  if edges(after).any(time => model.factor_at(after, basis, time).lowest_terms() is none) {
    return :factor_overflow
  }

  none
}

test "a path agrees with the model, in any order of splits" (basis: Basis, actions: List<Action>) {
  var path = PricePath<6>(basis), accepted = List<Split>()
  for action in actions {
    expected = expected_refusal(accepted, basis, 6, action.split())
    expect try_add(edit path, action.split()) == expected
    if expected is none { accepted.push(action.split()) }
  }

  expect path.splits() == accepted.sorted_by(s => s.effective)
  for time in edges(accepted) {
    factor = path.factor_at(time)
    expect model.factor_at(accepted, basis, time).lowest_terms()
      == (u64(factor.numerator), u64(factor.denominator))
  }
}

test "a quote is adjusted for a split from the moment that it's effective" {
  path = sample_path(:original)
  expect path.adjust_quote(Quote { time: 9, bid: 299, ask: 301 })
    == Quote { time: 9, bid: 299, ask: 301 }
  expect path.adjust_quote(Quote { time: 10, bid: 99, ask: 101 })
    == Quote { time: 10, bid: 297, ask: 303 }
}

test "a price is rounded once, and not at each split" {
  // Rounding 100 / 3 first would give 330.
  expect sample_path(:latest).adjust_price(0, 100) == 333
}

test "a quote fails if either side would overflow" {
  path = sample_path(:original)
  expect path.adjust_quote(Quote { time: 10, bid: 1, ask: 1 << 62 }) fails PriceOverflow {
    time: 10,
  }

  expect path.adjust_quote(Quote { time: 11, bid: -(1 << 62), ask: 1 }) fails PriceOverflow {
    time: 11,
  }

  expect path.adjust_price(12, 1 << 62) fails PriceOverflow { time: 12 }
}

fn path_after(basis: Basis, actions: [Action]) -> PricePath<6> {
  var path = PricePath<6>(basis)
  for action in actions { _ = try_add(edit path, action.split()) }
  path
}

test "quotes agree with the model" (basis: Basis, actions: List<Action>, bid: Ticks, ask: Ticks) {
  path = path_after(basis, actions)
  for time in edges(path.splits()) {
    factor = model.factor_at(path.splits(), basis, time)
    expect (some(path.adjust_price(time, bid)) catch _ { none }) == factor.adjust(bid)
    if factor.adjust(bid) is some(new_bid) and factor.adjust(ask) is some(new_ask) {
      expect path.adjust_quote(Quote { time, bid, ask })
        == Quote { time, bid: new_bid, ask: new_ask }
    } else {
      expect path.adjust_quote(Quote { time, bid, ask }) fails PriceOverflow { .. }
    }
  }
}
