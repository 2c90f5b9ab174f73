// A split, and what it does to prices.
import bytes { Bytes }
import json { Json }
import u128
import ./factor { Factor }

// A time in whatever unit the caller's data uses, such as days or nanoseconds.
pub type Time = Int

// From `effective` on, each `old_shares` shares trade as `new_shares` shares. A 3 for 1 split has 3
// new shares and 1 old share. Any numbers are allowed here, so that a feed's bad data gets a
// refusal and not a panic.
pub data Split { effective: Time, new_shares: u64, old_shares: u64 }

// A split is saved as its three numbers, and not as its text.
pub Split is Json, Bytes

pub Split is Shown {
  fn text(self) -> Text { "{@new_shares} for {@old_shares} at time {@effective}" }
}

// A split with shares on both sides, so that its ratio makes a factor. A path holds no other kind.
pub type NonzeroSplit = Split where it.new_shares >= 1 and it.old_shares >= 1

// The shares that adjusted prices are for.
pub type Basis =
  | original  // Those before every split, so old prices stay as they are and new ones are adjusted.
  | latest  // Those after every split, including one that has been added but isn't effective yet.
  | as_of(Time)  // Those that traded at this time.

internal table Basis.time(self) -> Time {
  :original    => Int.min_value()
  :latest      => Int.max_value()
  :as_of(time) => time
}

// That time is on the right side of every split.
claim every basis: Basis {
  every split: Split {
    if split.is_valid() { split.shares_at(basis.time()) == split.shares_on(basis) }
  }
}

// A split needs shares on both sides of its ratio, and some time before it.
internal fn Split.is_valid(self) -> Bool {
  claim result == not (@new_shares == 0 or @old_shares == 0 or @effective == Int.min_value())

  @new_shares >= 1 and @old_shares >= 1 and @effective > Int.min_value()
}

internal fn Split.has_ratio_of(self, other: Split) -> Bool {
  claim result == (@new_shares * other.old_shares == other.new_shares * @old_shares)

  u128.mul_wide(@new_shares, other.old_shares) == u128.mul_wide(other.new_shares, @old_shares)
}

// Returns what this split multiplies a price at `time` by, to restate it in the shares at `basis`.
internal fn Split.effect(self, time: Time, basis: Time) -> Factor {
  require @new_shares >= 1, @old_shares >= 1

  // A holding is worth the same at the adjusted price, in the shares that it is at the basis.
  claim result.numerator * @shares_at(basis) == result.denominator * @shares_at(time)

  if time < @effective <= basis { return Factor(@old_shares, @new_shares) }
  if basis < @effective <= time { return Factor(@new_shares, @old_shares) }
  Factor.one()
}

// The size at this time of a holding that was `old_shares` before the split.
pub spec fn Split.shares_at(self, time: Time) -> Int {
  if time >= @effective { @new_shares } else { @old_shares }
}

// The size of that holding on a basis. This says what each basis means, so it mustn't call
// `Basis.time`.
pub spec fn Split.shares_on(self, basis: Basis) -> Int {
  match basis {
    :original => @old_shares
    :latest => @new_shares
    :as_of(time) => @shares_at(time)
  }
}

// The time next to this split on its far side, as seen from the basis.
internal spec fn Split.time_beyond(self, basis: Basis) -> Time {
  if @effective <= basis.time() { @effective - 1 } else { @effective }
}
