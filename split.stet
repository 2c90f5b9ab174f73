// A split, and what it does to prices.
import bytes { Bytes }
import json { Json }
import u128
import ./factor { Factor }

// A time in whatever unit the caller's data uses, such as days or nanoseconds.
pub type Time = Int

// From `effective` on, each `old_shares` shares trade as `new_shares` shares. A 3 for 1 split has 3
// new shares and 1 old share. Any numbers are allowed here, so that a feed's bad data gets a
// refusal and not a panic.
pub data Split { effective: Time, new_shares: u64, old_shares: u64 }

// A split is saved as its three numbers, and not as its text.
pub Split is Json, Bytes

pub Split is Shown {
  fn text(self) -> Text { "{@new_shares} for {@old_shares} at time {@effective}" }
}

// A split with shares on both sides, so that its ratio makes a factor. A path holds no other kind.
//
// For importers: a path's claims say that its splits are valid, which is more, but only a type
// shows their release that no factor has a term of 0. This leaves out `is_valid`'s rule about time,
// so that `periods.start_of_time` can be one.
pub type NonzeroSplit = Split where it.new_shares >= 1 and it.old_shares >= 1

// The shares that adjusted prices are for.
pub type Basis =
  | original  // Those before every split, so old prices stay as they are and new ones are adjusted.
  | latest  // Those after every split, including one that has been added but isn't effective yet.
  | as_of(Time)  // Those that traded at this time.

internal table Basis.time(self) -> Time {
  :original    => Int.min_value()
  :latest      => Int.max_value()
  :as_of(time) => time
}

// That time is on the right side of every split.
claim every basis: Basis {
  every split: Split {
    if split.is_valid() { split.shares_at(basis.time()) == split.shares_on(basis) }
  }
}

// Whether a caller may give this split. It has to be a NonzeroSplit, with some time before it.
internal fn Split.is_valid(self) -> Bool {
  claim result == not (@new_shares == 0 or @old_shares == 0 or @effective == Int.min_value())

  @new_shares >= 1 and @old_shares >= 1 and @effective > Int.min_value()
}

internal fn Split.has_ratio_of(self, other: Split) -> Bool {
  claim result == (@new_shares * other.old_shares == other.new_shares * @old_shares)

  u128.mul_wide(@new_shares, other.old_shares) == u128.mul_wide(other.new_shares, @old_shares)
}

// Returns the factor that restates a price from before the split in the shares after it.
pub fn to_new_shares(split: NonzeroSplit) -> Factor { Factor(split.old_shares, split.new_shares) }

// Returns the factor that restates a price from after the split in the shares before it.
pub fn to_old_shares(split: NonzeroSplit) -> Factor { Factor(split.new_shares, split.old_shares) }

// Returns what a split multiplies a price at `time` by, to restate it in the shares at `basis`.
pub fn effect_of(split: NonzeroSplit, time: Time, basis: Time) -> Factor {
  // A holding is worth the same at the adjusted price, in the shares that it is at the basis.
  claim result.numerator * split.shares_at(basis) == result.denominator * split.shares_at(time)

  if time < split.effective <= basis { return to_new_shares(split) }
  if basis < split.effective <= time { return to_old_shares(split) }
  Factor.one()
}

// The size at this time of a holding that was `old_shares` before the split.
pub spec fn Split.shares_at(self, time: Time) -> Int {
  if time >= @effective { @new_shares } else { @old_shares }
}

// The size of that holding on a basis. This says what each basis means, so it mustn't call
// `Basis.time`.
pub spec fn Split.shares_on(self, basis: Basis) -> Int {
  match basis {
    :original => @old_shares
    :latest => @new_shares
    :as_of(time) => @shares_at(time)
  }
}

// The time next to this split on its far side, as seen from the basis.
internal spec fn Split.time_beyond(self, basis: Basis) -> Time {
  if @effective <= basis.time() { @effective - 1 } else { @effective }
}
