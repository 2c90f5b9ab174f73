// A slow and plain version of the spec, in integers of any size. It calls none of the package's
// functions.
import big { Integer, Nat }
import ./split { Basis, Split }

pub data Exact { numerator: Nat, denominator: Nat }

pub fn exact(numerator: u64, denominator: u64) -> Exact {
  Exact { numerator: Nat.from_u64(numerator), denominator: Nat.from_u64(denominator) }
}

pub fn Exact.times(self, other: Exact) -> Exact {
  Exact {
    numerator: @numerator.mul(other.numerator),
    denominator: @denominator.mul(other.denominator),
  }
}

// Returns none if either term needs more than 64 bits.
pub fn Exact.lowest_terms(self) -> (u64, u64)? {
  common = @numerator.gcd(@denominator)
  (try quotient(@numerator, common).to_u64(), try quotient(@denominator, common).to_u64())
}

// Returns none if the rounded price needs more than 64 bits.
pub fn Exact.adjust(self, price: Int) -> Int? {
  scaled = Integer.from_int(price).mul(@numerator.to_integer())
  (try scaled.div_rounded(@denominator.to_integer(), :half_up)).to_int()
}

// A holding is worth the same in any shares, so a price is multiplied by the number of shares that
// one original share had become at its time, and divided by that number on the basis.
pub fn factor_at(splits: [Split], basis: Basis, time: Int) -> Exact {
  var factor = exact(1, 1)
  for split in splits {
    if split.effective <= time {
      factor = factor.times(exact(split.new_shares, split.old_shares))
    }

    is_in_basis = match basis {
      :original => false
      :latest => true
      :as_of(then) => split.effective <= then
    }

    if is_in_basis {
      factor = factor.times(exact(split.old_shares, split.new_shares))
    }
  }

  factor
}

fn quotient(a: Nat, b: Nat) -> Nat {
  a.div_rem(b)?.quotient else panic("a ratio has no zero term")
}
