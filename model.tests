// A slow and plain version of the spec, in integers of any size. It calls none of the package.
import big { Integer, Nat }

pub data Exact { numerator: Nat, denominator: Nat }

pub fn exact(numerator: u64, denominator: u64) -> Exact {
  Exact { numerator: Nat.from_u64(numerator), denominator: Nat.from_u64(denominator) }
}

pub fn Exact.times(self, other: Exact) -> Exact {
  Exact {
    numerator: @numerator.mul(other.numerator),
    denominator: @denominator.mul(other.denominator),
  }
}

// Returns none if either term needs more than 64 bits.
pub fn Exact.lowest_terms(self) -> (u64, u64)? {
  common = @numerator.gcd(@denominator)
  (try quotient(@numerator, common).to_u64(), try quotient(@denominator, common).to_u64())
}

// Returns none if the rounded price needs more than 64 bits.
pub fn Exact.adjust(self, price: Int) -> Int? {
  scaled = Integer.from_int(price).mul(@numerator.to_integer())
  (try scaled.div_rounded(@denominator.to_integer(), :half_up)).to_int()
}

fn quotient(a: Nat, b: Nat) -> Nat {
  a.div_rem(b)?.quotient else panic("a ratio has no zero term")
}
