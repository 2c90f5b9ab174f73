// A slow and plain version of the spec, in integers of any size. It calls none of the package.
import big { Nat }

pub data Exact { numerator: Nat, denominator: Nat }

pub fn exact(numerator: u64, denominator: u64) -> Exact {
  Exact { numerator: Nat.from_u64(numerator), denominator: Nat.from_u64(denominator) }
}

pub fn Exact.times(self, other: Exact) -> Exact {
  Exact {
    numerator: @numerator.mul(other.numerator),
    denominator: @denominator.mul(other.denominator),
  }
}

// Returns none if either term needs more than 64 bits.
pub fn Exact.lowest_terms(self) -> (u64, u64)? {
  common = @numerator.gcd(@denominator)
  (try quotient(@numerator, common).to_u64(), try quotient(@denominator, common).to_u64())
}

fn quotient(a: Nat, b: Nat) -> Nat {
  a.div_rem(b)?.quotient else panic("a ratio has no zero term")
}
